// The updates that a sender can give, each as a line of JSON, and what they do to a row.
import format
import json { Json }
import system
import ./departures { Departure, DepartureId, Name, RowChange, Train, is_possible_delay }
import ./times { Minutes, Time }

pub type Sequence = Int where it >= 1

// A sender that numbers its updates with `seq` can safely send them again after a kill. Each
// `sender` has its own series of numbers, and the updates that name none share one.
pub data Update { sender: Name? = none, seq: Sequence?, action: format.Flat<Action> }

pub type Action =
  | schedule(Departure)
  | delay(Delay)
  | move(Move)
  | cancel(DepartureId)
  | depart(DepartureId)

// `minutes` is the whole delay, and isn't added to an earlier one.
pub data Delay { station: Name, train: Train, scheduled: Time, minutes: Minutes }
  where is_possible_delay(scheduled, minutes), "the delay goes past the year 9999"

pub data Move { station: Name, train: Train, scheduled: Time, platform: Name }

Update is Json
Action is Json { tag = :member("op") }

pub fn parse(line: [u8]) -> Update { json.decode_strict<Update>(line) }

// Says why a line couldn't be parsed. The library's own words for an unknown field have a line
// number, which is always 1, and may end with a guess at what was meant.
pub fn explain(error: json.Error) -> LogLine {
  (_, some(guess)) = error.reason.cut_text("isn't allowed here") else return "{error}"
  var message: LogLine = "unknown field {error.path}"
  message.add(system.unquoted_line(guess))
  message
}

pub fn Action.target(self) -> DepartureId {
  match self {
    :schedule(departure) => departure.id()
    :delay(it) => DepartureId { station: it.station, train: it.train, scheduled: it.scheduled }
    :move(it) => DepartureId { station: it.station, train: it.train, scheduled: it.scheduled }
    :cancel(id) | :depart(id) => id
  }
}

// Returns what the action does to its target, whose row is `before`. Returns none if it needs a row
// and there isn't one.
pub fn Action.change_to(self, before: Departure?) -> RowChange? {
  require before is not some(row) or row.id() == @target()
  claim (result is none) == (before is none and self is not :schedule(_))

  // An update never turns a row into another departure's.
  claim if result is some(change) {
    change.before == before and (change.after is not some(row) or row.id() == @target())
  }

  // Only a cancellation or a departure takes a train off the boards.
  claim if result is some(change) { (change.after is none) == (self is :cancel(_) | :depart(_)) }

  // A delay or a move sets its one field, and the train keeps the rest.
  claim if result is some(change) and change.after is some(row) {
    match self {
      :schedule(departure) => row == departure
      :delay(it) => row.delay == it.minutes
        and before is some(was)
        and Departure { ..row, delay: was.delay } == was
      :move(it) => row.platform == it.platform
        and before is some(was)
        and Departure { ..row, platform: was.platform } == was
      else => false
    }
  }

  after: Departure? = match self {
    :schedule(departure) => departure
    :delay(delay) => Departure { ..try before, delay: delay.minutes }
    :move(move) => Departure { ..try before, platform: move.platform }
    :cancel(_) | :depart(_) => if before is none { return none } else { none }
  }

  RowChange { before, after }
}
