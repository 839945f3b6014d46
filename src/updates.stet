// The updates that a sender can give, each as a line of JSON, and what they do to the rows.
import format
import json { Json }
import system
import ./departures { Departure, DepartureId, Name, RowChange, Train, is_possible_delay }
import ./journeys
import ./times { Minutes, Time }

pub type Sequence = Int where it >= 1

// A sender that numbers its updates with `seq` can safely send them again after a kill. Each
// `sender` has its own series of numbers, and the updates that name none share one.
pub data Update { sender: Name? = none, seq: Sequence?, action: format.Flat<Action> }

pub type Action = schedule(Departure) | delay(Delay) | move(Move) | cancel(Cancel) | depart(Depart)

// `minutes` is the whole delay, and isn't added to an earlier one.
pub data Delay {
  station: Name,
  train: Train,
  scheduled: Time,
  minutes: Minutes,
  onward: Bool = false,
  until: Name? = none,
}
  where is_possible_delay(scheduled, minutes), "the delay goes past the year 9999",
    onward or until is none, "until needs onward to be true"

pub data Move { station: Name, train: Train, scheduled: Time, platform: Name }

pub data Cancel {
  station: Name,
  train: Train,
  scheduled: Time,
  onward: Bool = false,
  until: Name? = none,
} where onward or until is none, "until needs onward to be true"

pub data Depart { station: Name, train: Train, scheduled: Time, earlier: Bool = false }

// Why a line that's well formed doesn't fit the departures in the store. Delay and Departure repeat
// the last reason, since a `where` can't name a constant as its message. A test keeps them alike.
pub table Refusal   | reason: LogLine {
  no_such_departure | "there's no such departure"
  no_such_stop      | "no later departure in the journey is from the until station"
  too_late          | "the delay goes past the year 9999"
}

Update is Json
Action is Json { tag = :member("op") }

pub fn parse(line: [u8]) -> Update { json.decode_strict<Update>(line) }

// Says why a line couldn't be parsed. The library's own words for an unknown field have a line
// number, which is always 1, and may end with a guess at what was meant.
pub fn explain(error: json.Error) -> LogLine {
  (_, some(guess)) = error.reason.cut_text("isn't allowed here") else return "{error}"
  var message: LogLine = "unknown field {error.path}"
  message.add(system.unquoted_line(guess))
  message
}

pub fn Action.target(self) -> DepartureId {
  match self {
    :schedule(departure) => departure.id()
    :delay(it) => DepartureId { station: it.station, train: it.train, scheduled: it.scheduled }
    :move(it) => DepartureId { station: it.station, train: it.train, scheduled: it.scheduled }
    :cancel(it) => DepartureId { station: it.station, train: it.train, scheduled: it.scheduled }
    :depart(it) => DepartureId { station: it.station, train: it.train, scheduled: it.scheduled }
  }
}

// Says whether the action may alter the stops that come before its target.
pub fn Action.reaches_earlier(self) -> Bool {
  (self is :cancel(cancel) and cancel.onward) or (self is :depart(depart) and depart.earlier)
}

pub fn Action.reaches_later(self) -> Bool {
  (self is :cancel(cancel) and cancel.onward) or (self is :delay(delay) and delay.onward)
}

pub fn Action.is_along_journey(self) -> Bool { @reaches_earlier() or @reaches_later() }

pub fn Action.until(self) -> Name? {
  match self {
    :delay(it) => it.until
    :cancel(it) => it.until
    :schedule(_) | :move(_) | :depart(_) => none
  }
}

// Returns what the action does to its target, whose row is `before`. Returns none if it needs a row
// and there isn't one.
pub fn Action.change_to(self, before: Departure?) -> RowChange? {
  require before is not some(row) or row.id() == @target()
  claim (result is none) == (before is none and self is not :schedule(_))

  // An update never turns a row into another departure's.
  claim if result is some(change) {
    change.before == before and (change.after is not some(row) or row.id() == @target())
  }

  // Only a cancellation or a departure takes a train off the boards.
  claim if result is some(change) { (change.after is none) == (self is :cancel(_) | :depart(_)) }

  // A delay or a move sets its one field, and the train keeps the rest.
  claim if result is some(change) and change.after is some(row) {
    match self {
      :schedule(departure) => row == departure
      :delay(it) => row.delay == it.minutes
        and before is some(was)
        and Departure { ..row, delay: was.delay } == was
      :move(it) => row.platform == it.platform
        and before is some(was)
        and Departure { ..row, platform: was.platform } == was
      else => false
    }
  }

  after: Departure? = match self {
    :schedule(departure) => departure
    :delay(delay) => Departure { ..try before, delay: delay.minutes }
    :move(move) => Departure { ..try before, platform: move.platform }
    :cancel(_) | :depart(_) => if before is none { return none } else { none }
  }

  RowChange { before, after }
}

// Returns what an action with `onward` or `earlier` does to each of these stops of a journey. Its
// target is at the position `target_at`.
pub fn Action.changes_along(self, stops: [Departure], target_at: Size) -> List<RowChange> {
  require @is_along_journey()
  require journeys.is_unbroken(stops)
    and target_at < stops.size
    and stops[target_at].id() == @target()

  // It's refused just when `until` isn't a later stop, or a stop can't be that late.
  claim fails
    == ((@until() is some(station)
        and every i in target_at + 1..stops.size { stops[i].station != station })
      or (self is :delay(it) and any i in 0..stops.size {
        is_onward(stops, target_at, it.until, i)
          and not is_possible_delay(stops[i].scheduled, it.minutes)
      }))

  claim if succeeds {
    result.size == stops.size and every i, stop in stops {
      result[i].before == stop and @leaves(stops, target_at, i, result[i].after)
    }
  }

  // Whatever the rules, it touches no other train, and never turns a row into another departure's
  // or moves it to another board.
  claim if succeeds {
    every change in result {
      change.before is some(was)
        and was.train == @target().train
        and (change.after is not some(row)
          or (row.id() == was.id() and row.boards() == was.boards()))
    }
  }

  // A delay takes no train off a board. Nor does a cancellation before it gets there, or a
  // departure at a stop that's still to come.
  claim if succeeds {
    every i, change in result {
      if change.after is none {
        (self is :cancel(_) and i >= target_at) or (self is :depart(_) and i <= target_at)
      }
    }
  }

  var end = stops.size
  if @until() is some(station) {
    passed = stops[target_at + 1..].find_where(stop => stop.station == station)
      else fail Refusal.no_such_stop
    end = target_at + 1 + passed
  }

  var changes = List<RowChange>()
  for at, stop in stops {
    after: Departure? = match self {
      :delay(delay) if target_at <= at < end => {
        if not is_possible_delay(stop.scheduled, delay.minutes) { fail Refusal.too_late }
        Departure { ..stop, delay: delay.minutes }
      }
      :cancel(_) if target_at <= at < end => none
      :cancel(_) if at < target_at and stop.destination == stops[target_at].destination => {
        Departure { ..stop, destination: stops[target_at].station }
      }
      :depart(_) if at <= target_at => none
      else => stop
    }

    changes.push(RowChange { before: stop, after })
  }

  changes
}

// The stop at this position is the target or a later one, and the train hasn't called at `until`
// since the target.
spec fn is_onward(stops: [Departure], target_at: Int, until: Name?, at: Int) -> Bool {
  0 <= target_at <= at < stops.size
    and every i in target_at + 1..at + 1 { stops[i].station != until }
}

// Says whether `after` is what the action should leave of the stop at this position.
spec fn Action.leaves(
  self,
  stops: [Departure],
  target_at: Int,
  at: Int,
  after: Departure?,
) -> Bool {
  stop = stops.get(at) else return false
  target = stops.get(target_at) else return false
  match self {
    :delay(it) if is_onward(stops, target_at, it.until, at) => after is some(row)
      and row.delay == it.minutes
      and row.scheduled == stop.scheduled
      and Departure { ..row, delay: stop.delay } == stop
    :cancel(it) if is_onward(stops, target_at, it.until, at) => after is none
    :cancel(it) if at < target_at and stop.destination == target.destination => after
      == Departure { ..stop, destination: it.station }
    :depart(_) if at <= target_at => after is none
    else => after == stop
  }
}
