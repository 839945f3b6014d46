// A plain version of the spec for tests: a list of departures, which is sorted for every query.
import random
import ./departures { BoardId, Departure }
import ./feed { BoardChange }
import ./samples { at }

pub type Railway { pub departures: List<Departure> = [] }

pub fn Railway.query(self, id: BoardId, rows: Size) -> List<Departure> {
  group = @departures
    .filter(row => row.station == id.station)
    .filter(row => (id.platform else row.platform) == row.platform)
    .filter(row => (id.direction else row.direction) == row.direction)
  in_order(group).first_items(rows)
}

fn in_order(rows: [Departure]) -> List<Departure> {
  rows.sorted_by(row => (row.scheduled.minutes + row.delay, row.train, row.scheduled.minutes))
}

// Displays that know nothing but the numbered changes.
pub type Displays { pub rows: Map<BoardId, List<Departure>> = Map(), pub last_number: Size = 0 }

pub fn Displays.follow(edit self, change: BoardChange) {
  expect change.number == @last_number + 1
  @last_number = change.number

  before = @shown(change.board)
  expect change.removed.all(row => before.has(row))
  expect change.added.all(row => not before.has(row))
  after = in_order(before.filter(row => not change.removed.has(row)) + change.added)
  expect after != before
  @rows[change.board] = after
}

pub fn Displays.shown(self, id: BoardId) -> List<Departure> { @rows.get(id) else [] }

// A platform and a direction share a name, and one station's name begins with the other's.
const stations: List<Text> = ["東", "東京"]
const platforms: List<Text> = ["1", "2"]
const directions: List<Text> = ["1", "up"]

pub fn all_boards() -> List<BoardId> {
  var boards = List<BoardId>()
  for station in stations {
    for platform in [none, some(platforms[0]), some(platforms[1])] {
      for direction in [none, some(directions[0]), some(directions[1])] {
        boards.push(BoardId { station, platform, direction })
      }
    }
  }

  boards
}

// Makes a random change, and returns it as a line of input. There are few times and train numbers,
// so ties are common. `growth` is the percentage of changes that schedule a departure.
pub fn Railway.change(edit self, edit rng: random.Rng, growth: Int) -> Text {
  if @departures.is_empty() or rng.below(100) < growth { return @schedule(any_departure(edit rng)) }

  position = rng.below(@departures.size)
  id = id_fields(@departures[position])
  match rng.below(6) {
    0..=2 => {
      minutes = rng.below(15)
      @departures[position].delay = minutes
      `{"op":"delay",` + "{id},\"minutes\":{minutes}}"
    }
    3 => {
      platform = platforms[rng.below(2)]
      @departures[position].platform = platform
      `{"op":"move",` + "{id},\"platform\":\"{platform}\"}"
    }
    else => {
      _ = @departures.remove(position)
      (if rng.chance(0.5) { `{"op":"cancel",` } else { `{"op":"depart",` }) + "{id}}"
    }
  }
}

fn any_departure(edit rng: random.Rng) -> Departure {
  Departure {
    station: stations[rng.below(2)],
    train: 250 + rng.below(10),
    scheduled: at(rng.below(10)),
    platform: platforms[rng.below(2)],
    direction: directions[rng.below(2)],
    destination: "町{rng.below(2)}",
  }
}

fn Railway.schedule(edit self, row: Departure) -> Text {
  @departures.retain(other => id_fields(other) != id_fields(row))
  @departures.push(row)
  delay = if row.delay > 0 { "\"delay\":{row.delay}," } else { "" }
  `{"op":"schedule",`
    + "{id_fields(row)},{delay}\"platform\":\"{row.platform}\","
    + "\"direction\":\"{row.direction}\",\"destination\":\"{row.destination}\"}"
}

fn id_fields(row: Departure) -> Text {
  "\"station\":\"{row.station}\",\"train\":{row.train},\"scheduled\":\"{row.scheduled}\""
}

pub fn Railway.journeys(self, train: Int) -> List<List<Departure>> {
  rows = @departures.filter(row => row.train == train)
  var journeys = List<List<Departure>>(), previous: Int? = none
  for row in rows.sorted_by(row => (row.scheduled.minutes, copy row.station.bytes)) {
    if previous is not some(minute) or row.scheduled.minutes > minute + 360 { journeys.push([]) }
    journeys[journeys.size - 1].push(row)
    previous = row.scheduled.minutes
  }

  journeys
}

pub const journey_trains: List<Int> = [255, 256]

// The times make ties common, and gaps of 359, 360 and 361 minutes.
pub fn Railway.add_stop(edit self, edit rng: random.Rng) -> Text {
  train = journey_trains[rng.below(2)]
  scheduled = at(180 * rng.below(12) + rng.below(2))
  @schedule(Departure { ..any_departure(edit rng), train, scheduled })
}

// An update to a journey, with the departures that it alters and a plain update for each of them.
pub data JourneyUpdate {
  line: Text,
  is_refused: Bool = false,
  altered: List<Departure> = [],
  one_by_one: List<Text> = [],
}

type JourneyOp = delay | cancel | depart

// Makes a random update to a journey. There has to be a departure.
pub fn Railway.change_journey(edit self, edit rng: random.Rng) -> JourneyUpdate {
  named = copy @departures[rng.below(@departures.size)]
  journey = @journeys(named.train).filter(rows => rows.has(named)).join([])
  position = journey.find(named) else panic("every departure is on a journey")
  op = [JourneyOp.delay, :delay, :cancel, :depart][rng.below(4)]
  minutes = [0, 1, 180, 2000][rng.below(4)]
  until: Text? = if op is not :depart and rng.chance(0.5) { stations[rng.below(2)] } else { none }

  var line = "\{\"op\":\"{op.name}\",{id_fields(named)}"
  if op is :delay { line.add(",\"minutes\":{minutes}") }
  if until is some(station) { line.add(",\"until\":\"{station}\"") }
  line.add(if op is :depart { `,"earlier":true}` } else { `,"onward":true}` })

  var onward: List<Departure> = [named]
  for row in journey[position + 1..] {
    if row.station == until { break }
    onward.push(row)
  }

  if until is not none and onward == journey[position..] {
    return JourneyUpdate { line, is_refused: true }
  }

  var update = JourneyUpdate { line }
  match op {
    :delay => for row in onward {
      @alter(edit update, row, Departure { ..row, delay: minutes })
    }
    :cancel => {
      for row in journey[..position].filter(row => row.destination == named.destination) {
        @alter(edit update, row, Departure { ..row, destination: named.station })
      }

      for row in onward { @alter(edit update, row, none) }
    }
    :depart => for row in journey[..position + 1] { @alter(edit update, row, none) }
  }

  update
}

fn Railway.alter(edit self, edit update: JourneyUpdate, was: Departure, now: Departure?) {
  if now == was { return }
  update.altered.push(was)
  if now is some(row) {
    update.one_by_one.push(@schedule(row))
  } else {
    @departures.retain(row => row != was)
    update.one_by_one.push(`{"op":"cancel",` + "{id_fields(was)}}")
  }
}

// Returns the board changes for an update that altered these departures of `was`.
pub fn Railway.changes_since(
  self,
  was: Railway,
  altered: [Departure],
  rows: Size,
  last_number: Size,
) -> List<BoardChange> {
  var reached = List<BoardId>(), changes = List<BoardChange>()
  for row in altered {
    for direction in [none, some(row.direction)] {
      for platform in [none, some(row.platform)] {
        reached.push_unique(BoardId { station: row.station, platform, direction })
      }
    }
  }

  for board in reached {
    (before, after) = (was.query(board, rows), @query(board, rows))
    if before == after { continue }
    changes.push(BoardChange {
      number: last_number + changes.size + 1,
      board,
      removed: before.filter(row => not after.has(row)),
      added: after.filter(row => not before.has(row)),
    })
  }

  changes
}
