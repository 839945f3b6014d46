// A plain version of the spec for tests: a list of departures, which is sorted for every query.
import random
import ./departures { BoardId, Departure }
import ./feed { BoardChange }
import ./samples { at }

pub type Railway { pub departures: List<Departure> = [] }

pub fn Railway.query(self, id: BoardId, rows: Size) -> List<Departure> {
  group = @departures
    .filter(row => row.station == id.station)
    .filter(row => (id.platform else row.platform) == row.platform)
    .filter(row => (id.direction else row.direction) == row.direction)
  in_order(group).first_items(rows)
}

fn in_order(rows: [Departure]) -> List<Departure> {
  rows.sorted_by(row => (row.scheduled.minutes + row.delay, row.train, row.scheduled.minutes))
}

// Displays that know nothing but the numbered changes.
pub type Displays { pub rows: Map<BoardId, List<Departure>> = Map(), pub last_number: Size = 0 }

pub fn Displays.follow(edit self, change: BoardChange) {
  expect change.number == @last_number + 1
  @last_number = change.number

  before = @shown(change.board)
  expect change.removed.all(row => before.has(row))
  expect change.added.all(row => not before.has(row))
  after = in_order(before.filter(row => not change.removed.has(row)) + change.added)
  expect after != before
  @rows[change.board] = after
}

pub fn Displays.shown(self, id: BoardId) -> List<Departure> { @rows.get(id) else [] }

// A platform and a direction share a name, and one station's name begins with the other's.
const stations: List<Text> = ["東", "東京"]
const platforms: List<Text> = ["1", "2"]
const directions: List<Text> = ["1", "up"]

pub fn all_boards() -> List<BoardId> {
  var boards = List<BoardId>()
  for station in stations {
    for platform in [none, some(platforms[0]), some(platforms[1])] {
      for direction in [none, some(directions[0]), some(directions[1])] {
        boards.push(BoardId { station, platform, direction })
      }
    }
  }

  boards
}

// Makes a random change, and returns it as a line of input. There are few times and train numbers,
// so ties are common. `growth` is the percentage of changes that schedule a departure.
pub fn Railway.change(edit self, edit rng: random.Rng, growth: Int) -> Text {
  if @departures.is_empty() or rng.below(100) < growth { return @schedule(edit rng) }

  position = rng.below(@departures.size)
  id = id_fields(@departures[position])
  match rng.below(6) {
    0..=2 => {
      minutes = rng.below(15)
      @departures[position].delay = minutes
      `{"op":"delay",` + "{id},\"minutes\":{minutes}}"
    }
    3 => {
      platform = platforms[rng.below(2)]
      @departures[position].platform = platform
      `{"op":"move",` + "{id},\"platform\":\"{platform}\"}"
    }
    else => {
      _ = @departures.remove(position)
      (if rng.chance(0.5) { `{"op":"cancel",` } else { `{"op":"depart",` }) + "{id}}"
    }
  }
}

fn Railway.schedule(edit self, edit rng: random.Rng) -> Text {
  row = Departure {
    station: stations[rng.below(2)],
    train: 250 + rng.below(10),
    scheduled: at(rng.below(10)),
    platform: platforms[rng.below(2)],
    direction: directions[rng.below(2)],
    destination: "町{rng.below(2)}",
  }

  @departures.retain(other => id_fields(other) != id_fields(row))
  @departures.push(row)
  `{"op":"schedule",`
    + "{id_fields(row)},\"platform\":\"{row.platform}\","
    + "\"direction\":\"{row.direction}\",\"destination\":\"{row.destination}\"}"
}

fn id_fields(row: Departure) -> Text {
  "\"station\":\"{row.station}\",\"train\":{row.train},\"scheduled\":\"{row.scheduled}\""
}
