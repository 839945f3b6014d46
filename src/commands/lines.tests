// Builds the JSON that the commands read and print. It uses none of the program's code to do so.

// A departure, as the timetable has it.
pub data Stop {
  station: Text,
  train: Int,
  scheduled: Text,
  platform: Int = 1,
  direction: Text = "down",
  destination: Text = "博多",
}

// Returns a departure in January 2027, at a time such as 07T22:00.
pub fn stop(
  station: Str,
  train: Int,
  time: Str,
  platform: Int = 1,
  direction: Str = "down",
) -> Stop {
  Stop { station, train, scheduled: "2027-01-{time}", platform, direction }
}

// Returns a departure from 東京 for 新大阪, at this minute past 8.
pub fn tokyo(train: Int, minute: Int, platform: Int = 14, direction: Str = "down") -> Stop {
  stop("東京", train, "07T08:{minute.zero_pad(2)}", platform, direction).bound_for("新大阪")
}

pub fn Stop.bound_for(self, destination: Str) -> Stop { Stop { ..self, destination } }

// Returns a line of input. Each of `fields` has a comma before it.
pub fn Stop.update(self, op: Str, fields: Str) -> Text {
  "\{\"op\":\"{op}\",{@id_fields()}{fields}}\n"
}

pub fn Stop.schedule(self, fields: Str = "") -> Text {
  @update("schedule", @route_fields() + fields)
}

pub fn Stop.delay(self, minutes: Int, fields: Str = "") -> Text {
  @update("delay", ",\"minutes\":{minutes}{fields}")
}

pub fn Stop.move(self, platform: Int) -> Text { @update("move", ",\"platform\":\"{platform}\"") }

pub fn Stop.cancel(self, fields: Str = "") -> Text { @update("cancel", fields) }

pub fn Stop.depart(self, fields: Str = "") -> Text { @update("depart", fields) }

pub fn schedule_all(stops: [Stop]) -> Text { stops.map(it => it.schedule()).join("") }

pub const onward = `,"onward":true`
pub const and_earlier = `,"earlier":true`

pub fn until(station: Str) -> Text { "{onward},\"until\":\"{station}\"" }

// Adds a sender and a seq to a line of input.
pub fn sent_by(sender: Text?, seq: Int?, update: Str) -> Text {
  var fields = "\{"
  if sender is some(name) { fields.add("\"sender\":\"{name}\",") }
  if seq is some(number) { fields.add("\"seq\":{number},") }
  fields + update.trim_prefix("\{")
}

// Returns the departure's row as it's printed, when it's this many minutes late.
pub fn Stop.row(self, minutes: Int = 0) -> Text {
  "\{{@id_fields()},\"delay\":{minutes}{@route_fields()}}"
}

pub fn journey_json(train: Int, rows: [Text]) -> Text {
  "\{\"train\":{train},\"departures\":[{rows.join(",")}]}\n"
}

fn Stop.id_fields(self) -> Text {
  "\"station\":\"{@station}\",\"train\":{@train},\"scheduled\":\"{@scheduled}\""
}

fn Stop.route_fields(self) -> Text {
  ",\"platform\":\"{@platform}\",\"direction\":\"{@direction}\",\"destination\":\"{@destination}\""
}
