import ./samples { departure }

const train_7 = `"station":"東京","train":7,"scheduled":"2027-01-07T08:15"`

fn action(fields: Str) -> Action { parse("\{{train_7},{fields}}").action.value }

fn row_after(fields: Str, before: Departure?) -> Departure? {
  change = action(fields).change_to(before) else panic("the update was refused")
  change.after
}

const schedule = `"op":"schedule","platform":"1","direction":"down","destination":"新大阪"`

test "each kind of update" {
  late = departure(7, 15, delay: 4)
  expect row_after(schedule, none) == departure(7, 15)
  expect row_after(schedule, late) == departure(7, 15)
  expect row_after(`"op":"delay","minutes":9`, late) == departure(7, 15, delay: 9)
  expect row_after(`"op":"move","platform":"2"`, late) == departure(7, 15, delay: 4, platform: "2")
  expect row_after(`"op":"cancel"`, late) is none
  expect row_after(`"op":"depart"`, late) is none
}

test "an update reaches just the departure that it names" (row: Departure) {
  id =
    "\"station\":{json.encode(row.station)},\"train\":{row.train},\"scheduled\":\"{row.scheduled}\""
  for fields in [
    schedule,
    `"op":"delay","minutes":0`,
    `"op":"move","platform":"2"`,
    `"op":"cancel"`,
    `"op":"depart"`,
  ] {
    expect parse("\{{id},{fields}}").action.value.target()
      == DepartureId { station: row.station, train: row.train, scheduled: row.scheduled }
  }
}

test "only schedule works on a departure that isn't there" {
  fields = each(`"op":"delay","minutes":9`, `"op":"move","platform":"2"`, `"op":"cancel"`)
  expect action(fields).change_to(none) is none
}

test "a mistaken update is refused" {
  fields = each(
    `"op":"teleport"`,
    `"op":"delay"`,
    `"op":"delay","minutes":-1`,
    `"op":"delay","minutes":5000000000`,
    `"op":"delay","minutes":1,"minutes":2`,
    `"op":"move","platform":""`,
    `"op":"cancel","seq":0`,
    `"op":"cancel","sequence":1`,
    "{schedule},\"delay\":5000000000",
    "{schedule},\"dealy\":5",
  )
  expect action(fields) fails json.Error { .. }
}

test "false is the same as leaving a field out" {
  (op, field) = each(
    (`"op":"delay","minutes":9`, `"onward":false`),
    (`"op":"cancel"`, `"onward":false`),
    (`"op":"cancel"`, `"until":null`),
    (`"op":"depart"`, `"earlier":false`),
  )
  expect action("{op},{field}") == action(op)
}

test "a field that the op doesn't take is refused, whatever its value" {
  (op, fields) = each(
    (schedule, "onward until earlier"),
    (`"op":"move","platform":"2"`, "onward until earlier"),
    (`"op":"delay","minutes":9`, "earlier"),
    (`"op":"cancel"`, "earlier"),
    (`"op":"depart"`, "onward until"),
  )
  value = each("true", "false", "null", `"品川"`)
  for field in fields.words() {
    expect action("{op},\"{field}\":{value}") fails json.Error { .. }
  }
}

test "an until that isn't a station's name is refused" {
  op = each(`"op":"delay","minutes":9`, `"op":"cancel"`)
  value = each("false", `""`, "7")
  expect action("{op},\"onward\":true,\"until\":{value}") fails json.Error { .. }
}

test "a delay past the year 9999 is refused in the same words, wherever it's found" {
  line = each(
    `{"op":"schedule","platform":"1","direction":"up","destination":"Z","delay":1,`,
    `{"op":"delay","minutes":1,`,
  )

  expect parse(line + `"station":"A","train":1,"scheduled":"9999-12-31T23:59"}`) fails e
    and explain(e) == Refusal.too_late.reason
}
