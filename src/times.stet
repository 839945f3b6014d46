// Times on the timetable. Japan has one time zone and no daylight saving, so a time is just the
// date and minute on the station's clock.
import time

const minutes_per_day = 24 * 60
const days_before_1970 = 719_528

// Minutes since the start of the year 0, up to the end of the year 9999.
pub type Minutes = Int where 0 <= it < 3_652_425 * minutes_per_day

pub data Time { minutes: Minutes }

pub Time is Ordered

pub Time is Shown, FromText {
  misfit = "must be a time such as 2027-01-07T08:15"

  fn text(self) -> Text {
    date = time.Date.from_day_number(@minutes / minutes_per_day - days_before_1970)
    minute_of_day = @minutes % minutes_per_day
    "{date}T{(minute_of_day / 60).zero_pad(2)}:{(minute_of_day % 60).zero_pad(2)}"
  }

  fn read(text: Str) -> Time? {
    (date_text, some(clock)) = text.cut('T') else return none
    (hour_text, some(minute_text)) = clock.cut(':') else return none
    date = try time.Date.parse(date_text)
    hour = try two_digits(hour_text, below: 24)
    minute = try two_digits(minute_text, below: 60)
    days = date.day_number() + days_before_1970
    Time { minutes: try Minutes.of(days * minutes_per_day + hour * 60 + minute) }
  }
}

pub Time is StandIn {
  fn stand_in(self) -> Int { @minutes }
  fn from_stand_in(take minutes: Int) -> Time? { Time { minutes: try Minutes.of(minutes) } }
}

fn two_digits(text: Str, below: Int) -> Int? {
  number = try text.parse_digits(10)
  if text.size == 2 and number < below { Int(number) } else { none }
}

test "a time reads back as it's printed" (moment: Time) { expect Time.read("{moment}") == moment }

test "the first and last times" {
  expect Time.read("0000-01-01T00:00") == Time { minutes: 0 }
  expect Time.read("9999-12-31T23:59") is some(last) and Minutes.of(last.minutes + 1) is none
}

test "other spellings are refused" {
  text = each(
    "",
    "08:15",
    "2027-01-07",
    "2027-01-07T8:15",
    "2027-01-07T24:00",
    "2027-01-07T08:60",
    "2027-02-29T08:15",
    "2027-01-07T08:15:00",
    "2027-01-07T08:15Z",
  )
  expect Time.read(text) is none
}
