// Departures for tests.
import ./departures { Departure }
import ./times { Time }

// Returns the time that's this many minutes after 08:00.
pub fn at(minute: Int) -> Time {
  start = Time.read("2027-01-07T08:00") else panic("that's a time")
  Time { minutes: start.minutes + minute }
}

pub fn departure(train: Int, minute: Int, delay: Int = 0, platform: Str = "1") -> Departure {
  Departure {
    station: "東京",
    train,
    scheduled: at(minute),
    delay,
    platform,
    direction: "down",
    destination: "新大阪",
  }
}
