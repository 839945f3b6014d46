// A train's number is used again every day, so its departures fall into journeys. They're taken in
// order of scheduled time and then of station name, and a long gap begins a new journey.
import ./departures { Departure }

// In minutes, between the scheduled times of one stop and the next.
pub const longest_gap = 360

// Says whether a train's next stop is on the same journey as the one before it.
pub fn continues(previous: Departure, next: Departure) -> Bool {
  next.scheduled.minutes - previous.scheduled.minutes <= longest_gap
}

pub spec fn has_no_gap(stops: [Departure]) -> Bool {
  every i in 1..stops.size {
    stops[i].scheduled.minutes <= stops[i - 1].scheduled.minutes + 360
  }
}

// Says whether these could be neighboring stops on one journey: one train's, in order, with no gap.
pub fn is_unbroken(stops: [Departure]) -> Bool {
  every i in 1..stops.size {
    previous = stops[i - 1]
    next = stops[i]
    next.train == stops[0].train
      and (previous.scheduled, previous.station[..]) < (next.scheduled, next.station[..])
      and continues(previous, next)
  }
}

// Splits one train's stops, which are in order, into its journeys.
pub fn split(stops: [Departure]) -> List<List<Departure>> {
  // No stop is lost, repeated or moved.
  claim result.flat_map(journey => journey) == stops

  // A journey ends at each gap of more than six hours, and nowhere else.
  claim every journey in result { not journey.is_empty() and has_no_gap(journey) }
  claim every i in 1..result.size {
    result[i - 1].last() is some(end)
      and result[i].first() is some(start)
      and start.scheduled.minutes > end.scheduled.minutes + 360
  }

  var journeys = List<List<Departure>>(), first = 0
  for at, stop in stops {
    invariant 0 <= first <= at and journeys.flat_map(journey => journey) == stops[..first]

    if stops.get(at + 1) is some(next) and continues(stop, next) { continue }
    journeys.push(stops[first..at + 1])
    first = at + 1
  }

  journeys
}
