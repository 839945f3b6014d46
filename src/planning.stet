// Finds the rows that an update acts on. What it does to them is in updates.stet.
import ./departures { Departure, RowChange }
import ./records
import ./storage/store { Store }
import ./updates { Action, Refusal }

// Works out all that an action does to the table before any of it is done, so that a refusal at a
// late stop leaves the early ones alone.
pub fn plan_changes(store: Store, action: Action) -> List<RowChange> {
  spec goes_on =
    (action is :delay(delay) and delay.onward) or (action is :cancel(cancel) and cancel.onward)
  spec goes_back =
    (action is :depart(depart) and depart.earlier) or (action is :cancel(_) and goes_on)

  // The update acts on its own row, along with the stops that it asks for on each side.
  claim before Action.change_to(asked, before) {
    asked == action and records.read_row(id: action.target()) returned before
  }

  claim before Action.changes_along(asked, stops, target_at) {
    asked == action
      and stops.get(target_at) is some(target)
      and records.read_row(id: action.target()) returned some(target)
      and (not goes_back or any records.read_earlier_stops(_, start) returned found {
        start == target and found == stops[..target_at]
      })
      and (not goes_on or any records.read_later_stops(_, start, until) returned found {
        start == target and until == action.until() and found == stops[target_at + 1..]
      })
  }

  // Without `onward` or `earlier`, it changes that one row.
  claim if succeeds {
    if goes_on or goes_back {
      Action.changes_along returned result
    } else {
      result is [change] and Action.change_to returned some(change)
    }
  }

  // It's refused just when its row is missing, or its journey doesn't allow it.
  claim (fails Refusal) == (Action.change_to returned none or Action.changes_along failed)

  before = records.read_row(store, action.target())
  if before is some(target) and action.is_along_journey() {
    var stops = List<Departure>()
    if action.reaches_earlier() { stops = records.read_earlier_stops(store, target) }
    target_at = stops.size
    stops.push(target)
    if action.reaches_later() {
      stops.append(records.read_later_stops(store, target, action.until()))
    }

    return action.changes_along(stops, target_at)
  }

  [action.change_to(before) else fail Refusal.no_such_departure]
}
