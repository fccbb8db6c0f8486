// Which saved delays and space still stand at a start. If their row has changed, flights.csv wins.
import ./report { Change, DropReason }
import ./saved { SavedDelay, SavedPlan, SavedSpace }
import ./schedule { FlightId, Schedule, Update }

// Returns the schedule with the updates that still stand, and a change for each that doesn't.
pub fn apply(saved: SavedPlan, from_files: Schedule) -> (Schedule, List<Change>) {
  ids = from_files.ids_by_key()
  var updates = Map<Text, Update>(), dropped = List<Change>()
  for label, delay in saved.delays {
    match reason_to_drop_delay(delay, from_files, ids.get(label)) {
      some(reason) => dropped.push(:delay_dropped(label, reason))
      none => updates[label] = Update { delay: delay.minutes }
    }
  }

  for label, space in saved.spaces {
    match reason_to_drop_space(space, from_files, ids.get(label)) {
      some(reason) => dropped.push(:space_dropped(label, space.spare, reason))
      none => updates.get_or_insert(label, Update {}).spare = space.spare
    }
  }

  (from_files.updated(updates), dropped)
}

// The old times are read again as the row's are, so neither another way of writing them nor a
// corrected time zone counts as a change.
fn reason_to_drop_delay(delay: SavedDelay, schedule: Schedule, id: FlightId?) -> DropReason? {
  flight = schedule.flights[id else return :row_removed]
  is_unchanged = (schedule.airports[flight.from].parse_time(delay.departs) == flight.listed.departs
      and schedule.airports[flight.to].parse_time(delay.arrives) == flight.listed.arrives) catch _ {
    false
  }

  if not is_unchanged { return :times_changed }
  if flight.allows(delay.minutes) { none } else { :lands_too_soon }
}

fn reason_to_drop_space(space: SavedSpace, schedule: Schedule, id: FlightId?) -> DropReason? {
  flight = schedule.flights[id else return :row_removed]
  if flight.listed.spare == space.listed { none } else { :spare_changed }
}
