// Which picks still stand, once the flights or the bags have changed under them.
import ./passengers { Passenger }
import ./plan { Plan, Refusal }
import ./schedule { FlightId, Schedule }

// The flights that were picked for a group, and when each was.
pub data Picks { legs: List<FlightId> = [], picked_at: List<Moment> = [] }
  where picked_at.size == legs.size

pub fn Picks.has_left(self, schedule: Schedule, now: Moment) -> Bool {
  @legs.any(leg => not schedule.is_open(leg, now))
}

// Returns the plan as a start would leave it, if its flights had this schedule's times and space.
pub fn move_to(schedule: Schedule, plan: Plan, passengers: [Passenger], now: Moment) -> Plan {
  ids = schedule.ids_for(plan.schedule)
  var moved = plan.start_over(schedule)
  for id in plan.canceled { moved.cancel(ids[Int(id)], now) }

  picks = plan.groups.map(group => {
    Picks { legs: group.legs.map(leg => ids[Int(leg)]), picked_at: group.picked_at }
  })

  _ = rebook(edit moved, picks, passengers, now)
  moved
}

// Puts each group of a plan that has no picks back on its flights. Space goes first to bags that
// have a closed flight, then to the earlier last pick, and then by the order of bags.csv. Returns
// the reason for each group that comes off any flight.
pub fn rebook(
  edit plan: Plan,
  picks: [Picks],
  passengers: [Passenger],
  now: Moment,
) -> Map<Size, Refusal> {
  require picks.size == plan.groups.size

  booked = List.filled_by(picks.size, at => at).filter(at => not picks[at].legs.is_empty())
  in_turn = booked.sorted_by(at => {
    group = plan.groups[at]
    last_pick = picks[at].picked_at[picks[at].picked_at.size - 1]
    row = passengers[group.passenger].first_row_of(group.tags)
    (not picks[at].has_left(plan.schedule, now), last_pick, row)
  })

  var refusals = Map<Size, Refusal>()
  for at in in_turn {
    put_back(edit plan, at, picks[at], now) catch refusal { refusals[at] = refusal }
  }

  refusals
}

// Flights that have closed are kept as far as they still hold. The rest of a route is kept only if
// all of it does, and otherwise this fails.
fn put_back(edit plan: Plan, at: Size, picks: Picks, now: Moment) {
  for position, leg in picks.legs {
    if plan.schedule.is_open(leg, now) { break }
    plan.extend(at, [leg], [picks.picked_at[position]]) catch _ { break }
  }

  kept = plan.groups[at].legs.size
  last = picks.legs[kept..].last() else return
  if plan.schedule.flights[last].to != plan.groups[at].destination { fail Refusal.ends_elsewhere }
  plan.extend(at, picks.legs[kept..], picks.picked_at[kept..])
}
