// Which picks still stand, once the flights or the bags have changed under them, and which come
// back with a reinstated flight.
import ./passengers { Passenger }
import ./plan { Group, Plan, Refusal, can_book, free_space, has_lost, have_same_bags }
import ./schedule { FlightId, Schedule, are_ids_of, is_same_flight }

// The flights that were picked for a group, and when each was.
pub data Picks { legs: List<FlightId> = [], picked_at: List<Moment> = [] }
  where picked_at.size == legs.size

pub fn Picks.has_left(self, schedule: Schedule, now: Moment) -> Bool {
  @legs.any(leg => not schedule.is_open(leg, now))
}

// Returns the plan as a start would leave it, if its flights had this schedule's times and space.
pub fn move_to(schedule: Schedule, plan: Plan, passengers: [Passenger], now: Moment) -> Plan {
  claim identical(result.schedule, Frozen.of(schedule)) and result.hub == plan.hub
  claim only_comes_off(plan, result)
  claim keeps_lost_routes(plan, result)

  ids = schedule.ids_for(plan.schedule)
  var moved = plan.start_over(schedule)
  for id in plan.canceled { moved.cancel(ids[Int(id)], now) }

  picks = plan.groups.map(group => {
    Picks { legs: group.legs.map(leg => ids[Int(leg)]), picked_at: group.picked_at }
  })

  _ = rebook(edit moved, picks, passengers, now)
  moved
}

// The bags are grouped and deferred as they were, and each keeps the start of its route, if any.
pub spec fn only_comes_off(before: Plan, after: Plan) -> Bool {
  have_same_bags(before.groups, after.groups) and every at, group in after.groups {
    was = before.groups[at]
    group.picked_at.is_prefix_of(was.picked_at) and every position, leg in group.legs {
      was.legs.get(position) is some(had)
        and is_same_flight(before.schedule, had, after.schedule, leg)
    }
  }
}

pub spec fn keeps_lost_routes(before: Plan, after: Plan) -> Bool {
  every flight: Text, tag: Text {
    after.lost_routes.get((flight, tag)) == before.lost_routes.get((flight, tag))
  }
}

spec fn is_start_of(picks: Picks, group: Group) -> Bool {
  group.legs.is_prefix_of(picks.legs) and group.picked_at.is_prefix_of(picks.picked_at)
}

spec fn differ_only_in_picks(before: Plan, after: Plan) -> Bool {
  identical(after.schedule, before.schedule)
    and after.hub == before.hub
    and identical(after.canceled, before.canceled)
    and have_same_bags(before.groups, after.groups)
}

// Returns the groups that have picks, in the order that they're given space: first bags that have a
// closed flight, then by the earlier last pick, and then by the order of bags.csv.
fn in_turn(plan: Plan, picks: [Picks], passengers: [Passenger], now: Moment) -> List<Size> {
  claim every at: Size {
    result.has(at) == (at < picks.size and not picks[at].legs.is_empty())
  }

  booked = List.filled_by(picks.size, at => Size(at)).filter(at => not picks[at].legs.is_empty())
  booked.sorted_by(at => {
    group = plan.groups[at]
    last_pick = picks[at].picked_at[picks[at].picked_at.size - 1]
    row = passengers[group.passenger].first_row_of(group.tags)
    (not picks[at].has_left(plan.schedule, now), last_pick, row)
  })
}

// Puts each group of a plan that has no picks back on its flights. Returns the reason for each
// group that comes off any flight.
pub fn rebook(
  edit plan: Plan,
  picks: [Picks],
  passengers: [Passenger],
  now: Moment,
) -> Map<Size, Refusal> {
  require picks.size == plan.groups.size
  require every group in plan.groups { group.legs.is_empty() }
  claim differ_only_in_picks(old plan, plan)
  claim every at, group in plan.groups { is_start_of(picks[at], group) }
  claim identical(plan.lost_routes, old plan.lost_routes)

  var refusals = Map<Size, Refusal>()
  for at in in_turn(plan, picks, passengers, now) {
    put_back(edit plan, at, picks[at], now) catch refusal { refusals[at] = refusal }
  }

  refusals
}

// Flights that have closed are kept as far as they still hold. The rest of a route is kept only if
// all of it does, and otherwise this fails.
fn put_back(edit plan: Plan, at: Size, picks: Picks, now: Moment) {
  proved require at < plan.groups.size, is_start_of(picks, plan.groups[at])
  claim differ_only_in_picks(old plan, plan) and is_start_of(picks, plan.groups[at])
  claim every other, group in old plan.groups { other == at or plan.groups[other] == group }

  for position in plan.groups[at].legs.size..picks.legs.size {
    invariant differ_only_in_picks(old plan, plan) and is_start_of(picks, plan.groups[at])
    invariant every other, group in old plan.groups { other == at or plan.groups[other] == group }
    invariant plan.groups[at].legs.size == position

    leg = picks.legs[position]
    if plan.schedule.is_open(leg, now) { break }
    plan.extend(at, [leg], [picks.picked_at[position]]) catch _ { break }
  }

  kept = plan.groups[at].legs.size
  last = picks.legs[kept..].last() else return
  if plan.schedule.flights[last].to != plan.groups[at].destination { fail Refusal.ends_elsewhere }
  plan.extend(at, picks.legs[kept..], picks.picked_at[kept..])
}

// Brings a canceled flight back, and books the bags that it lost on the routes that they had.
// Returns the groups that are put back.
pub fn reinstate(
  edit plan: Plan,
  id: FlightId,
  passengers: [Passenger],
  now: Moment,
) -> List<Size> {
  claim is_reinstated(old plan, plan, id, now)
  claim every at, group in old plan.groups { result.has(at) == (plan.groups[at] != group) }

  // Bags that lost a route are left only if it can't be booked, beside those that have gone back.
  claim every at, group in old plan.groups {
    every legs: List<FlightId> {
      if has_lost(old plan, group, id, legs) {
        result.has(at) or not can_go_back(plan, group, legs, now)
      }
    }
  }

  ids = plan.schedule.ids_by_key()
  picks = plan.groups.map(group => {
    legs = lost_route(plan, group, id, ids) else []
    Picks { legs, picked_at: legs.map(_ => now) }
  })

  plan.reinstate(id)
  spec before = plan
  var booked = List<Size>()
  turns = in_turn(plan, picks, passengers, now)
  for turn, at in turns {
    invariant is_reinstated(old plan, plan, id, now)
    invariant every other, group in before.groups {
      booked.has(other) == (plan.groups[other] != group)
    }

    invariant every done in turns[..turn] {
      booked.has(done) or not can_go_back(plan, before.groups[done], picks[done].legs, now)
    }

    // It's a new pick, so bags whose route would now break a rule stay in the queue.
    plan.book(at, picks[at].legs[plan.groups[at].legs.size..], now) catch _ { continue }
    booked.push(at)
  }

  booked
}

// The group has the start of this route, and the rest can be booked.
spec fn can_go_back(plan: Plan, group: Group, legs: [FlightId], now: Moment) -> Bool {
  group.legs.is_prefix_of(legs)
    and can_book(plan, group, group.tags.size, legs[group.legs.size..], now)
}

// This flight alone has come back, and each group either is as it was or has been put back.
pub spec fn is_reinstated(before: Plan, after: Plan, id: FlightId, now: Moment) -> Bool {
  identical(after.schedule, before.schedule)
    and (every other: FlightId {
      after.canceled.has(other) == (other != id and before.canceled.has(other))
    })
    and after.groups.size == before.groups.size
    and every at, was in before.groups {
      after.groups[at] == was or is_put_back(before, was, after.groups[at], id, now)
    }
}

// The same bags have just the route that they lost, which ends at their destination, and the
// flights that they get back are picked at this moment.
spec fn is_put_back(before: Plan, was: Group, group: Group, id: FlightId, now: Moment) -> Bool {
  (group.passenger, group.destination, group.tags) == (was.passenger, was.destination, was.tags)
    and has_lost(before, was, id, group.legs)
    and before.is_waiting(was)
    and not before.is_waiting(group)
    and not group.is_deferred
    and every at, time in group.picked_at { time == (was.picked_at.get(at) else now) }
}

// Returns the whole route that this flight's cancellation took from all of a group's bags. An edit
// to the files may have put others with them since, or removed one of the flights.
fn lost_route(plan: Plan, group: Group, id: FlightId, ids: Map<Text, FlightId>) -> List<FlightId>? {
  proved require are_ids_of(plan.schedule, ids)
  claim if result is some(legs) {
    has_lost(plan, group, id, legs) and group.legs.is_prefix_of(legs)
  }

  claim every legs: List<FlightId> {
    if has_lost(plan, group, id, legs) and group.legs.is_prefix_of(legs) { result == legs }
  }

  canceled = plan.schedule.flights[id].key
  keys = try plan.lost_routes.get((canceled, group.tags[0]))
  if group.tags.any(tag => plan.lost_routes.get((canceled, tag)) != keys) { return none }

  var legs = List<FlightId>()
  for key in keys { legs.push(try ids.get(key)) }
  if legs.first_items(group.legs.size) == group.legs { legs } else { none }
}
