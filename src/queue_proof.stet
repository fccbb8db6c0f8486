// Why the best routes that a search finds are the best that can be booked.
part of queue

// The room is the plan's, and each search is filed under what it was asked.
spec fn Finder.is_for(self, plan: Plan) -> Bool {
  is_room(plan, @room) and every key, found in @searches {
    identical(found.query, Query {
      schedule: plan.schedule,
      room: @room,
      start: key.0,
      ready: key.1,
      bags: key.2,
    })
  }
}

spec fn query_for(plan: Plan, room: [Int], group: Group, bags: Int, now: Moment) -> Query {
  Query {
    schedule: plan.schedule,
    room,
    start: plan.reaches(group),
    ready: plan.ready(group, now),
    bags,
  }
}

proof fn searches_what_can_be_booked(
  plan: Plan,
  room: [Int],
  group: Group,
  bags: Int,
  now: Moment,
) {
  require is_room(plan, room),
    is_workable(plan.schedule, plan.hub, group.legs),
    plan.is_waiting(group)

  spec query = query_for(plan, room, group, bags, now)
  claim every legs: List<FlightId> {
    can_book(plan, group, bags, legs, now) == is_route(query, legs, group.destination)
  } by {
    // The search also wants each flight to be open when the bags land, and any that connects is.
    prove every at in 0..legs.size {
      if can_book(plan, group, bags, legs, now) { routes.can_take(query, legs[at]) }
    } by {
      leaves_after_landing(plan.schedule, plan.hub, group.legs + legs, group.legs.size + at)
    }
  }
}
