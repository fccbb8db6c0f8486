// What can be done for each waiting group, and which to look at first. Every group is offered all
// of the space that's still free, so the queue is worked out again after each change.
part queue_proof

import ./plan { Group, Plan, can_book, free_space, is_room }
import ./routes { Query, Route, Routes, arrival, closing, is_as_early, is_as_short, is_route }
import ./schedule { AirportId, FlightId, is_workable, leaves_after_landing }

// Only this many of a group's bags fit on the route.
pub data Partial { bags: Int, route: Route }

pub data Entry {
  group: Size,
  is_deferred: Bool,
  earliest: Route?,
  fewer_transfers: Route?,
  // A route that arrives sooner than any that has room for the whole group.
  if_split: Partial?,
}

// Returns when the best chance closes. If the bags can't go together, that's the chance for some.
pub fn Entry.closes(self) -> Moment? {
  claim if @earliest is some(route) {
    result == route.closes
  } else {
    result == @if_split?.route.closes
  }

  @earliest?.closes else @if_split?.route.closes
}

pub fn entries(plan: Plan, now: Moment) -> List<Entry> {
  // Every group that's waiting is in the queue, and no other is.
  claim every at, group in plan.groups {
    plan.is_waiting(group) == result.any(entry => entry.group == at)
  }

  // None is there twice, and each is marked as deferred just if it is.
  claim every at, _ in plan.groups { result.count(entry => entry.group == at) <= 1 }
  claim every entry in result {
    plan.groups.get(entry.group)?.is_deferred == entry.is_deferred
  }

  // Whatever is offered can be booked, and nothing better can be.
  claim every entry in result { has_best_offers(plan, entry, now) }

  claim every at in 1..result.size { may_precede(result[at - 1], result[at]) }

  var finder = Finder { room: plan.room(), now }, found = List<Entry>()
  for at, group in plan.groups {
    invariant every entry in found { entry.group < at }
    invariant every entry in found { has_best_offers(plan, entry, now) }
    invariant every done in 0..at { found.count(entry => entry.group == done) <= 1 }
    invariant every done in 0..at {
      plan.is_waiting(plan.groups[done]) == found.any(entry => entry.group == done)
    }

    // A search that's reused was made for this plan, at this time.
    invariant finder.now == now and finder.is_for(plan)

    if plan.is_waiting(group) { found.push(finder.entry(plan, at)) }
  }

  found.sort_by(entry => (entry.is_deferred, entry.closes() is none, entry.closes() else now))
  found
}

// Returns the first offer that `entries` would make to one waiting group.
pub fn first_offer(plan: Plan, group: Group, now: Moment) -> Route? {
  var finder = Finder { room: plan.room(), now }
  finder.routes(plan, group, group.tags.size).earliest_to(group.destination)
}

// Deferred bags come last. Apart from that, no chance closes sooner than one that's ahead of it.
spec fn may_precede(first: Entry, second: Entry) -> Bool {
  if first.is_deferred != second.is_deferred { return second.is_deferred }
  later = second.closes() else return true
  first.closes() is some(sooner) and sooner <= later
}

spec fn has_best_offers(plan: Plan, entry: Entry, now: Moment) -> Bool {
  group = plan.groups.get(entry.group) else return false
  is_earliest(plan, group, group.tags.size, entry.earliest, now)
    and has_fewest_transfers(plan, group, entry, now)
    and is_best_split(plan, group, entry.earliest?.arrives, entry.if_split, now)
}

// There's an offer if any route can be booked for this many bags, and it's the earliest.
spec fn is_earliest(plan: Plan, group: Group, bags: Int, offer: Route?, now: Moment) -> Bool {
  (if offer is some(route) { is_honest(plan, group, bags, route, now) } else { true })
    and every legs: List<FlightId> {
      if can_book(plan, group, bags, legs, now) {
        offer is some(route) and is_as_early(plan.schedule, route, legs)
      }
    }
}

// There's a second offer if any route has fewer transfers than the earliest, and it has the fewest.
spec fn has_fewest_transfers(plan: Plan, group: Group, entry: Entry, now: Moment) -> Bool {
  flights = entry.earliest?.legs.size else 0
  route = entry.fewer_transfers else return every legs: List<FlightId> {
    if can_book(plan, group, group.tags.size, legs, now) { flights <= legs.size }
  }

  is_honest(plan, group, group.tags.size, route, now)
    and route.legs.size < flights
    and every legs: List<FlightId> {
      if can_book(plan, group, group.tags.size, legs, now) {
        is_as_short(plan.schedule, route, legs)
      }
    }
}

// A split is suggested if a bag could arrive sooner alone, with as many bags as fit on its route.
spec fn is_best_split(
  plan: Plan,
  group: Group,
  to_beat: Moment?,
  split: Partial?,
  now: Moment,
) -> Bool {
  part = split else return every legs: List<FlightId> {
    if can_book(plan, group, 1, legs, now) {
      to_beat is some(time) and time.micros() <= arrival(plan.schedule, legs)
    }
  }

  is_earliest(plan, group, 1, part.route, now)
    and (if to_beat is some(time) { part.route.arrives < time } else { true })
    and can_book(plan, group, part.bags, part.route.legs, now)
    and any leg in part.route.legs { free_space(plan, leg) == part.bags }
}

// The route can be booked now, and it arrives and closes when it says.
spec fn is_honest(plan: Plan, group: Group, bags: Int, route: Route, now: Moment) -> Bool {
  can_book(plan, group, bags, route.legs, now)
    and route.arrives.micros() == arrival(plan.schedule, route.legs)
    and route.closes.micros() == closing(plan.schedule, route.legs[0])
}

// Returns the last moment at which all of these entries' routes are open.
pub fn good_until(queue: [Entry]) -> Moment? {
  claim every entry in queue {
    if result is some(last) {
      is_open_until(entry, last)
    } else {
      entry.closes() is none and entry.fewer_transfers is none
    }
  }

  queue
    .flat_map(entry => [
      entry.earliest?.closes,
      entry.fewer_transfers?.closes,
      entry.if_split?.route.closes,
    ])
    .filter_map(closes => closes)
    .min()
}

pub spec fn is_open_until(entry: Entry, time: Moment) -> Bool {
  every offer in [entry.earliest, entry.fewer_transfers, entry.if_split?.route] {
    if offer is some(route) { time <= route.closes }
  }
}

// One search serves every group of a size that's in one place, so a long queue needs only a few.
type Finder {
  room: List<Int>,
  now: Moment,
  searches: Map<(AirportId, Moment, Size), Routes> = Map(),
}

fn Finder.routes(edit self, plan: Plan, group: Group, bags: Size) -> edit Routes {
  start = plan.reaches(group)
  ready = plan.ready(group, @now)
  @searches.get_or_insert_by(
    (start, ready, bags),
    () => routes.search(plan.schedule, @room, start, ready, bags),
  )
}

fn Finder.entry(edit self, plan: Plan, at: Size) -> Entry {
  proved require @is_for(plan), at < plan.groups.size, plan.is_waiting(plan.groups[at])
  claim @is_for(plan) and @now == old @now
  claim result.group == at and result.is_deferred == plan.groups[at].is_deferred
  claim has_best_offers(plan, result, @now)

  group = plan.groups[at]
  proof searches_what_can_be_booked(plan, @room, group, group.tags.size, @now)
  together = @routes(plan, group, group.tags.size)
  earliest = together.earliest_to(group.destination)
  fewer_transfers = together.fewer_transfers_to(group.destination)
  if_split = @partial(plan, group, earliest?.arrives)
  Entry { group: at, is_deferred: group.is_deferred, earliest, fewer_transfers, if_split }
}

fn Finder.partial(edit self, plan: Plan, group: Group, to_beat: Moment?) -> Partial? {
  proved require @is_for(plan),
    plan.is_waiting(group),
    is_workable(plan.schedule, plan.hub, group.legs)
  claim @is_for(plan) and @now == old @now
  claim is_best_split(plan, group, to_beat, result, @now)

  proof searches_what_can_be_booked(plan, @room, group, 1, @now)
  route = try @routes(plan, group, 1).earliest_to(group.destination)
  if to_beat is some(time) and time <= route.arrives { return none }
  Partial { bags: try route.legs.map(leg => @room[Int(leg)]).min(), route }
}
