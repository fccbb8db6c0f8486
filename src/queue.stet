// What can be done for each waiting group, and which to look at first. Every group is offered all
// of the space that's still free, so the queue is worked out again after each change.
import ./plan { Group, Plan }
import ./routes { Route, Routes }
import ./schedule { AirportId }

// Only this many of a group's bags fit on the route.
pub data Partial { bags: Int, route: Route }

pub data Entry {
  group: Size,
  is_deferred: Bool,
  earliest: Route?,
  fewer_transfers: Route?,
  // A route that arrives sooner than any that has room for the whole group.
  if_split: Partial?,
}

// Returns when the best chance closes. If the bags can't go together, that's the chance for some.
pub fn Entry.closes(self) -> Moment? {
  claim if @earliest is some(route) {
    result == route.closes
  } else {
    result == @if_split?.route.closes
  }

  @earliest?.closes else @if_split?.route.closes
}

pub fn entries(plan: Plan, now: Moment) -> List<Entry> {
  // Every group that's waiting is in the queue, and no other is.
  claim every at, group in plan.groups {
    plan.is_waiting(group) == result.any(entry => entry.group == at)
  }

  // None is there twice, and each is marked as deferred just if it is.
  claim every at, _ in plan.groups { result.count(entry => entry.group == at) <= 1 }
  claim every entry in result {
    plan.groups.get(entry.group)?.is_deferred == entry.is_deferred
  }

  claim every at in 1..result.size { may_precede(result[at - 1], result[at]) }

  var finder = Finder { room: plan.room(), now }, found = List<Entry>()
  for at, group in plan.groups {
    invariant every entry in found { entry.group < at }
    invariant every done in 0..at { found.count(entry => entry.group == done) <= 1 }
    invariant every done in 0..at {
      plan.is_waiting(plan.groups[done]) == found.any(entry => entry.group == done)
    }

    if plan.is_waiting(group) { found.push(finder.entry(plan, at)) }
  }

  found.sort_by(entry => (entry.is_deferred, entry.closes() is none, entry.closes() else now))
  found
}

// Deferred bags come last. Apart from that, no chance closes sooner than one that's ahead of it.
spec fn may_precede(first: Entry, second: Entry) -> Bool {
  if first.is_deferred != second.is_deferred { return second.is_deferred }
  later = second.closes() else return true
  first.closes() is some(sooner) and sooner <= later
}

// Returns the last moment at which all of these entries' routes are open.
pub fn good_until(queue: [Entry]) -> Moment? {
  queue
    .flat_map(entry => [
      entry.earliest?.closes,
      entry.fewer_transfers?.closes,
      entry.if_split?.route.closes,
    ])
    .filter_map(closes => closes)
    .min()
}

// One search serves every group of a size that's in one place, so a long queue needs only a few.
type Finder {
  room: List<Int>,
  now: Moment,
  searches: Map<(AirportId, Moment, Size), Routes> = Map(),
}

fn Finder.routes(edit self, plan: Plan, group: Group, bags: Size) -> edit Routes {
  start = plan.reaches(group)
  ready = plan.ready(group, @now)
  @searches.get_or_insert_by(
    (start, ready, bags),
    () => routes.search(plan.schedule, @room, start, ready, bags),
  )
}

fn Finder.entry(edit self, plan: Plan, at: Size) -> Entry {
  claim result.group == at and result.is_deferred == plan.groups[at].is_deferred

  group = plan.groups[at]
  together = @routes(plan, group, group.tags.size)
  earliest = together.earliest_to(group.destination)
  fewer_transfers = together.fewer_transfers_to(group.destination)
  if_split = @partial(plan, group, earliest?.arrives)
  Entry { group: at, is_deferred: group.is_deferred, earliest, fewer_transfers, if_split }
}

fn Finder.partial(edit self, plan: Plan, group: Group, to_beat: Moment?) -> Partial? {
  route = try @routes(plan, group, 1).earliest_to(group.destination)
  if to_beat is some(arrival) and arrival <= route.arrives { return none }
  Partial { bags: try route.legs.map(leg => @room[Int(leg)]).min(), route }
}
