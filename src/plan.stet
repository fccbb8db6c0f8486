// Which bags go on which flights. Every change to that is made here, under the claims on Plan.
import ./departures { Departures }
import ./passengers { Passenger, has_no_tag_twice }
import ./schedule {
  AirportId, FlightId, Schedule, are_keys_of, is_in_time, is_workable, leaves_after_landing,
}
import ./splits { Split }

// Bags of one passenger that travel together.
pub data Group {
  passenger: Size,  // her position among the passengers
  destination: AirportId,
  tags: List<Text>,
  legs: List<FlightId> = [],
  picked_at: List<Moment> = [],  // when the agent picked each of those flights
  is_deferred: Bool = false,
} where tags.size > 0 and picked_at.size == legs.size

// The routes that bags had when a cancellation returned them to the queue, by the canceled flight
// and the tag. Flights go by their keys, which outlast an update or an edit to flights.csv. One
// that has left that file goes by its `departures.Label`.
pub type LostRoutes = Map<(Text, Text), List<Text>>

// What a start leaves for later ones, in case the agent takes back an edit to her files.
pub data Leftovers {
  canceled: List<Text> = [],       // the labels of canceled flights that have left flights.csv
  departures: Departures = Map(),  // of those, and of any in a lost route that have
  splits: List<Split> = [],        // between bags that no longer have one owner
}

pub type Plan {
  pub readonly schedule: Frozen<Schedule>,
  pub readonly hub: AirportId,
  pub readonly groups: List<Group>,
  pub readonly canceled: Set<FlightId> = Set(),
  pub readonly leftovers: Frozen<Leftovers>,
  // Each is kept until its flight is reinstated, or its bag is booked, split or joined.
  pub readonly lost_routes: LostRoutes = Map(),
}
  // Every route starts at the hub, and every connection allows that airport's handling time.
  claim every group in @groups { is_workable(@schedule, @hub, group.legs) }

  // Every flight leaves at least its airport's handling time after it was picked.
  claim every group in @groups {
    every at, leg in group.legs { is_in_time(@schedule, leg, group.picked_at[at]) }
  }

  // No flight receives more bags than its spare space.
  claim every id: FlightId {
    if Int(id) < @schedule.flights.size { bags_on(@groups, id) <= @schedule.flights[id].spare }
  }

  // A canceled flight carries nothing.
  claim every group in @groups {
    every leg in group.legs { not @canceled.has(leg) }
  }

  // No bag is in two groups, or twice in one.
  claim every tag: Text {
    @groups.sum(group => group.tags.count(each => each == tag)) <= 1
  }

  // The other rules can't be met by changing the schedule or the hub.
  claim every method { identical(@schedule, old @schedule) and @hub == old @hub }

  // Nothing else cancels a flight or brings one back.
  claim every method except [cancel, reinstate] { identical(@canceled, old @canceled) }
  claim every method { identical(@leftovers, old @leftovers) }

  // Nothing else remembers or forgets a route, so a take-back or a deferral doesn't.
  claim every method except [cancel, reinstate, book, split, join, merge, restore_lost_routes] {
    identical(@lost_routes, old @lost_routes)
  }

  // Only a split or a join changes which bags travel together.
  claim every method except [split, join, merge] {
    @groups.size == (old @groups).size and every at, group in @groups {
      group.tags == (old @groups)[at].tags and is_same_party(group, (old @groups)[at])
    }
  }

  // No bag is lost, doubled, or given another owner or destination.
  claim every method {
    every tag: Text, passenger: Size, destination: AirportId {
      copies(@groups, tag, passenger, destination)
        == copies(old @groups, tag, passenger, destination)
    }
  }

spec fn copies(groups: [Group], tag: Text, passenger: Size, destination: AirportId) -> Int {
  groups.sum(group => {
    is_hers = group.passenger == passenger and group.destination == destination
    if is_hers { group.tags.count(each => each == tag) } else { 0 }
  })
}

pub spec fn bags_on(groups: [Group], id: FlightId) -> Int {
  groups.sum(group => if group.legs.has(id) { group.tags.size } else { 0 })
}

// Every group but the one at this position is as it was.
spec fn changes_only(before: [Group], after: [Group], at: Int) -> Bool {
  after.size == before.size
    and every other, group in before { other == at or after[other] == group }
}

// These are the same bags, on the start of the same route, and each flight that they keep has
// closed.
spec fn keeps_closed_start(schedule: Schedule, before: Group, after: Group, now: Moment) -> Bool {
  is_same_party(before, after)
    and after.tags == before.tags
    and after.is_deferred == before.is_deferred
    and after.legs.size < before.legs.size
    and after.legs.is_prefix_of(before.legs)
    and after.picked_at.is_prefix_of(before.picked_at)
    and every leg in after.legs { not is_in_time(schedule, leg, now) }
}

// The groups differ at most in their picks.
pub spec fn have_same_bags(before: [Group], after: [Group]) -> Bool {
  after.size == before.size and every at, group in after {
    is_same_party(before[at], group)
      and group.tags == before[at].tags
      and group.is_deferred == before[at].is_deferred
  }
}

spec fn is_same_party(a: Group, b: Group) -> Bool {
  a.passenger == b.passenger and a.destination == b.destination
}

// The route was at its destination before its last flight. No such route is offered, but one is
// left if bags.csv changes a destination to a stopover that the bags have already passed.
spec fn passes_destination(plan: Plan, group: Group) -> Bool {
  any leg in group.legs {
    plan.schedule.flights.get(Int(leg))?.from == group.destination
  }
}

pub table Refusal | message: Str {
  already_booked  | "These bags already have a route."
  wrong_end       | "That route doesn't end at their destination."
  ends_elsewhere  | "It no longer ends at their destination."
  too_late        | "That route has closed."
  picked_late     | "That route had closed before it was picked."
  canceled        | "That flight is canceled."
  loaded          | "Their flights have closed, so it's too late to take these bags back."
  one_part        | "Choose some of the bags, but not all of them."
  nothing_to_join | "This passenger has no other bags waiting in the same place."
  came_apart      | "This passenger's other bags came here on different flights, so they can't be joined."
  no_connection   | "Those flights don't connect."
  no_room         | "There isn't room for these bags."
}

pub fn Plan.new(
  take schedule: Schedule,
  hub: AirportId,
  passengers: [Passenger],
  take leftovers: Leftovers = Leftovers {},
) -> Plan {
  proved require has_no_tag_twice(passengers)
  claim identical(result.schedule, Frozen.of(schedule)) and result.hub == hub
  claim result.canceled.is_empty() and identical(result.leftovers, Frozen.of(leftovers))
  claim result.lost_routes.is_empty()

  // Each passenger starts with all of her bags in one group, which is hers and has her destination.
  claim result.groups.size == passengers.size
  claim every at, group in result.groups { group.tags == passengers[at].tags }
  claim every at, group in result.groups {
    group.passenger == at
      and group.destination == passengers[at].destination
      and group.legs.is_empty()
      and not group.is_deferred
  }

  groups = List.filled_by(passengers.size, at => Group {
    passenger: at,
    destination: passengers[at].destination,
    tags: passengers[at].tags,
  })

  Plan { schedule: Frozen.of(schedule), hub, groups, leftovers: Frozen.of(leftovers) }
}

// Returns a plan for another schedule, with the same groups and lost routes, but no picks or
// cancellations.
pub fn Plan.start_over(self, take schedule: Schedule) -> Plan {
  claim identical(result.schedule, Frozen.of(schedule)) and result.hub == @hub
  claim result.canceled.is_empty() and identical(result.leftovers, @leftovers)
  claim have_same_bags(@groups, result.groups)
  claim identical(result.lost_routes, @lost_routes)
  claim every group in result.groups { group.legs.is_empty() }

  Plan {
    schedule: Frozen.of(schedule),
    hub: @hub,
    groups: @groups.map(group => Group { ..group, legs: [], picked_at: [] }),
    leftovers: @leftovers,
    lost_routes: @lost_routes,
  }
}

// Returns the airport at which a group's flights leave it.
pub fn Plan.reaches(self, group: Group) -> AirportId {
  if group.legs.last() is some(leg) { @schedule.flights[leg].to } else { @hub }
}

pub fn Plan.is_waiting(self, group: Group) -> Bool {
  // Bags stop waiting only when their last flight lands at their destination.
  claim if group.legs.size == 0 {
    result == (group.destination != @hub)
  } else {
    result == (group.destination != @schedule.flights[group.legs[group.legs.size - 1]].to)
  }

  @reaches(group) != group.destination
}

pub fn Plan.load(self, id: FlightId) -> Int {
  claim result == bags_on(@groups, id)

  @groups.sum(group => if group.legs.has(id) { group.tags.size } else { 0 })
}

// Books a waiting group onto these flights, which have to take it to its destination.
pub fn Plan.book(edit self, at: Size, route: [FlightId], now: Moment) {
  require at < @groups.size
  claim if fails { identical(self, old self) }
  claim changes_only(old @groups, @groups, at)

  // A pick is refused only if it would break a rule.
  claim succeeds == can_book(old self, old @groups[at], old @groups[at].tags.size, route, now)
  claim if succeeds { @groups[at].legs == (old @groups)[at].legs + route }
  claim if succeeds {
    @groups[at].picked_at == (old @groups)[at].picked_at + route.map(_ => now)
  }

  claim if succeeds { not @is_waiting(@groups[at]) }
  claim if succeeds { not @groups[at].is_deferred }
  claim every id: FlightId { free_space(self, id) <= free_space(old self, id) }
  claim if succeeds {
    has_forgotten(old @lost_routes, @lost_routes, @groups[at].tags)
  }

  // The bags can be handled onto the first flight in the time that's left.
  claim if succeeds {
    first = @schedule.flights[route[0]]
    first.departs.micros() - now.micros() >= @schedule.airports[first.from].handling.micros()
  }

  if not @is_waiting(@groups[at]) { fail Refusal.already_booked }
  last = route.last() else fail Refusal.wrong_end
  if @schedule.flights[last].to != @groups[at].destination { fail Refusal.wrong_end }
  if not @schedule.is_open(route[0], now) { fail Refusal.too_late }
  @extend(at, route, route.map(_ => now))

  // If these bags ever return to the queue, they should come back at their proper place.
  @groups[at].is_deferred = false
  forget(edit @lost_routes, @groups[at].tags)
}

fn forget(edit routes: LostRoutes, tags: [Text]) {
  claim has_forgotten(old routes, routes, tags)

  routes.retain(((_, tag), _) => not tags.has(tag))
}

// These bags have no lost routes, and all others have the ones that they had.
spec fn has_forgotten(before: LostRoutes, after: LostRoutes, tags: [Text]) -> Bool {
  every flight: Text, tag: Text {
    after.get((flight, tag)) == if tags.has(tag) { none } else { before.get((flight, tag)) }
  }
}

// The group is waiting, and these flights can take this many of its bags on to their destination,
// within all of the rules.
pub spec fn can_book(plan: Plan, group: Group, bags: Int, route: [FlightId], now: Moment) -> Bool {
  last = route.last() else return false
  plan.is_waiting(group)
    and plan.schedule.flights.get(Int(last))?.to == group.destination
    and is_workable(plan.schedule, plan.hub, group.legs + route)
    and every leg in route {
      is_in_time(plan.schedule, leg, now) and free_space(plan, leg) >= bags
    }
}

pub spec fn free_space(plan: Plan, id: FlightId) -> Int {
  flight = plan.schedule.flights.get(Int(id)) else return 0
  if plan.canceled.has(id) { 0 } else { flight.spare - bags_on(plan.groups, id) }
}

// Adds flights that were picked at these times to a group's route, wherever they end. A new pick
// has to go through `book`.
pub fn Plan.extend(edit self, at: Size, route: [FlightId], picked_at: [Moment]) {
  require at < @groups.size, picked_at.size == route.size
  claim if fails { identical(self, old self) }
  claim changes_only(old @groups, @groups, at)
  spec before = old @groups[at]
  claim if succeeds {
    @groups[at].legs == before.legs + route
      and @groups[at].picked_at == before.picked_at + picked_at
  }

  claim @groups[at].is_deferred == before.is_deferred

  claim succeeds
    == (is_workable(@schedule, @hub, before.legs + route) and every position, leg in route {
      is_in_time(@schedule, leg, picked_at[position])
        and free_space(old self, leg) >= before.tags.size
    })

  group = copy @groups[at]
  legs = group.legs + route
  if not @schedule.can_follow(@hub, legs) { fail Refusal.no_connection }
  for position, leg in route {
    if not @schedule.is_open(leg, picked_at[position]) { fail Refusal.picked_late }
    if @canceled.has(leg) { fail Refusal.canceled }
    if @load(leg) + group.tags.size > @schedule.flights[leg].spare { fail Refusal.no_room }
  }

  @groups[at] = Group { ..group, legs, picked_at: group.picked_at + picked_at }
}

// Takes a group off the flights that haven't closed yet.
pub fn Plan.take_back(edit self, at: Size, now: Moment) {
  require at < @groups.size
  claim if fails { identical(self, old self) }
  claim changes_only(old @groups, @groups, at)

  // The bags come off the first flight that's open and all that follow, and are back in the queue.
  spec before = old @groups[at]
  claim succeeds == any leg in before.legs { is_in_time(@schedule, leg, now) }
  claim if succeeds {
    keeps_closed_start(@schedule, before, @groups[at], now)
      and is_in_time(@schedule, before.legs[@groups[at].legs.size], now)
      and (@is_waiting(@groups[at]) or passes_destination(self, before))
  }

  kept = @groups[at].legs.find_where(leg => @schedule.is_open(leg, now)) else fail Refusal.loaded
  @cut_route(at, kept)
}

// Bags stay on any earlier flight that has closed, since they're being loaded or have left. A
// flight can be canceled at any time, because the news often comes after it was due to leave.
pub fn Plan.cancel(edit self, id: FlightId, now: Moment) {
  // This flight is canceled, and no other.
  claim every other: FlightId {
    @canceled.has(other) == (other == id or (old @canceled).has(other))
  }

  // Its bags come off it and off every flight that's still open, and other bags are left alone.
  claim every at, group in old @groups { is_after_cancel(@schedule, group, @groups[at], id, now) }

  // Its bags are back in the queue.
  claim every at, group in old @groups {
    if group.legs.has(id) { @is_waiting(@groups[at]) or passes_destination(self, group) }
  }

  // Each of those is remembered with the whole route that it had, and nothing else is.
  claim every at, group in old @groups {
    if group.legs.has(id) and @is_waiting(@groups[at]) { has_lost(self, group, id, group.legs) }
  }

  claim every flight: Text, tag: Text {
    @lost_routes.get((flight, tag)) == (old @lost_routes).get((flight, tag))
      or (@schedule.flights.get(Int(id))?.key == flight and any at, group in old @groups {
        group.tags.has(tag) and group.legs.has(id) and @is_waiting(@groups[at])
      })
  }

  for at in 0..@groups.size {
    invariant every done in 0..at {
      is_after_cancel(@schedule, (old @groups)[done], @groups[done], id, now)
    }

    invariant every left in at..@groups.size { @groups[left] == (old @groups)[left] }
    invariant every done in 0..at {
      group = (old @groups)[done]
      if group.legs.has(id) and @is_waiting(@groups[done]) { has_lost(self, group, id, group.legs) }
    }

    invariant every flight: Text, tag: Text {
      @lost_routes.get((flight, tag)) == (old @lost_routes).get((flight, tag))
        or (@schedule.flights.get(Int(id))?.key == flight and any done in 0..at {
          group = (old @groups)[done]
          group.tags.has(tag) and group.legs.has(id) and @is_waiting(@groups[done])
        })
    }

    // No bag is in two groups, so no route that's remembered here replaces an earlier group's.
    prove every done in 0..at {
      every tag in @groups[done].tags { not @groups[at].tags.has(tag) }
    } by {
      is_in_one_group(@groups, tag, done, at)
    }

    position = @groups[at].legs.find(id) else continue
    first_open = @groups[at].legs[..position].find_where(leg => @schedule.is_open(leg, now))
    route = @schedule.keys(@groups[at].legs)
    @cut_route(at, first_open else position)
    if @is_waiting(@groups[at]) {
      remember(edit @lost_routes, route[position], @groups[at].tags, route)
    }
  }

  @canceled.add(id)
}

fn remember(edit routes: LostRoutes, canceled: Text, tags: [Text], route: [Text]) {
  claim every flight: Text, tag: Text {
    if flight == canceled and tags.has(tag) {
      routes.get((flight, tag)) == route
    } else {
      routes.get((flight, tag)) == (old routes).get((flight, tag))
    }
  }

  for tag in tags { routes[(canceled, tag)] = route }
}

proof fn is_in_one_group(groups: [Group], tag: Text, earlier: Int, later: Int) {
  require 0 <= earlier < later < groups.size
  require groups.sum(group => group.tags.count(each => each == tag)) <= 1
  claim not (groups[earlier].tags.has(tag) and groups[later].tags.has(tag))
}

// The plan remembers that this flight's cancellation took this route from each of a group's bags.
pub spec fn has_lost(plan: Plan, group: Group, id: FlightId, legs: [FlightId]) -> Bool {
  canceled = plan.schedule.flights.get(Int(id)) else return false
  every tag in group.tags {
    plan.lost_routes.get((canceled.key, tag)) is some(keys)
      and are_keys_of(plan.schedule, legs, keys)
  }
}

spec fn is_after_cancel(
  schedule: Schedule,
  before: Group,
  after: Group,
  id: FlightId,
  now: Moment,
) -> Bool {
  if not before.legs.has(id) { return after == before }
  first_off = before.legs.get(after.legs.size) else return false
  keeps_closed_start(schedule, before, after, now)
    and not after.legs.has(id)
    and (first_off == id or is_in_time(schedule, first_off, now))
}

// Lets a flight that was canceled by mistake be picked again.
pub fn Plan.reinstate(edit self, id: FlightId) {
  // This flight comes back, and no other. No bags move here: rebooking.reinstate books them.
  claim every other: FlightId {
    @canceled.has(other) == (other != id and (old @canceled).has(other))
  }

  claim @groups == old @groups

  // This cancellation is forgotten, so that only the next one counts.
  claim every flight: Text, tag: Text {
    is_this_flight = flight == @schedule.flights[id].key
    @lost_routes.get((flight, tag))
      == if is_this_flight { none } else { (old @lost_routes).get((flight, tag)) }
  }

  _ = @canceled.swap_remove(id)
  key = @schedule.flights[id].key
  @lost_routes.retain(((flight, _), _) => flight != key)
}

pub fn Plan.restore_lost_routes(edit self, take routes: LostRoutes) { @lost_routes = routes }

fn Plan.cut_route(edit self, at: Size, kept: Size) {
  require at < @groups.size, kept <= @groups[at].legs.size

  group = copy @groups[at]
  @groups[at] = Group { ..group, legs: group.legs[..kept], picked_at: group.picked_at[..kept] }
}

pub fn Plan.set_deferred(edit self, at: Size, is_deferred: Bool) {
  require at < @groups.size
  claim changes_only(old @groups, @groups, at)
  claim @groups[at] == Group { ..old @groups[at], is_deferred }

  @groups[at].is_deferred = is_deferred
}

// Moves the chosen bags of a waiting group into a new one, which comes last.
pub fn Plan.split(edit self, at: Size, chosen: [Text]) {
  require at < @groups.size
  claim if fails { identical(self, old self) }
  spec before = old @groups[at]
  claim succeeds
    == (@is_waiting(before)
      and before.tags.any(tag => chosen.has(tag))
      and before.tags.any(tag => not chosen.has(tag)))

  // Exactly the chosen bags move, both parts keep the route, and no other group is touched.
  claim if succeeds {
    added = @groups[@groups.size - 1]
    changes_only(old @groups, @groups[..@groups.size - 1], at)
      and @groups[at].tags == before.tags.filter(tag => not chosen.has(tag))
      and added.tags == before.tags.filter(tag => chosen.has(tag))
      and Group { ..@groups[at], tags: before.tags } == before
      and Group { ..added, tags: before.tags } == before
  }

  claim if succeeds { has_forgotten(old @lost_routes, @lost_routes, before.tags) }

  group = copy @groups[at]
  if not @is_waiting(group) { fail Refusal.already_booked }
  moved = group.tags.filter(tag => chosen.has(tag))
  rest = group.tags.filter(tag => not chosen.has(tag))
  if moved.is_empty() or rest.is_empty() { fail Refusal.one_part }

  prove moved.size + rest.size == group.tags.size
  @groups[at].tags = rest
  @groups.push(Group { ..group, tags: moved })
  forget(edit @lost_routes, group.tags)
}

// Undoes a split, by merging a waiting group with another of that passenger's. Returns the merged
// group's position.
pub fn Plan.join(edit self, at: Size) -> Size {
  require at < @groups.size
  claim if fails { identical(self, old self) }
  spec before = old @groups
  claim succeeds
    == (@is_waiting(before[at]) and any other, group in before {
      other != at and is_same_party(group, before[at]) and group.legs == before[at].legs
    })

  // She's said to have no other bags waiting there just if that's so.
  claim (fails Refusal.nothing_to_join)
    == (@is_waiting(before[at]) and not any other, group in before {
      other != at and is_same_party(group, before[at]) and @reaches(group) == @reaches(before[at])
    })

  // These bags and one other group become one, and no other group is touched.
  claim if succeeds {
    any gone in result + 1..before.size {
      (at == result or at == gone)
        and changes_only(before.without(gone), @groups, result)
        and is_union(before[result], before[gone], @groups[result])
    }
  }

  claim if succeeds {
    has_forgotten(old @lost_routes, @lost_routes, @groups[result].tags)
  }

  if not @is_waiting(@groups[at]) { fail Refusal.already_booked }
  for other in 0..@groups.size {
    if other != at and can_join(@groups[at], @groups[other]) {
      @merge(min(at, other), max(at, other))
      return min(at, other)
    }
  }

  for other, group in @groups {
    if other != at
        and have_one_owner(group, @groups[at])
        and @reaches(group) == @reaches(@groups[at]) {
      fail Refusal.came_apart
    }
  }

  fail Refusal.nothing_to_join
}

// Joins a group to an earlier one, whether or not they're waiting.
pub fn Plan.merge(edit self, kept: Size, gone: Size) {
  require kept < gone < @groups.size, can_join(@groups[kept], @groups[gone])
  spec before = old @groups
  claim changes_only(before.without(gone), @groups, kept)
  claim is_union(before[kept], before[gone], @groups[kept])
  claim has_forgotten(old @lost_routes, @lost_routes, @groups[kept].tags)

  removed = @groups.remove(gone)
  @groups[kept].tags.append(removed.tags)
  @groups[kept].picked_at = later_of(@groups[kept].picked_at, removed.picked_at)
  @groups[kept].is_deferred = false
  forget(edit @lost_routes, @groups[kept].tags)
}

// Both groups were one passenger's and had one route, and neither's pick time has been forgotten.
spec fn is_union(a: Group, b: Group, union: Group) -> Bool {
  union.tags == a.tags + b.tags
    and not union.is_deferred
    and every part in [a, b] { is_same_party(part, union) and part.legs == union.legs }
    and every at, time in union.picked_at { time == max(a.picked_at[at], b.picked_at[at]) }
}

fn have_one_owner(a: Group, b: Group) -> Bool {
  a.passenger == b.passenger and a.destination == b.destination
}

fn can_join(a: Group, b: Group) -> Bool { have_one_owner(a, b) and a.legs == b.legs }

pub fn later_of(a: [Moment], b: [Moment]) -> List<Moment> {
  require a.size == b.size

  List.filled_by(a.size, at => max(a[at], b[at]))
}

// Returns how many more bags each flight can take.
pub fn Plan.room(self) -> List<Int> {
  claim is_room(self, result)

  var room = @schedule.flights.map(flight => Int(flight.spare))
  for at, group in @groups {
    invariant room.size == @schedule.flights.size
    invariant every id: FlightId {
      if Int(id) < room.size {
        room[Int(id)] == @schedule.flights[id].spare - bags_on(@groups[..at], id)
      }
    }

    for position, leg in group.legs {
      invariant room.size == @schedule.flights.size
      invariant every id: FlightId {
        if Int(id) < room.size {
          room[Int(id)]
            == @schedule.flights[id].spare
              - bags_on(@groups[..at], id)
              - if group.legs[..position].has(id) { group.tags.size } else { 0 }
        }
      }

      // No route has a flight twice, so none is counted twice.
      proof leaves_after_landing(@schedule, @hub, group.legs, position)
      room[Int(leg)] -= group.tags.size
    }
  }

  for id in @canceled { room[Int(id)] = 0 }
  room
}

pub spec fn is_room(plan: Plan, room: [Int]) -> Bool {
  room.size == plan.schedule.flights.size and every id: FlightId {
    if Int(id) < room.size { room[Int(id)] == free_space(plan, id) }
  }
}

// Returns when a waiting group is first on the ground at the airport that it `reaches`.
pub fn Plan.ready(self, group: Group, now: Moment) -> Moment {
  if group.legs.last() is some(leg) { max(now, @schedule.flights[leg].arrives) } else { now }
}
