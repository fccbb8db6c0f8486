// Which bags go on which flights. Every change to that is made here, under the claims on Plan.
import ./passengers { Passenger }
import ./schedule { AirportId, FlightId, Schedule, is_workable }

// Bags of one passenger that travel together.
pub data Group {
  passenger: Size,  // her position among the passengers
  destination: AirportId,
  tags: List<Text>,
  legs: List<FlightId> = [],
} where tags.size > 0

pub type Plan {
  pub readonly schedule: Frozen<Schedule>,
  pub readonly hub: AirportId,
  pub readonly groups: List<Group>,
}
  // Every route starts at the hub, and every connection allows that airport's handling time.
  claim every group in @groups { is_workable(@schedule, @hub, group.legs) }

  // No flight receives more bags than its spare space.
  claim every id: FlightId {
    if Int(id) < @schedule.flights.size { bags_on(@groups, id) <= @schedule.flights[id].spare }
  }

spec fn bags_on(groups: [Group], id: FlightId) -> Int {
  groups.sum(group => if group.legs.has(id) { group.tags.size } else { 0 })
}

pub table Refusal | message: Str {
  already_booked  | "These bags already have a route."
  wrong_end       | "That route doesn't end at their destination."
  too_late        | "That route has closed."
  no_connection   | "Those flights don't connect."
  no_room         | "There isn't room for these bags."
}

pub fn Plan.new(take schedule: Schedule, hub: AirportId, passengers: [Passenger]) -> Plan {
  groups = List.filled_by(passengers.size, at => Group {
    passenger: at,
    destination: passengers[at].destination,
    tags: passengers[at].tags,
  })

  Plan { schedule: Frozen.of(schedule), hub, groups }
}

// Returns the airport at which a group's flights leave it.
pub fn Plan.reaches(self, group: Group) -> AirportId {
  if group.legs.last() is some(leg) { @schedule.flights[leg].to } else { @hub }
}

pub fn Plan.is_waiting(self, group: Group) -> Bool { @reaches(group) != group.destination }

pub fn Plan.load(self, id: FlightId) -> Int {
  claim result == bags_on(@groups, id)

  @groups.sum(group => if group.legs.has(id) { group.tags.size } else { 0 })
}

// Books a waiting group onto these flights, which have to take it to its destination.
pub fn Plan.book(edit self, at: Size, route: [FlightId], now: Moment) {
  require at < @groups.size
  claim if fails { identical(self, old self) }
  claim if succeeds { @groups[at].legs == (old @groups)[at].legs + route }
  claim if succeeds { not @is_waiting(@groups[at]) }

  // The bags can be handled onto the first flight in the time that's left.
  claim if succeeds {
    first = @schedule.flights[route[0]]
    first.departs.micros() - now.micros() >= @schedule.airports[first.from].handling.micros()
  }

  if not @is_waiting(@groups[at]) { fail Refusal.already_booked }
  last = route.last() else fail Refusal.wrong_end
  if @schedule.flights[last].to != @groups[at].destination { fail Refusal.wrong_end }
  if not @schedule.is_open(route[0], now) { fail Refusal.too_late }
  @extend(at, route)
}

fn Plan.extend(edit self, at: Size, route: [FlightId]) {
  require at < @groups.size

  legs = @groups[at].legs + route
  if not @schedule.can_follow(@hub, legs) { fail Refusal.no_connection }
  count = @groups[at].tags.size
  for leg in route {
    if @load(leg) + count > @schedule.flights[leg].spare { fail Refusal.no_room }
  }

  @groups[at].legs = legs
}
