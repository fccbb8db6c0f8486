// Finds the best routes from one airport to all of the others, in one pass over the flights.
part routes_proof

import ./schedule { AirportId, FlightId, Schedule, connects, is_in_time, is_workable }

// `closes` is the last moment at which the bags can still be sent to the first flight.
pub data Route { legs: List<FlightId>, arrives: Moment, closes: Moment }

// The best way to get bags onto one flight. That's the one with the fewest flights, and of those
// the one that closes last. Its arrival is the flight's own, so no other way can beat it later on.
type Way { flight: FlightId, previous: FlightId?, flights: Int, arrives: Moment, closes: Moment }

// The arguments of a search.
pub spec data Query {
  schedule: Schedule,
  room: List<Int>,
  start: AirportId,
  ready: Moment,
  bags: Int,
}

// Each airport's best ways end with a flight that lands there.
pub type Routes {
  pub readonly query: ProofOnly<Query>,
  by_flight: Map<FlightId, Way>,
  earliest: List<Way?>,
  shortest: List<Way?>,
}
  claim are_linked(@query, @by_flight)
  claim every id: FlightId { is_settled(@query, @by_flight, id) }
  claim are_best(@query.schedule, @by_flight, @earliest, is_earlier)
  claim are_best(@query.schedule, @by_flight, @shortest, is_shorter)

// These flights connect, have room and are open, and take the bags to this destination.
pub spec fn is_route(query: Query, legs: [FlightId], destination: AirportId) -> Bool {
  last = legs.last() else return false
  query.schedule.flights.get(Int(last))?.to == destination
    and is_workable(query.schedule, query.start, legs)
    and every leg in legs { can_take(query, leg) }
}

pub spec fn can_take(query: Query, id: FlightId) -> Bool {
  is_in_time(query.schedule, id, query.ready) and (query.room.get(Int(id)) else -1) >= query.bags
}

// It's a route, and its times are those of its own last and first flights.
pub spec fn is_offer(query: Query, route: Route, destination: AirportId) -> Bool {
  is_route(query, route.legs, destination)
    and route.arrives.micros() == arrival(query.schedule, route.legs)
    and route.closes.micros() == closing(query.schedule, route.legs[0])
}

// The route arrives before those flights do. Or else it ties and has fewer flights, or ties again
// and closes no sooner.
pub spec fn is_as_early(schedule: Schedule, route: Route, other: [FlightId]) -> Bool {
  first = other.first() else return false
  (route.arrives.micros(), route.legs.size, closing(schedule, first))
    <= (arrival(schedule, other), other.size, route.closes.micros())
}

// The same, but the number of flights counts first.
pub spec fn is_as_short(schedule: Schedule, route: Route, other: [FlightId]) -> Bool {
  first = other.first() else return false
  (route.legs.size, route.arrives.micros(), closing(schedule, first))
    <= (other.size, arrival(schedule, other), route.closes.micros())
}

pub spec fn arrival(schedule: Schedule, legs: [FlightId]) -> Int {
  last = legs.last() else return 0
  schedule.flights.get(Int(last))?.arrives.micros() else 0
}

pub spec fn closing(schedule: Schedule, id: FlightId) -> Int {
  flight = schedule.flights.get(Int(id)) else return 0
  airport = schedule.airports.get(Int(flight.from)) else return 0
  flight.departs.micros() - airport.handling.micros()
}

// Searches for `bags` bags that are at `start` from the time `ready`. `room` says how many more
// each flight can take.
pub fn search(
  schedule: Schedule,
  room: [Int],
  start: AirportId,
  ready: Moment,
  bags: Size,
) -> Routes {
  spec query = Query { schedule, room, start, ready, bags }
  claim identical(result.query, query)

  nowhere = List<Way?>.filled(schedule.airports.size, none)
  var by_flight = Map<FlightId, Way>(), earliest = nowhere, shortest = nowhere

  // A way waits here until its bags have landed and been handled, and then competes to be the best
  // for the flights that leave that airport.
  var in_transit = Heap<(Moment, Way)>(), handled = nowhere
  for id: FlightId, flight in schedule.flights {
    invariant every done, _ in by_flight { Int(done) < Int(id) }
    invariant are_linked(query, by_flight)
    invariant every done: FlightId { Int(done) >= Int(id) or is_settled(query, by_flight, done) }
    invariant are_best(schedule, by_flight, earliest, is_earlier)
    invariant are_best(schedule, by_flight, shortest, is_shorter)
    invariant are_tracked(schedule, by_flight, in_transit.items(), handled)
    invariant if schedule.flights.get(Int(id)) is some(next) {
      are_handled_by(schedule, handled, next.departs)
    }

    if room[Int(id)] < bags or not schedule.is_open(id, ready) { continue }
    handle_until(flight.departs, schedule, edit in_transit, edit handled, proof_only(by_flight))

    arrives = flight.arrives
    way = if flight.from == start {
      Way { flight: id, previous: none, flights: 1, arrives, closes: schedule.closes(id) }
    } else {
      before = handled[Int(flight.from)] else continue
      Way { ..before, flight: id, previous: before.flight, flights: before.flights + 1, arrives }
    }

    in_transit.push((arrives + schedule.airports[flight.to].handling, way), is_handled_sooner)
    by_flight[id] = way
    keep_better(edit earliest[Int(flight.to)], way, is_earlier)
    keep_better(edit shortest[Int(flight.to)], way, is_shorter)
  }

  Routes { query: proof_only(query), by_flight, earliest, shortest }
}

// Takes out of transit each way whose bags have been handled by this time.
fn handle_until(
  until: Moment,
  schedule: Schedule,
  edit in_transit: Heap<(Moment, Way)>,
  edit handled: List<Way?>,
  ways: ProofOnly<Map<FlightId, Way>>,
) {
  proved require are_tracked(schedule, ways, in_transit.items(), handled)
  proved require are_handled_by(schedule, handled, until)
  claim are_tracked(schedule, ways, in_transit.items(), handled)
  claim are_handled_by(schedule, handled, until)
  claim every item in in_transit.items() { item.0 > until }

  while in_transit.peek() is some((time, _)) and time <= until {
    (_, landed) = in_transit.pop(is_handled_sooner) else panic("it was just seen")
    keep_better(edit handled[Int(schedule.flights[landed.flight].to)], landed, is_simpler)
  }
}

fn keep_better(edit best: Way?, way: Way, is_better: fn(Way, Way) -> Bool) {
  if best is some(held) and not is_better(way, held) { return }
  best = way
}

fn is_handled_sooner(a: (Moment, Way), b: (Moment, Way)) -> Bool { a.0 < b.0 }

// In these three, `closes` changes sides because later is better.
fn is_simpler(a: Way, b: Way) -> Bool { (a.flights, b.closes) < (b.flights, a.closes) }

fn is_earlier(a: Way, b: Way) -> Bool {
  (a.arrives, a.flights, b.closes) < (b.arrives, b.flights, a.closes)
}

fn is_shorter(a: Way, b: Way) -> Bool {
  (a.flights, a.arrives, b.closes) < (b.flights, b.arrives, a.closes)
}

pub fn Routes.earliest_to(self, destination: AirportId) -> Route? {
  claim if result is some(route) { is_offer(@query, route, destination) }
  claim (result?.legs.size else 0) == @flights_of_earliest(destination)
  claim every legs: List<FlightId> {
    if is_route(@query, legs, destination) {
      result is some(route) and is_as_early(@query.schedule, route, legs)
    }
  }

  proof best_ways_beat_all(self, destination)
  @route(try @earliest[Int(destination)])
}

// Returns the route with the fewest transfers, unless the earliest has just as few.
pub fn Routes.fewer_transfers_to(self, destination: AirportId) -> Route? {
  claim if result is some(route) { is_offer(@query, route, destination) }
  claim if result is some(route) { route.legs.size < @flights_of_earliest(destination) }
  claim every legs: List<FlightId> {
    if is_route(@query, legs, destination) {
      if result is some(route) {
        is_as_short(@query.schedule, route, legs)
      } else {
        @flights_of_earliest(destination) <= legs.size
      }
    }
  }

  proof best_ways_beat_all(self, destination)
  earliest = try @earliest[Int(destination)]
  shortest = try @shortest[Int(destination)]
  if shortest.flights < earliest.flights { @route(shortest) } else { none }
}

pub spec fn Routes.flights_of_earliest(self, destination: AirportId) -> Int {
  if @earliest.get(Int(destination)) is some(some(way)) { way.flights } else { 0 }
}

fn Routes.route(self, last: Way) -> Route {
  proved require @by_flight.get(last.flight) == last
  claim is_offer(@query, result, @query.schedule.flights[last.flight].to)
  claim result.legs.size == last.flights
    and result.arrives == last.arrives
    and result.closes == last.closes

  var legs: List<FlightId> = [last.flight], previous = last.previous
  while previous is some(id) {
    invariant legs.size > 0 and legs[0] == last.flight
    invariant every leg in legs { can_take(@query, leg) }
    invariant every at in 1..legs.size { connects(@query.schedule, legs[at], legs[at - 1]) }
    invariant @by_flight.get(legs[legs.size - 1]) is some(way)
      and way.previous == previous
      and way.closes == last.closes
      and way.flights + legs.size == last.flights + 1

    legs.push(id)
    previous = (@by_flight.get(id) else panic("a way only extends one that was kept")).previous
  }

  legs.reverse()
  Route { legs, arrives: last.arrives, closes: last.closes }
}
