// Why the search finds the best routes.
part of routes

// Each way is one that the bags can take: its flight leaves the start, or follows another way's.
spec fn are_linked(query: Query, ways: Map<FlightId, Way>) -> Bool {
  every id, way in ways { way.flight == id and is_linked(query, ways, way) }
}

spec fn is_linked(query: Query, ways: Map<FlightId, Way>, way: Way) -> Bool {
  flight = query.schedule.flights.get(Int(way.flight)) else return false
  if not can_take(query, way.flight) or way.arrives != flight.arrives { return false }
  previous = way.previous
    else return flight.from == query.start
      and way.flights == 1
      and way.closes.micros() == closing(query.schedule, way.flight)

  before = ways.get(previous) else return false
  connects(query.schedule, previous, way.flight)
    and way.flights == before.flights + 1
    and way.flights > 1
    and way.closes == before.closes
}

// If the bags can get onto this flight, it has a way, and no way leads to a simpler one.
spec fn is_settled(query: Query, ways: Map<FlightId, Way>, id: FlightId) -> Bool {
  if not can_take(query, id) { return true }
  if query.schedule.flights[id].from == query.start { return ways.get(id)?.flights == 1 }
  every previous, before in ways {
    if connects(query.schedule, previous, id) {
      ways.get(id) is some(way) and is_as_simple(way, before.flights + 1, before.closes.micros())
    }
  }
}

spec fn is_as_simple(way: Way, flights: Int, closes: Int) -> Bool {
  way.flights < flights or (way.flights == flights and way.closes.micros() >= closes)
}

// Each airport holds one of the ways that land there, and none of those is better.
spec fn are_best(
  schedule: Schedule,
  ways: Map<FlightId, Way>,
  best: [Way?],
  is_better: fn(Way, Way) -> Bool,
) -> Bool {
  are_in_place(schedule, ways, best)
    and every _, way in ways { is_matched(schedule, way, best, is_better) }
}

spec fn are_in_place(schedule: Schedule, ways: Map<FlightId, Way>, best: [Way?]) -> Bool {
  every airport, held in best {
    if held is some(way) {
      ways.get(way.flight) == way and lands_at(schedule, way) == airport
    }
  }
}

spec fn is_matched(
  schedule: Schedule,
  way: Way,
  best: [Way?],
  is_better: fn(Way, Way) -> Bool,
) -> Bool {
  best.get(lands_at(schedule, way)) is some(some(held)) and not is_better(way, held)
}

spec fn lands_at(schedule: Schedule, way: Way) -> Int {
  if schedule.flights.get(Int(way.flight)) is some(flight) { Int(flight.to) } else { -1 }
}

// Every way is still in transit, or has competed to be the best at its airport.
spec fn are_tracked(
  schedule: Schedule,
  ways: Map<FlightId, Way>,
  in_transit: [(Moment, Way)],
  handled: [Way?],
) -> Bool {
  is_heap(in_transit, is_handled_sooner)
    and (every item in in_transit {
      ways.get(item.1.flight) == item.1 and item.0 == handled_at(schedule, item.1)
    })
    and are_in_place(schedule, ways, handled)
    and every _, way in ways {
      in_transit.has((handled_at(schedule, way), way))
        or is_matched(schedule, way, handled, is_simpler)
    }
}

spec fn are_handled_by(schedule: Schedule, handled: [Way?], time: Moment) -> Bool {
  every held in handled {
    if held is some(way) { handled_at(schedule, way) <= time }
  }
}

spec fn handled_at(schedule: Schedule, way: Way) -> Moment {
  airport = schedule.airports.get(lands_at(schedule, way)) else return way.arrives
  way.arrives + airport.handling
}

// By induction along any route, each of its flights has a way that's at least as simple.
proof fn route_has_way(routes: Routes, legs: [FlightId], at: Int) {
  require 0 <= at < legs.size, is_workable(routes.query.schedule, routes.query.start, legs)
  require every leg in legs { can_take(routes.query, leg) }
  claim routes.by_flight.get(legs[at]) is some(way)
    and is_as_simple(way, at + 1, closing(routes.query.schedule, legs[0]))

  if at > 0 { route_has_way(routes, legs, at - 1) }
}

proof fn best_ways_beat_all(routes: Routes, destination: AirportId) {
  claim every legs: List<FlightId> {
    if is_route(routes.query, legs, destination) { routes.has_ways_as_good(legs, destination) }
  } by {
    route_has_way(routes, legs, legs.size - 1)
  }
}

spec fn Routes.has_ways_as_good(self, legs: [FlightId], destination: AirportId) -> Bool {
  some(some(earliest)) = @earliest.get(Int(destination)) else return false
  some(some(shortest)) = @shortest.get(Int(destination)) else return false
  arrives = arrival(@query.schedule, legs)
  first = legs.first() else return false
  closes = closing(@query.schedule, first)
  (earliest.arrives.micros(), earliest.flights, closes)
      <= (arrives, legs.size, earliest.closes.micros())
    and (shortest.flights, shortest.arrives.micros(), closes)
      <= (legs.size, arrives, shortest.closes.micros())
}
