// Finds the best routes from one airport to all of the others, in one pass over the flights.
import ./schedule { AirportId, FlightId, Schedule }

// `closes` is the last moment at which the bags can still be sent to the first flight.
pub data Route { legs: List<FlightId>, arrives: Moment, closes: Moment }

// The best way to get bags onto one flight. That's the one with the fewest flights, and of those
// the one that closes last. Its arrival is the flight's own, so no other way can beat it later on.
type Way { flight: FlightId, previous: FlightId?, flights: Int, arrives: Moment, closes: Moment }

// Each airport's best ways end with a flight that lands there.
pub type Routes { by_flight: Map<FlightId, Way>, earliest: List<Way?>, shortest: List<Way?> }

// Searches for `bags` bags that are at `start` from the time `ready`. `room` says how many more
// each flight can take.
pub fn search(
  schedule: Schedule,
  room: [Int],
  start: AirportId,
  ready: Moment,
  bags: Size,
) -> Routes {
  nowhere = List<Way?>.filled(schedule.airports.size, none)
  var routes = Routes { by_flight: Map(), earliest: nowhere, shortest: nowhere }

  // A way waits here until its bags have landed and been handled, and then competes to be the best
  // for the flights that leave that airport.
  var in_transit = Heap<(Moment, Way)>(), handled = nowhere
  for id: FlightId, flight in schedule.flights {
    if room[Int(id)] < bags or not schedule.is_open(id, ready) { continue }
    while in_transit.peek() is some((time, _)) and time <= flight.departs {
      (_, landed) = in_transit.pop(is_handled_sooner) else panic("it was just seen")
      keep_better(edit handled[Int(schedule.flights[landed.flight].to)], landed, is_simpler)
    }

    arrives = flight.arrives
    way = if flight.from == start {
      Way { flight: id, previous: none, flights: 1, arrives, closes: schedule.closes(id) }
    } else {
      before = handled[Int(flight.from)] else continue
      Way { ..before, flight: id, previous: before.flight, flights: before.flights + 1, arrives }
    }

    in_transit.push((arrives + schedule.airports[flight.to].handling, way), is_handled_sooner)
    routes.by_flight[id] = way
    keep_better(edit routes.earliest[Int(flight.to)], way, is_earlier)
    keep_better(edit routes.shortest[Int(flight.to)], way, is_shorter)
  }

  routes
}

fn keep_better(edit best: Way?, way: Way, is_better: fn(Way, Way) -> Bool) {
  if best is some(held) and not is_better(way, held) { return }
  best = way
}

fn is_handled_sooner(a: (Moment, Way), b: (Moment, Way)) -> Bool { a.0 < b.0 }

// In these three, `closes` changes sides because later is better.
fn is_simpler(a: Way, b: Way) -> Bool { (a.flights, b.closes) < (b.flights, a.closes) }

fn is_earlier(a: Way, b: Way) -> Bool {
  (a.arrives, a.flights, b.closes) < (b.arrives, b.flights, a.closes)
}

fn is_shorter(a: Way, b: Way) -> Bool {
  (a.flights, a.arrives, b.closes) < (b.flights, b.arrives, a.closes)
}

pub fn Routes.earliest_to(self, destination: AirportId) -> Route? {
  @route(try @earliest[Int(destination)])
}

// Returns the route with the fewest transfers, unless the earliest has just as few.
pub fn Routes.fewer_transfers_to(self, destination: AirportId) -> Route? {
  earliest = try @earliest[Int(destination)]
  shortest = try @shortest[Int(destination)]
  if shortest.flights < earliest.flights { @route(shortest) } else { none }
}

fn Routes.route(self, last: Way) -> Route {
  var legs: List<FlightId> = [last.flight], previous = last.previous
  while previous is some(id) {
    legs.push(id)
    previous = (@by_flight.get(id) else panic("a way only extends one that was kept")).previous
  }

  legs.reverse()
  Route { legs, arrives: last.arrives, closes: last.closes }
}
