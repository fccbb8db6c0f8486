import random
import zone
import ./world { airport, at, network, route }

fn from_hub(time: Str, bags: Size) -> Routes {
  schedule = network()
  room = schedule.flights.map(flight => Int(flight.spare))
  search(schedule, room, airport("FRA"), at(time), bags)
}

test "the earliest route comes with one that has fewer transfers" {
  routes = from_hub("12:00", 2)
  earliest = routes.earliest_to(airport("JFK")) else panic("there's a route")
  expect earliest.legs == route("LH1 BA1") and earliest.closes == at("17:15")
  expect routes.fewer_transfers_to(airport("JFK"))?.legs == route("LH4")
}

test "a route that's closed or too full isn't offered" {
  routes = if each(true, false) { from_hub("17:16", 2) } else { from_hub("12:00", 4) }
  expect routes.earliest_to(airport("JFK"))?.legs == route("LH4")
  expect routes.fewer_transfers_to(airport("JFK")) is none
  expect routes.earliest_to(airport("SYD")) is none
}

// The rest compares the search with trying every chain of flights. The model counts in minutes of
// UTC, while the program is given local times, so that time zones and midnight are checked too.

const codes: [Str] = ["AAA", "BBB", "CCC", "DDD", "EEE"]
const zones: [Str] = ["UTC", "Asia/Kolkata", "Pacific/Honolulu", "Pacific/Kiritimati", "Asia/Tokyo"]
const offsets: [Int] = [0, 330, -600, 840, 540]

type Hop { from: Int, to: Int, departs: Int, arrives: Int, spare: Int }
type Toy { handling: List<Int>, hops: List<Hop> }

// What an agent sees of a route.
type Outcome { arrives: Int, flights: Int, closes: Int }

fn moment(minutes: Int) -> Moment { at("23:00") + 1m * minutes }

// Times are multiples of half an hour, so that ties and exact connections are common.
fn toy(seed: u64) -> Toy {
  var rng = random.new(seed), hops = List<Hop>()
  for _ in 0..rng.below(40) {
    from = rng.below(5)
    to = (from + 1 + rng.below(4)) % 5
    departs = 30 * rng.below(20)
    arrives = departs + 30 + 30 * rng.below(4)
    hops.push(Hop { from, to, departs, arrives, spare: rng.below(5) })
  }

  Toy { handling: List.filled_by(5, _ => 30 * rng.below(3)), hops }
}

fn Toy.schedule(self) -> Schedule {
  var airports = "airport,time_zone,handling_minutes\n"
  for place, code in codes { airports.add("{code},{zones[place]},{@handling[place]}\n") }
  var flights = "flight,from,to,departs,arrives,spare\n"
  for number, hop in @hops {
    departs = zone.format("%F %R", moment(hop.departs + offsets[hop.from]))
    arrives = zone.format("%F %R", moment(hop.arrives + offsets[hop.to]))
    flights.add("X{number},{codes[hop.from]},{codes[hop.to]},{departs},{arrives},{hop.spare}\n")
  }

  Schedule.read(airports, flights) catch e { panic("{e.message}") }
}

fn Toy.outcomes(self, place: Int, time: Int, goal: Int, bags: Int) -> List<Outcome> {
  var found = List<Outcome>()
  for hop in @hops {
    closes = hop.departs - @handling[place]
    if hop.from != place or closes < time or hop.spare < bags { continue }
    if hop.to == goal {
      found.push(Outcome { arrives: hop.arrives, flights: 1, closes })
    }

    for rest in @outcomes(hop.to, hop.arrives, goal, bags) {
      found.push(Outcome { arrives: rest.arrives, flights: rest.flights + 1, closes })
    }
  }

  found
}

fn outcome(found: Route) -> Outcome {
  arrives = (found.arrives - moment(0)) / 1m
  Outcome { arrives, flights: found.legs.size, closes: (found.closes - moment(0)) / 1m }
}

test "the search agrees with trying every chain of flights" (seed: u64, now: u8, size: u8) {
  model = toy(seed)
  schedule = model.schedule()
  bags = 1 + Int(size) % 3
  hub = AirportId.at(schedule.airports, 0)
  room = schedule.flights.map(flight => Int(flight.spare))
  routes = search(schedule, room, hub, moment(Int(now) - 60), bags)

  for goal in 1..5 {
    destination = AirportId.at(schedule.airports, goal)
    earliest = routes.earliest_to(destination)
    fewer = routes.fewer_transfers_to(destination)
    all = model.outcomes(0, Int(now) - 60, goal, bags)
    best = all.min_by(one => (one.arrives, one.flights, -one.closes))
    simpler = all.filter(one => one.flights < (best?.flights else 0))
    expect earliest.map(found => outcome(found)) == best
    expect fewer.map(found => outcome(found))
      == simpler.min_by(one => (one.flights, one.arrives, -one.closes))

    for offered in [earliest, fewer] {
      found = offered else continue
      last = schedule.flights[found.legs[found.legs.size - 1]]
      expect last.to == destination and last.arrives == found.arrives
      expect schedule.can_follow(hub, found.legs) and schedule.closes(found.legs[0]) == found.closes
      expect found.legs.all(leg => room[Int(leg)] >= bags)
    }
  }
}
