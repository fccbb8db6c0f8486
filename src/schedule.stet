// The airports and the flights. Local times become instants as they're read, so nothing after that
// has to think about midnight or time zones.
import tzdata
import zone
import ./flight_key
import ./sheet { Row, has_code }

pub type AirportId = index of Schedule.airports
pub type FlightId = index of Schedule.flights

pub data Airport { code: Text, zone: zone.Zone, handling: Duration } where handling >= 0s

// What a flight's row in flights.csv says, whatever has been entered at the desk since.
pub data Listing {
  row: Size,
  departs: Moment,
  arrives: Moment,
  spare: Size,
  // The two times as they're written there.
  departs_text: Text,
  arrives_text: Text,
}

pub data Flight {
  // What the flight is called in the saved plan and among the loading lists. It has the date in
  // flights.csv, so that a delay doesn't change it.
  key: Text,
  number: Text,
  from: AirportId,
  to: AirportId,
  departs: Moment,
  arrives: Moment,
  spare: Size,  // in bags
  listed: Listing,
} where departs < arrives

pub type Minutes = Int where -180 <= it <= 2880

// In elapsed minutes, counted from the times in flights.csv.
pub data Delay { departure: Minutes = 0, arrival: Minutes = 0 }

// What's entered at the desk for one flight. A part that's none stays as it is.
pub data Update { delay: Delay? = none, spare: Size? = none }

pub type Schedule { pub readonly airports: List<Airport>, pub readonly flights: List<Flight> }
  // The flights are in order of departure.
  claim every later in 0..@flights.size {
    every earlier in 0..later { @flights[earlier].departs <= @flights[later].departs }
  }

  // No two flights share a loading list's file, or a name in the saved plan.
  claim every key: Text { @flights.count(flight => flight.key == key) <= 1 }

const airport_columns: [Str] = ["airport", "time_zone", "handling_minutes"]
const flight_columns: [Str] = ["flight", "from", "to", "departs", "arrives", "spare"]

// Reads the texts of airports.csv and flights.csv.
pub fn Schedule.read(airports_csv: Str, flights_csv: Str) -> Schedule {
  // The airports and the flights are the ones in the files' rows, with none added or left out.
  claim if succeeds and sheet.rows("airports.csv", airports_csv, airport_columns) returns rows {
    are_airports_of(rows, result.airports)
  }

  claim if succeeds and sheet.rows("flights.csv", flights_csv, flight_columns) returns rows {
    result.flights.size == rows.size
      and rows.all(row => result.flights.any(flight => is_flight_of(row, result.airports, flight)))
      and result.flights.all(flight => rows.any(row => is_flight_of(row, result.airports, flight)))
  }

  airports = read_airports(sheet.rows("airports.csv", airports_csv, airport_columns))
  no_flights = Schedule { airports, flights: [] }
  var flights = List<Flight>(), keys = Set<Text>()
  flight_rows = sheet.rows("flights.csv", flights_csv, flight_columns)
  for at, row in flight_rows {
    invariant flights.size == at
    invariant every key: Text {
      flights.count(flight => flight.key == key) == Int(keys.has(key))
    }

    invariant every done in 0..at { is_flight_of(flight_rows[done], airports, flights[done]) }

    flight = no_flights.read_flight(row, at)
    if not keys.add(flight.key) { fail row.problem("{flight.number} is listed twice that day") }
    flights.push(flight)
  }

  flights.sort_by(flight => flight.departs)
  Schedule { airports, flights }
}

spec fn are_airports_of(rows: [Row], airports: [Airport]) -> Bool {
  airports.size == rows.size and every at, row in rows { is_airport_of(row, airports[at]) }
}

spec fn is_airport_of(row: Row, airport: Airport) -> Bool {
  has_code(row, "airport", airport.code)
    and row.cell("time_zone") is some(name)
    and identical(tzdata.load(name), some(airport.zone))
    and row.cell("handling_minutes")?.to_int() is some(minutes)
    and airport.handling == 1m * minutes
}

// The flight leaves at the row's time on its origin's clocks, and lands at the row's time on its
// destination's.
spec fn is_flight_of(row: Row, airports: [Airport], flight: Flight) -> Bool {
  from = airports.get(Int(flight.from)) else return false
  to = airports.get(Int(flight.to)) else return false
  departs = row.cell("departs") else return false
  arrives = row.cell("arrives") else return false
  has_code(row, "flight", flight.number)
    and has_code(row, "from", from.code)
    and has_code(row, "to", to.code)
    and means(departs, from.zone, flight.departs)
    and means(arrives, to.zone, flight.arrives)
    and row.cell("spare")?.to_int() == flight.spare
    and flight.listed.departs == flight.departs
    and flight.listed.arrives == flight.arrives
    and flight.listed.spare == flight.spare
}

fn read_airports(rows: [Row]) -> List<Airport> {
  claim if succeeds { are_airports_of(rows, result) }

  var airports = List<Airport>()
  for row in rows {
    code = row.code("airport")
    if airports.any(other => other.code == code) { fail row.problem("{code} is listed twice") }
    zone_name = row.text("time_zone")
    local_zone = tzdata.load(zone_name)
      else fail row.problem("{zone_name} isn't a time zone, such as Europe/Berlin")
    airports.push(Airport { code, zone: local_zone, handling: 1m * row.count("handling_minutes") })
  }

  airports
}

fn Schedule.read_flight(self, row: Row, position: Size) -> Flight {
  claim if succeeds { is_flight_of(row, @airports, result) }

  number = row.code("flight")
  from = @read_airport(row, "from")
  to = @read_airport(row, "to")
  if from == to { fail row.problem("{number} lands where it takes off") }

  departs = @read_time(row, "departs", from)
  arrives = @read_time(row, "arrives", to)
  if arrives <= departs {
    fail row.problem("{number} must arrive after it departs, with each time local to its airport")
  }

  key = flight_key.new(@airports[from].zone, departs, @airports[from].code, number)
  spare = row.count("spare")
  listed = Listing {
    row: position,
    departs,
    arrives,
    spare,
    departs_text: row.text("departs"),
    arrives_text: row.text("arrives"),
  }

  Flight { key, number, from, to, departs, arrives, spare, listed }
}

// Returns whether the flight would still land after it leaves.
pub fn Flight.allows(self, delay: Delay) -> Bool {
  @listed.departs + 1m * delay.departure < @listed.arrives + 1m * delay.arrival
}

pub fn Flight.delay(self) -> Delay {
  Delay { departure: (@departs - @listed.departs) / 1m, arrival: (@arrives - @listed.arrives) / 1m }
}

pub fn Flight.is_updated(self) -> Bool {
  @departs != @listed.departs or @arrives != @listed.arrives or @spare != @listed.spare
}

fn Flight.updated(self, update: Update) -> Flight {
  spare = update.spare else @spare
  delay = update.delay else return Flight { ..self, spare }
  departs = @listed.departs + 1m * delay.departure
  arrives = @listed.arrives + 1m * delay.arrival
  Flight { ..self, departs, arrives, spare }
}

// `updates` goes by the flights' keys, and each flight has to allow its delay. The flights are put
// in order again, so an id in one schedule may mean another flight in the other.
pub fn Schedule.updated(self, updates: Map<Text, Update>) -> Schedule {
  claim identical(result.airports, @airports) and result.flights.size == @flights.size
  claim every flight in result.flights {
    any was in @flights { has_update(was, updates.get(was.key) else Update {}, flight) }
  }

  var flights = @flights.map(flight => flight.updated(updates.get(flight.key) else Update {}))
  prove every at, flight in flights { flight.key == @flights[at].key }

  flights.sort_by(flight => (flight.departs, flight.listed.row))
  Schedule { airports: @airports, flights }
}

// The schedules have the same airports and flights, and only the flight with this key has changed.
pub spec fn has_update_alone(
  earlier: Schedule,
  key: Text,
  update: Update,
  later: Schedule,
) -> Bool {
  identical(later.airports, earlier.airports)
    and later.flights.size == earlier.flights.size
    and every flight in later.flights {
      any was in earlier.flights {
        has_update(was, if was.key == key { update } else { Update {} }, flight)
      }
    }
}

spec fn has_update(was: Flight, update: Update, flight: Flight) -> Bool {
  has_times = if update.delay is some(delay) {
    flight.departs == was.listed.departs + Duration.from_seconds(60 * delay.departure)
      and flight.arrives == was.listed.arrives + Duration.from_seconds(60 * delay.arrival)
  } else {
    flight.departs == was.departs and flight.arrives == was.arrives
  }

  has_times
    and flight.spare == (update.spare else was.spare)
    and (flight.key, flight.number, flight.from, flight.to)
      == (was.key, was.number, was.from, was.to)
    and flight.listed == was.listed
}

// The two ids name one flight, each in its own schedule.
pub spec fn is_same_flight(a: Schedule, in_a: FlightId, b: Schedule, in_b: FlightId) -> Bool {
  a.flights.get(Int(in_a)) is some(flight) and b.flights.get(Int(in_b))?.key == flight.key
}

pub fn Schedule.keys(self, legs: [FlightId]) -> List<Text> {
  claim are_keys_of(self, legs, result)

  legs.map(leg => copy @flights[leg].key)
}

pub spec fn are_keys_of(schedule: Schedule, legs: [FlightId], keys: [Text]) -> Bool {
  keys.size == legs.size
    and every at, leg in legs { schedule.flights.get(Int(leg))?.key == keys[at] }
}

pub fn Schedule.ids_by_key(self) -> Map<Text, FlightId> {
  claim every key, id in result { @flights.get(Int(id))?.key == key }
  claim are_ids_of(self, result)

  var ids = Map<Text, FlightId>()
  for id: FlightId, flight in @flights { ids[flight.key] = id }
  ids
}

pub spec fn are_ids_of(schedule: Schedule, ids: Map<Text, FlightId>) -> Bool {
  every key: Text, id: FlightId {
    (ids.get(key) == id) == (schedule.flights.get(Int(id))?.key == key)
  }
}

// Returns the id in this schedule of each flight in an earlier one, which has no others.
pub fn Schedule.ids_for(self, earlier: Schedule) -> List<FlightId> {
  claim result.size == earlier.flights.size
  claim every id: FlightId {
    if Int(id) < result.size { is_same_flight(earlier, id, self, result[Int(id)]) }
  }

  ids = @ids_by_key()
  earlier.flights.map(flight => ids.get(flight.key) else panic("an update removes no flight"))
}

pub fn Schedule.read_airport(self, row: Row, column: Str) -> AirportId {
  claim if succeeds {
    Int(result) < @airports.size and has_code(row, column, @airports[result].code)
  }

  code = row.code(column)
  @find_airport(code) else fail row.problem("{code} isn't in airports.csv")
}

fn Schedule.read_time(self, row: Row, column: Str, airport: AirportId) -> Moment {
  text = row.text(column)
  @airports[airport].parse_time(text) catch e { fail row.problem("{column} {text} {e.message}") }
}

pub fn Schedule.find_airport(self, code: Str) -> AirportId? {
  AirportId.at(@airports, try @airports.find_where(airport => airport.code == code))
}

pub table BadTime | message: Str {
  malformed       | "isn't a date and time, such as 2027-01-07 22:15"
  repeated        | "happens twice as the clocks go back, so add its offset, such as +01:00"
  skipped         | "never happens, since the clocks go forward"
}

// Reads a time as this airport's clocks show it, unless it has an offset of its own.
pub fn Airport.parse_time(self, text: Str) -> Moment {
  claim if succeeds { means(text, @zone, result) }

  // The parser would take a date alone as midnight.
  if not text.has(':') { fail BadTime.malformed }
  parsed = zone.parse_iso8601(text) else fail BadTime.malformed
  match parsed.moment_in(@zone) {
    :unique(moment) => moment
    :ambiguous(_, _) => fail BadTime.repeated
    :skipped(_, _) => fail BadTime.skipped
  }
}

// The moment is the only one at which this zone's clocks show the time, or else is that time at its
// own offset. This says nothing of the years 0 and 9999, or of a time finer than a millisecond.
spec fn means(text: Str, local_zone: zone.Zone, moment: Moment) -> Bool {
  parsed = zone.parse_iso8601(text) else return false
  wall = parsed.local_time()
  if parsed.extra_nanos != 0 or not (0 < wall.date.year < 9999) { return true }
  if parsed.offset is some(seconds) {
    return moment.micros() + 1_000_000 * seconds == wall.date.at(wall.time).micros()
  }

  every other: Moment { local_zone.shows(other, wall) == (other == moment) }
}

// Returns the last moment at which a bag can be at the airport and still be handled onto a flight.
pub fn Schedule.closes(self, id: FlightId) -> Moment {
  flight = @flights[id]
  flight.departs - @airports[flight.from].handling
}

// Returns whether a bag that's at a flight's airport at this time can still be handled onto it.
pub fn Schedule.is_open(self, id: FlightId, at: Moment) -> Bool {
  claim result == is_in_time(self, id, at)

  flight = @flights[id]
  flight.departs - at >= @airports[flight.from].handling
}

// The flight leaves at least its airport's handling time after this moment.
pub spec fn is_in_time(schedule: Schedule, id: FlightId, at: Moment) -> Bool {
  flight = schedule.flights.get(Int(id)) else return false
  airport = schedule.airports.get(Int(flight.from)) else return false
  flight.departs.micros() - at.micros() >= airport.handling.micros()
}

// Returns whether a bag that starts at this airport can take these flights, one after another.
pub fn Schedule.can_follow(self, start: AirportId, legs: [FlightId]) -> Bool {
  claim result == is_workable(self, start, legs)

  if legs.first() is some(first) and @flights[first].from != start { return false }
  for at in 1..legs.size {
    inbound = @flights[legs[at - 1]]
    if @flights[legs[at]].from != inbound.to { return false }
    if not @is_open(legs[at], inbound.arrives) { return false }
  }

  true
}

pub spec fn is_workable(schedule: Schedule, start: AirportId, legs: [FlightId]) -> Bool {
  (legs.size == 0 or schedule.flights.get(Int(legs[0]))?.from == start)
    and every at in 1..legs.size { connects(schedule, legs[at - 1], legs[at]) }
}

// The later flight leaves from where the earlier one lands, at least that airport's handling time
// afterward.
pub spec fn connects(schedule: Schedule, earlier: FlightId, later: FlightId) -> Bool {
  inbound = schedule.flights.get(Int(earlier)) else return false
  outbound = schedule.flights.get(Int(later)) else return false
  airport = schedule.airports.get(Int(inbound.to)) else return false
  outbound.from == inbound.to
    and outbound.departs.micros() - inbound.arrives.micros() >= airport.handling.micros()
}

// A flight can be caught after any of the ones before it on a route, and not just the last.
pub proof fn leaves_after_landing(schedule: Schedule, start: AirportId, legs: [FlightId], at: Int) {
  require is_workable(schedule, start, legs), 0 <= at < legs.size
  claim every earlier in 0..at {
    schedule.flights.get(Int(legs[earlier])) is some(inbound)
      and is_in_time(schedule, legs[at], inbound.arrives)
  }

  if at > 0 { leaves_after_landing(schedule, start, legs, at - 1) }
}
