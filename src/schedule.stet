// The airports and the flights. Local times become instants as they're read, so nothing after that
// has to think about midnight or time zones.
import tzdata
import zone
import ./sheet { Row }

pub type AirportId = index of Schedule.airports
pub type FlightId = index of Schedule.flights

pub data Airport { code: Text, zone: zone.Zone, handling: Duration }

pub data Flight {
  // What the flight is called in the saved plan and among the loading lists, as in
  // 2027-01-07-FRA-LH400. It leaves out the time of day, so that a delay doesn't change it.
  key: Text,
  number: Text,
  from: AirportId,
  to: AirportId,
  departs: Moment,
  arrives: Moment,
  spare: Size,  // in bags
} where departs < arrives

// The flights are in order of departure.
pub type Schedule { pub readonly airports: List<Airport>, pub readonly flights: List<Flight> }

// Reads the texts of airports.csv and flights.csv.
pub fn Schedule.read(airports_csv: Str, flights_csv: Str) -> Schedule {
  var schedule = Schedule { airports: read_airports(airports_csv), flights: [] }
  var keys = Set<Text>()
  columns: [Str] = ["flight", "from", "to", "departs", "arrives", "spare"]
  for row in sheet.rows("flights.csv", flights_csv, columns) {
    flight = schedule.read_flight(row)
    if not keys.add(flight.key) { fail row.problem("{flight.number} is listed twice that day") }
    schedule.flights.push(flight)
  }

  schedule.flights.sort_by(flight => flight.departs)
  schedule
}

fn read_airports(text: Str) -> List<Airport> {
  var airports = List<Airport>()
  for row in sheet.rows("airports.csv", text, ["airport", "time_zone", "handling_minutes"]) {
    code = row.code("airport")
    if airports.any(other => other.code == code) { fail row.problem("{code} is listed twice") }
    zone_name = row.text("time_zone")
    local_zone = tzdata.load(zone_name)
      else fail row.problem("{zone_name} isn't a time zone, such as Europe/Berlin")
    airports.push(Airport { code, zone: local_zone, handling: 1m * row.count("handling_minutes") })
  }

  airports
}

fn Schedule.read_flight(self, row: Row) -> Flight {
  number = row.code("flight")
  from = @read_airport(row, "from")
  to = @read_airport(row, "to")
  if from == to { fail row.problem("{number} lands where it takes off") }

  departs = @read_time(row, "departs", from)
  arrives = @read_time(row, "arrives", to)
  if arrives <= departs {
    fail row.problem("{number} must arrive after it departs, with each time local to its airport")
  }

  key = "{@airports[from].zone.format("%F", departs)}-{@airports[from].code}-{number}"
  Flight { key, number, from, to, departs, arrives, spare: row.count("spare") }
}

pub fn Schedule.read_airport(self, row: Row, column: Str) -> AirportId {
  code = row.code(column)
  @find_airport(code) else fail row.problem("{code} isn't in airports.csv")
}

fn Schedule.read_time(self, row: Row, column: Str, airport: AirportId) -> Moment {
  text = row.text(column)
  @airports[airport].parse_time(text) catch e { fail row.problem("{column} {text} {e.message}") }
}

pub fn Schedule.find_airport(self, code: Str) -> AirportId? {
  AirportId.at(@airports, try @airports.find_where(airport => airport.code == code))
}

pub table BadTime | message: Str {
  malformed       | "isn't a date and time, such as 2027-01-07 22:15"
  repeated        | "happens twice as the clocks go back, so add its offset, such as +01:00"
  skipped         | "never happens, since the clocks go forward"
}

// Reads a time as this airport's clocks show it, unless it has an offset of its own.
pub fn Airport.parse_time(self, text: Str) -> Moment {
  // The parser would take a date alone as midnight.
  if not text.has(':') { fail BadTime.malformed }
  parsed = zone.parse_iso8601(text) else fail BadTime.malformed
  match parsed.moment_in(@zone) {
    :unique(moment) => moment
    :ambiguous(_, _) => fail BadTime.repeated
    :skipped(_, _) => fail BadTime.skipped
  }
}

// Returns the last moment at which a bag can be at the airport and still be handled onto a flight.
pub fn Schedule.closes(self, id: FlightId) -> Moment {
  flight = @flights[id]
  flight.departs - @airports[flight.from].handling
}

// Returns whether a bag that's at a flight's airport at this time can still be handled onto it.
pub fn Schedule.is_open(self, id: FlightId, at: Moment) -> Bool {
  claim result == is_in_time(self, id, at)

  flight = @flights[id]
  flight.departs - at >= @airports[flight.from].handling
}

// The flight leaves at least its airport's handling time after this moment.
pub spec fn is_in_time(schedule: Schedule, id: FlightId, at: Moment) -> Bool {
  flight = schedule.flights.get(Int(id)) else return false
  airport = schedule.airports.get(Int(flight.from)) else return false
  flight.departs.micros() - at.micros() >= airport.handling.micros()
}

// Returns whether a bag that starts at this airport can take these flights, one after another.
pub fn Schedule.can_follow(self, start: AirportId, legs: [FlightId]) -> Bool {
  claim result == is_workable(self, start, legs)

  if legs.first() is some(first) and @flights[first].from != start { return false }
  for at in 1..legs.size {
    inbound = @flights[legs[at - 1]]
    if @flights[legs[at]].from != inbound.to { return false }
    if not @is_open(legs[at], inbound.arrives) { return false }
  }

  true
}

pub spec fn is_workable(schedule: Schedule, start: AirportId, legs: [FlightId]) -> Bool {
  (legs.size == 0 or schedule.flights.get(Int(legs[0]))?.from == start)
    and every at in 1..legs.size { connects(schedule, legs[at - 1], legs[at]) }
}

// The later flight leaves from where the earlier one lands, at least that airport's handling time
// afterward.
spec fn connects(schedule: Schedule, earlier: FlightId, later: FlightId) -> Bool {
  inbound = schedule.flights.get(Int(earlier)) else return false
  outbound = schedule.flights.get(Int(later)) else return false
  airport = schedule.airports.get(Int(inbound.to)) else return false
  outbound.from == inbound.to
    and outbound.departs.micros() - inbound.arrives.micros() >= airport.handling.micros()
}
