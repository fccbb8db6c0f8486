// A small network that the tests share. The hub is FRA.
import ./passengers { Passenger }
import ./plan { Plan }
import ./schedule { AirportId, FlightId, Schedule, Update }

pub const airports_csv = """
  airport,time_zone,handling_minutes
  FRA,Europe/Berlin,45
  LHR,Europe/London,60
  JFK,America/New_York,90
  DOH,Asia/Qatar,30
  SYD,Australia/Sydney,60
  """

// LH1 connects to BA1 with no time to spare, and misses BA0 by a minute. QR1 does the same with QR2
// and QR0, across midnight.
pub const flights_csv = """
  flight,from,to,departs,arrives,spare
  QR1,FRA,DOH,2027-01-07 16:00,2027-01-07 23:45,2
  QR0,DOH,SYD,2027-01-08 00:14,2027-01-08 22:00,9
  QR2,DOH,SYD,2027-01-08 00:15,2027-01-08 22:30,9
  LH1,FRA,LHR,2027-01-07 18:00,2027-01-07 18:40,3
  BA0,LHR,JFK,2027-01-07 19:39,2027-01-07 22:00,9
  BA1,LHR,JFK,2027-01-07 19:40,2027-01-07 22:40,3
  BA2,LHR,JFK,2027-01-08 11:00,2027-01-08 14:00,2
  LH4,FRA,JFK,2027-01-08 10:00,2027-01-08 12:40,5
  """

pub const bags_csv = """
  tag,booking,passenger,destination
  A1,AAA,Ada,JFK
  A2,AAA,Ada,JFK
  B1,BBB,Bo,JFK
  B2,BBB,Bo,JFK
  C1,CCC,Cy,SYD
  D1,DDD,Di,SYD
  D2,DDD,Di,SYD
  D3,DDD,Di,SYD
  """

pub fn network() -> Schedule {
  Schedule.read(airports_csv, flights_csv) catch e { panic("{e.message}") }
}

pub fn airport(code: Str) -> AirportId { network().find_airport(code) else panic("no {code}") }

pub fn stranded() -> List<Passenger> {
  passengers.read(bags_csv, network(), airport("FRA")) catch e { panic("{e.message}") }
}

// These are the passengers' positions, and at first their groups' too.
pub const ada = 0
pub const bo = 1
pub const cy = 2
pub const di = 3

pub fn new_plan() -> Plan { Plan.new(network(), airport("FRA"), stranded()) }

pub fn flight(number: Str) -> FlightId {
  schedule = network()
  for id: FlightId, listed in schedule.flights {
    if listed.number == number { return id }
  }

  panic("no {number}")
}

// Takes flight numbers with spaces between them.
pub fn route(numbers: Str) -> List<FlightId> { numbers.words().map(number => flight(number)) }

// Takes a time of day at the hub on January 7.
pub fn at(time: Str) -> Moment {
  network().airports[0].parse_time("2027-01-07 {time}") catch e { panic("{e.message}") }
}

// Returns a plan with no picks, in which one flight has had this update.
pub fn new_plan_with(number: Str, update: Update) -> Plan {
  key = copy network().flights[flight(number)].key
  Plan.new(network().updated(Map.of_pairs([(key, update)])), airport("FRA"), stranded())
}
