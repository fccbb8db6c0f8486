// A small network that the tests share. The hub is FRA.
import ./passengers { Passenger }
import ./schedule { AirportId, FlightId, Schedule }

pub const airports_csv = """
  airport,time_zone,handling_minutes
  FRA,Europe/Berlin,45
  LHR,Europe/London,60
  JFK,America/New_York,90
  DOH,Asia/Qatar,30
  SYD,Australia/Sydney,60
  """

// LH1 connects to BA1 with no time to spare, and misses BA0 by a minute. QR1 does the same with QR2
// and QR0, across midnight.
pub const flights_csv = """
  flight,from,to,departs,arrives,spare
  QR1,FRA,DOH,2027-01-07 16:00,2027-01-07 23:45,2
  QR0,DOH,SYD,2027-01-08 00:14,2027-01-08 22:00,9
  QR2,DOH,SYD,2027-01-08 00:15,2027-01-08 22:30,9
  LH1,FRA,LHR,2027-01-07 18:00,2027-01-07 18:40,3
  BA0,LHR,JFK,2027-01-07 19:39,2027-01-07 22:00,9
  BA1,LHR,JFK,2027-01-07 19:40,2027-01-07 22:40,3
  BA2,LHR,JFK,2027-01-08 11:00,2027-01-08 14:00,2
  LH4,FRA,JFK,2027-01-08 10:00,2027-01-08 12:40,5
  """

pub const bags_csv = """
  tag,booking,passenger,destination
  A1,AAA,Ada,JFK
  A2,AAA,Ada,JFK
  B1,BBB,Bo,JFK
  B2,BBB,Bo,JFK
  C1,CCC,Cy,SYD
  D1,DDD,Di,SYD
  D2,DDD,Di,SYD
  D3,DDD,Di,SYD
  """

pub fn network() -> Schedule {
  Schedule.read(airports_csv, flights_csv) catch e { panic("{e.message}") }
}

pub fn airport(code: Str) -> AirportId { network().find_airport(code) else panic("no {code}") }

pub fn stranded() -> List<Passenger> {
  passengers.read(bags_csv, network(), airport("FRA")) catch e { panic("{e.message}") }
}
