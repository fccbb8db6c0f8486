import time

const airports = """
  airport,time_zone,handling_minutes
  FRA,Europe/Berlin,45
  DEL,Asia/Kolkata,90
  AKL,Pacific/Auckland,60
  HNL,Pacific/Honolulu,30
  """

fn with_flights(rows: Str) -> Schedule {
  Schedule.read(airports, "flight,from,to,departs,arrives,spare\n{rows}")
}

fn utc(text: Str) -> Moment { time.parse("{text}:00Z") else panic("that's a time") }

fn refusal(airports_csv: Str, rows: Str) -> Text {
  _ = Schedule.read(airports_csv, "flight,from,to,departs,arrives,spare\n{rows}") catch e {
    return e.message
  }

  "accepted"
}

test "each time is local to its own airport" {
  flight = with_flights("AI120,FRA,DEL,2027-01-07 21:30,2027-01-08 09:45,4").flights[0]
  expect flight.departs == utc("2027-01-07T20:30") and flight.arrives == utc("2027-01-08T04:15")
  expect flight.key == "2027-01-07-FRA-AI120" and flight.spare == 4
}

test "a flight over the date line lands on the day before it leaves" {
  flight = with_flights("NZ10,AKL,HNL,2027-01-08 10:00,2027-01-07 19:45,4").flights[0]
  expect flight.arrives - flight.departs == 8h + 45m
}

test "flights are put in order of their instants, and not of their local times" {
  schedule = with_flights("""
    A1,FRA,DEL,2027-01-07 21:30,2027-01-08 09:45,4
    A2,DEL,FRA,2027-01-08 01:00,2027-01-08 06:00,4
    """)
  expect schedule.flights.map(flight => flight.number) == ["A2", "A1"]
}

test "a flight just after midnight closes on the day before" {
  schedule = with_flights("A1,FRA,DEL,2027-01-08 00:15,2027-01-08 12:00,4")
  expect schedule.closes(FlightId.at(schedule.flights, 0)) == utc("2027-01-07T22:30")
}

test "a time that the clocks repeat or skip is never guessed" {
  frankfurt = with_flights("").airports[0]
  expect frankfurt.parse_time("2027-10-31 02:30") fails BadTime.repeated
  expect frankfurt.parse_time("2027-03-28 02:30") fails BadTime.skipped
  expect frankfurt.parse_time("2027-10-31 02:30+02:00") == utc("2027-10-31T00:30")
  expect frankfurt.parse_time("2027-10-31 02:30+01:00") == utc("2027-10-31T01:30")
  expect frankfurt.parse_time(
    each("2027-01-07", "22:15", "2027-02-30 10:00")
  ) fails BadTime.malformed
}

test "a connection is measured in real minutes on the nights that the clocks change" {
  (day, lands, leaves, is_enough) = each(
    ("2027-03-28", "01:50", "03:34", false),
    ("2027-03-28", "01:50", "03:35", true),
    ("2027-10-31", "02:30+02:00", "02:14+01:00", false),
    ("2027-10-31", "02:30+02:00", "02:15+01:00", true),
  )
  schedule = with_flights("""
    A1,DEL,FRA,{day} 00:00,{day} {lands},4
    A2,FRA,DEL,{day} {leaves},{day} 20:00,4
    """)
  legs = List.filled_by(2, at => FlightId.at(schedule.flights, at))
  expect schedule.can_follow(schedule.flights[0].from, legs) == is_enough
}

test "the times that the claims leave out are local too" {
  delhi = with_flights("").airports[1]
  expect delhi.parse_time("9999-06-01 05:30") == utc("9999-06-01T00:00")
  expect delhi.parse_time("0000-06-01 05:30+05:30") == utc("0000-06-01T00:00")
  expect delhi.parse_time("2027-06-01 05:30:00.000001") == utc("2027-06-01T00:00") + 1us
}

test "a wrong flight is refused, with its line" {
  good = "A1,FRA,DEL,2027-01-07 21:30,2027-01-08 09:45,4"
  expect refusal(airports, "{good}\n{good}") == "flights.csv, line 3: A1 is listed twice that day"
  expect refusal(airports, good.replace("DEL", "XXX"))
    == "flights.csv, line 2: XXX isn't in airports.csv"
  expect refusal(airports, good.replace("DEL", "FRA")).ends_with("lands where it takes off")
  expect refusal(airports, good.replace("09:45", "02:00")).contains("must arrive after it departs")
  expect refusal(airports, good.replace(",4", ",-4")).contains("spare must be a whole number")
}

test "a wrong airport is refused, with its line" {
  expect refusal("{airports}\nfra,UTC,5", "") == "airports.csv, line 6: FRA is listed twice"
  expect refusal("{airports}\nOSL,Oslo,5", "").contains("line 6: Oslo isn't a time zone")
  expect refusal("{airports}\nOSL,UTC,-5", "").contains("handling_minutes must be a whole number")
}

fn updated(schedule: Schedule, key: Str, update: Update) -> Schedule {
  schedule.updated(Map.of_pairs([(Text(key), update)]))
}

fn delay_of(departure: Minutes, arrival: Minutes) -> Update {
  Update { delay: Delay { departure, arrival } }
}

const a1 = "2027-01-07-FRA-A1"
const two_flights = """
  A1,FRA,DEL,2027-01-07 21:30,2027-01-08 09:45,4
  A2,FRA,DEL,2027-01-07 21:30,2027-01-08 09:45,4
  """

test "a flight that's delayed past midnight keeps its key, and takes its new place" {
  flight = updated(with_flights(two_flights), a1, delay_of(180, 200)).flights[1]
  expect flight.key == a1 and flight.is_updated()
  expect flight.departs == utc("2027-01-07T23:30") and flight.arrives == utc("2027-01-08T07:35")
}

test "a delay replaces the last one, and 0 leaves no trace, even in the order of a tie" {
  listed = with_flights(two_flights)
  late = updated(listed, a1, delay_of(60, 60))
  expect updated(late, a1, delay_of(-5, 9)).flights == updated(listed, a1, delay_of(-5, 9)).flights
  expect updated(late, a1, delay_of(0, 0)).flights == listed.flights
}

test "a delay and new space leave each other alone" {
  (delay, space) = (delay_of(0, 25), Update { spare: 0 })
  (first, second) = each((delay, space), (space, delay))
  flight = updated(updated(with_flights(two_flights), a1, first), a1, second).flights[0]
  expect flight.arrives == utc("2027-01-08T04:40") and flight.spare == 0
}

test "a delay is in elapsed minutes on the nights that the clocks change" {
  (day, leaves, then_leaves) =
    each(("2027-03-28", "01:30", "03:30"), ("2027-10-31", "02:30+02:00", "02:30"))
  listed = with_flights("A1,FRA,DEL,{day} {leaves},{day} 20:00,4")
  flight = updated(listed, "{day}-FRA-A1", delay_of(60, 60)).flights[0]
  expect listed.airports[0].zone.format("%R", flight.departs) == then_leaves
}

test "a flight allows a delay only if it would still land after it leaves" {
  flight = with_flights(two_flights).flights[0]
  expect flight.allows(Delay { departure: 464 }) and not flight.allows(Delay { departure: 465 })
}
