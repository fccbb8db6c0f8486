// How times, routes and counts are put into words. Every time is local to its own airport.
import ./schedule { AirportId, FlightId, Schedule }

pub fn bags(count: Int) -> Text { count.with_noun("bag", "bags") }

// Rounds down, so that the agent never seems to have more time than she does.
pub fn span(time: Duration) -> Text {
  minutes = time / 1m
  if time < 0s { return "closed" }
  if minutes == 0 {
    return if time == 0s { "0m" } else { "<1m" }
  }

  if minutes < 60 { "{minutes}m" } else { "{minutes / 60}h{(minutes % 60).zero_pad(2)}" }
}

pub fn transfers(legs: [FlightId]) -> Text {
  if legs.size == 1 { "direct" } else { (legs.size - 1).with_noun("transfer", "transfers") }
}

pub fn numbers(schedule: Schedule, legs: [FlightId]) -> Text {
  legs.map(leg => copy schedule.flights[leg].number).join(" ")
}

pub fn short_time(schedule: Schedule, airport: AirportId, time: Moment) -> Text {
  schedule.airports[airport].zone.format("%a %H:%M", time)
}

pub fn full_time(schedule: Schedule, airport: AirportId, time: Moment) -> Text {
  schedule.airports[airport].zone.format("%a %d %b %H:%M", time)
}

pub fn flight(schedule: Schedule, id: FlightId) -> Text {
  leg = schedule.flights[id]
  departs = "{schedule.airports[leg.from].code} {full_time(schedule, leg.from, leg.departs)}"
  arrives = "{schedule.airports[leg.to].code} {full_time(schedule, leg.to, leg.arrives)}"
  "{leg.number.pad_end(6)} {departs} → {arrives}"
}

// Says what flights.csv has, with a line for each thing that an update has changed.
pub fn as_listed(schedule: Schedule, id: FlightId) -> List<Text> {
  leg = schedule.flights[id]
  var lines = List<Text>()
  if leg.departs != leg.listed.departs {
    lines.push("Was due to leave {full_time(schedule, leg.from, leg.listed.departs)}.")
  }

  if leg.arrives != leg.listed.arrives {
    lines.push("Was due to arrive {full_time(schedule, leg.to, leg.listed.arrives)}.")
  }

  if leg.spare != leg.listed.spare { lines.push("Had space for {leg.listed.spare}.") }
  lines
}

expect [-1s, 0s, 59s, 59m + 59s, 1h + 5m, 26h].map(time => span(time))
  == ["closed", "0m", "<1m", "59m", "1h05", "26h00"]
