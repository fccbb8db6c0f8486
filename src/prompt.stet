// What the agent types to update a flight.
import unicode
import ./schedule { Delay, Flight, FlightId, Minutes, Update }

pub table Field | title: Str    | hint: Str {
  delay         | "Delay"       | "Minutes from the times in flights.csv. 40 moves both, 0 25 gives departure and arrival their own, and 0 removes the delay."
  space         | "Spare space" | "Bags, before any that this program books, as in flights.csv."
}

pub table BadEntry | message: Str {
  not_minutes      | "Enter one or two whole numbers of minutes."
  out_of_range     | "A delay must be from -180 to 2880 minutes."
  lands_too_soon   | "With that delay, the flight wouldn't land after it leaves."
  not_space        | "Space must be a whole number, 0 or more."
}

// `problem` is what was wrong with her last entry.
pub data Prompt { flight: FlightId, field: Field, text: Text = "", problem: BadEntry? = none }

pub fn read_update(field: Field, text: Str, flight: Flight) -> Update {
  match field {
    :delay => Update { delay: read_delay(unicode.trim(text), flight) }
    :space => Update { spare: read_space(unicode.trim(text)) }
  }
}

fn read_delay(text: Str, flight: Flight) -> Delay {
  delay = match text.words().list() {
    [both] => Delay { departure: read_minutes(both), arrival: read_minutes(both) }
    [departure, arrival] => Delay {
      departure: read_minutes(departure),
      arrival: read_minutes(arrival),
    }
    else => fail BadEntry.not_minutes
  }

  if not flight.allows(delay) { fail BadEntry.lands_too_soon }
  delay
}

fn read_minutes(word: Str) -> Minutes {
  number = word.to_int() else fail BadEntry.not_minutes
  Minutes.of(number) else fail BadEntry.out_of_range
}

fn read_space(text: Str) -> Size {
  number = text.to_int() else fail BadEntry.not_space
  Size.of(number) else fail BadEntry.not_space
}
