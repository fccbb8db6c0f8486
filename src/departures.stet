// Which row of flights.csv a saved plan means by a flight's key. A key has the local date, so a
// corrected time zone can give a row a new key, and give its old one to another day's flight.
import tzdata
import ./schedule { Airport, Flight, Schedule }

// What a flight's key was made from. `departs` is as its row had it, and is none if the row had
// left flights.csv before these were saved.
pub data Departure { key: Text, departs: Text?, time_zone: Text }

// These go by what the plan calls each flight.
pub type Departures = Map<Text, Departure>

// Returns what to save of these flights. `unlisted` has those that have left flights.csv.
pub fn describe(keys: Set<Text>, schedule: Schedule, unlisted: Departures) -> Departures {
  var described = Departures()
  for flight in schedule.flights {
    if not keys.has(flight.key) { continue }
    time_zone = zone_name(schedule.airports[flight.from])
    described[flight.key] = Departure {
      key: flight.key,
      departs: flight.listed.departs_text,
      time_zone,
    }
  }

  for key in keys.keys().filter(key => not described.has(key)).sorted() {
    if unlisted.get(key) is some(known) {
      described[key] = known
    } else if airport_of(key, schedule) is some(airport) {
      described[key] = Departure { key, departs: none, time_zone: zone_name(airport) }
    }
  }

  described
}

fn zone_name(airport: Airport) -> Str { airport.zone.name() else panic("tzdata names its zones") }

// `keys` has what each of a saved plan's flights is called now, and no two are called the same.
pub data Found { keys: Map<Text, Text> = Map(), unlisted: Departures = Map() }

pub fn find(saved: Departures, schedule: Schedule) -> Found {
  var daily = Map.of(saved.values(), was => (without_date(was.key), List<Flight>()))
  for flight in schedule.flights {
    if edit daily.get(without_date(flight.key)) is some(flights) { flights.push(flight) }
  }

  // Unchanged rows are matched first, so that none is taken for another day's flight.
  var found = Found {}, taken = Set<Text>()
  for likeness in Likeness.all {
    for name, was in saved {
      if found.keys.has(name) { continue }
      flight = daily[without_date(was.key)].first_where(flight => {
        not taken.has(flight.key) and was.is_like(flight, schedule.airports[flight.from], likeness)
      }) else continue

      taken.add(flight.key)
      found.keys[name] = flight.key
    }
  }

  // A flight that has left keeps its name, unless that's now another flight's key.
  for name, was in saved {
    if found.keys.has(name) { continue }
    is_in_use = daily[without_date(was.key)].any(flight => flight.key == name)
    new_name = if is_in_use { "{name} ({was.time_zone})" } else { copy name }
    found.keys[name] = new_name
    found.unlisted[new_name] = was
  }

  found
}

type Likeness = same_time | same_date

// Both departures are read in one time zone, so correcting that changes neither answer.
fn Departure.is_like(self, flight: Flight, airport: Airport, likeness: Likeness) -> Bool {
  match likeness {
    :same_time => {
      text = @departs else return false
      (airport.parse_time(text) == flight.listed.departs) catch _ { false }
    }
    :same_date => (key_in_zone(flight, airport, @time_zone) else flight.key) == @key
  }
}

// Returns none if the zone makes no difference. Only a time with no offset can be skipped or
// repeated, and that has the same date in any zone.
fn key_in_zone(flight: Flight, airport: Airport, time_zone: Str) -> Text? {
  if time_zone == zone_name(airport) { return none }
  moved = Airport { ..airport, zone: try tzdata.load(time_zone) }
  departs = moved.parse_time(flight.listed.departs_text) catch _ { return none }
  moved.flight_key(flight.number, departs)
}

// Returns a key's airport and number.
fn without_date(key: Str) -> List<Text> {
  key.split('-').list().last_items(2).map(code => Text(code))
}

fn airport_of(key: Str, schedule: Schedule) -> read Airport? {
  schedule.airports[try schedule.find_airport(without_date(key)[0])]
}
