// Which row of flights.csv each of a saved plan's flights is now. A key has the local date, so a
// corrected time zone can give a row a new key, and give its old one to another day's flight.
import tzdata
import ./flight_key { without_date }
import ./schedule { Airport, Flight, Schedule }

// What a plan calls a flight. That's its key, unless its row has been removed from flights.csv and
// another flight has since had that key (see `spare_label`).
pub type Label = Text

// A flight's key, and what it was made from. `departs` is as its row had it, and is none if the row
// had left flights.csv before these were saved.
pub data Departure { key: Text, departs: Text?, time_zone: Text }

pub type Departures = Map<Label, Departure>

// Returns what to save of these flights. `removed` has those that have left flights.csv.
pub fn describe(labels: Set<Label>, schedule: Schedule, removed: Departures) -> Departures {
  var described = Departures()
  for flight in schedule.flights {
    if not labels.has(flight.key) { continue }
    time_zone = zone_name(schedule.airports[flight.from])
    described[flight.key] = Departure {
      key: flight.key,
      departs: flight.listed.departs_text,
      time_zone,
    }
  }

  for label in labels.keys().filter(label => not described.has(label)).sorted() {
    if removed.get(label) is some(known) {
      described[label] = known
    } else if airport_of(label, schedule) is some(airport) {
      // A flight that was never described has no label but its key.
      described[label] = Departure { key: label, departs: none, time_zone: zone_name(airport) }
    }
  }

  described
}

fn zone_name(airport: Airport) -> Str { airport.zone.name() else panic("tzdata names its zones") }

fn airport_of(key: Str, schedule: Schedule) -> read Airport? {
  schedule.airports[try schedule.find_airport(flight_key.parts(key).airport)]
}

// What has become of a saved plan's flights.
pub type Matches {
  // The key that each flight that's still in flights.csv has now, by its saved label.
  pub readonly keys: Map<Label, Text> = Map(),
  // The others, by their new labels.
  pub readonly removed: Departures = Map(),
  // The new label of each of those that had to give up its saved one.
  relabeled: Map<Label, Label> = Map(),
}

// No two flights get the same label. One that has no saved departure keeps the label that it had.
pub fn Matches.new_label(self, saved: Label) -> Label {
  @keys.get(saved) else @relabeled.get(saved) else saved
}

pub fn find(saved: Departures, schedule: Schedule) -> Matches {
  var daily = Map.of(saved.values(), was => (without_date(was.key), List<Flight>()))
  for flight in schedule.flights {
    if edit daily.get(without_date(flight.key)) is some(flights) { flights.push(flight) }
  }

  // Unchanged rows are matched first, so that none is taken for another day's flight.
  var matches = Matches {}, taken = Set<Text>()
  for likeness in Likeness.all {
    for label, was in saved {
      if matches.keys.has(label) { continue }
      flight = daily[without_date(was.key)].first_where(flight => {
        not taken.has(flight.key) and was.is_like(flight, schedule.airports[flight.from], likeness)
      }) else continue

      taken.add(flight.key)
      matches.keys[label] = flight.key
    }
  }

  for label, was in saved {
    if matches.keys.has(label) { continue }
    is_in_use = daily[without_date(was.key)].any(flight => flight.key == label)
    if is_in_use { matches.relabeled[label] = spare_label(label, was.time_zone) }
    matches.removed[matches.new_label(label)] = was
  }

  matches
}

// Labels a removed flight whose key is now another's, so that its cancellation doesn't pass to that
// one. No key has this form. Nothing takes it apart, but plan.json and the report show it.
fn spare_label(key: Str, time_zone: Str) -> Label { "{key} ({time_zone})" }

type Likeness = same_time | same_date

// Both departures are read in one time zone, so correcting that changes neither answer.
fn Departure.is_like(self, flight: Flight, airport: Airport, likeness: Likeness) -> Bool {
  match likeness {
    :same_time => {
      text = @departs else return false
      (airport.parse_time(text) == flight.listed.departs) catch _ { false }
    }
    :same_date => (key_in_zone(flight, airport, @time_zone) else flight.key) == @key
  }
}

// Returns none if the zone makes no difference. Only a time with no offset can be skipped or
// repeated, and that has the same date in any zone.
fn key_in_zone(flight: Flight, airport: Airport, time_zone: Str) -> Text? {
  if time_zone == zone_name(airport) { return none }
  moved = Airport { ..airport, zone: try tzdata.load(time_zone) }
  departs = moved.parse_time(flight.listed.departs_text) catch _ { return none }
  flight_key.new(moved.zone, departs, airport.code, flight.number)
}
