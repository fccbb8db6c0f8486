// The stranded bags, by passenger.
import unicode
import ./schedule { AirportId, Schedule }
import ./sheet

pub data Passenger { booking: Text, name: Text, destination: AirportId, tags: List<Text> }
  where tags.size > 0

// Reads the text of bags.csv, which has a row for each bag. It takes a booking and a name to
// identify a passenger, since families share the one and strangers can share the other.
pub fn read(bags_csv: Str, schedule: Schedule, hub: AirportId) -> List<Passenger> {
  claim if succeeds { has_no_tag_twice(result) }

  var passengers = Map<(Text, Text), Passenger>(), tags = Set<Text>()
  for row in sheet.rows("bags.csv", bags_csv, ["tag", "booking", "passenger", "destination"]) {
    invariant every tag: Text { times_listed(passengers.values(), tag) == Int(tags.has(tag)) }

    tag = row.code("tag")
    if not tags.add(tag) { fail row.problem("the tag {tag} is listed twice") }
    destination = schedule.read_airport(row, "destination")
    if destination == hub { fail row.problem("{tag} is already at its destination") }

    booking = row.code("booking")
    name = row.text("passenger")
    key = (booking, unicode.name_key(name))
    if edit passengers.get(key) is some(passenger) {
      if passenger.destination != destination {
        fail row.problem("{name} has bags for two destinations, so they can't stay together")
      }

      passenger.tags.push(tag)
    } else {
      passengers[key] = Passenger { booking, name, destination, tags: [tag] }
    }
  }

  passengers.values()
}

pub spec fn has_no_tag_twice(passengers: [Passenger]) -> Bool {
  every tag: Text { times_listed(passengers, tag) <= 1 }
}

spec fn times_listed(passengers: [Passenger], tag: Text) -> Int {
  passengers.sum(passenger => passenger.tags.count(each => each == tag))
}
