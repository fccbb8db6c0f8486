// The stranded bags, by passenger.
import unicode
import ./schedule { AirportId, Schedule }
import ./sheet

pub data Passenger { booking: Text, name: Text, destination: AirportId, tags: List<Text> }
  where tags.size > 0

// Reads the text of bags.csv, which has a row for each bag. It takes a booking and a name to
// identify a passenger, since families share the one and strangers can share the other.
pub fn read(bags_csv: Str, schedule: Schedule, hub: AirportId) -> List<Passenger> {
  var passengers = Map<(Text, Text), Passenger>(), tags = Set<Text>()
  for row in sheet.rows("bags.csv", bags_csv, ["tag", "booking", "passenger", "destination"]) {
    tag = row.code("tag")
    if not tags.add(tag) { fail row.problem("the tag {tag} is listed twice") }
    destination = schedule.read_airport(row, "destination")
    if destination == hub { fail row.problem("{tag} is already at its destination") }

    booking = row.code("booking")
    name = row.text("passenger")
    key = (booking, unicode.name_key(name))
    if edit passengers.get(key) is some(passenger) {
      if passenger.destination != destination {
        fail row.problem("{name} has bags for two destinations, so they can't stay together")
      }

      passenger.tags.push(tag)
    } else {
      passengers[key] = Passenger { booking, name, destination, tags: [tag] }
    }
  }

  passengers.values()
}
