// The stranded bags, by passenger.
import unicode
import ./schedule { AirportId, Schedule }
import ./sheet { Row, has_code }

pub data Passenger {
  booking: Text,
  name: Text,
  destination: AirportId,
  tags: List<Text>,
  rows: List<Size>,  // each of those bags' position in bags.csv
} where tags.size > 0

fn Passenger.add_bag(edit self, tag: Str, row: Size) {
  @tags.push(tag)
  @rows.push(row)
}

// Returns where the first of these bags is in bags.csv. A join can leave them in any order.
pub fn Passenger.first_row_of(self, tags: [Text]) -> Size {
  @rows[@tags.find_where(tag => tags.has(tag)) else panic("these are another passenger's")]
}

// Returns the position of each bag's passenger.
pub fn owners_by_tag(passengers: [Passenger]) -> Map<Text, Size> {
  var owners = Map<Text, Size>()
  for at, passenger in passengers {
    for tag in passenger.tags { owners[tag] = at }
  }

  owners
}

const columns: [Str] = ["tag", "booking", "passenger", "destination"]

// Reads the text of bags.csv, which has a row for each bag. It takes a booking and a name to
// identify a passenger, since families share the one and strangers can share the other.
pub fn read(bags_csv: Str, schedule: Schedule, hub: AirportId) -> List<Passenger> {
  claim if succeeds { has_no_tag_twice(result) }

  // Each row's bag belongs to that row's passenger, and there are no other bags.
  claim if succeeds and sheet.rows("bags.csv", bags_csv, columns) returns rows {
    result.sum(passenger => passenger.tags.size) == rows.size and every row in rows {
      any passenger in result { owns(passenger, row, schedule) }
    }
  }

  // Nobody's bags are divided between two passengers.
  claim if succeeds {
    every at, passenger in result {
      every other in 0..at { identity(result[other]) != identity(passenger) }
    }
  }

  var passengers = Map<(Text, Text), Passenger>(), tags = Set<Text>()
  bag_rows = sheet.rows("bags.csv", bags_csv, columns)
  for at, row in bag_rows {
    invariant passengers.values().sum(passenger => passenger.tags.size) == at
    invariant every key, passenger in passengers { identity(passenger) == key }
    invariant every done in 0..at {
      row_identity(bag_rows[done]) is some(key)
        and passengers.get(key) is some(passenger)
        and owns(passenger, bag_rows[done], schedule)
    }

    invariant every tag: Text { times_listed(passengers.values(), tag) == Int(tags.has(tag)) }

    tag = row.code("tag")
    if not tags.add(tag) { fail row.problem("the tag {tag} is listed twice") }
    destination = schedule.read_airport(row, "destination")
    if destination == hub { fail row.problem("{tag} is already at its destination") }

    booking = row.code("booking")
    name = row.text("passenger")
    key = (booking, name_key(name))
    if edit passengers.get(key) is some(passenger) {
      if passenger.destination != destination {
        fail row.problem("{name} has bags for two destinations, so they can't stay together")
      }

      passenger.add_bag(tag, at)
    } else {
      passengers[key] = Passenger { booking, name, destination, tags: [tag], rows: [at] }
    }
  }

  passengers.values()
}

// Two ways of typing one name have the same key. Only its letters, with their marks, and its digits
// count.
pub fn name_key(name: Str) -> Text {
  var kept = "", is_in_letter = false
  for char in name.chars {
    match unicode.category(char) {
      :format => continue  // A joiner can come between a letter and its mark.
      :nonspacing_mark | :spacing_mark | :enclosing_mark => {}
      else => is_in_letter = unicode.is_letter(char)
    }

    if is_in_letter or unicode.is_digit(char) { kept.push_char(char) }
  }

  text_key(kept)
}

// Texts have the same key whatever their case and however wide their gaps. I is the capital of ı in
// Turkish and of i elsewhere, so the dot doesn't count.
pub fn text_key(text: Str) -> Text {
  unicode.name_key(unicode.words(text).join(" ")).replace("ı", "i").replace("i\u{307}", "i")
}

spec fn identity(passenger: Passenger) -> (Text, Text) {
  (passenger.booking, name_key(passenger.name))
}

spec fn row_identity(row: Row) -> (Text, Text)? {
  name = try row.cell("passenger")
  if row.code("booking") returns booking { (booking, name_key(name)) } else { none }
}

spec fn owns(passenger: Passenger, row: Row, schedule: Schedule) -> Bool {
  destination = schedule.airports.get(Int(passenger.destination)) else return false
  row_identity(row) == identity(passenger)
    and has_code(row, "destination", destination.code)
    and row.code("tag") returns tag
    and passenger.tags.has(tag)
}

pub spec fn has_no_tag_twice(passengers: [Passenger]) -> Bool {
  every tag: Text { times_listed(passengers, tag) <= 1 }
}

spec fn times_listed(passengers: [Passenger], tag: Text) -> Int {
  passengers.sum(passenger => passenger.tags.count(each => each == tag))
}
