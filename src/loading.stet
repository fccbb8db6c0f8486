// The loading list for a departure, as the ramp crew gets it.
import unicode
import ./passengers { Passenger }
import ./plan { Group, Plan, bags_on }
import ./schedule { FlightId }
import ./wording

data Bag { tag: Text, group: Size }

fn bags_to_load(plan: Plan, id: FlightId) -> List<Bag> {
  require Int(id) < plan.schedule.flights.size

  // The crew is never asked to load more than fits.
  claim result.size <= plan.schedule.flights[id].spare

  // The list has as many bags as are booked on this flight, and none that isn't.
  claim result.size == bags_on(plan.groups, id)
  claim every bag in result { is_booked(plan.groups, bag, id) }

  // Each bag that's booked on this flight is listed exactly once.
  claim every tag: Text {
    times_listed(result, tag) == times_booked(plan.groups, tag, id)
  }

  claim every tag: Text { times_listed(result, tag) <= 1 }

  var bags = List<Bag>()
  for at, group in plan.groups {
    invariant bags.size == bags_on(plan.groups[..at], id)
    invariant every tag: Text {
      times_listed(bags, tag) == times_booked(plan.groups[..at], tag, id)
    }

    if group.legs.has(id) { bags.append(group.tags.map(tag => Bag { tag, group: at })) }
  }

  bags.sorted_by(bag => bag.tag[..])
}

spec fn times_listed(bags: [Bag], tag: Text) -> Int { bags.count(bag => bag.tag == tag) }

spec fn times_booked(groups: [Group], tag: Text, id: FlightId) -> Int {
  groups.sum(group => if group.legs.has(id) { group.tags.count(each => each == tag) } else { 0 })
}

spec fn is_booked(groups: [Group], bag: Bag, id: FlightId) -> Bool {
  groups.get(bag.group) is some(group) and group.legs.has(id) and group.tags.has(bag.tag)
}

pub const heading = "LOADING LIST"
const canceled_line = "CANCELED. Load nothing.\n"
const empty_line = "No bags to load.\n"

// The list of a flight that has left flights.csv, and so has no bags.
pub fn list_of_removed(plan: Plan, key: Str) -> Text {
  last_line = if plan.leftovers.canceled.has(key) { canceled_line } else { empty_line }
  "{heading}\n{key} is no longer in flights.csv.\n{last_line}"
}

pub fn list(plan: Plan, passengers: [Passenger], id: FlightId) -> Text {
  schedule = plan.schedule
  flight = schedule.flights[id]
  var title = "{heading}\n{wording.flight(schedule, id)}\n"
  for line in wording.as_listed(schedule, id) { title.add("{line}\n") }
  if plan.canceled.has(id) { return title + canceled_line }
  bags = bags_to_load(plan, id)
  if bags.is_empty() { return title + empty_line }

  var rows: List<List<Text>> = [["Tag", "Passenger", "Booking", "To", "Comes off", "Goes on"]]
  for bag in bags {
    group = plan.groups[bag.group]
    owner = passengers[group.passenger]
    destination = schedule.airports[group.destination].code
    (before, after) = neighbors(plan, group, id)
    rows.push([bag.tag, owner.name, owner.booking, destination, before, after])
  }

  closes = wording.full_time(schedule, flight.from, schedule.closes(id))
  count = "{wording.bags(bags.size)}, of space for {flight.spare}. Closes {closes}."
  "{title}{count}\n\n{unicode.format_table(rows, [])}"
}

// Says where a group's bags come from, and where they go after this flight.
fn neighbors(plan: Plan, group: Group, id: FlightId) -> (Text, Text) {
  at = group.legs.find(id) else panic("only bags that are on a flight are listed")
  before = if at == 0 { "-" } else { plan.schedule.flights[group.legs[at - 1]].number }
  if group.legs.get(at + 1) is some(next) { return (before, plan.schedule.flights[next].number) }
  (before, if plan.is_waiting(group) { "hold" } else { "deliver" })
}
