// Bags are booked by Oslo in any order, and then space is cut. These checks say who keeps a place.
import ./oslo
import ./passengers
import ./plan { Group, Plan }
import ./restoring
import ./saved
import ./schedule { FlightId, Schedule }
import ./world { at }

// A row of bags.csv. If it's the first of a group, it also says how that group is booked.
data Bag { owner: u8, is_split_off: Bool, takes_sk1: Bool, minute: u8, is_picked_again: Bool }
type Bags = List<Bag> where it.size <= 8

fn with_space(spare: [Int; 3]) -> Schedule {
  flights = oslo.flights_csv
    .replace("16:00,1", "16:00,{spare[0]}")
    .replace("21:00,1", "21:00,{spare[1]}")
    .replace("23:00,2", "23:00,{spare[2]}")
  Schedule.read(oslo.airports_csv, flights)
}

// A bag's tag is its row's number.
fn first_row(group: Group) -> Int { group.tags[0].to_int() else panic("not a number") }

fn book_all(edit plan: Plan, bags: [Bag]) {
  for row, bag in bags {
    group = plan.groups.find_where(each => each.tags.has("{row}")) else panic("{row} is lost")
    if bag.is_split_off and plan.groups[group].tags.size > 1 { plan.split(group, ["{row}"]) }
  }

  onward = FlightId.at(plan.schedule.flights, 2)
  for group in 0..plan.groups.size {
    bag = bags[first_row(plan.groups[group])]
    outward = FlightId.at(plan.schedule.flights, if bag.takes_sk1 { 0 } else { 1 })
    plan.book(group, [outward, onward], at("12:0{bag.minute % 2}"))
    if bag.takes_sk1 and bag.is_picked_again {
      plan.take_back(group, at("13:30"))
      plan.book(group, [onward], at("13:30"))
    }
  }
}

fn is_ahead(a: Group, b: Group, schedule: Schedule, now: Moment) -> Bool {
  (a_has_left, b_has_left) = (schedule.closes(a.legs[0]) < now, schedule.closes(b.legs[0]) < now)
  if a_has_left != b_has_left { return a_has_left }
  if a.picked_at[1] != b.picked_at[1] { return a.picked_at[1] < b.picked_at[1] }
  first_row(a) < first_row(b)
}

fn check_cut(bags: [Bag], spare: [Int; 3], now: Moment) {
  (roomy, cut) = (with_space([8, 8, 8]), with_space(spare))
  hub = roomy.find_airport("FRA") else panic("no FRA")
  rows = List.filled_by(bags.size, row => "{row},PNR,N{bags[row].owner % 4},TOS\n")
  stranded = passengers.read(oslo.no_bags_csv + rows.join(""), roomy, hub)
  var before = Plan.new(roomy, hub, stranded)
  book_all(edit before, bags)

  after = restoring.restore(saved.encode(before, stranded), cut, hub, stranded, now).plan
  kept = Map.of(after.groups, group => (copy group.tags, copy group.legs))
  for group in before.groups {
    ahead = before.groups.filter(other => is_ahead(other, group, cut, now))
    fits = group.legs.all(leg => {
      taken = ahead.filter(other => kept[other.tags].has(leg)).sum(other => other.tags.size)
      taken + group.tags.size <= cut.flights[leg].spare
    })

    expect (kept[group.tags] == group.legs) == fits
  }
}

test "bags keep their route just if those ahead of them leave room" (bags: Bags, spare: [u8; 3]) {
  check_cut(
    bags,
    [spare[0] % 9, spare[1] % 9, spare[2] % 5],
    at(each("12:10", "15:00", "20:00", "22:00")),
  )
}

test "between picks made at once, a split bag goes by its own row of bags.csv" {
  bag = Bag { owner: 0, is_split_off: true, takes_sk1: false, minute: 0, is_picked_again: false }
  check_cut([bag, Bag { ..bag, owner: 1 }, bag], [8, 8, 2], at("12:10"))
}
