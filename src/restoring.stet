// Rebuilds the saved plan at a start. The agent may have edited her files since it was saved, so
// this takes her steps again, under Plan's own rules.
import ./departures { Label }
import ./passengers { Passenger, has_no_tag_twice }
import ./plan { Group, Leftovers, LostRoutes, Plan }
import ./rebooking { Picks }
import ./saved { SavedBags, SavedDelay, SavedPlan, SavedSpace, decode }
import ./schedule { AirportId, Flight, FlightId, Schedule, Update }
import ./splits { Splits }
import ./wording

// `changes` tells the agent what couldn't be put back as she left it. `new_keys` goes from each
// saved flight's key to the one that it has now, if it's still in flights.csv.
pub data Restored { plan: Plan, changes: List<Text> = [], new_keys: Map<Label, Text> = Map() }

pub fn restore(
  source: [u8],
  from_files: Schedule,
  hub: AirportId,
  passengers: [Passenger],
  now: Moment,
) -> Restored {
  proved require has_no_tag_twice(passengers)

  var saved = decode(source, from_files.airports[hub].code)
  matches = departures.find(saved.departures, from_files)
  saved.relabel(matches)

  (updates, dropped) = updates_for(saved, from_files)
  schedule = from_files.updated(updates)
  ids = schedule.ids_by_key()
  splits = Splits.new(saved.parties(), saved.scattered_splits, passengers)
  leftovers = Leftovers {
    canceled: saved.canceled.filter(key => not ids.has(key)),
    departures: matches.removed,
    splits: splits.scattered,
  }

  var restored = Restored {
    plan: Plan.new(schedule, hub, passengers, leftovers),
    changes: dropped,
    new_keys: matches.keys,
  }

  for key in saved.canceled {
    if ids.get(key) is some(id) { restored.plan.cancel(id, now) }
  }

  var saved_bags = saved.bags(schedule, ids, now)
  restored.note_removed(saved_bags, passengers)
  for at, passenger in passengers {
    restored.regroup(at, passenger, edit saved_bags, splits, now)
  }

  // This comes after the splits, which would forget them as the joins below do.
  restored.plan.restore_lost_routes(lost_routes_for(saved, passengers))

  // Bags that had the same flights keep or lose them together. A pick that's undone can then leave
  // bags where others of their passenger's are.
  gather(edit restored.plan, splits, group => {
    legs = saved_picks(group, saved_bags).legs
    if legs.is_empty() { none } else { legs }
  })

  restored.rebook(saved_bags, passengers, now)
  restored.note_queue_changes(saved_bags, passengers)
  gather(edit restored.plan, splits, group => copy group.legs)
  restored.note_gains(saved_bags, passengers)
  restored
}

// Returns the updates that still stand, and a line for the report on each that doesn't.
fn updates_for(saved: SavedPlan, schedule: Schedule) -> (Map<Text, Update>, List<Text>) {
  ids = schedule.ids_by_key()
  var updates = Map<Text, Update>(), dropped = List<Text>()
  for key, delay in saved.delays {
    flight = ids.get(key).map(id => copy schedule.flights[id])
    if reason_to_drop_delay(delay, schedule, flight) is some(reason) {
      dropped.push("{key}'s delay is dropped, since {reason}.")
    } else {
      updates[key] = Update { delay: delay.minutes }
    }
  }

  for key, space in saved.spaces {
    if reason_to_drop_space(space, ids.get(key).map(id => copy schedule.flights[id]))
        is some(reason) {
      dropped.push("{key}'s space for {space.spare} is dropped, since {reason}.")
    } else {
      updates.get_or_insert(key, Update {}).spare = space.spare
    }
  }

  (updates, dropped)
}

const row_has_gone = "it has left flights.csv"

// The old times are read again as the row's are, so neither another way of writing them nor a
// corrected time zone counts as a change.
fn reason_to_drop_delay(delay: SavedDelay, schedule: Schedule, row: Flight?) -> Text? {
  flight = row else return row_has_gone
  is_unchanged = (schedule.airports[flight.from].parse_time(delay.departs) == flight.listed.departs
      and schedule.airports[flight.to].parse_time(delay.arrives) == flight.listed.arrives) catch _ {
    false
  }

  if not is_unchanged { return "its times have changed in flights.csv" }
  if flight.allows(delay.minutes) { none } else { "it would no longer land after it leaves" }
}

fn reason_to_drop_space(space: SavedSpace, row: Flight?) -> Text? {
  flight = row else return row_has_gone
  if flight.listed.spare == space.listed { none } else { "its spare has changed in flights.csv" }
}

// Leaves out the bags that have left bags.csv.
fn lost_routes_for(saved: SavedPlan, passengers: [Passenger]) -> LostRoutes {
  listed = all_tags(passengers)
  Map.of(saved.lost_routes.filter(lost => listed.has(lost.tag)), lost => {
    ((copy lost.canceled, copy lost.tag), copy lost.flights)
  })
}

fn all_tags(passengers: [Passenger]) -> Set<Text> {
  Set.of(passengers.flat_map(passenger => copy passenger.tags))
}

fn Restored.note_removed(edit self, saved_bags: SavedBags, passengers: [Passenger]) {
  listed = all_tags(passengers)
  for tag, _ in saved_bags {
    if not listed.has(tag) {
      @changes.push("{tag} has left bags.csv, so it's on no loading list.")
    }
  }
}

// Splits a passenger's one group as it was split before.
fn Restored.regroup(
  edit self,
  at: Size,
  passenger: Passenger,
  edit saved_bags: SavedBags,
  splits: Splits,
  now: Moment,
) {
  parts = passenger.tags.group_by(tag => saved_bags.get(tag)?.group).values()
  done = parts.filter_map(tags => saved_bags.get(tags[0]).map(found => copy found))

  // If she has new bags, they all start again together, unless she was split or it's too late.
  has_left = done.any(part => part.picks.has_left(@plan.schedule, now))
  if parts.size > 1 and not has_left and not splits.was_split(at, parts) {
    for legs in Set.of(done.map(part => copy part.picks.legs)) {
      if not legs.is_empty() {
        @note_off(passenger, legs, "A passenger's bags stay together.")
      }
    }

    for tag in passenger.tags {
      if edit saved_bags.get(tag) is some(undone) { undone.picks = Picks {} }
    }

    return
  }

  for number, tags in parts {
    if number > 0 {
      @plan.split(at, tags) catch e { panic("{e.message}") }
    }

    group = if number == 0 { at } else { @plan.groups.size - 1 }
    @plan.set_deferred(group, saved_bags.get(tags[0])?.is_deferred else false)
  }
}

// Returns the flights that a group's bags all had, as picked when the last of them were.
fn saved_picks(group: Group, saved_bags: SavedBags) -> Picks {
  legs = (saved_bags.get(group.tags[0]) else return Picks {}).picks.legs
  picked_at = List.filled_by(legs.size, at => {
    group.tags.map(tag => saved_bags[tag].picks.picked_at[at]).max() else panic("a group has bags")
  })

  Picks { legs, picked_at }
}

// Returns the groups' positions in the order of the passengers, which is the report's.
fn by_passenger(plan: Plan) -> List<Size> {
  List.filled_by(plan.groups.size, at => Size(at)).sorted_by(at => plan.groups[at].passenger)
}

fn Restored.rebook(edit self, saved_bags: SavedBags, passengers: [Passenger], now: Moment) {
  picks = @plan.groups.map(group => saved_picks(group, saved_bags))
  refusals = rebooking.rebook(edit @plan, picks, passengers, now)
  for at in by_passenger(@plan) {
    refusal = refusals.get(at) else continue
    group = @plan.groups[at]
    @note_off(passengers[group.passenger], picks[at].legs[group.legs.size..], refusal.message)
  }
}

fn Restored.note_off(edit self, passenger: Passenger, legs: [FlightId], reason: Str) {
  @changes.push("{passenger.name} is off {wording.numbers(@plan.schedule, legs)}. {reason}")
}

// Bags can keep all of their flights, and still enter or leave the queue, if a flight is diverted
// or their destination is corrected.
fn Restored.note_queue_changes(edit self, saved_bags: SavedBags, passengers: [Passenger]) {
  for at in by_passenger(@plan) {
    group = copy @plan.groups[at]
    if group.legs.is_empty() or group.legs != saved_picks(group, saved_bags).legs { continue }
    is_waiting = @plan.is_waiting(group)
    if group.tags.all(tag => saved_bags[tag].was_waiting == is_waiting) { continue }

    name = passengers[group.passenger].name
    flights = wording.numbers(@plan.schedule, group.legs)
    place = @plan.schedule.airports[@plan.reaches(group)].code
    destination = @plan.schedule.airports[group.destination].code
    @changes.push(
      if not is_waiting {
        "{name} has left the queue, since {flights} will end at {destination}."
      } else {
        "{name} is in the queue at {place}, since {flights} won't end at {destination}."
      }
    )
  }
}

// Joins each group to the first of its passenger's that has the same flights, and that it wasn't
// split from. Her groups are in the order of bags.csv. One whose flights are none is left alone.
fn gather(edit plan: Plan, splits: Splits, flights: fn(Group) -> List<FlightId>?) {
  var earlier = Map<(Size, List<FlightId>), List<Size>>(), at = 0
  while at < plan.groups.size {
    group = copy plan.groups[at]
    if flights(group) is some(legs) {
      edit alike = earlier.get_or_insert((group.passenger, legs), [])
      first = alike.first_where(other => not splits.divides(plan.groups[other].tags, group.tags))
      if first is some(other) {
        plan.merge(other, at)
        continue
      }

      alike.push(at)
    }

    at += 1
  }
}

fn Restored.note_gains(edit self, saved_bags: SavedBags, passengers: [Passenger]) {
  for at, groups in @plan.groups.group_by(group => group.passenger) {
    if saved_owners(passengers[at].tags, saved_bags).size == 1 { continue }
    @changes.push(
      "{passengers[at].name} has more bags now, and {outcome(@plan, groups, saved_bags)}"
    )
  }
}

// A bag that's new to bags.csv had none.
fn saved_owners(tags: [Text], saved_bags: SavedBags) -> Set<Size?> {
  Set.of(tags.map(tag => saved_bags.get(tag)?.passenger))
}

// Takes all of a passenger's groups, and says where the bags that she has gained have ended up.
fn outcome(plan: Plan, groups: [Group], saved_bags: SavedBags) -> Text {
  if groups.size == 1 and plan.is_waiting(groups[0]) {
    return "they all wait in the queue together."
  }

  joined = groups.filter(group => saved_owners(group.tags, saved_bags).size > 1)
  if joined.is_empty() { return "they're apart from the others." }

  places = Set.of(joined.map(group => {
    if plan.is_waiting(group) {
      Text("that wait in the queue")
    } else {
      "on {wording.numbers(plan.schedule, group.legs)}"
    }
  }))

  others = "others {places.keys().join(" or ")}"
  have_all_joined = saved_owners(joined[0].tags, saved_bags).any(owner => {
    groups.all(group => saved_owners(group.tags, saved_bags).has(owner))
  })

  if have_all_joined {
    "they've joined {others}. They're together."
  } else {
    "some have joined {others}. Those are together, and the rest are apart."
  }
}
