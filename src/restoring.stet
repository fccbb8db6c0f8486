// Rebuilds the saved plan at a start. The agent may have edited her files since it was saved, so
// this takes her steps again, under Plan's own rules.
import ./departures { Label }
import ./passengers { Passenger, has_no_tag_twice, name_key, owners_by_tag }
import ./plan { Group, Leftovers, LostRoutes, Plan }
import ./rebooking { Picks }
import ./report { Change, Gain, Others }
import ./saved { SavedBags, SavedPlan, decode }
import ./saved_updates
import ./schedule { AirportId, FlightId, Schedule }
import ./splits { SplitIndex, scattered }

// `changes` tells the agent what couldn't be put back as she left it. `new_keys` goes from each
// saved flight's key to the one that it has now, if it's still in flights.csv.
pub data Restored { plan: Plan, changes: List<Text> = [], new_keys: Map<Label, Text> = Map() }

pub fn restore(
  source: [u8],
  from_files: Schedule,
  hub: AirportId,
  passengers: [Passenger],
  now: Moment,
) -> Restored {
  proved require has_no_tag_twice(passengers)

  var saved = decode(source, from_files.airports[hub].code)
  matches = departures.find(saved.departures, from_files)
  saved.relabel(matches)

  (schedule, dropped) = saved_updates.apply(saved, from_files)
  ids = schedule.ids_by_key()
  splits = SplitIndex.new(saved.splits())
  leftovers = Leftovers {
    canceled: saved.canceled.filter(key => not ids.has(key)),
    departures: matches.removed,
    splits: scattered(saved.splits(), owners_by_tag(passengers)),
  }

  var restored = Restored {
    plan: Plan.new(schedule, hub, passengers, leftovers),
    changes: dropped.map(change => change.line(schedule, passengers)),
    new_keys: matches.keys,
  }

  for key in saved.canceled {
    if ids.get(key) is some(id) { restored.plan.cancel(id, now) }
  }

  var saved_bags = saved.bags(schedule, ids, now)
  restored.note_removed(saved_bags, passengers)
  were_split = split_passengers(saved, saved_bags, passengers)
  for at in 0..passengers.size {
    restored.regroup(at, passengers, edit saved_bags, splits, were_split, now)
  }

  // This comes after the splits, which would forget them as the joins below do.
  restored.plan.restore_lost_routes(lost_routes_for(saved, passengers))

  // Bags that had the same flights keep or lose them together. A pick that's undone can then leave
  // bags where others of their passenger's are.
  gather(edit restored.plan, splits, group => {
    legs = saved_picks(group, saved_bags).legs
    if legs.is_empty() { none } else { legs }
  })

  restored.rebook(saved_bags, passengers, now)
  restored.note_queue_changes(saved_bags, passengers)
  gather(edit restored.plan, splits, group => copy group.legs)
  restored.note_gains(saved_bags, passengers)
  restored
}

// Leaves out the bags that have left bags.csv.
fn lost_routes_for(saved: SavedPlan, passengers: [Passenger]) -> LostRoutes {
  listed = all_tags(passengers)
  Map.of(saved.lost_routes.filter(lost => listed.has(lost.tag)), lost => {
    ((copy lost.canceled, copy lost.tag), copy lost.flights)
  })
}

fn all_tags(passengers: [Passenger]) -> Set<Text> {
  Set.of(passengers.flat_map(passenger => copy passenger.tags))
}

fn Restored.note_removed(edit self, saved_bags: SavedBags, passengers: [Passenger]) {
  listed = all_tags(passengers)
  for tag, _ in saved_bags {
    if not listed.has(tag) {
      @changes.push("{tag} has left bags.csv, so it's on no loading list.")
    }
  }
}

// Returns the positions of today's passengers who had several groups in the saved plan, even if
// just one of those has bags left.
fn split_passengers(saved: SavedPlan, saved_bags: SavedBags, passengers: [Passenger]) -> Set<Size> {
  owners = owners_by_tag(passengers)
  var by_name = Map<(Text, Text), Size>(), found = Set<Size>()
  for at, passenger in passengers { by_name[(passenger.booking, name_key(passenger.name))] = at }
  for saved_at, split in saved.splits_by_passenger() {
    if saved.split_owners.get(saved_at) is some(owner)
        and by_name.get((owner.booking, name_key(owner.name))) is some(named) {
      found.add(named)
      continue
    }

    // If her name has gone, she's whoever has her bags with the fewest of anyone else's.
    holders = Set.of(split.parts.flat_map(tags => tags.filter_map(tag => owners.get(tag)))).keys()
    renamed = holders.min_by(holder => passengers[holder].tags.count(tag => {
      saved_bags.get(tag) is some(bag) and bag.passenger != saved_at
    }))

    if renamed is some(at) { found.add(at) }
  }

  found
}

// Splits a passenger's one group as it was split before.
fn Restored.regroup(
  edit self,
  at: Size,
  passengers: [Passenger],
  edit saved_bags: SavedBags,
  splits: SplitIndex,
  were_split: Set<Size>,
  now: Moment,
) {
  passenger = passengers[at]
  parts = passenger.tags.group_by(tag => saved_bags.get(tag)?.group).values()
  done = parts.filter_map(tags => saved_bags.get(tags[0]).map(found => copy found))

  // If she has new bags, they all start again together, unless she was split or it's too late.
  has_left = done.any(part => part.picks.has_left(@plan.schedule, now))
  if parts.size > 1 and not has_left and not were_split.has(at) and not splits.divides_any(parts) {
    for legs in Set.of(done.map(part => copy part.picks.legs)) {
      if not legs.is_empty() { @note(:off_to_stay_together(at, legs), passengers) }
    }

    for tag in passenger.tags {
      if edit saved_bags.get(tag) is some(undone) { undone.picks = Picks {} }
    }

    return
  }

  for number, tags in parts {
    if number > 0 {
      @plan.split(at, tags) catch e { panic("{e.message}") }
    }

    group = if number == 0 { at } else { @plan.groups.size - 1 }
    @plan.set_deferred(group, saved_bags.get(tags[0])?.is_deferred else false)
  }
}

// Returns the flights that a group's bags all had, as picked when the last of them were.
fn saved_picks(group: Group, saved_bags: SavedBags) -> Picks {
  legs = (saved_bags.get(group.tags[0]) else return Picks {}).picks.legs
  picked_at = List.filled_by(legs.size, at => {
    group.tags.map(tag => saved_bags[tag].picks.picked_at[at]).max() else panic("a group has bags")
  })

  Picks { legs, picked_at }
}

// Returns the groups' positions in the order of the passengers, which is the report's.
fn by_passenger(plan: Plan) -> List<Size> {
  List.filled_by(plan.groups.size, at => Size(at)).sorted_by(at => plan.groups[at].passenger)
}

fn Restored.rebook(edit self, saved_bags: SavedBags, passengers: [Passenger], now: Moment) {
  picks = @plan.groups.map(group => saved_picks(group, saved_bags))
  refusals = rebooking.rebook(edit @plan, picks, passengers, now)
  for at in by_passenger(@plan) {
    refusal = refusals.get(at) else continue
    group = @plan.groups[at]
    @note(:pick_refused(group.passenger, picks[at].legs[group.legs.size..], refusal), passengers)
  }
}

fn Restored.note(edit self, change: Change, passengers: [Passenger]) {
  @changes.push(change.line(@plan.schedule, passengers))
}

// Bags can keep all of their flights, and still enter or leave the queue, if a flight is diverted
// or their destination is corrected.
fn Restored.note_queue_changes(edit self, saved_bags: SavedBags, passengers: [Passenger]) {
  for at in by_passenger(@plan) {
    group = copy @plan.groups[at]
    if group.legs.is_empty() or group.legs != saved_picks(group, saved_bags).legs { continue }
    is_waiting = @plan.is_waiting(group)
    if group.tags.all(tag => saved_bags[tag].was_waiting == is_waiting) { continue }

    change: Change = if is_waiting {
      :entered_queue(group.passenger, group.legs, @plan.reaches(group))
    } else {
      :left_queue(group.passenger, group.legs)
    }

    @note(change, passengers)
  }
}

// Joins each group to the first of its passenger's that has the same flights, and that it wasn't
// split from. Her groups are in the order of bags.csv. One whose flights are none is left alone.
fn gather(edit plan: Plan, splits: SplitIndex, flights: fn(Group) -> List<FlightId>?) {
  var earlier = Map<(Size, List<FlightId>), List<Size>>(), at = 0
  while at < plan.groups.size {
    group = copy plan.groups[at]
    if flights(group) is some(legs) {
      edit alike = earlier.get_or_insert((group.passenger, legs), [])
      first = alike.first_where(other => not splits.divides(plan.groups[other].tags, group.tags))
      if first is some(other) {
        plan.merge(other, at)
        continue
      }

      alike.push(at)
    }

    at += 1
  }
}

fn Restored.note_gains(edit self, saved_bags: SavedBags, passengers: [Passenger]) {
  for at, groups in @plan.groups.group_by(group => group.passenger) {
    if saved_owners(passengers[at].tags, saved_bags).size == 1 { continue }
    @note(:gained_bags(at, outcome(@plan, groups, saved_bags)), passengers)
  }
}

// A bag that's new to bags.csv had none.
fn saved_owners(tags: [Text], saved_bags: SavedBags) -> Set<Size?> {
  Set.of(tags.map(tag => saved_bags.get(tag)?.passenger))
}

// Takes all of a passenger's groups, and says where the bags that she has gained have ended up.
fn outcome(plan: Plan, groups: [Group], saved_bags: SavedBags) -> Gain {
  if groups.size == 1 and plan.is_waiting(groups[0]) { return :all_wait_together }

  joined = groups.filter(group => saved_owners(group.tags, saved_bags).size > 1)
  if joined.is_empty() { return :apart }

  others = joined.map(group => if plan.is_waiting(group) {
    Others.waiting
  } else {
    Others.booked(group.legs)
  })

  have_all_joined = saved_owners(joined[0].tags, saved_bags).any(owner => {
    groups.all(group => saved_owners(group.tags, saved_bags).has(owner))
  })

  if have_all_joined { :all_joined(others) } else { :some_joined(others) }
}
