// Rebuilds the saved plan at a start. The agent may have edited her files since it was saved, so
// this takes her steps again, under Plan's own rules.
import ./departures { Label }
import ./passengers { Passenger, has_no_tag_twice, owners_by_tag }
import ./plan { Group, Leftovers, LostRoutes, Plan }
import ./rebooking { Picks }
import ./regrouping { Regrouping }
import ./report { Change }
import ./saved { SavedBags, SavedPlan, decode }
import ./saved_updates
import ./schedule { AirportId, Schedule }
import ./splits

// `changes` has the lines of the report, on what couldn't be put back as the agent left it.
// `new_keys` has the key that each saved flight has now, if it's still in flights.csv.
pub data Restored { plan: Plan, changes: List<Text> = [], new_keys: Map<Label, Text> = Map() }

pub fn restore(
  source: [u8],
  from_files: Schedule,
  hub: AirportId,
  passengers: [Passenger],
  now: Moment,
) -> Restored {
  proved require has_no_tag_twice(passengers)

  var saved = decode(source, from_files.airports[hub].code)
  matches = departures.find(saved.departures, from_files)
  saved.relabel(matches)

  (schedule, dropped_updates) = saved_updates.apply(saved, from_files)
  ids = schedule.ids_by_key()
  saved_bags = saved.bags(schedule, ids, now)
  owners = owners_by_tag(passengers)
  var plan = Plan.new(schedule, hub, passengers, Leftovers {
    canceled: saved.canceled.filter(label => not ids.has(label)),
    departures: matches.removed,
    splits: splits.scattered(saved.splits(), owners),
  })

  for id in saved.canceled.filter_map(label => ids.get(label)) { plan.cancel(id, now) }

  // Bags that have left bags.csv are reported, and their lost routes are forgotten.
  removed_bags =
    saved_bags.keys().filter(tag => not owners.has(tag)).map(tag => Change.bag_removed(tag))
  saved.lost_routes.retain(lost => owners.has(lost.tag))

  changes =
    dropped_updates + removed_bags + restore_bags(edit plan, saved, saved_bags, passengers, now)
  lines = changes.map(change => change.line(plan.schedule, passengers))
  Restored { plan, changes: lines, new_keys: matches.keys }
}

// Gives a new plan its groups, lost routes and picks.
fn restore_bags(
  edit plan: Plan,
  saved: SavedPlan,
  saved_bags: SavedBags,
  passengers: [Passenger],
  now: Moment,
) -> List<Change> {
  var regrouping = Regrouping.new(saved, saved_bags, passengers)
  undone = regrouping.split_as_saved(edit plan, saved_bags, passengers, now)

  // A split or a join forgets lost routes. The splits above are old ones, but the joins below are
  // new.
  plan.restore_lost_routes(lost_routes(saved))

  regrouping.join_by_picks(edit plan)
  rebooked = rebook(edit plan, regrouping.picks(), saved_bags, passengers, now)

  // A pick that's refused can leave bags where others of their passenger's are.
  regrouping.join_by_flights(edit plan)
  undone + rebooked + regrouping.gains(plan)
}

fn lost_routes(saved: SavedPlan) -> LostRoutes {
  Map.of(saved.lost_routes, lost => ((copy lost.canceled, copy lost.tag), copy lost.flights))
}

// Gives each group the picks that still hold. Returns those that don't, and then the bags that
// enter or leave the queue without losing a flight, each in the order of the passengers.
fn rebook(
  edit plan: Plan,
  picks: [Picks],
  saved_bags: SavedBags,
  passengers: [Passenger],
  now: Moment,
) -> List<Change> {
  refusals = rebooking.rebook(edit plan, picks, passengers, now)
  var refused = List<Change>(), moved = List<Change>()
  positions = List.filled_by(plan.groups.size, at => Size(at))
  for at in positions.sorted_by(at => plan.groups[at].passenger) {
    group = plan.groups[at]
    if refusals.get(at) is some(refusal) {
      refused.push(:pick_refused(group.passenger, picks[at].legs[group.legs.size..], refusal))
    } else if queue_change(plan, group, saved_bags) is some(change) {
      moved.push(change)
    }
  }

  refused + moved
}

// Bags can keep all of their flights, and still enter or leave the queue, if a flight is diverted
// or their destination is corrected.
fn queue_change(plan: Plan, group: Group, saved_bags: SavedBags) -> Change? {
  if group.legs.is_empty() { return none }
  is_waiting = plan.is_waiting(group)
  if group.tags.all(tag => saved_bags[tag].was_waiting == is_waiting) { return none }
  if is_waiting {
    :entered_queue(group.passenger, group.legs, plan.reaches(group))
  } else {
    :left_queue(group.passenger, group.legs)
  }
}
