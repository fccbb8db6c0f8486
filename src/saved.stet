// The plan as it's kept between runs. The agent may have edited her files since it was saved, so
// it's restored by taking her steps again, under Plan's own rules.
import json
import ./departures { Departures, Label, Matches }
import ./passengers { Passenger, has_no_tag_twice }
import ./plan { Group, Leftovers, LostRoutes, Plan }
import ./rebooking { Picks }
import ./schedule { AirportId, Delay, Flight, FlightId, Schedule, Update }
import ./sheet { BadInput }
import ./splits { Divide, Owner, Party, Splits }
import ./wording

// Flights are named by their keys. `passenger` only tells which groups came from one split.
data SavedGroup {
  passenger: Size,
  tags: List<Text>,
  flights: List<Text>,
  picked_at: List<Moment>? = none,  // none in a plan from before these were saved
  is_deferred: Bool,
  is_waiting: Bool = false,  // to tell when an edit moves the bags into or out of the queue
} where picked_at is none or picked_at?.size == flights.size

// An update is saved with what its row said, to tell when that has changed.
data SavedDelay { departs: Text, arrives: Text, minutes: Delay }
data SavedSpace { listed: Size, spare: Size }

// The flights that a bag was on, until one was canceled.
data SavedLostRoute { canceled: Text, tag: Text, flights: List<Text> }

// A run with --at is practice, and a plan is of the same kind as the run that began it.
pub type Kind = real | practice

data SavedPlan {
  hub: Text,
  canceled: List<Text>,
  groups: List<SavedGroup>,
  kind: Kind? = none,  // none in a plan from before this was saved, until a real run saves it
  delays: Map<Text, SavedDelay> = Map(),  // by the flights' keys
  spaces: Map<Text, SavedSpace> = Map(),
  lost_routes: List<SavedLostRoute> = [],
  departures: Departures = Map(),  // of each flight that's named above, or has a loading list
  split_owners: Map<Size, Owner> = Map(),  // for each `passenger` that has several groups
  scattered_splits: List<Divide> = [],
}

SavedPlan is json.Json { is_saved = true }

pub fn encode(
  plan: Plan,
  passengers: [Passenger],
  kind: Kind? = none,
  with_lists: Set<Text> = Set(),
) -> Text {
  var delays = Map<Text, SavedDelay>(), spaces = Map<Text, SavedSpace>()
  for flight in plan.schedule.flights {
    listed = flight.listed
    if flight.delay() != Delay {} {
      delays[flight.key] = SavedDelay {
        departs: listed.departs_text,
        arrives: listed.arrives_text,
        minutes: flight.delay(),
      }
    }

    if flight.spare != listed.spare {
      spaces[flight.key] = SavedSpace { listed: listed.spare, spare: flight.spare }
    }
  }

  var saved = SavedPlan {
    hub: plan.schedule.airports[plan.hub].code,
    canceled: plan.canceled.map(id => copy plan.schedule.flights[id].key) + plan.leftovers.canceled,
    groups: plan.groups.map(group => SavedGroup {
      passenger: group.passenger,
      tags: group.tags,
      flights: plan.schedule.keys(group.legs),
      picked_at: group.picked_at,
      is_deferred: group.is_deferred,
      is_waiting: plan.is_waiting(group),
    }),
    kind,
    delays,
    spaces,
    lost_routes: plan.lost_routes.map(((canceled, tag), flights) => {
      SavedLostRoute { canceled, tag, flights }
    }),
    split_owners: split_owners(plan, passengers),
    scattered_splits: plan.leftovers.splits,
  }

  labels = saved.labels().union(with_lists)
  saved.departures = departures.describe(labels, plan.schedule, plan.leftovers.departures)
  json.encode(saved)
}

fn split_owners(plan: Plan, passengers: [Passenger]) -> Map<Size, Owner> {
  var owners = Map<Size, Owner>(), seen = Set<Size>()
  for group in plan.groups {
    if seen.add(group.passenger) { continue }
    passenger = passengers[group.passenger]
    owners[group.passenger] = Owner { booking: passenger.booking, name: passenger.name }
  }

  owners
}

fn SavedPlan.parties(self) -> List<Party> {
  @groups.group_by(group => group.passenger).map((passenger, groups) => {
    Party { owner: @split_owners.get(passenger), groups: groups.map(group => copy group.tags) }
  })
}

fn SavedPlan.labels(self) -> Set<Label> {
  var labels = Set.of(@canceled + @delays.keys() + @spaces.keys())
  for group in @groups { labels.extend(group.flights) }
  for lost in @lost_routes { labels.extend(lost.flights) }
  labels
}

fn SavedPlan.relabel(edit self, matches: Matches) {
  @canceled = @canceled.map(label => matches.new_label(label))
  @delays = Map.of_pairs(@delays.map((label, delay) => (matches.new_label(label), copy delay)))
  @spaces = Map.of_pairs(@spaces.map((label, space) => (matches.new_label(label), space)))
  for edit group in @groups {
    group.flights = group.flights.map(label => matches.new_label(label))
  }

  for edit lost in @lost_routes {
    lost.canceled = matches.new_label(lost.canceled)
    lost.flights = lost.flights.map(label => matches.new_label(label))
  }
}

// Returns none for a plan that can't be read, too. It's for `restore` to say what's wrong with
// that.
pub fn kind_of(source: [u8]) -> Kind? {
  json.decode<SavedPlan>(source).kind catch _ { none }
}

// `changes` tells the agent what couldn't be put back as she left it. `new_keys` goes from each
// saved flight's key to the one that it has now, if it's still in flights.csv.
pub data Restored { plan: Plan, changes: List<Text> = [], new_keys: Map<Text, Text> = Map() }

pub fn restore(
  source: [u8],
  from_files: Schedule,
  hub: AirportId,
  passengers: [Passenger],
  now: Moment,
) -> Restored {
  proved require has_no_tag_twice(passengers)

  var saved = json.decode_saved<SavedPlan>(source) catch e { fail problem("can't be read: {e}") }
  if saved.hub != from_files.airports[hub].code { fail problem("is for the hub {saved.hub}") }

  matches = departures.find(saved.departures, from_files)
  saved.relabel(matches)

  (updates, dropped) = saved.updates_for(from_files)
  schedule = from_files.updated(updates)
  ids = schedule.ids_by_key()
  splits = Splits.new(saved.parties(), saved.scattered_splits, passengers)
  leftovers = Leftovers {
    canceled: saved.canceled.filter(key => not ids.has(key)),
    departures: matches.removed,
    splits: splits.scattered,
  }

  var restored = Restored {
    plan: Plan.new(schedule, hub, passengers, leftovers),
    changes: dropped,
    new_keys: matches.keys,
  }

  for key in saved.canceled {
    if ids.get(key) is some(id) { restored.plan.cancel(id, now) }
  }

  var work = Map<Text, Work>()
  for at, group in saved.groups {
    route = group.flights.map(key => ids.get(key) else fail missing_flight(key))

    // A pick whose time wasn't saved counts as made at the last moment that it could have been.
    picked_at = group.picked_at else route.map(leg => min(now, schedule.closes(leg)))
    done = Work {
      group: at,
      owner: group.passenger,
      picks: Picks { legs: route, picked_at },
      is_deferred: group.is_deferred,
      was_waiting: group.is_waiting,
    }

    for tag in group.tags {
      if work.has(tag) { fail problem("lists {tag} twice") }
      work[tag] = done
    }
  }

  restored.note_removed(work, passengers)
  for at, passenger in passengers { restored.regroup(at, passenger, edit work, splits, now) }

  // This comes after the splits, which would forget them as the joins below do.
  restored.plan.restore_lost_routes(saved.lost_routes_for(passengers))

  // Bags that had the same flights keep or lose them together. A pick that's undone can then leave
  // bags where others of their passenger's are.
  gather(edit restored.plan, splits, group => {
    legs = saved_picks(group, work).legs
    if legs.is_empty() { none } else { legs }
  })

  restored.rebook(work, passengers, now)
  restored.note_queue_changes(work, passengers)
  gather(edit restored.plan, splits, group => copy group.legs)
  restored.note_gains(work, passengers)
  restored
}

fn problem(message: Str) -> BadInput { BadInput { message: "plan.json {message}" } }

// There's no telling whether the flight was canceled, or has left and been tidied away.
fn missing_flight(key: Str) -> BadInput {
  problem("has bags on {key}, which isn't in flights.csv. Put it back, and cancel it if need be")
}

// Returns the updates that still stand, and a line for the report on each that doesn't.
fn SavedPlan.updates_for(self, schedule: Schedule) -> (Map<Text, Update>, List<Text>) {
  ids = schedule.ids_by_key()
  var updates = Map<Text, Update>(), dropped = List<Text>()
  for key, delay in @delays {
    flight = ids.get(key).map(id => copy schedule.flights[id])
    if delay.reason_to_drop(schedule, flight) is some(reason) {
      dropped.push("{key}'s delay is dropped, since {reason}.")
    } else {
      updates[key] = Update { delay: delay.minutes }
    }
  }

  for key, space in @spaces {
    if space.reason_to_drop(ids.get(key).map(id => copy schedule.flights[id])) is some(reason) {
      dropped.push("{key}'s space for {space.spare} is dropped, since {reason}.")
    } else {
      updates.get_or_insert(key, Update {}).spare = space.spare
    }
  }

  (updates, dropped)
}

const row_has_gone = "it has left flights.csv"

// The old times are read again as the row's are, so neither another way of writing them nor a
// corrected time zone counts as a change.
fn SavedDelay.reason_to_drop(self, schedule: Schedule, row: Flight?) -> Text? {
  flight = row else return row_has_gone
  is_unchanged = (schedule.airports[flight.from].parse_time(@departs) == flight.listed.departs
      and schedule.airports[flight.to].parse_time(@arrives) == flight.listed.arrives) catch _ {
    false
  }

  if not is_unchanged { return "its times have changed in flights.csv" }
  if flight.allows(@minutes) { none } else { "it would no longer land after it leaves" }
}

fn SavedSpace.reason_to_drop(self, row: Flight?) -> Text? {
  flight = row else return row_has_gone
  if flight.listed.spare == @listed { none } else { "its spare has changed in flights.csv" }
}

// Leaves out the bags that have left bags.csv.
fn SavedPlan.lost_routes_for(self, passengers: [Passenger]) -> LostRoutes {
  listed = all_tags(passengers)
  Map.of(@lost_routes.filter(lost => listed.has(lost.tag)), lost => {
    ((copy lost.canceled, copy lost.tag), copy lost.flights)
  })
}

fn all_tags(passengers: [Passenger]) -> Set<Text> {
  Set.of(passengers.flat_map(passenger => copy passenger.tags))
}

// What had been done with a bag. `group` and `owner` are positions in the saved plan.
data Work { group: Size, owner: Size, picks: Picks, is_deferred: Bool, was_waiting: Bool }

fn Restored.note_removed(edit self, work: Map<Text, Work>, passengers: [Passenger]) {
  listed = all_tags(passengers)
  for tag, _ in work {
    if not listed.has(tag) {
      @changes.push("{tag} has left bags.csv, so it's on no loading list.")
    }
  }
}

// Splits a passenger's one group as it was split before.
fn Restored.regroup(
  edit self,
  at: Size,
  passenger: Passenger,
  edit work: Map<Text, Work>,
  splits: Splits,
  now: Moment,
) {
  parts = passenger.tags.group_by(tag => work.get(tag)?.group).values()
  done = parts.filter_map(tags => work.get(tags[0]).map(found => copy found))

  // If she has new bags, they all start again together, unless she was split or it's too late.
  has_left = done.any(part => part.picks.has_left(@plan.schedule, now))
  if parts.size > 1 and not has_left and not splits.was_split(at, parts) {
    for legs in Set.of(done.map(part => copy part.picks.legs)) {
      if not legs.is_empty() {
        @note_off(passenger, legs, "A passenger's bags stay together.")
      }
    }

    for tag in passenger.tags {
      if edit work.get(tag) is some(undone) { undone.picks = Picks {} }
    }

    return
  }

  for number, tags in parts {
    if number > 0 {
      @plan.split(at, tags) catch e { panic("{e.message}") }
    }

    group = if number == 0 { at } else { @plan.groups.size - 1 }
    @plan.set_deferred(group, work.get(tags[0])?.is_deferred else false)
  }
}

// Returns the flights that a group's bags all had, as picked when the last of them were.
fn saved_picks(group: Group, work: Map<Text, Work>) -> Picks {
  legs = (work.get(group.tags[0]) else return Picks {}).picks.legs
  picked_at = List.filled_by(legs.size, at => {
    group.tags.map(tag => work[tag].picks.picked_at[at]).max() else panic("a group has bags")
  })

  Picks { legs, picked_at }
}

// Returns the groups' positions in the order of the passengers, which is the report's.
fn by_passenger(plan: Plan) -> List<Size> {
  List.filled_by(plan.groups.size, at => Size(at)).sorted_by(at => plan.groups[at].passenger)
}

fn Restored.rebook(edit self, work: Map<Text, Work>, passengers: [Passenger], now: Moment) {
  picks = @plan.groups.map(group => saved_picks(group, work))
  refusals = rebooking.rebook(edit @plan, picks, passengers, now)
  for at in by_passenger(@plan) {
    refusal = refusals.get(at) else continue
    group = @plan.groups[at]
    @note_off(passengers[group.passenger], picks[at].legs[group.legs.size..], refusal.message)
  }
}

fn Restored.note_off(edit self, passenger: Passenger, legs: [FlightId], reason: Str) {
  @changes.push("{passenger.name} is off {wording.numbers(@plan.schedule, legs)}. {reason}")
}

// Bags can keep all of their flights, and still enter or leave the queue, if a flight is diverted
// or their destination is corrected.
fn Restored.note_queue_changes(edit self, work: Map<Text, Work>, passengers: [Passenger]) {
  for at in by_passenger(@plan) {
    group = copy @plan.groups[at]
    if group.legs.is_empty() or group.legs != saved_picks(group, work).legs { continue }
    is_waiting = @plan.is_waiting(group)
    if group.tags.all(tag => work[tag].was_waiting == is_waiting) { continue }

    name = passengers[group.passenger].name
    flights = wording.numbers(@plan.schedule, group.legs)
    place = @plan.schedule.airports[@plan.reaches(group)].code
    destination = @plan.schedule.airports[group.destination].code
    @changes.push(
      if not is_waiting {
        "{name} has left the queue, since {flights} will end at {destination}."
      } else {
        "{name} is in the queue at {place}, since {flights} won't end at {destination}."
      }
    )
  }
}

// Joins each group to the first of its passenger's that has the same flights, and that it wasn't
// split from. Her groups are in the order of bags.csv. One whose flights are none is left alone.
fn gather(edit plan: Plan, splits: Splits, flights: fn(Group) -> List<FlightId>?) {
  var earlier = Map<(Size, List<FlightId>), List<Size>>(), at = 0
  while at < plan.groups.size {
    group = copy plan.groups[at]
    if flights(group) is some(legs) {
      edit alike = earlier.get_or_insert((group.passenger, legs), [])
      first = alike.first_where(other => not splits.divides(plan.groups[other].tags, group.tags))
      if first is some(other) {
        plan.merge(other, at)
        continue
      }

      alike.push(at)
    }

    at += 1
  }
}

fn Restored.note_gains(edit self, work: Map<Text, Work>, passengers: [Passenger]) {
  for at, groups in @plan.groups.group_by(group => group.passenger) {
    if saved_owners(passengers[at].tags, work).size == 1 { continue }
    @changes.push("{passengers[at].name} has more bags now, and {outcome(@plan, groups, work)}")
  }
}

// A bag that's new to bags.csv had none.
fn saved_owners(tags: [Text], work: Map<Text, Work>) -> Set<Size?> {
  Set.of(tags.map(tag => work.get(tag)?.owner))
}

// Takes all of a passenger's groups, and says where the bags that she has gained have ended up.
fn outcome(plan: Plan, groups: [Group], work: Map<Text, Work>) -> Text {
  if groups.size == 1 and plan.is_waiting(groups[0]) {
    return "they all wait in the queue together."
  }

  joined = groups.filter(group => saved_owners(group.tags, work).size > 1)
  if joined.is_empty() { return "they're apart from the others." }

  places = Set.of(joined.map(group => {
    if plan.is_waiting(group) {
      Text("that wait in the queue")
    } else {
      "on {wording.numbers(plan.schedule, group.legs)}"
    }
  }))

  others = "others {places.keys().join(" or ")}"
  have_all_joined = saved_owners(joined[0].tags, work).any(owner => {
    groups.all(group => saved_owners(group.tags, work).has(owner))
  })

  if have_all_joined {
    "they've joined {others}. They're together."
  } else {
    "some have joined {others}. Those are together, and the rest are apart."
  }
}
