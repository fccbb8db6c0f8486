// What plan.json holds, and how it's written and read. restoring.stet makes a Plan of it again.
import json
import ./departures { Departures, Label, Matches }
import ./passengers { Passenger }
import ./plan { Plan }
import ./practice { Kind }
import ./rebooking { Picks }
import ./schedule { Delay, FlightId, Schedule }
import ./sheet { BadInput }
import ./splits { Split }

// Here and below, each flight goes by its `Label`. `passenger` only tells which groups came from
// one split.
pub data SavedGroup {
  passenger: Size,
  tags: List<Text>,
  flights: List<Text>,
  picked_at: List<Moment>? = none,  // none in a plan from before these were saved
  is_deferred: Bool,
  is_waiting: Bool = false,  // to tell when an edit moves the bags into or out of the queue
} where picked_at is none or picked_at?.size == flights.size

// An update is saved with what its row said, to tell when that has changed.
pub data SavedDelay { departs: Text, arrives: Text, minutes: Delay }
pub data SavedSpace { listed: Size, spare: Size }

// The flights that a bag was on, until one was canceled.
pub data SavedLostRoute { canceled: Text, tag: Text, flights: List<Text> }

pub data SavedOwner { booking: Text, name: Text }
pub data SavedSplit { left: List<Text>, right: List<Text> }  // two parts of a `Split`

pub data SavedPlan {
  hub: Text,
  canceled: List<Text>,
  groups: List<SavedGroup>,
  kind: Kind? = none,  // none in a plan from before this was saved, until a real run saves it
  delays: Map<Text, SavedDelay> = Map(),  // by flight
  spaces: Map<Text, SavedSpace> = Map(),
  lost_routes: List<SavedLostRoute> = [],
  departures: Departures = Map(),  // of each flight that's named above, or has a loading list
  split_owners: Map<Size, SavedOwner> = Map(),  // for each `passenger` that has several groups
  scattered_splits: List<SavedSplit> = [],  // between bags that no longer have one owner
}

SavedPlan is json.Json { is_saved = true }

pub fn encode(
  plan: Plan,
  passengers: [Passenger],
  kind: Kind? = none,
  with_lists: Set<Text> = Set(),
) -> Text {
  var delays = Map<Text, SavedDelay>(), spaces = Map<Text, SavedSpace>()
  for flight in plan.schedule.flights {
    listed = flight.listed
    if flight.delay() != Delay {} {
      delays[flight.key] = SavedDelay {
        departs: listed.departs_text,
        arrives: listed.arrives_text,
        minutes: flight.delay(),
      }
    }

    if flight.spare != listed.spare {
      spaces[flight.key] = SavedSpace { listed: listed.spare, spare: flight.spare }
    }
  }

  var saved = SavedPlan {
    hub: plan.schedule.airports[plan.hub].code,
    canceled: plan.canceled.map(id => copy plan.schedule.flights[id].key) + plan.leftovers.canceled,
    groups: plan.groups.map(group => SavedGroup {
      passenger: group.passenger,
      tags: group.tags,
      flights: plan.schedule.keys(group.legs),
      picked_at: group.picked_at,
      is_deferred: group.is_deferred,
      is_waiting: plan.is_waiting(group),
    }),
    kind,
    delays,
    spaces,
    lost_routes: plan.lost_routes.map(((canceled, tag), flights) => {
      SavedLostRoute { canceled, tag, flights }
    }),
    split_owners: split_owners(plan, passengers),
    scattered_splits: plan.leftovers.splits.flat_map(split => {
      split.pairs().map(((left, right)) => SavedSplit { left, right })
    }),
  }

  labels = saved.labels().union(with_lists)
  saved.departures = departures.describe(labels, plan.schedule, plan.leftovers.departures)
  json.encode(saved)
}

fn split_owners(plan: Plan, passengers: [Passenger]) -> Map<Size, SavedOwner> {
  var owners = Map<Size, SavedOwner>(), seen = Set<Size>()
  for group in plan.groups {
    if seen.add(group.passenger) { continue }
    passenger = passengers[group.passenger]
    owners[group.passenger] = SavedOwner { booking: passenger.booking, name: passenger.name }
  }

  owners
}

// Returns how each passenger who had several groups was split, by her position in the saved plan.
pub fn SavedPlan.splits_by_passenger(self) -> Map<Size, Split> {
  var splits = Map<Size, Split>()
  for group in @groups {
    splits.get_or_insert(group.passenger, Split { parts: [] }).parts.push(group.tags)
  }

  splits.retain((_, split) => split.parts.size > 1)
  splits
}

pub fn SavedPlan.splits(self) -> List<Split> {
  @scattered_splits.map(pair => Split { parts: [pair.left, pair.right] })
    + @splits_by_passenger().values()
}

fn SavedPlan.labels(self) -> Set<Label> {
  var labels = Set.of(@canceled + @delays.keys() + @spaces.keys())
  for group in @groups { labels.extend(group.flights) }
  for lost in @lost_routes { labels.extend(lost.flights) }
  labels
}

pub fn SavedPlan.relabel(edit self, matches: Matches) {
  @canceled = @canceled.map(label => matches.new_label(label))
  @delays = Map.of_pairs(@delays.map((label, delay) => (matches.new_label(label), copy delay)))
  @spaces = Map.of_pairs(@spaces.map((label, space) => (matches.new_label(label), space)))
  for edit group in @groups {
    group.flights = group.flights.map(label => matches.new_label(label))
  }

  for edit lost in @lost_routes {
    lost.canceled = matches.new_label(lost.canceled)
    lost.flights = lost.flights.map(label => matches.new_label(label))
  }
}

// Returns none for a plan that can't be read, too. It's for `decode` to say what's wrong with
// that.
pub fn kind_of(source: [u8]) -> Kind? {
  json.decode<SavedPlan>(source).kind catch _ { none }
}

pub fn decode(source: [u8], hub: Str) -> SavedPlan {
  saved = json.decode_saved<SavedPlan>(source) catch e { fail problem("can't be read: {e}") }
  if saved.hub != hub { fail problem("is for the hub {saved.hub}") }
  saved
}

// What was saved of one bag, with its flights found in today's schedule. `group` and `passenger`
// are positions in the saved plan, and mean nothing in today's.
pub data SavedBag {
  group: Size,
  passenger: Size,
  picks: Picks,
  is_deferred: Bool,
  was_waiting: Bool,
}

pub type SavedBags = Map<Text, SavedBag>  // by tag

// `ids` has the schedule's flights by their keys.
pub fn SavedPlan.bags(
  self,
  schedule: Schedule,
  ids: Map<Text, FlightId>,
  now: Moment,
) -> SavedBags {
  var bags = SavedBags()
  for at, group in @groups {
    legs = group.flights.map(label => ids.get(label) else fail missing_flight(label))

    // A pick whose time wasn't saved counts as made at the last moment that it could have been.
    picked_at = group.picked_at else legs.map(leg => min(now, schedule.closes(leg)))
    bag = SavedBag {
      group: at,
      passenger: group.passenger,
      picks: Picks { legs, picked_at },
      is_deferred: group.is_deferred,
      was_waiting: group.is_waiting,
    }

    for tag in group.tags {
      if bags.has(tag) { fail problem("lists {tag} twice") }
      bags[tag] = bag
    }
  }

  bags
}

fn problem(message: Str) -> BadInput { BadInput { message: "plan.json {message}" } }

// There's no telling whether the flight was canceled, or has left and been tidied away.
fn missing_flight(label: Str) -> BadInput {
  problem("has bags on {label}, which isn't in flights.csv. Put it back, and cancel it if need be")
}
