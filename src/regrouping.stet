// Which bags travel together after a start, when bags.csv may have given them other tags or owners.
import ./passengers { Passenger, name_key, owners_by_tag }
import ./plan { Plan, later_of }
import ./rebooking { Picks }
import ./report { Change, Gain, Others }
import ./saved { SavedBags, SavedPlan }
import ./schedule { FlightId }
import ./splits { SplitIndex }

// Where one of the plan's groups has come from.
data Origin {
  picks: Picks = Picks {},       // that its bags are to get back
  saved_passengers: Set<Size?>,  // whose they were, with none for a bag that's new to bags.csv
  is_joined: Bool = false,       // by this start
}

// The bags of a plan that's being restored. `origins` has one for each of the plan's groups.
pub type Regrouping { splits: SplitIndex, split_passengers: Set<Size>, origins: List<Origin> }

// Begins as a new plan does, with all of each passenger's bags in one group.
pub fn Regrouping.new(
  saved: SavedPlan,
  saved_bags: SavedBags,
  passengers: [Passenger],
) -> Regrouping {
  Regrouping {
    splits: SplitIndex.new(saved.splits()),
    split_passengers: split_passengers(saved, saved_bags, passengers),
    origins: List.filled(passengers.size, Origin { saved_passengers: Set() }),
  }
}

// Returns the positions of today's passengers who had several groups in the saved plan, even if
// just one of those has bags left.
fn split_passengers(saved: SavedPlan, saved_bags: SavedBags, passengers: [Passenger]) -> Set<Size> {
  splits = saved.splits_by_passenger()
  if splits.is_empty() { return Set() }

  owners = owners_by_tag(passengers)
  var by_name = Map<(Text, Text), Size>(), found = Set<Size>()
  for at, passenger in passengers { by_name[(passenger.booking, name_key(passenger.name))] = at }
  for saved_at, split in splits {
    if saved.split_owners.get(saved_at) is some(owner)
        and by_name.get((owner.booking, name_key(owner.name))) is some(named) {
      found.add(named)
      continue
    }

    // If her name has gone, she's whoever has her bags with the fewest of anyone else's.
    holders = Set.of(split.parts.flat_map(tags => tags.filter_map(tag => owners.get(tag)))).keys()
    renamed = holders.min_by(holder => passengers[holder].tags.count(tag => {
      saved_bags.get(tag) is some(bag) and bag.passenger != saved_at
    }))

    if renamed is some(at) { found.add(at) }
  }

  found
}

// Splits each passenger's one group into the groups that her bags were saved in, and one more for
// any new bags. But if she has gained bags, they all start again together, unless she was split or
// it's too late. Returns the picks that this undoes.
pub fn Regrouping.split_as_saved(
  edit self,
  edit plan: Plan,
  saved_bags: SavedBags,
  passengers: [Passenger],
  now: Moment,
) -> List<Change> {
  var undone = List<Change>()
  for at, passenger in passengers {
    parts = passenger.tags.group_by(tag => saved_bags.get(tag)?.group).values()
    must_start_again = parts.size > 1
      and not @split_passengers.has(at)
      and not @splits.divides_any(parts)
      and not saved_picks(parts, saved_bags).any(picks => picks.has_left(plan.schedule, now))

    if must_start_again {
      undone.append(@start_again(at, parts, saved_bags))
    } else {
      @split_into(edit plan, at, parts, saved_bags)
    }
  }

  undone
}

// Returns the picks of each part that had any.
fn saved_picks(parts: [List<Text>], saved_bags: SavedBags) -> List<Picks> {
  parts
    .filter_map(tags => saved_bags.get(tags[0]).map(bag => copy bag.picks))
    .filter(picks => not picks.legs.is_empty())
}

// Leaves a passenger's bags in one group, with no picks, and returns the routes that they lose.
fn Regrouping.start_again(
  edit self,
  passenger: Size,
  parts: [List<Text>],
  saved_bags: SavedBags,
) -> List<Change> {
  saved_passengers = Set.of(parts.map(tags => saved_bags.get(tags[0])?.passenger))
  @origins[passenger] = Origin { saved_passengers, is_joined: true }
  routes = Set.of(saved_picks(parts, saved_bags).map(picks => copy picks.legs))
  routes.map(legs => Change.off_to_stay_together(passenger, legs))
}

// The first part stays in the passenger's own position, and the others come last.
fn Regrouping.split_into(
  edit self,
  edit plan: Plan,
  passenger: Size,
  parts: [List<Text>],
  saved_bags: SavedBags,
) {
  for number, tags in parts {
    bag = saved_bags.get(tags[0])
    origin = Origin { picks: bag?.picks else Picks {}, saved_passengers: Set.of([bag?.passenger]) }
    if number == 0 {
      @origins[passenger] = origin
    } else {
      plan.split(passenger, tags) catch e { panic("{e.message}") }
      @origins.push(origin)
    }

    group = if number == 0 { passenger } else { plan.groups.size - 1 }
    plan.set_deferred(group, bag?.is_deferred else false)
  }
}

// Returns the picks that each of the plan's groups is to get back.
pub fn Regrouping.picks(self) -> List<Picks> { @origins.map(origin => copy origin.picks) }

// Joins groups that are to get the same flights back, so that they keep or lose them together.
pub fn Regrouping.join_by_picks(edit self, edit plan: Plan) {
  var routes = Map<Size, List<FlightId>>()
  for at, origin in @origins {
    if not origin.picks.legs.is_empty() { routes[at] = origin.picks.legs }
  }

  @join_alike(edit plan, routes)
}

// Joins groups that are on the same flights in the plan, or on none.
pub fn Regrouping.join_by_flights(edit self, edit plan: Plan) {
  var routes = Map<Size, List<FlightId>>()
  for at, group in plan.groups { routes[at] = group.legs }
  @join_alike(edit plan, routes)
}

// Takes a route for some of the plan's groups, in order. Joins each of those to the first of its
// passenger's that has the same route, and that it wasn't split from. Her groups are in the order
// of bags.csv.
fn Regrouping.join_alike(edit self, edit plan: Plan, routes: Map<Size, List<FlightId>>) {
  var earlier = Map<(Size, List<FlightId>), List<Size>>(), joins = 0
  for position, route in routes {
    at = position - joins  // Each join moves the later groups up by one.
    edit alike = earlier.get_or_insert((plan.groups[at].passenger, route), [])
    first =
      alike.first_where(other => not @splits.divides(plan.groups[other].tags, plan.groups[at].tags))
    if first is some(kept) {
      plan.merge(kept, at)
      gone = @origins.remove(at)
      @origins[kept].join(gone)
      joins += 1
    } else {
      alike.push(at)
    }
  }
}

fn Origin.join(edit self, other: Origin) {
  @is_joined = true
  @saved_passengers.add_all(other.saved_passengers)

  // Groups with different picks join only after those have been dealt with.
  if @picks.legs == other.picks.legs {
    @picks = Picks {
      legs: @picks.legs,
      picked_at: later_of(@picks.picked_at, other.picks.picked_at),
    }
  }
}

// Returns a change for each passenger whose bags weren't all one passenger's in the saved plan.
pub fn Regrouping.gains(self, plan: Plan) -> List<Change> {
  positions = List.filled_by(plan.groups.size, at => Size(at))
  var changes = List<Change>()
  for passenger, groups in positions.group_by(at => plan.groups[at].passenger) {
    if @gain(plan, groups) is some(gain) { changes.push(:gained_bags(passenger, gain)) }
  }

  changes
}

// Takes the positions of all of one passenger's groups.
fn Regrouping.gain(self, plan: Plan, groups: [Size]) -> Gain? {
  joined = groups.filter(at => @origins[at].is_joined)

  // No gained bags are on their own if one saved passenger has bags in every group.
  is_any_apart = not @origins[groups[0]].saved_passengers.any(saved => {
    groups.all(at => @origins[at].saved_passengers.has(saved))
  })

  if joined.is_empty() {
    return if is_any_apart { :apart } else { none }
  }

  if groups.size == 1 and plan.is_waiting(plan.groups[groups[0]]) { return :all_wait_together }

  others = joined.map(at => {
    group = plan.groups[at]
    if plan.is_waiting(group) { Others.waiting } else { Others.booked(group.legs) }
  })

  if is_any_apart { :some_joined(others) } else { :all_joined(others) }
}
