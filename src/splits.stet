// Which passengers and bags were split when a plan was saved, whatever bags.csv says of them now.
import ./passengers { Passenger, name_key }

pub data Owner { booking: Text, name: Text }

// A passenger in a saved plan, with the tags in each of her groups.
pub data Party { owner: Owner?, groups: List<List<Text>> }

// Each bag on one side was split from each on the other.
pub data Divide { left: List<Text>, right: List<Text> }

data Place { party: Size, group: Size }

pub type Splits {
  places: Map<Text, Place> = Map(),  // by tag
  earlier: List<Divide>,
  passengers: Set<Size> = Set(),
  // The splits between bags that no longer have one owner, which the next plan's groups won't show.
  pub readonly scattered: List<Divide> = [],
}

// `earlier` is what the last start found to be scattered.
pub fn Splits.new(parties: [Party], earlier: [Divide], passengers: [Passenger]) -> Splits {
  var by_tag = Map<Text, Size>(), by_name = Map<(Text, Text), Size>()
  for at, passenger in passengers {
    by_name[(passenger.booking, name_key(passenger.name))] = at
    for tag in passenger.tags { by_tag[tag] = at }
  }

  var splits = Splits { earlier }
  for divide in earlier { splits.scatter(divide.left, divide.right, by_tag) }
  for at, party in parties {
    for group, tags in party.groups {
      for tag in tags { splits.places[tag] = Place { party: at, group } }
      for others in party.groups[..group] { splits.scatter(others, tags, by_tag) }
    }
  }

  for at, party in parties {
    if party.groups.size == 1 { continue }
    named = if party.owner is some(owner) {
      by_name.get((owner.booking, name_key(owner.name)))
    } else {
      none
    }

    // If her name has gone, she's whoever has her bags with the fewest of anyone else's.
    holders = Set.of(party.groups.flat_map(tags => tags.filter_map(tag => by_tag.get(tag)))).keys()
    renamed = holders.min_by(holder => passengers[holder].tags.count(tag => {
      splits.places.get(tag) is some(place) and place.party != at
    }))

    if (named else renamed) is some(passenger) { splits.passengers.add(passenger) }
  }

  splits
}

// Two bags that have both left bags.csv are forgotten, since their tags may be used again.
fn Splits.scatter(edit self, left: [Text], right: [Text], by_tag: Map<Text, Size>) {
  for left_owner, left_tags in left.group_by(tag => by_tag.get(tag)) {
    for right_owner, right_tags in right.group_by(tag => by_tag.get(tag)) {
      if left_owner != right_owner {
        @scattered.push(Divide { left: left_tags, right: right_tags })
      }
    }
  }
}

// Returns whether any of these bags was split from any of those.
pub fn Splits.divides(self, these: [Text], those: [Text]) -> Bool {
  for tag in these {
    place = @places.get(tag) else continue
    is_apart = those.any(
      other => @places.get(other) is some(its) and its.party == place.party and its != place
    )
    if is_apart { return true }
  }

  @earlier.any(divide => divide.is_between(these, those) or divide.is_between(those, these))
}

fn Divide.is_between(self, these: [Text], those: [Text]) -> Bool {
  @left.any(tag => these.has(tag)) and @right.any(tag => those.has(tag))
}

// Takes a passenger's position, and her bags by the groups that they were saved in.
pub fn Splits.was_split(self, passenger: Size, parts: [List<Text>]) -> Bool {
  for at, part in parts {
    if parts[..at].any(other => @divides(part, other)) { return true }
  }

  @passengers.has(passenger)
}
