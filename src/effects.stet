// What a cancellation, an update or a reinstatement of one flight did to the bags and the loads.
import ./plan { Group, Plan }
import ./schedule { FlightId }

pub data Effects {
  // bags that came off a flight, but for any that this leaves at their destination
  returned: Int = 0,
  put_back: Int = 0,                   // bags that gained one
  other_flights: List<FlightId> = [],  // whose loads changed too, in order of departure
}

// Each group has only lost or gained flights at the end of its route. An update gives the flights
// new ids, but books no bags, so `flight` and the result go by the ids in `before`.
pub fn Effects.new(flight: FlightId, before: [Group], after: Plan) -> Effects {
  var effects = Effects {}, changed = Set<FlightId>()
  for at, group in after.groups {
    had = before[at].legs
    if group.legs.size < had.size {
      changed.extend(had[group.legs.size..])
      if after.is_waiting(group) { effects.returned += group.tags.size }
    } else if group.legs.size > had.size {
      changed.extend(group.legs[had.size..])
      effects.put_back += group.tags.size
    }
  }

  effects.other_flights = changed.keys().filter(id => id != flight).sorted()
  effects
}
