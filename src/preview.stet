// What an update would do, for the agent to see before she applies it.
import ./passengers { Passenger }
import ./plan { Plan }
import ./queue
import ./rebooking
import ./schedule { AirportId, FlightId, Update }

// A group's bags come off these flights, and get only as far as `place`.
pub data Loss { group: Size, flights: List<FlightId>, place: AirportId }

// A group stays booked on the flight, but would be offered this earlier arrival if taken back.
pub data Sooner { group: Size, arrives: Moment }

// A group has the same position in `after` as in the plan, but a flight may have another id. The
// ids here are the plan's, except for `flight_after`.
pub type Preview {
  pub readonly flight: FlightId,
  pub readonly flight_after: FlightId,
  pub readonly update: Update,
  pub readonly made_at: Moment,
  pub readonly after: Frozen<Plan>,
  pub readonly losses: List<Loss>,
  pub readonly changed_at: Moment? = none,  // when the clock last changed those
  pub readonly sooner: List<Sooner>,
}

pub fn Preview.new(
  plan: Plan,
  passengers: [Passenger],
  flight: FlightId,
  update: Update,
  now: Moment,
) -> Preview {
  updates = Map.of_pairs([(copy plan.schedule.flights[flight].key, update)])
  after = rebooking.move_to(plan.schedule.updated(updates), plan, passengers, now)
  flight_after = after.schedule.ids_for(plan.schedule)[Int(flight)]
  Preview {
    flight,
    flight_after,
    update,
    made_at: now,
    losses: losses(plan, after),
    sooner: sooner(after, flight_after, now),
    after: Frozen.of(after),
  }
}

// The time only counts by which flights have closed.
pub fn Preview.is_out_of_date(self, plan: Plan, now: Moment) -> Bool {
  for id: FlightId, _ in @after.schedule.flights {
    if @after.schedule.is_open(id, now) != @after.schedule.is_open(id, @made_at) { return true }
  }

  plan.schedule.is_open(@flight, now) != plan.schedule.is_open(@flight, @made_at)
}

pub fn Preview.renewed(self, plan: Plan, passengers: [Passenger], now: Moment) -> Preview {
  fresh = Preview.new(plan, passengers, @flight, @update, now)
  Preview { ..fresh, changed_at: if fresh.losses == @losses { @changed_at } else { now } }
}

fn losses(before: Plan, after: Plan) -> List<Loss> {
  var found = List<Loss>()
  for at, group in after.groups {
    flights = before.groups[at].legs[group.legs.size..]
    if not flights.is_empty() {
      found.push(Loss { group: at, flights, place: after.reaches(group) })
    }
  }

  found
}

fn sooner(plan: Plan, id: FlightId, now: Moment) -> List<Sooner> {
  var found = List<Sooner>()
  for at, group in plan.groups {
    if not group.legs.has(id) or plan.is_waiting(group) { continue }
    arrives = arrival_if_taken_back(plan, at, now) else continue
    if arrives < plan.schedule.flights[group.legs[group.legs.size - 1]].arrives {
      found.push(Sooner { group: at, arrives })
    }
  }

  found
}

fn arrival_if_taken_back(plan: Plan, at: Size, now: Moment) -> Moment? {
  var trial = copy plan
  trial.take_back(at, now) catch _ { return none }  // All of their flights have closed.
  if not trial.is_waiting(trial.groups[at]) { return none }
  queue.first_offer(trial, trial.groups[at], now)?.arrives
}

// Counts the bags that come off, but for any that this leaves at their destination.
pub fn Preview.returned(self) -> Int {
  @losses.sum(loss => {
    group = @after.groups[loss.group]
    if @after.is_waiting(group) { group.tags.size } else { 0 }
  })
}

// Returns the other flights that lose bags, in order of departure.
pub fn Preview.lightened(self) -> List<FlightId> {
  Set.of(@losses.flat_map(loss => copy loss.flights)).keys().filter(id => id != @flight).sorted()
}
