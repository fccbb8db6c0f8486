// What an update would do, for the agent to see before she applies it.
import ./passengers { Passenger }
import ./plan { Plan }
import ./queue
import ./rebooking { keeps_lost_routes, only_comes_off }
import ./schedule { AirportId, FlightId, Update, has_update_alone }

// A group's bags come off these flights, and get only as far as `place`.
pub data Loss { group: Size, flights: List<FlightId>, place: AirportId }

// A group stays booked on the flight, but would be offered this earlier arrival if taken back.
pub data Sooner { group: Size, arrives: Moment }

// A group has the same position in `after` as in the plan, but a flight may have another id. The
// ids here are the plan's, except for `flight_after`.
pub type Preview {
  pub readonly flight: FlightId,
  pub readonly flight_after: FlightId,
  pub readonly update: Update,
  pub readonly made_at: Moment,
  pub readonly after: Frozen<Plan>,
  pub readonly losses: List<Loss>,
  pub readonly changed_at: Moment? = none,  // when the clock last changed those
  pub readonly sooner: List<Sooner>,
}

pub fn Preview.new(
  plan: Plan,
  passengers: [Passenger],
  flight: FlightId,
  update: Update,
  now: Moment,
) -> Preview {
  claim result.flight == flight and result.update == update and result.changed_at is none
  claim is_carried_out(result, plan, result.after)

  updates = Map.of_pairs([(copy plan.schedule.flights[flight].key, update)])
  after = rebooking.move_to(plan.schedule.updated(updates), plan, passengers, now)
  flight_after = after.schedule.ids_for(plan.schedule)[Int(flight)]
  Preview {
    flight,
    flight_after,
    update,
    made_at: now,
    losses: losses(plan, after),
    sooner: sooner(after, flight_after, now),
    after: Frozen.of(after),
  }
}

// The flight has its update and the others are as they were, and bags have come off just as the
// preview says.
pub spec fn is_carried_out(preview: Preview, before: Plan, after: Plan) -> Bool {
  flight = before.schedule.flights.get(Int(preview.flight)) else return false
  has_update_alone(before.schedule, flight.key, preview.update, after.schedule)
    and only_comes_off(before, after)
    and are_losses(preview.losses, before, after)
    and keeps_lost_routes(before, after)
}

// Each group that loses a flight is named, with just the flights that it loses, and no other is.
spec fn are_losses(losses: [Loss], before: Plan, after: Plan) -> Bool {
  (every loss in losses { is_loss(loss, before, after) }) and every at, group in after.groups {
    before.groups.get(at)?.legs.size == group.legs.size or losses.any(loss => loss.group == at)
  }
}

spec fn is_loss(loss: Loss, before: Plan, after: Plan) -> Bool {
  was = before.groups.get(loss.group) else return false
  group = after.groups.get(loss.group) else return false
  group.legs.size < was.legs.size
    and loss.flights == was.legs[group.legs.size..]
    and loss.place == after.reaches(group)
}

// The time only counts by which flights have closed.
pub fn Preview.is_out_of_date(self, plan: Plan, now: Moment) -> Bool {
  for id: FlightId, _ in @after.schedule.flights {
    if @after.schedule.is_open(id, now) != @after.schedule.is_open(id, @made_at) { return true }
  }

  plan.schedule.is_open(@flight, now) != plan.schedule.is_open(@flight, @made_at)
}

pub fn Preview.renewed(self, plan: Plan, passengers: [Passenger], now: Moment) -> Preview {
  claim result.flight == @flight and result.update == @update
  claim is_carried_out(result, plan, result.after)
  claim result.changed_at == if result.losses == @losses { @changed_at } else { now }

  fresh = Preview.new(plan, passengers, @flight, @update, now)
  Preview { ..fresh, changed_at: if fresh.losses == @losses { @changed_at } else { now } }
}

fn losses(before: Plan, after: Plan) -> List<Loss> {
  claim are_losses(result, before, after)

  var found = List<Loss>()
  for at, group in after.groups {
    flights = before.groups[at].legs[group.legs.size..]
    if not flights.is_empty() {
      found.push(Loss { group: at, flights, place: after.reaches(group) })
    }
  }

  found
}

fn sooner(plan: Plan, id: FlightId, now: Moment) -> List<Sooner> {
  var found = List<Sooner>()
  for at, group in plan.groups {
    if not group.legs.has(id) or plan.is_waiting(group) { continue }
    arrives = arrival_if_taken_back(plan, at, now) else continue
    if arrives < plan.schedule.flights[group.legs[group.legs.size - 1]].arrives {
      found.push(Sooner { group: at, arrives })
    }
  }

  found
}

fn arrival_if_taken_back(plan: Plan, at: Size, now: Moment) -> Moment? {
  var trial = copy plan
  trial.take_back(at, now) catch _ { return none }  // All of their flights have closed.
  if not trial.is_waiting(trial.groups[at]) { return none }
  queue.first_offer(trial, trial.groups[at], now)?.arrives
}
