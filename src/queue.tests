import ./restoring
import ./saved
import ./schedule { FlightId }
import ./world { ada, at, bo, cy, di, flight, new_plan, route }

fn order(plan: Plan, time: Str) -> List<Size> { entries(plan, at(time)).map(entry => entry.group) }

fn entry_of(plan: Plan, group: Size, time: Str) -> Entry {
  entries(plan, at(time)).first_where(entry => entry.group == group) else panic("it isn't waiting")
}

test "the best chance that closes soonest comes first, and bags with none come last" {
  expect order(new_plan(), "12:00") == [cy, di, ada, bo]
  expect order(new_plan(), "15:16") == [ada, bo, cy, di]
}

test "deferred bags go to the back, and booked ones leave" {
  var plan = new_plan()
  plan.set_deferred(cy, true)
  plan.book(ada, route("LH4"), at("12:00"))
  expect order(plan, "12:00") == [di, bo, cy]
}

test "a pick takes its space from what the others are offered, until it's canceled" {
  var plan = new_plan()
  plan.book(ada, route("LH1 BA1"), at("12:00"))
  expect entry_of(plan, bo, "12:00").earliest?.legs == route("LH4")

  plan.cancel(flight("BA1"), at("12:00"))
  plan.cancel(flight("LH4"), at("12:00"))
  expect entry_of(plan, each(ada, bo), "12:00").earliest?.legs == route("LH1 BA2")
}

test "a split is suggested only if it would get some bags there sooner" {
  entry = entry_of(new_plan(), di, "12:00")
  expect entry.earliest is none and entry.if_split?.bags == 2 and entry.closes() == at("15:15")
  expect entry_of(new_plan(), each(ada, cy), "12:00").if_split is none
}

test "bags in the air are offered only what they can catch after landing" {
  var plan = new_plan()
  plan.book(ada, route("LH1 BA1"), at("12:00"))
  plan.cancel(flight("BA1"), at("18:05"))
  expect entry_of(plan, ada, "18:05").earliest?.legs == route("BA2")
}

test "the queue is good until its first route closes" {
  expect good_until(entries(new_plan(), at("12:00"))) == at("15:15")
  expect good_until([]) is none
}

// The rest tries any sequence of an agent's steps. Each number chooses among what there is.
type Step =
  | pick(u8, is_earliest: Bool)
  | split(u8)
  | join(u8)
  | take_back(u8)
  | cancel(u8)
  | reinstate(u8)
  | wait(u8)

fn take_step(edit plan: Plan, edit now: Moment, step: Step) {
  match step {
    :pick(choice, is_earliest) => {
      queue = entries(plan, now)
      if queue.is_empty() { return }
      entry = queue[choice % queue.size]
      offer = (if is_earliest { entry.earliest } else { entry.fewer_transfers }) else return

      // Whatever is offered can be booked, so a refusal here fails the test.
      plan.book(entry.group, offer.legs, now)
    }
    :split(choice) => {
      group = choice % plan.groups.size
      plan.split(group, copy plan.groups[group].tags[..1]) catch _ {}
    }
    :join(choice) => _ = plan.join(choice % plan.groups.size) catch _ {}
    :take_back(choice) => plan.take_back(choice % plan.groups.size, now) catch _ {}
    :cancel(choice) => plan.cancel(any_flight(plan, choice), now)
    :reinstate(choice) => plan.reinstate(any_flight(plan, choice))
    :wait(minutes) => now += 1m * Int(minutes)
  }
}

fn any_flight(plan: Plan, choice: u8) -> FlightId {
  FlightId.at(plan.schedule.flights, choice % plan.schedule.flights.size)
}

test "every offer can be booked, and the room that's offered is what's left" (steps: List<Step>) {
  var plan = new_plan(), now = at("12:00")
  for step in steps {
    take_step(edit plan, edit now, step)
    room = plan.room()
    for id: FlightId, listed in plan.schedule.flights {
      expect room[Int(id)] == if plan.canceled.has(id) { 0 } else { listed.spare - plan.load(id) }
    }
  }
}

test "whatever the agent has done is restored as it was" (steps: List<Step>) {
  var plan = new_plan(), now = at("12:00")
  for step in steps { take_step(edit plan, edit now, step) }
  restored = restoring.restore(
    saved.encode(plan, world.stranded()),
    plan.schedule,
    plan.hub,
    world.stranded(),
    now,
  )
  expect restored.changes == [] and restored.plan.canceled == plan.canceled
  expect in_order(restored.plan) == in_order(plan)
}

fn in_order(plan: Plan) -> List<Group> {
  plan.groups
    .map(group => Group { ..group, tags: group.tags.sorted() })
    .sorted_by(group => copy group.tags)
}
