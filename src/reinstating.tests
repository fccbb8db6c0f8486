// An agent cancels flights, works on and reinstates them. The routes that her bags lost are
// recorded here, and each `r` is compared with a slow model, and with an `r` after a restart.
import ./agent { Agent, Bag, bags_of }
import ./app { App, Choice }
import ./prompt { Field }
import ./restoring
import ./saved
import ./schedule { Flight, FlightId }
import ./wording
import ./world

// Each number chooses among what there is.
type Step =
  | pick(u8, Choice)
  | split(u8)
  | join(u8)
  | defer(u8)
  | undo
  | take_back(u8)
  | cancel(u8)
  | reinstate(u8)
  | delay(u8, minutes: u8)
  | space(u8, bags: u8)
  | wait(u8)
  | restart

type Steps = List<Step> where it.size <= 20

// `lost` has the routes by the canceled flight, and then by the tag.
type Shift { agent: Agent, lost: Map<Text, Map<Text, List<Text>>> = Map() }

fn Shift.numbered(self, number: Str) -> read Flight {
  @agent.app.plan.schedule.flights.first_where(flight => flight.number == number)
    else panic("no {number}")
}

fn Shift.restarted(self) -> App {
  source = saved.encode(@agent.app.plan, @agent.app.passengers)
  restored =
    restoring.restore(source, world.network(), @agent.app.plan.hub, world.stranded(), @agent.now)
  expect restored.changes == []
  App.new(restored.plan, world.stranded(), @agent.now)
}

fn Shift.update(edit self, which: u8, field: Field, amount: Int) {
  @agent.type_update(@agent.flight(which), field, "{amount}")
  @agent.app.apply_update(@agent.now)
}

fn Shift.cancel(edit self, id: FlightId) {
  if @agent.app.plan.canceled.has(id) { return }
  number = copy @agent.app.plan.schedule.flights[id].number
  @lost[number] = Map()
  for tag, bag in bags_of(@agent.app.plan) {
    if bag.route.has(number) { @lost[number][tag] = bag.route }
  }

  @agent.cancel(id)
}

fn Shift.take_step(edit self, step: Step) {
  before = bags_of(@agent.app.plan)
  match step {
    :pick(row, choice) => @agent.pick(row, choice)
    :split(row) => @agent.split(row)
    :join(row) => @agent.join(row)
    :defer(row) => @agent.defer(row)
    :undo => @agent.undo()
    :take_back(which) => @agent.app.take_back([which % @agent.app.plan.groups.size], @agent.now)
    :cancel(which) => @cancel(@agent.flight(which))
    :reinstate(which) => {
      canceled = @agent.app.plan.canceled.keys()
      if not canceled.is_empty() { @agent.reinstate(canceled[which % canceled.size]) }
    }
    :delay(which, minutes) => @update(which, :delay, 30 * Int(minutes % 4))
    :space(which, bags) => @update(which, :space, bags % 4)
    :wait(minutes) => @agent.wait_then_read(1m * Int(minutes))
    :restart => @agent.app = @restarted()
  }

  if step is not (:pick(_, _) | :split(_) | :join(_)) { return }
  after = bags_of(@agent.app.plan)
  for _, edit routes in @lost { routes.retain((tag, _) => after[tag] == before[tag]) }
}

// Returns whether a bag and its companions could be picked now for the rest of this route.
fn Shift.can_take(self, bags: Map<Text, Bag>, tag: Str, route: [Text]) -> Bool {
  plan = @agent.app.plan
  owner = world.stranded().first_where(passenger => passenger.tags.has(tag))
  if @numbered(route[route.size - 1]).to != owner?.destination { return false }
  for at in bags[tag].route.size..route.size {
    flight = @numbered(route[at])
    ready = if at == 0 { @agent.now } else { max(@agent.now, @numbered(route[at - 1]).arrives) }
    load = bags.count((_, bag) => bag.route.has(flight.number))
    if ready + plan.schedule.airports[flight.from].handling > flight.departs { return false }
    if load + bags[tag].companions.size > flight.spare { return false }
  }

  true
}

// Returns where the bags should be once this flight is reinstated.
fn Shift.expected_bags(self, number: Str) -> Map<Text, Bag> {
  var bags = bags_of(@agent.app.plan)
  canceled = @agent.app.plan.canceled.map(id => copy @agent.app.plan.schedule.flights[id].number)

  // bags.csv has its tags in alphabetical order.
  for tag in @lost[number].keys().sorted_by(tag => (bags[tag].route.is_empty(), copy tag)) {
    route = @lost[number][tag]
    if route.any(leg => leg != number and canceled.has(leg)) { continue }
    if not @can_take(bags, tag, route) { continue }
    was = copy bags[tag]
    picked_at = was.picked_at + List.filled(route.size - was.route.size, @agent.now)
    for other in was.companions {
      bags[other] = Bag { ..was, route, picked_at, is_deferred: false }
    }
  }

  bags
}

fn Shift.expected_notice(self, number: Str, after: Map<Text, Bag>) -> Text {
  before = bags_of(@agent.app.plan)
  moved = after.keys().filter(tag => after[tag] != before[tag])
  if moved.is_empty() { return "Reinstated {number}, with no bags on it." }

  others = @agent.app.plan.schedule.flights.map(flight => copy flight.number).filter(other => {
    other != number
      and moved.any(tag => after[tag].route.has(other) != before[tag].route.has(other))
  })

  text = "Reinstated {number}. {wording.bags(moved.size)} put back."
  if others.is_empty() { text } else { "{text} That also changes the load on {others.join(" ")}." }
}

// Tries `r` on each canceled flight, on a copy.
fn Shift.check(self) {
  for id in @agent.app.plan.canceled {
    number = @agent.app.plan.schedule.flights[id].number
    expected = @expected_bags(number)
    for app in [@agent.app, @restarted()] {
      var tried = copy app
      tried.reinstate(id, @agent.now)
      expect bags_of(tried.plan) == expected
      expect tried.notice.text == @expected_notice(number, expected)
    }
  }
}

test "r puts back just the bags that it should, with or without a restart" (steps: Steps) {
  // Three bags fill LH1, and two of Di's fill QR1, one by one.
  now = world.at("12:00")
  var plan = world.new_plan()
  for (passenger, tag) in [(world.bo, "B1"), (world.di, "D1"), (world.di, "D2")] {
    plan.split(passenger, [tag])
  }

  picks: [(Size, Str)] = [
    (world.ada, "LH1 BA1"),
    (world.bo, "LH1 BA1"),
    (5, "QR1 QR2"),
    (6, "QR1 QR2"),
  ]
  for (group, route) in picks { plan.book(group, world.route(route), now) }

  // One of their flights is canceled, either before the first ones have closed or after.
  later = now + each(1h, 5h + 30m)
  var shift = Shift { agent: Agent { app: App.new(plan, world.stranded(), later), now: later } }
  shift.cancel(world.flight(each("LH1", "BA1", "QR2")))
  for step in steps {
    shift.take_step(step)
    shift.check()
  }
}
