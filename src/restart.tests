// An agent works, edits her files and starts again, many times over. What she picked and canceled
// is recorded here, so these checks don't rest on the plan's own account of it.
import ./agent { Agent }
import ./app { App, Choice }
import ./loading
import ./passengers
import ./plan { Group, Plan }
import ./restoring
import ./saved
import ./schedule { FlightId, Schedule }
import ./wording
import ./world

// Each number chooses among what there is.
type Step = pick(u8, Choice) | split(u8) | join(u8) | undo | cancel(u8) | reinstate(u8) | wait(u8)

type Edit =
  | departure(u8, time: u8)
  | handling(u8, time: u8)
  | space(u8, bags: u8)
  | diversion(u8, airport: u8)
  | destination(u8, airport: u8)  // of a passenger
  | late_bag(u8)
  | tag(u8)              // is corrected, or put back as it was
  | row(u8, to: u8)      // moves within bags.csv
  | owner(u8, like: u8)  // a bag turns out to be another bag's passenger's
  | leave_out(u8)        // a flight that has no bags, for one run

type Steps = List<Step> where it.size <= 12
type Edits = List<Edit> where it.size <= 3
type Runs = List<(Steps, Edits)> where it.size <= 6

data BagRow { tag: Text, owner: Text, destination: Text }
data Pick { flight: Text, at: Moment }

// The agent, and this test's own record of her files and her work.
type Shift {
  agent: Agent,
  all_flights: Schedule = world.network(),
  bags: List<BagRow> = first_bags(),
  picks: Map<Text, List<Pick>> = Map(),  // by tag
  canceled: Set<Text> = Set(),           // the flights' keys
  apart: Set<(Text, Text)> = Set(),      // bags that were split when they last had one owner
}

fn first_bags() -> List<BagRow> {
  schedule = world.network()
  world.stranded().flat_map(passenger => passenger.tags.map(tag => BagRow {
    tag,
    owner: passenger.name,
    destination: schedule.airports[passenger.destination].code,
  }))
}

fn bags_csv(bags: [BagRow]) -> Text {
  rows = bags.map(bag => "{bag.tag},PNR,{bag.owner},{bag.destination}\n")
  "tag,booking,passenger,destination\n{rows.join("")}"
}

fn Shift.take_step(edit self, step: Step) {
  match step {
    :pick(row, choice) => @agent.pick(row, choice)
    :split(row) => @agent.split(row)
    :join(row) => @agent.join(row)
    :undo => @agent.undo()
    :cancel(which) => {
      id = @agent.flight(which)
      @agent.cancel(id)
      @canceled.add(@agent.app.plan.schedule.flights[id].key)
    }
    :reinstate(which) => {
      id = @agent.flight(which)
      @agent.reinstate(id)
      _ = @canceled.swap_remove(@agent.app.plan.schedule.flights[id].key)
    }
    :wait(minutes) => @agent.wait(1m * Int(minutes))
  }

  @record()
}

fn Shift.load(self, key: Str) -> Int {
  @picks.count((_, picks) => picks.any(pick => pick.flight == key))
}

// A flight that's new to a bag's route was picked just now.
fn Shift.record(edit self) {
  for group in @agent.app.plan.groups {
    keys = group.legs.map(leg => copy @agent.app.plan.schedule.flights[leg].key)
    for tag in group.tags {
      edit picks = @picks.get_or_insert(tag, [])
      picks.truncate(keys.size)
      for key in keys[picks.size..] { picks.push(Pick { flight: key, at: @agent.now }) }
      expect picks.map(pick => copy pick.flight) == keys
    }
  }

  @picks.retain((tag, _) => @bags.any(bag => bag.tag == tag))
  var apart = Set.of(@apart.keys().filter(((a, b)) => @owner_of(a) != @owner_of(b)))
  for a in @bags {
    for b in @bags {
      if a.owner == b.owner and not @group_of(a.tag).tags.has(b.tag) { apart.add((a.tag, b.tag)) }
    }
  }

  @apart = apart
}

// Writes the files out again with one change, and reads them. A departure keeps its date.
fn edited(schedule: Schedule, change: Edit) -> Schedule {
  var airports = "airport,time_zone,handling_minutes\n"
  for at, airport in schedule.airports {
    var handling = airport.handling / 1m
    if change is :handling(which, time) and which % schedule.airports.size == at {
      handling = 3 * Int(time)
    }

    airports.add("{airport.code},{airport.zone.name() else "UTC"},{handling}\n")
  }

  var flights = "flight,from,to,departs,arrives,spare\n"
  for at, flight in schedule.flights {
    if change is :leave_out(which) and which % schedule.flights.size == at { continue }
    var lands = Int(flight.to)
    if change is :diversion(which, airport) and which % schedule.flights.size == at {
      lands =
        (Int(flight.from) + 1 + airport % (schedule.airports.size - 1)) % schedule.airports.size
    }

    (from, to) = (schedule.airports[flight.from], schedule.airports[lands])
    var departs = flight.departs, spare = flight.spare
    if change is :space(which, bags) and which % schedule.flights.size == at { spare = bags % 4 }
    if change is :departure(which, time) and which % schedule.flights.size == at {
      departs = from.zone.start_of_day(from.zone.to_local(departs).date) + 11h + 3m * Int(time)
    }

    arrives = departs + (flight.arrives - flight.departs)
    times = "{from.zone.format("%F %R", departs)},{to.zone.format("%F %R", arrives)}"
    flights.add("{flight.number},{from.code},{to.code},{times},{spare}\n")
  }

  Schedule.read(airports, flights)
}

fn Shift.edit_bags(edit self, change: Edit) {
  match change {
    :destination(which, airport) => {
      // The hub is the first airport, and is nobody's destination.
      code = @all_flights.airports[1 + airport % (@all_flights.airports.size - 1)].code
      owner = copy @bags[which % @bags.size].owner
      for edit bag in @bags {
        if bag.owner == owner { bag.destination = code }
      }
    }
    :late_bag(like) => {
      bag = BagRow { ..@bags[like % @bags.size], tag: "N{@bags.size}" }
      @bags.insert(like % (@bags.size + 1), bag)
    }
    :tag(which) => {
      edit bag = @bags[which % @bags.size]
      bag.tag = if bag.tag.ends_with("X") { Text(bag.tag.trim_suffix("X")) } else { "{bag.tag}X" }
    }
    :row(which, to) => {
      bag = @bags.remove(which % @bags.size)
      @bags.insert(to % (@bags.size + 1), bag)
    }
    :owner(which, like) => {
      at = which % @bags.size
      @bags[at] = BagRow { ..@bags[like % @bags.size], tag: @bags[at].tag }
    }
    else => {}
  }
}

fn Shift.owner_of(self, tag: Str) -> Text? {
  @bags.first_where(bag => bag.tag == tag).map(bag => copy bag.owner)
}

fn Shift.group_of(self, tag: Str) -> read Group {
  @agent.app.plan.groups.first_where(group => group.tags.has(tag)) else panic("{tag} is lost")
}

// Returns whether all of a bag's picks keep the rules under this schedule.
fn Shift.holds(self, schedule: Schedule, tag: Str) -> Bool {
  var landed: Moment? = none, place = @agent.app.plan.hub
  for pick in @picks[tag] {
    flight = schedule.flights.first_where(each => each.key == pick.flight) else return false
    if flight.from != place { return false }
    ready = max(pick.at, landed else pick.at)
    if ready + schedule.airports[flight.from].handling > flight.departs { return false }
    if @load(flight.key) > flight.spare { return false }
    landed = flight.arrives
    place = flight.to
  }

  true
}

// Returns the schedule for the next run.
fn Shift.edit_files(edit self, changes: [Edit]) -> Schedule {
  for change in changes {
    if change is not :leave_out(_) { @all_flights = edited(@all_flights, change) }
    @edit_bags(change)
  }

  var schedule = copy @all_flights
  for change in changes {
    :leave_out(which) = change else continue
    key = copy schedule.flights[which % schedule.flights.size].key
    if @load(key) == 0 { schedule = edited(schedule, change) }
  }

  schedule
}

fn Shift.restart(edit self, changes: [Edit]) {
  before = copy self
  schedule = @edit_files(changes)
  hub = @agent.app.plan.hub
  stranded = passengers.read(bags_csv(@bags), schedule, hub)
  source = saved.encode(@agent.app.plan, @agent.app.passengers)
  restored = restoring.restore(source, schedule, hub, stranded, @agent.now)
  @agent.app = App.new(restored.plan, stranded, @agent.now)
  @record()

  for id: FlightId, flight in schedule.flights {
    expect @agent.app.plan.canceled.has(id) == @canceled.has(flight.key)
  }

  for bag in before.bags {
    if @owner_of(bag.tag) is not none { @check_bag(before, bag.tag, restored.changes) }
  }

  // A restart never undoes a split.
  for (a, b) in before.apart {
    expect not @agent.app.plan.groups.any(group => group.tags.has(a) and group.tags.has(b))
  }

  @check_together(before)
}

fn Shift.check_bag(self, before: Shift, tag: Str, report: [Text]) {
  earlier = before.agent.app
  schedule = @agent.app.plan.schedule
  expect @holds(schedule, tag)

  // It stays with just the bags that it was with, unless its passenger has gained some.
  (was, group) = (before.group_of(tag), @group_of(tag))
  owner = @agent.app.owner(group)
  has_gained = owner.tags.any(other => before.owner_of(other) != before.owner_of(tag))
  companions = was.tags.filter(other => owner.tags.has(other))
  expect companions.all(other => group.tags.has(other))
  if has_gained {
    expect report.any(line => line.starts_with("{owner.name} has more bags"))
  } else {
    expect group.tags.size == companions.size
  }

  // It doesn't enter or leave the queue unannounced.
  if @agent.app.plan.is_waiting(group) != earlier.plan.is_waiting(was) {
    expect report.any(line => line.starts_with("{owner.name} "))
  }

  // It only comes off flights, the agent is told which, and a whole route that holds is never lost,
  // except to bring together the bags of a passenger who wasn't split.
  if @picks[tag] == before.picks[tag] { return }
  expect @picks[tag].size < before.picks[tag].size
  lost = wording.numbers(earlier.plan.schedule, was.legs[group.legs.size..])
  expect report.any(line => line.starts_with("{owner.name} is off {lost}. "))
  was_split = earlier.plan.groups.count(each => earlier.owner(each).name == owner.name) > 1
  if has_gained and not was_split and group.tags.size == owner.tags.size { return }
  last = before.picks[tag].last()?.flight
  ends_at = schedule.flights.first_where(flight => flight.key == last)?.to
  expect ends_at != group.destination or not before.holds(schedule, tag)
}

// A restart never makes a split. Bags on the same flights are together, unless they were already
// apart.
fn Shift.check_together(self, before: Shift) {
  for at, group in @agent.app.plan.groups {
    for other in @agent.app.plan.groups[..at] {
      if other.passenger != group.passenger or other.legs != group.legs { continue }
      expect group.tags.any(a => other.tags.any(b => { before.apart.has((a, b)) }))
    }
  }
}

fn Shift.check_lists(self) {
  for id: FlightId, flight in @agent.app.plan.schedule.flights {
    rows = loading.list(@agent.app.plan, @agent.app.passengers, id)
      .lines()
      .filter(line => @picks.has(line.cut(' ').0))
    picked = @picks.keys().filter(tag => @picks[tag].any(pick => pick.flight == flight.key))
    expect rows.map(row => Text(row.cut(' ').0)) == picked.sorted()
  }
}

// Whichever flight is canceled next, the notice counts its bags that are then in the queue.
fn Shift.check_cancel_notices(self) {
  for id: FlightId, flight in @agent.app.plan.schedule.flights {
    var app = copy @agent.app
    app.cancel(id, @agent.now)
    queued = app.queue.flat_map(entry => copy app.plan.groups[entry.group].tags)
    returned = queued.count(tag => @picks[tag].any(pick => pick.flight == flight.key))
    expect app.notice.text.contains(". {wording.bags(returned)} returned")
  }
}

test "after any edits, a pick is kept if it still holds, and is reported if not" (runs: Runs) {
  now = world.at("12:00")
  var shift = Shift { agent: Agent { app: App.new(world.new_plan(), world.stranded(), now), now } }

  // Cy and Ada are booked first, so that most edits have a pick to disturb.
  shift.take_step(:pick(0, :earliest))
  shift.take_step(:pick(1, :earliest))

  // Di's bags may be split, so that they have a split to disturb too.
  if each(false, true) { shift.take_step(:split(0)) }

  // Then none of their flights has closed, or the first ones have, or all.
  shift.agent.wait(each(0h, 5h + 30m, 11h))
  for (steps, changes) in runs {
    for step in steps { shift.take_step(step) }
    shift.restart(changes)
    shift.check_lists()
    shift.check_cancel_notices()
  }
}

// Each number chooses among what there is.
data DrawnBag { owner: u8, corrected: u8, row: u8 }
type DrawnBags = List<DrawnBag> where 2 <= it.size <= 6

test "however names are corrected, only a split keeps bags on the same flights apart" (
  drawn: DrawnBags,
  steps: Steps,
  changes: Edits,
) {
  rows = List.filled_by(drawn.size, at => {
    BagRow { tag: "T{at}", owner: "P{drawn[at].owner % 3}", destination: "JFK" }
  })

  (schedule, hub, now) = (world.network(), world.airport("FRA"), world.at("12:00"))
  stranded = passengers.read(bags_csv(rows), schedule, hub)
  app = App.new(Plan.new(schedule, hub, stranded), stranded, now)
  var shift = Shift { agent: Agent { app, now }, bags: rows }
  shift.record()
  for step in steps { shift.take_step(step) }
  for _ in 0..each(0, 2, 6) { shift.take_step(:pick(0, :earliest)) }

  shift.agent.wait(each(0h, 5h + 30m))
  corrections = List.filled_by(drawn.size, at => Edit.owner(u8(at), drawn[at].corrected))
  moves = List.filled_by(drawn.size, at => Edit.row(u8(at), drawn[at].row))
  shift.restart(corrections + moves + changes)
  shift.check_lists()

  // Then they all turn out to be one passenger's.
  shift.restart(List.filled_by(shift.bags.size, at => Edit.owner(u8(at), 0)))
}
