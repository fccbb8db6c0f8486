// An agent works and enters updates, in any order. What she entered is recorded here, and each
// update is compared with a start on a flights.csv that has those times and that space.
import json
import ./agent { Agent, bags_of, numbers }
import ./app { App, Choice }
import ./details
import ./plan { Plan }
import ./prompt { Field }
import ./restoring
import ./saved
import ./schedule { FlightId, Schedule }
import ./wording
import ./world

// Each number chooses among what there is. `reading` is how long the preview stays open.
type Step =
  | pick(u8, Choice)
  | split(u8)
  | join(u8)
  | defer(u8)
  | cancel(u8)
  | reinstate(u8)
  | wait(u8)
  | delay(u8, departure: u8, arrival: u8, reading: u8)
  | space(u8, bags: u8, reading: u8)

type Steps = List<Step> where it.size <= 20

const delays: [Int] = [0, 1, -1, 30, -180, 60, 240, -45, 1000, 2880]

// A flight as she last entered it.
data Entered { departs: Moment, arrives: Moment, spare: Int }

type Shift { agent: Agent, entered: Map<Text, Entered> }  // by flight number

fn Shift.new() -> Shift {
  entered = Map.of(world.network().flights, flight => {
    (
      copy flight.number,
      Entered { departs: flight.departs, arrives: flight.arrives, spare: flight.spare },
    )
  })

  // Flights close on the minute and she acts on the half, so she has read whatever has changed.
  now = world.at("12:00:30")
  Shift { agent: Agent { app: App.new(world.new_plan(), world.stranded(), now), now }, entered }
}

fn Shift.take_step(edit self, step: Step) {
  match step {
    :pick(row, choice) => @agent.pick(row, choice)
    :split(row) => @agent.split(row)
    :join(row) => @agent.join(row)
    :defer(row) => @agent.defer(row)
    :cancel(which) => @agent.cancel(@agent.flight(which))
    :reinstate(which) => @agent.reinstate(@agent.flight(which))
    :wait(minutes) => @agent.wait(1m * Int(minutes))
    :delay(which, departure, arrival, reading) => {
      number = copy @agent.app.plan.schedule.flights[@agent.flight(which)].number
      listed = copy world.network().flights[world.flight(number)]
      (leaves, lands) = (delays[departure % delays.size], delays[arrival % delays.size])
      (departs, arrives) = (listed.departs + 1m * leaves, listed.arrives + 1m * lands)
      wanted = Entered { ..@entered[number], departs, arrives }
      @update(@agent.flight(which), :delay, "{leaves} {lands}", wanted, reading)
    }
    :space(which, bags, reading) => {
      wanted = Entered {
        ..@entered[@agent.app.plan.schedule.flights[@agent.flight(which)].number],
        spare: bags % 6,
      }

      @update(@agent.flight(which), :space, "{wanted.spare}", wanted, reading)
    }
  }
}

fn Shift.update(edit self, id: FlightId, field: Field, text: Str, wanted: Entered, reading: u8) {
  @agent.type_update(id, field, text)
  is_allowed = not @agent.app.plan.canceled.has(id) and wanted.departs < wanted.arrives
  expect (@agent.app.preview() is not none) == is_allowed
  if not is_allowed { return @agent.app.close_dialog() }

  @agent.wait(1m * Int(reading))
  lines = details.of_preview(@agent.app, @agent.app.preview() else panic("it's still open"))
  before = copy @agent.app.plan
  @agent.app.apply_update(@agent.now)
  expect @agent.app.preview() is none

  number = copy before.schedule.flights[id].number
  @entered[number] = wanted
  expect bags_of(@agent.app.plan) == bags_of(@start_on_edited_file(before))
  expect canceled(@agent.app.plan) == canceled(before)
  @check_losses(before, lines, number)
  @check_sooner(lines, number)
}

fn canceled(plan: Plan) -> Set<Text> {
  Set.of(plan.canceled.map(id => copy plan.schedule.flights[id].number))
}

data GroupOnDisk {
  passenger: Size,
  tags: List<Text>,
  flights: List<Text>,
  picked_at: List<Moment>,
  is_deferred: Bool,
}

data PlanOnDisk { hub: Text, canceled: List<Text>, groups: List<GroupOnDisk> }

PlanOnDisk is json.Json

fn Shift.start_on_edited_file(self, plan: Plan) -> Plan {
  listed = world.network()
  var rows = "flight,from,to,departs,arrives,spare\n"
  for flight in listed.flights {
    (from, to) = (listed.airports[flight.from], listed.airports[flight.to])
    Entered { departs, arrives, spare } = @entered[flight.number]
    rows.add("{flight.number},{from.code},{to.code},{departs},{arrives},{spare}\n")
  }

  // A row that moves past midnight has a new key, so the plan is given those, and no updates.
  schedule = Schedule.read(world.airports_csv, rows)
  keys = Map.of(schedule.flights, flight => (copy flight.number, copy flight.key))
  source = json.encode(PlanOnDisk {
    hub: "FRA",
    canceled: plan.canceled.map(id => copy keys[plan.schedule.flights[id].number]),
    groups: plan.groups.map(group => GroupOnDisk {
      passenger: group.passenger,
      tags: group.tags,
      flights: numbers(plan, group).map(number => copy keys[number]),
      picked_at: group.picked_at,
      is_deferred: group.is_deferred,
    }),
  })

  restoring.restore(source, schedule, plan.hub, world.stranded(), @agent.now).plan
}

// The preview's lines and the notice have to match what then came off.
fn Shift.check_losses(self, before: Plan, lines: [Text], number: Str) {
  var expected = List<Text>(), returned = 0, lightened = Set<Text>()
  for at, group in @agent.app.plan.groups {
    (had, has) = (numbers(before, before.groups[at]), numbers(@agent.app.plan, group))
    expect has == had.first_items(has.size)
    if has == had { continue }

    place = @agent.app.plan.schedule.airports[@agent.app.plan.reaches(group)].code
    (come, wait) = if group.tags.size == 1 { ("comes", "waits") } else { ("come", "wait") }
    bags = "{@agent.app.owner(group).name}'s {wording.bags(group.tags.size)}"
    off = had[has.size..].join(" ")
    expected.push("{bags} {come} off {off} and {wait} at {place}. Tags {group.tags.join(" ")}")
    expect @agent.app.queue.any(entry => entry.group == at)
    returned += group.tags.size
    lightened.extend(had[has.size..])
  }

  expect lines.filter(line => line.contains(" off ")) == expected
  expect @agent.app.notice.text.starts_with("Updated {number}. {wording.bags(returned)} returned")
  for other, _ in @entered {
    expect other == number or @agent.app.notice.text.contains(other) == lightened.has(other)
  }
}

// Takes each of the flight's groups back, on a copy, and looks at what the queue then offers.
fn Shift.check_sooner(self, lines: [Text], number: Str) {
  var expected = List<Text>()
  for at, group in @agent.app.plan.groups {
    route = numbers(@agent.app.plan, group)
    if not route.has(number) or @agent.app.plan.is_waiting(group) { continue }
    var tried = copy @agent.app
    tried.take_back([at], @agent.now)
    offer = tried.queue.first_where(entry => entry.group == at)?.earliest else continue
    if offer.arrives >= @entered[route[route.size - 1]].arrives { continue }
    arrives = wording.full_time(@agent.app.plan.schedule, group.destination, offer.arrives)
    expected.push(
      "{@agent.app.owner(group).name} stays booked, but could arrive {arrives} if taken back. Tags {group.tags.join(" ")}"
    )
  }

  expect lines.filter(line => line.contains("could arrive")) == expected
}

fn Shift.check_rules(self) {
  plan = @agent.app.plan
  for flight in plan.schedule.flights {
    expect Entered { departs: flight.departs, arrives: flight.arrives, spare: flight.spare }
      == @entered[flight.number]
    on_board = plan.groups.filter(group => numbers(plan, group).has(flight.number))
    expect on_board.sum(group => group.tags.size) <= flight.spare
  }

  for group in plan.groups {
    for at in 1..group.legs.size {
      (inbound, outbound) =
        (plan.schedule.flights[group.legs[at - 1]], plan.schedule.flights[group.legs[at]])
      expect inbound.arrives + plan.schedule.airports[inbound.to].handling <= outbound.departs
    }
  }
}

fn Shift.check_restart(self, time: Moment) {
  source = saved.encode(@agent.app.plan, @agent.app.passengers)
  restored = restoring.restore(source, world.network(), @agent.app.plan.hub, world.stranded(), time)
  expect restored.changes == [] and bags_of(restored.plan) == bags_of(@agent.app.plan)
  expect restored.plan.schedule.flights == @agent.app.plan.schedule.flights
  expect restored.plan.canceled == @agent.app.plan.canceled
}

test "an update does what its preview said and a start would, and a restart keeps it" (
  steps: Steps,
) {
  var shift = Shift.new()

  // Cy, Ada and Bo are booked first, so that most updates have a pick to disturb.
  for row in [u8(0), 1, 1] { shift.take_step(:pick(row, :earliest)) }

  // Then none of their flights has closed, or the first ones have, or most.
  shift.agent.wait(each(0h, 5h + 30m, 11h))
  for step in steps {
    shift.take_step(step)
    shift.check_rules()
    for later in [0h, 3h, 100h] { shift.check_restart(shift.agent.now + later) }
  }
}
