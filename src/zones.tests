// An agent works on daily flights whose rows never change, while she corrects the time zones and
// takes rows out and puts them back. Every time has an offset, so no zone changes when a flight
// leaves, and her plan has to match one that was never saved.
import ./oslo
import ./passengers { Passenger }
import ./plan { Plan }
import ./queue
import ./rebooking
import ./restoring
import ./saved
import ./schedule { Delay, FlightId, Schedule, Update }
import ./world

const zones: [Str] = [
  "Europe/London", "Europe/Berlin", "Pacific/Kiritimati", "Pacific/Pago_Pago", "UTC",
]

const rows: [Str] = [
  "SK9,FRA,TOS,2027-01-07 23:30Z,2027-01-08 09:00Z,1",
  "SK9,FRA,TOS,2027-01-08 23:30Z,2027-01-09 09:00Z,1",
  "SK9,FRA,TOS,2027-01-09 23:30Z,2027-01-10 09:00Z,1",
  "SK1,FRA,OSL,2027-01-08 00:30+01:00,2027-01-08 02:00Z,1",
  "SK1,FRA,OSL,2027-01-09 00:30+01:00,2027-01-09 02:00Z,1",
  "SK3,OSL,TOS,2027-01-08 03:00Z,2027-01-08 05:00Z,1",
  "SK3,OSL,TOS,2027-01-09 03:00Z,2027-01-09 05:00Z,1",
]

// Each number chooses among what there is.
data Files { fra: u8 = 0, osl: u8 = 0, left_out: u8? = none }

type Action = pick | cancel(u8) | reinstate(u8) | delay(u8) | space(u8)
type Actions = List<Action> where it.size <= 6
type Corrections = List<Files> where it.size <= 3
type Rounds = List<(Actions, Corrections, Files)> where it.size <= 4

fn Files.read(self) -> Schedule {
  airports = """
    airport,time_zone,handling_minutes
    FRA,{zones[@fra % zones.size]},45
    OSL,{zones[@osl % zones.size]},30
    TOS,Europe/Oslo,20
    """
  var flights = "flight,from,to,departs,arrives,spare\n"
  for at, row in rows {
    if @left_out.map(which => which % rows.size) != at { flights.add("{row}\n") }
  }

  Schedule.read(airports, flights)
}

fn flight_in_row(plan: Plan, which: u8) -> FlightId {
  flights = plan.schedule.flights
  at = flights.find_where(flight => flight.listed.row == which % rows.size) else panic("no row")
  FlightId.at(plan.schedule.flights, at)
}

fn act(edit plan: Plan, stranded: [Passenger], action: Action) {
  now = world.at("12:00")
  match action {
    :pick => if queue.entries(plan, now).first() is some(entry) and entry.earliest is some(route) {
      plan.book(entry.group, route.legs, now)
    }
    :cancel(which) => plan.cancel(flight_in_row(plan, which), now)
    :reinstate(which) => {
      id = flight_in_row(plan, which)
      _ = rebooking.reinstate(edit plan, id, stranded, now)
    }
    :delay(which) | :space(which) => {
      update = if action is :space(_) {
        Update { spare: 2 }
      } else {
        Update { delay: Delay { departure: 40, arrival: 10 } }
      }

      key = copy plan.schedule.flights[flight_in_row(plan, which)].key
      updated = plan.schedule.updated(Map.of_pairs([(key, update)]))
      plan = rebooking.move_to(updated, plan, stranded, now)
    }
  }
}

fn check_same(plan: Plan, model: Plan) {
  expect plan.groups == model.groups and plan.canceled == model.canceled
  expect plan.schedule.flights.map(flight => (flight.departs, flight.arrives, flight.spare))
    == model.schedule.flights.map(flight => (flight.departs, flight.arrives, flight.spare))
}

fn restart(edit plan: Plan, files: Files) {
  schedule = files.read()
  stranded = passengers.read(oslo.bags_csv, schedule, plan.hub)
  restored =
    restoring.restore(saved.encode(plan, stranded), schedule, plan.hub, stranded, world.at("12:00"))
  expect restored.changes == []
  plan = restored.plan
}

test "whatever the time zones, an unchanged row is the same flight" (rounds: Rounds) {
  schedule = Files {}.read()
  hub = schedule.find_airport("FRA") else panic("no hub")
  stranded = passengers.read(oslo.bags_csv, schedule, hub)
  var model = Plan.new(schedule, hub, stranded)
  act(edit model, stranded, :pick)

  var plan = copy model
  for (actions, corrections, last) in rounds {
    for action in actions {
      act(edit plan, stranded, action)
      act(edit model, stranded, action)
    }

    for files in corrections {
      // A start refuses to lose a row that has bags, and drops the updates of one that has gone.
      is_needed = files.left_out.map(which => flight_in_row(model, which)) is some(id)
        and (model.load(id) > 0 or model.schedule.flights[id].is_updated())
      restart(edit plan, if is_needed { Files { ..files, left_out: none } } else { files })
    }

    restart(edit plan, Files { ..last, left_out: none })
    check_same(plan, model)
  }

  for which in 0..rows.size {
    act(edit plan, stranded, :reinstate(u8(which)))
    act(edit model, stranded, :reinstate(u8(which)))
    check_same(plan, model)
  }
}

fn sk9_schedule(time_zone: Str, departures: [Str]) -> Schedule {
  flights = departures.map(time => "SK9,FRA,TOS,2027-01-{time},2027-01-11 09:00,1\n")
  Schedule.read(
    oslo.airports_csv.replace("Berlin", time_zone),
    "flight,from,to,departs,arrives,spare\n{flights.join("")}",
  )
}

// Starts on each schedule in turn, and returns the departures that are canceled in the last.
fn canceled_after(source: Str, schedules: [Schedule]) -> List<Text> {
  hub = schedules[0].find_airport("FRA") else panic("no hub")
  plan = restoring.restore(source, schedules[0], hub, [], world.at("12:00")).plan
  if schedules.size > 1 {
    return canceled_after(saved.encode(plan, []), schedules[1..])
  }

  plan.canceled.map(id => copy plan.schedule.flights[id].listed.departs_text[8..])
}

// A plan from before departures were saved.
const sk9_canceled = `{"hub":"FRA","canceled":["2027-01-07-FRA-SK9"],"groups":[]}`

test "a row that's edited along with its zone goes by the date that it has in the old zone" {
  (departures, canceled): (List<Str>, List<Text>) = each(
    (["07 00:30", "08 00:30"], ["08 00:30"]),
    (["06 23:40Z", "07 23:40Z"], ["07 23:40Z"]),
    (["07 23:30", "08 23:30"], ["07 23:30"]),
    (["07 10:00Z", "08 10:00Z"], ["07 10:00Z"]),
    (["06 23:30Z", "08 10:00Z"], []),
  )
  wrong = sk9_schedule("London", ["07 23:30Z"])
  right = sk9_schedule("Berlin", departures)
  expect canceled_after(sk9_canceled, [wrong, right]) == canceled
  expect canceled_after(sk9_canceled, [wrong, right, right]) == canceled
  expect canceled_after(sk9_canceled, [wrong, right, sk9_schedule("Berlin", []), right]) == canceled
}

test "an older plan's cancellation of a row that has left outlasts a zone, once it's saved" {
  back = sk9_schedule("Berlin", ["06 23:30Z", "07 23:30Z"])
  expect canceled_after(sk9_canceled, [sk9_schedule("London", []), back]) == ["07 23:30Z"]
}
