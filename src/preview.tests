import ./schedule { Delay }
import ./wording
import ./world { ada, airport, at, bo, cy, di, flight, new_plan, route, stranded }

fn preview_of(plan: Plan, number: Str, update: Update, time: Str) -> Preview {
  Preview.new(plan, stranded(), flight(number), update, at(time))
}

fn by_london() -> Plan {
  var plan = new_plan()
  plan.book(ada, route("LH1 BA1"), at("12:00"))
  plan
}

const lands_late = Update { delay: Delay { arrival: 1 } }

test "a missed connection takes bags off every flight that's still open" {
  expect preview_of(by_london(), "LH1", lands_late, "17:15").losses
    == [Loss { group: ada, flights: route("LH1 BA1"), place: airport("FRA") }]
  expect preview_of(by_london(), "LH1", lands_late, "17:16").losses
    == [Loss { group: ada, flights: route("BA1"), place: airport("LHR") }]
}

test "bags that wait where a flight lands come off it if it reopens" {
  var plan = by_london()
  plan.cancel(flight("BA1"), at("17:30"))
  expect preview_of(plan, "LH1", Update { delay: Delay { departure: 14 } }, "17:30").losses == []
  expect preview_of(plan, "LH1", Update { delay: Delay { departure: 15 } }, "17:30").losses
    == [Loss { group: ada, flights: route("LH1"), place: airport("FRA") }]
}

test "picks, splits, deferrals and cancellations follow their flights into the new order" {
  var plan = by_london()
  plan.split(di, ["D2"])
  plan.set_deferred(cy, true)
  plan.cancel(flight("BA0"), at("12:00"))
  after =
    preview_of(plan, "QR1", Update { delay: Delay { departure: 600, arrival: 600 } }, "12:00").after
  expect after.groups[ada].legs != plan.groups[ada].legs
  expect wording.numbers(after.schedule, after.groups[ada].legs) == "LH1 BA1"
  expect wording.numbers(after.schedule, after.canceled.keys()) == "BA0"
  expect after.groups[bo..] == plan.groups[bo..]
}

test "in a tie for space, joined bags go by the first of them in bags.csv" {
  bags_csv = "tag,booking,passenger,destination\nA1,A,Ada,JFK\nB1,B,Bo,JFK\nA2,A,Ada,JFK"
  mixed = passengers.read(bags_csv, world.network(), airport("FRA"))
  var plan = Plan.new(world.network(), airport("FRA"), mixed)
  plan.split(ada, ["A1"])
  expect plan.join(ada) == ada and plan.groups[ada].tags == ["A2", "A1"]
  for group in [ada, bo] { plan.book(group, route("LH4"), at("12:00")) }
  expect Preview.new(plan, mixed, flight("LH4"), Update { spare: 2 }, at("12:00")).losses
    == [Loss { group: bo, flights: route("LH4"), place: airport("FRA") }]
}

test "an earlier arrival counts the space that the bags would free, and needs room for them all" {
  var plan = new_plan()
  plan.book(ada, route("LH1 BA2"), at("12:00"))
  expect preview_of(plan, "LH1", Update { spare: 2 }, each("12:00", "18:00")).sooner
    == [Sooner { group: ada, arrives: world.network().flights[flight("BA1")].arrives }]

  plan.cancel(flight("LH4"), at("12:00"))
  tight = preview_of(plan, "BA1", Update { spare: 1 }, "12:00")
  expect tight.sooner == []
    and preview_of(tight.after, "LH1", Update { spare: 2 }, "12:00").sooner == []
}
