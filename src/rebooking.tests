import ./schedule { Delay, Update }
import ./wording
import ./world { ada, at, bo, flight, new_plan, route, stranded }

// Ada was on LH1 BA1, until one of them was canceled.
fn after_canceling(number: Str, time: Str) -> Plan {
  var plan = new_plan()
  plan.book(ada, route("LH1 BA1"), at("12:00"))
  plan.cancel(flight(number), at(time))
  plan
}

fn bring_back(edit plan: Plan, number: Str, time: Str) -> List<Size> {
  reinstate(edit plan, flight(number), stranded(), at(time))
}

test "bags go back as a new pick, until the first flight that they lost closes" {
  number = each("LH1", "BA1")
  var plan = after_canceling(number, "13:00"), late = after_canceling(number, "13:00")
  expect bring_back(edit plan, number, "17:15") == [ada]
  expect plan.groups[ada].legs == route("LH1 BA1")
  expect plan.groups[ada].picked_at == [at("17:15"), at("17:15")]
  expect bring_back(edit late, number, "17:15:01") == [] and late.groups == new_plan().groups
}

test "bags that are on their way keep the time of their first pick" {
  var plan = after_canceling("BA1", "18:00")
  expect bring_back(edit plan, "BA1", "19:40") == [ada]
  expect plan.groups[ada].picked_at == [at("12:00"), at("19:40")]
}

test "bags stay as they are if their space has gone, and aren't tried again" {
  var plan = after_canceling("BA1", "13:00")
  plan.book(bo, route("LH1 BA2"), at("13:00"))
  plan.set_deferred(ada, true)
  before = copy plan.groups
  expect bring_back(edit plan, "BA1", "13:00") == [] and plan.groups == before

  plan.take_back(bo, at("13:00"))
  plan.cancel(flight("BA1"), at("13:00"))
  expect bring_back(edit plan, "BA1", "13:00") == []
}

test "bags go back only if their other flights aren't canceled by then" {
  (first, second, put_back): (Str, Str, List<Size>) =
    each(("LH1", "BA1", [ada]), ("BA1", "LH1", []))
  var plan = after_canceling("BA1", "13:00")
  plan.cancel(flight("LH1"), at("13:00"))
  expect bring_back(edit plan, first, "13:00") == []
  expect bring_back(edit plan, second, "13:00") == put_back
}

test "when not all fit, the order of bags.csv decides" {
  var plan = new_plan()
  plan.split(ada, [each("A1", "A2")])
  for part in [ada, 4] { plan.book(part, route("LH1 BA1"), at("12:00") + 1m * part) }
  plan.cancel(flight("BA1"), at("13:00"))
  plan.book(bo, route("LH1 BA2"), at("13:00"))
  put_back = bring_back(edit plan, "BA1", "13:00")
  expect put_back.flat_map(part => copy plan.groups[part].tags) == ["A1"]
}

test "bags that a delay has since taken off their first flight go back on that too" {
  plan = after_canceling("BA1", "17:20")
  delay = Update { delay: Delay { departure: 10 } }
  schedule = plan.schedule.updated(Map.of_pairs([(Text("2027-01-07-FRA-LH1"), delay)]))
  var moved = move_to(schedule, plan, stranded(), at("17:20"))
  expect moved.groups[ada].legs == []
  expect bring_back(edit moved, "BA1", "17:20") == [ada]
  expect wording.numbers(schedule, moved.groups[ada].legs) == "LH1 BA1"
}
