import ./world { ada, at, bo, cy, di, flight, new_plan, route }

test "a connection may take exactly the handling time, but not a minute less" {
  var plan = new_plan()
  expect plan.book(ada, route("LH1 BA0"), at("12:00")) fails :no_connection
  plan.book(ada, route("LH1 BA1"), at("12:00"))
  expect not plan.is_waiting(plan.groups[ada]) and plan.load(flight("BA1")) == 2
}

test "a connection across midnight needs the handling time too" {
  var plan = new_plan()
  expect plan.book(cy, route("QR1 QR0"), at("12:00")) fails :no_connection
  plan.book(cy, route("QR1 QR2"), at("12:00"))
}

test "a route closes one handling time before it leaves the hub" {
  var plan = new_plan()
  expect plan.book(ada, route("LH1 BA1"), at("17:15:01")) fails :too_late
  plan.book(ada, route("LH1 BA1"), at("17:15"))
}

test "a route has to lead from the hub to the destination" {
  var plan = new_plan()
  expect plan.book(ada, route(each("", "LH1")), at("12:00")) fails :wrong_end
  expect plan.book(ada, route(each("BA1", "QR1 BA2")), at("12:00")) fails :no_connection
}

test "bags are booked once, and only where all of them fit" {
  var plan = new_plan()
  expect plan.book(di, route("QR1 QR2"), at("12:00")) fails :no_room
  plan.book(ada, route("LH1 BA1"), at("12:00"))
  expect plan.book(ada, route("LH4"), at("12:00")) fails :already_booked
  expect plan.book(bo, route("LH1 BA2"), at("12:00")) fails :no_room
  expect plan.load(flight("LH1")) == 2 and plan.load(flight("BA2")) == 0
}

// Ada goes by London, and Bo goes direct.
fn with_two_booked() -> Plan {
  var plan = new_plan()
  plan.book(ada, route("LH1 BA1"), at("12:00"))
  plan.book(bo, route("LH4"), at("12:00"))
  plan
}

test "a canceled flight returns its bags, and frees their space on other flights" {
  var plan = with_two_booked()
  plan.cancel(flight(each("LH1", "BA1")), at("13:00"))
  expect plan.groups[ada].legs == [] and plan.is_waiting(plan.groups[ada])
  expect plan.groups[bo].legs == route("LH4")
  expect plan.book(ada, route("LH1 BA1"), at("13:00")) fails :canceled
}

test "bags that are on their way wait where they land, and go on from there" {
  var plan = with_two_booked()
  plan.cancel(flight("BA1"), at(each("17:16", "18:30")))
  expect plan.groups[ada].legs == route("LH1") and plan.is_waiting(plan.groups[ada])
  expect plan.book(ada, route(each("LH4", "BA0")), at("18:30")) fails :no_connection
  plan.book(ada, route("BA2"), at("18:30"))
}

test "bags never left the hub if their first flight is canceled late" {
  var plan = with_two_booked()
  plan.cancel(flight("LH1"), at("23:00"))
  expect plan.groups[ada].legs == []
}

test "a flight that's reinstated can be picked again" {
  var plan = with_two_booked()
  plan.cancel(flight("LH1"), at("13:00"))
  plan.reinstate(flight("LH1"))
  plan.book(ada, route("LH1 BA1"), at("13:00"))
}

test "bags can be taken back from a flight until it closes" {
  var plan = with_two_booked()
  expect plan.take_back(ada, at("19:41")) fails :loaded
  plan.take_back(ada, at("19:40"))
  plan.take_back(bo, at("19:40"))
  expect plan.groups[ada].legs == route("LH1") and plan.groups[bo].legs == []
}

test "bags that don't fit together can go once they're split" {
  var plan = new_plan()
  plan.split(di, ["D1", "D3"])
  expect plan.groups[di].tags == ["D2"] and plan.groups[4].tags == ["D1", "D3"]
  plan.book(4, route("QR1 QR2"), at("12:00"))
  expect plan.is_waiting(plan.groups[di]) and plan.load(flight("QR1")) == 2
}

test "a split needs waiting bags on both sides" {
  var plan = with_two_booked()
  expect plan.split(di, []) fails :one_part
  expect plan.split(di, ["D1", "D2", "D3"]) fails :one_part
  expect plan.split(di, ["A1"]) fails :one_part
  expect plan.split(ada, ["A1"]) fails :already_booked
}

test "split bags can be joined while they wait in the same place" {
  var plan = new_plan()
  plan.split(ada, ["A2"])
  plan.book(4, route("LH4"), at("12:00"))
  expect plan.join(ada) fails :nothing_to_join
  plan.take_back(4, at("12:00"))
  expect plan.join(each(ada, 4)) == ada
  expect plan.groups == new_plan().groups
}

test "joined bags count as picked when the later of them were" {
  var plan = new_plan()
  plan.split(ada, ["A2"])
  (early, late) = each((ada, 4), (4, ada))
  plan.book(early, route("LH1 BA1"), at("12:00"))
  plan.book(late, route("LH1 BA1"), at("17:00"))
  plan.cancel(flight("BA1"), at("17:30"))
  expect plan.join(ada) == ada and plan.groups[ada].picked_at == [at("17:00")]
}

test "booking ends a deferral" {
  var plan = new_plan()
  plan.set_deferred(ada, true)
  plan.book(ada, route("LH4"), at("12:00"))
  expect not plan.groups[ada].is_deferred
}

fn remembered_tags(plan: Plan) -> List<Text> { plan.lost_routes.map(((_, tag), _) => copy tag) }

test "a cancellation remembers its bags' whole routes, until the flight is reinstated" {
  var plan = with_two_booked()
  plan.cancel(flight("BA1"), at(each("13:00", "18:30")))
  had: List<Text> = ["2027-01-07-FRA-LH1", "2027-01-07-LHR-BA1"]
  expect remembered_tags(plan) == ["A1", "A2"] and plan.lost_routes.values() == [had, had]

  plan.cancel(flight("LH4"), at("18:30"))
  plan.reinstate(flight("BA1"))
  expect remembered_tags(plan) == ["B1", "B2"]
}

test "a pick, a split or a join forgets just those bags' routes, unless it's refused" {
  var plan = new_plan()
  plan.split(bo, ["B2"])
  for group in [ada, bo, 4] { plan.book(group, route("LH4"), at("12:00")) }
  plan.cancel(flight("LH4"), at("12:00"))
  expect plan.book(ada, route("LH4"), at("12:00")) fails :canceled
  expect plan.split(ada, []) fails :one_part
  expect plan.join(ada) fails :nothing_to_join
  expect remembered_tags(plan) == ["A1", "A2", "B1", "B2"]

  if each(true, false) {
    plan.book(ada, route("LH1 BA1"), at("12:00"))
  } else {
    plan.split(ada, ["A2"])
  }

  expect remembered_tags(plan) == ["B1", "B2"]
  _ = plan.join(each(bo, 4))
  expect remembered_tags(plan) == []
}
