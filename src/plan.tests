import ./world { ada, at, bo, cy, di, flight, new_plan, route }

test "a connection may take exactly the handling time, but not a minute less" {
  var plan = new_plan()
  expect plan.book(ada, route("LH1 BA0"), at("12:00")) fails :no_connection
  plan.book(ada, route("LH1 BA1"), at("12:00"))
  expect not plan.is_waiting(plan.groups[ada]) and plan.load(flight("BA1")) == 2
}

test "the same holds across midnight" {
  var plan = new_plan()
  expect plan.book(cy, route("QR1 QR0"), at("12:00")) fails :no_connection
  plan.book(cy, route("QR1 QR2"), at("12:00"))
}

test "a route closes one handling time before it leaves the hub" {
  var plan = new_plan()
  expect plan.book(ada, route("LH1 BA1"), at("17:15:01")) fails :too_late
  plan.book(ada, route("LH1 BA1"), at("17:15"))
}

test "a route has to lead from the hub to the destination" {
  var plan = new_plan()
  expect plan.book(ada, route(each("", "LH1")), at("12:00")) fails :wrong_end
  expect plan.book(ada, route(each("BA1", "QR1 BA2")), at("12:00")) fails :no_connection
}

test "bags are booked once, and only where all of them fit" {
  var plan = new_plan()
  expect plan.book(di, route("QR1 QR2"), at("12:00")) fails :no_room
  plan.book(ada, route("LH1 BA1"), at("12:00"))
  expect plan.book(ada, route("LH4"), at("12:00")) fails :already_booked
  expect plan.book(bo, route("LH1 BA2"), at("12:00")) fails :no_room
  expect plan.load(flight("LH1")) == 2 and plan.load(flight("BA2")) == 0
}
