import ./world { ada, at, bo, cy, di, route }

fn at_noon() -> App { App.new(world.new_plan(), world.stranded(), at("12:00")) }

test "a pick moves on to the next bags" {
  var app = at_noon()
  app.pick(:earliest, at("12:00"))
  expect app.notice.text == "Booked 1 bag for Cy on QR1 QR2."
  expect app.selected_entry()?.group == di
}

test "a route that isn't there can't be picked" {
  var app = at_noon()
  app.selected = 1
  app.pick(each(Choice.all), at("12:00"))
  expect app.notice.is_warning and app.plan.groups == world.new_plan().groups
}

test "a route that closes as it's picked is refused, and no other is booked" {
  var app = at_noon()
  app.select_group(ada)
  app.pick(:earliest, at("17:15:01"))
  expect app.notice.text == "That route has closed." and app.plan.groups[ada].legs == []
}

test "offers follow the clock, even backward, and the selection stays with its bags" {
  var app = at_noon()
  app.select_group(bo)
  app.tick(at("17:15:01"))
  expect app.selected_entry()?.group == bo and app.selected == 1
  expect app.selected_entry()?.earliest?.legs == route("LH4")

  app.tick(at("17:15"))
  expect app.selected_entry()?.earliest?.legs == route("LH1 BA1")
}

test "deferred bags can be recalled" {
  var app = at_noon()
  app.defer(at("12:00"))
  expect app.selected_entry()?.group == di and app.queue[3].group == cy
  app.selected = 3
  app.defer(at("12:00"))
  expect app.selected == 0 and app.queue[0].group == cy
}
