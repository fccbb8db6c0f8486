import ./agent { Agent }
import ./schedule { Schedule }
import ./world { ada, at, bo, cy, di, route }

fn at_noon() -> App { App.new(world.new_plan(), world.stranded(), at("12:00")) }

test "a pick moves on to the next bags" {
  var app = at_noon()
  app.pick(:earliest, at("12:00"))
  expect app.notice.text == "Booked 1 bag for Cy on QR1 QR2."
  expect app.selected_entry()?.group == di
}

test "a route that isn't there can't be picked" {
  var app = at_noon()
  app.selected = 1
  app.pick(each(Choice.all), at("12:00"))
  expect app.notice.is_warning and app.plan.groups == world.new_plan().groups
}

test "a route that closes as it's picked is refused, and no other is booked" {
  var app = at_noon()
  app.select_group(ada)
  app.pick(:earliest, at("17:15:01"))
  expect app.notice.text == "That route has closed." and app.plan.groups[ada].legs == []
}

test "offers follow the clock, even backward, and the selection stays with its bags" {
  var app = at_noon()
  app.select_group(bo)
  app.tick(at("17:15:01"))
  expect app.selected_entry()?.group == bo and app.selected == 1
  expect app.selected_entry()?.earliest?.legs == route("LH4")

  app.tick(at("17:15"))
  expect app.selected_entry()?.earliest?.legs == route("LH1 BA1")
}

test "deferred bags can be recalled" {
  var app = at_noon()
  app.defer(at("12:00"))
  expect app.selected_entry()?.group == di and app.queue[3].group == cy
  app.selected = 3
  app.defer(at("12:00"))
  expect app.selected == 0 and app.queue[0].group == cy
}

// Each number chooses among what there is. A wait needn't end in a tick, since a key can come
// first.
type Step =
  | wait(u8)
  | tick
  | pick(u8, Choice)
  | defer(u8)
  | split(u8)
  | join(u8)
  | undo
  | cancel(u8)
  | reinstate(u8)

type Steps = List<Step> where it.size <= 25

fn take_step(edit agent: Agent, step: Step) {
  match step {
    :wait(time) => agent.now += 500ms * (1 + Int(time) % 6)
    :tick => agent.app.tick(agent.now)
    :pick(row, choice) => agent.pick(row, choice)
    :defer(row) => agent.defer(row)
    :split(row) => agent.split(row)
    :join(row) => agent.join(row)
    :undo => agent.undo()
    :cancel(which) => agent.cancel(agent.flight(which))
    :reinstate(which) => agent.reinstate(agent.flight(which))
  }
}

fn offers_by_tag(plan: Plan, entries: [Entry]) -> Map<(Text, Choice), List<FlightId>> {
  var offers = Map<(Text, Choice), List<FlightId>>()
  for entry in entries {
    for tag in plan.groups[entry.group].tags {
      if entry.earliest is some(offer) { offers[(tag, :earliest)] = offer.legs }
      if entry.fewer_transfers is some(offer) { offers[(tag, :fewer_transfers)] = offer.legs }
    }
  }

  offers
}

// The ways to JFK close a few seconds apart, from 17:15 on, so that both offers keep changing.
fn at_closing_time() -> App {
  schedule = Schedule.read(world.airports_csv, """
    {world.flights_csv}
    LH5,FRA,JFK,2027-01-07 18:00:02,2027-01-08 11:00,3
    LH2,FRA,LHR,2027-01-07 18:00:04,2027-01-07 20:00,4
    BA3,LHR,JFK,2027-01-07 22:00,2027-01-08 01:00,4
    """)
  App.new(Plan.new(schedule, world.airport("FRA"), world.stranded()), world.stranded(), at("17:15"))
}

test "an open offer is refused just if the clock put it there in the last three seconds" (
  steps: Steps,
) {
  var agent = Agent { app: at_closing_time(), now: at("17:15") }
  var replaced_at = Map<(Text, Choice), Moment>()
  for step in steps {
    before = copy agent.app
    take_step(edit agent, step)
    Agent { app, now } = agent

    was_shown = offers_by_tag(before.plan, before.queue)
    without_step = offers_by_tag(before.plan, queue.entries(before.plan, now))
    shown = offers_by_tag(app.plan, app.queue)
    replaced_at.retain((key, _) => shown.get(key) == was_shown.get(key))
    for key, legs in shown {
      if was_shown.get(key) != legs and without_step.get(key) == legs { replaced_at[key] = now }
    }

    for entry in app.queue {
      group = app.plan.groups[entry.group]
      for choice in Choice.all {
        legs = shown.get((group.tags[0], choice)) else continue
        if not app.plan.schedule.is_open(legs[0], now) { continue }
        var tried = copy app
        tried.select_group(entry.group)
        tried.pick(choice, now)
        is_new =
          group.tags.any(tag => replaced_at.get((tag, choice)) is some(time) and now - time < 3s)
        expect tried.plan.groups[entry.group].legs
          == if is_new { group.legs } else { group.legs + legs }
      }
    }
  }
}

test "a pick that's undone can be made again at once, while a new offer to other bags can't" {
  var agent = Agent { app: at_closing_time(), now: at("17:15") }
  for step in [Step.wait(0), :split(0), :pick(0, :fewer_transfers), :undo] {
    take_step(edit agent, step)
  }

  edit app = agent.app
  app.pick(:earliest, agent.now)
  expect app.notice.text == "Booked 1 bag for Ada on LH2 BA3."
  app.select_group(4)
  app.pick(:earliest, agent.now)
  expect app.notice.text == "That offer has just changed. Check it, and pick again."
}

test "setting the clock back doesn't hold an offer up" {
  var app = at_noon()
  app.select_group(ada)
  for time in ["17:16", "17:00", "16:00"] { app.tick(at(time)) }
  app.pick(:earliest, at("16:00"))
  expect app.plan.groups[ada].legs == route("LH1 BA1")
}

// LH1 is to land too late for Ada's BA1. It closes at 17:15, and then she'd stay on it.
fn previewing_at(time: Str) -> App {
  var app = at_noon()
  app.select_group(ada)
  app.pick(:earliest, at("12:00"))
  var agent = Agent { app, now: at(time) }
  agent.type_update(world.flight("LH1"), :delay, "0 1")
  agent.app
}

test "y is refused for three seconds from a change, even one that no tick has shown" {
  var app = previewing_at("17:15")
  if each(false, true) { app.tick(at("17:15:01")) }
  for time in [at("17:15:01"), at("17:15:04") - 1us] {
    app.apply_update(time)
    expect app.dialog is some(:preview(_, true)) and app.plan.groups[ada].legs == route("LH1 BA1")
    expect app.preview()?.losses.map(loss => copy loss.flights) == [route("BA1")]
  }

  app.apply_update(at("17:15:04"))
  expect app.plan.groups[ada].legs == route("LH1")
}

test "y isn't refused when a flight closes that changes nothing of who comes off" {
  var app = previewing_at("15:15")
  app.tick(at("15:15:01"))
  expect app.preview()?.made_at == at("15:15:01")
  app.apply_update(at("15:15:01"))
  expect app.plan.groups[ada].legs == []
}

test "the clock's new offer stays unread through an update that gives its flights other ids" {
  now = at("17:15:01")
  var agent = Agent { app: at_closing_time(), now }
  agent.app.tick(now)
  agent.type_update(agent.flight(0), :delay, "900")
  edit app = agent.app
  app.apply_update(now)
  app.select_group(ada)
  app.pick(:earliest, now)
  expect app.notice.text == "That offer has just changed. Check it, and pick again."
}

// LH1 is canceled with one of Ada's bags on the way to BA1, and one to BA2. Cy is picked last.
fn with_lh1_canceled() -> App {
  var plan = world.new_plan()
  plan.split(ada, ["A2"])
  plan.book(ada, route("LH1 BA1"), at("12:00"))
  plan.book(4, route("LH1 BA2"), at("12:00"))
  plan.cancel(world.flight("LH1"), at("12:00"))
  var app = App.new(plan, world.stranded(), at("12:00"))
  app.pick(:earliest, at("12:00"))
  app
}

test "undo takes back all that a reinstatement put back, and no earlier pick" {
  var app = with_lh1_canceled()
  before = copy app.plan.groups
  app.reinstate(world.flight("LH1"), at("12:00"))
  app.undo_pick(at("12:00"))
  expect app.notice.text == "Returned 2 bags to the queue." and app.plan.groups == before
  expect app.plan.canceled.is_empty() and app.selected_entry()?.group == ada
  app.undo_pick(at("12:00"))
  expect app.notice.is_warning and app.plan.groups == before
}

test "undo leaves bags that were put back once their flights have all closed" {
  var app = with_lh1_canceled()
  app.reinstate(world.flight("LH1"), at("12:00"))
  app.undo_pick(at("23:00"))
  expect app.notice.text == "Returned 1 bag to the queue."
  expect app.plan.groups[ada].legs == route("LH1 BA1") and app.plan.groups[4].legs == route("LH1")
  app.undo_pick(at("23:00"))
  expect app.notice.text == Refusal.loaded.message

  var later = with_lh1_canceled()
  later.reinstate(world.flight("LH1"), at("12:00"))
  later.undo_pick(at("12:00") + 48h)
  expect later.notice == Notice { text: Refusal.loaded.message, is_warning: true }
}

test "a reinstatement that puts no bags back leaves the last pick to be undone" {
  var app = with_lh1_canceled()
  app.cancel(world.flight("LH4"), at("12:00"))
  app.reinstate(world.flight("LH4"), at("12:00"))
  app.undo_pick(at("12:00"))
  expect app.notice.text == "Returned 1 bag for Cy to the queue at FRA."
}
