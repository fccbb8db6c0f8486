// A Session runs the view with no terminal.
import extra/tui { Frame }
import ./app { Notice }
import ./passengers { Passenger }
import ./restoring
import ./saved
import ./schedule { Delay, Update }
import ./world { ada, at, di, route }

const down = "\x1b[B"
const escape = "\x1b"

type Desk { app: App, session: ui.Session, now: Moment }

fn Desk.new(size: (Int, Int) = (80, 24)) -> Desk {
  app = App.new(world.new_plan(), world.stranded(), at("12:00"))
  var desk = Desk { app, session: ui.Session.new(size), now: at("12:00") }
  _ = desk.render()
  desk
}

fn Desk.render(edit self) -> Frame {
  @session.render((edit provider) => with ui.View = edit provider { show(edit @app, @now) })
}

// Returns the screen after these keys, with one space wherever it has several.
fn Desk.press(edit self, keys: Str) -> Text {
  @session.send_keys(keys)
  @render().text().lines().map(line => line.words().list().join(" ")).join("\n")
}

fn Desk.wait_until(edit self, time: Str) {
  @session.advance(at(time) - @now)
  @now = at(time)
  _ = @render()
}

test "the queue shows the time left, the earliest arrival and a route with fewer transfers" {
  var desk = Desk.new()
  screen = desk.press("{down}{down}")
  expect screen.contains("3h15 Cy 1 SYD Fri 22:30 1 stop\n")
  expect screen.contains("5h15 Ada 2 JFK Thu 22:40 1 stop Fri 12:40 direct")
  expect screen.contains("1 Earliest: arrives Thu 07 Jan 22:40, 1 transfer, 5h15 left to act")
  expect screen.contains("LH1 FRA Thu 07 Jan 18:00 → LHR Thu 07 Jan 18:40 3 free, wait 1h00")
  expect screen.contains("2 Fewer transfers: arrives Fri 08 Jan 12:40, direct, 21h15 left to act")
}

test "1 and 2 pick the routes that they stand beside" {
  var desk = Desk.new()
  (key, flights) = each(("1", "LH1 BA1"), ("2", "LH4"))
  expect desk.press("{down}{down}{key}").contains("Booked 2 bags for Ada on {flights}.")
  expect desk.app.plan.groups[ada].legs == route(flights)
}

test "a key picks as of the moment that it's pressed, and not as of the last tick" {
  var desk = Desk.new()
  desk.now = at("15:15:01")
  expect desk.press("1").contains("That route has closed.")
}

test "deferred bags are marked, and their time keeps running" {
  var desk = Desk.new()
  expect desk.press("d").contains("3h15 (deferred) Cy")
  desk.wait_until("15:10")
  expect desk.press("").contains("5m (deferred) Cy")
  desk.wait_until("15:16")
  expect desk.press("").contains("- (deferred) Cy 1 SYD no route")
}

test "bags that only fit apart are split when the agent says so" {
  var desk = Desk.new()
  screen = desk.press(down)
  expect screen.contains("3h15 Di 3 SYD only if split")
  expect screen.contains("s Split: 2 bags could arrive Fri 08 Jan 22:30, 3h15 left to act")
  expect desk.press("1").contains("No route has room for these bags in time.")

  // D1 and D2 are marked to begin with, and she swaps D2 for D3.
  expect desk.press("s{down} {down} \r").contains("Di · DDD · 2 of 3 bags to SYD")
  expect desk.press("1").contains("Booked 2 bags for Di on QR1 QR2.")
  expect desk.app.plan.groups[di].tags == ["D2"] and desk.app.plan.groups[di].legs == []
}

test "a split can be abandoned or undone" {
  var desk = Desk.new()
  expect desk.press("s").contains("There's only one bag here.")
  expect desk.press("{down}s{down}{down} \r").contains("Choose some of the bags, but not all")
  _ = desk.press(escape)
  expect desk.app.plan.groups == world.new_plan().groups
  expect desk.press("s\rj").contains("Joined 3 bags for Di.")
}

test "u undoes the last pick, and only that" {
  var desk = Desk.new()
  expect desk.press("{down}{down}11").contains("4 bags waiting")
  expect desk.press("u").contains("Returned 2 bags for Bo to the queue at FRA.")
  expect desk.press("u").contains("There's no pick to undo.")
  expect desk.app.plan.groups[ada].legs == route("LH1 BA1")
}

test "booked bags are listed by name, and can be taken back from open flights" {
  var desk = Desk.new()
  screen = desk.press("1{down}1\t")
  expect screen.contains("5h15 Ada 2 JFK Thu 22:40 LH1 BA1\n3h15 Cy 1 SYD Fri 22:30 QR1 QR2")
  desk.wait_until("19:00")
  expect desk.press("u").contains("Returned 2 bags for Ada to the queue at LHR.")
  desk.wait_until("23:00")
  expect desk.press("u").contains("it's too late to take these bags back")
  desk.app.turn_to(:queue)
  expect desk.press(down).contains("Already sent to LHR on LH1.")
}

test "a canceled flight returns its bags to the queue, once the agent confirms it" {
  var desk = Desk.new()
  expect desk.press("{down}{down}1\t\t{down}").contains("5h15 LH1 FRA → LHR Thu 07 Jan 18:00 2 3")
  expect desk.press("c").contains("2 bags will return to the queue.")
  expect desk.press("n").contains("6 bags waiting")

  screen = desk.press("cy")
  expect screen.contains("- LH1 FRA → LHR Thu 07 Jan 18:00 0 3 canceled")
  expect screen.contains("2 bags returned to the queue. That also changes the load on BA1.")
  expect desk.press("\t").contains("21h15 Ada 2 JFK Fri 12:40 direct")
  expect desk.press("\t\t{down}r").contains("5h15 LH1 FRA → LHR Thu 07 Jan 18:00 2 3")
  expect desk.press("\t\t").contains("5h15 Ada 2 JFK Thu 22:40 LH1 BA1")
  expect desk.press("u\t\t").contains("5h15 Ada 2 JFK Thu 22:40 1 stop")
}

test "canceling a later flight leaves bags on the one that has closed" {
  var desk = Desk.new()
  _ = desk.press("{down}{down}1")
  desk.wait_until("17:15:01")
  expect desk.press("\t\t/BA1\rcy").contains("Canceled BA1. 2 bags returned to the queue.")
  expect desk.app.plan.groups[ada].legs == route("LH1")
}

test "bags that a cancellation or an update leaves at their destination aren't said to return" {
  var desk = Desk.new()
  _ = desk.press("{down}{down}1")
  desk.wait_until("23:00")

  // Ada's bags are on LH1 and BA1 when it turns out that she's staying in London.
  (schedule, hub) = (world.network(), world.airport("FRA"))
  stranded = passengers.read(world.bags_csv.replace("Ada,JFK", "Ada,LHR"), schedule, hub)
  restored = restoring.restore(
    saved.encode(desk.app.plan, desk.app.passengers),
    schedule,
    hub,
    stranded,
    desk.now,
  )
  desk.app = App.new(restored.plan, stranded, desk.now)
  (keys, warning) = each(
    ("c", "0 bags will return to the queue."),
    ("s0\r", "Ada's 2 bags come off BA1 and stay at the destination, LHR."),
  )
  expect desk.press("\t\t/BA1\r{keys}").contains(warning)
  expect desk.press("y").contains("0 bags returned to the queue.")
}

test "an updated flight is marked, even if it's canceled, and says what flights.csv has" {
  var desk = Desk.new()
  plan = world.new_plan_with("QR1", Update { delay: Delay { departure: 10 }, spare: 7 })
  desk.app = App.new(plan, world.stranded(), desk.now)
  screen = desk.press("\t\t")
  expect screen.contains("3h25 QR1 FRA → DOH Thu 07 Jan 16:10 0 7 updated\n")
  expect screen.count("updated") == 1
  expect screen.contains("Was due to leave Thu 07 Jan 16:00.")
    and screen.contains("Had space for 2.")
  expect desk.press("cy").contains("16:10 0 7 canceled updated\n")
}

test "Enter shows a flight's loading list" {
  var desk = Desk.new()
  expect desk.press("1\t\t\r").contains("C1 Cy CCC SYD - QR2")
  expect not desk.press(escape).contains("LOADING LIST")
}

test "a long name cuts nothing off a loading list or the start-up report" {
  name = "Maria del Carmen Fernandez de la Vega"
  var desk = Desk.new()
  stranded = world.stranded().map(each => Passenger { ..each, name })
  desk.app = App.new(world.new_plan(), stranded, desk.now)
  _ = desk.press("1")
  desk.app.notice = Notice {}
  desk.app.show_list(world.flight("QR1"))
  expect desk.press("").contains("QR2")

  change = "{name} is off LH1 BA1. That route had closed before it was picked."
  desk.app = App.new(world.new_plan(), stranded, desk.now, [change])
  expect desk.press("").contains("picked.")
}

test "/ finds bags by name, booking or tag, and what's typed there picks nothing" {
  var desk = Desk.new()
  screen = desk.press("/{each("ada", "aaa", "a1")}\r")
  expect screen.contains("5h15 Ada") and not screen.contains("Cy")
  expect desk.press("1").contains("Nothing here matches.")
  expect desk.press("\t").contains("Ada 2 JFK Thu 22:40 LH1 BA1")
  expect desk.press("\t/doh\r").contains("QR2") and desk.app.rows.size == 3
  expect desk.press(escape).contains("LH4") and desk.app.rows.size == 8
}

test "/ finds a name however it's typed" {
  stranded = world.stranded().map(each => Passenger { ..each, name: "{each.name}\u{a0}IŞIK" })
  var app = App.new(world.new_plan(), stranded, at("12:00"))
  app.set_filter("ada ışık")
  expect app.rows.size == 1
}

test "no keys, clicks or waits break a screen of any size" (
  columns: u8,
  rows: u8,
  choices: List<u8>,
) {
  var desk = Desk.new((Int(columns) % 100, Int(rows) % 40))
  for choice in choices.first_items(60) {
    events = desk.session.active_events()
    desk.session.send_event(events[choice % events.size])
    desk.session.advance(1s)
    desk.now += 1m * (Int(choice) / 4)
    _ = desk.render()
  }
}

test "the Flights page has room to name its keys" {
  var desk = Desk.new()
  expect desk.press("\t\t").ends_with("d delay s space c cancel flight q quit")
}

test "an update keeps the selection on its flight, even among those that were found" {
  var desk = Desk.new()
  _ = desk.press("\t\t{each("{down}{down}", "/JFK\r")}d2880\ry")
  expect desk.app.selected == desk.app.rows.size - 1
  expect desk.press("").contains("│BA0 LHR Sat 09 Jan 19:39 → JFK Sat 09 Jan 22:00")
}

test "a long preview scrolls" {
  var desk = Desk.new((80, 9))
  screen = desk.press("/Ada\r2/Bo\r2\t\t/LH4\rs0\r")
  expect screen.contains("It has space for 0.") and not screen.contains("Bo's")
  expect desk.press("\x1b[F").contains("Bo's 2 bags come off LH4 and wait at FRA. Tags B1 B2")
  expect desk.press("y").contains("8 bags waiting")
}
