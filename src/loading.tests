import ./schedule { Delay, Update }
import ./world { ada, at, bo, flight, new_plan, route, stranded }

fn by_london() -> Plan {
  var plan = new_plan()
  plan.book(ada, route("LH1 BA1"), at("12:00"))
  plan.split(bo, ["B2"])
  plan.book(4, route("LH1 BA2"), at("12:00"))
  plan
}

test "a list has each bag, with the flights before and after" {
  expect list(by_london(), stranded(), flight("LH1")) == """
    LOADING LIST
    LH1    FRA Thu 07 Jan 18:00 → LHR Thu 07 Jan 18:40
    3 bags, of space for 3. Closes Thu 07 Jan 17:15.

    Tag  Passenger  Booking  To   Comes off  Goes on
    A1   Ada        AAA      JFK  -          BA1
    A2   Ada        AAA      JFK  -          BA1
    B2   Bo         BBB      JFK  -          BA2

    """
  expect list(by_london(), stranded(), flight("BA2"))
    .ends_with("Goes on\nB2   Bo         BBB      JFK  LH1        deliver\n")
}

test "after a cancellation, the lists say what not to load and what to hold" {
  var plan = by_london()
  plan.cancel(flight("BA1"), at("17:30"))
  expect list(plan, stranded(), flight("BA1")).ends_with("\nCANCELED. Load nothing.\n")
  expect list(plan, stranded(), flight("LH1"))
    .contains("A1   Ada        AAA      JFK  -          hold")

  plan.cancel(flight("LH1"), at("17:30"))
  expect list(plan, stranded(), flight("BA2")).ends_with("\nNo bags to load.\n")
}

test "an updated flight's list has the new times and space, and says what flights.csv has" {
  var plan =
    world.new_plan_with("LH4", Update { delay: Delay { departure: 30, arrival: 5 }, spare: 2 })
  plan.book(ada, route("LH4"), at("12:00"))
  expect list(plan, stranded(), flight("LH4")).starts_with("""
    LOADING LIST
    LH4    FRA Fri 08 Jan 10:30 → JFK Fri 08 Jan 12:45
    Was due to leave Fri 08 Jan 10:00.
    Was due to arrive Fri 08 Jan 12:40.
    Had space for 5.
    2 bags, of space for 2. Closes Fri 08 Jan 09:45.
    """)
}

test "a list says what flights.csv has only where that differs, and even with no bags" {
  (update, line) = each(
    (Update { delay: Delay { departure: 1 } }, "12:40\nWas due to leave Fri 08 Jan 10:00."),
    (Update { delay: Delay { arrival: 1 } }, "12:41\nWas due to arrive Fri 08 Jan 12:40."),
    (Update { spare: 0 }, "12:40\nHad space for 5."),
  )
  expect list(world.new_plan_with("LH4", update), stranded(), flight("LH4"))
    .ends_with("{line}\nNo bags to load.\n")
}
