import ./world { ada, at, bo, flight, new_plan, route, stranded }

fn by_london() -> Plan {
  var plan = new_plan()
  plan.book(ada, route("LH1 BA1"), at("12:00"))
  plan.split(bo, ["B2"])
  plan.book(4, route("LH1 BA2"), at("12:00"))
  plan
}

test "a list has each bag, with the flights before and after" {
  expect list(by_london(), stranded(), flight("LH1")) == """
    LOADING LIST
    LH1    FRA Thu 07 Jan 18:00 → LHR Thu 07 Jan 18:40
    3 bags, of space for 3. Closes Thu 07 Jan 17:15.

    Tag  Passenger  Booking  To   Comes off  Goes on
    A1   Ada        AAA      JFK  -          BA1
    A2   Ada        AAA      JFK  -          BA1
    B2   Bo         BBB      JFK  -          BA2

    """
  expect list(by_london(), stranded(), flight("BA2"))
    .ends_with("Goes on\nB2   Bo         BBB      JFK  LH1        deliver\n")
}

test "after a cancellation, the lists say what not to load and what to hold" {
  var plan = by_london()
  plan.cancel(flight("BA1"), at("17:30"))
  expect list(plan, stranded(), flight("BA1")).ends_with("\nCANCELED. Load nothing.\n")
  expect list(plan, stranded(), flight("LH1"))
    .contains("A1   Ada        AAA      JFK  -          hold")

  plan.cancel(flight("LH1"), at("17:30"))
  expect list(plan, stranded(), flight("BA2")).ends_with("\nNo bags to load.\n")
}
