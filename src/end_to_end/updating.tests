// Delays and new space are entered on the Flights page, previewed and applied.
import server/scenarios { read_file, write_file }
import ../main { with_oslo }
import ../oslo { sk1, sk2, sk3 }
import ./desk {
  after, at_time, bag_pages, book_both, enter, enter_harmless, press, quit, screen, start,
  start_and_accept, start_on_flights, start_with_report,
}
import ./disk { list_file, list_of, tags_on, written }

test "a delay that breaks a connection is previewed, and only y applies it" with scenarios {
  with_oslo(() => {
    quit(book_both())
    program = start_on_flights("12:00:10")
    enter_harmless(program, "SK2", "d10 0")

    before = written()
    preview = enter(program, "SK2", "d1")
    expect preview.contains("SK2 FRA Thu 07 Jan 19:01 → OSL Thu 07 Jan 21:01")
    expect preview.contains("Ann's 1 bag comes off SK2 SK3 and waits at FRA.")
    expect after(program, "\r") == preview and written() == before
    expect not after(program, each("\x1b", "n")).contains("comes off") and written() == before

    expect after(program, "d1\ry")
      .contains("Updated SK2. 1 bag returned to the queue. That also changes the load on SK3.")
    expect bag_pages(program).contains("Ann 1 TOS Fri 11:30 direct")
    expect list_of(sk2).ends_with("No bags to load.\n") and tags_on(sk3) == ["T2"]

    enter_harmless(program, "SK2", "d0")
    expect not screen(program).contains("updated") and not list_of(sk2).contains("Was due")
    expect bag_pages(program).contains("Ann 1 TOS Thu 23:00 1 stop") and tags_on(sk3) == ["T2"]
    press(program, "\t1", "Booked 1 bag for Ann on SK2 SK3.")
  })
}

test "bags that are late in the air wait where they land, until a flight is held" with scenarios {
  with_oslo(() => {
    quit(book_both())
    program = start_on_flights("19:30")
    expect enter(program, "SK2", "d0 20").contains("Ann's 1 bag comes off SK3 and waits at OSL.")
    press(program, "y", "1 bag returned")
    expect tags_on(sk2) == ["T1"] and list_of(sk2).ends_with("hold\n")
    expect bag_pages(program).contains("Ann 1 TOS no route")

    enter_harmless(program, "SK3", "d19")
    expect bag_pages(program).contains("Ann 1 TOS no route")
    enter_harmless(program, "SK3", "d20")
    expect after(program, "/\r\t").contains("SK3 OSL Thu 07 Jan 21:50")
    press(program, "1", "Booked 1 bag for Ann on SK3.")
    expect tags_on(sk1) == ["T2"] and tags_on(sk3) == ["T1", "T2"]
  })
}

test "a flight that's delayed past midnight keeps its bags and its list" with scenarios {
  with_oslo(() => {
    flights = "{oslo.flights_csv}\nSK3,OSL,TOS,2027-01-08 21:30,2027-01-08 23:00,2"
    write_file("day/flights.csv", flights)
    quit(book_both())
    program = start_on_flights("12:01")
    enter_harmless(program, "SK3", "d180")
    expect tags_on(sk3) == ["T1", "T2"] and list_of(sk3).contains("OSL Fri 08 Jan 00:30")
    expect list_of(sk3).contains("Was due to leave Thu 07 Jan 21:30.")
    before = written()
    if each(true, false) { quit(program) } else { scenarios.power_loss() }

    shown = after(start_on_flights("12:10"), "/SK3\r")
    expect shown.contains("SK3 OSL → TOS Fri 08 Jan 00:30 2 2 updated\n")
    expect shown.contains("SK3 OSL → TOS Fri 08 Jan 21:30 0 2\n")
    expect shown.contains("Was due to leave Thu 07 Jan 21:30.")
    expect written() == before and read_file(list_file("2027-01-08-OSL-SK3")) is none
    expect read_file("day/flights.csv") == flights
  })
}

test "an hour's delay spans two on the night that the clocks go forward" with scenarios {
  with_oslo(() => {
    write_file(
      "day/flights.csv",
      "{oslo.flights_csv}\nSK9,FRA,OSL,2027-03-28 01:30,2027-03-28 05:00,1",
    )
    expect enter(start_on_flights("12:00"), "SK9", "d60")
      .contains("SK9 FRA Sun 28 Mar 03:30 → OSL Sun 28 Mar 06:00")
  })
}

test "the preview names those who could arrive sooner, and doesn't move them" with scenarios {
  with_oslo(() => {
    quit(book_both())
    program = start_on_flights("12:01")
    tie = enter(program, "SK3", "d750")
    expect tie.contains("TOS Fri 08 Jan 11:30")
      and not tie.contains("Ann")
      and not tie.contains("Bob")
    both = after(program, "nd751\r")
    sooner = "stays booked, but could arrive Fri 08 Jan 11:30 if taken back."
    expect both.contains("Ann {sooner}") and both.contains("Bob {sooner}")
    press(program, "n", "d delay")
    quit(program)

    later = start_on_flights("15:00")
    one = after(later, "\x1b[B\x1b[Bd751\r")
    expect one.contains("Ann {sooner}") and not one.contains("Bob")
    shown = after(later, "y")
    expect shown.contains("Fri 08 Jan 08:00 0 6\n18h30 SK3") and shown.contains("│SK3 OSL Fri")
    expect tags_on(sk1) == ["T2"] and tags_on(sk2) == ["T1"] and tags_on(sk3) == ["T1", "T2"]
  })
}

test "a delay reopens a flight, and removing it undoes a pick that's then too late" with scenarios {
  with_oslo(() => {
    program = start_on_flights("18:30")
    expect bag_pages(program).count("TOS Fri 11:30 direct") == 2
    expect enter(program, "SK2", "d30 0").contains("SK2 reopens.")
    press(program, "y/\r\t1", "Booked 1 bag for Ann on SK2 SK3.")

    press(program, "\t\t", "Departs")
    preview = enter(program, "SK2", "d0")
    expect preview.contains("SK2 closes.")
    expect preview.contains("Ann's 1 bag comes off SK2 SK3 and waits at FRA.")
    press(program, "y", "2 bags waiting")
    expect tags_on(sk2) == [] and tags_on(sk3) == []
  })
}

test "a flight that's brought forward closes with the bags that were picked in time"
    with scenarios {
  with_oslo(() => {
    quit(book_both())
    program = start_on_flights("13:00")
    preview = enter(program, "SK1", "d-30")
    expect preview.contains("SK1 closes.") and preview.contains("Nobody comes off.")
    expect after(program, "y").contains("closed SK1 FRA → OSL Thu 07 Jan 13:30 1 1 updated")
    expect tags_on(sk1) == ["T2"]
  })
}

test "the preview follows the clock, and y is refused for a moment after it changes"
    with scenarios {
  with_oslo(() => {
    quit(book_both())
    program = start_on_flights("13:14:50")
    expect enter(program, "SK3", "s1").contains("Bob's 1 bag comes off SK1 SK3")
    scenarios.wait(9s)
    press(program, "", "Ann's 1 bag comes off SK2 SK3")
    expect not screen(program).contains("Bob's")

    before = written()
    scenarios.wait(1s)
    expect after(program, "y").contains("That has just changed. Check it, and press y again.")
    expect written() == before
    scenarios.wait(2s)
    press(
      program,
      "y",
      "Updated SK3. 1 bag returned to the queue. That also changes the load on SK2.",
    )
    expect tags_on(sk3) == ["T2"] and list_of(sk3).contains("1 bag, of space for 1.")
  })
}

test "a changed row of flights.csv wins, once the agent accepts the report" with scenarios {
  with_oslo(() => {
    quit(book_both())
    program = start_on_flights("12:01")
    enter_harmless(program, "SK3", "d60")
    enter_harmless(program, "SK3", "s5")
    enter_harmless(program, "SK2", "d15")
    quit(program)

    before = written()
    write_file(
      "day/flights.csv",
      oslo.flights_csv.replace("21:30", "21:40").replace("23:00", "23:10"),
    )
    (asking, report) = start_with_report("12:10")
    expect report.contains("SK3's delay is dropped")
    expect report.contains("Ann is off SK2 SK3.") and report.count("dropped") == 1
    quit(asking)
    expect written() == before

    (accepted, _) = start_and_accept("12:10")
    shown = after(accepted, "\t\t")
    expect shown.contains("SK3 OSL → TOS Thu 07 Jan 21:40 1 5 updated")
    expect shown.contains("SK2 FRA → OSL Thu 07 Jan 19:15 0 1 updated")
    expect tags_on(sk1) == ["T2"] and tags_on(sk3) == ["T2"]
    quit(accepted)
    expect after(start(at_time("12:10")), "\t\t") == shown
  })
}

test "a wrong entry is refused with its reason, and the prompt stays open" with scenarios {
  with_oslo(() => {
    program = start_on_flights("12:00")
    before = written()
    (entry, reason) = each(
      ("dsoon", "whole numbers of minutes"),
      ("d1.5", "whole numbers of minutes"),
      ("d2881", "must be from -180 to 2880"),
      ("d-181", "must be from -180 to 2880"),
      ("d1 2 3", "one or two whole numbers"),
      ("d120 0", "wouldn't land after it leaves"),
      ("d", "whole numbers of minutes"),
      ("dq", "whole numbers of minutes"),
      ("s-1", "0 or more"),
    )
    expect enter(program, "SK2", entry).contains(reason)
    if each(true, false) {
      expect after(program, "5\r").contains("y apply")
    } else {
      expect after(program, "\x1b").contains("d delay")
    }

    expect written() == before
  })
}

test "a canceled flight can't be updated, but keeps its updates" with scenarios {
  with_oslo(() => {
    var program = start_on_flights("12:00")
    enter_harmless(program, "SK2", "d15")
    press(program, "cy", "Canceled SK2.")
    if each(false, true) {
      quit(program)
      program = start_on_flights("12:10")
    }

    press(program, "/SK2\r{each("d", "s")}", "SK2 is canceled, so reinstate it first.")
    expect after(program, "r").contains("SK2 FRA → OSL Thu 07 Jan 19:15 0 1 updated")
  })
}
