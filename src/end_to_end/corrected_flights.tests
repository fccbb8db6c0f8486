// The agent corrects a time zone or a flight's row between runs, and its date moves.
import server/scenarios { HostProcess, write_file }
import ../main { with_oslo }
import ../oslo { sk4 }
import ./desk {
  after, at_time, bag_pages, cancel, enter_harmless, harmless_refusal, press, quit, reinstate,
  start, start_on_flights,
}
import ./disk { list_of, tags_on }

const sk9_on_7th = "2027-01-07-FRA-SK9"
const sk9_on_8th = "2027-01-08-FRA-SK9"

const sk9_csv = """
  flight,from,to,departs,arrives,spare
  SK9,FRA,TOS,2027-01-07 23:30Z,2027-01-08 03:00Z,2
  """

// Books Ann on SK9 while FRA has London's time zone, and goes to the Flights page.
fn book_in_wrong_zone(flights_csv: Str) -> HostProcess {
  write_file("day/airports.csv", oslo.airports_csv.replace("Berlin", "London"))
  write_file("day/flights.csv", flights_csv)
  program = start()
  press(program, "1\t\t", "Booked 1 bag for Ann on SK9.")
  program
}

fn restart_in_right_zone(program: HostProcess) -> HostProcess {
  quit(program)
  write_file("day/airports.csv", oslo.airports_csv)
  start_on_flights("13:10")
}

// Moves both of SK4's times from the 8th to the 9th.
fn quit_and_move_sk4(program: HostProcess) {
  quit(program)
  write_file("day/flights.csv", oslo.flights_csv.replace("2027-01-08", "2027-01-09"))
}

test "a flight stays canceled when a corrected time zone moves its date" with scenarios {
  with_oslo(() => {
    first = book_in_wrong_zone(sk9_csv)
    cancel(first, "SK9")

    second = restart_in_right_zone(first)
    expect after(second, "").contains("SK9 FRA → TOS Fri 08 Jan 00:30 0 2 canceled")
    expect bag_pages(second).count("TOS no route") == 2
    expect list_of(sk9_on_8th).ends_with("CANCELED. Load nothing.\n")
    expect reinstate(second, "SK9") == "Reinstated SK9. 1 bag put back."
    expect tags_on(sk9_on_8th) == ["T1"] and list_of(sk9_on_7th).ends_with("No bags to load.\n")
  })
}

test "a daily flight's bags, delay and cancellation don't pass to another day's" with scenarios {
  with_oslo(() => {
    first = book_in_wrong_zone("{sk9_csv}\nSK9,FRA,TOS,2027-01-08 23:30Z,2027-01-09 03:00Z,2")
    enter_harmless(first, "SK9", "d10")
    press(first, "\x1b[Bcy", "Canceled SK9. 0 bags")

    shown = after(restart_in_right_zone(first), "")
    expect shown.contains("SK9 FRA → TOS Fri 08 Jan 00:40 1 2 updated\n")
    expect shown.contains("SK9 FRA → TOS Sat 09 Jan 00:30 0 2 canceled\n")
    expect tags_on(sk9_on_8th) == ["T1"] and list_of(sk9_on_7th).ends_with("No bags to load.\n")
    expect list_of("2027-01-09-FRA-SK9") == ""
  })
}

test "a flight's list takes its new date, even if it has lost its bags" with scenarios {
  with_oslo(() => {
    first = book_in_wrong_zone(sk9_csv)
    is_undone = each(false, true)
    if is_undone { press(first, "\tu", "Returned 1 bag") }

    quit(restart_in_right_zone(first))
    expect list_of(sk9_on_8th).contains("FRA Fri 08 Jan 00:30")
    expect tags_on(sk9_on_8th).is_empty() == is_undone and tags_on(sk9_on_7th) == []
  })
}

test "a corrected zone that puts two rows of a flight on one day stops the start" with scenarios {
  with_oslo(() => {
    quit(book_in_wrong_zone("{sk9_csv}\nSK9,FRA,TOS,2027-01-08 10:00Z,2027-01-08 13:30Z,2"))
    write_file("day/airports.csv", oslo.airports_csv)
    expect harmless_refusal(at_time("13:10"))
      == "bags: flights.csv, line 3: SK9 is listed twice that day\n"
  })
}

test "a row that's moved to another day leaves its cancellation behind" with scenarios {
  with_oslo(() => {
    first = start_on_flights("12:00")
    cancel(first, "SK4")
    quit_and_move_sk4(first)
    press(start(at_time("12:10")), "2", "Booked 1 bag for Ann on SK4.")
    expect tags_on("2027-01-09-FRA-SK4") == ["T1"]
  })
}

test "a row that's moved to another day stops the start if it had bags" with scenarios {
  with_oslo(() => {
    first = start()
    press(first, "2", "Booked 1 bag for Ann on SK4.")
    quit_and_move_sk4(first)
    expect harmless_refusal(at_time("12:10"))
      == "bags: plan.json has bags on {sk4}, which isn't in flights.csv. Put it back, and cancel it if need be\n"
  })
}
