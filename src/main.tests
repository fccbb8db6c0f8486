// These tests run the real main on a simulated machine, so waiting takes no time.
import server/scenarios { HostProcess, write_file }
import ./oslo { sk2, sk3, sk4 }
import ./world
import ./end_to_end/desk {
  after, bag_pages, cancel, enter_harmless, press, quit, refusal, reinstate, screen, start,
  start_and_accept, start_on_flights,
}
import ./end_to_end/disk { list_of, saved_groups, tags_on, write_bags }

pub fn with_files(story: fn()) {
  files: [(Str, Str)] = [
    ("day/airports.csv", world.airports_csv),
    ("day/flights.csv", world.flights_csv),
    ("day/bags.csv", world.bags_csv),
  ]
  scenarios.run(main, autostart: false, files: files.map(x => (x.0, x.1.bytes)), story)
}

pub fn with_oslo(story: fn()) {
  with_files(() => {
    write_file("day/airports.csv", oslo.airports_csv)
    write_file("day/flights.csv", oslo.flights_csv)
    write_file("day/bags.csv", oslo.bags_csv)
    story()
  })
}

test "the files are loaded, the clock runs on from --at, and q quits" with scenarios {
  with_files(() => {
    program = start()
    press(program, "1", "Booked 1 bag for Cy on QR1 QR2.")
    scenarios.wait(1m)
    press(program, "", "FRA Thu 07 Jan 12:01")
    quit(program)
  })
}

test "Ctrl-C isn't a success" with scenarios {
  with_files(() => {
    program = start()
    program.type_text("\x03")
    expect program.wait_for_exit(5s) == 130
  })
}

test "a start that fails says why" with scenarios {
  with_files(() => {
    expect refusal().contains("can't use the terminal")
    expect refusal("night --hub FRA").contains("night/airports.csv")
    expect refusal("day --hub MUC") == "bags: the hub MUC isn't in airports.csv\n"
    expect refusal("day --hub FRA --at noon").starts_with("bags: --at noon isn't a date and time")
    write_file("day/bags.csv", "{world.bags_csv}\nE1,EEE,Ed,XXX")
    expect refusal() == "bags: bags.csv, line 10: XXX isn't in airports.csv\n"
  })
}

const sk9_on_7th = "2027-01-07-FRA-SK9"
const sk9_on_8th = "2027-01-08-FRA-SK9"

const sk9_csv = """
  flight,from,to,departs,arrives,spare
  SK9,FRA,TOS,2027-01-07 23:30Z,2027-01-08 03:00Z,2
  """

// Books Ann on SK9 while FRA has London's time zone, and goes to the Flights page.
fn book_in_wrong_zone(flights_csv: Str) -> HostProcess {
  write_file("day/airports.csv", oslo.airports_csv.replace("Berlin", "London"))
  write_file("day/flights.csv", flights_csv)
  program = start()
  press(program, "1\t\t", "Booked 1 bag for Ann on SK9.")
  program
}

fn restart_in_right_zone(program: HostProcess) -> HostProcess {
  quit(program)
  write_file("day/airports.csv", oslo.airports_csv)
  start_on_flights("13:10")
}

test "a flight stays canceled when a corrected time zone moves its date" with scenarios {
  with_oslo(() => {
    first = book_in_wrong_zone(sk9_csv)
    cancel(first, "SK9")

    second = restart_in_right_zone(first)
    expect after(second, "").contains("SK9 FRA → TOS Fri 08 Jan 00:30 0 2 canceled")
    expect bag_pages(second).count("TOS no route") == 2
    expect list_of(sk9_on_8th).ends_with("CANCELED. Load nothing.\n")
    expect reinstate(second, "SK9") == "Reinstated SK9. 1 bag put back."
    expect tags_on(sk9_on_8th) == ["T1"] and list_of(sk9_on_7th).ends_with("No bags to load.\n")
  })
}

test "a daily flight's bags, delay and cancellation don't pass to another day's" with scenarios {
  with_oslo(() => {
    first = book_in_wrong_zone("{sk9_csv}\nSK9,FRA,TOS,2027-01-08 23:30Z,2027-01-09 03:00Z,2")
    enter_harmless(first, "SK9", "d10")
    press(first, "\x1b[Bcy", "Canceled SK9. 0 bags")

    shown = after(restart_in_right_zone(first), "")
    expect shown.contains("SK9 FRA → TOS Fri 08 Jan 00:40 1 2 updated\n")
    expect shown.contains("SK9 FRA → TOS Sat 09 Jan 00:30 0 2 canceled\n")
    expect tags_on(sk9_on_8th) == ["T1"] and list_of(sk9_on_7th).ends_with("No bags to load.\n")
    expect list_of("2027-01-09-FRA-SK9") == ""
  })
}

test "a flight's list takes its new date, even if it has lost its bags" with scenarios {
  with_oslo(() => {
    first = book_in_wrong_zone(sk9_csv)
    is_undone = each(false, true)
    if is_undone { press(first, "\tu", "Returned 1 bag") }

    quit(restart_in_right_zone(first))
    expect list_of(sk9_on_8th).contains("FRA Fri 08 Jan 00:30")
    expect tags_on(sk9_on_8th).is_empty() == is_undone and tags_on(sk9_on_7th) == []
  })
}

// Quits, and starts on these bags. Returns the new run, and the report that it has accepted.
fn correct_bags(program: HostProcess, rows: Str, time: Str = "12:10") -> (HostProcess, Text) {
  quit(program)
  write_bags(rows)
  start_and_accept(time)
}

fn split_and_book_t1(rows: Str) -> HostProcess {
  write_bags(rows)
  program = start()
  press(program, "/Ann\rs\r1", "Booked 1 bag for Ann on SK2 SK3.")
  expect tags_on(sk2) == ["T1"]
  program
}

test "a split passenger's pick stands when her other bag's tag is corrected" with scenarios {
  with_oslo(() => {
    first = split_and_book_t1("T1,Ann T3,Ann")
    (second, report) = correct_bags(first, "T1,Ann T4,Ann")
    expect tags_on(sk2) == ["T1"] and tags_on(sk3) == ["T1"]
    expect report.contains("T3 has left") and report.contains("apart from the others")
    expect after(second, "").contains("Ann 1 TOS") and screen(second).contains("1 bag waiting")
  })
}

test "a split stays with its passenger when she trades a bag with another" with scenarios {
  with_oslo(() => {
    first = split_and_book_t1("T1,Ann T3,Ann T2,Bob T4,Bob")
    press(first, "/Bob\r1", "Booked 2 bags for Bob on SK4.")
    (second, _) = correct_bags(first, "T1,Ann T4,Ann T2,Bob T3,Bob")
    expect tags_on(sk2) == ["T1"] and tags_on(sk4) == ["T4"]
    expect after(second, "").contains("Bob 2 TOS")
  })
}

test "the report names the flights that a gained bag takes the others off" with scenarios {
  with_oslo(() => {
    write_bags("T1,Ann")
    first = start()
    press(first, "1", "Booked 1 bag for Ann on SK2 SK3.")
    (second, report) = correct_bags(first, "T1,Ann T4,Ann")
    expect report.contains("Ann is off SK2 SK3.")
    expect after(second, "").contains("Ann 2 TOS") and tags_on(sk2) == []
  })
}

test "a corrected name doesn't undo a split, wherever its row is" with scenarios {
  with_oslo(() => {
    rows = each("T1,Bobb T2,Bob T4,Bob", "T2,Bob T1,Bobb T4,Bob", "T2,Bob T4,Bob T1,Bobb")
    write_bags(rows)
    first = start()
    press(first, "/T2\rs\r", "Split off 1 bag for Bob.")
    (_, report) = correct_bags(first, rows.replace("Bobb", "Bob"))
    expect saved_groups() == ["T1 T2", "T4"] and report.contains("they've joined others")
  })
}

test "a split outlasts a run in which one part is misspelled or left out" with scenarios {
  with_oslo(() => {
    write_bags("T1,Ann T3,Ann")
    first = start()
    press(first, "s\r", "Split off 1 bag for Ann.")
    (second, _) = correct_bags(first, each("T1,Ann", "T1,Ann T3,Anne T5,Anne"))
    _ = correct_bags(second, "T1,Ann T3,Ann")
    expect saved_groups() == ["T1", "T3"]
  })
}

fn book_ann_and_anne() -> HostProcess {
  write_file("day/flights.csv", oslo.flights_csv.replace("21:00,1", "21:00,2"))
  write_bags("T1,Ann T2,Anne")
  program = start()
  press(program, "11", "Booked 1 bag for Anne on SK2 SK3.")
  program
}

test "a corrected name joins bags that are on their way on the same flights" with scenarios {
  with_oslo(() => {
    (program, report) = correct_bags(book_ann_and_anne(), "T1,Ann T2,Ann", "19:30")
    expect report.contains("together") and not report.contains("apart")
    booked = after(program, "\t")
    expect booked.contains("Ann 2 TOS Thu 23:00 SK2 SK3") and booked.count("SK2 SK3") == 1

    press(program, "\t/SK3\rs1\ry", "2 bags returned")
    pages = bag_pages(program)
    expect pages.contains("Ann 2 TOS only if split") and pages.contains("Already sent to OSL")
    expect tags_on(sk2) == ["T1", "T2"] and tags_on(sk3) == []
  })
}

test "bags that a corrected name joins stay together if the same edit cuts the space"
    with scenarios {
  with_oslo(() => {
    first = book_ann_and_anne()
    write_file(
      "day/flights.csv",
      oslo.flights_csv.replace("21:00,1", "21:00,2").replace("23:00,2", "23:00,1"),
    )
    (_, report) = correct_bags(first, "T1,Ann T2,Ann", "19:30")
    expect saved_groups() == ["T1 T2"] and report.count("Ann is off SK3.") == 1
    expect tags_on(sk2) == ["T1", "T2"] and tags_on(sk3) == []
  })
}

test "a name that's written two ways is one passenger's" with scenarios {
  with_oslo(() => {
    write_file("day/bags.csv", oslo.jan_csv)
    press(start(), "1", "Booked 2 bags for Jan de Vries on SK4.")
    expect saved_groups() == ["T1 T2"]
  })
}
