// The agent corrects tags and names in bags.csv between runs.
import server/scenarios { HostProcess, write_file }
import ../main { with_oslo }
import ../oslo { sk2, sk3, sk4 }
import ./desk { after, at_time, bag_pages, book_both, press, quit, screen, start, start_and_accept }
import ./disk { list_of, saved_groups, tags_on }

// Takes rows such as "T1,Ann T2,Bob", which are all on one booking to TOS.
fn write_bags(rows: Str) {
  lines = rows.words().map(row => "{row.replace(",", ",A,")},TOS\n")
  write_file("day/bags.csv", oslo.no_bags_csv + lines.join(""))
}

// Quits, and starts on these bags. Returns the new run, and the report that it has accepted.
fn correct_bags(program: HostProcess, rows: Str, time: Str = "12:10") -> (HostProcess, Text) {
  quit(program)
  write_bags(rows)
  start_and_accept(time)
}

fn split_t1_from_t3() -> HostProcess {
  write_bags("T1,Ann T3,Ann")
  program = start()
  press(program, "s\r", "Split off 1 bag for Ann.")
  program
}

fn split_and_book_t1(rows: Str) -> HostProcess {
  write_bags(rows)
  program = start()
  press(program, "/Ann\rs\r1", "Booked 1 bag for Ann on SK2 SK3.")
  expect tags_on(sk2) == ["T1"]
  program
}

fn book_ann_and_anne() -> HostProcess {
  write_file("day/flights.csv", oslo.flights_csv.replace("21:00,1", "21:00,2"))
  write_bags("T1,Ann T2,Anne")
  program = start()
  press(program, "11", "Booked 1 bag for Anne on SK2 SK3.")
  program
}

test "a name that's written two ways is one passenger's" with scenarios {
  with_oslo(() => {
    write_file("day/bags.csv", oslo.jan_csv)
    press(start(), "1", "Booked 2 bags for Jan de Vries on SK4.")
    expect saved_groups() == ["T1 T2"]
  })
}

test "a split passenger's pick stands when her other bag's tag is corrected" with scenarios {
  with_oslo(() => {
    first = split_and_book_t1("T1,Ann T3,Ann")
    (second, report) = correct_bags(first, "T1,Ann T4,Ann")
    expect tags_on(sk2) == ["T1"] and tags_on(sk3) == ["T1"]
    expect report.contains("T3 has left") and report.contains("apart from the others")
    expect after(second, "").contains("Ann 1 TOS") and screen(second).contains("1 bag waiting")
  })
}

test "a split stays with its passenger when she trades a bag with another" with scenarios {
  with_oslo(() => {
    first = split_and_book_t1("T1,Ann T3,Ann T2,Bob T4,Bob")
    press(first, "/Bob\r1", "Booked 2 bags for Bob on SK4.")
    (second, _) = correct_bags(first, "T1,Ann T4,Ann T2,Bob T3,Bob")
    expect tags_on(sk2) == ["T1"] and tags_on(sk4) == ["T4"]
    expect after(second, "").contains("Bob 2 TOS")
  })
}

test "the report names the flights that a gained bag takes the others off" with scenarios {
  with_oslo(() => {
    write_bags("T1,Ann")
    first = start()
    press(first, "1", "Booked 1 bag for Ann on SK2 SK3.")
    (second, report) = correct_bags(first, "T1,Ann T4,Ann")
    expect report.contains("Ann is off SK2 SK3.")
    expect after(second, "").contains("Ann 2 TOS") and tags_on(sk2) == []
  })
}

test "a corrected name doesn't undo a split, wherever its row is" with scenarios {
  with_oslo(() => {
    rows = each("T1,Bobb T2,Bob T4,Bob", "T2,Bob T1,Bobb T4,Bob", "T2,Bob T4,Bob T1,Bobb")
    write_bags(rows)
    first = start()
    press(first, "/T2\rs\r", "Split off 1 bag for Bob.")
    (_, report) = correct_bags(first, rows.replace("Bobb", "Bob"))
    expect saved_groups() == ["T1 T2", "T4"] and report.contains("they've joined others")
  })
}

test "a split outlasts a run in which one part is misspelled or left out" with scenarios {
  with_oslo(() => {
    first = split_t1_from_t3()
    (second, _) = correct_bags(first, each("T1,Ann", "T1,Ann T3,Anne T5,Anne"))
    _ = correct_bags(second, "T1,Ann T3,Ann")
    expect saved_groups() == ["T1", "T3"]
  })
}

test "a corrected name joins bags that are on their way on the same flights" with scenarios {
  with_oslo(() => {
    (program, report) = correct_bags(book_ann_and_anne(), "T1,Ann T2,Ann", "19:30")
    expect report.contains("together") and not report.contains("apart")
    booked = after(program, "\t")
    expect booked.contains("Ann 2 TOS Thu 23:00 SK2 SK3") and booked.count("SK2 SK3") == 1

    press(program, "\t/SK3\rs1\ry", "2 bags returned")
    pages = bag_pages(program)
    expect pages.contains("Ann 2 TOS only if split") and pages.contains("Already sent to OSL")
    expect tags_on(sk2) == ["T1", "T2"] and tags_on(sk3) == []
  })
}

test "bags that a corrected name joins stay together if the same edit cuts the space"
    with scenarios {
  with_oslo(() => {
    first = book_ann_and_anne()
    write_file(
      "day/flights.csv",
      oslo.flights_csv.replace("21:00,1", "21:00,2").replace("23:00,2", "23:00,1"),
    )
    (_, report) = correct_bags(first, "T1,Ann T2,Ann", "19:30")
    expect saved_groups() == ["T1 T2"] and report.count("Ann is off SK3.") == 1
    expect tags_on(sk2) == ["T1", "T2"] and tags_on(sk3) == []
  })
}

test "a corrected tag joins the other part of its split, if that waits at the hub" with scenarios {
  with_oslo(() => {
    (_, report) = correct_bags(split_t1_from_t3(), "T1,Ann T4,Ann")
    expect report.contains("T3 has left")
    expect report.contains("Ann has more bags now, and they all wait in the queue together.")
    expect saved_groups() == ["T1 T4"]
  })
}

test "a split passenger's pick stands when her name is corrected along with a tag" with scenarios {
  with_oslo(() => {
    (program, report) = correct_bags(split_and_book_t1("T1,Ann T3,Ann"), "T1,Anne T4,Anne")
    expect report.contains("Anne has more bags now, and they're apart from the others.")
    expect tags_on(sk2) == ["T1"] and tags_on(sk3) == ["T1"]
    expect screen(program).contains("1 bag waiting") and screen(program).contains("Tags T4")
  })
}

test "a tag keeps its route under a new owner, and the start asks nothing" with scenarios {
  with_oslo(() => {
    quit(book_both())
    write_file("day/bags.csv", oslo.bags_csv.replace("AAA,Ann", "C,Cy"))
    expect after(start(at_time("12:10")), "\t").contains("Cy 1 TOS Thu 23:00 SK2 SK3")
    expect [sk2, sk3].all(key => list_of(key).contains("\nT1   Cy         C        TOS"))
  })
}
