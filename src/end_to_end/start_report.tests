// A start reports the picks that an edit has undone, and writes nothing until that's accepted.
import server/scenarios { HostProcess, write_file }
import ../main { with_files, with_oslo }
import ../oslo { sk1, sk2, sk3 }
import ../world
import ./desk {
  at_time, book_both, press, quit, screen, start, start_and_accept, start_with_report,
}
import ./disk { list_of, written }

// Leaves room for one bag on SK3, and accepts a report that has this line alone.
fn cut_space(time: Str, change: Str) -> HostProcess {
  write_file("day/flights.csv", oslo.flights_csv.replace("23:00,2", "23:00,1"))
  (program, report) = start_and_accept(time)
  expect report.contains(change) and report.count(" is off ") == 1
  expect screen(program).contains("1 earliest")
  program
}

test "the agent is told what her edits have undone" with scenarios {
  with_files(() => {
    program = start()
    press(program, "1", "Booked 1 bag for Cy")
    quit(program)
    write_file("day/flights.csv", world.flights_csv.replace("23:45", "23:50"))
    (again, report) = start_and_accept("12:00")
    expect report.contains("Cy is off QR1 QR2. Those flights don't connect.")
    expect screen(again).contains("1 earliest") and screen(again).contains("8 bags waiting")
  })
}

test "a corrected departure that closed before the pick comes off its list" with scenarios {
  with_files(() => {
    program = start()
    press(program, "1", "Booked 1 bag for Cy")
    quit(program)
    write_file("day/flights.csv", world.flights_csv.replace("16:00", "12:30"))
    (again, report) = start_and_accept("12:05")
    expect report.contains("Cy is off QR1 QR2. That route had closed before it was picked.")
    expect screen(again).contains("1 earliest") and screen(again).contains("8 bags waiting")
    expect list_of("2027-01-07-FRA-QR1").ends_with("No bags to load.\n")
  })
}

test "a bag that's on its way keeps its place when space is cut" with scenarios {
  with_oslo(() => {
    quit(book_both())
    program = cut_space("15:00", "Ann is off SK2 SK3.")
    expect screen(program).contains("Ann · AAA") and screen(program).contains("SK4    FRA")
    expect list_of(sk1).contains("\nT2 ") and list_of(sk3).contains("\nT2 ")
  })
}

test "of two bags at the hub, the earlier pick keeps its place" with scenarios {
  with_oslo(() => {
    program = start()
    press(program, "\x1b[B1", "Booked 1 bag for Bob on SK2 SK3.")
    scenarios.wait(5m)
    press(program, "1", "Booked 1 bag for Ann on SK1 SK3.")
    quit(program)
    _ = cut_space("12:10", "Ann is off SK1 SK3.")
    expect list_of(sk2).contains("\nT2 ") and list_of(sk3).contains("\nT2 ")
  })
}

test "a start on an emptied bags.csv loses no pick unless the agent accepts it" with scenarios {
  with_oslo(() => {
    quit(book_both())
    before = written()
    write_file("day/bags.csv", oslo.no_bags_csv)
    (asking, _) = start_with_report("12:10")
    for key in ["", "\r", "\x1b"] {
      asking.type_text(key)
      scenarios.wait(3s)
      expect written() == before
      expect ["T1 has left", "T2 has left", "y accept"].all(text => screen(asking).contains(text))
    }

    quit(asking)
    expect written() == before

    write_file("day/bags.csv", oslo.bags_csv)
    mended = start(at_time("12:10"))
    press(mended, "\t", "SK2 SK3")
    expect screen(mended).contains("SK1 SK3")
    quit(mended)

    write_file("day/bags.csv", oslo.no_bags_csv)
    (accepted, _) = start_and_accept("12:10")
    expect screen(accepted).contains("No bags are waiting.")
    expect [sk1, sk2, sk3].all(key => list_of(key).ends_with("No bags to load.\n"))
  })
}

// There's one for each thing that a report can say about bags.
const reported_edits: [(Str, Str)] = [
  ("T1,AAA,Ann,TOS\n", ""),
  ("T2,", "T3,AAA,Ann,TOS\nT2,"),
  ("Ann,TOS", "Ann,OSL"),
  ("23:00,2", "23:00,0"),
  ("21:00", "21:01"),
  ("14:00", "12:30"),
]

// These are the keys that do anything, apart from y and q, and a click on the Booked tab.
const other_keys: [Str] = [
  "1", "2", "u", "d", "s", "j", "c", "r", "/", "\t", "\r", "\x1b", "\x1b[B", "\x1b[<0;11;1M",
]

type Presses = List<u8> where it.size <= 6

test "however a start with a report ends, it has written nothing without a y" (
  change: u8,
  has_closed: Bool,
  presses: Presses,
  ending: u8,
) with scenarios {
  with_oslo(() => {
    quit(book_both())
    before = written()
    (was, now) = reported_edits[change % reported_edits.size]
    write_file("day/flights.csv", oslo.flights_csv.replace(was, now))
    write_file("day/bags.csv", oslo.bags_csv.replace(was, now))

    (program, _) = start_with_report(if has_closed { "22:00" } else { "12:10" })
    for key in presses {
      program.type_text(other_keys[key % other_keys.size])
      scenarios.wait(1s)
    }

    match ending % 6 {
      0 => program.type_text("q")
      1 => program.type_text("\x03")
      2 => program.signal(:term)
      3 => program.signal(:hup)
      4 => program.signal(:int)
      else => program.signal(:kill)
    }

    exit_code = program.wait_for_exit(10s)
    expect written() == before
    expect exit_code is some(code) and (code == 0) == (ending % 6 == 0)
  })
}
