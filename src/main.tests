// These tests run the real main on a simulated machine, so waiting takes no time. Those here are of
// starting and stopping, and end_to_end/ has the rest, by topic.
import server/scenarios { write_file }
import ./oslo
import ./world
import ./end_to_end/desk { press, quit, refusal, start }

// Runs a story on a machine whose folder `day` has the three files from world.tests.
pub fn with_files(story: fn()) {
  files: [(Str, Str)] = [
    ("day/airports.csv", world.airports_csv),
    ("day/flights.csv", world.flights_csv),
    ("day/bags.csv", world.bags_csv),
  ]
  scenarios.run(main, autostart: false, files: files.map(x => (x.0, x.1.bytes)), story)
}

// Runs a story on the files from oslo.tests.
pub fn with_oslo(story: fn()) {
  with_files(() => {
    write_file("day/airports.csv", oslo.airports_csv)
    write_file("day/flights.csv", oslo.flights_csv)
    write_file("day/bags.csv", oslo.bags_csv)
    story()
  })
}

test "the files are loaded, the clock runs on from --at, and q quits" with scenarios {
  with_files(() => {
    program = start()
    press(program, "1", "Booked 1 bag for Cy on QR1 QR2.")
    scenarios.wait(1m)
    press(program, "", "FRA Thu 07 Jan 12:01")
    quit(program)
  })
}

test "Ctrl-C isn't a success" with scenarios {
  with_files(() => {
    program = start()
    program.type_text("\x03")
    expect program.wait_for_exit(5s) == 130
  })
}

test "a start that fails says why" with scenarios {
  with_files(() => {
    expect refusal().contains("can't use the terminal")
    expect refusal("night --hub FRA").contains("night/airports.csv")
    expect refusal("day --hub MUC") == "bags: the hub MUC isn't in airports.csv\n"
    expect refusal("day --hub FRA --at noon").starts_with("bags: --at noon isn't a date and time")
    write_file("day/bags.csv", "{world.bags_csv}\nE1,EEE,Ed,XXX")
    expect refusal() == "bags: bags.csv, line 10: XXX isn't in airports.csv\n"
  })
}
