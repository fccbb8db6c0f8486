// These tests run the real main on a simulated machine, so waiting takes no time.
import extra/tui
import server/scenarios { HostProcess, becomes_true, run_command, start_command, write_file }
import ./world

const at_noon = "day --hub fra --at 2027-01-07T12:00"

fn with_files(story: fn()) {
  files: [(Str, Str)] = [
    ("day/airports.csv", world.airports_csv),
    ("day/flights.csv", world.flights_csv),
    ("day/bags.csv", world.bags_csv),
  ]
  scenarios.run(main, autostart: false, files: files.map(x => (x.0, x.1.bytes)), story)
}

fn screen(program: HostProcess) -> Text {
  var pane = tui.Pane.new(80, 24, 0)
  _ = pane.push(program.terminal_output().bytes)
  pane.frame(0).text()
}

// Types the keys, and waits for the screen to show the text.
fn press(program: HostProcess, keys: Str, expected: Str) {
  program.type_text(keys)
  if not becomes_true(5s, () => screen(program).contains(expected)) {
    expect screen(program) == expected
  }
}

fn start(arguments: Str = at_noon) -> HostProcess {
  program = start_command(arguments, has_terminal: true)
  press(program, "", "Passenger")
  program
}

fn quit(program: HostProcess) {
  program.type_text("q")
  expect program.wait_for_exit(5s) == 0
}

fn refusal(arguments: Str = at_noon) -> Text {
  ended = run_command(arguments)
  expect ended.exit_code == 1
  ended.stderr
}

test "the files are loaded, the clock runs on from --at, and q quits" with scenarios {
  with_files(() => {
    program = start()
    press(program, "1", "Booked 1 bag for Cy on QR1 QR2.")
    scenarios.wait(1m)
    press(program, "", "FRA Thu 07 Jan 12:01")
    quit(program)
  })
}

test "Ctrl-C isn't a success" with scenarios {
  with_files(() => {
    program = start()
    program.type_text("\x03")
    expect program.wait_for_exit(5s) == 130
  })
}

test "it says why it can't start" with scenarios {
  with_files(() => {
    expect refusal().contains("can't use the terminal")
    expect refusal("night --hub FRA").contains("night/airports.csv")
    expect refusal("day --hub MUC") == "bags: the hub MUC isn't in airports.csv\n"
    expect refusal("day --hub FRA --at noon").starts_with("bags: --at noon isn't a date and time")
    write_file("day/bags.csv", "{world.bags_csv}\nE1,EEE,Ed,XXX")
    expect refusal() == "bags: bags.csv, line 10: XXX isn't in airports.csv\n"
  })
}
