// What the agent types and sees, for the tests that run the real main.
import extra/tui
import server/scenarios { HostProcess, becomes_true, run_command, start_command }
import ./disk { written }

pub const at_noon = "day --hub fra --at 2027-01-07T12:00"
pub const for_real = "day --hub FRA"
pub const taken_over = "NOT SAVED: another screen has taken over"

pub fn at_time(time: Str) -> Text { "day --hub FRA --at 2027-01-07T{time}" }

pub fn screen(program: HostProcess) -> Text {
  var pane = tui.Pane.new(80, 24, 0)
  _ = pane.push(program.terminal_output().bytes)
  pane.frame(0).text()
}

// Types the keys, and waits for the screen to show the text.
pub fn press(program: HostProcess, keys: Str, expected: Str) {
  program.type_text(keys)
  if not becomes_true(5s, () => screen(program).contains(expected)) {
    expect screen(program) == expected
  }
}

// Returns the screen once these keys have been dealt with, with one space wherever it has several.
pub fn after(program: HostProcess, keys: Str) -> Text {
  program.type_text(keys)
  scenarios.wait(200ms)
  screen(program).lines().map(line => line.words().list().join(" ")).join("\n")
}

pub fn start(arguments: Str = at_noon) -> HostProcess {
  program = start_command(arguments, has_terminal: true)
  press(program, "", "Passenger")
  program
}

// Goes from the Queue page to the Flights page.
pub fn on_flights(program: HostProcess) -> HostProcess {
  press(program, "\t\t", "Departs")
  program
}

pub fn start_on_flights(time: Str) -> HostProcess { on_flights(start(at_time(time))) }

// Returns a run that's waiting for its report to be accepted, and the screen with that report.
pub fn start_with_report(time: Str) -> (HostProcess, Text) {
  program = start_command(at_time(time), has_terminal: true)
  for text in ["THE FILES HAVE CHANGED", "y accept"] { press(program, "", text) }
  (program, screen(program))
}

// Returns a run on the Queue page, and the report that it has accepted.
pub fn start_and_accept(time: Str) -> (HostProcess, Text) {
  (program, report) = start_with_report(time)
  press(program, "y", "Passenger")
  (program, report)
}

// Expects a start to fail, and returns what it says.
pub fn refusal(arguments: Str = at_noon) -> Text {
  ended = run_command(arguments)
  expect ended.exit_code == 1
  ended.stderr
}

// Expects a start to fail even though it has a terminal, and to change nothing. Returns what it
// says.
pub fn harmless_refusal(arguments: Str) -> Text {
  before = written()
  expect start_command(arguments, has_terminal: true).wait_for_exit(5s) == 1
  message = refusal(arguments)
  expect written() == before
  message
}

pub fn quit(program: HostProcess) {
  program.type_text("q")
  expect program.wait_for_exit(5s) == 0
}

pub fn quit_unsaved(program: HostProcess) {
  program.type_text("q")
  expect program.wait_for_exit(5s) == 1
}

// Starts at noon on the Oslo files, and books Ann and then Bob.
pub fn book_both(anns_bags: Str = "1 bag") -> HostProcess {
  program = start()
  press(program, "1", "Booked {anns_bags} for Ann on SK2 SK3.")
  press(program, "1", "Booked 1 bag for Bob on SK1 SK3.")
  program
}

// Returns the Queue and Booked pages, and comes back to the Flights page.
pub fn bag_pages(program: HostProcess) -> Text {
  pages = after(program, "/\r\t") + after(program, "\t")
  press(program, "\t", "Departs")
  pages
}

// Finds a flight, types its `d` or `s` and the entry, and returns the preview.
pub fn enter(program: HostProcess, number: Str, entry: Str) -> Text {
  after(program, "/{number}\r{entry}\r")
}

// Applies an update that takes no bags off.
pub fn enter_harmless(program: HostProcess, number: Str, entry: Str) {
  expect enter(program, number, entry).contains("Nobody comes off.")
  expect after(program, "y").contains("Updated {number}. 0 bags returned to the queue.\n")
}

pub fn cancel(program: HostProcess, number: Str) {
  press(program, "/{number}\rcy", "Canceled {number}.")
}

// Presses r on a flight, and returns the whole notice.
pub fn reinstate(program: HostProcess, number: Str) -> Text {
  shown = after(program, "/{number}\rr")
  shown.lines().first_where(line => line.starts_with("Reinstated")) else shown
}
