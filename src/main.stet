// bags FOLDER --hub CODE [--at TIME]
//
// Finds onward flights for the bags that are stranded at a hub.
import cli
import io
import screen_io { ScreenIo }
import system
import terminal
import extra/term_ui as ui
import ./app { App }
import ./hold { Hold }
import ./output { Output }
import ./passengers
import ./practice { Kind }
import ./schedule { Schedule }
import ./sheet { BadInput }
import ./view

// Reroutes stranded bags. FOLDER holds airports.csv, flights.csv and bags.csv.
data Options {
  folder: cli.File,
  hub: Text,  // the airport where the bags are
  at: Text?,  // for practice, start the clock at this time at the hub, such as "2027-01-07 14:00"
}

Options is cli.Cli { folder as "FOLDER", hub as "--hub CODE", at as "--at TIME" }

// How long the program has to finish after a signal such as SIGTERM.
const time_to_stop = 5s

// Files are written only through Desk.save, which waits for any start-up report to be accepted.
claim never uses files except [
  files.read,
  io.make_folders,
  io.Folder.open_to_edit,
  io.Folder.lock,
  Output.write,
]

claim never uses Output.write except [Desk.save]

fn run(options: Options) -> ui.Ending {
  folder = options.folder.path()
  schedule =
    Schedule.read(io.read_text("{folder}/airports.csv"), io.read_text("{folder}/flights.csv"))
  hub = schedule.find_airport(options.hub.upper_ascii())
    else fail BadInput { message: "the hub {options.hub} isn't in airports.csv" }
  stranded = passengers.read(io.read_text("{folder}/bags.csv"), schedule, hub)

  var clock_shift = 0s
  if options.at is some(text) {
    start = schedule.airports[hub].parse_time(text) catch e {
      fail BadInput { message: "--at {text} {e.message}" }
    }

    clock_shift = start - Clock.now()
  }

  hold = Hold.new("{folder}/rerouted")
  now = Clock.now() + clock_shift
  kind: Kind = if options.at is none { :real } else { :practice }
  (output, restored) = Output.open(hold, kind, schedule, hub, stranded, now)
  var desk = Desk { app: App.new(restored.plan, stranded, now, restored.changes), output }
  ending = run_on_screen(edit desk, hold, clock_shift)
  desk.save(hold)
  if desk.app.save_problem is some(problem) {
    fail BadInput { message: "the last changes aren't saved: {problem}" }
  }

  ending
}

type Desk { app: App, output: Output }

fn Desk.save(edit self, hold: Hold) {
  claim before App.mark_saved(_) { Output.write returned _ }
  claim if not (old @app.unaccepted).is_empty() { Output.write never called }

  if @app.is_saved or not @app.unaccepted.is_empty() { return }
  @output.write(hold, @app.plan, @app.passengers) catch e {
    @app.save_problem = match e {
      BadInput(bad) => bad.message
      io.Error(error) => "{error}"
    }

    return
  }

  @app.mark_saved()
}

// A change is saved before the screen that confirms it is painted.
fn Desk.show(edit self, hold: Hold, now: Moment) {
  view.show(edit @app, now)
  if ui.every("retry", 2s) or @app.save_problem is none { @save(hold) }
}

// Takes over the terminal, runs the view until it ends, and then puts the terminal back.
fn run_on_screen(edit desk: Desk, hold: Hold, clock_shift: Duration) -> ui.Ending {
  (ending, received) = terminal.full_screen(time_to_stop, screen => with ScreenIo = screen.io() {
    ui.run(edit desk, (edit draft, edit provider) => with ui.View = edit provider {
      draft.show(hold, Clock.now() + clock_shift)
    })
  }) catch e {
    fail BadInput { message: "can't use the terminal: {e}" }
  }

  // If a signal stopped the program, it exits by that signal once main has returned.
  if received is some(signal) { Signals.exit_with_signal(signal) }
  ending
}

fn main() -> u8 {
  options = cli.read<Options>("bags") catch e { return cli.report(e) }
  ending = run(options) catch e {
    return match e {
      BadInput(bad) => io.report(1, "bags: {system.unquoted_line(bad.message)}")
      io.Error(error) => io.report(1, "bags: {error}")
    }
  }

  match ending {
    :quit => 0
    :interrupted => 130  // as a shell reports Ctrl-C
  }
}
