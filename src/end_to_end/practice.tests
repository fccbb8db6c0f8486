// Practice, which is a run with --at, is kept apart from real work.
import server/scenarios { write_file }
import ../main { with_oslo }
import ./desk {
  at_noon, book_both, for_real, harmless_refusal, press, quit, quit_unsaved, screen, start,
  taken_over,
}
import ./disk { plan_file, remove_folder, written }

const plan_of_no_kind = `{"hub":"FRA","canceled":[],"groups":[]}`

// Expects a start to say that the plan is of the other kind, and to change nothing.
fn check_other_kind(arguments: Str) {
  expect harmless_refusal(arguments)
    == if arguments == for_real {
      "bags: this plan is practice, since it was begun with --at. To begin real work, delete rerouted/\n"
    } else {
      "bags: this plan is real, so leave out --at, or practice on a copy of the three files\n"
    }
}

test "a real plan can't be opened for practice, or a practice plan for real" with scenarios {
  with_oslo(() => {
    (first, second) = each((for_real, at_noon), (at_noon, for_real))
    quit(start(first))
    check_other_kind(second)
    quit(start(first))
  })
}

test "an older plan opens either way, until it's saved for real" with scenarios {
  with_oslo(() => {
    write_file(plan_file, plan_of_no_kind)
    quit(book_both())
    quit(start(for_real))
    check_other_kind(at_noon)
  })
}

test "a practice run that's left open doesn't save over real work begun after it" with scenarios {
  with_oslo(() => {
    practice = start()
    remove_folder("day/rerouted")
    quit(start(for_real))
    before = written()
    press(practice, "1", "Booked 1 bag for Ann")
    expect written() == before
    expect screen(practice).contains(taken_over)
    practice.type_text("q")
    expect practice.wait_for_exit(5s) == 1 and written() == before
  })
}

test "a practice run doesn't save over a real plan that's copied in" with scenarios {
  with_oslo(() => {
    practice = start()
    write_file(plan_file, written()[plan_file].replace("practice", "real"))
    before = written()
    press(practice, "1", "NOT SAVED: this plan is real")
    quit_unsaved(practice)
    expect written() == before
  })
}

data Visit { is_real: Bool, cancels: Bool, is_killed: Bool }
type Visits = List<Visit> where it.size <= 4

test "whatever runs follow, none changes a plan of the other kind" (is_older: Bool, visits: Visits)
    with scenarios {
  with_oslo(() => {
    if is_older { write_file(plan_file, plan_of_no_kind) }
    var is_real: Bool? = none
    for visit in visits {
      arguments = if visit.is_real { for_real } else { at_noon }
      if is_real == (not visit.is_real) {
        check_other_kind(arguments)
        continue
      }

      program = start(arguments)
      if visit.cancels { press(program, "\t\trcy", "Canceled SK1.") }
      if visit.is_killed { program.signal(:kill) } else { quit(program) }
      if visit.is_real or not is_older { is_real = visit.is_real }
    }
  })
}
