// Several screens are opened on one folder, and none saves over another's work.
import server/scenarios { HostProcess, becomes_true, start_command }
import ../main { with_files, with_oslo }
import ../oslo { sk3, sk4 }
import ./desk {
  after, at_noon, for_real, press, quit, quit_unsaved, refusal, screen, start, taken_over,
}
import ./disk { oslo_keys, planned_on, remove_folder, tags_on, written }

test "of two agents who start at once, only one gets the bags" with scenarios {
  with_files(() => {
    programs = List.filled_by(2, _ => start_command(at_noon, has_terminal: true))
    scenarios.wait(1s)
    expect programs.count(program => program.exit_code() == 1) == 1
    expect refusal() == "bags: these bags are already open on another screen\n"
    quit(programs.first_where(program => program.exit_code() is none) else panic("both ended"))
    quit(start())
  })
}

test "a screen that's left open doesn't save over one that started over" with scenarios {
  with_oslo(() => {
    forgotten = start()
    remove_folder("day/rerouted")
    newer = start()
    press(newer, "11", "Booked 1 bag for Bob on SK1 SK3.")
    has_quit = each(false, true)
    if has_quit { quit(newer) }

    before = written()
    press(forgotten, "d", "Deferred Ann.")
    expect written() == before
    expect screen(forgotten).contains(taken_over)
    quit_unsaved(forgotten)
    if not has_quit { quit(newer) }
    expect written() == before
  })
}

test "a screen that keeps trying to save doesn't save over one that started over" with scenarios {
  with_oslo(() => {
    forgotten = start()
    press(forgotten, "1", "Booked 1 bag for Ann")
    remove_folder("day/rerouted")
    press(forgotten, "1", "NOT SAVED")
    newer = start()
    press(newer, "2", "Booked 1 bag for Ann on SK4.")
    scenarios.wait(5s)
    expect oslo_keys.flat_map(key => planned_on(key)) == ["T1"] and planned_on(sk4) == ["T1"]
    expect oslo_keys.all(key => tags_on(key) == planned_on(key))

    before = written()
    quit(newer)
    quit_unsaved(forgotten)
    expect written() == before
  })
}

test "a screen in the middle of a save doesn't save over one that started over" with scenarios {
  with_oslo(() => {
    forgotten = start()
    scenarios.set_disk_fault(:slow(10s))
    forgotten.type_text("1")
    scenarios.wait(1s + 10s * each(0..5))
    scenarios.set_disk_fault(:ok)
    remove_folder("day/rerouted")
    press(start(), "2", "Booked 1 bag for Ann on SK4.")
    before = written()
    scenarios.wait(15s)
    expect written() == before and screen(forgotten).contains(taken_over)
  })
}

test "a screen carries on in a new, empty folder, until another starts there" with scenarios {
  with_oslo(() => {
    program = start()
    remove_folder("day/rerouted")
    press(program, "1", "NOT SAVED")
    scenarios.main_host().edit_disk(disk => { disk.folders["day/rerouted"] = true })
    expect becomes_true(3s, () => not screen(program).contains("NOT SAVED"))
    press(program, "1", "Booked 1 bag for Bob")
    expect tags_on(sk3) == ["T1", "T2"]

    newer = start()
    if each(false, true) { quit(newer) }
    before = written()
    press(program, "u", taken_over)
    expect written() == before
  })
}

// Each number chooses among the open screens.
type Turn = open | start_over | defer(u8) | leave(u8) | wait
type Turns = List<Turn> where it.size <= 8

test "whatever several screens do, just the last to start can save" (is_real: Bool, turns: Turns)
    with scenarios {
  with_oslo(() => {
    arguments = if is_real { for_real } else { at_noon }
    var screens = List<HostProcess>(), unsaved = List<HostProcess>(), saver: HostProcess? = none
    for turn in List.filled(1, Turn.open) + [Turn.start_over, Turn.open] + turns {
      before = written()
      match turn {
        :open if saver is none => {
          screens.push(start(arguments))
          saver = screens[screens.size - 1]
        }
        :open => expect refusal(arguments).contains("already open") and written() == before
        :start_over => {
          remove_folder("day/rerouted")
          saver = none
        }
        :defer(which) if not screens.is_empty() => {
          program = screens[which % screens.size]
          shown = after(program, "d")
          expect (written() != before) == (program == saver)
          expect shown.contains("NOT SAVED") == (program != saver)
          expect shown.contains(taken_over) == (program != saver and not before.is_empty())
          if program != saver { unsaved.push(program) }
        }
        :leave(which) if not screens.is_empty() => {
          program = screens.remove(which % screens.size)
          if unsaved.has(program) { quit_unsaved(program) } else { quit(program) }
          if program == saver { saver = none }
          expect written() == before
        }
        else => {
          scenarios.wait(3s)
          expect written() == before
        }
      }
    }
  })
}
