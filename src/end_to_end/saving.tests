// The plan is saved at each change, and outlasts a kill, a power cut or a full disk.
import server/scenarios { becomes_true, read_file, run_command, write_file }
import ../main { with_files }
import ./desk { at_noon, press, quit, refusal, screen, start }
import ./disk { plan_file }

test "a pick that was confirmed is kept, however the program ends" with scenarios {
  with_files(() => {
    program = start()
    press(program, "1", "Booked 1 bag for Cy")
    match each(0..3) {
      0 => quit(program)
      1 => program.signal(:kill)
      else => scenarios.power_loss()
    }

    press(start(), "\t", "QR1 QR2")
  })
}

test "a full disk is shown, and the work is saved once there's room" with scenarios {
  with_files(() => {
    program = start()
    scenarios.set_disk_fault(:full)
    press(program, "1", "NOT SAVED")
    scenarios.set_disk_fault(:ok)
    expect becomes_true(5s, () => not screen(program).contains("NOT SAVED"))
    program.signal(:kill)
    press(start(), "\t", "QR1 QR2")
  })
}

test "quitting with unsaved work is a failure, and leaves the last plan whole" with scenarios {
  with_files(() => {
    program = start()
    press(program, "1", "7 bags waiting")
    scenarios.set_disk_fault(:full)
    program.type_text("\x1b[B1q")
    expect program.wait_for_exit(5s) == 1
    scenarios.set_disk_fault(:ok)
    press(start(), "", "7 bags waiting")
  })
}

test "a plan that can't be read is left as it is" with scenarios {
  with_files(() => {
    write_file(plan_file, "[")
    expect run_command(at_noon, has_terminal: true).exit_code == 1
    expect refusal().contains("plan.json can't be read") and read_file(plan_file) == "["
  })
}
