// The loading lists on disk follow the plan, whatever happens to them or to their flights' rows.
import server/scenarios { becomes_true, write_file }
import ../main { with_files, with_oslo }
import ../oslo { sk1, sk2, sk3, sk4 }
import ./desk { at_time, press, quit, screen, start }
import ./disk {
  list_file, list_of, lists_folder, oslo_keys, planned_on, remove_folder, tags_on, written,
}

// Puts a folder where a flight's list would go.
fn block_list(key: Str) {
  scenarios.main_host().edit_disk(disk => {
    _ = disk.files.swap_remove(list_file(key))
    disk.files["{list_file(key)}/in-the-way"] = []
  })
}

fn is_blocked(key: Str) -> Bool {
  scenarios.main_host().edit_disk(disk => disk.is_folder(list_file(key)))
}

fn remove_row(key: Str) {
  rows = oslo.flights_csv.lines().filter(row => not key.ends_with(row.cut(',').0))
  write_file("day/flights.csv", rows.join("\n"))
}

test "each flight with bags has a list on disk, which follows a cancellation" with scenarios {
  with_files(() => {
    program = start()
    press(program, "1", "Booked 1 bag for Cy")
    expect list_of("2027-01-07-FRA-QR1").ends_with("C1   Cy         CCC      SYD  -          QR2\n")
    expect list_of("2027-01-08-DOH-QR2").ends_with("QR1        deliver\n")
    expect list_of("2027-01-07-FRA-LH1") == ""

    press(program, "\t\tcy", "Canceled QR1.")
    expect list_of("2027-01-07-FRA-QR1").ends_with("CANCELED. Load nothing.\n")
    expect list_of("2027-01-08-DOH-QR2").ends_with("No bags to load.\n")
  })
}

test "a list on disk follows each bag that's added or taken back" with scenarios {
  with_files(() => {
    program = start()
    press(program, "/Ada\r2", "Booked 2 bags for Ada on LH4.")
    with_ada = list_of("2027-01-08-FRA-LH4")
    press(program, "/Bo\r1", "Booked 2 bags for Bo on LH1 BA1.")
    press(program, "u2", "Booked 2 bags for Bo on LH4.")
    expect ["A1", "A2", "B1", "B2"].all(tag => list_of("2027-01-08-FRA-LH4").count("\n{tag} ") == 1)
    press(program, "u", "Returned 2 bags for Bo")
    expect list_of("2027-01-08-FRA-LH4") == with_ada
  })
}

test "a list that a failed save replaced is put right when the change is undone" with scenarios {
  with_files(() => {
    program = start()
    press(program, "1", "Booked 1 bag for Cy")
    scenarios.set_disk_fault(:error_after(each(0..6)))
    press(program, "u", "NOT SAVED")
    press(program, "1", "Booked 1 bag for Cy")
    scenarios.set_disk_fault(:ok)
    expect becomes_true(5s, () => not screen(program).contains("NOT SAVED"))
    expect list_of("2027-01-07-FRA-QR1").contains("C1")
    expect list_of("2027-01-08-DOH-QR2").contains("C1")
  })
}

test "wherever a change is cut off, the next start makes the lists match the plan" with scenarios {
  with_files(() => {
    program = start()
    press(program, "1", "Booked 1 bag for Cy")
    scenarios.set_disk_fault(:slow(100ms))
    program.type_text("u")
    scenarios.wait(50ms + 100ms * each(0..7))
    scenarios.power_loss()
    scenarios.set_disk_fault(:ok)

    is_booked = screen(start()).contains("7 bags waiting")
    expect list_of("2027-01-07-FRA-QR1").contains("C1") == is_booked
    expect list_of("2027-01-08-DOH-QR2").contains("C1") == is_booked
  })
}

test "a list that can't be written holds up no other, and deleted lists come back" with scenarios {
  with_oslo(() => {
    program = start()
    block_list(sk2)
    press(program, "1", "NOT SAVED")
    expect tags_on(sk3) == ["T1"]

    remove_folder(list_file(sk2))
    expect becomes_true(3s, () => not screen(program).contains("NOT SAVED"))
    expect tags_on(sk2) == ["T1"]

    remove_folder(lists_folder)
    press(program, "1", "Booked 1 bag for Bob")
    expect tags_on(sk1) == ["T2"] and tags_on(sk2) == ["T1"] and tags_on(sk3) == ["T1", "T2"]
    quit(program)
  })
}

test "a list that was cut off keeps no bag once its flight's row is removed" with scenarios {
  with_oslo(() => {
    program = start()
    press(program, "1", "Booked 1 bag for Ann on SK2 SK3.")
    stale = list_of(sk2)
    press(program, "u", "Returned 1 bag")
    quit(program)
    write_file(list_file(sk2), stale)
    write_file(list_file("notes"), "T1 has a torn handle.")
    remove_row(sk2)

    press(start(at_time("12:10")), "1", "Booked 1 bag for Ann on SK1 SK3.")
    expect oslo_keys.filter(key => list_of(key).contains("T1")) == [sk1, sk3]
    expect list_of(sk2).ends_with("No bags to load.\n")
    expect list_of("notes") == "T1 has a torn handle."
  })
}

test "whichever row is removed, a start mends every old list and no other file" with scenarios {
  with_oslo(() => {
    // Every flight gets a list with a bag on it, which is put back once the bag has come off.
    program = start()
    press(program, "2", "Booked 1 bag for Ann on SK4.")
    direct = list_of(sk4)
    press(program, "u11", "Booked 1 bag for Bob on SK1 SK3.")
    stale = [list_of(sk1), list_of(sk2), list_of(sk3), direct]
    is_canceled = each(false, true)
    press(program, if is_canceled { "\t\t/SK3\rcy" } else { "\tuu" }, "2 bags waiting")
    quit(program)
    for at, key in oslo_keys { write_file(list_file(key), stale[at]) }

    // Each of these has a list's name or its text, but not both.
    others: [(Text, Text)] = [
      ("2027-01-07-FRA-NOTES", "T1 has a torn handle."),
      ("{sk4} copy", direct),
      ("{sk4}-2", direct),
      ("COPY-OF-MY-OLD-LIST", direct),
    ]
    for (name, text) in others { write_file(list_file(name), text) }

    removed = each(oslo_keys)
    remove_row(removed)
    again = start()
    for key in oslo_keys {
      ending = if is_canceled and key == sk3 {
        "CANCELED. Load nothing.\n"
      } else {
        "No bags to load.\n"
      }

      expect tags_on(key) == [] and list_of(key).ends_with(ending)
    }

    for (name, text) in others { expect list_of(name) == text }

    before = written()
    scenarios.remove_file(list_file(removed))
    press(again, "d", "Deferred")
    expect list_of(removed) == before[list_file(removed)]
  })
}

// Each number chooses a flight.
type Mishap = block(u8) | unblock(u8) | delete(u8) | delete_all
type Mishaps = List<Mishap> where it.size <= 2
type Save = pick | undo | defer | restart
type Rounds = List<(Mishaps, Save)> where it.size <= 5

fn key_of(choice: u8) -> Str { oslo_keys[choice % oslo_keys.size] }

fn suffer(mishap: Mishap) {
  match mishap {
    :block(which) => block_list(key_of(which))
    :unblock(which) => remove_folder(list_file(key_of(which)))
    :delete(which) => if list_of(key_of(which)) != "" {
      scenarios.remove_file(list_file(key_of(which)))
    }
    :delete_all => remove_folder(lists_folder)
  }
}

test "whatever befalls the lists, the next save mends each that it can" (rounds: Rounds)
    with scenarios {
  with_oslo(() => {
    rows = List.filled_by(8, at => "T{at},PNR,N{at},TOS\n")
    write_file("day/bags.csv", oslo.no_bags_csv + rows.join(""))
    var program = start(), listed = Set<Text>()
    for (mishaps, save) in [(List<Mishap>(), Save.pick)] + rounds {
      for mishap in mishaps { suffer(mishap) }
      match save {
        :pick => program.type_text("1")
        :undo => program.type_text("ud")  // The d makes a change even if there's no pick to undo.
        :defer => program.type_text("d")
        :restart => {
          program.signal(:kill)

          // A new run can't know of an empty list that's gone.
          listed.retain(key => list_of(key) != "")
          program = start()
        }
      }

      scenarios.wait(100ms)  // This is too soon for a retry to have helped.
      listed.extend(oslo_keys.filter(key => planned_on(key) != []).map(key => Text(key)))
      for key in oslo_keys.filter(key => not is_blocked(key)) {
        expect tags_on(key) == planned_on(key)
        expect list_of(key).ends_with("No bags to load.\n")
          == (listed.has(key) and planned_on(key) == [])
      }

      expect screen(program).contains("NOT SAVED") == listed.any(key => is_blocked(key))
      booked = [sk3, sk4].sum(key => planned_on(key).size)
      expect screen(program).contains("{rows.size - booked} bags waiting")
    }
  })
}
