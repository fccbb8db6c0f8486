// Flights are canceled on the Flights page, and `r` reinstates them with their bags.
import server/scenarios { write_file }
import ../main { with_oslo }
import ../oslo { sk1, sk2, sk3, sk4 }
import ./desk {
  after, bag_pages, book_both, cancel, enter, enter_harmless, on_flights, press, quit, reinstate,
  start_on_flights,
}
import ./disk { list_of, oslo_keys, tags_on }

test "reinstating the wrong flight leaves the lists as they were" with scenarios {
  with_oslo(() => {
    program = on_flights(book_both())
    before = oslo_keys.map(key => list_of(key))
    cancel(program, "SK3")
    expect reinstate(program, "SK3")
      == "Reinstated SK3. 2 bags put back. That also changes the load on SK1 SK2."
    expect oslo_keys.map(key => list_of(key)) == before

    pages = bag_pages(program)
    expect pages.contains("No bags are waiting.")
    expect pages.contains("Ann 1 TOS Thu 23:00 SK2 SK3")
    expect pages.contains("Bob 1 TOS Thu 23:00 SK1 SK3")
  })
}

test "bags that were booked since aren't put back, even if that was undone" with scenarios {
  with_oslo(() => {
    program = on_flights(book_both())
    cancel(program, "SK3")
    press(program, "/Ann\r\t1", "Booked 1 bag for Ann on SK4.")
    is_undone = each(false, true)
    press(program, if is_undone { "u\t\t" } else { "\t\t" }, "Departs")
    expect reinstate(program, "SK3")
      == "Reinstated SK3. 1 bag put back. That also changes the load on SK1."
    expect tags_on(sk1) == ["T2"] and tags_on(sk2) == [] and tags_on(sk3) == ["T2"]
    if is_undone {
      press(program, "/\r\t1", "Booked 1 bag for Ann on SK2 SK3.")
    } else {
      expect tags_on(sk4) == ["T1"]
    }
  })
}

test "bags that are on their way go on again" with scenarios {
  with_oslo(() => {
    quit(book_both())
    program = start_on_flights("19:30")
    cancel(program, "SK3")
    expect [sk1, sk2].all(key => list_of(key).ends_with("hold\n"))
    expect reinstate(program, "SK3") == "Reinstated SK3. 2 bags put back."
    expect [sk1, sk2].all(key => list_of(key).ends_with("SK3\n")) and tags_on(sk3) == ["T1", "T2"]
  })
}

test "deferred bags are put back, and those that were split since aren't" with scenarios {
  with_oslo(() => {
    write_file("day/bags.csv", "{oslo.bags_csv}T3,AAA,Ann,TOS\n")
    roomier = oslo.flights_csv.replace("21:00,1", "21:00,2").replace("23:00,2", "23:00,3")
    write_file("day/flights.csv", roomier)
    program = on_flights(book_both(anns_bags: "2 bags"))
    cancel(program, "SK3")
    press(program, "/Ann\r\ts\r", "Split off 1 bag for Ann.")
    press(program, "/Bob\rd\t\t", "Deferred Bob.")
    expect reinstate(program, "SK3")
      == "Reinstated SK3. 1 bag put back. That also changes the load on SK1."
    expect tags_on(sk3) == ["T2"] and after(program, "/\r\t").count("Ann 1 TOS") == 2

    queue = after(program, "\tu\t\t")
    expect queue.contains("Bob 1 TOS Thu 23:00 1 stop") and not queue.contains("(deferred)")
  })
}

test "bags are put back after a restart, and count as picked then" with scenarios {
  with_oslo(() => {
    first = on_flights(book_both())
    cancel(first, "SK2")
    quit(first)

    second = start_on_flights("12:10")
    expect bag_pages(second).contains("Ann 1 TOS Fri 11:30 direct")
    expect reinstate(second, "SK2")
      == "Reinstated SK2. 1 bag put back. That also changes the load on SK3."
    quit(second)

    third = start_on_flights("12:20")
    expect bag_pages(third).contains("Ann 1 TOS Thu 23:00 SK2 SK3")
    expect enter(third, "SK3", "s1").contains("Ann's 1 bag comes off SK2 SK3")
  })
}

test "only a flight's latest cancellation counts" with scenarios {
  with_oslo(() => {
    program = on_flights(book_both())
    cancel(program, "SK2")
    expect reinstate(program, "SK2").contains("1 bag put back.")
    press(program, "\t\tu\t", "Returned 1 bag for Ann")
    cancel(program, "SK2")
    expect reinstate(program, "SK2") == "Reinstated SK2, with no bags on it."
    expect bag_pages(program).contains("Ann 1 TOS Thu 23:00 1 stop")
  })
}

test "bags that came off by an update aren't put back" with scenarios {
  with_oslo(() => {
    program = on_flights(book_both())
    press(program, "/SK2\rd1\ry", "1 bag returned")
    enter_harmless(program, "SK2", "d0")
    cancel(program, "SK2")
    expect reinstate(program, "SK2") == "Reinstated SK2, with no bags on it."
    expect bag_pages(program).contains("Ann 1 TOS Thu 23:00 1 stop")
    expect tags_on(sk1) == ["T2"] and tags_on(sk3) == ["T2"]
  })
}

test "a closed flight can be delayed or canceled, and c says if it was due to have left"
    with scenarios {
  with_oslo(() => {
    quit(book_both())
    (time, has_left) = each(("15:00", true), ("13:30", false))
    program = start_on_flights(time)
    press(program, "", "Closes Thu 07 Jan 13:15, since handling at FRA takes 45m.")
    preview = enter(program, "SK1", "d10")
    expect preview.contains("SK1 stays closed.") and preview.contains("Nobody comes off.")

    question = after(program, "nc")
    expect question.contains("1 bag will return to the queue.")
    expect question.contains("It was due to have left already.") == has_left
  })
}
