// The Queue page says why a key is refused, and when it has little to offer.
import server/scenarios { write_file }
import ../main { with_oslo }
import ../oslo
import ./desk { after, at_time, press, quit, screen, start }

test "an offer that the clock has just replaced can't be picked for a moment" with scenarios {
  with_oslo(() => {
    program = start(at_time("18:14:58"))
    expect screen(program).contains("1 Earliest: arrives Thu")
    press(program, "", "1 Earliest: arrives Fri")
    scenarios.wait(1s)
    press(program, "1", "That offer has just changed. Check it, and pick again.")
    expect screen(program).contains("2 bags waiting")
    scenarios.wait(2s)
    press(program, "1", "Booked 1 bag for Ann on SK4.")
  })
}

test "a refused join says so if the other bags came on different flights" with scenarios {
  with_oslo(() => {
    write_file("day/bags.csv", oslo.bags_csv.replace("BBB,Bob", "AAA,Ann"))
    program = start()
    press(program, "s\r11", "No bags are waiting.")
    quit(program)

    later = start(at_time("19:30"))
    press(later, "\t\t\x1b[B\x1b[Bcy", "Canceled SK3. 2 bags returned")
    press(
      later,
      "\tj",
      "This passenger's other bags came here on different flights, so they can't be\njoined.",
    )
  })
}

test "a refused join says so if there are no other bags" with scenarios {
  with_oslo(() => {
    program = start()
    press(program, "j", "This passenger has no other bags waiting in the same place.")
    quit(program)
  })
}

test "once only the direct flight is open, 2 is refused, and d defers and recalls" with scenarios {
  with_oslo(() => {
    program = start(at_time("18:30"))
    press(program, "2", "No route has fewer transfers.")
    expect screen(program).contains("2 bags waiting")

    press(program, "d\x1b[Fd", "Recalled Ann.")
    expect after(program, "").lines()[2].contains("Ann 1 TOS")
    press(program, "\t", "No bags are booked.")
  })
}

test "with no flights, nobody has a route" with scenarios {
  with_oslo(() => {
    write_file("day/flights.csv", oslo.flights_csv.lines()[0])
    program = start(at_time("18:30"))
    expect after(program, "").count("TOS no route") == 2
    press(program, "\t\t", "There are no flights.")
  })
}
