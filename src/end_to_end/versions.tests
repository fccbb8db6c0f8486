// Plans that other versions of the program saved.
import server/scenarios { write_file }
import ../main { with_oslo }
import ../oslo { sk1, sk2, sk3 }
import ./desk {
  after, at_noon, at_time, book_both, harmless_refusal, quit, reinstate, screen, start,
  start_and_accept, start_on_flights, start_with_report,
}
import ./disk { oslo_keys, plan_file, planned_on, saved_groups, written }

// As it was saved before departures were, with T1 on SK2 SK3, and T2 on SK1 SK3.
const plan_of_two = """
  \{"hub":"FRA","canceled":[],"groups":[
  \{"passenger":0,"tags":["T1"],"flights":["{sk2}","{sk3}"],
  "picked_at":["2027-01-07T11:00:01Z","2027-01-07T11:00:01Z"],
  "is_deferred":false,"is_waiting":false},
  \{"passenger":1,"tags":["T2"],"flights":["{sk1}","{sk3}"],
  "picked_at":["2027-01-07T11:00:02Z","2027-01-07T11:00:02Z"],
  "is_deferred":false,"is_waiting":false}],
  "kind":"practice","delays":\{},"spaces":\{},"lost_routes":[]}
  """

test "a plan from before updates opens with its picks, and asks nothing" with scenarios {
  with_oslo(() => {
    write_file(plan_file, """
      \{"hub":"FRA","canceled":[],"groups":[\{"passenger":0,"tags":["T1"],
      "flights":["{sk2}","{sk3}"],
      "picked_at":["2027-01-07T11:00:00Z","2027-01-07T11:00:00Z"],
      "is_deferred":false,"is_waiting":false}],"kind":"practice"}
      """)
    expect after(start(at_time("12:10")), "\t").contains("Ann 1 TOS Thu 23:00 SK2 SK3")
  })
}

test "a flight that was canceled before its routes were saved comes back empty" with scenarios {
  with_oslo(() => {
    write_file(plan_file, """
      \{"hub":"FRA","canceled":["{sk3}"],"groups":[
      \{"passenger":0,"tags":["T1"],"flights":[],"picked_at":[],
      "is_deferred":false,"is_waiting":true},
      \{"passenger":1,"tags":["T2"],"flights":[],"picked_at":[],
      "is_deferred":false,"is_waiting":true}],
      "kind":"practice","delays":\{},"spaces":\{}}
      """)
    program = start_on_flights("12:10")
    expect reinstate(program, "SK3") == "Reinstated SK3, with no bags on it."
    expect screen(program).contains("2 bags waiting")
  })
}

test "a plan from before departures were saved opens with its picks" with scenarios {
  with_oslo(() => {
    write_file(plan_file, plan_of_two)
    booked = after(start(at_time("12:10")), "\t")
    expect booked.contains("Ann 1 TOS Thu 23:00 SK2 SK3")
    expect booked.contains("Bob 1 TOS Thu 23:00 SK1 SK3")
  })
}

test "one passenger who is two in an older plan counts as a corrected name" with scenarios {
  with_oslo(() => {
    write_file("day/bags.csv", oslo.jan_csv)
    write_file(plan_file, plan_of_two)
    before = written()
    (asking, report) = start_with_report("12:10")
    expect report.contains("Jan de Vries is off SK2 SK3.")
    expect report.contains("Jan de Vries is off SK1 SK3.")
    quit(asking)
    expect written() == before

    (accepted, _) = start_and_accept("12:10")
    expect after(accepted, "").contains("Jan de Vries 2 TOS Fri 11:30 direct")
    expect saved_groups() == ["T1 T2"] and oslo_keys.all(key => planned_on(key) == [])
  })
}

test "a plan with a field from a newer version stops the start" with scenarios {
  with_oslo(() => {
    quit(book_both())
    write_file(plan_file, written()[plan_file].replace(`"hub":`, `"later":1,"hub":`))
    message = harmless_refusal(at_noon)
    expect message.contains("plan.json can't be read")
    expect message.contains("a newer one may have saved it")
  })
}
