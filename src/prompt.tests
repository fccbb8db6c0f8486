import ./world

// LH1 is in the air for 100 minutes.
fn entered(field: Field, text: Str) -> Update {
  read_update(field, text, world.network().flights[world.flight("LH1")])
}

test "one number moves both times, and two give each its own" {
  (text, departure, arrival): (Str, Minutes, Minutes) = each(
    ("40", 40, 40),
    (" 0  25 ", 0, 25),
    ("0", 0, 0),
    ("-180 +2880", -180, 2880),
    ("99 0", 99, 0),
  )
  expect entered(:delay, text) == Update { delay: Delay { departure, arrival } }
}

test "any other delay is refused, with its reason" {
  expect entered(
    :delay,
    each("", " ", "soon", "1.5", "1 2 3", "1,2", "5 x", "- 5"),
  ) fails :not_minutes
  expect entered(:delay, each("2881", "-181", "0 2881", "-181 0")) fails :out_of_range
  expect entered(:delay, each("100 0", "0 -100", "2880 -180")) fails :lands_too_soon
}

test "space is a whole number, 0 or more" {
  expect entered(:space, "0") == Update { spare: 0 }
  expect entered(:space, " 5000 ") == Update { spare: 5000 }
  expect entered(:space, each("", "-1", "1.5", "1 2", "99999999999999999999")) fails :not_space
}
