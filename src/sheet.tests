fn only_row(cell: Str) -> Row { rows("a.csv", "x,y\n{cell},1\n", ["x"])[0] }

test "a spreadsheet's export is read, whatever its separator, case and spacing" {
  found = rows("a.csv", "\u{feff}Note; Code \r\nhi; lh 400 \r\n;\r\n;ba9\r\n", ["code"])
  expect found.map(row => row.code("code")) == ["LH400", "BA9"]
  expect found[1].problem("no").message == "a.csv, line 4: no"
}

test "a broken file is refused" {
  expect rows("a.csv", "x,y\n1,2\n", ["z"]) fails BadInput { message: "a.csv has no column z" }
  expect rows("a.csv", "", ["z"]) fails BadInput { .. }
  expect rows("a.csv", "x,y\n1,2\n3\n", ["x"]) fails BadInput { .. }
}

test "a count is a whole number, 0 or more" {
  expect only_row("0").count("x") == 0
  expect only_row(each("-1", "1.5", "many", "", "9".repeat(30))).count("x") fails BadInput { .. }
}

test "a cell can't hold a path or steer a terminal" {
  expect only_row("../x").code("x") fails BadInput { .. }
  expect only_row(each("a\x1b[2J", "\"a\nb\"")).text("x") fails BadInput { .. }
}
