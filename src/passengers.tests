import ./sheet { BadInput }
import ./world

fn from_rows(rows: Str) -> List<Passenger> {
  read("tag,booking,passenger,destination\n{rows}", world.network(), world.airport("FRA"))
}

test "each passenger has her bags" {
  expect world.stranded().map(passenger => passenger.tags.size) == [2, 2, 1, 3]
}

test "a passenger's bags are gathered however her name is typed, and wherever they're listed" {
  found = from_rows("1,AAA,Zoë Li,JFK\n2,BBB,Bo,JFK\n3,aaa, ZOE\u{308} LI ,jfk")
  expect found.map(passenger => passenger.tags) == [["1", "3"], ["2"]]
}

test "a name is the same with other spaces inside it, or in Turkish capitals" {
  (first, second) = each(
    ("Ada King", "Ada  King"),
    ("Ada King", "Ada\u{a0}King"),
    ("Işık", "IŞIK"),
    ("ipek", "İPEK"),
  )
  expect from_rows("1,AAA,{first},JFK\n2,AAA,{second},JFK").size == 1
}

test "spaces and punctuation don't count in a name" {
  (first, second) = each(
    ("Jan de Vries", "Jan DeVries"),
    ("山田 太郎", "山田太郎"),
    ("O'Neil", "O’Neil"),
    ("Ann-Lee", "Ann Lee"),
    ("?", "-"),
  )
  expect from_rows("1,AAA,{first},JFK\n2,AAA,{second},JFK").map(found => copy found.name) == [first]
}

test "accents, other marks, digits and the order count in a name" {
  (first, second) =
    each(("René", "Rene"), ("राम", "रमा"), ("Ann Lee", "Lee Ann"), ("Child 1", "Child 2"))
  expect from_rows("1,AAA,{first},JFK\n2,AAA,{second},JFK").size == 2
}

// Each row has ways of typing one thing.
const spellings: List<List<Text>> = [
  ["a", "A"],
  ["i", "I", "İ", "I\u{307}"],
  ["ı", "I"],
  ["ë", "Ë", "e\u{308}", "E\u{308}"],
  ["ß", "SS"],
  ["σ", "ς", "Σ"],
  [" ", "  ", "\u{a0}", " \u{3000}"],
]

test "however a name is typed, its bags are one passenger's" (letters: List<(u8, u8)>) {
  var first = "x", second = "X"
  for (letter, way) in letters {
    ways = spellings[letter % spellings.size]
    first.add(ways[0])
    second.add(ways[way % ways.size])
  }

  found = from_rows("1,AAA,{first},JFK\n2,AAA,{second},JFK\n3,AAA,{first}a,JFK")
  expect found.map(passenger => passenger.tags) == [["1", "2"], ["3"]]
}

// Each row has ways of typing one letter or digit, and no run of them spells another.
const characters: List<List<Text>> = [
  ["e", "E"],
  ["é", "É", "e\u{301}"],
  ["र"],
  ["रा", "र\u{200d}ा"],
  ["山"],
  ["1"],
  ["2"],
]

// The last two are symbols with marks of their own.
const fillers: [Str] = ["", " ", "-", "'", "’", ".", "・", "\u{200b}", "=\u{338}", "❤\u{fe0f}"]

data Typed { character: u8, way: u8, filler: u8 }
type Name = List<Typed> where it.size <= 3

fn spell(name: [Typed]) -> Text {
  var text = "x"
  for typed in name {
    ways = characters[typed.character % characters.size]
    text.add("{ways[typed.way % ways.size]}{fillers[typed.filler % fillers.size]}")
  }

  text
}

test "two names are one just if their letters and digits are" (first: Name, other: Name) {
  plain = first.map(typed => Typed { ..typed, way: 0, filler: 0 })
  second: List<Typed> = each(plain, plain.reversed(), other)
  is_same = first.map(typed => typed.character % characters.size)
    == second.map(typed => typed.character % characters.size)
  expect (from_rows("1,AAA,{spell(first)},JFK\n2,AAA,{spell(second)},JFK").size == 1) == is_same
}

test "namesakes, and people who share a booking, are different passengers" {
  expect from_rows("1,AAA,Bo,JFK\n2,BBB,Bo,SYD\n3,AAA,Cy,JFK").size == 3
}

test "a wrong bag is refused, with its line" {
  expect from_rows("1,AAA,Bo,JFK\n1,BBB,Cy,JFK") fails BadInput {
    message: "bags.csv, line 3: the tag 1 is listed twice",
  }

  expect from_rows("1,AAA,Bo,FRA") fails BadInput {
    message: "bags.csv, line 2: 1 is already at its destination",
  }

  expect from_rows("1,AAA,Bo,JFK\n2,AAA,Bo,SYD") fails BadInput {
    message: "bags.csv, line 3: Bo has bags for two destinations, so they can't stay together",
  }
}
