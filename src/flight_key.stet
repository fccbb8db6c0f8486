// A flight's key is its local date of departure, its airport and its number, as in
// 2027-01-07-FRA-LH400. Only this module knows that form.
import zone

pub data KeyParts { date: Str, airport: Str, number: Str }

pub fn new(local_zone: zone.Zone, departs: Moment, airport: Str, number: Str) -> Text {
  "{local_zone.format("%F", departs)}-{airport}-{number}"
}

// This takes any text, since a key may come from plan.json or a file's name.
pub fn parts(key: Str) -> KeyParts {
  (rest, number) = key.cut_last('-')
  match rest.cut_last('-') {
    (date, some(airport)) => KeyParts { date, airport, number: number else "" }
    (airport, none) => KeyParts { date: "", airport, number: number else "" }
  }
}

// Returns what's the same in a daily flight's key on every day.
pub fn without_date(key: Str) -> (Text, Text) {
  found = parts(key)
  (found.airport, found.number)
}

// Returns whether a flight could have this key.
pub fn is_valid(text: Str) -> Bool {
  KeyParts { date, airport, number } = parts(text)
  is_date = date.count("-") == 2 and zone.parse_iso8601(date) is not none
  is_date and is_code(airport) and is_code(number)
}

fn is_code(text: Str) -> Bool {
  not text.is_empty() and text.bytes.all(byte => byte is 'A'..='Z' | '0'..='9')
}

expect without_date("2027-01-07-FRA-LH400") == ("FRA", "LH400")

test is_valid {
  "2027-01-07-FRA-LH400"      => true
  "2027-01-07-FRA-LH400-2"    => false
  "2027-01-07-FRA-LH400 copy" => false
  "2027-01-07-FRA-"           => false
  "2027-02-30-FRA-LH400"      => false
  "20270107-FRA-LH400"        => false
  "NOTES"                     => false
}
