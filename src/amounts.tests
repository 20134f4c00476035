import json
import ./flag { Flag }
import ./values { filled, meets }

test "an exported amount isn't read as another sum" {
  quoted = json.quote(each("1.200", "-12.500", " 999.000 ", "1.23457E+6", "1e3"))
  row = "\{\"a\":{quoted},\"items\":[\{\"a\":{quoted}}]}"
  expect filled("a | money", row) fails Flag { field: "a", problem: :not_a_number }
  expect filled("total items.a", row) fails Flag { field: "items[0].a", problem: :not_a_number }
  expect meets("a >= 100", row) fails Flag { field: "a", problem: :not_a_number }
}

fn as_money(value: Str) -> Text { filled("a | money", "\{\"a\":{value}}") }

test as_money {
  `"0.500"`    => "0.50"
  `"1200.000"` => "1,200.00"
  `"1.20"`     => "1.20"
  `"1.2000"`   => "1.20"
  `1.200`      => "1.20"
  `1e3`        => "1,000.00"
}

expect filled("a", `{"a":"1.200"}`) == "1.200"
expect meets(each(`a == "1.200"`, "b == 1.200"), `{"a":"1.200","b":1.2}`)

test "totals are exact" {
  row = `{"a":[{"b":0.1},{"b":"0.2"},{"b":1000}],"none":[]}`
  expect filled("total a.b", row) == "1000.3"
  expect filled("total a.b | money", row) == "1,000.30"
  expect filled("total none.b", row) == "0"
  expect filled("count a", row) == "3"
}

test "a total never skips an item, or overflows" {
  expect filled("total a.b", `{"a":[{"b":1},{}]}`) fails Flag { field: "a[1].b", problem: :missing }
  expect filled("total a.b", `{"a":[{"b":9e14},{"b":9e14}]}`) fails Flag {
    field: "a[].b",
    problem: :too_large,
  }
}

type Cents = Int where -1_000_000_000_000 <= it <= 1_000_000_000_000

fn written(cents: Int) -> Text {
  sign = if cents < 0 { "-" } else { "" }
  "{sign}{cents.abs() / 100}.{(cents.abs() % 100).zero_pad(2)}"
}

test "a total is printed and compared as the sum of its cents" (
  amounts: List<Cents>,
  limit: Cents,
) {
  row = "\{\"a\":[" + amounts.map(cents => "\{\"b\":{written(cents)}}").join(",") + "]}"
  total = amounts.sum()
  expect filled("total a.b | money", row).replace(",", "") == written(total)
  expect meets("total a.b == {written(total)}", row)
  expect meets("total a.b < {written(limit)}", row) == (total < limit)
}

table Sign | written: Str {
  unsigned | ""
  plus     | "+"
  minus    | "-"
}

table Exponent | written: Str {
  small        | "e1"
  capital      | "E+2"
  negative     | "e-1"
  zero         | "E0"
}

type Digit = Int where 0 <= it <= 9
type Digits = List<Digit> where it.size <= 4

fn spelled(digits: [Digit]) -> Text { digits.map(digit => "{digit}").join("") }

// Whether that's how a whole number is written where a point separates the thousands.
fn is_european_thousands(number: Str) -> Bool {
  whole = number.replace(".", "").to_int() else return false
  whole >= 1_000 and whole.with_commas().replace(",", ".") == number
}

test "a quoted number is used just when it can only mean one sum, and then as that sum" (
  whole: Digits,
  places: Digits?,
  exponent: Exponent?,
) {
  digits = spelled(whole) + if places is some(after) { ".{spelled(after)}" } else { "" }
  number = "{each(Sign.all).written}{digits}{exponent?.written else ""}"
  quoted = json.quote(each("", " ", "\u{a0}") + number + " ")
  row = "\{\"a\":{quoted},\"items\":[\{\"a\":{quoted}}]}"
  if number.is_empty() { return }  // That's missing.

  if exponent is none and not is_european_thousands(digits) and Amount.read(number) is some(sum) {
    expect filled("total items.a", row) == sum.text().without_trailing_zeros()
    expect meets("a == {sum.text()}", row)
  } else {
    expect filled(each("a | money", "total items.a"), row) fails Flag { problem: :not_a_number, .. }
    expect meets(each("a > 0", "total items.a > 0"), row) fails Flag { problem: :not_a_number, .. }
  }
}
