import sim

fn tree(text: Str) -> Tree { Tree.read_json(text) else panic("that's JSON") }

fn tag_of(text: Str) -> tag.Tag {
  tag.parse(text) catch _ { panic("that's a tag") }
}

pub fn filled(blank: Str, row: Str) -> Text {
  :blank(parsed) = tag_of(blank) else panic("that's a blank")
  Scope.new(tree(row)).fill(parsed).text
}

fn is_met(condition: Str, row: Str) -> Bool {
  :begin_if(parsed) = tag_of("#if {condition}") else panic("#if begins a choice")
  Scope.new(tree(row)).meets(parsed)
}

expect filled("a.b", `{"a":{"b":" 1 High St\r\nLeeds "}}`) == "1 High St\nLeeds"
expect filled("a", `{"a":12.50}`) == "12.50"
expect filled("a", `{"a":0}`) == "0"
expect filled("a | left 4", `{"a":"é"}`) == "é   "
expect filled("a | left 2", `{"a":"long"}`) fails Flag { field: "a", problem: :too_wide }
expect filled("a | money | right 10", `{"a":"-1234.5"}`) == " -1,234.50"
expect filled("a | money", `{"a":" 12 "}`) == "12.00"

test "a value that's absent, null, empty or invisible is missing" {
  row = each(`{}`, `[]`, `{"a":null}`, `{"a":""}`, `{"a":" \n\u00a0"}`, `{"a":"\u200b"}`)
  missing = Flag { field: "a", problem: :missing }
  expect filled(each("a", "a | money", "a | left 5", "count a", "total a.b"), row) fails missing
  expect is_met(each("a", "not a", "a > 1", `a != "b"`), row) fails missing
  expect not is_met("has a", row)
}

test "a blank braille cell, or the place of a pasted picture, fills no blank" {
  row = each(`{"a":"\u2800"}`, `{"a":"\ufffc"}`, `{"a":" \u2800\u200b"}`)
  expect filled("a", row) fails Flag { field: "a", problem: :missing }
}

// This goes by the library's widths and letters, and not by the code's own idea of what's visible.
test "no character without a width fills a blank, and every letter with one does" {
  blank = Blank { source: :field(["a"]), filters: [] }
  var row = tree(`{}`)
  plane = each(0, 1, 14)  // The others have only ideographs and private characters.
  for code in plane * 0x1_0000..(plane + 1) * 0x1_0000 {
    c = Char.of(u32(code)) else continue
    _ = row.put("a", :text("{c}"))
    text = Scope.new(row).fill(blank).text catch _ { "" }
    if unicode.char_width(c) == 0 {
      expect text == ""
    } else if unicode.is_letter(c) and not unicode.is_default_ignorable(c) {
      expect text == "{c}"
    }
  }
}

test "a value of the wrong kind is flagged" {
  (blank, value, problem) = each(
    ("a", `true`, Problem.not_text),
    ("a", `["b"]`, Problem.not_text),
    ("a", `"b\u000cc"`, Problem.unprintable),
    ("a", `"\u001a"`, Problem.unprintable),
    ("a", `"Dear {{name}}"`, Problem.placeholder),
    ("a | money", `"1,000"`, Problem.not_a_number),
    ("a | money", `1e30`, Problem.not_a_number),
    ("a | money", `1.005`, Problem.fraction_of_a_cent),
    ("count a", `3`, Problem.not_a_list),
  )

  flag = Flag { field: "a", problem }
  expect filled(blank, "\{\"a\":{value}}") fails flag
}

test "an exported amount isn't read as another sum" {
  quoted = json.quote(each("1.200", "-12.500", " 999.000 ", "1.23457E+6", "1e3"))
  row = "\{\"a\":{quoted},\"items\":[\{\"a\":{quoted}}]}"
  expect filled("a | money", row) fails Flag { field: "a", problem: :not_a_number }
  expect filled("total items.a", row) fails Flag { field: "items[0].a", problem: :not_a_number }
  expect is_met("a >= 100", row) fails Flag { field: "a", problem: :not_a_number }
}

fn as_money(value: Str) -> Text { filled("a | money", "\{\"a\":{value}}") }

test as_money {
  `"0.500"`    => "0.50"
  `"1200.000"` => "1,200.00"
  `"1.20"`     => "1.20"
  `"1.2000"`   => "1.20"
  `1.200`      => "1.20"
  `1e3`        => "1,000.00"
}

expect filled("a", `{"a":"1.200"}`) == "1.200"
expect is_met(each(`a == "1.200"`, "b == 1.200"), `{"a":"1.200","b":1.2}`)

test "totals are exact" {
  row = `{"a":[{"b":0.1},{"b":"0.2"},{"b":1000}],"none":[]}`
  expect filled("total a.b", row) == "1000.3"
  expect filled("total a.b | money", row) == "1,000.30"
  expect filled("total none.b", row) == "0"
  expect filled("count a", row) == "3"
}

test "a total never skips an item, or overflows" {
  expect filled("total a.b", `{"a":[{"b":1},{}]}`) fails Flag { field: "a[1].b", problem: :missing }
  expect filled("total a.b", `{"a":[{"b":9e14},{"b":9e14}]}`) fails Flag {
    field: "a[].b",
    problem: :too_large,
  }
}

test "conditions" {
  row = `{"late":false,"kind":"final","due":"10.00"}`
  expect is_met(each("not late", "has late", `kind == "final"`, `kind != "Final"`), row)
  expect is_met(
    each("due == 10", "due <= 10", "due >= 10", "due > 9.99", "due < 11", "due != 9"),
    row,
  )
  expect not is_met(each("late", "due != 10", "due < 10", "due > 10", "due <= 9", "due >= 11"), row)
  expect not is_met(each(`kind == "fin"`, `kind == "finals"`, `kind != "final"`), row)
  expect is_met("kind", row) fails Flag { field: "kind", problem: :not_true_or_false }
}

test "a text equals itself, whatever spaces are around either side" {
  (value, wanted) = (each("final", "final ", " final"), each("final", "final ", "\u{a0}final"))
  expect is_met("kind == \"{wanted}\"", json.object().put("kind", value).finish())
}

// Each glyph differs from all the others, and its spellings are between the commas.
table Glyph   | spellings: Str {
  e           | "e"
  capital_e   | "E"
  cyrillic_e  | "\u{435}"
  wide_e      | "\u{ff45}"
  one_accent  | "\u{e9},e\u{301},e\u{341}"
  two_accents | "\u{1ec7},\u{ea}\u{323},e\u{323}\u{302},e\u{302}\u{323}"
  angstrom    | "\u{c5},\u{212b},A\u{30a}"
  hangul      | "\u{d55c},\u{d558}\u{11ab},\u{1112}\u{1161}\u{11ab}"
  joiner      | "\u{200d}"
  space       | " ,\u{a0},\u{202f}"
  en_space    | "\u{2002},\u{2000}"
}

fn maybe_ignored() -> Str {
  sim.one_of(["", "", "\u{200b}", "\u{2060}", "\u{feff}", "\u{ad}"])
}

fn any_spelling(glyphs: [Glyph]) -> Text {
  var text = copy maybe_ignored()
  for glyph in any_margin() + glyphs + any_margin() {
    spellings = glyph.spellings.split(',').list()
    for c in sim.one_of(spellings).chars { text.add("{c}{maybe_ignored()}") }
  }

  text
}

fn any_margin() -> List<Glyph> {
  List.filled_by(Sim.below(3), _ => sim.one_of([Glyph.space, :en_space]))
}

// The two share most of their glyphs, so that they're often equal, or nearly so.
test "two texts are equal just when they have the same glyphs, however those are spelled" (
  common: List<Glyph>,
  in_value: Glyph?,
  in_quotes: Glyph?,
) {
  quoted = spelling_with(common, in_quotes)
  for glyph in [in_value, in_quotes] {
    row = json.object().put("a", spelling_with(common, glyph)).finish()
    expect is_met("a == \"{quoted}\"", row) == (glyph == in_quotes)
    expect is_met("a != \"{quoted}\"", row) == (glyph != in_quotes)
  }
}

// A letter at each end keeps the other glyphs from being trimmed.
fn spelling_with(common: [Glyph], extra: Glyph?) -> Text {
  var glyphs: List<Glyph> = [:one_accent]
  glyphs.extend(common)
  if extra is some(glyph) { glyphs.push(glyph) }
  any_spelling(glyphs + [:e])
}

test "whatever a field holds, its blank shows something or is flagged" (sample: json.Sample) {
  blank = each("a", "a | right 9", "a | money", "count a", "total a.b")
  text = filled(blank, "\{\"a\":{json.encode(sample.tree())}}") catch flag {
    expect flag.field.starts_with("a")
    return
  }

  expect text.chars.any(c => not c.is_space() and not unicode.is_default_ignorable(c))
}

type Cents = Int where -1_000_000_000_000 <= it <= 1_000_000_000_000

fn written(cents: Int) -> Text {
  sign = if cents < 0 { "-" } else { "" }
  "{sign}{cents.abs() / 100}.{(cents.abs() % 100).zero_pad(2)}"
}

test "a total is printed and compared as the sum of its cents" (
  amounts: List<Cents>,
  limit: Cents,
) {
  row = "\{\"a\":[" + amounts.map(cents => "\{\"b\":{written(cents)}}").join(",") + "]}"
  total = amounts.sum()
  expect filled("total a.b | money", row).replace(",", "") == written(total)
  expect is_met("total a.b == {written(total)}", row)
  expect is_met("total a.b < {written(limit)}", row) == (total < limit)
}

table Sign | written: Str {
  unsigned | ""
  plus     | "+"
  minus    | "-"
}

table Exponent | written: Str {
  small        | "e1"
  capital      | "E+2"
  negative     | "e-1"
  zero         | "E0"
}

type Digit = Int where 0 <= it <= 9
type Digits = List<Digit> where it.size <= 4

fn spelled(digits: [Digit]) -> Text { digits.map(digit => "{digit}").join("") }

// Whether that's how a whole number is written where a point separates the thousands.
fn is_european_thousands(number: Str) -> Bool {
  whole = number.replace(".", "").to_int() else return false
  whole >= 1_000 and whole.with_commas().replace(",", ".") == number
}

test "a quoted number is used just when it can only mean one sum, and then as that sum" (
  whole: Digits,
  places: Digits?,
  exponent: Exponent?,
) {
  digits = spelled(whole) + if places is some(after) { ".{spelled(after)}" } else { "" }
  number = "{each(Sign.all).written}{digits}{exponent?.written else ""}"
  quoted = json.quote(each("", " ", "\u{a0}") + number + " ")
  row = "\{\"a\":{quoted},\"items\":[\{\"a\":{quoted}}]}"
  if number.is_empty() { return }  // That's missing.

  if exponent is none and not is_european_thousands(digits) and Amount.read(number) is some(sum) {
    expect filled("total items.a", row) == sum.text().without_trailing_zeros()
    expect is_met("a == {sum.text()}", row)
  } else {
    expect filled(each("a | money", "total items.a"), row) fails Flag { problem: :not_a_number, .. }
    expect is_met(each("a > 0", "total items.a > 0"), row) fails Flag { problem: :not_a_number, .. }
  }
}
