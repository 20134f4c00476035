import json
import sim
import ./flag { Flag }
import ./values { meets }

test "conditions" {
  row = `{"late":false,"kind":"final","due":"10.00"}`
  expect meets(each("not late", "has late", `kind == "final"`, `kind != "Final"`), row)
  expect meets(
    each("due == 10", "due <= 10", "due >= 10", "due > 9.99", "due < 11", "due != 9"),
    row,
  )
  expect not meets(each("late", "due != 10", "due < 10", "due > 10", "due <= 9", "due >= 11"), row)
  expect not meets(each(`kind == "fin"`, `kind == "finals"`, `kind != "final"`), row)
  expect meets("kind", row) fails Flag { field: "kind", problem: :not_true_or_false }
}

test "a text equals itself, whatever spaces are around either side" {
  (value, wanted) = (each("final", "final ", " final"), each("final", "final ", "\u{a0}final"))
  expect meets("kind == \"{wanted}\"", json.object().put("kind", value).finish())
}

// Each glyph differs from all the others, and its spellings are between the commas.
table Glyph   | spellings: Str {
  e           | "e"
  capital_e   | "E"
  cyrillic_e  | "\u{435}"
  wide_e      | "\u{ff45}"
  one_accent  | "\u{e9},e\u{301},e\u{341}"
  two_accents | "\u{1ec7},\u{ea}\u{323},e\u{323}\u{302},e\u{302}\u{323}"
  angstrom    | "\u{c5},\u{212b},A\u{30a}"
  hangul      | "\u{d55c},\u{d558}\u{11ab},\u{1112}\u{1161}\u{11ab}"
  joiner      | "\u{200d}"
  space       | " ,\u{a0},\u{202f}"
  en_space    | "\u{2002},\u{2000}"
}

fn maybe_ignored() -> Str {
  sim.one_of(["", "", "\u{200b}", "\u{2060}", "\u{feff}", "\u{ad}"])
}

fn any_spelling(glyphs: [Glyph]) -> Text {
  var text = copy maybe_ignored()
  for glyph in any_margin() + glyphs + any_margin() {
    spellings = glyph.spellings.split(',').list()
    for c in sim.one_of(spellings).chars { text.add("{c}{maybe_ignored()}") }
  }

  text
}

fn any_margin() -> List<Glyph> {
  List.filled_by(Sim.below(3), _ => sim.one_of([Glyph.space, :en_space]))
}

// The two share most of their glyphs, so that they're often equal, or nearly so.
test "two texts are equal just when they have the same glyphs, however those are spelled" (
  common: List<Glyph>,
  in_value: Glyph?,
  in_quotes: Glyph?,
) {
  quoted = spelling_with(common, in_quotes)
  for glyph in [in_value, in_quotes] {
    row = json.object().put("a", spelling_with(common, glyph)).finish()
    expect meets("a == \"{quoted}\"", row) == (glyph == in_quotes)
    expect meets("a != \"{quoted}\"", row) == (glyph != in_quotes)
  }
}

// A letter at each end keeps the other glyphs from being trimmed.
fn spelling_with(common: [Glyph], extra: Glyph?) -> Text {
  var glyphs: List<Glyph> = [:one_accent]
  glyphs.extend(common)
  if extra is some(glyph) { glyphs.push(glyph) }
  any_spelling(glyphs + [:e])
}
