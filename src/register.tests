import json
import ./template

fn drafts(count: Int) -> List<ReadyRow> {
  parsed = template.parse(`No. {{@reference}}`) catch _ { panic("that's a template") }
  rows = List.filled(count, json.Tree.null)
  (batch.prepare(parsed, layout.PageSize {}, rows) catch _ { panic("that's small") }).ready
}

test "one run's numbers follow the last one's" {
  var register = Register {}
  expect register.issue("a", drafts(2)) == 1
  expect register.issue("b", drafts(0)) is none
  expect register.issue("c", drafts(1)) == 3
  expect register.letters.get(3) is some(letter) and letter.text.starts_with("No. 00000003\n")
}

test "a run is refused whole if the numbers would run out" {
  var register = Register { last_number: max_number - 2 }
  expect register.issue("a", drafts(3)) is none
  expect register.issue("a", drafts(2)) == max_number - 1
}

test "a reference reads back as its number" (number: Number) {
  expect reference_of(number).to_int() == number
}

test "a register doesn't follow another if it skips a number, or reuses or overshoots one" {
  var before = Register {}
  _ = before.issue("a", drafts(2))
  var after = copy before
  _ = after.issue("b", drafts(2))
  expect after.follows(before)

  letter = Letter { run_id: "b", text: "Hello" }
  match each(0..4) {
    0 => after.letters.remove(3)
    1 => after.letters.put(2, letter)
    2 => after.letters.put(5, letter)
    else => after = Register { ..copy before, last_number: 1 }
  }

  expect not after.follows(before)
}
