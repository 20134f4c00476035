import json
import ./template

fn drafts(count: Int) -> List<ReadyRow> {
  parsed = template.parse(`No. {{@reference}}`) catch _ { panic("that's a template") }
  rows = List.filled(count, json.Tree.read_json(`{}`) else panic("that's JSON"))
  (batch.prepare(parsed, layout.PageSize {}, rows) catch _ { panic("that's small") }).ready
}

test "one run's numbers follow the last one's" {
  var register = Register {}
  expect register.issue("a", drafts(2)) == 1
  expect register.issue("c", drafts(1)) == 3
  expect register.letters.get(3) is some(letter) and letter.text.starts_with("No. 00000003\n")
}

// No run could use up this many numbers in a test.
pub fn register_with_room_for(count: Size) -> Register {
  Register { last_number: max_number - count }
}

test "the last number can be issued, and none after it" {
  var register = register_with_room_for(2)
  expect not register.has_room_for(3)
  expect register.issue("a", drafts(2)) == max_number - 1
}

test "a reference reads back as its number" (number: Number) {
  expect reference_of(number).to_int() == number
}

test "a register doesn't follow another if it skips a number, or reuses or overshoots one" {
  var before = Register {}
  _ = before.issue("a", drafts(2))
  var after = copy before
  _ = after.issue("b", drafts(2))
  expect after.follows(before)

  letter = Letter { run_id: "b", text: "Hello" }
  match each(0..4) {
    0 => after.letters.remove(3)
    1 => after.letters.put(2, letter)
    2 => after.letters.put(5, letter)
    else => after = Register { ..copy before, last_number: 1 }
  }

  expect not after.follows(before)
}

fn recipient_named(name: Str) -> Recipient { Recipient { printed: name, identity: name } }

fn drafts_to(names: [Str]) -> List<ReadyRow> {
  var ready = drafts(names.size)
  for at, name in names { ready[at].recipient = recipient_named(name) }

  ready
}

test "a recipient's letter only counts in its own mailing" {
  var register = Register {}
  expect register.issue("a", drafts_to(["Di", "Ed"]), "m") == 1
  expect register.rows_issued("m", drafts_to(["Ed", "Flo", "Di"])) == [1, 3]
  expect register.number_of("m", recipient_named("Flo")) is none

  expect register.issue("c", drafts_to(["Ed"]), "n") == 3
  expect register.number_of("m", recipient_named("Ed")) == 2
  expect register.number_of("n", recipient_named("Ed")) == 3
}

test "a second letter to a recipient can't be listed beside their first, or in its place" {
  var before = Register {}
  _ = before.issue("a", drafts_to(["Di"]), "m")
  var after = copy before
  _ = after.issue("b", drafts_to(["Ed"]), "m")
  expect after.lists_new_letters(before)

  addressee = Addressee { mailing_id: "m", identity: each("Di", "Ed") }
  if each(false, true) { after.numbers.put(addressee, 3) }
  after.letters.put(3, Letter { run_id: "b", text: "Hello", addressee })
  expect not after.lists_new_letters(before)
}
