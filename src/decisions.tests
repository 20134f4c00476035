// A server can't be brought to its last numbers in a scene, so these approve runs in a plain State.
import server/saved_state
import ./register { max_number, register_with_room_for }
import ./state { add_run }

// Returns the first number.
fn approve_run(edit state: State, id: Str, proofs: List<RowNumber> = [1]) -> Int {
  tx = saved_state.fake_tx("supervisor", Moment.epoch(), 0)
  issue_letters(edit state, tx, id, "m", NewApproval { proofs, reinstate: none }).first_number
}

// Adds a run to the mailing "m", whose key is `name`.
fn add_run_for(edit state: State, id: Str, names: [Str]) {
  rows = names.map(name => json.object().put("name", name).finish())
  add_run(edit state, id, "[" + rows.join(",") + "]", "m")
}

test "a run is refused whole if the numbers would run out" {
  var state = State { register: register_with_room_for(2) }
  add_run_for(edit state, "three", ["Di", "Ed", "Flo"])
  add_run_for(edit state, "two", ["Di", "Ed"])
  expect approve_run(edit state, "three") fails Refusal.out_of_numbers
  expect approve_run(edit state, "two") == max_number - 1
}

test "a run is refused whole if any of its recipients has a letter in that mailing" {
  var state = State {}
  add_run_for(edit state, "first", ["Di", "Ed"])
  add_run_for(edit state, "second", ["Ed", "Flo", "Di"])
  expect approve_run(edit state, "first") == 1
  expect approve_run(edit state, "second") fails Refusal.already_issued([1, 3])
  expect state.register.last_number == 2 and state.register.numbers.size() == 2
}

test "running out of numbers comes before a recipient who has a letter" {
  var state = State { register: register_with_room_for(1) }
  for id in ["first", "second"] { add_run_for(edit state, id, ["Di"]) }

  add_run_for(edit state, "other", ["Ed"])
  add_run_for(edit state, "flagged", [""])
  expect approve_run(edit state, "first") == max_number
  expect approve_run(edit state, each("second", "other")) fails Refusal.out_of_numbers

  // The run's own faults come before that.
  expect approve_run(edit state, "second", proofs: []) fails Refusal.wrong_proofs
  expect approve_run(edit state, "flagged") fails Refusal.no_letters(0, 0)
}

expect Refusal.out_of_numbers.respond() fails error.Error {
  status: 409,
  code: "out_of_numbers",
  ..,
}
