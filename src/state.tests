// These tests break each rule in `State.rules` on purpose. The routes never do, so nothing else
// would notice if a rule were weakened or removed.

import json

fn is_allowed(before: State, user_id: Str, make_edit: fn(edit State), role: Int = 0) -> Bool {
  var after = copy before, tx = saved_state.fake_tx(user_id, Moment.epoch(), role)
  make_edit(edit after)
  saved_state.run_rules(before, after, edit tx)
  tx.broken_rule is none
}

test "only the admin gives out roles" {
  person = Person { name: "eve", roles: [:supervisor] }
  expect is_allowed(State {}, "admin", state => state.staff.put("eve", person), role: admin_role)
  expect not is_allowed(State {}, "eve", state => state.staff.put("eve", person))
}

// Each person's id is the name of their one role.
fn office() -> State {
  var state = State {}
  for role in Role.all {
    state.staff.put(role.name, Person { name: role.name, roles: [role] })
  }

  state.templates.put("t", template_of(`Dear {{name}}`))
  state
}

fn template_of(text: TemplateText) -> SavedTemplate {
  SavedTemplate {
    name: "Note",
    text,
    size: PageSize {},
    author: "author",
    created_at: Moment.epoch(),
  }
}

test "an author adds a template, and it never changes" {
  expect is_allowed(office(), "author", state => state.templates.put("u", template_of("Hi")))
  expect not is_allowed(office(), "clerk", state => state.templates.put("u", template_of("Hi")))
  expect not is_allowed(office(), "author", state => state.templates.put("t", template_of("Hi")))
  expect not is_allowed(office(), "author", state => state.templates.remove("t"))
}

fn add_run(edit state: State, id: Str, rows: Str = `[{"name":"Di"},{},{"name":"Ed"}]`) {
  saved = template_of(`Dear {{name}}`)
  prepared = batch.prepare(saved.parsed(), saved.size, json.decode<List<json.Tree>>(rows)) catch _ {
    panic("those rows make a batch")
  }

  run = Run {
    template_id: "t",
    clerk: "clerk",
    submitted_at: Moment.epoch(),
    ready_count: prepared.ready.size,
    flagged_count: prepared.flagged.size,
  }

  state.runs.put(id, run)
  state.batches.put(id, prepared)
}

fn office_with_run() -> State {
  var state = office()
  add_run(edit state, "r")
  state
}

test "a clerk submits a run, with its batch" {
  expect is_allowed(office(), "clerk", state => add_run(edit state, "r"))
  expect not is_allowed(office(), "supervisor", state => add_run(edit state, "r"))
  expect not is_allowed(office_with_run(), "clerk", state => state.runs.remove("r"))
  expect not is_allowed(office(), "clerk", state => {
    add_run(edit state, "r")
    state.batches.remove("r")
  })
}

test "a run's drafts and proofs never change" {
  other_names = `[{"name":"Flo"},{},{"name":"Ed"}]`
  expect not is_allowed(office_with_run(), "clerk", state => add_run(edit state, "r", other_names))
  expect not is_allowed(office_with_run(), "clerk", state => state.batches.remove("r"))
}

fn decide(edit state: State, decision: Decision) {
  expect state.runs.update("r", run => { run.decision = decision })
}

fn issue(edit state: State) { _ = state.register.issue("r", state.batch_of("r").ready) }

const approval: Decision =
  :approved(Approval { supervisor: "supervisor", at: Moment.epoch(), first_number: 1 })

fn approve(edit state: State) {
  issue(edit state)
  decide(edit state, approval)
}

fn office_with_letters() -> State {
  var state = office_with_run()
  approve(edit state)
  state
}

test "a supervisor decides a run, and only once" {
  expect is_allowed(office_with_run(), "supervisor", state => approve(edit state))
  expect not is_allowed(office_with_run(), "clerk", state => approve(edit state))
  expect not is_allowed(office_with_letters(), "supervisor", state => decide(edit state, :pending))
  expect not is_allowed(office(), "clerk", state => {
    add_run(edit state, "r")
    decide(edit state, approval)
  })
}

test "a letter is issued as its run is approved" {
  expect not is_allowed(office_with_run(), "supervisor", state => issue(edit state))
  expect not is_allowed(office_with_letters(), "supervisor", state => issue(edit state))
}

test "the register can't be started again" {
  expect not is_allowed(office_with_letters(), "supervisor", state => {
    state.register = Register.new()
  })
}
