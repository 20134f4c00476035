// These tests break each rule in `State.rules` on purpose. The routes never do, so nothing else
// would notice if a rule were weakened or removed.

import json
import ./batch { prepare }
import ./screening

fn is_allowed(before: State, user_id: Str, make_edit: fn(edit State), role: Int = 0) -> Bool {
  first_broken(before, user_id, make_edit, role) is none
}

// Rules overlap, so naming one shows that another isn't standing in for it.
fn first_broken(before: State, user_id: Str, make_edit: fn(edit State), role: Int = 0) -> Text? {
  var after = copy before, tx = saved_state.fake_tx(user_id, Moment.epoch(), role)
  make_edit(edit after)
  saved_state.run_rules(before, after, edit tx)
  "{try tx.broken_rule}"
}

test "only the admin gives out roles" {
  person = Person { name: "eve", roles: [:supervisor] }
  expect is_allowed(State {}, "admin", state => state.staff.put("eve", person), role: admin_role)
  expect not is_allowed(State {}, "eve", state => state.staff.put("eve", person))
}

// Each person's id is the name of their one role.
fn office() -> State {
  var state = State {}
  for role in Role.all {
    state.staff.put(role.name, Person { name: role.name, roles: [role] })
  }

  state.templates.put("t", template_of(`Dear {{name}}`))
  state
}

fn template_of(text: TemplateText) -> SavedTemplate {
  SavedTemplate {
    name: "Note",
    text,
    size: PageSize {},
    author: "author",
    created_at: Moment.epoch(),
  }
}

test "an author adds a template, and it never changes" {
  expect is_allowed(office(), "author", state => state.templates.put("u", template_of("Hi")))
  expect not is_allowed(office(), "clerk", state => state.templates.put("u", template_of("Hi")))
  expect not is_allowed(office(), "author", state => state.templates.put("t", template_of("Hi")))
  expect not is_allowed(office(), "author", state => state.templates.remove("t"))
}

fn mailing_by(key: Str) -> Mailing { Mailing { name: "Rents", key: [key] } }

test "a clerk adds a mailing, and it never changes" {
  var before = office()
  before.mailings.put("m", mailing_by("name"))
  expect is_allowed(before, "clerk", state => state.mailings.put("n", mailing_by("name")))
  expect not is_allowed(before, "supervisor", state => state.mailings.put("n", mailing_by("name")))
  expect not is_allowed(before, "clerk", state => state.mailings.put("m", mailing_by("town")))
  expect not is_allowed(before, "clerk", state => state.mailings.remove("m"))
}

// A mailing's key is `name`.
pub fn add_run(
  edit state: State,
  id: Str,
  rows: Str = `[{"name":"Di"},{},{"name":"Ed"}]`,
  mailing_id: Text? = none,
) {
  template = template_of(`Dear {{name}}`)
  trees = json.decode<List<json.Tree>>(rows)
  screened = mailing_id.map(mailing => screening.screen(state.register, mailing, ["name"], trees))
  batch = prepare(template.parsed(), template.size, trees, screened) catch _ {
    panic("those rows make a batch")
  }

  state.runs.put(id, Run("t", mailing_id, "clerk", Moment.epoch(), batch))
  state.batches.put(id, batch)
}

fn office_with_run() -> State {
  var state = office()
  add_run(edit state, "r")
  state
}

test "a clerk submits a run, with its batch" {
  expect is_allowed(office(), "clerk", state => add_run(edit state, "r"))
  expect not is_allowed(office(), "supervisor", state => add_run(edit state, "r"))
  expect not is_allowed(office_with_run(), "clerk", state => state.runs.remove("r"))
  expect first_broken(office(), "clerk", state => {
    add_run(edit state, "r")
    state.batches.remove("r")
  }) == "a clerk submits a run, with its batch"
}

test "a run's counts are those of its batch" {
  (ready_count, flagged_count, skipped_count, withdrawn_count) =
    each((1, 1, 0, 0), (3, 1, 0, 0), (2, 0, 0, 0), (2, 1, 1, 0), (2, 1, 0, 1))
  expect first_broken(office(), "clerk", state => {
    add_run(edit state, "r")
    expect state.runs.update("r", run => {
      run = Run { ..run, ready_count, flagged_count, skipped_count, withdrawn_count }
    })
  }) == "a run's counts are those of its batch"
}

test "a run's drafts and proofs can't be replaced" {
  other_names = `[{"name":"Flo"},{},{"name":"Ed"}]`
  expect not is_allowed(office_with_run(), "clerk", state => add_run(edit state, "r", other_names))
  expect not is_allowed(office_with_run(), "clerk", state => state.batches.remove("r"))
}

fn decide(edit state: State, decision: Decision, id: Str = "r") {
  expect state.runs.update(id, run => { run.decision = decision })
}

fn issue(edit state: State) { _ = state.register.issue("r", state.batch_of("r").ready) }

fn approval(first_number: Number = 1) -> Decision {
  :approved(Approval { supervisor: "supervisor", at: Moment.epoch(), first_number })
}

fn approve(edit state: State) {
  issue(edit state)
  decide(edit state, approval())
}

fn office_with_letters() -> State {
  var state = office_with_run()
  approve(edit state)
  state
}

test "a supervisor decides a run, and only once" {
  expect is_allowed(office_with_run(), "supervisor", state => approve(edit state))
  expect first_broken(office_with_run(), "clerk", state => approve(edit state))
    == "a supervisor decides a run, and changes nothing else in it"
  expect first_broken(office_with_letters(), "supervisor", state => decide(edit state, :pending))
    == "a run is never removed, and its decision is final"
  expect first_broken(office(), "clerk", state => {
    add_run(edit state, "r")
    decide(edit state, approval())
  }) == "a clerk submits a run, with its batch"
}

fn withdraw(edit state: State, row: Int, clerk: Str = "clerk") {
  var batch = state.batch_of("r")
  expect batch.withdraw(row, clerk) catch _ { false }
  expect state.runs.update("r", run => { run = run.with_counts_of(batch) })
  state.batches.put("r", batch)
}

const withdrawal_rule = "a batch only changes as a clerk withdraws a pending row"

test "only a clerk withdraws a row, in their own name, from a run that's pending" {
  row = each(1, 2)
  expect is_allowed(office_with_run(), "clerk", state => withdraw(edit state, row))
  expect first_broken(office_with_run(), "clerk", state => withdraw(edit state, row, "eve"))
    == withdrawal_rule
  expect first_broken(office_with_letters(), "clerk", state => withdraw(edit state, row))
    == withdrawal_rule
  expect first_broken(office_with_run(), "supervisor", state => {
    withdraw(edit state, row, "supervisor")
  }) == withdrawal_rule
}

test "a withdrawal can't be undone or exchanged, or bring other rows with it" {
  var before = office_with_run()
  withdraw(edit before, 1)
  (rows, withdrawn) = each(
    (`[{"name":"Di"},{},{"name":"Ed"}]`, List<Int>()),
    (`[{"name":"Di"},{},{"name":"Ed"}]`, [2, 3]),
    (`[{"name":"Di"},{},{"name":"Flo"}]`, [1, 2]),
    (`[{"name":"Di"},{"name":[]},{"name":"Ed"}]`, [1, 3]),
  )

  expect first_broken(before, "clerk", state => {
    add_run(edit state, "r", rows)
    for row in withdrawn { withdraw(edit state, row) }
  }) == withdrawal_rule
}

test "a pending run's counts move with its batch, and nothing else about it does" {
  before = office_with_run()
  expect first_broken(before, "clerk", state => {
    withdraw(edit state, 1)
    state.runs.put("r", before.runs.get("r") else panic("that's its run"))
  }) == withdrawal_rule

  expect first_broken(before, each("clerk", "supervisor"), state => {
    expect state.runs.update("r", run => match each(0..3) {
      0 => run.ready_count = 1
      1 => run.withdrawn_count = 1
      else => run.template_id = "u"
    })
  }) == "a run that stays pending only takes its batch's counts"
}

test "nobody's work is recorded under another's name" {
  other = SavedTemplate { ..template_of("Hi"), author: "eve" }
  expect not is_allowed(office(), "author", state => state.templates.put("u", other))

  signed = "a run names who submitted it and who decided it"
  expect first_broken(office(), "clerk", state => {
    add_run(edit state, "r")
    expect state.runs.update("r", run => { run.clerk = "eve" })
  }) == signed

  decision = each(
    Decision.approved(Approval { supervisor: "eve", at: Moment.epoch(), first_number: 1 }),
    Decision.rejected(Rejection { supervisor: "eve", at: Moment.epoch(), reason: "No" }),
  )

  expect first_broken(office_with_run(), "supervisor", state => decide(edit state, decision))
    == signed
}

test "a letter is issued as its run is approved" {
  before = each(office_with_run(), office_with_letters())
  expect first_broken(before, "supervisor", state => issue(edit state))
    == "a letter is issued as its run is approved"
}

const own_letters = "an approved run's numbers are those of its own letters"

test "a run can't be approved with no letters, or with too few" {
  count = each(0..2)
  expect first_broken(office_with_run(), "supervisor", state => {
    if count > 0 {
      _ = state.register.issue("r", state.batch_of("r").ready[..count])
    }

    decide(edit state, approval())
  }) == own_letters

  var all_flagged = office()
  add_run(edit all_flagged, "r", "[\{}]")
  expect first_broken(all_flagged, "supervisor", state => decide(edit state, approval()))
    == own_letters
}

test "a run can't be approved with another run's numbers" {
  var before = office_with_letters()
  add_run(edit before, "s")
  first_number = each(1..5)
  broken = first_broken(before, "supervisor", state => {
    _ = state.register.issue("s", state.batch_of("s").ready)
    decide(edit state, approval(first_number), "s")
  })

  expect broken == if first_number == 3 { none } else { some(own_letters) }
}

test "a letter has one of its run's numbers" {
  first_number = each(1, 3)
  expect first_broken(office_with_run(), "supervisor", state => {
    issue(edit state)
    issue(edit state)
    decide(edit state, approval(first_number))
  }) == "a letter has one of its run's numbers"
}

test "the register can't be started again" {
  expect first_broken(office_with_letters(), "supervisor", state => {
    state.register = Register.new()
  }) == "an issued letter never changes"
}

// Di and Ed have letters 1 and 2 in the mailing "m", and nobody has one in "n".
fn office_with_mailings() -> State {
  var state = office()
  for id in ["m", "n"] { state.mailings.put(id, mailing_by("name")) }

  add_run(edit state, "r", mailing_id: "m")
  _ = state.register.issue("r", state.batch_of("r").ready, "m")
  decide(edit state, approval())
  state
}

// Adds a run whose rows were screened for one mailing, and saves it under another.
fn first_broken_by_moving(rows: Str, screened_for: Text?, saved_in: Text?) -> Text? {
  first_broken(office_with_mailings(), "clerk", state => {
    add_run(edit state, "s", rows, screened_for)
    expect state.runs.update("s", run => { run.mailing_id = saved_in })
  })
}

const recipients_rule = "a mailing's run has that mailing, and a recipient for each letter"
const skips_rule = "a run skips just those who have a letter in its mailing"

test first_broken_by_moving {
  `[{"name":"Di"}]`, "m", "m"               => none
  `[{"name":"Flo"}]`, none, "m"             => recipients_rule
  `[{"name":"Flo"}]`, "m", "other"          => recipients_rule
  `[{"name":"Di"}]`, "m", none              => skips_rule
  `[{"name":"Di"}]`, "m", "n"               => skips_rule
  `[{"name":"Di"}]`, "n", "m"               => skips_rule
  `[{"name":"Di"},{"name":"Di"}]`, "n", "m" => skips_rule
}

test "an approval reinstates those who were withdrawn in its mailing" {
  var before = office()
  for id in ["m", "n"] { before.mailings.put(id, mailing_by("name")) }

  add_run(edit before, "r", mailing_id: "m")
  withdraw(edit before, 3)
  (mailing_id, needed) = each(("m", [2] + List<Int>()), ("n", List<Int>()))
  add_run(edit before, "s", `[{"name":"Di"},{"name":"Ed"}]`, mailing_id)

  reinstated = each(List<Int>(), [1], [2], [3])
  broken = first_broken(before, "supervisor", state => {
    _ = state.register.issue("s", state.batch_of("s").ready, mailing_id)
    approved = Approval {
      supervisor: "supervisor",
      at: Moment.epoch(),
      first_number: 1,
      reinstated,
    }

    decide(edit state, :approved(approved), "s")
  })

  rule = "an approval reinstates those who were withdrawn in its mailing"
  expect broken == if reinstated == needed { none } else { some(rule) }
}
