// These tests break each rule in `State.rules` on purpose. The routes never do, so nothing else
// would notice if a rule were weakened or removed.

fn is_allowed(before: State, user_id: Str, make_edit: fn(edit State), role: Int = 0) -> Bool {
  var after = copy before, tx = saved_state.fake_tx(user_id, Moment.epoch(), role)
  make_edit(edit after)
  saved_state.run_rules(before, after, edit tx)
  tx.broken_rule is none
}

test "only the admin gives out roles" {
  person = Person { name: "eve", roles: [:supervisor] }
  expect is_allowed(State {}, "admin", state => state.staff.put("eve", person), role: admin_role)
  expect not is_allowed(State {}, "eve", state => state.staff.put("eve", person))
}

// Each person's id is the name of their one role.
fn office() -> State {
  var state = State {}
  for role in Role.all {
    state.staff.put(role.name, Person { name: role.name, roles: [role] })
  }

  state.templates.put("t", template_of(`Dear {{name}}`))
  state
}

fn template_of(text: TemplateText) -> SavedTemplate {
  SavedTemplate {
    name: "Note",
    text,
    size: PageSize {},
    author: "author",
    created_at: Moment.epoch(),
  }
}

test "an author adds a template, and it never changes" {
  expect is_allowed(office(), "author", state => state.templates.put("u", template_of("Hi")))
  expect not is_allowed(office(), "clerk", state => state.templates.put("u", template_of("Hi")))
  expect not is_allowed(office(), "author", state => state.templates.put("t", template_of("Hi")))
  expect not is_allowed(office(), "author", state => state.templates.remove("t"))
}
