// Who may do what. The whole office shares its templates and runs, so only roles matter.
import error
import ./state { Role, State }

pub type Action =
  | see_templates
  | add_template
  | see_runs
  | add_mailing
  | submit_run
  | withdraw_row
  | decide_run

// Mailings, runs and letters hold recipients' data, which an author has no need to see.
table may(role: Role, action: Action) -> Bool {
  _           | :see_templates                           => true
  :author     | :add_template                            => true
  :clerk      | :see_runs or :add_mailing or :submit_run => true
  :clerk      | :withdraw_row                            => true
  :supervisor | :see_runs or :decide_run                 => true
  _           | _                                        => false
}

// This doesn't use `may`, or a mistake there would change the claims along with the code.
pub spec fn is_clerk_or_supervisor(state: State, user_id: Str) -> Bool {
  state.staff.row(user_id) is some(person)
    and (person.roles.has(:clerk) or person.roles.has(:supervisor))
}

// A write calls this inside its change, so that it's refused if the role has just been taken away.
pub fn permit(state: State, user_id: Str, action: Action) {
  claim if action is :see_runs { succeeds == is_clerk_or_supervisor(state, user_id) }
  claim if action is :decide_run {
    succeeds == (state.staff.row(user_id) is some(person) and person.roles.has(:supervisor))
  }

  claim if succeeds and action is :add_mailing | :submit_run {
    is_clerk_or_supervisor(state, user_id)
  }

  is_allowed = Role.all.any(role => may(role, action) and state.has_role(user_id, role))
  if not is_allowed {
    fail error.forbidden("your roles don't allow that", code: "not_allowed")
  }
}
