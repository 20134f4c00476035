// Who may do what. The whole office shares its templates and runs, so only roles matter.
import error
import ./state { Role, State }

pub type Action = see_templates | add_template | see_runs | submit_run | decide_run

// Runs and letters hold recipients' data, which an author has no need to see.
table may(role: Role, action: Action) -> Bool {
  _           | :see_templates           => true
  :author     | :add_template            => true
  :clerk      | :see_runs or :submit_run => true
  :supervisor | :see_runs or :decide_run => true
  _           | _                        => false
}

// A write calls this inside its change, so that it's refused if the role has just been taken away.
pub fn permit(state: State, user_id: Str, action: Action) {
  is_allowed = Role.all.any(role => may(role, action) and state.has_role(user_id, role))
  if not is_allowed {
    fail error.forbidden("your roles don't allow that", code: "not_allowed")
  }
}
