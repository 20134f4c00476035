// How a run is shown in a reply, and the list of runs. submissions.stet adds a run, and
// reports.stet shows what's in one.
import json { Json }
import server/http { Request, SignedIn }
import server/verbs { Verbs }
import ./access
import ./paging { Paging }
import ./register
import ./state { database, Run, State }

pub fn add_routes(edit router: http.Router<Text>) { router.read("GET /runs", list) }

pub type Status = pending | approved | rejected

pub data RunView is Json {
  id: Text,
  template: Text,
  mailing: Text?,
  clerk: Text,
  submitted_at: Moment,
  ready_count: Int,
  flagged_count: Int,
  skipped_count: Int?,
  withdrawn_count: Int?,
  status: Status = :pending,
  supervisor: Text? = none,
  decided_at: Moment? = none,
  first_reference: Text? = none,
  last_reference: Text? = none,
  reason: Text? = none,
}

pub fn view_of(id: Str, run: Run) -> RunView {
  claim if run.decision is :approved(approval) {
    result.first_reference?.to_int() == approval.first_number
      and result.last_reference?.to_int() == approval.first_number + run.ready_count - 1
  } else {
    result.first_reference is none and result.last_reference is none
  }

  view = RunView {
    id,
    template: run.template_id,
    mailing: run.mailing_id,
    clerk: run.clerk,
    submitted_at: run.submitted_at,
    ready_count: run.ready_count,
    flagged_count: run.flagged_count,
    skipped_count: if run.mailing_id is none { none } else { run.skipped_count },
    withdrawn_count: if run.withdrawn_count == 0 { none } else { run.withdrawn_count },
  }

  match run.decision {
    :pending => view
    :approved(approval) => RunView {
      ..view,
      status: :approved,
      supervisor: approval.supervisor,
      decided_at: approval.at,
      first_reference: reference_at(run, 0),
      last_reference: reference_at(run, run.ready_count - 1),
    }
    :rejected(rejection) => RunView {
      ..view,
      status: :rejected,
      supervisor: rejection.supervisor,
      decided_at: rejection.at,
      reason: rejection.reason,
    }
  }
}

// The reference of one of a run's ready rows, once it has been issued.
pub fn reference_at(run: Run, position: Int) -> Text? {
  :approved(approval) = run.decision else return none
  register.reference_of(approval.first_number + position)
}

pub data RunList is Json { runs: List<RunView>, next: Text? }

fn list(caller: SignedIn<Text>, request: Request, paging: Paging) -> RunList {
  database.read(request, state => run_list(state, caller.id, paging))
}

pub fn run_list(state: State, user_id: Str, paging: Paging) -> RunList {
  access.permit(state, user_id, :see_runs)
  page = state.runs.all().reversed().page(paging.from, paging.limit, (id, run) => view_of(id, run))
  RunList { runs: page.items, next: page.next }
}
