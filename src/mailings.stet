// The routes for mailings. A mailing is a group of runs that gives each recipient one letter.
import error
import format
import json { Json }
import server/http { Created, Reply, Request, Response, SignedIn }
import server/verbs { Verbs }
import ./access
import ./batch { Batch, RowNumber }
import ./paging { Paging }
import ./recipient { Recipient }
import ./state { database, Mailing, MailingName, Run, State }
import ./tag

pub fn add_routes(edit router: http.Router<Text>) {
  router.write("POST /mailings", create)
  router.read("GET /mailings", list)
  router.read("GET /mailings/:id", show)
}

data NewMailing is Json { name: MailingName, key: Text }
pub data MailingView is Json { id: Text, name: Text, key: Text }

fn view_of(id: Str, mailing: Mailing) -> MailingView {
  MailingView { id, name: mailing.name, key: mailing.key.join(".") }
}

fn create(caller: SignedIn<Text>, request: Request, new: NewMailing) -> Response {
  database.write(request, caller, (state, tx) => {
    access.permit(state, tx.user_id, :add_mailing)
    key = tag.parse_path(new.key) catch _ {
      fail error.bad_request("the key has to be a field, such as account or tenant.id")
    }

    id = tx.new_id()
    mailing = Mailing { name: new.name, key }
    state.mailings.insert(id, mailing)
    Created(view_of(id, mailing)).respond()
  })
}

pub data MailingList is Json { mailings: List<MailingView>, next: Text? }

fn list(caller: SignedIn<Text>, request: Request, paging: Paging) -> MailingList {
  database.read(request, state => mailing_list(state, caller.id, paging))
}

pub fn mailing_list(state: State, user_id: Str, paging: Paging) -> MailingList {
  access.permit(state, user_id, :see_runs)
  page = state.mailings.all()
    .reversed()
    .page(paging.from, paging.limit, (id, mailing) => { view_of(id, mailing) })

  MailingList { mailings: page.items, next: page.next }
}

// ## Who's left

pub type RowStatus = pending | flagged
pub data Outstanding is Json { recipient: Text, run: Text, row: RowNumber, status: RowStatus }

pub data Progress is Json {
  mailing: format.Flat<MailingView>,
  runs: List<Text>,
  issued_count: Int,
  outstanding: List<Outstanding>,
}

fn show(caller: SignedIn<Text>, request: Request, id: Str) -> Progress {
  database.read(request, state => progress(state, caller.id, id))
}

pub fn progress(state: State, user_id: Str, id: Str) -> Progress {
  access.permit(state, user_id, :see_runs)
  mailing = error.found(state.mailings.get(id))
  runs = state.runs.all_with_key(it => it.mailing, id).to_list()
  Progress {
    mailing: format.Flat(view_of(id, mailing)),
    runs: runs.map(((run_id, _)) => run_id),
    issued_count: runs.sum(((_, run)) => if run.decision is :approved(_) {
      run.ready_count
    } else {
      0
    }),
    outstanding: outstanding(state, runs),
  }
}

// `runs` are a mailing's, oldest first.
fn outstanding(state: State, runs: [(Text, Run)]) -> List<Outstanding> {
  var found = List<Outstanding>(), seen = Set<Text>()

  // Go from the newest, so that each recipient is first seen in their latest run.
  for _, (id, run) in reverse runs {
    if run.decision is :rejected(_) { continue }

    start = found.size
    rows = state.batches.read(id, batch => waiting_rows(batch))
      else panic("a run is saved with its batch")
    for each in rows {
      if each.status is :pending and run.decision is :approved(_) { continue }
      if seen.has(each.recipient.identity) { continue }
      seen.add(each.recipient.identity)
      if state.register.number_of(run.mailing_id, each.recipient) is not none { continue }

      found.push(Outstanding {
        recipient: each.recipient.printed,
        run: id,
        row: each.row,
        status: each.status,
      })
    }

    found[start..].reverse()
  }

  found.reversed()
}

data WaitingRow { row: RowNumber, recipient: Recipient, status: RowStatus }

// The rows whose recipients had no letter when the run was submitted, in order.
fn waiting_rows(batch: Batch) -> List<WaitingRow> {
  ready = batch.ready.filter_map(each => WaitingRow {
    row: each.row,
    recipient: try each.recipient,
    status: :pending,
  })

  flagged = batch.flagged.filter_map(each => WaitingRow {
    row: each.row,
    recipient: try each.recipient,
    status: :flagged,
  })

  (ready + flagged).sorted_by(each => each.row)
}
