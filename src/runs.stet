// The routes for runs. A run's letters are merged when it's submitted, so corrected rows go in a
// new run.
import error
import format
import json { Json, Tree }
import server/http { Created, Later, Reply, Request, Response, SignedIn }
import server/verbs { Verbs }
import ./access
import ./batch { Batch, RowNumber }
import ./flag { Flag }
import ./paging { Paging }
import ./register
import ./screening { Screening }
import ./state { database, Run, State }
import ./template { Branch }

pub fn add_routes(edit router: http.Router<Text>) {
  router.read("GET /runs", list)
  router.read("GET /runs/:id", show)
  router.read("GET /runs/:id/proofs", download_proofs)

  // The time is for reading and saving the largest run, and merging it holds up no other request.
  // The memory is for a body of nothing but tiny values, each of which takes far more once read.
  router.with(http.Options { max_body: 8_000_000, cpu: 5s, memory: 1 << 30 }, group => {
    group.write("POST /runs", submit)
  })
}

pub type Status = pending | approved | rejected

pub data RunView is Json {
  id: Text,
  template: Text,
  mailing: Text?,
  clerk: Text,
  submitted_at: Moment,
  ready_count: Int,
  flagged_count: Int,
  skipped_count: Int?,
  withdrawn_count: Int?,
  status: Status = :pending,
  supervisor: Text? = none,
  decided_at: Moment? = none,
  first_reference: Text? = none,
  last_reference: Text? = none,
  reason: Text? = none,
}

pub fn view_of(id: Str, run: Run) -> RunView {
  claim if run.decision is :approved(approval) {
    result.first_reference?.to_int() == approval.first_number
      and result.last_reference?.to_int() == approval.first_number + run.ready_count - 1
  } else {
    result.first_reference is none and result.last_reference is none
  }

  view = RunView {
    id,
    template: run.template_id,
    mailing: run.mailing_id,
    clerk: run.clerk,
    submitted_at: run.submitted_at,
    ready_count: run.ready_count,
    flagged_count: run.flagged_count,
    skipped_count: if run.mailing_id is none { none } else { run.skipped_count },
    withdrawn_count: if run.withdrawn_count == 0 { none } else { run.withdrawn_count },
  }

  match run.decision {
    :pending => view
    :approved(approval) => RunView {
      ..view,
      status: :approved,
      supervisor: approval.supervisor,
      decided_at: approval.at,
      first_reference: reference_at(run, 0),
      last_reference: reference_at(run, run.ready_count - 1),
    }
    :rejected(rejection) => RunView {
      ..view,
      status: :rejected,
      supervisor: rejection.supervisor,
      decided_at: rejection.at,
      reason: rejection.reason,
    }
  }
}

// The reference of one of a run's ready rows, once it has been issued.
fn reference_at(run: Run, position: Int) -> Text? {
  :approved(approval) = run.decision else return none
  register.reference_of(approval.first_number + position)
}

// ## Submitting

type Rows = List<Tree> where 1 <= it.size <= 10_000, "must have 1 to 10,000 rows"
data NewRun is Json { template: Text, mailing: Text?, rows: Rows }

fn submit(caller: SignedIn<Text>, request: Request, body: Later<NewRun>) -> Response {
  // Ask first, so that only a clerk can make the server read and merge a large body.
  access.permit(database.state(), caller.id, :submit_run)
  new = body.read()

  // A template never changes, so it's safe to merge before the change, while others write.
  saved = error.found(database.state().templates.get(new.template))
  loop {
    screened = screen(request, new)
    prepared = request.compute(() => {
      Frozen.of(batch.prepare(saved.parsed(), saved.size, new.rows, screened) catch _ {
        fail too_large()
      })
    })

    // If one of these recipients has been issued a letter meanwhile, start again, so as to skip
    // them. Letters are never taken back, so each try has fewer recipients left to lose.
    return save(caller, request, new, prepared) catch error.Error { code: "out_of_date", .. } {
      continue
    }
  }
}

fn screen(request: Request, new: NewRun) -> Screening? {
  id = try new.mailing
  database.read(request, state => {
    screening.screen(state.register, id, error.found(state.mailings.get(id)).key, new.rows)
  })
}

// If the batch is out of date, this saves nothing, and the request may call it again.
fn save(
  caller: SignedIn<Text>,
  request: Request,
  new: NewRun,
  prepared: Frozen<Batch>,
) -> Response {
  // A run starts with nothing withdrawn.
  require prepared.withdrawn.is_empty()

  database.write(request, caller, (state, tx) => {
    access.permit(state, tx.user_id, :submit_run)
    if not state.register.is_heeded_by(new.mailing, prepared) {
      tx.rollback()
      fail error.conflict(code: "out_of_date")
    }

    // The proof of `State.is_valid` needs this, and can't see how the batch was made.
    if new.mailing is not none and prepared.ready.any(letter => letter.recipient is none) {
      panic("a row with no recipient is flagged")
    }

    id = tx.new_id()
    run = Run(new.template, new.mailing, tx.user_id, tx.now, prepared)
    state.runs.insert(id, run)
    state.batches.insert(id, prepared)
    Created(view_of(id, run)).respond()
  })
}

fn too_large() -> error.Error {
  error.new(413, "these letters are too large for one run, so split it", code: "run_too_large")
}

// ## Reading

pub data RunList is Json { runs: List<RunView>, next: Text? }

fn list(caller: SignedIn<Text>, request: Request, paging: Paging) -> RunList {
  database.read(request, state => run_list(state, caller.id, paging))
}

pub fn run_list(state: State, user_id: Str, paging: Paging) -> RunList {
  access.permit(state, user_id, :see_runs)
  page = state.runs.all().reversed().page(paging.from, paging.limit, (id, run) => view_of(id, run))
  RunList { runs: page.items, next: page.next }
}

pub data BranchView is Json {
  branch: format.Flat<Branch>,
  letter_count: Int,
  proofs: List<RowNumber>,
}

pub data FlaggedView is Json { row: RowNumber, recipient: Text?, flags: List<Flag> }
pub data SkippedView is Json { row: RowNumber, recipient: Text, reference: Text }
pub data WithdrawnView is Json { row: RowNumber, clerk: Text, recipient: Text? }
pub data LetterView is Json { row: RowNumber, recipient: Text?, pages: Int, reference: Text? }

pub data Report is Json {
  run: format.Flat<RunView>,
  proofs: List<RowNumber>,
  branches: List<BranchView>,
  flagged: List<FlaggedView>,
  skipped: List<SkippedView>?,      // only in a mailing
  withdrawn: List<WithdrawnView>?,  // only if there are some
  letters: List<LetterView>,
}

fn show(caller: SignedIn<Text>, request: Request, id: Str) -> Report {
  database.read(request, state => report(state, caller.id, id))
}

pub fn report(state: State, user_id: Str, id: Str) -> Report {
  claim succeeds
    == (access.is_clerk_or_supervisor(state, user_id) and state.runs.row(id) is not none)

  // The reference beside a row is that of the issued letter that was made from that row.
  claim if succeeds and state.is_valid() {
    state.batches.row(id) is some(saved)
      and result.letters.size == saved.ready.size
      and every at, listed in result.letters {
        listed.row == saved.ready[at].row
          and if listed.reference is some(reference) {
            reference.to_int() is some(number)
              and state.register.holds(id, number, [saved.ready[at]])
          } else {
            state.runs.row(id)?.decision is not some(:approved(_))
          }
      }
  }

  // The reference beside a skipped row is that of its recipient's letter in this run's mailing.
  claim if succeeds and state.is_valid() and state.runs.row(id)?.mailing_id is some(mailing_id) {
    state.batches.row(id) is some(saved)
      and result.skipped is some(skipped)
      and skipped.size == saved.skipped.size
      and every at, listed in skipped {
        listed.row == saved.skipped[at].row
          and listed.reference.to_int() is some(number)
          and state.register.letters.row(number)?.addressee is some(addressee)
          and addressee.mailing_id == mailing_id
          and addressee.identity == saved.skipped[at].recipient.identity
      }
  }

  access.permit(state, user_id, :see_runs)
  run = error.found(state.runs.get(id))
  saved = state.templates.get(run.template_id) else panic("a template is never removed")
  prepared = state.batch_of(id)
  Report {
    run: format.Flat(view_of(id, run)),
    proofs: prepared.proof_rows(),
    branches: branch_views(saved.parsed().branches, prepared),
    flagged: prepared.flagged.map(each => FlaggedView {
      row: each.row,
      recipient: each.recipient?.printed,
      flags: each.flags,
    }),
    skipped: if run.mailing_id is none { none } else { skipped_views(prepared) },
    withdrawn: if prepared.withdrawn.is_empty() { none } else { withdrawn_views(prepared) },
    letters: List.filled_by(prepared.ready.size, at => {
      letter = prepared.ready[at]
      LetterView {
        row: letter.row,
        recipient: letter.recipient?.printed,
        pages: letter.draft.pages.count,
        reference: reference_at(run, at),
      }
    }),
  }
}

fn skipped_views(prepared: Batch) -> List<SkippedView> {
  prepared.skipped.map(each => SkippedView {
    row: each.row,
    recipient: each.recipient.printed,
    reference: register.reference_of(each.number),
  })
}

fn withdrawn_views(prepared: Batch) -> List<WithdrawnView> {
  prepared.withdrawn.map(each => WithdrawnView {
    row: each.row,
    clerk: each.clerk,
    recipient: each.recipient?.printed,
  })
}

// Tells the supervisor how many letters use each wording, and which proofs to find it in.
fn branch_views(branches: [Branch], prepared: Batch) -> List<BranchView> {
  var views =
    branches.map(branch => BranchView { branch: format.Flat(branch), letter_count: 0, proofs: [] })
  for letter in prepared.ready {
    for branch in letter.draft.branches { views[branch].letter_count += 1 }
  }

  for at in prepared.proofs {
    proof_letter = prepared.ready[at]
    for branch in proof_letter.draft.branches { views[branch].proofs.push(proof_letter.row) }
  }

  views
}

fn download_proofs(caller: SignedIn<Text>, request: Request, id: Str) -> Response {
  database.read(request, state => http.text(200, proofs_of_run(state, caller.id, id)))
}

pub fn proofs_of_run(state: State, user_id: Str, id: Str) -> Text {
  claim succeeds
    == (access.is_clerk_or_supervisor(state, user_id) and state.runs.row(id) is not none)

  // It's each of the proofs, from the very drafts that an approval would issue.
  claim if succeeds {
    state.batches.row(id) is some(saved)
      and result.bytes == saved.proofs.flat_map(at => unnumbered(saved, at))
  }

  access.permit(state, user_id, :see_runs)
  if not state.runs.has(id) { fail error.not_found() }
  prepared = state.batch_of(id)
  var text = ""
  for at in prepared.proofs { text.add(prepared.ready[at].draft.proof_text()) }

  text
}

spec fn unnumbered(saved: Batch, at: Int) -> [u8] {
  letter = saved.ready.get(at) else return []
  letter.draft.pages.parts.join("UNISSUED")
}
