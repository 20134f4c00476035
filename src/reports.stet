// What a clerk or a supervisor reads about one run: its report, and its proofs.
import error
import format
import json { Json }
import server/http { Request, Response, SignedIn }
import server/verbs { Verbs }
import ./access
import ./batch { Batch, RowNumber }
import ./flag { Flag }
import ./register
import ./runs { RunView }
import ./state { database, State }
import ./template { Branch }

pub fn add_routes(edit router: http.Router<Text>) {
  router.read("GET /runs/:id", show)
  router.read("GET /runs/:id/proofs", download_proofs)
}

// ## The report

pub data BranchView is Json {
  branch: format.Flat<Branch>,
  letter_count: Int,
  proofs: List<RowNumber>,
}

pub data FlaggedView is Json { row: RowNumber, recipient: Text?, flags: List<Flag> }
pub data SkippedView is Json { row: RowNumber, recipient: Text, reference: Text }
pub data WithdrawnView is Json { row: RowNumber, clerk: Text, recipient: Text? }
pub data LetterView is Json { row: RowNumber, recipient: Text?, pages: Int, reference: Text? }

pub data Report is Json {
  run: format.Flat<RunView>,
  proofs: List<RowNumber>,
  branches: List<BranchView>,
  flagged: List<FlaggedView>,
  skipped: List<SkippedView>?,      // only in a mailing
  withdrawn: List<WithdrawnView>?,  // only if there are some
  letters: List<LetterView>,
}

fn show(caller: SignedIn<Text>, request: Request, id: Str) -> Report {
  database.read(request, state => report(state, caller.id, id))
}

pub fn report(state: State, user_id: Str, id: Str) -> Report {
  claim succeeds
    == (access.is_clerk_or_supervisor(state, user_id) and state.runs.row(id) is not none)

  // The reference beside a row is that of the issued letter that was made from that row.
  claim if succeeds and state.is_valid() {
    state.batches.row(id) is some(batch)
      and result.letters.size == batch.ready.size
      and every at, listed in result.letters {
        listed.row == batch.ready[at].row
          and if listed.reference is some(reference) {
            reference.to_int() is some(number)
              and state.register.holds(id, number, [batch.ready[at]])
          } else {
            state.runs.row(id)?.decision is not some(:approved(_))
          }
      }
  }

  // The reference beside a skipped row is that of its recipient's letter in this run's mailing.
  claim if succeeds and state.is_valid() and state.runs.row(id)?.mailing_id is some(mailing_id) {
    state.batches.row(id) is some(batch)
      and result.skipped is some(skipped)
      and skipped.size == batch.skipped.size
      and every at, listed in skipped {
        listed.row == batch.skipped[at].row
          and listed.reference.to_int() is some(number)
          and state.register.letters.row(number)?.addressee is some(addressee)
          and addressee.mailing_id == mailing_id
          and addressee.identity == batch.skipped[at].recipient.identity
      }
  }

  access.permit(state, user_id, :see_runs)
  run = error.found(state.runs.get(id))
  template = state.templates.get(run.template_id) else panic("a template is never removed")
  batch = state.batch_of(id)
  Report {
    run: format.Flat(runs.view_of(id, run)),
    proofs: batch.proof_rows(),
    branches: branch_views(template.parsed().branches, batch),
    flagged: batch.flagged.map(each => FlaggedView {
      row: each.row,
      recipient: each.recipient?.printed,
      flags: each.flags,
    }),
    skipped: if run.mailing_id is none { none } else { skipped_views(batch) },
    withdrawn: if batch.withdrawn.is_empty() { none } else { withdrawn_views(batch) },
    letters: List.filled_by(batch.ready.size, at => {
      letter = batch.ready[at]
      LetterView {
        row: letter.row,
        recipient: letter.recipient?.printed,
        pages: letter.draft.pages.count,
        reference: runs.reference_at(run, at),
      }
    }),
  }
}

fn skipped_views(batch: Batch) -> List<SkippedView> {
  batch.skipped.map(each => SkippedView {
    row: each.row,
    recipient: each.recipient.printed,
    reference: register.reference_of(each.number),
  })
}

fn withdrawn_views(batch: Batch) -> List<WithdrawnView> {
  batch.withdrawn.map(each => WithdrawnView {
    row: each.row,
    clerk: each.clerk,
    recipient: each.recipient?.printed,
  })
}

// Tells the supervisor how many letters use each wording, and which proofs to find it in.
fn branch_views(branches: [Branch], batch: Batch) -> List<BranchView> {
  var views =
    branches.map(branch => BranchView { branch: format.Flat(branch), letter_count: 0, proofs: [] })
  for letter in batch.ready {
    for branch in letter.draft.branches { views[branch].letter_count += 1 }
  }

  for at in batch.proofs {
    proof_letter = batch.ready[at]
    for branch in proof_letter.draft.branches { views[branch].proofs.push(proof_letter.row) }
  }

  views
}

// ## The proofs

fn download_proofs(caller: SignedIn<Text>, request: Request, id: Str) -> Response {
  database.read(request, state => http.text(200, proofs_of_run(state, caller.id, id)))
}

pub fn proofs_of_run(state: State, user_id: Str, id: Str) -> Text {
  claim succeeds
    == (access.is_clerk_or_supervisor(state, user_id) and state.runs.row(id) is not none)

  // It's each of the proofs, from the very drafts that an approval would issue.
  claim if succeeds {
    state.batches.row(id) is some(batch)
      and result.bytes == batch.proofs.flat_map(at => unnumbered(batch, at))
  }

  access.permit(state, user_id, :see_runs)
  if not state.runs.has(id) { fail error.not_found() }
  batch = state.batch_of(id)
  var text = ""
  for at in batch.proofs { text.add(batch.ready[at].draft.proof_text()) }

  text
}

spec fn unnumbered(batch: Batch, at: Int) -> [u8] {
  letter = batch.ready.get(at) else return []
  letter.draft.pages.parts.join("UNISSUED")
}
