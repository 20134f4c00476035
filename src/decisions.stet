// A supervisor approves a run, which issues its letters, or rejects it. Either is final.
import error
import json { Json }
import server/http { Request, Response, SignedIn }
import server/saved_state { Tx }
import server/verbs { Verbs }
import ./access
import ./batch { Batch, RowNumber }
import ./register { reference_of }
import ./runs
import ./state { Approval, database, Reason, Rejection, Run, State }

pub fn add_routes(edit router: http.Router<Text>) {
  // The largest run has 32 MB of letters to save, and may have thousands of proofs to name.
  router.with(http.Options { max_body: 1 << 20, cpu: 5s }, group => {
    group.write("POST /runs/:id/approve", approve)
  })

  router.write("POST /runs/:id/reject", reject)
}

// These refusals come before any that are about what was asked for.
pub fn pending_run(state: State, tx: Tx, id: Str, action: access.Action) -> Run {
  access.permit(state, tx.user_id, action)
  run = error.found(state.runs.get(id))
  if run.decision is not :pending {
    fail error.conflict("this run has already been decided", code: "already_decided")
  }

  run
}

// ## Approving

data NewApproval is Json {
  proofs: List<RowNumber>,      // the rows that the supervisor says they've proofread
  reinstate: List<RowNumber>?,  // those to issue though their recipients were withdrawn elsewhere
}

fn approve(caller: SignedIn<Text>, request: Request, id: Str, new: NewApproval) -> Response {
  database.write(request, caller, (state, tx) => {
    run = pending_run(state, tx, id, :decide_run)
    approval = issue_letters(edit state, tx, id, run.mailing_id, new) catch refusal {
      return refusal.respond()
    }

    approved = Run { ..run, decision: :approved(approval) }
    state.runs.put(id, approved)
    http.json_of(200, runs.view_of(id, approved))
  })
}

fn issue_letters(
  edit state: State,
  tx: Tx,
  id: Str,
  mailing_id: Text?,
  new: NewApproval,
) -> Approval {
  spec was = old state

  // What's issued is the saved drafts that the proofs were picked from, and all of them.
  claim if succeeds {
    was.batches.row(id) is some(batch)
      and every at in batch.proofs {
        at < batch.ready.size and new.proofs.has(batch.ready[at].row)
      }
      and result.first_number == was.register.last_number + 1
      and state.register.last_number == was.register.last_number + batch.ready.size
      and every number in result.first_number..state.register.last_number + 1 {
        state.register.letters.row(number) is some(letter)
          and letter.text == batch.ready[number - result.first_number].draft.pages.with_reference(
            reference_of(number)
          )
      }
  }

  claim if fails { identical(state, was) }

  // Nobody is reinstated unasked, and it's only refused over that if someone would have to be.
  claim if succeeds {
    every row in result.reinstated { new.reinstate is some(named) and named.has(row) }
  }

  claim if fails Refusal.was_withdrawn(rows) {
    any row in rows { not (new.reinstate is some(named) and named.has(row)) }
  }

  // Otherwise it's only refused if there are no letters, the wrong proofs are named, the numbers
  // run out, or a recipient has a letter in the mailing. Those come first.
  claim if was.batches.row(id) is some(batch)
      and batch.proof_rows() returns rows
      and new.proofs.sorted() == rows {
    (succeeds or fails Refusal.was_withdrawn(_))
      == (1 <= batch.ready.size <= 99_999_999 - was.register.last_number
        and every each in batch.ready { was.register.listed(mailing_id, each.recipient) is none })
  }

  batch = state.batch_of(id)
  reinstated = check_approval(state, mailing_id, batch, new)
  first_number = state.register.issue(id, batch.ready, mailing_id)
  Approval { supervisor: tx.user_id, at: tx.now, first_number, reinstated }
}

// Why a pending run can't be approved. It gets the first of these that applies.
type Refusal =
  | no_letters(skipped: Size, withdrawn: Size)
  | wrong_proofs
  | out_of_numbers
  | already_issued(List<RowNumber>)
  | was_withdrawn(List<RowNumber>)

// Fails with a Refusal, or returns the rows that the approval reinstates.
fn check_approval(
  state: State,
  mailing_id: Text?,
  batch: Batch,
  new: NewApproval,
) -> List<RowNumber> {
  spec issued_before =
    batch.ready.filter(each => state.register.listed(mailing_id, each.recipient) is not none)

  // The first four refusals each come just when they apply and no earlier one does.
  claim if batch.proof_rows() returns proof_rows {
    if batch.ready.is_empty() {
      fails Refusal.no_letters(_, _)
    } else if new.proofs.sorted() != proof_rows {
      fails Refusal.wrong_proofs
    } else if state.register.last_number + batch.ready.size > 99_999_999 {
      fails Refusal.out_of_numbers
    } else if not issued_before.is_empty() {
      fails Refusal.already_issued(rows) and rows == issued_before.map(each => each.row)
    } else {
      succeeds or fails Refusal.was_withdrawn(_)
    }
  }

  if batch.ready.is_empty() {
    fail Refusal.no_letters(batch.skipped.size, batch.withdrawn.size)
  }

  if new.proofs.sorted() != batch.proof_rows() { fail Refusal.wrong_proofs }
  if not state.register.has_room_for(batch.ready.size) { fail Refusal.out_of_numbers }

  issued = state.register.rows_issued(mailing_id, batch.ready)
  if not issued.is_empty() { fail Refusal.already_issued(issued) }

  withdrawn = state.rows_to_reinstate(mailing_id, batch.ready)
  named = Set.of(new.reinstate else [])
  if withdrawn.any(row => not named.has(row)) { fail Refusal.was_withdrawn(withdrawn) }

  withdrawn
}

// Each gets a 409. The last two list rows, which the server's usual errors can't.
fn Refusal.respond(self) -> Response {
  match self {
    :no_letters(skipped, withdrawn) =>
      fail error.conflict(why_no_letters(skipped, withdrawn), code: "no_letters")
    :wrong_proofs => fail error.conflict("those aren't this run's proofs", code: "wrong_proofs")
    :out_of_numbers =>
      fail error.conflict("too few reference numbers are left", code: "out_of_numbers")
    :already_issued(rows) => conflict_over(
      rows,
      "these rows' recipients have since had a letter in this mailing",
      code: "already_issued",
    )
    :was_withdrawn(rows) => conflict_over(
      rows,
      "these rows' recipients were withdrawn from another run of this mailing",
      code: "was_withdrawn",
    )
  }
}

table why_no_letters(skipped: Size, withdrawn: Size) -> error.Sentence {
  0 | 0 => "every row is flagged"
  _ | 0 => "every row is flagged or skipped"
  _ | _ => "every row is flagged, skipped or withdrawn"
}

data RowConflict is Json { error: Text, message: Text, rows: List<RowNumber> }

fn conflict_over(rows: [RowNumber], message: Str, code: Str) -> Response {
  http.json(409, json.encode(RowConflict { error: code, message, rows }))
}

// ## Rejecting

data Objection is Json { reason: Reason }

fn reject(caller: SignedIn<Text>, request: Request, id: Str, objection: Objection) -> Response {
  database.write(request, caller, (state, tx) => {
    rejection = Rejection { supervisor: tx.user_id, at: tx.now, reason: objection.reason }
    rejected = Run { ..pending_run(state, tx, id, :decide_run), decision: :rejected(rejection) }
    state.runs.put(id, rejected)
    http.json_of(200, runs.view_of(id, rejected))
  })
}
