// A supervisor approves a run, which issues its letters, or rejects it. Either is final.
import error
import json { Json }
import server/http { Request, Response, SignedIn }
import server/saved_state { Tx }
import server/verbs { Verbs }
import ./access
import ./batch { RowNumber }
import ./register { AlreadyIssued, reference_of }
import ./runs
import ./state { Approval, database, Reason, Rejection, Run, State }

pub fn add_routes(edit router: http.Router<Text>) {
  // The largest run has 32 MB of letters to save, and may have thousands of proofs to name.
  router.with(http.Options { max_body: 1 << 20, cpu: 5s }, group => {
    group.write("POST /runs/:id/approve", approve)
  })

  router.write("POST /runs/:id/reject", reject)
}

// The rows that the supervisor says they've proofread, which have to be the run's proofs, and
// those whose recipients should have their letter though they were withdrawn from another run.
data Proofread is Json { proofs: List<RowNumber>, reinstate: List<RowNumber>? }

data Overtaken is Json {
  error: Text = "already_issued",
  message: Text = "these rows' recipients have since had a letter in this mailing",
  rows: List<RowNumber>,
}

data WasWithdrawn is Json {
  error: Text = "was_withdrawn",
  message: Text = "these rows' recipients were withdrawn from another run of this mailing",
  rows: List<RowNumber>,
}

fn approve(caller: SignedIn<Text>, request: Request, id: Str, proofread: Proofread) -> Response {
  database.write(request, caller, (state, tx) => {
    run = pending_run(state, tx, id, :decide_run)
    approval = issue_letters(
      edit state,
      tx,
      id,
      run.mailing_id,
      proofread.proofs,
      proofread.reinstate else [],
    ) catch refusal {
      match refusal {
        AlreadyIssued(found) => return http.json(409, json.encode(Overtaken { rows: found.rows }))
        WasWithdrawn(found) => return http.json(409, json.encode(found))
        error.Error(other) => fail other
      }
    }

    approved = Run { ..run, decision: :approved(approval) }
    state.runs.put(id, approved)
    http.json_of(200, runs.view_of(id, approved))
  })
}

fn issue_letters(
  edit state: State,
  tx: Tx,
  id: Str,
  mailing_id: Text?,
  proofread: [RowNumber],
  reinstate: [RowNumber],
) -> Approval {
  // What's issued is the saved drafts that the proofs were picked from, and all of them.
  claim if succeeds {
    (old state).batches.row(id) is some(saved)
      and every at in saved.proofs { at < saved.ready.size and proofread.has(saved.ready[at].row) }
      and result.first_number == (old state).register.last_number + 1
      and state.register.last_number == (old state).register.last_number + saved.ready.size
      and every number in result.first_number..state.register.last_number + 1 {
        state.register.letters.row(number) is some(letter)
          and letter.text == saved.ready[number - result.first_number].draft.pages.with_reference(
            reference_of(number)
          )
      }
  }

  // Nobody is reinstated unasked, and it's only refused over that if someone would have to be.
  claim if succeeds {
    every row in result.reinstated { reinstate.has(row) }
  }

  claim if fails WasWithdrawn(found) {
    any row in found.rows { not reinstate.has(row) }
  }

  // Otherwise it's only refused if there are no letters, the wrong proofs are named, the numbers
  // run out, or a recipient has a letter in the mailing. Those come first.
  claim if (old state).batches.row(id) is some(saved)
      and saved.proof_rows() returns rows
      and proofread.sorted() == rows {
    (succeeds or fails WasWithdrawn(_))
      == (1 <= saved.ready.size <= 99_999_999 - (old state).register.last_number
        and every each in saved.ready {
          (old state).register.listed(mailing_id, each.recipient) is none
        })
  }

  prepared = state.batch_of(id)
  if prepared.ready.is_empty() {
    if not prepared.withdrawn.is_empty() {
      fail error.conflict("every row is flagged, skipped or withdrawn", code: "no_letters")
    }

    if not prepared.skipped.is_empty() {
      fail error.conflict("every row is flagged or skipped", code: "no_letters")
    }

    fail error.conflict("every row is flagged", code: "no_letters")
  }

  if proofread.sorted() != prepared.proof_rows() {
    fail error.conflict("those aren't this run's proofs", code: "wrong_proofs")
  }

  // The register's own refusals come first.
  reinstated = state.rows_to_reinstate(mailing_id, prepared.ready)
  named = Set.of(reinstate)
  if reinstated.any(row => not named.has(row))
      and state.register.would_issue(prepared.ready, mailing_id) {
    fail WasWithdrawn { rows: reinstated }
  }

  first_number = state.register.issue(id, prepared.ready, mailing_id)
    else fail error.conflict("too few reference numbers are left", code: "out_of_numbers")
  Approval { supervisor: tx.user_id, at: tx.now, first_number, reinstated }
}

data Objection is Json { reason: Reason }

fn reject(caller: SignedIn<Text>, request: Request, id: Str, objection: Objection) -> Response {
  database.write(request, caller, (state, tx) => {
    rejection = Rejection { supervisor: tx.user_id, at: tx.now, reason: objection.reason }
    rejected = Run { ..pending_run(state, tx, id, :decide_run), decision: :rejected(rejection) }
    state.runs.put(id, rejected)
    http.json_of(200, runs.view_of(id, rejected))
  })
}

pub fn pending_run(state: State, tx: Tx, id: Str, action: access.Action) -> Run {
  access.permit(state, tx.user_id, action)
  run = error.found(state.runs.get(id))
  if run.decision is not :pending {
    fail error.conflict("this run has already been decided", code: "already_decided")
  }

  run
}
