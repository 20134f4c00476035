// Proves that what an author or the admin reads doesn't depend on recipients' data. Nothing calls
// this code. It covers the functions below, so keep a read's logic in one of those, and not in its
// handler.
import json { Tree }
import ./access
import ./accounts
import ./letters
import ./mailings
import ./paging { Paging }
import ./register { Number }
import ./reports
import ./runs
import ./state { State }
import ./templates

// Every route that reads the stored data and saves nothing. Add a case for each new one.
pub type Read =
  | staff_list
  | template_list(Paging)
  | template(id: Text)
  | preview(id: Text, row: Tree)
  | mailing_list(Paging)
  | mailing(id: Text)
  | run_list(Paging)
  | report(id: Text)
  | proofs(id: Text)
  | letters(id: Text)
  | letters_to(recipient: Text, paging: Paging)
  | reprint(Number)

// Whether there are any mailings, runs, drafts or letters, and what's in them, makes no difference
// to a reply or a refusal, unless the user is a clerk or a supervisor.
pub fn runs_change_no_reply(
  state: State,
  other: State,
  user_id: Str,
  asked: Read,
) -> ProofOnly<Bool> fails nothing {
  claim result

  changed = State { ..copy other, staff: copy state.staff, templates: copy state.templates }
  is_same = match asked {
    :staff_list => replies_agree(state, changed, it => accounts.staff_list(it))
    :template_list(paging) =>
      replies_agree(state, changed, it => templates.template_list(it, user_id, paging))
    :template(id) => replies_agree(state, changed, it => templates.one_template(it, user_id, id))
    :preview(id, row) =>
      replies_agree(state, changed, it => templates.preview_of(it, user_id, id, row))
    :mailing_list(paging) =>
      replies_agree(state, changed, it => mailings.mailing_list(it, user_id, paging))
    :mailing(id) => replies_agree(state, changed, it => mailings.progress(it, user_id, id))
    :run_list(paging) => replies_agree(state, changed, it => runs.run_list(it, user_id, paging))
    :report(id) => replies_agree(state, changed, it => reports.report(it, user_id, id))
    :proofs(id) => replies_agree(state, changed, it => reports.proofs_of_run(it, user_id, id))
    :letters(id) => replies_agree(state, changed, it => letters.letters_of_run(it, user_id, id))
    :letters_to(sought, paging) =>
      replies_agree(state, changed, it => letters.letters_to(it, user_id, sought, paging))
    :reprint(number) => replies_agree(state, changed, it => letters.reprint(it, user_id, number))
  }

  proof_only(is_same or access.is_clerk_or_supervisor(state, user_id))
}

type Outcome<T, E> = replied(T) | refused(E)

inline fn outcome<T, E>(state: State, reply: fn(State) -> T fails E) -> Outcome<T, E> {
  :replied(reply(state) catch failure { return :refused(failure) })
}

inline fn replies_agree<T, E>(
  one: State,
  other: State,
  reply: fn(State) -> T fails E,
) -> ProofOnly<Bool> {
  (first, second) = (outcome(one, reply), outcome(other, reply))
  proof_only(identical(first, second))
}
