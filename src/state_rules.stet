// The rules that every change has to follow, grouped by what they're about.
//
// Each is checked after every change, whichever route made it. If one is broken, nothing is saved,
// and the log names the first. A rule that's given to `keeps_rule` is also proved of every route,
// starting from any rows at all. One that's given to `guard_rule` can't be proved like that, and a
// comment says why.
part of state

pub State is saved_state.Stored {
  keeps_members = true

  fn rules(before: State, after: State, edit tx: Tx) {
    // A new table won't compile until it's listed here, so give it rules below.
    State { staff: _, templates: _, mailings: _, runs: _, batches: _, register: _ } = after

    check_setup(before, after, edit tx)
    check_submissions(before, after, edit tx)
    check_withdrawals(before, after, edit tx)
    check_decisions(before, after, edit tx)
    check_letters(before, after, edit tx)

    // No change could check these, since they're about every row. They're only proved.
    if not tx.skips_proof {
      proved require if before.register.has_no_gaps() { after.register.has_no_gaps() }
      proved require if before.is_valid() { after.runs_have_their_letters() }
      proved require if before.is_valid() { after.letters_have_their_runs() }
      proved require if before.is_valid() { after.register.lists_its_letters() }
      proved require if before.is_valid() { after.runs_have_their_recipients() }
      proved require if before.is_valid() { after.withdrawn_rows_have_no_drafts() }
    }
  }
}

// ## Staff, templates and mailings

inline fn check_setup(before: State, after: State, edit tx: Tx) {
  State { staff, templates, mailings, .. } = after

  by_admin = staff.all_changes(before.staff, (_, _, _) => tx.role >= admin_role)
  kept_by_admin = tx.keeps_rule("only the admin gives out roles", by_admin)
  proved require kept_by_admin

  by_author = templates.all_changes(before.templates, (_, earlier, later) => {
    earlier is none and before.has_role(tx.user_id, :author) and later?.author == tx.user_id
  })

  kept_by_author = tx.keeps_rule("an author adds a template, and it never changes", by_author)
  proved require kept_by_author

  mailings_are_fixed = mailings.all_changes(before.mailings, (_, earlier, _) => {
    earlier is none and before.has_role(tx.user_id, :clerk)
  })

  kept_mailings = tx.keeps_rule("a clerk adds a mailing, and it never changes", mailings_are_fixed)
  proved require kept_mailings
}

// ## Submitting a run

inline fn check_submissions(before: State, after: State, edit tx: Tx) {
  State { runs, batches, .. } = after

  by_clerk = runs.all_changes(before.runs, (id, earlier, run) => {
    earlier is not none
      or (run?.decision == :pending and batches.has(id) and before.has_role(tx.user_id, :clerk))
  })

  kept_by_clerk = tx.keeps_rule("a clerk submits a run, with its batch", by_clerk)
  proved require kept_by_clerk

  matches_batch = runs.all_changes(before.runs, (id, earlier, later) => {
    earlier is not none or (later is some(run) and after.describes_batch(id, run))
  })

  kept_matches_batch = tx.keeps_rule("a run's counts are those of its batch", matches_batch)
  proved require kept_matches_batch

  // A proof can't see that the mailing exists, since that's looked up before the change.
  has_recipients = runs.all_changes(before.runs, (id, earlier, later) => {
    earlier is not none or (later is some(run) and after.has_recipients(id, run))
  })

  tx.guard_rule("a mailing's run has that mailing, and a recipient for each letter", has_recipients)

  skips_the_served = runs.all_changes(before.runs, (id, earlier, later) => {
    earlier is not none or (later is some(run) and after.skips_the_served(id, run))
  })

  kept_skips =
    tx.keeps_rule("a run skips just those who have a letter in its mailing", skips_the_served)
  proved require kept_skips
}

fn State.describes_batch(self, id: Str, run: Run) -> Bool {
  @batches.read(id, batch => run == run.with_counts_of(batch)) == true
}

// A letter with no recipient would escape the register's list.
fn State.has_recipients(self, id: Str, run: Run) -> Bool {
  mailing_id = run.mailing_id else return true
  @mailings.has(mailing_id)
    and @batches.read(id, batch => batch.ready.all(letter => letter.recipient is not none)) == true
}

fn State.skips_the_served(self, id: Str, run: Run) -> Bool {
  if run.mailing_id is none { return run.skipped_count == 0 }
  @batches.read(id, batch => @register.is_heeded_by(run.mailing_id, batch)) == true
}

// ## Withdrawing a row

inline fn check_withdrawals(before: State, after: State, edit tx: Tx) {
  State { runs, batches, .. } = after

  // The first test saves reading a new run's batch.
  only_withdraws = batches.all_old_rows(before.batches, _ => false)
    or batches.all_changes(before.batches, (id, earlier, later) => {
      was = earlier else return true
      batch = later else return false
      run = before.runs.get(id) else return false
      run.decision is :pending
        and before.has_role(tx.user_id, :clerk)
        and batch.follows(was, tx.user_id)
        and runs.get(id) == run.with_counts_of(batch)
    })

  kept_drafts =
    tx.keeps_rule("a batch only changes as a clerk withdraws a pending row", only_withdraws)
  proved require kept_drafts

  only_recounts = runs.all_changes(before.runs, (id, earlier, later) => {
    was = earlier else return true
    if was.decision is not :pending or later?.decision != :pending { return true }
    batches.read(id, batch => later == was.with_counts_of(batch)) == true
  })

  kept_pending =
    tx.keeps_rule("a run that stays pending only takes its batch's counts", only_recounts)
  proved require kept_pending
}

// ## Deciding a run

inline fn check_decisions(before: State, after: State, edit tx: Tx) {
  State { runs, batches, .. } = after

  is_final = runs.all_changes(before.runs, (_, earlier, later) => {
    was = earlier else return true
    was.decision is :pending and later is not none
  })

  kept_final = tx.keeps_rule("a run is never removed, and its decision is final", is_final)
  proved require kept_final

  by_supervisor = runs.all_changes(before.runs, (_, earlier, later) => {
    was = earlier else return true
    run = later else return true
    run.decision is :pending
      or (before.has_role(tx.user_id, :supervisor) and run == Run { ..was, decision: run.decision })
  })

  kept_by_supervisor =
    tx.keeps_rule("a supervisor decides a run, and changes nothing else in it", by_supervisor)
  proved require kept_by_supervisor

  is_signed = runs.all_changes(before.runs, (_, earlier, later) => {
    run = later else return true
    match run.decision {
      :pending => earlier is not none or run.clerk == tx.user_id
      :approved(approval) => approval.supervisor == tx.user_id
      :rejected(rejection) => rejection.supervisor == tx.user_id
    }
  })

  kept_signed = tx.keeps_rule("a run names who submitted it and who decided it", is_signed)
  proved require kept_signed

  // Withdrawals are found by an index on disk, and a proof doesn't know which rows that gives.
  reinstates = runs.all_changes(before.runs, (id, _, later) => {
    run = later else return true
    :approved(approval) = run.decision else return true
    run.mailing_id is none
      or batches.read(id, batch => before.rows_to_reinstate(run.mailing_id, batch.ready))
        == approval.reinstated
  })

  tx.guard_rule("an approval reinstates those who were withdrawn in its mailing", reinstates)
}

// ## Issuing letters

inline fn check_letters(before: State, after: State, edit tx: Tx) {
  State { runs, .. } = after

  letters = after.register.letters
  letters_are_fixed = letters.all_old_rows(before.register.letters, _ => false)
  kept_letters = tx.keeps_rule("an issued letter never changes", letters_are_fixed)
  proved require kept_letters

  by_approval = letters.all_new_values(
    before.register.letters,
    letter => letter.run_id,
    id => before.runs.get(id)?.decision == :pending
      and runs.get(id)?.decision is some(:approved(_)),
  )

  kept_by_approval = tx.keeps_rule("a letter is issued as its run is approved", by_approval)
  proved require kept_by_approval

  is_consecutive = after.register.follows(before.register)
  kept_consecutive = tx.keeps_rule("new letters take just the next numbers", is_consecutive)
  proved require kept_consecutive

  // The proofs of the next three need the state to have been valid before, so they come after.
  has_its_letters = runs.all_changes(before.runs, (id, _, later) => {
    run = later else return true
    :approved(approval) = run.decision else return true
    run.ready_count > 0 and after.register.are_of_run(id, approval.first_number, run.ready_count)
  })

  tx.guard_rule("an approved run's numbers are those of its own letters", has_its_letters)

  is_in_its_run = letters.all_changes(before.register.letters, (number, _, later) => {
    later is some(letter) and runs.get(letter.run_id) is some(run) and run.has_number(number)
  })

  tx.guard_rule("a letter has one of its run's numbers", is_in_its_run)

  is_only_letter = after.register.lists_new_letters(before.register)
  tx.guard_rule("a recipient has one letter in a mailing", is_only_letter)

  if not tx.skips_proof {
    proved require if before.is_valid() { has_its_letters and is_in_its_run and is_only_letter }
  }
}

fn Run.has_number(self, number: Int) -> Bool {
  @decision is :approved(approval)
    and approval.first_number <= number < approval.first_number + @ready_count
}
