// What holds of the stored data as a whole, for the claims. None of this runs.
part of state

// A new state is valid, and `State.rules` proves that every change keeps it so.
pub spec fn State.is_valid(self) -> Bool {
  @register.has_no_gaps()
    and @runs_have_their_letters()
    and @letters_have_their_runs()
    and @register.lists_its_letters()
    and @runs_have_their_recipients()
    and @withdrawn_rows_have_no_drafts()
}

// Every run has its batch, and once it's approved, the letters from its `first_number` on are that
// batch's drafts. This doesn't call `with_counts_of`, so that it would notice a mistake in it.
spec fn State.runs_have_their_letters(self) -> Bool {
  every id: Text {
    if @runs.row(id) is some(run) {
      @batches.row(id) is some(batch)
        and run.ready_count == batch.ready.size
        and run.flagged_count == batch.flagged.size
        and run.skipped_count == batch.skipped.size
        and run.withdrawn_count == batch.withdrawn.size
        and if run.decision is :approved(approval) {
          batch.ready.size > 0 and @register.holds(id, approval.first_number, batch.ready)
        }
    }
  }
}

// Every letter is one of those of an approved run.
spec fn State.letters_have_their_runs(self) -> Bool {
  every number: Int {
    if @register.letters.row(number) is some(letter) {
      @runs.row(letter.run_id) is some(run)
        and run.decision is :approved(approval)
        and approval.first_number <= number < approval.first_number + run.ready_count
    }
  }
}

// Each of a mailing's drafts has a recipient, to whom its letter is addressed once it's approved,
// and each skipped row has the number that's listed for its recipient.
spec fn State.runs_have_their_recipients(self) -> Bool {
  every id: Text {
    if @runs.row(id) is some(run) and @batches.row(id) is some(batch) {
      (every each in batch.ready { run.mailing_id is none or each.recipient is not none })
        and (every each in batch.skipped {
          @register.listed(run.mailing_id, each.recipient) == each.number
        })
        and if run.decision is :approved(approval) {
          @register.addresses(run.mailing_id, approval.first_number, batch.ready)
        }
    }
  }
}

spec fn State.withdrawn_rows_have_no_drafts(self) -> Bool {
  every id: Text {
    if @batches.row(id) is some(batch) {
      every gone in batch.withdrawn {
        every letter in batch.ready { letter.row != gone.row }
      }
    }
  }
}

pub proof fn a_new_state_is_valid() { claim State {}.is_valid() }

// If two issued drafts in one mailing are for the same recipient, they're the same draft.
pub proof fn nobody_has_two_letters(state: State, a: Text, a_at: Size, b: Text, b_at: Size) {
  claim if state.is_valid()
      and state.runs.row(a) is some(one)
      and one.decision is :approved(_)
      and state.runs.row(b) is some(other)
      and other.decision is :approved(_)
      and one.mailing_id is not none
      and one.mailing_id == other.mailing_id
      and state.batches.row(a)?.ready.get(a_at) is some(first)
      and state.batches.row(b)?.ready.get(b_at) is some(second)
      and first.recipient?.identity == second.recipient?.identity {
    a == b and a_at == b_at
  }
}

// Each issued letter is the draft of a row that isn't one of its run's withdrawn rows.
pub proof fn no_withdrawn_row_is_issued(state: State, number: Int) {
  claim if state.is_valid() and state.register.letters.row(number) is some(letter) {
    state.runs.row(letter.run_id)?.decision is some(:approved(approval))
      and state.batches.row(letter.run_id) is some(batch)
      and batch.ready.get(number - approval.first_number) is some(source)
      and state.register.holds(letter.run_id, number, [source])
      and every gone in batch.withdrawn { gone.row != source.row }
  }
}
