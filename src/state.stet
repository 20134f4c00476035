// The stored data, and the rules that every change has to follow.
import server/saved_state { Tx }
import server/store
import ./batch { Batch, ReadyRow, RowNumber }
import ./layout { PageSize }
import ./register { Number, Register }
import ./tag { FieldPath }
import ./template { Template }

pub type Role = author | clerk | supervisor

// A person with no roles can log in, and do nothing else.
pub data Person { name: Text, roles: List<Role> }

// The account role of whoever manages the staff. It gives them none of the roles above.
pub const admin_role = 1

pub type TemplateName = Text where not it.is_blank() and it.size <= 200
pub type TemplateText = Text where not it.is_blank() and it.size <= 65_536

// Here and below, a person is recorded by their account id.
pub data SavedTemplate {
  name: TemplateName,
  text: TemplateText,
  size: PageSize,
  author: Text,
  created_at: Moment,
}

pub fn SavedTemplate.parsed(self) -> Template {
  template.parse(@text) catch _ { panic("a template is only saved if it parses") }
}

pub type MailingName = TemplateName

// `key` is the field of a row that says who its letter is for.
pub data Mailing { name: MailingName, key: FieldPath }

pub type Reason = Text where not it.is_blank() and it.size <= 4_000

// The run's ready rows have the numbers from `first_number` on, in order.
pub data Approval {
  supervisor: Text,
  at: Moment,
  first_number: Number,
  reinstated: List<RowNumber> = [],  // those whose recipients had been withdrawn from another run
}

pub data Rejection { supervisor: Text, at: Moment, reason: Reason }
pub type Decision = pending | approved(Approval) | rejected(Rejection)

pub data Run {
  template_id: Text,
  clerk: Text,
  submitted_at: Moment,
  ready_count: Size,
  flagged_count: Size,
  decision: Decision = :pending,
  mailing_id: Text? = none,
  skipped_count: Size = 0,
  withdrawn_count: Size = 0,
}

pub fn Run.new(template_id: Str, mailing_id: Text?, clerk: Str, at: Moment, batch: Batch) -> Run {
  run = Run { template_id, mailing_id, clerk, submitted_at: at, ready_count: 0, flagged_count: 0 }
  run.with_counts_of(batch)
}

// A run keeps its batch's counts, so that it can be listed without reading the batch from disk.
pub fn Run.with_counts_of(take self, batch: Batch) -> Run {
  Run {
    ..self,
    ready_count: batch.ready.size,
    flagged_count: batch.flagged.size,
    skipped_count: batch.skipped.size,
    withdrawn_count: batch.withdrawn.size,
  }
}

fn Run.has_number(self, number: Int) -> Bool {
  @decision is :approved(approval)
    and approval.first_number <= number < approval.first_number + @ready_count
}

pub data RunIndexes { mailing: store.Index<Text> }

pub RunIndexes is store.Indexes<Text, Run> {
  fn add_keys(edit self, _id: Text, run: Run) {
    if run.mailing_id is some(id) { @mailing.add(id) }
  }
}

// The store builds an index from the rows that it has, so this covers older withdrawals too.
pub data BatchIndexes { withdrawn: store.Index<Text> }

pub BatchIndexes is store.Indexes<Text, Batch> {
  fn add_keys(edit self, _id: Text, saved: Batch) {
    for each in saved.withdrawn {
      if each.recipient is some(whom) { @withdrawn.add(whom.identity) }
    }
  }
}

pub type State {
  pub staff: store.Table<Text, Person> = store.Table(),  // by account id
  pub templates: store.Table<Text, SavedTemplate> = store.Table(),
  pub mailings: store.Table<Text, Mailing> = store.Table(),
  pub runs: store.Table<Text, Run, store.InMemory, RunIndexes> = store.Table(),
  pub batches: store.Table<Text, Batch, store.OnDisk, BatchIndexes> = store.Table(),  // by run id
  pub register: Register = Register(),
}

pub State is store.Tables

pub fn State.has_role(self, user_id: Str, role: Role) -> Bool {
  // The rules and the routes both call this, so only this claim would notice a mistake in it.
  claim result == (@staff.row(user_id) is some(person) and person.roles.has(role))

  @staff.get(user_id) is some(person) and person.roles.has(role)
}

pub fn State.batch_of(self, run_id: Str) -> Batch {
  @batches.get(run_id) else panic("a run is saved with its batch")
}

// The rows whose recipients were withdrawn from a run of this mailing. That's always another run,
// since rows that share a recipient are never ready.
pub fn State.rows_to_reinstate(self, mailing_id: Text?, ready: [ReadyRow]) -> List<RowNumber> {
  var rows = List<RowNumber>()
  for each in ready {
    whom = each.recipient else continue
    run_ids = @batches.all_with_key(it => it.withdrawn, whom.identity).keys()
    if run_ids.any(id => @runs.get(id)?.mailing_id == mailing_id) { rows.push(each.row) }
  }

  rows
}

fn State.describes_batch(self, id: Str, run: Run) -> Bool {
  @batches.read(id, saved => run == run.with_counts_of(saved)) == true
}

// A letter with no recipient would escape the register's list.
fn State.has_recipients(self, id: Str, run: Run) -> Bool {
  mailing_id = run.mailing_id else return true
  @mailings.has(mailing_id)
    and @batches.read(id, saved => saved.ready.all(letter => letter.recipient is not none)) == true
}

fn State.skips_the_served(self, id: Str, run: Run) -> Bool {
  if run.mailing_id is none { return run.skipped_count == 0 }
  @batches.read(id, saved => @register.is_heeded_by(run.mailing_id, saved)) == true
}

// A new state is valid, and the rules below prove that every change keeps it so.
pub spec fn State.is_valid(self) -> Bool {
  @register.has_no_gaps()
    and @runs_have_their_letters()
    and @letters_have_their_runs()
    and @register.lists_its_letters()
    and @runs_have_their_recipients()
    and @withdrawn_rows_have_no_drafts()
}

// Every run has its batch, and once it's approved, the letters from its `first_number` on are that
// batch's drafts. This doesn't call `with_counts_of`, so that it would notice a mistake in it.
spec fn State.runs_have_their_letters(self) -> Bool {
  every id: Text {
    if @runs.row(id) is some(run) {
      @batches.row(id) is some(saved)
        and run.ready_count == saved.ready.size
        and run.flagged_count == saved.flagged.size
        and run.skipped_count == saved.skipped.size
        and run.withdrawn_count == saved.withdrawn.size
        and if run.decision is :approved(approval) {
          saved.ready.size > 0 and @register.holds(id, approval.first_number, saved.ready)
        }
    }
  }
}

// Every letter is one of those of an approved run.
spec fn State.letters_have_their_runs(self) -> Bool {
  every number: Int {
    if @register.letters.row(number) is some(letter) {
      @runs.row(letter.run_id) is some(run)
        and run.decision is :approved(approval)
        and approval.first_number <= number < approval.first_number + run.ready_count
    }
  }
}

// Each of a mailing's drafts has a recipient, to whom its letter is addressed once it's approved,
// and each skipped row has the number that's listed for its recipient.
spec fn State.runs_have_their_recipients(self) -> Bool {
  every id: Text {
    if @runs.row(id) is some(run) and @batches.row(id) is some(saved) {
      (every each in saved.ready { run.mailing_id is none or each.recipient is not none })
        and (every each in saved.skipped {
          @register.listed(run.mailing_id, each.recipient) == each.number
        })
        and if run.decision is :approved(approval) {
          @register.addresses(run.mailing_id, approval.first_number, saved.ready)
        }
    }
  }
}

spec fn State.withdrawn_rows_have_no_drafts(self) -> Bool {
  every id: Text {
    if @batches.row(id) is some(saved) {
      every gone in saved.withdrawn {
        every letter in saved.ready { letter.row != gone.row }
      }
    }
  }
}

pub const database = saved_state.Database<State>.new()

pub State is saved_state.Stored {
  keeps_members = true

  // This runs after every change, whichever route made it. If a rule is broken, nothing is saved.
  fn rules(before: State, after: State, edit tx: Tx) {
    // A new table won't compile until it's listed here.
    State { staff, templates, mailings, runs, batches, register: _ } = after

    by_admin = staff.all_changes(before.staff, (_, _, _) => tx.role >= admin_role)
    kept_by_admin = tx.keeps_rule("only the admin gives out roles", by_admin)
    proved require kept_by_admin

    by_author = templates.all_changes(before.templates, (_, earlier, later) => {
      earlier is none and before.has_role(tx.user_id, :author) and later?.author == tx.user_id
    })

    kept_by_author = tx.keeps_rule("an author adds a template, and it never changes", by_author)
    proved require kept_by_author

    mailings_are_fixed = mailings.all_changes(before.mailings, (_, earlier, _) => {
      earlier is none and before.has_role(tx.user_id, :clerk)
    })

    kept_mailings =
      tx.keeps_rule("a clerk adds a mailing, and it never changes", mailings_are_fixed)
    proved require kept_mailings

    by_clerk = runs.all_changes(before.runs, (id, earlier, run) => {
      earlier is not none
        or (run?.decision == :pending and batches.has(id) and before.has_role(tx.user_id, :clerk))
    })

    kept_by_clerk = tx.keeps_rule("a clerk submits a run, with its batch", by_clerk)
    proved require kept_by_clerk

    matches_batch = runs.all_changes(before.runs, (id, earlier, later) => {
      earlier is not none or (later is some(run) and after.describes_batch(id, run))
    })

    kept_matches_batch = tx.keeps_rule("a run's counts are those of its batch", matches_batch)
    proved require kept_matches_batch

    has_recipients = runs.all_changes(before.runs, (id, earlier, later) => {
      earlier is not none or (later is some(run) and after.has_recipients(id, run))
    })

    tx.guard_rule(
      "a mailing's run has that mailing, and a recipient for each letter",
      has_recipients,
    )

    skips_the_served = runs.all_changes(before.runs, (id, earlier, later) => {
      earlier is not none or (later is some(run) and after.skips_the_served(id, run))
    })

    tx.guard_rule("a run skips just those who have a letter in its mailing", skips_the_served)

    // The first test saves reading a new run's batch.
    only_withdraws = batches.all_old_rows(before.batches, _ => false)
      or batches.all_changes(before.batches, (id, earlier, later) => {
        was = earlier else return true
        saved = later else return false
        run = before.runs.get(id) else return false
        run.decision is :pending
          and before.has_role(tx.user_id, :clerk)
          and saved.follows(was, tx.user_id)
          and runs.get(id) == run.with_counts_of(saved)
      })

    kept_drafts =
      tx.keeps_rule("a batch only changes as a clerk withdraws a pending row", only_withdraws)
    proved require kept_drafts

    decided_once = runs.all_changes(before.runs, (id, earlier, later) => {
      was = earlier else return true
      if later?.decision == :pending and was.decision is :pending {
        return batches.read(id, saved => later == was.with_counts_of(saved)) == true
      }

      was.decision is :pending
        and before.has_role(tx.user_id, :supervisor)
        and later is some(run)
        and run == Run { ..was, decision: run.decision }
    })

    kept_decided_once = tx.keeps_rule("a supervisor decides a run, and only once", decided_once)
    proved require kept_decided_once

    is_signed = runs.all_changes(before.runs, (_, earlier, later) => {
      run = later else return true
      match run.decision {
        :pending => earlier is not none or run.clerk == tx.user_id
        :approved(approval) => approval.supervisor == tx.user_id
        :rejected(rejection) => rejection.supervisor == tx.user_id
      }
    })

    kept_signed = tx.keeps_rule("a run names who submitted it and who decided it", is_signed)
    proved require kept_signed

    letters = after.register.letters
    letters_are_fixed = letters.all_old_rows(before.register.letters, _ => false)
    kept_letters = tx.keeps_rule("an issued letter never changes", letters_are_fixed)
    proved require kept_letters

    by_approval = letters.all_new_values(
      before.register.letters,
      letter => letter.run_id,
      id => before.runs.get(id)?.decision == :pending
        and runs.get(id)?.decision is some(:approved(_)),
    )

    kept_by_approval = tx.keeps_rule("a letter is issued as its run is approved", by_approval)
    proved require kept_by_approval

    // The proofs of these two need the facts below, so they're stated there.
    has_its_letters = runs.all_changes(before.runs, (id, _, later) => {
      run = later else return true
      :approved(approval) = run.decision else return true
      run.ready_count > 0 and after.register.are_of_run(id, approval.first_number, run.ready_count)
    })

    tx.guard_rule("an approved run's numbers are those of its own letters", has_its_letters)

    is_in_its_run = letters.all_changes(before.register.letters, (number, _, later) => {
      later is some(letter) and runs.get(letter.run_id) is some(run) and run.has_number(number)
    })

    tx.guard_rule("a letter has one of its run's numbers", is_in_its_run)

    is_only_letter = after.register.lists_new_letters(before.register)
    tx.guard_rule("a recipient has one letter in a mailing", is_only_letter)

    reinstates = runs.all_changes(before.runs, (id, _, later) => {
      run = later else return true
      :approved(approval) = run.decision else return true
      run.mailing_id is none
        or batches.read(id, saved => before.rows_to_reinstate(run.mailing_id, saved.ready))
          == approval.reinstated
    })

    tx.guard_rule("an approval reinstates those who were withdrawn in its mailing", reinstates)

    is_consecutive = after.register.follows(before.register)
    kept_consecutive = tx.keeps_rule("new letters take just the next numbers", is_consecutive)
    proved require kept_consecutive

    if not tx.skips_proof {
      proved require if before.register.has_no_gaps() { after.register.has_no_gaps() }
      proved require if before.is_valid() { after.runs_have_their_letters() }
      proved require if before.is_valid() { after.letters_have_their_runs() }
      proved require if before.is_valid() { after.register.lists_its_letters() }
      proved require if before.is_valid() { after.runs_have_their_recipients() }
      proved require if before.is_valid() { after.withdrawn_rows_have_no_drafts() }
      proved require if before.is_valid() { has_its_letters and is_in_its_run and is_only_letter }
    }
  }
}

pub proof fn a_new_state_is_valid() { claim State {}.is_valid() }

// If two issued drafts in one mailing are for the same recipient, they're the same draft.
pub proof fn nobody_has_two_letters(state: State, a: Text, a_at: Size, b: Text, b_at: Size) {
  claim if state.is_valid()
      and state.runs.row(a) is some(one)
      and one.decision is :approved(_)
      and state.runs.row(b) is some(other)
      and other.decision is :approved(_)
      and one.mailing_id is not none
      and one.mailing_id == other.mailing_id
      and state.batches.row(a)?.ready.get(a_at) is some(first)
      and state.batches.row(b)?.ready.get(b_at) is some(second)
      and first.recipient?.identity == second.recipient?.identity {
    a == b and a_at == b_at
  }
}

// Each issued letter is the draft of a row that isn't one of its run's withdrawn rows.
pub proof fn no_withdrawn_row_is_issued(state: State, number: Int) {
  claim if state.is_valid() and state.register.letters.row(number) is some(letter) {
    state.runs.row(letter.run_id)?.decision is some(:approved(approval))
      and state.batches.row(letter.run_id) is some(saved)
      and saved.ready.get(number - approval.first_number) is some(source)
      and state.register.holds(letter.run_id, number, [source])
      and every gone in saved.withdrawn { gone.row != source.row }
  }
}
