// The stored data. state_rules.stet has the rules that every change has to follow, and
// state_spec.stet has what's proved of every state that those changes lead to.
part state_rules, state_spec

import server/saved_state { Tx }
import server/store
import ./batch { Batch, ReadyRow, RowNumber }
import ./layout { PageSize }
import ./register { Number, Register }
import ./tag { FieldPath }
import ./template { Template }

pub type Role = author | clerk | supervisor

// A person with no roles can log in, and do nothing else.
pub data Person { name: Text, roles: List<Role> }

// The account role of whoever manages the staff. It gives them none of the roles above.
pub const admin_role = 1

pub type TemplateName = Text where not it.is_blank() and it.size <= 200
pub type TemplateText = Text where not it.is_blank() and it.size <= 65_536

// Here and below, a person is recorded by their account id.
pub data SavedTemplate {
  name: TemplateName,
  text: TemplateText,
  size: PageSize,
  author: Text,
  created_at: Moment,
}

pub fn SavedTemplate.parsed(self) -> Template {
  template.parse(@text) catch _ { panic("a template is only saved if it parses") }
}

pub type MailingName = TemplateName

// `key` is the field of a row that says who its letter is for.
pub data Mailing { name: MailingName, key: FieldPath }

pub type Reason = Text where not it.is_blank() and it.size <= 4_000

// The run's ready rows have the numbers from `first_number` on, in order.
pub data Approval {
  supervisor: Text,
  at: Moment,
  first_number: Number,
  reinstated: List<RowNumber> = [],  // those whose recipients had been withdrawn from another run
}

pub data Rejection { supervisor: Text, at: Moment, reason: Reason }
pub type Decision = pending | approved(Approval) | rejected(Rejection)

pub data Run {
  template_id: Text,
  clerk: Text,
  submitted_at: Moment,
  ready_count: Size,
  flagged_count: Size,
  decision: Decision = :pending,
  mailing_id: Text? = none,
  skipped_count: Size = 0,
  withdrawn_count: Size = 0,
}

pub fn Run.new(template_id: Str, mailing_id: Text?, clerk: Str, at: Moment, batch: Batch) -> Run {
  run = Run { template_id, mailing_id, clerk, submitted_at: at, ready_count: 0, flagged_count: 0 }
  run.with_counts_of(batch)
}

// A run keeps its batch's counts, so that it can be listed without reading the batch from disk.
pub fn Run.with_counts_of(take self, batch: Batch) -> Run {
  Run {
    ..self,
    ready_count: batch.ready.size,
    flagged_count: batch.flagged.size,
    skipped_count: batch.skipped.size,
    withdrawn_count: batch.withdrawn.size,
  }
}

pub data RunIndexes { mailing: store.Index<Text> }

pub RunIndexes is store.Indexes<Text, Run> {
  fn add_keys(edit self, _id: Text, run: Run) {
    if run.mailing_id is some(id) { @mailing.add(id) }
  }
}

// The store builds an index from the rows that it has, so this covers older withdrawals too.
pub data BatchIndexes { withdrawn: store.Index<Text> }

pub BatchIndexes is store.Indexes<Text, Batch> {
  fn add_keys(edit self, _id: Text, saved: Batch) {
    for each in saved.withdrawn {
      if each.recipient is some(whom) { @withdrawn.add(whom.identity) }
    }
  }
}

pub type State {
  pub staff: store.Table<Text, Person> = store.Table(),  // by account id
  pub templates: store.Table<Text, SavedTemplate> = store.Table(),
  pub mailings: store.Table<Text, Mailing> = store.Table(),
  pub runs: store.Table<Text, Run, store.InMemory, RunIndexes> = store.Table(),
  pub batches: store.Table<Text, Batch, store.OnDisk, BatchIndexes> = store.Table(),  // by run id
  pub register: Register = Register(),
}

pub State is store.Tables

pub fn State.has_role(self, user_id: Str, role: Role) -> Bool {
  // The rules and the routes both call this, so only this claim would notice a mistake in it.
  claim result == (@staff.row(user_id) is some(person) and person.roles.has(role))

  @staff.get(user_id) is some(person) and person.roles.has(role)
}

pub fn State.batch_of(self, run_id: Str) -> Batch {
  @batches.get(run_id) else panic("a run is saved with its batch")
}

// The rows whose recipients were withdrawn from a run of this mailing. That's always another run,
// since rows that share a recipient are never ready.
pub fn State.rows_to_reinstate(self, mailing_id: Text?, ready: [ReadyRow]) -> List<RowNumber> {
  var rows = List<RowNumber>()
  for each in ready {
    whom = each.recipient else continue
    run_ids = @batches.all_with_key(it => it.withdrawn, whom.identity).keys()
    if run_ids.any(id => @runs.get(id)?.mailing_id == mailing_id) { rows.push(each.row) }
  }

  rows
}

pub const database = saved_state.Database<State>.new()
