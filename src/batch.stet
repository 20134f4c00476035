// Merges all of a run's rows, picks its proofs, and takes out the rows that are withdrawn.
import json { Tree }
import server/store
import ./cover
import ./layout { PageSize }
import ./merge { Draft }
import ./recipient { Recipient }
import ./register { Number }
import ./screening { Screening }
import ./template { Template }
import ./values { Flag, Problem }

// A row's position in what the clerk sent, from 1.
pub type RowNumber = Int

// Only a mailing's rows have recipients.
pub data ReadyRow { row: RowNumber, draft: Draft, recipient: Recipient? = none }
pub data FlaggedRow { row: RowNumber, flags: List<Flag>, recipient: Recipient? = none }

// `number` is that of the letter that the recipient already has.
pub data SkippedRow { row: RowNumber, recipient: Recipient, number: Number }

// Its draft or its flags are gone. `clerk` is the account id of whoever withdrew it.
pub data WithdrawnRow { row: RowNumber, clerk: Text, recipient: Recipient? }

// Only `prepare` can make one and only `withdraw` can change it, so their claims cover every batch.
// They aren't on the type, where they'd be tested again at each read from the disk.
pub type Batch {
  pub readonly ready: List<ReadyRow>,
  pub readonly flagged: List<FlaggedRow>,
  pub readonly skipped: List<SkippedRow> = [],
  pub readonly withdrawn: List<WithdrawnRow> = [],
  pub readonly proofs: List<Size>,  // positions in `ready`
}

pub Batch is store.Row, Equal

// A batch is saved in one change, and so are its letters, which keeps both all or nothing.
pub const max_bytes = 32_000_000

pub data TooLarge {}

// Only a mailing's run has `screened`.
pub fn prepare(
  template: Template,
  size: PageSize,
  rows: [Tree],
  screened: Screening? = none,
  limit: Int = max_bytes,
) -> Batch {
  require if screened is some(given) { given.standings.size == rows.size }

  // Every branch that a letter uses appears in a proof.
  claim if succeeds {
    every letter in result.ready {
      every branch in letter.draft.branches {
        any at in result.proofs {
          at < result.ready.size and result.ready[at].draft.branches.has(branch)
        }
      }
    }
  }

  // No proof is spare.
  claim if succeeds {
    every at in result.proofs {
      cover.is_needed(at, result.ready.map(letter => letter.draft.branches), result.proofs)
    }
  }

  // No row is lost, and the letters keep the rows' order.
  claim if succeeds {
    result.ready.size + result.flagged.size + result.skipped.size == rows.size
      and every at in 1..result.ready.size { result.ready[at - 1].row < result.ready[at].row }
  }

  // Each letter is the merge of its own row, and so is each flagged row's list of flags, after any
  // on its key. A row is skipped just if its recipient has a letter.
  claim if succeeds {
    every letter in result.ready { letter.is_from(template, size, rows, screened) }
  }

  claim if succeeds {
    every each in result.flagged { each.is_from(template, size, rows, screened) }
  }

  claim if succeeds {
    every each in result.skipped { each.is_from(screened) }
  }

  // Each row is one of the three, and no row is flagged or skipped twice.
  claim if succeeds {
    every row in 1..rows.size + 1 { is_listed(row, result.ready, result.flagged, result.skipped) }
      and every at in 1..result.flagged.size { result.flagged[at - 1].row < result.flagged[at].row }
      and every at in 1..result.skipped.size { result.skipped[at - 1].row < result.skipped[at].row }
  }

  // The proofs are in the rows' order, which an approval relies on.
  claim if succeeds { result.proof_rows().is_sorted() }

  var ready = List<ReadyRow>(), flagged = List<FlaggedRow>(), skipped = List<SkippedRow>()
  var bytes = 0
  for index, row in rows {
    standing = screened.map(given => given.standings[index])
    if standing is some(:served(whom, number)) {
      skipped.push(SkippedRow { row: index + 1, recipient: whom, number })
      continue
    }

    outcome = with_key_flag(screened?.key_flag(index), merge.merge(template, size, row))
    bytes += bytes_of(outcome)
    if bytes > limit { fail TooLarge {} }

    whom = standing?.recipient()
    match take outcome {
      :ready(draft) => ready.push(ReadyRow { row: index + 1, draft, recipient: whom })
      :flagged(flags) => flagged.push(FlaggedRow { row: index + 1, flags, recipient: whom })
    }
  }

  proofs = cover.pick(ready.map(letter => letter.draft.branches))
  Batch { ready, flagged, skipped, proofs }
}

// A flag on the key comes first, and isn't repeated if the template prints the key too.
fn with_key_flag(key_flag: Flag?, take outcome: merge.Outcome) -> merge.Outcome {
  first = key_flag else return outcome
  var flags: List<Flag> = [first]
  if outcome is :flagged(others) { flags.append(others.filter(flag => flag != first)) }

  :flagged(flags)
}

spec fn ReadyRow.is_from(
  self,
  template: Template,
  size: PageSize,
  rows: [Tree],
  screened: Screening?,
) -> Bool {
  rows.get(@row - 1) is some(row)
    and merge.merge(template, size, row) is :ready(draft)
    and identical(draft, @draft)
    and match screened {
      none => @recipient is none
      some(given) => given.standings.get(@row - 1) is some(:due(whom)) and @recipient == whom
    }
}

spec fn FlaggedRow.is_from(
  self,
  template: Template,
  size: PageSize,
  rows: [Tree],
  screened: Screening?,
) -> Bool {
  row = rows.get(@row - 1) else return false
  outcome = merge.merge(template, size, row)
  given = screened else return @recipient is none and outcome is :flagged(flags) and flags == @flags
  match given.standings.get(@row - 1) {
    some(:unusable(problem)) => @recipient is none and @adds(given, problem, outcome)
    some(:duplicate(whom)) => @recipient == whom and @adds(given, :duplicate, outcome)
    some(:due(whom)) => @recipient == whom and outcome is :flagged(flags) and flags == @flags
    some(:served(_, _)) | none => false
  }
}

// Whether its flags are this problem with the key, and then the merge's other flags.
spec fn FlaggedRow.adds(self, given: Screening, problem: Problem, outcome: merge.Outcome) -> Bool {
  first = @flags.first() else return false
  first.field.bytes == given.key.join(".").bytes and first.problem == problem and match outcome {
    :ready(_) => @flags.size == 1
    :flagged(others) => @flags[1..] == others.filter(flag => flag != first)
  }
}

spec fn SkippedRow.is_from(self, screened: Screening?) -> Bool {
  screened is some(given)
    and given.standings.get(@row - 1) is some(:served(whom, number))
    and whom == @recipient
    and number == @number
}

spec fn is_listed(
  row: Int,
  ready: [ReadyRow],
  flagged: [FlaggedRow],
  skipped: [SkippedRow],
) -> Bool {
  (any letter in ready { letter.row == row })
    or (any each in flagged { each.row == row })
    or (any each in skipped { each.row == row })
}

// Roughly what it takes to hold.
fn bytes_of(outcome: merge.Outcome) -> Int {
  match outcome {
    :ready(draft) => draft.pages.bytes() + 16 * draft.branches.size
    :flagged(flags) => flags.sum(flag => flag.field.size + 64)
  }
}

pub data CantWithdraw {}

// Fails if the row is skipped or isn't in the batch. Returns false if it's already withdrawn.
pub fn Batch.withdraw(edit self, row: RowNumber, clerk: Str) -> Bool {
  if @withdrawn.any(each => each.row == row) { return false }

  whom = if @ready.first_where(each => each.row == row) is some(letter) {
    letter.recipient
  } else {
    (@flagged.first_where(each => each.row == row) else fail CantWithdraw {}).recipient
  }

  place = @withdrawn.count(each => each.row < row)
  @withdrawn.insert(place, WithdrawnRow { row, clerk, recipient: whom })

  earlier = @proof_rows()
  @ready.retain(each => each.row != row)
  @flagged.retain(each => each.row != row)

  // A supervisor may have read the other proofs, so start from those. If this row was one, others
  // have to show the wordings that it did.
  kept: List<Size> = earlier.filter_map(shown => @ready.find_where(each => each.row == shown))
  @proofs = if earlier.has(row) {
    cover.pick(@ready.map(letter => letter.draft.branches), kept)
  } else {
    kept
  }

  true
}

// Whether this is `earlier` with more rows withdrawn, by this clerk, and its other rows unchanged.
pub fn Batch.follows(self, earlier: Batch, clerk: Str) -> Bool {
  gone_before = Set.of(earlier.withdrawn.map(each => each.row))
  added = @withdrawn.filter(each => not gone_before.has(each.row))
  not added.is_empty()
    and added.all(each => each.clerk == clerk)
    and @withdrawn.filter(each => gone_before.has(each.row)) == earlier.withdrawn
    and @ready == earlier.ready.filter(each => added.all(gone => gone.row != each.row))
    and @flagged == earlier.flagged.filter(each => added.all(gone => gone.row != each.row))
    and @skipped == earlier.skipped
}

pub data WaitingRow { row: RowNumber, recipient: Recipient, is_flagged: Bool }

// The rows whose recipients had no letter when the run was submitted, in order.
pub fn Batch.waiting_rows(self) -> List<WaitingRow> {
  ready = @ready.filter_map(each => WaitingRow {
    row: each.row,
    recipient: try each.recipient,
    is_flagged: false,
  })

  flagged = @flagged.filter_map(each => WaitingRow {
    row: each.row,
    recipient: try each.recipient,
    is_flagged: true,
  })

  (ready + flagged).sorted_by(each => each.row)
}

pub fn Batch.proof_rows(self) -> List<RowNumber> { @proofs.map(at => @ready[at].row) }
