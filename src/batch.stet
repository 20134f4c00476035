// Merges all of a run's rows, and picks its proofs.
import json { Json, Tree }
import server/store
import ./cover
import ./layout { PageSize }
import ./merge { Draft }
import ./recipient { Recipient }
import ./template { Template }
import ./values { Flag }

// A row's position in what the clerk sent, from 1.
pub type RowNumber = Int

// Only a mailing's rows have recipients.
pub data ReadyRow { row: RowNumber, draft: Draft, recipient: Recipient? = none }
pub data FlaggedRow is Json { row: RowNumber, flags: List<Flag> }

// Only `prepare` can make one, so its claims hold for every batch. They aren't on the type, where
// they'd be tested again at each read from the disk.
pub type Batch {
  pub readonly ready: List<ReadyRow>,
  pub readonly flagged: List<FlaggedRow>,
  pub readonly proofs: List<Size>,  // positions in `ready`
}

pub Batch is store.Row, Equal

// A batch is saved in one change, and so are its letters, which keeps both all or nothing.
pub const max_bytes = 32_000_000

pub data TooLarge {}

pub fn prepare(template: Template, size: PageSize, rows: [Tree], limit: Int = max_bytes) -> Batch {
  // Every branch that a letter uses appears in a proof.
  claim if succeeds {
    every letter in result.ready {
      every branch in letter.draft.branches {
        any at in result.proofs {
          at < result.ready.size and result.ready[at].draft.branches.has(branch)
        }
      }
    }
  }

  // No proof is spare.
  claim if succeeds {
    every at in result.proofs {
      cover.is_needed(at, result.ready.map(letter => letter.draft.branches), result.proofs)
    }
  }

  // No row is lost, and the letters keep the rows' order.
  claim if succeeds {
    result.ready.size + result.flagged.size == rows.size
      and every at in 1..result.ready.size { result.ready[at - 1].row < result.ready[at].row }
  }

  // Each letter is the merge of its own row, and so is each flagged row's list of flags.
  claim if succeeds {
    every letter in result.ready { letter.is_from(template, size, rows) }
  }

  claim if succeeds {
    every each in result.flagged { each.is_from(template, size, rows) }
  }

  // Each row is one or the other, and no row is flagged twice.
  claim if succeeds {
    every row in 1..rows.size + 1 { is_listed(row, result.ready, result.flagged) }
      and every at in 1..result.flagged.size { result.flagged[at - 1].row < result.flagged[at].row }
  }

  // The proofs are in the rows' order, which an approval relies on.
  claim if succeeds { result.proof_rows().is_sorted() }

  var ready = List<ReadyRow>(), flagged = List<FlaggedRow>(), bytes = 0
  for index, row in rows {
    outcome = merge.merge(template, size, row)
    bytes += bytes_of(outcome)
    if bytes > limit { fail TooLarge {} }

    match take outcome {
      :ready(draft) => ready.push(ReadyRow { row: index + 1, draft })
      :flagged(flags) => flagged.push(FlaggedRow { row: index + 1, flags })
    }
  }

  proofs = cover.pick(ready.map(letter => letter.draft.branches))
  Batch { ready, flagged, proofs }
}

spec fn ReadyRow.is_from(self, template: Template, size: PageSize, rows: [Tree]) -> Bool {
  rows.get(@row - 1) is some(row)
    and merge.merge(template, size, row) is :ready(draft)
    and identical(draft, @draft)
}

spec fn FlaggedRow.is_from(self, template: Template, size: PageSize, rows: [Tree]) -> Bool {
  rows.get(@row - 1) is some(row)
    and merge.merge(template, size, row) is :flagged(flags)
    and flags == @flags
}

spec fn is_listed(row: Int, ready: [ReadyRow], flagged: [FlaggedRow]) -> Bool {
  (any letter in ready { letter.row == row }) or (any each in flagged { each.row == row })
}

// Roughly what it takes to hold.
fn bytes_of(outcome: merge.Outcome) -> Int {
  match outcome {
    :ready(draft) => draft.pages.bytes() + 16 * draft.branches.size
    :flagged(flags) => flags.sum(flag => flag.field.size + 64)
  }
}

pub fn Batch.proof_rows(self) -> List<RowNumber> { @proofs.map(at => @ready[at].row) }
