// Merges all of a run's rows, picks its proofs, and takes out the rows that are withdrawn.
import json { Tree }
import server/store
import ./cover
import ./flag { Flag, Problem }
import ./layout { PageSize }
import ./merge { Draft }
import ./recipient { Recipient }
import ./register { Number }
import ./screening { Screening }
import ./template { Template }

// A row's position in what the clerk sent, from 1.
pub type RowNumber = Int

// Only a mailing's rows have recipients.
pub data ReadyRow { row: RowNumber, draft: Draft, recipient: Recipient? = none }
pub data FlaggedRow { row: RowNumber, flags: List<Flag>, recipient: Recipient? = none }

// `number` is that of the letter that the recipient already has.
pub data SkippedRow { row: RowNumber, recipient: Recipient, number: Number }

// Its draft or its flags are gone. `clerk` is the account id of whoever withdrew it.
pub data WithdrawnRow { row: RowNumber, clerk: Text, recipient: Recipient? }

// Only `prepare` can make one and only `withdraw` can change it, so their claims cover every batch.
// They aren't on the type, where they'd be tested again at each read from the disk.
pub type Batch {
  pub readonly ready: List<ReadyRow>,
  pub readonly flagged: List<FlaggedRow>,
  pub readonly skipped: List<SkippedRow> = [],
  pub readonly withdrawn: List<WithdrawnRow> = [],
  pub readonly proofs: List<Size>,  // positions in `ready`
}

pub Batch is store.Row, Equal

pub fn Batch.proof_rows(self) -> List<RowNumber> { @proofs.map(at => @ready[at].row) }

pub spec fn Batch.times_listed(self, row: Int) -> Int {
  @ready.count(each => each.row == row)
    + @flagged.count(each => each.row == row)
    + @skipped.count(each => each.row == row)
    + @withdrawn.count(each => each.row == row)
}

// Whether the ready rows are in order, and the proofs show each of their branches with none to
// spare.
spec fn Batch.has_its_proofs(self) -> Bool {
  are_in_order(@ready) and cover.is_cover(@ready.map(letter => letter.draft.branches), @proofs)
}

spec fn are_in_order(ready: [ReadyRow]) -> Bool {
  every later in 0..ready.size {
    every at in 0..later { ready[at].row < ready[later].row }
  }
}

// ## Preparing

// A batch is saved in one change, and so are its letters, which keeps both all or nothing.
pub const max_bytes = 32_000_000

pub data TooLarge {}

// Only a mailing's run has `screened`.
pub fn prepare(
  template: Template,
  size: PageSize,
  rows: [Tree],
  screened: Screening? = none,
  limit: Int = max_bytes,
) -> Batch {
  require if screened is some(given) { given.standings.size == rows.size }

  // Every branch that a letter uses appears in a proof, and no proof is spare.
  claim if succeeds { result.has_its_proofs() }

  // The proofs are in the rows' order, which an approval relies on.
  claim if succeeds { result.proof_rows().is_sorted() }

  // Each row is just one of ready, flagged and skipped, and there are no others.
  claim if succeeds {
    result.withdrawn.is_empty()
      and every row: Int { result.times_listed(row) == Int(1 <= row <= rows.size) }
  }

  // The flagged and skipped rows are in order, as `has_its_proofs` says of the ready ones.
  claim if succeeds {
    every at in 1..result.flagged.size { result.flagged[at - 1].row < result.flagged[at].row }
      and every at in 1..result.skipped.size { result.skipped[at - 1].row < result.skipped[at].row }
  }

  // Each letter is the merge of its own row, and so is each flagged row's list of flags, after any
  // on its key. A row is skipped just if its recipient has a letter.
  claim if succeeds {
    every letter in result.ready { letter.is_from(template, size, rows, screened) }
  }

  claim if succeeds {
    every each in result.flagged { each.is_from(template, size, rows, screened) }
  }

  claim if succeeds {
    every each in result.skipped { each.is_from(screened) }
  }

  var ready = List<ReadyRow>(), flagged = List<FlaggedRow>(), skipped = List<SkippedRow>()
  var bytes = 0
  for index, row in rows {
    standing = screened.map(given => given.standings[index])
    if standing is some(:served(whom, number)) {
      skipped.push(SkippedRow { row: index + 1, recipient: whom, number })
      continue
    }

    outcome = with_key_flag(screened?.key_flag(index), merge.merge(template, size, row))
    bytes += bytes_of(outcome)
    if bytes > limit { fail TooLarge {} }

    whom = standing?.recipient()
    match take outcome {
      :ready(draft) => ready.push(ReadyRow { row: index + 1, draft, recipient: whom })
      :flagged(flags) => flagged.push(FlaggedRow { row: index + 1, flags, recipient: whom })
    }
  }

  proofs = cover.pick(ready.map(letter => letter.draft.branches))
  Batch { ready, flagged, skipped, proofs }
}

// A flag on the key comes first, and isn't repeated if the template prints the key too.
fn with_key_flag(key_flag: Flag?, take outcome: merge.Outcome) -> merge.Outcome {
  first = key_flag else return outcome
  var flags: List<Flag> = [first]
  if outcome is :flagged(others) { flags.append(others.filter(flag => flag != first)) }

  :flagged(flags)
}

spec fn ReadyRow.is_from(
  self,
  template: Template,
  size: PageSize,
  rows: [Tree],
  screened: Screening?,
) -> Bool {
  rows.get(@row - 1) is some(row)
    and merge.merge(template, size, row) is :ready(draft)
    and identical(draft, @draft)
    and match screened {
      none => @recipient is none
      some(given) => given.standings.get(@row - 1) is some(:due(whom)) and @recipient == whom
    }
}

spec fn FlaggedRow.is_from(
  self,
  template: Template,
  size: PageSize,
  rows: [Tree],
  screened: Screening?,
) -> Bool {
  row = rows.get(@row - 1) else return false
  outcome = merge.merge(template, size, row)
  given = screened else return @recipient is none and outcome is :flagged(flags) and flags == @flags
  match given.standings.get(@row - 1) {
    some(:unusable(problem)) => @recipient is none and @adds(given, problem, outcome)
    some(:duplicate(whom)) => @recipient == whom and @adds(given, :duplicate, outcome)
    some(:due(whom)) => @recipient == whom and outcome is :flagged(flags) and flags == @flags
    some(:served(_, _)) | none => false
  }
}

// Whether its flags are this problem with the key, and then the merge's other flags.
spec fn FlaggedRow.adds(self, given: Screening, problem: Problem, outcome: merge.Outcome) -> Bool {
  first = @flags.first() else return false
  first.field.bytes == given.key.join(".").bytes and first.problem == problem and match outcome {
    :ready(_) => @flags.size == 1
    :flagged(others) => @flags[1..] == others.filter(flag => flag != first)
  }
}

spec fn SkippedRow.is_from(self, screened: Screening?) -> Bool {
  screened is some(given)
    and given.standings.get(@row - 1) is some(:served(whom, number))
    and whom == @recipient
    and number == @number
}

// Roughly what it takes to hold.
fn bytes_of(outcome: merge.Outcome) -> Int {
  match outcome {
    :ready(draft) => draft.pages.bytes() + 16 * draft.branches.size
    :flagged(flags) => flags.sum(flag => flag.field.size + 64)
  }
}

// ## Withdrawing

pub data CantWithdraw {}

// Fails if the row is skipped or isn't in the batch. Returns false if it's already withdrawn.
pub fn Batch.withdraw(edit self, row: RowNumber, clerk: Str) -> Bool {
  spec was = old self
  spec is_repeat = any each in was.withdrawn { each.row == row }
  spec is_ready = any each in was.ready { each.row == row }
  spec is_flagged = any each in was.flagged { each.row == row }
  claim succeeds == (is_repeat or is_ready or is_flagged)
  claim (succeeds and not result) == is_repeat
  claim if fails or not result { identical(self, was) }

  // Just that row leaves its list, and the others stay as they were.
  claim if succeeds and result {
    identical(@ready, was.ready.filter(each => each.row != row))
      and @flagged == was.flagged.filter(each => each.row != row)
      and @skipped == was.skipped
      and @withdrawn.filter(each => each.row != row) == was.withdrawn
      and @withdrawn.size == was.withdrawn.size + 1
      and any each in @withdrawn { each.row == row and each.clerk == clerk }
  }

  claim if succeeds and result { @follows(was, clerk) }

  // No row is lost, or listed twice.
  claim every other: Int {
    if was.times_listed(row) == 1 { @times_listed(other) == was.times_listed(other) }
  }

  // Every wording that's left is still in a proof.
  claim if was.has_its_proofs() { @has_its_proofs() and @proof_rows().is_sorted() }

  if @withdrawn.any(each => each.row == row) { return false }

  var whom: Recipient? = none
  if @ready.find_where(each => each.row == row) is some(at) {
    whom = @ready[at].recipient
    @proofs = cover.without(at, @ready.map(letter => letter.draft.branches), @proofs)
    proof only_one_leaves(@ready, at)
    spec letters = @ready.map(letter => letter.draft.branches)
    prove identical(
      (@ready[..at] + @ready[at + 1..]).map(letter => letter.draft.branches),
      letters[..at] + letters[at + 1..],
    )
  } else {
    whom = (@flagged.first_where(each => each.row == row) else fail CantWithdraw {}).recipient
  }

  @ready.retain(each => each.row != row)
  @flagged.retain(each => each.row != row)
  place = @withdrawn.count(each => each.row < row)
  @withdrawn.insert(place, WithdrawnRow { row, clerk, recipient: whom })

  // How each list's share of `times_listed` has changed.
  prove every other: Int {
    @ready.count(each => each.row == other)
      == if other == row { 0 } else { was.ready.count(each => each.row == other) }
  }

  prove every other: Int {
    @flagged.count(each => each.row == other)
      == if other == row { 0 } else { was.flagged.count(each => each.row == other) }
  }

  prove every other: Int {
    @withdrawn.count(each => each.row == other)
      == Int(other == row) + was.withdrawn.count(each => each.row == other)
  }

  prove was.ready.count(each => each.row == row) + was.flagged.count(each => each.row == row) >= 1
  true
}

proof fn only_one_leaves(ready: [ReadyRow], at: Size) {
  require at < ready.size

  spec stays = ready[..at] + ready[at + 1..]
  claim if are_in_order(ready) {
    identical(ready.filter(each => each.row != ready[at].row), stays) and are_in_order(stays)
  }
}

// Whether this is `earlier` with one more row withdrawn, by this clerk, and the others unchanged.
pub fn Batch.follows(self, earlier: Batch, clerk: Str) -> Bool {
  gone = Set.of(earlier.withdrawn.map(each => each.row))
  added = @withdrawn.first_where(each => not gone.has(each.row)) else return false
  added.clerk == clerk
    and @withdrawn.size == earlier.withdrawn.size + 1
    and @withdrawn.filter(each => each.row != added.row) == earlier.withdrawn
    and @ready == earlier.ready.filter(each => each.row != added.row)
    and @flagged == earlier.flagged.filter(each => each.row != added.row)
    and @skipped == earlier.skipped
}
