// The office's issued letters, by number. Only `issue` can change them.
import server/store
import ./batch { ReadyRow }
import ./layout { Reference }

// The most that fit in a reference.
pub const max_number = 99_999_999
pub type Number = Int where 1 <= it <= max_number
type Count = Int where 0 <= it <= max_number

pub fn reference_of(number: Number) -> Reference {
  // So no two numbers look the same on paper.
  claim result.to_int() == number

  number.zero_pad(layout.reference_width)
}

// The text is kept whole, so that no later change to merging or layout can alter a reprint.
pub data Letter { run_id: Text, text: Text }

pub type Register {
  pub readonly letters: store.Table<Int, Letter, store.OnDisk> = store.Table(),
  pub readonly last_number: Count = 0,
}

pub Register is store.Tables

pub fn Register.new() -> Register { Register {} }

pub spec fn Register.has_no_gaps(self) -> Bool {
  every number: Int {
    (@letters.row(number) is not none) == (1 <= number <= @last_number)
  }
}

// Whether the letters from `first` on are a run's drafts, each with its own number filled in.
pub spec fn Register.holds(self, run_id: Str, first: Int, ready: [ReadyRow]) -> Bool {
  every number in first..first + ready.size {
    1 <= number <= max_number
      and @letters.row(number) is some(letter)
      and letter.run_id == run_id
      and letter.text.bytes == numbered(ready[number - first], number)
  }
}

// This doesn't call `with_reference` or `reference_of`, so that it would notice a mistake in them.
spec fn numbered(ready: ReadyRow, number: Int) -> [u8] {
  ready.draft.pages.parts.join(zero_padded(number, 8))
}

// The drafts one after another, numbered from `first`.
pub spec fn all_numbered(ready: [ReadyRow], first: Int) -> [u8] {
  last = ready.last() else return []
  all_numbered(ready[..ready.size - 1], first) + numbered(last, first + ready.size - 1)
}

// The part of `holds` that's cheap enough to check at each approval.
pub fn Register.are_of_run(self, run_id: Str, first: Number, count: Size) -> Bool {
  claim result == every number in first..first + count {
    @letters.row(number) is some(letter) and letter.run_id == run_id
  }

  for number in first..first + count {
    if @letters.read(number, letter => letter.run_id == run_id) != true { return false }
  }

  true
}

// Whether the letters that have changed are just those that `last_number` has moved past.
pub fn Register.follows(self, before: Register) -> Bool {
  @last_number >= before.last_number
    and @letters.all_changes(
      before.letters,
      (number, _, _) => before.last_number < number <= @last_number,
    )
    and every number in before.last_number + 1..@last_number + 1 { @letters.has(number) }
}

// Gives the drafts the next numbers, in order, and returns the first. Returns none if there are no
// drafts, or too few numbers left for them all.
pub fn Register.issue(edit self, run_id: Str, ready: [ReadyRow]) -> Number? {
  spec last = old @last_number
  claim (result is none) == (ready.is_empty() or last + ready.size > max_number)
  claim if result is some(first) {
    first == last + 1 and @last_number == last + ready.size
  } else {
    identical(self, old self)
  }

  // Each letter is its draft, with its own number filled in.
  claim if result is some(first) { @holds(run_id, first, ready) }
  claim every number in last + 1..@last_number + 1 {
    @letters.row(number) is some(letter)
      and letter.run_id == run_id
      and letter.text == ready[number - last - 1].draft.pages.with_reference(reference_of(number))
  }

  claim every number: Int {
    if not (last < number <= @last_number) { @letters.row(number) == (old @letters).row(number) }
  }

  if ready.is_empty() or ready.size > max_number - @last_number { return none }

  first = @last_number + 1
  for offset, each in ready {
    number = first + offset
    @letters.insert(number, Letter {
      run_id,
      text: each.draft.pages.with_reference(reference_of(number)),
    })
  }

  @last_number += ready.size
  first
}
