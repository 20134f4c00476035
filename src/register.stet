// The office's issued letters, by number. Only `issue` can change them.
import server/store
import ./batch { Batch, ReadyRow, RowNumber }
import ./layout { Reference }
import ./recipient { Recipient }

// The most that fit in a reference.
pub const max_number = 99_999_999
pub type Number = Int where 1 <= it <= max_number
type Count = Int where 0 <= it <= max_number

pub fn reference_of(number: Number) -> Reference {
  // So no two numbers look the same on paper.
  claim result.to_int() == number

  number.zero_pad(layout.reference_width)
}

// A recipient in a mailing, who may have one letter.
pub data Addressee { mailing_id: Text, identity: Text }
pub Addressee is Ordered

pub fn addressee_of(mailing_id: Text?, recipient: Recipient?) -> Addressee? {
  Addressee { mailing_id: try mailing_id, identity: (try recipient).identity }
}

// The text is kept whole, so that no later change to merging or layout can alter a reprint.
pub data Letter { run_id: Text, text: Text, addressee: Addressee? = none }

pub data NumberIndexes { recipient: store.Index<(Text, Int)> }

pub NumberIndexes is store.Indexes<Addressee, Number> {
  fn add_keys(edit self, addressee: Addressee, number: Number) {
    @recipient.add((addressee.identity, number))
  }
}

pub type Register {
  pub readonly letters: store.Table<Int, Letter, store.OnDisk> = store.Table(),
  pub readonly numbers: store.Table<Addressee, Number, store.OnDisk, NumberIndexes> = store.Table(),
  pub readonly last_number: Count = 0,
}

pub Register is store.Tables

pub fn Register.new() -> Register { Register {} }

pub spec fn Register.has_no_gaps(self) -> Bool {
  every number: Int {
    (@letters.row(number) is not none) == (1 <= number <= @last_number)
  }
}

// Whether the letters from `first` on are a run's drafts, each with its own number filled in.
pub spec fn Register.holds(self, run_id: Str, first: Int, ready: [ReadyRow]) -> Bool {
  every number in first..first + ready.size {
    1 <= number <= max_number
      and @letters.row(number) is some(letter)
      and letter.run_id == run_id
      and letter.text.bytes == numbered(ready[number - first], number)
  }
}

// Whether `numbers` has just the letters that have an addressee, each under its own.
pub spec fn Register.lists_its_letters(self) -> Bool {
  (every number: Int {
    if @letters.row(number)?.addressee is some(addressee) {
      @numbers.row(addressee) is some(listed) and listed == number
    }
  })
    and every addressee: Addressee {
      if @numbers.row(addressee) is some(number) { @letters.row(number)?.addressee == addressee }
    }
}

// The claims' version of `number_of`.
pub spec fn Register.listed(self, mailing_id: Text?, recipient: Recipient?) -> Number? {
  @numbers.row(Addressee { mailing_id: try mailing_id, identity: (try recipient).identity })
}

// Whether the letters from `first` on are addressed to the drafts' recipients, in this mailing.
pub spec fn Register.addresses(self, mailing_id: Text?, first: Int, ready: [ReadyRow]) -> Bool {
  every number in first..first + ready.size {
    @letters.row(number) is some(letter)
      and letter.addressee == addressee_of(mailing_id, ready[number - first].recipient)
  }
}

// This doesn't call `with_reference` or `reference_of`, so that it would notice a mistake in them.
spec fn numbered(ready: ReadyRow, number: Int) -> [u8] {
  ready.draft.pages.parts.join(zero_padded(number, 8))
}

// The drafts one after another, numbered from `first`.
pub spec fn all_numbered(ready: [ReadyRow], first: Int) -> [u8] {
  last = ready.last() else return []
  all_numbered(ready[..ready.size - 1], first) + numbered(last, first + ready.size - 1)
}

// The part of `holds` that's cheap enough to check at each approval.
pub fn Register.are_of_run(self, run_id: Str, first: Number, count: Size) -> Bool {
  claim result == every number in first..first + count {
    @letters.row(number) is some(letter) and letter.run_id == run_id
  }

  for number in first..first + count {
    if @letters.read(number, letter => letter.run_id == run_id) != true { return false }
  }

  true
}

// Whether `numbers` lists each new letter under its addressee, and has kept what it listed before.
pub fn Register.lists_new_letters(self, before: Register) -> Bool {
  if not @numbers.all_old_rows(before.numbers, _ => false) { return false }

  @letters.all_changes(before.letters, (number, _, letter) => {
    addressee = letter?.addressee else return true
    @numbers.get(addressee) is some(listed) and listed == number
  })
}

// Whether the letters that have changed are just those that `last_number` has moved past.
pub fn Register.follows(self, before: Register) -> Bool {
  @last_number >= before.last_number
    and @letters.all_changes(
      before.letters,
      (number, _, _) => before.last_number < number <= @last_number,
    )
    and every number in before.last_number + 1..@last_number + 1 { @letters.has(number) }
}

// The number of a recipient's letter in a mailing, if they have one.
pub fn Register.number_of(self, mailing_id: Text?, recipient: Recipient?) -> Number? {
  claim result == @listed(mailing_id, recipient)

  @numbers.get(try addressee_of(mailing_id, recipient))
}

// Whether a batch skips just the recipients who have a letter, each with that letter's number.
pub fn Register.is_heeded_by(self, mailing_id: Text?, batch: Batch) -> Bool {
  claim result
    == ((every each in batch.ready { @listed(mailing_id, each.recipient) is none })
      and (every each in batch.flagged { @listed(mailing_id, each.recipient) is none })
      and every each in batch.skipped { @listed(mailing_id, each.recipient) == each.number })

  for each in batch.ready {
    if @number_of(mailing_id, each.recipient) is not none { return false }
  }

  for each in batch.flagged {
    if @number_of(mailing_id, each.recipient) is not none { return false }
  }

  for each in batch.skipped {
    if @number_of(mailing_id, each.recipient) != each.number { return false }
  }

  true
}

pub fn Register.has_room_for(self, count: Size) -> Bool { count <= max_number - @last_number }

// The rows whose recipients have a letter in this mailing.
pub fn Register.rows_issued(self, mailing_id: Text?, ready: [ReadyRow]) -> List<RowNumber> {
  claim result.is_empty() == every each in ready { @listed(mailing_id, each.recipient) is none }
  claim result
    == ready.filter(each => @listed(mailing_id, each.recipient) is not none).map(each => each.row)

  var rows = List<RowNumber>()
  for each in ready {
    if @number_of(mailing_id, each.recipient) is not none { rows.push(each.row) }
  }

  rows
}

// Gives the drafts the next numbers, in order, and returns the first. It refuses nothing, since
// src/decisions.stet has all of an approval's refusals.
pub fn Register.issue(
  edit self,
  run_id: Str,
  ready: [ReadyRow],
  mailing_id: Text? = none,
) -> Number {
  require not ready.is_empty() and @has_room_for(ready.size)
  proved require every each in ready { @listed(mailing_id, each.recipient) is none }

  spec last = old @last_number
  claim result == last + 1 and @last_number == last + ready.size

  // Each letter is its draft, with its own number filled in.
  claim @holds(run_id, result, ready)
  claim every number in last + 1..@last_number + 1 {
    @letters.row(number) is some(letter)
      and letter.run_id == run_id
      and letter.text == ready[number - last - 1].draft.pages.with_reference(reference_of(number))
  }

  claim every number: Int {
    if not (last < number <= @last_number) { @letters.row(number) == (old @letters).row(number) }
  }

  // Each new letter is listed under its recipient, and no earlier one's entry changes.
  claim @addresses(mailing_id, result, ready)
  claim if (old self).lists_its_letters() { @lists_its_letters() }
  claim every addressee: Addressee {
    if (old @numbers).row(addressee) is some(number) { @numbers.row(addressee) == number }
  }

  first = @last_number + 1
  for offset, each in ready {
    number = first + offset
    addressee = addressee_of(mailing_id, each.recipient)
    if addressee is some(key) { @numbers.insert(key, number) }
    @letters.insert(number, Letter {
      run_id,
      addressee,
      text: each.draft.pages.with_reference(reference_of(number)),
    })
  }

  @last_number += ready.size
  first
}
