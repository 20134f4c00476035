// Decides where each of a run's rows stands in its mailing, before any is merged.
import json { Tree }
import ./recipient { Recipient }
import ./register { Number, Register }
import ./tag { FieldPath }
import ./values { Flag, Problem }

// A row has the first of these that applies.
pub type Standing =
  | unusable(Problem)  // A whole flag would repeat the key, which may be long, for every row.
  | served(Recipient, Number)
  | duplicate(Recipient)
  | due(Recipient)

pub fn Standing.recipient(self) -> Recipient? {
  match self {
    :unusable(_) => none
    :served(whom, _) | :duplicate(whom) | :due(whom) => whom
  }
}

// There's one standing for each row.
pub data Screening { key: FieldPath, standings: List<Standing> }

pub fn Screening.key_flag(self, at: Size) -> Flag? {
  match @standings[at] {
    :unusable(problem) => Flag { field: @key.join("."), problem }
    :duplicate(_) => Flag { field: @key.join("."), problem: :duplicate }
    :served(_, _) | :due(_) => none
  }
}

pub fn screen(issued: Register, mailing_id: Str, key: FieldPath, rows: [Tree]) -> Screening {
  var standings = List<Standing>(), first_rows = Map<Text, Size>()
  for at, row in rows {
    standings.push(standing_alone(issued, mailing_id, key, row))
    :due(whom) = standings[at] else continue
    if first_rows.get(whom.identity) is some(first) {
      standings[at] = :duplicate(whom)
      if standings[first] is :due(earlier) { standings[first] = :duplicate(earlier) }
    } else {
      first_rows[whom.identity] = at
    }
  }

  Screening { key, standings }
}

// Where a row would stand if its run had no other.
fn standing_alone(issued: Register, mailing_id: Str, key: FieldPath, row: Tree) -> Standing {
  whom = recipient.of_row(key, row) catch flag { return :unusable(flag.problem) }
  if issued.number_of(mailing_id, whom) is some(number) {
    :served(whom, number)
  } else {
    :due(whom)
  }
}
