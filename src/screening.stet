// Decides where each of a run's rows stands in its mailing, before any is merged.
import json { Tree }
import ./flag { Flag, Problem }
import ./recipient { Recipient }
import ./register { Number, Register }
import ./tag { FieldPath }

// A row has the first of these that applies.
pub type Standing =
  | unusable(Problem)  // A whole flag would repeat the key, which may be long, for every row.
  | served(Recipient, Number)
  | duplicate(Recipient)
  | due(Recipient)

pub fn Standing.recipient(self) -> Recipient? {
  match self {
    :unusable(_) => none
    :served(whom, _) | :duplicate(whom) | :due(whom) => whom
  }
}

// There's one standing for each row.
pub data Screening { key: FieldPath, standings: List<Standing> }

pub fn Screening.key_flag(self, at: Size) -> Flag? {
  match @standings[at] {
    :unusable(problem) => Flag { field: @key.join("."), problem }
    :duplicate(_) => Flag { field: @key.join("."), problem: :duplicate }
    :served(_, _) | :due(_) => none
  }
}

pub fn screen(issued: Register, mailing_id: Str, key: FieldPath, rows: [Tree]) -> Screening {
  claim result.key == key and result.standings.size == rows.size

  // Each row has its own recipient, and is served just if they have a letter.
  claim every at, standing in result.standings { standing.fits(issued, mailing_id, key, rows[at]) }

  // Of the others, a row is a duplicate just if another has the same recipient.
  claim every at, standing in result.standings {
    if standing is :due(whom) { not is_shared(result.standings, at, whom) }
  }

  claim every at, standing in result.standings {
    if standing is :duplicate(whom) { is_shared(result.standings, at, whom) }
  }

  var alone = List<Standing>()
  for row in rows {
    invariant every at, standing in alone {
      standing.fits(issued, mailing_id, key, rows[at]) and standing is not :duplicate(_)
    }

    alone.push(standing_alone(issued, mailing_id, key, row))
  }

  repeated = repeated_identities(alone)
  standings = alone.map(standing => {
    if standing is :due(whom) and repeated.has(whom.identity) { :duplicate(whom) } else { standing }
  })

  Screening { key, standings }
}

fn repeated_identities(standings: [Standing]) -> Set<Text> {
  claim every at, standing in standings {
    if standing.recipient() is some(whom) {
      result.has(whom.identity) == is_shared(standings, at, whom)
    }
  }

  var first_rows = Map<Text, Size>(), repeated = Set<Text>()
  for at, standing in standings {
    invariant every identity, first in first_rows {
      first < at and standings[first].recipient()?.identity == identity
    }

    invariant every earlier in 0..at {
      if standings[earlier].recipient() is some(whom) {
        first_rows.get(whom.identity) is some(first)
          and (first == earlier or repeated.has(whom.identity))
      }
    }

    invariant every identity in repeated {
      first_rows.get(identity) is some(first) and any other in 0..at {
        other != first and standings[other].recipient()?.identity == identity
      }
    }

    whom = standing.recipient() else continue
    if first_rows.has(whom.identity) {
      repeated.add(whom.identity)
    } else {
      first_rows[whom.identity] = at
    }
  }

  repeated
}

spec fn Standing.fits(self, issued: Register, mailing_id: Str, key: FieldPath, row: Tree) -> Bool {
  own = recipient.of_row(key, row) catch flag { return self == :unusable(flag.problem) }
  match self {
    :unusable(_) => false
    :served(whom, number) => whom == own and issued.listed(mailing_id, own) == number
    :duplicate(whom) | :due(whom) => whom == own and issued.listed(mailing_id, own) is none
  }
}

spec fn is_shared(standings: [Standing], at: Int, whom: Recipient) -> Bool {
  any other, standing in standings {
    other != at and standing.recipient()?.identity == whom.identity
  }
}

// Where a row would stand if its run had no other.
fn standing_alone(issued: Register, mailing_id: Str, key: FieldPath, row: Tree) -> Standing {
  claim result.fits(issued, mailing_id, key, row) and result is not :duplicate(_)

  whom = recipient.of_row(key, row) catch flag { return :unusable(flag.problem) }
  if issued.number_of(mailing_id, whom) is some(number) {
    :served(whom, number)
  } else {
    :due(whom)
  }
}
