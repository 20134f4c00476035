// Who a row's letter is for, in a mailing.
import json { Tree }
import ./flag { Flag }
import ./layout
import ./tag { FieldPath }
import ./values { Scope }

// Two recipients are the same just when they have the same `identity`.
pub data Recipient { printed: Text, identity: Text }

const max_bytes = 200

pub fn of_row(key: FieldPath, row: Tree) -> Recipient {
  claim if Scope.new(row).find(key).text() returns text and text.size <= 200 {
    succeeds and result.printed == text and result.identity == tag.comparable(text)
  } else {
    fails
  }

  printed = Scope.new(row).find(key).text()
  if printed.size > max_bytes { fail Flag { field: key.join("."), problem: :too_long } }

  Recipient { identity: tag.comparable(printed), printed }
}

// The identity that a search asks for, or none if it's blank. Its line breaks count as a row's do.
pub fn identity_sought(text: Str) -> Text? {
  if not layout.is_visible(text) { return none }
  tag.comparable(text.replace("\r\n", "\n"))
}
