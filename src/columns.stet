// A column is the room that a blank's `left` or `right` gives its value. This fits a value to its
// column, pads it, and flags those that would run into the next column's.
import unicode
import ./flag { Flag }
import ./layout { ink }
import ./tag { ColumnWidth, Filter }

// ## Fitting

// A blank's text, with its padding.
pub data Filled { text: Text, has_column: Bool = false, start: Edge = :clear, end: Edge = :clear }

// One end of a blank's text, where it may meet another's.
pub type Edge =
  | clear              // It has padding there, or has no column.
  | flush              // It reaches this edge of its column.
  | full(field: Text)  // It does, and that line of it fills the column.

// `field` finds the value's name, which is only needed if it may be flagged.
pub fn fit(take value: Text, filters: [Filter], field: fn() -> Text) -> Filled {
  claim if fits(old value, filters) {
    succeeds and ink(result.text) == ink(old value)
  } else {
    fails Flag { problem: :too_wide, .. }
  }

  width = narrowest(filters) else return Filled { text: value }
  if is_wider(value, width) { fail Flag { field: field(), problem: :too_wide } }

  // A value is trimmed, so a space at either end is padding.
  text = padded(value, filters)
  (first, last) = (value.cut('\n').0, value.cut_last('\n').1 else value)
  Filled {
    has_column: true,
    start: if text.starts_with(" ") { :clear } else { unpadded_edge(first, width, field) },
    end: if text.ends_with(" ") { :clear } else { unpadded_edge(last, width, field) },
    text,
  }
}

pub spec fn fits(value: Str, filters: [Filter]) -> Bool {
  every filter in filters {
    if filter is :left(width) | :right(width) { not is_wider(value, width) }
  }
}

// A blank may have no column, or several, and then its value has to fit them all.
fn narrowest(filters: [Filter]) -> ColumnWidth? {
  widths = filters.filter_map(filter => match filter {
    :left(width) | :right(width) => some(width)
    :money => none
  })

  widths.min()
}

fn is_wider(value: Str, width: Int) -> Bool {
  claim result == any line in value.split('\n').list() { unicode.display_width(line) > width }

  value.split('\n').any(line => unicode.display_width(line) > width)
}

fn unpadded_edge(line: Str, width: Int, field: fn() -> Text) -> Edge {
  if unicode.display_width(line) == width { :full(field()) } else { :flush }
}

// ## Padding

// The filters take turns on the whole value, so the rest cost little once one has made it too long.
fn padded(value: Str, filters: [Filter]) -> Text {
  claim ink(result) == ink(value)

  var text = copy value
  for filter in filters { text = padded_by(text, filter) }

  text
}

fn padded_by(text: Str, filter: Filter) -> Text {
  claim ink(result) == ink(text)

  var out = "", rest = text

  // Padding can make a value a hundred times longer, so stop once no letter could hold it.
  while out.size + rest.size <= layout.max_text_bytes {
    invariant ink(out) + ink(rest) == ink(text)

    (line, after) = rest.cut('\n')
    if filter is :right(width) { out.add(padding(line, width)) }
    out.add(line)
    if filter is :left(width) { out.add(padding(line, width)) }

    rest = after else return out
    out.add("\n")
  }

  out + rest
}

fn padding(line: Str, width: Int) -> Text {
  claim ink(result) == []

  " ".repeat(width - unicode.display_width(line))
}

// ## Neighbors

// The flags for the values that would run together if one's `end` met the next one's `start`.
pub fn crowded(end: Edge, start: Edge) -> List<Flag> {
  claim every flag in result { flag.problem == :too_wide }

  // There are none just if something keeps the two apart, or neither fills its column.
  claim result.is_empty()
    == (end is :clear or start is :clear or (end is :flush and start is :flush))

  var flags = List<Flag>()
  if end is :clear or start is :clear { return flags }

  if end is :full(field) { flags.push(Flag { field, problem: :too_wide }) }
  if start is :full(field) { flags.push(Flag { field, problem: :too_wide }) }
  flags
}
