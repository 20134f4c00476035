// The line that a letter has reached, as far as it matters to the next value.
import ./layout
import ./values { Edge, Filled, Flag }

pub data Line { end: Edge = :clear }

pub fn Line.after(self, text: Str) -> Line {
  Line { end: if layout.takes_no_room(text) { @end } else { :clear } }
}

// The flags for the values that would run together if this one came next.
pub fn Line.crowded_by(self, value: Filled) -> List<Flag> {
  claim every flag in result { flag.problem == :too_wide }

  // There are none just if something keeps the two apart, or neither fills its column.
  claim result.is_empty()
    == (@end is :clear or value.start is :clear or (@end is :flush and value.start is :flush))

  var flags = List<Flag>()
  if @end is :clear or value.start is :clear { return flags }

  if @end is :full(field) { flags.push(Flag { field, problem: :too_wide }) }
  if value.start is :full(field) { flags.push(Flag { field, problem: :too_wide }) }
  flags
}
