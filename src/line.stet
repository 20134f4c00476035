// The line that a letter has reached, as far as it matters to the next value.
import ./columns { Edge, Filled }
import ./layout

pub data Line { text: Text = "", end: Edge = :clear }

pub fn Line.after(take self, text: Str) -> Line {
  (earlier, last) = layout.cut_last_line(text)
  if not earlier.is_empty() { return Line { text: last } }

  @text.add(text)
  if not layout.takes_no_room(text) { @end = :clear }
  self
}

// A value's text if it came next, with its later lines indented. Returns none if no letter could
// hold those indents.
pub fn Line.place(self, value: Filled) -> Text? {
  claim if value.text.count("\n") == 0 {
    result == value.text
  } else if value.text.count("\n") * @indent_for(value).size <= 1_000_000 {
    result is some(text) and text == value.text.replace("\n", "\n" + @indent_for(value))
  } else {
    result is none
  }

  breaks = value.text.count("\n")
  if breaks == 0 { return value.text }

  indent = @indent_for(value)
  if indent.size > layout.max_text_bytes / breaks { return none }
  value.text.replace("\n", "\n" + indent)
}

fn Line.indent_for(self, value: Filled) -> Text {
  claim result.chars.all(c => c.is_space())

  if value.has_column { return " ".repeat(layout.width_of(@text)) }

  var spaces = ""
  for c in @text.chars {
    if not c.is_space() { break }
    spaces.push_char(c)
  }

  spaces
}
