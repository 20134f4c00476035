// What laying out a letter has to keep, for the claims in layout.stet. None of this runs.
part of layout

const byte_order_mark = "\u{feff}"

// A text without its white space.
pub spec fn ink(text: [u8]) -> [u8] { text.filter(byte => not byte.is_space()) }

spec fn ink_of_lines(lines: [[u8]]) -> [u8] { lines.flat_map(line => ink(line)) }
spec fn ink_of_pages(pages: [List<Text>]) -> [u8] { pages.flat_map(page => ink_of_lines(page)) }

// A text whose last line is ended, or is dropped if it has nothing to see.
spec fn line_ended(text: Str) -> [u8] {
  // Whatever follows is at the start of a line.
  claim result.last() is none | some('\n' | '\u{c}')

  (earlier, line) = cut_last_line(text)
  if is_visible(line) { text.bytes + ['\n'] } else { earlier.bytes }
}

// The first `count` pages, each followed by its footer.
spec fn printed_ink(pages: [List<Text>], count: Int, width: Width) -> [u8] {
  lines = pages.get(count - 1) else return []
  printed_ink(pages, count - 1, width) + ink_of_lines(lines) + ink(footer(count, pages.size, width))
}

proof fn lines_keep_ink(text: [u8]) { claim ink_of_lines(text.line_list()) == ink(text) }

proof fn words_keep_ink(text: [u8]) { claim ink_of_lines(text.parts(' ')) == ink(text) }

proof fn padding_has_no_ink(text: [u8]) {
  require every byte in text { byte.is_space() }
  claim ink(text) == []
}

proof fn trimming_keeps_ink(text: Str) {
  claim ink(text.trim_end()) == ink(text)
  claim ink(text.trim_start()) == ink(text)

  end = text.trim_end().size
  padding_has_no_ink(text.bytes[end..])
  start = text.size - text.trim_start().size
  padding_has_no_ink(text.bytes[..start])
}

proof fn parts_keep_ink(text: [u8]) {
  claim ink_of_lines(text.text_parts(page_break)) == ink(text)
  claim every part in text.text_parts(page_break) {
    if part.starts_with(byte_order_mark) { text.contains(byte_order_mark) }
  }
}

proof fn parts_join_again(text: [u8], mark: [u8]) { claim text.text_parts(mark).join(mark) == text }

proof fn parts_have_no_mark(text: [u8]) {
  require is_utf8(text)
  claim every part in text.text_parts(reference_mark) { not part.contains(reference_mark) }
}
