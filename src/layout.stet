// Wraps a letter's text and cuts it into pages. That's done before the letter has a number, so
// every reference has the same width, and filling one in can't move a word.
part layout_spec

import unicode

pub type Width = Int where 40 <= it <= 200
pub type Height = Int where 10 <= it <= 200

// The width is as `width_of` measures it. The height is in lines, and includes the footer.
pub data PageSize { width: Width = 72, height: Height = 60 }

// The most that one letter's text may have, before it's laid out.
pub const max_text_bytes = 1_000_000

pub const reference_width = 8
pub type Reference = Text where it.size == reference_width

// These mark places in the text that's laid out. `is_printable` refuses them, so no template's
// wording or recipient's value can pass for one.
pub const reference_mark = "\u{1a}"
pub const page_break = "\u{c}"
pub const fresh_line = "\u{b}"

pub fn is_printable(text: Str) -> Bool {
  text.chars.all(c => c == '\n' or not c.is_unsafe_to_print())
}

pub fn is_visible(text: Str) -> Bool {
  // The code and the other claims both call this, so only these would notice a mistake in it.
  claim if text.chars.all(c => c.is_space()) { not result }
  claim if text.chars.any(c => c is '!'..='~') { result }

  text.chars.any(c => not shows_nothing(c))
}

// A control character isn't nothing: it's a reference's mark, or a reason to flag a row.
fn shows_nothing(c: Char) -> Bool {
  if c.is_space() { return true }
  if Int(c) < 0xa0 { return false }

  // The last two are an empty braille cell, and what's left of a pasted picture.
  unicode.char_width(c) == 0 or unicode.is_default_ignorable(c) or c is '\u{2800}' | '\u{fffc}'
}

// Whether the text would leave its neighbors touching. A line break or a mark wouldn't.
pub fn takes_no_room(text: Str) -> Bool {
  text.chars.all(c => not c.is_unsafe_to_print() and unicode.char_width(c) == 0)
}

// Starts a new line at each `fresh_line`, and takes those marks out.
pub fn break_lines(text: Str) -> Text {
  // What comes before each mark has its line ended, and what follows the last is left as it is.
  spec between = text.split_text(fresh_line)
  claim result.bytes
    == between[..between.size - 1].flat_map(part => line_ended(part))
      + between[between.size - 1].bytes

  parts = text.split_text(fresh_line)
  var out = ""
  for part in parts[..parts.size - 1] {
    (earlier, line) = cut_last_line(part)
    out.add(earlier)
    if is_visible(line) { out.add("{line}\n") }
  }

  out + parts[parts.size - 1]
}

// Cuts after the last line break or page break.
pub fn cut_last_line(text: Str) -> (Str, Str) {
  claim result.0.bytes + result.1.bytes == text.bytes
  claim result.0.bytes.last() is none | some('\n' | '\u{c}')
  claim every byte in result.1.bytes { byte is not ('\n' | '\u{c}') }

  end = text.bytes.find_last_where(byte => byte is '\n' | '\u{c}') else return ("", text)
  (text[..end + 1], text[end + 1..])
}

// A letter's finished pages, cut at each place where its reference goes.
pub data Pages { count: Size, parts: List<Text> }

pub fn Pages.with_reference(self, reference: Reference) -> Text { @parts.join(reference) }

pub fn Pages.bytes(self) -> Int { @parts.sum(part => part.size + reference_width) }

const footer_height = 2

// Every page has exactly `size.height` lines and ends with a form feed, so letters can be joined
// and sent to a printer. A text with nothing to show has no pages.
pub fn paginate(text: Str, size: PageSize) -> Pages {
  // Every page with something to see is printed, in order, and only footers and white space are
  // added.
  spec shown = lay_out(text, size).filter(page => page.any(line => is_visible(line)))
  claim result.count == shown.size
  claim ink(result.parts.join(reference_mark)) == printed_ink(shown, result.count, size.width)

  // No place for the reference is missed.
  claim every part in result.parts { not part.contains(reference_mark) }

  // Only a text with nothing to show has no pages.
  claim if result.count == 0 {
    every page in lay_out(text, size) {
      every line in page { not is_visible(line) }
    }
  }

  room = size.height - footer_height
  pages = lay_out(text, size).filter(page => page.any(line => is_visible(line)))

  var out = ""
  for index, lines in pages {
    invariant ink(out) == printed_ink(pages, index, size.width)

    spec earlier = out
    for done, line in lines {
      invariant ink(out) == ink(earlier) + ink_of_lines(lines[..done])

      out.add("{line}\n")
    }

    prove ink(out) == ink(earlier) + ink_of_lines(lines)
    proof padding_has_no_ink("\n".repeat(room - lines.size))
    out.add("\n".repeat(room - lines.size))
    prove ink(out) == ink(earlier) + ink_of_lines(lines)
    out.add("\n{footer(index + 1, pages.size, size.width)}\n{page_break}")
    prove ink(out)
      == ink(earlier) + ink_of_lines(lines) + ink(footer(index + 1, pages.size, size.width))
  }

  proof parts_join_again(out, reference_mark)
  proof parts_have_no_mark(out)
  Pages { count: pages.size, parts: out.split_text(reference_mark).map(part => copy part) }
}

// The lines of each page.
fn lay_out(text: Str, size: PageSize) -> List<List<Text>> {
  // Nothing but white space is lost, added or moved. That leaves out a text with a byte order mark,
  // which `lines` may drop.
  claim if not text.contains(byte_order_mark) { ink_of_pages(result) == ink(text) }
  claim every page in result { 1 <= page.size <= size.height - footer_height }

  room = size.height - footer_height
  parts = text.split_text(page_break)
  proof parts_keep_ink(text)
  var pages = List<List<Text>>()
  for done, part in parts {
    invariant if not text.contains(byte_order_mark) {
      ink_of_pages(pages) == ink_of_lines(parts[..done])
    }

    pages.append(fill_pages(part, size.width, room))
  }

  pages
}

fn footer(page: Int, page_count: Int, width: Width) -> Text {
  reference = "Ref. {reference_mark}"
  reference + "Page {page} of {page_count}".pad_start(width - width_of(reference))
}

// Blank lines at the start are kept, since they leave room for a letterhead. Those that would
// begin a later page are dropped.
fn fill_pages(text: Str, width: Width, room: Int) -> List<List<Text>> {
  claim if not text.starts_with(byte_order_mark) { ink_of_pages(result) == ink(text) }
  claim if room > 0 {
    every page in result { 1 <= page.size <= room }
  }

  var pages = List<List<Text>>(), page = List<Text>()
  paragraphs = text.trim_end().lines()
  proof lines_keep_ink(text.trim_end())
  proof trimming_keeps_ink(text)
  prove if not text.starts_with(byte_order_mark) { paragraphs == text.trim_end().line_list() }
  prove if not text.starts_with(byte_order_mark) { ink_of_lines(paragraphs) == ink(text) }
  for done, paragraph in paragraphs {
    invariant ink_of_pages(pages) + ink_of_lines(page) == ink_of_lines(paragraphs[..done])

    invariant if room > 0 {
      page.size < room and every full in pages { full.size == room }
    }

    wrapped = wrap(paragraph, width)
    for at, line in wrapped {
      invariant ink_of_pages(pages) + ink_of_lines(page)
        == ink_of_lines(paragraphs[..done]) + ink_of_lines(wrapped[..at])

      invariant if room > 0 {
        page.size < room and every full in pages { full.size == room }
      }

      if line.is_empty() and page.is_empty() and not pages.is_empty() { continue }
      page.push(line)
      if page.size == room { pages.push(replace(edit page, [])) }
    }
  }

  if not page.is_empty() { pages.push(page) }
  pages
}

// A line that fits keeps its spacing, so that columns stay aligned. A longer one breaks at spaces,
// and its indent, up to half the page, is repeated on each line.
fn wrap(paragraph: Str, width: Width) -> List<Text> {
  claim ink_of_lines(result) == ink(paragraph)

  whole = paragraph.trim_end()
  proof trimming_keeps_ink(paragraph)
  if width_of(whole) <= width { return [whole] }

  words = whole.trim_start()
  proof trimming_keeps_ink(whole)
  indent = " ".repeat(min(whole.size - words.size, width / 2))
  proof padding_has_no_ink(indent)
  room = width - indent.size

  var lines = List<Text>(), line = "", used = 0, gap = 0
  proof words_keep_ink(words)
  for word in words.split(' ') {
    invariant ink_of_lines(lines) + ink(line) + ink_of_lines(_rest.remaining()) == ink(words)

    if word.is_empty() {
      gap += 1
      continue
    }

    spec earlier = ink_of_lines(lines) + ink(line)
    pieces = chunks(word, room)
    for at, chunk in pieces {
      invariant ink_of_lines(lines) + ink(line) == earlier + ink_of_lines(pieces[..at])

      needed = width_of(chunk)
      if not line.is_empty() and used + gap + needed > room {
        lines.push(indent + replace(edit line, ""))
        used = 0
        gap = 0
      }

      prove ink_of_lines(lines) + ink(line) == earlier + ink_of_lines(pieces[..at])
      proof padding_has_no_ink(" ".repeat(gap))
      line.add(" ".repeat(gap))
      prove ink_of_lines(lines) + ink(line) == earlier + ink_of_lines(pieces[..at])
      line.add(chunk)
      used += gap + needed
      gap = 0
    }

    gap = 1
  }

  lines.push(indent + line)
  lines
}

// Cuts a word that's wider than a line, between the characters that a reader sees.
fn chunks(word: Str, room: Int) -> List<Str> {
  claim ink_of_lines(result) == ink(word)

  if width_of(word) <= room { return [word] }

  var found = List<Str>(), start = 0, end = 0, used = 0
  for character in unicode.graphemes(word) {
    invariant start <= word.size and ink_of_lines(found) == ink(word[..start])

    if used + width_of(character) > room and start < end {
      found.push(word[start..end])
      start = end
      used = 0
    }

    end += character.size
    used += width_of(character)
  }

  found.push(word[start..])
  found
}

// How much of a line the text takes. `display_width` gives a mark none, as it's a control
// character.
pub fn width_of(text: Str) -> Int {
  unicode.display_width(text) + reference_width * text.count(reference_mark)
}
