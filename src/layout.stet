// Wraps a letter's text and cuts it into pages. That's done before the letter has a number, so
// every reference has the same width, and filling one in can't move a word.
import unicode

pub type Width = Int where 40 <= it <= 200
pub type Height = Int where 10 <= it <= 200

// In columns and lines. The height includes the footer.
pub data PageSize { width: Width = 72, height: Height = 60 }

pub const reference_width = 8
pub type Reference = Text where it.size == reference_width

// These mark places in the text that's laid out. `is_printable` refuses both, so no template's
// wording or recipient's value can pass for one.
pub const reference_mark = "\u{1a}"
pub const page_break = "\u{c}"

pub fn is_printable(text: Str) -> Bool {
  text.chars.all(c => c == '\n' or not c.is_unsafe_to_print())
}

// A letter's finished pages, cut at each place where its reference goes.
pub data Pages { count: Size, parts: List<Text> }

pub fn Pages.with_reference(self, reference: Reference) -> Text { @parts.join(reference) }

pub fn Pages.bytes(self) -> Int { @parts.sum(part => part.size + reference_width) }

const footer_height = 2

// Every page has exactly `size.height` lines and ends with a form feed, so letters can be joined
// and sent to a printer. A text with nothing to show has no pages.
pub fn paginate(text: Str, size: PageSize) -> Pages {
  room = size.height - footer_height
  pages = text.split_text(page_break).list().flat_map(part => fill_pages(part, size.width, room))

  var out = ""
  for index, lines in pages {
    for line in lines { out.add("{line}\n") }
    out.add("\n".repeat(room - lines.size))
    out.add("\n{footer(index + 1, pages.size, size.width)}\n{page_break}")
  }

  Pages { count: pages.size, parts: out.split_text(reference_mark).map(part => copy part) }
}

fn footer(page: Int, page_count: Int, width: Width) -> Text {
  reference = "Ref. {reference_mark}"
  reference + "Page {page} of {page_count}".pad_start(width - columns(reference))
}

// Blank lines at the start are kept, since they leave room for a letterhead. Those that would
// begin a later page are dropped.
fn fill_pages(text: Str, width: Width, room: Int) -> List<List<Text>> {
  var pages = List<List<Text>>(), page = List<Text>()
  for paragraph in text.trim_end().lines() {
    for line in wrap(paragraph, width) {
      if line.is_empty() and page.is_empty() and not pages.is_empty() { continue }
      page.push(line)
      if page.size == room { pages.push(replace(edit page, [])) }
    }
  }

  if not page.is_empty() { pages.push(page) }
  pages
}

// A line that fits keeps its spacing, so that columns stay aligned. A longer one breaks at spaces,
// and its indent, up to half the page, is repeated on each line.
fn wrap(paragraph: Str, width: Width) -> List<Text> {
  whole = paragraph.trim_end()
  if columns(whole) <= width { return [whole] }

  words = whole.trim_start()
  indent = " ".repeat(min(whole.size - words.size, width / 2))
  room = width - indent.size

  var lines = List<Text>(), line = "", used = 0, gap = 0
  for word in words.split(' ') {
    if word.is_empty() {
      gap += 1
      continue
    }

    for chunk in chunks(word, room) {
      needed = columns(chunk)
      if not line.is_empty() and used + gap + needed > room {
        lines.push(indent + replace(edit line, ""))
        used = 0
        gap = 0
      }

      line.add(" ".repeat(gap))
      line.add(chunk)
      used += gap + needed
      gap = 0
    }

    gap = 1
  }

  lines.push(indent + line)
  lines
}

// Cuts a word that's wider than a line, between the characters that a reader sees.
fn chunks(word: Str, room: Int) -> List<Str> {
  if columns(word) <= room { return [word] }

  var found = List<Str>(), start = 0, end = 0, used = 0
  for character in unicode.graphemes(word) {
    if used + columns(character) > room and start < end {
      found.push(word[start..end])
      start = end
      used = 0
    }

    end += character.size
    used += columns(character)
  }

  found.push(word[start..])
  found
}

// `display_width` gives a mark no width, as it's a control character.
fn columns(text: Str) -> Int {
  unicode.display_width(text) + reference_width * text.count(reference_mark)
}
