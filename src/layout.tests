const small = PageSize { width: 40, height: 10 }

fn printed(text: Str, size: PageSize = small) -> Text {
  paginate(text, size).with_reference("00000042")
}

// The lines of each page, down to the last that has text and without the footer.
fn bodies(text: Str) -> List<Text> {
  pages = printed(text)
  pages.split_text(page_break)
    .list()
    .filter(page => not page.is_empty())
    .map(page => page.lines()[..8].join("\n").trim_end() + "")
}

test "a page is padded, and its footer has the reference" {
  expect printed("Quote {reference_mark}.\n")
    == "Quote 00000042.\n\n\n\n\n\n\n\n\nRef. 00000042                Page 1 of 1\n\u{c}"
}

test "a full page has no empty one after it, and a later page doesn't begin with a blank line" {
  full = "1\n2\n3\n4\n5\n6\n7\n8"
  expect bodies("{full}\n\n\n") == [full]
  expect bodies("{full}\n\n9") == [full, "9"]
  expect printed("{full}\n9").contains("Page 2 of 2")
}

expect bodies("\n\nDear Ann") == ["\n\nDear Ann"]
expect bodies("{page_break}a{page_break}\n{page_break}b\n{page_break}") == ["a", "b"]
expect paginate(" \n{page_break}\n", small).count == 0

test "long lines wrap at spaces, under their indent" {
  a = "a".repeat(18)
  expect wrap("{a}    {a}", 40) == ["{a}    {a}"]
  expect wrap("  {a}  {a} b  c", 40) == ["  {a}  {a}", "  b  c"]
  expect wrap("x " + "é".repeat(41) + " y", 40) == ["x", "é".repeat(40), "é y"]
  expect wrap("日".repeat(21), 40) == ["日".repeat(20), "日"]
}

test "a reference takes its full width, and is never cut" {
  expect bodies("a".repeat(32) + reference_mark) == ["a".repeat(32) + "00000042"]
  expect bodies("a".repeat(33) + reference_mark) == ["a".repeat(33) + "\n00000042"]
}

expect not is_printable(reference_mark) and not is_printable(page_break) and is_printable("é\n")

type Run = Int where 1 <= it <= 90
type Bit = letters(Run) | wide(Run) | spaces(Run) | new_lines(Run) | mark | new_page

test "every page has the right size, and no character is lost" (bits: List<Bit>, size: PageSize) {
  text = bits
    .map(bit => match bit {
      :letters(count) => "x".repeat(count)
      :wide(count) => "日".repeat(count)
      :spaces(count) => " ".repeat(count)
      :new_lines(count) => "\n".repeat(count)
      :mark => reference_mark + ""
      :new_page => page_break + ""
    })
    .join("")

  all = printed(text, size)
  var shown = ""
  for page in all.split_text(page_break) {
    if page.is_empty() { continue }
    lines = page.lines()
    expect lines.size == size.height
    expect lines.all(line => unicode.display_width(line) <= size.width)
    shown.add(lines[..lines.size - 1].join(""))
  }

  expect shown.replace(" ", "")
    == text
      .replace(reference_mark, "00000042")
      .replace(page_break, "")
      .replace("\n", "")
      .replace(" ", "")
}

// The claims ignore white space, so they wouldn't notice words that ran together or were split.
type Length = Int where 1 <= it <= 20

test "a word that fits on a line stays a word" (lengths: List<(Length, Length)>, size: PageSize) {
  text = lengths.map(((gap, length)) => " ".repeat(gap) + "x".repeat(length)).join("")
  expect printed(text, size).words().filter(word => word.contains("x")) == text.words().list()
}

test "a byte order mark costs no other character" {
  mark = byte_order_mark
  expect bodies("{mark}a{mark}b{page_break}{mark}c") == ["a{mark}b", "c"]
}

const invisibles: List<Text> = [" ", "\u{a0}", "\u{ad}", "\u{200b}", "\u{2800}", "\u{feff}"]
type Invisible = Size where it < 6
type Filler = word | invisible(Invisible, Run) | new_lines(Run) | new_page

test "every page has something to read, and every word is on a page" (fillers: List<Filler>) {
  text = fillers
    .map(filler => match filler {
      :word => "x" + ""
      :invisible(which, count) => invisibles[which].repeat(count)
      :new_lines(count) => "\n".repeat(count)
      :new_page => page_break + ""
    })
    .join("")

  pages = bodies(text)
  expect pages.all(page => page.contains("x"))
  expect pages.join("").count("x") == text.count("x")
}

expect bodies(reference_mark) == ["00000042"]
