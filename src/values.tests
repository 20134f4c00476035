import ./blanks
import ./conditions
import ./tag { Blank }

fn tree(text: Str) -> Tree { Tree.read_json(text) else panic("that's JSON") }

fn tag_of(text: Str) -> tag.Tag {
  tag.parse(text) catch _ { panic("that's a tag") }
}

pub fn filled(blank: Str, row: Str) -> Text {
  :blank(parsed) = tag_of(blank) else panic("that's a blank")
  blanks.fill(Scope.new(tree(row)), parsed).text
}

pub fn meets(condition: Str, row: Str) -> Bool {
  :begin_if(parsed) = tag_of("#if {condition}") else panic("#if begins a choice")
  conditions.is_met(Scope.new(tree(row)), parsed)
}

expect filled("a.b", `{"a":{"b":" 1 High St\r\nLeeds "}}`) == "1 High St\nLeeds"
expect filled("a", `{"a":12.50}`) == "12.50"
expect filled("a", `{"a":0}`) == "0"
expect filled("a | money", `{"a":" 12 "}`) == "12.00"

test "a value that's absent, null, empty or invisible is missing" {
  row = each(`{}`, `[]`, `{"a":null}`, `{"a":""}`, `{"a":" \n\u00a0"}`, `{"a":"\u200b"}`)
  missing = Flag { field: "a", problem: :missing }
  expect filled(each("a", "a | money", "a | left 5", "count a", "total a.b"), row) fails missing
  expect meets(each("a", "not a", "a > 1", `a != "b"`), row) fails missing
  expect not meets("has a", row)
}

test "a blank braille cell, or the place of a pasted picture, fills no blank" {
  row = each(`{"a":"\u2800"}`, `{"a":"\ufffc"}`, `{"a":" \u2800\u200b"}`)
  expect filled("a", row) fails Flag { field: "a", problem: :missing }
}

// This goes by the library's widths and letters, and not by the code's own idea of what's visible.
test "no character without a width fills a blank, and every letter with one does" {
  blank = Blank { source: :field(["a"]), filters: [] }
  var row = tree(`{}`)
  plane = each(0, 1, 14)  // The others have only ideographs and private characters.
  for code in plane * 0x1_0000..(plane + 1) * 0x1_0000 {
    c = Char.of(u32(code)) else continue
    _ = row.put("a", :text("{c}"))
    text = blanks.fill(Scope.new(row), blank).text catch _ { "" }
    if unicode.char_width(c) == 0 {
      expect text == ""
    } else if unicode.is_letter(c) and not unicode.is_default_ignorable(c) {
      expect text == "{c}"
    }
  }
}

test "a value of the wrong kind is flagged" {
  (blank, value, problem) = each(
    ("a", `true`, Problem.not_text),
    ("a", `["b"]`, Problem.not_text),
    ("a", `"b\u000cc"`, Problem.unprintable),
    ("a", `"\u001a"`, Problem.unprintable),
    ("a", `"Dear {{name}}"`, Problem.placeholder),
    ("a | money", `"1,000"`, Problem.not_a_number),
    ("a | money", `1e30`, Problem.not_a_number),
    ("a | money", `1.005`, Problem.fraction_of_a_cent),
    ("count a", `3`, Problem.not_a_list),
  )

  flag = Flag { field: "a", problem }
  expect filled(blank, "\{\"a\":{value}}") fails flag
}

test "whatever a field holds, its blank shows something or is flagged" (sample: json.Sample) {
  blank = each("a", "a | right 9", "a | money", "count a", "total a.b")
  text = filled(blank, "\{\"a\":{json.encode(sample.tree())}}") catch flag {
    expect flag.field.starts_with("a")
    return
  }

  expect text.chars.any(c => not c.is_space() and not unicode.is_default_ignorable(c))
}
