fn condition(text: Str) -> Condition {
  :begin_if(parsed) = parse("#if {text}") else panic("#if begins a choice")
  parsed
}

test "a blank has a source and filters" {
  expect parse(" address.town ")
    == :blank(Blank { source: :field(["address", "town"]), filters: [] })
  expect parse("total a.b.price|money | right 9")
    == :blank(Blank { source: :total(["a", "b"], "price"), filters: [:money, :right(9)] })
  expect parse("count items") == :blank(Blank { source: :count(["items"]), filters: [] })
}

test "a field may be named like a keyword, or in another alphabet" {
  name = each("total", "count", "reference", "has", "not", "straße", "नाम", "ชื่อ", "பெயர்")
  expect parse(name) == :blank(Blank { source: :field([name]), filters: [] })
  expect condition(name) == Condition { question: :is_true([name]) }
}

test "any letter may be in a name, even with its marks written separately" {
  for code in 0..0x1_0000 {
    letter = Char.of(u32(code)) else continue
    if unicode.is_letter(letter) { expect is_name(unicode.nfd("{letter}")) }
  }
}

test "conditions" {
  expect condition("not has flat") == Condition { question: :is_given(["flat"]), is_negated: true }
  expect condition(`kind!="a | b"`)
    == Condition { question: :is_text(["kind"], "a | b"), is_negated: true }
  expect condition(`not kind != "a"`) == Condition { question: :is_text(["kind"], "a") }
  expect condition("count items>=2").question == :compares(:count(["items"]), :at_least, 2)
  expect condition("count < -0.5").question == :compares(:field(["count"]), :less, -0.5)
}

expect parse("#each a.items as item") == :begin_each(["a", "items"], "item")

test "a tag that makes no sense is refused" {
  text = each("", "|", "a b", "a..b", "a |", "a | bold", "a | left 0", "total a", "@page", "/end")
  expect parse(text) fails BadTag { .. }
}

test "so is a section's" {
  text = each("#if", "#if a = 1", `#if a < "b"`, `#if a == "b`, "#if a == b", "#each a", "else a")
  expect parse(text) fails BadTag { .. }
}

test "no text makes the parser panic" (words: List<Text>) {
  _ = parse(words.join(" ")) catch _ {}
}
