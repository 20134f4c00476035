// What's between one pair of double braces in a template. README.md describes each tag.
import scan
import unicode

// An exact number. One with more places is refused, and never rounded.
pub type Amount = Decimal(4)

// The names in `address.town`.
pub type FieldPath = List<Text> where not it.is_empty()

// Where a blank or a condition gets its value.
pub type Source = field(FieldPath) | count(FieldPath) | total(list: FieldPath, field: Text)

pub type ColumnWidth = Int where 1 <= it <= 200
pub type Filter = money | left(ColumnWidth) | right(ColumnWidth)
pub data Blank { source: Source, filters: List<Filter> }

pub table Comparison | symbol: Str {
  equal              | "=="
  unequal            | "!="
  less               | "<"
  at_most            | "<="
  greater            | ">"
  at_least           | ">="
}

pub type Question =
  | is_true(FieldPath)
  | is_given(FieldPath)
  | is_text(FieldPath, Text)  // The text is already `comparable`.
  | compares(Source, Comparison, Amount)

pub data Condition { question: Question, is_negated: Bool = false }

// The form in which a condition compares a value with a quoted text. It leaves out differences
// that pasted data has, and that nobody can see.
pub fn comparable(text: Str) -> Text {
  if text.bytes.is_ascii() { return unicode.trim(text) }

  var kept = ""
  for c in text.chars {
    match c {
      '\u{200b}' | '\u{2060}' | '\u{feff}' | '\u{ad}' => {}
      '\u{a0}' | '\u{202f}' => kept.push(' ')
      else => kept.push_char(c)
    }
  }

  // This comes last, since an ignored character may have been between a letter and its accent.
  unicode.nfc(unicode.trim(kept))
}

pub type Tag =
  | blank(Blank)
  | reference
  | page_break
  | begin_if(Condition)
  | else_if(Condition)
  | otherwise
  | end_if
  | begin_each(list: FieldPath, item: Text)
  | end_each

pub data BadTag { reason: Text }

pub fn parse(text: Str) -> Tag {
  words = words_of(text)
  match words[..] {
    ["@reference"] => :reference
    ["@page_break"] => :page_break
    ["#if", ..] => :begin_if(parse_condition(words[1..]))
    ["else", "if", ..] => :else_if(parse_condition(words[2..]))
    ["else"] => :otherwise
    ["/if"] => :end_if
    ["#each", list, "as", item] if is_name(item) => :begin_each(parse_path(list), item)
    ["#each", ..] => fail BadTag { reason: "write it as in #each items as item" }
    ["/each"] => :end_each
    else => :blank(parse_blank(words))
  }
}

const spaces = ascii_set(" ")
const operator_chars = ascii_set("<>=!")
const word_ends = ascii_set(" <>=!|\"")

// A quoted text is one word, and keeps its quotes.
fn words_of(text: Str) -> List<Str> {
  var input = scan.new(text), words = List<Str>()
  loop {
    input.skip_while(spaces)
    if input.is_at_end() { return words }

    start = input.offset()
    if input.eat("\"") {
      _ = input.eat_until('"')
      if not input.eat("\"") { fail BadTag { reason: "a quote isn't closed" } }
    } else if not input.eat("|") and input.eat_while(operator_chars).is_empty() {
      _ = input.eat_until_one_of(word_ends)
    }

    words.push(input.text_since(start))
  }
}

fn parse_blank(words: [Str]) -> Blank {
  parts = words.split_where(word => word == "|")
  Blank { source: parse_source(parts[0]), filters: parts[1..].map(part => parse_filter(part)) }
}

fn parse_source(words: [Str]) -> Source {
  match words {
    [field] => :field(parse_path(field))
    ["count", list] => :count(parse_path(list))
    ["total", path] => {
      (list, field) = path.cut_last('.')
      if field is some(name) and is_name(name) { return :total(parse_path(list), name) }
      fail BadTag { reason: "a total needs a list and a field, as in total items.amount" }
    }
    else => fail BadTag { reason: "expected a field, a count or a total" }
  }
}

fn parse_filter(words: [Str]) -> Filter {
  match words {
    ["money"] => :money
    ["left", width] => :left(parse_width(width))
    ["right", width] => :right(parse_width(width))
    else => fail BadTag { reason: "a filter is money, left COLUMNS or right COLUMNS" }
  }
}

fn parse_width(word: Str) -> ColumnWidth {
  if word.to_int() is some(number) and ColumnWidth.of(number) is some(width) { return width }
  fail BadTag { reason: "a column is 1 to 200 wide" }
}

fn parse_condition(words: [Str]) -> Condition {
  if words is not ["not", _, ..] { return parse_test(words) }

  condition = parse_test(words[1..])
  Condition { ..condition, is_negated: not condition.is_negated }
}

fn parse_test(words: [Str]) -> Condition {
  match words {
    [field] => Condition { question: :is_true(parse_path(field)) }
    ["has", field] => Condition { question: :is_given(parse_path(field)) }
    [field, "==" | "!=", quoted] if quoted.starts_with("\"") => Condition {
      question: :is_text(parse_path(field), comparable(quoted.trim_chars("\""))),
      is_negated: words[1] == "!=",
    }
    [_, .., symbol, number] => {
      comparison = Comparison.all.first_where(each => each.symbol == symbol)
        else fail BadTag { reason: "expected ==, !=, <, <=, > or >=, and then a value" }
      amount = Amount.read(number)
        else fail BadTag { reason: "expected a number, or after == or != a quoted text" }
      Condition { question: :compares(parse_source(words[..words.size - 2]), comparison, amount) }
    }
    else => fail BadTag { reason: "expected a condition" }
  }
}

pub fn parse_path(word: Str) -> FieldPath {
  names: List<Text> = word.split('.').map(name => copy name)
  if names.is_empty() or not names.all(name => is_name(name)) {
    fail BadTag { reason: "{word} isn't a tag or a field's name" }
  }

  names
}

fn is_name(word: Str) -> Bool { not word.is_empty() and word.chars.all(c => is_name_char(c)) }

// Many alphabets write their vowels as marks.
fn is_name_char(c: Char) -> Bool {
  unicode.is_letter(c)
    or unicode.category(c) is (:nonspacing_mark | :spacing_mark)
    or c is '0'..='9' | '_' | '-'
}
