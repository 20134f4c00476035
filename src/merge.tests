import tasks

fn outcome_of(source: Str, row: Str) -> Outcome {
  parsed = template.parse(source) catch _ { panic("that's a template") }
  merge(parsed, PageSize {}, Tree.read_json(row) else panic("that's JSON"))
}

// The text of a one-page letter, without its padding and footer.
fn body_of(source: Str, row: Str) -> Text {
  :ready(draft) = outcome_of(source, row) else panic("the row is flagged")
  draft.proof_text().cut_text("Ref. ").0.trim_end()
}

fn flags_of(source: Str, row: Str) -> List<Text> {
  :flagged(flags) = outcome_of(source, row) else return []
  flags.map(flag => "{flag.field} {flag.problem.name}")
}

const statement = [
  `Dear {{name}},`,
  `{{#each items as item}}`,
  `  {{item.name | left 8}}{{item.amount | money | right 9}}`,
  `{{else}}`,
  `Nothing is owed.`,
  `{{/each}}`,
  `{{#if total items.amount > 1000}}`,
  `Pay {{total items.amount | money}} now, quoting {{@reference}}.`,
  `{{else if count items > 0}}`,
  `Pay soon.`,
  `{{/if}}`,
].join("\n")

test "a letter has conditions, repeated sections and totals" {
  items = `[{"name":"Rent","amount":1200},{"name":"Water","amount":0.5}]`
  expect body_of(statement, "\{\"name\":\"Ann\",\"items\":{items}}")
    == "Dear Ann,\n  Rent     1,200.00\n  Water        0.50\nPay 1,200.50 now, quoting UNISSUED."
  expect body_of(statement, `{"name":"Bo","items":[]}`) == "Dear Bo,\nNothing is owed."
}

test "each of a row's problems is flagged once, and an item doesn't borrow the recipient's name" {
  expect flags_of(statement, `{"name":"Ann","items":[{"amount":"x"}]}`)
    == ["items[0].name missing", "items[0].amount not_a_number"]
  expect flags_of(statement, `{}`) == ["name missing", "items missing"]
}

test "a value is only needed if its branch is used" {
  source = `Hi{{#if late}} {{fee}}{{/if}}`
  expect body_of(source, `{"late":false}`) == "Hi"
  expect flags_of(source, `{"late":true}`) == ["fee missing"]
}

test "an inner section sees the outer item, unless its own has the same name" {
  row = `{"a":[{"id":"p","b":[1,2]},{"id":"q","b":[3]}]}`
  expect body_of(`{{#each a as x}}{{#each x.b as y}}{{x.id}}{{y}}{{/each}}{{/each}}`, row)
    == "p1p2q3"
  expect body_of(`{{#each a as x}}{{#each x.b as x}}{{x}}{{/each}}{{x.id}}{{/each}}`, row)
    == "12p3q"
}

test "a blank or a reference on a line of its own keeps that line" {
  source = [`{{@reference}}`, `  {{name}}`, `Hello`].join("\n")
  expect body_of(source, `{"name":"Di"}`) == "UNISSUED\n  Di\nHello"
}

test "every line of a long template is printed, in order" {
  source = List.filled_by(4_000, at => "line{at}:" + `{{a}}`).join("\n")
  :ready(draft) = outcome_of(source, `{"a":"x"}`) else panic("the row is flagged")
  text = draft.proof_text()
  expect text.words().filter(word => word.starts_with("line")).join(" ")
    == List.filled_by(4_000, at => "line{at}:x").join(" ")
}

expect outcome_of(`a{{@page_break}}b`, `{}`) is :ready(draft) and draft.pages.count == 2
expect flags_of(`{{#if a}}Hi{{/if}}`, `{"a":false}`) == [" letter_empty"]

test "a word processor's empty paragraph makes neither a letter nor a page" {
  expect flags_of(`{{#if a}}Hi{{/if}}` + "\n\u{a0}\n", `{"a":false}`) == [" letter_empty"]
  expect outcome_of(`Hi{{@page_break}}` + "\n\u{a0}\n", `{}`) is :ready(draft)
    and draft.pages.count == 1
}

test "a value that padding makes too long is flagged, and never printed half padded" {
  row = json.object().put("a", "x" + "\n".repeat(5_001) + "x").finish()
  expect flags_of(`{{a | left 199}}`, row) == [" letter_too_long"]
}

test "sections that multiply are stopped, even if they print nothing" {
  source = `{{#each a as b}}`.repeat(30) + `{{/each}}`.repeat(30)
  expect flags_of(source, `{"a":[1,2,3,4,5,6,7,8,9]}`) == [" letter_too_long"]
}

test "a merge's memory doesn't multiply a list's length by its name, or by its depth" {
  (name, depth) = (each("a" + "", "a".repeat(500)), each(1, 32))
  inner = each("@page_break" + "", "count {name}", "total {name}.b")
  source = tagged("#each {name} as x").repeat(depth - 1)
    + tagged(inner)
    + "x".repeat(30_000)
    + `{{/each}}`.repeat(depth - 1)
  parsed = template.parse(source)
  row = json.decode<Tree>("\{\"{name}\":[" + `{"b":1},`.repeat(20_000) + `{"b":1}]}`)

  expect tasks.isolated(
    limits: tasks.Limits { memory: 8 << 20 },
    () => merge(parsed, PageSize {}, row) is :ready(_),
  ) == (depth == 1)
}

test "an accent picks the same wording however it's written, and is printed as it was sent" {
  town = each("Orl\u{e9}ans", "Orle\u{301}ans")
  source = tagged("#if town == \"{town}\"") + `local{{else}}far{{/if}}: {{town}}`
  expect body_of(source, `{"town":"Orle\u0301ans"}`) == "local: Orle\u{301}ans"
  expect body_of(source, `{"town":"Orl\u00e9ans"}`) == "local: Orl\u{e9}ans"
  expect body_of(source, `{"town":"Orleans"}`) == "far: Orleans"
  expect body_of(source, `{"town":"orl\u00e9ans"}`) == "far: orl\u{e9}ans"
}

test "a character that no clerk can see doesn't pick the wording" {
  source = `{{#if kind != "final notice"}}first{{else}}FINAL{{/if}}`
  expect body_of(source, `{"kind":"final\u00a0notice"}`) == "FINAL"
  expect body_of(source, `{"kind":"final notice \u200b"}`) == "FINAL"
  expect body_of(source, `{"kind":"\ufefffi\u00adnal notice"}`) == "FINAL"
  expect body_of(source, `{"kind":"finalnotice"}`) == "first"
  expect body_of(source, `{"kind":"final\u200bnotice"}`) == "first"
  expect flags_of(source, `{"kind":"\u200b"}`) == ["kind missing"]
}

// ## Tags on lines of their own

// In `source`, ⏎ is a line break.
fn lines_of(source: Str, row: Str) -> List<Text> {
  body_of(source.replace("⏎", "\n"), row).split('\n').map(line => copy line)
}

test "a section that's left out doesn't join two lines" {
  source = `Total 12{{#if late}}⏎Late fee 5⏎{{/if}}⏎30 days to pay`
  expect lines_of(source, `{"late":false}`) == ["Total 12", "30 days to pay"]
  expect lines_of(source, `{"late":true}`) == ["Total 12", "Late fee 5", "30 days to pay"]
}

test "an else on a line of its own starts a new line" {
  source = `Please pay.{{#if late}} Today.⏎`
    + each(`{{else}}`, `{{else if not late}}`)
    + `⏎You have 30 days.⏎{{/if}}⏎Yours`
  expect lines_of(source, `{"late":false}`) == ["Please pay.", "You have 30 days.", "Yours"]
  expect lines_of(source, `{"late":true}`) == ["Please pay. Today.", "Yours"]
}

test "an empty list doesn't join two lines" {
  source = `Items:{{#each items as item}} {{item.what}}⏎{{/each}}⏎Thank you`
  expect lines_of(source, `{"items":[]}`) == ["Items:", "Thank you"]
  expect lines_of(source, `{"items":[{"what":"Rent"}]}`) == ["Items: Rent", "Thank you"]
}

test "a line that's left with only its indent is dropped" {
  indent = each("  ", "\u{a0} ")
  source = "Di⏎{indent}" + `{{#if has flat}}Flat {{flat}}⏎{{/if}}⏎Leeds`
  expect lines_of(source, `{}`) == ["Di", "Leeds"]
  expect lines_of(source, `{"flat":"2b"}`) == ["Di", "{indent}Flat 2b", "Leeds"]
}

test "a closing tag beside wording starts no line" {
  source = `Pay{{#if late}} now⏎and{{/if}} in full.`
  expect lines_of(source, `{"late":false}`) == ["Pay in full."]
  expect lines_of(source, `{"late":true}`) == ["Pay now", "and in full."]
}

test "nor does a tag in a branch that the letter leaves out" {
  inner = each(`{{#if late}}⏎{{else}}⏎{{/if}}`, `{{else if late}}`)
  expect lines_of(`Pay{{#if late}} now⏎` + inner + `⏎and{{/if}} in full.`, `{"late":false}`)
    == ["Pay in full."]
}

test "a closing tag after a page break puts no blank line on the new page" {
  source = [`a{{#if b}}`, `{{@page_break}}`, `{{/if}}`, `c`].join("\n")
  expect outcome_of(source, `{"b":true}`) is :ready(draft)
    and draft.proof_text().contains("\u{c}c\n")
}

test "a tag on a line of its own brings a letter no nearer to its limit" {
  source = `a{{#each items as item}}{{#if late}}⏎{{else}}⏎{{/if}}⏎{{/each}}⏎b`
  row = json.object().put("late", false).put("items", List.filled(333_000, 0)).finish()
  expect lines_of(source, row) == ["a", "b"]
}

// ## Data of the wrong shape

test "someone whose items are a list isn't told that they owe nothing" {
  source = `{{#if has items.amount}}You owe {{total items.amount}}{{else}}You owe nothing{{/if}}`
  row = each(`{"items":[{"amount":300}]}`, `{"items":[]}`)
  expect flags_of(source, row) == ["items not_an_object"]
}

test "has looks inside an object or a missing value, and nothing else" {
  source = `{{#if has address.flat}}Flat{{else}}House{{/if}}`
  for row in [`{"address":"1 High St"}`, `{"address":false}`] {
    expect flags_of(source, row) == ["address not_an_object"]
  }

  for row in [`{}`, `{"address":null}`, `{"address":" "}`, `{"address":{}}`] {
    expect body_of(source, row) == "House"
  }
}

const greeting = `Dear {{#if has name}}{{name}}{{else}}resident{{/if}}`

test "a row that isn't an object gets just one flag" {
  expect flags_of(each(greeting, `Dear {{name}}`), each(`null`, `["Di"]`, `"Di"`))
    == [" not_an_object"]
}

expect body_of(greeting, `{}`) == "Dear resident"

type Depth = Size where it <= 3

// The sample is `depth` objects down from a row's field or a list's item, and `has` looks
// `further`.
test "has only answers where there's an object or nothing to look in, and names what's in its way" (
  sample: json.Sample,
  depth: Depth,
  further: Depth,
) {
  value = each(json.encode(sample.tree()), `" \u200b"`)
  nested = `{"a":`.repeat(depth) + value + "}".repeat(depth)
  (start, name) = each(("top", "top"), ("item", "list[0]"))
  path = start + ".a".repeat(depth) + ".not_in_the_sample".repeat(further)
  source = `{{#each list as item}}` + tagged("#if has {path}") + `yes{{else}}no{{/if}}{{/each}}`
  row = "\{\"top\":{nested},\"list\":[{nested}]}"

  is_missing = flags_of(`{{a}}`, "\{\"a\":{value}}") == ["a missing"]
  if further == 0 or is_missing or value.starts_with("\{") {
    expect body_of(source, row) == if further == 0 and not is_missing { "yes" } else { "no" }
  } else {
    expect flags_of(source, row) == [name + ".a".repeat(depth) + " not_an_object"]
  }
}

// ## Columns

const item_line = `{{what | left 20}}{{amount | money | right 10}}`

fn item(what: Str, amount: Int) -> Text {
  json.object().put("what", what).put("amount", amount).finish()
}

test "a description never runs into its amount" {
  expect flags_of(item_line, item("Service charge, flat 12", 150_000)) == ["what too_wide"]
  expect flags_of(item_line, item("Rent", 1_200_000)) == ["amount too_wide"]
  expect flags_of(item_line, item("Service charge 12345", 150_000))
    == ["what too_wide", "amount too_wide"]
  expect body_of(item_line, item("Service charge 12345", 950)) == "Service charge 12345    950.00"
  expect body_of(item_line, item("Rent", 150_000)) == "Rent                150,000.00"
}

test "a value may fill its column, unless it touches another column's" {
  source = `{{a | left 4}}{{b | left 4}}`
  expect flags_of(source, `{"a":"1234","b":"56"}`) == ["a too_wide"]
  expect body_of(source, `{"a":"123","b":"5678"}`) == "123 5678"
  expect flags_of(source, `{"a":"字字字","b":"5"}`) == ["a too_wide"]
  expect body_of(`{{a | left 4}} {{b | left 4}}`, `{"a":"1234","b":"5678"}`) == "1234 5678"
}

test "a right column straight before a left one touches it, and is only flagged if it's full" {
  source = `{{a | right 4}}{{b | left 4}}`
  expect body_of(source, `{"a":12,"b":34}`) == "  1234"
  expect flags_of(source, `{"a":1234,"b":34}`) == ["a too_wide"]
  expect body_of(`{{a | right 4}} {{b | left 4}}`, `{"a":12,"b":34}`) == "  12 34"
}

test "totals, counts and a list's items have to fit too" {
  row = `{"items":[{"n":600},{"n":400}]}`
  expect flags_of(`{{total items.n | right 3}}`, row) == ["items[].n too_wide"]
  expect flags_of(`{{count items | left 1}}{{total items.n | right 4}}`, row)
    == ["items too_wide", "items[].n too_wide"]
  expect flags_of(`{{#each items as item}}{{item.n | right 3}}{{/each}}`, row)
    == ["items[0].n too_wide", "items[1].n too_wide"]
}

// ## Values of several lines

fn addressed(source: Str) -> List<Text> { lines_of(source, `{"a":"Home","b":"1 High St\nLeeds"}`) }

test "an address stays in the envelope's window" {
  indent = " ".repeat(each(4, 40))
  expect addressed(indent + `{{b}}`) == ["{indent}1 High St", "{indent}Leeds"]
}

test addressed {
  `  To: {{b}}`                    => ["  To: 1 High St", "  Leeds"]
  `{{a | left 6}}{{b | left 12}}`  => ["Home  1 High St", "      Leeds"]
  `{{a | left 6}}{{b | right 12}}` => ["Home     1 High St", "             Leeds"]
  `To: {{b}}`                      => ["To: 1 High St", "Leeds"]
  `{{b | right 12}}`               => ["   1 High St", "       Leeds"]
}

test "wrapping follows the indent" {
  long = "word ".repeat(7) + "end"
  row = json.object().put("b", "first\n{long}").finish()
  indent = " ".repeat(36)
  expect lines_of(indent + `{{b}}`, row)
    == ["{indent}first", indent + "word ".repeat(7).trim_end(), "{indent}end"]
}

fn indented(indent: Str, value: Str) -> List<Text> {
  lines_of(indent + `{{b}}`, json.object().put("b", value).finish())
}

test "a wrapped line keeps at most half the page as its indent" {
  (deep, half) = (" ".repeat(40), " ".repeat(36))
  expect indented(deep, "Di Smith\nFlat 12, Riverside Court, 100 High Street\nLeeds")
    == ["{deep}Di Smith", "{half}Flat 12, Riverside Court, 100 High", "{half}Street", "{deep}Leeds"]
}

test "a word that's wider than the room after its indent is cut" {
  expect indented("    ", "x".repeat(70)) == ["    " + "x".repeat(68), "    xx"]
}

test "no-break spaces indent only the first line of one that's wrapped" {
  indent = "\u{a0}\u{a0}"
  expect indented(indent, "word ".repeat(14) + "word")
    == [indent + "word ".repeat(13) + "word", "word"]
}

test "indents that would make a letter too long are flagged, and never built" {
  source = each(" ".repeat(60_000), `{{@reference}}`.repeat(4_000)) + `{{a | left 1}}`
  parsed = template.parse(source)
  row = json.decode<Tree>(json.object().put("a", "x\n".repeat(each(40, 400_000))).finish())
  expect tasks.isolated(
    limits: tasks.Limits { memory: 8 << 20 },
    () => merge(parsed, PageSize {}, row) is :flagged(flags)
      and flags[0].problem == :letter_too_long,
  )
}

// ## A plain model
// It writes a template in which each branch prints its own number, and works out the letter from
// the generated values alone.

type Field = Int where 0 <= it < 2

type Part =
  | blank(Field)
  | when(Field, List<Part>, List<Part>)
  | either(List<Part>, List<Part>, List<Part>)
  | repeated(Field, List<Part>)

type Count = Int where 0 <= it <= 2
data Facts { has_word: [Bool; 2], answers: [Bool?; 2], counts: [Count?; 2] }

fn Facts.row(self) -> Text {
  var fields = List<Text>()
  for i in 0..2 {
    if @has_word[i] { fields.push("\"word{i}\":\"w{i}\"") }
    if @answers[i] is some(answer) { fields.push("\"answer{i}\":{answer}") }
    if @counts[i] is some(count) {
      fields.push("\"list{i}\":{json.encode(List.filled(count, 0))}")
    }
  }

  "\{" + fields.join(",") + "}"
}

// `words` is none if the letter needs a value that the row lacks.
data Modeled { source: Text, words: List<Text>? }

fn tagged(text: Str) -> Text { `{{` + text + `}}` }

fn model(parts: [Part], facts: Facts, edit next_branch: Int) -> Modeled {
  var source = "b{next_branch} ", words: List<Text>? = ["b{next_branch}"]
  next_branch += 1
  for part in parts {
    modeled = model_part(part, facts, edit next_branch)
    source.add(modeled.source)
    words = if words is some(before) and modeled.words is some(more) { before + more } else { none }
  }

  Modeled { source, words }
}

fn model_part(part: Part, facts: Facts, edit next_branch: Int) -> Modeled {
  match part {
    :blank(i) => Modeled {
      source: tagged("word{i}") + " ",
      words: if facts.has_word[i] { ["w{i}"] } else { none },
    }
    :when(i, if_so, if_not) => {
      yes = model(if_so, facts, edit next_branch)
      no = model(if_not, facts, edit next_branch)
      Modeled {
        source: tagged("#if answer{i}") + yes.source + `{{else}}` + no.source + `{{/if}}`,
        words: match facts.answers[i] {
          some(true) => yes.words
          some(false) => no.words
          none => none
        },
      }
    }
    :either(if_first, if_second, if_neither) => {
      first = model(if_first, facts, edit next_branch)
      second = model(if_second, facts, edit next_branch)
      neither = model(if_neither, facts, edit next_branch)
      Modeled {
        source: `{{#if answer0}}`
          + first.source
          + `{{else if answer1}}`
          + second.source
          + `{{else}}`
          + neither.source
          + `{{/if}}`,
        words: match (facts.answers[0], facts.answers[1]) {
          (some(true), _) => first.words
          (some(false), some(true)) => second.words
          (some(false), some(false)) => neither.words
          (none, _) | (some(false), none) => none
        },
      }
    }
    :repeated(i, inner) => {
      body = model(inner, facts, edit next_branch)
      empty = model([], facts, edit next_branch)
      Modeled {
        source: tagged("#each list{i} as x")
          + body.source
          + `{{else}}`
          + empty.source
          + `{{/each}}`,
        words: match facts.counts[i] {
          some(0) => empty.words
          some(count) => body.words.map(once => List.filled(count, once).flat_map(words => words))
          none => none
        },
      }
    }
  }
}

test "a letter is ready just when it lacks nothing, and reports just the branches that it prints" (
  parts: List<Part>,
  facts: Facts,
) {
  var next_branch = 0
  modeled = model(parts, facts, edit next_branch)
  match outcome_of(modeled.source, facts.row()) {
    :flagged(flags) => expect modeled.words is none and flags.all(flag => flag.problem == :missing)
    :ready(draft) => {
      text = draft.proof_text()
      printed: List<Text> = text.words().filter(word => word[0] is 'b' | 'w').map(word => copy word)
      expect some(printed) == modeled.words
      expect Set.of(draft.branches.map(branch => "b{branch}"))
        == Set.of(printed.filter(word => word.starts_with("b")))
    }
  }
}

// ## A model of lines
// It writes a template with its tags anywhere on their lines, notes the bits of it that the letter
// passes through, and types the letter from those.

// An `ending` is an else, an else if or a closing tag.
type Kind = printed | space | line_break | page_break | opening | ending

table Filler     | kind: Kind  | source: Str       | prints: Str {
  word           | :printed    | "w"               | "w"
  blank          | :printed    | `{{name}}`        | "Di"
  reference      | :printed    | `{{@reference}}`  | layout.reference_mark
  indent         | :space      | "  "              | "  "
  no_break_space | :space      | "\u{a0}"          | "\u{a0}"
  line_break     | :line_break | "\n"              | "\n"
  page_break     | :page_break | `{{@page_break}}` | layout.page_break
}

// One branch, and whether it begins and ends with a line break.
data Stretch { pieces: List<Piece>, breaks: (Bool, Bool) }

type Piece =
  | filler(Filler)
  | choice(first: (Bool, Stretch), others: List<(Bool, Stretch)>, otherwise: Stretch?)
  | repeat(Count, Stretch, if_empty: Stretch?)

const lines_row = `{"name":"Di","true":true,"false":false,"list0":[],"list1":[1],"list2":[1,2]}`

data Bit { kind: Kind, source: Text, prints: Text, line: Int }
data Sketch { bits: List<Bit> = [], line: Int = 0 }

// Each of these adds to the template, and returns the bits that the letter passes through there.
fn Sketch.add(edit self, kind: Kind, source: Str, prints: Str = "") -> List<Bit> {
  bit = Bit { kind, source, prints, line: @line }
  @bits.push(bit)
  if kind == :line_break { @line += 1 }
  [bit]
}

fn Sketch.add_pieces(edit self, pieces: [Piece]) -> List<Bit> {
  pieces.flat_map(piece => match piece {
    :filler(filler) => @add(filler.kind, filler.source, filler.prints)
    :choice(first, others, otherwise) => @add_section(
      [("#if {first.0}", first.0, first.1)]
        + others.map(((is_met, stretch)) => ("else if {is_met}", is_met, stretch)),
      otherwise,
      "/if",
    )
    :repeat(count, body, if_empty) =>
      @add_section([("#each list{count} as x", count > 0, body)], if_empty, "/each", max(count, 1))
  })
}

fn Sketch.add_section(
  edit self,
  take arms: List<(Text, Bool, Stretch)>,
  otherwise: Stretch?,
  closing: Str,
  times: Int = 1,
) -> List<Bit> {
  if otherwise is some(stretch) { arms.push(("else", true, stretch)) }

  var chosen = List<Bit>()
  for at, (text, is_met, stretch) in arms {
    passed = @add(if at == 0 { :opening } else { :ending }, tagged(text))
      + @break_if(stretch.breaks.0)
      + @add_pieces(stretch.pieces)
      + @break_if(stretch.breaks.1)
    if is_met and chosen.is_empty() { chosen = passed }
  }

  List.filled(times, chosen).flat_map(bits => bits) + @add(:ending, tagged(closing))
}

fn Sketch.break_if(edit self, breaks: Bool) -> List<Bit> {
  if breaks { @add(:line_break, "\n", "\n") } else { [] }
}

fn Sketch.lines_with(self, kinds: [Kind]) -> Set<Int> {
  Set.of(@bits.filter(bit => kinds.has(bit.kind)).map(bit => bit.line))
}

fn Sketch.typed(self, passed: [Bit]) -> Text {
  tag_lines = @lines_with([:opening, :ending, :page_break]).difference(@lines_with([:printed]))
  var done = "", line = ""
  for bit in passed {
    if bit.kind == :page_break or not tag_lines.has(bit.line) {
      line.add(bit.prints)
      if bit.kind is :line_break | :page_break { done.add(replace(edit line, "")) }
    } else if bit.kind == :ending {
      if not line.is_blank() { done.add("{line}\n") }
      line.clear()
    }
  }

  done + line
}

test "a letter's lines break just where its template's tags and line breaks say" (
  pieces: List<Piece>,
  before: Filler,
  after: Filler,
) {
  var sketch = Sketch {}
  passed = sketch.add_pieces([:filler(before)])
    + sketch.add_pieces(pieces)
    + sketch.add_pieces([:filler(after), :filler(:word)])
  :ready(draft) = outcome_of(sketch.bits.map(bit => bit.source).join(""), lines_row)
    else panic("the row is flagged")
  expect draft.pages == layout.paginate(sketch.typed(passed), PageSize {})
}

// ## A model of columns
// It puts values of known widths on squared paper, and looks at what's in each pair of neighboring
// squares.

// What comes between two columns. A flagged blank or section might have printed anything.
table Between     | source: Str              | takes_room: Bool {
  nothing         | ""                       | false
  empty_section   | `{{#if false}} {{/if}}`  | false
  zero_width      | "\u{200b}"               | false
  space           | " "                      | true
  plain_blank     | `{{name}}`               | true
  reference       | `{{@reference}}`         | true
  line_break      | `⏎`                      | true
  page_break      | `{{@page_break}}`        | true
  closing_tag     | `{{#if false}}⏎{{/if}}⏎` | true
  flagged_blank   | `{{absent}}`             | true
  flagged_section | `{{#if absent}} {{/if}}` | true
}

// How much of its column a line of a value takes.
table Fit  | spare: Int {
  full     | 0
  short    | 1
  too_wide | -1
}

type Side = left | right
type Span = Int where 2 <= it <= 6
type Fits = List<Fit> where 1 <= it.size <= 3
data Cell { side: Side, span: Span, fits: Fits, is_chinese: Bool }

fn Cell.blank(self, field: Str) -> Text { tagged("{field} | {@side.name} {@span}") }

fn Cell.value(self) -> Text {
  lines = @fits.map(fit => {
    width = @span - fit.spare
    if @is_chinese { "字".repeat(width / 2) + "x".repeat(width % 2) } else { "x".repeat(width) }
  })

  lines.join("\n")
}

// A square has part of a value that fits its column, with that cell's position, or anything else.
type Square = (Int, Fit)?

fn Cell.squares(self, position: Int) -> List<Square> {
  if @fits.has(:too_wide) { return [none] }

  var squares = List<Square>()
  for at, fit in @fits {
    if at > 0 { squares.push(none) }  // the line break
    if @side == :right { squares.grow_by(fit.spare, none) }
    squares.grow_by(@span - fit.spare, some((position, fit)))
    if @side == :left { squares.grow_by(fit.spare, none) }
  }

  squares
}

type Cells = List<(Cell, Between?)> where 1 <= it.size <= 5

test "just the values that overflow, or fill a column and touch another's, are flagged, in order" (
  cells: Cells,
) {
  var source = "", row = json.object().put("name", "Di").put("false", false)
  var paper = List<Square>()
  for at, (cell, next) in cells {
    between = next else Between.nothing
    source.add(cell.blank("v{at}") + between.source.replace("⏎", "\n"))
    row = row.put("v{at}", cell.value())
    paper.append(cell.squares(at))
    if between.takes_room { paper.push(none) }
  }

  var crowded = Set<Int>()
  for at in 1..paper.size {
    if paper[at - 1] is some(one) and paper[at] is some(other) and one.0 != other.0 {
      for (position, fit) in [one, other] {
        if fit == :full { crowded.add(position) }
      }
    }
  }

  var expected = List<Text>()
  for at, (cell, next) in cells {
    if cell.fits.has(:too_wide) or crowded.has(at) { expected.push("v{at} too_wide") }
    if next is some(:flagged_blank | :flagged_section) {
      _ = expected.push_unique("absent missing")
    }
  }

  expect flags_of(source, row.finish()) == expected
}

// ## A model of indents
// It types a letter, keeping count of where it is on the line and of how that line began.

table Wording | source: Str               | prints: Str           | width: Int {
  space       | "  "                      | "  "                  | 2
  no_break    | "\u{a0}"                  | "\u{a0}"              | 1
  word        | "To:"                     | "To:"                 | 3
  chinese     | "字"                      | "字"                  | 2
  accent      | "e\u{301}"                | "e\u{301}"            | 1
  reference   | `{{@reference}}`          | layout.reference_mark | 8
  section     | `{{#if true}} {{/if}}`    | " "                   | 1
  line_break  | "⏎"                       | "\n"                  | 0
  page_break  | `{{@page_break}}`         | layout.page_break     | 0
  closing_tag | `.{{#if false}}⏎{{/if}}⏎` | ".\n"                 | 0
}

// Each line of a value is this many letters, so none fills a column of 6.
type LineLength = Int where 1 <= it <= 5
type Lengths = List<LineLength> where 1 <= it.size <= 3
type Entry = wording(Wording) | plain(Lengths) | column(Side, Lengths)

data Typist { text: Text = "", position: Int = 0, indent: Text = "" }

fn Typist.write(edit self, text: Str, width: Int) {
  @text.add(text)
  if text.is_empty() { return }

  if text.ends_with("\n") or text == layout.page_break {
    @position = 0
    @indent = ""
  } else {
    if @indent.char_count() == @position and text.is_blank() { @indent.add(text) }
    @position += width
  }
}

fn Typist.write_spaces(edit self, spaces: Str) { @write(spaces, spaces.char_count()) }

fn Typist.write_value(edit self, lengths: [LineLength], side: Side?) {
  margin = if side is none { copy @indent } else { " ".repeat(@position) }
  for at, length in lengths {
    if at > 0 {
      @write("\n", 0)
      @write_spaces(margin)
    }

    if side == :right { @write_spaces(" ".repeat(6 - length)) }
    @write("x".repeat(length), length)
    if side == :left { @write_spaces(" ".repeat(6 - length)) }
  }
}

type Entries = List<Entry> where it.size <= 8

test "a value's later lines start at its column's edge, or else under its line's indent" (
  entries: Entries,
) {
  var source = "", row = json.object().put("true", true).put("false", false), typist = Typist {}
  for at, entry in entries + [:plain([1, 2])] {
    // A line with nothing but spaces and tags is left out, which the model of lines covers.
    if entry is :wording(:line_break | :page_break) {
      source.add(".")
      typist.write(".", 1)
    }

    (lengths, side): (Lengths, Side?) = match entry {
      :wording(wording) => {
        source.add(wording.source.replace("⏎", "\n"))
        typist.write(wording.prints, wording.width)
        continue
      }
      :plain(lines) => (lines, none)
      :column(edge, lines) => (lines, some(edge))
    }

    source.add(tagged(if side is some(edge) { "v{at} | {edge.name} 6" } else { "v{at}" }))
    row = row.put("v{at}", lengths.map(length => "x".repeat(length)).join("\n"))
    typist.write_value(lengths, side)
  }

  :ready(draft) = outcome_of(source, row.finish()) else panic("the row is flagged")
  expect draft.pages == layout.paginate(typist.text, PageSize {})
}
