// Parses a template into a tree, and numbers its branches.
import json { Json }
import ./layout
import ./tag { Blank, Condition, FieldPath, Tag }

// A branch's position in `Template.branches`.
pub type BranchId = Size

// One wording that a letter may use: the fixed text, an arm of an #if, or an #each with or without
// items. An else counts even if it isn't written, since a letter that lacks a clause can read
// wrongly too.
pub data Branch is Json { line: Int, label: Text }

pub data Section { branch: BranchId, nodes: List<Node> }
pub data Arm { condition: Condition, section: Section }
pub data Choice { arms: List<Arm>, otherwise: Section }
pub data Repeat { list: FieldPath, item: Text, body: Section, if_empty: Section }

pub type Node =
  | wording(Text)
  | blank(Blank)
  | reference
  | page_break
  | fresh_line  // What follows starts a line, unless it's at the start of one already.
  | choice(Choice)
  | repeat(Repeat)

pub data Template { body: Section, branches: List<Branch> }

pub data SyntaxError { line: Int, reason: Text }

pub fn parse(source: Str) -> Template {
  // The sections are numbered 0, 1, 2 and so on, as they're written, and `branches` has just those.
  claim if succeeds {
    branch_ids(result.body) == range_list(0, result.branches.size)
  }

  // Two wordings that shared a number would need only one proof between them.
  claim if succeeds {
    every later, id in branch_ids(result.body) {
      every earlier in 0..later { branch_ids(result.body)[earlier] != id }
    }
  }

  var parser = Parser { tokens: tokenize(source) }
  body = parser.section(Branch { line: 1, label: "fixed text" }, depth: 0)
  if parser.next_tag() is some(stray) { fail stray.unexpected() }

  Template { body, branches: take parser.branches }
}

// The numbers of a section and of every section inside it, in the order that they're written.
spec fn branch_ids(section: Section) -> [Int] {
  [Int(section.branch)] + section.nodes.flat_map(node => node_branch_ids(node))
}

spec fn node_branch_ids(node: Node) -> [Int] {
  match node {
    :wording(_) | :blank(_) | :reference | :page_break | :fresh_line => []
    :choice(choice) =>
      choice.arms.flat_map(arm => branch_ids(arm.section)) + branch_ids(choice.otherwise)
    :repeat(repeat) => branch_ids(repeat.body) + branch_ids(repeat.if_empty)
  }
}

// ## Tokens

data WrittenTag { tag: Tag, text: Text, line: Int }
type Token = wording(Text) | tag(WrittenTag) | fresh_line

fn WrittenTag.unexpected(self) -> SyntaxError {
  SyntaxError { line: @line, reason: "{@text} doesn't belong here" }
}

fn tokenize(source: Str) -> List<Token> {
  var tokens = List<Token>()
  for index, line in source.trim_prefix("\u{feff}").lines() {
    in_line = tokenize_line(line, index + 1)

    // A line with nothing to print, such as an #if by itself, leaves no blank line behind.
    if not line.is_blank() and in_line.all(token => token.prints_nothing()) {
      for token in in_line {
        if token is :tag(_) { tokens.push(token) }

        // The line break before this tag is in a section that a letter may leave out.
        if token.ends_section() { tokens.push(:fresh_line) }
      }
    } else {
      tokens.append(in_line)
      tokens.push(:wording("\n"))
    }
  }

  tokens
}

fn Token.prints_nothing(self) -> Bool {
  match self {
    :wording(text) => text.is_blank()
    :tag(written) => written.tag is not (:blank(_) | :reference)
    :fresh_line => true
  }
}

fn tokenize_line(text: Str, line: Int) -> List<Token> {
  if not layout.is_printable(text) {
    fail SyntaxError { line, reason: "there's a tab or another character that can't be printed" }
  }

  var tokens = List<Token>(), rest = text
  loop {
    (wording, opened) = rest.cut_text(`{{`)

    // Otherwise a mistyped blank would be printed as it is.
    if wording.contains(`}}`) { fail SyntaxError { line, reason: `}} has no {{ before it` } }
    if not wording.is_empty() { tokens.push(:wording(wording)) }

    (inside, closed) = (opened else return tokens).cut_text(`}}`)
    rest = closed else fail SyntaxError { line, reason: `{{ isn't closed on its line` }
    parsed = tag.parse(inside) catch bad { fail SyntaxError { line, reason: bad.reason } }
    tokens.push(:tag(WrittenTag { tag: parsed, text: inside.trim(), line }))
  }
}

// ## Sections

const max_nesting = 32

type Parser { tokens: List<Token>, at: Size = 0, branches: List<Branch> = [] }

// Whether `ids` are just the numbers that have been given out since `before`, in order.
spec fn Parser.has_given(self, before: Parser, ids: [Int]) -> Bool {
  before.branches.size <= @branches.size and ids == range_list(before.branches.size, @branches.size)
}

// Reads up to the tag that ends the section, and leaves that for the caller.
fn Parser.section(edit self, take branch: Branch, depth: Int) -> Section {
  claim if succeeds { @has_given(old self, branch_ids(result)) }

  if depth > max_nesting {
    fail SyntaxError { line: branch.line, reason: "sections nest at most {max_nesting} deep" }
  }

  var section = Section { branch: @branches.size, nodes: [] }
  @branches.push(branch)
  while @tokens.get(@at) is some(token) and not token.ends_section() {
    section.nodes.push(@node(depth))
  }

  section
}

fn Token.ends_section(self) -> Bool {
  self is :tag(written) and written.tag is (:else_if(_) | :otherwise | :end_if | :end_each)
}

// allow(may-not-terminate): each node uses up a token, and `section` stops at `max_nesting`.
fn Parser.node(edit self, depth: Int) -> Node {
  claim if succeeds { @has_given(old self, node_branch_ids(result)) }

  token = @tokens[@at]
  @at += 1
  match token {
    :wording(text) => :wording(text)
    :fresh_line => :fresh_line
    :tag(written) => match written.tag {
      :blank(blank) => :blank(blank)
      :reference => :reference
      :page_break => :page_break
      :begin_if(condition) => :choice(@choice(written, condition, depth + 1))
      :begin_each(list, item) => {
        body = @section(written.branch(), depth + 1)
        :repeat(Repeat { list, item, body, if_empty: @last_section(written, :end_each, depth + 1) })
      }
      :else_if(_) | :otherwise | :end_if | :end_each => panic("a section stops at these")
    }
  }
}

fn WrittenTag.branch(self) -> Branch { Branch { line: @line, label: @text } }

fn Parser.choice(edit self, opening: WrittenTag, first: Condition, depth: Int) -> Choice {
  claim if succeeds { @has_given(old self, node_branch_ids(:choice(result))) }

  var arms: List<Arm> = [Arm { condition: first, section: @section(opening.branch(), depth) }]
  while @next_tag() is some(written) and written.tag is :else_if(condition) {
    invariant @has_given(old self, arms.flat_map(arm => branch_ids(arm.section)))

    @at += 1
    arms.push(Arm { condition, section: @section(written.branch(), depth) })
  }

  Choice { arms, otherwise: @last_section(opening, :end_if, depth) }
}

// Reads the else and the closing tag. With no else, the section is an empty one.
fn Parser.last_section(edit self, opening: WrittenTag, closing: Tag, depth: Int) -> Section {
  claim if succeeds { @has_given(old self, branch_ids(result)) }

  unclosed = SyntaxError { line: opening.line, reason: "{opening.text} isn't closed" }
  next = @next_tag() else fail unclosed
  if next.tag is :otherwise { @at += 1 }
  section = @section(Branch { line: next.line, label: "else of {opening.text}" }, depth)

  end = @next_tag() else fail unclosed
  if end.tag != closing { fail end.unexpected() }
  @at += 1
  section
}

fn Parser.next_tag(self) -> WrittenTag? {
  if @tokens.get(@at) is some(:tag(written)) { written } else { none }
}
