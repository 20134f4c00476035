// Merges a template with one recipient's row. merge_spec.stet defines what its claims mean.
part merge_spec

import json { Tree }
import server/store
import ./blanks
import ./columns
import ./conditions
import ./flag { Flag }
import ./layout { Pages, PageSize }
import ./line { Line }
import ./tag { Blank }
import ./template { Arm, BranchId, Choice, Node, Repeat, Section, Template }
import ./values { Items, Scope }

// A finished letter that has no number yet, and the branches that it uses. Only `merge` can make
// one, and nothing else can be issued.
pub type Draft { pub readonly pages: Pages, pub readonly branches: Set<BranchId> }
pub Draft is store.Row, Equal

pub type Outcome = ready(Draft) | flagged(List<Flag>)

// Stands in for the reference, in a letter that hasn't been issued.
const no_reference = "UNISSUED"

pub fn Draft.proof_text(self) -> Text { @pages.with_reference(no_reference) }

pub fn merge(template: Template, size: PageSize, row: Tree) -> Outcome {
  // Only an object makes a letter, and any other row gets just one flag.
  claim if row is not :object(_) {
    result is :flagged(flags) and flags == [Flag { field: "", problem: :not_an_object }]
  }

  // A row that lacks a value makes no draft, and a draft names just the branches that it went
  // through.
  claim if result is :ready(draft) {
    is_complete(template.body, Scope.new(row)) and every branch: BranchId {
      draft.branches.has(branch) == reaches(template.body, Scope.new(row), branch)
    }
  }

  // A draft is the template's wording, with each value in its blank's place, laid out in pages.
  spec letter = merged(template.body, Scope.new(row), Line {})
  claim if result is :ready(draft) {
    letter.flags.is_empty() and any text: Text {
      text.bytes == letter.text and draft.pages == layout.paginate(layout.break_lines(text), size)
    }
  }

  // A row with all of its values makes a letter, unless two of them would run together, or it would
  // be too long or have no pages.
  claim if row is :object(_)
      and is_complete(template.body, Scope.new(row))
      and letter.work <= 1_000_000 {
    every flag in letter.flags { flag.problem == :too_wide }
  }

  claim if row is :object(_) and letter.flags.is_empty() and letter.work <= 1_000_000 {
    result is :ready(_) or any text: Text {
      text.bytes == letter.text and layout.paginate(layout.break_lines(text), size).count == 0
    }
  }

  // A flagged row is told of each of its own problems, and of no others.
  claim if row is :object(_) and result is :flagged(flags) {
    if letter.work > 1_000_000 {
      flags == [Flag { field: "", problem: :letter_too_long }]
    } else if letter.flags.is_empty() {
      flags == [Flag { field: "", problem: :letter_empty }]
    } else {
      not flags.is_empty() and every flag: Flag { flags.has(flag) == letter.flags.has(flag) }
    }
  }

  if row is not :object(_) {
    return :flagged([Flag { field: "", problem: :not_an_object }])
  }

  var merger = Merger {}
  merger.add_section(template.body, Scope.new(row)) catch _ {
    return :flagged([Flag { field: "", problem: :letter_too_long }])
  }

  if not merger.flags.is_empty() { return :flagged(merger.flags.keys()) }

  pages = layout.paginate(layout.break_lines(merger.text), size)
  if pages.count == 0 {
    return :flagged([Flag { field: "", problem: :letter_empty }])
  }

  :ready(Draft { pages, branches: take merger.branches })
}

// Nested sections multiply, so a small template and row can ask for any amount of work. It's
// counted in bytes of text, and each step counts as one more.
const max_work = layout.max_text_bytes
const page_break_work = 500  // for the padding and the footer

type TooLong {}

// A flag doesn't stop the merge, so that the clerk hears of all of a row's problems at once.
type Merger {
  text: Text = "",
  line: Line = Line {},
  branches: Set<BranchId> = Set(),
  flags: Set<Flag> = Set(),
  work: Size = 0,
}

// This is the only way to a section's text, so none is used without its branch being recorded.
fn Merger.add_section(edit self, section: Section, scope: Scope) {
  claim if succeeds { @has_added_section(old self, section, scope) }
  spec whole = merged(section, scope, old @line)
  claim if (old self).has_room_for(whole) {
    succeeds and @has_merged(old self, whole)
  } else {
    fails
  }

  @spend(1)
  @branches.add(section.branch)
  for at, node in section.nodes {
    invariant @has_left(merged_from(section, at, scope, @line), old self, whole)

    @add_node(node, scope)
  }
}

fn Merger.add_node(edit self, node: Node, scope: Scope) {
  proved require @work <= max_work
  claim if succeeds { @has_added(old self, node, scope) }
  spec whole = merged_node(node, scope, old @line)
  claim if (old self).has_room_for(whole) {
    succeeds and @has_merged(old self, whole)
  } else {
    fails
  }

  match node {
    :wording(text) => @add_text(text)
    :blank(blank) => @add_blank(blank, scope)
    :reference => @add_text(layout.reference_mark)
    :page_break => {
      @spend(page_break_work)
      @add_text(layout.page_break)
    }
    // This costs no work, since there's at most one at each end of a section, which has paid.
    :fresh_line => {
      @text.add(layout.fresh_line)
      @line = Line {}
    }
    :choice(choice) => @add_choice(choice, scope)
    :repeat(repeat) => @add_repeat(repeat, scope)
  }
}

fn Merger.add_blank(edit self, blank: Blank, scope: Scope) {
  claim if succeeds { @has_added(old self, :blank(blank), scope) }
  spec whole = merged_node(:blank(blank), scope, old @line)
  claim if (old self).has_room_for(whole) {
    succeeds and @has_merged(old self, whole)
  } else {
    fails
  }

  value = blanks.fill(scope, blank) catch flag { return @leave_out(flag) }
  text = @line.place(value) else fail TooLong {}
  @add_flags(columns.crowded(@line.end, value.start))
  @add_text(text)
  @line.end = value.end
}

fn Merger.add_choice(edit self, choice: Choice, scope: Scope) {
  claim if succeeds { @has_added(old self, :choice(choice), scope) }
  spec whole = merged_node(:choice(choice), scope, old @line)
  claim if (old self).has_room_for(whole) {
    succeeds and @has_merged(old self, whole)
  } else {
    fails
  }

  at = first_met(choice.arms, scope) catch flag { return @leave_out(flag) }
  @spend(at)
  @add_section(
    if at < choice.arms.size { choice.arms[at].section } else { choice.otherwise },
    scope,
  )
}

// Returns `arms.size` if no arm's condition is met.
fn first_met(arms: [Arm], scope: Scope) -> Size {
  claim if succeeds {
    result <= arms.size
      and every at in 0..result { not conditions.is_met(scope, arms[at].condition) }
      and (result == arms.size or conditions.is_met(scope, arms[result].condition))
  }

  // The other claims call this too, so only this one says that an arm which isn't reached needs no
  // value.
  claim if fails {
    any at, arm in arms {
      not (conditions.is_met(scope, arm.condition) returns _) and every earlier in 0..at {
        conditions.is_met(scope, arms[earlier].condition) returns false
      }
    }
  }

  for at, arm in arms {
    if conditions.is_met(scope, arm.condition) { return at }
  }

  arms.size
}

fn Merger.add_repeat(edit self, repeat: Repeat, scope: Scope) {
  claim if succeeds { @has_added(old self, :repeat(repeat), scope) }
  spec whole = merged_node(:repeat(repeat), scope, old @line)
  claim if (old self).has_room_for(whole) {
    succeeds and @has_merged(old self, whole)
  } else {
    fails
  }

  items = scope.list(repeat.list) catch flag { return @leave_out(flag) }
  if items.values.is_empty() { return @add_section(repeat.if_empty, scope) }

  for at in 0..items.values.size {
    invariant at == 0 or @work <= max_work
    invariant @has_flagged(old self, every done in 0..at {
      is_complete(repeat.body, scope.with_item(repeat.item, items.at(done)))
    })

    invariant @has_left(merged_items(repeat, items, at, scope, @line), old self, whole)

    @add_section(repeat.body, scope.with_item(repeat.item, items.at(at)))
  }
}

fn Merger.add_text(edit self, text: Str) {
  @spend(text.size + 1)
  @text.add(text)
  @line = @line.after(text)
}

fn Merger.add_flags(edit self, flags: [Flag]) {
  @spend(flags.sum(flag => flag.field.size + 1))
  @flags.extend(flags)
}

// Flags a blank or a section in place of printing it.
fn Merger.leave_out(edit self, flag: Flag) {
  @add_flags([flag])

  // What it would have printed might have kept its neighbors apart.
  @line.end = :clear
}

fn Merger.spend(edit self, work: Size) {
  if work > max_work - @work { fail TooLong {} }
  @work += work
}
