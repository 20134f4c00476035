// What merging has to do, for the claims in merge.stet. None of this runs.
part of merge

// Whether the row has a value for every blank, condition and list that its letter reaches.
spec fn is_complete(section: Section, scope: Scope) -> Bool {
  decreases section_size(section)

  every node in section.nodes { node_is_complete(node, scope) }
}

spec fn node_is_complete(node: Node, scope: Scope) -> Bool {
  decreases node_size(node)

  match node {
    :wording(_) | :reference | :page_break | :fresh_line => true
    :blank(blank) => {
      _ = blanks.fill(scope, blank) catch _ { return false }
      true
    }
    :choice(choice) => {
      at = first_met(choice.arms, scope) catch _ { return false }
      if at >= choice.arms.size { return is_complete(choice.otherwise, scope) }
      is_complete(choice.arms[at].section, scope)
    }
    :repeat(repeat) => {
      items = scope.list(repeat.list) catch _ { return false }
      if items.values.is_empty() { return is_complete(repeat.if_empty, scope) }
      every at in 0..items.values.size {
        is_complete(repeat.body, scope.with_item(repeat.item, items.at(at)))
      }
    }
  }
}

// Whether the row's letter goes through `branch`, in this section or one inside it.
spec fn reaches(section: Section, scope: Scope, branch: BranchId) -> Bool {
  decreases section_size(section)

  section.branch == branch or any node in section.nodes { node_reaches(node, scope, branch) }
}

spec fn node_reaches(node: Node, scope: Scope, branch: BranchId) -> Bool {
  decreases node_size(node)

  match node {
    :wording(_) | :blank(_) | :reference | :page_break | :fresh_line => false
    :choice(choice) => {
      at = first_met(choice.arms, scope) catch _ { return false }
      if at >= choice.arms.size { return reaches(choice.otherwise, scope, branch) }
      reaches(choice.arms[at].section, scope, branch)
    }
    :repeat(repeat) => {
      items = scope.list(repeat.list) catch _ { return false }
      if items.values.is_empty() { return reaches(repeat.if_empty, scope, branch) }
      any at in 0..items.values.size {
        reaches(repeat.body, scope.with_item(repeat.item, items.at(at)), branch)
      }
    }
  }
}

// What part of a template gives for a row, when it follows a given line: its text before that's
// wrapped into pages, the problems with the values that it reaches, the work that counts toward
// `max_work`, and the line that it ends on.
spec data Merged { text: [u8] = [], flags: [Flag] = [], work: Int = 0, line: Line }

spec fn Merged.then(self, next: Merged) -> Merged {
  Merged {
    text: @text + next.text,
    flags: @flags + next.flags,
    work: @work + next.work,
    line: next.line,
  }
}

spec fn printing(text: Str, line: Line) -> Merged {
  Merged { text: text.bytes, work: text.size + 1, line: line.after(text) }
}

spec fn flagging(flags: [Flag], line: Line) -> Merged {
  Merged { flags, work: flags.sum(flag => flag.field.size + 1), line: Line { ..line, end: :clear } }
}

spec fn merged(section: Section, scope: Scope, line: Line) -> Merged {
  decreases (section_size(section), section.nodes.size + 1)
  claim result.work >= 0

  Merged { work: 1, line }.then(merged_from(section, 0, scope, line))
}

// The section's nodes, from the one at `at` on.
spec fn merged_from(section: Section, at: Int, scope: Scope, line: Line) -> Merged {
  decreases (section_size(section), max(section.nodes.size - max(at, 0), 0))
  claim result.work >= 0

  node = section.nodes.get(at) else return Merged { line }
  first = merged_node(node, scope, line)
  first.then(merged_from(section, at + 1, scope, first.line))
}

spec fn merged_node(node: Node, scope: Scope, line: Line) -> Merged {
  decreases (node_size(node), 0)
  claim result.work >= 0

  match node {
    :wording(text) => printing(text, line)
    :reference => printing(layout.reference_mark, line)
    :page_break => Merged { work: page_break_work, line }.then(printing(layout.page_break, line))
    :fresh_line => Merged { text: layout.fresh_line.bytes, line: Line {} }
    :blank(blank) => {
      value = blanks.fill(scope, blank) catch flag { return flagging([flag], line) }
      text = line.place(value) else return Merged { work: max_work + 1, line }
      crowding = flagging(columns.crowded(line.end, value.start), line)
      whole = crowding.then(printing(text, crowding.line))
      Merged { ..whole, line: Line { ..whole.line, end: value.end } }
    }
    :choice(choice) => {
      at = first_met(choice.arms, scope) catch flag { return flagging([flag], line) }
      section = if at < choice.arms.size { choice.arms[at].section } else { choice.otherwise }
      Merged { work: at, line }.then(merged(section, scope, line))
    }
    :repeat(repeat) => {
      items = scope.list(repeat.list) catch flag { return flagging([flag], line) }
      if items.values.is_empty() { return merged(repeat.if_empty, scope, line) }
      merged_items(repeat, items, 0, scope, line)
    }
  }
}

// The repeated section, once for each item from the one at `at` on.
spec fn merged_items(repeat: Repeat, items: Items, at: Int, scope: Scope, line: Line) -> Merged {
  decreases (section_size(repeat.body) + 1, max(items.values.size - max(at, 0), 0))
  claim result.work >= 0

  if not (0 <= at < items.values.size) { return Merged { line } }
  first = merged(repeat.body, scope.with_item(repeat.item, items.at(at)), line)
  first.then(merged_items(repeat, items, at + 1, scope, first.line))
}

spec fn Merger.has_room_for(self, part: Merged) -> Bool { @work + part.work <= max_work }

// Whether this merger will have the same once it has added `rest` as `before` would with `whole`.
spec fn Merger.has_left(self, rest: Merged, before: Merger, whole: Merged) -> Bool {
  @text.bytes + rest.text == before.text.bytes + whole.text
    and @work + rest.work == before.work + whole.work
    and rest.line == whole.line
    and every flag: Flag {
      (@flags.has(flag) or rest.flags.has(flag))
        == (before.flags.has(flag) or whole.flags.has(flag))
    }
}

spec fn Merger.has_merged(self, before: Merger, part: Merged) -> Bool {
  @work <= max_work and @has_left(Merged { line: @line }, before, part)
}

// A part that lacks a value leaves a flag. One that doesn't only flags values that run together.
spec fn Merger.has_flagged(self, before: Merger, is_whole: Bool) -> Bool {
  (if @flags.is_empty() { before.flags.is_empty() and is_whole })
    and if is_whole {
      every flag in @flags { before.flags.has(flag) or flag.problem == :too_wide }
    }
}

// Each step of a merge does that, and records just the branches that it reaches.
spec fn Merger.has_added_section(self, before: Merger, section: Section, scope: Scope) -> Bool {
  @has_flagged(before, is_complete(section, scope)) and every branch: BranchId {
    @branches.has(branch) == (before.branches.has(branch) or reaches(section, scope, branch))
  }
}

spec fn Merger.has_added(self, before: Merger, node: Node, scope: Scope) -> Bool {
  @has_flagged(before, node_is_complete(node, scope)) and every branch: BranchId {
    @branches.has(branch) == (before.branches.has(branch) or node_reaches(node, scope, branch))
  }
}

// These two show that the recursions above end.
spec fn section_size(section: Section) -> Int {
  claim result >= 1

  1 + section.nodes.sum(node => node_size(node))
}

spec fn node_size(node: Node) -> Int {
  claim result >= 1

  match node {
    :wording(_) | :blank(_) | :reference | :page_break | :fresh_line => 1
    :choice(choice) =>
      1 + choice.arms.sum(arm => section_size(arm.section)) + section_size(choice.otherwise)
    :repeat(repeat) => 1 + section_size(repeat.body) + section_size(repeat.if_empty)
  }
}
