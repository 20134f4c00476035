// What merging has to do, for the claims in merge.stet. None of this runs.
part of merge

// Whether the row has a value for every blank, condition and list that its letter reaches.
spec fn is_complete(section: Section, scope: Scope) -> Bool {
  decreases section_size(section)

  every node in section.nodes { node_is_complete(node, scope) }
}

spec fn node_is_complete(node: Node, scope: Scope) -> Bool {
  decreases node_size(node)

  match node {
    :wording(_) | :reference | :page_break | :fresh_line => true
    :blank(blank) => {
      _ = scope.fill(blank) catch _ { return false }
      true
    }
    :choice(choice) => {
      at = first_met(choice.arms, scope) catch _ { return false }
      if at >= choice.arms.size { return is_complete(choice.otherwise, scope) }
      is_complete(choice.arms[at].section, scope)
    }
    :repeat(repeat) => {
      items = scope.list(repeat.list) catch _ { return false }
      if items.values.is_empty() { return is_complete(repeat.if_empty, scope) }
      every at in 0..items.values.size {
        is_complete(repeat.body, scope.with_item(repeat.item, items.at(at)))
      }
    }
  }
}

// Whether the row's letter goes through `branch`, in this section or one inside it.
spec fn reaches(section: Section, scope: Scope, branch: BranchId) -> Bool {
  decreases section_size(section)

  section.branch == branch or any node in section.nodes { node_reaches(node, scope, branch) }
}

spec fn node_reaches(node: Node, scope: Scope, branch: BranchId) -> Bool {
  decreases node_size(node)

  match node {
    :wording(_) | :blank(_) | :reference | :page_break | :fresh_line => false
    :choice(choice) => {
      at = first_met(choice.arms, scope) catch _ { return false }
      if at >= choice.arms.size { return reaches(choice.otherwise, scope, branch) }
      reaches(choice.arms[at].section, scope, branch)
    }
    :repeat(repeat) => {
      items = scope.list(repeat.list) catch _ { return false }
      if items.values.is_empty() { return reaches(repeat.if_empty, scope, branch) }
      any at in 0..items.values.size {
        reaches(repeat.body, scope.with_item(repeat.item, items.at(at)), branch)
      }
    }
  }
}

// What part of a template gives for a row: its text before that's wrapped into pages, the problems
// with the values that it reaches, and the work that counts toward `max_work`.
spec data Merged { text: [u8] = [], flags: [Flag] = [], work: Int = 0 }

spec fn Merged.then(self, next: Merged) -> Merged {
  Merged { text: @text + next.text, flags: @flags + next.flags, work: @work + next.work }
}

spec fn printing(text: Str) -> Merged { Merged { text: text.bytes, work: text.size + 1 } }
spec fn flagging(flag: Flag) -> Merged { Merged { flags: [flag], work: flag.field.size + 1 } }

spec fn merged(section: Section, scope: Scope) -> Merged {
  decreases (section_size(section), section.nodes.size + 1)
  claim result.work >= 0

  Merged { work: 1 }.then(merged_from(section, 0, scope))
}

// The section's nodes, from the one at `at` on.
spec fn merged_from(section: Section, at: Int, scope: Scope) -> Merged {
  decreases (section_size(section), max(section.nodes.size - max(at, 0), 0))
  claim result.work >= 0

  node = section.nodes.get(at) else return Merged {}
  merged_node(node, scope).then(merged_from(section, at + 1, scope))
}

spec fn merged_node(node: Node, scope: Scope) -> Merged {
  decreases (node_size(node), 0)
  claim result.work >= 0

  match node {
    :wording(text) => printing(text)
    :reference => printing(layout.reference_mark)
    :page_break => Merged { work: page_break_work }.then(printing(layout.page_break))
    :fresh_line => Merged { text: layout.fresh_line.bytes }
    :blank(blank) => {
      value = scope.fill(blank) catch flag { return flagging(flag) }
      printing(value)
    }
    :choice(choice) => {
      at = first_met(choice.arms, scope) catch flag { return flagging(flag) }
      section = if at < choice.arms.size { choice.arms[at].section } else { choice.otherwise }
      Merged { work: at }.then(merged(section, scope))
    }
    :repeat(repeat) => {
      items = scope.list(repeat.list) catch flag { return flagging(flag) }
      if items.values.is_empty() { return merged(repeat.if_empty, scope) }
      merged_items(repeat, items, 0, scope)
    }
  }
}

// The repeated section, once for each item from the one at `at` on.
spec fn merged_items(repeat: Repeat, items: Items, at: Int, scope: Scope) -> Merged {
  decreases (section_size(repeat.body) + 1, max(items.values.size - max(at, 0), 0))
  claim result.work >= 0

  if not (0 <= at < items.values.size) { return Merged {} }
  merged(repeat.body, scope.with_item(repeat.item, items.at(at)))
    .then(merged_items(repeat, items, at + 1, scope))
}

spec fn Merger.has_room_for(self, part: Merged) -> Bool { @work + part.work <= max_work }

// Whether this merger will have the same once it has added `rest` as `before` would with `whole`.
spec fn Merger.has_left(self, rest: Merged, before: Merger, whole: Merged) -> Bool {
  @text.bytes + rest.text == before.text.bytes + whole.text
    and @work + rest.work == before.work + whole.work
    and every flag: Flag {
      (@flags.has(flag) or rest.flags.has(flag))
        == (before.flags.has(flag) or whole.flags.has(flag))
    }
}

spec fn Merger.has_merged(self, before: Merger, part: Merged) -> Bool {
  @work <= max_work and @has_left(Merged {}, before, part)
}

// What each step of a merge does. It leaves no flags just if there were none and nothing is
// missing, and it records just the branches that it reaches.
spec fn Merger.has_added_section(self, before: Merger, section: Section, scope: Scope) -> Bool {
  (@flags.is_empty() == (before.flags.is_empty() and is_complete(section, scope)))
    and every branch: BranchId {
      @branches.has(branch) == (before.branches.has(branch) or reaches(section, scope, branch))
    }
}

spec fn Merger.has_added(self, before: Merger, node: Node, scope: Scope) -> Bool {
  (@flags.is_empty() == (before.flags.is_empty() and node_is_complete(node, scope)))
    and every branch: BranchId {
      @branches.has(branch) == (before.branches.has(branch) or node_reaches(node, scope, branch))
    }
}

// These two show that the recursions above end.
spec fn section_size(section: Section) -> Int {
  claim result >= 1

  1 + section.nodes.sum(node => node_size(node))
}

spec fn node_size(node: Node) -> Int {
  claim result >= 1

  match node {
    :wording(_) | :blank(_) | :reference | :page_break | :fresh_line => 1
    :choice(choice) =>
      1 + choice.arms.sum(arm => section_size(arm.section)) + section_size(choice.otherwise)
    :repeat(repeat) => 1 + section_size(repeat.body) + section_size(repeat.if_empty)
  }
}
