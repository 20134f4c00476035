// What merging has to do, for the claims in merge.stet. None of this runs.
part of merge

// Whether the row has a value for every blank, condition and list that its letter reaches.
spec fn is_complete(section: Section, scope: Scope) -> Bool {
  decreases section_size(section)

  every node in section.nodes { node_is_complete(node, scope) }
}

spec fn node_is_complete(node: Node, scope: Scope) -> Bool {
  decreases node_size(node)

  match node {
    :wording(_) | :reference | :page_break => true
    :blank(blank) => {
      _ = scope.fill(blank) catch _ { return false }
      true
    }
    :choice(choice) => {
      at = first_met(choice.arms, scope) catch _ { return false }
      if at >= choice.arms.size { return is_complete(choice.otherwise, scope) }
      is_complete(choice.arms[at].section, scope)
    }
    :repeat(repeat) => {
      items = scope.list(repeat.list) catch _ { return false }
      if items.is_empty() { return is_complete(repeat.if_empty, scope) }
      every item in items { is_complete(repeat.body, scope.with_item(repeat.item, item)) }
    }
  }
}

// Whether the row's letter goes through `branch`, in this section or one inside it.
spec fn reaches(section: Section, scope: Scope, branch: BranchId) -> Bool {
  decreases section_size(section)

  section.branch == branch or any node in section.nodes { node_reaches(node, scope, branch) }
}

spec fn node_reaches(node: Node, scope: Scope, branch: BranchId) -> Bool {
  decreases node_size(node)

  match node {
    :wording(_) | :blank(_) | :reference | :page_break => false
    :choice(choice) => {
      at = first_met(choice.arms, scope) catch _ { return false }
      if at >= choice.arms.size { return reaches(choice.otherwise, scope, branch) }
      reaches(choice.arms[at].section, scope, branch)
    }
    :repeat(repeat) => {
      items = scope.list(repeat.list) catch _ { return false }
      if items.is_empty() { return reaches(repeat.if_empty, scope, branch) }
      any item in items {
        reaches(repeat.body, scope.with_item(repeat.item, item), branch)
      }
    }
  }
}

// What each step of a merge does. It leaves no flags only if there were none and nothing is
// missing, and it records just the branches that it reaches.
spec fn Merger.has_added_section(self, before: Merger, section: Section, scope: Scope) -> Bool {
  (not @flags.is_empty() or (before.flags.is_empty() and is_complete(section, scope)))
    and every branch: BranchId {
      @branches.has(branch) == (before.branches.has(branch) or reaches(section, scope, branch))
    }
}

spec fn Merger.has_added(self, before: Merger, node: Node, scope: Scope) -> Bool {
  (not @flags.is_empty() or (before.flags.is_empty() and node_is_complete(node, scope)))
    and every branch: BranchId {
      @branches.has(branch) == (before.branches.has(branch) or node_reaches(node, scope, branch))
    }
}

// These two show that the recursions above end.
spec fn section_size(section: Section) -> Int {
  claim result >= 1

  1 + section.nodes.sum(node => node_size(node))
}

spec fn node_size(node: Node) -> Int {
  claim result >= 1

  match node {
    :wording(_) | :blank(_) | :reference | :page_break => 1
    :choice(choice) =>
      1 + choice.arms.sum(arm => section_size(arm.section)) + section_size(choice.otherwise)
    :repeat(repeat) => 1 + section_size(repeat.body) + section_size(repeat.if_empty)
  }
}
