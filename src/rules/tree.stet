// How a project's tree follows from its rows, in the terms that breakdown's claims use.
part of breakdown

// Each of the program's projects names it, and has the tree that its own rows describe.
spec fn Breakdown.describes(self, program: Program) -> Bool {
  every project in program.projects {
    @projects.get(project.code) is some(entry)
      and entry.program == program.name
      and entry.is_laid_out_in(project.elements)
  }
}

spec fn times_listed(programs: [Program], code: Str) -> Int {
  programs.sum(program => program.projects.count(project => project.code == code))
}

// Each package is in the tree exactly once, under its own parent and with its own records.
spec fn ProjectEntry.is_laid_out_in(self, roots: [Element]) -> Bool {
  (every root in roots { @describes(root) and @parent_of(root.code) is none })
    and every code: Text {
      times_in(work.leaves(roots), code) == if @has_package(code) { 1 } else { 0 }
    }
}

spec fn ProjectEntry.describes(self, element: Element) -> Bool {
  @entries.get(element.code) is some(entry)
    and entry.name == element.name
    and match element.content {
      :package(package) => entry.package == package
      :summary(children) => entry.package is none
        and every child in children { @describes(child) and @parent_of(child.code) == element.code }
    }
}

spec fn ProjectEntry.parent_of(self, code: Str) -> Text? { @entries.get(code)?.parent }

spec fn ProjectEntry.has_package(self, code: Str) -> Bool {
  @entries.get(code)?.package is not none
}

spec fn times_in(leaves: [work.Leaf], code: Str) -> Int { leaves.count(leaf => leaf.code == code) }

// No entry lists a child twice, or one that names another parent.
spec fn children_name_their_parents(entries: Map<Text, Entry>) -> Bool {
  every code: Text {
    if entries.get(code) is some(entry) {
      every j in 0..entry.children.size {
        entries.get(entry.children[j])?.parent == code
          and every i in 0..j { entry.children[i] != entry.children[j] }
      }
    }
  }
}

spec fn Breakdown.is_unlinked(self) -> Bool {
  every _, project in @projects { project.is_unlinked() }
}

spec fn ProjectEntry.is_unlinked(self) -> Bool {
  every _, entry in @entries { entry.children.is_empty() }
}

// The rest describe a walk from the top, which can't reach an entry twice since it has one parent.
spec fn ProjectEntry.has_parent_in(self, code: Str, reached: Set<Text>) -> Bool {
  if @parent_of(code) is some(parent) { reached.has(parent) } else { true }
}

spec fn ProjectEntry.is_top_down(self, reached: Set<Text>) -> Bool {
  every code: Text {
    if reached.has(code) { @has_parent_in(code, reached) }
  }
}

// What's new is `top`, and entries whose parents are new.
spec fn ProjectEntry.grew_from(self, top: Str, before: Set<Text>, after: Set<Text>) -> Bool {
  after.has(top) and every code: Text {
    if before.has(code) {
      after.has(code)
    } else if after.has(code) and code != top {
      not @has_parent_in(code, before)
    } else {
      true
    }
  }
}

spec fn ProjectEntry.lists_new_packages(
  self,
  leaves: [work.Leaf],
  before: Set<Text>,
  after: Set<Text>,
) -> Bool {
  every code: Text {
    times_in(leaves, code)
      == if @has_package(code) and after.has(code) and not before.has(code) { 1 } else { 0 }
  }
}
