// Reads the list of projects and their work breakdowns, whose rows may come in any order.
part rules/tree

import csv { Csv }
import ./earning { Method, PositiveQuantity }
import ./program_names { ProgramNames }
import ./sheet { Mistake, Refusal }
import ./work { Element, Package, Program, Project }

pub const projects_file = "projects.csv"
pub const elements_file = "breakdown.csv"

pub type Code = Text where not it.is_empty(), "can't be blank"

data ProjectRow { program: Code, project: Code, name: Text }
ProjectRow is Csv

data ElementRow {
  project: Code,
  code: Code,
  parent: Code?,
  name: Text,
  method: Text?,
  quantity: PositiveQuantity?,
}

ElementRow is Csv

pub type Breakdown { projects: Map<Text, ProjectEntry> = Map() }

type ProjectEntry { program: Text, name: Text, entries: Map<Text, Entry> = Map() }
  claim children_name_their_parents(@entries)

// A summary has no package.
data Entry { line: Int, name: Text, parent: Text?, package: Package?, children: List<Text> = [] }

pub fn read(projects_text: Str, elements_text: Str) -> Breakdown {
  var breakdown = Breakdown {}, names = ProgramNames()
  sheet.each_row<ProjectRow>(projects_file, projects_text, (row, line) => {
    invariant breakdown.is_unlinked()

    breakdown.add_project(row)
    names.add(row.program, line)
  })

  sheet.each_row<ElementRow>(elements_file, elements_text, (row, line) => {
    invariant breakdown.is_unlinked()

    breakdown.add_element(row, line)
  })

  for _, edit project in breakdown.projects { project.link_children() }
  breakdown
}

fn Breakdown.add_project(edit self, row: ProjectRow) {
  claim if (old self).is_unlinked() { @is_unlinked() }

  if @projects.has(row.project) {
    fail Refusal { reason: "project {row.project} is listed twice" }
  }

  @projects[row.project] = ProjectEntry { program: row.program, name: row.name }
}

fn Breakdown.add_element(edit self, row: ElementRow, line: Int) {
  claim if (old self).is_unlinked() { @is_unlinked() }

  edit project = @project(row.project)
  if project.entries.has(row.code) {
    fail Refusal { reason: "{row.code} is listed twice in {row.project}" }
  }

  if row.quantity is not none and row.method != "units" {
    fail Refusal { reason: "only the method units takes a quantity" }
  }

  package = if row.method is some(name) {
    Package { method: method_named(name, row.quantity) }
  } else {
    none
  }

  project.entries[row.code] = Entry { line, name: row.name, parent: row.parent, package }
}

fn method_named(name: Str, quantity: PositiveQuantity?) -> Method {
  match name {
    "0/100" => :reported(:zero_hundred)
    "50/50" => :reported(:fifty_fifty)
    "percent" => :reported(:percent)
    "units" =>
      :reported(:units(quantity else fail Refusal { reason: "the method units needs a quantity" }))
    "milestones" => :milestones([])
    "effort" => :level_of_effort
    else => fail Refusal {
      reason: "method: must be 0/100, 50/50, percent, units, milestones or effort",
    }
  }
}

fn ProjectEntry.link_children(edit self) {
  proved require @is_unlinked()

  codes = @entries.keys()
  for at, code in codes {
    invariant children_name_their_parents(@entries)
    invariant every other: Text {
      if @entries.get(other) is some(entry) {
        every child in entry.children { codes[..at].has(child) }
      }
    }

    line = @entries[code].line
    parent_code = @entries[code].parent else continue
    edit parent =
      @entries.get(parent_code) else fail mistake(line, "there's no parent {parent_code}")
    if parent.package is not none {
      fail mistake(line, "the parent {parent_code} has a method, so it can't have children")
    }

    parent.children.push(code)
  }
}

fn mistake(line: Int, reason: Str) -> Mistake { Mistake { file: elements_file, line, reason } }

fn Breakdown.project(self, code: Str) -> edit ProjectEntry fails Refusal {
  @projects.get(code) else fail Refusal { reason: "project {code} isn't in {projects_file}" }
}

pub fn Breakdown.package(self, project: Str, code: Str) -> edit Package fails Refusal {
  (@project(project).entries.get(code)
      else fail Refusal { reason: "{project} has no package {code}" }).package
    else fail Refusal { reason: "{code} is a summary, and only a package has records" }
}

// Builds the trees, once every package has been given its records.
pub fn Breakdown.programs(self) -> List<Program> {
  claim if succeeds {
    every program in result { @describes(program) }
  }

  claim if succeeds {
    every code: Text {
      times_listed(result, code) == if @projects.has(code) { 1 } else { 0 }
    }
  }

  var programs = Map<Text, Program>()
  for code, entry in @projects {
    invariant every name, listed in programs { listed.name == name and @describes(listed) }
    invariant every other: Text {
      times_listed(programs.values(), other)
        == if @projects.has(other) and not _rest.has(other) { 1 } else { 0 }
    }

    edit program =
      programs.get_or_insert(entry.program, Program { name: entry.program, projects: [] })
    program.projects.push(Project { code, name: entry.name, elements: entry.elements() })
  }

  programs.values()
}

fn ProjectEntry.elements(self) -> List<Element> {
  claim if succeeds { @is_laid_out_in(result) }

  var roots = List<Element>(), reached = Set<Text>()
  for code, entry in @entries {
    invariant every other: Text {
      if _rest.has(other) and @parent_of(other) is none { not reached.has(other) }
    }

    invariant every root in roots { @describes(root) and @parent_of(root.code) is none }
    invariant @lists_new_packages(work.leaves(roots), Set(), reached)

    if entry.parent is not none { continue }
    roots.push(@element(code, edit reached) catch TooDeep(_) {
      fail mistake(entry.line, "{code} has too many levels below it")
    })
  }

  // Leaving such an element out would leave its money out of every total.
  for code, entry in @entries {
    if not reached.has(code) {
      fail mistake(entry.line, "the parents of {code} go round in a circle")
    }
  }

  roots
}

fn ProjectEntry.element(self, code: Str, edit reached: Set<Text>) -> Element {
  max_depth 1000  // This keeps every later walk of the tree within the stack.
  proved require @is_top_down(reached) and not reached.has(code) and @has_parent_in(code, reached)
  claim if succeeds { result.code == code and @describes(result) }
  claim if succeeds {
    @is_top_down(reached) and @grew_from(code, old reached, reached)
  }

  claim if succeeds { @lists_new_packages(result.leaves(), old reached, reached) }

  reached.add(code)
  entry = @entries[code]
  if entry.package is some(package) {
    if package.method is :milestones([]) {
      fail mistake(entry.line, "{code} is measured by milestones, but has none")
    }

    return Element { code, name: entry.name, content: :package(package) }
  }

  if entry.children.is_empty() {
    fail mistake(entry.line, "{code} needs a method or children")
  }

  var children = List<Element>()
  for at, child in entry.children {
    invariant @is_top_down(reached) and @grew_from(code, old reached, reached)
    invariant every i in at..entry.children.size { not reached.has(entry.children[i]) }
    invariant every built in children { @describes(built) and @parent_of(built.code) == code }
    invariant @lists_new_packages(work.leaves(children), old reached, reached)

    children.push(@element(child, edit reached))
  }

  Element { code, name: entry.name, content: :summary(children) }
}
