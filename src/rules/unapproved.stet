// Rule 3, for a whole portfolio: unapproved changes alter no figure but Unapproved.
part of rollup

// However two portfolios' unapproved changes differ, each row has the same amounts apart from
// Unapproved, and the same indexes, dates, staleness and health.
pub proof fn unapproved_changes_alter_nothing_else(
  a: [work.Program],
  b: [work.Program],
  as_of: Date,
  policy: Policy,
) {
  require a.size == b.size and every i in 0..a.size { programs_agree(a[i], b[i], as_of) }
  claim if assess(a, as_of, policy) returns first and assess(b, as_of, policy) returns second {
    first.standing.matches(second.standing)
      and first.programs.size == second.programs.size
      and every i in 0..first.programs.size { first.programs[i].matches(second.programs[i]) }
  }

  if assess(a, as_of, policy) returns first and assess(b, as_of, policy) returns second {
    prove every i in 0..a.size { first.programs[i].matches(second.programs[i]) } by {
      programs_match(first.programs[i], second.programs[i], a[i], b[i], as_of, policy)
    }

    totals_match(
      first.standing,
      second.standing,
      first.programs.map(program => program.standing),
      second.programs.map(program => program.standing),
      as_of,
      policy,
    )
  }
}

// Records agree if they differ only in changes that weren't approved by `as_of`.
spec fn programs_agree(a: work.Program, b: work.Program, as_of: Date) -> Bool {
  a.name == b.name
    and a.projects.size == b.projects.size
    and every i in 0..a.projects.size { projects_agree(a.projects[i], b.projects[i], as_of) }
}

spec fn projects_agree(a: work.Project, b: work.Project, as_of: Date) -> Bool {
  a.code == b.code
    and a.elements.size == b.elements.size
    and every i in 0..a.elements.size { elements_agree(a.elements[i], b.elements[i], as_of) }
}

spec fn elements_agree(a: work.Element, b: work.Element, as_of: Date) -> Bool {
  a.code == b.code and match a.content {
    :package(first) => b.content is :package(second) and packages_agree(first, second, as_of)
    :summary(first) => b.content is :summary(second)
      and first.size == second.size
      and every i in 0..first.size { elements_agree(first[i], second[i], as_of) }
  }
}

spec fn packages_agree(a: work.Package, b: work.Package, as_of: Date) -> Bool {
  a.method == b.method
    and a.budget == b.budget
    and a.updates == b.updates
    and a.costs == b.costs
    and a.statements == b.statements
    and in_force(a, as_of) == in_force(b, as_of)
}

spec fn in_force(package: work.Package, as_of: Date) -> [baseline.Change] {
  package.changes.filter(change => change.decision is :approved(date) and date <= as_of)
}

// Results match if they differ only in their unapproved amounts.
spec fn Program.matches(self, other: Program) -> Bool {
  @name == other.name
    and @standing.matches(other.standing)
    and @projects.size == other.projects.size
    and every i in 0..@projects.size { @projects[i].matches(other.projects[i]) }
}

spec fn Project.matches(self, other: Project) -> Bool {
  @code == other.code
    and @standing.matches(other.standing)
    and @parts.size == other.parts.size
    and every i in 0..@parts.size { @parts[i].matches(other.parts[i]) }
}

spec fn Part.matches(self, other: Part) -> Bool {
  @code == other.code
    and amounts_match(@amounts, other.amounts)
    and @parts.size == other.parts.size
    and every i in 0..@parts.size { @parts[i].matches(other.parts[i]) }
}

spec fn Standing.matches(self, other: Standing) -> Bool {
  amounts_match(@amounts, other.amounts)
    and @dates == other.dates
    and @health == other.health
    and @signals.time == other.signals.time
    and @signals.is_stale == other.signals.is_stale
}

spec fn amounts_match(a: Figures, b: Figures) -> Bool {
  a.budget == b.budget
    and a.planned == b.planned
    and a.earned == b.earned
    and a.claimed == b.claimed
    and a.paid == b.paid
    and a.advance == b.advance
    and a.unpaid == b.unpaid
    and a.actual == b.actual
    and a.committed == b.committed
    and a.final_cost == b.final_cost
}
