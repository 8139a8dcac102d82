// How the reported totals follow from the records, in the terms that rollup's claims use.
part of rollup

// A total that includes stale figures is stale too.
spec fn is_total(whole: Standing, members: [Standing]) -> Bool {
  figures.is_sum(whole.amounts, members.map(member => member.amounts))
    and whole.signals.is_stale == members.any(member => member.signals.is_stale)
    and whole.dates == combined_dates(members)
}

// The part has the element's shape, so each package on file is in it once, with its own figures.
pub spec fn Part.measures(self, element: work.Element, as_of: Date) -> Bool {
  @code == element.code and @name == element.name and match element.content {
    :package(package) => @is_package and are_figures_of(@amounts, package, as_of)
    :summary(elements) => not @is_package
      and @parts.size == elements.size
      and every i in 0..elements.size { @parts[i].measures(elements[i], as_of) }
  }
}

spec fn are_figures_of(amounts: Figures, package: work.Package, as_of: Date) -> Bool {
  opaque

  // Outside an `if`, only `returns _` says that the call doesn't panic.
  figures.of_package(package, as_of) returns _
    and figures.of_package(package, as_of) returns own
    and amounts == own
}

pub spec fn Project.assesses(self, project: work.Project, as_of: Date, policy: Policy) -> Bool {
  @code == project.code
    and @name == project.name
    and @parts.size == project.elements.size
    and every i in 0..@parts.size { @parts[i].measures(project.elements[i], as_of) }
    and @standing.is_graded(as_of, policy)
    and @standing.keeps_work_open(as_of)
    and @standing.is_dated_from(work.leaves(project.elements), as_of)
    and waits_for_packages(@standing.dates, work.leaves(project.elements), as_of)
    and @standing.signals.is_stale
      == (has_stale_updates(work.leaves(project.elements), as_of, policy.stale_after)
        or has_stale_statements(work.leaves(project.elements), as_of, policy.stale_after))
}

// README.md's rule for health, in terms of the amounts and dates that are shown beside it.
pub spec fn Standing.is_graded(self, as_of: Date, policy: Policy) -> Bool {
  is_overdue = @dates is some(dates) and not dates.is_finished and dates.due <= as_of.day_number()
  lacks_costs = @amounts.earned.units > 0 and @amounts.actual.units == 0
  is_over_budget =
    @amounts.final_cost.units * 100 > @amounts.budget.units * (100 + policy.overrun_above)
  if @has_index_below(policy.critical_below) { return @health is :critical }
  if @has_index_below(policy.at_risk_below) or is_over_budget or is_overdue or lacks_costs {
    return @health is :at_risk
  }

  if @signals.is_stale { return @health is :stale }
  activity = @amounts.planned + @amounts.earned + @amounts.claimed + @amounts.actual
  if activity > 0 { @health is :healthy } else { @health is :not_started }
}

spec fn Standing.has_index_below(self, threshold: Threshold) -> Bool {
  @amounts.earned.units * 100 < threshold.units * @amounts.actual.units
    or @amounts.earned.units * 100 < threshold.units * @amounts.planned.units
    or (@dates is some(dates)
      and (dates.due - dates.start + 1) * 100 < threshold.units * (dates.finish - dates.start + 1))
}

// Whatever hasn't earned its whole budget is shown as unfinished, with a finish still to come.
pub spec fn Standing.keeps_work_open(self, as_of: Date) -> Bool {
  if @amounts.earned < @amounts.budget {
    @dates is some(dates) and not dates.is_finished and dates.finish > as_of.day_number()
  } else {
    true
  }
}

// README.md's rule for staleness, in terms of the updates on file.
pub spec fn has_stale_updates(leaves: [work.Leaf], as_of: Date, days: Int) -> Bool {
  (any leaf in leaves {
    must_report(leaf.package, as_of) and not leaf.package.was_updated_within(days, as_of)
  })
    or ((any leaf in leaves { shows_work(leaf.package, as_of) })
      and (every leaf in leaves { not leaf.package.was_updated_within(days, as_of) }))
}

// The same for the statements on file.
pub spec fn has_stale_statements(leaves: [work.Leaf], as_of: Date, days: Int) -> Bool {
  any leaf in leaves { has_outrun_statement(leaf.package, as_of, days) }
}

spec fn has_outrun_statement(package: work.Package, as_of: Date, days: Int) -> Bool {
  opaque

  statement = package.statement_on(as_of) else return false
  if statement.date.day_number() >= as_of.day_number() - days { return false }
  (shows_work(package, as_of) and has_work_left(package, as_of))
    or (Baseline(package.budget, package.changes, as_of) returns approved
      and earning.finished_on(package.method, package.updates, approved, as_of) returns finish
      and finish is some(date)
      and date > statement.date)
}

spec fn shows_work(package: work.Package, as_of: Date) -> Bool {
  opaque

  figures.of_package(package, as_of) returns own
    and own.planned + own.earned + own.claimed + own.actual > 0
}

spec fn has_work_left(package: work.Package, as_of: Date) -> Bool {
  opaque

  figures.of_package(package, as_of) returns own and own.earned < own.budget
}

spec fn must_report(package: work.Package, as_of: Date) -> Bool {
  shows_work(package, as_of)
    and has_work_left(package, as_of)
    and package.method is not :level_of_effort
}

pub spec fn Program.assesses(self, program: work.Program, as_of: Date, policy: Policy) -> Bool {
  @name == program.name
    and @standing.is_graded(as_of, policy)
    and @standing.keeps_work_open(as_of)
    and @projects.size == program.projects.size
    and every i in 0..@projects.size { @projects[i].assesses(program.projects[i], as_of, policy) }
}

// The harm that rule 5 guards against. If anyone has spent money on unfinished work that's measured
// by progress, and hasn't reported on it lately, then nothing above it is called healthy.
pub proof fn silence_is_never_healthy(
  programs: [work.Program],
  program_at: Int,
  project_at: Int,
  leaf: work.Leaf,
  as_of: Date,
  policy: Policy,
) {
  require 0 <= program_at < programs.size and 0 <= project_at < programs[program_at].projects.size
  require work.leaves(programs[program_at].projects[project_at].elements).has(leaf)
  require leaf.package.method is not :level_of_effort
  require every update in leaf.package.updates {
    update.date > as_of or time.days_between(update.date, as_of) > policy.stale_after
  }

  claim if figures.of_package(leaf.package, as_of) returns own
      and own.actual > 0
      and own.earned < own.budget
      and assess(programs, as_of, policy) returns portfolio {
    program = portfolio.programs[program_at]
    portfolio.standing.health is not :healthy
      and program.standing.health is not :healthy
      and program.projects[project_at].standing.health is not :healthy
  }

  if figures.of_package(leaf.package, as_of) returns own
      and own.actual > 0
      and own.earned < own.budget
      and assess(programs, as_of, policy) returns portfolio {
    prove must_report(leaf.package, as_of)
    prove not leaf.package.was_updated_within(policy.stale_after, as_of)
    prove has_stale_updates(
      work.leaves(programs[program_at].projects[project_at].elements),
      as_of,
      policy.stale_after,
    )
    prove portfolio.programs[program_at].projects[project_at].standing.signals.is_stale
    prove portfolio.programs[program_at].standing.signals.is_stale
    prove portfolio.standing.signals.is_stale
  }
}
