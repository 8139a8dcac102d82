// What belongs in each of the four lists of findings, in the terms that their claims use.
part of findings

spec fn severity(project: Project) -> Int {
  match project.standing.health {
    :critical => 3
    :at_risk => 2
    :stale => 1
    :healthy | :not_started => 0
  }
}

spec fn is_worse(a: Project, b: Project) -> Bool {
  if severity(a) != severity(b) { return severity(a) > severity(b) }
  if final_overrun(a) != final_overrun(b) { return final_overrun(a) > final_overrun(b) }
  delay(a) > delay(b)
}

spec fn final_overrun(project: Project) -> Int {
  project.standing.amounts.final_cost.units - project.standing.amounts.budget.units
}

spec fn delay(project: Project) -> Int {
  if project.standing.dates is some(dates) { dates.finish - dates.due } else { 0 }
}

// A Subject as claims describe it, with no limit on its label's size.
spec data Named { label: List<u8>, amounts: Figures }

spec fn Subject.named(self) -> Named { Named { label: @label.bytes, amounts: @amounts } }
spec fn names_in(found: [HiddenOverrun]) -> [Named] { found.map(hidden => hidden.subject.named()) }

// Every package at or below a part.
spec fn packages_of(project: Str, part: Part) -> [Named] {
  if not part.is_package {
    return part.parts.flat_map(child => packages_of(project, child))
  }

  [Named { label: project.bytes + [' '] + part.code.bytes, amounts: part.amounts }]
}

spec fn all_packages(portfolio: Portfolio) -> [Named] {
  projects = portfolio.programs.flat_map(program => program.projects)
  projects.flat_map(project => project.parts.flat_map(part => packages_of(project.code, part)))
}

spec fn gap(amounts: Figures) -> Int { amounts.claimed.units - amounts.earned.units }

spec fn excess(amounts: Figures) -> Int { amounts.committed.units - amounts.budget.units }

spec fn is_poor(amounts: Figures, threshold: Threshold) -> Bool {
  amounts.earned.units * 100 < threshold.units * amounts.actual.units
}

spec fn is_forecast_over(amounts: Figures, policy: Policy) -> Bool {
  amounts.final_cost.units * 100 > amounts.budget.units * (100 + policy.overrun_above)
}

spec fn is_costly(amounts: Figures, policy: Policy) -> Bool {
  is_poor(amounts, policy.at_risk_below) or is_forecast_over(amounts, policy)
}

spec fn costly_packages(project: Str, part: Part, policy: Policy) -> [Named] {
  packages_of(project, part).filter(package => is_costly(package.amounts, policy))
}

// A summary that isn't poor hides every costly package below it, however deep.
spec fn hidden_in_part(project: Str, part: Part, policy: Policy) -> [Named] {
  if part.is_package { return [] }
  if not is_poor(part.amounts, policy.at_risk_below) {
    return costly_packages(project, part, policy)
  }

  part.parts.flat_map(child => hidden_in_part(project, child, policy))
}

spec fn hidden_below(is_healthy: Bool, project: Str, parts: [Part], policy: Policy) -> [Named] {
  parts.flat_map(part => {
    if is_healthy {
      costly_packages(project, part, policy)
    } else {
      hidden_in_part(project, part, policy)
    }
  })
}

spec fn hidden_in_project(project: Project, is_covered: Bool, policy: Policy) -> [Named] {
  (amounts, threshold) = (project.standing.amounts, policy.at_risk_below)
  packages = hidden_below(not is_poor(amounts, threshold), project.code, project.parts, policy)
  if is_covered and is_poor(amounts, threshold) {
    [Named { label: project.code.bytes, amounts }] + packages
  } else {
    packages
  }
}

spec fn hidden_in_program(program: rollup.Program, portfolio: Portfolio) -> [Named] {
  threshold = portfolio.policy.at_risk_below
  is_covered = not is_poor(program.standing.amounts, threshold)
    or not is_poor(portfolio.standing.amounts, threshold)
  program.projects.flat_map(project => hidden_in_project(project, is_covered, portfolio.policy))
}

spec fn is_hidden(hidden: HiddenOverrun, policy: Policy) -> Bool {
  is_costly(hidden.subject.amounts, policy)
    and not is_poor(hidden.total.amounts, policy.at_risk_below)
}

spec fn loss(amounts: Figures) -> Int { amounts.actual.units - amounts.earned.units }

// Rule 7: whatever the cause, no total with a healthy CPI hides a package's forecast overrun.
pub proof fn forecast_overrun_is_always_named(
  portfolio: Portfolio,
  program: rollup.Program,
  project: Project,
  package: Named,
) {
  require portfolio.programs.has(program) and program.projects.has(project)
  require is_forecast_over(package.amounts, portfolio.policy)
  require is_inside_healthy_total(
    package, project.code, project.standing.amounts, project.parts, portfolio.policy.at_risk_below,
  )

  claim names_in(hidden_overruns(portfolio)).has(package)

  healthy_total_hides(
    package, project.code, project.standing.amounts, project.parts, portfolio.policy,
  )
  prove hidden_in_program(program, portfolio).has(package)
}

// The total of `parts`, or a summary at any depth among them, holds the package and isn't poor.
spec fn is_inside_healthy_total(
  package: Named,
  project: Str,
  total: Figures,
  parts: [Part],
  threshold: Threshold,
) -> Bool {
  any part in parts {
    (not is_poor(total, threshold) and packages_of(project, part).has(package))
      or is_inside_healthy_total(package, project, part.amounts, part.parts, threshold)
  }
}

// Amounts are sums, so a poor summary always has a poor package for the report to name.
pub proof fn poor_part_has_a_poor_package(project: Str, part: Part, threshold: Threshold) {
  require is_poor(part.amounts, threshold)
  claim packages_of(project, part).any(package => is_poor(package.amounts, threshold))

  if not part.is_package {
    poor_sum_has_a_poor_term(part.parts.map(child => child.amounts), threshold)
    if part.parts.find_where(child => is_poor(child.amounts, threshold)) is some(at) {
      poor_part_has_a_poor_package(project, part.parts[at], threshold)
    }
  }
}
