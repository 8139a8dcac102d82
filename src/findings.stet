// Picks out what the project office should look at first.
part rules/lists, proofs/hiding

import ./figures { Figures }
import ./health { Policy }
import ./ratio { Threshold }
import ./rollup { Part, Portfolio, Project }

fn all_projects(portfolio: Portfolio) -> List<Project> {
  portfolio.programs.flat_map(program => program.projects)
}

// The worst health comes first, then the largest final overrun, and then the longest delay.
pub fn troubled_projects(portfolio: Portfolio) -> List<Project> {
  claim is_permutation(
    result,
    portfolio.programs
      .flat_map(program => program.projects)
      .filter(project => severity(project) > 0),
  )
  claim every j in 0..result.size {
    every i in 0..j { not is_worse(result[j], result[i]) }
  }

  troubled = all_projects(portfolio).filter(project => project.standing.health.is_troubled)
  troubled.sorted_by(
    project => (
      Int(project.standing.health),
      -project.standing.amounts.final_overrun(),
      -(project.standing.dates?.days_late() else 0),
      project.code[..],
    )
  )
}

// A project, a package or a total, by the name that it has in a finding.
pub data Subject { label: Text, name: Text = "", amounts: Figures }

pub data HiddenOverrun { subject: Subject, total: Subject }

fn has_poor_cpi(amounts: Figures, threshold: Threshold) -> Bool {
  claim result == is_poor(amounts, threshold)

  ratio.is_below(amounts.cost_index(), threshold)
}

// An estimate or a commitment can raise a package's final cost while its index stays healthy.
fn has_poor_cpi_or_large_overrun(amounts: Figures, policy: Policy) -> Bool {
  claim result == is_costly(amounts, policy)

  has_poor_cpi(amounts, policy.at_risk_below) or amounts.overruns_by_more_than(policy.overrun_above)
}

// Finds each package whose cost index is poor, or whose final overrun is too large, inside a
// project or a summary whose index isn't poor. It also finds each project with a poor index inside
// such a program or portfolio. The largest overrun so far comes first.
pub fn hidden_overruns(portfolio: Portfolio) -> List<HiddenOverrun> {
  claim is_permutation(
    names_in(result),
    portfolio.programs.flat_map(program => hidden_in_program(program, portfolio)),
  )
  claim every hidden in result { is_hidden(hidden, portfolio.policy) }
  claim every i in 1..result.size {
    loss(result[i - 1].subject.amounts) >= loss(result[i].subject.amounts)
  }

  policy = portfolio.policy
  threshold = policy.at_risk_below
  whole = Subject { label: "Portfolio", amounts: portfolio.standing.amounts }
  var found = List<HiddenOverrun>()
  for program_at, program in portfolio.programs {
    invariant found.all(hidden => is_hidden(hidden, policy))
    invariant names_in(found)
      == portfolio.programs[..program_at].flat_map(done => hidden_in_program(done, portfolio))

    spec earlier = names_in(found)
    program_total = Subject { label: program.name, amounts: program.standing.amounts }
    cover = nearest_cover(program_total, nearest_cover(whole, none, threshold), threshold)
    for at, project in program.projects {
      invariant found.all(hidden => is_hidden(hidden, policy))
      invariant names_in(found)
        == earlier + program.projects[..at].flat_map(
          done => hidden_in_project(done, cover is not none, policy)
        )

      subject = Subject {
        label: project.code,
        name: project.name,
        amounts: project.standing.amounts,
      }

      if has_poor_cpi(subject.amounts, threshold) { expose(edit found, subject, cover) }
      search_parts(
        edit found,
        project.code,
        project.parts,
        nearest_cover(subject, none, threshold),
        policy,
      )
    }
  }

  spec unsorted = found
  sorted = found.sorted_by(hidden => -hidden.subject.amounts.overrun_to_date())
  proof permutation_map(sorted, unsorted, hidden => hidden.subject.named())
  sorted
}

// The nearest total that would make an overrun below `total` look healthy, if there is one.
fn nearest_cover(total: Subject, outer: Subject?, threshold: Threshold) -> Subject? {
  if has_poor_cpi(total.amounts, threshold) { outer } else { total }
}

fn expose(edit found: List<HiddenOverrun>, subject: Subject, cover: Subject?) {
  if cover is some(total) { found.push(HiddenOverrun { subject, total }) }
}

fn search_parts(
  edit found: List<HiddenOverrun>,
  project: Str,
  parts: [Part],
  cover: Subject?,
  policy: Policy,
) {
  claim names_in(found)
    == names_in(old found) + hidden_below(cover is not none, project, parts, policy)
  claim if (old found).all(hidden => is_hidden(hidden, policy))
      and not (cover is some(total) and is_poor(total.amounts, policy.at_risk_below)) {
    found.all(hidden => is_hidden(hidden, policy))
  }

  for at, part in parts {
    invariant names_in(found)
      == names_in(old found) + hidden_below(cover is not none, project, parts[..at], policy)

    subject = subject_of(project, part)
    if part.is_package {
      if has_poor_cpi_or_large_overrun(part.amounts, policy) { expose(edit found, subject, cover) }
    } else {
      proof summary_hides_through_its_children(project, part, policy)
      search_parts(
        edit found,
        project,
        part.parts,
        nearest_cover(subject, cover, policy.at_risk_below),
        policy,
      )
    }
  }
}

// The packages that report more progress than their methods allow, with the largest gap first.
pub fn inflated_claims(portfolio: Portfolio) -> List<Subject> {
  claim is_permutation(
    result.map(package => package.named()),
    all_packages(portfolio).filter(package => gap(package.amounts) > 0),
  )
  claim every i in 1..result.size { gap(result[i - 1].amounts) >= gap(result[i].amounts) }

  inflated =
    every_package(portfolio).filter(package => package.amounts.claimed > package.amounts.earned)
  prove inflated.map(package => package.named())
    == all_packages(portfolio).filter(package => gap(package.amounts) > 0)
  inflated.sorted_by(package => package.amounts.earned - package.amounts.claimed)
}

// The packages whose signed contracts come to more than their budgets, with the largest excess
// first.
pub fn overcommitted(portfolio: Portfolio) -> List<Subject> {
  claim is_permutation(
    result.map(package => package.named()),
    all_packages(portfolio).filter(package => excess(package.amounts) > 0),
  )
  claim every i in 1..result.size { excess(result[i - 1].amounts) >= excess(result[i].amounts) }

  above =
    every_package(portfolio).filter(package => package.amounts.committed > package.amounts.budget)
  prove above.map(package => package.named())
    == all_packages(portfolio).filter(package => excess(package.amounts) > 0)
  above.sorted_by(package => package.amounts.budget - package.amounts.committed)
}

// In the report's order.
fn every_package(portfolio: Portfolio) -> List<Subject> {
  claim result.map(package => package.named()) == all_packages(portfolio)

  var packages = List<Subject>()
  projects = all_projects(portfolio)
  for at, project in projects {
    invariant packages.map(package => package.named())
      == projects[..at].flat_map(done => done.parts.flat_map(part => packages_of(done.code, part)))

    packages += packages_in(project.code, project.parts)
  }

  packages
}

fn packages_in(project: Str, parts: [Part]) -> List<Subject> {
  claim result.map(package => package.named()) == parts.flat_map(part => packages_of(project, part))

  parts.flat_map(part => if part.is_package {
    [subject_of(project, part)]
  } else {
    packages_in(project, part.parts)
  })
}

fn subject_of(project: Str, part: Part) -> Subject {
  Subject { label: "{project} {part.code}", name: part.name, amounts: part.amounts }
}
