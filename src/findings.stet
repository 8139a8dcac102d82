// Picks out what the project office should look at first.
import ./figures { Figures }
import ./ratio { Threshold }
import ./rollup { Part, Portfolio, Project }

fn all_projects(portfolio: Portfolio) -> List<Project> {
  portfolio.programs.flat_map(program => program.projects)
}

// The worst health comes first, then the largest forecast overrun, and then the longest delay.
pub fn troubled_projects(portfolio: Portfolio) -> List<Project> {
  troubled = all_projects(portfolio).filter(project => project.standing.health.is_troubled)
  troubled.sorted_by(
    project => (
      Int(project.standing.health),
      -project.standing.amounts.forecast_overrun(),
      -(project.standing.dates?.days_late() else 0),
      project.code[..],
    )
  )
}

// A project, a package or a total, by the name that it has in a finding.
pub data Subject { label: Text, name: Text = "", amounts: Figures }

pub data HiddenOverrun { subject: Subject, total: Subject }

fn is_overrun(amounts: Figures, threshold: Threshold) -> Bool {
  claim result == (amounts.earned.units * 100 < threshold.units * amounts.actual.units)

  ratio.is_below(amounts.cost_index(), threshold)
}

// Finds each package whose cost index is poor inside a project or a summary whose index isn't, and
// each such project inside a program or the portfolio. The largest overrun comes first.
pub fn hidden_overruns(portfolio: Portfolio) -> List<HiddenOverrun> {
  threshold = portfolio.policy.at_risk_below
  whole = Subject { label: "Portfolio", amounts: portfolio.standing.amounts }
  var found = List<HiddenOverrun>()
  for program in portfolio.programs {
    program_total = Subject { label: program.name, amounts: program.standing.amounts }
    cover = nearest_cover(program_total, nearest_cover(whole, none, threshold), threshold)
    for project in program.projects {
      subject = Subject {
        label: project.code,
        name: project.name,
        amounts: project.standing.amounts,
      }

      expose(edit found, subject, cover, threshold)
      search_parts(
        edit found,
        project.code,
        project.parts,
        nearest_cover(subject, none, threshold),
        threshold,
      )
    }
  }

  found.sorted_by(hidden => -hidden.subject.amounts.overrun_to_date())
}

// The nearest total that would make an overrun below `total` look healthy, if there is one.
fn nearest_cover(total: Subject, outer: Subject?, threshold: Threshold) -> Subject? {
  if is_overrun(total.amounts, threshold) { outer } else { total }
}

fn expose(
  edit found: List<HiddenOverrun>,
  subject: Subject,
  cover: Subject?,
  threshold: Threshold,
) {
  if cover is some(total) and is_overrun(subject.amounts, threshold) {
    found.push(HiddenOverrun { subject, total })
  }
}

fn search_parts(
  edit found: List<HiddenOverrun>,
  project: Str,
  parts: [Part],
  cover: Subject?,
  threshold: Threshold,
) {
  for part in parts {
    subject = subject_of(project, part)
    if part.is_package {
      expose(edit found, subject, cover, threshold)
    } else {
      search_parts(
        edit found,
        project,
        part.parts,
        nearest_cover(subject, cover, threshold),
        threshold,
      )
    }
  }
}

// The packages that report more progress than their methods allow, with the largest gap first.
pub fn inflated_claims(portfolio: Portfolio) -> List<Subject> {
  packages = all_projects(portfolio).flat_map(project => packages_in(project.code, project.parts))
  inflated = packages.filter(package => package.amounts.claimed > package.amounts.earned)
  inflated.sorted_by(package => package.amounts.earned - package.amounts.claimed)
}

fn packages_in(project: Str, parts: [Part]) -> List<Subject> {
  parts.flat_map(part => if part.is_package {
    [subject_of(project, part)]
  } else {
    packages_in(project, part.parts)
  })
}

fn subject_of(project: Str, part: Part) -> Subject {
  Subject { label: "{project} {part.code}", name: part.name, amounts: part.amounts }
}
