import ./calendar { day }
import ./samples { branch, leaf, report_date, sample_package, sample_project }

fn assessed(take projects: List<work.Project>, as_of: Date) -> Portfolio {
  assess([work.Program { name: "Roads", projects }], as_of, Policy {})
}

test "amounts are summed at every level, and indexes come from the sums" {
  civil = branch("1", [
    leaf("1.1", sample_package(100, 100, 50)),
    leaf("1.2", sample_package(900, 50, 950)),
  ])
  projects = [
    sample_project("A", [civil]),
    sample_project("B", [leaf("1", sample_package(0.01, 100, 0.01))]),
  ]
  portfolio = assessed(projects, report_date())
  expect portfolio.programs[0].projects[0].parts[0].amounts.earned == 550
  expect portfolio.standing.amounts.earned == 550.01
  expect portfolio.standing.amounts.final_cost == 1950.01
  expect portfolio.standing.signals.cost?.text() == "0.55"
}

test "a stale project makes its program and the portfolio stale" {
  var quiet = sample_package(100, 100, 100)
  quiet.updates[0].date = day("2026-03-01")
  projects = [
    sample_project("A", [leaf("1", sample_package(100, 100, 100))]),
    sample_project("B", [leaf("1", quiet)]),
  ]
  portfolio = assessed(projects, report_date())
  expect portfolio.programs[0].projects.map(project => project.standing.health)
    == [:healthy, :stale]
  expect portfolio.programs[0].standing.health == :stale and portfolio.standing.health == :stale
}

test "an update from the future isn't a fresh one" {
  var package = sample_package(100, 50, 50)
  package.updates[0].date = day("2062-04-30")
  project =
    assessed([sample_project("A", [leaf("1", package)])], report_date()).programs[0].projects[0]
  expect project.standing.signals.is_stale and project.staleness.last_update is none
  expect project.staleness.owing_updates == ["1"]
}

test "a project with no work, or none yet, hasn't started" {
  projects = [
    sample_project("A", []),
    sample_project("B", [leaf("1", sample_package(100, 50, 50))]),
  ]
  portfolio = assessed(projects, day("2026-01-01"))
  expect portfolio.programs[0].projects.all(project => project.standing.health == :not_started)
}

test "a refusal names the package" {
  projects = [sample_project("A", [leaf("1", sample_package(100, 50, -1))])]
  expect assessed(projects, report_date()) fails BadPackage {
    project: "A",
    package: "1",
    reason: "credits exceed costs on 2026-04-30",
  }
}
