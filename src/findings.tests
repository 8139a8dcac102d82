import ./earning
import ./health { Policy }
import ./money { Sar }
import ./samples { branch, leaf, report_date, sample_package, sample_project }
import ./work

fn assessed(take projects: List<work.Project>) -> Portfolio {
  rollup.assess([work.Program { name: "Roads", projects }], report_date(), Policy {})
}

fn done(code: Str, budget: Sar, spent: Sar) -> work.Element {
  leaf(code, sample_package(budget, 100, spent))
}

fn exposed(portfolio: Portfolio) -> List<Text> {
  hidden_overruns(portfolio).map(hidden => "{hidden.subject.label} in {hidden.total.label}")
}

test "trouble is ranked by health, overrun, delay and code" {
  portfolio = assessed([
    sample_project("fine", [done("1", 100, 100)]),
    sample_project("risky", [done("1", 9000, 10_000)]),
    sample_project("b", [done("1", 100, 200)]),
    sample_project("a", [done("1", 100, 200)]),
    sample_project("slow", [leaf("1", sample_package(100, 50, 100))]),
    sample_project("costly", [done("1", 1000, 1500)]),
  ])
  expect troubled_projects(portfolio).map(project => project.code)
    == ["costly", "slow", "a", "b", "risky"]
}

test "a package is exposed through a poor summary, largest first" {
  civil = branch("1", [done("1.1", 10, 20), done("1.2", 0, 30), done("1.3", 95, 100)])
  expect exposed(assessed([sample_project("A", [civil, done("2", 1000, 900)])]))
    == ["A 1.2 in A", "A 1.1 in A"]
}

test "a healthy summary hides an overrun even in a poor project" {
  civil = branch("1", [done("1.1", 10, 20), done("1.2", 100, 90)])
  expect exposed(assessed([sample_project("A", [civil, done("2", 100, 900)])])) == ["A 1.1 in A 1"]
}

test "a project is exposed in its program, or else in the portfolio" {
  (poor, good) =
    (sample_project("A", [done("1", 10, 20)]), sample_project("B", [done("1", 100, 90)]))
  expect exposed(assessed([poor, good])) == ["A in Roads"]

  programs = [
    work.Program { name: "Roads", projects: [poor] },
    work.Program { name: "Water", projects: [good] },
  ]
  expect exposed(rollup.assess(programs, report_date(), Policy {})) == ["A in Portfolio"]
}

test "claims beyond the agreed method are listed by their gap" {
  claims = [("1", 30), ("2", 90), ("3", 100)].map(((code, percent)) => {
    leaf(code, work.Package {
      ..sample_package(100, earning.Percent(percent), 0),
      method: :reported(:zero_hundred),
    })
  })

  portfolio = assessed([sample_project("A", [branch("0", claims)])])
  expect inflated_claims(portfolio).map(package => package.label) == ["A 2", "A 1"]
}
