// Writes generated portfolios as CSV, and compares what's printed with the model.
import random
import ./calendar { day }
import ./draws
import ./edges
import ./health { Policy }
import ./model { Day, Job, Order, date_text }
import ./model_report { Request, decimal }
import ./records
import ./viewer

fn csv_files(jobs: [Job]) -> Map<Text, Text> {
  var files = Map<Text, Text>()
  files["projects.csv"] = "program,project,name\n"
  files["breakdown.csv"] = "project,code,parent,name,method,quantity\n"
  files["budgets.csv"] = "project,package,month,amount\n"
  files["changes.csv"] = "project,package,change,month,amount,status,approved_on\n"
  files["milestones.csv"] = "project,package,milestone,weight,achieved_on\n"
  files["progress.csv"] = "project,package,date,percent,installed\n"
  files["costs.csv"] = "project,package,date,amount\n"
  for project in model.project_order {
    files["projects.csv"].add("G{project / 2},P{project},Name of P{project}\n")
  }

  for job in jobs { add_job(edit files, job) }
  for row in Set.of(jobs.flat_map(job => summary_rows(job))) { files["breakdown.csv"].add(row) }
  files
}

fn summary_rows(job: Job) -> List<Text> {
  List.filled_by(job.path.size, depth => {
    element_row(job.project, model.summary_code(job.path[..=depth]), job.path[..depth]) + ",,\n"
  })
}

// A row of the breakdown, up to its method.
fn element_row(project: Int, code: Str, above: [model.Slot]) -> Text {
  parent = if above.is_empty() { "" } else { model.summary_code(above) }
  "P{project},{code},{parent},Name of P{project} {code}"
}

fn add_job(edit files: Map<Text, Text>, job: Job) {
  key = "P{job.project},J{job.number}"
  quantity = if job.kind is :units { "{model.unit_count}" } else { "" }
  element = element_row(job.project, "J{job.number}", job.path)
  files["breakdown.csv"].add("{element},{job.kind.word},{quantity}\n")
  for month, amount in job.budget {
    files["budgets.csv"].add("{key},2026-0{month + 4},{decimal(amount)}\n")
  }

  for (date, amount) in job.costs {
    files["costs.csv"].add("{key},{date_text(date)},{decimal(amount)}\n")
  }

  for (date, amount) in job.credits {
    files["costs.csv"].add("{key},{date_text(date)},{decimal(-amount)}\n")
  }

  for date, totals in job.statements {
    amounts = [totals.committed, totals.incurred, totals.advance].map(amount => decimal(amount))
    estimate = totals.estimate.map(amount => decimal(amount)) else ""
    header = "project,package,date,committed,incurred,advance,estimate\n"
    files.get_or_insert("statements.csv", header)
      .add("{key},{date_text(date)},{amounts.join(",")},{estimate}\n")
  }

  for at, order in job.orders {
    verdict = match order.verdict {
      :approved(date) => "approved,{date_text(date)}"
      :pending => "pending,"
      :rejected => "rejected,"
    }

    files["changes.csv"].add(
      "{key},\"{key},{at}\",2026-0{order.month + 4},{decimal(order.net())},{verdict}\n"
    )
  }

  for date, (percent, units) in job.updates {
    installed = if job.kind is :units { "{units}" } else { "" }
    files["progress.csv"].add("{key},{date_text(date)},{percent},{installed}\n")
  }

  if job.kind is not :milestones { return }
  for at, (weight, achieved) in job.gates {
    files["milestones.csv"].add(
      "{key},{at},{weight},{achieved.map(date => date_text(date)) else ""}\n"
    )
  }
}

fn assessed(jobs: [Job], request: Request) -> Portfolio { assessed_files(csv_files(jobs), request) }

fn assessed_files(files: Map<Text, Text>, request: Request) -> Portfolio {
  policy = Policy {
    stale_after: request.stale_after,
    at_risk_below: ratio.Threshold.units(request.at_risk_below),
    critical_below: ratio.Threshold.units(request.critical_below),
    overrun_above: request.overrun_above,
  }

  folder = records.read(name => files[name], name => files.has(name))
  rollup.assess(folder.programs, day(date_text(request.today)), policy)
}

// Expects every word of the report to be the model's, with and without the detail.
fn expect_report(jobs: [Job], request: Request) {
  (portfolio, rows) = (assessed(jobs, request), model_report.rows_of(jobs, request))
  for with_detail in [true, false] {
    printed =
      model_report.squeezed_lines(render(portfolio, with_detail, model.has_statements(jobs)))
    expect printed == model_report.lines(rows, with_detail)
  }
}

test "the printed report matches the model at every level" (jobs: List<Job>, request: Request) {
  valid = model.numbered(jobs.map(job => job.made_valid()))
  expect_report(valid, Request { today: request.today })
  expect_report(valid, request)
}

// Expects a refusal if a package's records make no sense together, and otherwise the report.
fn expect_outcome(jobs: [Job], request: Request) {
  bad = jobs.filter(
    job => job.is_overdrawn(request.today)
      or job.paid(request.today) < job.stated(request.today).advance
  )
  if bad.is_empty() { return expect_report(jobs, request) }
  expect assessed(jobs, request) fails rollup.BadPackage { .. }
}

test "the report matches the model on the edges of the rules" (seed: u64) {
  var rng = random.new(seed)
  case = draws.draw_case(edit rng)
  expect_outcome(case.jobs, case.request)
}

// A comparison shows nothing about an edge that it never meets, so this one counts them.
test "a fixed run of portfolios matches the model, and meets every edge often" {
  set_time_limit(120s)
  var rng = random.new(1), meetings = Map<Text, Int>()
  for _ in 0..2000 {
    case = draws.draw_case(edit rng)
    expect_outcome(case.jobs, case.request)
    for (edge, is_met) in edges.met_by(case.jobs, case.request) {
      meetings.get_or_insert(edge, 0) += if is_met { 1 } else { 0 }
    }
  }

  expect meetings.filter_map((edge, count) => if count < 10 { edge } else { none }) == []
}

// With so few days and amounts, an update often shares its day with approvals, and a cut often
// lands exactly on what's earned, on zero or below it.
type Few = Int where 0 <= it <= 5
type Event = update(quarters: Few) | add(model.Month, Few) | cut(Few) | cancel

fn job_after(kind: model.Kind, budget: Few, events: [(Few, Event)]) -> Job {
  var job = Job {
    project: 0,
    path: [],
    kind,
    budget: [budget, 0, 0],
    orders: [],
    gates: [(1, 2)],
    updates: Map(),
    costs: [],
  }

  for (date, event) in events {
    verdict = model.Verdict.approved(date)
    match event {
      :update(quarters) => job.updates[date] = (min(quarters * 25, 120), quarters * 20)
      :add(month, amount) => job.orders.push(Order { month, amount, is_cut: false, verdict })
      :cut(amount) => job.orders.push(Order { month: 0, amount, is_cut: true, verdict })
      :cancel => job.cancel(date)
    }
  }

  job
}

// A second package, which keeps the project's dates if the first is cancelled.
fn done_at_once() -> Job {
  Job { ..job_after(:percent, 1, [(0, :update(4))]), number: 1 }
}

test "each day's report matches the model, however updates and approvals interleave" (
  kind: model.Kind,
  budget: Few,
  events: List<(Few, Event)>,
) {
  job = job_after(kind, budget, events)
  for today in 0..=6 {
    expect_outcome([job], Request { today })
    expect_outcome([job, done_at_once()], Request { today })
  }
}

// This compares the program's reports with each other, so it doesn't rest on the model's rules.
// It stays within the first month, since `effort` that's cut back to an earlier one ends with it.
test "work that was open yesterday didn't finish before today, even if it's now cancelled" (
  kind: model.Kind,
  budget: Few,
  events: List<(Few, Event)>,
) {
  jobs = [job_after(kind, budget, events), done_at_once()]
  var was_open = false
  for today in -1..=6 {
    standing = assessed(jobs, Request { today }).standing catch rollup.BadPackage(_) {
      was_open = false
      continue
    }

    dates = standing.dates else panic("the second package has a budget")
    if was_open { expect dates.finish >= day(date_text(today)).day_number() }
    was_open = standing.amounts.earned < standing.amounts.budget
  }
}

// A valid portfolio on the edges of the rules, in which most jobs have statements.
fn case_with_statements(seed: u64) -> draws.Case {
  var rng = random.new(seed)
  var case = draws.draw_case(edit rng)
  for edit job in case.jobs {
    draws.add_statements(edit rng, edit job, case.request)
    job = job.made_valid()
  }

  case
}

// Like the last test, this compares two of the program's reports: one on the case as it is, and one
// with each of its jobs altered. What `figures_in` picks from each row has to be the same in both.
fn expect_unmoved<T: Equal + Copy + Owned>(
  case: draws.Case,
  alter: fn(Job) -> Job,
  figures_in: fn(Row) -> T,
) {
  [first, second] = [case.jobs, case.jobs.map(job => alter(job))].map(jobs => {
    outline.rows(assessed(jobs, case.request), true).map(row => figures_in(row))
  }) else never

  expect first == second
}

test "no statement moves the plan, the progress or the dates of any row" (seed: u64) {
  expect_unmoved(
    case_with_statements(seed),
    job => Job { ..job, statements: Map() },
    row => {
      own = row.amounts
      ([own.budget, own.planned, own.earned, own.claimed, own.unapproved], row.standing?.dates)
    },
  )
}

fn without_estimates(job: Job) -> Job {
  var statements = copy job.statements
  for _, edit totals in statements { totals.estimate = none }
  Job { ..job, statements }
}

test "no estimate moves an index, a date or another amount of any row" (seed: u64) {
  expect_unmoved(case_with_statements(seed), without_estimates, row => {
    own = row.amounts
    (
      [own.budget, own.planned, own.earned, own.claimed, own.unapproved],
      [own.paid, own.advance, own.unpaid, own.actual, own.committed],
      [own.cost_index(), own.schedule_index()],
      row.standing.map(total => (total.dates, total.signals.time, total.signals.is_stale)),
    )
  })
}

const words: List<Text> = ["Road", "7.", "طريق", "طَرِيق", "١٢", "A-ط", "ط-A", "ط 1.", "1 ط", "כביש"]
type WordChoice = Int where 0 <= it < words.size

// Puts a word in place of the letter that begins each kind of code, and of the start of each name.
fn translated(text: Str, choices: [WordChoice; 5]) -> Text {
  var renamed = text.replace("Name of ", words[choices[4]])
  for at, letter in ["G", "P", "J", "S"] {
    for digit in 0..10 {
      suffix = if letter == "S" { "/{digit}" } else { "{digit}" }
      renamed = renamed.replace("{letter}{digit}", words[choices[at]] + suffix)
    }
  }

  renamed
}

test "in any script, every cell is shown in its own column" (seed: u64, choices: [WordChoice; 5]) {
  var rng = random.new(seed)
  case = draws.draw_case(edit rng)
  jobs = case.jobs.map(job => job.made_valid())
  files = Map.of_pairs(csv_files(jobs).map((name, text) => (name, translated(text, choices))))
  printed = render(assessed_files(files, case.request), true, model.has_statements(jobs))
  expect printed.lines().filter(line => not viewer.keeps_cells_in_order(line)) == []

  modeled = model_report.lines(model_report.rows_of(jobs, case.request), true)
  expect model_report.squeezed_lines(viewer.visible(printed))
    == modeled.map(line => translated(line, choices))
}
