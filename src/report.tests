// Writes generated portfolios as CSV, and compares what's printed with the model.
import ./calendar { day }
import ./health { Policy }
import ./model { Day, Job, Order, date_text }
import ./records

fn decimal(hundredths: Int) -> Text {
  "{if hundredths < 0 { "-" } else { "" }}{hundredths.abs() / 100}.{(hundredths.abs() % 100).zero_pad(2)}"
}

// Projects P0 and P1 are in program G0, and P2 is in G1.
fn csv_files(jobs: [Job]) -> Map<Text, Text> {
  var files = Map<Text, Text>()
  files["projects.csv"] = "program,project,name\nG0,P0,\nG1,P2,\nG0,P1,\n"
  files["breakdown.csv"] = "project,code,parent,name,method,quantity\n"
  files["budgets.csv"] = "project,package,month,amount\n"
  files["changes.csv"] = "project,package,change,month,amount,status,approved_on\n"
  files["milestones.csv"] = "project,package,milestone,weight,achieved_on\n"
  files["progress.csv"] = "project,package,date,percent,installed\n"
  files["costs.csv"] = "project,package,date,amount\n"
  for at, job in jobs { add_job(edit files, "P{job.project},J{at}", job) }
  for row in Set.of(jobs.map(job => "P{job.project},{summary_code(job)},,,,\n")) {
    files["breakdown.csv"].add(row)
  }

  files
}

fn summary_code(job: Job) -> Text { "S{job.project}{job.summary}" }

fn add_job(edit files: Map<Text, Text>, key: Str, job: Job) {
  quantity = if job.kind is :units { "{model.unit_count}" } else { "" }
  files["breakdown.csv"].add("{key},{summary_code(job)},,{job.kind.word},{quantity}\n")
  for month, amount in job.budget {
    files["budgets.csv"].add("{key},2026-0{month + 4},{decimal(amount)}\n")
  }

  for (date, amount) in job.costs {
    files["costs.csv"].add("{key},{date_text(date)},{decimal(amount)}\n")
  }

  for at, order in job.orders {
    verdict = match order.verdict {
      :approved(date) => "approved,{date_text(date)}"
      :pending => "pending,"
      :rejected => "rejected,"
    }

    files["changes.csv"].add(
      "{key},\"{key},{at}\",2026-0{order.month + 4},{decimal(order.net())},{verdict}\n"
    )
  }

  for date, (percent, units) in job.updates {
    installed = if job.kind is :units { "{units}" } else { "" }
    files["progress.csv"].add("{key},{date_text(date)},{percent},{installed}\n")
  }

  if job.kind is not :milestones { return }
  for at, (weight, achieved) in job.gates {
    files["milestones.csv"].add(
      "{key},{at},{weight},{achieved.map(date => date_text(date)) else ""}\n"
    )
  }
}

fn cells(section: Str, code: Str) -> List<Text> {
  line = section.lines().first_where(line => line.words().first() == code)
    else panic("every part has a row")
  line.words().map(word => word.replace(",", ""))
}

fn expect_amounts(sections: [Str], code: Str, jobs: [Job], today: Day) {
  planned = jobs.sum(job => job.planned(today, today))
  earned = jobs.sum(job => job.earned(today))
  spent = jobs.sum(job => job.spent(today))
  indexes =
    [spent, planned].map(base => if base == 0 { Text("-") } else { decimal(earned * 100 / base) })
  expect cells(sections[1], code)[1..6] == [planned, earned, spent].map(n => decimal(n)) + indexes

  (budget, final_cost) = (jobs.sum(job => job.total(today)), jobs.sum(job => job.final_cost(today)))
  expect cells(sections[2], code)[1..4]
    == [budget, final_cost, final_cost - budget].map(n => decimal(n))
}

fn expect_project(sections: [Str], code: Str, jobs: [Job], today: Day) {
  expect_amounts(sections, code, jobs, today)
  is_stale = model.is_stale(jobs, today)
  expect cells(sections[1], code).has("STALE") == is_stale
  if is_stale {
    expect not cells(sections[1], code).has("healthy") and sections[3].contains(". {code} ")
    expect not cells(sections[1], "Portfolio").has("healthy")
  }

  has_work_left = jobs.any(job => job.earned(today) < job.total(today))
  if has_work_left {
    expect cells(sections[2], code)[6..].join(" ").starts_with(date_text(model.finish(jobs, today)))
  } else if jobs.filter_map(job => job.completed_on(today)).max() is some(date) {
    expect cells(sections[2], code)[6] == date_text(date)
  }

  expect cells(sections[2], code).has("finished")
    == (not has_work_left and jobs.any(job => job.total(today) > 0))
}

fn expect_claim(sections: [Str], code: Str, job: Job, today: Day) {
  row = sections[5].lines().first_where(line => line.words().get(1) == code)
  expect (row is not none) == (job.claimed(today) > job.earned(today))
  if row is some(line) {
    expect cells(line, "P{job.project}")[2] == decimal(job.claimed(today))
  }
}

fn printed_report(jobs: [Job], today: Day) -> Text {
  files = csv_files(jobs)
  render(rollup.assess(records.read(name => files[name]), day(date_text(today)), Policy {}), true)
}

fn expect_report(jobs: [Job], today: Day) {
  printed = printed_report(jobs, today)
  sections = printed.split_text("\n\n").list()

  expect_amounts(sections, "Portfolio", jobs, today)
  for program in 0..2 {
    expect_amounts(sections, "G{program}", jobs.filter(job => job.project / 2 == program), today)
  }

  for project in 0..3 {
    expect_project(sections, "P{project}", jobs.filter(job => job.project == project), today)
  }

  for at, job in jobs {
    expect_amounts(sections, "J{at}", [job], today)
    expect_claim(sections, "J{at}", job, today)
    summary = summary_code(job)
    expect_amounts(sections, summary, jobs.filter(other => summary_code(other) == summary), today)
  }
}

test "the printed report matches the model at every level" (jobs: List<Job>, today: Day) {
  expect_report(jobs.map(job => job.with_small_cuts()), today)
}

// With so few days and amounts, an update often shares its day with approvals, and a cut often
// lands exactly on what's earned, on zero or below it.
type Few = Int where 0 <= it <= 5
type Event = update(quarters: Few) | add(model.Month, Few) | cut(Few)

test "each day's report matches the model, however updates and approvals interleave" (
  kind: model.Kind,
  budget: Few,
  events: List<(Few, Event)>,
) {
  var job = Job {
    project: 0,
    summary: 0,
    kind,
    budget: [budget, 0, 0],
    orders: [],
    gates: [(1, 2)],
    updates: Map(),
    costs: [],
  }

  for (date, event) in events {
    verdict = model.Verdict.approved(date)
    match event {
      :update(quarters) => job.updates[date] = (min(quarters * 25, 120), quarters * 20)
      :add(month, amount) => job.orders.push(Order { month, amount, is_cut: false, verdict })
      :cut(amount) => job.orders.push(Order { month: 0, amount, is_cut: true, verdict })
    }
  }

  for today in 0..=6 {
    if job.is_overdrawn(today) {
      expect printed_report([job], today) fails rollup.BadPackage { .. }
    } else {
      expect_report([job], today)
    }
  }
}
