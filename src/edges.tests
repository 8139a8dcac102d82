// The edges of the rules that the portfolios of draws.tests are meant to reach.
import ./model { Dates, Day, Job, Kind }
import ./model_report { Request, Row }

// Each edge's name, and whether a portfolio meets it.
pub type Edges = List<(Text, Bool)>

pub fn met_by(jobs: [Job], request: Request) -> Edges {
  today = request.today
  refusals: Edges = [
    ("an overdrawn month", jobs.any(job => job.is_overdrawn(today))),
    ("credits above costs", jobs.any(job => job.paid(today) < 0)),
    (
      "an advance above the payments",
      jobs.any(job => job.paid(today) >= 0 and job.stated(today).advance > job.paid(today)),
    ),
  ]
  if refusals.any(refusal => refusal.1) { return refusals }

  rows = model_report.rows_of(jobs, request)
  earning_edges(jobs, today)
    + health_edges(rows.filter(row => row.level is :project), request)
    + closing_edges(jobs, today)
    + saving_edges(jobs, today)
    + statement_edges(jobs, today)
    + estimate_edges(jobs, today)
    + standing_estimate_edges(jobs, today)
    + old_statement_edges(jobs, today, request.stale_after)
    + finding_edges(rows)
}

fn earning_edges(jobs: [Job], today: Day) -> Edges {
  Kind.all.flat_map(kind => {
    earning = jobs.filter(job => job.kind == kind and job.earned(today) > 0)
    growth = earning.filter_map(job => job.total(today) - job.total(try job.last_update(today)))
    [
      ("{kind.word} gains budget after its update", growth.any(amount => amount > 0)),
      ("{kind.word} is cut after its update", growth.any(amount => amount < 0)),
      ("{kind.word} awaits an approval", earning.any(job => job.unapproved(today) != 0)),
      ("{kind.word} is finished", earning.any(job => job.finished_on(today) is not none)),
    ]
  })
}

// A cancelled job, its last day with a budget, and its project's dates with it and without it.
data Cancelled { job: Job, eve: Int, dates: Dates, without: Dates }

fn closing_edges(jobs: [Job], today: Day) -> Edges {
  cancelled = jobs.filter_map(job => {
    eve = try job.eve_of_cancellation(today)
    project = jobs.filter(other => other.project == job.project)
    dates = try model.dates(project, today)
    without = try model.dates(project.filter(other => other != job), today)
    Cancelled { job, eve, dates, without }
  })

  last = cancelled.filter(cut => cut.dates.finish != cut.without.finish)
  edges: Edges = [
    ("cancelled: beside open work", cancelled.any(cut => not cut.dates.is_finished)),
    (
      "cancelled: before the finish",
      cancelled.any(cut => cut.dates.is_finished and cut.dates == cut.without),
    ),
    ("cancelled: and moves the due date", cancelled.any(cut => cut.dates.due > cut.without.due)),
    ("cancelled: unfinished", last.any(cut => cut.job.finished_on(cut.eve) is none)),
    ("cancelled: finished", last.any(cut => cut.job.finished_on(cut.eve) is not none)),
    ("cancelled: overdrawn", last.any(cut => cut.job.is_overdrawn(cut.eve))),
  ]
  edges + Kind.all.map(kind => ("cancelled: {kind.word}", last.any(cut => cut.job.kind == kind)))
}

fn saving_edges(jobs: [Job], today: Day) -> Edges {
  cheap =
    jobs.filter(job => job.kind is :halves and job.cost_at_this_rate(today) < job.total(today))
  [
    ("50/50 is held at its budget", cheap.any(job => job.final_cost(today) == job.total(today))),
    (
      "50/50 has finished with a saving",
      cheap.any(
        job => job.finished_on(today) is not none and job.final_cost(today) < job.total(today)
      ),
    ),
  ]
}

fn statement_edges(jobs: [Job], today: Day) -> Edges {
  stated = jobs.filter(job => job.last_statement(today) is not none)
  unestimated = stated.filter(job => job.stated(today).estimate is none)
  raised = unestimated.filter(job => job.final_cost(today) > job.usual_cost(today))
  [
    ("work is unpaid", stated.any(job => job.unpaid(today) > 0)),
    (
      "payments outrun a statement",
      stated.any(job => job.spent(today) > job.stated(today).incurred),
    ),
    ("only an advance is paid", stated.any(job => job.paid(today) > 0 and job.spent(today) == 0)),
    ("a commitment is the final cost", raised.any(job => job.final_cost(today) > job.paid(today))),
    (
      "payments are the final cost",
      raised.any(job => job.final_cost(today) > job.stated(today).committed),
    ),
    (
      "a cancelled job's final cost is raised",
      raised.any(job => job.eve_of_cancellation(today) is not none),
    ),
    (
      "a statement is still to come",
      jobs.any(job => job.statements.any((date, _) => date > today)),
    ),
    (
      "a statement lowers a commitment",
      stated.any(
        job => job.statements.any(
          (date, totals) => date < today and totals.committed > job.stated(today).committed
        )
      ),
    ),
  ]
}

// The edges of whether an estimate stands.
fn estimate_edges(jobs: [Job], today: Day) -> Edges {
  blank = jobs.filter(job => job.stated(today).estimate is none)
  estimated = jobs.filter_map(job => (job, try job.stated(today).estimate))
  passed = estimated.filter(((job, _)) => job.standing_estimate(today) is none)
  [
    (
      "estimate: withdrawn",
      blank.any(
        job => job.statements.any((date, past) => date < today and past.estimate is not none)
      ),
    ),
    (
      "estimate: equals Actual",
      estimated.any(((job, estimate)) => estimate == job.spent(today) and estimate > 0),
    ),
    (
      "estimate: passed by a halala",
      passed.any(((job, estimate)) => estimate + 1 == job.spent(today)),
    ),
    ("estimate: below incurred", passed.any(((job, estimate)) => estimate >= job.paid(today))),
    (
      "estimate: passed by payments",
      passed.any(((job, estimate)) => estimate >= job.stated(today).incurred),
    ),
  ]
}

// The edges of the final cost, once an estimate stands.
fn standing_estimate_edges(jobs: [Job], today: Day) -> Edges {
  raised = jobs.filter(
    job => job.standing_estimate(today) is some(estimate) and estimate < job.final_cost(today)
  )
  kept = jobs.filter(job => job.standing_estimate(today) == job.final_cost(today))
  edges: Edges = [
    (
      "estimate: below paid",
      raised.any(
        job => job.final_cost(today) > max(job.stated(today).committed, job.stated(today).incurred)
      ),
    ),
    (
      "estimate: below committed",
      raised.any(
        job => job.final_cost(today) > max(Int(job.stated(today).incurred), job.paid(today))
      ),
    ),
    ("estimate: wins an overrun back", kept.any(job => wins_an_overrun_back(job, today))),
    ("estimate: zero", kept.any(job => job.final_cost(today) == 0 and job.total(today) > 0)),
    ("estimate: not begun", kept.any(job => not job.has_begun(today))),
    ("estimate: finished", kept.any(job => job.finished_on(today) is not none)),
    ("estimate: cancelled", kept.any(job => job.eve_of_cancellation(today) is not none)),
  ]
  edges + Kind.all.map(kind => ("estimate: {kind.word}", kept.any(job => job.kind == kind)))
}

fn wins_an_overrun_back(job: Job, today: Day) -> Bool {
  overrun = job.spent(today) - job.earned(today)
  overrun > 0 and job.final_cost(today) - job.total(today) < overrun
}

fn old_statement_edges(jobs: [Job], today: Day, age: Int) -> Edges {
  owing = jobs.filter(job => job.owes_statement(today, age))
  excused = jobs.filter(
    job => job.last_statement(today) is some(date) and date < today - age and not owing.has(job)
  )
  [
    ("a statement is a day too old", owing.any(job => not job.owes_statement(today, age + 1))),
    (
      "a statement is fresh by a day",
      jobs.any(job => job.owes_statement(today, age - 1) and not owing.has(job)),
    ),
    ("effort owes a statement", owing.any(job => job.kind is :effort)),
    ("finished after an old statement", owing.any(job => job.finished_on(today) is not none)),
    (
      "finished on the day of an old statement",
      excused.any(job => job.finished_on(today) == job.last_statement(today)),
    ),
    (
      "waiting with an old statement",
      excused.any(job => job.total(today) > 0 and not job.has_begun(today)),
    ),
    (
      "cancelled with an old statement",
      excused.any(job => job.eve_of_cancellation(today) is not none),
    ),
  ]
}

fn health_edges(projects: [Row], request: Request) -> Edges {
  (today, age) = (request.today, request.stale_after)
  var edges: Edges = [
    (
      "an index just escapes risk",
      projects.any(row => row.worst_index() == request.at_risk_below and row.grade() == "healthy"),
    ),
    (
      "an index just escapes crisis",
      request.critical_below > 0
        and projects.any(row => row.worst_index() == request.critical_below),
    ),
    ("the forecast waits for effort", projects.any(row => waits_for_effort(row.jobs, today))),
    ("the forecast falls in a pause", projects.any(row => finishes_in_a_pause(row.jobs, today))),
    ("only the final cost is wrong", projects.any(row => row.why() == "forecast over budget")),
    (
      "the CPI explains the final cost",
      projects.any(row => row.is_over_budget() and row.has_poor_cpi()),
    ),
    (
      "a final overrun is just allowed",
      projects.any(
        row => not row.has_poor_cpi()
          and row.final_overrun() > 0
          and row.final_overrun() * 100 == row.budget() * request.overrun_above
      ),
    ),
    ("only the costs are missing", projects.any(row => row.why() == "no costs recorded")),
    ("only a missed date is wrong", projects.any(row => row.why() == "missed its finish date")),
    (
      "stale by one day",
      projects.any(row => row.is_stale() and not model.is_stale(row.jobs, today, age + 1)),
    ),
    (
      "fresh by one day",
      projects.any(row => not row.is_stale() and model.is_stale(row.jobs, today, age - 1)),
    ),
  ]
  for grade in ["CRITICAL", "AT RISK", "STALE", "healthy", "not started"] {
    edges.push((grade, projects.any(row => row.grade() == grade)))
  }

  for reason in [
    "CPI ",
    "SPI ",
    "SPI(t) ",
    "never updated",
    "last updated",
    "no recent update",
    "no recent statement",
  ] {
    edges.push(("ranked first for {reason}", projects.any(row => row.why().starts_with(reason))))
  }

  edges
}

// The forecast is the end of an effort job's plan, although the project as a whole is ahead.
fn waits_for_effort(jobs: [Job], today: Day) -> Bool {
  dates = model.dates(jobs, today) else return false
  not dates.is_finished
    and jobs.sum(job => job.earned(today) - job.planned(today, today)) > 0
    and jobs.any(job => job.kind is :effort and job.plan_end(today) == dates.finish)
}

// Only May, from day 31 to day 61, can be a pause.
fn finishes_in_a_pause(jobs: [Job], today: Day) -> Bool {
  dates = model.dates(jobs, today) else return false
  not dates.is_finished
    and dates.start < 31 <= dates.finish <= 61 < dates.due
    and jobs.all(job => job.planned(61, today) == job.planned(30, today))
}

fn finding_edges(rows: [Row]) -> Edges {
  (ranked, hidden) = (model_report.ranking(rows), model_report.hidden_overruns(rows))
  neighbors = List.filled_by(max(ranked.size - 1, 0), at => (ranked[at], ranked[at + 1]))
  ties =
    neighbors.filter(((a, b)) => a.grade() == b.grade() and a.final_overrun() == b.final_overrun())
  excesses = model_report.overcommitted(rows).map(row => row.excess())
  foreseen = hidden.filter(((row, _)) => not row.has_poor_cpi())
  unlisted = rows.filter(
    row => row.level is :package
      and not row.has_poor_cpi()
      and not hidden.any(((other, _)) => other == row)
  )
  var edges: Edges = [
    ("ranked by delay", ties.any(((a, b)) => a.days_late() != b.days_late())),
    ("ranked by code", ties.any(((a, b)) => a.days_late() == b.days_late())),
    ("several inflated claims", model_report.inflated_claims(rows).size > 1),
    ("commitments differ in their excess", Set.of(excesses).size > 1),
    ("commitments tie in their excess", Set.of(excesses).size < excesses.size),
    ("several hidden overruns", hidden.size > 1),
    (
      "a forecast overrun with a saving so far",
      foreseen.any(((row, _)) => row.spent() < row.earned()),
    ),
    ("a forecast overrun with no budget", foreseen.any(((row, _)) => row.budget() == 0)),
    (
      "a forecast overrun in a poor summary",
      foreseen.any(((row, _)) => rows[row.above[0]].has_poor_cpi()),
    ),
    ("a forecast overrun that no total hides", unlisted.any(row => row.is_over_budget())),
    (
      "a package's forecast overrun is just allowed",
      unlisted.any(
        row => row.final_overrun() > 0
          and row.final_overrun() * 100 == row.budget() * row.request.overrun_above
      ),
    ),
    (
      "hidden through a poor summary",
      hidden.any(((row, _)) => row.level is :package and rows[row.above[0]].has_poor_cpi()),
    ),
  ]
  for level in model_report.Level.all.filter(level => level is not :package) {
    edges.push(("hidden in a {level}", hidden.any(((_, cover)) => cover.level == level)))
  }

  edges
}
