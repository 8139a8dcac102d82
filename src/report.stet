// The report that people read.
import ./columns { layout }
import ./findings
import ./money { Sar }
import ./outline { Row }
import ./ratio { Ratio }
import ./rollup { Portfolio, Project, Standing }
import ./schedule
import ./staleness { Staleness }

pub fn render(portfolio: Portfolio, with_parts: Bool, has_statements: Bool) -> Text {
  rows = outline.rows(portfolio, with_parts)
  var sections: List<Text> = [
    "Earned value report as of {portfolio.as_of}, in SAR\n",
    "PERFORMANCE\n{performance_table(rows)}",
    "FORECAST\n{forecast_table(rows)}",
  ]

  if has_statements { sections.push("COSTS\n{cost_table(rows)}") }
  sections += [
    "TROUBLED PROJECTS, WORST FIRST\n{ranking_table(portfolio)}",
    "OVERRUNS HIDDEN INSIDE TOTALS WITH A HEALTHY CPI\n{overrun_table(portfolio)}",
    "PROGRESS CLAIMED BUT NOT EARNED\n{claim_table(portfolio)}",
  ]

  if has_statements {
    sections.push("PACKAGES COMMITTED ABOVE BUDGET\n{commitment_table(portfolio)}")
  }

  sections.join("\n")
}

fn performance_table(rows: [Row]) -> Text {
  headings = ["", "Planned", "Earned", "Actual", "CPI", "SPI", "SPI(t)", "Health", "Name"]
  layout(headings, 1, 7, rows.map(row => [
    indented_code(row),
    riyals(row.amounts.planned),
    riyals(row.amounts.earned),
    riyals(row.amounts.actual),
    index_text(row.amounts.cost_index()),
    index_text(row.amounts.schedule_index()),
    row.standing.map(standing => index_text(standing.signals.time)) else "",
    row.standing.map(standing => health_text(standing)) else "",
    row.name,
  ]))
}

fn forecast_table(rows: [Row]) -> Text {
  headings = ["", "Budget", "Final cost", "Overrun", "Unapproved", "Due", "Finish", "Days late"]
  layout(headings, 1, 8, rows.map(row => {
    var cells: List<Text> = [
      indented_code(row),
      riyals(row.amounts.budget),
      riyals(row.amounts.final_cost),
      riyals(row.amounts.final_overrun()),
      riyals(row.amounts.unapproved),
    ]

    if row.standing?.dates is some(dates) {
      cells += [
        schedule.day_text(dates.due),
        schedule.day_text(dates.finish),
        "{dates.days_late()}",
      ]
      if dates.is_finished { cells.push("finished") }
    }

    cells
  }))
}

fn cost_table(rows: [Row]) -> Text {
  headings = ["", "Paid", "Advance", "Unpaid", "Actual", "Committed"]
  layout(headings, 1, 6, rows.map(row => [
    indented_code(row),
    riyals(row.amounts.paid),
    riyals(row.amounts.advance),
    riyals(row.amounts.unpaid),
    riyals(row.amounts.actual),
    riyals(row.amounts.committed),
  ]))
}

fn ranking_table(portfolio: Portfolio) -> Text {
  var rows = List<List<Text>>()
  for at, project in findings.troubled_projects(portfolio) {
    rows.push([
      "{at + 1}. {project.code}",
      health_text(project.standing),
      riyals(project.standing.amounts.final_overrun()),
      project.standing.dates.map(dates => "{dates.days_late()}") else "-",
      concerns(project, portfolio.policy.at_risk_below).join("; "),
    ])
  }

  layout(["", "Health", "Final overrun", "Days late", "Why"], 2, 4, rows)
}

fn concerns(project: Project, threshold: ratio.Threshold) -> List<Text> {
  signals = project.standing.signals
  var reasons = List<Text>()
  for (name, index) in [
    ("CPI", signals.cost),
    ("SPI", signals.schedule),
    ("SPI(t)", signals.time),
  ] {
    if ratio.is_below(index, threshold) { reasons.push("{name} {index_text(index)}") }
  }

  if signals.is_over_budget and not ratio.is_below(signals.cost, threshold) {
    reasons.push("forecast over budget")
  }

  if signals.is_overdue { reasons.push("missed its finish date") }
  if signals.lacks_costs { reasons.push("no costs recorded") }
  staleness = project.staleness
  if staleness.lacks_updates { reasons.push(silence_text(staleness)) }
  if not staleness.owing_statements.is_empty() {
    reasons.push("no recent statement for package {staleness.owing_statements.join(", ")}")
  }

  reasons
}

fn silence_text(staleness: Staleness) -> Text {
  last_update = staleness.last_update else return "never updated"
  if staleness.owing_updates.is_empty() { return "last updated on {last_update}" }
  "no recent update for package {staleness.owing_updates.join(", ")}"
}

fn overrun_table(portfolio: Portfolio) -> Text {
  headings = ["", "Inside", "Total's CPI", "Own CPI", "Overrun so far", "Final overrun", "Name"]
  layout(headings, 2, 6, findings.hidden_overruns(portfolio).map(hidden => [
    hidden.subject.label,
    hidden.total.label,
    index_text(hidden.total.amounts.cost_index()),
    index_text(hidden.subject.amounts.cost_index()),
    riyals(hidden.subject.amounts.overrun_to_date()),
    riyals(hidden.subject.amounts.final_overrun()),
    hidden.subject.name,
  ]))
}

fn claim_table(portfolio: Portfolio) -> Text {
  headings = ["", "Claimed", "Earned", "Gap", "Name"]
  layout(headings, 1, 4, findings.inflated_claims(portfolio).map(package => [
    package.label,
    riyals(package.amounts.claimed),
    riyals(package.amounts.earned),
    riyals(package.amounts.claimed - package.amounts.earned),
    package.name,
  ]))
}

fn commitment_table(portfolio: Portfolio) -> Text {
  headings = ["", "Budget", "Committed", "Excess", "Unapproved", "Name"]
  layout(headings, 1, 5, findings.overcommitted(portfolio).map(package => [
    package.label,
    riyals(package.amounts.budget),
    riyals(package.amounts.committed),
    riyals(package.amounts.committed - package.amounts.budget),
    riyals(package.amounts.unapproved),
    package.name,
  ]))
}

fn indented_code(row: Row) -> Text { "  ".repeat(row.depth) + row.code }
fn riyals(amount: Sar) -> Text { amount.text().with_commas() }
fn index_text(index: Ratio?) -> Text { index?.text() else "-" }

fn health_text(standing: Standing) -> Text {
  claim result.ends_with("STALE") == (standing.signals.is_stale or standing.health is :stale)
  claim result.starts_with("healthy") == (standing.health is :healthy)

  is_also_stale = standing.signals.is_stale and standing.health is not :stale
  standing.health.label + if is_also_stale { ", STALE" } else { "" }
}
