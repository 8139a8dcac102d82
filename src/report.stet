// The report that people read. Names are in the last column, where Arabic can't reorder the
// numbers.
import unicode { Align }
import ./money { Sar }
import ./outline { Row }
import ./ratio { Ratio }
import ./rollup { Portfolio, Standing }
import ./schedule

pub fn render(portfolio: Portfolio, with_parts: Bool) -> Text {
  rows = outline.rows(portfolio, with_parts)
  sections = [
    "Earned value report as of {portfolio.as_of}, in SAR\n",
    "PERFORMANCE\n{performance_table(rows)}",
    "FORECAST\n{forecast_table(rows)}",
  ]

  sections.join("\n")
}

fn performance_table(rows: [Row]) -> Text {
  headings = ["", "Planned", "Earned", "Actual", "CPI", "SPI", "SPI(t)", "Health", "Name"]
  layout(headings, 1, 7, rows.map(row => [
    indented_code(row),
    riyals(row.amounts.planned),
    riyals(row.amounts.earned),
    riyals(row.amounts.actual),
    index_text(row.amounts.cost_index()),
    index_text(row.amounts.schedule_index()),
    row.standing.map(standing => index_text(standing.signals.time)) else "",
    row.standing.map(standing => health_text(standing)) else "",
    row.name,
  ]))
}

fn forecast_table(rows: [Row]) -> Text {
  headings = ["", "Budget", "Final cost", "Overrun", "Unapproved", "Due", "Finish", "Days late"]
  layout(headings, 1, 8, rows.map(row => {
    var cells: List<Text> = [
      indented_code(row),
      riyals(row.amounts.budget),
      riyals(row.amounts.forecast),
      riyals(row.amounts.forecast_overrun()),
      riyals(row.amounts.pending),
    ]

    if row.standing?.dates is some(dates) {
      cells += [
        schedule.day_text(dates.due),
        schedule.day_text(dates.finish),
        "{dates.days_late()}",
      ]
      if dates.is_finished { cells.push("finished") }
    }

    cells
  }))
}

// The columns from `first_number` up to `end_of_numbers` are aligned right.
fn layout(headings: [Str], first_number: Int, end_of_numbers: Int, rows: [List<Text>]) -> Text {
  alignments =
    List.filled_by(end_of_numbers, at => if at < first_number { Align.left } else { Align.right })
  unicode.format_table([headings.map(heading => "{heading}")] + rows, alignments)
}

fn indented_code(row: Row) -> Text { "  ".repeat(row.depth) + row.code }
fn riyals(amount: Sar) -> Text { amount.text().with_commas() }
fn index_text(index: Ratio?) -> Text { index?.text() else "-" }

fn health_text(standing: Standing) -> Text {
  is_also_stale = standing.signals.is_stale and standing.health is not :stale
  standing.health.label + if is_also_stale { ", STALE" } else { "" }
}
