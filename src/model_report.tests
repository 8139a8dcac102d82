// The whole report that README.md's rules give for the model's jobs, with one space between cells.
// Like the model, it shares no code with the program.
import ./model { Day, Job, date_text }

pub type Hundredths = Int where 0 <= it <= 120
pub type Age = Int where 0 <= it <= 60
pub type Tolerance = Int where 0 <= it <= 1000

// What the command line asks for.
pub data Request {
  today: Day,
  stale_after: Age = 35,
  at_risk_below: Hundredths = 95,
  critical_below: Hundredths = 85,
  overrun_above: Tolerance = 10,
} where critical_below <= at_risk_below

pub type Level = portfolio | program | project | summary | package

// A row of the report, and all of the jobs below it. `above` has the positions of the totals that
// include it, with the nearest first.
pub data Row { level: Level, code: Text, above: List<Int>, jobs: List<Job>, request: Request }

pub fn rows_of(jobs: [Job], request: Request) -> List<Row> {
  var rows: List<Row> = [Row { level: :portfolio, code: "Portfolio", above: [], jobs, request }]
  for program in [1, 0] {
    program_at = add_row(edit rows, 0, :program, "G{program}", job => job.project / 2 == program)
    for project in model.project_order.filter(project => project / 2 == program) {
      at = add_row(edit rows, program_at, :project, "P{project}", job => job.project == project)
      add_breakdown(edit rows, at, 0)
    }
  }

  rows
}

// Adds a row for some of its parent's jobs, and returns its position.
fn add_row(
  edit rows: List<Row>,
  parent: Int,
  level: Level,
  code: Str,
  has: fn(Job) -> Bool,
) -> Int {
  (jobs, request) = (rows[parent].jobs.filter(job => has(job)), rows[parent].request)
  rows.push(Row { level, code, above: [parent] + rows[parent].above, jobs, request })
  rows.size - 1
}

fn add_breakdown(edit rows: List<Row>, parent: Int, depth: Int) {
  jobs = copy rows[parent].jobs
  for job in jobs.filter(job => job.path.size == depth) {
    _ = add_row(edit rows, parent, :package, "J{job.number}", other => other.number == job.number)
  }

  for path in Set.of(
    jobs.filter(job => job.path.size > depth).map(job => copy job.path[..=depth])
  ) {
    code = model.summary_code(path)
    at = add_row(edit rows, parent, :summary, code, job => job.path.first_items(depth + 1) == path)
    add_breakdown(edit rows, at, depth + 1)
  }
}

pub fn Row.budget(self) -> Int { @jobs.sum(job => job.total(@request.today)) }

pub fn Row.planned(self) -> Int {
  @jobs.sum(job => job.planned(@request.today, @request.today))
}

pub fn Row.earned(self) -> Int { @jobs.sum(job => job.earned(@request.today)) }
pub fn Row.claimed(self) -> Int { @jobs.sum(job => job.claimed(@request.today)) }
pub fn Row.spent(self) -> Int { @jobs.sum(job => job.spent(@request.today)) }
pub fn Row.committed(self) -> Int { @jobs.sum(job => Int(job.stated(@request.today).committed)) }
pub fn Row.excess(self) -> Int { @committed() - @budget() }
pub fn Row.unapproved(self) -> Int { @jobs.sum(job => job.unapproved(@request.today)) }

pub fn Row.final_overrun(self) -> Int {
  @jobs.sum(job => job.final_cost(@request.today)) - @budget()
}

fn Row.projects(self) -> List<List<Job>> {
  model.project_order.map(project => @jobs.filter(job => job.project == project))
}

pub fn Row.is_stale(self) -> Bool {
  @projects().any(jobs => model.is_stale(jobs, @request.today, @request.stale_after))
}

pub fn Row.dates(self) -> model.Dates? {
  projects = @projects().filter_map(jobs => model.dates(jobs, @request.today))
  var whole = try projects.first()
  for project in projects {
    if project.start < whole.start { whole.start = project.start }
    if project.due > whole.due { whole.due = project.due }
    if project.finish > whole.finish { whole.finish = project.finish }
    if not project.is_finished { whole.is_finished = false }
  }

  whole
}

pub fn Row.days_late(self) -> Int? { @dates().map(dates => dates.finish - dates.due) }

pub fn Row.is_overdue(self) -> Bool {
  @earned() < @budget() and @dates() is some(dates) and dates.due <= @request.today
}

pub fn Row.is_over_budget(self) -> Bool {
  @final_overrun() > @budget() * @request.overrun_above / 100
}

fn Row.lacks_costs(self) -> Bool { @earned() > 0 and @spent() == 0 }

fn index(amount: Int, base: Int) -> Int? {
  if base > 0 { amount * 100 / base } else { none }
}

pub fn Row.cost_index(self) -> Int? { index(@earned(), @spent()) }

const index_names = ["CPI", "SPI", "SPI(t)"]

// In hundredths, and in the order of their names.
pub fn Row.indexes(self) -> List<Int?> {
  time_index = if @dates() is some(dates) {
    index(dates.due + 1 - dates.start, dates.finish + 1 - dates.start)
  } else {
    none
  }

  [@cost_index(), index(@earned(), @planned()), time_index]
}

pub fn Row.worst_index(self) -> Int? { @indexes().filter_map(known => known).min() }

pub fn Row.grade(self) -> Text {
  if @worst_index() is some(worst) and worst < @request.at_risk_below {
    return if worst < @request.critical_below { "CRITICAL" } else { "AT RISK" }
  }

  if @is_over_budget() or @is_overdue() or @lacks_costs() { return "AT RISK" }
  if @is_stale() { return "STALE" }
  if @jobs.any(job => job.has_begun(@request.today)) { "healthy" } else { "not started" }
}

// Each sort is stable, so the last one counts most.
pub fn ranking(rows: [Row]) -> List<Row> {
  var projects = rows.filter(row => row.level is :project)
  projects.sort_by(row => row.code[..])
  projects.sort_by(row => -(row.days_late() else 0))
  projects.sort_by(row => -row.final_overrun())
  ["CRITICAL", "AT RISK", "STALE"].flat_map(grade => projects.filter(row => row.grade() == grade))
}

pub fn Row.has_poor_cpi(self) -> Bool {
  @cost_index() is some(cost) and cost < @request.at_risk_below
}

// Each hidden overrun, with the nearest total that hides it.
pub fn hidden_overruns(rows: [Row]) -> List<(Row, Row)> {
  costly =
    rows.filter(row => row.has_poor_cpi() or (row.level is :package and row.is_over_budget()))
  hidden = costly.filter_map(row => {
    cover = try row.above.first_where(
      at => not rows[at].has_poor_cpi() and can_hide(rows[at].level, row.level)
    )
    (row, rows[cover])
  })

  hidden.sorted_by(((row, _)) => row.earned() - row.spent())
}

table can_hide(total: Level, overrun: Level) -> Bool {
  :summary or :project   | :package => true
  :program or :portfolio | :project => true
  _                      | _        => false
}

pub fn inflated_claims(rows: [Row]) -> List<Row> {
  inflated = rows.filter(row => row.level is :package and row.claimed() > row.earned())
  inflated.sorted_by(row => row.earned() - row.claimed())
}

pub fn overcommitted(rows: [Row]) -> List<Row> {
  rows.filter(row => row.level is :package and row.excess() > 0).sorted_by(row => -row.excess())
}

pub fn lines(rows: [Row], with_detail: Bool) -> List<Text> {
  listed = rows.filter(row => with_detail or not row.is_detail())
  var sections: List<Text> = [
    section(
      "PERFORMANCE",
      "Planned Earned Actual CPI SPI SPI(t) Health Name",
      listed.map(row => row.performance_line()),
    ),
    section(
      "FORECAST",
      "Budget Final cost Overrun Unapproved Due Finish Days late",
      listed.map(row => row.forecast_line()),
    ),
    section(
      "TROUBLED PROJECTS, WORST FIRST",
      "Health Final overrun Days late Why",
      ranking_lines(ranking(rows)),
    ),
    section(
      "OVERRUNS HIDDEN INSIDE TOTALS WITH A HEALTHY CPI",
      "Inside Total's CPI Own CPI Overrun so far Final overrun Name",
      hidden_overruns(rows).map(((row, cover)) => row.overrun_line(cover)),
    ),
    section(
      "PROGRESS CLAIMED BUT NOT EARNED",
      "Claimed Earned Gap Name",
      inflated_claims(rows).map(row => row.claim_line()),
    ),
  ]

  if model.has_statements(rows[0].jobs) {
    costs = listed.map(row => row.cost_line())
    sections.insert(2, section("COSTS", "Paid Advance Unpaid Actual Committed", costs))
    sections.push(
      section(
        "PACKAGES COMMITTED ABOVE BUDGET",
        "Budget Committed Excess Unapproved Name",
        overcommitted(rows).map(row => row.commitment_line()),
      )
    )
  }

  squeezed_lines(
    "Earned value report as of {date_text(rows[0].request.today)}, in SAR\n\n{sections.join("\n\n")}"
  )
}

pub fn squeezed_lines(text: Str) -> List<Text> {
  text.lines().map(line => line.words().list().join(" "))
}

fn section(title: Str, headings: Str, body: [Text]) -> Text {
  if body.is_empty() { "{title}\nNone." } else { "{title}\n{headings}\n{body.join("\n")}" }
}

fn Row.is_detail(self) -> Bool { @level is :summary | :package }

fn Row.label(self) -> Text {
  if @is_detail() { "P{@jobs[0].project} {@code}" } else { @code }
}

fn Row.name(self) -> Text {
  if @level is :portfolio | :program { "" } else { "Name of {@label()}" }
}

fn Row.health(self) -> Text {
  grade = @grade()
  if @is_stale() and grade != "STALE" { "{grade}, STALE" } else { grade }
}

fn Row.performance_line(self) -> Text {
  indexes = @indexes().map(known => index_text(known))
  judgment = if @is_detail() { indexes[..2].join(" ") } else { "{indexes.join(" ")} {@health()}" }
  "{@code} {riyals([@planned(), @earned(), @spent()])} {judgment} {@name()}"
}

fn Row.forecast_line(self) -> Text {
  amounts = riyals([@budget(), @budget() + @final_overrun(), @final_overrun(), @unapproved()])
  var line = "{@code} {amounts}"
  if not @is_detail() and @dates() is some(dates) {
    line.add(" {date_text(dates.due)} {date_text(dates.finish)} {dates.finish - dates.due}")
    if dates.is_finished { line.add(" finished") }
  }

  line
}

fn Row.cost_line(self) -> Text {
  paid = @jobs.sum(job => job.paid(@request.today))
  advance = @jobs.sum(job => Int(job.stated(@request.today).advance))
  unpaid = @jobs.sum(job => job.unpaid(@request.today))
  "{@code} {riyals([paid, advance, unpaid, @spent(), @committed()])}"
}

fn ranking_lines(ranked: [Row]) -> List<Text> {
  List.filled_by(ranked.size, at => {
    row = ranked[at]
    days_late = row.days_late().map(days => "{days}") else "-"
    "{at + 1}. {row.code} {row.health()} {riyals([row.final_overrun()])} {days_late} {row.why()}"
  })
}

pub fn Row.why(self) -> Text {
  var reasons = List<Text>()
  for at, known in @indexes() {
    if known is some(low) and low < @request.at_risk_below {
      reasons.push("{index_names[at]} {decimal(low)}")
    }
  }

  if @is_over_budget() and not reasons.any(reason => reason.starts_with("CPI")) {
    reasons.push("forecast over budget")
  }

  if @is_overdue() { reasons.push("missed its finish date") }
  if @lacks_costs() { reasons.push("no costs recorded") }
  if model.lacks_updates(@jobs, @request.today, @request.stale_after) { reasons.push(@why_stale()) }
  owing = @jobs.filter(job => job.owes_statement(@request.today, @request.stale_after))
  if not owing.is_empty() {
    reasons.push("no recent statement for package {@codes_of(owing)}")
  }

  reasons.join("; ")
}

fn Row.why_stale(self) -> Text {
  last = @jobs.filter_map(job => job.last_update(@request.today)).max() else return "never updated"
  owing = @jobs.filter(job => job.owes_update(@request.today, @request.stale_after))
  if owing.is_empty() { return "last updated on {date_text(last)}" }
  "no recent update for package {@codes_of(owing)}"
}

// In the report's order.
fn Row.codes_of(self, jobs: [Job]) -> Text {
  listed = rows_of(@jobs, @request).filter(row => row.level is :package and jobs.has(row.jobs[0]))
  listed.map(row => row.code).join(", ")
}

fn Row.overrun_line(self, cover: Row) -> Text {
  indexes = "{index_text(cover.cost_index())} {index_text(@cost_index())}"
  "{@label()} {cover.label()} {indexes} {riyals([@spent() - @earned(), @final_overrun()])} {@name()}"
}

fn Row.claim_line(self) -> Text {
  "{@label()} {riyals([@claimed(), @earned(), @claimed() - @earned()])} {@name()}"
}

fn Row.commitment_line(self) -> Text {
  "{@label()} {riyals([@budget(), @committed(), @excess(), @unapproved()])} {@name()}"
}

fn index_text(hundredths: Int?) -> Text { hundredths.map(known => decimal(known)) else "-" }

pub fn decimal(hundredths: Int) -> Text {
  sign = if hundredths < 0 { "-" } else { "" }
  "{sign}{hundredths.abs() / 100}.{(hundredths.abs() % 100).zero_pad(2)}"
}

fn riyals(halalas: [Int]) -> Text {
  halalas.map(amount => decimal(amount).with_commas()).join(" ")
}
