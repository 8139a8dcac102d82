// What the cases in this folder share. Each writes a few projects' files, runs the real main on
// them, and checks what it prints.
import server/scenarios { CommandResult, run_command, write_file }
import ../main { on_empty_machine }
import ../model_report { squeezed_lines }

// The rows of one project in each file, without the project's column.
pub data Sheets {
  program: Text = "Roads",
  project: Text = "P",
  name: Text = "Ring road",
  breakdown: List<Text> = ["1,,Works,percent,"],
  budgets: List<Text> = [],
  changes: List<Text> = [],
  milestones: List<Text> = [],
  progress: List<Text> = [],
  costs: List<Text> = [],
  statements: List<Text>? = none,      // there's no such file unless a project has a list
  has_estimates: Bool = false,         // whether that file has their column
  spellings: List<(Text, Text)> = [],  // a heading, and what's written in its place
}

// The same budget for each of the first months of 2026.
pub fn monthly(package: Str, amount: Int, months: Int) -> List<Text> {
  List.filled_by(months, at => "{package},2026-{(at + 1).zero_pad(2)},{amount}")
}

// A year's work that's half done and paid for on June 30. Another payment follows the next day.
pub fn half_done_in_june() -> Sheets {
  Sheets {
    budgets: monthly("1", 100, months: 12),
    progress: ["1,2026-06-30,50,"],
    costs: ["1,2026-06-30,600", "1,2026-07-01,100"],
  }
}

// Two months' work that's half done and paid for on January 31.
pub fn half_done_in_january() -> Sheets {
  Sheets {
    budgets: monthly("1", 1000, months: 2),
    progress: ["1,2026-01-31,50,"],
    costs: ["1,2026-01-31,1000"],
  }
}

pub fn Sheets.with_statements(self, take statements: List<Text>) -> Sheets {
  Sheets { ..self, statements }
}

// Each of these statements ends with a cell for its estimate.
pub fn Sheets.with_estimates(self, take statements: List<Text>) -> Sheets {
  Sheets { ..self, statements, has_estimates: true }
}

fn Sheets.header(self, columns: Str) -> Text {
  var line = "project,{columns}\n"
  for (heading, spelling) in @spellings { line = line.replace(heading, spelling) }
  line
}

// The text of each file, by its name.
pub fn files_of(projects: [Sheets]) -> Map<Text, Text> {
  var files = Map<Text, Text>()
  for sheets in projects {
    for (name, columns, rows) in [
      ("breakdown.csv", "code,parent,name,method,quantity", sheets.breakdown),
      ("projects.csv", "program,name", ["{sheets.program},{sheets.name}"]),
      ("budgets.csv", "package,month,amount", sheets.budgets),
      ("changes.csv", "change,package,month,amount,status,approved_on", sheets.changes),
      ("milestones.csv", "package,milestone,weight,achieved_on", sheets.milestones),
      ("progress.csv", "package,date,percent,installed", sheets.progress),
      ("costs.csv", "package,date,amount", sheets.costs),
    ] {
      edit text = files.get_or_insert(name, sheets.header(columns))
      for row in rows { text.add("{sheets.project},{row}\n") }
    }

    statements = sheets.statements else continue
    totals = "committed,incurred,advance" + if sheets.has_estimates { ",estimate" } else { "" }
    edit text = files.get_or_insert("statements.csv", sheets.header("package,date,{totals}"))
    for row in statements { text.add("{sheets.project},{row}\n") }
  }

  files
}

pub fn run_files(files: Map<Text, Text>, options: Str) -> CommandResult {
  var outcome = CommandResult {}
  on_empty_machine(() => {
    for name, text in files { write_file("in/{name}", text) }
    outcome = run_command("in {options}")
  })

  outcome
}

pub data Report { text: Text }

// The report with its detail, which has to come with no complaint.
pub fn report_on(projects: [Sheets], as_of: Str, options: Str = "") -> Report {
  outcome = run_files(files_of(projects), "--as-of {as_of} --detail {options}")
  expect outcome.exit_code == 0 and outcome.stderr == ""
  Report { text: outcome.stdout }
}

// Expects the report to have these rows, however its columns are padded.
pub fn Report.expect_rows(self, rows: [Str]) {
  printed = squeezed_lines(@text)
  for row in rows { expect printed.has(row) }
}

// Expects exactly these rows of hidden overruns, in this order.
pub fn Report.expect_hidden(self, rows: [Str]) {
  (_, some(rest)) = @text.cut_text("WITH A HEALTHY CPI\n") else panic("every report has the list")
  expect squeezed_lines(rest.cut_text("\n\n").0)[1..] == rows.map(row => Text(row))
}

pub fn expect_refusal(projects: [Sheets], as_of: Str, message: Str) {
  expect run_files(files_of(projects), "--as-of {as_of} --detail")
    == CommandResult { exit_code: 1, stderr: "evm: {message}\n" }
}
