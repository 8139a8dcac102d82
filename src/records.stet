// Reads each package's budgets, change orders, milestones, progress, costs and statements.
import csv { Csv }
import time { Date, YearMonth }
import ./baseline { BudgetLine, Change, Decision }
import ./breakdown { Breakdown, Code }
import ./earning { Milestone, Percent, PositiveQuantity, Quantity, Update }
import ./money { Amount, Sar }
import ./sheet { Refusal }
import ./work { Cost, Program, Statement }

// A Hijri date such as 1448-07-01 would otherwise pass for a day long ago, so that a change or a
// milestone would count before its time.
pub type GregorianDate = Date where it.year >= 1900, "must be Gregorian, from 1900 on"
type GregorianMonth = YearMonth where it.year >= 1900, "must be Gregorian, from 1900 on"

data BudgetRow { project: Code, package: Code, month: GregorianMonth, amount: Amount }
BudgetRow is Csv

type Status = approved | pending | rejected

data ChangeRow {
  project: Code,
  change: Code,
  package: Code,
  month: GregorianMonth,
  amount: Sar,
  status: Status,
  approved_on: GregorianDate?,
}

ChangeRow is Csv

data MilestoneRow {
  project: Code,
  package: Code,
  milestone: Code,
  weight: PositiveQuantity,
  achieved_on: GregorianDate?,
}

MilestoneRow is Csv

data ProgressRow {
  project: Code,
  package: Code,
  date: GregorianDate,
  percent: Percent,
  installed: Quantity?,
}

ProgressRow is Csv

data CostRow { project: Code, package: Code, date: GregorianDate, amount: Sar }
CostRow is Csv

data StatementRow {
  project: Code,
  package: Code,
  date: GregorianDate,
  committed: Amount,
  incurred: Amount,
  advance: Amount,
  estimate: Amount?,
}

StatementRow is Csv

// `has_statements` is true if their file is there, even with no rows.
pub data Folder { programs: List<Program>, has_statements: Bool }

// `text_of` gives the contents of the file with that name, and `exists` says whether there is one.
pub fn read<E>(text_of: fn(Str) -> Text fails E, exists: fn(Str) -> Bool fails E) -> Folder {
  var tree = breakdown.read(text_of(breakdown.projects_file), text_of(breakdown.elements_file))
  add_budgets(edit tree, "budgets.csv", text_of("budgets.csv"))
  add_changes(edit tree, "changes.csv", text_of("changes.csv"))
  add_milestones(edit tree, "milestones.csv", text_of("milestones.csv"))
  add_progress(edit tree, "progress.csv", text_of("progress.csv"))
  add_costs(edit tree, "costs.csv", text_of("costs.csv"))
  has_statements = exists("statements.csv")
  if has_statements {
    add_statements(edit tree, "statements.csv", text_of("statements.csv"))
  }

  Folder { programs: tree.programs(), has_statements }
}

fn add_budgets(edit tree: Breakdown, file: Str, text: Str) {
  var seen = Set<(Text, Text, YearMonth)>()
  sheet.each_row<BudgetRow>(file, text, (row, _) => {
    if not seen.add((row.project, row.package, row.month)) {
      fail Refusal { reason: "{row.package} already has a budget for {row.month}" }
    }

    tree.package(row.project, row.package).budget
      .push(BudgetLine { month: row.month, amount: row.amount })
  })
}

// A change order has a row for each package and month that it touches, and is decided as a whole.
fn add_changes(edit tree: Breakdown, file: Str, text: Str) {
  var seen = Set<(Text, Text, Text, YearMonth)>(), decisions = Map<(Text, Text), Decision>()
  sheet.each_row<ChangeRow>(file, text, (row, _) => {
    decision = row.decision()
    if decisions.get_or_insert((row.project, row.change), decision) != decision {
      fail Refusal { reason: "{row.change} has another status or date on an earlier line" }
    }

    if not seen.add((row.project, row.change, row.package, row.month)) {
      fail Refusal { reason: "{row.change} already changes {row.package} in {row.month}" }
    }

    line = BudgetLine { month: row.month, amount: row.amount }
    tree.package(row.project, row.package).changes.push(Change { line, decision })
  })
}

fn ChangeRow.decision(self) -> Decision {
  match (@status, @approved_on) {
    (:approved, some(date)) => :approved(date)
    (:pending, none) => :pending
    (:rejected, none) => :rejected
    (:approved, none) => fail Refusal { reason: "an approved change needs approved_on" }
    (_, some(_)) => fail Refusal { reason: "only an approved change has approved_on" }
  }
}

fn add_milestones(edit tree: Breakdown, file: Str, text: Str) {
  var seen = Set<(Text, Text, Text)>()
  sheet.each_row<MilestoneRow>(file, text, (row, _) => {
    if not seen.add((row.project, row.package, row.milestone)) {
      fail Refusal { reason: "{row.package} already has the milestone {row.milestone}" }
    }

    :milestones(milestones) = edit tree.package(row.project, row.package).method
      else fail Refusal { reason: "{row.package} isn't measured by milestones" }
    milestones.push(Milestone { weight: row.weight, achieved_on: row.achieved_on })
  })
}

fn add_progress(edit tree: Breakdown, file: Str, text: Str) {
  var seen = Set<(Text, Text, Date)>()
  sheet.each_row<ProgressRow>(file, text, (row, _) => {
    if not seen.add((row.project, row.package, row.date)) {
      fail Refusal { reason: "{row.package} already has an update for {row.date}" }
    }

    edit package = tree.package(row.project, row.package)
    if (package.method is :reported(:units(_))) != (row.installed is not none) {
      fail Refusal { reason: "installed: is needed for the method units, and for no other" }
    }

    package.updates.push(Update {
      date: row.date,
      percent: row.percent,
      installed: row.installed else 0,
    })
  })
}

// Two invoices can be alike, so a repeated row counts twice.
fn add_costs(edit tree: Breakdown, file: Str, text: Str) {
  sheet.each_row<CostRow>(file, text, (row, _) => {
    tree.package(row.project, row.package).costs.push(Cost { date: row.date, amount: row.amount })
  })
}

fn add_statements(edit tree: Breakdown, file: Str, text: Str) {
  var seen = Set<(Text, Text, Date)>()
  sheet.each_row<StatementRow>(file, text, optional_columns: ["estimate"], (row, _) => {
    if not seen.add((row.project, row.package, row.date)) {
      fail Refusal { reason: "{row.package} already has a statement for {row.date}" }
    }

    tree.package(row.project, row.package).statements.push(Statement {
      date: row.date,
      committed: row.committed,
      incurred: row.incurred,
      advance: row.advance,
      estimate: row.estimate,
    })
  })
}
