import ./calendar { day, month_of }
import ./disguises { Disguise, disguised }
import ./work { Package }

table valid_text(file: Str) -> Str {
  "projects.csv"   => "program,project,name\nRoads,A,Bridge\n"
  "breakdown.csv"  => "project,code,parent,name,method,quantity\nA,S,,,,\nA,U,S,,units,8\nA,M,,,milestones,\n"
  "budgets.csv"    => "project,package,month,amount\nA,M,2026-04,100.50\n"
  "changes.csv"    => "project,change,package,month,amount,status,approved_on\nA,C1,M,2026-04,-5,approved,2026-03-02\n"
  "milestones.csv" => "project,package,milestone,weight,achieved_on\nA,M,Design,3,\n"
  "progress.csv"   => "project,package,date,percent,installed\nA,M,2026-04-30,12.5,\n"
  "statements.csv" => "project,package,date,committed,incurred,advance\nA,M,2026-04-20,90,8.25,2\n"
  else             => "project,package,date,amount\nA,M,2026-04-09,7\n"
}

// Reads the valid portfolio with one of its files replaced.
fn folder_with(file: Str, text: Str) -> Folder {
  read(name => if name == file { text } else { valid_text(name) }, _ => true)
}

// The mistake that folder_with finds, or "accepted".
fn outcome_with(file: Str, text: Str) -> Text {
  _ = folder_with(file, text) catch mistake {
    return "{mistake.file}:{mistake.line}: {mistake.reason}"
  }

  "accepted"
}

// The outcome with a row added as line 3. A mistake on that line is given as just its reason.
fn outcome_of_row(file: Str, row: Str) -> Text {
  outcome_with(file, valid_text(file) + row).trim_prefix("{file}:3: ")
}

test "a package gets its records from every file" {
  programs = read(name => valid_text(name), _ => true).programs
  expect programs[0].projects[0].elements[1].content == :package(Package {
    method: :milestones([Milestone { weight: 3, achieved_on: none }]),
    budget: [BudgetLine { month: month_of("2026-04"), amount: 100.50 }],
    changes: [
      Change {
        line: BudgetLine { month: month_of("2026-04"), amount: -5 },
        decision: :approved(day("2026-03-02")),
      },
    ],
    updates: [Update { date: day("2026-04-30"), percent: 12.5 }],
    costs: [Cost { date: day("2026-04-09"), amount: 7 }],
    statements: [Statement { date: day("2026-04-20"), committed: 90, incurred: 8.25, advance: 2 }],
  })
}

test "money can't be booked where no total would include it" {
  expect outcome_of_row("costs.csv", "B,M,2026-04-09,7") == "project B isn't in projects.csv"
  expect outcome_of_row("costs.csv", "A,X,2026-04-09,7") == "A has no package X"
  expect outcome_of_row("costs.csv", "A,S,2026-04-09,7")
    == "S is a summary, and only a package has records"
}

test "only a cost may be repeated" {
  expect outcome_of_row("costs.csv", "A,M,2026-04-09,7") == "accepted"
  expect outcome_of_row("budgets.csv", "A,M,2026-04,1") == "M already has a budget for 2026-04"
  expect outcome_of_row("milestones.csv", "A,M,Design,1,") == "M already has the milestone Design"
  expect outcome_of_row("progress.csv", "A,M,2026-04-30,9,")
    == "M already has an update for 2026-04-30"
  expect outcome_of_row("changes.csv", "A,C1,M,2026-04,-5,approved,2026-03-02")
    == "C1 already changes M in 2026-04"
}

test "a statement is for one package on one day" {
  expect outcome_of_row("statements.csv", "A,M,2026-04-20,0,0,0")
    == "M already has a statement for 2026-04-20"
  expect outcome_of_row("statements.csv", each("A,U,2026-04-20,0,0,0", "A,M,2026-04-21,0,0,0"))
    == "accepted"
  expect outcome_of_row("statements.csv", "B,M,2026-04-20,0,0,0")
    == "project B isn't in projects.csv"
  expect outcome_of_row("statements.csv", "A,X,2026-04-20,0,0,0") == "A has no package X"
  expect outcome_of_row("statements.csv", "A,S,2026-04-20,0,0,0")
    == "S is a summary, and only a package has records"
}

test "each of a statement's totals is required, exact and not negative" {
  bad = each("", "-0.01", "1.005")
  expect outcome_of_row("statements.csv", "A,U,2026-04-20,{bad},0,0").starts_with("committed: ")
  expect outcome_of_row("statements.csv", "A,U,2026-04-20,0,{bad},0").starts_with("incurred: ")
  expect outcome_of_row("statements.csv", "A,U,2026-04-20,0,0,{bad}").starts_with("advance: ")
}

test "an approval has to be unambiguous" {
  expect outcome_of_row("changes.csv", "A,C2,M,2026-04,5,approved,")
    == "an approved change needs approved_on"
  expect outcome_of_row("changes.csv", "A,C2,M,2026-04,5,pending,2026-03-02")
    == "only an approved change has approved_on"
  expect outcome_of_row("changes.csv", "A,C1,U,2026-04,5,pending,")
    == "C1 has another status or date on an earlier line"
  expect outcome_of_row("changes.csv", "A,C2,M,2026-04,5,agreed,")
    == "status: must be one of the allowed values (approved, pending, rejected)"
}

test "progress has to suit the method" {
  misplaced = "installed: is needed for the method units, and for no other"
  expect outcome_of_row("progress.csv", each("A,U,2026-04-01,9,", "A,M,2026-04-01,9,2"))
    == misplaced
  expect outcome_of_row("milestones.csv", "A,U,Design,1,") == "U isn't measured by milestones"
}

test "numbers and dates are checked, and never rounded" {
  expect outcome_of_row(
    "budgets.csv",
    each("A,U,2026-04,-1", "A,U,2026-04,1.005", "A,U,2026-04,1e30"),
  ).starts_with("amount: ")
  expect outcome_of_row("progress.csv", "A,M,2026-04-01,-1,").starts_with("percent: ")
  expect outcome_of_row("costs.csv", "A,M,2026-02-30,7").starts_with("date: ")
  expect outcome_of_row("costs.csv", "A,M,1448-07-01,7") == "date: must be Gregorian, from 1900 on"
}

test "no column takes a Hijri date, which would count before its time" {
  (file, row, column) = each(
    ("budgets.csv", "A,U,1448-07,1", "month"),
    ("changes.csv", "A,C2,M,1448-07,5,pending,", "month"),
    ("changes.csv", "A,C2,M,2026-04,5,approved,1448-07-01", "approved_on"),
    ("milestones.csv", "A,M,Build,1,1448-07-01", "achieved_on"),
    ("progress.csv", "A,M,1448-07-01,9,", "date"),
    ("statements.csv", "A,M,1448-07-01,0,0,0", "date"),
  )
  expect outcome_of_row(file, row) == "{column}: must be Gregorian, from 1900 on"
}

test "an amount with a comma is refused, and never read as a smaller one" {
  expect outcome_of_row("costs.csv", "A,M,2026-04-09,1,250.50")
    == "a row has a different number of cells than the header"
  expect outcome_of_row("costs.csv", `A,M,2026-04-09,"1,250"`).starts_with("amount: ")
}

test "between semicolons, a point that may group thousands is refused" {
  (file, header, row, column) = each(
    ("costs.csv", "project;package;date;amount", "A;M;2026-04-09;250.000", "amount"),
    (
      "breakdown.csv",
      "project;code;parent;name;method;quantity",
      "A;U;;;units;1.500\nA;M;;;milestones;",
      "quantity",
    ),
  )
  expect outcome_with(file, "{header}\n{row}\n")
    == "{file}:2: {column}: the point may group thousands (write 1.500 as 1500 or as 1.5000)"
}

test "another column can't get a valid file refused" {
  (file, text) = each(
    (
      "projects.csv",
      "program,project,name,scope\nRoads,A,Bridge,\"Scope:\nPiles; piers\nDeck; ramps\nLights; signs\"\n",
    ),
    ("costs.csv", "project,package,date,amount,note,Note\nA,M,2026-04-09,7,paid,late\n"),
  )
  expect outcome_with(file, text) == "accepted"
}

const estimates_header = "project,package,date,committed,incurred,advance,estimate"

test "an estimate may be blank, and zero isn't a blank" {
  rows = [
    estimates_header.replace("estimate", each("estimate", " Estimate ")),
    "A,M,2026-04-01,0,0,0,1150.25",
    "A,M,2026-04-02,0,0,0,0",
    "A,M,2026-04-03,0,0,0,",
    "A,M,2026-04-04,0,0,0, ",
  ]
  text = rows.join("\n").replace(",", each(",", ";", "\t", "|"))
  folder = folder_with("statements.csv", text)
  expect folder.programs[0].projects[0].elements[1].content is :package(package)
    and package.statements.map(statement => statement.estimate) == [1150.25, 0, none, none]
}

test "an estimate is written like any other amount" {
  bad = each("TBD", "-", "-0.01", "1.005", "1e30", `"1,250"`)
  expect outcome_with("statements.csv", "{estimates_header}\nA,M,2026-04-20,0,0,0,{bad}\n")
    .starts_with("statements.csv:2: estimate: ")

  grouped = "{estimates_header}\nA,M,2026-04-20,0,0,0,1.500\n".replace(",", ";")
  expect outcome_with("statements.csv", grouped)
    .starts_with("statements.csv:2: estimate: the point may group thousands")
}

test "only the estimate's column may be left out, and it can't be repeated" {
  expect outcome_with("statements.csv", estimates_header.replace(",estimate", "")) == "accepted"
  expect outcome_with("statements.csv", estimates_header.replace(",advance", ""))
    == "statements.csv:1: there's no column named advance"
  expect outcome_with("statements.csv", "{estimates_header},estimate")
    == "statements.csv:1: two columns are named estimate"
}

const file_names: List<Text> = [
  "projects.csv", "breakdown.csv", "budgets.csv", "changes.csv", "milestones.csv", "progress.csv",
  "costs.csv", "statements.csv",
]

// A valid file that has all of its columns.
fn full_text(file: Str) -> Text {
  if file != "statements.csv" { return valid_text(file) }
  "{estimates_header}\nA,M,2026-04-20,90,8.25,2,150\n"
}

test "in every file, a disguised heading names its column" (ways: List<Disguise>) {
  separator = each(",", ";", "\t", "|")
  for file in file_names {
    (header, some(rows)) = full_text(file).cut('\n') else panic("it has a header")
    written = header.split(',').map(heading => disguised(heading, ways)).join(",")
    expect folder_with(file, "{written}\n{rows}".replace(",", separator))
      == folder_with(file, full_text(file))
  }
}

test "in every file, a column that's named again in disguise is refused" (ways: List<Disguise>) {
  for file in file_names {
    header = full_text(file).lines()[0]
    for column in header.split(',') {
      expect outcome_with(file, "{header},{disguised(column, ways)}\n")
        == "{file}:1: two columns are named {column}"
    }
  }
}

test "any other spelling is another column, and is ignored" {
  heading = each("estimates", "estimate (SAR)", "esti mate", "esti\u{a0}mate", "estimate\u{ad}")
  text = "{estimates_header.replace("estimate", heading)},{heading}\u{200f}\nA,M,2026-04-20,90,8.25,2,150,TBD\n"
  expect folder_with("statements.csv", text)
    == folder_with("statements.csv", valid_text("statements.csv"))
}

table second_project(file: Str) -> Str {
  "projects.csv"  => "Roads,B,Tunnel"
  "breakdown.csv" => "B,M,,,percent,"
  "changes.csv"   => "B,C1,M,2026-04,5,pending,"
  else            => ""
}

test "approving a change doesn't approve its namesake in another project" {
  projects = read(name => valid_text(name) + second_project(name), _ => true).programs[0].projects
  expect projects[1].elements[0].content is :package(package)
    and package.changes.map(change => change.decision) == [:pending]
}
