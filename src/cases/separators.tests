// Files as different spreadsheets save them.
import server/scenarios { CommandResult }
import ./sheets { Report, files_of, half_done_in_january, run_files }

fn run_with_second_payment(amount: Str) -> CommandResult {
  var files = files_of([half_done_in_january()])
  files["projects.csv"] = "\u{feff}Program;Project;Name\r\nRoads;P;Ring road, east\r\n;;\r\n"
  files["budgets.csv"] =
    "month\tamount\tproject\tpackage\n2026-01\t1000\tP\t1\n2026-02\t 1000 \tP\t1\n"
  files["progress.csv"] =
    "project|package|date|percent|installed|note\nP|1|2026-01-31|50||on site; dry\n"
  files["costs.csv"] = "project;package;date;amount\nP;1;2026-01-31;1000\nP;1;2026-01-31;{amount}\n"
  run_files(files, "--as-of 2026-01-31")
}

test "each file may have its own separator, line ends and order of columns" with scenarios {
  outcome = run_with_second_payment("1.5000")
  expect outcome.exit_code == 0 and outcome.stderr == ""
  Report { text: outcome.stdout }.expect_rows([
    "P 1,000.00 1,000.00 1,001.50 0.99 1.00 1.00 healthy Ring road, east",
    "P 2,000.00 2,003.00 3.00 0.00 2026-02-28 2026-02-28 0",
  ])
}

test "between semicolons, a payment of 1.500 stops the report" with scenarios {
  reason = "amount: the point may group thousands (write 1.500 as 1500 or as 1.5000)"
  expect run_with_second_payment("1.500")
    == CommandResult { exit_code: 1, stderr: "evm: costs.csv:3: {reason}\n" }
}
