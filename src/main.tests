// These tests run the real main on a simulated machine, with the example's files. Those in cases/
// run it on small portfolios, and have a file for each subject.
import server/scenarios { CommandResult, run_command, write_file }
import ./viewer

const example_files = embed "../example/"
const example_report: Str = embed "../test/example.txt"

pub fn on_empty_machine(scene: fn()) { scenarios.run(main, autostart: false, scene) }

// Runs a test's commands on a machine that has the example in the folder `in`.
fn with_example(scene: fn()) {
  on_empty_machine(() => {
    for (name, contents) in example_files { write_file("in/{name}", contents) }
    scene()
  })
}

fn year_end(options: Str = "") -> CommandResult { run_command("in --as-of 2026-12-31 {options}") }

fn first_row(code: Str, options: Str) -> Text {
  output = year_end(options).stdout
  output.lines().first_where(line => line.words().first() == code) else panic("it's in the example")
}

test "the example's report" with scenarios {
  with_example(() => {
    expect year_end("--detail") == CommandResult { stdout: example_report }
    expect not year_end().stdout.contains("Civil works")
  })
}

test "a program with an Arabic name has its figures under their own headings" with scenarios {
  with_example(() => {
    projects = scenarios.read_file("in/projects.csv") else panic("it's in the example")
    write_file("in/projects.csv", projects.replace("Roads", "الطرق"))
    report = year_end("--detail").stdout
    expect report.lines().filter(line => not viewer.keeps_cells_in_order(line)) == []
    expect viewer.visible(report) == example_report.replace("Roads", "الطرق")
  })
}

test "the options move the thresholds" with scenarios {
  with_example(() => {
    expect first_row("PERMIT", "--stale-after 62").contains("STALE")
    expect first_row("PERMIT", "--stale-after 63").contains("healthy")
    expect first_row("DATA", "--at-risk-below 0.9").contains("healthy")
    expect first_row("DATA", "--critical-below 0.91").contains("CRITICAL")
    expect first_row("Roads", "--overrun-above 3").contains("AT RISK")
    expect first_row("Roads", "--overrun-above {each(4, 1000)}").contains("healthy")
  })
}

test "the ranking says why a project is stale or overdue" with scenarios {
  with_example(() => {
    expect run_command("in --as-of 2027-03-31").stdout
      .contains("missed its finish date; never updated\n")
    write_file(
      "in/progress.csv",
      "project,package,date,percent,installed\nDATA,1,2026-11-20,100,\n",
    )
    expect year_end().stdout.contains("  last updated on 2026-11-20\n")
  })
}

test "a list with nothing in it says so" with scenarios {
  with_example(() => {
    expect run_command("in --as-of 2026-01-01").stdout.count("\nNone.\n") == 3
  })
}

test "bad records exit with 1, and print no report" with scenarios {
  huge = "2026-12-01,50000000000000000"
  (rows, message) = each(
    (Text("RING,9,2026-12-01,5"), "costs.csv:2: RING has no package 9"),
    (Text("RING,2,2026-12-01,-5"), "package 2 of RING: credits exceed costs on 2026-12-31"),
    ("RING,2,{huge}", "package 2 of RING: a total or a forecast is too large"),
    ("WADI,1,{huge}\nARCHIVE,1,{huge}", "a total is too large"),
  )

  with_example(() => {
    write_file("in/costs.csv", "project,package,date,amount\n{rows}\n")
    expect year_end() == CommandResult { exit_code: 1, stderr: "evm: {message}\n" }
  })
}

test "a bad command line or a missing file exits with 2" with scenarios {
  with_example(() => {
    expect run_command("out --as-of 2026-12-31")
      == CommandResult { exit_code: 2, stderr: "evm: out/projects.csv: no such file or folder\n" }
    expect run_command("in").exit_code == 2
    expect run_command("in --as-of 1448-07-01").exit_code == 2
    expect year_end("--stale-after -1").exit_code == 2
    expect year_end("--critical-below 0.96").exit_code == 2
    for percent in ["-1", "1001", "10.5"] {
      expect year_end("--overrun-above {percent}").exit_code == 2
    }
  })
}

test "a statements file that's there but can't be read exits with 2" with scenarios {
  with_example(() => {
    path = each("in/statements.csv", "in/statements.csv/inside")
    write_file(path, [u8(0xff)])
    outcome = year_end()
    expect outcome.exit_code == 2 and outcome.stdout == ""
    expect outcome.stderr.starts_with("evm: in/statements.csv: ")
  })
}
