// evm FOLDER --as-of DATE
//
// records reads the folder's files, rollup works out the figures, and report prints them.
import cli
import io
import system
import ./health { Days, OverrunPercent, Policy }
import ./money
import ./ratio { Threshold }
import ./records { GregorianDate }
import ./report
import ./rollup
import ./sheet

// Reports the earned value of the projects whose CSV files are in FOLDER.
data Options {
  folder: cli.File,
  as_of: GregorianDate,  // report as at the end of this day, such as 2026-12-31
  detail: Bool,  // list every summary and work package too
  stale_after: Days = Policy {}.stale_after,  // an update or a statement older than this is stale
  at_risk_below: Threshold = Policy {}.at_risk_below,  // an index below this is at risk
  critical_below: Threshold = Policy {}.critical_below,  // an index below this is critical
  overrun_above: OverrunPercent = Policy {}.overrun_above,  // a larger final overrun is at risk
} where critical_below <= at_risk_below, "--critical-below is above --at-risk-below"

Options is cli.Cli {
  folder as "FOLDER"
  as_of as "--as-of DATE"
  stale_after as "--stale-after DAYS"
  at_risk_below as "--at-risk-below INDEX"
  critical_below as "--critical-below INDEX"
  overrun_above as "--overrun-above PERCENT"
}

fn run(options: Options) -> Text {
  folder = options.folder.path()
  on_file =
    records.read(file => io.read_text("{folder}/{file}"), file => io.exists("{folder}/{file}"))
  policy = Policy {
    stale_after: options.stale_after,
    at_risk_below: options.at_risk_below,
    critical_below: options.critical_below,
    overrun_above: options.overrun_above,
  }

  portfolio = rollup.assess(on_file.programs, options.as_of, policy)
  report.render(portfolio, options.detail, on_file.has_statements)
}

fn complain(exit_code: u8, message: Str) -> u8 {
  io.report(exit_code, "evm: {system.unquoted_line(message)}")
}

fn main() -> u8 {
  options = cli.read<Options>("evm") catch e { return cli.report(e) }
  output = run(options) catch failure {
    return match failure {
      sheet.Mistake(e) => complain(1, "{e.file}:{e.line}: {e.reason}")
      rollup.BadPackage(e) => complain(1, "package {e.package} of {e.project}: {e.reason}")
      money.TooLarge(_) => complain(1, "a total is too large")
      io.Error(e) => complain(2, e.unquoted())
    }
  }

  io.with_stdout(print => print(output)) catch e { return complain(3, "output was lost: {e}") }
  0
}
