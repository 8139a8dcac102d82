// Programs' names and headings that differ only in case, spaces or invisible characters.
import server/scenarios
import ./sheets { Sheets, expect_refusal, half_done_in_january, report_on }

test "a second spelling of a program's name is refused, and both lines are named" with scenarios {
  names = each(["الطرق", "الطرق", "الطرق\u{200e}"], ["Ring Roads", "RingRoads", "ring\u{a0} roads"])
  projects = List.filled_by(names.size, at => { Sheets { program: names[at], project: "P{at}" } })

  reason = "program: differs from the name on line 2 only in case, spaces or invisible characters"
  expect_refusal(projects, "2026-06-30", "projects.csv:4: {reason}")
}

fn estimated_under(heading: Str, estimate: Str) -> Sheets {
  Sheets {
    ..half_done_in_january().with_estimates(["1,2026-01-31,0,0,0,{estimate}"]),
    spellings: [("estimate", heading)],
  }
}

test "an invisible mark in their heading doesn't drop the estimates" with scenarios {
  report_on([estimated_under("estimate\u{200f}", "5000")], "2026-01-31").expect_rows([
    "P 2,000.00 5,000.00 3,000.00 0.00 2026-02-28 2026-02-28 0",
    "1. P AT RISK 3,000.00 0 forecast over budget",
  ])
}

test "two headings that differ only by an invisible mark are refused" with scenarios {
  sheets = estimated_under("estimate,\u{200e}estimate", "5000,7000")
  expect_refusal([sheets], "2026-01-31", "statements.csv:1: two columns are named estimate")
}

test "disguised headings in several files give the same report" with scenarios {
  plain = estimated_under("estimate", "5000")
  disguised = Sheets {
    ..plain,
    spellings: [
      ("package", "\u{200e}package"),
      ("amount", "Amount\u{a0}"),
      ("estimate", "\u{a0}Esti\u{200b}mate"),
    ],
  }

  expect report_on([disguised], "2026-01-31") == report_on([plain], "2026-01-31")
}
