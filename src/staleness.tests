import ./baseline { Baseline }
import ./calendar { day }
import ./tracking { Stage }

fn updated(stage: Stage, date: Str?) -> Tracking {
  baseline = Baseline([], [], day("2026-04-30"))
  Tracking { code: "1", baseline, stage, last_update: date.map(text => day(text)) }
}

fn is_stale_in_april(packages: [Tracking]) -> Bool {
  Staleness(packages, day("2026-04-30"), 35).is_stale()
}

test "an update is fresh for exactly the allowed days" {
  expect not is_stale_in_april([updated(:under_way, "2026-03-26")])
  expect is_stale_in_april([updated(:under_way, "2026-03-25")])
  expect is_stale_in_april([updated(:under_way, none)])
}

test "one fresh package doesn't cover for another that's under way" {
  fresh = updated(:under_way, "2026-04-30")
  effort = Tracking { ..updated(:under_way, none), is_level_of_effort: true }
  expect is_stale_in_april([fresh, updated(:under_way, "2026-01-31")])
  expect not is_stale_in_april([
    fresh,
    effort,
    updated(:finished, "2026-01-31"),
    updated(:waiting, none),
  ])
  expect is_stale_in_april([effort, updated(:finished, "2026-01-31")])
}

test "a project that hasn't begun owes no update" {
  expect not is_stale_in_april([updated(:waiting, none)]) and not is_stale_in_april([])
}
