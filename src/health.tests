import ./calendar { day }

fn judged(signals: Signals) -> Health { judge(signals, Policy {}) }

test "any one index can put a project in trouble" {
  (thousandths, expected) = each(
    (950, Health.healthy),
    (949, Health.at_risk),
    (850, Health.at_risk),
    (849, Health.critical),
  )
  index = ratio.between(thousandths, 1000)
  expect judged(each(Signals { cost: index }, Signals { schedule: index }, Signals { time: index }))
    == expected
}

test "good indexes don't excuse a stale update or a missed finish" {
  good = ratio.between(2, 1)
  expect judged(Signals { cost: good, schedule: good, is_stale: true }) == :stale
  expect judged(Signals { cost: good, schedule: good, is_overdue: true }) == :at_risk
}

expect judged(Signals { cost: ratio.between(1, 2), is_stale: true }) == :critical
expect judged(Signals { has_begun: false }) == :not_started

fn updated(stage: Stage, date: Str?) -> Reporting {
  Reporting { stage, is_level_of_effort: false, last_update: date.map(text => day(text)) }
}

fn is_stale_in_april(packages: [Reporting]) -> Bool { is_stale(packages, day("2026-04-30"), 35) }

test "an update is fresh for exactly the allowed days" {
  expect not is_stale_in_april([updated(:under_way, "2026-03-26")])
  expect is_stale_in_april([updated(:under_way, "2026-03-25")])
  expect is_stale_in_april([updated(:under_way, none)])
}

test "one fresh package doesn't cover for another that's under way" {
  fresh = updated(:under_way, "2026-04-30")
  effort = Reporting { stage: :under_way, is_level_of_effort: true, last_update: none }
  expect is_stale_in_april([fresh, updated(:under_way, "2026-01-31")])
  expect not is_stale_in_april([
    fresh,
    effort,
    updated(:finished, "2026-01-31"),
    updated(:waiting, none),
  ])
  expect is_stale_in_april([effort, updated(:finished, "2026-01-31")])
}

test "a project that hasn't begun owes no update" {
  expect not is_stale_in_april([updated(:waiting, none)]) and not is_stale_in_april([])
}
