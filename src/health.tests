fn judged(signals: Signals) -> Health { judge(signals, Policy {}) }

test "any one index can put a project in trouble" {
  (thousandths, expected) = each(
    (950, Health.healthy),
    (949, Health.at_risk),
    (850, Health.at_risk),
    (849, Health.critical),
  )
  index = ratio.between(thousandths, 1000)
  expect judged(each(Signals { cost: index }, Signals { schedule: index }, Signals { time: index }))
    == expected
}

test "good indexes don't excuse a stale update or a missed finish" {
  good = ratio.between(2, 1)
  expect judged(Signals { cost: good, schedule: good, is_stale: true }) == :stale
  expect judged(Signals { cost: good, schedule: good, is_overdue: true }) == :at_risk
}

expect judged(Signals { cost: ratio.between(1, 2), is_stale: true }) == :critical
expect judged(Signals { has_begun: false }) == :not_started
