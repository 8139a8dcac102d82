// Judges whether a project, or a group of them, is in trouble.
import ./ratio { Ratio, Threshold }

pub type Days = Int where it >= 0
pub type OverrunPercent = Int where 0 <= it <= 1000

pub data Policy {
  stale_after: Days = 35,
  at_risk_below: Threshold = 0.95,
  critical_below: Threshold = 0.85,
  overrun_above: OverrunPercent = 10,
}

// The worst comes first, and the ranking relies on that.
pub table Health | label: Str    | is_troubled: Bool {
  critical       | "CRITICAL"    | true
  at_risk        | "AT RISK"     | true
  stale          | "STALE"       | true
  not_started    | "not started" | false
  healthy        | "healthy"     | false
}

pub data Signals {
  cost: Ratio? = none,
  schedule: Ratio? = none,
  time: Ratio? = none,
  has_begun: Bool = true,
  is_over_budget: Bool = false,  // the final overrun is more than the policy allows
  is_overdue: Bool = false,
  lacks_costs: Bool = false,  // value has been earned, but there's no cost to judge it by
  is_stale: Bool = false,
}

pub fn judge(signals: Signals, policy: Policy) -> Health {
  claim if signals.is_stale or signals.is_overdue { result is not :healthy and result.is_troubled }

  if signals.has_index_below(policy.critical_below) { return :critical }
  if signals.has_index_below(policy.at_risk_below) { return :at_risk }
  if signals.is_over_budget or signals.is_overdue or signals.lacks_costs { return :at_risk }
  if signals.is_stale { return :stale }
  if signals.has_begun { :healthy } else { :not_started }
}

fn Signals.has_index_below(self, threshold: Threshold) -> Bool {
  [@cost, @schedule, @time].any(index => ratio.is_below(index, threshold))
}
