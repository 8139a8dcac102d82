// What a project needs to know of a package besides its amounts, for its dates and its staleness.
import time { Date }
import ./baseline { Baseline }
import ./earning { Closing }

pub type Stage = waiting | under_way | finished

pub data Tracking {
  code: Text,
  baseline: Baseline,
  stage: Stage,
  is_level_of_effort: Bool = false,
  last_update: Date? = none,
  last_statement: Date? = none,
  finished_on: Date? = none,
  closing: Closing? = none,  // if it's cancelled
  effort_end: Date? = none,  // when its plan ends, if it's level of effort
}
