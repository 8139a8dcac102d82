// Judges whether a project's updates and statements are recent enough to be believed.
import time { Date }
import ./health { Days }
import ./tracking { Tracking }

pub data Staleness {
  lacks_updates: Bool,
  last_update: Date?,
  owing_updates: List<Text>,     // the codes of the packages that owe an update
  owing_statements: List<Text>,  // the codes of those that owe a statement
}

pub fn Staleness.is_stale(self) -> Bool { @lacks_updates or not @owing_statements.is_empty() }

pub fn Staleness.new(packages: [Tracking], as_of: Date, max_age: Days) -> Staleness {
  claim result.is_stale()
    == (has_gone_quiet(packages, as_of.day_number() - max_age)
      or packages.any(package => owes_statement(package, as_of, max_age)))

  Staleness {
    lacks_updates: lacks_updates(packages, as_of, max_age),
    last_update: packages.filter_map(package => package.last_update).max(),
    owing_updates: codes_of(packages.filter(package => owes_update(package, as_of, max_age))),
    owing_statements: codes_of(packages.filter(package => owes_statement(package, as_of, max_age))),
  }
}

fn codes_of(packages: [Tracking]) -> List<Text> { packages.map(package => package.code) }

// A project that has begun needs a fresh update, and so does each package that's under way, so that
// good news of one package can't cover for silence about the others.
fn lacks_updates(packages: [Tracking], as_of: Date, max_age: Days) -> Bool {
  claim result == has_gone_quiet(packages, as_of.day_number() - max_age)

  has_begun = packages.any(package => package.stage is not :waiting)
  has_news = packages.any(package => has_fresh_update(package, as_of, max_age))
  (has_begun and not has_news) or packages.any(package => owes_update(package, as_of, max_age))
}

fn has_fresh_update(package: Tracking, as_of: Date, max_age: Days) -> Bool {
  package.last_update is some(date) and time.days_between(date, as_of) <= max_age
}

// Level of effort has no progress to report.
fn owes_update(package: Tracking, as_of: Date, max_age: Days) -> Bool {
  package.stage is :under_way
    and not package.is_level_of_effort
    and not has_fresh_update(package, as_of, max_age)
}

// An old statement may leave out work, unless the package is still waiting or had finished by then.
pub fn owes_statement(package: Tracking, as_of: Date, max_age: Days) -> Bool {
  stated_on = package.last_statement else return false
  has_worked_since =
    package.stage is :under_way or (package.finished_on is some(date) and date > stated_on)
  has_worked_since and time.days_between(stated_on, as_of) > max_age
}

pub spec fn has_gone_quiet(packages: [Tracking], since: Int) -> Bool {
  (any package in packages {
    package.stage is :under_way and not package.is_level_of_effort and is_silent(package, since)
  })
    or ((any package in packages { package.stage is not :waiting })
      and (every package in packages { is_silent(package, since) }))
}

pub spec fn is_silent(package: Tracking, since: Int) -> Bool {
  if package.last_update is some(date) { date.day_number() < since } else { true }
}
