// Why a project's list of Tracking can stand in for its packages' records.
part of rollup

spec fn tracks(packages: [Tracking], leaves: [work.Leaf], as_of: Date) -> Bool {
  packages.size == leaves.size
    and every i in 0..leaves.size { follows(packages[i], leaves[i], as_of) }
}

spec fn follows(tracked: Tracking, leaf: work.Leaf, as_of: Date) -> Bool {
  opaque

  package = leaf.package
  tracked.code == leaf.code
    and figures.of_package(package, as_of) returns _
    and Baseline(package.budget, package.changes, as_of) returns approved
    and tracked.baseline == approved
    and earning.finished_on(package.method, package.updates, approved, as_of) returns date
    and tracked.finished_on == date
    and earning.closing(package.method, package.updates, approved) returns closing
    and tracked.closing == closing
    and tracked.effort_end
      == (if package.method is :level_of_effort { approved.plan_end() } else { none })
    and tracked.last_update == earning.latest(package.updates, as_of)?.date
    and tracked.last_statement == package.statement_on(as_of)?.date
    and tracked.is_level_of_effort == (package.method is :level_of_effort)
    and tracked.stage == stage_of(package, as_of)
}

spec fn stage_of(package: work.Package, as_of: Date) -> Stage {
  if not shows_work(package, as_of) { return :waiting }
  if has_work_left(package, as_of) { :under_way } else { :finished }
}

spec fn Standing.is_dated_from(self, leaves: [work.Leaf], as_of: Date) -> Bool {
  any packages: List<Tracking> {
    tracks(packages, leaves, as_of) and @has_dates_of(packages, as_of)
  }
}

spec fn Standing.has_dates_of(self, packages: [Tracking], as_of: Date) -> Bool {
  project_dates(packages, @amounts.budget, @amounts.earned, as_of) returns dates and dates == @dates
}

spec fn tracked_budget(packages: [Tracking]) -> Int {
  packages.sum(package => package.baseline.total.units)
}

spec fn adds_tracking(
  before: [Tracking],
  after: [Tracking],
  leaves: [work.Leaf],
  as_of: Date,
) -> Bool {
  before.is_prefix_of(after) and tracks(after[before.size..], leaves, as_of)
}

proof fn tracking_knows_the_updates(
  tracked: Tracking,
  leaf: work.Leaf,
  as_of: Date,
  days: health.Days,
) {
  require follows(tracked, leaf, as_of)
  claim staleness.is_silent(tracked, as_of.day_number() - days)
    != leaf.package.was_updated_within(days, as_of)
  claim (tracked.stage is not :waiting) == shows_work(leaf.package, as_of)
  claim (tracked.stage is :under_way and not tracked.is_level_of_effort)
    == must_report(leaf.package, as_of)
}

proof fn tracking_finds_old_updates(
  packages: [Tracking],
  leaves: [work.Leaf],
  as_of: Date,
  days: health.Days,
) {
  require tracks(packages, leaves, as_of)
  claim staleness.has_gone_quiet(packages, as_of.day_number() - days)
    == has_stale_updates(leaves, as_of, days)

  prove every i in 0..leaves.size {
    staleness.is_silent(packages[i], as_of.day_number() - days)
        != leaves[i].package.was_updated_within(days, as_of)
      and (packages[i].stage is not :waiting) == shows_work(leaves[i].package, as_of)
      and (packages[i].stage is :under_way and not packages[i].is_level_of_effort)
        == must_report(leaves[i].package, as_of)
  } by {
    tracking_knows_the_updates(packages[i], leaves[i], as_of, days)
  }
}

proof fn tracking_finds_old_statements(
  packages: [Tracking],
  leaves: [work.Leaf],
  as_of: Date,
  days: health.Days,
) {
  require tracks(packages, leaves, as_of)
  claim packages.any(package => staleness.owes_statement(package, as_of, days))
    == has_stale_statements(leaves, as_of, days)
}

spec fn is_over_by(package: Tracking, dates: Schedule) -> Bool {
  last_day =
    (if dates.is_finished { package.closing?.date } else { package.effort_end }) else return true
  last_day.day_number() <= dates.finish
}

proof fn tracking_bounds_the_finish(
  packages: [Tracking],
  leaves: [work.Leaf],
  dates: Schedule?,
  as_of: Date,
) {
  require tracks(packages, leaves, as_of)
  require if dates is some(known) {
    every package in packages { is_over_by(package, known) }
  }

  claim waits_for_packages(dates, leaves, as_of)
}
