// What a project's finish can't come before, in terms of its packages' records.
part of rollup

spec fn waits_for_packages(dates: Schedule?, leaves: [work.Leaf], as_of: Date) -> Bool {
  opaque

  known = dates else return true
  every leaf in leaves {
    waits_for_closing(known, leaf.package, as_of) and waits_for_effort(known, leaf.package, as_of)
  }
}

// Rule 9: cancelling a package can't take the finish back before the day that it closed.
spec fn waits_for_closing(dates: Schedule, package: work.Package, as_of: Date) -> Bool {
  if dates.is_finished
      and Baseline(package.budget, package.changes, as_of) returns approved
      and earning.closing(package.method, package.updates, approved) returns found
      and found is some(closing) {
    dates.finish >= closing.date.day_number()
  } else {
    true
  }
}

// Rule 10: level of effort can't be hurried, so a forecast allows for each of its approved months.
spec fn waits_for_effort(dates: Schedule, package: work.Package, as_of: Date) -> Bool {
  if dates.is_finished or package.method is not :level_of_effort { return true }
  every month: time.YearMonth {
    if baseline.approved_in(month, package.budget, package.changes, as_of) > 0 {
      dates.finish >= month.last_day().day_number()
    }
  }
}
