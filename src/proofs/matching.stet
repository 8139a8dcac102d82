// Carries rule 3 from a package up to the portfolio, a level at a time.
part of rollup

proof fn figures_match(a: work.Package, b: work.Package, as_of: Date) {
  require packages_agree(a, b, as_of)
  claim if figures.of_package(a, as_of) returns first
      and figures.of_package(b, as_of) returns second {
    amounts_match(first, second)
  }

  baselines_match(a, b, as_of)
}

proof fn baselines_match(a: work.Package, b: work.Package, as_of: Date) {
  require packages_agree(a, b, as_of)
  claim if Baseline(a.budget, a.changes, as_of) returns first
      and Baseline(b.budget, b.changes, as_of) returns second {
    first == second
  }
}

proof fn sums_match(first: Figures, second: Figures, a: [Figures], b: [Figures]) {
  require figures.is_sum(first, a) and figures.is_sum(second, b)
  require a.size == b.size and every i in 0..a.size { amounts_match(a[i], b[i]) }
  claim amounts_match(first, second)
}

proof fn parts_match(first: Part, second: Part, a: work.Element, b: work.Element, as_of: Date) {
  require elements_agree(a, b, as_of) and first.measures(a, as_of) and second.measures(b, as_of)
  claim first.matches(second)

  // A package is the base case of the induction.
  if a.content is :package(ours) and b.content is :package(theirs) {
    figures_match(ours, theirs, as_of)
  }

  if a.content is :summary(ours) and b.content is :summary(theirs) {
    prove every i in 0..ours.size { first.parts[i].matches(second.parts[i]) } by {
      parts_match(first.parts[i], second.parts[i], ours[i], theirs[i], as_of)
    }

    sums_match(
      first.amounts,
      second.amounts,
      first.parts.map(part => part.amounts),
      second.parts.map(part => part.amounts),
    )
  }
}

spec fn leaves_agree(a: [work.Leaf], b: [work.Leaf], as_of: Date) -> Bool {
  a.size == b.size and every i in 0..a.size {
    a[i].code == b[i].code and packages_agree(a[i].package, b[i].package, as_of)
  }
}

proof fn own_leaves_agree(a: work.Element, b: work.Element, as_of: Date) {
  require elements_agree(a, b, as_of)
  claim leaves_agree(a.leaves(), b.leaves(), as_of)

  if a.content is :summary(ours) and b.content is :summary(theirs) {
    prove every i in 0..ours.size { leaves_agree(ours[i].leaves(), theirs[i].leaves(), as_of) } by {
      own_leaves_agree(ours[i], theirs[i], as_of)
    }

    joined_leaves_agree(ours, theirs, as_of)
  }
}

proof fn joined_leaves_agree(a: [work.Element], b: [work.Element], as_of: Date) {
  require a.size == b.size
    and every i in 0..a.size { leaves_agree(a[i].leaves(), b[i].leaves(), as_of) }
  claim leaves_agree(work.leaves(a), work.leaves(b), as_of)

  if not a.is_empty() { joined_leaves_agree(a[1..], b[1..], as_of) }
}

proof fn tracking_matches(
  first: Tracking,
  second: Tracking,
  a: work.Leaf,
  b: work.Leaf,
  as_of: Date,
) {
  require a.code == b.code and packages_agree(a.package, b.package, as_of)
  require follows(first, a, as_of) and follows(second, b, as_of)
  claim first == second

  figures_match(a.package, b.package, as_of)
  baselines_match(a.package, b.package, as_of)
}

proof fn dates_match(
  first: Standing,
  second: Standing,
  a: [work.Leaf],
  b: [work.Leaf],
  as_of: Date,
  days: health.Days,
) {
  require leaves_agree(a, b, as_of) and amounts_match(first.amounts, second.amounts)
  require first.is_dated_from(a, as_of) and second.is_dated_from(b, as_of)
  claim first.dates == second.dates
  claim has_stale_updates(a, as_of, days) == has_stale_updates(b, as_of, days)
  claim has_stale_statements(a, as_of, days) == has_stale_statements(b, as_of, days)

  prove every i in 0..a.size {
    has_outrun_statement(a[i].package, as_of, days)
      == has_outrun_statement(b[i].package, as_of, days)
  } by {
    figures_match(a[i].package, b[i].package, as_of)
    baselines_match(a[i].package, b[i].package, as_of)
  }

  prove every i in 0..a.size {
    shows_work(a[i].package, as_of) == shows_work(b[i].package, as_of)
      and must_report(a[i].package, as_of) == must_report(b[i].package, as_of)
      and a[i].package.was_updated_within(days, as_of)
        == b[i].package.was_updated_within(days, as_of)
  }

  prove every ours: List<Tracking> {
    every theirs: List<Tracking> {
      if tracks(ours, a, as_of) and tracks(theirs, b, as_of) { ours == theirs }
    }
  } by {
    prove every i in 0..a.size { ours[i] == theirs[i] } by {
      tracking_matches(ours[i], theirs[i], a[i], b[i], as_of)
    }
  }
}

proof fn projects_match(
  first: Project,
  second: Project,
  a: work.Project,
  b: work.Project,
  as_of: Date,
  policy: Policy,
) {
  require projects_agree(a, b, as_of)
    and first.assesses(a, as_of, policy)
    and second.assesses(b, as_of, policy)
  claim first.matches(second)

  prove every i in 0..a.elements.size { first.parts[i].matches(second.parts[i]) } by {
    parts_match(first.parts[i], second.parts[i], a.elements[i], b.elements[i], as_of)
  }

  prove every i in 0..a.elements.size {
    leaves_agree(a.elements[i].leaves(), b.elements[i].leaves(), as_of)
  } by {
    own_leaves_agree(a.elements[i], b.elements[i], as_of)
  }

  sums_match(
    first.standing.amounts,
    second.standing.amounts,
    first.parts.map(part => part.amounts),
    second.parts.map(part => part.amounts),
  )
  joined_leaves_agree(a.elements, b.elements, as_of)
  dates_match(
    first.standing,
    second.standing,
    work.leaves(a.elements),
    work.leaves(b.elements),
    as_of,
    policy.stale_after,
  )
}

proof fn totals_match(
  first: Standing,
  second: Standing,
  a: [Standing],
  b: [Standing],
  as_of: Date,
  policy: Policy,
) {
  require is_total(first, a) and is_total(second, b)
  require first.is_graded(as_of, policy) and second.is_graded(as_of, policy)
  require a.size == b.size and every i in 0..a.size { a[i].matches(b[i]) }
  claim first.matches(second)

  sums_match(
    first.amounts,
    second.amounts,
    a.map(member => member.amounts),
    b.map(member => member.amounts),
  )
  prove a.filter_map(member => member.dates) == b.filter_map(member => member.dates)
}

proof fn programs_match(
  first: Program,
  second: Program,
  a: work.Program,
  b: work.Program,
  as_of: Date,
  policy: Policy,
) {
  require programs_agree(a, b, as_of)
    and first.assesses(a, as_of, policy)
    and second.assesses(b, as_of, policy)
  claim first.matches(second)

  prove every i in 0..a.projects.size { first.projects[i].matches(second.projects[i]) } by {
    projects_match(
      first.projects[i],
      second.projects[i],
      a.projects[i],
      b.projects[i],
      as_of,
      policy,
    )
  }

  totals_match(
    first.standing,
    second.standing,
    first.projects.map(project => project.standing),
    second.projects.map(project => project.standing),
    as_of,
    policy,
  )
}
