// Why estimates have no say in which of a package's statements count.
part of figures

proof fn statements_so_far_agree(a: [Statement], b: [Statement], as_of: Date) {
  require differ_only_in_estimates(a, b)
  claim differ_only_in_estimates(
    a.filter(statement => statement.date <= as_of),
    b.filter(statement => statement.date <= as_of),
  )

  if not a.is_empty() { statements_so_far_agree(a[1..], b[1..], as_of) }
}
