// Why searching a breakdown a part at a time finds every overrun that a healthy total hides.
part of findings

proof fn summary_hides_through_its_children(project: Str, part: Part, policy: Policy) {
  require not part.is_package
  claim hidden_below(true, project, part.parts, policy) == costly_packages(project, part, policy)
  claim hidden_below(not is_poor(part.amounts, policy.at_risk_below), project, part.parts, policy)
    == hidden_in_part(project, part, policy)

  filter_goes_part_by_part(project, part.parts, policy)
}

proof fn filter_goes_part_by_part(project: Str, parts: [Part], policy: Policy) {
  claim parts
      .flat_map(part => packages_of(project, part))
      .filter(package => is_costly(package.amounts, policy))
    == parts.flat_map(part => costly_packages(project, part, policy))

  if not parts.is_empty() {
    filter_goes_part_by_part(project, parts[..parts.size - 1], policy)
  }
}

proof fn healthy_total_hides(
  package: Named,
  project: Str,
  total: Figures,
  parts: [Part],
  policy: Policy,
) {
  require is_costly(package.amounts, policy)
  require is_inside_healthy_total(package, project, total, parts, policy.at_risk_below)
  claim hidden_below(not is_poor(total, policy.at_risk_below), project, parts, policy).has(package)
  claim parts.any(part => packages_of(project, part).has(package))

  if parts.find_where(
    part => is_inside_healthy_total(
      package, project, part.amounts, part.parts, policy.at_risk_below,
    )
  ) is some(at) {
    healthy_total_hides(package, project, parts[at].amounts, parts[at].parts, policy)
    summary_hides_through_its_children(project, parts[at], policy)
  }
}

proof fn poor_sum_has_a_poor_term(terms: [Figures], threshold: Threshold) {
  claim terms.any(term => is_poor(term, threshold))
    or terms.sum(term => term.earned.units) * 100
      >= threshold.units * terms.sum(term => term.actual.units)

  if not terms.is_empty() { poor_sum_has_a_poor_term(terms[1..], threshold) }
}
