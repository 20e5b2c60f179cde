const zero_or_more = Signs { zero: true, positive: true }

test "a block that reaches zero is judged by whether the relation is strict" {
  verdicts = Relation.all.map(relation => zero_or_more.verdict(relation))
  expect verdicts == [:uncertain, :outside, :uncertain, :uncertain, :inside]
}

test "a change of sign proves a boundary, and one sign doesn't" {
  relation = each(Relation.all)
  expect Signs { negative: true, positive: true }.prove_boundary(relation)
  expect not Signs { negative: true }.prove_boundary(relation)
  expect not Signs { positive: true }.prove_boundary(relation)
  expect Signs { zero: true }.prove_boundary(relation) == (relation == :equal)
}
