import ../../contest { Outcome }

test "many results within a group don't hide a slight pull on it" {
  rankings: List<List<Size>> = [[0, 1, 2, 3], [1, 0, 3, 2], [0, 1, 3, 2]]
  outcomes = List.filled_by(3000, at => Outcome { ranking: rankings[at % 3], unlisted: [] })
  evidence = Evidence.new(4, outcomes, 0.0)
  gradient = Derivatives.new([F64(2).ln(), 0.0, -45.0, F64(2).ln() - 45.0], evidence).gradient

  // Items 2 and 3 have a strength of 3e^-45, against 3 for first place and 1 or 2 for second.
  expected = 3.0 * F64(-45).exp() * (3000.0 / 3.0 + 2000.0 / 1.0 + 1000.0 / 2.0)
  expect (gradient[0] + gradient[1]).is_near(expected, 1e-6 * expected)
}

test "the rounding of a long field doesn't fall on one item" {
  size = 100_000
  outcome = Outcome { ranking: [0], unlisted: List.filled_by(size - 1, at => Size(at + 1)) }
  gradient = Derivatives.new(List.filled(size, 0.0), Evidence.new(size, [outcome], 0.0)).gradient
  expect gradient[1..].all(slope => (slope * F64(size)).is_near(-1.0, 1e-13))
}
