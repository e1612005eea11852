expect ranking_of([]) == []
expect ranking_of([0, 0, 0]) == [0, 1, 2]
expect ranking_of([2, 1, 0]) == [2, 1, 0]
expect ranking_of([5, 0, 4]) == [5, 0, 6]

expect count([]) == 0
expect count([3, 2, 1, 0]) == 6

// Item 3 is above 0, 1 and 2, and item 1 is above 0.
expect count([3, 1]) == 4

test "it agrees with crossing items off a list" (choices: List<u8>) {
  var left = List.filled_by(choices.size + 256, item => item)
  skips = choices.map(choice => Size(choice))
  ranking = ranking_of(skips)
  expect ranking == skips.map(skip => left.remove(skip))
  expect count(ranking) == skips.sum()
}
