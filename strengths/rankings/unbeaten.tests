import ../../tests/helpers { Sketch, numbers_below, rankings_from }

expect smallest_group(3, [[1, 0, 2], [1, 2, 0]]) == [1]
expect smallest_group(4, [[0, 1, 2, 3], [1, 0, 3, 2]]) == [0, 1]
expect smallest_group(3, [[0, 1, 2], [2], []]) == [0, 1, 2]
expect smallest_group(4, [[0], [3], [2]]) == [0, 2, 3]

fn never_lost(group: [Int], size: Size, rankings: [List<Int>]) -> Bool {
  outsiders = numbers_below(size).filter(item => not group.has(item))
  rankings.all(ranking => group.all(member => outsiders.all(outsider => {
    (ranking.find(member) else size) <= (ranking.find(outsider) else size)
  })))
}

test "it finds the group that trying every subset finds" (first: Sketch, rest: [Sketch; 2]) {
  for size in 1..6 {
    rankings = rankings_from(size, first, rest)
    subsets = List.filled_by((1 << size) - 1, index => {
      numbers_below(size).filter(item => (((index + 1) >> item) & 1) == 1)
    })

    smallest =
      subsets.filter(group => never_lost(group, size, rankings)).min_by(group => group.size)
    found = smallest_group(size, rankings.map(ranking => ranking.map(item => Size(item))))
    expect found.map(item => Int(item)) == smallest
  }
}
