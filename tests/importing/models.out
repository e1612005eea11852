reference: [oak, ash, elm], noise: 0.500000
draws: [elm, ash, oak], [oak, ash]
swaps: 2, expected: 0.904762
elm first: 0.142857, log: -1.945910
narrowed: [oak, elm]
tuned noise: 0.250000
fitted noise: 0.333333
fitted reference: [oak, ash]
items: [elm, oak, ash], strengths: [(elm, 0.100000), (oak, 0.600000), (ash, 0.300000)]
draws: [oak, ash, elm], [oak, ash]
elm first: 0.100000, log: -2.302585
narrowed: [(elm, 0.250000), (ash, 0.750000)]
logs: [(oak, 1.500000), (ash, -0.500000)]
fitted strengths: [(oak, 0.750000), (ash, 0.250000)]
[oak] unbeaten by [ash]
refused: in the ranking at index 0, the item at index 0 isn't one of the model's
smoothed: [(oak, 0.666667), (ash, 0.333333)]
