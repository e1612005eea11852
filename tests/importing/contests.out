strengths: [("x", 0.600000), ("y", 0.200000), ("z", 0.200000)]
x beats z: 0.750000
noise: 0.500000
never compared: [["x", "y"], ["z"]]
["x"] unbeaten by ["y", "z"]
refused at 1, 0: in the ranking of the contest at index 1, the item at index 0 isn't in the field
reference: ["z", "x", "y"], likeliest: true
smoothed: [("x", 0.750000), ("y", 0.250000)]
