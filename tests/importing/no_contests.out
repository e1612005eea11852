["y", "z", "x"] has 2 swapped pairs
probability: 0.095238
