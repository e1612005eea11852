["ash", "oak", "cedar", "birch"] has a probability of 0.048888
[("oak", 0.515773), ("ash", 0.281416), ("birch", 0.125809), ("cedar", 0.077002)]
