import ./rules/helpers { middle, ringed_flat }

expect flood_warning([middle - 3, middle], Water(ringed_flat(1, 2)))
  == "The sea would flood 1 of the marked tiles, and the other 1 would lose its chain of mills."
