[page 1r]
In that year the abbot gave the mill at Stowe to the monks, and the meadow beside the ford to the
monks, so long as they should pray for his soul every morning.
