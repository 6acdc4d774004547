[note An invented copy of grant.txt, whose scribe's eye skipped from one "to the monks" to the next.]
[page 7]
In that year the abbot gave the mill at Stowe to the monks, so long as they should pray for his soul
every morning.
