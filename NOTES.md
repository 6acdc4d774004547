# Notes

## Open questions about the spec
- The spec gives no file formats. Markers are in square brackets, and a bracket that isn't a known
  marker is refused, since a misspelled `[illegible]` would otherwise turn into a false omission.
- It doesn't say how often a phrase has to occur to be "everywhere", or how near "nearby" is. Both
  are options.
- Two copies can't show whether one omits a stretch or the other adds it. It's called an omission.

## Rules that must always hold
1. Every stroke joins words that really are the same in both texts, at exactly those positions.
2. Stock phrases never make a passage by themselves.
3. An illegible stretch is never reported as an omission, and nor is the text that faces it.
4. Swapping the texts only mirrors the plot.
5. Shared text is found, and an omission, a move or a repeat is reported where it is, as what it is.
6. A page's bar in the margin shows the true share of its words that are matched.
