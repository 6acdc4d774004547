# Notes

## Open questions about the spec
- The spec gives no file formats. Markers are in square brackets, and a bracket that isn't a known
  marker is refused, since a misspelled `[illegible]` would otherwise turn into a false omission.
- It doesn't say how often a phrase has to occur to be "everywhere", or how near "nearby" is. Both
  are options.
- Two copies can't show whether one omits a stretch or the other adds it. It's called an omission.

## Rules that must always hold
1. Every stroke joins words that really are the same in both texts, at exactly those positions.
2. Stock phrases never make a passage by themselves.
3. An illegible stretch is never reported as an omission, and nor is the text that faces it.
4. Swapping the texts only mirrors the plot.
5. Shared text is found, and an omission, a move or a repeat is reported where it is, as what it is.
6. A page's bar in the margin shows the true share of its words that are matched.

## Other rules
- Words are numbered from 1 through the whole text, and illegible words count. In the SVG, a
  stroke's path is in words, from 0.
- Accents matter unless the list of spellings says otherwise. Lines of the list that share a spelling
  make one group, and each entry has to be one word.
- Apostrophes are dropped. `&`, `⁊` and each Chinese or Japanese character are words of their own.
- A word that runs over a page is on the page where it starts. Words before the first marker are on a
  page called "unnumbered".
- A text with no words is refused, and so is one with over 1,000,000 marked illegible.
- A run has at least two words, so a lone word between two variants isn't counted as matched.
- Stock words at the end of a passage are left out of it if more than a few slips come before them.
  Then they're unmatched, and can make a small finding.
- A word is matched if any stroke has it, even a repeat or a parallel. Percentages round down.
- Unmatched words are an omission if the other text has at most a tenth as many in their place, plus
  two. If it has more, they differ, and that's reported once, with the larger count.
- An omission that's interrupted by illegible words or a repeat is one finding, and those words
  aren't in its count or its mark.
- Damage counts only at a stretch's place. A leaf that's both misbound and wholly illegible can't be
  tied to its text, which is then reported as omitted from where it belongs.
- As much as possible is taken to be in order, so of two swapped stretches the shorter has moved.
- Texts that share no passage have no findings, and nor do texts with the same words.
- Both axes have one scale, but a very short text is stretched to 300 pixels.
- A manuscript is named by its file, less the extension, or by its whole path if the names clash.
- `--out` never overwrites an input.
