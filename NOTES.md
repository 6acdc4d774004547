# Notes

## Open questions about the spec
There are none.

## Rules that must always hold
README.md lists the limits that the owner has accepted on rules 3, 5 and 8.

1. Every stroke joins words that really are the same in both texts, at exactly those positions.
2. Stock phrases by themselves never make a stroke or a move.
3. An illegible stretch is never reported as an omission. Where a copy is illegible, it's never said
   to lack words there, whether as its omission or as the other copy's repeat. A passage that's hidden
   in both copies is never a move, and never fixes the place of a finding.
4. Swapping the texts only mirrors the plot, and leaves the key and the suggestions as they are.
5. Shared text is found, and an omission, a move or a repeat is reported where it is, as what it is.
6. A page's bar in the margin shows the true share of its words that are matched.
7. If the copies share a passage, more than `--gap` legible words in a row are in a stroke or a finding,
   unless they're a formula at the edge of a repeat, or just what the other has in their place. If they
   differ by one cut of more than `--gap` words, with a passage on each side, there's a finding.
8. A phrase that two exchanged passages share never hides or splits their moves, and wording that
   merely recurs in both copies doesn't become a move.
9. A stroke never leaves its diagonal and comes back if staying would match at least as many words,
   within `--gap`.
10. Words that count as the same without the letter rules still do with them.
11. A suggestion's count is true, and once its line is in the list, uncommented, the pair counts as the
    same and isn't suggested again.
12. `--short` only adds findings. It changes no stroke, bar or suggestion, and no other finding.

## Other rules
These are the rules that a user could notice, and that neither SPEC.md nor README.md gives.

### Words and spellings
- Apostrophes are dropped. `&`, `⁊` and each Chinese or Japanese character are words of their own, with
  any accent that follows.
- A word that runs over a page is on the page where it starts. Words before the first marker are on a
  page called "unnumbered".
- A text with no words is refused, and so is one with over 1,000,000 marked illegible.
- Accents matter unless the list of spellings says otherwise. Any combining mark is an accent, even a
  vowel sign in an Indian script.
- Each entry of a group has to be one word.
- A rule's letters are those that words are made of, including private-use characters. `&`, `⁊` and an
  accent with no letter are refused there, and its hyphen has to be a plain `-`. `h > -` drops h
  anywhere, as `h >` does.
- Rules see words with their case folded, so ß is the two letters ss, in a rule too.
- A suggestion counts pairs of positions, so a word that faces both uses of a repeated passage counts
  twice. It keeps a word just as it's written if the list would read its folded form as another word,
  as it would ŉ.

### Strokes
- A lone word between two variants isn't matched, and no pair of words is in two strokes. If both would
  need it to stay in line, the smaller breaks there.
- Stock words don't draw a passage more than two words out of line, if it can go straight on within
  `--gap`. At its end, they're left out if more than a few slips come before them. Then they can make a
  small finding, unless that passage is a repeat.
- A formula leaves a word free unless the word is stock, and follows the two before it more than half
  the time. Each free word that matches makes up for one that differs, and a run with two words outside
  stock phrases makes up for them all.
- The seams of a move are cuts too, so an echo there isn't matched. But words inside a cut are no echo
  if they're a repeat with slips in it, or if they're most of `--gap` words and bring an illegible mark
  within reach.
- A side of a long cut that's too short to be a passage is unmatched, and counts with the cut.

### Omissions and words that differ
- Texts that share no passage have no findings.
- Unmatched words are no finding if the other text has just the same ones in their place. They're an
  omission if it has at most a tenth as many there, plus two. If it has more, they differ, and that's
  reported once, with the larger count. Beside a move, words whose likelier place is another finding's
  are judged at their other place.
- A finding that's interrupted is still one, and what interrupts it isn't in its count. For an omission,
  that's illegible words, a repeat or a moved line, which aren't in its mark either. For a move, it's a
  flaw of more than `--gap` words.

### Moves
- Apart from a phrase inside a move, as much as possible is taken to be in order. So of two swapped
  stretches, the shorter has moved.
- A phrase that begins or ends just one of two exchanged passages is part of its move.
- A moved line of up to `--gap` words that's long enough to be a passage is no finding, even beside
  another or with `--short`. It isn't in a repeat's total, and a phrase in it may stay in order. Lines
  that moved together are one move.
- Two omissions have the same words, and so make a move, only if each word comes as often in both. Then
  neither is a repeat, even if it copies its neighbors.
- A move is listed first in the copy whose words sort first, so that swapping the files doesn't change
  the key. But if it ends like the words before it in just one copy, and the stroke after it there
  overlaps it, it's listed first in that copy.

### Repeats
- Words only copy their neighbors if they're whole copies of a phrase beside them, one or several, even
  if the stroke cuts that phrase in the middle. An illegible word among them may stand for any word, up
  to `--gap` in a row. A long stretch of them is a repeat of the shortest such phrase.
- A repeat's total includes any other repeats in the stretch, even if it has no other words. There's no
  total if the rest is said to differ, on either side.
- Words with a mark among them aren't a repeat if the other text has most of them unmatched.

### Damage
- Beside a moved block, a stretch may belong with the block or where it stands, and damage at any of
  those places makes it uncertain. Inside a move, only its place there counts. In looking beyond a
  formula, the stretch's length includes the unmatched stretch before it and the one after, and it takes
  two words in a row that match in only one way to fix its place. Stock words don't count in judging
  whether the wording beside a mark fits on a loss's other side.
- Words that would be a repeat but for damage are always a finding, even if their own illegible words
  bring the count down to `--gap`. They count as unmatched when the words that face them are judged.
- A mark within `--gap` words of a phrase's other use counts as `--gap` words against a move that has
  the phrase inside it.
- In judging whether a passage is hidden, marks that touch are one stretch, and an end of the text
  isn't counted from. A passage that's hidden only by an order which it brings about stays a parallel,
  and so may another whose verdict changes with it.
- The unmatched stretch around a hidden passage's words is uncertain, even if a shorter passage lies
  between its place and the mark, or the other copy has the same words beside the mark.

### Short omissions
- The words that are already in a finding are those that it counts, and both sides of words that
  differ. So a short omission can lie in the wording that the other copy repeats.
- Words that two strokes both skip are one short omission, at one of their places.
- Of findings of one size, those that `--short` adds come last, and its moves before its omissions.

### The plot
- Both axes have one scale, but a very short text is stretched to 300 pixels. A stroke's path is in
  words, from 0.
- A manuscript is named by its file, less the extension, or by its whole path if the names clash. Long
  names of manuscripts and pages are cut down to the part that tells them apart.
- The SVG is wider if its key has a long headline with two counts. The label on the plot has just the
  repeat's own count.
