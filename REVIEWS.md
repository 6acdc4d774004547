# Reviews

## 2027-01-09, by someone who didn't write the program
Tried, through the built program: about 40,000 pairs with leaves lost, moved, doubled and blotted, in
numbered words and in software manuals and licenses; rent rolls, in which every entry has one formula;
verse with its lines out of order; 20,000 pairs of a few words' vocabulary, with extreme options; texts
of 500,000 words; other scripts and encodings; long names; links, pipes and a full disk; and the SVG in
a browser. Nothing panicked, and no input was overwritten. In 3,000 pairs with one copy damaged, nothing
was called omitted or repeated. Below, `0..100` stands for the words w0 to w99.

### Bugs, worst first
All eight are fixed, and each has tests.
1. **A formula carries a passage through text that isn't shared.** In a roll of 1,000 entries like
   "item received from NAME of PLACE for the rent of one tenement…", swap two leaves of 40 entries.
   That's two moves, but there are no findings. Nor are there if a leaf has 40 other entries. Two
   unrelated rolls are 93% matched, though stock phrases can't establish a passage. A roll of 500,000
   words, against itself with one cut, takes 267 s where README.md says a second.
2. **Lost text beside a move can go unreported.** A is `0..200 5000..5040 200..250 6000..6200 250..600`,
   and B is `0..200 7000..7100 250..600 200..250`. B lacks `5000..5040`, and no finding has those words.
3. **Lines that changed places are called omitted.** A is `0..600`, and B is `0..100 110..200 210..400
   100..110 200..210 400..600`. Both are 100% matched, and yet "A omits 20 words". Shuffling six lines
   of verse gave a false omission in 18% of tries.
4. **A move's count includes words that didn't move.** A is `0..4000`, and B is `0..100 1120..4000
   100..110 1110..1120`. Twenty words moved. It says 1,020, or 20 if A begins with the word "zz".
5. **The same words are said to differ.** Two copies end with one stock formula of 30 words, just
   after two leaves that one has swapped. It says that those "30 words differ".
6. **Shortened names can't be told apart.** For london-transcription.txt and oxford-transcription.txt,
   the key says "…transcription omits 40 words". Pages named like "Add MS 37049 f. 12r" are all
   "Add MS 37049 …" on the axis.
7. **Some words are split, or keep an apostrophe,** though README.md says otherwise. `king- [page 2] dom`
   is two words, and so is a word with a non-breaking hyphen, or one broken at a lone CR. `⁊̄` and a
   decomposed `が` are two words each. Greek with ʼ (U+02BC) doesn't match the same with ’.
8. **Nearly identical texts are slow.** With 500,000 words, one cut, and a phrase said twice in a row
   every 100 words, it takes 10 s and not one. The time grows with the square of the length.

### Gaps for the owner to decide
The owner has since decided each of them, and README.md gives the rules and their limits.
- **A leaf that's both misbound and wholly illegible is called omitted,** which SPEC.md forbids. With A
  `0..600` and B `0..100 200..400 [illegible 100] 400..600`, it says "B omits 100 words".
- **So can damage be, when both copies have it** and the wording recurs. With whole leaves of the GPL
  blotted in both copies, 13 of 3,000 pairs had a false omission.
- **Stock wording that stands alone is never matched.** A stock formula of 30 words that has moved is
  reported as omitted by each copy. So is a moved leaf with fewer than `--min-words` other words.
- **A cut that's mostly a repeat loses the rest of its count.** A cut of 20 words is "repeats 14 words".

## 2027-01-09, after `--short`, by someone who didn't write the program
Tried, through the built program: 30,000 pairs with cuts, moves, repeats, damage and slips, in numbered
words and licenses; 50,000 pairs of rolls, litanies, refrains, genealogies and manuals, with slips, one
cut or damage; 15,000 pairs of a small vocabulary, with extreme options; 3,000 drafts of odd letters, fed
back into the list; malformed lists and options; texts of 500,000 words; and the SVG in a browser. Nothing
panicked. In the 15,000, `--short` changed no stroke, bar or suggestion and took away no finding. Every
drafted line worked. As above, `0..100` stands for the words w0 to w99.

### Bugs, worst first
Bugs 1 and 2 are fixed, within the limit that README.md gives, and have tests.
1. **With `--short`, slips in a formula are called an omission.** A is `0..30`, then "sancte nI ora pro
   nobis" for each I from 0 to 19, then `30..60`. B is the same, but has "orax pro nobisx" after n8 and
   after n10. Both have 160 words and every name in its place, so there should be no finding. With
   `--short 4` it says "A omits 5 words", quoting "orax pro nobisx sancte n9", though A has n9 there.
   With a slip in one word in ten and no cut, 22 of 691 litanies had a false omission, and 8 of 637
   extracts of Python's manual. A scholar would take these as evidence of how copies are related.
2. **A stroke leaves text that's the same in both copies, and `--short` calls that a move.** A has five
   entries, for I from 0 to 4 and J = I + 1: "and nI lived aI years and begat nJ and nI lived after he
   begat nJ bI years and begat sons and daughters". B is the same, but its third entry is "and n2x lived
   a2x years andx begat n3 and n2 lived after he begat n3x b2 years and begatx sons and daughters". Words
   64–110 are identical, so they should be matched in place, with no finding. With or without `--short`,
   the stroke pairs A's words 67–69 with B's 75–77, and leaves eight words of each unmatched, so the bars
   are too low. With `--short 4` it says "8 words moved".
3. **A list of spellings whose lines end in a lone CR is ignored without warning,** if it begins with a
   comment. Run examples/spellings.txt through `tr '\n' '\r'`. It should be read, as a transcription with
   such lines is, or else refused. It exits with 0, and abbey is 69% matched instead of 87%, with other
   findings.
4. **Asking for every label takes minutes.** A is `0..500000`, and B lacks six words in each hundred.
   With `--short 4` the plot takes under a second. With `--labels 9999` too it takes 139 s, and finds
   room on the plot for 37 labels. That should take seconds.

### Gaps for the owner to decide
- **`--short` misses a cut that isn't inside one stroke,** as at the edge of a moved leaf or near an end of
  the text. With A `0..600` and `--short 4`, B `0..300 400..500 300..394 500..600` gives only the move, and
  B `0..3 11..600` gives nothing. B `0..4 16..600` gives "16 words differ".
- **It also misses a cut whose wording a parallel matches,** as the ticket asks. That's common in a text
  that repeats itself. With no slips, 62 of 324 cuts of 5 to 12 words in Python's manual weren't reported.
- **Short phrases that move to one place are called omitted.** With A `0..600` and `--short 4`, B
  `0..100 106..200 206..400 100..106 200..206 400..600` gives three omissions, though no word is lacking.
- **Slips break a short formula often,** where README.md says "rarely". With a slip in one word in ten and
  no other change, 117 of 691 litanies of 80 lines were said to have words that differ.
- **A long omission can swallow a leaf that only the other copy has.** With A `0..4000` and B
  `0..1000 9000..9200 3000..4000`, the one finding is "B omits 2,000 words". B's own 200 are just its place.
- **A rule for the iota subscript changes other words.** Since case is folded, `ᾳ > α` acts as `αι > α`, so
  ἡμέραι and ἡμέρα count as the same. README.md says that a letter with its accents is one letter.

## 2027-01-09, a second look after `--short`, by someone who didn't write the program
Tried, through the built program: about 57,000 pairs of real prose, from Newton's Opticks, with a stretch
cut, moved, doubled or replaced, two stretches exchanged, or damage in either copy or both; 11,000 pairs of
numbered words, with changes inside a move or slips beside a mark; reordered lines and columns; 23 long
pairs, of up to 500,000 words, that were shuffled, glossed, damaged or given large options; odd punctuation
and markers; and the SVG in a browser, with long and Hebrew page names and with a fragment. Nothing
panicked, and no long pair took over two seconds. The last review's bugs aren't repeated here. As above,
`0..100` stands for the words w0 to w99.

### Bugs, worst first
Bugs 1 to 3 are fixed, and have tests. So is the gap on stock wording that's written twice.
1. **Two sentences that changed places go unreported if both have "of the".** Let X be `1000..1009 of the
   1009..1018` and Y be `2000..2009 of the 2009..2018`. A is `0..100 X 100..200 Y 200..300`, and B is
   `0..100 Y 100..200 X 200..300`. That's two moves of 20 words, each over `--gap`, and without "of the" it
   finds both. But it says "No omissions, moves or repeats were found", and draws X and Y as parallels.
   `--short` doesn't help. Nor is there a finding if A is just `0..100 X 100..300`, though X has moved and A
   lacks Y. In the Opticks, with no slips, exchanging two stretches of 15 words gave no finding in 130 of
   1,000 tries. With 20 words it was 61, and with 25 it was 19. A few others gave only "A omits 20 words" or
   "A repeats 18 words", though nothing was lost or doubled.
2. **Illegible text is called omitted, with one exact mark in one copy.** A is `0..100 [illegible 100]
   900..914 200..400`. B is `0..160 900..914 174..200 900..914 200..400`, with an x added to w901, w903 and
   w911 in the second `900..914`. B's words 101–200 face the mark, so they should be one uncertain finding,
   as they are without the three slips. It says that 60 are uncertain, and that "A omits 40 words", B's
   173–212. A is illegible for 28 of those and has the rest. SPEC.md forbids this, and the limits in
   README.md are for copies that are both damaged. It's rare, but it came up by chance in the Opticks.
3. **Exchanged leaves that share a phrase are split up and undercounted.** Let X be `1000..1010 9000..9010
   1010..1190` and Y be `2000..2170 9000..9010 2170..2190`. A is `0..500 X 500..900 Y 900..1000`, and B is
   the same with X and Y exchanged. That's two moves of 200 words, and the report's own passages say so. But
   the findings are moves of 180, 170 and 20 words. X's move begins 20 words late, and the phrase in X is
   drawn as "in order" with the one in Y. In the Opticks, with no slips, 32 of 1,000 exchanges of 300-word
   leaves came out wrong, such as one with moves of 245, 151, 140 and 46 words.
4. **The key garbles some places.** With pages named like "Add MS 37049 f. 51r", a move of words 30001–32000
   is at "Add MS 37049 f. 51r–Add MS 37049 f. 54r, words 300…". NOTES.md says that it's the long page names
   which are cut down. And with the Hebrew folios `[page 11ב]` and `[page 12א]`, Chromium shows the range
   with its numbers and letters mixed: from the left, 11, alef, 12, a dash and bet. Each folio should stay
   whole.

### Gaps for the owner to decide
- **A replaced sentence is no finding if it shares a few common words with the old one.** Put Y for X in bug
  1, with nothing moved. Or replace 54 words that share only "of the", "in a" and "to be", twelve words
  apart. Each skip is within `--gap`, so only the bars show it. In the Opticks, 33 of 1,000 replacements of
  20 words by unrelated ones gave no finding.
- **Any number of short lines can be out of order with no finding,** as NOTES.md allows. Reverse twenty lines
  of ten words, or read a page's two columns of such lines across instead of down. Both copies are 100%
  matched, and there are no findings, though 200 words are rearranged.
- **Stock wording that's written twice in a row is the other copy's omission.** If A has a formula of 20
  words in four places and B doubles one, it says "A omits 20 words". It's B's repeat that makes the formula
  stock. In the Opticks, 10 of 1,266 exact doublings weren't given as just a repeat. `--short` leaves out a
  skip of this kind.
- **A marker in full-width brackets is read as words,** with no warning. `［illegible 100］`, as a Chinese or
  Japanese keyboard may type it, gives "A omits 100 words". A misspelled marker is refused to prevent that.
- **Some marks inside a word split it:** a hyphen on both lines, as in `king⸗` and then `⸗dom`; the Hebrew
  ׳ and ״; the Armenian ՞; and the angle brackets in `k〈ing〉`.
