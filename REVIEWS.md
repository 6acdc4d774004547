# Reviews

## 2027-01-09, by someone who didn't write the program
Tried, through the built program: about 40,000 pairs with leaves lost, moved, doubled and blotted, in
numbered words and in software manuals and licenses; rent rolls, in which every entry has one formula;
verse with its lines out of order; 20,000 pairs of a few words' vocabulary, with extreme options; texts
of 500,000 words; other scripts and encodings; long names; links, pipes and a full disk; and the SVG in
a browser. Nothing panicked, and no input was overwritten. In 3,000 pairs with one copy damaged, nothing
was called omitted or repeated. Below, `0..100` stands for the words w0 to w99.

### Bugs, worst first
All eight are fixed, and each has tests.
1. **A formula carries a passage through text that isn't shared.** In a roll of 1,000 entries like
   "item received from NAME of PLACE for the rent of one tenement…", swap two leaves of 40 entries.
   That's two moves, but there are no findings. Nor are there if a leaf has 40 other entries. Two
   unrelated rolls are 93% matched, though stock phrases can't establish a passage. A roll of 500,000
   words, against itself with one cut, takes 267 s where README.md says a second.
2. **Lost text beside a move can go unreported.** A is `0..200 5000..5040 200..250 6000..6200 250..600`,
   and B is `0..200 7000..7100 250..600 200..250`. B lacks `5000..5040`, and no finding has those words.
3. **Lines that changed places are called omitted.** A is `0..600`, and B is `0..100 110..200 210..400
   100..110 200..210 400..600`. Both are 100% matched, and yet "A omits 20 words". Shuffling six lines
   of verse gave a false omission in 18% of tries.
4. **A move's count includes words that didn't move.** A is `0..4000`, and B is `0..100 1120..4000
   100..110 1110..1120`. Twenty words moved. It says 1,020, or 20 if A begins with the word "zz".
5. **The same words are said to differ.** Two copies end with one stock formula of 30 words, just
   after two leaves that one has swapped. It says that those "30 words differ".
6. **Shortened names can't be told apart.** For london-transcription.txt and oxford-transcription.txt,
   the key says "…transcription omits 40 words". Pages named like "Add MS 37049 f. 12r" are all
   "Add MS 37049 …" on the axis.
7. **Some words are split, or keep an apostrophe,** though README.md says otherwise. `king- [page 2] dom`
   is two words, and so is a word with a non-breaking hyphen, or one broken at a lone CR. `⁊̄` and a
   decomposed `が` are two words each. Greek with ʼ (U+02BC) doesn't match the same with ’.
8. **Nearly identical texts are slow.** With 500,000 words, one cut, and a phrase said twice in a row
   every 100 words, it takes 10 s and not one. The time grows with the square of the length.

### Gaps for the owner to decide
The owner has since decided each of them, and README.md gives the rules and their limits.
- **A leaf that's both misbound and wholly illegible is called omitted,** which SPEC.md forbids. With A
  `0..600` and B `0..100 200..400 [illegible 100] 400..600`, it says "B omits 100 words".
- **So can damage be, when both copies have it** and the wording recurs. With whole leaves of the GPL
  blotted in both copies, 13 of 3,000 pairs had a false omission.
- **Stock wording that stands alone is never matched.** A stock formula of 30 words that has moved is
  reported as omitted by each copy. So is a moved leaf with fewer than `--min-words` other words.
- **A cut that's mostly a repeat loses the rest of its count.** A cut of 20 words is "repeats 14 words".
