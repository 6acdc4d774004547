# dotplot

dotplot is for scholars who want to see at a glance how two copies of a long text differ. It reads a
transcription of each, finds the wording that they share, and plots it with one manuscript along each
axis. It tells you what one copy omits, what it repeats and what has moved, with the pages and word
numbers in both.

## A first comparison
Build the program, and plot the two invented chronicles in examples/. Run these from the project's top.

    stet build
    tmp/main examples/abbey.txt examples/harbour.txt -s examples/spellings.txt -o tmp/plot.svg

Open tmp/plot.svg in a browser. The first text runs across, and the second down. Each passage that they
share is a diagonal *stroke*. An omission is a step in the diagonal, and a moved leaf or a repeat is a
stroke away from it. The largest differences are labeled, and a bar in the margin shows how much of each
page is matched. Point at a stroke or a bar to see its numbers.

To get every finding, passage and page as text, ask for the report.

    tmp/main examples/abbey.txt examples/harbour.txt -s examples/spellings.txt --report

It begins like this.

    abbey: 1,203 words on 14 pages, 87% matched
    harbour: 1,177 words on 12 pages, 91% matched

    Findings
    1. 88 words moved
       harbour: 3–4, words 266–353
       abbey: 5v, words 774–862
       “And it came to pass in …”
    2. harbour omits 85 words
       abbey: 4r, words 520–604
       harbour: 6, after word 606
       “And it came to pass in …”

Words are numbered from 1 through the whole text, and illegible words count. A word is matched if any
stroke has it.

Without `-o`, the plot or the report is printed, and `-o` never overwrites an input. The program exits
with 2 for bad input, and with 3 if the output couldn't be written. Two texts of 500,000 words take about
a second, even with fifty letter rules.

## What it finds
Each finding is a stretch of words in one text, and is of one of five kinds.

| Finding | The other text |
|-|-|
| omitted | lacks the words |
| moved | has them somewhere else |
| repeated | has them, but one time fewer |
| differing | has other words in their place |
| uncertain | is illegible at their place, or within `--gap` words of it |

Text that only one copy has is called omitted by the other, though it may have been added. Words that
face damage are uncertain, and never omitted or repeated.

A passage carries on over slips of the pen and other small differences, of up to twelve words at a time,
so those aren't findings. Phrases that occur everywhere are *stock*, and can't make a passage by
themselves. A stroke is in order, moved or repeated, or else it's a *parallel*, whose words are better
matched elsewhere, as when both texts say a thing twice.

| Option | Default | |
|-|-|-|
| `--gap N` | 12 | A passage may skip N words, up to 100. Anything longer is a finding. |
| `--short N` | off | Also report omissions of N words or more inside a passage. N is at least 3. |
| `--stock N` | 4 | A three-word phrase is stock if either text has it more than N times. |
| `--min-words N` | 8 | A passage needs N matched words that are in no stock phrase. |
| `--labels N` | 4 | Label the N largest omissions, the N largest moves and N of the rest. |

[How it decides](#how-it-decides) has the finer rules. Read the [limits](#limits) before you rely on a
finding, or on there being none.

### Short omissions
A stroke passes over a cut of up to `--gap` words. To have those reported too, add `--short`.

    tmp/main examples/grant.txt examples/register.txt --short 4 --report

The report then has this finding, where the scribe's eye skipped from one "to the monks" to the next.

    1. register omits 9 words
       grant: 1r, words 11–19
       register: 7, after word 10
       “to the monks and the meadow …”

## Writing a transcription
A transcription is UTF-8 text, with markers in square brackets:

| Marker | Meaning |
|-|-|
| `[page 12r]` | A page begins. |
| `[illegible 40]` | About 40 words can't be read. |
| `[illegible]` or `[...]` | A stretch of unknown length can't be read. It counts as one word. |
| `[note in a later hand]` | Ignored. |

Case and punctuation are ignored. Write expansions and supplied letters as `d(omi)n(u)s` or
`k<ing>`. A hyphen joins a word, even over a line or a page. A bracket that isn't a known marker is
refused, since a misspelled `[illegible]` would otherwise turn into a false omission.

## The list of spellings
Each line is a group, as in `king, kyng, cyning`, or a letter rule, and `#` starts a comment.

**1. Write rules** for the scribes' habits. These three take abbey.txt from 69% matched to 82%.

    printf '%s\n' 'þ > th' 'y > i' '-e > -' > tmp/list.txt

**2. Review the suggestions** for what's left.

    tmp/main examples/abbey.txt examples/harbour.txt -s tmp/list.txt --suggest -o tmp/draft.txt

The draft begins like this. Take the `# ` off the lines that are spellings of one word, such as
`&, and`, and put one before any that aren't.

    # &, and  # 37
    was, wes  # 8
    hem, them  # 3
    year, yere  # 3
    # ancient, old  # 2

**3. Add them to the list, and plot.** More is matched now, so another round may suggest more.

    cat tmp/draft.txt >> tmp/list.txt
    tmp/main examples/abbey.txt examples/harbour.txt -s tmp/list.txt -o tmp/plot.svg

### Letter rules
| Rule | Applies |
|-|-|
| `þ > th` | anywhere in a word |
| `ff- > f-` | at its start |
| `-ys > -es` | at its end |
| `h >` or `-e > -` | likewise, and drops the letters |

A line is a rule if it has a `>` that closes no `<`, so `k<ing>, kyng` is a group. A side is letters or
digits, with the same one hyphen on both sides, or none. A malformed rule is refused, with its line.

Rules apply in the list's order, each to the result of the one before. Each goes once through the word
from the left, and doesn't reread what it wrote. Case is ignored, and a letter with its accents is one
letter, so `e > i` leaves é alone. Rules see a word without its hyphens, brackets and apostrophes. One
is skipped for a word that it would leave empty, or lengthen past 100 letters.

They apply to the entries of every group too, and groups that then share a spelling make one. Two words
count as the same if the rules make them equal, or put them in one group. Quotations keep the scribe's
spelling.

### Suggestions
Where both copies skip equally many words between two pieces of a stroke, none illegible, those words
*face* each other, unless the stroke is a parallel. Each pair of spellings that doesn't count as the same
yet gets a line, with the number of places where they face each other. The commonest come first.

Real variants face each other too. So a line is commented out unless its count is two or more and its
spellings are alike: after the rules, one becomes the other by changing, adding or removing at most half
as many letters as the longer has. A pair like `in, on` can still pass, so read the draft.

`--suggest` takes the other options, except `--report`.

## How it decides
### Cuts and slips
Words inside a cut may happen to *echo* those beside it. If one cut matches at least as many words as
several shorter skips do, it's one cut. Each side is matched right up to it, and the echo isn't,
unless another stroke has it. A cut of more than `--gap` words breaks the stroke, and is a finding.

A stroke doesn't leave its diagonal and come back if staying on it would match at least as many words,
within `--gap`.

A passage carries on through a formula, as in a roll whose entries all have one form. But it ends once
more than `--gap` of the words that the formula leaves free, such as names and sums, have differed.

### Moves
A phrase inside a moved passage belongs to the move, even if the text that took its place has it too.
The two uses make a parallel if they're long enough for a stroke. Words that begin or end both
stretches alike may stay in order, and then aren't in the move's count. A moved passage that begins or
ends like the words beside its place is counted whole.

The passage's own words are what tell such a move from wording that only recurs. Three are enough if
two passages have changed places, and the phrase has no slip or damage. Otherwise it takes
`--min-words`, and more than slips would explain. If the text in its place hasn't moved too, over a
third of the passage has to be its own.

Stock wording is matched only as part of a passage, so an entry with fewer than `--min-words` other
words has no stroke once it has moved. But two omissions, one by each copy, are one move if they have
the same words, in any order and by the list of spellings, and each has a word that's in no stock
phrase. The bars don't count such a move as matched.

### Repeats
Words that would be an omission are a repeat, stock or not, if they're just whole copies of the words
beside them, by the list of spellings, and the other copy has those there. Such a repeat has no stroke
of its own, and adds nothing to the bars.

If a repeat is part of a longer stretch that the other copy lacks, and the rest is in no finding, it
gives both counts: "abbey repeats 16 words, of 22 that harbour lacks". The whole stretch is judged as an
omission is, and has no total if it has illegible words or faces damage. Several repeats in one stretch
each give its total.

### Damage
Words that face damage are uncertain even if the other text has their wording somewhere else. They make
one finding with the unmatched words around them, and their stroke is a parallel unless it has another
role. A stretch that comes twice in a row is uncertain if the other copy's one use is damaged anywhere,
since the mark could hide a second use.

A formula or a refrain can fit on either side of a loss, so it doesn't fix the place. Damage beyond
such wording counts too, as far off as the stretch is long, plus `--gap`. If the stretch's own copy
is damaged there too, its length is unknown, and there's no such limit. The wording between the mark
and the loss may have slips on the other side. It fits if about a third of its words match there,
and the mark's length puts them there. Otherwise it takes about four words more, such as 8 of 13.

If each copy has lost a different use of some wording, the uses that are left look like one passage.
So passages are taken from the most matched words to the fewest, and each is placed in the other copy
by counting words, illegible ones included, from the nearest longer passage that's in order. Both the
one before and the one after are tried. Its words in a copy are *hidden* if either count puts more than
half of its matched words on illegible stretches, each at least twice as long as it has matched words.
A passage that's hidden in both copies is a parallel. It's drawn and counts as matched, but it's neither
in order nor a move, and its words face damage.

### Which skips are short omissions
`--short` looks at each skip between two pieces of a stroke that's in order or moved. If one copy skips
at most two words there, and the other at least N more, the first omits all that the other skips. Its
place is its own skipped words, or the point between the pieces. A skip is left out if:
- another stroke matches any of the words, or one is already in a finding other than a move.
- the words only repeat those just before or just after them, by the list of spellings.
- it faces damage, as a longer stretch that's uncertain does. It isn't listed as uncertain.

Illegible words in a skip aren't omitted, and don't count toward N.

A short omission is numbered, marked and labeled as a longer one is, and two with the same words make a
move in the same way. A move with one inside it keeps its count and its places. `--short` changes no
stroke, bar or suggestion, and takes away no finding.

## Limits
### Differences that can go unreported
- A change to just a few entries of a roll counts as slips, if their formula is the same.
- A sentence that's mostly stock isn't a passage. If two such have changed places, a phrase that they
  share can still carry the stroke across them.
- A sentence that's replaced by another is no finding if the two share a few common words, such as "of
  the", at most `--gap` words apart. Only the bars show it.
- Any number of lines of up to `--gap` words can be out of order with no finding, as when a page's two
  columns are read across.
- A long omission can swallow a passage that only the other copy has at that place, if the passage is
  about a tenth as long or less. It's then given only as the omission's place.
- `--short` misses a cut at the seam of a move, or very near an end of the text. It also misses a cut
  whose wording a parallel matches, which is common in a text that repeats itself.

### Findings that can be wrong
- A stroke may leave its diagonal where only slips made that match more. Then `--short` can report the
  two steps as omissions, or as a move. That's commonest if the copies share slips. With one word in ten
  misspelled alike in each, about 1 short litany in 20 has such a finding.
- A refrain that's spelled at random in one word in ten is called moved in about 1 of 5,000 drawn texts,
  where one use happens to agree with another's spelling.
- A moved entry that's too short for a stroke is two omissions if it has a slip, or if a third omission
  has the same words. So is a wholly stock formula that has moved by itself, since each scribe may have
  dropped it.
- With `--short`, short phrases that have moved to one place are called omitted, though no word is
  lacking.
- Doubled stock wording may be called an omission if there are slips in it or right beside it, or if it's
  too near an end of the text to leave a passage there. With such a slip, `--short` may call any doubled
  phrase omitted.
- Rarely, slips on both sides of a formula break a passage there. That can make a small extra finding,
  split a repeat in two, or make an omission beside it differ. So can a scrap between two marks, if
  it's too short to be a passage.

### Damage that can be misjudged
- Damage counts only at a stretch's own place. Length alone doesn't tie a leaf that's both misbound and
  wholly illegible to its text, which is reported as omitted from where it belongs.
- Telling that both copies hide a passage needs marks whose lengths are about right. With a bare
  `[illegible]`, or a mark that hides little but the wording, the two uses may still be called a move, and
  the words beside them a repeat or an omission. That last happens in about 1 of 140 drawn texts that are
  full of refrains and of such marks.
- Beside a bare `[illegible]`, a short wording with many slips can't be told from an echo, so the words
  that the mark hides may be called omitted.

### Input that's misread without a warning
- A list of spellings whose lines end in a lone CR is ignored if it begins with a comment.
- A marker in full-width brackets, such as `［illegible 100］`, is read as words, and can give a false
  omission.
- The rule `ᾳ > α` acts as `αι > α`, since case is folded. So it makes ἡμέραι and ἡμέρα the same too.
- Some marks inside a word split it. They include a hyphen on both lines, as in `king⸗` and then `⸗dom`,
  the Hebrew ׳ and ״, the Armenian ՞, and the angle brackets in `k〈ing〉`.

### The plot
- The key can cut off word numbers after long page names. `--report` gives them in full.
- A browser may jumble a range of pages in the key if their names mix digits with Hebrew letters.
- A thousand labels take seconds, and several thousand can take over a minute.

## What's proved, and what's tested
The proofs begin once the files have been read, and end before anything is drawn or printed. For any
two transcriptions, list of spellings and options:
- The comparison comes to an end. How long it takes is only measured.
- Every piece of every stroke lies inside both texts, and pairs legible words that count as the same.
  Which spellings count as the same is only tested.
- Two words that the list's groups make the same, or that differ only in case or encoding, are still the
  same with any letter rules. What a rule does to a word is only tested, except that it never empties it.
- Words are taken to face each other at just the places that "Suggestions" describes. Given the pairs of
  spellings at those places, each count is true, and a pair is suggested just if it isn't the same yet.
- A stroke's pieces have two words or more, are in order in both texts, and are at most `--gap`
  words apart in each.
- Every stroke has `--min-words` matched words that are in no stock phrase in either text. That a
  formula doesn't carry it on from there, through entries that differ, is only tested.
- An omission has no illegible word, and the other text has none within `--gap` words of the place
  that's reported.
- A stretch whose total a repeat gives has that repeat inside it, and no illegible word. The total
  itself is only tested.
- Nothing is called omitted or repeated if the other text is illegible where its first word would
  belong, or within `--gap` words of there. The matched text on each side gives that place. Damage
  that's further off is only tested.
- `--short` changes no stroke, and keeps every finding. It adds only short omissions and moves.
- A short omission lies between two pieces of a stroke that's in order or moved. The copy that omits it
  skips at most two words there, and the omission is at least N words longer than that skip. No stroke
  matches any of its words.
- When two omissions make a move, the move is at their places, and each of them has a word that's in no
  stock phrase. That they have the same words is only tested, as is that no other move is all stock
  wording.
- Swapping the texts mirrors every stroke and finding. If they have the same words, there are no
  findings, and each stroke's mirror image is a stroke too.
- Each word is on exactly one page. A page's counts are just those of its words that a stroke has,
  and of those that are illegible, and a percentage is rounded down.

No proof says that a stroke joins the right uses of words that recur, that a difference is found, or
that one which is reported is real. Among slips in a formula, a stroke can join the wrong uses, and
`--short` can then report an omission or a move that isn't there.

The rest is only tested. The tests cover these things:
- Reading the files and the list of spellings.
- What letter rules do, and which spellings are alike, against slow models.
- The suggestions as they're written: their spelling, counts and order, that a pair is the same once its
  line is listed, and that swapping the texts doesn't change them.
- That each kind of finding is reported to the word, by planting up to seven changes at once, from
  one word to three gaps long, with no slips at their seams. Where slips and formulas fall on a seam,
  one change is planted at a time, and may be 20 words out.
- That where changes touch, no unmatched stretch goes unreported, omitted words are really lacking and
  moved words really moved, by rebinding both copies.
- That exchanged passages give the same findings and strokes whatever phrases they share, apart from
  parallels, that a move is whole whatever it echoes beside it, and that refrains with slips seldom
  move.
- That a stroke stays on its diagonal unless leaving matches more, against a slow model, and that a
  litany with slips in one copy has no omission, move or repeat.
- That a formula hides no change, and that a moved entry is one move, by rebinding rolls whose entries
  all have one form.
- That a cut is one cut whatever it echoes, and that a long one between two passages is reported, by
  drawing cuts of every length up to four gaps.
- That a stretch which is copied again in a row is one repeat, stock or not, and a lost entry isn't.
- That a repeat gives its stretch's total when it should, by drawing cuts of repeats and scraps.
- That words which face damage are uncertain, and that other repeats stay, by damaging one copy or
  both. With refrains and marks of any length in both, the test only limits how often that fails.
- That a hidden page is only uncertain if its wording recurs beside the mark, with up to half miscopied,
  or a quarter if the mark has no length.
- That a passage which both copies hide is a parallel, and places nothing, against a slow model.
- That `--short` reports every skip that it should, and none that repeats its neighbors or is in another
  finding, against a slow model. Forty planted cuts are all found among slips in every tenth word.
- The drawing, the labels and the report. The SVG of drawn pairs is read back, to check its strokes,
  marks and bars against the words, and every shape and label against the SVG of the swapped texts.
  test/large.py checks the strokes, page counts and mirror for two texts of 500,000 words.
- The speed. test/speed.py times rolls, litanies, two nearly identical texts, two damaged copies and
  5,000 moves of that size against prose. test/habits.py times fifty rules at that size, and checks the
  suggestions.
  test/short.py times and checks 19,500 short omissions.

Indexes and arithmetic that aren't proved are checked at run time, and so is the rule that aligned
stretches don't overlap. The proofs say nothing of a run that fails such a check.

## Finding your way in the code
src/main.stet reads the files, and src/collation.stet compares the two texts in three stages.
1. search.stet lists the steps that find the shared passages, and cut them into *blocks* that share no
   word.
2. holes.stet finds what the blocks leave of each text, and where that would belong in the other.
3. moves.stet, repeats.stet and omissions.stet make the findings, and skips.stet adds the short ones.

plot.stet, report.stet and suggestions.stet write the result. A module's tests are beside it, the tests
in src/command/ run the whole command, and the scripts in test/ try the built program on long texts.
`stet prove` checks the claims, and `stet test --scripts` runs all the tests. NOTES.md has the rules that
must always hold.
