#!/usr/bin/env python3
"""Compares two long copies whose scribes differ by fifty habits, and by a few whole words."""
import collections
import random

from timing import SIZE, check_time, run

CONSONANTS, VOWELS = "bdglmnprst", "aeiou"
rng = random.Random(1)

# The second scribe has a sign of his own for each syllable.
syllables = [consonant + vowel for consonant in CONSONANTS for vowel in VOWELS]
signs = {syllable: "þðȝƿħŋłđŧø"[at // 5] + "áéíóú"[at % 5] for at, syllable in enumerate(syllables)}
rules = "".join(f"{sign} > {syllable}\n" for syllable, sign in signs.items())

vocabulary = [rng.choices(syllables, k=rng.randint(2, 5)) for _ in range(50_000)]
words = [vocabulary[int(len(vocabulary) ** rng.random()) - 1] for _ in range(SIZE)]
one = ["".join(word) for word in words]
two = ["".join(signs[each] if rng.random() < 0.2 else each for each in word) for word in words]

# No rule covers these.
planted = collections.Counter()
for at in range(10, SIZE - 10, 20):
    two[at] = one[at] + "x"
    planted[one[at]] += 1


def compare(first, second, spellings, option):
    """Returns the output, and the processor time that it took."""
    files = {"one": " ".join(first), "two": " ".join(second), "list": spellings}
    return run(files, "one", "two", "-s", "list", option)


_, usual = compare(one, one[1:], "", "--report")

suggested, taken = compare(one, two, rules, "--suggest")
check_time("fifty rules", taken, usual)
assert suggested.splitlines() == [
    f"{'' if count >= 2 else '# '}{word}, {word}x  # {count}"
    for word, count in sorted(planted.items(), key=lambda item: (-item[1], item[0]))
]
assert compare(two, one, rules, "--suggest")[0] == suggested

accepted = rules + "".join(line.removeprefix("# ") + "\n" for line in suggested.splitlines())
assert compare(one, two, accepted, "--suggest")[0] == ""
assert compare(one, two, accepted, "--report")[0].count("500,000 words on 1 page, 100% matched") == 2
