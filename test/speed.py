#!/usr/bin/env python3
"""Checks that no kind of long text takes many times as long as ordinary prose does."""
import random

from timing import SIZE, check_time, run

rng = random.Random(1)


def word(stem, vocabulary):
    """Draws a word. As in real prose, a few are common, and most are rare."""
    return f"{stem}{int(vocabulary ** rng.random())}"


def prose():
    return [word("w", 20_000) for _ in range(SIZE)]


def roll():
    form = "item received from {} of {} for the rent of one tenement at the feast of saint michael {} shillings"
    entries = (form.format(word("name", 10_000), word("place", 5000), word("sum", 40)) for _ in range(SIZE // 20))
    return " ".join(entries).split()


def echoing():
    """Prose that says a phrase twice in every line, so that many short matches lie beside the long one."""
    words = prose()
    for at in range(0, SIZE, 50):
        words[at + 8 : at + 11] = words[at : at + 3]
    return words


def compare(one, two):
    """Returns the report, and the processor time that it took."""
    return run({"whole": " ".join(one), "cut": " ".join(two)}, "whole", "cut", "--report")


def seconds(words):
    """The time that it takes to find one cut."""
    report, taken = compare(words, words[:1000] + words[1100:])
    assert "1. cut omits 100 words" in report and "\n2. " not in report, report
    return taken


def damaged_copies():
    """In every 200 words, each copy has lost a different use of a refrain."""
    one, two, words = [], [], prose()
    for at in range(0, SIZE, 200):
        first, shared, second, closing = (words[start : start + 50] for start in range(at, at + 200, 50))
        second[10:26] = first[20:36]
        one += first + shared + ["[illegible 50]"] + closing
        two += ["[illegible 50]"] + shared + second + closing
    return one, two


def exchanged_copies():
    """In every 200 words, two sentences that share a phrase have changed places."""
    one, two = [], []
    for at in range(0, SIZE, 200):
        words = [f"w{number}" for number in range(at, at + 200)]
        words[59:61] = words[159:161] = ["of", "the"]
        one += words
        two += words[:50] + words[150:170] + words[70:150] + words[50:70] + words[170:]
    return one, two


def litanies():
    """One copy has a slip in one word in ten."""
    words = " ".join(f"sancte n{name} ora pro nobis" for name in range(SIZE // 5)).split()
    return words, [each + "x" if rng.random() < 0.1 else each for each in words]


def doubled_rolls():
    """In every fifty entries, one is copied twice."""
    words = roll()
    leaves = (words[at : at + 1000] for at in range(0, SIZE, 1000))
    return words, [each for leaf in leaves for each in leaf[:520] + leaf[500:]]


usual = seconds(prose())
for kind in [roll, echoing]:
    check_time(kind.__name__, seconds(kind()), usual)

report, taken = compare(*damaged_copies())
assert report.count("50 words unmatched") == SIZE // 100 and f"\n{SIZE // 100 + 1}. " not in report
check_time("damaged copies", taken, usual)

report, taken = compare(*exchanged_copies())
assert report.count("20 words moved") == SIZE // 100 and f"\n{SIZE // 100 + 1}. " not in report
check_time("exchanged copies", taken, usual)

report, taken = compare(*litanies())
assert not any(claim in report for claim in ("omits", "moved", "repeats"))
check_time("litanies", taken, usual)

report, taken = compare(*doubled_rolls())
assert report.count("cut repeats 20 words") == SIZE // 1000 and f"\n{SIZE // 1000 + 1}. " not in report
check_time("doubled rolls", taken, usual)
