#!/usr/bin/env python3
"""Checks that no kind of long text takes many times as long as ordinary prose does."""
import os
import random
import subprocess

SIZE = 500_000
rng = random.Random(1)


def word(stem, vocabulary):
    """Draws a word. As in real prose, a few are common, and most are rare."""
    return f"{stem}{int(vocabulary ** rng.random())}"


def prose():
    return [word("w", 20_000) for _ in range(SIZE)]


def roll():
    form = "item received from {} of {} for the rent of one tenement at the feast of saint michael {} shillings"
    entries = (form.format(word("name", 10_000), word("place", 5000), word("sum", 40)) for _ in range(SIZE // 20))
    return " ".join(entries).split()


def echoing():
    """Prose that says a phrase twice in every line, so that many short matches lie beside the long one."""
    words = prose()
    for at in range(0, SIZE, 50):
        words[at + 8 : at + 11] = words[at : at + 3]
    return words


def seconds(words):
    """The processor time that it takes to find one cut."""
    for name, text in (("whole", words), ("cut", words[:1000] + words[1100:])):
        with open(name, "w") as file:
            file.write(" ".join(text))
    before = os.times().children_user
    command = [os.environ["PROGRAM"], "whole", "cut", "--report"]
    report = subprocess.run(command, check=True, capture_output=True, encoding="utf-8", timeout=50).stdout
    assert "1. cut omits 100 words" in report and "\n2. " not in report, report
    return os.times().children_user - before


limit = 10 * max(seconds(prose()), 0.1)
for kind in [roll, echoing]:
    taken = seconds(kind())
    assert taken <= limit, f"{kind.__name__} took {taken:.1f} s, and the limit is {limit:.1f} s"
