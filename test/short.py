#!/usr/bin/env python3
"""Looks for a short cut in every 25 words of two long copies, one of which has some damage."""
import random
import re

from timing import SIZE, check_time, run

rng = random.Random(1)

whole = [f"w{at}" for at in range(SIZE)]
cut, expected = [], []
for start in range(0, SIZE, 25):
    at, length = start + 10, rng.randint(4, 9)
    is_damaged = start % 1000 == 0
    cut += whole[start:at] + ["[illegible]"] * is_damaged + whole[at + length : start + 25]
    if not is_damaged:
        expected.append((length, at + 1, at + length))

files = {"whole": " ".join(whole), "cut": " ".join(cut)}
plain, usual = run(files, "whole", "cut", "--report")
report, _ = run(files, "whole", "cut", "--report", "--short", "4")
assert "Findings\nnone" in plain
assert report.partition("\nPassages\n")[2] == plain.partition("\nPassages\n")[2]

found = re.findall(r"cut omits (\d+) words\n   whole: unnumbered, words (\d+)–(\d+)", report)
assert [tuple(map(int, each)) for each in found] == sorted(expected, key=lambda each: -each[0])
assert f"\n{len(expected) + 1}. " not in report

svg, taken = run(files, "whole", "cut", "--short", "4")
assert svg.count("class='mark'") == len(expected) and svg.count(">omitted</text>") == 4
check_time("plotting short omissions", taken, usual)
