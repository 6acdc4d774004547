#!/usr/bin/env python3
"""Looks for a short cut in every 25 words of two long copies, one of which has some damage."""
import os
import random
import re
import subprocess

SIZE = 500_000
rng = random.Random(1)

whole = [f"w{at}" for at in range(SIZE)]
cut, expected = [], []
for start in range(0, SIZE, 25):
    at, length = start + 10, rng.randint(4, 9)
    is_damaged = start % 1000 == 0
    cut += whole[start:at] + ["[illegible]"] * is_damaged + whole[at + length : start + 25]
    if not is_damaged:
        expected.append((length, at + 1, at + length))

for name, text in (("whole", whole), ("cut", cut)):
    with open(name, "w") as file:
        file.write(" ".join(text))


def run(*options):
    """Returns the output, and the processor time that it took."""
    before = os.times().children_user
    command = [os.environ["PROGRAM"], "whole", "cut", *options]
    output = subprocess.run(command, check=True, capture_output=True, encoding="utf-8", timeout=50).stdout
    return output, os.times().children_user - before


plain, usual = run("--report")
report, _ = run("--report", "--short", "4")
assert "Findings\nnone" in plain
assert report.partition("\nPassages\n")[2] == plain.partition("\nPassages\n")[2]

found = re.findall(r"cut omits (\d+) words\n   whole: unnumbered, words (\d+)–(\d+)", report)
assert [tuple(map(int, each)) for each in found] == sorted(expected, key=lambda each: -each[0])
assert f"\n{len(expected) + 1}. " not in report

svg, taken = run("--short", "4")
assert svg.count("class='mark'") == len(expected) and svg.count(">omitted</text>") == 4
limit = 10 * max(usual, 0.1)
assert taken <= limit, f"plotting short omissions took {taken:.1f} s, and the limit is {limit:.1f} s"
