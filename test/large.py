#!/usr/bin/env python3
"""Plots two long texts with known differences, and checks the SVG against the words themselves."""
import itertools
import os
import random
import re
import subprocess
import xml.etree.ElementTree as xml

SIZE = 500_000
PAGE = 400
SVG = "{http://www.w3.org/2000/svg}"
rng = random.Random(1)


def prose(length):
    vocabulary = [f"w{rank}" for rank in range(1, 20_001)]
    weights = list(itertools.accumulate(1 / rank for rank in range(1, 20_001)))
    words = rng.choices(vocabulary, cum_weights=weights, k=length)
    for at in range(0, length - 10, 170):
        words[at : at + 10] = "and it came to pass in that very same year".split()
    return words


def part(words, start, end):
    """Cuts out a stretch, given in thousandths of the text."""
    return words[start * SIZE // 1000 : end * SIZE // 1000]


def save(name, words):
    with open(name, "w") as file:
        for start in range(0, len(words), PAGE):
            page = " ".join(word or "[illegible]" for word in words[start : start + PAGE])
            file.write(f"[page {start // PAGE + 1}] {page}\n")


def run(*arguments):
    command = [os.environ["PROGRAM"], *arguments, "--spellings", "spellings"]
    return subprocess.run(command, check=True, capture_output=True, encoding="utf-8").stdout


def numbers(text):
    return [float(number) for number in re.findall(r"-?[\d.]+", text)]


def shapes(svg, is_swapped):
    """Lists every path, label and page name in the plot, with the axes swapped back if need be."""
    found = []
    for element in svg.find(SVG + "g").iter():
        kind, path, transform = (element.get(name, "") for name in ("class", "d", "transform"))
        if "H" in path:
            values = [value for box in path.split("Z") for value in numbers(box)[:4]]
        elif path or transform:
            values = numbers(path or transform)[: None if path else 2]
        else:
            continue
        points = list(zip(values[::2], values[1::2]))
        found.append((kind, [point[::-1] if is_swapped else point for point in points]))
    return sorted(found)


one = prose(SIZE)
two = (
    part(one, 0, 100) + part(one, 130, 300) + part(one, 700, 750) + part(one, 300, 500)
    + [None] * (SIZE // 50) + part(one, 520, 700) + part(one, 750, 900) + part(one, 200, 210)
    + part(one, 900, 1000)
)
two = [f"slip{at}" if word and rng.random() < 0.03 else word for at, word in enumerate(two)]
save("one", one)
save("two", ["Variant" if word == "w1" else word for word in two])
with open("spellings", "w") as file:
    file.write("w1, variant\n")

svg = xml.fromstring(run("one", "two"))

# Every piece of every stroke joins the same words.
matched = {"one": set(), "two": set()}
for path in svg.find(SVG + "g").iter(SVG + "path"):
    if path.get("class").startswith("stroke"):
        for piece in path.get("d").split("M")[1:]:
            x, y, across, down = map(int, numbers(piece))
            assert across == down and one[x : x + across] == two[y : y + down], piece
            matched["one"].update(range(x, x + across))
            matched["two"].update(range(y, y + down))
assert len(matched["one"]) > 0.91 * SIZE, len(matched["one"])

# Each page's bar counts the words that the strokes cover.
bars = [re.match(r"\d+: (\d+) of", title.text) for title in svg.iter(SVG + "title")]
assert [int(bar[1]) for bar in bars if bar] == [
    sum(at in matched[name] for at in range(start, start + PAGE))
    for name, words in (("one", one), ("two", two))
    for start in range(0, len(words), PAGE)
]

# Just the planted differences are labeled. A slip at a seam may blur a size by a few words.
key = svg.findall(SVG + "g")[1]
headlines = [text.text for text in key.iter(SVG + "text") if text.get("class") == "kind"]
planted = [
    ("N words moved", 50),
    ("two omits N words", 30),
    ("N words unmatched: two is illegible", 20),
    ("two repeats N words", 10),
]
assert len(headlines) == len(planted), headlines
for headline, (wording, thousandths) in zip(headlines, planted):
    count = re.search(r"[\d,]+", headline)[0]
    assert headline.replace(count, "N") == wording, headlines
    assert abs(int(count.replace(",", "")) - thousandths * SIZE // 1000) <= 12, headlines

assert shapes(svg, False) == shapes(xml.fromstring(run("two", "one")), True)
