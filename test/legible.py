#!/usr/bin/env python3
"""Has Chromium lay out the built program's SVG, and checks that its names and title can be read."""
import collections
import html
import json
import os
import random
import re
import shutil
import subprocess
import sys
from fractions import Fraction
from pathlib import Path

BROWSER = shutil.which("chromium") or shutil.which("chromium-browser")

# Replaces the page with the measures of each picture on it, at the picture's own size: its frame,
# the words that aren't on a bell or in the score, each with the box behind it, and the score's
# notes, each with any name that's on it.
MEASURE = """<script>
const box = shape => ["left", "top", "right", "bottom"].map(at => shape.getBoundingClientRect()[at])
const words = text => {
  const shown = box(text), width = text.getBBox().width
  text.removeAttribute("textLength")
  return [text.textContent, shown, +text.getAttribute("font-size"), width / text.getBBox().width]
}
const measure = svg => [
  box(svg.querySelector("rect")),
  [...svg.querySelectorAll("text")]
    .filter(text => !text.closest(".bell, .hand, [clip-path], [opacity]"))
    .map(text => [words(text), box(text.previousElementSibling)]),
  [...svg.querySelectorAll("[clip-path] > g > rect")].map(block => {
    const next = block.nextElementSibling
    return [box(block), next?.tagName == "text" ? words(next) : null]
  }),
]
const pictures = [...document.querySelectorAll("svg")]
for (const svg of pictures) svg.setAttribute("width", svg.viewBox.baseVal.width)
document.body.textContent = JSON.stringify(pictures.map(measure))
</script>"""

# `stretch` is how much wider the words are drawn than their font would have them.
Words = collections.namedtuple("Words", "text box size stretch")

# `notes` has a (name, beats) for each note of the melody. It's written at `written` beats a minute,
# and `tempo` is any other that it's rung at.
Piece = collections.namedtuple(
    "Piece", "title notes ringers swap written tempo", defaults=[2, "0s", 60, None]
)


def draw(text, options):
    Path("piece.txt").write_text(text, "utf-8")
    command = [os.environ["PROGRAM"], "piece.txt", *options]
    subprocess.run(command, check=True, stdout=subprocess.DEVNULL)
    return Path("guide.svg").read_text("utf-8")


def draw_piece(piece):
    melody = " ".join(f"{name}:{beats}" for name, beats in piece.notes)
    options = ["-r", str(piece.ringers), "-s", piece.swap]
    if piece.tempo:
        options += ["--tempo", str(piece.tempo)]
    return draw(f"title: {piece.title}\ntempo: {piece.written}\nmelody: {melody}\n", options)


def draw_choir(names):
    """Each chord needs four hands and leaves out another bell, so the two ringers share one."""
    chords = ["+".join(f"{other}5" for other in "CDEFG" if other != bell) for bell in "CDEFG"]
    Path("choir.txt").write_text("\n".join(names), "utf-8")
    return draw(f"tempo: 60\nmelody: {' r '.join(chords)}\n", ["--choir", "choir.txt", "-s", "1s"])


def measure(pictures):
    """Returns the frame, the texts and the blocks of each picture, as MEASURE describes them."""
    page = Path("page.html").resolve()
    page.write_text(f"<meta charset=utf-8><body>{''.join(pictures)}{MEASURE}", "utf-8")
    flags = ["--headless", "--no-sandbox", "--disable-gpu", "--user-data-dir=profile", "--dump-dom"]
    command = [BROWSER, *flags, page.as_uri()]
    shown = subprocess.run(command, check=True, capture_output=True, timeout=120).stdout.decode()
    measures = json.loads(html.unescape(re.search(r"(?s)<body>(.*)</body>", shown)[1]))
    return [
        (frame, [(Words(*words), behind) for words, behind in texts], blocks)
        for frame, texts, blocks in measures
    ]


def is_within(inner, outer):
    return all(outer[axis] <= inner[axis] and inner[axis + 2] <= outer[axis + 2] for axis in (0, 1))


def overlap(a, b):
    return all(a[axis] < b[axis + 2] and b[axis] < a[axis + 2] for axis in (0, 1))


def faults_in(piece, frame, texts, blocks):
    (title, _), (subheading, _), *_ = texts
    assert title.text == piece.title
    for words, _ in texts:
        if words.text and not is_within(words.box, frame):
            yield f"doesn't fit the picture: {words}"

    if piece.tempo:
        assert f"{piece.tempo} beats a minute (planned for {piece.written})" in subheading.text
        if subheading.size < 11 or not 0.8 < subheading.stretch < 1.2:
            yield f"can't be read: {subheading}"

    # A melody's notes come one after another, whichever lanes they're in.
    for (name, beats), (block, label) in zip(piece.notes, sorted(blocks), strict=True):
        if label is None:
            if Fraction(beats) >= Fraction(1, 4):
                yield f"{name}:{beats} has no name"
            continue

        words = Words(*label)
        if [other for other, _ in blocks if overlap(words.box, other)] != [block]:
            yield f"{name}:{beats} has its name under another note: {words}"
        elif not is_within(words.box, block):
            yield f"{name}:{beats} has its name run off it: {words}"
        elif words.text != name or words.size < 11 or words.stretch < 0.8:
            yield f"{name}:{beats} can't be read: {words}"


def faults_in_names(names, frame, texts):
    lanes = [f"{name} {side}" for name in names for side in ["left", "right"]]
    mat = [f"{names[0]} and {names[1]} share"]
    if mat[0] not in [words.text for words, _ in texts]:
        mat = [f"{names[0]} and", f"{names[1]} share"]

    for wanted in [*names, *lanes, *mat]:
        [(words, behind)] = [text for text in texts if text[0].text == wanted]
        if not is_within(words.box, behind if wanted in lanes else frame):
            yield f"runs off its place: {words}"
        elif [other for other, _ in texts if overlap(words.box, other.box)] != [words]:
            yield f"runs into other words: {words}"
        elif wanted in mat and words.box[2] - words.box[0] > 270:
            yield f"would run into the next mat's words: {words}"
        elif words.size < 11 or words.stretch < 0.7:
            yield f"can't be read: {words}"


if not BROWSER:
    Path(os.environ["SKIP_FILE"]).write_text("it needs Chromium")
    sys.exit()

pieces = [
    Piece("Quick", [("C#6", "1/4"), ("C#6", "1/4"), ("F#6", "1/4"), ("G6", "1/4")]),
    Piece("WHEN MORNING COMES, WHOM SHALL WE WELCOME HOME AGAIN", [("C5", 1)]),
]

# Every name a bell can have, on notes of every kind of length. A slow swap leaves most uncovered.
rng = random.Random(1)
for accidental in ["", "#", "b"]:
    names = [f"{letter}{accidental}{octave}" for letter in "ABCDEFG" for octave in range(10)]
    names = [name for name in names if name not in ("Cb0", "B#9")]
    for length in ["1/32", "1/8", "1/5", "2/9", "1/4", "2/7", "1/3", "3/8", "2/5", "1/2", "1"]:
        notes = [(name, rng.choice([length, length, "1/5", "2"])) for name in rng.sample(names, 10)]
        pieces.append(Piece("Lengths", notes, 1, rng.choice(["0s", "5s"])))
    pieces.append(Piece("Names", [(name, "1/4") for name in names], 1))

# Titles of any length, in letters of any width, over narrow and wide tables.
plain_letters = ["W", "MW@m", "il.", "ABCDEFGH abcdefgh"]
for letters in [*plain_letters, "ЖШЩЮ", "鐘の歌", "🔔🎄", "‰—", "⸻﷽", "e\u0301"]:
    for length in [0, 1, 12, 25, 40, 100, 1000]:
        title = "".join(rng.choices(letters, k=length)).strip()
        pieces.append(Piece(title, [("C5", 1)], rng.choice([1, 2, 3, 8]), "3599.999999s"))

# Both tempos under the title, on a short line and on a very long one.
scale = [(f"{letter}{octave}", 1) for letter in "ABCDEFG" for octave in range(10)]
for ringers in [1, 2, 3, 8]:
    pieces.append(Piece("Slower", [("C5", 1)], ringers, "1s", written=100, tempo=60))
    pieces.append(Piece("Slower", scale * 2, ringers, "59.999999s", written=10_000, tempo=9_999))

measures = measure([draw_piece(piece) for piece in pieces])
faults = [
    fault
    for piece, measured in zip(pieces, measures, strict=True)
    for fault in faults_in(piece, *measured)
]

# Ringers' names of any length, in letters of any width.
choirs = [["Ann", "Mary Jo"], ["<b>&amp;", "Maximiliana Woodward"]]
for letters in [*plain_letters, "ЖШЩЮ", "鐘の歌", "🔔🎄", "אבגד", ["e\u0301", "Å"]]:
    for length in [1, 8, 12, 19]:
        choirs.append([digit + "".join(rng.choices(letters, k=length)).strip() for digit in "12"])

measures = measure([draw_choir(names) for names in choirs])
for names, (frame, texts, _) in zip(choirs, measures, strict=True):
    faults += faults_in_names(names, frame, texts)

assert not faults, "\n".join([f"{len(faults)} faults, such as:", *faults[:10]])
