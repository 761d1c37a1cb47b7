#!/usr/bin/env python3
"""Makes up pieces, and checks what the built program prints and draws against the spec's rules.

It reads only the cue lists and the SVG, as a ringer would, and shares no code with the program.
"""
import bisect
import math
import os
import random
import re
import subprocess
import sys
import xml.etree.ElementTree as xml
from fractions import Fraction

sys.dont_write_bytecode = True
import printed
from printed import Setting

SVG = "{http://www.w3.org/2000/svg}"
NAMES = "C C# D Eb E F F# G Ab A Bb B".split()
TOLERANCE = 0.001  # in seconds, for the SVG's rounded times


def compose(bells, voices, beats, setting, rng):
    """Returns the text and the notes of a piece. No two voices have a bell in common."""
    text, notes = f"tempo: {setting.tempo}\nbeats: {setting.beats_per_bar}\n", []
    for voice in range(voices):
        words, at = [], 0
        while at < beats:
            length = Fraction(rng.choice([1, 1, 2, 4]), setting.parts)
            pitch = rng.randrange(voice, bells, voices)
            name = "r" if rng.random() < 0.4 else f"{NAMES[pitch % 12]}{pitch // 12}"
            words.append(f"{name}:{length}")
            if name != "r":
                notes.append((as_printed(at), name, as_printed(length)))
            at += length
        text += f"v{voice}: {' '.join(words)}\n"
    return text, notes


def as_printed(beats):
    return Fraction(math.floor(beats * 100), 100)


def keys_of(animation):
    length = float(animation.get("dur")[:-1])
    times = [float(share) * length for share in animation.get("keyTimes").split(";")]
    values = [[float(n) for n in value.split()] for value in animation.get("values").split(";")]
    assert len(times) == len(values) and times == sorted(times)
    return times, values


def value_at(keys, time):
    times, values = keys
    at = bisect.bisect_right(times, time)
    share = (time - times[at - 1]) / (times[at] - times[at - 1])
    return [a + (b - a) * share for a, b in zip(values[at - 1], values[at])]


def check_picture(strokes, setting):
    """Each bell lights up for just its cues, and is then in the hand that was cued."""
    picture = xml.parse("guide.svg")
    gloves = [
        None if moves is None else keys_of(moves)
        for moves in (g.find(SVG + "animateTransform") for g in picture.iterfind(".//*[@class='hand']"))
    ]

    # Bar 1 starts when the score's origin reaches the white line, where it's drawn at rest.
    score = picture.find(f".//*[@clip-path]/{SVG}g")
    line_x = float(re.search(r"\d+", score.get("transform"))[0])
    (_, start, end, _), (_, (first_x, _), (last_x, _), _) = keys_of(score.find(SVG + "animateTransform"))
    bar_one = start + (end - start) * (first_x - line_x) / (first_x - last_x)

    lit_count = 0
    for bell in picture.iterfind(".//*[@class='bell']"):
        path = keys_of(bell.find(SVG + "animateTransform"))
        times, opacities = keys_of(bell.find(f"{SVG}circle/*[@attributeName='opacity']"))
        lit = [times[at] for at in range(1, len(times)) if opacities[at] > opacities[at - 1]]
        name = bell.find(SVG + "text").text
        cued = [stroke for stroke in strokes if stroke.bell == name]
        assert len(lit) == len(cued), name
        for time, (start, _, _, hand, *_) in zip(lit, cued):
            assert abs(time - bar_one - start * setting.beat_seconds) < TOLERANCE, (name, start)
            handle = math.dist(value_at(path, time + 0.1), value_at(gloves[hand], time + 0.1))
            assert 29 < handle < 31, (name, start, handle)
        lit_count += len(lit)
    assert lit_count == len(strokes)


def rehearse(bells, voices, beats, setting):
    """Returns the steps that were cued."""
    text, notes = compose(bells, voices, beats, setting, random.Random(bells))
    with open("piece.txt", "w") as file:
        file.write(text)
    options = ["-r", str(setting.ringers), "-s", f"{setting.swap}s"]
    command = [os.environ["PROGRAM"], "piece.txt", *options]
    output = subprocess.run(command, check=True, stdout=subprocess.PIPE, text=True).stdout

    steps, uncovered = printed.read_steps(output, setting), printed.read_uncovered(output, setting)
    strokes = sorted(step for step in steps if step.verb == "ring")
    rung = [(stroke.start, stroke.bell, stroke.end - stroke.start) for stroke in strokes]
    assert sorted([note[:2] for note in rung] + uncovered) == sorted(note[:2] for note in notes)
    assert set(rung) <= set(notes)
    assert len(strokes) > len(uncovered)

    printed.check_strokes(steps, setting)
    printed.check_moves(steps, setting)
    printed.check_table(output, steps, setting)
    check_picture(strokes, setting)
    return steps


if sys.argv[1:] == ["largest"]:
    # Every bell there is, for an hour, which is about 50,000 notes.
    rehearse(bells=120, voices=12, beats=7200, setting=Setting(ringers=20, swap=1))
else:
    cued = [
        *rehearse(bells=12, voices=3, beats=64, setting=Setting(ringers=2, swap=0.75)),
        *rehearse(bells=25, voices=5, beats=48, setting=Setting(ringers=5, swap=1.3)),
        *rehearse(bells=120, voices=12, beats=1200, setting=Setting(ringers=120, swap=1)),
    ]

    # The search avoids handovers, so make sure that these pieces needed both kinds.
    assert {"your other hand", "ringer 1", "ringer 2"} <= {step.other for step in cued}
