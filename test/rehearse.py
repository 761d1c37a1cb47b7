#!/usr/bin/env python3
"""Makes up pieces, and checks what the built program prints and draws against the spec's rules.

It reads only the cue lists and the SVG, as a ringer would, and shares no code with the program.
"""
import bisect
import collections
import math
import os
import random
import re
import subprocess
import sys
import xml.etree.ElementTree as xml

SVG = "{http://www.w3.org/2000/svg}"
NAMES = "C C# D Eb E F F# G Ab A Bb B".split()
SECONDS_PER_BEAT = 0.5
TOLERANCE = 0.001  # in seconds, for the SVG's rounded times


def compose(bells, voices, beats, rng):
    """Returns the text and the notes of a piece. No two voices have a bell in common."""
    text, notes = "tempo: 120\n", []
    for voice in range(voices):
        words, at = [], 0
        while at < beats:
            length = rng.choice([1, 1, 2, 4])
            pitch = rng.randrange(voice, bells, voices)
            name = "r" if rng.random() < 0.4 else f"{NAMES[pitch % 12]}{pitch // 12}"
            words.append(f"{name}:{length}/2")
            if name != "r":
                notes.append((at, name))
            at += length / 2
        text += f"v{voice}: {' '.join(words)}\n"
    return text, notes


def beat_of(bar, beat):
    return (int(bar) - 1) * 4 + float(beat) - 1


def read_strokes(printed):
    """Returns each ring cue as (start, end, bell, hand), in beats."""
    strokes = []
    cue = r"(?m)^ *(\d+) +(\S+) +(left|right) +ring (\S+) for (\S+)"
    for ringer, page in enumerate(printed.split("Cues for ringer")[1:]):
        for bar, beat, side, bell, length in re.findall(cue, page):
            start = beat_of(bar, beat)
            strokes.append((start, start + float(length), bell, 2 * ringer + (side == "right")))
    return sorted(strokes)


def check_rules(strokes, swap):
    last_of, ringers_of = {}, collections.defaultdict(set)
    for start, end, bell, hand in strokes:
        for key in (bell, hand):
            if key in last_of and last_of[key][1:] != (bell, hand):
                assert (start - last_of[key][0]) * SECONDS_PER_BEAT >= swap, (start, bell, hand)
            last_of[key] = (end, bell, hand)
        ringers_of[bell].add(hand // 2)
    assert all(max(ringers) - min(ringers) <= 1 for ringers in ringers_of.values())


def keys_of(animation):
    length = float(animation.get("dur")[:-1])
    times = [float(share) * length for share in animation.get("keyTimes").split(";")]
    values = [[float(n) for n in value.split()] for value in animation.get("values").split(";")]
    assert len(times) == len(values) and times == sorted(times)
    return times, values


def value_at(keys, time):
    times, values = keys
    at = bisect.bisect_right(times, time)
    share = (time - times[at - 1]) / (times[at] - times[at - 1])
    return [a + (b - a) * share for a, b in zip(values[at - 1], values[at])]


def check_picture(strokes):
    """Each bell lights up for just its cues, and is then in the hand that was cued."""
    picture = xml.parse("guide.svg")
    gloves = [
        None if moves is None else keys_of(moves)
        for moves in (g.find(SVG + "animateTransform") for g in picture.iterfind(".//*[@class='hand']"))
    ]

    # Bar 1 starts when the score's origin reaches the white line, where it's drawn at rest.
    score = picture.find(f".//*[@clip-path]/{SVG}g")
    line_x = float(re.search(r"\d+", score.get("transform"))[0])
    (_, start, end, _), (_, (first_x, _), (last_x, _), _) = keys_of(score.find(SVG + "animateTransform"))
    bar_one = start + (end - start) * (first_x - line_x) / (first_x - last_x)

    lit_count = 0
    for bell in picture.iterfind(".//*[@class='bell']"):
        path = keys_of(bell.find(SVG + "animateTransform"))
        times, opacities = keys_of(bell.find(f"{SVG}circle/*[@attributeName='opacity']"))
        lit = [times[at] for at in range(1, len(times)) if opacities[at] > opacities[at - 1]]
        name = bell.find(SVG + "text").text
        cued = [stroke for stroke in strokes if stroke[2] == name]
        assert len(lit) == len(cued), name
        for time, (start, _, _, hand) in zip(lit, cued):
            assert abs(time - bar_one - start * SECONDS_PER_BEAT) < TOLERANCE, (name, start)
            handle = math.dist(value_at(path, time + 0.1), value_at(gloves[hand], time + 0.1))
            assert 29 < handle < 31, (name, start, handle)
        lit_count += len(lit)
    assert lit_count == len(strokes)


def rehearse(bells, voices, beats, ringers, swap):
    text, notes = compose(bells, voices, beats, random.Random(bells))
    with open("piece.txt", "w") as file:
        file.write(text)
    command = [os.environ["PROGRAM"], "piece.txt", "-r", str(ringers), "-s", f"{swap}s"]
    printed = subprocess.run(command, check=True, stdout=subprocess.PIPE, text=True).stdout

    strokes = read_strokes(printed)
    listed = re.findall(r"(?m)^  bar (\d+) beat (\S+): (\S+)", printed)
    uncovered = [(beat_of(bar, beat), bell) for bar, beat, bell in listed]
    assert sorted([(start, bell) for start, _, bell, _ in strokes] + uncovered) == sorted(notes)
    assert len(strokes) > len(uncovered)
    check_rules(strokes, swap)
    check_picture(strokes)


if sys.argv[1:] == ["largest"]:
    # Every bell there is, for an hour, which is about 50,000 notes.
    rehearse(bells=120, voices=12, beats=7200, ringers=20, swap=1)
else:
    rehearse(bells=12, voices=3, beats=64, ringers=2, swap=0.75)
    rehearse(bells=25, voices=5, beats=48, ringers=5, swap=1.3)
    rehearse(bells=120, voices=12, beats=1200, ringers=120, swap=1)
