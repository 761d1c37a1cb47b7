#!/usr/bin/env python3
"""Makes up pieces, and checks what the built program prints and draws against the spec's rules.

It reads only the cue lists and the SVG, as a ringer would, and shares no code with the program.
"""
import math
import os
import random
import subprocess
import sys
from fractions import Fraction

sys.dont_write_bytecode = True
import picture
import printed
from printed import Ringer, Setting

NAMES = "C C# D Eb E F F# G Ab A Bb B".split()
BELLS = [f"{name}{octave}" for octave in range(10) for name in NAMES]


def compose(bells, voices, beats, setting, rng):
    """Returns the text and the notes of a piece. No two voices have a bell in common."""
    tempo = setting.written or setting.tempo
    text, notes = f"tempo: {tempo}\nbeats: {setting.beats_per_bar}\n", []
    ends = []
    for voice in range(voices):
        words, at = [], 0
        while at < beats:
            length = Fraction(rng.choice([1, 1, 2, 4]), setting.divisions)
            pitch = rng.randrange(voice, bells, voices)
            name = "r" if rng.random() < 0.4 else BELLS[pitch]
            words.append(f"{name}:{length}")
            if name != "r":
                notes.append((as_printed(at), name, length))
            at += length
        text += f"v{voice}: {' '.join(words)}\n"
        ends.append(at)
    for voice, end in enumerate(ends):
        if end < max(ends):
            text += f"v{voice}: r:{max(ends) - end}\n"
    return text, notes


def as_printed(beats):
    return Fraction(math.floor(beats * 100), 100)


def choir_options(setting):
    """Writes the choir's file, if its ringers have names."""
    if not setting.is_named:
        return ["-r", str(setting.ringers)]
    with open("choir.txt", "w") as file:
        for ringer in setting.choir:
            limits = [
                ringer.swap is not None and f"swap {ringer.swap}s",
                ringer.hand and f"{ringer.hand} hand only",
                ringer.range and f"range {ringer.range[0]} to {ringer.range[-1]}",
                ringer.keeps and f"keeps {' '.join(ringer.keeps)}",
            ]
            print(f"{ringer.name}: {', '.join(filter(None, limits))}", file=file)
    return ["--choir", "choir.txt"]


def large_choir(count):
    """Returns ringers who have every kind of limit between them."""
    return [
        Ringer(
            f"No. {at + 1}",
            swap=[None, 0.5, 2, None, 0.777][at % 5],
            hand=[None, "left", None, None, "right", None, None][at % 7],
            range=BELLS[max(at * 120 // count - 20, 0):][:40] if at % 2 else None,
            keeps=[BELLS[at * 120 // count]] if at % 3 == 0 else None,
        )
        for at in range(count)
    ]


def rehearse(setting, bells, voices, beats):
    """Returns the steps that were cued."""
    text, notes = compose(bells, voices, beats, setting, random.Random(bells))
    with open("piece.txt", "w") as file:
        file.write(text)
    options = [*choir_options(setting), "-s", f"{setting.swap}s"]
    if setting.written:
        options += ["--tempo", str(setting.tempo)]
    command = [os.environ["PROGRAM"], "piece.txt", *options]
    output = subprocess.run(command, check=True, stdout=subprocess.PIPE, text=True).stdout

    steps, uncovered = printed.read_steps(output, setting), printed.read_uncovered(output, setting)
    strokes = [step for step in steps if step.verb == "ring"]
    rung = [(stroke.start, stroke.bell, stroke.end - stroke.start) for stroke in strokes]
    assert sorted([note[:2] for note in rung] + uncovered) == sorted(note[:2] for note in notes)
    assert set(rung) <= set(notes)
    assert len(strokes) > len(uncovered)

    printed.check_strokes(steps, setting)
    printed.check_limits(steps, setting)
    printed.check_moves(steps, setting)
    printed.check_table(output, steps, setting)
    picture.check("guide.svg", setting, steps, uncovered, printed.read_table(output, setting))
    return steps


def rehearse_at_tempos(ringers, swap, tempos, **size):
    """The piece is written at 120. At each other tempo, every hand has to ring the same notes."""
    def strokes(setting):
        return [step for step in rehearse(setting, **size) if step.verb == "ring"]

    usual = strokes(Setting(ringers, swap))
    for tempo in tempos:
        assert strokes(Setting(ringers, swap, tempo, written=120)) == usual, tempo


if sys.argv[1:] == ["largest"]:
    # Every bell there is, for an hour, which is about 50,000 notes.
    rehearse_at_tempos(20, 1, [60], bells=120, voices=12, beats=7200)
    rehearse_at_tempos(large_choir(120), 1, [97], bells=120, voices=12, beats=7200)
else:
    cued = rehearse(Setting(ringers=2, swap=0.75), bells=12, voices=3, beats=64)
    cued += rehearse(Setting(ringers=5, swap=1.3), bells=25, voices=5, beats=48)
    cued += rehearse(Setting(ringers=120, swap=1), bells=120, voices=12, beats=1200)
    for unusual in [
        Setting(ringers=1, swap=0),
        Setting(ringers=3, swap=1, tempo=100, beats_per_bar=3, divisions=3),  # its times are cut
        Setting(ringers=3, swap=0.5, divisions=4),  # its score is spread out
        Setting(ringers=3, swap=2.5, tempo=200, beats_per_bar=1),  # a count-in of several bars
        Setting(ringers=2, swap=45, tempo=1, beats_per_bar=5),
        Setting(ringers=2, swap=0.006, tempo=10_000, beats_per_bar=7),
    ]:
        cued += rehearse(unusual, bells=13, voices=3, beats=20)

    choir = [
        Ringer("Ann", swap=2, keeps=["C0", "D0"]),
        Ringer("Ben"),
        Ringer("Cy", swap=0.25),
        Ringer("Mary Jo", swap=1.5, hand="right", range=BELLS[8:17]),
        Ringer("Idle", hand="left", range=BELLS[100:]),
    ]
    cued += rehearse(Setting(choir, swap=0.75), bells=17, voices=4, beats=64)
    uneven = Setting(choir, swap=0.777, tempo=97, divisions=3)
    cued += rehearse(uneven, bells=18, voices=4, beats=30)
    cued += rehearse(Setting(large_choir(120), swap=1), bells=120, voices=12, beats=100)

    # A swap of 0.6s is given at least a beat and a half, which is just enough at 150.
    rehearse_at_tempos(3, 0.6, [7, 60, 150], bells=13, voices=3, beats=20)
    rehearse_at_tempos(choir, 0.75, [50, 97], bells=17, voices=4, beats=30)

    # The search avoids handovers, so make sure that these pieces needed both kinds.
    others = {step.other for step in cued}
    assert {"your other hand", "ringer 1", "ringer 2", "Ben", "Cy"} <= others
