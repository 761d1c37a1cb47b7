"""Reads what the program prints, as a ringer would, and checks it against the spec's rules.

Times are in beats from the start of bar 1. Ringers and hands are numbered from 0.
"""
import collections
import re
from fractions import Fraction

# A lift, a stroke or a put-down. `other` is who the bell is from or for.
Step = collections.namedtuple("Step", "start end bell hand verb row_time other rings_in")

# A line of a choir's file. `hand` is "left" or "right", and `range` and `keeps` are lists of bells.
Ringer = collections.namedtuple("Ringer", "name swap hand range keeps", defaults=[None] * 4)

INSTRUCTION = re.compile(
    r"(?P<verb>PUT DOWN|LIFT|ring) (?P<bell>\S+)"
    r"(?: for (?P<length>\S+) beats?| (?:for|from) (?P<other>[^(]+?))?"
    r"(?: \(rings in (?P<rings_in>\S+)s\))?"
)


class Setting:
    """What the director asked for. Each note lasts a multiple of `1 / divisions` beats.

    `ringers` is a count, or a list of named ringers. If `written` is given, it's the piece's own
    tempo, and `tempo` is asked for with --tempo.
    """

    def __init__(self, ringers, swap, tempo=120, beats_per_bar=4, divisions=2, written=None):
        self.is_named = isinstance(ringers, list)
        self.choir = ringers if self.is_named else [Ringer(str(at + 1)) for at in range(ringers)]
        self.names = [ringer.name for ringer in self.choir]
        self.ringers, self.swap, self.tempo = len(self.choir), swap, tempo
        self.beats_per_bar, self.divisions, self.written = beats_per_bar, divisions, written
        self.beat_seconds = Fraction(60, tempo)
        swaps = [swap if ringer.swap is None else ringer.swap for ringer in self.choir]
        self.moves = [Fraction(str(own)) / self.beat_seconds / 2 for own in swaps]

        # A row's beat is cut to two places, and a move is rounded to a tick, which is 1/10080 of a
        # beat. If there's nothing to cut, the printed times have to be exact.
        is_exact = 100 % divisions == 0 and all(20 % move.denominator == 0 for move in self.moves)
        self.cut = 0 if is_exact else Fraction(1, 100) + Fraction(1, 10080)

    def called(self, ringer):
        """What the cues call a ringer, or None for a place beyond the table's end."""
        if 0 <= ringer < self.ringers:
            return self.names[ringer] if self.is_named else f"ringer {ringer + 1}"

    def time_of(self, bar, beat):
        return (int(bar) - 1) * self.beats_per_bar + Fraction(beat) - 1


def read_steps(printed, setting):
    """Returns the steps in the order that they're printed. Every row has to make sense."""
    steps = []
    for ringer, page in enumerate(pages_of(printed, setting)):
        for row in page.partition(" cue\n")[2].strip().splitlines():
            bar, beat, side, instructions = row.split(maxsplit=3)
            hand = 2 * ringer + ["left", "right"].index(side)
            start = row_time = setting.time_of(bar, beat)
            for instruction in instructions.split(", "):
                verb, bell, length, other, rings_in = INSTRUCTION.fullmatch(instruction).groups()
                end = start + (Fraction(length) if verb == "ring" else setting.moves[ringer])
                steps.append(Step(start, end, bell, hand, verb, row_time, other, rings_in))
                start = end
    return steps


def pages_of(printed, setting):
    pages = printed.split("Cues for ")[1:]
    headings = [page.partition("\n")[0] for page in pages]
    assert headings == [setting.called(ringer) for ringer in range(setting.ringers)]
    return pages


def read_uncovered(printed, setting):
    listed = re.findall(r"(?m)^  bar (\d+) beat (\S+): (\S+)", printed)
    return [(setting.time_of(bar, beat), bell) for bar, beat, bell in listed]


def read_table(printed, setting):
    """Returns the ringers who can reach each bell, as the director's page lays them out."""
    names, table = setting.names, {}
    places = {name if setting.is_named else f"Ringer {name}": {at} for at, name in enumerate(names)}
    for at in range(1, len(names)):
        places[f"  between {names[at - 1]} and {names[at]}"] = {at - 1, at}
    for place, bells in re.findall(r"(?m)^  (?!bar |Out of )(.*): ([A-G].*)", printed):
        for bell in bells.split():
            assert bell not in table, bell
            table[bell] = places[place]
    return table


def group(steps, key):
    groups = collections.defaultdict(list)
    for step in steps:
        groups[key(step)].append(step)
    return groups


def trips_of(steps):
    """Splits the steps of one hand or one bell into (lift, strokes, put-down)."""
    starts = [at for at, step in enumerate(steps) if step.verb == "LIFT"]
    assert starts[0] == 0, steps[0]
    trips = []
    for start, end in zip(starts, starts[1:] + [len(steps)]):
        lift, *strokes, put_down = steps[start:end]
        assert {stroke.verb for stroke in strokes} == {"ring"} and put_down.verb == "PUT DOWN", lift
        assert len({(step.bell, step.hand) for step in steps[start:end]}) == 1, lift
        trips.append((lift, strokes, put_down))
    return trips


def trips_by_hand(steps):
    return {hand: trips_of(own) for hand, own in group(steps, lambda step: step.hand).items()}


def trips_by_bell(steps):
    trips = sorted(trip for own in trips_by_hand(steps).values() for trip in own)
    return group(trips, lambda trip: trip[0].bell)


def check_strokes(steps, setting):
    """Whatever the other rows say, the strokes alone leave time for every change."""
    last_of = {}
    for step in sorted(step for step in steps if step.verb == "ring"):
        for key in (step.bell, step.hand):
            last = last_of.get(key)
            if last and (last.bell, last.hand) != (step.bell, step.hand):
                needed = setting.moves[last.hand // 2] + setting.moves[step.hand // 2]
                assert step.start - last.end + setting.cut >= needed, step
            last_of[key] = step


def check_limits(steps, setting):
    """Nobody touches a bell with the wrong hand, outside their range, or that another keeps."""
    keepers = {bell: ringer for ringer in setting.choir for bell in ringer.keeps or []}
    for step in steps:
        ringer = setting.choir[step.hand // 2]
        assert ringer.hand in (None, ["left", "right"][step.hand % 2]), step
        assert ringer.range is None or step.bell in ringer.range, step
        assert keepers.get(step.bell, ringer) == ringer, step


def check_moves(steps, setting):
    """Each hand and each bell finishes a step before its next, and the rows tell the truth."""
    by_hand, by_bell = trips_by_hand(steps), trips_by_bell(steps)
    for trips in [*by_hand.values(), *by_bell.values()]:
        own = [step for lift, strokes, put_down in trips for step in (lift, *strokes, put_down)]
        for last, step in zip(own, own[1:]):
            assert last.end <= step.start + setting.cut, (last, step)

    for trips in by_bell.values():
        lifts, put_downs = [trip[0] for trip in trips], [trip[2] for trip in trips]
        assert lifts[0].other is None and put_downs[-1].other is None
        for put_down, lift in zip(put_downs, lifts[1:]):
            assert put_down.other == name_of(lift.hand, put_down.hand, setting), put_down
            assert lift.other == name_of(put_down.hand, lift.hand, setting), lift

        # "Rings in" is rounded to the nearest hundredth of a second.
        for lift, strokes, _ in trips:
            wait = (strokes[0].start - lift.row_time) * setting.beat_seconds
            allowed = Fraction(1, 200) + setting.cut * setting.beat_seconds
            assert abs(Fraction(lift.rings_in) - wait) <= allowed, lift


def name_of(hand, to, setting):
    if hand // 2 != to // 2:
        return setting.called(hand // 2)
    return None if hand == to else "your other hand"


def check_table(printed, steps, setting):
    """Each bell lies with just those who lift it, and their own pages say so too."""
    table = read_table(printed, setting)
    by_bell = group(steps, lambda step: step.bell)
    assert table == {bell: {step.hand // 2 for step in own} for bell, own in by_bell.items()}
    assert all(max(ringers) - min(ringers) <= 1 for ringers in table.values())

    for ringer, page in enumerate(pages_of(printed, setting)):
        places = {
            "In front of you": {ringer},
            f"Shared with {setting.called(ringer - 1)}, on your left": {ringer - 1, ringer},
            f"Shared with {setting.called(ringer + 1)}, on your right": {ringer, ringer + 1},
        }
        lines = re.findall(r"(?m)^(?!Your time to swap)(\w.*): (.*)", page)
        own = {bell: places[place] for place, bells in lines for bell in bells.split()}
        assert own == {bell: ringers for bell, ringers in table.items() if ringer in ringers}
