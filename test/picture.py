"""Reads the SVG as a browser would play it, and checks that it shows what the cue lists say.

Ringers, hands, lanes and bars are known by the labels that a viewer sees.
"""
import bisect
import collections
import itertools
import math
import re
import xml.etree.ElementTree as xml

import printed

SVG = "{http://www.w3.org/2000/svg}"
HANDLE = 30  # pixels from the middle of a bell to the hand that holds it

# The SVG's numbers are rounded. A beat in the score is at least 56 pixels wide.
KEY_TOLERANCE = 0.001  # in seconds, or in beats if those are shorter, for the times of keys
SCROLL_TOLERANCE = 0.01 / 56  # in beats, for the scrolling that the picture's clock is read from
SHAPE_TOLERANCE = 0.1 / 56  # in beats, for the shapes in the score

Key = collections.namedtuple("Key", "time numbers")
Pose = collections.namedtuple("Pose", "time at angle")


def numbers_in(text):
    return [float(number) for number in re.findall(r"-?[\d.]+", text)]


def position(element):
    return numbers_in(element.get("transform"))


def label(element):
    return element.findtext(SVG + "text")


def keys_of(element, effect):
    """Returns the keys of one of an element's animations, or none if it stays still."""
    for animation in element:
        if effect == animation.get("type", animation.get("attributeName")):
            length = float(animation.get("dur")[:-1])
            times = [float(share) * length for share in animation.get("keyTimes").split(";")]
            values = [numbers_in(value) for value in animation.get("values").split(";")]
            assert len(times) == len(values) and times == sorted(times)
            assert times[0] == 0 and times[-1] == length
            return [Key(*key) for key in zip(times, values)]
    return []


def value_at(keys, time):
    at = bisect.bisect_right(keys, time, key=lambda key: key.time)
    before, after = keys[at - 1], keys[at]
    share = (time - before.time) / (after.time - before.time)
    return [a + (b - a) * share for a, b in zip(before.numbers, after.numbers)]


class Picture:
    def __init__(self, file, setting):
        self.root, self.setting = xml.parse(file).getroot(), setting
        groups = self.root.findall(SVG + "g")
        bodies = [group for group in groups if group.find(SVG + "ellipse") is not None]
        assert [label(body) for body in bodies] == setting.names
        self.ringer_xs = [position(body)[0] for body in bodies]
        assert self.ringer_xs == sorted(set(self.ringer_xs))

        self.bells = self.by_label(group for group in groups if group.get("class") == "bell")
        self.outlines = self.by_label(group for group in groups if group.get("opacity"))
        self.gloves = {}
        for glove in self.root.iterfind("*[@class='hand']"):
            hand = self.hand_at(position(glove)[0])
            assert label(glove) == "LR"[hand % 2] and hand not in self.gloves
            self.gloves[hand] = keys_of(glove, "translate")

        # Everything loops together, or the parts would drift apart.
        animations = self.root.iterfind(".//*[@keyTimes]")
        loops = {(animation.get("dur"), animation.get("repeatCount")) for animation in animations}
        assert len(loops) == 1 and loops.pop()[1] == "indefinite"

        # Bar 1 starts when its line in the score reaches the white line.
        self.lanes = groups[-1]
        self.score = self.lanes.find(f"*[@clip-path]/{SVG}g")
        self.white_line = numbers_in(self.lanes.find("*[@stroke='#fff']").get("d"))[0]
        _, self.first_scroll, self.last_scroll, _ = keys_of(self.score, "translate")
        self.bar_lines = [
            (text.text, numbers_in(line.get("d"))[0])
            for line, text in itertools.pairwise(self.score)
            if line.tag == SVG + "path" and text.tag == SVG + "text"
        ]
        self.bar_one = self.time_of(dict(self.bar_lines)["bar 1"])

    @staticmethod
    def by_label(elements):
        labeled = [(label(element), element) for element in elements]
        assert len(dict(labeled)) == len(labeled)
        return dict(labeled)

    def ringer_at(self, x):
        return min(range(len(self.ringer_xs)), key=lambda ringer: abs(self.ringer_xs[ringer] - x))

    def hand_at(self, x):
        """The picture is a mirror, so a left hand is on the left."""
        ringer = self.ringer_at(x)
        return 2 * ringer + (x > self.ringer_xs[ringer])

    def time_of(self, x):
        """Returns when a point of the score reaches the white line."""
        (start, (first_x, _)), (end, (last_x, _)) = self.first_scroll, self.last_scroll
        return start + (end - start) * (first_x + x - self.white_line) / (first_x - last_x)

    def is_at(self, time, cued_beats, slack_beats=0):
        """Whether a time in the picture is a cue's. Cutting a cue's time only makes it earlier."""
        beat = float(self.setting.beat_seconds)
        late_by = time - self.bar_one - float(cued_beats) * beat
        slack = KEY_TOLERANCE * min(beat, 1) + (SCROLL_TOLERANCE + slack_beats) * beat
        return -slack < late_by < slack + float(self.setting.cut) * beat


def check_glows(picture, steps):
    """Each bell lights up for just its cues, and is then in the hand that was cued."""
    strokes = printed.group([step for step in steps if step.verb == "ring"], lambda step: step.bell)
    assert picture.bells.keys() == strokes.keys()
    for name, bell in picture.bells.items():
        path, glow = keys_of(bell, "translate"), keys_of(bell.find(SVG + "circle"), "opacity")
        changes = list(itertools.pairwise(glow))
        lit = [new.time for old, new in changes if new.numbers > old.numbers]
        dark = [new.time for old, new in changes if new.numbers == [0] != old.numbers]
        for start, end, stroke in zip(lit, dark, sorted(strokes[name]), strict=True):
            assert picture.is_at(start, stroke.start) and picture.is_at(end, stroke.end), stroke
            time = start + min(0.1, (end - start) / 2)
            handle = math.dist(value_at(path, time), value_at(picture.gloves[stroke.hand], time))
            assert HANDLE - 1 < handle < HANDLE + 1, (stroke, handle)


def trips_of(bell):
    """Returns the poses of each trip that a bell makes, from its home and back."""
    path, turns = keys_of(bell, "translate"), keys_of(bell.find(SVG + "g"), "rotate")
    assert [key.time for key in path] == [key.time for key in turns]
    poses = [Pose(key.time, key.numbers, turn.numbers[0]) for key, turn in zip(path, turns)]
    home = position(bell)
    assert poses[0].at == poses[-1].at == home

    trips = []
    for last, pose in itertools.pairwise(poses):
        if last.at == home == pose.at:
            # It lies still, though it may jump between the two angles that are both mouth down.
            assert abs(pose.angle) == 180 and (pose.angle == last.angle or pose.time == last.time)
        elif last.at == home:
            trips.append([last, pose])
        else:
            trips[-1].append(pose)
    return trips


def check_bells(picture, steps):
    """Each bell is lifted, struck and put down when it's cued, and otherwise lies at its home."""
    carried = collections.defaultdict(list)
    for name, cued in printed.trips_by_bell(steps).items():
        drawn = trips_of(picture.bells[name])
        for poses, (lift, strokes, put_down) in zip(drawn, cued, strict=True):
            upright = [at for at, pose in enumerate(poses) if pose.angle == 0]
            assert picture.is_at(poses[upright[0]].time, lift.end), lift
            assert picture.is_at(poses[upright[-1]].time, put_down.start), put_down
            assert picture.is_at(poses[-1].time, put_down.end), put_down
            assert all(picture.hand_at(poses[at].at[0]) == lift.hand for at in upright), lift

            swings = [at for at in range(upright[0], upright[-1]) if poses[at].angle != 0]
            for at, stroke in zip(swings, strokes, strict=True):
                assert picture.is_at(poses[at - 1].time, stroke.start), stroke
                assert picture.is_at(poses[at + 1].time, stroke.end), stroke
            carried[lift.hand].append((lift, poses))

    for hand, glove in picture.gloves.items():
        check_glove(picture, glove, sorted(carried[hand]))


def check_glove(picture, glove, carried):
    """A hand sets out for a bell when it's cued, and stays on the handle until the bell is back."""
    at = 1
    for lift, poses in carried:
        while not all(is_holding(key, pose) for key, pose in zip(glove[at:at + len(poses)], poses)):
            at += 1
        assert at + len(poses) <= len(glove), lift
        assert picture.is_at(glove[at - 1].time, lift.start), lift
        at += len(poses)
    assert bool(glove) == bool(carried)


def is_holding(key, pose):
    (x, y), turn = pose.at, math.radians(pose.angle)
    handle = (x - HANDLE * math.sin(turn), y + HANDLE * math.cos(turn))
    return key.time == pose.time and math.dist(key.numbers, handle) < 0.05


def check_arms(picture):
    """Each glove is on the end of its own ringer's arm."""
    wrists = {
        picture.hand_at(numbers_in(arm.get("d"))[0]):
            [Key(key.time, key.numbers[-2:]) for key in keys_of(arm, "d")]
        for arm in picture.root.iterfind(SVG + "path")
    }
    assert wrists == picture.gloves and len(wrists) == 2 * picture.setting.ringers


def check_table(picture, table):
    """Each bell lies on its outline, in front of its ringer or on the mat that two share."""
    homes = {name: position(bell) for name, bell in picture.bells.items()}
    assert homes == {name: position(outline) for name, outline in picture.outlines.items()}
    assert all(math.dist(a, b) > 34 for a, b in itertools.combinations(homes.values(), 2))

    mats = []
    for mat, text in itertools.pairwise(picture.root):
        names = re.fullmatch(r"(.+) and (.+) share", text.text or "")
        if mat.tag == SVG + "rect" and names:
            first, second = (picture.setting.names.index(name) for name in names.groups())
            assert picture.ringer_xs[first] < float(mat.get("x")) < picture.ringer_xs[second]
            mats.append((mat, {first, second}))

    cloth = picture.root.find(SVG + "rect[@rx]")
    shown = {}
    for name, home in homes.items():
        assert is_inside(home, cloth), name
        sharers = [ringers for mat, ringers in mats if is_inside(home, mat)]
        shown[name] = sharers[0] if sharers else {picture.ringer_at(home[0])}
    assert shown == table
    assert all(ringers in table.values() for _, ringers in mats)


def is_inside(point, rect):
    x, y, width, height = (float(rect.get(name)) for name in ["x", "y", "width", "height"])
    return x < point[0] < x + width and y < point[1] < y + height


def check_lanes(picture, steps, uncovered):
    """The score has a band for each trip and a block for each note, in the right lane."""
    lanes = [
        (float(tab.get("y")), text.text)
        for tab, text in itertools.pairwise(picture.lanes)
        if tab.tag == SVG + "rect"
    ]
    colors = {name: bell.find(SVG + "circle").get("fill") for name, bell in picture.bells.items()}

    def lane_at(y):
        return max(lane for lane in lanes if lane[0] < y)[1]

    def lane_of(hand):
        return f"{picture.setting.names[hand // 2]} {['left', 'right'][hand % 2]}"

    assert [name for _, name in lanes if name != "uncovered"] == [
        f"{ringer.name} {side}"
        for ringer in picture.setting.choir
        for side in ["left", "right"]
        if ringer.hand in (None, side)
    ]

    # Each of these is a lane, some times, and what's shown at them.
    bands, blocks = [], []
    for shape, after in itertools.pairwise([*picture.score, None]):
        if shape.get("opacity"):
            start, low, up, high, down, end, low_again = numbers_in(shape.get("d"))
            assert high < low == low_again and lane_at(high) == lane_at(low)
            bands.append((lane_at(low), [start, up, down, end], shape.get("fill")))
        elif shape.tag == SVG + "rect":
            lane, x = lane_at(float(shape.get("y"))), float(shape.get("x"))
            xs = [x] if lane == "uncovered" else [x, x + float(shape.get("width"))]
            blocks.append((lane, xs, after.text))

    cued_bands, cued_blocks = [], [("uncovered", [start], bell) for start, bell in uncovered]
    for hand, trips in printed.trips_by_hand(steps).items():
        for lift, strokes, put_down in trips:
            times = [lift.start, lift.end, put_down.start, put_down.end]
            cued_bands.append((lane_of(hand), times, colors[lift.bell]))
            cued_blocks += [(lane_of(hand), [step.start, step.end], step.bell) for step in strokes]

    for drawn, cued in [(bands, cued_bands), (blocks, cued_blocks)]:
        for (lane, xs, look), cue in zip(sorted(drawn), sorted(cued), strict=True):
            assert (lane, look) == (cue[0], cue[2]), cue
            for x, beats in zip(xs, cue[1], strict=True):
                assert picture.is_at(picture.time_of(x), beats, SHAPE_TOLERANCE), cue


def check_ruler(picture, steps):
    """The score numbers its bars as the cues do, from the first cue's bar to the last one's."""
    beats_per_bar = picture.setting.beats_per_bar
    first_bar = min(step.start for step in steps) // beats_per_bar + 1
    for bar, (name, x) in enumerate(picture.bar_lines, start=first_bar):
        is_last = bar == first_bar + len(picture.bar_lines) - 1
        assert name == ("end" if is_last else f"bar {bar}" if bar > 0 else "count in")
        assert picture.is_at(picture.time_of(x), (bar - 1) * beats_per_bar), name
    assert max(step.row_time for step in steps) <= (bar - 1) * beats_per_bar


def check(file, setting, steps, uncovered, table):
    picture = Picture(file, setting)
    check_glows(picture, steps)
    check_bells(picture, steps)
    check_arms(picture)
    check_table(picture, table)
    check_lanes(picture, steps, uncovered)
    check_ruler(picture, steps)
