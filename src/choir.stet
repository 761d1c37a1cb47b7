// The ringers, where they stand, what they may ring, and how long they take to change bells.
import ./piece { Bell, Tempo, bell_count, ticks_per_beat }

pub type RingerCount = Int where 1 <= it <= bell_count, "must be from 1 to 120"
pub type SwapTime = Duration where 0s <= it <= 1h, "must be from 0s to 1h"

// `step` leads from a ringer's number to that of the neighbor on this side.
pub table Side | letter: Str | step: Int {
  left         | "L"         | -1
  right        | "R"         | 1
}

// The ends are included.
pub data BellRange { low: Bell, high: Bell } where low <= high

pub data Ringer {
  name: Text? = none,      // someone with no name is known by their number
  swap: SwapTime? = none,  // in place of the choir's
  only_hand: Side? = none,
  range: BellRange? = none,
  keeps: List<Bell> = [],  // nobody else rings these
}

pub fn Ringer.has_in_range(self, bell: Bell) -> Bool {
  range = @range else return true
  range.low <= bell <= range.high
}

// The ringers are in order from left to right, as they see the table.
pub data Choir { ringers: List<Ringer>, swap: SwapTime } where 1 <= ringers.size <= bell_count

pub fn Choir.numbered(count: RingerCount, swap: SwapTime) -> Choir {
  Choir { ringers: List.filled(count, Ringer {}), swap }
}

pub fn Choir.has_names(self) -> Bool { @ringers.any(ringer => ringer.name is not none) }

// A ringer with no name goes by their number, which counts from 1. That's "ringer 2" in a sentence,
// "Ringer 2" at the start of a line, and "2" for short.
pub fn Choir.name_of(self, ringer: Size) -> Text {
  @ringers[ringer].name else "ringer {ringer + 1}"
}

pub fn Choir.capitalized_name_of(self, ringer: Size) -> Text {
  @ringers[ringer].name else "Ringer {ringer + 1}"
}

pub fn Choir.short_name_of(self, ringer: Size) -> Text { @ringers[ringer].name else "{ringer + 1}" }

// Ringers and hands are both numbered from 0 along the table, with each left hand before its right.
pub fn ringer_of(hand: Size) -> Size { hand / 2 }

pub fn side_of(hand: Size) -> Side {
  if hand % 2 == 0 { :left } else { :right }
}

pub fn Choir.hands(self) -> Size { 2 * @ringers.size }

fn Choir.can_use(self, hand: Size) -> Bool {
  require hand < @hands()

  side = @ringers[ringer_of(hand)].only_hand else return true
  side == side_of(hand)
}

pub fn Choir.usable_hands(self) -> List<Size> {
  List.filled_by(@hands(), hand => Size(hand)).filter(hand => @can_use(hand))
}

// Whether everyone's limits let this hand ring this bell.
pub fn Choir.permits(self, hand: Size, bell: Bell) -> Bool {
  require hand < @hands()

  @can_use(hand)
    and @ringers[ringer_of(hand)].has_in_range(bell)
    and every at, other in @ringers { at == ringer_of(hand) or not other.keeps.has(bell) }
}

// Where a bell lies while nobody is holding it.
pub type Home =
  | in_front_of(ringer: Size)
  | between(ringer: Size)  // this ringer and the next

pub fn Home.is_in_reach(self, ringer: Size) -> Bool {
  match self {
    :in_front_of(owner) => ringer == owner
    :between(first) => ringer == first or ringer == first + 1
  }
}

// The two halves of one ringer's swap, in ticks.
pub data Pace { put_down: Size, lift: Size }

pub fn Pace.swap(self) -> Int { @put_down + @lift }

pub fn Choir.swap_of(self, ringer: Size) -> SwapTime { @ringers[ringer].swap else @swap }

const micros_per_minute = 60_000_000

// A move takes half of a swap time, which in ticks is
//   micros * tempo * ticks_per_beat / (2 * micros_per_minute).
// A tick has as many subticks as that divisor, so a move is always a whole number of them.
pub const subticks_per_tick = 2 * micros_per_minute

pub fn Choir.subticks_per_move(self, ringer: Size, tempo: Tempo) -> Int {
  @swap_of(ringer).micros() * tempo * ticks_per_beat
}

// Whether this many ticks last at least half of one time and half of the other.
pub spec fn lasts(ticks: Int, tempo: Int, first: Duration, second: Duration) -> Bool {
  2 * ticks * 60_000_000 >= (first.micros() + second.micros()) * tempo * ticks_per_beat
}

// Returns the ticks that it takes for one ringer to put a bell down and then for another, or the
// same one, to lift a bell.
pub fn Choir.change_time(self, giver: Size, taker: Size, tempo: Tempo) -> Size {
  require giver < @ringers.size and taker < @ringers.size

  // It's rounded up to a whole tick, and no further.
  claim lasts(result, tempo, @swap_of(giver), @swap_of(taker))
  claim not lasts(result - 1, tempo, @swap_of(giver), @swap_of(taker))

  (@subticks_per_move(giver, tempo) + @subticks_per_move(taker, tempo)).ceil_div(subticks_per_tick)
}

pub fn Choir.pace(self, ringer: Size, tempo: Tempo) -> Pace {
  require ringer < @ringers.size
  claim result.put_down + result.lift == @change_time(ringer, ringer, tempo)
  claim 0 <= result.lift - result.put_down <= 1

  ticks = @change_time(ringer, ringer, tempo)
  Pace { put_down: ticks / 2, lift: ticks - ticks / 2 }
}

expect Choir.numbered(1, 500ms).pace(0, 120).swap() == ticks_per_beat
expect Choir.numbered(1, 1us).pace(0, 1) == Pace { put_down: 0, lift: 1 }
expect Choir.numbered(1, 1h).pace(0, 10_000).swap() == 600_000 * ticks_per_beat

test "a handover between a 3s ringer and a 1s ringer needs 2s, either way" {
  team = Choir { ringers: [Ringer { swap: 3s }, Ringer {}], swap: 1s }
  expect team.change_time(0, 1, 60) == 2 * ticks_per_beat
  expect team.change_time(1, 0, 60) == 2 * ticks_per_beat
}
