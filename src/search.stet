// Looks for the choice of hands that loses the fewest notes, then takes the least effort, and then
// is nearest to scale order. It uses simulated annealing with a fixed seed and a fixed amount of
// work, and can't read a clock or the system's random numbers, so every run gives the same plan.
import random { Rng }
import ./assignment { Assignment, Score }
import ./choir { Choir }
import ./moves
import ./piece { Bell, Piece }
import ./plan { Plan }
import ./schedule

// Work is counted in changes to one note. A very long piece gets less for each of its notes.
const usual_work_per_note = 20_000
const max_work_per_stage = 20_000_000

// The search has a stage for each part of the score. The first may drop notes on its way to
// covering more. The second makes the parts easier, and never gives up a note for that. The third
// is shorter, and puts bells in scale order where that costs nothing else.
table Stage | weights: Weights | first_temperature: F64 | last_temperature: F64
    | work_percent: Int {
  cover | Weights { loss: 1000.0, effort: 10.0, disorder: 0.0 } | 2000.0 | 150.0 | 100
  ease  | Weights { loss: 1e12, effort: 10.0, disorder: 0.0 }   | 30.0   | 1.0   | 100
  tidy  | Weights { loss: 1e12, effort: 1e7, disorder: 1.0 }    | 10.0   | 0.3   | 20
}

// What a unit of each part of the score is worth, on the scale of the stage's temperatures.
data Weights { loss: F64, effort: F64, disorder: F64 }

fn Weights.worsening(self, before: Score, after: Score) -> F64 {
  @loss * F64(after.loss - before.loss)
    + @effort * F64(after.effort - before.effort)
    + @disorder * F64(after.disorder - before.disorder)
}

pub fn best_plan(tune: Piece, team: Choir, work_per_note: Size = usual_work_per_note) -> Plan
    uses nothing {
  claim identical(result.piece, tune) and result.choir == team

  var current = Assignment.new(tune, team), rng = random.new(1)
  cover_what_fits(edit current)
  work = min(work_per_note * tune.notes.size, max_work_per_stage)
  for stage in Stage.all {
    anneal(edit current, edit rng, stage, work * stage.work_percent / 100)
    cover_what_fits(edit current)
  }

  if current.is_affected_by_limits { uncross(edit current) }

  schedule.schedule(tune, team, current.hand_of) else panic("the search broke a rule")
}

// Covers each note that still fits somewhere, with the melody first.
fn cover_what_fits(edit current: Assignment) {
  for is_melody in [true, false] {
    for note in 0..current.notes.size {
      if current.notes[note].is_melody == is_melody { current.cover_if_it_fits(note) }
    }
  }
}

// Limits can push a bell away from its place in the scale, and the score then doesn't mind if it
// passes a higher one. This puts such bells back in order, and covers any note that then fits.
fn uncross(edit current: Assignment) {
  while trade_crossed_parts(edit current) { cover_what_fits(edit current) }
}

// Where all of a hand's bells are above those of a hand on its right, the two trade parts, unless
// that loses a note or adds effort. Returns whether any did.
fn trade_crossed_parts(edit current: Assignment) -> Bool {
  var bells = List.filled(current.hands, List<Bell>()), has_traded = false
  for note, hand in current.hand_of {
    if hand is some(found) { bells[found].push_unique(current.notes[note].bell) }
  }

  for right in 0..current.hands {
    for left in 0..right {
      (some(lowest), some(highest)) = (bells[left].min(), bells[right].max()) else continue
      if lowest <= highest { continue }

      current.keep()
      before = current.score
      _ = moves.trade_parts(edit current, left, right, 0, current.notes.size)
      if (current.score.loss, current.score.effort) > (before.loss, before.effort) {
        current.undo()
      } else {
        bells.swap(left, right)
        has_traded = true
      }
    }
  }

  has_traded
}

// Leaves `current` as the best assignment that it came across.
fn anneal(edit current: Assignment, edit rng: Rng, stage: Stage, work: Int) {
  var best = current.score, best_hands = copy current.hand_of, done = 0
  while done < work and not stage.is_finished(best) {
    current.keep()
    before = current.score
    moves.change_at_random(edit current, edit rng)
    done += 1 + current.change_count()

    worsening = stage.weights.worsening(before, current.score)
    if current.score < best {
      best = current.score
      best_hands = current.hand_of
    } else if rng.float() >= (-worsening / stage.temperature(F64(done) / F64(work))).exp() {
      current.undo()
    }
  }

  current.restore(best_hands)
}

fn Stage.is_finished(self, score: Score) -> Bool {
  match self {
    :cover => score.loss == 0
    :ease => score.loss == 0 and score.effort == 0
    :tidy => score.loss == 0 and score.effort == 0 and score.disorder == 0
  }
}

fn Stage.temperature(self, progress: F64) -> F64 {
  @first_temperature * (@last_temperature / @first_temperature).pow(progress)
}
