import ./helpers { Sample, is_playable }

test "every move leaves a playable assignment with the right score, and can be undone" (
  sample: Sample,
  seed: u8,
) {
  (tune, team) = (sample.piece(), sample.choir())
  var current = Assignment.new(tune, team), rng = random.new(seed)
  for _ in 0..30 { change_at_random(edit current, edit rng) }
  expect is_playable(tune, team, current.hand_of)

  var fresh = Assignment.new(tune, team)
  fresh.restore(current.hand_of)
  expect fresh.score == current.score

  current.keep()
  change_at_random(edit current, edit rng)
  current.undo()
  expect (current.hand_of, current.score) == (fresh.hand_of, fresh.score)
}
