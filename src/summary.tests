import ./choir { Choir }
import ./helpers { choir_named, choir_of, plan_with }
import ./notation

test "shows the table and each uncovered note" {
  tune = notation.read("title: Duet\ntempo: 60\nbeats: 2\na: C5+D5 r C5:1/2 F5\nb: r:2 E5")
  made = plan_with(tune, Choir.numbered(3, 1s), [1, 0, 2, none, none])
  expect summary(made) == """
    Duet
    4 bells, 3 ringers, 60 beats a minute, 1s to swap
    3 of 5 notes rung, 2 uncovered

    The table, from left to right as the ringers see it:
      Ringer 1: D5
        between 1 and 2: C5
      Ringer 2: no bells of their own
      Ringer 3: no bells of their own

    Uncovered notes:
      bar 2 beat 1: E5
      bar 2 beat 1.5: F5 (melody)

    """
}

test "the table has the ringers' names" {
  tune = notation.read("tempo: 60\na: C5+D5 r C5")
  made = plan_with(tune, choir_named(["Ann", "Ben"]), [1, 0, 2])
  expect summary(made)
    .ends_with("  Ann: D5\n    between Ann and Ben: C5\n  Ben: no bells of their own\n")
}

test "the table ends with the bells that are out of everyone's range" {
  team = choir_of(2, 400ms, [(0, :range(:c, :d)), (1, :range(:f, :g))])
  made = plan_with(notation.read("tempo: 60\na: A5 G5 E5"), team, [none, none, none])
  expect summary(made).contains("own\n  Out of everyone's range: E5 A5\n\nUncovered notes:\n")
}

test "the written tempo is given too, if the piece is rung at another" {
  (tempo, words) = each(
    (60, "60 beats a minute (planned for 100)"),
    (100, "100 beats a minute"),
    (101, "101 beats a minute (planned for 100)"),
  )
  tune = notation.read("tempo: 100\na: C5").at_tempo(tempo)
  made = plan_with(tune, Choir.numbered(1, 1s), [0])
  expect summary(made).lines()[1] == "1 bell, 1 ringer, {words}, 1s to swap"
}
