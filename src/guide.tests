import ./choir { Choir }
import ./helpers { Sample, choir_named, choir_of, plan_with }
import ./notation
import ./piece { Tempo }
import ./search

test "any plan can be drawn, with each hand and each bell that's rung" (sample: Sample) {
  made = search.best_plan(sample.piece(), sample.choir(), work_per_note: 20)
  picture = svg(made)
  expect picture.count(`class="bell"`) == made.homes.size
  expect picture.count(`class="hand"`) == made.choir.hands()
}

test "the extremes of tempo and swap time can be drawn" {
  tune = notation.read("tempo: {each(1, 10_000)}\na: C0:1/10080 D5:1/10080 B9:1000 C0")
  team = Choir.numbered(each(1, 120), each(0s, 1us, 1h))
  expect svg(search.best_plan(tune, team, work_per_note: 20)).ends_with("</svg>\n")
}

test "the line under the title gives both tempos" {
  tune = notation.read("tempo: 100\na: C5").at_tempo(60)
  made = plan_with(tune, Choir.numbered(1, 1s), [0])
  line = "1 bell, 1 ringer, 60 beats a minute (planned for 100), 1s to swap. 1 of 1 notes rung."
  expect svg(made).contains(">{line}<")
}

test "any tempo is in plain digits on the first page and under the title, and only 1 is singular" (
  drawn: Tempo,
) {
  tempo = each(drawn, 1, 2, 10_000)
  tune = notation.read("tempo: {each(tempo, 60)}\na: C5").at_tempo(tempo)
  made = plan_with(tune, Choir.numbered(1, 1s), [0])
  for shown in [summary.summary(made).lines()[1], svg(made)] {
    expect shown.contains(", {tempo} beat a minute") == (tempo == 1)
    expect shown.contains(", {tempo} beats a minute") == (tempo > 1)
  }
}

test "a title can't add markup" {
  tune = notation.read("title: <script>&\ntempo: 60\na: C5")
  picture = svg(search.best_plan(tune, Choir.numbered(1, 1s)))
  expect picture.contains("&lt;script&gt;&amp;") and not picture.contains("<script")
}

test "uncovered notes are shown in the score" {
  tune = notation.read("tempo: 60\na: C5+D5\nb: F#5")
  short = svg(search.best_plan(tune, Choir.numbered(1, 1s)))
  expect short.contains(">uncovered<") and short.count(">F#5<") == 1
  expect not svg(search.best_plan(tune, Choir.numbered(2, 1s))).contains("uncovered")
}

test "names take the place of numbers, and can't add markup" {
  team = choir_named(["Ann", "<b>&"])
  made = plan_with(notation.read("tempo: 60\na: C5 r C5"), team, [1, 2])
  picture = svg(made)
  other = "&lt;b&gt;&amp;"
  for words in ["Ann", "{other}", "Ann and {other} share", "Ann left", "{other} right"] {
    expect picture.count(">{words}<") == 1
  }

  expect picture.contains("Follow your name") and not picture.contains(">1<")
}

test "a hand that's ruled out has no lane" {
  team = choir_of(3, 400ms, [(0, :only(:right)), (2, :only(:left))])
  picture = svg(search.best_plan(notation.read("tempo: 60\na: C5"), team))
  lanes = ["1 left", "1 right", "2 left", "2 right", "3 left", "3 right"]
  expect lanes.filter(lane => picture.contains(">{lane}<")) == lanes[1..5]
}

test "a plan with nothing rung can be drawn" {
  team = choir_of(1, 400ms, [(0, :range(:c, :d))])
  picture = svg(search.best_plan(notation.read("tempo: 60\na: G5"), team))
  expect picture.contains(">uncovered<")
    and picture.contains(">G5<")
    and picture.contains(">bar 1<")
}

type Sixtieths = Int where 1 <= it <= 60

test "a note of a quarter beat or more shows its name, covered or not" (
  length: Sixtieths,
  has_sharp: Bool,
) {
  name = if has_sharp { "G#6" } else { "G6" }
  tune = notation.read("tempo: 60\na: C5+D5\nb: {name}:{length}/60")
  picture = svg(search.best_plan(tune, Choir.numbered(each(1, 2), 1s), work_per_note: 20))
  (_, some(score)) = picture.cut_text("<clipPath") else panic("there's a score")
  expect length < 15 or score.contains(">{name}<")
}
