import ./helpers { Few, FewRingers, Limit, Limits, Pitch, choir_of }

fn ringers_in(text: Str) -> List<Ringer> { read(text, 1s).ringers }

fn mistake_in(text: Str) -> (Int, Problem)? {
  _ = read(text, 1s) catch e {
    return if e is :at(bad) { (bad.line, bad.problem) } else { none }
  }

  none
}

test "reads names and limits, and skips blank lines and comments" {
  text =
    "\u{feff}// this term\r\nAnn: swap 2s, keeps G4 A4\r\n\r\n\u{a0}Ben // new: left hand only\n"
      + " Mary Jo :range  C6 to\tG6 ,right hand only\nCy Smith:\n"
  expect ringers_in(text) == [
    Ringer { name: "Ann", swap: 2s, keeps: [55, 57] },
    Ringer { name: "Ben" },
    Ringer { name: "Mary Jo", only_hand: :right, range: BellRange { low: 72, high: 79 } },
    Ringer { name: "Cy Smith" },
  ]
}

test mistake_in {
  ": swap 2s"                             => (1, :bad_name)
  "Ann\n\n// and\n ANN : swap 2s"         => (4, :repeated_name)
  "Zo\u{eb}\nZoe\nzoe\u{308}"             => (3, :repeated_name)
  "Ann: slow"                             => (1, :bad_limit)
  "Ann: swap"                             => (1, :bad_limit)
  "Ann: keeps"                            => (1, :bad_limit)
  "Ann: swap 2s,"                         => (1, :bad_limit)
  "Ann: keeps C5, D5"                     => (1, :bad_limit)
  "Ann: range C5 D5"                      => (1, :bad_limit)
  "Ann: left hand only swap 2s"           => (1, :bad_limit)
  "Ann: swap 2s, swap 2s"                 => (1, :repeated_limit)
  "Ann: left hand only, left hand only"   => (1, :repeated_limit)
  "Ann: range C5 to D5, range C6 to D6"   => (1, :repeated_limit)
  "Ann: keeps C5, keeps D5"               => (1, :repeated_limit)
  "Ann: right hand only, left hand only"  => (1, :no_hands)
  "Ann: keeps C5 H5"                      => (1, :bad_bell)
  "Ann: range C5 to B#9"                  => (1, :bad_bell)
  "Ann: range C#5 to C5"                  => (1, :downward_range)
  "Ann: range A#5 to Bb5, keeps Bb5 A#5"  => none
  "Ann: range C5 to D5, keeps C5 D#5"     => (1, :kept_out_of_range)
  "Ann: keeps B4, range C5 to D5"         => (1, :kept_out_of_range)
  "Ann: keeps A#5\nBen\nCy: keeps C5 Bb5" => (3, :kept_twice)
}

test "a name can't have a comma, a #, or a limit's word in any case" {
  word = each(",", "#", "swap", "Only", "RANGE", "kEEps")
  name = each("{word}", "{word} Ann", "Ann-{word}", "Ann ({word})", "2{word}5s", "Ann_{word}")
  expect mistake_in("Ben\n{name}{each("", ": swap 2s")}") == (2, :not_a_name)
}

expect mistake_in(each("Ann sw\u{200b}ap 5s", "Ann\u{200b}swap 5s")) == (1, :not_a_name)

test "a limit's word is only refused as a whole run of letters" {
  name = each(
    "Swapna Granger",
    "Conly Keepsake",
    "Ann left-handed",
    "\u{c9}range",
    "Rang\u{e9}",
    "Range\u{301}",
  )
  expect ringers_in("{name} // swap, #1") == [Ringer { name }]
}

test "a time is written as for --swap" {
  (text, time) = each(("0", 0s), (".5s", 500ms), ("1m 3s", 63s), ("PT5S", 5s), ("1h", 1h))
  expect ringers_in("Ann: swap {text}")[0].swap == time
  expect mistake_in("Ann: swap {each("2", "-1s", "61m", "1.0000001s", "2s --help")}")
    == (1, :bad_time)
}

test "a name has up to 20 characters, however they're typed" {
  letter = each("a", "\u{eb}", "e\u{308}", "鐘")
  expect ringers_in(" {letter.repeat(20)} ")[0].name == letter.repeat(20)
  expect mistake_in(letter.repeat(21)) == (1, :bad_name)
}

expect ringers_in("A\u{1b}[2Jnn")[0].name == "A\u{fffd}[2Jnn"

test "a choir has 1 to 120 ringers" {
  expect read(each("", "\n// nobody\n"), 1s) fails :no_ringers
  full = List.filled_by(120, number => "Ringer {number}\n").join("")
  expect ringers_in(full).size == 120
  expect mistake_in("{full}Ann") == (121, :too_many)
}

fn word_for(bell: Bell) -> Text {
  Pitch.all.first_where(pitch => pitch.bell == bell)?.word else panic("it's one of the pitches")
}

fn line_for(ringer: Ringer, first_limit: Few) -> Text {
  var limits = List<Text>()
  if ringer.swap is some(time) { limits.push("swap {time}") }
  if ringer.only_hand is some(side) { limits.push("{side.name} hand only") }
  if ringer.range is some(range) {
    limits.push("range {word_for(range.low)} to {word_for(range.high)}")
  }

  if not ringer.keeps.is_empty() {
    limits.push("keeps {ringer.keeps.map(bell => word_for(bell)).join(" ")}")
  }

  at = min(first_limit, limits.size)
  "{ringer.name else ""}: {(limits[at..] + limits[..at]).join(", ")}\n"
}

test "a choir reads back as it was written, unless a keeper couldn't ring their bell" (
  ringers: FewRingers,
  limits: Limits,
  first_limit: Few,
) {
  var team = choir_of(ringers, 400ms, limits), text = "", faulty_lines = List<Int>()
  for at in 0..team.ringers.size {
    team.ringers[at].name = "Ringer {at}"
    text.add(line_for(team.ringers[at], first_limit))
    team.ringers[at].keeps = Set.of(team.ringers[at].keeps).keys()
    for bell in team.ringers[at].keeps {
      if (team.ringers[at].range is some(range) and (bell < range.low or range.high < bell))
          or team.ringers[..at].any(earlier => earlier.keeps.has(bell)) {
        faulty_lines.push(at + 1)
      }
    }
  }

  expect mistake_in(text)?.0 == faulty_lines.first()
  if faulty_lines.is_empty() { expect read(text, team.swap) == team }
}

// The name is short, so that the line isn't refused just for its length.
test "a limit is obeyed or refused, whatever stands between it and the name" (
  limit: Limit,
  mark: Char,
) {
  ringer = Ringer { ..choir_of(1, 400ms, [(0, limit)]).ringers[0], name: "J" }
  line = line_for(ringer, 0).replace(": ", each(": ", " ", "\n", "{mark} ", " {mark} "))
  team = read(each(line, unicode.upper(line)), 1s) catch _ { return }
  expect team.ringers == [ringer]
}

fn limits_in(text: Str) -> List<Ringer>? {
  team = read(text, 1s) catch _ { return none }
  team.ringers.map(ringer => Ringer { ..ringer, name: none })
}

test "wherever an invisible character is, it adds no ringer and loses no limit" {
  seen = each(
    "// low\nAnn: swap 2s, keeps C5\r\n\r\n  \nBen // new\n // high\nCy: left hand only\n",
    "Mary Jo\nmary jo",
    "Ann\n : swap 2s",
    "Ann swap 5s",
    "Ann\nleft hand only",
    "// nobody",
  )
  for typed in helpers.with_an_invisible_anywhere(seen) {
    if limits_in(typed) is some(ringers) { expect ringers == limits_in(seen) }
  }
}

test "invisible characters are ignored in blank lines and in names, but a name keeps them" {
  for typed in helpers.with_invisibles_at_marks("\n~\n ~ ~\n~// low\n~ A~nn~: swap 2s\n") {
    name = printf.replace_control_chars(typed.lines()[4].cut(':').0)
    expect ringers_in(typed) == [Ringer { name, swap: 2s }]
  }

  (marked, problem) = each(
    ("Ann\n~ ~: swap 2s", Problem.bad_name),
    ("Zo\u{eb}\n~ zoe~\u{308} ~", Problem.repeated_name),
  )
  for typed in helpers.with_invisibles_at_marks(marked) { expect mistake_in(typed) == (2, problem) }
}
