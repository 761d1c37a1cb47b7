# Sharing Out the Handbells

This program is for the director of a handbell choir that has fewer hands than bells. You give it a
piece, the number of ringers, and the time that it takes to put one bell down and lift another. It
shares out the bells along the table, plans each swap and each handover between neighbors, and
prints a cue list for each ringer. It also saves an animation for the whole table to practice with.

## Making your first plan

A piece is a text file. This one is examples/waltz.txt:

    title: A Little Waltz
    tempo: 90  // beats a minute
    beats: 3   // in a bar, or 4 if this is left out

    melody: r:2 G5 | E6:3/2 D6:1/2 C6 |
    chords: r:3    | C5+E5:2 r        |
    melody: Bb5 A5 F#5 | G5:3      |
    chords: D5:2 r     | B4+D5:2 r |

Run these two commands in the project's folder. The first builds the program, and is only needed
once. The second plans the waltz for two ringers who each need a second to swap bells.

    stet build
    tmp/main examples/waltz.txt --ringers 2 --swap 1s > cues.txt

The file cues.txt says who has which bells and which notes nobody is free to ring, and then gives
each ringer's cues. Bar 0 is the count-in. It begins like this:

    A Little Waltz
    11 bells, 2 ringers, 90 beats a minute, 1s to swap
    10 of 13 notes rung, 3 uncovered

    The table, from left to right as the ringers see it:
      Ringer 1: D5 G5 Bb5 E6
      Ringer 2: F#5 A5 C6 D6

    Uncovered notes:
      bar 2 beat 1: C5
      bar 2 beat 1: E5
      bar 4 beat 1: B4

    Cues for ringer 1
    In front of you: D5 G5 Bb5 E6
    bar  beat  hand   cue
      0  1     left   LIFT E6 (rings in 4.00s)
      0  1     right  LIFT G5 (rings in 3.33s)
      1  3     right  ring G5 for 1 beat
      2  1     right  PUT DOWN G5, LIFT Bb5 (rings in 2.00s)

Open guide.svg in a browser to watch the whole table, above a scrolling lane for each hand. If too
many notes are uncovered, try more ringers or a quicker swap. Three ringers miss none of the waltz.

A longer example has 123 notes. Four ringers miss one of them, and five miss none.

    tmp/main examples/ode-to-joy.txt --ringers 4 --swap 1s > cues.txt

## Before you hand out the parts

- Settle the piece and the choir first, since any edit to either can deal everyone new parts.
- Write the fastest tempo that you'll want in the piece, and rehearse more slowly with `--tempo`.
  Parts often allow no faster `--tempo` at all.
- A ringer's own list names neither the piece nor the tempo, so mark each one yourself.
- With 12 ringers, the picture is too small to read on a laptop.
- The plan may not be the best possible, and can miss a note that could have been rung.

## Writing a piece

Each line has a label and a colon, as in the waltz above, and `//` begins a comment. A piece needs a
`tempo` line, and may have a `title` line and a `beats` line, which comes before any notes.

Any other one-word label names a voice. Voices start together, and a label that's repeated carries
its voice on. The voice labeled `melody` is the melody, wherever it comes. With no such voice, the
first one is. When there aren't enough hands, the plan favors the melody. But a chord that doubles a
melody bell holds it for the longer note, which can cost a melody note.

A note is a bell from C0 to B9, `+` makes a chord, and `r` is a rest. Each lasts one beat unless it
has a length, such as `:2` or `:1/3`. For a tie, write one long note and leave out the bar line that
it crosses. For an upbeat, begin with rests.

Bar lines are optional. Each has to fall at the end of a bar, but a bar that's too long by whole
bars is accepted. An empty bar needs a rest, so two bar lines on one line with nothing between them
are refused, and so is `||`. A line may open with a bar line, even if the voice's last line ended
with one or nothing follows it, but that bar line takes no time.

All the voices must end in the same bar, on any of its beats, so fill out with rests one that drops
out earlier. Otherwise the piece is refused, with each voice's label and its count of bars, which is
its whole length rounded up. That catches most misspelled labels, since each starts a new voice at
bar 1. A slip that leaves the counts equal isn't caught.

## Naming the ringers

Give `--choir FILE` in place of `--ringers` to plan for named people, each with their own limits.

    tmp/main examples/ode-to-joy.txt --choir examples/choir.txt --swap 1s > cues.txt

The file has a line for each of 1 to 120 ringers, from left to right as they see the table. Blank
lines and `//` comments are skipped. These are three of the five in examples/choir.txt:

    Ann: swap 2s, keeps G4 A4
    Ben
    Mary Jo: right hand only, range C6 to G6

A name has 1 to 20 characters, and no two are the same. So that a limit with no colon isn't taken
for a name, a name can't have a comma, a `#`, or any of the words `swap`, `only`, `range` and
`keeps`, in any case. A word is a whole run of letters, so `Ann (left hand only)` is refused, and
`Swapna Granger` is a good name. Other slips, such as `Ann left-handed`, are still read as names.

After a colon, any of these limits may follow, in any order, separated by commas, each once at most:

- `swap TIME` is this ringer's own time, slower or faster than `--swap`, which the others have. A
  handover needs half of each ringer's time, so 2s between a 3s ringer and a 1s ringer.
- `left hand only` or `right hand only`: the other hand is never used.
- `range LOW to HIGH`: this ringer rings only these bells, ends included.
- `keeps BELL BELL ...`: nobody else rings these bells, though the keeper may ring others too. They
  must be in the keeper's range, and a bell has one keeper at most. One that the piece doesn't use
  changes nothing, so one file serves every piece.

Limits outrank covering notes, even the melody. Bells that are outside everyone's range are listed
at the end of the table, and their notes are uncovered. The cues and the animation use the names.

In this file and in a piece, invisible characters are ignored in deciding whether a line is blank,
whether a name or a label is empty, and whether two are the same. They're the ones that Unicode
calls default ignorable, such as a byte order mark or a zero-width space.

## Ringing at another tempo

Add `--tempo N` to get a guide for the same parts at N beats a minute, from 1 to 10,000. It goes
with either `--ringers` or `--choir`.

    tmp/main examples/ode-to-joy.txt --ringers 4 --swap 1s --tempo 60 > cues.txt

The plan is still chosen for the piece's own tempo line. So the table, the hand that rings each note
and the uncovered notes stay the same, even if there would now be time for more. Swap times stay as
given, and the count-in, the lifts and "rings in" are worked out for N. The cues and the animation
give both tempos:

    20 bells, 4 ringers, 60 beats a minute (planned for 100), 1s to swap

Any slower tempo works. A faster one is refused if it would leave a swap or a handover short of its
time, and then nothing is printed or saved. The message names the tightest change, and the fastest
tempo for these parts, which is 120 here. To go faster than that, write the faster tempo in the
piece, which deals the bells out afresh, and use `--tempo` to learn those parts slowly.

## Saving the output, and exit codes

Each run replaces guide.svg. `--out FILE` saves the animation under another name, or sends it to a
pipe.

Don't send the cue lists to the animation's own file. `> guide.svg` is refused, but the shell has
emptied the file by then. `| tee guide.svg` can't be detected, and loses the saved cue lists. On a
system with no /dev/stdout, such as Windows, `> guide.svg` can't be detected either, and the cue
lists may be lost.

The program exits with 0 if it made a plan, even one with uncovered notes. It exits with 1 for a
mistake in the piece or the choir's file, and with 3 if output can't be written. It exits with 2 for
a file that can't be read, a wrong option, a tempo that's too fast, or an animation that would
replace the piece, the choir's file or the cue lists.

## What's proved, and what's only tested

What's proved holds for every input, and what's tested holds for the inputs that were tried.
`stet prove` checks the proofs, and `stet test --scripts` runs the tests. Those that run the whole
command are in src/command/ and test/.

The proofs cover the work between reading and printing. Reading the piece, the choir's file and the
options is only tested. So is all that's printed or drawn, including the table, the list of
uncovered notes and the words and numbers in each cue. That a limit is either read or refused, and
that an invisible character adds no ringer or voice, are only tested too. NOTES.md begins with one
case in which it does add a ringer.

**These things are proved of the piece** (src/piece.stet, src/notation.stet):
- Its notes are in order, and no two notes of one bell overlap.
- Putting the voices together loses no stroke and adds none, and a bell sounds just when some voice
  has it sounding.
- Given the voices, the melody is the one labeled `melody`, whatever their order, or else the first.
  Telling which labels are the same, and gathering each voice's notes, are only tested.
- A stroke counts as melody just when the melody strikes that bell then, or is still holding it.
- Given the voices' lengths, they're accepted just when they all end in the same bar. Adding up
  those lengths, making this check on every piece and refusing an empty bar are only tested.

**The rules are checked on every run.** Nothing is printed or drawn unless the plan passes a check,
at the tempo that it will be rung at. It's proved (src/promises.stet) that in any plan that passes:
- No hand holds two bells at once or rings two notes at once, and no bell is in two hands at once.
- Each note is either uncovered, or its bell is up in a hand from the note's start to its end.
- If any part of a melody note goes unsounded, the stroke that's missing is uncovered and counts as
  melody.
- No swap or handover is rushed. A swap has its ringer's whole time, and a handover has half of each
  ringer's, with nothing rounded.
- Nobody holds a bell in a hand that's ruled out, or one that's outside their range, or one that
  someone else keeps.
- Any two people who hold the same bell stand next to each other.

It's only tested that the program's plans do pass, at the written tempo or any other. If one didn't,
the program would stop with no output. That a plan covers what it can is only tested too: the check
would accept one that left every note uncovered.

**These things are proved of `--tempo`** (src/retime.stet, src/main.stet):
- A plan for another tempo has the same notes in the same hands, and the same ones uncovered, as the
  plan without the option.
- A tempo is only called too fast if some swap or handover would be short of its time, so the
  written tempo and slower ones never are.

It's only tested that the table stays the same, that every tempo that's too fast gets the message,
and that the message names the right change and the right fastest tempo.

**These things are proved of the cues** (src/cue_rules.stet), before they're dealt into each
ringer's list:
- Each of the plan's strokes, lifts and put-downs is cued exactly once, at its time and for its
  hand. Nothing else is cued, and the cues are in order of time.
- Before a hand lifts another bell, or a bell is lifted again, there's a cue to put the last one
  down. That gets half of its ringer's swap time, to within 1/10,080 of a beat.
- A cue to swap comes at least that ringer's swap time before the new bell rings.
- For each lift, the program works out who has the bell just before and just after, and which note
  it rings first. Turning those into "from", "for" and "rings in" is only tested.

The order of cues that fall at the same moment is only tested. A printed beat is cut to two places,
so it can be up to a hundredth of a beat early.

**The animation is only tested,** and so is its agreement with the cues.
- src/cues.tests reads the printed rows of generated plans as a ringer would, and checks their
  times, "rings in", "for" and "from" against each other and the rules.
- test/rehearse.py (which needs Python 3.10) does the same for the built program, with numbered
  ringers and with named ones who have limits, at the written tempo and at others. Then it compares
  those rows with the SVG: each lift, stroke and put-down, the hand that makes it, each bell's place
  on the table, and the lanes' wedges, notes and bar lines. It reads the SVG's numbers, and doesn't
  play it in a browser.
- test/legible.py has Chromium measure the SVG's words: that the title and the line under it fit,
  that each bell's name in the lanes is whole and on its own note, and that ringers' names are whole
  and clear of other words. It's skipped where there's no Chromium.

**The same piece and options give the same plan.** The compiler checks that reading, planning and
drawing use no clock, no random source and no other input, and test/same_plan.sh compares two runs.
Nothing compares one kind of machine with another.

**The plan may not be the best possible.** On small pieces, tests compare its uncovered notes, its
swaps and its scale order with trying everything, though for a choir with limits they compare only
the uncovered notes. On dense made-up pieces that could be fully covered, it missed nothing at 280
notes, up to 1.3% at 1,100 to 2,900 notes, and 7% at 55,000. Those took about 2, 13 and 25 seconds.
It can miss a note in a short piece too: two ringers get 71 notes of Ode to Joy with 1.5s to swap,
though 72 can be rung. Tens of thousands of notes for one hand take minutes.
`slow/largest.sh tmp/main` checks a piece and a choir of the largest size.
