# Notes

## Open questions about the spec
- May one answer change, to mend a breach of rule 13? In a choir's file, a comment that begins `///`
  with an invisible character after its first slash adds a ringer named `/`. It was found during a
  tidy-up that had to leave every answer as it was, so it's still there.

## Rules that must always hold
1. None of my hands is ever asked to hold two bells.
2. A bell is in exactly one place: at its home on the table, or in one hand.
3. Every note is either rung on time, by a hand that has its bell for the whole note, or listed as
   uncovered.
4. No swap or handover gets less time than the people who make it need. That's each one's own time,
   or `--swap` for someone who has none.
5. I only share a bell with someone who stands next to me.
6. My cue list and the animation show the same plan.
7. No plan is made for a piece with an empty bar, or whose voices end in different bars.
8. If any part of a melody note goes unsounded, the uncovered notes list that bell as melody.
9. I'm never given a hand or a bell that my line rules out, or a bell that someone else keeps.
10. Whatever tempo a guide is made for, I ring the same notes in it, with the same hands.
11. A limit that I spell correctly in the choir's file is either obeyed or refused.
12. If a voice is labeled `melody`, the order of the voices never changes which strokes count as
    melody.
13. An invisible character never adds a ringer or a voice.

## Other rules that a user would notice

### Reading the files
- A piece has one tempo, of 1 to 10,000, and one bar length, of 1 to 100 beats. A length is at most
  1,000 beats, and what it divides a beat by must go into 10,080, as 1 to 10, 12, 16 and 32 do. A
  swap takes up to an hour. `--ringers` can be up to 120, which is one for every bell.
- There's one of each bell. A# and Bb are the same bell, named as it's first written. Voices that
  strike a bell together share one stroke. If it's struck again while it sounds, the first note ends
  there and the second lasts until both would have ended.
- Two labels, or two names, are the same if they differ only in case or in how an accented letter
  was typed. Such a letter counts as one character of a name. A control character in a name or a
  title is printed as U+FFFD.
- An invisible character can't hide the `//` that begins a line, or a limit's word in a name, which
  is looked for both with and without it. One that stands alone, such as a zero-width space, counts
  toward a name's length. In a note, a number or a limit, it's a mistake.
- A line with only a no-break space, or another space that isn't ASCII, is blank in a choir's file,
  but a mistake in a piece.
- A limit's words are in lower case. A colon with nothing after it gives no limits, but a comma with
  nothing after it is a mistake. A ringer may list a kept bell twice. One that the piece doesn't use
  is still checked for mistakes.
- Only the first mistake is reported: the piece's, then the choir's, and then a `--tempo` that's too
  fast, at the earliest of its tightest changes. In a piece, voices that end in different bars come
  last, with each label as it's first written, and 0 bars for one with nothing after it. In a choir,
  a limit's word in a name comes before the name's length, and a name or a kept bell that's on two
  lines is reported at the later one.

### Choosing the parts
- A stroke counts as melody, whichever voice makes it, when the melody as written strikes that bell
  at that moment or is still holding it. One just as the melody's note ends, or later, doesn't, even
  if another voice keeps the bell sounding. So none does if the voice labeled `melody` has only
  rests. Losing one counts as much as losing three others, and it's listed with "(melody)".
- After covering notes, the plan avoids handovers and swaps: a handover counts 3, a swap 2, and
  either counts 1 more if it has less than twice the time that it needs. Low bells are kept to the
  ringers' left only where that adds nothing to this count, so a crowded table won't be in scale
  order.
- No note is left uncovered that a permitted hand could ring with no other change to the plan. If
  the limits rule out every note, the plan has them all uncovered.
- A choir with no limits gets the plan of `--ringers`.
- Each bell that's rung has one home on the table and always goes back there, so at most two people
  ever ring it. It only changes hands by way of that home, even between one ringer's own hands, and
  either hand can reach it. A bell that nobody rings isn't on the table, but a ringer with no notes
  still has a place.

### Timing the moves
- A note is held for its written length, and is never cut short to start a swap. To damp early,
  write a shorter note and a rest.
- Half of a ringer's swap time is for putting a bell down, and half for lifting one. What a swap or
  a handover needs is rounded up to 1/10,080 of a beat, and no further.
- A bell is put down as soon as its last note ends, and the next is lifted as soon as it's free. One
  that has to be waited for is lifted on the next beat or half beat, if there's time.
- The first bells are lifted in a count-in of whole bars, and the last stay up until the piece ends.
  Everyone shares the count-in, which is set by the slowest ringer, even one with nothing to ring. A
  count-in of several bars is numbered up to 0, as in -2, -1, 0.

### What's printed and saved
- A row's beat is cut to two decimal places, so a triplet is on beat 1.33 or 1.66, and a tight swap
  or handover can seem up to 0.01 beat short, though it has its full time. Its note's length is
  exact: 0.5 or 1.25 if two places can show it, and otherwise a fraction, such as 1/3 or 9/8. Its
  "rings in" is rounded to the nearest hundredth of a second, and counts from the row's time, so in
  a swap it includes putting the other bell down.
- In the lanes, a note of a quarter beat or more shows its whole name, and a shorter one shows it
  only if it fits. If quick notes need the room, the whole score is spread out, to at most about
  twice its usual width, so it scrolls faster and shows less of what's coming.
- The title is on one line, and is set as small as it has to be to fit the picture. So is the line
  under it, when that gives two tempos.
- A ringer's name is shown whole above their head and on their lanes. Long names widen the lanes'
  labels, so the score shows less of what's coming. A hand that's ruled out has no lane, and rests
  at the table.
- The animation loops, and replaces any file of its name except the piece, the choir's file, or the
  file that standard output goes to. Both outputs may go to one pipe or device, such as /dev/null,
  and then the whole animation comes first. A named pipe is waited for until it has a reader, and
  isn't opened by a run that's refused. If the reader leaves while the animation is still being
  written, that's exit code 3.
