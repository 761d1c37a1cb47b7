# Reviews

## 2027-01-09, at eb033a5
I found no plan, cue or picture that breaks the spec's rules. There's one small bug, and six gaps
for the owner to decide.

### What I tried
- About 2,700 small made-up pieces and choirs, against a checker of my own that reads the printed
  rows. They had voices that share bells, lengths down to 1/10,080 of a beat, every kind of limit,
  and swap times within a microsecond of the rests. Each also ran at a slower `--tempo`, and at the
  fastest that it allows. Strokes, melody marks, limits, times and fastest tempos were all right.
- Pieces built from a known full cover, choirs whose ranges leave few ways to deal the bells, Ode to
  Joy up to 16 times over, and slow/largest.sh, which passes. Apart from that script, no run took
  over 22 seconds.
- Odd values of `--tempo` and `--swap`, markup and control characters in titles, odd names, CR LF,
  UTF-16, a piece given twice or cut short, and the program's own output as its input.
- Links, pipes, devices and a full disk. No spelling of `--out` that I tried replaced the piece.
- Three frames of the animation in Chromium, one of them an hour into a piece. I tried no other
  browser, and no system but Linux.

### Bugs
1. **Small: the animation can't go to a named pipe.**

       mkfifo both; cat both > saved &
       tmp/main examples/ode-to-joy.txt --ringers 4 --swap 1s --out both > both

   Both outputs should reach the pipe, since NOTES.md says "Both outputs may go to one pipe or
   device". The program exits with 3, writes nothing, and says "it's a pipe, a socket or a device
   that can't be used here". `--out >(wc -c)` does the same. `--out /dev/stdout` into a pipe works.

### For the owner to decide
These follow the rules as they're written, or are gaps that README.md or NOTES.md names. Each could
still hurt someone. The worst is first.

1. **A limit with no colon before it becomes a name, and is ignored.** The choir line
   `Ann, left hand only` is a ringer of that name, who is then cued to use her right hand, with
   exit 0. `Ann swap 5s` likewise gets `--swap`'s time. `left hand only` on a line of its own, or
   `# this term`, adds a ringer who is dealt bells. The only sign is the odd name in the output.
   Should a name that looks like a limit be refused?
2. **A misspelled label can still move notes with no warning.** `melody: C5 D5 E5 F5 |` and then
   `meldoy: G5 A5 B5 C6 |` rings both lines in bar 1, and says "8 of 8 notes rung". Any tune of one
   voice and two equal lines is open to this. Should the first page list the voices and the bars?
3. **An empty bar at the start of a line takes no time.** After `melody: C5:4 |`, the line
   `melody:      | D5:4 |` rings D5 in bar 2, though it may be meant for bar 3. A line with only
   `melody: |` is skipped too. It's caught only if the voices then end in different bars.
4. **`--tempo` often can't go any brisker.** Write Ode to Joy at 120, with six ringers and 1s to
   swap, and `--tempo 121` is refused, though six can ring every note of it when it's written at
   121. It's the same at 60 or 120 with four, six or eight ringers. The director may only find that
   out on the day, after the parts are learned. Should the first page give the fastest tempo?
5. **The search can drop a note that could be rung, even in the example.** Two ringers ring 71 notes
   of Ode to Joy with `--swap 1.5s`, but 72 with `--swap 1.8s`, whose plan would do for 1.5s too.
   Neither loses any melody. Of 24 dense pieces with a known full cover, five lost notes, from 1 of
   543 to 13 of 1,131.
6. **`| tee guide.svg` loses the saved cue lists, with exit 0.** The animation replaces the file
   that tee is writing. Only `> guide.svg` is refused, since the program can't see past a pipe.
