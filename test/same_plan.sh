#!/bin/sh
# Checks what mustn't change the plan that the built program, $PROGRAM, makes for a whole piece. It
# runs in an empty folder.
set -eu

piece=$(dirname "$0")/../examples/ode-to-joy.txt

# Four ringers can't cover it, so the search does all of its work and has many plans to choose from.
"$PROGRAM" "$piece" --ringers 4 --swap 1s > cues.txt
grep -x '122 of 123 notes rung, 1 uncovered' cues.txt

# The same piece and options give the same plan, whatever else is different.
mkdir elsewhere
cp "$piece" elsewhere/renamed
(cd elsewhere && TZ=Asia/Tokyo LC_ALL=C "$PROGRAM" renamed -s 1000ms -r 4 -o other.svg > cues.txt)
cmp cues.txt elsewhere/cues.txt
cmp guide.svg elsewhere/other.svg

# At another tempo, the table, the uncovered notes and each ringer's strokes are the same.
parts() { sed -e 2d -e '/LIFT/d' -e '/PUT DOWN/d' "$1" | tr -s ' '; }
parts cues.txt > parts.txt
for tempo in 1 60 120; do
  "$PROGRAM" "$piece" --ringers 4 --swap 1s --tempo $tempo > retimed.txt
  if [ $tempo = 1 ]; then beats=beat; else beats=beats; fi
  grep -x "20 bells, 4 ringers, $tempo $beats a minute (planned for 100), 1s to swap" retimed.txt
  parts retimed.txt | cmp - parts.txt
done

# Names alone don't change the plan.
printf 'ringer %s\n' 1 2 3 4 > four.txt
"$PROGRAM" "$piece" --choir four.txt --swap 1s | sed -n '/^Uncovered/,$p' > named.txt
sed -n '/^Uncovered/,$p' cues.txt | cmp - named.txt

# Nor does joining two choirs' files, though each begins with a byte order mark.
printf '\357\273\277%b' 'Ann\nBen\n' '// high bells\nCy\nDee\n' > joined.txt
"$PROGRAM" "$piece" --choir joined.txt --swap 1s > named.txt
grep '^20 bells, 4 ringers,' named.txt
grep -x '122 of 123 notes rung, 1 uncovered' named.txt
