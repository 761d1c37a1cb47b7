#!/bin/sh
# Runs README.md's examples with the built program, $PROGRAM. It runs in an empty folder.
set -eu

piece=$(dirname "$0")/../examples/ode-to-joy.txt

"$PROGRAM" "$piece" --ringers 5 --swap 1s > cues.txt
grep -x '123 of 123 notes rung' cues.txt

# Four ringers can't cover it, so the search does all of its work and has many plans to choose from.
"$PROGRAM" "$piece" --ringers 4 --swap 1s > cues.txt
grep -x '122 of 123 notes rung, 1 uncovered' cues.txt

# The same piece and options give the same plan, whatever else is different.
mkdir elsewhere
cp "$piece" elsewhere/renamed
(cd elsewhere && TZ=Asia/Tokyo LC_ALL=C "$PROGRAM" renamed -s 1000ms -r 4 -o other.svg > cues.txt)
cmp cues.txt elsewhere/cues.txt
cmp guide.svg elsewhere/other.svg

# With one slow ringer and a bad wrist, five still cover it.
"$PROGRAM" "$piece" --choir "$(dirname "$0")/../examples/choir.txt" --swap 1s > cues.txt
grep -x '123 of 123 notes rung' cues.txt
grep -x 'Cues for Mary Jo' cues.txt

# Names alone don't change the plan.
printf 'ringer %s\n' 1 2 3 4 > four.txt
"$PROGRAM" "$piece" --choir four.txt --swap 1s | sed -n '/^Uncovered/,$p' > named.txt
sed -n '/^Uncovered/,$p' elsewhere/cues.txt | cmp - named.txt

sed -n '/^    title:/,/^[^ ]/s/^    //p' "$(dirname "$0")/../README.md" > waltz.txt
"$PROGRAM" waltz.txt --ringers 4 --swap 1s > cues.txt
grep -x '13 of 13 notes rung' cues.txt
