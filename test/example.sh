#!/bin/sh
# Runs README.md's examples with the built program, $PROGRAM. It runs in an empty folder.
set -eu

project=$(dirname "$0")/..
readme=$project/README.md
cp -R "$project/examples" .

# Runs the tool with these arguments, which README.md has to show, and leaves its pages in cues.txt.
run_as_shown() {
  grep -xF "    tmp/main $* > cues.txt" "$readme"
  "$PROGRAM" "$@" > cues.txt
}

# Prints the indented block of README.md that begins with these words.
block() { sed -n "/^    $1/,/^[^ ]/p" "$readme" | sed -e '$d' -e 's/^    //' | sed '$d'; }

block 'title:' | cmp - examples/waltz.txt
run_as_shown examples/waltz.txt --ringers 2 --swap 1s
block 'A Little Waltz' > shown.txt
head -n 20 cues.txt | cmp - shown.txt
for ringers in 3 4; do
  "$PROGRAM" examples/waltz.txt --ringers $ringers --swap 1s > cues.txt
  grep -x '13 of 13 notes rung' cues.txt
done

run_as_shown examples/ode-to-joy.txt --ringers 4 --swap 1s
grep -x '122 of 123 notes rung, 1 uncovered' cues.txt
"$PROGRAM" examples/ode-to-joy.txt --ringers 5 --swap 1s > cues.txt
grep -x '123 of 123 notes rung' cues.txt

# With one slow ringer and a bad wrist, five still cover it.
run_as_shown examples/ode-to-joy.txt --choir examples/choir.txt --swap 1s
grep -x '123 of 123 notes rung' cues.txt
grep -x 'Cues for Mary Jo' cues.txt

run_as_shown examples/ode-to-joy.txt --ringers 4 --swap 1s --tempo 60
grep -x '20 bells, 4 ringers, 60 beats a minute (planned for 100), 1s to swap' cues.txt
"$PROGRAM" examples/ode-to-joy.txt --ringers 4 --swap 1s --tempo 121 2>&1 |
  grep 'for these parts is 120\.$'
