#!/bin/sh
# Tests the output and exit codes of the built program, $PROGRAM. It runs in an empty folder.
set -eu

# Runs a command, saves what it prints in the files out and err, and checks its exit code.
expect_exit() {
  expected_code=$1
  shift
  code=0
  "$@" > out 2> err || code=$?
  if [ "$code" != "$expected_code" ]; then
    echo "$*: expected exit code $expected_code, but got $code: $(cat err)"
    exit 1
  fi
}

expect_text() {
  grep -qF -- "$2" "$1" || { echo "expected '$2' in $1, but got: $(cat "$1")"; exit 1; }
}

printf 'tempo: 60\nmelody: C5 D5 E5 C5\n' > in
expect_exit 0 "$PROGRAM" in -r 1 -s 1s
expect_text out '4 of 4 notes rung'

expect_exit 2 "$PROGRAM" missing -r 1 -s 1s
expect_text err 'no such file or folder'

expect_exit 0 "$PROGRAM" --help
expect_text out usage

# The cue lists would be lost if they were printed to the file that the animation replaces.
expect_exit 2 sh -c '"$PROGRAM" in -r 1 -s 1s > guide.svg'
expect_text err 'choose another file'

# However the two files are named, a run either saves both outputs, or refuses and writes nothing.
for animation in one ./one "$PWD/one" soft hard two /dev/stdout; do
  for cues in one soft hard two; do
    rm -f one two soft hard
    echo old | tee one > two
    ln -s one soft
    ln one hard
    if [ "$animation" = /dev/stdout ] || [ "$animation" -ef "$cues" ]; then
      expect_exit 2 sh -c '"$PROGRAM" in -r 1 -s 1s -o "$0" >> "$1"' "$animation" "$cues"
      expect_text err 'choose another file'
      [ "$(cat "$cues")" = old ]
    else
      expect_exit 0 sh -c '"$PROGRAM" in -r 1 -s 1s -o "$0" >> "$1"' "$animation" "$cues"
      expect_text "$animation" '</svg>'
      expect_text "$cues" 'Cues for ringer 1'
    fi
  done
done

# A device or a pipe isn't replaced, so both outputs can go to one.
expect_exit 0 sh -c '"$PROGRAM" in -r 1 -s 1s -o /dev/null > /dev/null'
"$PROGRAM" in -r 1 -s 1s -o /dev/stdout | cat > both
expect_text both '</svg>'
expect_text both 'Cues for ringer 1'
