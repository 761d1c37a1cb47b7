#!/bin/sh
# Tests the output and exit codes of the built program, $PROGRAM. It runs in an empty folder.
set -eu

# Runs a command, saves what it prints in the files out and err, and checks its exit code.
expect_exit() {
  expected_code=$1
  shift
  code=0
  "$@" > out 2> err || code=$?
  if [ "$code" != "$expected_code" ]; then
    echo "$*: expected exit code $expected_code, but got $code: $(cat err)"
    exit 1
  fi
}

expect_text() {
  grep -qF -- "$2" "$1" || { echo "expected '$2' in $1, but got: $(cat "$1")"; exit 1; }
}

printf 'tempo: 60\nmelody: C5 D5 E5 C5\n' > in
expect_exit 0 "$PROGRAM" in -r 1 -s 1s
expect_text out '4 of 4 notes rung'

expect_exit 2 "$PROGRAM" missing -r 1 -s 1s
expect_text err 'no such file or folder'

expect_exit 0 "$PROGRAM" --help
expect_text out usage

# The cue lists would be lost if they were printed to the file that the animation replaces.
expect_exit 2 sh -c '"$PROGRAM" in -r 1 -s 1s > guide.svg'
expect_text err 'choose another file'

# However the two files are named, a run either saves both outputs, or refuses and writes nothing.
for animation in one ./one "$PWD/one" soft hard two /dev/stdout; do
  for cues in one soft hard two; do
    rm -f one two soft hard
    echo old | tee one > two
    ln -s one soft
    ln one hard
    if [ "$animation" = /dev/stdout ] || [ "$animation" -ef "$cues" ]; then
      expect_exit 2 sh -c '"$PROGRAM" in -r 1 -s 1s -o "$0" >> "$1"' "$animation" "$cues"
      expect_text err 'choose another file'
      [ "$(cat "$cues")" = old ]
    else
      expect_exit 0 sh -c '"$PROGRAM" in -r 1 -s 1s -o "$0" >> "$1"' "$animation" "$cues"
      expect_text "$animation" '</svg>'
      expect_text "$cues" 'Cues for ringer 1'
    fi
  done
done

# A device or a pipe isn't replaced, so both outputs can go to one.
expect_exit 0 sh -c '"$PROGRAM" in -r 1 -s 1s -o /dev/null > /dev/null'
"$PROGRAM" in -r 1 -s 1s -o /dev/stdout | cat > both
expect_text both '</svg>'
expect_text both 'Cues for ringer 1'

# However a pipe is named, it gets just what a file would, and it's still a pipe afterwards. This
# animation is more than a pipe can hold at once.
{ echo 'tempo: 60'; yes 'melody: C5 D5 E5 F5' | head -n 500; } > long
"$PROGRAM" long -r 2 -s 1s -o animation > cues
[ "$(wc -c < animation)" -gt 1000000 ]
rm guide.svg
mkfifo pipe guide.svg
ln -s pipe link

# Expects a command to succeed, and to send these files' contents to the named pipe.
expect_piped() {
  timeout 60 cat "$1" > piped &
  expect_exit 0 sh -c "\"\$PROGRAM\" long -r 2 -s 1s $2"
  wait
  [ -p "$1" ]
  shift 2
  cat "$@" | cmp - piped
}

expect_piped pipe '-o pipe > pipe' animation cues
expect_piped pipe '-o link > pipe' animation cues
expect_piped pipe '-o /dev/stdout > pipe' animation cues
expect_piped guide.svg '' animation
expect_piped pipe '-o pipe' animation
cmp out cues

# This is what a shell makes of --out >(cat > piped).
"$PROGRAM" long -r 2 -s 1s -o /dev/fd/3 3>&1 > out | cat > piped
cmp piped animation
cmp out cues

# A reader that leaves early hasn't had the animation.
timeout 60 head -c 1 pipe > piped &
expect_exit 3 "$PROGRAM" long -r 2 -s 1s -o pipe
wait

# Nor does the program wait for another, if the reader of both outputs has left before it starts.
true < pipe &
exec 3> pipe
wait
expect_exit 3 timeout 60 sh -c 'exec "$PROGRAM" long -r 2 -s 1s -o pipe >&3'
