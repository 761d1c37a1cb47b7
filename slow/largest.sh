#!/bin/sh
# Checks an hour-long piece, for numbered ringers and for the largest choir, at its own tempo and at
# another. It takes two or three minutes.
# Run it as: slow/largest.sh tmp/main
set -eu

PROGRAM=$(realpath "$1")
export PROGRAM
rehearse=$(realpath "$(dirname "$0")/../test/rehearse.py")
folder=$(mktemp -d)
trap 'rm -r "$folder"' EXIT
cd "$folder"
"$rehearse" largest
