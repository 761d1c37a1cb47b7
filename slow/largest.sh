#!/bin/sh
# Checks an hour-long piece, which takes about a minute. Run it as: slow/largest.sh tmp/main
set -eu

PROGRAM=$(realpath "$1")
export PROGRAM
rehearse=$(realpath "$(dirname "$0")/../test/rehearse.py")
folder=$(mktemp -d)
trap 'rm -r "$folder"' EXIT
cd "$folder"
"$rehearse" largest
