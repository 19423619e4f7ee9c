#!/bin/sh
# Checks the built program, $PROGRAM, on 2,000 columns by 10,000 rows, on a million rows, on
# flags and ratings of up to 100 million, and on 2,000 columns of which half start late.
set -eu

scripts=$(cd "$(dirname "$0")/../test" && pwd)
PROGRAM=$(realpath "$PROGRAM")
folder=$(mktemp -d)
trap 'rm -r "$folder"' EXIT
cd "$folder"
python3 "$scripts/large.py" 10000
python3 "$scripts/tall_flags.py" full
python3 "$scripts/late_columns.py" 2000
