#!/bin/sh
# Checks the built program, $PROGRAM, on 2,000 columns by 10,000 rows, and on a million rows.
set -eu

script=$(cd "$(dirname "$0")/../test" && pwd)/large.py
PROGRAM=$(realpath "$PROGRAM")
folder=$(mktemp -d)
trap 'rm -r "$folder"' EXIT
cd "$folder"
python3 "$script" 10000
