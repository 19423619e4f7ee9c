#!/bin/sh
# Tries the built program, $PROGRAM, on a file, a pipe and a redirected file.
set -eu

printf 'a,b\n1,1\n2,3\n3,2\n4,\n' > in.csv
"$PROGRAM" in.csv --min-shared 3 > from_file
grep -q '0.5000  *3  a  *b' from_file
cat in.csv | "$PROGRAM" --min-shared 3 > from_pipe
diff from_file from_pipe
"$PROGRAM" --min-shared 3 < in.csv > from_redirect
diff from_file from_redirect
