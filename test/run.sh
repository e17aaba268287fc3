#!/bin/sh
# Runs the built program, $PROGRAM, with the Python module that ships beside it.
set -eu

printf 'student,A:1,A:2\nAna,7,2\n' > marks.csv
"$PROGRAM" marks.csv | grep -q 'Ana  *9'

code=0
"$PROGRAM" marks.csv > /dev/full 2> err || code=$?
test "$code" = 3
grep -q 'the report is incomplete' err
