#!/bin/sh
# Runs the built program, $PROGRAM, on real files. It starts in an empty folder.
set -eu

"$PROGRAM" sample --out first --count 300 --bugs 10
test "$(ls first | wc -l)" -eq 300
