#!/bin/sh
# Runs the built program, $PROGRAM, on a real disk. It starts in an empty folder.
set -eu

"$PROGRAM" 'x^2 + y^2 = 0' > out
grep -qF '4 on the curve, 0 shaded, 0 unsettled' out
test -s figure.png
test -s proof.png

mkdir chapter
"$PROGRAM" '-y=x' '-x^2 < y' -o chapter/a.png --proof chapter/b.png > out
test -s chapter/a.png
test -s chapter/b.png

"$PROGRAM" --help | grep -q usage
"$PROGRAM" --help | grep -qF '(y = x^2 or y = 1) and -1 < x <= 2'
"$PROGRAM" --help | grep -qF -e --numbers-on-axes
