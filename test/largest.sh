#!/bin/sh
# Draws the largest picture that's allowed, and a formula with thousands of terms.
set -eu

# The line is on the edge between two rows, and everything below it is shaded. The point is in the
# last column, so its dot reaches into the margin.
"$PROGRAM" 'y <= 0' '(x - 65535)^2 + (y - 8192)^2 = 0' --pen 255 \
  --size 65535 --x-range 0..65535 --y-range -8192..8192 > out
grep -qF ' 1 on the curve, 0 shaded, 0 unsettled, 0 overflowed' out
grep -qF '65,535 on the curve, 536,862,720 shaded, 0 unsettled, 0 overflowed' out

# The largest numbers, on shading and under a curve. The 8000 has to move aside from the other line.
"$PROGRAM" 'y <= -1500' 'y = 7999.5' --numbers-on-axes \
  --size 65535 --x-range -30000..35535 --y-range -8192..8192 > out
grep -qF '65,535 on the curve, 438,560,220 shaded, 0 unsettled, 0 overflowed' out

terms=$(seq 3000 | awk '{ printf "+x^%dy^%d/%d", $1 % 40, $1 % 7, $1 }')
"$PROGRAM" "y = $terms" --size 100 --effort 4096 > out
grep -qF ' 201 on the curve, 0 shaded, 0 unsettled, 0 overflowed' out

# Formulas that are nearly as long as an argument can be, and as deep as parentheses can go.
"$PROGRAM" "-1 < x <= $(seq -s '<' 2 20000)" --size 100 > out
grep -qF ' 200 on the curve, 2,900 shaded, 0 unsettled, 0 overflowed' out

groups=$(seq 499 | awk '{ printf "(x > 0.09 or x > 0.01 and " }')
"$PROGRAM" "$groups x >= 0.05 $(seq 499 | awk '{ printf ")" }')" --size 100 > out
grep -qF ' 100 on the curve, 4,900 shaded, 0 unsettled, 0 overflowed' out
