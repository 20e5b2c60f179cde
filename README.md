# eqplot

Draws polynomial equations and inequalities in x and y, and never leaves out a pixel that holds a solution, however thin the loop or isolated the point. It bounds each formula over square blocks with integer intervals that are rounded outward, fills the blocks that the bounds decide, and splits the rest, down to as little as a millionth of a pixel.

    stet build -o tmp/eqplot

    # A heart, and a cubic with an isolated point at the origin
    tmp/eqplot '(x^2 + y^2 - 1)^3 <= x^2 y^3' 'y^2 = x^2(x - 1)' --x-range -2..2 --y-range -2..2

    # A loop that's far smaller than a pixel, at print size
    tmp/eqplot '(x - 1/3)^2 + (y - 1/7)^2 = 1e-12' --size 2400 -o tmp/loop.png --proof tmp/loop-proof.png

Each run saves two PNG files, and prints how many pixels of each kind every formula has.

| A pixel that | In figure.png | In proof.png |
|-|-|-|
| has no solution | blank | blank |
| satisfies the formula everywhere | shaded | light gray |
| has a point of the curve, or of the region's edge | inked | black |
| couldn't be settled | inked | red, highlighted in yellow |
| overflowed | inked | purple, highlighted in yellow |

Formulas have `x`, `y`, numbers such as `0.25` or `1e-6`, `+ - * ^`, parentheses, division by a constant, and one of `= < <= > >=`. The `*` can be left out, as in `2xy`. Each formula gets its own color, and a strict inequality's edge is paler. `--pen 1` inks just the pixels in the table. A wider pen spreads onto their neighbors, and draws isolated points as dots. `--help` lists all the options.

Unsettled pixels are normal where a formula touches zero without changing sign, as at an isolated point. If there's a band of them, raise `--effort`, or give the formula in factored form.

It exits with 0 even if pixels are unsettled, with 2 for a bad formula or option, and with 3 if a picture can't be saved.

## Speed
On four cores, the first example takes about 10 ms, and a shaded circle at the largest size, 65,535 pixels a side, about 6 s and 370 MB. The slow case is a formula that no block can settle, such as `(x+y)^2 < x^2+2xy+y^2`. It spends the whole effort on every pixel, which takes about half a minute.

## What's proved
- Adding, multiplying and squaring intervals only ever rounds outward, or else reports overflow (src/interval.stet).
- A formula is compiled to a run of such steps. Unless the run reports overflow, each step's true value is within its bounds at every rational point of the block, given that the constants' bounds are right (src/tape.stet).
- The signs that are read from bounds include every sign within them. A set of signs is judged "outside" only if none of them satisfies the relation, and "inside" only if all do (src/signs.stet).

## What's only tested
The rules in NOTES.md also rest on these parts, so none of them is proved from end to end.
- Parsing, clearing denominators, rounding constants and taking derivatives.
- Narrowing the bounds by slopes, finding points that show a curve is there, splitting blocks, and marking overflow.
- That the bounds are narrow, and that overflow is only reported for huge numbers.
- Painting, the axes and the PNG files.

Generated formulas are compared with exact fractions (src/model.tests), and test/reference.py checks the built program's pictures with Python's own arithmetic and zlib.
