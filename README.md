# eqplot

Draws polynomial equations and inequalities in x and y, and never leaves out a pixel that holds a solution, however thin the loop or isolated the point. It bounds each formula over square blocks with integer intervals that are rounded outward, fills the blocks that the bounds decide, and splits the rest, down to as little as a millionth of a pixel.

    stet build -o tmp/eqplot

    # A heart, and a cubic with an isolated point at the origin
    tmp/eqplot '(x^2 + y^2 - 1)^3 <= x^2 y^3' 'y^2 = x^2(x - 1)' --x-range -2..2 --y-range -2..2

    # A loop that's far smaller than a pixel, at print size
    tmp/eqplot '(x - 1/3)^2 + (y - 1/7)^2 = 1e-12' --size 2400 -o tmp/loop.png --proof tmp/loop-proof.png

    # A feasible region
    tmp/eqplot 'x >= 0 and y >= 0 and x + 2y <= 8 and 3x + y <= 9'

    # A piecewise function, and the points where two curves cross
    tmp/eqplot 'y = x^2 and -2 <= x < 1 or y = 4 - x and x >= 1' 'y = x^2 and y = x + 2'

    # A parabola's intercepts, with the numbers along the axes
    tmp/eqplot 'y = x^2 - 2x - 3' --numbers-on-axes

Each run saves two PNG files, and prints how many pixels of each kind every formula has.

| A pixel that | In figure.png | In proof.png |
|-|-|-|
| has no solution | blank | blank |
| satisfies the formula everywhere | shaded | light gray |
| has a point of the curve, or of the region's edge | inked | black |
| couldn't be settled | inked | red, highlighted in yellow |
| overflowed | inked | purple, highlighted in yellow |

Comparisons have `x`, `y`, numbers such as `0.25` or `1e-6`, `+ - * ^`, parentheses, division by a constant, and one of `= < <= > >=`. The `*` can be left out, as in `2xy`. A formula may begin with one minus sign, but an argument that begins with two has to be an option. Each formula gets its own color, and a strict inequality's edge is paler. `--pen 1` inks just the pixels in the table. A wider pen spreads onto their neighbors, and draws isolated points as dots. `--help` lists all the options.

`and` and `or` join any number of comparisons into one formula. `and` binds tighter, and parentheses can group comparisons, as in `(x < 0 or y < 0) and x^2 + y^2 = 4`. A chain such as `-1 < x <= 2` means `-1 < x and x <= 2`, and has to point one way and have no `=`. Each stretch of edge is paler if its own comparison is strict. An equation's curve is full, and so is a pixel where both kinds meet, so an arc's end looks the same whether it's included or not.

`--numbers-on-axes` moves the figure's numbers and ticks from the border to just below the x axis and just left of the y axis. An axis that's out of view keeps them on the border, and if both are in view, 0 is written once. A number in the plot stands on a white patch that hides the grid, but never a solution: shading shows through it, and so do curves and dots, faded enough to read the number. The proof copy keeps its numbers on the border.

A dot is whole even on the plot's edge or in a corner, where it reaches into the margin. A curve that only grazes the view, within 2 by 2 pixels, gets a dot too, as `x+y=10` does in the top right corner of the default view. A wider range shows whether such a dot is an isolated point or part of a curve.

Unsettled pixels are normal where a formula touches zero without changing sign, as at an isolated point. If there's a band of them, raise `--effort`, or give the formula in factored form. They're also normal at a corner, at the end of an arc, and where two of a formula's curves cross or coincide. So `x < 1 or x >= 1` has an inked seam, which goes if the parts overlap.

The figure inks a pixel that's unsettled or overflowed, since it may hold a solution, so a formula that overflows everywhere hides the ones before it. The counts and the proof copy are the only warning. A comparison that overflows is unknown, and the pixel is overflowed unless the others decide it.

It exits with 0 even if every pixel is unsettled or overflowed, with 2 for a bad formula or option, with 3 if a picture can't be saved, and with 101 if the counts can't be printed.

## Speed
On four cores, the first example takes about 10 ms, and a shaded circle at the largest size, 65,535 pixels a side, about 6 s and 370 MB. The slow case is a formula that no block can settle, such as `(x+y)^2 < x^2+2xy+y^2`. It spends the whole effort on every pixel, which takes about half a minute. Two of those in one formula take about eight times as long.

## What's proved
Each comparison is compiled to a polynomial with whole coefficients, and each pixel is then given a mark. The proofs run from those polynomials, however they're joined by `and` and `or`, to the marks, for every view, size and effort. They're the claims on `plot` in src/subdivide.stet, in the terms of src/truth.stet, and they cover runs that finish.
- A pixel that contains a solution of the whole formula is never left without a mark.
- A pixel is only marked as shaded if every point of it, edges included, satisfies the whole formula.
- A pixel that's marked as on the curve has one point that satisfies the whole formula. Either that's a rational point, or the pixel has a part where an equation's polynomial is at most zero at one point and at least zero at another, and all over which that equation is the only thing that the formula still needs. Unless the formula has an equation, the pixel also has a point that doesn't satisfy it.
- All three hold however the arithmetic overflows. `settle`, which splits one pixel for one comparison, reports overflow just when it got no bounds for the pixel, a part of it or a corner. It gets none if a step of the polynomial or its slopes overflows.

On the way, it's proved that intervals and constants are only rounded outward, that the compiled slopes are the polynomial's derivatives, that narrowing by them loses no value, and that a block's quarters cover it.

Stet's claims can only name rational points, so one last step is an argument on paper. Where the proofs rule out zero, they keep the polynomial at least 1 away from it. A polynomial is continuous, so the first two then hold at irrational points too, and the third gives a real solution.

Apart from those, it's proved that a grid line, axis or tick of any thickness is centered on the pixel that it's given, to within half a pixel (src/frame.stet). It's also proved of each pixel where a number is printed over the plot that a colored one never turns white, and that the patch comes out light and the text's solid strokes dark, going by the least of their red, green and blue (`overprint` in src/color.stet).

## What's only tested
The proofs stop short of what's typed and of what's saved, so none of the rules in NOTES.md is proved from end to end.
- **Before the polynomial:** reading the options and the formula, with its chains and grouping, fitting the view, and clearing denominators. So it's only tested that each polynomial has its comparison's sign at each point of the view.
- **After the marks:** choosing pale or full ink, painting them, finding and drawing the dots, the printed counts, and the PNG files.
- **The axes:** choosing the numbers, finding their pixels, and placing and painting the labels and their patches. That includes that a patch goes under the shading and the ink, and that ink can be seen through a digit.
- **That pixels get settled.** Marking every pixel as unsettled would satisfy the proofs. It's only tested that the bounds are narrow, that overflow takes huge numbers, that it's reported when it comes in narrowing by the slopes, and that an overflowed pixel is told from an unsettled one in the pictures. For joined formulas, it's also only tested that a lone comparison in doubt is settled as it would be alone, and that a pixel is called overflowed just when the other comparisons don't decide it.

Generated formulas are compared with exact fractions (src/model.tests), in generated views that are oblong, stretched, tiny or far from the origin. test/reference.py checks each pixel of the built program's pictures in such views, with Python's own arithmetic and zlib, and allows no wrong or needless pixel. It does the same for joined straight lines in one view, and checks their ink. It needs Python 3.9 or later. Whole figures, with their dots and margins, are compared with a plain model for generated marks and pens (src/picture.tests).
