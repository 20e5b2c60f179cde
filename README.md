# eqplot

eqplot is a command that draws polynomial equations and inequalities in x and y. It's for figures, such as a textbook's, that mustn't leave out any part of a curve. A plotter that samples points can miss a thin loop or an isolated point. This one works out bounds on the formula over whole blocks of pixels, with integer intervals that are rounded outward. It splits each block that's in doubt, down to as little as a millionth of a pixel. It only leaves a pixel blank if the bounds show that there's no solution in it.

## Drawing a figure
Build the program, and then give it one or more formulas, each in quotes. These two are a disc and a single point:

    stet build -o tmp/eqplot
    tmp/eqplot 'x^2 + y^2 <= 4' '(x - 3)^2 + (y - 7/3)^2 = 0'

It prints this:

    blue: x^2 + y^2 <= 4
      pixels: 1,284 on the curve, 79,740 shaded, 0 unsettled, 0 overflowed
    red: (x - 3)^2 + (y - 7/3)^2 = 0
      pixels: 0 on the curve, 0 shaded, 2 unsettled, 0 overflowed

It also saves two pictures in the current folder, and replaces any that are there. figure.png is the one to publish, with a shaded blue disc and a red dot. proof.png is the *proof copy*, which is for you to check the figure by.

Here are some more to try:

    # A heart, and a cubic with an isolated point at the origin
    tmp/eqplot '(x^2 + y^2 - 1)^3 <= x^2 y^3' 'y^2 = x^2(x - 1)' --x-range -2..2 --y-range -2..2

    # A loop that's far smaller than a pixel, at print size
    tmp/eqplot '(x - 1/3)^2 + (y - 1/7)^2 = 1e-12' --size 2400 -o tmp/loop.png --proof tmp/loop-proof.png

    # A feasible region
    tmp/eqplot 'x >= 0 and y >= 0 and x + 2y <= 8 and 3x + y <= 9'

    # A piecewise function, and the points where two curves cross
    tmp/eqplot 'y = x^2 and -2 <= x < 1 or y = 4 - x and x >= 1' 'y = x^2 and y = x + 2'

    # A parabola's intercepts, with the numbers along the axes
    tmp/eqplot 'y = x^2 - 2x - 3' --numbers-on-axes

## Reading the counts and the proof copy
For each formula, the program prints its color and how many pixels of each kind it has.

| The count | What's known of such a pixel | In figure.png | In proof.png |
|-|-|-|-|
| (not counted) | It has no solution. | blank | blank |
| on the curve | It has a point of the curve, or of the region's edge. | inked | black |
| shaded | All of it satisfies the formula. | shaded | light gray |
| unsettled | It may or may not have a solution. | inked | red, highlighted in yellow |
| overflowed | Its values were too large to work out. | inked | purple, highlighted in yellow |

The figure inks an unsettled or overflowed pixel just as it does a curve, since there may be a solution in it. The run still succeeds, so the counts and the proof copy are the only warning. If either count isn't 0, look for the yellow in the proof copy.

- **A few unsettled pixels are normal** where a formula touches zero without changing sign, as at the isolated point in the first example. They're also normal at a corner, at the end of an arc, and where two of a formula's curves cross.
- **If there's a band of them,** raise `--effort`, or give the formula in factored form. That won't help where two of a formula's curves coincide. So `x < 1 or x >= 1` has an inked seam, which goes if you make the parts overlap.
- **Overflow** takes huge constants or powers, as in `y = 10^99999 x`. A comparison that overflows is unknown, and the pixel is overflowed unless the formula's other comparisons decide it. A formula that overflows everywhere hides the ones before it, apart from their dots.

The program exits with 0 when it has drawn the figure, even if every pixel is unsettled or overflowed. It exits with 2 for a bad formula or option, with 3 if a picture can't be saved, and with 101 if the counts can't be printed.

## Writing formulas
A comparison has one of `= < <= > >=` between two polynomials, and `≤` and `≥` work too. A polynomial is made of `x`, `y`, numbers such as `0.25` or `1e-6`, `+ - * ^`, parentheses, and division by a constant. The `*` can be left out, as in `2xy`. A formula may begin with one minus sign, but an argument that begins with two has to be an option.

`and` and `or` join any number of comparisons into one formula. `and` binds tighter, and parentheses can group comparisons, as in `(x < 0 or y < 0) and x^2 + y^2 = 4`. A chain such as `-1 < x <= 2` means `-1 < x and x <= 2`. It has to point one way, and can't have an `=`. No other word joins comparisons, and the three letters `xor` together are refused wherever they stand, even in `y=xory=-x`. Write `x or` if that's what you mean.

These are accepted with no warning, but may not be what you meant:
- `x>=0 y>=0` is read as the chain `x >= 0y >= 0`, which is just `x >= 0`. It needs an `and`, as in `x>=0 and y>=0`.
- `y=x^1/2` is half of x, since an exponent is always a whole number. For the square root, write `y^2 = x and y >= 0`.
- `y=+-x` is the one line `y=-x`. For both lines, write `y=x or y=-x`.

## How the figure looks
`--help` lists all the options.

**The view.** `--x-range` and `--y-range` choose what's shown, and are each `-5..5` unless you give them. `--size` is the number of pixels along the plot's longer side, without its margins. Both axes have the same scale, to within a pixel, so circles are round. But a view that's more than four times as wide as it's tall, or the reverse, is stretched until its shorter side is a quarter of the longer. There's no warning, and circles in it come out as ellipses.

**The ink.** Each formula gets its own color, and the colors repeat after six. A stretch of edge is paler if its own comparison is strict, that is, `<` or `>`. An equation's curve is in full ink, and so is a pixel where both kinds meet, so an arc's end looks the same whether it's included or not. `--pen` sets the width of the curves. `--pen 1` inks just the pixels that are counted, and a wider pen spreads onto their neighbors.

**Dots.** Any pen wider than 1 draws an isolated point as a dot. It goes over every curve, whatever the order of the formulas, and it's whole even on the plot's edge or in a corner, where it reaches into the margin. A curve that only grazes the view, within 2 by 2 pixels, gets a dot too, as `x+y=10` does in the top right corner of the default view. A wider range shows whether such a dot is an isolated point or part of a curve.

**The numbers.** `--numbers-on-axes` moves the figure's numbers and ticks from the border to just below the x axis and just left of the y axis. An axis that's out of view keeps them on the border, and if both are in view, 0 is written once. The proof copy always has its numbers on the border.

A number in the plot stands on a white patch that hides the grid, but never a solution. If a curve, a dot or a tick is behind that patch, the number slides along its axis to the nearest clear place, which may be in the margin. Its tick stays at the true value. There may be no clear place, as when a line runs along the row of numbers. Then the number stays where it is, and may be harder to read. No number moves if one formula inks the whole plot. NOTES.md has the finer rules.

## Speed
On four cores, the heart takes about 10 ms, and a shaded circle at the largest size, 65,535 pixels a side, about 6 s and 370 MB. The slow case is a formula that no block can settle, such as `(x+y)^2 < x^2+2xy+y^2`. It spends the whole effort on every pixel, which takes about half a minute. Two of those in one formula take about eight times as long.

## What's proved
The program turns each comparison into a polynomial with whole coefficients, and then gives each pixel a *mark*, which says what kind it is in the table of counts. The proofs run from those polynomials, however they're joined by `and` and `or`, to the marks. They hold for every view, size and effort, in any run that finishes.
- A pixel that contains a solution of the whole formula is never marked as having none.
- A pixel is only marked as shaded if every point of it, edges included, satisfies the whole formula.
- A pixel is only marked as on the curve if one point of it satisfies the whole formula. Unless the formula has an equation, the pixel also has a point that doesn't.
- All three hold even if the arithmetic on those polynomials overflows.

These are the claims on `plot` in src/subdivide.stet, in the terms of src/truth.stet. On the way, it's proved that intervals and constants are only rounded outward, that the slopes which narrow the bounds are the polynomial's derivatives, that narrowing loses no value, and that a block's quarters cover it.

Stet's claims can only name rational points, so the last step is an argument on paper: a polynomial is continuous. Where the proofs rule out zero, they keep the polynomial at least 1 away from it, so the first two rules hold at irrational points too. For the third, they may only show that an equation's polynomial changes sign, in a part of the pixel where that equation is all that the formula still needs. It then has to be zero in between.

Some small steps of the drawing are proved too:
- The list of numbers that's chosen for an axis is never empty (src/ticks.stet).
- Given a number's patch, the stretch that it may slide along and the rectangles in its way, the search finds a place in that stretch that overlaps none of them, whenever there is one. No such place is nearer, and a tie goes up or left (`nearest_place` in src/rectangle.stet).
- A grid line, axis or tick of any thickness is centered on the pixel that's chosen for it, to within half a pixel (src/layout.stet).
- Blending a number over a colored pixel never gives pure white. The least of the result's red, green and blue is at least 112 out of 255 on the number's patch, and at most 40 on a solid stroke of its text (`overprint` in src/color.stet). That doesn't prove that the number can be read, or that the color can be seen through it.

## What's only tested
The proofs stop short of what's typed and of what's saved, so none of the rules in NOTES.md is proved from end to end.
- **The steps before the polynomial** are reading the options and the formula, with its chains and grouping, fitting the view, and clearing denominators. So it's only tested that the polynomials say what was typed, and that a constant which overflows, as in `y = 10^99999 x`, makes its comparison unknown.
- **The steps after the marks** are choosing pale or full ink, painting the pixels, finding the dots and drawing them over the curves, printing the counts, and writing the PNG files. None of those is proved.
- **The work on the axes** is choosing the numbers, finding their pixels, working out how far each may slide and what's in its way, and placing and painting the lines, the numbers and their patches. So it's only tested that every axis shows a number, that numbers end up clear of ink and ticks, that a patch never hides a solution, and that the numbers can be read.
- **Nothing proves that pixels get settled.** Marking every pixel as unsettled would satisfy the proofs. It's only tested that the bounds are narrow, that overflow takes huge numbers, and that where just one of a formula's comparisons is in doubt, it's settled as it would be alone.
- **It's mostly only tested which pixels are called overflowed,** and not just unsettled. One part is proved: a single comparison is called overflowed in a pixel just when some of the bounds that it needs there couldn't be worked out (`settle` in src/judge.stet).

Generated formulas are compared with exact fractions (src/model.tests), in generated views that are oblong, stretched, tiny or far from the origin. test/reference.py checks each pixel of the built program's pictures in such views, with Python's own arithmetic and zlib, and allows no wrong or needless pixel. It does the same for joined straight lines in one view, and checks their ink. It needs Python 3.9 or later. Whole figures, with their dots and margins, are compared with a plain model for generated marks and pens (src/picture.tests). The numbers are read back from generated figures, and each one's place is compared with every other that it could have (src/sliding_model.tests).

## Working on it
`stet test` runs the tests. A change has to pass `stet prove --thorough` and `stet test --thorough --scripts`, and keep the rules in NOTES.md.

src/main.stet takes each formula through these steps, whose files are all in src/:
1. formula.stet reads it, and compile.stet turns each comparison into a polynomial over the view.
2. subdivide.stet splits the plot into blocks, survey.stet bounds a polynomial in a block, and judge.stet gives a pixel its mark. One formula's marks are its *layer*.
3. layout.stet places the *frame*, which is the grid, the axes and their numbers. sliding.stet moves the numbers aside from the ink.
4. picture.stet paints the layers in the frame, with inking.stet for the curves and for the dots that dots.stet finds. png.stet makes the files.
