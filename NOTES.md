# Notes

## Open questions
None.

## Rules that must always hold
1. A pixel that contains a true solution is never left blank, however thin the loop or lonely the point, and wherever a number goes.
2. A pixel is shaded only if every point of it satisfies the whole formula.
3. Overflow makes a comparison unknown in a block. It never blanks a block, shades it or counts as a solution.
4. The proof copy shows every pixel that wasn't settled. Any other pixel on a curve really has a solution in it: one and the same point satisfies the whole formula.
5. What's drawn is what was typed: 0.1 is exactly a tenth, and a formula that isn't a polynomial is refused.
6. Every axis has a number, and each number's tick is in line with its true value. Every number can be read, and no dot hides one.
7. An isolated point that's in view is a whole dot wherever it lies, with any pen wider than 1. No curve hides any part of it.
8. `--numbers-on-axes` changes only the figure's numbers and ticks, and what's just behind the numbers.

## Other rules
These are the ones that neither SPEC.md nor README.md gives.

### Reading a formula
- `1/2x` is half of x, `-x^2` is `-(x^2)`, and `0^0` is 1. `x2` and `x^2^3` are refused.
- `and` and `or` need no spaces around them, except between an `x` and an `or`. A lone comparison may be in parentheses.
- An argument that begins with two minus signs and isn't an option is refused by name, even after `--`, and before any formula is read. `- -x=1` and `y=--x` are formulas.
- The power of ten after an `e` is at most 9,999 either way, and parentheses nest fewer than 500 deep. Those around comparisons are counted apart from those in arithmetic.

### Judging a pixel
- A pixel includes its edges, so a solution on the line between two pixels inks both.
- An equation that's proved true all over a block, such as `x = x`, is shaded there. A formula's curve isn't inked inside its own region, so `y = x or x > 0` shows its line only outside.
- In a pixel, each comparison gets the whole `--effort` by itself. If several are still in doubt, they get it again together, and once more to choose between pale and full ink. The effort has no upper limit, and a pixel that can't be settled takes about 33 bytes for each block that it tries, on each core.
- Where several comparisons are in doubt, a pixel is only on the curve if it also has a point that's no solution, even if one is an equation. So a seam, as in `x <= 1/3 or x >= 1/3`, is unsettled, and inked.
- Bounds keep 62 significant bits, so a view that's narrower than about 1e-15 of its distance from the origin comes out unsettled.
- Arithmetic overflows at 65,536 bits, after denominators are cleared. At the default size, that's around degree 2,300, and terms that cancel count too, as in `x + y^3300 - y^3300`. Division by zero is still refused, unless it's the divisor that overflows, as in `x/(10^99999 - 10^99999)`.
- A comparison that overflows in a pixel is unknown all over that pixel, and one with a constant that overflows is unknown everywhere. The others may decide the pixel together, as in `0.04 <= x <= 0.03 and y < 10^99999 x`. A curve can't, since it isn't true all over a pixel, so `y = x or y = 10^99999 x` is overflowed along the line too.

### Ink and shading
- Ink is pale only if the lines of all but strict comparisons are ruled out as the edge in that pixel. So it's full if a strict line and another are too close for `--effort` to part them. That goes for unsettled and overflowed pixels too.
- Ink is drawn as a dot if it fits in 2 by 2 pixels and its formula has no more within 2 pixels of it, even if it's unsettled. A point that's as close as that to its own curve, or whose unsettled pixels don't fit, as in `x^2 - 2xy + y^2 + x^4 = 0`, doesn't count as isolated, and is inked like a curve.
- From the bottom up, the figure has its grid, border, axes and ticks, the shading, the curves, the dots, and the numbers and names of the axes. Among curves, and among dots, a later formula is over an earlier one, and a formula's full ink is over its pale ink. Curves and shading stop at the plot's edge, but only the edge of the whole picture cuts a dot.
- Separate formulas darken the figure where their regions overlap. It's dark gray at about 6 regions, and at 16 it's black and hides the axes.

### The axes and their numbers
- An axis is numbered in steps of 1, 2 or 5 times a power of ten. If that gives fewer than two numbers, it has one near each end, and 0, as far as there's room. With no room for two, it has the one that the steps gave, or else the one near its low end, and the margins grow to hold that.
- For `--numbers-on-axes`, an axis on the plot's edge counts as in view. A 0 that the axes share is below and left of the origin.
- A number slides the shortest way to a clear place, and up or left on a tie. The way is counted in whole pixels, so the 4 goes down from `y=4`, which is one pixel shorter. The shared 0 slides along the x axis. A number whose patch is wholly in the margin doesn't move. The others choose their places in turn, x before y and low before high, until none can do better.
- A place is clear for a number if its middle is nearer to its own tick than to any other on that axis, it's whole in the picture, and its patch overlaps no ink, tick, axis, name or other number. Ink includes pale, unsettled and overflowed pixels, and the pen's soft edge, but not shading.
- A number's patch hides the border as well as the grid, and a tick if the number has nowhere to go. Shading, curves and dots show through it, and tint the digits. If they're darker than pale ink, they're faded to about that. A number whose patch is wholly in the margin is solid, and fades nothing.

### Saving
- The two files are replaced one after the other, the figure first, and each whole. If the proof copy can't be saved, or names the same file, the new figure stays and the run fails. A run that fails or is killed between them leaves the new figure beside the old proof copy.
- The counts go to standard output, so with `-o /dev/stdout` they follow the picture's bytes.
