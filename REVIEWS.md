# Reviews

## 2027-01-07, at 34d9350

Two bugs were found. No run left a solution of the formula as it was read blank, shaded anything else, or panicked.

**Tried:** about 4,400 random curved formulas with `and`, `or` and chains, whose saved pictures were checked against exact fractions at sampled points, with and without `--numbers-on-axes`. 2,000 runs with odd views, sizes from 1 and pens up to 255, for panics. By hand: text that resembles a formula or a range, overflow, tangents, identities, high degrees, 3,600 points in one formula, the largest size, ink and dots behind numbers, and saving through links, to devices and to one name twice.

### Bugs
1. **`xor` is accepted, and a different region is drawn with no warning.**
   - Input: `eqplot 'x>1 xor y>1'`
   - Right answer: exit 2, with the column and the reason, as for `nor` and `not`. Only `and` and `or` join comparisons, and NOTES.md's rule 5 says that what's drawn is what was typed. NOTES.md does let `or` go without spaces, but nobody who types this word, with a space on each side, means "times x, or".
   - It did: exit 0, with no unsettled pixel, and a figure that's the same as `y>1`'s, byte for byte. So (2, 0) is blank and (2, 2) is shaded. Likewise, `x^2+y^2<=4 xor (x-2)^2+y^2<=4` gives the counts of one whole disc.
2. **With `--numbers-on-axes`, an x tick can strike the lowest y number, and make it look like another.**
   - Input: `eqplot x=1 --x-range -3.3..3.3 --y-range 100000..500000 --numbers-on-axes`
   - Right answer: 100000 stands clear, as it does without the option. Every number has to be readable (NOTES.md's rule 6, and the ticket's first "must hold").
   - It did: draw the tick of x = -2 between the 1 and the first 0, where it looks like the mark in 1,00000 or 1.00000. With `--x-range -3..3 --y-range -500000..-100000`, the tick closes the 5 of -500000, which then looks much like -600000. With `--x-range -6..6 --y-range 1000000..1000012`, the tick of -1 is lost in a 0.

### For the owner to decide
README.md or NOTES.md allows each of these, but each could spoil a figure.
- **An expanded polynomial of high degree comes out as slabs of ink, slowly.** The counts and the proof copy do warn of it. The Taylor polynomial of the sine, `y = x - x^3/6 + …` up to x^39, with `--x-range -20..20 --y-range -5..5`, takes 18 s and has 50,359 unsettled pixels, nearly a third of the plot. README.md's remedies don't cure it: there's no factored form to type, and `--effort 4096` takes 87 s and leaves 9,040. At `--size 2400` it takes 71 s. The expansion of `y = (x-1)(x-2)…(x-10)`, with `--x-range 0..11 --y-range -50000..50000`, inks over 70% of the plot.
- **A point of tangency gets no dot.** In `'y=x^2' 'y=2x-1' 'y=x^2 and y=2x-1'`, the point is a short dash that's hard to find on the curves. `x^2+y^2=25 and 3x+4y=25` and the shallow crossing `y=x-3 and y=1.01x-3` are dashes too. `--effort 4096` brings the first down to a dot's 4 pixels, in 0.1 s.
- **An identity can ink the whole plot, with nothing unsettled.** `y=x '(x+y)^2=x^2+2xy+y^2'` is solid red, which hides the line and the axes, whereas `x = x` is shaded.
- **A point that's left out gets a filled dot.** `x^2+y^2>0` has one at the origin, in pale ink that's darker than the region. In a textbook, that reads as a point that's included.
- **On the plot's edge, an included edge isn't inked, and an excluded one is.** With both ranges `0..4`, `x>=0 and y>=0 and x+y<=3` has ink on one side of its triangle, and `x>0 and y>0 and x+y<3` on all three.
- **A level line runs through its own number.** With `--numbers-on-axes`, `y=4` and `y=-4` differ there only by a darker dash on the line. This belongs with NOTES.md's open question.

## 2027-01-07, a second review, at 8d4435e

One small bug was found. The code hasn't changed since the review above, so its two bugs are still open.

**Tried:** 1,500 random runs against builds from before `--numbers-on-axes` or before joining, whose pictures and counts were the same byte for byte. The option changed no count, proof copy or picture size in them. 600 joined circles, parabolas and hyperbolas, for pale and full ink, stray ink, and agreement of the figure, the proof copy and the counts. About 1,400 pairs of crossing lines, which each marked 1 to 4 pixels. The numbers on narrow axes at sizes from 100 to 800. By hand: ways to spell options and file names, a dozen runs at once on the same files, a save that's cut short, the checksums of the largest figure, 2,000 comparisons, 2,000 formulas, the deepest nesting and huge numbers. Nothing panicked.

### Bugs
1. **In a small figure, an axis can have no number at all, though there's room for one.**
   - Input: `eqplot 'y=1.5+x/20' --y-range 1.1..1.9 --size 200`
   - Right answer: at least one y number, such as 1.1. NOTES.md says that where even steps give fewer than two numbers, an axis "has one near each end, and 0, as far as there's room". With `--y-range 1.1..2`, an axis of the same length has one.
   - It did: exit 0, with no number or tick for y, so no height can be read. The x axis is bare in the same way in `x^2=2 --x-range 1.414211..1.414219 --size 300`, and with `--x-range 1.4142135621..1.4142135629 --size 400`. It wasn't seen at size 600 or 800.

### For the owner to decide
README.md or NOTES.md allows each of these, but each could spoil a figure.
- **A forgotten `and` is read as a product, with no warning.** `x>=0 y>=0` is the chain `x >= 0y >= 0`, so it draws the same figure as `x>=0`, even with a line break in place of the space. `x>0 y>0` is blank. Likewise, `y=+-x` draws only `y=-x`, and `y=x^1/2` draws `y=x/2`.
- **A formula with no solution can be drawn as a line in full ink.** `x<=2 and x>2` looks like `x=2`, and `x+y>=1 and x+y<1` like `x+y=1`. And `x^2+xy+y^2>=0`, which is true everywhere, gets a full dot at the origin. The counts call these pixels unsettled, but `--effort 4096` clears none of them.
- **Later curves can bury an isolated point.** In `'x=1 and y=1' x=1 y=1`, no pixel of the dot is left in its own color, and it's hard to see. So is the point of `'y^2=x^2(x-1)' xy=0`. NOTES.md inks later formulas over earlier ones, but its rule 7 promises a whole dot wherever it lies.
- **A wide view stretches a circle, with no warning.** `x^2+y^2=1 --x-range -10..10 --y-range -1.5..1.5` is about 80 pixels wide and 133 tall. NOTES.md gives the rule, but README.md and `--help` don't.
- **A modest constant can overflow.** Thirty years of daily interest, `y=x(1+0.05/365)^10950`, is about `y=4.48x`, but every pixel is overflowed and inked.
- **`--proof` without a file name takes a formula as one.** `eqplot --proof y=x y=2x` exits with 0, draws only `y=2x`, and saves a file called `y=x`.
