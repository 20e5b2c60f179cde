# Reviews

## 2027-01-07, at 34d9350

Two bugs were found. No run left a solution of the formula as it was read blank, shaded anything else, or panicked.

**Tried:** about 4,400 random curved formulas with `and`, `or` and chains, whose saved pictures were checked against exact fractions at sampled points, with and without `--numbers-on-axes`. 2,000 runs with odd views, sizes from 1 and pens up to 255, for panics. By hand: text that resembles a formula or a range, overflow, tangents, identities, high degrees, 3,600 points in one formula, the largest size, ink and dots behind numbers, and saving through links, to devices and to one name twice.

### Bugs
1. **`xor` is accepted, and a different region is drawn with no warning.**
   - Input: `eqplot 'x>1 xor y>1'`
   - Right answer: exit 2, with the column and the reason, as for `nor` and `not`. Only `and` and `or` join comparisons, and NOTES.md's rule 5 says that what's drawn is what was typed. NOTES.md does let `or` go without spaces, but nobody who types this word, with a space on each side, means "times x, or".
   - It did: exit 0, with no unsettled pixel, and a figure that's the same as `y>1`'s, byte for byte. So (2, 0) is blank and (2, 2) is shaded. Likewise, `x^2+y^2<=4 xor (x-2)^2+y^2<=4` gives the counts of one whole disc.
2. **With `--numbers-on-axes`, an x tick can strike the lowest y number, and make it look like another.**
   - Input: `eqplot x=1 --x-range -3.3..3.3 --y-range 100000..500000 --numbers-on-axes`
   - Right answer: 100000 stands clear, as it does without the option. Every number has to be readable (NOTES.md's rule 6, and the ticket's first "must hold").
   - It did: draw the tick of x = -2 between the 1 and the first 0, where it looks like the mark in 1,00000 or 1.00000. With `--x-range -3..3 --y-range -500000..-100000`, the tick closes the 5 of -500000, which then looks much like -600000. With `--x-range -6..6 --y-range 1000000..1000012`, the tick of -1 is lost in a 0.

### For the owner to decide
README.md or NOTES.md allows each of these, but each could spoil a figure.
- **An expanded polynomial of high degree comes out as slabs of ink, slowly.** The counts and the proof copy do warn of it. The Taylor polynomial of the sine, `y = x - x^3/6 + …` up to x^39, with `--x-range -20..20 --y-range -5..5`, takes 18 s and has 50,359 unsettled pixels, nearly a third of the plot. README.md's remedies don't cure it: there's no factored form to type, and `--effort 4096` takes 87 s and leaves 9,040. At `--size 2400` it takes 71 s. The expansion of `y = (x-1)(x-2)…(x-10)`, with `--x-range 0..11 --y-range -50000..50000`, inks over 70% of the plot.
- **A point of tangency gets no dot.** In `'y=x^2' 'y=2x-1' 'y=x^2 and y=2x-1'`, the point is a short dash that's hard to find on the curves. `x^2+y^2=25 and 3x+4y=25` and the shallow crossing `y=x-3 and y=1.01x-3` are dashes too. `--effort 4096` brings the first down to a dot's 4 pixels, in 0.1 s.
- **An identity can ink the whole plot, with nothing unsettled.** `y=x '(x+y)^2=x^2+2xy+y^2'` is solid red, which hides the line and the axes, whereas `x = x` is shaded.
- **A point that's left out gets a filled dot.** `x^2+y^2>0` has one at the origin, in pale ink that's darker than the region. In a textbook, that reads as a point that's included.
- **On the plot's edge, an included edge isn't inked, and an excluded one is.** With both ranges `0..4`, `x>=0 and y>=0 and x+y<=3` has ink on one side of its triangle, and `x>0 and y>0 and x+y<3` on all three.
- **A level line runs through its own number.** With `--numbers-on-axes`, `y=4` and `y=-4` differ there only by a darker dash on the line. This belongs with NOTES.md's open question.
