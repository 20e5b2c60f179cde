# Notes

## Open questions
- SPEC.md names no file format and no syntax. The pictures are PNG files, and README.md gives the syntax.
- SPEC.md doesn't say how the figure shows a pixel that couldn't be settled. It may hold a solution, so it's inked like the curve, and only the proof copy tells the two apart.

## Rules that must always hold
1. A pixel that contains a true solution is never left blank, however thin the loop or lonely the point.
2. A pixel is shaded only if every point of it satisfies the inequality.
3. Overflow makes a block uncertain. It never blanks a block, shades it or counts as a solution.
4. The proof copy shows every pixel that wasn't settled. Any other pixel on a curve really has a solution in it.
5. What's drawn is what I typed: 0.1 is exactly a tenth, and a formula that isn't a polynomial is refused.
6. The numbers on the axes stand where those values really are.
