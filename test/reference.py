#!/usr/bin/env python3
"""Checks the built program's pictures against exact arithmetic, using none of its code.

Python's zlib reads the files. Sturm's theorem finds every sign along each pixel's edges, and each
case lists what lies wholly within a pixel, so every pixel's signs are known exactly. Joined
formulas are made of straight lines, and each piece that those cut a pixel into is tried.
"""
import functools
import math
import operator
import os
import random
import re
import struct
import subprocess
import zlib
from collections import Counter
from fractions import Fraction
from itertools import zip_longest

RELATIONS = {"=": operator.eq, "<": operator.lt, "<=": operator.le, ">": operator.gt, ">=": operator.ge}
BACKGROUNDS = {0xFFFFFF, 0xECECEC, 0x686868}
INKS = FULL_INK, PALE_INK = 0x1A4FA3, 0x819ECC
BORDER, PROOF_BOUNDARY, PROOF_UNSETTLED = 0xB4B4B4, 0x303030, 0xE00000

# Each polynomial comes with a point of each part that may not reach any pixel's edge.
CASES = [
    ("x^2 + y^2 - 1", []),
    ("x*y", []),
    ("(x^2 + y^2 - 1)^3 - x^2*y^3 + 1/1000", []),
    ("x^31 + y^30/7 - 3*x*y", []),
    ("(y + 1/7)^2 - (x + 1/3)^2*(x - 1)", [("-1/3", "-1/7")]),
    ("x^2 - 2*x/7 + 1/49 + y^2 - 2*y/11 + 1/121", [("1/7", "1/11")]),
    ("(x - 1/7)^2 + (y - 1/7)^2 - 1/10^12", [("1/7", "1/7")]),
    ("(x - 3*y/7 - 1/11)^2", []),
]


class Axis:
    """Runs from `low` to `high` tenths of `zoom`, counted from `middle`. The curve moves with it."""

    def __init__(self, low, high, middle=0, zoom=0):
        self.low, self.high = Fraction(low, 10), Fraction(high, 10)
        self.middle, self.zoom = middle, Fraction(10) ** zoom
        self.length = (self.high - self.low) * self.zoom
        self.span = "..".join(f"{self.value(end) * 10**60}e-60" for end in (self.low, self.high))

    def value(self, place):
        return place * self.zoom + self.middle

    def moved(self, name):
        return f"(({name} - {self.middle})/({self.zoom}))"


def drawn_axis(draw, zoom):
    middle = draw.choice([0, 3, -1000, 10**9]) * 10 ** max(zoom, 0) if zoom > -9 else 0  # within precision
    return Axis(draw.randint(-21, -2), draw.randint(2, 21), middle, zoom)


def drawn_view(draw):
    zoom = draw.choice([0, -3, -12, -40, 15])
    return drawn_axis(draw, zoom), drawn_axis(draw, zoom + draw.choice([0, 0, 1, -5])), draw.randint(20, 70)


# The x axis, the y axis and the size.
VIEWS = [
    (Axis(-17, 19), Axis(-17, 19), 48),
    (Axis(-21, 23), Axis(-4, 12), 67),  # oblong
    (Axis(-13, 14, zoom=-6), Axis(-15, 12, zoom=4), 65),  # stretched
    (Axis(-12, 17, zoom=-40), Axis(-19, 14, zoom=-40), 33),  # tiny
    (Axis(-16, 13, middle=10**12), Axis(-11, 14, middle=-(10**9)), 37),  # far from the origin
]


class Poly:
    """A polynomial in one variable, with its lowest power first."""

    def __init__(self, terms):
        self.terms = list(terms)
        while self.terms and self.terms[-1] == 0:
            self.terms.pop()

    @staticmethod
    def of(value):
        return value if isinstance(value, Poly) else Poly([value])

    def __add__(self, other):
        return Poly(a + b for a, b in zip_longest(self.terms, Poly.of(other).terms, fillvalue=0))

    def __mul__(self, other):
        terms = Poly.of(other).terms
        product = [Fraction(0)] * (len(self.terms) + len(terms))
        for i, a in enumerate(self.terms):
            for j, b in enumerate(terms):
                if a and b:
                    product[i + j] += a * b
        return Poly(product)

    __radd__, __rmul__ = __add__, __mul__

    def __sub__(self, other):
        return self + other * -1

    def __rsub__(self, other):
        return self * -1 + other

    def __truediv__(self, divisor):
        return self * (1 / divisor)

    def __pow__(self, exponent):
        return math.prod([self] * int(exponent))

    def __divmod__(self, divisor):
        quotient, rest = Poly([]), self
        while len(rest.terms) >= len(divisor.terms):
            term = Poly([0] * (len(rest.terms) - len(divisor.terms)) + [rest.terms[-1] / divisor.terms[-1]])
            quotient, rest = quotient + term, rest - term * divisor
        return quotient, rest

    @functools.cached_property
    def whole_terms(self):
        multiple = math.lcm(*(term.denominator for term in self.terms))
        return [int(term * multiple) for term in self.terms]

    def sign_at(self, t):
        (above, below), total, scale = t.as_integer_ratio(), 0, 1
        for term in reversed(self.whole_terms):
            total, scale = total * above + term * scale, scale * below
        return sign(total)


def sign(value):
    return (value > 0) - (value < 0)


def signs_along(poly, stops):
    """Returns the set of signs from each stop to the next, including both."""
    if not poly.terms:
        return [{0} for _ in stops[1:]]

    chain = [poly, Poly([power * term for power, term in enumerate(poly.terms)][1:])]
    while chain[-1].terms:
        chain.append(divmod(chain[-2], chain[-1])[1] * -1)
    chain = [divmod(link, chain[-2])[0] for link in chain[:-1]]  # This makes repeated roots simple.

    @functools.cache
    def changes(t):
        signs = [s for link in chain if (s := link.sign_at(t))]
        return sum(a != b for a, b in zip(signs, signs[1:]))

    def between(a, b):
        ends = {poly.sign_at(a), poly.sign_at(b)}
        roots = changes(a) - changes(b) - (poly.sign_at(b) == 0)  # strictly between the two
        if 0 not in ends and roots <= 1:
            return ends | {0} if roots else ends
        middle = (a + b) / 2
        return between(a, middle) | between(middle, b) if roots else ends | {poly.sign_at(middle)}

    return [between(min(a, b), max(a, b)) for a, b in zip(stops, stops[1:])]


def read_png(name):
    with open(name, "rb") as file:
        data = file.read()
    width, height = struct.unpack(">II", data[16:24])
    at, stream = 8, b""
    while at < len(data):
        (size,) = struct.unpack(">I", data[at : at + 4])
        chunk = data[at + 4 : at + 8 + size]
        assert data[at + 8 + size : at + 12 + size] == struct.pack(">I", zlib.crc32(chunk))
        if chunk.startswith(b"IDAT"):
            stream += chunk[4:]
        at += 12 + size

    raw, stride = zlib.decompress(stream), 1 + 3 * width
    assert len(raw) == stride * height
    line, rows = bytes(3 * width), []
    for start in range(0, len(raw), stride):
        assert raw[start] == 2
        line = bytes((a + b) % 256 for a, b in zip(line, raw[start + 1 : start + stride]))
        rows.append([int.from_bytes(line[i : i + 3], "big") for i in range(0, len(line), 3)])
    return rows


def read_plot(name, width, height):
    """Returns the pixels inside the border."""
    rows = read_png(name)
    top, bottom = (y for y, row in enumerate(rows) if row.count(BORDER) > width // 2)
    left = rows[top].index(BORDER)
    right = len(rows[top]) - 1 - rows[top][::-1].index(BORDER)
    assert (right - left - 1, bottom - top - 1) == (width, height)
    return [row[left + 1 : right] for row in rows[top + 1 : bottom]]


def signs_by_pixel(polynomial, points, x, y, size):
    """Returns the rows, with the set of signs in each pixel."""
    source = re.sub(r"\d+", r"Fraction(\g<0>)", polynomial).replace("^", "**")
    typed = eval("lambda x, y: " + source)

    def value(across, up):
        return typed(x.value(across), y.value(up))

    longer = max(x.length, y.length)
    width, height = (math.ceil(size * max(axis.length / longer, Fraction(1, 4))) for axis in (x, y))
    lefts = [x.low + (x.high - x.low) * i / width for i in range(width + 1)]
    tops = [y.high - (y.high - y.low) * j / height for j in range(height + 1)]
    t = Poly([Fraction(0), Fraction(1)])
    level = [signs_along(value(t, top), lefts) for top in tops]
    upright = [signs_along(value(left, t), tops) for left in lefts]

    def signs_in(j, i):
        found = level[j][i] | level[j + 1][i] | upright[i][j] | upright[i + 1][j]
        for across, up in (map(Fraction, point) for point in points):
            if lefts[i] <= across <= lefts[i + 1] and tops[j + 1] <= up <= tops[j]:
                found.add(sign(value(across, up)))
        return found | {0} if {-1, 1} <= found else found

    return [[signs_in(j, i) for i in range(width)] for j in range(height)]


def check(polynomial, symbol, signs, x, y, size):
    options = ["--x-range", x.span, "--y-range", y.span, "--size", str(size), "--pen", "1"]
    formula = f"{polynomial} {symbol} 0"
    report = subprocess.run([os.environ["PROGRAM"], formula, *options], check=True, capture_output=True, text=True)
    figure, proof = (read_plot(name, len(signs[0]), len(signs)) for name in ("figure.png", "proof.png"))

    counts = Counter()
    for row, line in enumerate(signs):
        for column, found in enumerate(line):
            where = f"{formula} {options}, at column {column} of row {row}"
            satisfied = {RELATIONS[symbol](each, 0) for each in found}
            color, in_proof = figure[row][column], proof[row][column]
            assert (in_proof in (PROOF_BOUNDARY, PROOF_UNSETTLED)) == (color in INKS), f"the pictures differ: {where}"
            if color in BACKGROUNDS:
                assert True not in satisfied, f"a solution is blank: {where}"
            elif color not in INKS:
                assert False not in satisfied, f"wrongly shaded: {where}"
                counts["shaded"] += 1
            elif in_proof == PROOF_BOUNDARY:
                assert satisfied == {True, False}, f"a settled pixel isn't on the curve: {where}"
                counts["on the curve"] += 1
            else:
                # That's only called for where the polynomial touches zero without changing sign.
                assert 0 in found and found != {-1, 0, 1}, f"needlessly unsettled: {where}"
                counts["unsettled"] += 1

    summary = ", ".join(f"{counts[kind]:,} {kind}" for kind in ("on the curve", "shaded", "unsettled", "overflowed"))
    assert report.stdout.endswith(f"pixels: {summary}\n"), f"{formula} {options} should report {summary}"


def with_middles(cuts, low, high):
    stops = sorted({low, high} | {cut for cut in cuts if low < cut < high})
    return stops + [Fraction(a + b, 2) for a, b in zip(stops, stops[1:])]


def signs_together(lines, left, bottom):
    """Returns each list of signs that the lines ax + by + c have at one point of a unit square."""
    cutting = lines + [(0, 1, -bottom), (0, 1, -bottom - 1)]
    crossings = [Fraction(b * f - c * e, a * e - b * d) for a, b, c in cutting for d, e, f in cutting if a * e > b * d]
    return {
        tuple(sign(a * x + b * y + c) for a, b, c in lines)
        for x in with_middles(crossings, left, left + 1)
        for y in with_middles([Fraction(-a * x - c, b) for a, b, c in lines if b], bottom, bottom + 1)
    }


def drawn_joints(draw, count):
    """Returns text such as `{} and ({} or {})`, which Python reads as the program should."""
    if count == 1:
        return "{}"
    first = draw.randint(1, count - 1)
    text = f"{drawn_joints(draw, first)} {draw.choice(['and', 'or'])} {drawn_joints(draw, count - first)}"
    return draw.choice([text, f"({text})"])


def drawn_line(draw):
    """Many of these are parallel, coincide, or lie on the grid."""
    parts = draw.choice([1, 2, 3, 7])
    return parts * draw.randint(-1, 2), parts * draw.randint(-1, 1), draw.randint(-3, 3)


def check_joined(joints, lines, symbols):
    formula = joints.format(*(f"{a}x + {b}y {symbol} {-c}" for (a, b, c), symbol in zip(lines, symbols)))
    options = ["--size", "10", "--pen", "1"]
    subprocess.run([os.environ["PROGRAM"], formula, *options], check=True, capture_output=True)
    figure, proof = (read_plot(name, 10, 10) for name in ("figure.png", "proof.png"))
    whole = eval("lambda each: " + joints.format(*(f"each[{at}]" for at in range(len(lines)))))
    full = [at for at, symbol in enumerate(symbols) if "=" in symbol]

    def holds(signs):
        return whole([RELATIONS[symbol](each, 0) for symbol, each in zip(symbols, signs)])

    def has_edge_of(at, found):
        """Says whether stepping off that line alone, within the pixel, can change the answer."""
        return any(
            holds(on) != holds(off)
            for off in found
            if (on := off[:at] + (0,) + off[at + 1 :]) in found
        )

    for row in range(10):
        for column in range(10):
            where = f"{formula} {options}, at column {column} of row {row}"
            found = signs_together(lines, column - 5, 4 - row)
            satisfied = {holds(signs) for signs in found}
            color, in_proof = figure[row][column], proof[row][column]
            assert (in_proof in (PROOF_BOUNDARY, PROOF_UNSETTLED)) == (color in INKS), f"the pictures differ: {where}"
            if color not in INKS:
                assert satisfied == {color not in BACKGROUNDS}, f"wrongly blank or shaded: {where}"
                continue

            meetings = [signs for signs in found if signs.count(0) > 1]
            if in_proof == PROOF_BOUNDARY:
                assert satisfied == {True, False}, f"a settled pixel isn't on the curve: {where}"
            else:
                assert meetings, f"needlessly unsettled: {where}"
            if any(has_edge_of(at, found) for at in full):
                assert color == FULL_INK, f"an edge that's included is pale: {where}"
            elif not any(signs[at] == 0 for at in full for signs in meetings):
                assert color == PALE_INK, f"a strict edge is full: {where}"


draw = random.Random(1)
for unmoved, points in CASES:
    for x, y, size in VIEWS + [drawn_view(draw) for _ in range(2)]:
        polynomial = unmoved.replace("x", x.moved("x")).replace("y", y.moved("y"))
        signs = signs_by_pixel(polynomial, points, x, y, size)
        for symbol in RELATIONS:
            check(polynomial, symbol, signs, x, y, size)

for count in [2, 3, 4, 5] * 50:
    check_joined(drawn_joints(draw, count), [drawn_line(draw) for _ in range(count)], draw.choices(list(RELATIONS), k=count))
