#!/usr/bin/env python3
"""Checks the built program's pictures against exact arithmetic, using none of its code.

Python's zlib reads the files, and its fractions give each formula's sign at points in each pixel.
"""
import operator
import os
import re
import struct
import subprocess
import zlib
from fractions import Fraction

SIZE = 48
STEPS = 2  # Each side of a pixel is sampled at STEPS + 1 points.
LOW, HIGH = Fraction(-17, 10), Fraction(19, 10)

RELATIONS = {"=": operator.eq, "<": operator.lt, "<=": operator.le, ">": operator.gt, ">=": operator.ge}
BACKGROUNDS = {0xFFFFFF, 0xECECEC, 0x686868}
INKS = {0x1A4FA3, 0x819ECC}
BORDER, PROOF_BOUNDARY, PROOF_DOUBTS = 0xB4B4B4, 0x303030, {0xE00000, 0x9000D0}

# Each polynomial comes with zeros that the samples would miss. Every other piece of its curve is
# wide enough for the samples to find.
CASES = [
    ("x^2 + y^2 - 1", []),
    ("x*y", []),
    ("(x^2 + y^2 - 1)^3 - x^2*y^3 + 1/1000", []),
    ("x^31 + y^30/7 - 3*x*y", []),
    ("(y + 1/7)^2 - (x + 1/3)^2*(x - 1)", [("-1/3", "-1/7")]),
    ("x^2 - 2*x/7 + 1/49 + y^2 - 2*y/11 + 1/121", [("1/7", "1/11")]),
    ("(x - 1/7)^2 + (y - 1/7)^2 - 1/10^12", [("1000007/7000000", "1/7")]),
    ("(x - 3*y/7 - 1/11)^2", [(Fraction(3 * n, 350) + Fraction(1, 11), Fraction(n, 50)) for n in range(-80, 90)]),
]


def read_png(name):
    with open(name, "rb") as file:
        data = file.read()
    width, height = struct.unpack(">II", data[16:24])
    at, stream = 8, b""
    while at < len(data):
        (size,) = struct.unpack(">I", data[at : at + 4])
        chunk = data[at + 4 : at + 8 + size]
        assert data[at + 8 + size : at + 12 + size] == struct.pack(">I", zlib.crc32(chunk))
        if chunk.startswith(b"IDAT"):
            stream += chunk[4:]
        at += 12 + size

    raw, stride = zlib.decompress(stream), 1 + 3 * width
    assert len(raw) == stride * height
    line, rows = bytes(3 * width), []
    for start in range(0, len(raw), stride):
        assert raw[start] == 2
        line = bytes((a + b) % 256 for a, b in zip(line, raw[start + 1 : start + stride]))
        rows.append([int.from_bytes(line[i : i + 3], "big") for i in range(0, len(line), 3)])
    return rows


def read_plot(name):
    """Returns the pixels inside the border."""
    rows = read_png(name)
    top = next(y for y, row in enumerate(rows) if row.count(BORDER) > SIZE // 2)
    left = rows[top].index(BORDER)
    return [row[left + 1 : left + 1 + SIZE] for row in rows[top + 1 : top + 1 + SIZE]]


def signs_by_pixel(polynomial, zeros):
    source = re.sub(r"\d+", r"Fraction(\g<0>)", polynomial).replace("^", "**")
    value = eval("lambda x, y: " + source)
    pixel = (HIGH - LOW) / SIZE
    offsets = [pixel * i / STEPS for i in range(SIZE * STEPS + 1)]
    samples = [[value(LOW + dx, HIGH - dy) for dx in offsets] for dy in offsets]

    signs = {}
    for row in range(SIZE):
        for column in range(SIZE):
            lines = samples[STEPS * row : STEPS * (row + 1) + 1]
            values = [v for line in lines for v in line[STEPS * column : STEPS * (column + 1) + 1]]
            found = {(v > 0) - (v < 0) for v in values}
            signs[row, column] = found | {0} if {-1, 1} <= found else found

    for x, y in zeros:
        x, y = Fraction(x), Fraction(y)
        assert value(x, y) == 0
        signs[(HIGH - y) // pixel, (x - LOW) // pixel].add(0)
    return signs


def check(polynomial, symbol, signs):
    span = f"{float(LOW)}..{float(HIGH)}"
    options = ["--x-range", span, "--y-range", span, "--size", str(SIZE), "--pen", "1"]
    formula = f"{polynomial} {symbol} 0"
    subprocess.run([os.environ["PROGRAM"], formula, *options], check=True, stdout=subprocess.DEVNULL)
    figure, proof = read_plot("figure.png"), read_plot("proof.png")

    needless_ink = 0
    for (row, column), found in signs.items():
        where = f"{formula}, at column {column} of row {row}"
        satisfied = {RELATIONS[symbol](sign, 0) for sign in found}
        color = figure[row][column]
        if color in BACKGROUNDS:
            assert True not in satisfied, f"a solution is blank: {where}"
        elif color not in INKS:
            assert False not in satisfied, f"wrongly shaded: {where}"
        elif 0 not in found:
            needless_ink += 1

        in_proof = proof[row][column] in PROOF_DOUBTS | {PROOF_BOUNDARY}
        assert in_proof == (color in INKS), f"the pictures differ: {where}"

    # A curve can clip a pixel between its samples, but seldom does.
    assert needless_ink <= 10, f"{formula} has {needless_ink} inked pixels with no known solution"


for polynomial, zeros in CASES:
    signs = signs_by_pixel(polynomial, zeros)
    for symbol in RELATIONS:
        check(polynomial, symbol, signs)
