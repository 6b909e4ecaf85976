#!/usr/bin/env python3
"""Checks that each piece of a printed record is dark on white, in light mode and in dark.

A page test can't read a colour, so this has Stet take pictures, and looks at their pixels.
"""
import collections
import re
import struct
import subprocess
import sys
import zlib

# The benches to print, as record_sheet.tests makes them.
BENCHES = {"long-label": "with_long_label()", "eventful": "eventful([])"}

# Shades run from 0, which is black, to 255. The edges of small letters are paler than their ink.
PALEST_INK = 140
WHITE = 255


def take_picture(name, bench, is_dark):
    """Returns the picture's shades, and a (left, top, width, height) for each piece of text."""
    line = f'picture("{name}", {bench}, {str(is_dark).lower()})'
    command = ["stet", "eval", "site/src/views/record_sheet.stet", "-v", "--for", "5m", line]
    run = subprocess.run(command, capture_output=True, text=True)
    boxes = re.findall(r"x: ([\d.]+), y: ([\d.]+), width: ([\d.]+), height: ([\d.]+)", run.stdout)
    if run.returncode != 0 or not boxes:
        sys.exit(f"No picture was taken.\n{run.stdout}{run.stderr}")
    boxes = [[round(float(number)) for number in box] for box in boxes]
    return read_shades(f"tmp/screenshots/{name}.png"), boxes


def read_shades(path):
    """Returns the rows of a PNG's green channel, which is close to how bright each pixel looks."""
    with open(path, "rb") as file:
        png = file.read()
    width, height, depth, colour_type = struct.unpack(">IIBB", png[16:26])
    assert depth == 8
    channels = {2: 3, 6: 4}[colour_type]
    packed, at = b"", 8
    while at < len(png):
        size, kind = struct.unpack(">I4s", png[at : at + 8])
        if kind == b"IDAT":
            packed += png[at + 8 : at + 8 + size]
        at += size + 12

    data, stride = zlib.decompress(packed), 1 + width * channels
    rows = [[0] * width]
    for start in range(0, height * stride, stride):
        row, left, corner = [], 0, 0
        for byte, above in zip(data[start + 2 : start + stride : channels], rows[-1]):
            left, corner = (byte + predict(data[start], left, above, corner)) % 256, above
            row.append(left)
        rows.append(row)
    return rows[1:]


def predict(png_filter, left, above, corner):
    if png_filter == 4:
        return min(left, above, corner, key=lambda one: abs(left + above - corner - one))
    return (0, left, above, (left + above) // 2)[png_filter]


def is_dark_on_white(shades, box):
    left, top, width, height = box
    # The outermost pixels may be those of a border.
    rows = shades[top + 1 : top + height - 1]
    counts = collections.Counter(shade for row in rows for shade in row[left + 1 : left + width - 1])
    return counts.most_common(1)[0][0] == WHITE and min(counts) <= PALEST_INK


has_failed = False
for title, bench in BENCHES.items():
    for is_dark in [False, True]:
        name = f"print-{title}-{'dark' if is_dark else 'light'}"
        shades, boxes = take_picture(name, bench, is_dark)
        faint = [box for box in boxes if not is_dark_on_white(shades, box)]
        print(f"{name}.png: {len(faint)} of {len(boxes)} pieces aren't dark on white", *faint[:3])
        has_failed = has_failed or bool(faint)
sys.exit(1 if has_failed else 0)
