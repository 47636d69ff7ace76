#!/usr/bin/env python3
"""Lays out a large wedding in the built program, $PROGRAM, on a pseudo-terminal.

It then checks the export against the list of pictures in exact fractions, using none of the
program's own arithmetic.
"""
import csv
import fcntl
import json
import os
import pty
import random
import struct
import subprocess
import termios
import threading
from collections import namedtuple
from fractions import Fraction
from itertools import combinations, groupby

PICTURE_COUNT = 10_000
SHAPES = [(6000, 4000), (4000, 6000), (4032, 3024), (5000, 5000), (9000, 3000), (1200, 801)]
UNIT = Fraction(1, 10)
# In the order of the setup dialog's fields.
Setup = namedtuple("Setup", "page_width page_height margin gap fold dpi")
STARTING_SETUP = Setup(300, 300, 15, 4, 10, 300)
OTHER_SETUP = Setup(355, 280, 8, 3, 17, 600)
OUT_OF_DATE = b"spreads: the export is out of date"
chance = random.Random(1)


def write_pictures():
    pictures = {}
    with open("pictures.csv", "w") as file:
        file.write("name,width,height,time,faces\n")
        for index in range(PICTURE_COUNT):
            width, height = chance.choice(SHAPES)
            size = width // 12
            faces = [(chance.randrange(width - size), size) for _ in range(chance.randrange(4))]
            boxes = ";".join(f"{x} 100 {size} {size}" for x, size in faces)
            clock = f"{10 + index // 3600}:{index // 60 % 60:02}:{index % 60:02}"
            file.write(f"p{index}.jpg,{width},{height},2026-06-20 {clock},{boxes}\n")
            pictures[f"p{index}.jpg"] = (width, height, faces)
    return pictures


def type_keys(keys):
    """Types the keys and quits. Returns all that the program printed."""
    keyboard, terminal = pty.openpty()
    fcntl.ioctl(terminal, termios.TIOCSWINSZ, struct.pack("4H", 40, 140, 0, 0))
    command = [os.environ["PROGRAM"], "pictures.csv", "album"]
    program = subprocess.Popen(command, stdin=terminal, stdout=terminal, stderr=terminal)
    os.close(terminal)

    output = b""
    while b"quit" not in output:
        output += os.read(keyboard, 65536)
    threading.Thread(target=os.write, args=(keyboard, f"{keys}q".encode()), daemon=True).start()
    try:
        while chunk := os.read(keyboard, 65536):
            output += chunk
    except OSError:
        pass  # On Linux, this is how a read says that the program has closed the terminal.

    assert program.wait() == 0 and b"panic" not in output, output[-2000:]
    return output


def run(keys):
    """Types the keys, exports and quits. Returns the rows of frames and the unused names."""
    assert OUT_OF_DATE not in type_keys(f"{keys}e")
    with open("album/frames.csv") as frames, open("album/unused.txt") as unused:
        return list(csv.DictReader(frames)), unused.read().splitlines()


def box(row):
    return [Fraction(row[column]) for column in ("x_mm", "y_mm", "width_mm", "height_mm")]


def check_frame(row, pictures, setup):
    x, _, width, height = box(row)
    pixels_wide, pixels_high, faces = pictures[row["picture"]]
    shape = Fraction(pixels_wide, pixels_high)
    assert min(abs(width - height * shape), abs(height - width / shape)) <= UNIT, row

    dpi = min(pixels_wide / width, pixels_high / height) * Fraction("25.4")
    assert (row["low_resolution"] == "true") == (dpi < setup.dpi), row
    assert int(row["dpi"]) == int(dpi), row

    spread_size = Fraction(row["spread_width_mm"]), Fraction(row["spread_height_mm"])
    assert spread_size == (2 * setup.page_width, setup.page_height), row

    scale = width / pixels_wide
    spans = [(x + left * scale, x + (left + size) * scale) for left, size in faces]
    fold_start, fold_end = setup.page_width - setup.fold, setup.page_width + setup.fold
    is_folded = any(start < fold_end and end > fold_start for start, end in spans)
    assert (row["face_in_fold"] == "true") == is_folded, row


def check_group(boxes, start, end, setup):
    """With half a gap around each, the frames have to cover a rectangle exactly once.

    It's centered on the paper from x = start to x = end, and reaches the margin.
    """
    padded = [(x, y, x + width + setup.gap, y + height + setup.gap) for x, y, width, height in boxes]
    for a, b in combinations(padded, 2):
        assert a[2] <= b[0] or b[2] <= a[0] or a[3] <= b[1] or b[3] <= a[1], (a, b)

    lefts, tops, rights, bottoms = zip(*padded)
    covered = sum((right - left) * (bottom - top) for left, top, right, bottom in padded)
    assert covered == (max(rights) - min(lefts)) * (max(bottoms) - min(tops))
    right_border = end + setup.gap - max(rights)
    bottom_border = setup.page_height + setup.gap - max(bottoms)
    borders = min(lefts) - start, min(tops), right_border, bottom_border
    assert min(borders) == setup.margin, borders
    assert abs(borders[0] - borders[2]) <= UNIT and abs(borders[1] - borders[3]) <= UNIT, borders


def split_spreads():
    with open("album/album.json") as file:
        spreads = json.load(file)["spreads"]
    return {number for number, steps in enumerate(spreads, 1) if "fold" in steps}


def check_spread(boxes, is_split, setup):
    width = setup.page_width
    if not is_split:
        return check_group(boxes, 0, 2 * width, setup)

    left = [each for each in boxes if each[0] < width]
    right = [each for each in boxes if each[0] >= width]
    assert boxes == left + right
    if left:
        check_group(left, 0, width - setup.fold, setup)
    if right:
        check_group(right, width + setup.fold, 2 * width, setup)


def check_export(rows, unused, pictures, setup=STARTING_SETUP):
    assert sorted([row["picture"] for row in rows] + unused) == sorted(pictures)
    for row in rows:
        check_frame(row, pictures, setup)
    split = split_spreads()
    for number, spread in groupby(rows, lambda row: int(row["spread"])):
        check_spread([box(row) for row in spread], number in split, setup)


def folded_spreads(rows):
    return {int(row["spread"]) for row in rows if row["face_in_fold"] == "true"}


def random_spread(count):
    return "".join("g" * chance.randrange(3) + chance.choice("lrab") for _ in range(count))


def contact_sheet(rows, columns):
    """Each row is docked below the whole group, which g reaches from the last picture."""
    next_row = "b" + "r" * (columns - 1)
    return "r" * columns + "g" * (columns - 1) + ("g" * columns).join([next_row] * (rows - 1))


pictures = write_pictures()
counts = [chance.randint(1, 9) for _ in range(60)]
spreads = [random_spread(count) for count in counts] + [contact_sheet(7, 15)]
counts.append(7 * 15)
rows, unused = run("n".join(spreads))
check_export(rows, unused, pictures)
assert len(rows) == sum(counts) and any(row["low_resolution"] == "true" for row in rows)

# The album reopens exactly as it was.
assert run("") == (rows, unused)

# Taking the first suggestion on each spread that has a face in the fold clears them all.
folded = folded_spreads(rows)
assert len(folded) > 10
keys = "]".join("s\r" if number in folded else "" for number in range(1, len(counts) + 1))
rows, unused = run(keys)
check_export(rows, unused, pictures)
assert len(rows) == sum(counts) and not folded_spreads(rows)

# Another setup, typed into the dialog, lays out the same pictures afresh, and is saved.
placed = [(row["spread"], row["picture"]) for row in rows]
rows, unused = run("p" + "\t".join(f"\x15{value}" for value in OTHER_SETUP) + "\r")
check_export(rows, unused, pictures, OTHER_SETUP)
assert [(row["spread"], row["picture"]) for row in rows] == placed and folded_spreads(rows)
assert run("") == (rows, unused)

# Every spread is split, and then has pictures moved both ways. No face is left in the fold.
split = split_spreads()
keys = ["m\tgm" if number in split else "tm\tgm" for number in range(1, len(counts) + 1)]
rows, unused = run("]".join(keys))
check_export(rows, unused, pictures, OTHER_SETUP)
assert len(split_spreads()) == len(counts) and not folded_spreads(rows)
assert sorted((row["spread"], row["picture"]) for row in rows) == sorted(placed)
assert run("") == (rows, unused)

# Joining them keeps the pictures in that order. The contact sheet is refused: it now has five rows
# on the left, and the 30 pictures on the right would need over 700 mm to be as tall as their gaps.
placed = [(row["spread"], row["picture"]) for row in rows]
rows, unused = run("]".join("t" * len(counts)))
check_export(rows, unused, pictures, OTHER_SETUP)
assert [(row["spread"], row["picture"]) for row in rows] == placed
assert split_spreads() == {len(counts)}

# Changing each spread's first picture twice gives back the same album, even on the contact sheet.
assert run("]".join(["cc"] * len(counts))) == (rows, unused)

# Changing it once brings in the first unused picture, and then the one from the spread before.
expected, chosen = [], unused[0]
for _, spread in groupby(rows, lambda row: row["spread"]):
    first, *others = [row["picture"] for row in spread]
    expected += [chosen] + others
    chosen = first
rows, unused = run("]".join("c" * len(counts)))
check_export(rows, unused, pictures, OTHER_SETUP)
assert [row["picture"] for row in rows] == expected
assert run("") == (rows, unused)

# Reopening finds the export up to date, until an edit that isn't undone.
assert b"out of date" not in type_keys("")
assert OUT_OF_DATE not in type_keys("xu") and OUT_OF_DATE in type_keys("x")

# A pipe in the place of frames.csv is never waited for.
os.remove("album/frames.csv")
os.mkfifo("album/frames.csv")
assert OUT_OF_DATE in type_keys("")
