"""Makes the job's two input files, from the sample or from nothing."""
import re
from collections import namedtuple
from decimal import Decimal
from pathlib import Path

FIXES = Path("sample/elk.csv").read_text()
TERRAIN = Path("sample/terrain.asc").read_text()
MAX_GAP = 28800
BYTE_ORDER_MARK = "\ufeff"


def as_csv(*fixes):
    return "time,x,y,accuracy\n" + "".join(",".join(map(str, fix)) + "\n" for fix in fixes)


Fix = namedtuple("Fix", "time x y accuracy line")


def with_blank_lines(rng, rows):
    """Writes a file of fixes with blank lines scattered through it. Gives its text, and each Fix with its line."""
    lines, fixes = ["time,x,y,accuracy"], []
    for row in rows:
        lines += rng.choice([[], [], [""], [" ", "\r"]]) + [",".join(map(str, row))]
        fixes.append(Fix(*row, line=len(lines)))
    return "\n".join(lines), fixes


def sample_with(places):
    """The sample, with the fix on each given line moved to the given x and y."""
    rows = [line.split(",") for line in FIXES.splitlines()[1:]]
    for line, place in places.items():
        rows[line - 2][1:3] = place
    return as_csv(*rows)


def failed_at(*lines):
    return sample_with({line: (0, 0) for line in lines})


def without(lines, fixes=FIXES):
    return "\n".join(row for line, row in enumerate(fixes.split("\n"), 1) if line not in lines)


def east_of_line_41(metres):
    _, x, y, _ = FIXES.splitlines()[40].split(",")
    return sample_with({41: (int(x) + metres, y)})


def strip(*marks):
    """A terrain with one row of 500 m cells, whose south-west corner is at (0, 0)."""
    header = f"ncols {len(marks)}\nnrows 1\nxllcorner 0\nyllcorner 0\ncellsize 500\nNODATA_value -9999\n"
    return header + " ".join(map(str, marks)) + "\n"


def clipped_terrain():
    """The sample's terrain, with no data in its last 17 columns."""
    lines = TERRAIN.splitlines()
    rows = [" ".join(line.split()[:-17] + ["-9999"] * 17) for line in lines[5:]]
    return "\n".join(lines[:5] + ["NODATA_value -9999"] + rows) + "\n"


def spelling_of(rng, digits, places=0):
    """Writes the number digits / 10**places exactly, with its point anywhere and an exponent to match."""
    exponent, zeros = rng.choice([0, 0, rng.randint(-30, 30), rng.randint(-500, 500)]), rng.choice([0, 0, 1, 30])
    value = Decimal(f"{abs(digits)}{'0' * zeros}e{-places - zeros - exponent}")
    text = rng.choice(["", "00"]) + f"{value:f}"
    text = re.sub(r"^0+\.", rng.choice([".", "0."]), text) if "." in text else text + rng.choice(["", "."])
    if exponent or rng.random() < 0.2:
        text += rng.choice("eE") + format(exponent, rng.choice(["d", "+03d"]))
    return ("-" if digits < 0 else rng.choice(["", "+"])) + text
