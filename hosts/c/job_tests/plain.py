"""Slow, plain versions of the rules, which share no code with the job or the library."""
import re
import statistics
from fractions import Fraction


def plain_fixes(text):
    """Reads a file of fixes, or gives the reason to refuse it unless every byte of it is understood."""
    header, *lines = (line.rstrip(" \t") for line in re.split("\r\n|\r|\n", text))
    if header != "time,x,y,accuracy":
        return "the first line has to be"
    fixes = []
    for number, line in [(number, line) for number, line in enumerate(lines, 2) if line]:
        row = re.fullmatch(",".join([r"[ \t]*(\d+\.?\d*|\.\d+)[ \t]*"] * 4), line)
        if not row:
            return f"line {number} isn't four numbers"
        if Fraction(row[1]).denominator != 1:
            return f"line {number}'s time isn't a whole number of seconds"
        fixes.append((Fraction(row[1]), *row.groups()[1:]))
    return fixes


def plain_wild(fixes, distance):
    """Gives each wild Fix. They're in whole or quarter metres, so nothing is rounded."""
    if len(fixes) < 5:
        return []
    fives = [fixes[start:start + 5] for start in range(len(fixes) - 4)]
    middles = [(statistics.median(fix.x for fix in five), statistics.median(fix.y for fix in five))
               for five in fives[:1] * 2 + fives + fives[-1:] * 2]
    return [fix for fix, (x, y) in zip(fixes, middles) if (fix.x - x) ** 2 + (fix.y - y) ** 2 > distance**2]


def plain_kept(fixes, distance):
    """Gives each Fix that --skip-wild leaves."""
    wild = plain_wild(fixes, distance)
    return [fix for fix in fixes if fix not in wild]


def plain_leaps(fixes, distance):
    """Gives the Fix at each end of each leap. They're in whole numbers, so nothing is rounded."""
    steps = [(a, b, (b.x - a.x) ** 2 + (b.y - a.y) ** 2) for a, b in zip(fixes, fixes[1:])]
    return [(a, b) for a, b, squared in steps
            if squared > distance**2 and 3600**2 * squared > (50_000 * (b.time - a.time)) ** 2]


def plain_marks(fixes, max_gap, pace, margin):
    """Marks each step of fixes that are in whole numbers, so that nothing is rounded."""
    gaps = [b[0] - a[0] > max_gap for a, b in zip(fixes, fixes[1:])]
    marks = []
    for at, is_gap in enumerate(gaps):
        first = next(fixes[k] for k in range(at + 1) if fixes[at][0] - fixes[k][0] <= margin and not any(gaps[k:at]))
        last = [fixes[k] for k in range(at + 1, len(fixes))
                if fixes[k][0] - fixes[at + 1][0] <= margin and not any(gaps[at + 1:k])][-1]
        seconds, east, north = (b - a for a, b in zip(first[:3], last))
        marks.append(2 if is_gap else int(3600**2 * (east**2 + north**2) > (pace * seconds) ** 2))
    return marks


def plain_range(seconds, percent):
    """Takes the busiest cells until they hold the percentage, and then any that tie with the last."""
    held, total = 0, sum(seconds)
    for cutoff in sorted(seconds, reverse=True):
        held += cutoff
        if 100 * held >= percent * total:
            return {cell for cell, time in enumerate(seconds) if time >= cutoff}
