"""Runs the mapping job that MAP_ELK names, with the checks that the tests share."""
import os
import re
import subprocess
import tempfile
import unittest
from dataclasses import dataclass
from decimal import Decimal
from pathlib import Path

from inputs import FIXES, MAX_GAP, TERRAIN
from plain import plain_kept, plain_leaps, plain_wild

PROGRAM = Path(os.environ["MAP_ELK"]).resolve()


def travel(*numbers):
    return ["--travel", *map(str, numbers)]


SKIP = ["--skip-wild"]
TRAVEL = travel(150, 10800)


def warning(count, total, line):
    return f"map_elk: warning: fixes on impassable cells: {count} of {total}, first on line {line}\n"


class InFolder(str):
    """The name of an input that's already in the test's folder."""


@dataclass
class Run:
    """All that one run of the job printed and wrote."""
    code: int
    errors: str
    report: str
    written: dict  # The text of each file that the run made or changed, by its name.

    @property
    def lines(self):
        return self.report.splitlines()

    @property
    def journeys(self):
        return re.findall("^journey: (.*)", self.report, re.MULTILINE)


class JobTest(unittest.TestCase):
    def setUp(self):
        folder = tempfile.TemporaryDirectory()
        self.addCleanup(folder.cleanup)
        self.folder = Path(folder.name)

    def run_job(self, fixes=FIXES, terrain=TERRAIN, max_gap=MAX_GAP, distance=None, options=(), prefix="p",
                report=subprocess.PIPE, leaves_rasters=False):
        """Runs the job in the test's folder. Each input is a file's contents, unless it's InFolder."""
        inputs = [self.input_path("fixes", fixes), self.input_path("terrain", terrain)]
        command = [PROGRAM, *options, *inputs, str(max_gap), prefix] + ([] if distance is None else [str(distance)])

        # Backdating shows which files the run writes, even if it writes what they already held.
        for path in self.file_paths():
            os.utime(path, (0, 0))
        job = subprocess.run(command, cwd=self.folder, stdout=report, stderr=subprocess.PIPE, text=True)
        written = {path.name: path.read_text() for path in self.file_paths() if path.stat().st_mtime != 0}

        # Writing over a file can make the system wait for the disk, which adds up in thousands of runs.
        if not leaves_rasters:
            for name in written:
                (self.folder / name).unlink()
        return Run(job.returncode, job.stderr, job.stdout or "", written)

    def input_path(self, name, contents):
        if isinstance(contents, InFolder):
            return contents
        (self.folder / name).unlink(missing_ok=True)
        (self.folder / name).write_bytes(contents if isinstance(contents, bytes) else contents.encode())
        return name

    def file_paths(self):
        return [path for path in self.folder.iterdir() if path.is_file()]

    def files(self):
        return {path.name: path.read_bytes() for path in self.file_paths()}

    def keep_only(self, files):
        for path in self.folder.iterdir():
            path.unlink()
        for name, text in files.items():
            (self.folder / name).write_text(text)

    def raster(self, job, name):
        lines = [line.split() for line in job.written[f"p-{name}.asc"].splitlines()]
        self.assertEqual(sum(lines[:5], []), (self.folder / "terrain").read_text().split()[:10])
        columns, rows = int(lines[0][1]), int(lines[1][1])
        self.assertEqual([len(line) for line in lines[5:]], [columns] * rows)
        return [Decimal(word) for line in lines[5:] for word in line]

    def mask(self, job, name):
        return {cell for cell, mark in enumerate(self.raster(job, name)) if mark}

    def assert_maps(self, *inputs, errors="", **named_inputs):
        job = self.run_job(*inputs, **named_inputs)
        rasters = 6 if "--travel" in named_inputs.get("options", []) else 4
        self.assertEqual((job.code, job.errors, len(job.written)), (0, errors, rasters))
        return job

    def assert_refuses(self, message, *inputs, **named_inputs):
        job = self.run_job(*inputs, **named_inputs)
        self.assertEqual((job.code, job.report, list(job.written)), (1, "", []))
        self.assertIn(message, job.errors)
        return job

    def assert_stops_at(self, lines, fixes, **inputs):
        job = self.assert_refuses("is a wild fix", fixes, **inputs)
        self.assertEqual([int(line) for line in re.findall(r"line (\d+) is a wild fix", job.errors)], lines)
        self.assertRegex(job.errors, f"further than {inputs.get('distance') or 3000} m .* the fifth argument changes")
        return job

    def assert_stops_at_leaps(self, leaps, fixes, **inputs):
        job = self.assert_refuses(f"longer than {inputs.get('distance') or 3000} m and faster than 50 km an hour", fixes, **inputs)
        self.assertEqual([(int(a), int(b)) for a, b in re.findall(r"lines (\d+) and (\d+) are a leap", job.errors)], leaps)
        return job

    def assert_screens(self, text, fixes, distance, options=(), **inputs):
        """The job stops at the wild fixes, or else at the leaps, or else maps. Gives whether each sort was there."""
        if "--skip-wild" in options:
            fixes = plain_kept(fixes, distance or 3000)
        wild, leaps = plain_wild(fixes, distance or 3000), plain_leaps(fixes, distance or 3000)
        inputs |= {"distance": distance, "options": options}
        with self.subTest(text, **inputs):
            if wild:
                self.assertNotIn("leap", self.assert_stops_at([fix.line for fix in wild], text, **inputs).errors)
            elif leaps:
                self.assert_stops_at_leaps([(a.line, b.line) for a, b in leaps], text, **inputs)
            else:
                self.assert_maps(text, **inputs)
        return bool(wild), bool(leaps)

    def assert_will_not_write(self, output, fixes, terrain, **inputs):
        """The inputs are the names of files that are already in the folder."""
        files = self.files()
        self.assert_refuses(output, InFolder(fixes), InFolder(terrain), **inputs)
        self.assertEqual(self.files(), files)
