"""Runs the mapping job that's named on the command line, and checks the rasters that it writes."""
import re
import subprocess
import sys
import tempfile
import unittest
from decimal import Decimal
from pathlib import Path

PROGRAM = sys.argv.pop()
FIXES = Path("sample/elk.csv").read_text()
TERRAIN = Path("sample/terrain.asc").read_text()
MAX_GAP = 28800


class MapElk(unittest.TestCase):
    def setUp(self):
        folder = tempfile.TemporaryDirectory()
        self.addCleanup(folder.cleanup)
        self.folder = Path(folder.name)

    def run_job(self, fixes=FIXES, terrain=TERRAIN, max_gap=MAX_GAP):
        (self.folder / "fixes").write_text(fixes)
        (self.folder / "terrain").write_text(terrain)
        command = [PROGRAM, self.folder / "fixes", self.folder / "terrain", str(max_gap), self.folder / "elk"]
        return subprocess.run(command, capture_output=True, text=True)

    def raster(self, name):
        words = (self.folder / f"elk-{name}.asc").read_text().split()
        self.assertEqual(words[:10], TERRAIN.split()[:10])
        return [Decimal(word) for word in words[10:]]

    def mask(self, name):
        return {cell for cell, mark in enumerate(self.raster(name)) if mark}

    def test_the_sample_keeps_the_rules(self):
        job = self.run_job()
        self.assertEqual((job.returncode, job.stderr), (0, ""))
        record, used, omitted, gaps, _, _ = map(int, re.findall(r"\d+", job.stdout.splitlines()[1]))
        times = [int(line.split(",")[0]) for line in FIXES.splitlines()[1:]]
        self.assertEqual((record, used + omitted), (times[-1] - times[0],) * 2)
        self.assertEqual(gaps, sum(b - a for a, b in zip(times, times[1:]) if b - a > MAX_GAP))

        seconds = self.raster("seconds")
        self.assertEqual(sum(seconds), used)
        self.assertEqual({seconds[cell] for cell, mark in enumerate(TERRAIN.split()[10:]) if mark == "1"}, {0})

        core, home, corridors = self.mask("core"), self.mask("home"), self.mask("corridors")
        self.assertTrue(core < home < core | corridors and not core & corridors)

        # The elk stays at each end of the big lake, and walks along its northern shore.
        self.assertEqual({cell % 80 < 40 for cell in core}, {True, False})
        self.assertIn(15 * 80 + 40, corridors)

    def test_windows_line_ends_and_a_no_data_line_change_nothing(self):
        terrain = TERRAIN.replace("cellsize 100\n", "cellsize 100\nNODATA_value -9999\n")
        job = self.run_job(FIXES.replace("\n", "\r\n") + "\r\n", terrain.replace("\n", "\r\n"))
        self.assertEqual(job.stdout, self.run_job().stdout)

    def test_bad_input_is_explained_and_nothing_is_written(self):
        header = "time,x,y,accuracy\n"
        for change, message in [
            ({"fixes": header + "5,0,0,1\n5,0,0,1\n"}, "fix 1 isn't later than the one before it"),
            ({"fixes": header + "5,0,0,1\n6,0,,1\n"}, "line 3 isn't four numbers"),
            ({"fixes": header}, "no fix has a neighbour"),
            ({"fixes": ""}, "the first line has to be"),
            ({"terrain": TERRAIN[:-2]}, "cell 3599 is missing"),
            ({"terrain": TERRAIN + "0"}, "there's more after the last cell"),
            ({"terrain": TERRAIN.replace("cellsize 100", "cellsize 0")}, "cell size is out of range"),
            ({"max_gap": "8h"}, "usage"),
        ]:
            with self.subTest(message):
                job = self.run_job(**change)
                self.assertEqual(job.returncode, 1)
                self.assertIn(message, job.stderr)
                self.assertEqual(list(self.folder.glob("elk-*")), [])


unittest.main()
