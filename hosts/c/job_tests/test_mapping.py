"""The job's report and rasters, with --travel and without, and its warning of impassable cells."""
import itertools
import math
import random
import re
from pathlib import Path

from harness import SKIP, TRAVEL, JobTest, travel, warning
from inputs import FIXES, MAX_GAP, TERRAIN, as_csv, clipped_terrain, failed_at, sample_with, strip, with_blank_lines
from plain import plain_kept, plain_marks, plain_range, plain_wild


class WholeRecord(JobTest):
    def test_the_sample_prints_what_the_readme_shows(self):
        shown = re.search(r"```text\n(.*?)```", Path("README.md").read_text(), re.DOTALL)[1]
        self.assertEqual(self.run_job().report, shown)

    def test_the_sample_keeps_the_rules(self):
        job = self.assert_maps()
        record, used, omitted, gaps, _, _ = map(int, re.findall(r"\d+", job.lines[1]))
        times = [int(line.split(",")[0]) for line in FIXES.splitlines()[1:]]
        self.assertEqual((record, used + omitted), (times[-1] - times[0],) * 2)
        self.assertEqual(gaps, sum(b - a for a, b in zip(times, times[1:]) if b - a > MAX_GAP))

        seconds = self.raster(job, "seconds")
        self.assertEqual(sum(seconds), used)
        self.assertEqual({seconds[cell] for cell, mark in enumerate(TERRAIN.split()[10:]) if mark == "1"}, {0})

        core, home, corridors = self.mask(job, "core"), self.mask(job, "home"), self.mask(job, "corridors")
        self.assertTrue(core < home < core | corridors and not core & corridors)

        # The elk stays at each end of the big lake, and walks along its northern shore.
        self.assertEqual({cell % 80 < 40 for cell in core}, {True, False})
        self.assertIn(15 * 80 + 40, corridors)

    def test_the_masks_are_the_50_95_and_99_percent_ranges_of_the_seconds(self):
        job = self.run_job()
        seconds = self.raster(job, "seconds")
        core, home, outer = (plain_range(seconds, percent) for percent in (50, 95, 99))
        for name, cells in [("core", core), ("home", home), ("corridors", outer - core)]:
            self.assertEqual(self.mask(job, name), cells)
            hours = sum(seconds[cell] for cell in cells) / 3600
            self.assertIn(f"{name}: {len(cells) / 100:.2f} km2, {hours:.1f} hours", job.lines)

    def test_a_long_record_has_each_sort_of_time_reported(self):
        # The elk stays on land, in a lake and off the grid, with a gap of an hour between stays.
        on_land = [(time, 250, 250, 5) for time in range(0, 36001, 10)]
        in_lake = [(time, 750, 250, 5) for time in (39600, 39610, 39620)]
        off_grid = [(time, 9000, 250, 5) for time in (43220, 43230)]
        fixes = as_csv(*on_land, *in_lake, *off_grid)

        # The last stay is 8,250 m away, and too short to be told from two wild fixes.
        self.assert_stops_at([3606, 3607], fixes, terrain=strip(0, 1), max_gap=10)
        job = self.run_job(fixes, strip(0, 1), max_gap=10, distance=8250)
        self.assertEqual(job.lines, [
            "motion variance: 0.00 m2/s, from 3600 withheld fixes",
            "seconds: 43230 recorded, 36000 used, 7230 omitted (7200 in gaps, 10 off the grid, 20 blocked)",
            "core: 0.25 km2, 10.0 hours",
            "home: 0.25 km2, 10.0 hours",
            "corridors: 0.00 km2, 0.0 hours",
        ])
        self.assertEqual(self.raster(job, "seconds"), [36000, 0])


class Travel(JobTest):
    def test_travel_gives_six_rasters_and_the_report_that_the_readme_shows(self):
        job = self.assert_maps(options=TRAVEL)
        self.assertEqual(job.lines, [
            "staying variance: 2.48 m2/s, from 63 withheld fixes",
            "travelling variance: 3.37 m2/s, from 5 withheld fixes",
            "seconds: 864000 recorded, 788400 used, 75600 omitted (75600 in gaps, 0 off the grid, 0 blocked)",
            "used: 723600 staying, 64800 travelling",
            "journey: 1780704000 to 1780768800, 18.0 hours, 4.51 km",
            "core: 0.35 km2, 101.5 hours",
            "home: 1.21 km2, 191.2 hours",
            "corridors: 2.30 km2, 17.8 hours",
        ])
        self.assertIn(f"```text\n{job.report}```", Path("README.md").read_text())

    def test_with_travel_the_ranges_are_of_staying_and_the_corridors_of_travelling(self):
        job = self.run_job(options=TRAVEL)
        staying, travelling = self.raster(job, "staying"), self.raster(job, "travelling")
        self.assertEqual((sum(staying), sum(travelling)), (723600, 64800))
        self.assertEqual(self.raster(job, "seconds"), [a + b for a, b in zip(staying, travelling)])
        self.assertEqual(self.mask(job, "core"), plain_range(staying, 50))
        self.assertEqual(self.mask(job, "home"), plain_range(staying, 95))
        self.assertEqual(self.mask(job, "corridors"), plain_range(travelling, 99))
        self.assertTrue(self.mask(job, "core") & self.mask(job, "corridors"))

    def test_with_no_journey_the_ranges_are_as_without_travel(self):
        whole, job = self.run_job(), self.assert_maps(options=travel(200, 43200))
        self.assertEqual(job.lines[-1], "corridors: 0.00 km2, 0.0 hours")
        self.assertNotIn("journey", job.report)
        for name in ["p-seconds.asc", "p-core.asc", "p-home.asc"]:
            self.assertEqual(job.written[name], whole.written[name])
        self.assertEqual(set(self.raster(job, "travelling") + self.raster(job, "corridors")), {0})

    def test_journeys_of_one_step_borrow_the_whole_records_variance(self):
        lines = self.run_job(options=travel(300, 0)).lines
        self.assertEqual(lines[1], "travelling variance: 2.89 m2/s, borrowed from the whole record")
        self.assertEqual(lines[4:-3], [
            "journey: 1780704000 to 1780714800, 3.0 hours, 0.98 km",
            "journey: 1780736400 to 1780747200, 3.0 hours, 0.93 km",
        ])
        self.assertEqual(lines[-1], "corridors: 0.86 km2, 5.9 hours")

    def test_with_travel_each_sort_of_omitted_time_covers_both_kinds(self):
        # The elk stays and then travels on land, in a lake and off the grid, with a gap between places.
        # It moves by less than the collar's error, so the variances are 0 and no time strays over an edge.
        fixes = as_csv(*[(3600 * place + seconds * at, x + metres, 250, 5)
                         for place, (x, seconds) in enumerate([(100, 100), (700, 10), (2000, 1)])
                         for at, metres in enumerate([0, 0, 0, 1])])
        self.assertEqual(self.run_job(fixes, strip(0, 1), max_gap=100, options=travel(20, 0)).lines[2:4], [
            "seconds: 7203 recorded, 300 used, 6903 omitted (6870 in gaps, 3 off the grid, 30 blocked)",
            "used: 200 staying, 100 travelling",
        ])

    def test_a_record_that_is_all_off_the_grid_has_empty_rasters_and_still_has_its_journey(self):
        job = self.assert_maps(terrain=TERRAIN.replace("xllcorner 520000", "xllcorner 1020000"), options=TRAVEL)
        for name in ["seconds", "staying", "travelling", "core", "home", "corridors"]:
            self.assertEqual(set(self.raster(job, name)), {0})
        self.assertIn("seconds: 864000 recorded, 0 used, 864000 omitted (75600 in gaps, 788400 off the grid, 0 blocked)", job.lines)
        self.assertEqual(job.journeys, ["1780704000 to 1780768800, 18.0 hours, 4.51 km"])

    def test_a_bad_fix_that_is_not_wild_can_list_small_journeys_beside_it(self):
        job = self.assert_maps(sample_with({12: (523438, 4831665)}), options=TRAVEL, errors=warning(1, 74, 12))
        self.assertEqual(job.journeys, ["1780358400 to 1780369200, 3.0 hours, 0.11 km",
                                        "1780390800 to 1780401600, 3.0 hours, 0.40 km",
                                        "1780704000 to 1780768800, 18.0 hours, 4.51 km"])

    def test_the_margin_stops_at_a_gap_so_a_few_fixes_between_two_can_make_a_journey(self):
        times = [0, 3600, 7200, 18000, 21600, 32400, 36000, 39600]
        fixes = as_csv(*[(time, 521300 if at < 4 else 521550, 4831400, 10) for at, time in enumerate(times)])
        job = self.assert_maps(fixes, max_gap=7200, options=travel(200, 43200))
        self.assertRegex(job.lines[1], "^travelling variance: .*, borrowed from the whole record$")
        self.assertIn("used: 14400 staying, 3600 travelling", job.lines)
        self.assertEqual(job.journeys, ["18000 to 21600, 1.0 hours, 0.25 km"])

    def test_any_record_is_reported_as_the_plain_version_marks_it(self):
        rng = random.Random(1)
        one_wide_cell = "ncols 1\nnrows 1\nxllcorner -1e6\nyllcorner -1e6\ncellsize 2e6\n0\n"
        for _ in range(300):
            times = itertools.accumulate(rng.choice([1800, 3600, 3600, 3601]) for _ in range(rng.randrange(10)))
            fixes = [(time, 300 * rng.randrange(4), 400 * rng.randrange(2), 10) for time in times]
            pace, margin = rng.choice([1, 200, 300, 500, 1000]), rng.choice([0, 1800, 3600, 2**63 - 1])
            marks = plain_marks(fixes, 3600, pace, margin)
            with self.subTest(fixes=fixes, pace=pace, margin=margin):
                whole = self.run_job(as_csv(*fixes), one_wide_cell, 3600)
                job = self.run_job(as_csv(*fixes), one_wide_cell, 3600, options=travel(pace, margin))
                if whole.code != 0:
                    self.assertEqual(job, whole)
                    continue

                lines, pairs = job.lines, list(zip(marks, marks[1:]))
                self.assertEqual(lines[2], whole.lines[1])
                for kind, name in enumerate(["staying", "travelling"]):
                    count = pairs.count((kind, kind))
                    self.assertRegex(lines[kind], f"^{name} variance: " + (
                        f".*, from {count} withheld fixes" if count else f"{whole.report.split()[2]} m2/s, borrowed"))
                    seconds = sum(b[0] - a[0] for a, b, mark in zip(fixes, fixes[1:], marks) if mark == kind)
                    self.assertIn(f" {seconds} {name}", lines[3])
                    self.assertEqual(job.written[f"p-{name}.asc"].split()[-1].split(".")[0], str(seconds))

                runs = [list(run) for mark, run in itertools.groupby(range(len(marks)), marks.__getitem__) if mark == 1]
                self.assertEqual(lines[4:-3], [
                    f"journey: {a[0]} to {b[0]}, {(b[0] - a[0]) / 3600:.1f} hours, {math.dist(a[1:3], b[1:3]) / 1000:.2f} km"
                    for a, b in [(fixes[run[0]], fixes[run[-1] + 1]) for run in runs]])


class ImpassableCells(JobTest):
    def test_fixes_on_no_data_are_mapped_with_a_warning(self):
        terrain = clipped_terrain()
        job = self.assert_maps(terrain=terrain, errors=warning(21, 74, 45))
        self.assertRegex(job.report, r"55029 blocked\)\ncore: 0\.21 km2")
        self.assert_maps(terrain=terrain, options=TRAVEL, errors=warning(21, 74, 45))
        self.assert_maps(sample_with({43: (526300, 4832874)}), terrain, errors=warning(22, 74, 43))
        self.assert_maps(failed_at(12), terrain, options=SKIP, errors=warning(21, 73, 45))

    def test_the_warning_counts_just_the_mapped_fixes_that_are_on_impassable_cells(self):
        rng = random.Random(1)
        outcomes = set()
        for _ in range(300):
            # Each fix is on an edge, a quarter of a metre from one or in between, and may be off the grid.
            columns, rows, size = rng.randint(1, 3), rng.randint(1, 3), rng.choice([1, 7.5, 30, 100])
            west, south = rng.choice([(0, 0), (-30, -100.5), (520000.25, 4830000)])
            cells = {(row, column): rng.choice([0, 0, 1, -9999, "nan"]) for row in range(rows) for column in range(columns)}
            terrain = f"ncols {columns}\nnrows {rows}\nxllcorner {west}\nyllcorner {south}\ncellsize {size}\n"
            terrain += "NODATA_value -9999\n" + " ".join(map(str, cells.values()))

            def near_an_edge(start, count):
                return start + size * rng.randint(0, count) + rng.choice([0, 0, -0.25, 0.25, size / 2])

            text, fixes = with_blank_lines(rng, [(600 * at, near_an_edge(west, columns), near_an_edge(south, rows), 5)
                                                 for at in range(rng.randrange(2, 9))])
            options, distance = rng.choice([[], TRAVEL]), None
            if rng.random() < 0.5:
                options, distance = options + SKIP, 2 * size
                fixes = plain_kept(fixes, distance)

            # A cell has its western and northern edges.
            blocked = [fix.line for fix in fixes for (row, column), value in cells.items() if value != 0
                       and 0 <= fix.x - (west + column * size) < size and 0 <= south + (rows - row) * size - fix.y < size]
            job = self.run_job(text, terrain, distance=distance, options=options)
            outcomes.add((job.code, bool(blocked)))
            with self.subTest(text, terrain=terrain, options=options):
                if len(fixes) < 3 or plain_wild(fixes, distance or 3000):
                    self.assertEqual((job.code, "warning" in job.errors), (1, False))
                else:
                    self.assertEqual((job.code, job.errors), (0, warning(len(blocked), len(fixes), blocked[0]) if blocked else ""))
        self.assertEqual(len(outcomes), 4)
