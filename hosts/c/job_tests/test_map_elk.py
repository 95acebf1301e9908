"""Checks what the mapping job prints and writes."""
import itertools
import math
import random
import re
from dataclasses import replace
from pathlib import Path

from harness import SKIP, TRAVEL, JobTest, travel, warning
from inputs import FIXES, MAX_GAP, TERRAIN, as_csv, clipped_terrain, east_of_line_41, failed_at, sample_with, strip, with_blank_lines, without
from plain import plain_kept, plain_marks, plain_range, plain_wild


class MapElk(JobTest):
    def test_the_sample_keeps_the_rules(self):
        job = self.assert_maps()
        record, used, omitted, gaps, _, _ = map(int, re.findall(r"\d+", job.lines[1]))
        times = [int(line.split(",")[0]) for line in FIXES.splitlines()[1:]]
        self.assertEqual((record, used + omitted), (times[-1] - times[0],) * 2)
        self.assertEqual(gaps, sum(b - a for a, b in zip(times, times[1:]) if b - a > MAX_GAP))

        seconds = self.raster(job, "seconds")
        self.assertEqual(sum(seconds), used)
        self.assertEqual({seconds[cell] for cell, mark in enumerate(TERRAIN.split()[10:]) if mark == "1"}, {0})

        core, home, corridors = self.mask(job, "core"), self.mask(job, "home"), self.mask(job, "corridors")
        self.assertTrue(core < home < core | corridors and not core & corridors)

        # The elk stays at each end of the big lake, and walks along its northern shore.
        self.assertEqual({cell % 80 < 40 for cell in core}, {True, False})
        self.assertIn(15 * 80 + 40, corridors)

    def test_the_sample_prints_what_the_readme_shows(self):
        shown = re.search(r"```text\n(.*?)```", Path("README.md").read_text(), re.DOTALL)[1]
        self.assertEqual(self.run_job().report, shown)

    def test_the_masks_are_the_50_95_and_99_percent_ranges_of_the_seconds(self):
        job = self.run_job()
        seconds = self.raster(job, "seconds")
        core, home, outer = (plain_range(seconds, percent) for percent in (50, 95, 99))
        for name, cells in [("core", core), ("home", home), ("corridors", outer - core)]:
            self.assertEqual(self.mask(job, name), cells)
            hours = sum(seconds[cell] for cell in cells) / 3600
            self.assertIn(f"{name}: {len(cells) / 100:.2f} km2, {hours:.1f} hours", job.lines)

    def test_a_long_record_has_each_sort_of_time_reported(self):
        # The elk stays on land, in a lake and off the grid, with a gap of an hour between stays.
        on_land = [(time, 250, 250, 5) for time in range(0, 36001, 10)]
        in_lake = [(time, 750, 250, 5) for time in (39600, 39610, 39620)]
        off_grid = [(time, 9000, 250, 5) for time in (43220, 43230)]
        fixes = as_csv(*on_land, *in_lake, *off_grid)

        # The last stay is 8,250 m away, and too short to be told from two wild fixes.
        self.assert_stops_at([3606, 3607], fixes, terrain=strip(0, 1), max_gap=10)
        job = self.run_job(fixes, strip(0, 1), max_gap=10, distance=8250)
        self.assertEqual(job.lines, [
            "motion variance: 0.00 m2/s, from 3600 withheld fixes",
            "seconds: 43230 recorded, 36000 used, 7230 omitted (7200 in gaps, 10 off the grid, 20 blocked)",
            "core: 0.25 km2, 10.0 hours",
            "home: 0.25 km2, 10.0 hours",
            "corridors: 0.00 km2, 0.0 hours",
        ])
        self.assertEqual(self.raster(job, "seconds"), [36000, 0])

    def test_a_wild_fix_is_named_and_nothing_is_mapped(self):
        self.assert_stops_at([41], sample_with({41: (0, 0)}))
        self.assert_stops_at([41], east_of_line_41(5000))

    def test_the_fifth_argument_sets_the_distance(self):
        self.assert_stops_at([41], east_of_line_41(5000), distance=3500.25)
        job = self.assert_maps(east_of_line_41(5000), distance=5000)
        self.assertRegex(job.report, r"(?s)motion variance: 50\.28 m2/s.*home: 6\.89 km2")
        self.assertEqual(self.run_job(distance=1e10), self.run_job())

    def test_wild_fixes_are_named_by_their_lines_in_the_file(self):
        fixes = sample_with({41: (0, 0), 42: (0, 0)})
        self.assert_stops_at([41, 42], fixes)
        self.assert_stops_at([42, 43], fixes.replace("\n", "\n\n", 1))

    def test_stray_fixes_near_the_distance_are_screened_by_the_rules(self):
        rng = random.Random(1)
        strays = [(0, 3000), (0, 3001), (1800, -2400), (-1801, 2400), (2200, 2200), (1500, 0), (-520000, -4830000)]
        outcomes = set()
        for _ in range(300):
            places = [rng.choice(strays) if rng.random() < 0.2 else (0, 0) for _ in range(rng.randint(3, 12))]
            text, fixes = with_blank_lines(rng, [(600 * at, x, y, rng.choice([5, 5000])) for at, (x, y) in enumerate(places)])
            distance = rng.choice([None, None, 1, 2999, 3001, 10**10])
            outcomes.add(self.assert_screens(text, fixes, distance, terrain=strip(0, 0)))
        self.assertEqual(len(outcomes), 4)

    def test_travel_gives_six_rasters_and_the_report_that_the_readme_shows(self):
        job = self.assert_maps(options=TRAVEL)
        self.assertEqual(job.lines, [
            "staying variance: 2.48 m2/s, from 63 withheld fixes",
            "travelling variance: 3.37 m2/s, from 5 withheld fixes",
            "seconds: 864000 recorded, 788400 used, 75600 omitted (75600 in gaps, 0 off the grid, 0 blocked)",
            "used: 723600 staying, 64800 travelling",
            "journey: 1780704000 to 1780768800, 18.0 hours, 4.51 km",
            "core: 0.35 km2, 101.5 hours",
            "home: 1.21 km2, 191.2 hours",
            "corridors: 2.30 km2, 17.8 hours",
        ])
        self.assertIn(f"```text\n{job.report}```", Path("README.md").read_text())

    def test_with_travel_the_ranges_are_of_staying_and_the_corridors_of_travelling(self):
        job = self.run_job(options=TRAVEL)
        staying, travelling = self.raster(job, "staying"), self.raster(job, "travelling")
        self.assertEqual((sum(staying), sum(travelling)), (723600, 64800))
        self.assertEqual(self.raster(job, "seconds"), [a + b for a, b in zip(staying, travelling)])
        self.assertEqual(self.mask(job, "core"), plain_range(staying, 50))
        self.assertEqual(self.mask(job, "home"), plain_range(staying, 95))
        self.assertEqual(self.mask(job, "corridors"), plain_range(travelling, 99))
        self.assertTrue(self.mask(job, "core") & self.mask(job, "corridors"))

    def test_journeys_of_one_step_borrow_the_whole_records_variance(self):
        lines = self.run_job(options=travel(300, 0)).lines
        self.assertEqual(lines[1], "travelling variance: 2.89 m2/s, borrowed from the whole record")
        self.assertEqual(lines[4:-3], [
            "journey: 1780704000 to 1780714800, 3.0 hours, 0.98 km",
            "journey: 1780736400 to 1780747200, 3.0 hours, 0.93 km",
        ])
        self.assertEqual(lines[-1], "corridors: 0.86 km2, 5.9 hours")

    def test_with_no_journey_the_ranges_are_as_without_travel(self):
        whole, job = self.run_job(), self.assert_maps(options=travel(200, 43200))
        self.assertEqual(job.lines[-1], "corridors: 0.00 km2, 0.0 hours")
        self.assertNotIn("journey", job.report)
        for name in ["p-seconds.asc", "p-core.asc", "p-home.asc"]:
            self.assertEqual(job.written[name], whole.written[name])
        self.assertEqual(set(self.raster(job, "travelling") + self.raster(job, "corridors")), {0})

    def test_with_travel_each_sort_of_omitted_time_covers_both_kinds(self):
        # The elk stays and then travels on land, in a lake and off the grid, with a gap between places.
        # It moves by less than the collar's error, so the variances are 0 and no time strays over an edge.
        fixes = as_csv(*[(3600 * place + seconds * at, x + metres, 250, 5)
                         for place, (x, seconds) in enumerate([(100, 100), (700, 10), (2000, 1)])
                         for at, metres in enumerate([0, 0, 0, 1])])
        self.assertEqual(self.run_job(fixes, strip(0, 1), max_gap=100, options=travel(20, 0)).lines[2:4], [
            "seconds: 7203 recorded, 300 used, 6903 omitted (6870 in gaps, 3 off the grid, 30 blocked)",
            "used: 200 staying, 100 travelling",
        ])

    def test_any_record_is_reported_as_the_plain_version_marks_it(self):
        rng = random.Random(1)
        one_wide_cell = "ncols 1\nnrows 1\nxllcorner -1e6\nyllcorner -1e6\ncellsize 2e6\n0\n"
        for _ in range(300):
            times = itertools.accumulate(rng.choice([1800, 3600, 3600, 3601]) for _ in range(rng.randrange(10)))
            fixes = [(time, 300 * rng.randrange(4), 400 * rng.randrange(2), 10) for time in times]
            pace, margin = rng.choice([1, 200, 300, 500, 1000]), rng.choice([0, 1800, 3600, 2**63 - 1])
            marks = plain_marks(fixes, 3600, pace, margin)
            with self.subTest(fixes=fixes, pace=pace, margin=margin):
                whole = self.run_job(as_csv(*fixes), one_wide_cell, 3600)
                job = self.run_job(as_csv(*fixes), one_wide_cell, 3600, options=travel(pace, margin))
                if whole.code != 0:
                    self.assertEqual(job, whole)
                    continue

                lines, pairs = job.lines, list(zip(marks, marks[1:]))
                self.assertEqual(lines[2], whole.lines[1])
                for kind, name in enumerate(["staying", "travelling"]):
                    count = pairs.count((kind, kind))
                    self.assertRegex(lines[kind], f"^{name} variance: " + (
                        f".*, from {count} withheld fixes" if count else f"{whole.report.split()[2]} m2/s, borrowed"))
                    seconds = sum(b[0] - a[0] for a, b, mark in zip(fixes, fixes[1:], marks) if mark == kind)
                    self.assertIn(f" {seconds} {name}", lines[3])
                    self.assertEqual(job.written[f"p-{name}.asc"].split()[-1].split(".")[0], str(seconds))

                runs = [list(run) for mark, run in itertools.groupby(range(len(marks)), marks.__getitem__) if mark == 1]
                self.assertEqual(lines[4:-3], [
                    f"journey: {a[0]} to {b[0]}, {(b[0] - a[0]) / 3600:.1f} hours, {math.dist(a[1:3], b[1:3]) / 1000:.2f} km"
                    for a, b in [(fixes[run[0]], fixes[run[-1] + 1]) for run in runs]])

    def test_with_travel_wild_fixes_are_still_screened_first(self):
        for options in [TRAVEL, travel(0, -1)]:
            self.assert_stops_at([41], east_of_line_41(5000), options=options)
        self.assertEqual(self.run_job(east_of_line_41(5000), distance=5000, options=TRAVEL).code, 0)

    def test_a_skipped_fix_is_listed_and_the_rest_are_mapped(self):
        job = self.assert_maps(failed_at(12), options=SKIP)
        self.assertEqual(job.lines, [
            "skipped: line 12, time 1780380000",
            "motion variance: 2.93 m2/s, from 69 withheld fixes",
            "seconds: 864000 recorded, 788400 used, 75600 omitted (75600 in gaps, 0 off the grid, 0 blocked)",
            "core: 0.42 km2, 110.8 hours",
            "home: 2.01 km2, 208.2 hours",
            "corridors: 2.63 km2, 106.0 hours",
        ])
        self.assertIn(f"```text\n{job.report}```", Path("README.md").read_text())
        self.assertEqual((self.folder / "fixes").read_text(), failed_at(12))
        self.assertEqual(job.written, self.run_job(without([12])).written)
        self.assert_stops_at([12], failed_at(12))

    def test_skipped_fixes_are_listed_by_their_lines_in_the_file(self):
        rows = failed_at(12, 60).splitlines()
        lines = self.run_job("\n".join(rows[:30] + [""] + rows[30:]), options=SKIP).lines
        self.assertEqual(lines[:3], [
            "skipped: line 12, time 1780380000",
            "skipped: line 61, time 1780974000",
            "motion variance: 2.98 m2/s, from 68 withheld fixes",
        ])
        self.assertIn("home: 2.02 km2, 208.1 hours", lines)

    def test_a_fix_is_skipped_in_mid_journey_with_the_options_in_either_order(self):
        by_hand = self.run_job(without([39]), options=TRAVEL).written
        for options in [SKIP + TRAVEL, TRAVEL + SKIP]:
            job = self.assert_maps(failed_at(39), options=options)
            self.assertEqual(job.written, by_hand)
            self.assertEqual(job.lines, [
                "skipped: line 39, time 1780736400",
                "staying variance: 2.48 m2/s, from 63 withheld fixes",
                "travelling variance: 3.71 m2/s, from 4 withheld fixes",
                "seconds: 864000 recorded, 788400 used, 75600 omitted (75600 in gaps, 0 off the grid, 0 blocked)",
                "used: 723600 staying, 64800 travelling",
                "journey: 1780704000 to 1780768800, 18.0 hours, 4.51 km",
                "core: 0.35 km2, 101.5 hours",
                "home: 1.21 km2, 191.2 hours",
                "corridors: 2.50 km2, 17.8 hours",
            ])

    def test_the_fifth_argument_sets_the_distance_for_skipping(self):
        fixes = sample_with({12: (523438, 4831665)})
        job = self.run_job(fixes, options=SKIP)
        self.assertEqual(job.lines[0], "motion variance: 10.99 m2/s, from 70 withheld fixes")
        self.assertEqual(self.run_job(fixes, distance=1500, options=SKIP), self.run_job(failed_at(12), options=SKIP))

    def test_with_no_wild_fix_skipping_changes_nothing(self):
        for options in [[], TRAVEL]:
            self.assertEqual(self.run_job(options=SKIP + options), self.run_job(options=options))

    def test_skipping_never_bridges_more_than_the_allowed_gap(self):
        # Lines 54 and 56 are 32400 seconds apart, and the sample's own gap is 75600.
        for options, (max_gap, in_gaps) in itertools.product([SKIP, SKIP + TRAVEL], [(32400, 75600), (32399, 108000)]):
            job = self.run_job(failed_at(55), max_gap=max_gap, options=options)
            self.assertIn(f"864000 recorded, {864000 - in_gaps} used, {in_gaps} omitted ({in_gaps} in gaps,", job.report)

    def test_a_failed_fix_that_hid_among_skipped_ones_is_never_mapped(self):
        fixes = failed_at(10, 12, 14)
        self.assert_stops_at([10, 14], fixes)
        for options in [SKIP, SKIP + TRAVEL]:
            job = self.assert_stops_at([12], fixes, options=options)
            self.assertIn("line 12 is a wild fix among those that --skip-wild leaves", job.errors)
        self.assertEqual(self.run_job(without([12], fixes), options=SKIP).code, 0)

    def test_skipping_is_the_same_as_deleting_the_wild_lines_by_hand(self):
        rng = random.Random(1)
        strays = [(0, 3000), (0, 3001), (1800, -2400), (6000, 0), (-520000, -4830000)]
        outcomes = set()
        for _ in range(400):
            rows, time = [], -3600
            for _ in range(rng.randrange(13)):
                time += rng.choice([1800, 1800, 1801, 3600])
                x, y = rng.choice(strays) if rng.random() < 0.25 else (300 * rng.randrange(4), 0)
                rows.append((time, x, y, rng.choice([5, 50])))

            text, fixes = with_blank_lines(rng, rows)
            inputs = {"terrain": strip(0, 1, 0), "max_gap": 3600, "distance": rng.choice([None, None, 300, 5000])}
            others = rng.choice([[], TRAVEL, travel(500, 0)])
            options = rng.choice([SKIP + others, others + SKIP])
            distance = inputs["distance"] or 3000
            wild, uncovered = plain_wild(fixes, distance), plain_wild(plain_kept(fixes, distance), distance)
            with self.subTest(text, options=options, **inputs):
                if uncovered:
                    self.assert_stops_at([fix.line for fix in uncovered], text, options=options, **inputs)
                    outcomes.add("stopped")
                    continue

                by_hand = self.run_job(without([fix.line for fix in wild], text), options=others, **inputs)
                listed = "".join(f"skipped: line {fix.line}, time {fix.time}\n" for fix in wild if by_hand.code == 0)
                self.assertEqual(self.run_job(text, options=options, **inputs), replace(by_hand, report=listed + by_hand.report))
                self.assertEqual((self.folder / "fixes").read_bytes(), text.encode())
                outcomes.add((by_hand.code, bool(wild)))
        self.assertEqual(outcomes, {"stopped", (0, False), (0, True), (1, False), (1, True)})

    def test_a_long_record_has_every_failed_fix_skipped_even_at_its_ends(self):
        fixes = as_csv(*[(10 * at, 250, 250 if at % 5 else -4830000, 5) for at in range(100_001)])
        lines = self.run_job(fixes, strip(0), max_gap=20, options=SKIP).lines
        self.assertEqual(lines[:-5], [f"skipped: line {at + 2}, time {10 * at}" for at in range(0, 100_001, 5)])
        self.assertIn("999980 recorded, 999980 used, 0 omitted", lines[-4])

    def test_with_skipping_bad_input_is_still_refused_with_no_report(self):
        sparse = as_csv((0, 521300, 4831400, 10), (3600, 0, 0, 10), (7200, 521400, 4831500, 10),
                        (20000, 521300, 4831500, 10), (40000, 521400, 4831400, 10))
        for options, (change, message) in itertools.product([SKIP, SKIP + TRAVEL], [
            ({"fixes": sample_with({12: ("2e9", 4831665)})}, "the position of fix 10 isn't"),
            ({"fixes": failed_at(12).replace("1780380000", "1780369200")}, "fix 10 isn't later than the one before it"),
            ({"fixes": sparse, "max_gap": 7200}, "no fix has a neighbour on each side within the allowed gap"),
            ({"fixes": as_csv()}, "no fix has a neighbour"),
            ({"fixes": failed_at(12), "max_gap": -1}, "the allowed gap is negative"),
            ({"distance": 0}, "isn't from 1 to 1e10 metres"),
        ]):
            with self.subTest(message, options=options):
                self.assert_refuses(message, **change, options=options)

    def test_failed_fixes_that_skipping_leaves_are_named_as_leaps(self):
        fixes = failed_at(10, 12, 13, 15, 16)
        self.assert_stops_at_leaps([(9, 12), (15, 17)], fixes, options=SKIP)
        self.assert_stops_at([10, 11, 14, 16], fixes)

    def test_three_failed_fixes_in_a_row_are_named_as_leaps(self):
        fixes = failed_at(10, 11, 12)
        for options in [[], SKIP, TRAVEL, SKIP + TRAVEL]:
            self.assert_stops_at_leaps([(9, 10), (12, 13)], fixes, options=options)
        job = self.assert_maps(fixes, distance=5000000)
        self.assertIn("motion variance: 31239761.65 m2/s", job.report)

    def test_exactly_the_distance_or_50_km_an_hour_is_not_a_leap(self):
        def ending_at(x, time):
            return as_csv((0, 521000, 4834000, 10), (3600, 521000, 4834000, 10), (time, x, 4834000, 10))

        for x, time in [(526000, 3960), (524000, 3610)]:
            self.assert_maps(ending_at(x, time))
        for x, time in [(526000, 3959), (524001, 3610)]:
            self.assert_stops_at_leaps([(3, 4)], ending_at(x, time))

    def test_runs_of_fixes_near_50_km_an_hour_are_screened_by_the_rules_with_any_options(self):
        # 3000 m take 216 seconds at 50 km an hour, and 5000 m take 360.
        rng = random.Random(1)
        places = [(0, 0), (0, 0), (1800, 2400), (0, -3001), (-3000, 4000), (-520000, -4830000)]
        outcomes = set()
        for _ in range(400):
            # The first three fixes are a second apart, so there's one to withhold at any allowed gap.
            rows, time = [(-2, 0, 0, 5), (-1, 0, 0, 5)], -1
            for x, y in [(0, 0)] + rng.choices(places, k=rng.randrange(4)):
                for _ in range(rng.choice([1, 2, 3, 3, 3])):
                    time += 1 if len(rows) == 2 else rng.choice([1, 215, 216, 359, 360, 3600, 400_000])
                    rows.append((time, x, y, 5))

            text, fixes = with_blank_lines(rng, rows)
            distance, max_gap = rng.choice([None, None, 2999, 5000, 10**10]), rng.choice([1, 360, 10**6])
            options = rng.choice([[], SKIP]) + rng.choice([[], TRAVEL])
            outcomes.add(self.assert_screens(text, fixes, distance, options, terrain=strip(0), max_gap=max_gap))
        self.assertEqual(len(outcomes), 4)

    def test_a_long_record_has_every_leap_named(self):
        fixes = as_csv(*[(f"{10 * at}.0", 250, -4830000 * (at // 3 % 2), 5) for at in range(99_999)]).replace("\n", "\r")
        self.assert_stops_at_leaps([(at + 1, at + 2) for at in range(3, 99_999, 3)], fixes, terrain=strip(0))

    def test_fixes_on_no_data_are_mapped_with_a_warning(self):
        terrain = clipped_terrain()
        job = self.assert_maps(terrain=terrain, errors=warning(21, 74, 45))
        self.assertRegex(job.report, r"55029 blocked\)\ncore: 0\.21 km2")
        self.assert_maps(terrain=terrain, options=TRAVEL, errors=warning(21, 74, 45))
        self.assert_maps(sample_with({43: (526300, 4832874)}), terrain, errors=warning(22, 74, 43))
        self.assert_maps(failed_at(12), terrain, options=SKIP, errors=warning(21, 73, 45))

    def test_the_warning_counts_just_the_mapped_fixes_that_are_on_impassable_cells(self):
        rng = random.Random(1)
        outcomes = set()
        for _ in range(300):
            # Each fix is on an edge, a quarter of a metre from one or in between, and may be off the grid.
            columns, rows, size = rng.randint(1, 3), rng.randint(1, 3), rng.choice([1, 7.5, 30, 100])
            west, south = rng.choice([(0, 0), (-30, -100.5), (520000.25, 4830000)])
            cells = {(row, column): rng.choice([0, 0, 1, -9999, "nan"]) for row in range(rows) for column in range(columns)}
            terrain = f"ncols {columns}\nnrows {rows}\nxllcorner {west}\nyllcorner {south}\ncellsize {size}\n"
            terrain += "NODATA_value -9999\n" + " ".join(map(str, cells.values()))

            def near_an_edge(start, count):
                return start + size * rng.randint(0, count) + rng.choice([0, 0, -0.25, 0.25, size / 2])

            text, fixes = with_blank_lines(rng, [(600 * at, near_an_edge(west, columns), near_an_edge(south, rows), 5)
                                                 for at in range(rng.randrange(2, 9))])
            options, distance = rng.choice([[], TRAVEL]), None
            if rng.random() < 0.5:
                options, distance = options + SKIP, 2 * size
                fixes = plain_kept(fixes, distance)

            # A cell has its western and northern edges.
            blocked = [fix.line for fix in fixes for (row, column), value in cells.items() if value != 0
                       and 0 <= fix.x - (west + column * size) < size and 0 <= south + (rows - row) * size - fix.y < size]
            job = self.run_job(text, terrain, distance=distance, options=options)
            outcomes.add((job.code, bool(blocked)))
            with self.subTest(text, terrain=terrain, options=options):
                if len(fixes) < 3 or plain_wild(fixes, distance or 3000):
                    self.assertEqual((job.code, "warning" in job.errors), (1, False))
                else:
                    self.assertEqual((job.code, job.errors), (0, warning(len(blocked), len(fixes), blocked[0]) if blocked else ""))
        self.assertEqual(len(outcomes), 4)

    def test_a_leap_is_said_to_be_among_the_fixes_left_only_if_some_were_skipped(self):
        for failed, ending in [
            ((10, 12, 13, 15, 16), "lines 9 and 12 are a leap among the fixes that --skip-wild leaves"),
            ((10, 11, 12), "lines 9 and 10 are a leap"),
        ]:
            job = self.assert_refuses("leap", failed_at(*failed), options=SKIP)
            self.assertEqual(job.errors.splitlines()[0], f"map_elk: fixes: {ending}")

    def test_the_advice_on_a_wild_fix_says_which_arguments_are_not_counted(self):
        for failed, options, uncounted in [
            ([12], [], ""),
            ([12], TRAVEL, ", not counting --travel and its numbers"),
            ([10, 12, 14], SKIP, ", not counting the options"),
            ([10, 12, 14], SKIP + TRAVEL, ", not counting the options"),
        ]:
            job = self.assert_stops_at([12], failed_at(*failed), options=options)
            self.assertRegex(job.errors, f"the fifth argument changes that distance{uncounted}\n\\Z")

    def test_a_record_that_is_all_off_the_grid_has_empty_rasters_and_still_has_its_journey(self):
        job = self.assert_maps(terrain=TERRAIN.replace("xllcorner 520000", "xllcorner 1020000"), options=TRAVEL)
        for name in ["seconds", "staying", "travelling", "core", "home", "corridors"]:
            self.assertEqual(set(self.raster(job, name)), {0})
        self.assertIn("seconds: 864000 recorded, 0 used, 864000 omitted (75600 in gaps, 788400 off the grid, 0 blocked)", job.lines)
        self.assertEqual(job.journeys, ["1780704000 to 1780768800, 18.0 hours, 4.51 km"])

    def test_skipping_can_open_a_gap_and_split_a_journey(self):
        job = self.assert_maps(failed_at(38, 39), options=SKIP + TRAVEL)
        self.assertEqual(job.lines[:2], ["skipped: line 38, time 1780725600", "skipped: line 39, time 1780736400"])
        self.assertIn("(108000 in gaps,", job.report)
        self.assertEqual(job.journeys, ["1780704000 to 1780714800, 3.0 hours, 0.98 km",
                                        "1780747200 to 1780768800, 6.0 hours, 1.53 km"])
        self.assertIn("corridors: 1.19 km2,", job.report)

    def test_a_bad_fix_that_is_not_wild_can_list_small_journeys_beside_it(self):
        job = self.assert_maps(sample_with({12: (523438, 4831665)}), options=TRAVEL, errors=warning(1, 74, 12))
        self.assertEqual(job.journeys, ["1780358400 to 1780369200, 3.0 hours, 0.11 km",
                                        "1780390800 to 1780401600, 3.0 hours, 0.40 km",
                                        "1780704000 to 1780768800, 18.0 hours, 4.51 km"])

    def test_the_margin_stops_at_a_gap_so_a_few_fixes_between_two_can_make_a_journey(self):
        times = [0, 3600, 7200, 18000, 21600, 32400, 36000, 39600]
        fixes = as_csv(*[(time, 521300 if at < 4 else 521550, 4831400, 10) for at, time in enumerate(times)])
        job = self.assert_maps(fixes, max_gap=7200, options=travel(200, 43200))
        self.assertRegex(job.lines[1], "^travelling variance: .*, borrowed from the whole record$")
        self.assertIn("used: 14400 staying, 3600 travelling", job.lines)
        self.assertEqual(job.journeys, ["18000 to 21600, 1.0 hours, 0.25 km"])
