"""How the job stops at wild fixes and leaps, and skips wild fixes when asked."""
import itertools
import random
from dataclasses import replace
from pathlib import Path

from harness import SKIP, TRAVEL, JobTest, travel
from inputs import as_csv, east_of_line_41, failed_at, sample_with, strip, with_blank_lines, without
from plain import plain_kept, plain_wild


class WildFixes(JobTest):
    def test_a_wild_fix_is_named_and_nothing_is_mapped(self):
        self.assert_stops_at([41], sample_with({41: (0, 0)}))
        self.assert_stops_at([41], east_of_line_41(5000))

    def test_wild_fixes_are_named_by_their_lines_in_the_file(self):
        fixes = sample_with({41: (0, 0), 42: (0, 0)})
        self.assert_stops_at([41, 42], fixes)
        self.assert_stops_at([42, 43], fixes.replace("\n", "\n\n", 1))

    def test_the_fifth_argument_sets_the_distance(self):
        self.assert_stops_at([41], east_of_line_41(5000), distance=3500.25)
        job = self.assert_maps(east_of_line_41(5000), distance=5000)
        self.assertRegex(job.report, r"(?s)motion variance: 50\.28 m2/s.*home: 6\.89 km2")
        self.assertEqual(self.run_job(distance=1e10), self.run_job())

    def test_the_advice_on_a_wild_fix_says_which_arguments_are_not_counted(self):
        for failed, options, uncounted in [
            ([12], [], ""),
            ([12], TRAVEL, ", not counting --travel and its numbers"),
            ([10, 12, 14], SKIP, ", not counting the options"),
            ([10, 12, 14], SKIP + TRAVEL, ", not counting the options"),
        ]:
            job = self.assert_stops_at([12], failed_at(*failed), options=options)
            self.assertRegex(job.errors, f"the fifth argument changes that distance{uncounted}\n\\Z")

    def test_with_travel_wild_fixes_are_still_screened_first(self):
        for options in [TRAVEL, travel(0, -1)]:
            self.assert_stops_at([41], east_of_line_41(5000), options=options)
        self.assertEqual(self.run_job(east_of_line_41(5000), distance=5000, options=TRAVEL).code, 0)

    def test_stray_fixes_near_the_distance_are_screened_by_the_rules(self):
        rng = random.Random(1)
        strays = [(0, 3000), (0, 3001), (1800, -2400), (-1801, 2400), (2200, 2200), (1500, 0), (-520000, -4830000)]
        outcomes = set()
        for _ in range(300):
            places = [rng.choice(strays) if rng.random() < 0.2 else (0, 0) for _ in range(rng.randint(3, 12))]
            text, fixes = with_blank_lines(rng, [(600 * at, x, y, rng.choice([5, 5000])) for at, (x, y) in enumerate(places)])
            distance = rng.choice([None, None, 1, 2999, 3001, 10**10])
            outcomes.add(self.assert_screens(text, fixes, distance, terrain=strip(0, 0)))
        self.assertEqual(len(outcomes), 4)


class Leaps(JobTest):
    def test_three_failed_fixes_in_a_row_are_named_as_leaps(self):
        fixes = failed_at(10, 11, 12)
        for options in [[], SKIP, TRAVEL, SKIP + TRAVEL]:
            self.assert_stops_at_leaps([(9, 10), (12, 13)], fixes, options=options)
        job = self.assert_maps(fixes, distance=5000000)
        self.assertIn("motion variance: 31239761.65 m2/s", job.report)

    def test_exactly_the_distance_or_50_km_an_hour_is_not_a_leap(self):
        def ending_at(x, time):
            return as_csv((0, 521000, 4834000, 10), (3600, 521000, 4834000, 10), (time, x, 4834000, 10))

        for x, time in [(526000, 3960), (524000, 3610)]:
            self.assert_maps(ending_at(x, time))
        for x, time in [(526000, 3959), (524001, 3610)]:
            self.assert_stops_at_leaps([(3, 4)], ending_at(x, time))

    def test_failed_fixes_that_skipping_leaves_are_named_as_leaps(self):
        fixes = failed_at(10, 12, 13, 15, 16)
        self.assert_stops_at_leaps([(9, 12), (15, 17)], fixes, options=SKIP)
        self.assert_stops_at([10, 11, 14, 16], fixes)

    def test_a_leap_is_said_to_be_among_the_fixes_left_only_if_some_were_skipped(self):
        for failed, ending in [
            ((10, 12, 13, 15, 16), "lines 9 and 12 are a leap among the fixes that --skip-wild leaves"),
            ((10, 11, 12), "lines 9 and 10 are a leap"),
        ]:
            job = self.assert_refuses("leap", failed_at(*failed), options=SKIP)
            self.assertEqual(job.errors.splitlines()[0], f"map_elk: fixes: {ending}")

    def test_a_long_record_has_every_leap_named(self):
        fixes = as_csv(*[(f"{10 * at}.0", 250, -4830000 * (at // 3 % 2), 5) for at in range(99_999)]).replace("\n", "\r")
        self.assert_stops_at_leaps([(at + 1, at + 2) for at in range(3, 99_999, 3)], fixes, terrain=strip(0))

    def test_runs_of_fixes_near_50_km_an_hour_are_screened_by_the_rules_with_any_options(self):
        # 3000 m take 216 seconds at 50 km an hour, and 5000 m take 360.
        rng = random.Random(1)
        places = [(0, 0), (0, 0), (1800, 2400), (0, -3001), (-3000, 4000), (-520000, -4830000)]
        outcomes = set()
        for _ in range(400):
            # The first three fixes are a second apart, so there's one to withhold at any allowed gap.
            rows, time = [(-2, 0, 0, 5), (-1, 0, 0, 5)], -1
            for x, y in [(0, 0)] + rng.choices(places, k=rng.randrange(4)):
                for _ in range(rng.choice([1, 2, 3, 3, 3])):
                    time += 1 if len(rows) == 2 else rng.choice([1, 215, 216, 359, 360, 3600, 400_000])
                    rows.append((time, x, y, 5))

            text, fixes = with_blank_lines(rng, rows)
            distance, max_gap = rng.choice([None, None, 2999, 5000, 10**10]), rng.choice([1, 360, 10**6])
            options = rng.choice([[], SKIP]) + rng.choice([[], TRAVEL])
            outcomes.add(self.assert_screens(text, fixes, distance, options, terrain=strip(0), max_gap=max_gap))
        self.assertEqual(len(outcomes), 4)


class Skipping(JobTest):
    def test_a_skipped_fix_is_listed_and_the_rest_are_mapped(self):
        job = self.assert_maps(failed_at(12), options=SKIP)
        self.assertEqual(job.lines, [
            "skipped: line 12, time 1780380000",
            "motion variance: 2.93 m2/s, from 69 withheld fixes",
            "seconds: 864000 recorded, 788400 used, 75600 omitted (75600 in gaps, 0 off the grid, 0 blocked)",
            "core: 0.42 km2, 110.8 hours",
            "home: 2.01 km2, 208.2 hours",
            "corridors: 2.63 km2, 106.0 hours",
        ])
        self.assertIn(f"```text\n{job.report}```", Path("README.md").read_text())
        self.assertEqual((self.folder / "fixes").read_text(), failed_at(12))
        self.assertEqual(job.written, self.run_job(without([12])).written)
        self.assert_stops_at([12], failed_at(12))

    def test_skipped_fixes_are_listed_by_their_lines_in_the_file(self):
        rows = failed_at(12, 60).splitlines()
        lines = self.run_job("\n".join(rows[:30] + [""] + rows[30:]), options=SKIP).lines
        self.assertEqual(lines[:3], [
            "skipped: line 12, time 1780380000",
            "skipped: line 61, time 1780974000",
            "motion variance: 2.98 m2/s, from 68 withheld fixes",
        ])
        self.assertIn("home: 2.02 km2, 208.1 hours", lines)

    def test_a_fix_is_skipped_in_mid_journey_with_the_options_in_either_order(self):
        by_hand = self.run_job(without([39]), options=TRAVEL).written
        for options in [SKIP + TRAVEL, TRAVEL + SKIP]:
            job = self.assert_maps(failed_at(39), options=options)
            self.assertEqual(job.written, by_hand)
            self.assertEqual(job.lines, [
                "skipped: line 39, time 1780736400",
                "staying variance: 2.48 m2/s, from 63 withheld fixes",
                "travelling variance: 3.71 m2/s, from 4 withheld fixes",
                "seconds: 864000 recorded, 788400 used, 75600 omitted (75600 in gaps, 0 off the grid, 0 blocked)",
                "used: 723600 staying, 64800 travelling",
                "journey: 1780704000 to 1780768800, 18.0 hours, 4.51 km",
                "core: 0.35 km2, 101.5 hours",
                "home: 1.21 km2, 191.2 hours",
                "corridors: 2.50 km2, 17.8 hours",
            ])

    def test_the_fifth_argument_sets_the_distance_for_skipping(self):
        fixes = sample_with({12: (523438, 4831665)})
        job = self.run_job(fixes, options=SKIP)
        self.assertEqual(job.lines[0], "motion variance: 10.99 m2/s, from 70 withheld fixes")
        self.assertEqual(self.run_job(fixes, distance=1500, options=SKIP), self.run_job(failed_at(12), options=SKIP))

    def test_with_no_wild_fix_skipping_changes_nothing(self):
        for options in [[], TRAVEL]:
            self.assertEqual(self.run_job(options=SKIP + options), self.run_job(options=options))

    def test_skipping_never_bridges_more_than_the_allowed_gap(self):
        # Lines 54 and 56 are 32400 seconds apart, and the sample's own gap is 75600.
        for options, (max_gap, in_gaps) in itertools.product([SKIP, SKIP + TRAVEL], [(32400, 75600), (32399, 108000)]):
            job = self.run_job(failed_at(55), max_gap=max_gap, options=options)
            self.assertIn(f"864000 recorded, {864000 - in_gaps} used, {in_gaps} omitted ({in_gaps} in gaps,", job.report)

    def test_skipping_can_open_a_gap_and_split_a_journey(self):
        job = self.assert_maps(failed_at(38, 39), options=SKIP + TRAVEL)
        self.assertEqual(job.lines[:2], ["skipped: line 38, time 1780725600", "skipped: line 39, time 1780736400"])
        self.assertIn("(108000 in gaps,", job.report)
        self.assertEqual(job.journeys, ["1780704000 to 1780714800, 3.0 hours, 0.98 km",
                                        "1780747200 to 1780768800, 6.0 hours, 1.53 km"])
        self.assertIn("corridors: 1.19 km2,", job.report)

    def test_a_failed_fix_that_hid_among_skipped_ones_is_never_mapped(self):
        fixes = failed_at(10, 12, 14)
        self.assert_stops_at([10, 14], fixes)
        for options in [SKIP, SKIP + TRAVEL]:
            job = self.assert_stops_at([12], fixes, options=options)
            self.assertIn("line 12 is a wild fix among those that --skip-wild leaves", job.errors)
        self.assertEqual(self.run_job(without([12], fixes), options=SKIP).code, 0)

    def test_with_skipping_bad_input_is_still_refused_with_no_report(self):
        sparse = as_csv((0, 521300, 4831400, 10), (3600, 0, 0, 10), (7200, 521400, 4831500, 10),
                        (20000, 521300, 4831500, 10), (40000, 521400, 4831400, 10))
        for options, (change, message) in itertools.product([SKIP, SKIP + TRAVEL], [
            ({"fixes": sample_with({12: ("2e9", 4831665)})}, "the position of fix 10 isn't"),
            ({"fixes": failed_at(12).replace("1780380000", "1780369200")}, "fix 10 isn't later than the one before it"),
            ({"fixes": sparse, "max_gap": 7200}, "no fix has a neighbour on each side within the allowed gap"),
            ({"fixes": as_csv()}, "no fix has a neighbour"),
            ({"fixes": failed_at(12), "max_gap": -1}, "the allowed gap is negative"),
            ({"distance": 0}, "isn't from 1 to 1e10 metres"),
        ]):
            with self.subTest(message, options=options):
                self.assert_refuses(message, **change, options=options)

    def test_a_long_record_has_every_failed_fix_skipped_even_at_its_ends(self):
        fixes = as_csv(*[(10 * at, 250, 250 if at % 5 else -4830000, 5) for at in range(100_001)])
        lines = self.run_job(fixes, strip(0), max_gap=20, options=SKIP).lines
        self.assertEqual(lines[:-5], [f"skipped: line {at + 2}, time {10 * at}" for at in range(0, 100_001, 5)])
        self.assertIn("999980 recorded, 999980 used, 0 omitted", lines[-4])

    def test_skipping_is_the_same_as_deleting_the_wild_lines_by_hand(self):
        rng = random.Random(1)
        strays = [(0, 3000), (0, 3001), (1800, -2400), (6000, 0), (-520000, -4830000)]
        outcomes = set()
        for _ in range(400):
            rows, time = [], -3600
            for _ in range(rng.randrange(13)):
                time += rng.choice([1800, 1800, 1801, 3600])
                x, y = rng.choice(strays) if rng.random() < 0.25 else (300 * rng.randrange(4), 0)
                rows.append((time, x, y, rng.choice([5, 50])))

            text, fixes = with_blank_lines(rng, rows)
            inputs = {"terrain": strip(0, 1, 0), "max_gap": 3600, "distance": rng.choice([None, None, 300, 5000])}
            others = rng.choice([[], TRAVEL, travel(500, 0)])
            options = rng.choice([SKIP + others, others + SKIP])
            distance = inputs["distance"] or 3000
            wild, uncovered = plain_wild(fixes, distance), plain_wild(plain_kept(fixes, distance), distance)
            with self.subTest(text, options=options, **inputs):
                if uncovered:
                    self.assert_stops_at([fix.line for fix in uncovered], text, options=options, **inputs)
                    outcomes.add("stopped")
                    continue

                by_hand = self.run_job(without([fix.line for fix in wild], text), options=others, **inputs)
                listed = "".join(f"skipped: line {fix.line}, time {fix.time}\n" for fix in wild if by_hand.code == 0)
                self.assertEqual(self.run_job(text, options=options, **inputs), replace(by_hand, report=listed + by_hand.report))
                self.assertEqual((self.folder / "fixes").read_bytes(), text.encode())
                outcomes.add((by_hand.code, bool(wild)))
        self.assertEqual(outcomes, {"stopped", (0, False), (0, True), (1, False), (1, True)})
