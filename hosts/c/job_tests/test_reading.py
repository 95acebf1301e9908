"""How the job reads its arguments and its two files, and what it refuses in them."""
import itertools
import random
import subprocess

from harness import PROGRAM, SKIP, TRAVEL, JobTest, travel, warning
from inputs import BYTE_ORDER_MARK, FIXES, TERRAIN, as_csv, failed_at, spelling_of, strip
from plain import plain_fixes


class Refusals(JobTest):
    def test_bad_input_is_explained_and_nothing_is_written(self):
        header = "time,x,y,accuracy\n"
        for change, message in [
            ({"fixes": header + "5,0,0,1\n5,0,0,1\n"}, "fix 1 isn't later than the one before it"),
            ({"fixes": header + "5,0,0,1\n6,0,,1\n"}, "line 3 isn't four numbers"),
            ({"fixes": header + "5,0,0,1,7\n"}, "line 2 isn't four numbers"),
            ({"fixes": header}, "no fix has a neighbour"),
            ({"fixes": ""}, "the first line has to be"),
            ({"terrain": TERRAIN[:-2]}, "cell 3599 is missing"),
            ({"terrain": TERRAIN + "0"}, "there's more after the last cell"),
            ({"terrain": strip(0).replace("-9999", "0")}, "0 can't stand for no data"),
            ({"terrain": strip(0).replace("NODATA_value", "byteorder")}, "expected NODATA_value"),
            ({"terrain": strip(0).replace("corner", "middle")}, "expected ncols, nrows, xllcorner"),
            ({"terrain": strip(0).replace("xllcorner", "yllcenter")}, "expected ncols, nrows, xllcorner"),
            ({"max_gap": -1}, "the allowed gap is negative"),
            ({"max_gap": "8h"}, "usage"),
            *[({"distance": bad}, "isn't from 1 to 1e10 metres") for bad in (0, -3000, 0.5, 2e10, "nan", "inf")],
            *[({"distance": bad}, "usage") for bad in ("3km", "3,000", "3e", "")],
        ]:
            with self.subTest(message):
                self.assert_refuses(message, **change)

    def test_a_bad_pace_or_margin_is_explained_and_nothing_is_reported_or_written(self):
        for numbers, message in [
            *[((pace, 3600), "the pace isn't from 1 to 1e9") for pace in (0, 0.5, 2e9, "nan")],
            ((200, -1), "the margin is negative"),
            *[(bad, "usage") for bad in [(200, "12h"), (200, 0.5), (200, ""), ("2km", 0), ("", 0), (200,), ()]],
        ]:
            with self.subTest(numbers):
                self.assert_refuses(message, options=travel(*numbers))
        for arguments in [[], ["--travel"], ["--travel", "200"], ["--travel", "200", "0"]]:
            job = subprocess.run([PROGRAM, *arguments], capture_output=True, text=True)
            self.assertEqual((job.returncode, job.stderr.split()[1]), (1, "usage:"))

    def test_an_option_that_is_given_twice_is_a_usage_error(self):
        for options in [SKIP * 2, TRAVEL * 2, SKIP + TRAVEL + SKIP, TRAVEL + SKIP + TRAVEL]:
            self.assert_refuses("usage: map_elk [--skip-wild] [--travel", options=options)

    def test_a_bad_cell_size_stops_the_job_after_the_first_variance(self):
        for options, line in [([], "motion variance: 2.89 m2/s, from 70 withheld fixes"),
                              (TRAVEL, "staying variance: 2.48 m2/s, from 63 withheld fixes")]:
            job = self.run_job(terrain=TERRAIN.replace("cellsize 100", "cellsize 0"), options=options)
            self.assertEqual((job.code, job.lines, job.written), (1, [line], {}))
            self.assertIn("cell size is out of range", job.errors)


class Encodings(JobTest):
    def test_windows_line_ends_and_a_no_data_line_change_nothing(self):
        terrain = TERRAIN.replace("cellsize 100\n", "cellsize 100\nNODATA_value -9999\n")
        job = self.run_job(FIXES.replace("\n", "\r\n") + "\r\n", terrain.replace("\n", "\r\n"))
        self.assertEqual(job.report, self.run_job().report)

    def test_a_carriage_return_alone_ends_a_line(self):
        self.assertEqual(self.run_job(FIXES.replace("\n", "\r")), self.run_job())
        self.assert_stops_at([12], failed_at(12).replace("\n", "\r"))

    def test_a_spreadsheets_byte_order_mark_changes_nothing(self):
        self.assertEqual(self.run_job(BYTE_ORDER_MARK + FIXES), self.run_job())

    def test_only_one_whole_byte_order_mark_at_the_very_start_is_ignored(self):
        # U+FEFE and U+FF01 begin with the mark's first two bytes and its first.
        for name, text in [("fixes", FIXES), ("terrain", TERRAIN)]:
            changed = [start + text for start in (2 * BYTE_ORDER_MARK, " " + BYTE_ORDER_MARK, "\ufefe", "\uff01")]
            for text in changed + [text.replace("\n", "\n" + BYTE_ORDER_MARK, 1)]:
                with self.subTest(text[:30]):
                    self.assert_refuses(f"map_elk: {name}: ", **{name: text})

    def test_an_input_in_utf_16_is_refused_by_its_name(self):
        for (name, text), encoding in itertools.product([("fixes", FIXES), ("terrain", TERRAIN)], ["utf-16-le", "utf-16-be"]):
            with self.subTest(name, encoding=encoding):
                self.assert_refuses(f"map_elk: {name}: it's UTF-16, and has to be saved as UTF-8",
                                    **{name: (BYTE_ORDER_MARK + text).encode(encoding)})

    def test_only_an_input_that_begins_as_utf_16_does_is_told_that_it_is(self):
        for name, start in itertools.product(["fixes", "terrain"], itertools.product(b"\xff\xfe\xef\0t", repeat=2)):
            job = self.assert_refuses(f"map_elk: {name}: ", **{name: bytes(start)})
            self.assertEqual("UTF-16" in job.errors, set(start) == {0xFF, 0xFE}, start)

        # The mark of little-endian UTF-32 begins with UTF-16's.
        self.assert_refuses("it's UTF-16 or UTF-32,", (BYTE_ORDER_MARK + FIXES).encode("utf-32-le"))

    def test_files_mean_the_same_however_an_editor_saves_them(self):
        rng = random.Random(1)

        def saved(text):
            ending = rng.choice(["", "\n", "\n\n"])
            return rng.choice(["", BYTE_ORDER_MARK]) + (text.rstrip() + ending).replace("\n", rng.choice(["\n", "\r\n", "\r"]))

        for _ in range(100):
            fixes = as_csv(*[(600 * at, rng.randrange(1000), rng.randrange(500), 25) for at in range(rng.randrange(7))])
            files = saved(fixes), saved(strip(0, 0))
            self.assertEqual(self.run_job(*files), self.run_job(fixes, strip(0, 0)), files)


class Fixes(JobTest):
    def test_a_header_that_only_begins_as_it_should_is_refused(self):
        self.assert_refuses("the first line has to be", FIXES.replace("accuracy", "accuracy_ft"))

    def test_a_whole_time_may_have_a_point_or_an_exponent_and_numbers_may_have_spaces(self):
        for line in ["1780272000.0,521299,4831379,12", "1.780272e+09,521299,4831379,12", "1780272000 , 521299 , 4831379 , 12"]:
            with self.subTest(line):
                self.assertEqual(self.run_job(FIXES.replace("1780272000,521299,4831379,12", line)), self.run_job())

    def test_a_time_that_is_not_a_whole_number_is_refused_for_a_true_reason(self):
        self.assert_refuses("line 2's time isn't a whole number of seconds", FIXES.replace("1780272000", "1780272000.5"))
        self.assert_refuses("line 2 isn't four numbers", FIXES.replace("1780272000", "noon"))

    def test_a_time_is_whole_by_its_digits_and_not_by_the_nearest_float(self):
        rng = random.Random(1)
        for _ in range(200):
            places = rng.choice([1, 3, 7, 30, 400])
            digits = rng.choice([0, 1780272000, -5, 10**20]) * 10**places + rng.choice([-1, 1, 5 * 10 ** (places - 1)])
            fixes = as_csv((spelling_of(rng, digits, places), 0, 0, 5))
            with self.subTest(fixes):
                self.assert_refuses("line 2's time isn't a whole number of seconds", fixes)
        for time, message in [
            *[(time, "line 2's time isn't a whole") for time in ("1e-1", "1e-99999999999999999999")],
            *[(time, "the time of fix 0 isn't within") for time in ("1000000000001.0", 2**63, "-1e19", "1e99999999999999999999")],
            *[(time, "line 2 isn't four numbers") for time in ("", ".", "1e", "e1", "1.0.0", "1 0", "0x10", "nan", "inf", "0.5,x")],
            ("0e-99999999999999999999", "no fix has a neighbour"),
        ]:
            with self.subTest(time):
                self.assert_refuses(message, as_csv((time, 0, 0, 5)))

    def test_fixes_mean_the_same_however_their_numbers_and_lines_are_written(self):
        rng = random.Random(1)
        spaces = ["", "", " ", "\t", " \t "]
        for _ in range(200):
            # One fix is skipped, so the report shows a line and a time as they were read.
            start, wild = rng.choice([0, -1200, 1780272000, 10**12 - 3000, -10**12]), rng.randrange(6)
            fixes = [(start + 600 * at, rng.randrange(1000), -9000 if at == wild else 250, 25) for at in range(6)]
            tidy, text = "time,x,y,accuracy", "time,x,y,accuracy"
            for fix in fixes:
                ending = rng.choice(["\n", "\r", "\r\n", "\n\r", "\r\r", "\r\r\n", "\r \n"])
                tidy += "\n" * len(ending.splitlines()) + ",".join(map(str, fix))
                text += ending + ",".join(rng.choice(spaces) + spelling_of(rng, value) + rng.choice(spaces) for value in fix)
            expected = self.run_job(tidy, strip(0, 0), options=SKIP)
            self.assertIn(f"time {fixes[wild][0]}\n", expected.report)
            self.assertEqual(self.run_job(text, strip(0, 0), options=SKIP), expected, repr(text))

    def test_a_download_that_is_partly_zero_bytes_is_refused(self):
        # A crash or an unfinished download can leave a file of the right size that ends in zeros.
        lines = FIXES.splitlines(keepends=True)
        self.assert_refuses("line 41 isn't four numbers", "".join(lines[:40]).ljust(len(FIXES), "\0"))

    def test_a_damaged_file_of_fixes_is_read_whole_or_refused(self):
        rng = random.Random(1)
        whole = as_csv(*[(600 * at, rng.randrange(1000), rng.randrange(500), 25) for at in range(6)])
        for _ in range(800):
            start = rng.randrange(len(whole) + 1)
            end = start + rng.choice([0, 1, 20])
            text = whole[:start] + rng.choice("\0\r\n \t,.#\x1a") * rng.choice([1, 20]) + whole[end:]
            fixes = plain_fixes(text)
            with self.subTest(text=text):
                if isinstance(fixes, str):
                    self.assert_refuses(fixes, text, strip(0, 0))
                else:
                    job, tidy = self.run_job(text, strip(0, 0)), self.run_job(as_csv(*fixes), strip(0, 0))
                    self.assertEqual((job.code, job.report), (tidy.code, tidy.report))


class Terrain(JobTest):
    def test_any_terrain_value_but_0_is_impassable(self):
        on_the_edge = as_csv(*[(time, 500, 250, 5) for time in (0, 30, 60)])
        for mark, expected in [(0, [30, 30])] + [(mark, [60, 0]) for mark in (1, -1, 0.5, 256, -9999, "nan")]:
            with self.subTest(mark):
                job = self.run_job(on_the_edge, strip(0, mark))
                self.assertEqual((job.code, self.raster(job, "seconds")), (0, expected))

    def test_the_first_cell_may_be_nan_without_a_no_data_line(self):
        self.assertEqual(self.run_job(terrain=TERRAIN.replace("cellsize 100\n0", "cellsize 100\nNaN")).errors, "")

    def test_a_terrain_header_may_be_in_capitals(self):
        job = self.run_job(terrain=TERRAIN.upper())
        self.assertEqual((job.errors, job.report), ("", self.run_job().report))

    def test_a_terrain_means_the_same_however_it_is_spelled(self):
        rng = random.Random(1)
        fixes = as_csv(*[(time, 500, 250, 100) for time in (0, 30, 60)])
        for _ in range(100):
            marks = [rng.choice(["0", "0.0", "-0e0", "1", "-9999", "nan", "inf"]) for _ in range(2)]
            words = strip(*marks).split()
            if rng.random() < 0.5:
                del words[10:12]
            spelled = [rng.choice([str, str.lower, str.upper, str.title])(word) for word in words]
            job = self.run_job(fixes, "".join(word + rng.choice([" ", "\t ", "\n", "\r\n"]) for word in spelled))
            tidy = self.run_job(fixes, strip(*[int(float(mark) != 0) for mark in marks]))
            errors = warning(3, 3, 2) if float(marks[1]) != 0 else ""
            self.assertEqual((job.errors, job.report), (errors, tidy.report), spelled)

    def test_a_terrain_may_be_placed_by_a_cells_centre(self):
        terrain = TERRAIN.replace("xllcorner 520000\nyllcorner 4830000", "xllcenter 520050\nYLLCENTER 4830050")
        job = self.run_job(terrain=terrain)
        self.assertEqual(job, self.run_job())
        self.assertIn("xllcorner 520000\nyllcorner 4830000\n", job.written["p-home.asc"])

    def test_a_terrain_lies_in_the_same_place_however_each_axis_is_given(self):
        rng = random.Random(1)
        for _ in range(100):
            # Quarters of a metre are exact as floats, so the outputs have to match to the byte.
            columns, rows, size = rng.randint(1, 4), rng.randint(1, 4), rng.randint(1, 1000) / 4
            west, south = (rng.randint(-20_000_000, 20_000_000) / 4 for _ in range(2))
            fixes = as_csv(*[(time, west + size * rng.random(), south + size * rng.random(), size) for time in (0, 30, 60)])

            def terrain(x_line, y_line):
                return f"ncols {columns}\nnrows {rows}\n{x_line}\n{y_line}\ncellsize {size}\n" + "0 " * columns * rows

            x_lines = [f"xllcorner {west}", f"xllcenter {west + size / 2}"]
            y_lines = [f"yllcorner {south}", f"yllcenter {south + size / 2}"]
            drawn = terrain(*[rng.choice([str, str.upper])(rng.choice(lines)) for lines in (x_lines, y_lines)])
            expected = self.run_job(fixes, terrain(x_lines[0], y_lines[0]))
            self.assertEqual(expected.code, 0)
            self.assertEqual(self.run_job(fixes, drawn), expected, drawn)
