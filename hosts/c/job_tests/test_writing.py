"""What the job does when it can't write, and which files it leaves alone."""
import itertools
import os
import unittest
from pathlib import Path

from harness import SKIP, TRAVEL, InFolder, JobTest
from inputs import FIXES, TERRAIN, failed_at


class Outputs(JobTest):
    def test_an_earlier_runs_rasters_stay_unless_this_run_writes_them(self):
        earlier = self.assert_maps(options=TRAVEL, leaves_rasters=True).written
        self.assert_stops_at([12], failed_at(12), options=TRAVEL)
        self.assertEqual({name: (self.folder / name).read_text() for name in earlier}, earlier)

        job = self.assert_maps(failed_at(12), options=SKIP, leaves_rasters=True)
        self.assertEqual(earlier.keys() - job.written.keys(), {"p-staying.asc", "p-travelling.asc"})
        self.assertEqual({name: (self.folder / name).read_text() for name in earlier}, earlier | job.written)

    def test_the_job_stops_at_the_first_raster_that_it_cannot_open(self):
        whole, earlier = self.assert_maps(), self.assert_maps(options=TRAVEL, leaves_rasters=True)
        (self.folder / "p-home.asc").unlink()
        (self.folder / "p-home.asc").mkdir()
        job = self.run_job()
        self.assertEqual((job.code, job.lines), (1, whole.lines[:2] + ["core: 0.41 km2, 110.5 hours"]))
        self.assertIn("p-home.asc", job.errors)
        self.assertEqual(job.written, {name: whole.written[name] for name in ["p-seconds.asc", "p-core.asc"]})
        self.assertEqual((self.folder / "p-corridors.asc").read_text(), earlier.written["p-corridors.asc"])

    @unittest.skipUnless(Path("/dev/full").exists(), "needs a device that's always full")
    def test_a_raster_that_cannot_be_written_fails_the_job(self):
        (self.folder / "p-home.asc").symlink_to("/dev/full")
        job = self.run_job()
        self.assertEqual(job.code, 1)
        self.assertIn("p-home.asc: No space left", job.errors)

    @unittest.skipUnless(Path("/dev/full").exists(), "needs a device that's always full")
    def test_a_report_that_cannot_be_written_fails_the_job(self):
        with open("/dev/full", "w") as full:
            job = self.run_job(report=full)
        self.assertEqual(job.code, 1)
        self.assertIn("standard output: No space left", job.errors)


class InputsAreKept(JobTest):
    def test_an_input_with_a_rasters_name_is_not_written_over(self):
        self.keep_only({"fixes": FIXES, "p-home.asc": TERRAIN})
        self.assert_will_not_write("p-home.asc", "fixes", "p-home.asc")
        self.keep_only({"p-core.asc": FIXES, "terrain": TERRAIN})
        self.assert_will_not_write("p-core.asc", "./p-core.asc", "terrain")

    def test_an_input_is_not_written_over_through_a_link(self):
        for link in [os.symlink, os.link]:
            self.keep_only({"fixes": FIXES, "terrain": TERRAIN})
            link(self.folder / "terrain", self.folder / "p-corridors.asc")
            self.assert_will_not_write("p-corridors.asc", "fixes", "terrain")

    def test_an_input_may_have_the_name_of_a_raster_that_this_run_does_not_write(self):
        usual = self.run_job().report
        self.keep_only({"fixes": FIXES, "p-staying.asc": TERRAIN})
        self.assert_will_not_write("p-staying.asc", "fixes", "p-staying.asc", options=TRAVEL)
        job = self.run_job(terrain=InFolder("p-staying.asc"))
        self.assertEqual((job.code, job.report, self.files()["p-staying.asc"]), (0, usual, TERRAIN.encode()))

    def test_nothing_that_the_job_writes_can_change_an_input(self):
        inputs = {"fixes": FIXES, "terrain": TERRAIN}
        for options, name in itertools.product([[], SKIP, TRAVEL, SKIP + TRAVEL], inputs):
            # The rasters are whichever ones a run leaves, so one that's added later is tried too.
            self.keep_only(inputs)
            rasters = self.assert_maps(options=options, leaves_rasters=True).written.keys()
            written = self.files()

            source = self.folder / name
            for raster, link, is_given_as_raster in itertools.product(rasters, [os.symlink, os.link], [False, True]):
                with self.subTest(raster, options=options, input=name, link=link, is_given_as_raster=is_given_as_raster):
                    self.keep_only(inputs)
                    link(source, self.folder / raster)
                    given = [raster if each == name and is_given_as_raster else each for each in inputs]
                    self.assert_will_not_write(raster, *given, options=options, prefix=f"../{self.folder.name}/p")

            # A mere copy of an input is written over, as an earlier run's raster is.
            self.keep_only(inputs | {raster: inputs[name] for raster in rasters})
            self.assertEqual((self.run_job(options=options, leaves_rasters=True).code, self.files()), (0, written))

            with self.subTest("the report", options=options, input=name), open(source, "a") as report:
                self.assert_will_not_write("standard output", *inputs, options=options, report=report)
