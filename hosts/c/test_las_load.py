"""Runs the built loader, whose path is in LAS_LOAD."""
import os
import subprocess
import unittest
from pathlib import Path

# The header of a file with two curves, whose rows begin on line 14.
HEAD = (
    b"~V\nVERS. 2.0 :\nWRAP. NO :\n~W\nSTRT.M 100.0 :\nSTOP.M 101.0 :\nSTEP.M 0.5 :\nNULL. -999.25 :\n"
    b"~C\nDEPT.M :\nGR.GAPI :\nRHOB.G/C3 :\n~A\n"
)


def load(*args, file=b""):
    return subprocess.run([os.environ["LAS_LOAD"], *args], input=file, capture_output=True, timeout=120)


class Examples(unittest.TestCase):
    def test_clean_file(self):
        run = load("samples/wrapped.las")
        self.assertEqual(run.returncode, 0)
        self.assertEqual(run.stdout, Path("samples/clean.las").read_bytes())
        self.assertEqual(
            run.stderr, b"samples/wrapped.las: line 37: STOP is 6400.000, but the last depth is 6500.500\n"
        )

    def test_curve(self):
        run = load("samples/clean.las", "RHOB")
        self.assertEqual((run.returncode, run.stderr), (0, b""))
        self.assertEqual(
            run.stdout,
            b"6500.500 2.4875\n6501.000 missing\n6501.500 missing\n6502.000 2.5500\n"
            b"gap from 6501.000 to 6501.500\n",
        )

    def test_refused_file(self):
        run = load("/dev/stdin", file=b"~C\nDEPT.M :\nGR.API :\n~A\n1 *****\n")
        self.assertEqual((run.returncode, run.stdout), (1, b""))
        self.assertEqual(
            run.stderr,
            b"/dev/stdin: line 5, value 2: a value is neither a number nor the missing-value marker\n",
        )

    def test_other_trouble(self):
        for args in [[], ["samples/absent.las"], ["samples"], ["samples/clean.las", "SP"]]:
            run = load(*args)
            self.assertEqual((run.returncode, run.stdout), (2, b""), args)


class Salvage(unittest.TestCase):
    def test_both_forms(self):
        clean, curve = load("--salvage", "samples/damaged.las"), load("--salvage", "samples/damaged.las", "GR")
        for run in [clean, curve]:
            self.assertEqual(run.returncode, 3)
            self.assertEqual(
                run.stderr,
                b'samples/damaged.las: line 15, value 2: "*****" at depth 100.5 is unreadable, so it\'s a gap\n'
                b"samples/damaged.las: line 16: dropped, between depths 100.5 and 101.5\n"
                b"samples/damaged.las: line 17: STEP is 0.5, but the step to this depth is 1\n",
            )

        self.assertEqual(curve.stdout, b"100.0 10\n100.5 missing\n101.5 40\ngap from 100.5 to 100.5\n")
        self.assertIn(b"\r\nSALVAGED: unreadable readings 1, dropped lines 1\r\n~A", clean.stdout)
        again = load("/dev/stdin", file=clean.stdout)
        self.assertEqual((again.returncode, again.stdout, again.stderr), (0, clean.stdout, b""))

    def test_good_file_and_refused_file(self):
        for status, file in [(0, Path("samples/wrapped.las").read_bytes()), (1, b"~C\nD.M :\nGR. :\n~A\n1 *\n")]:
            run, plain = load("--salvage", "/dev/stdin", file=file), load("/dev/stdin", file=file)
            self.assertEqual((run.returncode, run.stdout, run.stderr), (status, plain.stdout, plain.stderr))

    def test_other_trouble(self):
        for args in [[], ["samples/absent.las"], ["samples/damaged.las", "SP"], ["samples/damaged.las", "GR", "GR"]]:
            run = load("--salvage", *args)
            self.assertEqual((run.returncode, run.stdout), (2, b""), args)

    def test_zeroed_block(self):
        rows = b"100.0 10 2.1\n100.5 2" + bytes(26) + b"0 2.4\n102.0 50 2.5\n"
        run = load("--salvage", "/dev/stdin", "RHOB", file=HEAD.replace(b"101.0", b"102.0") + rows)
        self.assertEqual((run.returncode, run.stdout), (3, b"100.0 2.1\n102.0 2.5\n"))
        self.assertIn(b"line 15: dropped, between depths 100.0 and 102.0\n", run.stderr)

    def test_marker_with_a_leading_point(self):
        head = HEAD.replace(b"~A", b"~O\nNull value = .1E+31\n~A")
        run = load("--salvage", "/dev/stdin", file=head + b"100.0 10 2.0\n100.5 .1E+31 2.2\n101.0 30 2.3\n")
        self.assertEqual((run.returncode, run.stdout), (1, b""))
        self.assertIn(b"line 14: a misplaced or misnamed NULL", run.stderr)

    def assert_losses(self, file, readings, lines, reports):
        run = load("--salvage", "/dev/stdin", file=file.encode())
        self.assertEqual(run.returncode, 3)
        self.assertTrue(f"SALVAGED: unreadable readings {readings}, dropped lines {lines}\r".encode() in run.stdout)
        self.assertEqual(run.stderr.count(b" unreadable, ") + run.stderr.count(b" dropped, "), reports)

    # If the work grew with the square of the size, the next two would run out of time or memory.
    def test_damage_in_every_row(self):
        zeros, count = "0" * 500_000, 200_000
        well = "X. 1 :\n" * 50_000 + f"STEP.M 1.{zeros} :\nSTOP.M {count - 1}.{zeros} :\nNULL. -9.{zeros} :\n"
        for wrap, space, lines in [("NO", " ", count // 2), ("YES", "\n", count)]:
            rows = "".join(f"{at}{space}* 7{' 8' * (at % 2)}\n" for at in range(count))
            file = f"~V\nWRAP. {wrap} :\n~W\n{well}~C\nDEPT.M :\nA. :\nB. :\n~A\n{rows}"
            self.assert_losses(file, count // 2, lines, count)

    def test_many_losses_at_one_long_depth(self):
        count = 100_000
        file = "~C\nDEPT.M :\nGR. :\n" + "C. :\n" * count + f"~A\n1.{'0' * 1_000_000} 7" + " *" * count
        self.assert_losses(file, count, 0, count)


class ChosenMarker(unittest.TestCase):
    FILE = HEAD.replace(b"-999.25", b"-9999") + b"100.0 10 2.1\n100.5 -9999.0 2.2\n101.0 30 -9999\n"
    DAMAGED = FILE.replace(b"-9999.0", b"*****")
    CUSTOMARY = FILE.replace(b"-9999.0", b"-9999").replace(b"-9999", b"-999.25")
    UNUSABLE = b"the chosen marker isn't one number that NULL could declare, in at most 24 characters\n"

    def test_clean_file(self):
        run = load("--null", "-999.25", "/dev/stdin", file=self.FILE)
        expected = load("/dev/stdin", file=self.CUSTOMARY).stdout
        self.assertEqual((run.returncode, run.stdout, run.stderr), (0, expected, b""))

    def test_either_side_of_salvage(self):
        remark = b"~Other\r\nSALVAGED: unreadable readings 1, dropped lines 0\r\n"
        expected = load("/dev/stdin", file=self.CUSTOMARY).stdout.replace(b"~A", remark + b"~A")
        loss = b'/dev/stdin: line 15, value 2: "*****" at depth 100.5 is unreadable, so it\'s a gap\n'
        for args in [["--salvage", "--null", "-999.25"], ["--null", "-999.25", "--salvage"]]:
            run = load(*args, "/dev/stdin", file=self.DAMAGED)
            self.assertEqual((run.returncode, run.stdout, run.stderr), (3, expected, loss))

    def test_refused_file(self):
        problem = load("/dev/stdin", file=self.DAMAGED).stderr
        for marker in ["-999.25", "NaN"]:
            run = load("--null", marker, "/dev/stdin", file=self.DAMAGED)
            self.assertEqual((run.returncode, run.stdout, run.stderr), (1, b"", problem))

    def test_undeclared_null_is_still_reported(self):
        file = HEAD.replace(b"NULL. -999.25 :", b"# None") + b"100.0 10 2.1\n100.5 20 2.2\n101.0 30 2.3\n"
        run, plain = load("--null", "-9999", "/dev/stdin", file=file), load("/dev/stdin", file=file)
        expected = plain.stdout.replace(b"-999.25", b"-9999  ")
        self.assertEqual((run.returncode, run.stdout, run.stderr), (0, expected, plain.stderr))
        self.assertIn(b"NULL", run.stderr)

    def test_unusable_marker(self):
        longest = "-999.25".ljust(24, "0")
        for marker in ["", "NaN", "-999,25", "-999.25 0", " -999.25", b"\xb0", longest + "0", "--salvage"]:
            run = load("--null", marker, "/dev/stdin", file=self.FILE)
            self.assertEqual((run.returncode, run.stdout, run.stderr), (2, b"", b"/dev/stdin: " + self.UNUSABLE))

        run = load("--null", longest, "/dev/stdin", file=self.FILE)
        self.assertEqual((run.returncode, run.stdout.count(longest.encode())), (0, 3))

    def test_problem_follows_losses_and_findings(self):
        run, plain = load("--salvage", "--null", "40", "samples/damaged.las"), load("--salvage", "samples/damaged.las")
        problem = b"line 17, value 2: this value equals the chosen marker, so it would be taken for a gap\n"
        self.assertEqual((run.returncode, run.stdout), (2, b""))
        self.assertEqual(run.stderr, plain.stderr + b"samples/damaged.las: " + problem)

    def test_usage(self):
        null, file = ["--null", "-999.25"], "samples/clean.las"
        twice = [[*null, *null, file], [*null, "--salvage", *null, file], [*null, "--null"]]
        for args in [[*null, file, "GR"], ["--null", file], ["--null"], [file, *null], *twice]:
            run = load(*args)
            self.assertEqual((run.returncode, run.stdout, run.stderr[:6]), (2, b"", b"usage:"), args)

    # If the work grew with the square of the size, this would run out of time.
    def test_many_gaps_and_null_lines(self):
        count = 200_000
        remarks = "Null is -9\n" * count + "Null" + " 8" * count + f" -9.{'0' * count}\n"
        rows = "".join(f"{at} -9 0.5\n" for at in range(count))
        file = f"~W\nNULL. -9.{'0' * count} :\n~O\n{remarks}~C\nDEPT.M :\nA. :\nB. :\n~A\n{rows}"
        run = load("--null", "-999.25", "/dev/stdin", file=file.encode())
        self.assertEqual(run.returncode, 0)
        self.assertEqual((run.stdout.count(b"ORIG_Null"), run.stdout.count(b"-999.25")), (count + 1, count + 1))
