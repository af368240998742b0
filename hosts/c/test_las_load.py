"""Runs the built loader, whose path is in LAS_LOAD."""
import os
import subprocess
import unittest
from pathlib import Path


def load(*args, file=b""):
    return subprocess.run([os.environ["LAS_LOAD"], *args], input=file, capture_output=True, timeout=120)


class Examples(unittest.TestCase):
    def test_clean_file(self):
        run = load("samples/wrapped.las")
        self.assertEqual(run.returncode, 0)
        self.assertEqual(run.stdout, Path("samples/clean.las").read_bytes())
        self.assertEqual(
            run.stderr, b"samples/wrapped.las: line 37: STOP is 6400.000, but the last depth is 6500.500\n"
        )

    def test_curve(self):
        run = load("samples/clean.las", "RHOB")
        self.assertEqual((run.returncode, run.stderr), (0, b""))
        self.assertEqual(
            run.stdout,
            b"6500.500 2.4875\n6501.000 missing\n6501.500 missing\n6502.000 2.5500\n"
            b"gap from 6501.000 to 6501.500\n",
        )

    def test_refused_file(self):
        run = load("/dev/stdin", file=b"~C\nDEPT.M :\nGR.API :\n~A\n1 *****\n")
        self.assertEqual((run.returncode, run.stdout), (1, b""))
        self.assertEqual(
            run.stderr,
            b"/dev/stdin: line 5, value 2: a value is neither a number nor the missing-value marker\n",
        )

    def test_other_trouble(self):
        for args in [[], ["samples/absent.las"], ["samples"], ["samples/clean.las", "SP"]]:
            run = load(*args)
            self.assertEqual((run.returncode, run.stdout), (2, b""), args)
