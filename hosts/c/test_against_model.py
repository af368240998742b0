"""Makes up logs, and checks the loader's output with Python's own exact fractions.

The clean file is read here by the plain rules of LAS 2.0, with none of the library's leniency.
"""
import random
import re
import unittest
from decimal import Decimal, getcontext
from fractions import Fraction

from test_las_load import load

getcontext().prec = 100


def spell(rng, value):
    plain = f"{value:f}"
    return rng.choice([plain, f"{value:E}", f"{value:+f}", plain + ("00" if "." in plain else ".")])


def make_depths(rng):
    unit = Decimal(10) ** -rng.choice([0, 1, 4, 22])
    start, step = rng.randint(-5000, 5000), rng.randint(1, 2000) * unit
    depths = [start + at * step for at in range(rng.randint(1, 8))]
    flaw = rng.choice(["none", "none", "nudged", "repeated", "shuffled", "skipped"])
    if flaw == "nudged":
        depths[rng.randrange(len(depths))] += unit
    if flaw == "repeated":
        depths.insert(0, depths[0])
    if flaw == "shuffled":
        rng.shuffle(depths)
    if flaw == "skipped":
        at, skip = rng.randrange(len(depths)), rng.choice([step, step // (2 * unit) * unit + unit])
        depths[at:] = [depth + skip - rng.choice([0, unit]) for depth in depths[at:]]
    return depths[:: rng.choice([1, -1])]


def make_reading(rng, null):
    anything = Decimal(rng.randint(-(10**45), 10**45)).scaleb(-rng.randint(0, 60))
    return rng.choice([null, null + Decimal("1e-40"), -null, anything, Decimal(rng.randint(-9, 9))])


def wrap(rng, words):
    lines, rest = [words[0], " ".join(words[1:3])], words[3:]
    while rest:
        count = rng.randint(1, 3)
        lines.append(" ".join(rest[:count]))
        rest = rest[count:]
    return lines


def make_file(rng, declared, rows):
    """Returns the file, and the numbers of each row's lines."""
    is_wrapped = rng.random() < 0.5
    lines = ["~V", f"VERS. {rng.choice(['1.2', '2.0'])} :", f"WRAP. {'YES' if is_wrapped else 'NO'} :", "~W"]
    for name, value in declared.items():
        layout = rng.choice(["{}.M {} : Text", "{} . {}:", "{}. {} : a: b : c", "{} {} : Text.", "{}.M\t{}"])
        lines.append(layout.format(name, spell(rng, value)))
    lines += ["~C", "DEPT.M :"] + [f"C{at}.U :" for at in range(len(rows[0]) - 1)] + ["~A"]
    row_lines = []
    for row in rows:
        first, words = len(lines) + 1, [spell(rng, value) for value in row]
        lines += wrap(rng, words) if is_wrapped else [" ".join(words)]
        row_lines.append(range(first, len(lines) + 1))
    return rng.choice(["\n", "\r\n", "\r"]).join(lines).encode(), row_lines


def read_clean(file):
    head, data = file.decode().split("~A")
    items = {}
    for line in head.split("~Well\r\n")[1].split("~")[0].splitlines():
        name, rest = line.split(".", 1)
        items[name.strip()] = Fraction(rest.rsplit(":", 1)[0].split(" ", 1)[1])
    return items, [[Fraction(word) for word in line.split()] for line in data.splitlines()[1:]]


def could_go_on_to(word, number):
    """Whether more digits and an exponent could make this word the number."""
    digits = "".join(map(str, number.as_tuple().digits))
    endings = [""] if "E" in word else [digits[at:] for at in range(len(digits) + 1)]
    longer = [Decimal(word + ending) for ending in endings]
    return any(value.scaleb(number.adjusted() - value.adjusted()) == number for value in longer)


def steps_between(depths):
    return {after - before for before, after in zip(depths, depths[1:])}


def line_before_jump(step, depths, row_lines):
    """The first line of the earliest row that may have lost lines, or None."""
    if step == 0:
        return None
    steps = [abs(Fraction(after - before) / Fraction(step)) for before, after in zip(depths, depths[1:])]
    if not any(0.5 <= count <= 1.5 for count in steps):
        return None
    return next((lines[0] for count, lines in zip(steps, row_lines) if count > 1.5 and len(lines) > 1), None)


def look_joined(declared, depths, later_starts):
    """`later_starts` has, for each row, the numbers that begin its later lines."""
    step = abs(Fraction(declared["STEP"]))

    def in_step(a, b):
        return 0 < step / 2 <= abs(Fraction(a) - Fraction(b)) <= step * 3 / 2

    return (
        not any(map(in_step, depths, depths[1:]))
        and all(any(in_step(depth, start) for start in starts) for depth, starts in zip(depths, later_starts))
        and depths[-1] != declared["STOP"]
    )


class MadeUpLogs(unittest.TestCase):
    def assert_refused(self, file, message):
        run = load("/dev/stdin", file=file)
        self.assertEqual((run.returncode, run.stdout), (1, b""))
        self.assertRegex(run.stderr.decode(), message)

    def check(self, rng):
        depths = make_depths(rng)
        null = Decimal(rng.choice(["-99999", "-99999.25", "1e30"]))
        curve_count = rng.randint(2, 6)
        rows = [[depth] + [make_reading(rng, null) for _ in range(curve_count)] for depth in depths]
        declared = {
            "STRT": rng.choice([depths[0], depths[-1]]),
            "STOP": rng.choice([depths[-1], depths[-1] + 1]),
            "STEP": rng.choice([Decimal(0), Decimal(1), *steps_between(depths)]),
            "NULL": null,
        }
        file, row_lines = make_file(rng, declared, rows)

        # The file has no last line end, which leaves a reading that begins like the marker in doubt.
        if rows[-1][-1] != null and could_go_on_to(file.split()[-1].decode(), null):
            self.assert_refused(file, "may be cut off inside a missing-value marker")
            file += b"\n"

        # An honest file that looks as if it has lost lines is read once its STEP is 0.
        if line := line_before_jump(declared["STEP"], depths, row_lines):
            self.assert_refused(file, f"line {line}: .* lines may be lost there")
            file, declared["STEP"] = re.sub(rb"STEP[^\r\n]*", b"STEP.M 0 :", file), 0

        # One that looks cut off is read once its last line is ended.
        if declared["STOP"] != depths[-1] and not file.endswith(b"\n"):
            self.assert_refused(file, f"line {row_lines[-1][0]}: .* the file may be cut off")
            file += b"\n"

        # One whose rows look joined is read once its STEP is 0.
        later_starts = [[file.splitlines()[at - 1].split()[0].decode() for at in lines[1:]] for lines in row_lines]
        if look_joined(declared, depths, later_starts):
            self.assert_refused(file, f"line {row_lines[0][0]}: .* too many curves")
            file, declared["STEP"] = re.sub(rb"STEP[^\r\n]*", b"STEP.M 0 :", file), 0

        run = load("/dev/stdin", file=file)
        self.assertEqual(run.returncode, 0, run.stderr)
        self.assertEqual(b"STRT is" in run.stderr, declared["STRT"] != depths[0])
        self.assertEqual(b"STOP is" in run.stderr, declared["STOP"] != depths[-1])
        step_is_wrong = declared["STEP"] != 0 and bool(steps_between(depths) - {declared["STEP"]})
        self.assertEqual(b"STEP is" in run.stderr, step_is_wrong)

        expected = sorted(([Fraction(value) for value in row] for row in rows), key=lambda row: row[0])
        steps = steps_between([row[0] for row in expected])
        step = steps.pop() if len(steps) == 1 else 0
        items = {"STRT": min(depths), "STOP": max(depths), "STEP": step, "NULL": null}
        self.assertEqual(read_clean(run.stdout), (items, expected))

        curve = rng.randrange(curve_count)
        printed = load("/dev/stdin", f"C{curve}", file=file).stdout.decode().splitlines()
        samples = [line.split() for line in printed if not line.startswith("gap")]
        self.assertEqual(
            [(Fraction(depth), None if value == "missing" else Fraction(value)) for depth, value in samples],
            [(row[0], None if row[curve + 1] == null else row[curve + 1]) for row in expected],
        )

        self.check_chosen_marker(rng, file, rows, row_lines, items)

    def check_chosen_marker(self, rng, file, rows, row_lines, items):
        null = items["NULL"]
        chosen = rng.choice([null, Decimal("-999.25"), Decimal(rng.randint(-9, 9)), rng.choice(rng.choice(rows))])
        marker = spell(rng, chosen)
        run = load("--null", marker, "/dev/stdin", file=file)
        places = [
            f"line {lines[0]}, value {row.index(chosen) + 1}: "
            for row, lines in zip(rows, row_lines)
            if chosen != null and chosen in row
        ]
        if len(marker) > 24 or places:
            self.assertEqual((run.returncode, run.stdout), (2, b""))
            self.assertIn("24 characters" if len(marker) > 24 else places[0], run.stderr.decode().splitlines()[-1])
            return

        marked = [[Fraction(chosen if value == null else value) for value in row] for row in rows]
        self.assertEqual(run.returncode, 0)
        self.assertEqual(read_clean(run.stdout), (items | {"NULL": chosen}, sorted(marked, key=lambda row: row[0])))

    def test_small_logs(self):
        for seed in range(1000):
            with self.subTest(seed=seed):
                self.check(random.Random(seed))

    def test_large_log(self):
        # 100,000 wrapped rows of 20 curves, logged upward, in about 20 MB.
        rows = [
            [f"{at * Decimal('0.1524')}"] + [f"{at}.{curve:03}" for curve in range(20)]
            for at in range(100_000)
        ]
        lines = ["~V", "WRAP. YES :", "~C", "DEPT.M :"] + [f"C{at}. :" for at in range(20)] + ["~A"]
        for row in reversed(rows):
            lines += [row[0], " ".join(row[1:8]), " ".join(row[8:15]), " ".join(row[15:])]

        run = load("/dev/stdin", file="\n".join(lines).encode())
        head, data = run.stdout.decode().split("~A")
        self.assertRegex(head, r"STEP +\.M +0\.1524 +:")
        self.assertTrue([line.split() for line in data.splitlines()[1:]] == rows)
