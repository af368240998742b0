"""Damages made-up logs, and checks the loader's salvage with a slow model of its rules."""
import random
import re
import unittest
from collections import Counter, namedtuple
from fractions import Fraction

from test_las_load import load

Head = namedtuple("Head", "is_wrapped width step stop null")
Line = namedtuple("Line", "number values")

CUSTOMARY = "-999.25"
JUNK = ["*****", "2,5", "NaN", "\xb0", "-", "1e"]


def number(word):
    return Fraction(word) if re.fullmatch(r"[-+]?(\d+\.?\d*|\.\d+)(e[-+]?\d+)?", word) else None


def values_of(row):
    return [value for line in row for value in line.values]


class Model:
    """A row or a piece is a list of lines."""

    def __init__(self, head, lines, is_unended):
        self.head, self.lines, self.is_unended = head, lines, is_unended
        self.marker = head.null or CUSTOMARY
        self.step = abs(number(head.step) or 0)

    def is_marker(self, word):
        return number(word) == number(self.marker)

    def depth(self, row):
        word = row[0].values[0]
        return None if number(word) is None or self.is_marker(word) or number(word) >= 10**15 else number(word)

    def a_step_apart(self, a, b):
        return None not in (a, b) and 0 < self.step / 2 <= abs(a - b) <= self.step * 3 / 2

    def in_step(self, row, other):
        return self.a_step_apart(self.depth(row), self.depth(other))

    def is_cut_off(self, row):
        if not self.is_unended or row[-1] != self.lines[-1] or self.head.width == 1:
            return False
        last = values_of(row)[-1]
        begins_like_marker = number(last) is not None and self.marker.replace(".", "").startswith(last.replace(".", ""))
        return begins_like_marker and not self.is_marker(last) or number(self.head.stop) not in (None, self.depth(row))

    def has_undeclared_marker(self, rows):
        return not self.head.null and any(self.is_marker(value) for row in rows for value in values_of(row))

    def counted(self):
        """The rows, if the values add up and each row has a depth."""
        rows = []
        for line in self.lines:
            if not rows or len(values_of(rows[-1])) >= self.head.width:
                rows.append([])
            rows[-1].append(line)
        if any(len(values_of(row)) != self.head.width or self.depth(row) is None for row in rows):
            return []
        return rows

    def are_joined(self, rows):
        return (
            not any(self.in_step(a, b) for a, b in zip(rows, rows[1:]))
            and all(any(self.a_step_apart(self.depth(row), number(line.values[0])) for line in row[1:]) for row in rows)
            and self.depth(rows[-1]) != number(self.head.stop)
        )

    def rebuilt(self):
        """The rows, if the file would be accepted but for unreadable readings."""
        rows = self.counted()
        pairs = list(zip(rows, rows[1:]))
        moves = [self.depth(b) - self.depth(a) for a, b in pairs]
        is_alone = [len(row[0].values) == 1 for row in rows]
        shows_starts = all(len(row) == 1 or len(row[0].values) == 1 < len(row[1].values) for row in rows)
        has_jump = any(len(row) > 1 and abs(move) > self.step * 3 / 2 for row, move in zip(rows, moves))
        faults = [
            is_alone[:1] == [True] and not all(is_alone),
            not shows_starts and min(moves, default=0) < 0 < max(moves, default=0),
            has_jump and any(self.in_step(a, b) for a, b in pairs),
            any(self.is_cut_off(row) for row in rows),
            self.has_undeclared_marker(rows),
        ]
        return None if any(faults) else rows

    def trusted_pieces(self):
        counts = [len(line.values) for line in self.lines] + [0]
        starts = [at for at, count in enumerate(counts) if count == self.head.width or count == 1 < counts[at + 1]]
        pieces = [self.lines[start:end] for start, end in zip(starts, starts[1:] + [None])]
        if not any(self.in_step(a, b) for a, b in zip(pieces, pieces[1:])):
            return
        if next(at for at, line in enumerate(self.lines) if number(line.values[0]) is not None) not in starts:
            return
        for before, piece, after in zip([None] + pieces, pieces, pieces[1:] + [None]):
            if before and len(values_of(before)) == self.head.width - 1:
                continue
            if self.in_step(piece, after) if after else self.depth(piece) == number(self.head.stop):
                yield piece

    def is_sound(self, row):
        readings = values_of(row)[1:]
        if len(readings) + 1 != self.head.width or self.depth(row) is None or self.is_cut_off(row):
            return False
        if any("\0" in reading for reading in readings):
            return False
        return not readings or any(number(reading) is not None for reading in readings)

    def kept_rows(self):
        """This is empty if the file is refused."""
        if self.head.is_wrapped and self.counted() and self.are_joined(self.counted()):
            return []
        rows = (self.rebuilt() or self.trusted_pieces()) if self.head.is_wrapped else [[line] for line in self.lines]
        kept = [row for row in rows if self.is_sound(row)]
        return [] if self.has_undeclared_marker(kept) else kept

    def reports(self, kept):
        for before, row in zip([None] + kept, kept + [None]):
            run = [line for line in self.lines if (not before or before[-1] < line) and (not row or line < row[0])]
            depths = [values_of(near)[0] for near in (before, row) if near]
            if run:
                lines = f"lines {run[0].number} to {run[-1].number}" if run[1:] else f"line {run[0].number}"
                place = "between depths" if before and row else "after depth" if before else "before depth"
                yield f"{lines}: dropped, {place} {' and '.join(depths)}"
            for at, value in enumerate(values_of(row or []), 1):
                if number(value) is None:
                    reading = f'"{ascii(value)[1:-1]}" at depth {depths[-1]}'
                    yield f"line {row[0].number}, value {at}: {reading} is unreadable, so it's a gap"


def make_log(rng):
    """Returns a header, and the values of each line."""
    shape = rng.choice([[1], [2], [4], [1, 1], [1, 2], [1, 3], [1, 2, 1], [1, 2, 2], [1, 2, 2, 1], [2, 1]])
    step = rng.choice([0.5, -0.5])
    depths = [100 + at * step for at in range(rng.randint(1, 8))]
    lines = []
    for depth in depths:
        readings = ["7", "2.50", "1e3", "-9999", f"{depth + 0.25}"] * 4 + [CUSTOMARY]
        values = iter([f"{depth}"] + rng.choices(readings, k=sum(shape)))
        lines += [[next(values) for _ in range(count)] for count in shape]

    def usually(value, *others):
        return rng.choice([f"{value}"] * 8 + list(others))

    is_wrapped = len(shape) > 1 or rng.random() < 0.3
    declared = usually(step, "0", "", "1"), usually(depths[-1], "", "99"), usually(CUSTOMARY, "", "-9999")
    width = sum(shape) * (2 if is_wrapped and rng.random() < 0.15 else 1)
    return Head(is_wrapped, width, *declared), lines


def damage(rng, lines):
    at = rng.randrange(len(lines))
    line = lines[at]
    word = rng.randrange(len(line) or 1)
    garbled = line[:word] + [rng.choice(JUNK + [CUSTOMARY, "1e15"])] + line[word + 1 :]
    added = rng.choice([[], ["#", "7"], ["RUN", "2"], ["2", "RUNS"], line])
    shortened, broken = line[:word] + line[word + 1 :], [line[:word], line[word:]]
    lines[at : at + 1] = rng.choice([[garbled], [garbled], [shortened], [line + ["8"]], broken, [added, line], [[]]])


def make_file(rng):
    """Returns a damaged file, and its model."""
    head, lines = make_log(rng)
    for _ in range(rng.randint(0, 3)):
        damage(rng, lines)
    data = "".join(" ".join(line) + "\n" for line in lines)
    data = data[: len(data) - rng.choice([0, 0, 1, rng.randrange(len(data))])]
    if data.strip() and rng.random() < 0.2:
        # The last value's last byte is spared, since zeros at the file's end are ignored.
        start, end = sorted(rng.choices(range(len(data.rstrip())), k=2))
        data = data[:start] + "\0" * (end - start) + data[end:]

    top = f"~V\nWRAP. {'YES' if head.is_wrapped else 'NO'} :\n~W\nSTOP.M {head.stop} :\nSTEP.M {head.step} :\n"
    top += f"NULL. {head.null} :\n~C\n" + "C.M :\n" * head.width + "~A\n"
    numbered = [Line(at, text.split()) for at, text in enumerate(data.split("\n"), top.count("\n") + 1)]
    data_lines = [line for line in numbered if line.values and not line.values[0].startswith("#")]
    is_unended = numbered[-1] in data_lines and not data.endswith(" ")
    return (top + data).encode("latin-1"), Model(head, data_lines, is_unended)


class DamagedLogs(unittest.TestCase):
    def check(self, file, model):
        run, plain = load("--salvage", "/dev/stdin", file=file), load("/dev/stdin", file=file)
        kept = model.kept_rows()
        reports = list(model.reports(kept))
        self.assertEqual(run.returncode, 1 if not kept else 3 if reports else 0, file)
        if not kept or plain.returncode == 0:
            self.assertEqual((run.returncode, run.stdout, run.stderr), (plain.returncode, plain.stdout, plain.stderr))
            return run.returncode

        self.assertEqual(re.findall(r"stdin: (.*(?:dropped|unreadable).*)", run.stderr.decode()), reports, file)

        top, data = run.stdout.decode().split("~A")
        rows = [values_of(row) for row in sorted(kept, key=model.depth)]
        self.assertEqual(
            [line.split() for line in data.splitlines()[1:]],
            [[model.marker if number(word) is None or model.is_marker(word) else word for word in row] for row in rows],
        )

        readings = sum(number(word) is None for row in rows for word in row)
        lines = len(model.lines) - sum(map(len, kept))
        summary = f"SALVAGED: unreadable readings {readings}, dropped lines {lines}\r\n"
        self.assertEqual(top.partition("~Other\r\n")[2], summary if reports else "", file)
        self.assertEqual(load("/dev/stdin", file=run.stdout).stdout, run.stdout)
        return run.returncode

    def test_small_logs(self):
        statuses = Counter()
        for seed in range(3000):
            with self.subTest(seed=seed):
                statuses[self.check(*make_file(random.Random(seed)))] += 1
        self.assertTrue(all(statuses[status] > 300 for status in (0, 1, 3)), statuses)
