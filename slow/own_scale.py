#!/usr/bin/env python3
"""Replaces the scale in a copy of the project, as README.md says to, and checks that the one
edit is enough: the tests pass with any scale, and still fail for a mistake in how it's applied.

It runs stet, and takes minutes, so run it by hand.
"""

import random
import re
import shutil
import subprocess
import tempfile
from contextlib import contextmanager
from pathlib import Path

PROJECT = Path(__file__).resolve().parent.parent
MODULE = "legacy/outage_credits.py"


@contextmanager
def edited(*edits):
    """Yields a copy of the project. Each edit is a pattern in the module, and what replaces it."""
    with tempfile.TemporaryDirectory() as folder:
        copy = Path(folder, "project")
        shutil.copytree(PROJECT, copy, ignore=shutil.ignore_patterns(".git", "out", "tmp"))
        source = (copy / MODULE).read_text()
        for pattern, replacement in edits:
            source, count = re.subn(pattern, replacement, source)
            assert count == 1, pattern
        (copy / MODULE).write_text(source)
        yield copy


def run(copy, *command):
    return subprocess.run(command, cwd=copy, stdout=subprocess.PIPE, stderr=subprocess.STDOUT, text=True)


def expect_success(copy, *command):
    result = run(copy, *command)
    assert result.returncode == 0, result.stdout
    return result.stdout


def expect_caught(*edits):
    print(edits[-1][1], flush=True)
    with edited(*edits) as copy:
        result = run(copy, "stet", "test", "src/legacy.tests")
        assert result.returncode != 0 and re.search(r"legacy\.tests:\d+: failed", result.stdout), result.stdout


with edited((r"\(60, 5\)", "(60, 3)")) as copy:
    expect_success(copy, "stet", "release", "-o", "out/outage-credits")
    shown = expect_success(copy, "out/outage-credits", "sample", "2026-11", "--subscriber", "S-101")
    assert re.search(r"New calculation +230 min +KSh +90\n", shown), shown


def with_scale(bands):
    return r"(?ms)^SCALE = \[.*?^\]", f"SCALE = {bands}"


def draw_scale(rng):
    count = rng.randint(2, 12)
    thresholds, shares = rng.sample(range(1, 50_000), count), rng.sample(range(101), count)
    return list(zip(sorted(thresholds, reverse=True), sorted(shares, reverse=True)))


rng = random.Random(1)
OWN = [(10_000, 75), (301, 33), (45, 3)]
for bands in [
    OWN,
    [(1, 100)],
    [(500, 0)],
    [(90, 40), (89, 40), (0, 1)],
    [(30, 2.5), (1.5 * 60, 12.3), (600, 100 / 3)],
    draw_scale(rng),
    draw_scale(rng),
]:
    print(bands, flush=True)
    with edited(with_scale(bands)) as copy:
        expect_success(copy, "stet", "test", "--scripts")

# A release doesn't run the scripts, so these have to be caught without them.
for mistake in [
    ("minutes >= threshold", "minutes > threshold"),
    ("minutes >= threshold", "minutes + 1 >= threshold"),
    (r"\+ 50\)", "+ 49)"),
    (r"\+ 50\)", "+ 51)"),
]:
    expect_caught(with_scale(OWN), mistake)

expect_caught(with_scale([(600, 10), (60, 50)]))
expect_caught(with_scale([(60, 101)]))
