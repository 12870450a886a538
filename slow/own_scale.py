#!/usr/bin/env python3
"""Replaces the scale in a copy of the project, as README.md says to, and releases that copy.

It runs stet, and takes minutes, so run it by hand.
"""

import re
import shutil
import subprocess
import tempfile
from contextlib import contextmanager
from pathlib import Path

PROJECT = Path(__file__).resolve().parent.parent
MODULE = "legacy/outage_credits.py"


@contextmanager
def edited(*edits):
    """Yields a copy of the project. Each edit is a pattern in the module, and what replaces it."""
    with tempfile.TemporaryDirectory() as folder:
        copy = Path(folder, "project")
        shutil.copytree(PROJECT, copy, ignore=shutil.ignore_patterns(".git", "out", "tmp"))
        source = (copy / MODULE).read_text()
        for pattern, replacement in edits:
            source, count = re.subn(pattern, replacement, source)
            assert count == 1, pattern
        (copy / MODULE).write_text(source)
        yield copy


def run(copy, *command):
    return subprocess.run(command, cwd=copy, stdout=subprocess.PIPE, stderr=subprocess.STDOUT, text=True)


def expect_success(copy, *command):
    result = run(copy, *command)
    assert result.returncode == 0, result.stdout
    return result.stdout


with edited((r"\(60, 5\)", "(60, 3)")) as copy:
    expect_success(copy, "stet", "release", "-o", "out/outage-credits")
    shown = expect_success(copy, "out/outage-credits", "sample", "2026-11", "--subscriber", "S-101")
    assert re.search(r"New calculation +230 min +KSh +90\n", shown), shown
