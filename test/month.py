"""Writes the files for November 2026 in the current folder, and runs the built program on them."""

import os
import resource
import subprocess
from datetime import datetime, timedelta
from functools import cache
from pathlib import Path

HEADERS = {
    "network": "equipment,uplink,backup_uplinks",
    "subscribers": "subscriber,name,monthly_fee,tower,backup_towers",
    "tickets": "ticket,equipment,start,end",
    "maintenance": "notice,equipment,start,end,announced",
}


@cache
def stamp(minute):
    """Returns the time that's this many minutes into the month."""
    return f"{datetime(2026, 11, 1) + timedelta(minutes=minute):%Y-%m-%d %H:%M}"


def write(name, rows, has_dates=False):
    header = HEADERS[name] + (",service_start,service_end" if has_dates else "")
    Path(f"{name}.csv").write_text("\n".join([header, *rows]) + "\n")


def command(options="", month="2026-11"):
    return [os.environ["PROGRAM"], ".", month, *options.split()]


def run(options="", month="2026-11"):
    """Returns the program's processor time and its output."""
    before = resource.getrusage(resource.RUSAGE_CHILDREN).ru_utime
    output = subprocess.check_output(command(options, month), text=True)
    return resource.getrusage(resource.RUSAGE_CHILDREN).ru_utime - before, output
