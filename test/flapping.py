#!/usr/bin/env python3
"""Checks that a long timeline costs about as much to print, byte for byte, as a short one.

A link that keeps dropping has thousands of tickets, on the timeline of every tower behind it. This
compares processor times on one machine, so a slow or busy machine passes too.
"""

import os
import resource
import subprocess
from datetime import datetime, timedelta
from pathlib import Path


def stamp(minute):
    return f"{datetime(2026, 11, 1) + timedelta(minutes=minute):%Y-%m-%d %H:%M}"


def write(name, header, rows):
    Path(f"{name}.csv").write_text("\n".join([header, *rows]) + "\n")


def run(*options):
    """Returns the program's processor time and its output."""
    before = resource.getrusage(resource.RUSAGE_CHILDREN).ru_utime
    output = subprocess.check_output([os.environ["PROGRAM"], ".", "2026-11", *options])
    return resource.getrusage(resource.RUSAGE_CHILDREN).ru_utime - before, output


def seconds_per_byte(drops, towers):
    spans = [f"{stamp(2 * n)},{stamp(2 * n + 1)}" for n in range(drops)]
    write("network", "equipment,uplink,backup_uplinks",
          ["fibre,internet,", *(f"t{n},fibre," for n in range(towers))])
    write("subscribers", "subscriber,name,monthly_fee,tower,backup_towers",
          (f"S{n},Name,2999,t{n}," for n in range(towers)))
    write("tickets", "ticket,equipment,start,end", (f"T,fibre,{span}" for span in spans))
    write("maintenance", "notice,equipment,start,end,announced", [])

    seconds, output = run()
    assert output.count(b"1 min  down  T\n") == drops * towers
    return (seconds - run("--summary")[0]) / len(output)


ratio = seconds_per_byte(drops=16_000, towers=20) / seconds_per_byte(drops=250, towers=1280)
print(f"A long timeline costs {ratio:.1f} times as much for each byte")
assert ratio < 4
