#!/usr/bin/env python3
"""Runs the built program on a large provider's month, and checks every subscriber's minutes.

The check shares nothing with the program: it keeps a month as an integer with a bit for each minute.
An argument multiplies the sizes, for timing by hand.
"""

import os
import random
import subprocess
import sys
import time
from datetime import datetime, timedelta
from functools import cache

SCALE = int(sys.argv[1]) if len(sys.argv) > 1 else 1
BACKBONE, TOWERS, SUBSCRIBERS, TICKETS = (n * SCALE for n in (100, 900, 50_000, 5_000))
MINUTES = 30 * 24 * 60
WHOLE_MONTH = (1 << MINUTES) - 1
rng = random.Random(1)


def stamp(minute):
    return f"{datetime(2026, 11, 1) + timedelta(minutes=minute):%Y-%m-%d %H:%M}"


def write(name, header, rows):
    with open(f"{name}.csv", "w") as file:
        file.write("\n".join([header, *(",".join(map(str, row)) for row in rows)]) + "\n")


# The backbone is rings of ten, which carry service both ways. The first uplink is the main one.
uplinks = {}
for n in range(BACKBONE):
    first, last = n % 10 == 0, n % 10 == 9
    uplinks[f"b{n}"] = ["internet" if first else f"b{n - 1}", "internet" if last else f"b{n + 1}"]
for n in range(TOWERS):
    backups = [f"t{rng.randrange(TOWERS)}"] if n % 3 == 0 else []
    uplinks[f"t{n}"] = [f"b{rng.randrange(BACKBONE)}", *backups]

subscribers = []
for _ in range(SUBSCRIBERS):
    n = rng.randrange(TOWERS)
    subscribers.append([f"t{n}", f"t{(n + 1) % TOWERS}"][: rng.choice([1, 1, 2])])

tickets = []
for name in rng.choices(list(uplinks), k=TICKETS):
    start = rng.randrange(-600, MINUTES)
    tickets.append((name, start, start + rng.randrange(600)))
windows = [(name, start - 10, start + 120) for name, start, _ in tickets[::10]]

write("network", "equipment,uplink,backup_uplinks",
      ((name, main, ";".join(backups)) for name, (main, *backups) in uplinks.items()))
write("subscribers", "subscriber,name,monthly_fee,tower,backup_towers",
      ((f"S{n}", "Name", 2999, main, ";".join(backups)) for n, (main, *backups) in enumerate(subscribers)))
write("tickets", "ticket,equipment,start,end",
      ((f"T{n}", name, stamp(start), stamp(end)) for n, (name, start, end) in enumerate(tickets)))
write("maintenance", "notice,equipment,start,end,announced",
      ((f"M{n}", name, stamp(start), stamp(end), stamp(-9999)) for n, (name, start, end) in enumerate(windows)))


def covered(spans):
    bits = dict.fromkeys(uplinks, 0)
    for name, start, end in spans:
        bits[name] |= (1 << max(end, 0)) - (1 << max(start, 0))
    return bits


failed, excused = covered(tickets), covered(windows)
online = {"internet": WHOLE_MONTH, **dict.fromkeys(uplinks, 0)}
before = None
while online != before:
    before = dict(online)
    for name in uplinks:
        for uplink in uplinks[name]:
            online[name] |= online[uplink] & ~(failed[name] & ~excused[name])


@cache
def down_minutes(*towers):
    bits = 0
    for tower in towers:
        bits |= online[tower]
    return MINUTES - bits.bit_count()


began = time.monotonic()
with subprocess.Popen([os.environ["PROGRAM"], ".", "2026-11"], stdout=subprocess.PIPE) as program:
    for line in program.stdout:
        if line.startswith(b"Subscriber "):
            break
    rows = [line.split() for line in program.stdout if line.startswith(b"S")]
print(f"{SUBSCRIBERS:,} subscribers and {TICKETS:,} tickets took {time.monotonic() - began:.1f} s")

assert program.returncode == 0
printed = [int(row[4].replace(b",", b"")) for row in rows]
assert printed == [down_minutes(*towers) for towers in subscribers]
assert len(set(printed)) > 100
