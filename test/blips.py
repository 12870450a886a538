#!/usr/bin/env python3
"""Checks that a month with many blips takes seconds, whatever its shape. The evenly spread months have
their minutes checked too.

The limit is ten seconds of the program's processor time, which leaves out its Python module's. It's
raised on a machine that's slow to read the same files for December, when nothing failed.
"""

import random
from collections import defaultdict
from statistics import median

from month import run, stamp, write

TOWERS, SUBSCRIBERS = 900, 50_000
SUMMARY, LOOKUP = "--summary --ignore-under 5", "--subscriber S7"


def write_network(has_routers, backup_of):
    """Returns what each subscriber connects to."""
    towers = [f"t{n},core,{backup_of(n)}" for n in range(TOWERS)]
    routers = [f"r{n},t{n % TOWERS}," for n in range(SUBSCRIBERS) if has_routers]
    write("network", ["core,internet,", "core2,internet,", *towers, *routers])
    return [f"r{n}" if has_routers else f"t{n % TOWERS}" for n in range(SUBSCRIBERS)]


def write_tickets(blips):
    write("tickets", (f"T{n},{name},{stamp(start)},{stamp(start + 3)}" for n, (name, start) in enumerate(blips)))


def write_even_month(has_routers, backup):
    """Returns the starts of each subscriber's blips."""
    ends = write_network(has_routers, lambda _: backup)
    write("subscribers", (f"S{n},Name,3000,{end}," for n, end in enumerate(ends)))
    write("maintenance", [])
    count, spread = (100_000, SUBSCRIBERS) if has_routers else (324_000, TOWERS)
    blips = [(ends[n % spread], n * 7919 % 43_190) for n in range(count)]
    write_tickets(blips)
    starts = defaultdict(list)
    for name, start in blips:
        starts[name].append(start)
    return [starts[end] for end in ends]


def write_drawn_month(rng, has_routers, backup_of):
    """Blips fall on any equipment. Some are announced, and some subscribers move or have a backup."""
    ends = write_network(has_routers, backup_of)
    rows = []
    for n, end in enumerate(ends):
        moved = stamp(rng.randrange(43_200))
        terms = rng.choices([
            [f"{end},,,"], [f"{end},t{(n + 1) % TOWERS},,"], [f"{end},,,{moved}", f"{rng.choice(ends)},,{moved},"],
        ], weights=[8, 1, 1])[0]
        rows += (f"S{n},Name,3000,{term}" for term in terms)
    write("subscribers", rows, has_dates=True)

    equipment = ["core", "core2", *(f"t{n}" for n in range(TOWERS)), *(ends if has_routers else [])]
    blips = [(name, rng.randrange(43_200)) for name in rng.choices(equipment, k=150_000)]
    write_tickets(blips)
    write("maintenance",
          (f"M,{name},{stamp(start)},{stamp(start + 2)},{stamp(-9999)}" for name, start in blips[::10]))


def old_and_new_minutes(starts, ignore_under):
    down = {start + n for start in starts for n in range(3)}
    runs = [range(first, first + ignore_under) for first in down]
    return 3 * len(starts), len({minute for each in runs if down.issuperset(each) for minute in each})


def printed_minutes(output):
    rows = (line.replace(",", "").split() for line in output.split("Difference\n")[1].splitlines()[:-1])
    return {int(row[0][1:]): (int(row[3]), int(row[4])) for row in rows}


def run_in_time(title, options):
    seconds, output = run(options)
    print(f"{title}, with {options or 'every statement'}: {seconds:.1f} s, of {LIMIT:.1f}", flush=True)
    assert seconds < LIMIT
    return output


write_even_month(has_routers=True, backup="")

# December takes 0.21 s on the machine that the ten seconds are for. One run is too noisy to go by.
LIMIT = max(10, 47 * median(run(SUMMARY, month="2026-12")[0] for _ in range(5)))

for has_routers in [True, False]:
    for backup in ["", "core2"]:
        title = f"Blips on {'routers' if has_routers else 'towers'}, backed up by {backup or 'nothing'}"
        starts = write_even_month(has_routers, backup)
        summary = printed_minutes(run_in_time(title, SUMMARY))
        assert len(summary) == SUBSCRIBERS
        for n in range(0, SUBSCRIBERS, 97):
            assert summary[n] == old_and_new_minutes(starts[n], 5), (title, n)
        assert printed_minutes(run_in_time(title, LOOKUP)) == {7: old_and_new_minutes(starts[7], 1)}, title

rng = random.Random(1)
for has_routers, backups, backup_of, options in [
    (True, "a second core", lambda _: "core2", ""),
    (True, "one other tower", lambda n: f"t{n ^ 1}", SUMMARY),
    (True, "a ring of towers", lambda n: f"t{(n + 1) % TOWERS}", SUMMARY),
    (False, "drawn towers", lambda _: f"core2;t{rng.randrange(TOWERS)};t{rng.randrange(TOWERS)}", SUMMARY),
]:
    write_drawn_month(rng, has_routers, backup_of)
    run_in_time(f"Drawn blips {'with' if has_routers else 'without'} routers, backed up by {backups}", options)
