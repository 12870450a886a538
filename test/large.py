#!/usr/bin/env python3
"""Runs the built program on a large provider's month, and checks each subscriber's minutes,
credits, timeline and steps. It does so without service dates, then with them, and then with
--ignore-under too.

The check shares only the scale's figures with the program: it keeps a month as an integer with a bit
for each minute. An argument multiplies the sizes, for timing by hand.
"""

import random
import re
import subprocess
import sys
import time
from collections import Counter, namedtuple
from fractions import Fraction
from functools import cache, lru_cache, reduce
from itertools import groupby
from operator import and_, or_
from pathlib import Path
from runpy import run_path

from month import command, stamp, write

OLD_MODULE = run_path(str(Path(__file__).resolve().parent.parent / "legacy/outage_credits.py"))
SCALE = [(minutes, *Fraction(str(percent)).as_integer_ratio()) for minutes, percent in OLD_MODULE["SCALE"]]
TIMES = int(sys.argv[1]) if len(sys.argv) > 1 else 1
BACKBONE, TOWERS, SUBSCRIBERS, TICKETS = (n * TIMES for n in (100, 900, 50_000, 5_000))
MINUTES = 30 * 24 * 60
TWO_DAYS = 48 * 60
WHOLE_MONTH = (1 << MINUTES) - 1
rng = random.Random(1)

# The backbone is rings of ten, which carry service both ways. The first uplink is the main one.
uplinks = {}
for n in range(BACKBONE):
    first, last = n % 10 == 0, n % 10 == 9
    uplinks[f"b{n}"] = ["internet" if first else f"b{n - 1}", "internet" if last else f"b{n + 1}"]
for n in range(TOWERS):
    backups = [f"t{rng.randrange(TOWERS)}"] if n % 3 == 0 else []
    uplinks[f"t{n}"] = [f"b{rng.randrange(BACKBONE)}", *backups]


def draw_towers():
    n = rng.randrange(TOWERS)
    return (f"t{n}", f"t{(n + 1) % TOWERS}")[: rng.choice([1, 1, 2])]


accesses = [draw_towers() for _ in range(SUBSCRIBERS)]

tickets = []
for name in rng.choices(list(uplinks), k=TICKETS):
    start = rng.randrange(-600, MINUTES)
    tickets.append((name, start, start + rng.randrange(600)))
windows = [(name, start - 10, start + 120) for name, start, _ in tickets[::10]]
announcements = [start - rng.choice([0, TWO_DAYS - 1, TWO_DAYS, TWO_DAYS, 9999]) for _, start, _ in windows]

# Some towers were down from the announcement on, under two tickets that may have a minute between.
for (name, start, end), announced in list(zip(windows, announcements))[::10]:
    if name.startswith("t") and announced < start:
        cut = rng.randrange(announced, start)
        tickets += [(name, cut + rng.randrange(2), end), (name, announced, cut)]


def draw_fee():
    """Most pay a listed price, and some have their own."""
    return rng.choice([2999, 2999, 6500, 12_000, rng.randrange(100_000)])


# A start or an end of None is no bound.
Row = namedtuple("Row", "who towers fee start end")
undated_rows = [Row(n, towers, draw_fee(), None, None) for n, towers in enumerate(accesses)]

# One subscriber in five has up to four periods, and no service in some of them.
dated_rows = []
for row in undated_rows:
    cuts = rng.sample(range(-9999, MINUTES + 9999), rng.randint(1, 3) if row.who % 5 == 0 else 0)
    bounds = [None, *sorted(cuts), None]
    for start, end in zip(bounds, bounds[1:]):
        if not cuts or rng.randrange(4):
            dated_rows.append(Row(row.who, rng.choice([row.towers, draw_towers()]), draw_fee(), start, end))
rng.shuffle(dated_rows)

write("network", (f"{name},{main},{';'.join(backups)}" for name, (main, *backups) in uplinks.items()))
write("tickets", (f"T{n},{name},{stamp(start)},{stamp(end)}" for n, (name, start, end) in enumerate(tickets)))
write("maintenance", (f"M{n},{name},{stamp(start)},{stamp(end)},{stamp(announcements[n])}"
                      for n, (name, start, end) in enumerate(windows)))


def covered(spans):
    bits = dict.fromkeys(uplinks, 0)
    for name, start, end in spans:
        bits[name] |= (1 << max(end, 0)) - (1 << max(start, 0))
    return bits


def online_minutes(failed):
    online = {"internet": WHOLE_MONTH, **dict.fromkeys(uplinks, 0)}
    before = None
    while online != before:
        before = dict(online)
        for name in uplinks:
            for uplink in uplinks[name]:
                online[name] |= online[uplink] & ~failed[name]
    return online


def standing(window, announced):
    name, start, _ = window
    if start - announced < TWO_DAYS:
        return "late"
    down = {minute for each, first, end in tickets if each == name for minute in range(first, end)}
    return "already down" if down.issuperset(range(announced, start + 1)) else "counts"


standings = list(map(standing, windows, announcements))
failed = covered(tickets)
excused = covered(window for window, its in zip(windows, standings) if its == "counts")
online = online_minutes(failed)
online_but_for_work = online_minutes({name: failed[name] & ~excused[name] for name in uplinks})
online_by_notices = online_minutes(excused)


def main_route(name):
    return [] if name == "internet" else [name, *main_route(uplinks[name][0])]


@cache
def history(*towers):
    """Returns the minutes of each kind of timeline line, and the main route's failed, old and changed minutes."""
    route = main_route(towers[0])
    off_route = WHOLE_MONTH & reduce(or_, (failed[name] for name in route))
    connected = reduce(or_, (online[tower] for tower in towers))
    but_for_work = reduce(or_, (online_but_for_work[tower] for tower in towers))
    unwarned = reduce(or_, (online_by_notices[tower] for tower in towers))
    backup, maintenance = off_route & connected, but_for_work & ~connected & ~unwarned
    down = WHOLE_MONTH & ~connected & ~maintenance

    spans = [(start, end) for name, start, end in tickets if name in route]
    in_month = sum(max(min(end, MINUTES) - max(start, 0), 0) for start, end in spans)
    changes = {
        "Ticket time after the month ended": -sum(max(end - MINUTES, 0) for _, end in spans),
        "Tickets opened before the month": sum(max(end, 0) for start, end in spans if start < 0),
        "Overlapping tickets counted once": off_route.bit_count() - in_month,
    }
    old = sum(end - start for start, end in spans if start >= 0)
    return {"on backup": backup, "maintenance": maintenance, "down": down}, off_route, old, changes


def minutes_of(row):
    start, end = max(row.start or 0, 0), MINUTES if row.end is None else max(row.end, 0)
    return WHOLE_MONTH & ((1 << end) - 1) & -(1 << start)


@lru_cache(maxsize=4 * TOWERS)
def in_long_runs(bits, length):
    """Keeps the minutes that are in some unbroken run of this length."""
    starts = reduce(and_, (bits >> n for n in range(length)))
    return reduce(or_, (starts << n for n in range(length)))


def account(rows, threshold):
    """`rows` are those that count, in order of time."""
    _, last_failed, old, changes = history(*rows[-1].towers)
    timeline, in_service, moved, fee_minutes = Counter(), 0, 0, 0
    for row in rows:
        lines, own_failed, _, _ = history(*row.towers)
        minutes = minutes_of(row)
        for service, bits in lines.items():
            timeline[service] |= bits & minutes
        in_service |= minutes
        fee_minutes += row.fee * minutes.bit_count()
        if row is not rows[-1]:
            moved += (own_failed & minutes).bit_count() - (last_failed & minutes).bit_count()

    credited = in_long_runs(timeline["down"], threshold or 1)
    timeline["down"], timeline["too short"] = credited, timeline["down"] & ~credited
    changes = changes | {
        "Not in service at the time": -(last_failed & ~in_service).bit_count(),
        "On another tower at the time": moved,
        "Connected by a backup path": -timeline["on backup"].bit_count(),
        "Announced maintenance": -timeline["maintenance"].bit_count(),
        f"Outages under {threshold} min": -timeline["too short"].bit_count(),
    }
    return timeline, old, changes, timeline["down"].bit_count(), (fee_minutes + MINUTES // 2) // MINUTES


def credit(minutes, fee):
    _, percent, divisor = max((band for band in SCALE if band[0] <= minutes), default=(0, 0, 1))
    return (2 * fee * percent + 100 * divisor) // (200 * divisor)


def signed(amount):
    return f"{amount:+,}" if amount else "0"


def steps(old, changes, new, fee, month_fee):
    yield f"Old calculation {old:,} min KSh {credit(old, fee):,}"
    total = old
    for reason, change in changes.items():
        if change:
            yield f"{reason} {change:+,} min {signed(credit(total + change, fee) - credit(total, fee))}"
            total += change
    if month_fee != fee:
        yield f"Month's fee of KSh {month_fee:,} {signed(credit(new, month_fee) - credit(new, fee))}"
    yield f"New calculation {new:,} min KSh {credit(new, month_fee):,}"


LINE = re.compile(r" +2026-11-(\d\d) (\d\d):(\d\d) to .*? ([\d,]+) min +(on backup|maintenance|down|too short) +T")


@lru_cache(maxsize=4 * TOWERS)
def read_timeline(text):
    bits = {"on backup": 0, "maintenance": 0, "down": 0, "too short": 0}
    previous_end = 0
    for line in text.splitlines():
        day, hour, minute, length, service = LINE.match(line).groups()
        start = (int(day) - 1) * 24 * 60 + int(hour) * 60 + int(minute)
        assert start >= previous_end, line
        previous_end = start + int(length.replace(",", ""))
        bits[service] |= (1 << previous_end) - (1 << start)
    return bits


def unpadded(text):
    return [" ".join(line.split()) for line in text.splitlines()]


def blocks(stream):
    """Yields the text between blank lines, since the whole output may be too large to hold."""
    for is_blank, lines in groupby(stream, lambda line: line == "\n"):
        if not is_blank:
            yield "".join(lines)


STATEMENT = re.compile(
    r"(.*)\n(?:  Service\n((?:    .*\n)+))?"
    r"(?:  No outages\n|  Timeline\n((?:    .*\n)+)  Tickets and notices\n(?:    .*\n)+)"
    r"  Credit\n((?:    .*\n)+)"
)


def subscriber_line(row, has_dates):
    main, *backups = row.towers
    dates = ["" if at is None else stamp(at) for at in (row.start, row.end) if has_dates]
    return ",".join([f"S{row.who}", "Name", str(row.fee), main, ";".join(backups), *dates])


def check(listed, has_dates, threshold=None):
    """Returns the reasons that were given."""
    write("subscribers", (subscriber_line(row, has_dates) for row in listed), has_dates)

    # Checking the output takes longer than printing it, so the timed run is a separate one.
    options = f"--ignore-under {threshold}" if threshold else ""
    began = time.monotonic()
    subprocess.run(command(options), stdout=subprocess.DEVNULL, check=True)
    print(f"{len(listed):,} rows, {'with' if has_dates else 'without'} dates, and {TICKETS:,} tickets"
          f" took {time.monotonic() - began:.1f} s", options)

    subscribers = {row.who: [] for row in listed}
    for row in sorted(filter(minutes_of, listed), key=lambda row: row.start or 0):
        subscribers[row.who].append(row)

    program = subprocess.Popen(command(options), stdout=subprocess.PIPE, text=True)
    printed = blocks(program.stdout)
    table, old_total, new_total, reasons_seen = [], 0, 0, set()
    for n, rows in subscribers.items():
        if not rows:
            continue
        timeline, old, changes, new, month_fee = account(rows, threshold)
        fee = rows[-1].fee
        old_credit, new_credit = credit(old, fee), credit(new, month_fee)
        old_total += old_credit
        new_total += new_credit
        table.append(f"S{n} Name {month_fee:,} {old:,} {new:,} {old_credit:,} {new_credit:,} {signed(new_credit - old_credit)}")
        reasons_seen.update(reason for reason, change in changes.items() if change)
        if old or any(timeline.values()):
            heading, service, lines, credit_lines = STATEMENT.fullmatch(next(printed)).groups("")
            assert heading == f"S{n} Name, KSh {fee:,} a month", heading
            assert service.count("\n") == sum(minutes_of(row) != WHOLE_MONTH for row in rows), heading
            assert read_timeline(lines) == timeline, heading
            assert unpadded(credit_lines) == list(steps(old, changes, new, fee, month_fee)), heading

    table.append(f"Total {old_total:,} {new_total:,} {signed(new_total - old_total)}")
    (comparison,) = printed
    assert program.wait() == 0
    for row, expected in zip(unpadded(comparison)[2:], table, strict=True):
        assert row == expected, (row, expected)
    return reasons_seen


# The month has to be varied enough to show a mistake.
assert len(check(undated_rows, has_dates=False)) == 5
assert len(check(dated_rows, has_dates=True)) == 7
assert len(check(dated_rows, has_dates=True, threshold=60)) == 8
assert len({history(*towers)[0]["down"].bit_count() for towers in accesses}) > 100
assert len(set(standings)) == 3
