#!/usr/bin/env python3
"""Checks that a long timeline costs about as much to print, byte for byte, as a short one.

A link that keeps dropping has thousands of tickets, on the timeline of every tower behind it. This
compares processor times on one machine, so a slow or busy machine passes too.
"""

from month import run, stamp, write


def seconds_per_byte(cause, count, towers):
    spans = [f"{stamp(2 * n)},{stamp(2 * n + 1)}" for n in range(count)]
    long_outage = f"T,fibre,{stamp(0)},{stamp(2 * count)}"
    tickets, notices = {
        "main link": ([f"T,fibre,{span}" for span in spans], []),
        "backup link": ([long_outage, *(f"T,microwave,{span}" for span in spans)], []),
        "maintenance": ([long_outage], [f"M,fibre,{span},{stamp(-48 * 60)}" for span in spans]),
    }[cause]
    backup = "microwave" if cause == "backup link" else ""
    write("network", ["fibre,internet,", "microwave,internet,", *(f"t{n},fibre,{backup}" for n in range(towers))])
    write("subscribers", (f"S{n},Name,2999,t{n}," for n in range(towers)))
    write("tickets", tickets)
    write("maintenance", notices)

    seconds, output = run()
    assert output.count(" 1 min  down ") == count * towers
    return (seconds - run("--summary")[0]) / len(output)


ratios = {
    cause: round(seconds_per_byte(cause, 10_000, towers=30) / seconds_per_byte(cause, 250, towers=1200), 1)
    for cause in ["main link", "backup link", "maintenance"]
}
print(f"A long timeline's cost for each byte, over a short one's: {ratios}")
assert max(ratios.values()) < 4
