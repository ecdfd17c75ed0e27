#!/usr/bin/env python3
"""Checks that on 16 million cells, a chain of 10,000 drains at most doubles the built program's
time and memory. The time is the processor's, which other work on the machine disturbs least."""
import pathlib
import random

from helpers import measure, store_files, write_store

SIZE, DRAINS = 4000, 10_000
PITS_ACROSS = SIZE // 20


def pitted_plain(rows, columns):
    """The map is a plain with a pit of 1 m3 in every square of 20 by 20 cells."""
    band = "".join(
        " ".join("1" if r == 2 and c % 20 == 2 else "2" for c in columns) + "\n" for r in range(20)
    )
    return band * (len(rows) // 20)


def write_chain():
    """Culverts lead from pit to pit, all over the map, and on to an outlet that's half full."""
    rng = random.Random(1)
    pits = [divmod(pit, PITS_ACROSS) for pit in rng.sample(range(PITS_ACROSS**2), DRAINS)]
    points = [f"{20 * column + 2.5},{-20 * row - 2.5}" for row, column in pits]
    lines = [f"c{i},culvert,{points[i]},{points[i + 1]},\n" for i in range(DRAINS - 1)]
    lines.append(f"end,outlet,{points[-1]},,,1.5\n")
    rng.shuffle(lines)
    pathlib.Path("chain.csv").write_text("name,kind,x,y,to_x,to_y,level_m\n" + "".join(lines))


def run(store, out, *options):
    """Returns the report, the seconds and the peak memory."""
    result = measure(store, out, *options)
    assert result.exit_code == 0, result.printed
    return pathlib.Path(out, "report.txt").read_text(), result.processor_seconds, result.peak_bytes


def compare(store, name):
    """Checks the answers and the memory, and returns the seconds without drains and with them."""
    report, plain_time, plain_memory = run(store, f"plain-{name}")
    assert f"Water: {PITS_ACROSS**2} m3\n" in report, report

    report, time, memory = run(store, f"drained-{name}", "--drains", "chain.csv")
    assert f"Water: {PITS_ACROSS**2 - DRAINS // 2} m3\n" in report, report
    assert f"Drains: {DRAINS} ({DRAINS - 1} drowned, 0 uncertain)\n" in report, report

    print(f"{store}: {time / plain_time:.2f} times the time, {memory / plain_memory:.2f} the memory")
    assert memory <= 2 * plain_memory
    return plain_time, time


write_chain()
for side in [200, SIZE]:
    store = f"tiles{side}"
    write_store(store, store_files((SIZE, SIZE), (side, side), pitted_plain))

    plain_time, time = compare(store, side)
    if time > 2 * plain_time:
        # A busy machine can make one run twice as slow as the next, so take the best of two.
        plain_again, again = compare(store, f"{side}-again")
        plain_time, time = min(plain_time, plain_again), min(time, again)
    assert time <= 2 * plain_time
