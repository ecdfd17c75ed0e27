#!/usr/bin/env python3
"""Checks that on 16 million cells, a chain of 10,000 drains at most doubles the built program's
time and memory. The time is the processor's, which other work on the machine disturbs least."""
import hashlib
import json
import os
import pathlib
import random
import subprocess

SIZE, DRAINS = 4000, 10_000
PITS_ACROSS = SIZE // 20


def write_store(store, side):
    """The map is a plain with a pit of 1 m3 in every square of 20 by 20 cells."""
    body = "".join(
        " ".join("1" if r % 20 == 2 and c % 20 == 2 else "2" for c in range(side)) + "\n"
        for r in range(20)
    ).encode()
    store.mkdir()
    checksums = ""
    for row in range(SIZE // side):
        for column in range(SIZE // side):
            place = f"xllcorner {column * side}\nyllcorner {-(row + 1) * side}\n"
            tile = f"ncols {side}\nnrows {side}\n{place}cellsize 1\n".encode() + body * (side // 20)
            (store / f"r{row}c{column}.asc").write_bytes(tile)
            checksums += f"{hashlib.sha256(tile).hexdigest()}  r{row}c{column}.asc\n"
    (store / "SHA256SUMS").write_text(checksums)
    survey = dict(rows=SIZE, columns=SIZE, tile_rows=side, tile_columns=side)
    (store / "map.json").write_text(json.dumps(dict(survey, cell_size=1, west=0, north=0)))


def write_chain():
    """Culverts lead from pit to pit, all over the map, and on to an outlet that's half full."""
    rng = random.Random(1)
    pits = [divmod(pit, PITS_ACROSS) for pit in rng.sample(range(PITS_ACROSS**2), DRAINS)]
    points = [f"{20 * column + 2.5},{-20 * row - 2.5}" for row, column in pits]
    lines = [f"c{i},culvert,{points[i]},{points[i + 1]},\n" for i in range(DRAINS - 1)]
    lines.append(f"end,outlet,{points[-1]},,,1.5\n")
    rng.shuffle(lines)
    pathlib.Path("chain.csv").write_text("name,kind,x,y,to_x,to_y,level_m\n" + "".join(lines))


def run(store, out, *options):
    """Returns the report, the seconds and the peak memory."""
    child = subprocess.Popen([os.environ["PROGRAM"], store, out, *options], stdout=subprocess.DEVNULL)
    _, status, usage = os.wait4(child.pid, 0)
    assert os.waitstatus_to_exitcode(status) == 0
    return pathlib.Path(out, "report.txt").read_text(), usage.ru_utime, usage.ru_maxrss


def compare(store, name):
    """Checks the answers and the memory, and returns the seconds without drains and with them."""
    report, plain_time, plain_memory = run(store, f"plain-{name}")
    assert f"Water: {PITS_ACROSS**2} m3\n" in report, report

    report, time, memory = run(store, f"drained-{name}", "--drains", "chain.csv")
    assert f"Water: {PITS_ACROSS**2 - DRAINS // 2} m3\n" in report, report
    assert f"Drains: {DRAINS} ({DRAINS - 1} drowned, 0 uncertain)\n" in report, report

    print(f"{store}: {time / plain_time:.2f} times the time, {memory / plain_memory:.2f} the memory")
    assert memory <= 2 * plain_memory
    return plain_time, time


write_chain()
for side in [200, SIZE]:
    store = pathlib.Path(f"tiles{side}")
    write_store(store, side)

    plain_time, time = compare(store, side)
    if time > 2 * plain_time:
        # A busy machine can make one run twice as slow as the next, so take the best of two.
        plain_again, again = compare(store, f"{side}-again")
        plain_time, time = min(plain_time, plain_again), min(time, again)
    assert time <= 2 * plain_time
