#!/usr/bin/env python3
"""Has the built program replay the log of a long run. Pass a number of cartons to try another size."""
import json
import os
import subprocess
import sys
import time
import zlib

from command import worker_command

CARTONS = int(sys.argv[1]) if sys.argv[1:] else 60_000
BAYS, LOAD_SIZE = 40, 48


def long_run(lot_per_carton):
    """Yields the jobs, and the entries between them."""
    for carton in range(1, CARTONS + 1):
        yield from [{"announced": carton}, {"arrived": carton}]
        if lot_per_carton:
            yield {"new_lot": {"after_carton": carton, "load_size": 2}}
        yield from [{"deliver": carton}, {"stack": [carton, 1]}]
        if lot_per_carton or carton % LOAD_SIZE == 0:
            yield {"wrap": 1}


def late_run():
    """Ends each carton's lot once the next has arrived. Then a last lot fills every bay."""
    yield {"arrived": 1}
    for carton in range(1, CARTONS + 1):
        yield from [{"deliver": carton}, {"stack": [carton, 1]}, {"arrived": carton + 1}]
        yield from [{"new_lot": {"after_carton": carton}}, {"wrap": 1}]
    for at in range(BAYS * LOAD_SIZE):
        carton = CARTONS + 1 + at
        yield from [{"deliver": carton}, {"stack": [carton, 1 + at // LOAD_SIZE]}]
        yield {"arrived": carton + 1}


def write_log(log, run):
    def batch(*entries):
        body = json.dumps({"at": "2027-01-06T06:00:00.000Z", "entries": entries}, separators=",:")
        log.write(f"{zlib.crc32(body.encode()):08x} {body}\n")

    log.write("palletizer log 1\n")
    batch({"opened": {"pick_size": 3, "bays": BAYS, "load_size": LOAD_SIZE}})
    batch({"halted": "conveyor"}, {"halted": "robot"}, {"halted": "wrapper"}, "restarted")
    number = 0
    for step in run:
        if step.keys() & {"announced", "arrived", "new_lot"}:
            batch(step)
        else:
            number += 1
            batch({"sent": {"number": number, "job": step}})
            batch({"done": number})


def replay(order, run):
    """Returns what the worker shows when it opens the log and is given this order."""
    with open("moves", "w") as log:
        write_log(log, run)
    command = worker_command([os.environ["PORT"]] * 3, pick_size=3, bays=BAYS, load_size=LOAD_SIZE)
    began = time.monotonic()
    shown = subprocess.run(command, input=f"{order}\n",
                           text=True, stdout=subprocess.PIPE, check=True, timeout=120).stdout
    print(f"replayed {os.path.getsize('moves') >> 20} MB in {time.monotonic() - began:.1f} s")
    return shown


shown = replay("status", long_run(lot_per_carton=False))
left = CARTONS % LOAD_SIZE
assert f"{CARTONS} arrived: {left} in the cell, {CARTONS - left} wrapped" in shown, shown

# Each lot is shown once, even if there are more than the screen's backlog holds.
shown = replay("lots", long_run(lot_per_carton=True))
counts = "{0} arrived: 0 in the cell, {0} wrapped, 0 written off"
expected = [f"lot {lot} (finished, loads of 2): {counts.format(1)}" for lot in range(2, CARTONS + 1)]
assert [line for line in shown.splitlines() if line.startswith("lot ")] == [
    f"lot 1 (finished): {counts.format(1)}",
    *expected,
    f"lot {CARTONS + 1} (open, loads of 2): {counts.format(0)}",
], shown[-1000:]

# A late change passes on all the pallets of a full cell but the first, and never a part of one.
last = CARTONS + LOAD_SIZE
shown = replay(f"newlot after carton {last + 1}\nnewlot after carton {last}\nlots", late_run())
later = range(last + 1, CARTONS + BAYS * LOAD_SIZE + 2)
inside = "{0} arrived: {0} in the cell, 0 wrapped, 0 written off"
assert [line for line in shown.splitlines() if line.startswith(("refused", "accepted", "lot "))] == [
    "refused: newlot: a later carton shares, or may share, a pallet with the lot that would end",
    f"accepted: lot {CARTONS + 1} has ended, and lot {CARTONS + 2} is open; its cartons: "
    + " ".join(map(str, later)),
    *(f"lot {lot} (finished): {counts.format(1)}" for lot in range(1, CARTONS + 1)),
    f"lot {CARTONS + 1} (ended): {inside.format(LOAD_SIZE)}",
    f"lot {CARTONS + 2} (open): {inside.format(len(later))}",
], shown[-1000:]
