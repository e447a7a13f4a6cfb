#!/usr/bin/env python3
"""Has the built program replay the log of a long run. Pass a number of cartons to try another size."""
import json
import os
import subprocess
import sys
import time
import zlib

CARTONS = int(sys.argv[1]) if sys.argv[1:] else 60_000
LOAD_SIZE = 48


def write_log(log, lot_per_carton):
    def batch(*entries):
        body = json.dumps({"at": "2027-01-06T06:00:00.000Z", "entries": entries}, separators=",:")
        log.write(f"{zlib.crc32(body.encode()):08x} {body}\n")

    log.write("palletizer log 1\n")
    batch({"opened": {"pick_size": 3, "bays": 2, "load_size": LOAD_SIZE}})
    batch({"halted": "conveyor"}, {"halted": "robot"}, {"halted": "wrapper"}, "restarted")
    number = 0
    for carton in range(1, CARTONS + 1):
        batch({"arrived": carton})
        if lot_per_carton:
            batch({"new_lot": {"after_carton": carton, "load_size": 2}})
        jobs = [{"deliver": carton}, {"stack": [carton, 1]}]
        for job in jobs + [{"wrap": 1}] * (lot_per_carton or carton % LOAD_SIZE == 0):
            number += 1
            batch({"sent": {"number": number, "job": job}})
            batch({"done": number})


def replay(order, lot_per_carton):
    """Returns what the worker shows when it opens the log and is given this order."""
    with open("moves", "w") as log:
        write_log(log, lot_per_carton)
    arguments = f"--log moves --pick-size 3 --bays 2 --load-size {LOAD_SIZE}"
    for machine in ("conveyor", "robot", "wrapper"):
        arguments += f" --{machine} 127.0.0.1:{os.environ['PORT']}"
    began = time.monotonic()
    shown = subprocess.run([os.environ["PROGRAM"], *arguments.split()], input=f"{order}\n",
                           text=True, stdout=subprocess.PIPE, check=True, timeout=120).stdout
    print(f"replayed {os.path.getsize('moves') >> 20} MB in {time.monotonic() - began:.1f} s")
    return shown


shown = replay("status", lot_per_carton=False)
left = CARTONS % LOAD_SIZE
assert f"{CARTONS} arrived: {left} in the cell, {CARTONS - left} wrapped" in shown, shown

# Each lot is shown once, even if there are more than the screen's backlog holds.
shown = replay("lots", lot_per_carton=True)
counts = "{0} arrived: 0 in the cell, {0} wrapped, 0 written off"
expected = [f"lot {lot} (finished, loads of 2): {counts.format(1)}" for lot in range(2, CARTONS + 1)]
assert [line for line in shown.splitlines() if line.startswith("lot ")] == [
    f"lot 1 (finished): {counts.format(1)}",
    *expected,
    f"lot {CARTONS + 1} (open, loads of 2): {counts.format(0)}",
], shown[-1000:]
