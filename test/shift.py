#!/usr/bin/env python3
"""Runs the built program against the demo's machines, with real sockets, pipes and signals."""
import asyncio
import os
import pathlib
import signal
import subprocess
import sys
import time

sys.dont_write_bytecode = True
sys.path.insert(0, str(pathlib.Path(__file__).resolve().parent.parent / "demo"))
from command import worker_command
from machines import Floor

PORT = int(os.environ["PORT"])
CARTONS, PICK_SIZE, BAYS, LOAD_SIZE = 240, 3, 2, 12
workers = []


async def until(what, condition):
    deadline = time.monotonic() + 60
    while not condition():
        assert time.monotonic() < deadline, f"timed out waiting for {what}"
        await asyncio.sleep(0.005)


class Worker:
    def __init__(self, floor):
        command = worker_command(range(PORT, PORT + 3), "moves", PICK_SIZE, BAYS, LOAD_SIZE)
        self.process = subprocess.Popen(
            command, stdin=subprocess.PIPE, stdout=subprocess.PIPE, bufsize=0)
        os.set_blocking(self.process.stdout.fileno(), False)
        self.floor, self.shown, self.answered = floor, "", 0
        workers.append(self.process)

    def type(self, line):
        self.process.stdin.write(line.encode() + b"\n")

    def read(self):
        self.shown += (self.process.stdout.read() or b"").decode()
        return self.shown

    def attend(self):
        """Answers each new headline as an operator would, and returns whether the cell restarted."""
        lines = self.read().split("\n")[:-1]
        fresh, self.answered = lines[self.answered:], len(lines)
        headlines = [line for line in fresh if line.startswith(("running", "stopped"))] or [""]
        if headlines[-1].endswith("ready to start"):
            self.type("start")
        for carton in headlines[-1].partition("uncertain cartons: ")[2].split():
            place = next(at for at, cartons in self.floor.places.items() if int(carton) in cartons)
            self.type(f"found carton {carton} at {place}")
        return headlines[-1] == "running"


async def main():
    floor = Floor(CARTONS, move_seconds=0.01)
    await floor.listen(PORT)
    robot = floor.machines[1]
    worker = Worker(floor)
    await until("the first start", worker.attend)

    for fed in (20, 50, 80):
        await until("the robot to move", lambda: floor.fed >= fed and robot.move)
        worker.type("estop")
        await until("a restart after an emergency stop", worker.attend)

    for fed in (110, 140):
        await until("the robot to move", lambda: floor.fed >= fed and robot.move)
        worker.process.kill()
        worker.process.wait()
        worker = Worker(floor)
        await until("a restart after a kill", worker.attend)

    worker.process.send_signal(signal.SIGTERM)
    await until("an orderly exit", lambda: worker.process.poll() is not None)
    assert worker.process.returncode == 0 and not any(each.move for each in floor.machines)

    # An emergency stop gets through while the worker's output is full and nobody reads it.
    worker = Worker(floor)
    await until("a restart after a shutdown", worker.attend)
    worker.type("status\n" * 3000 + "estop")
    await until("the stop to be logged", lambda: '"emergency"' in last_run())
    await until("the backlog", lambda: "emergency stop" in worker.read().rpartition("\n")[0])
    await until("a restart", worker.attend)

    await until("the last load", lambda: len(floor.places["out"]) == CARTONS)
    worker.type("status\nquit")
    await until("an orderly exit", lambda: worker.read() and worker.process.poll() is not None)
    assert worker.process.returncode == 0
    assert not floor.faults, floor.faults
    assert sorted(floor.places["out"]) == list(range(1, CARTONS + 1))
    assert floor.most["pick"] <= PICK_SIZE
    assert all(most <= LOAD_SIZE for place, most in floor.most.items() if "bay" in place)

    worker = Worker(floor)
    worker.type("status\nquit")
    totals = f"{CARTONS} arrived: 0 in the cell, {CARTONS} wrapped, 0 written off"
    await until("the totals", lambda: totals in worker.read())


def last_run():
    return pathlib.Path("moves").read_text().rpartition('"opened"')[2]


try:
    asyncio.run(main())
finally:
    for process in workers:
        process.kill()
        process.wait()
