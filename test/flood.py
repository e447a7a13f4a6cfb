#!/usr/bin/env python3
"""Runs the built program against a faulty machine that sends one line over and over, at full speed."""
import contextlib
import os
import socket
import subprocess
import threading
import time

from command import listen, worker_command

PATIENCE = 30  # Seconds. A flood goes on until its case is over, so a starved worker never answers.


def expect_line(machine, line):
    heard = b""
    while not heard.endswith(b"\n"):
        heard += machine.recv(1) or b"(closed)\n"
    assert heard == line, heard


@contextlib.contextmanager
def running_cell(log):
    """Yields a worker whose output nobody reads any more, and the connections to its machines."""
    listeners, ports = listen()
    worker = subprocess.Popen(worker_command(ports, log, load_size=2, timeout="10m"),
                              stdin=subprocess.PIPE, stdout=subprocess.PIPE, bufsize=0)
    try:
        machines = [listener.accept()[0] for listener in listeners]
        for machine in machines:
            expect_line(machine, b"stop 0\n")
            machine.sendall(b"stopped 0\n")
        next(line for line in worker.stdout if line.endswith(b"ready to start\n"))
        worker.stdin.write(b"start\n")
        next(line for line in worker.stdout if line == b"running\n")
        yield worker, machines
    finally:
        worker.kill()
        worker.wait()


def flood(machine, line):
    """Returns once the flood is under way. It ends with the worker."""
    def go_on():
        with contextlib.suppress(OSError):
            while True:
                machine.sendall(line * (60_000 // len(line)))

    machine.settimeout(None)
    threading.Thread(target=go_on, daemon=True).start()
    time.sleep(0.5)


socket.setdefaulttimeout(PATIENCE)

# A stop gets through, though it follows another line. Whether a flood has gaps depends on the
# system's buffers, so each case is tried several times.
for attempt in range(6):
    with running_cell(f"operator{attempt}") as (worker, (conveyor, robot, wrapper)):
        flood(wrapper, b"pong\n")
        worker.stdin.write(b"status\nestop\n")
        expect_line(conveyor, b"stop 0\n")

    with running_cell(f"machine{attempt}") as (worker, (conveyor, robot, wrapper)):
        flood(wrapper, b"pong\n")
        robot.sendall(b"pong\nestop\n")
        expect_line(conveyor, b"stop 0\n")

# Complaints that nobody reads don't pile up without limit.
with running_cell("unread") as (worker, (conveyor, robot, wrapper)):
    for _ in range(600):
        wrapper.sendall((b"x" * 1000 + b"\n") * 1000)
    wrapper.sendall(b"estop\n")
    expect_line(conveyor, b"stop 0\n")
    if os.path.exists(status := f"/proc/{worker.pid}/status"):
        with open(status) as lines:
            peak_kb = next(int(line.split()[1]) for line in lines if line.startswith("VmHWM"))
        assert peak_kb < 300_000, f"{peak_kb} kB"

# A very long line of announced cartons holds up no stop, even while they're repeated.
with running_cell("announced") as (worker, (conveyor, robot, wrapper)):
    conveyor.sendall(b"".join(b"waiting carton %d\n" % carton for carton in range(1, 500_001)))
    expect_line(robot, b"stop 0\n")
    flood(conveyor, b"waiting carton 499999\n")
    worker.stdin.write(b"estop\n")
    expect_line(robot, b"stop 0\n")
