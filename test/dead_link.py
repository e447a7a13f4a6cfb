#!/usr/bin/env python3
"""Shuts the built program down while the robot's connection is open but silent."""
import os
import socket
import subprocess

socket.setdefaulttimeout(30)

arguments = "--log moves --pick-size 2 --bays 2 --load-size 4 --timeout 1s"
listeners = [socket.create_server(("127.0.0.1", 0)) for _ in range(3)]
for name, listener in zip(("conveyor", "robot", "wrapper"), listeners):
    arguments += f" --{name} 127.0.0.1:{listener.getsockname()[1]}"
worker = subprocess.Popen([os.environ["PROGRAM"], *arguments.split()],
                          stdin=subprocess.PIPE, stdout=subprocess.DEVNULL)
try:
    silent = listeners[1].accept()[0]
    worker.stdin.write(b"estop\nquit\n")
    worker.stdin.flush()
    with listeners[1].accept()[0] as fresh:
        assert fresh.recv(7) == b"stop 0\n"
    assert worker.wait(timeout=30) == 0
finally:
    worker.kill()
    worker.wait()
