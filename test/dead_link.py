#!/usr/bin/env python3
"""Shuts the built program down while the robot's connection is open but silent."""
import socket
import subprocess

from command import listen, worker_command

socket.setdefaulttimeout(30)

listeners, ports = listen()
worker = subprocess.Popen(worker_command(ports, timeout="1s"),
                          stdin=subprocess.PIPE, stdout=subprocess.DEVNULL)
try:
    silent = listeners[1].accept()[0]
    worker.stdin.write(b"estop\nquit\n")
    worker.stdin.flush()
    with listeners[1].accept()[0] as fresh:
        assert fresh.recv(7) == b"stop 0\n"
    assert worker.wait(timeout=30) == 0
finally:
    worker.kill()
    worker.wait()
