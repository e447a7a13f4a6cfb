"""The worker's command line and its machines' ports, for the scripts beside this file."""
import os
import socket

MACHINES = ("conveyor", "robot", "wrapper")


def worker_command(ports, log="moves", pick_size=2, bays=2, load_size=4, timeout=None):
    """`ports` are the machines' loopback ports, in the order of MACHINES."""
    arguments = f"--log {log} --pick-size {pick_size} --bays {bays} --load-size {load_size}"
    for machine, port in zip(MACHINES, ports):
        arguments += f" --{machine} 127.0.0.1:{port}"
    if timeout:
        arguments += f" --timeout {timeout}"
    return [os.environ["PROGRAM"], *arguments.split()]


def listen():
    """Returns a listener for each machine, and their ports."""
    listeners = [socket.create_server(("127.0.0.1", 0)) for _ in MACHINES]
    return listeners, [listener.getsockname()[1] for listener in listeners]
