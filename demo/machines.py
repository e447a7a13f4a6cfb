"""Plays a conveyor, a robot and a wrapper on three loopback ports, for trying the worker.

    python3 demo/machines.py [FIRST_PORT]

It feeds 40 cartons, takes a second over each move, and exits after ten minutes. A carton that's
being moved at a stop ends up at its target. Only the robot has a sensor that says so.
"""
import asyncio
import sys


class Floor:
    def __init__(self, cartons, move_seconds):
        self.cartons, self.move_seconds = cartons, move_seconds
        self.places = {"gate": [1], "pick": [], "out": []}
        self.fed = 1
        self.most = {}  # the most cartons that each place has held
        self.faults = []
        self.machines = [Machine(self, name) for name in ("conveyor", "robot", "wrapper")]

    async def listen(self, first_port):
        for offset, machine in enumerate(self.machines):
            await asyncio.start_server(machine.serve, "127.0.0.1", first_port + offset)

    def carry(self, cartons, source, target):
        for carton in cartons:
            self.places[source].remove(carton)
        self.places.setdefault(target, []).extend(cartons)
        self.most[target] = max(self.most.get(target, 0), len(self.places[target]))
        if source == "gate" and self.fed < self.cartons:
            self.fed += 1
            self.places["gate"].append(self.fed)
            self.machines[0].announce()


class Machine:
    def __init__(self, floor, name):
        self.floor, self.name = floor, name
        self.writer = None
        self.highest = 0
        self.outcomes = {}
        self.move = self.timer = None

    def say(self, line):
        if self.writer and not self.writer.is_closing():
            self.writer.write(line.encode() + b"\n")

    def announce(self):
        if self.name == "conveyor":
            for carton in self.floor.places["gate"]:
                self.say(f"waiting carton {carton}")

    async def serve(self, reader, writer):
        self.writer = writer
        self.say("released")
        self.announce()
        try:
            while (line := await reader.readline()).endswith(b"\n"):
                self.hear(line.decode().split())
        except (ConnectionError, asyncio.CancelledError):
            pass
        writer.close()

    def hear(self, words):
        if words == ["ping"]:
            return self.say("pong")
        number = int(words[1])
        is_new, self.highest = number > self.highest, max(number, self.highest)
        if words[0] == "move" and is_new:
            self.begin(number, words[2:])
        elif words[0] == "ask":
            self.say(f"{self.outcomes.get(number, 'skipped')} {number}")
        elif words[0] == "stop":
            self.stop()

    def begin(self, number, job):
        if job[0] == "deliver":
            cartons, source, target = [int(job[2])], "gate", "pick"
        elif job[0] == "stack":
            cartons, source, target = [int(job[2])], "pick", f"bay {job[5]}"
        else:
            source, target = f"bay {job[2]}", "out"
            cartons = list(self.floor.places.get(source, []))
        if self.move or not cartons or not set(cartons) <= set(self.floor.places[source]):
            self.floor.faults.append(f"{self.name} can't make move {number}: {job}")
            self.outcomes[number] = "failed"
            return self.say(f"failed {number}")
        self.move = (number, cartons, source, target)
        self.outcomes[number] = "busy"
        self.timer = asyncio.get_running_loop().call_later(self.floor.move_seconds, self.end, "done")

    def end(self, outcome):
        (number, cartons, source, target), self.move = self.move, None
        self.timer.cancel()
        self.outcomes[number] = outcome
        self.say(f"{outcome} {number}")
        self.floor.carry(cartons, source, target)
        return [f"found carton {carton} at {target}" for carton in cartons]

    def stop(self):
        sightings = self.end("failed") if self.move else []
        self.say(f"stopped {self.highest}")
        if self.name == "robot":
            for line in sightings:
                self.say(line)


async def main():
    await Floor(cartons=40, move_seconds=1).listen(int(sys.argv[1]) if sys.argv[1:] else 7001)
    await asyncio.sleep(600)


if __name__ == "__main__":
    try:
        asyncio.run(main())
    except KeyboardInterrupt:
        pass
