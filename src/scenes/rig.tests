// Helpers for the tests that run the real main on a simulated machine, and play the machines and
// the operator line by line.
import server/scenarios { HostProcess, listen_at, power_loss, start_command, wait, write }
import ../main

const machines: List<Text> = ["conveyor", "robot", "wrapper"]

pub const addresses = "--conveyor 127.0.0.1:7001 --robot 127.0.0.1:7002 --wrapper 127.0.0.1:7003"
pub const uncertain = "can't start: some cartons have an uncertain location\n"

// The usual timeout is so long that no machine is asked or pinged during a test.
pub data Setup {
  pick_size: Int = 2,
  bays: Int = 2,
  load_size: Int = 4,
  options: Str = "--timeout 10m",
}

// A single carton fills this pick spot.
pub const narrow = Setup { pick_size: 1 }

pub fn Setup.arguments(self) -> Text {
  sizes = "--pick-size {@pick_size} --bays {@bays} --load-size {@load_size}"
  "--log moves {addresses} {sizes} {@options}".trim()
}

pub fn with_cell(scene: fn()) { scenarios.run(main.main, autostart: false, scene) }

pub fn listen() {
  listen_at("conveyor", 7001)
  listen_at("robot", 7002)
  listen_at("wrapper", 7003)
}

// Sends these lines as the machine, and returns what the worker has sent it since the last look.
pub fn say(machine: Str, lines: Str, listen_for: Duration = 20ms) -> Text {
  write(machine, lines, listen_for).map(reply => reply.body).join("")
}

pub fn all_say(lines: Str) -> List<Text> { machines.map(machine => say(machine, lines)) }

pub fn confirm_stop(number: Int) { _ = all_say("stopped {number}\n") }

// Types the order, and returns what's shown in answer.
pub fn order(worker: HostProcess, line: Str) -> Text {
  shown = worker.stdout().size
  worker.type_text("{line}\n")
  wait(20ms)
  worker.stdout()[shown..]
}

// Returns the moves that have gone out since the last look, in order of machine.
pub fn moves(heard: Str = "") -> List<Text> {
  (heard + all_say("").join("")).lines()
    .filter_map(line => line.strip_prefix("move ").map(move => "{move}"))
}

// Sends the line as the machine, and returns the moves that follow.
pub fn tell(machine: Str, line: Str) -> List<Text> { moves(say(machine, "{line}\n")) }

// Has the carton announced and then delivered by this move, and returns the moves that follow.
pub fn deliver(carton: Int, move: Int) -> List<Text> {
  expect say("conveyor", "waiting carton {carton}\n") == "move {move} deliver carton {carton}\n"
  expect moves() == []
  tell("conveyor", "done {move}")
}

// The same, and then has it stacked by the next move.
pub fn stack(carton: Int, move: Int, bay: Int = 1) -> List<Text> {
  expect deliver(carton, move) == ["{move + 1} stack carton {carton} in bay {bay}"]
  tell("robot", "done {move + 1}")
}

// Starts a worker on a log that ends with this move, and has each machine confirm the stop.
pub fn halted_worker(last_move: Int = 0, setup: Setup = Setup {}) -> HostProcess {
  listen()
  worker = start_command(setup.arguments())
  wait(20ms)
  stop = "stop {last_move}\n"
  expect all_say("").all(heard => heard == stop or (last_move > 0 and heard.ends_with(stop)))
  expect all_say("stopped {last_move}\n") == ["", "", ""]
  worker
}

pub fn worker_after_crash(last_move: Int, setup: Setup = Setup {}) -> HostProcess {
  power_loss()
  halted_worker(last_move, setup)
}

pub fn running_worker(setup: Setup = Setup {}) -> HostProcess {
  worker = halted_worker(0, setup)
  expect order(worker, "start") == "running\n"
  worker
}

// Returns a worker whose move 1 is delivering carton 1.
pub fn delivering_worker(setup: Setup = Setup {}) -> HostProcess {
  worker = running_worker(setup)
  expect say("conveyor", "waiting carton 1\n") == "move 1 deliver carton 1\n"
  expect moves() == []
  worker
}

// Returns a worker whose move 2 is stacking carton 1.
pub fn stacking_worker(setup: Setup = Setup {}) -> HostProcess {
  worker = delivering_worker(setup)
  _ = say("conveyor", "done 1\n")
  expect all_say("") == ["", "move 2 stack carton 1 in bay 1\n", ""]
  worker
}

pub fn lots(worker: HostProcess) -> List<Text> {
  order(worker, "lots").lines().map(line => "{line}")
}

// Returns a worker whose move 2 has just gone out. From then on the robot's connection is silent.
pub fn worker_with_silent_robot() -> HostProcess {
  stacking_worker(Setup { options: "--timeout 1s" })
}

// Lets about this much time pass, in which the conveyor and the wrapper keep confirming the stop.
pub fn let_others_confirm(time: Duration) {
  until = Clock.monotonic() + time
  while Clock.monotonic() < until {
    for machine in ["conveyor", "wrapper"] { _ = say(machine, "stopped 2\n") }
  }
}
