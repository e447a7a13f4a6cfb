// These tests run the real main against the physical model, over simulated sockets and a simulated
// disk. The model fails the test at any move that would do harm.
import net
import sim
import streams
import tasks
import server/scenarios {
  HostProcess, becomes_true, consistently, power_loss, set_disk_fault, start_command, wait,
}
import ../cell { Machine }
import ../main
import ../models/plant { Plant }
import ./rig { Setup }

const total_cartons = 6
const move_time = 1s

shared port Floor = Plant {
  receive,
  finish,
  feed,
  finding,
  is_moving,
  cartons_at,
  moves_count,
  stops_count,
}

with Floor = Plant {}

// Plays a machine, which carries on with its move whether or not the worker is connected.
fn play(machine: Machine, port: net.Port) {
  listener = net.listen("127.0.0.1", port) catch e { panic("{e}") }
  var connection: net.Conn? = none, lines = streams.LineReader.new(1024)
  var next_beat = Clock.monotonic() + move_time
  while not tasks.is_canceled() {
    (line, client, _) = tasks.race(
      () => next_line(connection, edit lines),
      () => listener.next_client(),
      () => tasks.sleep(max(next_beat - Clock.monotonic(), 0s)),
    )
    var replies = List<Text>()
    if line is some(text) { replies += Floor.receive(machine, text, Floor.moves_count()) }
    if Clock.monotonic() >= next_beat {
      replies += Floor.finish(machine)
      if machine is :conveyor { replies += Floor.feed(total_cartons) }
      next_beat = Clock.monotonic() + move_time
    }

    if connection is some(open) {
      for reply in replies {
        open.add("{reply}\n") catch _ { break }
      }
    }

    if take client is :ok(accepted) {
      connection = accepted
      lines = streams.LineReader.new(1024)
    }
  }
}

// Waits until it's canceled if there's no connection, or that has ended.
fn next_line(connection: net.Conn?, edit lines: streams.LineReader) -> Text? {
  if connection is some(open) and (open.next_line(edit lines) catch _ { false }) {
    return lines.line().utf8_lossy()
  }

  _ = tasks.sleep(forever)
  none
}

fn play_machines() {
  _ = tasks.all(() => play(:conveyor, 7001), () => play(:robot, 7002), () => play(:wrapper, 7003))
}

fn on_the_floor(scene: fn()) {
  scenarios.run(main.main, autostart: false, beside: play_machines, scene)
}

fn start_worker() -> HostProcess {
  setup = Setup {
    pick_size: plant.pick_size,
    bays: plant.bays,
    load_size: plant.load_size,
    options: "--timeout 3s",
  }

  start_command(setup.arguments())
}

fn headline(worker: HostProcess) -> Text {
  shown = worker.stdout()
  shown.lines().last_where(line => line == "running" or line.starts_with("stopped")) else ""
}

// Does what the screen asks of the operator, and returns whether the cell is running.
fn attend(worker: HostProcess) -> Bool {
  shown = headline(worker)
  if worker.exit_code() is not none { return false }
  if shown.ends_with("ready to start") { worker.type_text("start\n") }
  if shown.cut_text("uncertain cartons: ").1 is some(cartons) {
    for carton in cartons.words() {
      worker.type_text("{Floor.finding(carton.to_int() else panic("not a carton: {carton}"))}\n")
    }
  }

  shown == "running"
}

// Starts a worker, and attends it until the cell is running.
fn attended_worker() -> HostProcess {
  worker = start_worker()
  expect becomes_true(20s, () => attend(worker))
  worker
}

// Attends the worker until the last carton is done with, and compares its account with the floor.
fn finish_shift(worker: HostProcess) {
  expect becomes_true(2m, () => {
    left = total_cartons - Floor.cartons_at("out").size - Floor.cartons_at("floor").size
    loads = [Floor.cartons_at("bay 1").size, Floor.cartons_at("bay 2").size]
    attend(worker) and left == loads.sum() and loads.all(load => load < plant.load_size)
  })

  wait(1s)
  worker.type_text("status\nquit\n")
  expect worker.wait_for_exit(10s) == 0

  (wrapped, dropped) = (Floor.cartons_at("out").size, Floor.cartons_at("floor").size)
  left = total_cartons - wrapped - dropped
  expect worker.stdout().contains(
    "{total_cartons} arrived: {left} in the cell, {wrapped} wrapped, {dropped} written off"
  )
}

test "an emergency stop at any moment freezes the cell, and the shift can go on" with scenarios {
  tenths = 3 * each(0..27)
  on_the_floor(() => {
    worker = attended_worker()
    wait(100ms * tenths)
    worker.type_text("estop\n")
    wait(10ms)
    moves = Floor.moves_count()
    expect not Machine.all.any(machine => Floor.is_moving(machine))
    expect consistently(10s, () => Floor.moves_count() == moves)
    finish_shift(worker)
  })
}

test "a move that a slow disk held up doesn't go out after an emergency stop" with scenarios {
  on_the_floor(() => {
    worker = attended_worker()
    expect becomes_true(20s, () => Floor.is_moving(:robot))
    set_disk_fault(:slow(5s))
    wait(1s)
    moves = Floor.moves_count()
    worker.type_text("estop\n")
    expect consistently(30s, () => Floor.moves_count() == moves)

    set_disk_fault(:ok)
    finish_shift(worker)
  })
}

test "whenever the disk hangs, an emergency stop halts the machines and is shown" with scenarios {
  hang = each(scenarios.DiskFault.stalled("moves"), :slow(20s))
  (hang_after, stop_after) = (700ms * each(0..4), each(0s, 1500ms, 5s))
  on_the_floor(() => {
    worker = attended_worker()
    wait(hang_after)
    set_disk_fault(hang)
    wait(stop_after)
    stops = Floor.stops_count()
    worker.type_text("estop\n")
    wait(10ms)
    expect Floor.stops_count() == stops + 3
    wait(3s)
    expect worker.stdout().ends_with("the log isn't answering; the cell is stopped\n")

    set_disk_fault(:ok)
    finish_shift(worker)
  })
}

test "a disk that fails halts the cell, and the next run picks up the pieces" with scenarios {
  fault = each(scenarios.DiskFault.full, :error)
  on_the_floor(() => {
    worker = attended_worker()
    wait(3s)
    set_disk_fault(fault, checks_next_run: false)
    expect worker.wait_for_exit(10s) == 1 and worker.stderr().contains("the log can't be written")
    expect not Machine.all.any(machine => Floor.is_moving(machine))

    set_disk_fault(:ok)
    finish_shift(attended_worker())
  })
}

test "whatever fails, no harm is done and no carton is forgotten" with scenarios {
  set_time_limit(120s)
  on_the_floor(() => {
    worker = attended_worker()
    simulate(() => wait(6s))

    power_loss()
    expect worker.wait_for_exit(1s) is not none
    finish_shift(attended_worker())
  })
}

test "a carton isn't left waiting when the idle conveyor's connection goes silent" with scenarios {
  on_the_floor(() => {
    worker = attended_worker()
    simulate(replay: "stalled(port_7001_reply, 1)", () => wait(15s))
    finish_shift(worker)
  })
}

test "write-offs may leave a part load in each bay" with scenarios {
  on_the_floor(() => {
    worker = attended_worker()
    faults = "slow(port_7002_request, 5), cut_short(port_7003_request, 3), outage(port_7003, 1)"
    simulate(replay: faults, () => wait(6s))

    power_loss()
    expect worker.wait_for_exit(1s) is not none
    finish_shift(attended_worker())
    expect Floor.cartons_at("bay 1") == [5] and Floor.cartons_at("bay 2") == [4]
  })
}
