// These tests run the real main on a simulated machine, and play the machines line by line.
import server/scenarios { HostProcess, listen_at, run_command, start_command, wait, write }

const machines = "--conveyor 127.0.0.1:7001 --robot 127.0.0.1:7002 --wrapper 127.0.0.1:7003"
const arguments = "--log moves {machines} --pick-size 2 --bays 2 --load-size 1"

fn with_cell(scene: fn()) { scenarios.run(main, autostart: false, scene) }

// Sends these lines as the machine, and returns what the worker sends it within a second.
fn say(machine: Str, lines: Str) -> Text {
  write(machine, lines, 1s).map(reply => reply.body).join("")
}

// Starts the worker, and has each machine connect and confirm the stop.
fn connected_worker() -> HostProcess {
  listen_at("conveyor", 7001)
  listen_at("robot", 7002)
  listen_at("wrapper", 7003)
  process = start_command(arguments)
  for machine in ["conveyor", "robot", "wrapper"] {
    expect say(machine, "") == "stop 0\n"
    expect say(machine, "stopped 0\n") == ""
  }

  process
}

fn running_worker() -> HostProcess {
  process = connected_worker()
  process.type_text("start\n")
  expect say("conveyor", "waiting carton 1\n") == "move 1 deliver carton 1\n"
  process
}

fn confirm_stop(number: Int) {
  for machine in ["conveyor", "robot", "wrapper"] { _ = say(machine, "stopped {number}\n") }
}

test "a carton goes through the cell, and the worker shuts down" with scenarios {
  with_cell(() => {
    process = running_worker()
    expect say("conveyor", "done 1\n") == ""
    expect say("robot", "") == "move 2 stack carton 1 in bay 1\n"
    expect say("robot", "done 2\n") == ""
    expect say("wrapper", "") == "move 3 wrap bay 1\n"

    match each(0..4) {
      0 => process.type_text("quit\n")
      1 => process.signal(:term)
      2 => process.signal(:int)
      else => process.close_input()
    }

    wait(1s)
    expect say("wrapper", "done 3\n") == "stop 3\n"
    confirm_stop(3)
    expect process.wait_for_exit(1s) == 0
    expect process.stdout().contains("running\nshutting down\nstopped (shut down)")
  })
}

test "wrong options are refused" with scenarios {
  with_cell(() => {
    expect run_command("--log moves {machines}").exit_code == 2
    expect run_command("{arguments} --timeout 0s").exit_code == 2
    expect run_command("--help").stdout.contains("--pick-size")
  })
}
