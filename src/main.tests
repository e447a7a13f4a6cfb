// These tests run the real main on a simulated machine, and play the machines line by line.
import server/scenarios {
  HostProcess, close, listen_at, power_loss, run_command, set_disk_fault, start_command, wait,
  write,
}

const machines = "--conveyor 127.0.0.1:7001 --robot 127.0.0.1:7002 --wrapper 127.0.0.1:7003"
const arguments = "--log moves {machines} --pick-size 2 --bays 2 --load-size 1"

fn with_cell(scene: fn()) { scenarios.run(main, autostart: false, scene) }

// Sends these lines as the machine, and returns what the worker sends it within a second.
fn say(machine: Str, lines: Str) -> Text {
  write(machine, lines, 1s).map(reply => reply.body).join("")
}

fn listen() {
  listen_at("conveyor", 7001)
  listen_at("robot", 7002)
  listen_at("wrapper", 7003)
}

// Starts the worker, and has each machine connect and confirm the stop.
fn connected_worker() -> HostProcess {
  listen()
  process = start_command(arguments)
  for machine in ["conveyor", "robot", "wrapper"] {
    expect say(machine, "") == "stop 0\n"
    expect say(machine, "stopped 0\n") == ""
  }

  process
}

fn running_worker() -> HostProcess {
  process = connected_worker()
  process.type_text("start\n")
  expect say("conveyor", "waiting carton 1\n") == "move 1 deliver carton 1\n"
  process
}

fn confirm_stop(number: Int) {
  for machine in ["conveyor", "robot", "wrapper"] { _ = say(machine, "stopped {number}\n") }
}

test "a carton goes through the cell, and the worker shuts down" with scenarios {
  with_cell(() => {
    process = running_worker()
    expect say("conveyor", "done 1\n") == ""
    expect say("robot", "") == "move 2 stack carton 1 in bay 1\n"
    expect say("robot", "done 2\n") == ""
    expect say("wrapper", "") == "move 3 wrap bay 1\n"

    match each(0..4) {
      0 => process.type_text("quit\n")
      1 => process.signal(:term)
      2 => process.signal(:int)
      else => process.close_input()
    }

    wait(1s)
    expect say("wrapper", "done 3\n") == "stop 3\n"
    confirm_stop(3)
    expect process.wait_for_exit(1s) == 0
    expect process.stdout().ends_with("stopped (shut down); nothing is uncertain\n")
    expect process.stdout().contains("running\nshutting down\n")
  })
}

test "wrong options are refused" with scenarios {
  with_cell(() => {
    expect run_command("--log moves {machines}").exit_code == 2
    expect run_command("{arguments} --timeout 0s").exit_code == 2
    expect run_command("--help").stdout.contains("--pick-size")
  })
}

test "a slow disk doesn't delay an emergency stop" with scenarios {
  with_cell(() => {
    process = running_worker()
    set_disk_fault(:slow(5s))
    expect say("conveyor", "done 1\n") == ""  // The robot's move is now being logged.

    process.type_text("estop\n")
    expect say("robot", "") == "stop 1\n"
    confirm_stop(1)
    wait(12s)  // Both of the syncs end in this time.
    expect say("robot", "") == "ping\n"
  })
}

test "a carton that's left uncertain is reported, and the next run asks about it" with scenarios {
  with_cell(() => {
    first = running_worker()
    first.type_text("estop\nquit\n")
    confirm_stop(1)
    expect first.wait_for_exit(1s) == 3
    expect first.stderr() == "palletizer: left uncertain cartons: 1\n"

    power_loss()
    listen()
    second = start_command(arguments)
    expect say("conveyor", "") == "ask 1\nstop 1\n"
    confirm_stop(1)
    second.type_text("start\n")
    wait(1s)
    expect second.stdout().ends_with("can't start: some cartons have an uncertain location\n")
  })
}

test "a move and its retry that are both confirmed leave a doubt, even after a power cut"
    with scenarios {
  with_cell(() => {
    first = running_worker()
    first.type_text("estop\n")
    confirm_stop(1)
    first.type_text("found carton 1 at gate\nstart\n")
    expect say("conveyor", "") == "move 2 deliver carton 1\n"
    _ = say("conveyor", "done 1\ndone 2\n")
    expect say("robot", "") == "stop 2\n"

    power_loss()
    listen()
    second = start_command(arguments)
    confirm_stop(2)
    second.type_text("status\nstart\n")
    expect say("robot", "") == ""
    expect second.stdout().contains("  found at pick, but confirmed as moved: 1\n")
    expect second.stdout().ends_with("can't start: some cartons have an uncertain location\n")
  })
}

test "sizes that the cartons in the cell don't fit are refused" with scenarios {
  with_cell(() => {
    _ = running_worker()
    expect say("conveyor", "done 1\nwaiting carton 2\n") == "move 2 deliver carton 2\n"
    power_loss()

    second = run_command(arguments.replace("--pick-size 2", "--pick-size 1"))
    expect second.exit_code == 2
    expect second.stderr == "palletizer: the cartons that are in the cell don't fit those sizes\n"
  })
}

test "a line that makes no sense is shown, and the cell goes on" with scenarios {
  with_cell(() => {
    process = running_worker()
    process.type_text("halt\n")
    expect say("conveyor", "\u{1b}[2J\r\ndone 1\r\n") == ""
    expect say("robot", "") == "move 2 stack carton 1 in bay 1\n"
    expect process.stdout().contains("the orders are start, estop")
    expect process.stdout().contains(`conveyor sent a line that isn't a report: "\u001b[2J"`)
  })
}

test "a connection that has gone silent is replaced" with scenarios {
  with_cell(() => {
    _ = running_worker()
    listen_at("new conveyor", 7001)
    wait(21s)
    expect say("new conveyor", "") == "ask 1\n"
    expect say("new conveyor", "skipped 1\n") == "move 2 deliver carton 1\n"
  })
}

test "a report that's cut off before its newline is ignored" with scenarios {
  with_cell(() => {
    _ = running_worker()
    expect say("conveyor", each("done 1", "skipped 1")) == ""  // It may have been about move 12.
    close("conveyor")
    listen_at("conveyor", 7001)
    expect say("conveyor", "") == "ask 1\n"
    expect say("robot", "") == ""
  })
}

test "the worker shuts down if nobody can see its console" with scenarios {
  with_cell(() => {
    process = connected_worker()
    process.close_output()
    process.type_text("status\n")
    expect process.wait_for_exit(1s) == 0
  })
}

test "a second worker is kept away from the log and the machines" with scenarios {
  with_cell(() => {
    _ = running_worker()
    second = run_command(arguments)
    expect second.exit_code == 1
    expect second.stderr == "palletizer: can't use the log: another worker is using it\n"
  })
}

test "the operator is told if the log's last line is dropped" with scenarios {
  with_cell(() => {
    expect run_command(arguments).stderr == ""
    whole = scenarios.read_file("moves") else panic("no log")
    scenarios.write_file("moves", "{whole}01234567 \{")
    second = run_command(arguments)
    expect second.exit_code == 0
    expect second.stderr
      == "palletizer: dropped the log's last line, which was damaged (10 bytes)\n"
  })
}
