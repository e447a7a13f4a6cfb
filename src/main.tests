// These tests run the real main, and check how it deals with its options, its log, its console and
// a restart. There are more such tests in scenes/, by subject.
import server/scenarios {
  close, listen_at, power_loss, run_command, set_disk_fault, start_command, wait,
}
import ./scenes/rig {
  Setup, confirm_stop, delivering_worker, halted_worker, listen, say, uncertain, with_cell,
}

// Each carton is a load, and the timeout is the default.
const setup = Setup { load_size: 1, options: "" }
const arguments: Text = setup.arguments()

test "a carton goes through the cell, and the worker shuts down" with scenarios {
  with_cell(() => {
    process = delivering_worker(setup)
    expect say("conveyor", "done 1\n", 1s) == ""
    expect say("robot", "") == "move 2 stack carton 1 in bay 1\n"
    expect say("robot", "done 2\n", 1s) == ""
    expect say("wrapper", "") == "move 3 wrap bay 1\n"

    match each(0..4) {
      0 => process.type_text("quit\n")
      1 => process.signal(:term)
      2 => process.signal(:int)
      else => process.close_input()
    }

    wait(1s)
    expect say("wrapper", "done 3\n") == "stop 3\n"
    confirm_stop(3)
    expect process.wait_for_exit(1s) == 0
    expect process.stdout().ends_with("stopped (shut down); nothing is uncertain\n")
    expect process.stdout().contains("running\nshutting down\n")
  })
}

test "wrong options are refused" with scenarios {
  with_cell(() => {
    expect run_command("--log moves {rig.addresses}").exit_code == 2
    expect run_command("{arguments} --timeout 0s").exit_code == 2
    expect run_command("--help").stdout.contains("--pick-size")
  })
}

test "a slow disk doesn't delay an emergency stop" with scenarios {
  with_cell(() => {
    process = delivering_worker(setup)
    set_disk_fault(:slow(5s))
    expect say("conveyor", "done 1\n", 1s) == ""  // The robot's move is now being logged.

    process.type_text("estop\n")
    expect say("robot", "") == "stop 1\n"
    confirm_stop(1)
    wait(12s)  // Both of the syncs end in this time.
    expect say("robot", "", 1s) == "ping\n"
  })
}

test "a carton that's left uncertain is reported, and the next run asks about it" with scenarios {
  with_cell(() => {
    first = delivering_worker(setup)
    first.type_text("estop\nquit\n")
    confirm_stop(1)
    expect first.wait_for_exit(1s) == 3
    expect first.stderr() == "palletizer: left uncertain cartons: 1\n"

    power_loss()
    listen()
    second = start_command(arguments)
    expect say("conveyor", "") == "ask 1\nstop 1\n"
    confirm_stop(1)
    second.type_text("start\n")
    wait(1s)
    expect second.stdout().ends_with(uncertain)
  })
}

test "a move and its retry that are both confirmed leave a doubt, even after a power cut"
    with scenarios {
  with_cell(() => {
    first = delivering_worker(setup)
    first.type_text("estop\n")
    confirm_stop(1)
    first.type_text("found carton 1 at gate\nstart\n")
    expect say("conveyor", "") == "move 2 deliver carton 1\n"
    _ = say("conveyor", "done 1\ndone 2\n")
    expect say("robot", "") == "stop 2\n"

    power_loss()
    listen()
    second = start_command(arguments)
    confirm_stop(2)
    second.type_text("status\nstart\n")
    expect say("robot", "", 1s) == ""
    expect second.stdout().contains("  found at pick, but confirmed as moved: 1\n")
    expect second.stdout().ends_with(uncertain)
  })
}

test "sizes that the cartons in the cell don't fit are refused" with scenarios {
  with_cell(() => {
    _ = delivering_worker(setup)
    expect say("conveyor", "done 1\nwaiting carton 2\n") == "move 2 deliver carton 2\n"
    power_loss()

    second = run_command(arguments.replace("--pick-size 2", "--pick-size 1"))
    expect second.exit_code == 2
    expect second.stderr == "palletizer: the cartons that are in the cell don't fit those sizes\n"
  })
}

test "a line that makes no sense is shown, and the cell goes on" with scenarios {
  with_cell(() => {
    process = delivering_worker(setup)
    process.type_text("halt\n")
    expect say("conveyor", "\u{1b}[2J\r\ndone 1\r\n", 1s) == ""
    expect say("robot", "") == "move 2 stack carton 1 in bay 1\n"
    expect process.stdout().contains("the orders are start, estop")
    expect process.stdout().contains(`conveyor sent a line that isn't a report: "\u001b[2J"`)
  })
}

test "a connection that has gone silent is replaced" with scenarios {
  with_cell(() => {
    _ = delivering_worker(setup)
    listen_at("new conveyor", 7001)
    wait(21s)
    expect say("new conveyor", "", 1s) == "ask 1\n"
    expect say("new conveyor", "skipped 1\n") == "move 2 deliver carton 1\n"
  })
}

test "a report that's cut off before its newline is ignored" with scenarios {
  with_cell(() => {
    _ = delivering_worker(setup)

    // It may have been about move 12.
    expect say("conveyor", each("done 1", "skipped 1"), 1s) == ""
    close("conveyor")
    listen_at("conveyor", 7001)
    expect say("conveyor", "", 1s) == "ask 1\n"
    expect say("robot", "", 1s) == ""
  })
}

test "the worker shuts down if nobody can see its console" with scenarios {
  with_cell(() => {
    process = halted_worker(0, setup)
    process.close_output()
    process.type_text("status\n")
    expect process.wait_for_exit(1s) == 0
  })
}

test "a second worker is kept away from the log and the machines" with scenarios {
  with_cell(() => {
    _ = delivering_worker(setup)
    second = run_command(arguments)
    expect second.exit_code == 1
    expect second.stderr == "palletizer: can't use the log: another worker is using it\n"
  })
}

test "the operator is told if the log's last line is dropped" with scenarios {
  with_cell(() => {
    expect run_command(arguments).stderr == ""
    whole = scenarios.read_file("moves") else panic("no log")
    scenarios.write_file("moves", "{whole}01234567 \{")
    second = run_command(arguments)
    expect second.exit_code == 0
    expect second.stderr
      == "palletizer: dropped the log's last line, which was damaged (10 bytes)\n"
  })
}
