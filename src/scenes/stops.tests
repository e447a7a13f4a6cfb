// These tests run the real main, and check what stops the cell and what keeps it stopped.
import server/scenarios { HostProcess, listen_at, set_disk_fault, start_command, wait }
import ./rig {
  Setup, all_say, confirm_stop, deliver, halted_worker, order, running_worker, say, stacking_worker,
  uncertain, with_cell, worker_after_crash,
}

// A single carton fills the pick spot.
const narrow = Setup { pick_size: 1 }

test "the cell doesn't start until every button is released, even after a crash" with scenarios {
  with_cell(() => {
    first = running_worker(narrow)
    shown_before = first.stdout().size
    for machine in ["robot", "wrapper"] { _ = say(machine, "estop\n") }
    _ = say("conveyor", "waiting carton 1\n")
    confirm_stop(0)
    expect order(first, "start") == "can't start: buttons down: robot, wrapper\n"
    for machine in ["conveyor", "robot"] { expect say(machine, "released\n") == "" }

    second = worker_after_crash(0, narrow)
    expect order(second, "start") == "can't start: buttons down: wrapper\n"
    expect not (first.stdout()[shown_before..] + second.stdout()).contains("ready to start")

    expect say("wrapper", "released\n") == "" and all_say("") == ["", "", ""]
    expect order(second, "start") == "running\n"
    expect all_say("") == ["move 1 deliver carton 1\n", "", ""]
  })
}

test "a sensor that contradicts a confirmation stops the cell, even across a crash" with scenarios {
  with_cell(() => {
    first = stacking_worker(narrow)
    expect say("robot", "done 2\nfound carton 1 at pick\n") == "stop 2\n"
    expect all_say("stopped 2\n") == ["stop 2\n", "", "stop 2\n"]
    expect first.stdout().ends_with("uncertain cartons: 1\n")
    _ = say("conveyor", "waiting carton 2\n")
    expect order(first, "start") == uncertain

    second = worker_after_crash(2, narrow)
    expect order(second, "start") == uncertain
    expect order(second, "status").contains("  at bay 1, but robot has it at pick: 1\n")
    _ = order(second, "found carton 1 at pick\nstart")
    expect all_say("") == ["", "move 3 stack carton 1 in bay 1\n", ""]
  })
}

test "a sensor can contradict the operator, but not a move that's under way" with scenarios {
  with_cell(() => {
    worker = stacking_worker(narrow)
    for (machine, place) in [("conveyor", "pick"), ("robot", "bay 1"), ("wrapper", "gate")] {
      expect say(machine, "found carton 1 at {place}\n") == ""
    }

    shown = order(worker, "status")
    expect shown.starts_with("running\n") and shown.contains("between pick and bay 1 (move 2): 1")

    _ = order(worker, "estop")
    confirm_stop(2)
    expect order(worker, "found carton 1 at pick").ends_with("ready to start\n")
    _ = say("robot", "found carton 1 at bay 1\n")
    expect worker.stdout().ends_with("uncertain cartons: 1\n")
    expect order(worker, "start") == uncertain
  })
}

test "a move that's skipped after its carton was found moved stops the cell" with scenarios {
  with_cell(() => {
    worker = stacking_worker(narrow)
    _ = order(worker, "estop")
    confirm_stop(2)
    expect order(worker, "found carton 1 at bay 1\nstart").ends_with("running\n")
    expect say("robot", "skipped 2\n") == "stop 2\n"
    confirm_stop(2)
    expect worker.stdout().ends_with("uncertain cartons: 1\n")
    expect order(worker_after_crash(2, narrow), "start") == uncertain
  })
}

test "a carton that a sensor saw elsewhere stays uncertain when its load is wrapped"
    with scenarios {
  with_cell(() => {
    worker = stacking_worker(Setup { ..narrow, load_size: 2, options: "" })
    _ = say("robot", "done 2\n")
    expect deliver(2, 3) == ["4 stack carton 2 in bay 1"]
    _ = say("robot", "done 4\n")
    expect say("wrapper", "") == "move 5 wrap bay 1\n"

    _ = say("robot", "found carton 2 at pick\n")
    _ = say("wrapper", "done 5\n")
    confirm_stop(5)
    expect order(worker, "status").contains("2 arrived: 1 in the cell, 1 wrapped, 0 written off")
    expect order(worker, "start") == uncertain
    expect order(worker, "found carton 2 at out\nstatus").contains("0 in the cell, 2 wrapped")
    expect order(worker, "start") == "running\n"
  })
}

// This was written by a worker that ran on when move 2 was skipped after its carton was found
// moved.
const earlier_log: List<Text> = [
  `palletizer log 1`,
  `3231696f {"at":"2027-01-06T11:43:54.377907Z","entries":[{"opened":{"pick_size":1,"bays":2,"load_size":4}}]}`,
  `7c3b05b9 {"at":"2027-01-06T11:43:54.528871Z","entries":[{"halted":"conveyor"},{"halted":"robot"},{"halted":"wrapper"}]}`,
  `07a3ea9b {"at":"2027-01-06T11:43:54.679289Z","entries":["restarted"]}`,
  `74da82e8 {"at":"2027-01-06T11:43:54.829709Z","entries":[{"arrived":1},{"sent":{"number":1,"job":{"deliver":1}}}]}`,
  `09f139d8 {"at":"2027-01-06T11:43:54.980422Z","entries":[{"done":1},{"sent":{"number":2,"job":{"stack":[1,1]}}}]}`,
  `9ca60231 {"at":"2027-01-06T11:43:55.130972Z","entries":[{"stopped":"emergency"}]}`,
  `3aafc00b {"at":"2027-01-06T11:43:55.281389Z","entries":[{"halted":"conveyor"},{"halted":"robot"},{"halted":"wrapper"}]}`,
  `5ca736e3 {"at":"2027-01-06T11:43:55.431864Z","entries":[{"located":[1,{"bay":1},"operator"]}]}`,
  `dbba30aa {"at":"2027-01-06T11:43:55.582160Z","entries":["restarted"]}`,
  `6e09b04b {"at":"2027-01-06T11:43:55.733109Z","entries":[{"skipped":2}]}`,
  `64a3a1c5 {"at":"2027-01-06T11:43:55.883223Z","entries":[{"arrived":2},{"sent":{"number":3,"job":{"deliver":2}}}]}`,
  `a7e19edf {"at":"2027-01-06T11:43:56.033630Z","entries":[{"done":3},{"sent":{"number":4,"job":{"stack":[2,1]}}}]}`,
  `5df65150 {"at":"2027-01-06T11:43:56.184183Z","entries":[{"done":4}]}`,
  `5c7b821e {"at":"2027-01-06T11:43:56.334691Z","entries":[{"stopped":"shutdown"}]}`,
  `ffafd0dd {"at":"2027-01-06T11:43:56.485124Z","entries":[{"halted":"conveyor"},{"halted":"robot"},{"halted":"wrapper"}]}`,
]

test "a log that ran on past a contradiction opens with the same account" with scenarios {
  with_cell(() => {
    scenarios.write_file("moves", "{earlier_log.join("\n")}\n")
    worker = halted_worker(4, narrow)
    expect order(worker, "status\nstart").lines() == [
      "stopped (just started); ready to start",
      "  2 arrived: 2 in the cell, 0 wrapped, 0 written off",
      "  at bay 1: 1 2",
      "running",
    ]
  })
}

test "a move that's skipped after it was begun counts as failed" with scenarios {
  with_cell(() => {
    worker = stacking_worker(narrow)
    expect say("robot", "busy 2\nskipped 2\n") == "ask 2\nstop 2\n"
    expect all_say("stopped 2\n") == ["stop 2\n", "", "stop 2\n"]
    expect worker.stdout().ends_with("stopped (robot failed a move); uncertain cartons: 1\n")
  })
}

test "a move that was begun or failed can't be skipped after a crash either" with scenarios {
  answer = each("busy", "failed")
  with_cell(() => {
    _ = stacking_worker(narrow)
    _ = say("robot", "{answer} 2\n")
    worker = worker_after_crash(2, narrow)
    _ = say("robot", "skipped 2\n")
    expect order(worker, "start") == uncertain

    _ = order(worker, "found carton 1 at pick\nstart")
    expect say("robot", "") == "move 3 stack carton 1 in bay 1\n"
  })
}

test "a move that's only skipped is retried" with scenarios {
  with_cell(() => {
    _ = stacking_worker(narrow)
    _ = say("wrapper", each("", "busy 2\nfailed 2\n"))
    expect say("robot", "skipped 2\n") == "move 3 stack carton 1 in bay 1\n"
  })
}

test "a hung disk keeps an emergency stop from neither the machines nor the screen" with scenarios {
  hang = each(scenarios.DiskFault.stalled("moves"), :slow(1m))  // the write, or the sync
  with_cell(() => {
    worker = running_worker(Setup { ..narrow, options: "--timeout 1s" })
    set_disk_fault(hang)
    expect order(worker, "estop") == ""
    expect all_say("stopped 0\n") == ["stop 0\n", "stop 0\n", "stop 0\n"]
    wait(1s)
    expect worker.stdout().ends_with("running\nthe log isn't answering; the cell is stopped\n")
    set_disk_fault(:ok)
  })
}

test "a stop that comes once the disk has hung is sent and shown at once" with scenarios {
  hang = each(scenarios.DiskFault.stalled("moves"), :slow(1m))  // the write, or the sync
  with_cell(() => {
    worker = running_worker(Setup { ..narrow, options: "--timeout 1s" })
    set_disk_fault(hang)
    _ = say("conveyor", "waiting carton 1\n")
    wait(1s)
    _ = all_say("pong\n")

    shown = order(worker, "estop")
    expect all_say("") == ["stop 0\n", "stop 0\n", "stop 0\n"]
    expect shown == "the log isn't answering; the cell is stopped\n"
    expect worker.stdout()
      .ends_with("running\nthe log isn't answering; the cell is running\n{shown}")
    set_disk_fault(:ok)
  })
}

// Returns a worker whose move 2 has just gone out. From then on the robot's connection is silent.
fn with_silent_robot() -> HostProcess { stacking_worker(Setup { options: "--timeout 1s" }) }

// Lets about this much time pass, in which the conveyor and the wrapper keep confirming the stop.
fn let_others_confirm(time: Duration) {
  until = Clock.monotonic() + time
  while Clock.monotonic() < until {
    for machine in ["conveyor", "wrapper"] { _ = say(machine, "stopped 2\n") }
  }
}

test "repeated emergency stops don't keep the stop from a machine whose connection is dead"
    with scenarios {
  is_typed = each(true, false)
  with_cell(() => {
    worker = with_silent_robot()
    listen_at("new robot", 7002)
    began = Clock.monotonic()
    for pause in [1500ms, 900ms] {
      if is_typed { worker.type_text("estop\n") } else { _ = say("wrapper", "estop\n") }
      let_others_confirm(pause)
    }

    expect say("new robot", "") == "ask 2\nstop 2\n"
    expect Clock.monotonic() - began < 3s
  })
}

test "before it exits, the worker stops a silent machine on a new connection" with scenarios {
  with_cell(() => {
    worker = with_silent_robot()
    listen_at("new robot", 7002)
    worker.type_text("estop\nquit\n")
    let_others_confirm(1500ms)
    expect say("new robot", "") == "ask 2\nstop 2\n"
    _ = say("new robot", "failed 2\nstopped 2\n")
    expect worker.wait_for_exit(100ms) == 3
  })
}

test "the worker still exits if a silent machine takes no new connection" with scenarios {
  with_cell(() => {
    worker = with_silent_robot()
    worker.type_text("estop\nquit\n")
    let_others_confirm(500ms)
    expect worker.wait_for_exit(3500ms) == 3
  })
}

test "before it exits, the worker stops an idle machine that has just disconnected" with scenarios {
  with_cell(() => {
    worker = running_worker(narrow)
    listen_at("robot", 7002)  // This closes its connection.
    wait(10ms)
    worker.type_text("quit\n")
    for machine in ["conveyor", "wrapper"] { _ = say(machine, "") + say(machine, "stopped 0\n") }
    wait(300ms)
    expect say("robot", "") == "stop 0\n"
    _ = say("robot", "stopped 0\n")
    expect worker.wait_for_exit(100ms) == 0
  })
}

test "a shutdown has time for a new connection, however short the timeout" with scenarios {
  with_cell(() => {
    listen_at("robot", 7002)
    hasty = Setup { pick_size: 1, bays: 1, load_size: 1, options: "--timeout 70ms" }
    worker = start_command(hasty.arguments())
    wait(20ms)
    expect say("robot", "").starts_with("stop 0\n")  // It may have been repeated by now.
    listen_at("new robot", 7002)
    worker.type_text("quit\n")
    expect worker.wait_for_exit(1s) == 0
    expect worker.stdout().contains("shutting down\nrobot is disconnected\nrobot is connected\n")
  })
}
