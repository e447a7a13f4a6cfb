// These tests run the real main, and check that an emergency stop gets through and lasts.
import server/scenarios { listen_at, set_disk_fault, wait }
import ./rig {
  Setup, all_say, confirm_stop, let_others_confirm, narrow, order, running_worker, say,
  stacking_worker, with_cell, worker_with_silent_robot, worker_after_crash,
}

test "the cell doesn't start until every button is released, even after a crash" with scenarios {
  with_cell(() => {
    first = running_worker(narrow)
    shown_before = first.stdout().size
    for machine in ["robot", "wrapper"] { _ = say(machine, "estop\n") }
    _ = say("conveyor", "waiting carton 1\n")
    confirm_stop(0)
    expect order(first, "start") == "can't start: buttons down: robot, wrapper\n"
    for machine in ["conveyor", "robot"] { expect say(machine, "released\n") == "" }

    second = worker_after_crash(0, narrow)
    expect order(second, "start") == "can't start: buttons down: wrapper\n"
    expect not (first.stdout()[shown_before..] + second.stdout()).contains("ready to start")

    expect say("wrapper", "released\n") == "" and all_say("") == ["", "", ""]
    expect order(second, "start") == "running\n"
    expect all_say("") == ["move 1 deliver carton 1\n", "", ""]
  })
}

test "a hung disk keeps an emergency stop from neither the machines nor the screen" with scenarios {
  hang = each(scenarios.DiskFault.stalled("moves"), :slow(1m))  // the write, or the sync
  with_cell(() => {
    worker = running_worker(Setup { ..narrow, options: "--timeout 1s" })
    set_disk_fault(hang)
    expect order(worker, "estop") == ""
    expect all_say("stopped 0\n") == ["stop 0\n", "stop 0\n", "stop 0\n"]
    wait(1s)
    expect worker.stdout().ends_with("running\nthe log isn't answering; the cell is stopped\n")
    set_disk_fault(:ok)
  })
}

test "a stop that comes once the disk has hung is sent and shown at once" with scenarios {
  hang = each(scenarios.DiskFault.stalled("moves"), :slow(1m))  // the write, or the sync
  with_cell(() => {
    worker = running_worker(Setup { ..narrow, options: "--timeout 1s" })
    set_disk_fault(hang)
    _ = say("conveyor", "waiting carton 1\n")
    wait(1s)
    _ = all_say("pong\n")

    shown = order(worker, "estop")
    expect all_say("") == ["stop 0\n", "stop 0\n", "stop 0\n"]
    expect shown == "the log isn't answering; the cell is stopped\n"
    expect worker.stdout()
      .ends_with("running\nthe log isn't answering; the cell is running\n{shown}")
    set_disk_fault(:ok)
  })
}

test "repeated emergency stops don't keep the stop from a machine whose connection is dead"
    with scenarios {
  is_typed = each(true, false)
  with_cell(() => {
    worker = worker_with_silent_robot()
    listen_at("new robot", 7002)
    began = Clock.monotonic()
    for pause in [1500ms, 900ms] {
      if is_typed { worker.type_text("estop\n") } else { _ = say("wrapper", "estop\n") }
      let_others_confirm(pause)
    }

    expect say("new robot", "") == "ask 2\nstop 2\n"
    expect Clock.monotonic() - began < 3s
  })
}

test "a running cell refuses a start, ignores a blank line, and stops at an estop with a BOM"
    with scenarios {
  with_cell(() => {
    worker = stacking_worker()
    expect order(worker, "start") == "can't start: the cell is running\n"
    expect order(worker, "   ") == ""
    expect order(worker, "\u{feff}estop").starts_with("stopped (emergency stop)")
    expect all_say("") == ["stop 2\n", "ask 2\nstop 2\n", "stop 2\n"]
  })
}
