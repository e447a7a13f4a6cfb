// These tests run the real main, and shut it down while a machine is moving, silent or offline.
import server/scenarios { listen_at, start_command, wait }
import ./rig {
  Setup, all_say, let_others_confirm, narrow, running_worker, say, stacking_worker, with_cell,
  worker_with_silent_robot,
}

test "before it exits, the worker stops a silent machine on a new connection" with scenarios {
  with_cell(() => {
    worker = worker_with_silent_robot()
    listen_at("new robot", 7002)
    worker.type_text("estop\nquit\n")
    let_others_confirm(1500ms)
    expect say("new robot", "") == "ask 2\nstop 2\n"
    _ = say("new robot", "failed 2\nstopped 2\n")
    expect worker.wait_for_exit(100ms) == 3
  })
}

test "the worker still exits if a silent machine takes no new connection" with scenarios {
  with_cell(() => {
    worker = worker_with_silent_robot()
    worker.type_text("estop\nquit\n")
    let_others_confirm(500ms)
    expect worker.wait_for_exit(3500ms) == 3
  })
}

test "before it exits, the worker stops an idle machine that has just disconnected" with scenarios {
  with_cell(() => {
    worker = running_worker(narrow)
    listen_at("robot", 7002)  // This closes its connection.
    wait(10ms)
    worker.type_text("quit\n")
    for machine in ["conveyor", "wrapper"] { _ = say(machine, "") + say(machine, "stopped 0\n") }
    wait(300ms)
    expect say("robot", "") == "stop 0\n"
    _ = say("robot", "stopped 0\n")
    expect worker.wait_for_exit(100ms) == 0
  })
}

test "a shutdown has time for a new connection, however short the timeout" with scenarios {
  with_cell(() => {
    listen_at("robot", 7002)
    hasty = Setup { pick_size: 1, bays: 1, load_size: 1, options: "--timeout 70ms" }
    worker = start_command(hasty.arguments())
    wait(20ms)
    expect say("robot", "").starts_with("stop 0\n")  // It may have been repeated by now.
    listen_at("new robot", 7002)
    worker.type_text("quit\n")
    expect worker.wait_for_exit(1s) == 0
    expect worker.stdout().contains("shutting down\nrobot is disconnected\nrobot is connected\n")
  })
}

test "a hangup begins a shutdown, and a second one is an emergency stop" with scenarios {
  with_cell(() => {
    worker = stacking_worker()
    worker.signal(:hup)
    wait(1s)
    expect worker.stdout().ends_with("running\nshutting down\n") and all_say("") == ["", "", ""]

    worker.signal(:hup)
    wait(20ms)
    expect all_say("stopped 2\n") == ["stop 2\n", "ask 2\nstop 2\n", "stop 2\n"]
    expect worker.wait_for_exit(1s) == 3
    expect worker.stderr() == "palletizer: left uncertain cartons: 1\n"
  })
}
