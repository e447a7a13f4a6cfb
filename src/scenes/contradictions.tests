// These tests run the real main, and have a machine go against the account or against a finding.
import server/scenarios { HostProcess }
import ./rig {
  Setup, all_say, confirm_stop, deliver, moves, narrow, order, say, stacking_worker, tell,
  uncertain, with_cell, worker_after_crash,
}

test "a sensor that contradicts a confirmation stops the cell, even across a crash" with scenarios {
  with_cell(() => {
    first = stacking_worker(narrow)
    expect say("robot", "done 2\nfound carton 1 at pick\n") == "stop 2\n"
    expect all_say("stopped 2\n") == ["stop 2\n", "", "stop 2\n"]
    expect first.stdout().ends_with("uncertain cartons: 1\n")
    _ = say("conveyor", "waiting carton 2\n")
    expect order(first, "start") == uncertain

    second = worker_after_crash(2, narrow)
    expect order(second, "start") == uncertain
    expect order(second, "status").contains("  at bay 1, but robot has it at pick: 1\n")
    _ = order(second, "found carton 1 at pick\nstart")
    expect all_say("") == ["", "move 3 stack carton 1 in bay 1\n", ""]
  })
}

test "a sensor can contradict the operator, but not a move that's under way" with scenarios {
  with_cell(() => {
    worker = stacking_worker(narrow)
    for (machine, place) in [("conveyor", "pick"), ("robot", "bay 1"), ("wrapper", "gate")] {
      expect say(machine, "found carton 1 at {place}\n") == ""
    }

    shown = order(worker, "status")
    expect shown.starts_with("running\n") and shown.contains("between pick and bay 1 (move 2): 1")

    _ = order(worker, "estop")
    confirm_stop(2)
    expect order(worker, "found carton 1 at pick").ends_with("ready to start\n")
    _ = say("robot", "found carton 1 at bay 1\n")
    expect worker.stdout().ends_with("uncertain cartons: 1\n")
    expect order(worker, "start") == uncertain
  })
}

test "a move that's skipped after its carton was found moved stops the cell" with scenarios {
  with_cell(() => {
    worker = stacking_worker(narrow)
    _ = order(worker, "estop")
    confirm_stop(2)
    expect order(worker, "found carton 1 at bay 1\nstart").ends_with("running\n")
    expect say("robot", "skipped 2\n") == "stop 2\n"
    confirm_stop(2)
    expect worker.stdout().ends_with("uncertain cartons: 1\n")
    expect order(worker_after_crash(2, narrow), "start") == uncertain
  })
}

test "a carton that a sensor saw elsewhere stays uncertain when its load is wrapped"
    with scenarios {
  with_cell(() => {
    worker = stacking_worker(Setup { ..narrow, load_size: 2, options: "" })
    _ = say("robot", "done 2\n")
    expect deliver(2, 3) == ["4 stack carton 2 in bay 1"]
    _ = say("robot", "done 4\n")
    expect say("wrapper", "") == "move 5 wrap bay 1\n"

    _ = say("robot", "found carton 2 at pick\n")
    _ = say("wrapper", "done 5\n")
    confirm_stop(5)
    expect order(worker, "status").contains("2 arrived: 1 in the cell, 1 wrapped, 0 written off")
    expect order(worker, "start") == uncertain
    expect order(worker, "found carton 2 at out\nstatus").contains("0 in the cell, 2 wrapped")
    expect order(worker, "start") == "running\n"
  })
}

// Returns a worker that was stopped during move 2, and then had carton 1 found at each place.
fn found_at(places: [Str]) -> HostProcess {
  worker = stacking_worker()
  _ = order(worker, "estop")
  confirm_stop(2)
  for place in places { _ = order(worker, "found carton 1 at {place}") }
  worker
}

test "a late confirmation puts a carton in doubt if its latest finding was at the source"
    with scenarios {
  with_cell(() => {
    first = found_at(["bay 1", "pick"])
    expect tell("robot", "done 2") == []
    expect first.stdout().ends_with("uncertain cartons: 1\n") and order(first, "start") == uncertain

    second = worker_after_crash(2)
    expect order(second, "start") == uncertain
    expect order(second, "found carton 1 at bay 1\nstart").ends_with("running\n") and moves() == []
  })
}

test "a late confirmation is only shown if the latest finding was at the target" with scenarios {
  with_cell(() => {
    worker = found_at(["pick", "bay 1"])
    expect tell("robot", "done 2") == []
    expect worker.stdout().ends_with("as done, after it was accounted for\n")
    expect order(worker, "start") == "running\n" and moves() == []
  })
}

test "a finding that only agrees with a confirmed retry doesn't excuse the first move's confirmation"
    with scenarios {
  with_cell(() => {
    worker = found_at(["pick"])
    _ = order(worker, "start")
    expect moves() == ["3 stack carton 1 in bay 1"] and tell("robot", "done 3") == []
    _ = order(worker, "estop")
    confirm_stop(3)
    _ = order(worker, "found carton 1 at bay 1")

    expect tell("robot", "done 2") == []
    expect worker.stdout().ends_with("uncertain cartons: 1\n")
      and order(worker, "start") == uncertain
    expect order(worker, "found carton 1 at bay 1\nstart").ends_with("running\n") and moves() == []
  })
}
