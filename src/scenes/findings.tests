// These tests run the real main, and have a move confirmed after its carton was located.
import server/scenarios { HostProcess }
import ./rig {
  confirm_stop, moves, order, stacking_worker, tell, uncertain, with_cell, worker_after_crash,
}

// Returns a worker that was stopped during move 2, and then had carton 1 found at each place.
fn found_at(places: [Str]) -> HostProcess {
  worker = stacking_worker()
  _ = order(worker, "estop")
  confirm_stop(2)
  for place in places { _ = order(worker, "found carton 1 at {place}") }
  worker
}

test "a late confirmation puts a carton in doubt if its latest finding was at the source"
    with scenarios {
  with_cell(() => {
    first = found_at(["bay 1", "pick"])
    expect tell("robot", "done 2") == []
    expect first.stdout().ends_with("uncertain cartons: 1\n") and order(first, "start") == uncertain

    second = worker_after_crash(2)
    expect order(second, "start") == uncertain
    expect order(second, "found carton 1 at bay 1\nstart").ends_with("running\n") and moves() == []
  })
}

test "a late confirmation is only shown if the latest finding was at the target" with scenarios {
  with_cell(() => {
    worker = found_at(["pick", "bay 1"])
    expect tell("robot", "done 2") == []
    expect worker.stdout().ends_with("as done, after it was accounted for\n")
    expect order(worker, "start") == "running\n" and moves() == []
  })
}
