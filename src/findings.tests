// These tests run the real main, and have a move confirmed after its carton was located.
import server/scenarios { HostProcess, power_loss }
import ./changeover { deliver, moves, running_worker, tell, worker_with }
import ./stops { confirm_stop, order, uncertain, with_cell }

// Returns a worker that was stopped during move 2, and then had carton 1 found at each place.
fn found_at(places: [Str]) -> HostProcess {
  worker = running_worker()
  expect deliver(1, 1) == ["2 stack carton 1 in bay 1"]
  _ = order(worker, "estop")
  confirm_stop(2)
  for place in places { _ = order(worker, "found carton 1 at {place}") }
  worker
}

test "a late confirmation puts a carton in doubt if its latest finding was at the source"
    with scenarios {
  with_cell(() => {
    first = found_at(["bay 1", "pick"])
    expect tell("robot", "done 2") == []
    expect first.stdout().ends_with("uncertain cartons: 1\n") and order(first, "start") == uncertain

    power_loss()
    second = worker_with(2, 2)
    expect order(second, "start") == uncertain
    expect order(second, "found carton 1 at bay 1\nstart").ends_with("running\n") and moves() == []
  })
}

test "a late confirmation is only shown if the latest finding was at the target" with scenarios {
  with_cell(() => {
    worker = found_at(["pick", "bay 1"])
    expect tell("robot", "done 2") == []
    expect worker.stdout().ends_with("as done, after it was accounted for\n")
    expect order(worker, "start") == "running\n" and moves() == []
  })
}
