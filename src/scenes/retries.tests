// These tests run the real main, and check which skipped moves are tried again.
import server/scenarios
import ./rig {
  Setup, all_say, confirm_stop, delivering_worker, moves, narrow, order, say, stacking_worker, tell,
  uncertain, with_cell, worker_after_crash,
}

test "a move that's only skipped is retried" with scenarios {
  with_cell(() => {
    _ = stacking_worker(narrow)
    _ = say("wrapper", each("", "busy 2\nfailed 2\n"))
    expect say("robot", "skipped 2\n") == "move 3 stack carton 1 in bay 1\n"
  })
}

test "a move that's skipped after it was begun counts as failed" with scenarios {
  with_cell(() => {
    worker = stacking_worker(narrow)
    expect say("robot", "busy 2\nskipped 2\n") == "ask 2\nstop 2\n"
    expect all_say("stopped 2\n") == ["stop 2\n", "", "stop 2\n"]
    expect worker.stdout().ends_with("stopped (robot failed a move); uncertain cartons: 1\n")
  })
}

test "a move that was begun or failed can't be skipped after a crash either" with scenarios {
  answer = each("busy", "failed")
  with_cell(() => {
    _ = stacking_worker(narrow)
    _ = say("robot", "{answer} 2\n")
    worker = worker_after_crash(2, narrow)
    _ = say("robot", "skipped 2\n")
    expect order(worker, "start") == uncertain

    _ = order(worker, "found carton 1 at pick\nstart")
    expect say("robot", "") == "move 3 stack carton 1 in bay 1\n"
  })
}

test "with no retries, the first skipped move stops the cell" with scenarios {
  with_cell(() => {
    worker = delivering_worker(Setup { options: "--timeout 10m --retries 0" })
    expect tell("conveyor", "skipped 1") == []
    confirm_stop(1)
    expect worker.stdout().ends_with("stopped (conveyor keeps skipping its move); ready to start\n")

    _ = order(worker, "start")
    expect moves() == ["2 deliver carton 1"]
  })
}
