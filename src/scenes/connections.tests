// These tests run the real main, and check how it treats each machine's connection.
import server/scenarios { close, listen_at, wait }
import ./rig { all_say, order, running_worker, say, stacking_worker, tell, with_cell }

// Returns `done 2`, padded to this size with its newline.
fn padded_done(size: Int) -> Text { "{"done 2".pad_end(size - 1)}\n" }

test "a line of 1,024 bytes is a report" with scenarios {
  with_cell(() => {
    worker = stacking_worker()
    expect say("robot", padded_done(1024)) == ""
    expect order(worker, "status").contains("  at bay 1: 1\n")
  })
}

test "a longer line ends its connection, and the machine is asked on a new one" with scenarios {
  with_cell(() => {
    worker = stacking_worker()
    listen_at("new robot", 7002)
    _ = say("robot", padded_done(1025))
    expect say("new robot", "", 1s) == "ask 2\n"

    shown = order(worker, "status")
    expect shown.starts_with("running\n") and shown.contains("between pick and bay 1 (move 2): 1")
  })
}

test "a machine that refuses connections for a while is reported once" with scenarios {
  with_cell(() => {
    worker = running_worker()
    shown_before = worker.stdout().size
    close("wrapper")
    wait(2s)
    listen_at("wrapper", 7003)
    wait(1s)
    expect worker.stdout()[shown_before..].lines()
      == ["wrapper is disconnected", "wrapper: connection refused", "wrapper is connected"]
    expect order(worker, "status").starts_with("running\n")
  })
}

test "only the conveyor announces cartons" with scenarios {
  with_cell(() => {
    worker = running_worker()
    shown_before = worker.stdout()
    expect say("robot", "waiting carton 7\n") == "" and say("wrapper", "waiting carton 8\n") == ""
    expect all_say("") == ["", "", ""] and worker.stdout() == shown_before
    expect order(worker, "status").contains("  0 arrived")
    expect tell("conveyor", "waiting carton 1") == ["1 deliver carton 1"]
  })
}
