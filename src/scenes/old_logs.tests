// These tests run the real main on logs that earlier versions of it wrote.
import server/scenarios { write_file }
import ./rig { halted_worker, lots, moves, narrow, order, with_cell, worker_after_crash }

// This worker ran on when move 2 was skipped after its carton was found moved.
const past_contradiction: [u8] = embed "old_logs/past_contradiction.log"

// This one had no lots. It wrapped cartons 1 to 4, and stacked 5 and 6.
const before_lots: [u8] = embed "old_logs/before_lots.log"

// This one took no late change. It wrapped cartons 1 to 4, and stacked 5.
const before_late_changes: [u8] = embed "old_logs/before_late_changes.log"

test "a log that ran on past a contradiction opens with the same account" with scenarios {
  with_cell(() => {
    write_file("moves", past_contradiction)
    worker = halted_worker(4, narrow)
    expect order(worker, "status\nstart").lines() == [
      "stopped (just started); ready to start",
      "  2 arrived: 2 in the cell, 0 wrapped, 0 written off",
      "  at bay 1: 1 2",
      "running",
    ]
  })
}

test "a log from before there were lots opens as lot 1, which can then be ended" with scenarios {
  with_cell(() => {
    write_file("moves", before_lots)
    first = halted_worker(13)
    expect lots(first) == ["lot 1 (open): 6 arrived: 2 in the cell, 4 wrapped, 0 written off"]
    expect order(first, "newlot") == "accepted: lot 1 has ended, and lot 2 is open\n"

    second = worker_after_crash(13)
    expect moves() == []
    _ = order(second, "start")
    expect moves() == ["14 wrap bay 1"]
  })
}

test "a late change works on the cartons of an earlier program's log" with scenarios {
  with_cell(() => {
    write_file("moves", before_late_changes)
    worker = halted_worker(11)
    expect order(worker, "newlot after carton 3")
      == "refused: newlot: a later carton has already arrived, and has left the cell\n"
    expect order(worker, "newlot after carton 4 load 1")
      == [
        "accepted: lot 1 has ended, and lot 2 is open with loads of 1; its cartons: 5\n",
        "lot 1 (finished): 4 arrived: 0 in the cell, 4 wrapped, 0 written off\n",
      ].join("")
    expect moves() == []

    _ = order(worker, "start")
    expect moves() == ["12 wrap bay 1"]
  })
}
