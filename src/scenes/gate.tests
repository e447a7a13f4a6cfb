// These tests run the real main, and have the conveyor announce cartons that can't join at once.
import server/scenarios { HostProcess, listen_at, power_loss, wait }
import ./rig {
  confirm_stop, delivering_worker, halted_worker, moves, order, running_worker, say, stack, tell,
  uncertain, with_cell, worker_after_crash,
}

// Returns a halted worker whose move 1 has failed to deliver carton 1. Carton 2 has been announced.
fn jammed() -> HostProcess {
  worker = delivering_worker()
  expect tell("conveyor", "failed 1\nwaiting carton 2") == []
  confirm_stop(1)
  worker
}

test "cartons that are announced behind a jam join in order, and can be located" with scenarios {
  with_cell(() => {
    worker = jammed()
    expect tell("conveyor", "waiting carton 3") == []
    expect order(worker, "found carton 1 at pick").ends_with("uncertain cartons: 2\n")
    expect order(worker, "start") == uncertain

    _ = order(worker, "found carton 2 at pick")
    expect order(worker, "status").lines()[1..]
      == ["  3 arrived: 3 in the cell, 0 wrapped, 0 written off", "  at pick: 1 2", "  at gate: 3"]
    _ = order(worker, "start")
    expect moves() == ["2 stack carton 1 in bay 1"]
    expect tell("robot", "done 2").sorted() == ["3 deliver carton 3", "4 stack carton 2 in bay 1"]
  })
}

type Break = reconnection | shutdown | crash

fn worker_after(interruption: Break, take worker: HostProcess) -> HostProcess {
  match interruption {
    :reconnection => {
      listen_at("conveyor", 7001)
      wait(1s)
      confirm_stop(1)
      return worker
    }
    :shutdown => {
      worker.type_text("quit\n")
      expect worker.wait_for_exit(1s) == 3
    }
    :crash => {
      expect order(worker, "status") != ""
      power_loss()
    }
  }

  halted_worker(1)
}

test "a carton that's announced only once is remembered until it can join" with scenarios {
  interruption = each(Break.all)
  with_cell(() => {
    worker = worker_after(interruption, jammed())
    expect order(worker, "found carton 1 at pick\nfound carton 2 at pick")
      .starts_with("operator found carton 1 at pick\noperator found carton 2 at pick\n")
    expect tell("conveyor", "waiting carton 3") == []
    _ = order(worker, "start")
    expect moves() == ["2 stack carton 1 in bay 1"]
  })
}

// Returns a stopped worker that has carton 1 at the gate, though carton 2 has been announced.
fn two_at_gate(is_one_packet: Bool) -> HostProcess {
  worker = running_worker()
  _ = order(worker, "estop")
  confirm_stop(0)
  lines = "waiting carton 1\nwaiting carton 2"
  for packet in if is_one_packet { [lines] } else { lines.lines() } {
    expect tell("conveyor", packet) == []
  }

  expect worker.stdout().ends_with("uncertain cartons: 1\n") and order(worker, "start") == uncertain
  worker
}

test "a carton at the gate is in doubt once the next is announced" with scenarios {
  is_one_packet = each(false, true)
  with_cell(() => {
    worker = two_at_gate(is_one_packet)
    expect order(worker, "writeoff carton 1\nstatus\nstart")
      .contains("2 arrived: 1 in the cell, 0 wrapped, 1 written off")
    expect moves() == ["1 deliver carton 2"]
  })
}

test "that doubt survives a crash, and so does a finding that settles it" with scenarios {
  with_cell(() => {
    _ = two_at_gate(is_one_packet: true)
    second = worker_after_crash(0)
    expect order(second, "start") == uncertain
    _ = order(second, "found carton 1 at gate")

    _ = order(worker_after_crash(0), "start")
    expect moves() == ["1 deliver carton 1"]
  })
}

test "a finding at the gate stands against the announcements before it" with scenarios {
  with_cell(() => {
    worker = two_at_gate(is_one_packet: true)
    _ = order(worker, "found carton 1 at gate")
    expect tell("conveyor", "waiting carton 2") == []
    _ = order(worker, "start")
    expect moves() == ["1 deliver carton 1"]
    expect tell("conveyor", "done 1") == ["2 deliver carton 2", "3 stack carton 1 in bay 1"]
  })
}

test "one carton may be announced during a delivery" with scenarios {
  with_cell(() => {
    _ = delivering_worker()
    expect tell("conveyor", "waiting carton 2\nwaiting carton 2\ndone 1")
      == ["2 deliver carton 2", "3 stack carton 1 in bay 1"]
  })
}

test "the cell stops if a delivery's end would leave an earlier carton at the gate" with scenarios {
  (lines, doubted) = each(("waiting carton 3\ndone 1", 2), ("skipped 1", 1))
  with_cell(() => {
    worker = delivering_worker()
    expect tell("conveyor", "waiting carton 2\n{lines}") == []
    confirm_stop(1)
    expect worker.stdout()
      .ends_with("stopped (conveyor contradicts the account); uncertain cartons: {doubted}\n")
  })
}

test "a carton joins in time for a report that shares a packet with the one that clears the gate"
    with scenarios {
  with_cell(() => {
    worker = jammed()
    _ = say("conveyor", "found carton 1 at pick\nfound carton 2 at pick\n")
    expect order(worker, "status").contains("  at gate, but conveyor has it at pick: 2\n")
  })
}

test "the status ends with a used number, until the conveyor announces a new one" with scenarios {
  with_cell(() => {
    worker = running_worker()
    for carton in 1..=2 { expect stack(carton, 2 * carton - 1) == [] }
    expect tell("conveyor", "waiting carton 1") == []
    expect order(worker, "status").lines() == [
      "running",
      "  2 arrived: 2 in the cell, 0 wrapped, 0 written off",
      "  at bay 1: 1 2",
      "  conveyor announces carton 1, but that number has been used",
    ]

    expect tell("conveyor", "waiting carton 3") == ["5 deliver carton 3"]
    expect not order(worker, "status").contains("has been used")
  })
}
