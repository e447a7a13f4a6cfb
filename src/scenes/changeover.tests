// These tests run the real main, and change from one lot to the next.
import server/scenarios { HostProcess }
import ./rig {
  Setup, confirm_stop, deliver, delivering_worker, lots, moves, order, running_worker, stack, tell,
  with_cell, worker_after_crash,
}

const three_wrapped = "lot 1 (finished): 3 arrived: 0 in the cell, 3 wrapped, 0 written off"

// Returns a worker whose move 7 is wrapping lot 1's three cartons. Carton 4 is in bay 2.
fn wrapping_part_load() -> HostProcess {
  worker = running_worker()
  for carton in 1..=3 { expect stack(carton, 2 * carton - 1) == [] }
  _ = order(worker, "newlot")
  expect moves() == ["7 wrap bay 1"]
  expect stack(4, 8, bay: 2) == []
  worker
}

test "a lot's last pallet is wrapped while the next lot is stacked" with scenarios {
  with_cell(() => {
    worker = wrapping_part_load()
    expect tell("wrapper", "done 7") == []
    expect worker.stdout().ends_with("\n{three_wrapped}\n")
    expect lots(worker)
      == [three_wrapped, "lot 2 (open): 1 arrived: 1 in the cell, 0 wrapped, 0 written off"]
    expect moves() == []
  })
}

test "with one bay, the next lot waits for it and then has its own load size" with scenarios {
  with_cell(() => {
    worker = running_worker(Setup { bays: 1 })
    _ = order(worker, "newlot after carton 9\nnewlot after carton 2 load 2")
    expect lots(worker)
      == ["lot 1 (ends after carton 2): 0 arrived: 0 in the cell, 0 wrapped, 0 written off"]
    expect stack(1, 1) == []
    expect deliver(2, 3) == ["4 stack carton 2 in bay 1"]
    expect deliver(3, 5) == []
    expect tell("robot", "done 4") == ["6 wrap bay 1"]
    expect tell("wrapper", "done 6") == ["7 stack carton 3 in bay 1"]
    expect tell("robot", "done 7") == []
    expect stack(4, 8) == ["10 wrap bay 1"]
  })
}

test "a waiting change survives a crash, and is made before a higher carton" with scenarios {
  with_cell(() => {
    _ = order(running_worker(), "newlot after carton 3")
    expect stack(1, 1) == []

    worker = worker_after_crash(2)
    expect order(worker, "start") == "running\n" and moves() == []
    expect tell("conveyor", "waiting carton 5") == ["3 deliver carton 5", "4 wrap bay 1"]
    expect tell("conveyor", "done 3") == ["5 stack carton 5 in bay 2"]
    expect lots(worker) == [
      "lot 1 (ended): 1 arrived: 1 in the cell, 0 wrapped, 0 written off",
      "lot 2 (open): 1 arrived: 1 in the cell, 0 wrapped, 0 written off",
    ]
  })
}

// Returns a stopped worker whose lot 1 has ended, with carton 3 between the pick spot and bay 1.
fn ended_during_stop() -> HostProcess {
  worker = running_worker()
  for carton in 1..=2 { expect stack(carton, 2 * carton - 1) == [] }
  expect deliver(3, 5) == ["6 stack carton 3 in bay 1"]
  _ = order(worker, "estop\nnewlot")
  expect moves() == []

  confirm_stop(6)
  expect lots(worker)[0].starts_with("lot 1 (ended)")
  expect order(worker, "start").starts_with("can't start") and moves() == []
  worker
}

test "a lot that ends in a stop is wrapped once its last carton is written off" with scenarios {
  with_cell(() => {
    worker = ended_during_stop()
    _ = order(worker, "writeoff carton 3\nstart")
    expect moves() == ["7 wrap bay 1"]
    _ = tell("wrapper", "done 7")
    expect worker.stdout()
      .ends_with("lot 1 (finished): 3 arrived: 0 in the cell, 2 wrapped, 1 written off\n")
  })
}

test "a lot that ends in a stop waits for a carton that's found at the pick spot" with scenarios {
  with_cell(() => {
    _ = order(ended_during_stop(), "found carton 3 at pick\nstart")
    expect moves() == ["7 stack carton 3 in bay 1"]
    expect tell("robot", "done 7") == ["8 wrap bay 1"]
  })
}

test "a part load whose wrap failed is located like any other, and never mixed" with scenarios {
  is_out = each(false, true)
  with_cell(() => {
    worker = wrapping_part_load()
    expect tell("wrapper", "failed 7") == []
    confirm_stop(9)
    for finding in ["carton 4 at bay 1", "carton 3 at bay 2"] {
      expect order(worker, "found {finding}")
        == "refused: operator found {finding}: that bay has, or may have, a carton of another lot\n"
    }

    shown = order(worker, "found load 1 at {if is_out { "out" } else { "bay 1" }}")
    expect shown.contains(three_wrapped) == is_out
    expect order(worker, "start") == "running\n"
    expect moves() == if is_out { [] } else { ["10 wrap bay 1"] }
  })
}

test "a load is wrapped early if findings leave the robot with no bay" with scenarios {
  with_cell(() => {
    worker = running_worker(Setup { bays: 1 })
    expect deliver(1, 1) == ["2 stack carton 1 in bay 1"]
    _ = order(worker, "newlot")
    expect deliver(2, 3) == []
    expect tell("robot", "failed 2") == []
    confirm_stop(3)

    _ = order(worker, "found carton 1 at gate\nfound carton 2 at bay 1\nstart")
    expect moves() == ["4 deliver carton 1"]
    expect tell("conveyor", "done 4") == ["5 wrap bay 1"]
    expect tell("wrapper", "done 5") == ["6 stack carton 1 in bay 1"]
    expect tell("robot", "done 6") == ["7 wrap bay 1"]
    expect tell("wrapper", "done 7") == []
    expect lots(worker) == [
      "lot 1 (finished): 1 arrived: 0 in the cell, 1 wrapped, 0 written off",
      "lot 2 (open): 1 arrived: 0 in the cell, 1 wrapped, 0 written off",
    ]
  })
}

test "a wrong change is refused, and an empty lot takes the latest load size" with scenarios {
  with_cell(() => {
    worker = running_worker()
    expect stack(5, 1) == []
    expect order(worker, "newlot after carton 4") == before_lot
    for load in [5, 0] {
      expect order(worker, "newlot load {load}")
        == "refused: newlot: the load has to be from 1 to --load-size\n"
    }

    expect lots(worker) == ["lot 1 (open): 1 arrived: 1 in the cell, 0 wrapped, 0 written off"]

    _ = order(worker, "newlot after carton 5 load 2\nnewlot load 3")
    expect moves() == ["3 wrap bay 1"]
    expect lots(worker)[1..]
      == ["lot 2 (open, loads of 3): 0 arrived: 0 in the cell, 0 wrapped, 0 written off"]
  })
}

const second_lot_is_open = "accepted: lot 1 has ended, and lot 2 is open"
const carton_gone = "refused: newlot: a later carton has already arrived, and has left the cell\n"

const before_lot =
  "refused: newlot: a later carton has already arrived, and the open lot has had none that low\n"

const four_wrapped = "lot 1 (finished): 4 arrived: 0 in the cell, 4 wrapped, 0 written off"

test "a late change takes a carton that's being delivered, and the old lot is wrapped"
    with scenarios {
  with_cell(() => {
    worker = running_worker()
    for carton in 1..=2 { expect stack(carton, 2 * carton - 1) == [] }
    expect tell("conveyor", "waiting carton 3") == ["5 deliver carton 3"]
    expect order(worker, "newlot after carton 2") == "{second_lot_is_open}; its cartons: 3\n"
    expect moves() == ["6 wrap bay 1"]
    expect tell("conveyor", "done 5") == ["7 stack carton 3 in bay 2"]
    expect lots(worker) == [
      "lot 1 (ended): 2 arrived: 2 in the cell, 0 wrapped, 0 written off",
      "lot 2 (open): 1 arrived: 1 in the cell, 0 wrapped, 0 written off",
    ]
  })
}

test "a late change lets the old lot's last stack carry on, and sets the new load" with scenarios {
  with_cell(() => {
    worker = running_worker()
    expect stack(1, 1) == []
    expect deliver(2, 3) == ["4 stack carton 2 in bay 1"]
    expect deliver(3, 5) == []
    expect tell("conveyor", "waiting carton 4") == []
    expect order(worker, "newlot after carton 2 load 2")
      == "{second_lot_is_open} with loads of 2; its cartons: 3 4\n"
    expect moves() == []

    expect tell("robot", "done 4").sorted()
      == ["6 deliver carton 4", "7 stack carton 3 in bay 2", "8 wrap bay 1"]
    expect tell("conveyor", "done 6") == []
    expect tell("robot", "done 7") == ["9 stack carton 4 in bay 2"]
    expect tell("wrapper", "done 8") == []
    expect tell("robot", "done 9") == ["10 wrap bay 2"]
  })
}

test "a late change can finish the old lot, and take over a pallet that's begun" with scenarios {
  with_cell(() => {
    worker = running_worker()
    for carton in 1..=3 { expect stack(carton, 2 * carton - 1) == [] }
    expect stack(4, 7) == ["9 wrap bay 1"]
    expect tell("wrapper", "done 9") == []
    expect stack(5, 10) == []
    expect order(worker, "newlot after carton 3") == carton_gone
    expect order(worker, "newlot after carton 4")
      == "{second_lot_is_open}; its cartons: 5\n{four_wrapped}\n"
    expect moves() == []

    expect stack(6, 12) == []
    expect lots(worker)
      == [four_wrapped, "lot 2 (open): 2 arrived: 2 in the cell, 0 wrapped, 0 written off"]
  })
}

test "a late change may name a carton that never came, and is made only once" with scenarios {
  with_cell(() => {
    worker = running_worker()
    expect stack(10, 1) == []
    expect tell("conveyor", "waiting carton 20") == ["3 deliver carton 20"]
    expect order(worker, "newlot after carton 9") == before_lot
    expect order(worker, "newlot after carton 15 load 5")
      == "refused: newlot: the load has to be from 1 to --load-size\n"
    expect order(worker, "newlot after carton 30")
      == "accepted: lot 1 ends after carton 30, and the next opens\n"
    expect moves() == []

    expect order(worker, "newlot after carton 15") == "{second_lot_is_open}; its cartons: 20\n"
    expect moves() == ["4 wrap bay 1"]
    expect order(worker, "newlot after carton 15") == before_lot
    expect lots(worker) == [
      "lot 1 (ended): 1 arrived: 1 in the cell, 0 wrapped, 0 written off",
      "lot 2 (open): 1 arrived: 1 in the cell, 0 wrapped, 0 written off",
    ]
  })
}

test "a late change works in a stopped cell, and survives a crash" with scenarios {
  with_cell(() => {
    first = running_worker()
    expect stack(1, 1) == []
    _ = order(first, "estop")
    confirm_stop(2)
    expect tell("conveyor", "waiting carton 2") == []
    _ = order(first, "writeoff carton 2")
    expect tell("conveyor", "waiting carton 3") == []
    expect order(first, "newlot after carton 1") == carton_gone
    expect order(first, "newlot after carton 2") == "{second_lot_is_open}; its cartons: 3\n"
    expect moves() == []

    second = worker_after_crash(2)
    expect lots(second) == [
      "lot 1 (ended): 2 arrived: 1 in the cell, 0 wrapped, 1 written off",
      "lot 2 (open): 1 arrived: 1 in the cell, 0 wrapped, 0 written off",
    ]
    _ = order(second, "start")
    expect moves() == ["3 deliver carton 3", "4 wrap bay 1"]
  })
}

test "a late change that would mix a pallet is refused until its carton is taken off"
    with scenarios {
  with_cell(() => {
    worker = running_worker()
    for carton in 1..=2 { expect stack(carton, 2 * carton - 1) == [] }
    expect order(worker, "newlot after carton 1")
      == "refused: newlot: a later carton shares, or may share, a pallet with the lot that would end\n"
    expect moves() == []

    _ = order(worker, "estop")
    confirm_stop(4)
    _ = order(worker, "found carton 2 at pick")
    expect order(worker, "newlot after carton 1") == "{second_lot_is_open}; its cartons: 2\n"
    _ = order(worker, "start")
    expect moves() == ["5 stack carton 2 in bay 2", "6 wrap bay 1"]
  })
}

const locate_first = "refused: newlot: a later carton is uncertain, and must be located first\n"

// Returns a worker whose move 9 is wrapping cartons 1 to 4.
fn wrapping_full_load() -> HostProcess {
  worker = running_worker()
  for carton in 1..=3 { expect stack(carton, 2 * carton - 1) == [] }
  expect stack(4, 7) == ["9 wrap bay 1"]
  worker
}

test "a late change waits for a carton that a sensor had on a pallet that has left" with scenarios {
  with_cell(() => {
    worker = wrapping_full_load()
    expect deliver(5, 10) == ["11 stack carton 5 in bay 2"]
    expect tell("robot", "found carton 5 at bay 1") == []
    expect tell("wrapper", "done 9") == []
    confirm_stop(11)
    expect order(worker, "newlot after carton 4") == locate_first

    _ = order(worker, "found carton 5 at pick")
    expect order(worker, "newlot after carton 4")
      == "{second_lot_is_open}; its cartons: 5\n{four_wrapped}\n"
  })
}

test "a late change waits for the part of a load that a late confirmation has put in doubt"
    with scenarios {
  with_cell(() => {
    worker = wrapping_full_load()
    _ = order(worker, "estop")
    confirm_stop(9)
    _ = order(worker, "found carton 1 at out\nfound carton 2 at out\nfound load 1 at bay 1\nstart")
    expect tell("wrapper", "done 9") == []
    confirm_stop(9)
    expect order(worker, "newlot after carton 2") == locate_first

    _ = order(worker, "found load 1 at bay 1")
    expect order(worker, "newlot after carton 2")
      .starts_with("{second_lot_is_open}; its cartons: 3 4\n")
  })
}

test "a waiting change survives a crash with the cartons that are announced behind a jam"
    with scenarios {
  with_cell(() => {
    first = delivering_worker()
    expect tell("conveyor", "failed 1\nwaiting carton 2\nwaiting carton 3") == []
    confirm_stop(1)
    shown_before = first.stdout()
    expect tell("conveyor", "waiting carton 2") == [] and first.stdout() == shown_before
    expect order(first, "newlot after carton 2 load 3")
      == "accepted: lot 1 ends after carton 2, and the next opens with loads of 3\n"

    second = worker_after_crash(1)
    expect order(second, "found carton 1 at pick").ends_with("uncertain cartons: 2\n")
    expect order(second, "newlot after carton 1") == before_lot
    _ = order(second, "writeoff carton 2")
    expect lots(second) == [
      "lot 1 (ended): 2 arrived: 1 in the cell, 0 wrapped, 1 written off",
      "lot 2 (open, loads of 3): 1 arrived: 1 in the cell, 0 wrapped, 0 written off",
    ]
    _ = order(second, "start")
    expect moves() == ["2 deliver carton 3", "3 stack carton 1 in bay 1"]
  })
}
