// These tests run the real main, and change from one lot to the next.
import server/scenarios { HostProcess }
import ./rig {
  Setup, confirm_stop, deliver, halted_worker, moves, order, running_worker, stack, tell, with_cell,
  worker_after_crash,
}

fn lots(worker: HostProcess) -> List<Text> { order(worker, "lots").lines().map(line => "{line}") }

const three_wrapped = "lot 1 (finished): 3 arrived: 0 in the cell, 3 wrapped, 0 written off"

// Returns a worker whose move 7 is wrapping lot 1's three cartons. Carton 4 is in bay 2.
fn wrapping_part_load() -> HostProcess {
  worker = running_worker()
  for carton in 1..=3 { expect stack(carton, 2 * carton - 1) == [] }
  _ = order(worker, "newlot")
  expect moves() == ["7 wrap bay 1"]
  expect stack(4, 8, bay: 2) == []
  worker
}

test "a lot's last pallet is wrapped while the next lot is stacked" with scenarios {
  with_cell(() => {
    worker = wrapping_part_load()
    expect tell("wrapper", "done 7") == []
    expect worker.stdout().ends_with("\n{three_wrapped}\n")
    expect lots(worker)
      == [three_wrapped, "lot 2 (open): 1 arrived: 1 in the cell, 0 wrapped, 0 written off"]
    expect moves() == []
  })
}

test "with one bay, the next lot waits for it and then has its own load size" with scenarios {
  with_cell(() => {
    worker = running_worker(Setup { bays: 1 })
    _ = order(worker, "newlot after carton 9\nnewlot after carton 2 load 2")
    expect lots(worker)
      == ["lot 1 (ends after carton 2): 0 arrived: 0 in the cell, 0 wrapped, 0 written off"]
    expect stack(1, 1) == []
    expect deliver(2, 3) == ["4 stack carton 2 in bay 1"]
    expect deliver(3, 5) == []
    expect tell("robot", "done 4") == ["6 wrap bay 1"]
    expect tell("wrapper", "done 6") == ["7 stack carton 3 in bay 1"]
    expect tell("robot", "done 7") == []
    expect stack(4, 8) == ["10 wrap bay 1"]
  })
}

test "a waiting change survives a crash, and is made before a higher carton" with scenarios {
  with_cell(() => {
    _ = order(running_worker(), "newlot after carton 3")
    expect stack(1, 1) == []

    worker = worker_after_crash(2)
    expect order(worker, "start") == "running\n" and moves() == []
    expect tell("conveyor", "waiting carton 5") == ["3 deliver carton 5", "4 wrap bay 1"]
    expect tell("conveyor", "done 3") == ["5 stack carton 5 in bay 2"]
    expect lots(worker) == [
      "lot 1 (ended): 1 arrived: 1 in the cell, 0 wrapped, 0 written off",
      "lot 2 (open): 1 arrived: 1 in the cell, 0 wrapped, 0 written off",
    ]
  })
}

// Returns a stopped worker whose lot 1 has ended, with carton 3 between the pick spot and bay 1.
fn ended_during_stop() -> HostProcess {
  worker = running_worker()
  for carton in 1..=2 { expect stack(carton, 2 * carton - 1) == [] }
  expect deliver(3, 5) == ["6 stack carton 3 in bay 1"]
  _ = order(worker, "estop\nnewlot")
  expect moves() == []

  confirm_stop(6)
  expect lots(worker)[0].starts_with("lot 1 (ended)")
  expect order(worker, "start").starts_with("can't start") and moves() == []
  worker
}

test "a lot that ends in a stop is wrapped once its last carton is written off" with scenarios {
  with_cell(() => {
    worker = ended_during_stop()
    _ = order(worker, "writeoff carton 3\nstart")
    expect moves() == ["7 wrap bay 1"]
    _ = tell("wrapper", "done 7")
    expect worker.stdout()
      .ends_with("lot 1 (finished): 3 arrived: 0 in the cell, 2 wrapped, 1 written off\n")
  })
}

test "a lot that ends in a stop waits for a carton that's found at the pick spot" with scenarios {
  with_cell(() => {
    _ = order(ended_during_stop(), "found carton 3 at pick\nstart")
    expect moves() == ["7 stack carton 3 in bay 1"]
    expect tell("robot", "done 7") == ["8 wrap bay 1"]
  })
}

test "a part load whose wrap failed is located like any other, and never mixed" with scenarios {
  is_out = each(false, true)
  with_cell(() => {
    worker = wrapping_part_load()
    expect tell("wrapper", "failed 7") == []
    confirm_stop(9)
    for finding in ["carton 4 at bay 1", "carton 3 at bay 2"] {
      expect order(worker, "found {finding}")
        == "refused: operator found {finding}: that bay has, or may have, a carton of another lot\n"
    }

    shown = order(worker, "found load 1 at {if is_out { "out" } else { "bay 1" }}")
    expect shown.contains(three_wrapped) == is_out
    expect order(worker, "start") == "running\n"
    expect moves() == if is_out { [] } else { ["10 wrap bay 1"] }
  })
}

test "a load is wrapped early if findings leave the robot with no bay" with scenarios {
  with_cell(() => {
    worker = running_worker(Setup { bays: 1 })
    expect deliver(1, 1) == ["2 stack carton 1 in bay 1"]
    _ = order(worker, "newlot")
    expect deliver(2, 3) == []
    expect tell("robot", "failed 2") == []
    confirm_stop(3)

    _ = order(worker, "found carton 1 at gate\nfound carton 2 at bay 1\nstart")
    expect moves() == ["4 deliver carton 1"]
    expect tell("conveyor", "done 4") == ["5 wrap bay 1"]
    expect tell("wrapper", "done 5") == ["6 stack carton 1 in bay 1"]
    expect tell("robot", "done 6") == ["7 wrap bay 1"]
    expect tell("wrapper", "done 7") == []
    expect lots(worker) == [
      "lot 1 (finished): 1 arrived: 0 in the cell, 1 wrapped, 0 written off",
      "lot 2 (open): 1 arrived: 0 in the cell, 1 wrapped, 0 written off",
    ]
  })
}

test "a wrong change is refused, and an empty lot takes the latest load size" with scenarios {
  with_cell(() => {
    worker = running_worker()
    expect stack(5, 1) == []
    expect order(worker, "newlot after carton 4") == before_lot
    for load in [5, 0] {
      expect order(worker, "newlot load {load}")
        == "refused: newlot: the load has to be from 1 to --load-size\n"
    }

    expect lots(worker) == ["lot 1 (open): 1 arrived: 1 in the cell, 0 wrapped, 0 written off"]

    _ = order(worker, "newlot after carton 5 load 2\nnewlot load 3")
    expect moves() == ["3 wrap bay 1"]
    expect lots(worker)[1..]
      == ["lot 2 (open, loads of 3): 0 arrived: 0 in the cell, 0 wrapped, 0 written off"]
  })
}

// This was written by a worker that had no lots. It wrapped cartons 1 to 4, and stacked 5 and 6.
const earlier_log: List<Text> = [
  `palletizer log 1`,
  `bc9c266d {"at":"2027-01-06T14:49:55.218081Z","entries":[{"opened":{"pick_size":2,"bays":2,"load_size":4}}]}`,
  `2455c6e9 {"at":"2027-01-06T14:49:55.218685Z","entries":[{"halted":"conveyor"}]}`,
  `c8e77352 {"at":"2027-01-06T14:49:55.318618Z","entries":[{"halted":"robot"}]}`,
  `ec9a2b66 {"at":"2027-01-06T14:49:55.418821Z","entries":[{"halted":"wrapper"}]}`,
  `78c5670d {"at":"2027-01-06T14:49:55.519072Z","entries":["restarted"]}`,
  `74f34d3b {"at":"2027-01-06T14:49:55.619275Z","entries":[{"arrived":1},{"sent":{"number":1,"job":{"deliver":1}}}]}`,
  `ec995755 {"at":"2027-01-06T14:49:55.719552Z","entries":[{"done":1},{"sent":{"number":2,"job":{"stack":[1,1]}}}]}`,
  `d09fba9b {"at":"2027-01-06T14:49:55.819780Z","entries":[{"done":2}]}`,
  `3191872f {"at":"2027-01-06T14:49:55.920044Z","entries":[{"arrived":2},{"sent":{"number":3,"job":{"deliver":2}}}]}`,
  `c46a69c9 {"at":"2027-01-06T14:49:56.020610Z","entries":[{"done":3},{"sent":{"number":4,"job":{"stack":[2,1]}}}]}`,
  `f16c6034 {"at":"2027-01-06T14:49:56.120704Z","entries":[{"done":4}]}`,
  `adea3b5e {"at":"2027-01-06T14:49:56.220898Z","entries":[{"arrived":3},{"sent":{"number":5,"job":{"deliver":3}}}]}`,
  `bd216ef5 {"at":"2027-01-06T14:49:56.321099Z","entries":[{"done":5},{"sent":{"number":6,"job":{"stack":[3,1]}}}]}`,
  `b03b36e6 {"at":"2027-01-06T14:49:56.421304Z","entries":[{"done":6}]}`,
  `57b0e05c {"at":"2027-01-06T14:49:56.521527Z","entries":[{"arrived":4},{"sent":{"number":7,"job":{"deliver":4}}}]}`,
  `c6cf1910 {"at":"2027-01-06T14:49:56.621814Z","entries":[{"done":7},{"sent":{"number":8,"job":{"stack":[4,1]}}}]}`,
  `afc545b1 {"at":"2027-01-06T14:49:56.722071Z","entries":[{"done":8},{"sent":{"number":9,"job":{"wrap":1}}}]}`,
  `563cc2e3 {"at":"2027-01-06T14:49:56.822345Z","entries":[{"done":9}]}`,
  `f67e3efc {"at":"2027-01-06T14:49:56.922645Z","entries":[{"arrived":5},{"sent":{"number":10,"job":{"deliver":5}}}]}`,
  `947bd958 {"at":"2027-01-06T14:49:57.022885Z","entries":[{"done":10},{"sent":{"number":11,"job":{"stack":[5,1]}}}]}`,
  `c79a0aea {"at":"2027-01-06T14:49:57.123099Z","entries":[{"done":11}]}`,
  `af8e6032 {"at":"2027-01-06T14:49:57.223261Z","entries":[{"arrived":6},{"sent":{"number":12,"job":{"deliver":6}}}]}`,
  `e909e02b {"at":"2027-01-06T14:49:57.323530Z","entries":[{"done":12},{"sent":{"number":13,"job":{"stack":[6,1]}}}]}`,
  `573b9c5f {"at":"2027-01-06T14:49:57.423788Z","entries":[{"done":13}]}`,
  `9f589513 {"at":"2027-01-06T14:49:57.524122Z","entries":[{"stopped":"shutdown"}]}`,
  `381bfd52 {"at":"2027-01-06T14:49:57.624204Z","entries":[{"halted":"conveyor"}]}`,
  `6473370b {"at":"2027-01-06T14:49:57.724477Z","entries":[{"halted":"robot"}]}`,
  `e62ccd07 {"at":"2027-01-06T14:49:57.824729Z","entries":[{"halted":"wrapper"}]}`,
]

test "a log from before there were lots opens as lot 1, which can then be ended" with scenarios {
  with_cell(() => {
    scenarios.write_file("moves", "{earlier_log.join("\n")}\n")
    first = halted_worker(13)
    expect lots(first) == ["lot 1 (open): 6 arrived: 2 in the cell, 4 wrapped, 0 written off"]
    expect order(first, "newlot") == "accepted: lot 1 has ended, and lot 2 is open\n"

    second = worker_after_crash(13)
    expect moves() == []
    _ = order(second, "start")
    expect moves() == ["14 wrap bay 1"]
  })
}

const second_lot_is_open = "accepted: lot 1 has ended, and lot 2 is open"
const carton_gone = "refused: newlot: a later carton has already arrived, and has left the cell\n"

const before_lot =
  "refused: newlot: a later carton has already arrived, and the open lot has had none that low\n"

const four_wrapped = "lot 1 (finished): 4 arrived: 0 in the cell, 4 wrapped, 0 written off"

test "a late change takes a carton that's being delivered, and the old lot is wrapped"
    with scenarios {
  with_cell(() => {
    worker = running_worker()
    for carton in 1..=2 { expect stack(carton, 2 * carton - 1) == [] }
    expect tell("conveyor", "waiting carton 3") == ["5 deliver carton 3"]
    expect order(worker, "newlot after carton 2") == "{second_lot_is_open}; its cartons: 3\n"
    expect moves() == ["6 wrap bay 1"]
    expect tell("conveyor", "done 5") == ["7 stack carton 3 in bay 2"]
    expect lots(worker) == [
      "lot 1 (ended): 2 arrived: 2 in the cell, 0 wrapped, 0 written off",
      "lot 2 (open): 1 arrived: 1 in the cell, 0 wrapped, 0 written off",
    ]
  })
}

test "a late change lets the old lot's last stack carry on, and sets the new load" with scenarios {
  with_cell(() => {
    worker = running_worker()
    expect stack(1, 1) == []
    expect deliver(2, 3) == ["4 stack carton 2 in bay 1"]
    expect deliver(3, 5) == []
    expect tell("conveyor", "waiting carton 4") == []
    expect order(worker, "newlot after carton 2 load 2")
      == "{second_lot_is_open} with loads of 2; its cartons: 3 4\n"
    expect moves() == []

    expect tell("robot", "done 4").sorted()
      == ["6 deliver carton 4", "7 stack carton 3 in bay 2", "8 wrap bay 1"]
    expect tell("conveyor", "done 6") == []
    expect tell("robot", "done 7") == ["9 stack carton 4 in bay 2"]
    expect tell("wrapper", "done 8") == []
    expect tell("robot", "done 9") == ["10 wrap bay 2"]
  })
}

test "a late change can finish the old lot, and take over a pallet that's begun" with scenarios {
  with_cell(() => {
    worker = running_worker()
    for carton in 1..=3 { expect stack(carton, 2 * carton - 1) == [] }
    expect stack(4, 7) == ["9 wrap bay 1"]
    expect tell("wrapper", "done 9") == []
    expect stack(5, 10) == []
    expect order(worker, "newlot after carton 3") == carton_gone
    expect order(worker, "newlot after carton 4")
      == "{second_lot_is_open}; its cartons: 5\n{four_wrapped}\n"
    expect moves() == []

    expect stack(6, 12) == []
    expect lots(worker)
      == [four_wrapped, "lot 2 (open): 2 arrived: 2 in the cell, 0 wrapped, 0 written off"]
  })
}

test "a late change may name a carton that never came, and is made only once" with scenarios {
  with_cell(() => {
    worker = running_worker()
    expect stack(10, 1) == []
    expect tell("conveyor", "waiting carton 20") == ["3 deliver carton 20"]
    expect order(worker, "newlot after carton 9") == before_lot
    expect order(worker, "newlot after carton 15 load 5")
      == "refused: newlot: the load has to be from 1 to --load-size\n"
    expect order(worker, "newlot after carton 30")
      == "accepted: lot 1 ends after carton 30, and the next opens\n"
    expect moves() == []

    expect order(worker, "newlot after carton 15") == "{second_lot_is_open}; its cartons: 20\n"
    expect moves() == ["4 wrap bay 1"]
    expect order(worker, "newlot after carton 15") == before_lot
    expect lots(worker) == [
      "lot 1 (ended): 1 arrived: 1 in the cell, 0 wrapped, 0 written off",
      "lot 2 (open): 1 arrived: 1 in the cell, 0 wrapped, 0 written off",
    ]
  })
}

test "a late change works in a stopped cell, and survives a crash" with scenarios {
  with_cell(() => {
    first = running_worker()
    expect stack(1, 1) == []
    _ = order(first, "estop")
    confirm_stop(2)
    expect tell("conveyor", "waiting carton 2") == []
    _ = order(first, "writeoff carton 2")
    expect tell("conveyor", "waiting carton 3") == []
    expect order(first, "newlot after carton 1") == carton_gone
    expect order(first, "newlot after carton 2") == "{second_lot_is_open}; its cartons: 3\n"
    expect moves() == []

    second = worker_after_crash(2)
    expect lots(second) == [
      "lot 1 (ended): 2 arrived: 1 in the cell, 0 wrapped, 1 written off",
      "lot 2 (open): 1 arrived: 1 in the cell, 0 wrapped, 0 written off",
    ]
    _ = order(second, "start")
    expect moves() == ["3 deliver carton 3", "4 wrap bay 1"]
  })
}

test "a late change that would mix a pallet is refused until its carton is taken off"
    with scenarios {
  with_cell(() => {
    worker = running_worker()
    for carton in 1..=2 { expect stack(carton, 2 * carton - 1) == [] }
    expect order(worker, "newlot after carton 1")
      == "refused: newlot: a later carton shares, or may share, a pallet with the lot that would end\n"
    expect moves() == []

    _ = order(worker, "estop")
    confirm_stop(4)
    _ = order(worker, "found carton 2 at pick")
    expect order(worker, "newlot after carton 1") == "{second_lot_is_open}; its cartons: 2\n"
    _ = order(worker, "start")
    expect moves() == ["5 stack carton 2 in bay 2", "6 wrap bay 1"]
  })
}

// This was written by a worker that took no late change. It wrapped cartons 1 to 4, and stacked 5.
const log_without_late_changes: List<Text> = [
  `palletizer log 1`,
  `f59fd202 {"at":"2027-01-07T04:23:50.691117Z","entries":[{"opened":{"pick_size":2,"bays":2,"load_size":4}}]}`,
  `03c7549e {"at":"2027-01-07T04:23:50.791683Z","entries":[{"halted":"conveyor"}]}`,
  `ca45d8f3 {"at":"2027-01-07T04:23:50.891919Z","entries":[{"halted":"robot"}]}`,
  `228d4c56 {"at":"2027-01-07T04:23:50.992211Z","entries":[{"halted":"wrapper"}]}`,
  `d40db10c {"at":"2027-01-07T04:23:51.092492Z","entries":["restarted"]}`,
  `93cdff0b {"at":"2027-01-07T04:23:51.192682Z","entries":[{"arrived":1},{"sent":{"number":1,"job":{"deliver":1}}}]}`,
  `7e5756c3 {"at":"2027-01-07T04:23:51.292931Z","entries":[{"done":1},{"sent":{"number":2,"job":{"stack":[1,1]}}}]}`,
  `3862f0df {"at":"2027-01-07T04:23:51.393231Z","entries":[{"done":2}]}`,
  `baea5845 {"at":"2027-01-07T04:23:51.493547Z","entries":[{"arrived":2},{"sent":{"number":3,"job":{"deliver":2}}}]}`,
  `62d79b03 {"at":"2027-01-07T04:23:51.593858Z","entries":[{"done":3},{"sent":{"number":4,"job":{"stack":[2,1]}}}]}`,
  `e83beac1 {"at":"2027-01-07T04:23:51.694145Z","entries":[{"done":4}]}`,
  `f8b343f6 {"at":"2027-01-07T04:23:51.794458Z","entries":[{"arrived":3},{"sent":{"number":5,"job":{"deliver":3}}}]}`,
  `1dd5f37b {"at":"2027-01-07T04:23:51.894694Z","entries":[{"done":5},{"sent":{"number":6,"job":{"stack":[3,1]}}}]}`,
  `01fb7d6f {"at":"2027-01-07T04:23:51.994993Z","entries":[{"done":6}]}`,
  `ec1c8d39 {"at":"2027-01-07T04:23:52.095255Z","entries":[{"arrived":4},{"sent":{"number":7,"job":{"deliver":4}}}]}`,
  `67b53437 {"at":"2027-01-07T04:23:52.195517Z","entries":[{"done":7},{"sent":{"number":8,"job":{"stack":[4,1]}}}]}`,
  `22c2dd0a {"at":"2027-01-07T04:23:52.295785Z","entries":[{"done":8},{"sent":{"number":9,"job":{"wrap":1}}}]}`,
  `eb23c89b {"at":"2027-01-07T04:23:52.396015Z","entries":[{"done":9}]}`,
  `0e32f232 {"at":"2027-01-07T04:23:52.496384Z","entries":[{"arrived":5},{"sent":{"number":10,"job":{"deliver":5}}}]}`,
  `6201c421 {"at":"2027-01-07T04:23:52.596724Z","entries":[{"done":10},{"sent":{"number":11,"job":{"stack":[5,1]}}}]}`,
  `98ac4435 {"at":"2027-01-07T04:23:52.696879Z","entries":[{"done":11}]}`,
  `f4e078ea {"at":"2027-01-07T04:23:52.797279Z","entries":[{"stopped":"shutdown"}]}`,
  `eb53c106 {"at":"2027-01-07T04:23:52.897380Z","entries":[{"halted":"conveyor"}]}`,
  `7b0c98e0 {"at":"2027-01-07T04:23:52.997630Z","entries":[{"halted":"robot"}]}`,
  `adc1a604 {"at":"2027-01-07T04:23:53.097867Z","entries":[{"halted":"wrapper"}]}`,
]

test "a late change works on the cartons of an earlier program's log" with scenarios {
  with_cell(() => {
    scenarios.write_file("moves", "{log_without_late_changes.join("\n")}\n")
    worker = halted_worker(11)
    expect order(worker, "newlot after carton 3") == carton_gone
    expect order(worker, "newlot after carton 4 load 1")
      == "{second_lot_is_open} with loads of 1; its cartons: 5\n{four_wrapped}\n"
    expect moves() == []

    _ = order(worker, "start")
    expect moves() == ["12 wrap bay 1"]
  })
}

const locate_first = "refused: newlot: a later carton is uncertain, and must be located first\n"

// Returns a worker whose move 9 is wrapping cartons 1 to 4.
fn wrapping_full_load() -> HostProcess {
  worker = running_worker()
  for carton in 1..=3 { expect stack(carton, 2 * carton - 1) == [] }
  expect stack(4, 7) == ["9 wrap bay 1"]
  worker
}

test "a late change waits for a carton that a sensor had on a pallet that has left" with scenarios {
  with_cell(() => {
    worker = wrapping_full_load()
    expect deliver(5, 10) == ["11 stack carton 5 in bay 2"]
    expect tell("robot", "found carton 5 at bay 1") == []
    expect tell("wrapper", "done 9") == []
    confirm_stop(11)
    expect order(worker, "newlot after carton 4") == locate_first

    _ = order(worker, "found carton 5 at pick")
    expect order(worker, "newlot after carton 4")
      == "{second_lot_is_open}; its cartons: 5\n{four_wrapped}\n"
  })
}

test "a late change waits for the part of a load that a late confirmation has put in doubt"
    with scenarios {
  with_cell(() => {
    worker = wrapping_full_load()
    _ = order(worker, "estop")
    confirm_stop(9)
    _ = order(worker, "found carton 1 at out\nfound carton 2 at out\nfound load 1 at bay 1\nstart")
    expect tell("wrapper", "done 9") == []
    confirm_stop(9)
    expect order(worker, "newlot after carton 2") == locate_first

    _ = order(worker, "found load 1 at bay 1")
    expect order(worker, "newlot after carton 2")
      .starts_with("{second_lot_is_open}; its cartons: 3 4\n")
  })
}
