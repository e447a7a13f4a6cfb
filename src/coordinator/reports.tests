test "a confirmation that's repeated, or comes from the wrong machine, changes nothing" {
  var bench = all_moving()
  logged = bench.log.size
  expect bench.play(["robot > done 5", "robot > done 7", "robot > skipped 8", "robot > done 9"])
    == []
  expect bench.log.size == logged
}

test "a confirmation for a carton that was written off is logged and pointed out" {
  var bench = all_uncertain()
  _ = bench.play(["writeoff carton 3"])
  expect bench.play(["robot > done 6"])
    == ["robot reports move 6 (stack carton 3 in bay 2) as done, after it was accounted for"]
  expect bench.log.last() == :done(6)
}

test "a move that was never begun is retried under a new number, but not for ever" {
  var bench = delivering()
  for number in 1..=2 {
    expect bench.play(["conveyor > skipped {number}"])
      == ["conveyor < move {number + 1} deliver carton 1", "conveyor never began move {number}"]
  }

  _ = bench.play(["conveyor > skipped 3"])
  expect bench.confirm_stop(3) == ["stopped (conveyor keeps skipping its move); ready to start"]
}

test "a move that failed stops the cell, and isn't retried" {
  var bench = delivering()
  _ = bench.play(["conveyor > failed 1"])
  expect bench.confirm_stop(1) == ["stopped (conveyor failed a move); uncertain cartons: 1"]
}

test "a machine that keeps saying it's busy is logged once" {
  var bench = delivering()
  logged = bench.log.size
  for _ in 0..3 { expect bench.play(["conveyor > busy 1"]) == [] }
  expect bench.log[logged..] == [:begun(1)]
}

test "a move that an older log shows as failed can't be skipped" {
  var bench = delivering()
  bench.log.push(:stopped(:fault(:conveyor)))
  _ = bench.crash()
  expect bench.play(["conveyor > skipped 1", "start"]) == [
    "conveyor reports move 1 as skipped after busy or failed, so it counts as failed",
    "can't start: some cartons have an uncertain location",
  ]
}

test "an older log in which a failed move was skipped opens with the same account" {
  var bench = delivering()
  bench.log += [:stopped(:fault(:conveyor)), :skipped(1)]
  _ = bench.crash()
  expect bench.play(["start"]) == ["conveyor < move 2 deliver carton 1", "running"]
}
