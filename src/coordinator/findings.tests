test "sensors and the operator account for every carton, and the work goes on from there" {
  var bench = all_uncertain()
  expect bench.play(["robot > found carton 3 at pick", "writeoff carton 4"]) == [
    "robot's sensor found carton 3 at pick",
    "operator wrote off carton 4",
    "stopped (emergency stop); uncertain cartons: 1 2",
  ]
  expect bench.play(["found load 1 at out"]) == [
    "operator found carton 1 at out",
    "operator found carton 2 at out",
    "stopped (emergency stop); ready to start",
  ]
  expect bench.play(["start"]) == ["robot < move 9 stack carton 3 in bay 1", "running"]
}

test "a load that has lost a carton is topped up before it's wrapped" {
  var bench = all_uncertain()
  _ = bench.play(["writeoff carton 2", "found load 1 at bay 1", "writeoff carton 4"])
  expect bench.play(["found carton 3 at pick", "start"]).filter(line => line.contains("<"))
    == ["robot < move 9 stack carton 3 in bay 1"]
  expect bench.play(["robot > done 9"]) == ["wrapper < move 10 wrap bay 1"]
}

test "a finding that can't be accepted is reported, unless it's only old news" {
  var bench = all_moving()
  expect bench.play(["writeoff carton 3"])
    == ["refused: operator wrote off carton 3: the cell is running"]

  _ = bench.play(["estop", "robot > done 6"])
  expect bench.play(["conveyor > found carton 4 at pick"]) == [
    "refused: conveyor's sensor found carton 4 at pick: not every machine has confirmed the stop",
  ]
  expect bench.play(["robot > found carton 3 at bay 2"]) == []
  expect bench.play(["writeoff load 2"]) == ["bay 2 has no uncertain cartons"]
}

test "each objection is logged and shown once, and no sensor settles it" {
  var bench = all_moving()
  expect bench.play(["robot > found carton 3 at bay 1"]).last_items(2) == [
    "carton 3 is in doubt: robot has it at bay 1",
    "stopped (robot contradicts the account); waiting for conveyor, robot, wrapper to halt",
  ]
  _ = bench.play(["wrapper > found carton 3 at out"])
  _ = bench.confirm_stop(8)

  logged = bench.log.size
  expect bench.play(["robot > found carton 3 at bay 1", "robot > found carton 3 at bay 2"]) == [
    "refused: robot's sensor found carton 3 at bay 2: only the operator can settle a contradiction",
  ]
  expect bench.log.size == logged
  expect bench.play(["status"]).has(
    "  between pick and bay 2 (move 6), but robot has it at bay 1 and wrapper has it at out: 3"
  )
}

test "a contradiction cancels a move that's being logged, and is shown once it's logged itself" {
  var bench = delivering()
  bench.put("conveyor > done 1")
  expect bench.advance()

  bench.put("conveyor > found carton 1 at gate")
  bench.handle(:saved)
  expect bench.advance()
  expect bench.lines == ["conveyor < stop 1", "robot < stop 1", "wrapper < stop 1"]

  bench.handle(:saved)
  expect bench.play([]).has("carton 1 is in doubt: conveyor has it at gate")
}

test "a confirmation that contradicts a finding stops every machine" {
  var bench = all_uncertain()
  _ = bench.play(["found carton 3 at pick", "writeoff load 1", "writeoff carton 4", "start"])
  expect bench.play(["robot > done 6"]).count(line => line.ends_with("< stop 9")) == 3
  expect bench.confirm_stop(9)
    == ["stopped (a late confirmation contradicts a finding); uncertain cartons: 3"]
}

test "a corrected finding counts against each carton of a load, even in a later run" {
  var bench = all_uncertain()
  _ = bench.play(["writeoff carton 3", "writeoff carton 4"])
  for place in ["pick", "bay 1"] {
    _ = bench.play(["found carton 1 at {place}", "found carton 2 at {place}"])
  }

  _ = bench.crash()
  _ = bench.play(["start", "wrapper > done 7"])
  expect bench.confirm_stop(8)
    == ["stopped (a late confirmation contradicts a finding); uncertain cartons: 1 2"]
}

test "an older log that ran on past a corrected finding opens with the same account" {
  var bench = delivering()
  _ = bench.play(["estop"])
  _ = bench.confirm_stop(1)
  _ = bench.play(["found carton 1 at pick", "found carton 1 at gate"])
  bench.log += [:done(1), :restarted]
  _ = bench.crash()
  expect bench.play(["start"]) == ["conveyor < move 2 deliver carton 1", "running"]
}
