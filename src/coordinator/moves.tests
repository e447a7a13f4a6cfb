test "a move that's still being logged at an emergency stop never goes out" {
  var bench = running()
  bench.put("conveyor > waiting carton 1")
  expect bench.advance() and bench.lines == []

  bench.put("estop")
  _ = bench.advance()
  expect bench.lines == ["conveyor < stop 0", "robot < stop 0", "wrapper < stop 0"]

  bench.handle(:saved)
  expect not bench.play([]).any(line => line.contains("< move"))
  expect bench.confirm_stop(0) == ["stopped (emergency stop); ready to start"]
  expect bench.play(["start"]) == ["conveyor < move 2 deliver carton 1", "running"]
}

test "a move that's still being logged when its machine disconnects waits for the next connection" {
  var bench = running()
  bench.put("conveyor > waiting carton 1")
  expect bench.advance()

  bench.put("conveyor disconnects")
  bench.handle(:saved)
  expect bench.play([]) == ["conveyor is disconnected"]
  expect bench.log.last() == :skipped(1)
  for _ in 0..5 { expect bench.wait(10s) == [] }  // It owes no answer, so the cell runs on.
  expect bench.play(["conveyor connects"])
    == ["conveyor is connected", "conveyor < move 2 deliver carton 1"]
}
