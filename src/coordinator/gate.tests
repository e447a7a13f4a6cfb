test "a carton that's announced twice is delivered once" {
  var bench = all_moving()
  expect bench.play(["conveyor > waiting carton 4"]) == []
  expect bench.play(["conveyor > done 8", "conveyor > waiting carton 4"])
    == ["conveyor announces carton 4, but that number has been used"]
}

test "a carton that reaches the gate of a stopped cell is shown, and can be written off" {
  var bench = running()
  _ = bench.play(["estop"])
  _ = bench.confirm_stop(0)
  _ = bench.play(["conveyor > waiting carton 1"])
  expect bench.play(["status"]).has("  at gate: 1")
  expect bench.play(["writeoff carton 1", "start"]) == ["operator wrote off carton 1", "running"]
}

test "a carton that's taken from the gate without a word is doubted when the next one comes" {
  var bench = Bench.new()
  _ = bench.play(["conveyor connects", "conveyor > waiting carton 1"])
  expect bench.play(["conveyor > waiting carton 2", "conveyor > waiting carton 2"]) == [
    "conveyor announces carton 2, but carton 1 should be at the gate",
    "carton 1 is in doubt: conveyor has announced a later carton",
  ]
  expect bench.play(["status"]).last() == "  at gate, but conveyor has announced a later carton: 1"
}

test "a delivery that's still being logged when the next carton is announced never goes out" {
  var bench = running()
  bench.put("conveyor > waiting carton 1")
  expect bench.advance()

  bench.put("conveyor > waiting carton 2")
  bench.handle(:saved)
  expect not bench.play([]).any(line => line.contains("< move"))
  expect bench.confirm_stop(0)
    == ["stopped (conveyor contradicts the account); uncertain cartons: 1"]
}

test "the next carton stays out of the account while a machine has another at the gate" {
  var bench = delivering()
  _ = bench.play(["conveyor > done 1", "conveyor > found carton 1 at gate"])
  _ = bench.play(["conveyor > waiting carton 2"])
  _ = bench.confirm_stop(1)
  expect bench.play(["found carton 1 at gate", "start"]).has("conveyor < move 2 deliver carton 1")
  expect bench.play(["conveyor > done 2"]).has("conveyor < move 3 deliver carton 2")
}
