test "a lot counts its cartons, however they leave" {
  var bench = all_uncertain()
  _ = bench.play(["found carton 1 at out", "wrapper > done 7", "writeoff carton 3"])
  expect bench.play(["lots"])
    == ["lot 1 (open): 4 arrived: 1 in the cell, 2 wrapped, 1 written off"]
}

test "a change of lot is shown, and its wrap goes out, only once it's logged" {
  var bench = delivering()
  _ = bench.play(["conveyor > done 1"])
  _ = bench.play(["robot > done 2"])
  bench.put("newlot load 1")
  expect bench.advance() and not bench.advance() and bench.lines == []

  bench.handle(:saved)
  expect bench.play([]) == [
    "wrapper < move 3 wrap bay 1",
    "accepted: lot 1 has ended, and lot 2 is open with loads of 1",
  ]
}

test "a change of lot is accepted in a stopped cell, and doesn't start it" {
  var bench = running()
  _ = bench.play(["estop"])
  _ = bench.confirm_stop(0)
  expect bench.play(["newlot", "newlot after carton 4"]) == [
    "accepted: lot 1 has had no carton, and stays open",
    "accepted: lot 1 ends after carton 4, and the next opens",
  ]
  expect not bench.cell.ledger.is_running()
}

test "a carton that's kept out of the account doesn't end its lot until it joins" {
  var bench = delivering()
  _ = bench.play(["newlot after carton 2", "conveyor > waiting carton 2"])
  expect bench.play(["lots"])[0].starts_with("lot 1 (ends after carton 2): 1 arrived")

  if each(false, true) { _ = bench.play(["quit"]) }
  _ = bench.play(["conveyor > done 1"])
  expect bench.play(["lots"])[0].starts_with("lot 1 (ended): 2 arrived")
}

test "a shutdown refuses a change of lot, and ends none itself" {
  var bench = delivering()
  _ = bench.play(["quit"])
  logged = bench.log.size
  expect bench.play(["newlot"]) == ["refused: newlot: the worker is shutting down"]
  expect bench.log.size == logged

  _ = bench.play(["conveyor > done 1"])
  _ = bench.crash()
  expect bench.play(["lots"])[0].starts_with("lot 1 (open): 1 arrived")
}

// Returns a cell in which move 3 is stacking carton 1, and carton 2 is at the pick spot.
fn one_carton_late() -> Bench {
  var bench = delivering()
  _ = bench.play(["conveyor > done 1", "conveyor > waiting carton 2"])
  _ = bench.play(["conveyor > done 2"])
  bench
}

test "a late change is shown only once it's logged, and leaves `status` as it was" {
  var bench = one_carton_late()
  before = bench.play(["status"])
  bench.put("newlot after carton 1")
  expect bench.advance() and not bench.advance() and bench.lines == []

  bench.handle(:saved)
  expect bench.play([]) == ["accepted: lot 1 has ended, and lot 2 is open; its cartons: 2"]
  expect bench.play(["status"]) == before
}

test "a shutdown refuses a late change" {
  var bench = one_carton_late()
  _ = bench.play(["quit"])
  expect bench.play(["newlot after carton 1", "lots"]) == [
    "refused: newlot: the worker is shutting down",
    "lot 1 (open): 2 arrived: 2 in the cell, 0 wrapped, 0 written off",
  ]
}

test "a stack that's waiting for the disk keeps a late change off its pallet" {
  var bench = one_carton_late()
  bench.put("robot > done 3")
  expect bench.advance()
  bench.put("newlot after carton 1")
  bench.handle(:saved)
  expect bench.play([]) == [
    "robot < move 4 stack carton 2 in bay 1",
    "refused: newlot: a later carton shares, or may share, a pallet with the lot that would end",
  ]
}
