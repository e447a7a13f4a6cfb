test "a shutdown lets the moves under way finish, begins no others, and halts the machines" {
  var bench = all_moving()
  expect bench.play(["quit", "conveyor > done 8", "robot > done 6"]) == ["shutting down"]
  expect bench.play(["wrapper > done 7"]).first_items(3)
    == ["conveyor < stop 8", "robot < stop 8", "wrapper < stop 8"]
  expect not bench.cell.is_finished()

  _ = bench.confirm_stop(8)
  expect bench.cell.is_finished() and bench.cell.ledger.uncertain().is_empty()
  expect bench.play(["start"]) == ["can't start: the worker is shutting down"]
}

test "a second quit doesn't put the shutdown off" {
  var bench = delivering()
  _ = bench.play(["quit"])
  _ = bench.wait(9s)
  expect bench.play(["quit", "conveyor > busy 1"]) == []
  expect bench.wait(6s).has("conveyor < stop 1")
}

test "a second signal is an emergency stop" {
  var bench = delivering()
  bench.handle(:interrupted)
  expect bench.play([]) == ["shutting down"]

  bench.handle(:interrupted)
  expect bench.play([]).has("conveyor < stop 1")
}

test "a move that's still being logged at a shutdown never goes out" {
  var bench = running()
  bench.put("conveyor > waiting carton 1")
  expect bench.advance()

  bench.put("quit")
  bench.handle(:saved)
  expect not bench.play([]).any(line => line.contains("< move"))
  _ = bench.confirm_stop(0)
  expect bench.cell.is_finished() and bench.cell.ledger.uncertain().is_empty()
}

test "if the log fails, the machines are halted and the unlogged move never goes out" {
  var bench = running()
  bench.put("conveyor > waiting carton 1")
  expect bench.advance()

  bench.handle(:log_failed)
  expect bench.play([]) == ["conveyor < stop 0", "robot < stop 0", "wrapper < stop 0"]
  expect bench.confirm_stop(0) == [] and bench.cell.is_finished()
}

test "a shutdown doesn't wait for ever" {
  var bench = delivering()
  _ = bench.play(["quit"])
  _ = bench.wait(10s)
  _ = bench.play(["conveyor > busy 1"])
  expect bench.cell.next_deadline() == bench.now + 5s
  expect bench.wait(5s).has("conveyor < stop 1") and not bench.cell.is_finished()

  expect bench.wait(10s).has("hang up on conveyor")
  _ = bench.wait(19s)
  expect not bench.cell.is_finished()

  _ = bench.wait(1s)
  expect bench.cell.is_finished() and bench.cell.ledger.uncertain().size == 1
}

test "a shutdown tries once more to reach an idle machine, and keeps trying one that may be moving" {
  var bench = delivering()
  for machine in [Machine.conveyor, :robot] {
    bench.put("{machine} disconnects")
    bench.handle(:unreachable(machine))
  }

  _ = bench.play(["estop", "wrapper > stopped 1", "quit"])
  (last, first) = each((Machine.robot, Machine.conveyor), (:conveyor, :robot))
  if last is :conveyor { bench.handle(:unreachable(:conveyor)) }
  for machine in [first, last] {
    _ = bench.play([])
    expect not bench.cell.is_finished()
    if machine is :robot {
      bench.handle(:unreachable(:robot))
    } else {
      _ = bench.play(["conveyor connects", "conveyor > stopped 1"])
    }
  }

  _ = bench.play([])
  expect bench.cell.is_finished()
}

// How a machine behaves once the cell has stopped. Each one takes a new connection.
type Manner = confirms | is_silent | stays_busy | drops_connection

type Seconds = Int where 0 <= it <= 25

test "a shutdown ends in time, once each machine has confirmed or been told on a new connection" (
  manners: [Manner; 3],
  is_moving: Bool,
  quit_after: Seconds,
  signal_after: Seconds?,
) {
  var bench = if is_moving { all_moving() } else { running() }, is_told = [false; 3]
  last_move = bench.cell.ledger.last_move
  var lines = bench.play(["estop"])
  for second in 0..=quit_after + 30 {
    for at, machine in Machine.all {
      has_dropped = manners[at] is :drops_connection and second == quit_after
      if manners[at] is :confirms { bench.put("{machine} > stopped {last_move}") }
      if manners[at] is :stays_busy {
        for number in 6..=8 { bench.put("{machine} > busy {number}") }
      }

      if has_dropped or lines.has("hang up on {machine}") { bench.put("{machine} disconnects") }
    }

    if second == quit_after { bench.put("quit") }
    if signal_after == second - quit_after { bench.handle(:interrupted) }
    lines = bench.play([])
    if bench.cell.is_finished() { break }

    for at, machine in Machine.all {
      if bench.cell.link(machine).is_connected { continue }
      heard = bench.play(["{machine} connects"])
      if second >= quit_after and heard.has("{machine} < stop {last_move}") { is_told[at] = true }
    }

    bench.now += 1s
  }

  expect bench.cell.is_finished()
  for at, manner in manners { expect manner is :confirms or is_told[at] }
}
