test "a status that the disk held up isn't the last word on a cell that has stopped since" {
  var bench = running()
  stopped = bench.play(["estop"]).last()
  for machine in Machine.all { bench.put("{machine} > stopped 0") }
  shown = bench.play(["start", "status", "estop"])
  expect shown.has("running") and shown.last() == stopped
}

test "a long wait for the disk doesn't stop the cell" {
  var bench = running()
  bench.put("conveyor > waiting carton 1")
  expect bench.advance()
  expect bench.wait(10s) == ["the log isn't answering; the cell is running"]
  for _ in 0..5 { expect bench.wait(10s) == [] }

  bench.handle(:saved)
  expect bench.play([]) == ["conveyor < move 1 deliver carton 1", "running"]
}

test "any kind of stop is shown at once during a long wait for the disk" {
  var bench = delivering()
  bench.put("conveyor > busy 1")
  expect bench.advance()
  _ = bench.wait(10s)

  stop = each("robot > estop", "conveyor > failed 1", "robot > found carton 1 at bay 1")
  expect bench.play([stop, stop]).filter(line => not line.contains("<"))
    == ["the log isn't answering; the cell is stopped"]
  expect bench.play([stop]) == []
}

type DiskStep = estop | restart | status | second | timeout | answer

test "however long the disk takes, the screen tells of a long wait once, and of each later stop" (
  steps: List<DiskStep>,
) {
  var bench = running(), waited: Duration? = none, last_shown = "running"
  for step in steps {
    was_overdue = waited is some(time) and time >= 10s
    pause = match step {
      :second => 1s
      :timeout => 10s
      else => 0s
    }

    bench.now += pause
    waited = waited.map(time => time + pause)
    match step {
      :estop | :status => bench.put(step.name)
      :restart => {
        for machine in Machine.all { bench.put("{machine} > stopped 0") }
        bench.put("start")
      }
      :answer => if waited.take() is not none { bench.handle(:saved) }
      :second | :timeout => {}
    }

    actions = bench.cell.advance(bench.now)
    state = if bench.cell.ledger.is_running() { "running" } else { "stopped" }
    for line in actions.notices {
      if line.starts_with("the log") or line.starts_with("stopped") or line == "running" {
        last_shown = line
      }
    }

    expect bench.cell.next_deadline() > bench.now
    match waited {
      some(time) if time < 10s =>
        expect actions.notices == [] and bench.cell.next_deadline() <= bench.now + (10s - time)
      some(_) if was_overdue and step is not :estop => expect actions.notices == []
      some(_) => expect actions.notices == ["the log isn't answering; the cell is {state}"]
      none => if actions.batch.is_empty() {
        expect last_shown.starts_with(state)
      } else {
        waited = 0s
      }
    }
  }
}

test "a lot's line is shown once when it finishes, whatever finishes it" {
  var bench = delivering()
  _ = bench.play(["estop"])
  _ = bench.confirm_stop(1)
  (first, last): (Str, Str) = each(
    ("newlot", "found carton 1 at out"),
    ("found carton 1 at out", "newlot"),
    ("found carton 1 at out\nnewlot after carton 2", "conveyor > waiting carton 3"),
  )
  line = "lot 1 (finished): 1 arrived: 0 in the cell, 1 wrapped, 0 written off"
  expect not bench.play(first.lines()).has(line)
  expect bench.play([last]).count(shown => shown == line) == 1
  expect not (bench.play(["newlot", "status"]) + bench.crash()).has(line)
}

test "lots that finish while the disk hangs are each shown when it answers" {
  var bench = running()
  _ = bench.play(["estop"])
  _ = bench.confirm_stop(0)
  for carton in 1..=3 {
    bench.put("conveyor > waiting carton {carton}")
    _ = bench.advance()
    for line in ["newlot", "writeoff carton {carton}"] { bench.put(line) }
  }

  expect bench.lines == []
  bench.handle(:saved)
  expect bench.play([]).filter_map(line => line.strip_prefix("lot ")?.first_bytes(12))
    == ["1 (finished)", "2 (finished)", "3 (finished)"]
}
