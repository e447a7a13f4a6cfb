// --- Halting and restarting ---

test "the cell starts only when every machine is connected and has halted" {
  var bench = Bench.new()
  _ = bench.play(["conveyor connects", "wrapper connects"])
  expect bench.play(["start"]) == ["can't start: robot isn't connected"]
  expect bench.play(["robot connects", "start"]) == [
    "robot < stop 0",
    "robot is connected",
    "can't start: not every machine has confirmed the stop",
  ]
  expect bench.confirm_stop(0) == ["stopped (just started); ready to start"]
}

test "an answer to an earlier stop doesn't count for this one" {
  var bench = all_moving()
  _ = bench.play(["estop"])
  expect bench.confirm_stop(0) == []
}

test "a machine that knows of later moves than the log does keeps the cell stopped" {
  var bench = Bench.new()
  _ = bench.play(["robot connects"])
  expect bench.play(["robot > stopped 40"])
    == ["robot has heard of move 40, which this log never sent"]
}

test "a machine that comes back knowing of later moves keeps the cell stopped too" {
  var bench = running()
  _ = bench.play(["estop"])
  _ = bench.confirm_stop(0)
  _ = bench.play(["robot disconnects", "robot connects", "robot > stopped 40"])
  expect bench.play(["start"]) == ["can't start: not every machine has confirmed the stop"]
}

test "a machine that has come back is asked until it confirms the stop again" {
  var bench = running()
  _ = bench.play(["estop"])
  _ = bench.confirm_stop(0)
  expect bench.play(["robot disconnects", "robot connects"])[0] == "robot < stop 0"
  expect bench.wait(10s) == ["robot < stop 0"]
  expect bench.play(["robot > stopped 0", "start"]) == ["running"]
}

type Turn = leave | come_back | confirm | tell_of_later_move

test "a start is accepted just when each machine's last word on its connection is the log's" (
  turns: List<(Machine, Turn)>,
) {
  var bench = running()
  _ = bench.play(["estop"])
  _ = bench.confirm_stop(0)

  var is_connected = [true; 3], agrees = [true; 3]
  for (machine, turn) in turns {
    at = Int(machine)
    if (turn is :come_back) == is_connected[at] { continue }
    _ = bench.play([
      match turn {
        :leave => "{machine} disconnects"
        :come_back => "{machine} connects"
        :confirm => "{machine} > stopped 0"
        :tell_of_later_move => "{machine} > stopped 1"
      },
    ])
    is_connected[at] = turn is not :leave
    agrees[at] = turn is :confirm
  }

  _ = bench.play(["start"])
  expect bench.cell.ledger.is_running() == (agrees == [true; 3])
}

// --- Emergency stops ---

test "an emergency stop goes to every machine, and late confirmations lead to no new move" {
  var bench = all_moving()
  (stop, buttons) = each(("estop", ""), ("wrapper > estop", "buttons down: wrapper; "))
  expect bench.play([stop]) == [
    "conveyor < ask 8",
    "conveyor < stop 8",
    "robot < ask 6",
    "robot < stop 8",
    "wrapper < ask 7",
    "wrapper < stop 8",
    "stopped (emergency stop); {buttons}waiting for conveyor, robot, wrapper to halt",
  ]
  expect bench.play(["conveyor > done 8", "robot > done 6"]) == []
  expect bench.log.last_items(2) == [:done(8), :done(6)]
  expect bench.confirm_stop(8) == ["stopped (emergency stop); {buttons}uncertain cartons: 1 2"]
  _ = bench.play(["wrapper > released"])
  expect bench.play(["start"]) == ["can't start: some cartons have an uncertain location"]
}

// An emergency stop from this machine, or else from the console, after some seconds of quiet.
data Press { machine: Machine?, after_quiet: Quiet, then_restart: Bool }

type Quiet = Int where 10 <= it <= 100

test "whatever came before it, an emergency stop is logged and has to be confirmed anew" (
  presses: List<Press>,
) {
  var bench = running()
  for press in presses {
    bench.now += 1s * press.after_quiet
    logged = bench.log.size
    bench.put(if press.machine is some(machine) { "{machine} > estop" } else { "estop" })
    _ = bench.play(["start"])
    if press.machine is some(machine) {
      _ = bench.play(["{machine} > released", "start"])
      expect bench.log[logged..] == [:stopped(:emergency), :pressed(machine), :released(machine)]
    } else {
      expect bench.log[logged..] == [:stopped(:emergency)]
    }

    _ = bench.confirm_stop(0)
    if press.then_restart { expect bench.play(["start"]) == ["running"] }
  }
}

// --- Buttons ---

test "a button that stays down is logged once, and keeps the cell from starting" {
  var bench = running()
  _ = bench.play(["robot > estop"])
  expect bench.play(["robot > estop"]) == []

  _ = bench.confirm_stop(0)
  expect bench.play(["start", "robot > estop"]) == ["can't start: buttons down: robot"]
  expect bench.play(["robot disconnects", "start"]).last() == "can't start: buttons down: robot"
}

test "a button that's held for a long time is still one press" {
  var bench = running()
  _ = bench.play(["robot > estop"])
  _ = bench.confirm_stop(0)
  for _ in 0..5 {
    expect bench.wait(9999ms) == []
    expect bench.play(["robot > estop"]) == []
  }
}

test "a button that's reported again after a long quiet has to be confirmed anew" {
  var bench = running()
  _ = bench.play(["robot > estop"])
  _ = bench.confirm_stop(0)
  _ = bench.wait(10s)
  expect bench.play(["robot > estop"]).has("robot reports another emergency stop")
  expect bench.play(["robot > released", "start"])[0]
    == "can't start: not every machine has confirmed the stop"
}

test "a button that's pressed during an emergency stop is logged and shown" {
  var bench = running()
  _ = bench.play(["estop"])
  _ = bench.confirm_stop(0)
  expect bench.play(["robot > estop"]).has("robot reports another emergency stop")
  expect bench.log.last_items(2) == [:stopped(:emergency), :pressed(:robot)]
}

test "a press that follows a release is a new one, however soon it comes" {
  var bench = running()
  _ = bench.play(["robot > estop"])
  _ = bench.confirm_stop(0)
  expect bench.play(["robot > released"]) == ["stopped (emergency stop); ready to start"]
  if each(false, true) { expect bench.play(["start"]) == ["running"] }

  expect bench.play(["robot > estop"]).has("conveyor < stop 0")
  expect bench.log.last_items(2) == [:stopped(:emergency), :pressed(:robot)]
}

test "a release is ignored if the button wasn't down" {
  var bench = running()
  logged = bench.log.size
  expect bench.play(["robot > released"]) == [] and bench.log.size == logged
}

test "cartons can be located while a button is down" {
  var bench = delivering()
  expect bench.play(["robot > estop", "conveyor > stopped 1", "robot > stopped 1"]).last()
    == "stopped (emergency stop); buttons down: robot; waiting for wrapper to halt"
  expect bench.confirm_stop(1)
    == ["stopped (emergency stop); buttons down: robot; uncertain cartons: 1"]
  expect bench.play(["found carton 1 at pick"])
    == ["operator found carton 1 at pick", "stopped (emergency stop); buttons down: robot"]
}

type ButtonStep = press | release | reconnect | crash | type_estop | pause

test "a start is accepted just when each machine has released its button since it last pressed it" (
  steps: List<(Machine, ButtonStep)>,
) {
  var bench = running(), is_down = [false; 3]
  for (machine, step) in steps {
    was_running = bench.cell.ledger.is_running()
    if step is :press | :release { is_down[Int(machine)] = step is :press }
    var shown = match step {
      :press => bench.play(["{machine} > estop"])
      :release => bench.play(["{machine} > released"])
      :reconnect => bench.play(["{machine} disconnects", "{machine} connects"])
      :crash => bench.crash()
      :type_estop => bench.play(["estop"])
      :pause => bench.wait(10s)
    }

    shown += bench.confirm_stop(0)
    expect bench.cell.ledger.is_running()
      == (was_running and step is not :press | :crash | :type_estop)

    answers = [bench.play(["status"]).join("\n"), bench.play(["start"]).join("\n")]
    expect bench.cell.ledger.is_running() == not is_down.has(true)
    for answer in answers {
      expect Machine.all.all(each => answer.contains(each.name) == is_down[Int(each)])
    }

    shown.extend(answers)
    if is_down.has(true) {
      expect not shown.any(line => line.contains("ready to start"))
    }
  }
}
