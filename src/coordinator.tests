pub const layout = Layout { pick_size: 2, bays: 2, load_size: 2 }
pub const patience = Patience { timeout: 10s, retries: 2, grace: 15s }

// A coordinator with a quick disk. `lines` has what it has sent and shown since the last look.
pub data Bench {
  cell: Coordinator,
  now: MonotonicTime,
  log: List<Entry> = [],
  lines: List<Text> = [],
}

fn Bench.new(sizes: Layout = layout) -> Bench {
  now = Clock.monotonic()
  Bench { cell: Coordinator.new(Ledger.new(sizes), sizes, patience, now), now }
}

fn Bench.handle(edit self, event: Event) { @cell.handle(event, @now) }

// Advances once, and returns whether that began a save.
fn Bench.advance(edit self) -> Bool {
  actions = @cell.advance(@now)
  for machine in actions.hang_ups { @lines.push("hang up on {machine}") }
  for (machine, control) in actions.controls { @lines.push("{machine} < {control.line().trim()}") }
  for move in actions.moves {
    @lines.push("{move.job.machine()} < {messages.move_line(move).trim()}")
  }

  @lines += actions.notices
  @log += actions.batch
  not actions.batch.is_empty()
}

// Takes a line such as "robot > done 3", "robot connects" or an operator's order.
pub fn Bench.put(edit self, line: Str) {
  (name, rest) = line.cut(' ')
  machine = Machine.from_name(name)
    else return @handle(:order(messages.parse_order(line) else panic("not an order: {line}")))

  @handle(match rest else "" {
    "connects" => :connected(machine)
    "disconnects" => :disconnected(machine)
    text => :report(machine, messages.parse_report(text[2..]) else panic("not a report: {line}"))
  })
}

// Takes the lines all at once, and returns everything that follows from them.
pub fn Bench.play(edit self, lines: [Str]) -> List<Text> {
  for line in lines { @put(line) }
  while @advance() { @handle(:saved) }
  replace(edit @lines, [])
}

// Lets time pass, in which the idle machines answer their pings. Returns all else that happens.
fn Bench.wait(edit self, time: Duration) -> List<Text> {
  @now += time
  lines = @play([])
  for line in lines {
    if line.strip_suffix(" < ping") is some(machine) { @put("{machine} > pong") }
  }

  lines.filter(line => not line.ends_with(" < ping"))
}

pub fn Bench.confirm_stop(edit self, number: Int) -> List<Text> {
  for machine in Machine.all { @put("{machine} > stopped {number}") }
  @play([])
}

// Kills the worker and runs it again, and has every machine connect and confirm the stop.
pub fn Bench.crash(edit self, sizes: Layout? = none) -> List<Text> {
  var ledger = Ledger.new(layout)
  for entry in @log { ledger.apply(entry, :replayed) }
  @cell = Coordinator.new(ledger, sizes else @cell.ledger.layout, patience, @now)
  @play(["conveyor connects", "robot connects", "wrapper connects"])
    + @confirm_stop(@cell.ledger.last_move)
}

pub fn running(sizes: Layout = layout) -> Bench {
  var bench = Bench.new(sizes)
  _ = bench.play(["conveyor connects", "robot connects", "wrapper connects"])
  _ = bench.confirm_stop(0)
  expect bench.play(["start"]) == ["running"]
  bench
}

// Returns a cell in which move 6 is stacking carton 3, move 7 is wrapping cartons 1 and 2, and
// move 8 is delivering carton 4.
fn all_moving() -> Bench {
  var bench = running()
  _ = bench.play(["conveyor > waiting carton 1"])
  _ = bench.play(["conveyor > done 1", "conveyor > waiting carton 2"])
  _ = bench.play(["conveyor > done 2", "robot > done 3", "conveyor > waiting carton 3"])
  expect bench.play(["conveyor > done 4", "robot > done 5"])
    == ["robot < move 6 stack carton 3 in bay 2", "wrapper < move 7 wrap bay 1"]
  expect bench.play(["conveyor > waiting carton 4"]) == ["conveyor < move 8 deliver carton 4"]
  bench
}

test "the cell starts only when every machine is connected and has halted" {
  var bench = Bench.new()
  _ = bench.play(["conveyor connects", "wrapper connects"])
  expect bench.play(["start"]) == ["can't start: robot isn't connected"]
  expect bench.play(["robot connects", "start"]) == [
    "robot < stop 0",
    "robot is connected",
    "can't start: not every machine has confirmed the stop",
  ]
  expect bench.confirm_stop(0) == ["stopped (just started); ready to start"]
}

test "an emergency stop goes to every machine, and late confirmations lead to no new move" {
  var bench = all_moving()
  (stop, buttons) = each(("estop", ""), ("wrapper > estop", "buttons down: wrapper; "))
  expect bench.play([stop]) == [
    "conveyor < ask 8",
    "conveyor < stop 8",
    "robot < ask 6",
    "robot < stop 8",
    "wrapper < ask 7",
    "wrapper < stop 8",
    "stopped (emergency stop); {buttons}waiting for conveyor, robot, wrapper to halt",
  ]
  expect bench.play(["conveyor > done 8", "robot > done 6"]) == []
  expect bench.log.last_items(2) == [:done(8), :done(6)]
  expect bench.confirm_stop(8) == ["stopped (emergency stop); {buttons}uncertain cartons: 1 2"]
  _ = bench.play(["wrapper > released"])
  expect bench.play(["start"]) == ["can't start: some cartons have an uncertain location"]
}

test "a move that's still being logged at an emergency stop never goes out" {
  var bench = running()
  bench.put("conveyor > waiting carton 1")
  expect bench.advance() and bench.lines == []

  bench.put("estop")
  _ = bench.advance()
  expect bench.lines == ["conveyor < stop 0", "robot < stop 0", "wrapper < stop 0"]

  bench.handle(:saved)
  expect not bench.play([]).any(line => line.contains("< move"))
  expect bench.confirm_stop(0) == ["stopped (emergency stop); ready to start"]
  expect bench.play(["start"]) == ["conveyor < move 2 deliver carton 1", "running"]
}

test "a move that's still being logged when its machine disconnects waits for the next connection" {
  var bench = running()
  bench.put("conveyor > waiting carton 1")
  expect bench.advance()

  bench.put("conveyor disconnects")
  bench.handle(:saved)
  expect bench.play([]) == ["conveyor is disconnected"]
  expect bench.log.last() == :skipped(1)
  for _ in 0..5 { expect bench.wait(10s) == [] }  // It owes no answer, so the cell runs on.
  expect bench.play(["conveyor connects"])
    == ["conveyor is connected", "conveyor < move 2 deliver carton 1"]
}

test "a move that's still being logged at a shutdown never goes out" {
  var bench = running()
  bench.put("conveyor > waiting carton 1")
  expect bench.advance()

  bench.put("quit")
  bench.handle(:saved)
  expect not bench.play([]).any(line => line.contains("< move"))
  _ = bench.confirm_stop(0)
  expect bench.cell.is_finished() and bench.cell.ledger.uncertain().is_empty()
}

test "a confirmation that's repeated, or comes from the wrong machine, changes nothing" {
  var bench = all_moving()
  logged = bench.log.size
  expect bench.play(["robot > done 5", "robot > done 7", "robot > skipped 8", "robot > done 9"])
    == []
  expect bench.log.size == logged
}

test "an answer to an earlier stop doesn't count for this one" {
  var bench = all_moving()
  _ = bench.play(["estop"])
  expect bench.confirm_stop(0) == []
}

test "a machine that knows of later moves than the log does keeps the cell stopped" {
  var bench = Bench.new()
  _ = bench.play(["robot connects"])
  expect bench.play(["robot > stopped 40"])
    == ["robot has heard of move 40, which this log never sent"]
}

test "a machine that reconnects is asked about its move, and isn't sent it again" {
  var bench = all_moving()
  expect bench.play(["robot disconnects", "robot connects"])
    == ["robot < ask 6", "robot is disconnected", "robot is connected"]
}

test "a carton that's announced twice is delivered once" {
  var bench = all_moving()
  expect bench.play(["conveyor > waiting carton 4"]) == []
  expect bench.play(["conveyor > done 8", "conveyor > waiting carton 4"])
    == ["conveyor announces carton 4, but that number has been used"]
}

// Returns a cell in which move 1 has just gone out.
fn delivering() -> Bench {
  var bench = running()
  expect bench.play(["conveyor > waiting carton 1"]) == ["conveyor < move 1 deliver carton 1"]
  bench
}

test "silence leads to a question, a new connection and a stop, but never to a retry" {
  var bench = delivering()
  expect bench.cell.next_deadline() == bench.now + 10s
  expect bench.wait(9999ms) == []
  expect bench.wait(1ms) == ["conveyor < ask 1"]
  expect bench.wait(10s) == ["hang up on conveyor"]
  expect bench.wait(10s) == [
    "conveyor < ask 1",
    "conveyor < stop 1",
    "robot < stop 1",
    "wrapper < stop 1",
    "stopped (conveyor doesn't answer); waiting for conveyor, robot, wrapper to halt",
  ]
}

test "a machine that says it's busy is given more time" {
  var bench = delivering()
  for _ in 0..5 {
    expect bench.wait(10s) == ["conveyor < ask 1"]
    expect bench.play(["conveyor > busy 1"]) == []
  }
}

test "an idle machine is left alone while it answers pings, and hung up on if it doesn't" {
  var bench = running()
  for _ in 0..10 { expect bench.wait(10s) == [] }

  bench.now += 10s
  expect bench.play([]) == ["conveyor < ping", "robot < ping", "wrapper < ping"]
  _ = bench.play(["robot > pong", "wrapper > pong"])
  expect bench.wait(10s) == ["hang up on conveyor"]
}

test "a pong is no answer about a move" {
  var bench = delivering()
  _ = bench.wait(5s)
  _ = bench.play(["conveyor > pong"])
  expect bench.wait(5s) == ["conveyor < ask 1"]
}

test "a move that was never begun is retried under a new number, but not for ever" {
  var bench = delivering()
  for number in 1..=2 {
    expect bench.play(["conveyor > skipped {number}"])
      == ["conveyor < move {number + 1} deliver carton 1", "conveyor never began move {number}"]
  }

  _ = bench.play(["conveyor > skipped 3"])
  expect bench.confirm_stop(3) == ["stopped (conveyor keeps skipping its move); ready to start"]
}

test "a move that failed stops the cell, and isn't retried" {
  var bench = delivering()
  _ = bench.play(["conveyor > failed 1"])
  expect bench.confirm_stop(1) == ["stopped (conveyor failed a move); uncertain cartons: 1"]
}

test "a stop is repeated until it's confirmed" {
  var bench = running()
  _ = bench.play(["estop", "conveyor > stopped 0", "wrapper > stopped 0"])
  expect bench.wait(10s) == ["robot < stop 0"]
  for _ in 0..5 {
    expect bench.wait(10s) == ["hang up on robot"]
    expect bench.play(["robot disconnects", "robot connects"])[0] == "robot < stop 0"
  }
}

fn all_uncertain() -> Bench {
  var bench = all_moving()
  _ = bench.play(["estop"])
  expect bench.confirm_stop(8) == ["stopped (emergency stop); uncertain cartons: 1 2 3 4"]
  bench
}

test "sensors and the operator account for every carton, and the work goes on from there" {
  var bench = all_uncertain()
  expect bench.play(["robot > found carton 3 at pick", "writeoff carton 4"]) == [
    "robot's sensor found carton 3 at pick",
    "operator wrote off carton 4",
    "stopped (emergency stop); uncertain cartons: 1 2",
  ]
  expect bench.play(["found load 1 at out"]) == [
    "operator found carton 1 at out",
    "operator found carton 2 at out",
    "stopped (emergency stop); ready to start",
  ]
  expect bench.play(["start"]) == ["robot < move 9 stack carton 3 in bay 1", "running"]
}

test "a load that has lost a carton is topped up before it's wrapped" {
  var bench = all_uncertain()
  _ = bench.play(["writeoff carton 2", "found load 1 at bay 1", "writeoff carton 4"])
  expect bench.play(["found carton 3 at pick", "start"]).filter(line => line.contains("<"))
    == ["robot < move 9 stack carton 3 in bay 1"]
  expect bench.play(["robot > done 9"]) == ["wrapper < move 10 wrap bay 1"]
}

test "a finding that can't be accepted is reported, unless it's only old news" {
  var bench = all_moving()
  expect bench.play(["writeoff carton 3"])
    == ["refused: operator wrote off carton 3: the cell is running"]

  _ = bench.play(["estop", "robot > done 6"])
  expect bench.play(["conveyor > found carton 4 at pick"]) == [
    "refused: conveyor's sensor found carton 4 at pick: not every machine has confirmed the stop",
  ]
  expect bench.play(["robot > found carton 3 at bay 2"]) == []
  expect bench.play(["writeoff load 2"]) == ["bay 2 has no uncertain cartons"]
}

test "a confirmation that contradicts a finding stops every machine" {
  var bench = all_uncertain()
  _ = bench.play(["found carton 3 at pick", "writeoff load 1", "writeoff carton 4", "start"])
  expect bench.play(["robot > done 6"]).count(line => line.ends_with("< stop 9")) == 3
  expect bench.confirm_stop(9)
    == ["stopped (a late confirmation contradicts a finding); uncertain cartons: 3"]
}

test "a shutdown lets the moves under way finish, begins no others, and halts the machines" {
  var bench = all_moving()
  expect bench.play(["quit", "conveyor > done 8", "robot > done 6"]) == ["shutting down"]
  expect bench.play(["wrapper > done 7"]).first_items(3)
    == ["conveyor < stop 8", "robot < stop 8", "wrapper < stop 8"]
  expect not bench.cell.is_finished()

  _ = bench.confirm_stop(8)
  expect bench.cell.is_finished() and bench.cell.ledger.uncertain().is_empty()
  expect bench.play(["start"]) == ["can't start: the worker is shutting down"]
}

test "a shutdown doesn't wait for ever" {
  var bench = delivering()
  _ = bench.play(["quit"])
  _ = bench.wait(10s)
  _ = bench.play(["conveyor > busy 1"])
  expect bench.cell.next_deadline() == bench.now + 5s
  expect bench.wait(5s).has("conveyor < stop 1") and not bench.cell.is_finished()

  expect bench.wait(10s).has("hang up on conveyor")
  _ = bench.wait(19s)
  expect not bench.cell.is_finished()

  _ = bench.wait(1s)
  expect bench.cell.is_finished() and bench.cell.ledger.uncertain().size == 1
}

test "a shutdown tries once more to reach an idle machine, and keeps trying one that may be moving" {
  var bench = delivering()
  for machine in [Machine.conveyor, :robot] {
    bench.put("{machine} disconnects")
    bench.handle(:unreachable(machine))
  }

  _ = bench.play(["estop", "wrapper > stopped 1", "quit"])
  (last, first) = each((Machine.robot, Machine.conveyor), (:conveyor, :robot))
  if last is :conveyor { bench.handle(:unreachable(:conveyor)) }
  for machine in [first, last] {
    _ = bench.play([])
    expect not bench.cell.is_finished()
    if machine is :robot {
      bench.handle(:unreachable(:robot))
    } else {
      _ = bench.play(["conveyor connects", "conveyor > stopped 1"])
    }
  }

  _ = bench.play([])
  expect bench.cell.is_finished()
}

test "a second quit doesn't put the shutdown off" {
  var bench = delivering()
  _ = bench.play(["quit"])
  _ = bench.wait(9s)
  expect bench.play(["quit", "conveyor > busy 1"]) == []
  expect bench.wait(6s).has("conveyor < stop 1")
}

test "a second signal is an emergency stop" {
  var bench = delivering()
  bench.handle(:interrupted)
  expect bench.play([]) == ["shutting down"]

  bench.handle(:interrupted)
  expect bench.play([]).has("conveyor < stop 1")
}

test "if the log fails, the machines are halted and the unlogged move never goes out" {
  var bench = running()
  bench.put("conveyor > waiting carton 1")
  expect bench.advance()

  bench.handle(:log_failed)
  expect bench.play([]) == ["conveyor < stop 0", "robot < stop 0", "wrapper < stop 0"]
  expect bench.confirm_stop(0) == [] and bench.cell.is_finished()
}

test "a confirmation for a carton that was written off is logged and pointed out" {
  var bench = all_uncertain()
  _ = bench.play(["writeoff carton 3"])
  expect bench.play(["robot > done 6"])
    == ["robot reports move 6 (stack carton 3 in bay 2) as done, after it was accounted for"]
  expect bench.log.last() == :done(6)
}

test "a button that stays down is logged once, and keeps the cell from starting" {
  var bench = running()
  _ = bench.play(["robot > estop"])
  expect bench.play(["robot > estop"]) == []

  _ = bench.confirm_stop(0)
  expect bench.play(["start", "robot > estop"]) == ["can't start: buttons down: robot"]
  expect bench.play(["robot disconnects", "start"]).last() == "can't start: buttons down: robot"
}

test "a press that follows a release is a new one, however soon it comes" {
  var bench = running()
  _ = bench.play(["robot > estop"])
  _ = bench.confirm_stop(0)
  expect bench.play(["robot > released"]) == ["stopped (emergency stop); ready to start"]
  if each(false, true) { expect bench.play(["start"]) == ["running"] }

  expect bench.play(["robot > estop"]).has("conveyor < stop 0")
  expect bench.log.last_items(2) == [:stopped(:emergency), :pressed(:robot)]
}

test "a release is ignored if the button wasn't down" {
  var bench = running()
  logged = bench.log.size
  expect bench.play(["robot > released"]) == [] and bench.log.size == logged
}

test "cartons can be located while a button is down" {
  var bench = delivering()
  expect bench.play(["robot > estop", "conveyor > stopped 1", "robot > stopped 1"]).last()
    == "stopped (emergency stop); buttons down: robot; waiting for wrapper to halt"
  expect bench.confirm_stop(1)
    == ["stopped (emergency stop); buttons down: robot; uncertain cartons: 1"]
  expect bench.play(["found carton 1 at pick"])
    == ["operator found carton 1 at pick", "stopped (emergency stop); buttons down: robot"]
}

test "a button that's pressed during an emergency stop is logged and shown" {
  var bench = running()
  _ = bench.play(["estop"])
  _ = bench.confirm_stop(0)
  expect bench.play(["robot > estop"]).has("robot reports another emergency stop")
  expect bench.log.last_items(2) == [:stopped(:emergency), :pressed(:robot)]
}

// An emergency stop from this machine, or else from the console, after some seconds of quiet.
data Press { machine: Machine?, after_quiet: Quiet, then_restart: Bool }

type Quiet = Int where 10 <= it <= 100

test "whatever came before it, an emergency stop is logged and has to be confirmed anew" (
  presses: List<Press>,
) {
  var bench = running()
  for press in presses {
    bench.now += 1s * press.after_quiet
    logged = bench.log.size
    bench.put(if press.machine is some(machine) { "{machine} > estop" } else { "estop" })
    _ = bench.play(["start"])
    if press.machine is some(machine) {
      _ = bench.play(["{machine} > released", "start"])
      expect bench.log[logged..] == [:stopped(:emergency), :pressed(machine), :released(machine)]
    } else {
      expect bench.log[logged..] == [:stopped(:emergency)]
    }

    _ = bench.confirm_stop(0)
    if press.then_restart { expect bench.play(["start"]) == ["running"] }
  }
}

test "a button that's held for a long time is still one press" {
  var bench = running()
  _ = bench.play(["robot > estop"])
  _ = bench.confirm_stop(0)
  for _ in 0..5 {
    expect bench.wait(9999ms) == []
    expect bench.play(["robot > estop"]) == []
  }
}

test "a button that's reported again after a long quiet has to be confirmed anew" {
  var bench = running()
  _ = bench.play(["robot > estop"])
  _ = bench.confirm_stop(0)
  _ = bench.wait(10s)
  expect bench.play(["robot > estop"]).has("robot reports another emergency stop")
  expect bench.play(["robot > released", "start"])[0]
    == "can't start: not every machine has confirmed the stop"
}

test "a machine that comes back knowing of later moves keeps the cell stopped too" {
  var bench = running()
  _ = bench.play(["estop"])
  _ = bench.confirm_stop(0)
  _ = bench.play(["robot disconnects", "robot connects", "robot > stopped 40"])
  expect bench.play(["start"]) == ["can't start: not every machine has confirmed the stop"]
}

type Turn = leave | come_back | confirm | tell_of_later_move

test "a start is accepted just when each machine's last word on its connection is the log's" (
  turns: List<(Machine, Turn)>,
) {
  var bench = running()
  _ = bench.play(["estop"])
  _ = bench.confirm_stop(0)

  var is_connected = [true; 3], agrees = [true; 3]
  for (machine, turn) in turns {
    at = Int(machine)
    if (turn is :come_back) == is_connected[at] { continue }
    _ = bench.play([
      match turn {
        :leave => "{machine} disconnects"
        :come_back => "{machine} connects"
        :confirm => "{machine} > stopped 0"
        :tell_of_later_move => "{machine} > stopped 1"
      },
    ])
    is_connected[at] = turn is not :leave
    agrees[at] = turn is :confirm
  }

  _ = bench.play(["start"])
  expect bench.cell.ledger.is_running() == (agrees == [true; 3])
}

test "a machine that has come back is asked until it confirms the stop again" {
  var bench = running()
  _ = bench.play(["estop"])
  _ = bench.confirm_stop(0)
  expect bench.play(["robot disconnects", "robot connects"])[0] == "robot < stop 0"
  expect bench.wait(10s) == ["robot < stop 0"]
  expect bench.play(["robot > stopped 0", "start"]) == ["running"]
}

test "a carton that reaches the gate of a stopped cell is shown, and can be written off" {
  var bench = running()
  _ = bench.play(["estop"])
  _ = bench.confirm_stop(0)
  _ = bench.play(["conveyor > waiting carton 1"])
  expect bench.play(["status"]).has("  at gate: 1")
  expect bench.play(["writeoff carton 1", "start"]) == ["operator wrote off carton 1", "running"]
}

test "a carton that's taken from the gate without a word is doubted when the next one comes" {
  var bench = Bench.new()
  _ = bench.play(["conveyor connects", "conveyor > waiting carton 1"])
  expect bench.play(["conveyor > waiting carton 2", "conveyor > waiting carton 2"]) == [
    "conveyor announces carton 2, but carton 1 should be at the gate",
    "carton 1 is in doubt: conveyor has announced a later carton",
  ]
  expect bench.play(["status"]).last() == "  at gate, but conveyor has announced a later carton: 1"
}

test "a delivery that's still being logged when the next carton is announced never goes out" {
  var bench = running()
  bench.put("conveyor > waiting carton 1")
  expect bench.advance()

  bench.put("conveyor > waiting carton 2")
  bench.handle(:saved)
  expect not bench.play([]).any(line => line.contains("< move"))
  expect bench.confirm_stop(0)
    == ["stopped (conveyor contradicts the account); uncertain cartons: 1"]
}

type ButtonStep = press | release | reconnect | crash | type_estop | pause

test "a start is accepted just when each machine has released its button since it last pressed it" (
  steps: List<(Machine, ButtonStep)>,
) {
  var bench = running(), is_down = [false; 3]
  for (machine, step) in steps {
    was_running = bench.cell.ledger.is_running()
    if step is :press | :release { is_down[Int(machine)] = step is :press }
    var shown = match step {
      :press => bench.play(["{machine} > estop"])
      :release => bench.play(["{machine} > released"])
      :reconnect => bench.play(["{machine} disconnects", "{machine} connects"])
      :crash => bench.crash()
      :type_estop => bench.play(["estop"])
      :pause => bench.wait(10s)
    }

    shown += bench.confirm_stop(0)
    expect bench.cell.ledger.is_running()
      == (was_running and step is not :press | :crash | :type_estop)

    answers = [bench.play(["status"]).join("\n"), bench.play(["start"]).join("\n")]
    expect bench.cell.ledger.is_running() == not is_down.has(true)
    for answer in answers {
      expect Machine.all.all(each => answer.contains(each.name) == is_down[Int(each)])
    }

    shown.extend(answers)
    if is_down.has(true) {
      expect not shown.any(line => line.contains("ready to start"))
    }
  }
}

test "each objection is logged and shown once, and no sensor settles it" {
  var bench = all_moving()
  expect bench.play(["robot > found carton 3 at bay 1"]).last_items(2) == [
    "carton 3 is in doubt: robot has it at bay 1",
    "stopped (robot contradicts the account); waiting for conveyor, robot, wrapper to halt",
  ]
  _ = bench.play(["wrapper > found carton 3 at out"])
  _ = bench.confirm_stop(8)

  logged = bench.log.size
  expect bench.play(["robot > found carton 3 at bay 1", "robot > found carton 3 at bay 2"]) == [
    "refused: robot's sensor found carton 3 at bay 2: only the operator can settle a contradiction",
  ]
  expect bench.log.size == logged
  expect bench.play(["status"]).has(
    "  between pick and bay 2 (move 6), but robot has it at bay 1 and wrapper has it at out: 3"
  )
}

test "a contradiction cancels a move that's being logged, and is shown once it's logged itself" {
  var bench = delivering()
  bench.put("conveyor > done 1")
  expect bench.advance()

  bench.put("conveyor > found carton 1 at gate")
  bench.handle(:saved)
  expect bench.advance()
  expect bench.lines == ["conveyor < stop 1", "robot < stop 1", "wrapper < stop 1"]

  bench.handle(:saved)
  expect bench.play([]).has("carton 1 is in doubt: conveyor has it at gate")
}

test "the next carton stays out of the account while a machine has another at the gate" {
  var bench = delivering()
  _ = bench.play(["conveyor > done 1", "conveyor > found carton 1 at gate"])
  _ = bench.play(["conveyor > waiting carton 2"])
  _ = bench.confirm_stop(1)
  expect bench.play(["found carton 1 at gate", "start"]).has("conveyor < move 2 deliver carton 1")
  expect bench.play(["conveyor > done 2"]).has("conveyor < move 3 deliver carton 2")
}

test "a machine that keeps saying it's busy is logged once" {
  var bench = delivering()
  logged = bench.log.size
  for _ in 0..3 { expect bench.play(["conveyor > busy 1"]) == [] }
  expect bench.log[logged..] == [:begun(1)]
}

test "a move that an older log shows as failed can't be skipped" {
  var bench = delivering()
  bench.log.push(:stopped(:fault(:conveyor)))
  _ = bench.crash()
  expect bench.play(["conveyor > skipped 1", "start"]) == [
    "conveyor reports move 1 as skipped after busy or failed, so it counts as failed",
    "can't start: some cartons have an uncertain location",
  ]
}

test "an older log in which a failed move was skipped opens with the same account" {
  var bench = delivering()
  bench.log += [:stopped(:fault(:conveyor)), :skipped(1)]
  _ = bench.crash()
  expect bench.play(["start"]) == ["conveyor < move 2 deliver carton 1", "running"]
}

test "an older log that ran on past a corrected finding opens with the same account" {
  var bench = delivering()
  _ = bench.play(["estop"])
  _ = bench.confirm_stop(1)
  _ = bench.play(["found carton 1 at pick", "found carton 1 at gate"])
  bench.log += [:done(1), :restarted]
  _ = bench.crash()
  expect bench.play(["start"]) == ["conveyor < move 2 deliver carton 1", "running"]
}

test "a corrected finding counts against each carton of a load, even in a later run" {
  var bench = all_uncertain()
  _ = bench.play(["writeoff carton 3", "writeoff carton 4"])
  for place in ["pick", "bay 1"] {
    _ = bench.play(["found carton 1 at {place}", "found carton 2 at {place}"])
  }

  _ = bench.crash()
  _ = bench.play(["start", "wrapper > done 7"])
  expect bench.confirm_stop(8)
    == ["stopped (a late confirmation contradicts a finding); uncertain cartons: 1 2"]
}

test "a status that the disk held up isn't the last word on a cell that has stopped since" {
  var bench = running()
  stopped = bench.play(["estop"]).last()
  for machine in Machine.all { bench.put("{machine} > stopped 0") }
  shown = bench.play(["start", "status", "estop"])
  expect shown.has("running") and shown.last() == stopped
}

test "a long wait for the disk doesn't stop the cell" {
  var bench = running()
  bench.put("conveyor > waiting carton 1")
  expect bench.advance()
  expect bench.wait(10s) == ["the log isn't answering; the cell is running"]
  for _ in 0..5 { expect bench.wait(10s) == [] }

  bench.handle(:saved)
  expect bench.play([]) == ["conveyor < move 1 deliver carton 1", "running"]
}

test "any kind of stop is shown at once during a long wait for the disk" {
  var bench = delivering()
  bench.put("conveyor > busy 1")
  expect bench.advance()
  _ = bench.wait(10s)

  stop = each("robot > estop", "conveyor > failed 1", "robot > found carton 1 at bay 1")
  expect bench.play([stop, stop]).filter(line => not line.contains("<"))
    == ["the log isn't answering; the cell is stopped"]
  expect bench.play([stop]) == []
}

type DiskStep = estop | restart | status | second | timeout | answer

test "however long the disk takes, the screen tells of a long wait once, and of each later stop" (
  steps: List<DiskStep>,
) {
  var bench = running(), waited: Duration? = none, last_shown = "running"
  for step in steps {
    was_overdue = waited is some(time) and time >= 10s
    pause = match step {
      :second => 1s
      :timeout => 10s
      else => 0s
    }

    bench.now += pause
    waited = waited.map(time => time + pause)
    match step {
      :estop | :status => bench.put(step.name)
      :restart => {
        for machine in Machine.all { bench.put("{machine} > stopped 0") }
        bench.put("start")
      }
      :answer => if waited.take() is not none { bench.handle(:saved) }
      :second | :timeout => {}
    }

    actions = bench.cell.advance(bench.now)
    state = if bench.cell.ledger.is_running() { "running" } else { "stopped" }
    for line in actions.notices {
      if line.starts_with("the log") or line.starts_with("stopped") or line == "running" {
        last_shown = line
      }
    }

    expect bench.cell.next_deadline() > bench.now
    match waited {
      some(time) if time < 10s =>
        expect actions.notices == [] and bench.cell.next_deadline() <= bench.now + (10s - time)
      some(_) if was_overdue and step is not :estop => expect actions.notices == []
      some(_) => expect actions.notices == ["the log isn't answering; the cell is {state}"]
      none => if actions.batch.is_empty() {
        expect last_shown.starts_with(state)
      } else {
        waited = 0s
      }
    }
  }
}

test "a lot counts its cartons, however they leave" {
  var bench = all_uncertain()
  _ = bench.play(["found carton 1 at out", "wrapper > done 7", "writeoff carton 3"])
  expect bench.play(["lots"])
    == ["lot 1 (open): 4 arrived: 1 in the cell, 2 wrapped, 1 written off"]
}

test "a change of lot is shown, and its wrap goes out, only once it's logged" {
  var bench = delivering()
  _ = bench.play(["conveyor > done 1"])
  _ = bench.play(["robot > done 2"])
  bench.put("newlot load 1")
  expect bench.advance() and not bench.advance() and bench.lines == []

  bench.handle(:saved)
  expect bench.play([]) == [
    "wrapper < move 3 wrap bay 1",
    "accepted: lot 1 has ended, and lot 2 is open with loads of 1",
  ]
}

test "a change of lot is accepted in a stopped cell, and doesn't start it" {
  var bench = running()
  _ = bench.play(["estop"])
  _ = bench.confirm_stop(0)
  expect bench.play(["newlot", "newlot after carton 4"]) == [
    "accepted: lot 1 has had no carton, and stays open",
    "accepted: lot 1 ends after carton 4, and the next opens",
  ]
  expect not bench.cell.ledger.is_running()
}

test "a shutdown refuses a change of lot, and ends none itself" {
  var bench = delivering()
  _ = bench.play(["quit"])
  logged = bench.log.size
  expect bench.play(["newlot"]) == ["refused: newlot: the worker is shutting down"]
  expect bench.log.size == logged

  _ = bench.play(["conveyor > done 1"])
  _ = bench.crash()
  expect bench.play(["lots"])[0].starts_with("lot 1 (open): 1 arrived")
}

// Returns a cell in which move 3 is stacking carton 1, and carton 2 is at the pick spot.
fn one_carton_late() -> Bench {
  var bench = delivering()
  _ = bench.play(["conveyor > done 1", "conveyor > waiting carton 2"])
  _ = bench.play(["conveyor > done 2"])
  bench
}

test "a late change is shown only once it's logged, and leaves `status` as it was" {
  var bench = one_carton_late()
  before = bench.play(["status"])
  bench.put("newlot after carton 1")
  expect bench.advance() and not bench.advance() and bench.lines == []

  bench.handle(:saved)
  expect bench.play([]) == ["accepted: lot 1 has ended, and lot 2 is open; its cartons: 2"]
  expect bench.play(["status"]) == before
}

test "a shutdown refuses a late change" {
  var bench = one_carton_late()
  _ = bench.play(["quit"])
  expect bench.play(["newlot after carton 1", "lots"]) == [
    "refused: newlot: the worker is shutting down",
    "lot 1 (open): 2 arrived: 2 in the cell, 0 wrapped, 0 written off",
  ]
}

test "a stack that's waiting for the disk keeps a late change off its pallet" {
  var bench = one_carton_late()
  bench.put("robot > done 3")
  expect bench.advance()
  bench.put("newlot after carton 1")
  bench.handle(:saved)
  expect bench.play([]) == [
    "robot < move 4 stack carton 2 in bay 1",
    "refused: newlot: a later carton shares, or may share, a pallet with the lot that would end",
  ]
}

test "a carton that's kept out of the account doesn't end its lot until it joins" {
  var bench = delivering()
  _ = bench.play(["newlot after carton 2", "conveyor > waiting carton 2"])
  expect bench.play(["lots"])[0].starts_with("lot 1 (ends after carton 2): 1 arrived")

  if each(false, true) { _ = bench.play(["quit"]) }
  _ = bench.play(["conveyor > done 1"])
  expect bench.play(["lots"])[0].starts_with("lot 1 (ended): 2 arrived")
}

test "a lot's line is shown once when it finishes, whatever finishes it" {
  var bench = delivering()
  _ = bench.play(["estop"])
  _ = bench.confirm_stop(1)
  (first, last): (Str, Str) = each(
    ("newlot", "found carton 1 at out"),
    ("found carton 1 at out", "newlot"),
    ("found carton 1 at out\nnewlot after carton 2", "conveyor > waiting carton 3"),
  )
  line = "lot 1 (finished): 1 arrived: 0 in the cell, 1 wrapped, 0 written off"
  expect not bench.play(first.lines()).has(line)
  expect bench.play([last]).count(shown => shown == line) == 1
  expect not (bench.play(["newlot", "status"]) + bench.crash()).has(line)
}

test "lots that finish while the disk hangs are each shown when it answers" {
  var bench = running()
  _ = bench.play(["estop"])
  _ = bench.confirm_stop(0)
  for carton in 1..=3 {
    bench.put("conveyor > waiting carton {carton}")
    _ = bench.advance()
    for line in ["newlot", "writeoff carton {carton}"] { bench.put(line) }
  }

  expect bench.lines == []
  bench.handle(:saved)
  expect bench.play([]).filter_map(line => line.strip_prefix("lot ")?.first_bytes(12))
    == ["1 (finished)", "2 (finished)", "3 (finished)"]
}

type Meanwhile = second | seconds | type_estop | press | release | confirm | status | fail_move

test "whatever else happens in a stop, a silent machine is hung up on at the same times" (
  silent: Machine,
  steps: List<(Machine, Meanwhile)>,
) {
  var bench = all_moving(), waited = 0
  _ = bench.play(["estop"])
  for (machine, step) in steps + [(silent, :seconds); 3] {
    lines: List<Text> = match step {
      :type_estop => ["estop"]
      :press => ["{machine} > estop"]
      :release => ["{machine} > released"]
      :confirm if machine != silent => ["{machine} > stopped 8"]
      :status => ["status"]
      :fail_move => [6, 7, 8].map(number => "{machine} > failed {number}")
      else => []
    }

    expect not bench.play(lines.map(line => line[..])).has("hang up on {silent}")
    for _ in 0..(if step is :seconds { 7 } else if step is :second { 1 } else { 0 }) {
      waited += 1
      expect bench.wait(1s).has("hang up on {silent}") == (waited >= 20 and waited % 10 == 0)
    }
  }
}

// How a machine behaves once the cell has stopped. Each one takes a new connection.
type Manner = confirms | is_silent | stays_busy | drops_connection

type Seconds = Int where 0 <= it <= 25

test "a shutdown ends in time, once each machine has confirmed or been told on a new connection" (
  manners: [Manner; 3],
  is_moving: Bool,
  quit_after: Seconds,
  signal_after: Seconds?,
) {
  var bench = if is_moving { all_moving() } else { running() }, is_told = [false; 3]
  last_move = bench.cell.ledger.last_move
  var lines = bench.play(["estop"])
  for second in 0..=quit_after + 30 {
    for at, machine in Machine.all {
      has_dropped = manners[at] is :drops_connection and second == quit_after
      if manners[at] is :confirms { bench.put("{machine} > stopped {last_move}") }
      if manners[at] is :stays_busy {
        for number in 6..=8 { bench.put("{machine} > busy {number}") }
      }

      if has_dropped or lines.has("hang up on {machine}") { bench.put("{machine} disconnects") }
    }

    if second == quit_after { bench.put("quit") }
    if signal_after == second - quit_after { bench.handle(:interrupted) }
    lines = bench.play([])
    if bench.cell.is_finished() { break }

    for at, machine in Machine.all {
      if bench.cell.link(machine).is_connected { continue }
      heard = bench.play(["{machine} connects"])
      if second >= quit_after and heard.has("{machine} < stop {last_move}") { is_told[at] = true }
    }

    bench.now += 1s
  }

  expect bench.cell.is_finished()
  for at, manner in manners { expect manner is :confirms or is_told[at] }
}
