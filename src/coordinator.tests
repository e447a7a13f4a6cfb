pub const layout = Layout { pick_size: 2, bays: 2, load_size: 2 }
pub const patience = Patience { timeout: 10s, retries: 2, grace: 15s }

// A coordinator with a quick disk. `lines` has what it has sent and shown since the last look.
pub data Bench {
  cell: Coordinator,
  now: MonotonicTime,
  log: List<Entry> = [],
  lines: List<Text> = [],
}

fn Bench.new(sizes: Layout = layout) -> Bench {
  now = Clock.monotonic()
  Bench { cell: Coordinator.new(Ledger.new(sizes), sizes, patience, now), now }
}

fn Bench.handle(edit self, event: Event) { @cell.handle(event, @now) }

// Advances once, and returns whether that began a save.
fn Bench.advance(edit self) -> Bool {
  actions = @cell.advance(@now)
  for machine in actions.hang_ups { @lines.push("hang up on {machine}") }
  for (machine, control) in actions.controls { @lines.push("{machine} < {control.line().trim()}") }
  for move in actions.moves {
    @lines.push("{move.job.machine()} < {messages.move_line(move).trim()}")
  }

  @lines += actions.notices
  @log += actions.batch
  not actions.batch.is_empty()
}

// Takes a line such as "robot > done 3", "robot connects" or an operator's order.
pub fn Bench.put(edit self, line: Str) {
  (name, rest) = line.cut(' ')
  machine = Machine.from_name(name)
    else return @handle(:order(messages.parse_order(line) else panic("not an order: {line}")))

  @handle(match rest else "" {
    "connects" => :connected(machine)
    "disconnects" => :disconnected(machine)
    text => :report(machine, messages.parse_report(text[2..]) else panic("not a report: {line}"))
  })
}

// Takes the lines all at once, and returns everything that follows from them.
pub fn Bench.play(edit self, lines: [Str]) -> List<Text> {
  for line in lines { @put(line) }
  while @advance() { @handle(:saved) }
  replace(edit @lines, [])
}

// Lets time pass, in which the idle machines answer their pings. Returns all else that happens.
fn Bench.wait(edit self, time: Duration) -> List<Text> {
  @now += time
  lines = @play([])
  for line in lines {
    if line.strip_suffix(" < ping") is some(machine) { @put("{machine} > pong") }
  }

  lines.filter(line => not line.ends_with(" < ping"))
}

pub fn Bench.confirm_stop(edit self, number: Int) -> List<Text> {
  for machine in Machine.all { @put("{machine} > stopped {number}") }
  @play([])
}

// Kills the worker and runs it again, and has every machine connect and confirm the stop.
pub fn Bench.crash(edit self, sizes: Layout? = none) -> List<Text> {
  var ledger = Ledger.new(layout)
  for entry in @log { ledger.apply(entry, :replayed) }
  @cell = Coordinator.new(ledger, sizes else @cell.ledger.layout, patience, @now)
  @play(["conveyor connects", "robot connects", "wrapper connects"])
    + @confirm_stop(@cell.ledger.last_move)
}

pub fn running(sizes: Layout = layout) -> Bench {
  var bench = Bench.new(sizes)
  _ = bench.play(["conveyor connects", "robot connects", "wrapper connects"])
  _ = bench.confirm_stop(0)
  expect bench.play(["start"]) == ["running"]
  bench
}

// Returns a cell in which move 6 is stacking carton 3, move 7 is wrapping cartons 1 and 2, and
// move 8 is delivering carton 4.
fn all_moving() -> Bench {
  var bench = running()
  _ = bench.play(["conveyor > waiting carton 1"])
  _ = bench.play(["conveyor > done 1", "conveyor > waiting carton 2"])
  _ = bench.play(["conveyor > done 2", "robot > done 3", "conveyor > waiting carton 3"])
  expect bench.play(["conveyor > done 4", "robot > done 5"])
    == ["robot < move 6 stack carton 3 in bay 2", "wrapper < move 7 wrap bay 1"]
  expect bench.play(["conveyor > waiting carton 4"]) == ["conveyor < move 8 deliver carton 4"]
  bench
}

test "a confirmation that's repeated, or comes from the wrong machine, changes nothing" {
  var bench = all_moving()
  logged = bench.log.size
  expect bench.play(["robot > done 5", "robot > done 7", "robot > skipped 8", "robot > done 9"])
    == []
  expect bench.log.size == logged
}

test "a carton that's announced twice is delivered once" {
  var bench = all_moving()
  expect bench.play(["conveyor > waiting carton 4"]) == []
  expect bench.play(["conveyor > done 8", "conveyor > waiting carton 4"])
    == ["conveyor announces carton 4, but that number has been used"]
}

// Returns a cell in which move 1 has just gone out.
fn delivering() -> Bench {
  var bench = running()
  expect bench.play(["conveyor > waiting carton 1"]) == ["conveyor < move 1 deliver carton 1"]
  bench
}

test "a move that was never begun is retried under a new number, but not for ever" {
  var bench = delivering()
  for number in 1..=2 {
    expect bench.play(["conveyor > skipped {number}"])
      == ["conveyor < move {number + 1} deliver carton 1", "conveyor never began move {number}"]
  }

  _ = bench.play(["conveyor > skipped 3"])
  expect bench.confirm_stop(3) == ["stopped (conveyor keeps skipping its move); ready to start"]
}

test "a move that failed stops the cell, and isn't retried" {
  var bench = delivering()
  _ = bench.play(["conveyor > failed 1"])
  expect bench.confirm_stop(1) == ["stopped (conveyor failed a move); uncertain cartons: 1"]
}

fn all_uncertain() -> Bench {
  var bench = all_moving()
  _ = bench.play(["estop"])
  expect bench.confirm_stop(8) == ["stopped (emergency stop); uncertain cartons: 1 2 3 4"]
  bench
}

test "sensors and the operator account for every carton, and the work goes on from there" {
  var bench = all_uncertain()
  expect bench.play(["robot > found carton 3 at pick", "writeoff carton 4"]) == [
    "robot's sensor found carton 3 at pick",
    "operator wrote off carton 4",
    "stopped (emergency stop); uncertain cartons: 1 2",
  ]
  expect bench.play(["found load 1 at out"]) == [
    "operator found carton 1 at out",
    "operator found carton 2 at out",
    "stopped (emergency stop); ready to start",
  ]
  expect bench.play(["start"]) == ["robot < move 9 stack carton 3 in bay 1", "running"]
}

test "a load that has lost a carton is topped up before it's wrapped" {
  var bench = all_uncertain()
  _ = bench.play(["writeoff carton 2", "found load 1 at bay 1", "writeoff carton 4"])
  expect bench.play(["found carton 3 at pick", "start"]).filter(line => line.contains("<"))
    == ["robot < move 9 stack carton 3 in bay 1"]
  expect bench.play(["robot > done 9"]) == ["wrapper < move 10 wrap bay 1"]
}

test "a finding that can't be accepted is reported, unless it's only old news" {
  var bench = all_moving()
  expect bench.play(["writeoff carton 3"])
    == ["refused: operator wrote off carton 3: the cell is running"]

  _ = bench.play(["estop", "robot > done 6"])
  expect bench.play(["conveyor > found carton 4 at pick"]) == [
    "refused: conveyor's sensor found carton 4 at pick: not every machine has confirmed the stop",
  ]
  expect bench.play(["robot > found carton 3 at bay 2"]) == []
  expect bench.play(["writeoff load 2"]) == ["bay 2 has no uncertain cartons"]
}

test "a confirmation that contradicts a finding stops every machine" {
  var bench = all_uncertain()
  _ = bench.play(["found carton 3 at pick", "writeoff load 1", "writeoff carton 4", "start"])
  expect bench.play(["robot > done 6"]).count(line => line.ends_with("< stop 9")) == 3
  expect bench.confirm_stop(9)
    == ["stopped (a late confirmation contradicts a finding); uncertain cartons: 3"]
}

test "a confirmation for a carton that was written off is logged and pointed out" {
  var bench = all_uncertain()
  _ = bench.play(["writeoff carton 3"])
  expect bench.play(["robot > done 6"])
    == ["robot reports move 6 (stack carton 3 in bay 2) as done, after it was accounted for"]
  expect bench.log.last() == :done(6)
}

test "a carton that reaches the gate of a stopped cell is shown, and can be written off" {
  var bench = running()
  _ = bench.play(["estop"])
  _ = bench.confirm_stop(0)
  _ = bench.play(["conveyor > waiting carton 1"])
  expect bench.play(["status"]).has("  at gate: 1")
  expect bench.play(["writeoff carton 1", "start"]) == ["operator wrote off carton 1", "running"]
}

test "a carton that's taken from the gate without a word is doubted when the next one comes" {
  var bench = Bench.new()
  _ = bench.play(["conveyor connects", "conveyor > waiting carton 1"])
  expect bench.play(["conveyor > waiting carton 2", "conveyor > waiting carton 2"]) == [
    "conveyor announces carton 2, but carton 1 should be at the gate",
    "carton 1 is in doubt: conveyor has announced a later carton",
  ]
  expect bench.play(["status"]).last() == "  at gate, but conveyor has announced a later carton: 1"
}

test "a delivery that's still being logged when the next carton is announced never goes out" {
  var bench = running()
  bench.put("conveyor > waiting carton 1")
  expect bench.advance()

  bench.put("conveyor > waiting carton 2")
  bench.handle(:saved)
  expect not bench.play([]).any(line => line.contains("< move"))
  expect bench.confirm_stop(0)
    == ["stopped (conveyor contradicts the account); uncertain cartons: 1"]
}

test "each objection is logged and shown once, and no sensor settles it" {
  var bench = all_moving()
  expect bench.play(["robot > found carton 3 at bay 1"]).last_items(2) == [
    "carton 3 is in doubt: robot has it at bay 1",
    "stopped (robot contradicts the account); waiting for conveyor, robot, wrapper to halt",
  ]
  _ = bench.play(["wrapper > found carton 3 at out"])
  _ = bench.confirm_stop(8)

  logged = bench.log.size
  expect bench.play(["robot > found carton 3 at bay 1", "robot > found carton 3 at bay 2"]) == [
    "refused: robot's sensor found carton 3 at bay 2: only the operator can settle a contradiction",
  ]
  expect bench.log.size == logged
  expect bench.play(["status"]).has(
    "  between pick and bay 2 (move 6), but robot has it at bay 1 and wrapper has it at out: 3"
  )
}

test "a contradiction cancels a move that's being logged, and is shown once it's logged itself" {
  var bench = delivering()
  bench.put("conveyor > done 1")
  expect bench.advance()

  bench.put("conveyor > found carton 1 at gate")
  bench.handle(:saved)
  expect bench.advance()
  expect bench.lines == ["conveyor < stop 1", "robot < stop 1", "wrapper < stop 1"]

  bench.handle(:saved)
  expect bench.play([]).has("carton 1 is in doubt: conveyor has it at gate")
}

test "the next carton stays out of the account while a machine has another at the gate" {
  var bench = delivering()
  _ = bench.play(["conveyor > done 1", "conveyor > found carton 1 at gate"])
  _ = bench.play(["conveyor > waiting carton 2"])
  _ = bench.confirm_stop(1)
  expect bench.play(["found carton 1 at gate", "start"]).has("conveyor < move 2 deliver carton 1")
  expect bench.play(["conveyor > done 2"]).has("conveyor < move 3 deliver carton 2")
}

test "a machine that keeps saying it's busy is logged once" {
  var bench = delivering()
  logged = bench.log.size
  for _ in 0..3 { expect bench.play(["conveyor > busy 1"]) == [] }
  expect bench.log[logged..] == [:begun(1)]
}

test "a move that an older log shows as failed can't be skipped" {
  var bench = delivering()
  bench.log.push(:stopped(:fault(:conveyor)))
  _ = bench.crash()
  expect bench.play(["conveyor > skipped 1", "start"]) == [
    "conveyor reports move 1 as skipped after busy or failed, so it counts as failed",
    "can't start: some cartons have an uncertain location",
  ]
}

test "an older log in which a failed move was skipped opens with the same account" {
  var bench = delivering()
  bench.log += [:stopped(:fault(:conveyor)), :skipped(1)]
  _ = bench.crash()
  expect bench.play(["start"]) == ["conveyor < move 2 deliver carton 1", "running"]
}

test "an older log that ran on past a corrected finding opens with the same account" {
  var bench = delivering()
  _ = bench.play(["estop"])
  _ = bench.confirm_stop(1)
  _ = bench.play(["found carton 1 at pick", "found carton 1 at gate"])
  bench.log += [:done(1), :restarted]
  _ = bench.crash()
  expect bench.play(["start"]) == ["conveyor < move 2 deliver carton 1", "running"]
}

test "a corrected finding counts against each carton of a load, even in a later run" {
  var bench = all_uncertain()
  _ = bench.play(["writeoff carton 3", "writeoff carton 4"])
  for place in ["pick", "bay 1"] {
    _ = bench.play(["found carton 1 at {place}", "found carton 2 at {place}"])
  }

  _ = bench.crash()
  _ = bench.play(["start", "wrapper > done 7"])
  expect bench.confirm_stop(8)
    == ["stopped (a late confirmation contradicts a finding); uncertain cartons: 1 2"]
}

test "a status that the disk held up isn't the last word on a cell that has stopped since" {
  var bench = running()
  stopped = bench.play(["estop"]).last()
  for machine in Machine.all { bench.put("{machine} > stopped 0") }
  shown = bench.play(["start", "status", "estop"])
  expect shown.has("running") and shown.last() == stopped
}

test "a long wait for the disk doesn't stop the cell" {
  var bench = running()
  bench.put("conveyor > waiting carton 1")
  expect bench.advance()
  expect bench.wait(10s) == ["the log isn't answering; the cell is running"]
  for _ in 0..5 { expect bench.wait(10s) == [] }

  bench.handle(:saved)
  expect bench.play([]) == ["conveyor < move 1 deliver carton 1", "running"]
}

test "any kind of stop is shown at once during a long wait for the disk" {
  var bench = delivering()
  bench.put("conveyor > busy 1")
  expect bench.advance()
  _ = bench.wait(10s)

  stop = each("robot > estop", "conveyor > failed 1", "robot > found carton 1 at bay 1")
  expect bench.play([stop, stop]).filter(line => not line.contains("<"))
    == ["the log isn't answering; the cell is stopped"]
  expect bench.play([stop]) == []
}

type DiskStep = estop | restart | status | second | timeout | answer

test "however long the disk takes, the screen tells of a long wait once, and of each later stop" (
  steps: List<DiskStep>,
) {
  var bench = running(), waited: Duration? = none, last_shown = "running"
  for step in steps {
    was_overdue = waited is some(time) and time >= 10s
    pause = match step {
      :second => 1s
      :timeout => 10s
      else => 0s
    }

    bench.now += pause
    waited = waited.map(time => time + pause)
    match step {
      :estop | :status => bench.put(step.name)
      :restart => {
        for machine in Machine.all { bench.put("{machine} > stopped 0") }
        bench.put("start")
      }
      :answer => if waited.take() is not none { bench.handle(:saved) }
      :second | :timeout => {}
    }

    actions = bench.cell.advance(bench.now)
    state = if bench.cell.ledger.is_running() { "running" } else { "stopped" }
    for line in actions.notices {
      if line.starts_with("the log") or line.starts_with("stopped") or line == "running" {
        last_shown = line
      }
    }

    expect bench.cell.next_deadline() > bench.now
    match waited {
      some(time) if time < 10s =>
        expect actions.notices == [] and bench.cell.next_deadline() <= bench.now + (10s - time)
      some(_) if was_overdue and step is not :estop => expect actions.notices == []
      some(_) => expect actions.notices == ["the log isn't answering; the cell is {state}"]
      none => if actions.batch.is_empty() {
        expect last_shown.starts_with(state)
      } else {
        waited = 0s
      }
    }
  }
}

test "a lot counts its cartons, however they leave" {
  var bench = all_uncertain()
  _ = bench.play(["found carton 1 at out", "wrapper > done 7", "writeoff carton 3"])
  expect bench.play(["lots"])
    == ["lot 1 (open): 4 arrived: 1 in the cell, 2 wrapped, 1 written off"]
}

test "a change of lot is shown, and its wrap goes out, only once it's logged" {
  var bench = delivering()
  _ = bench.play(["conveyor > done 1"])
  _ = bench.play(["robot > done 2"])
  bench.put("newlot load 1")
  expect bench.advance() and not bench.advance() and bench.lines == []

  bench.handle(:saved)
  expect bench.play([]) == [
    "wrapper < move 3 wrap bay 1",
    "accepted: lot 1 has ended, and lot 2 is open with loads of 1",
  ]
}

test "a change of lot is accepted in a stopped cell, and doesn't start it" {
  var bench = running()
  _ = bench.play(["estop"])
  _ = bench.confirm_stop(0)
  expect bench.play(["newlot", "newlot after carton 4"]) == [
    "accepted: lot 1 has had no carton, and stays open",
    "accepted: lot 1 ends after carton 4, and the next opens",
  ]
  expect not bench.cell.ledger.is_running()
}

test "a shutdown refuses a change of lot, and ends none itself" {
  var bench = delivering()
  _ = bench.play(["quit"])
  logged = bench.log.size
  expect bench.play(["newlot"]) == ["refused: newlot: the worker is shutting down"]
  expect bench.log.size == logged

  _ = bench.play(["conveyor > done 1"])
  _ = bench.crash()
  expect bench.play(["lots"])[0].starts_with("lot 1 (open): 1 arrived")
}

// Returns a cell in which move 3 is stacking carton 1, and carton 2 is at the pick spot.
fn one_carton_late() -> Bench {
  var bench = delivering()
  _ = bench.play(["conveyor > done 1", "conveyor > waiting carton 2"])
  _ = bench.play(["conveyor > done 2"])
  bench
}

test "a late change is shown only once it's logged, and leaves `status` as it was" {
  var bench = one_carton_late()
  before = bench.play(["status"])
  bench.put("newlot after carton 1")
  expect bench.advance() and not bench.advance() and bench.lines == []

  bench.handle(:saved)
  expect bench.play([]) == ["accepted: lot 1 has ended, and lot 2 is open; its cartons: 2"]
  expect bench.play(["status"]) == before
}

test "a shutdown refuses a late change" {
  var bench = one_carton_late()
  _ = bench.play(["quit"])
  expect bench.play(["newlot after carton 1", "lots"]) == [
    "refused: newlot: the worker is shutting down",
    "lot 1 (open): 2 arrived: 2 in the cell, 0 wrapped, 0 written off",
  ]
}

test "a stack that's waiting for the disk keeps a late change off its pallet" {
  var bench = one_carton_late()
  bench.put("robot > done 3")
  expect bench.advance()
  bench.put("newlot after carton 1")
  bench.handle(:saved)
  expect bench.play([]) == [
    "robot < move 4 stack carton 2 in bay 1",
    "refused: newlot: a later carton shares, or may share, a pallet with the lot that would end",
  ]
}

test "a carton that's kept out of the account doesn't end its lot until it joins" {
  var bench = delivering()
  _ = bench.play(["newlot after carton 2", "conveyor > waiting carton 2"])
  expect bench.play(["lots"])[0].starts_with("lot 1 (ends after carton 2): 1 arrived")

  if each(false, true) { _ = bench.play(["quit"]) }
  _ = bench.play(["conveyor > done 1"])
  expect bench.play(["lots"])[0].starts_with("lot 1 (ended): 2 arrived")
}

test "a lot's line is shown once when it finishes, whatever finishes it" {
  var bench = delivering()
  _ = bench.play(["estop"])
  _ = bench.confirm_stop(1)
  (first, last): (Str, Str) = each(
    ("newlot", "found carton 1 at out"),
    ("found carton 1 at out", "newlot"),
    ("found carton 1 at out\nnewlot after carton 2", "conveyor > waiting carton 3"),
  )
  line = "lot 1 (finished): 1 arrived: 0 in the cell, 1 wrapped, 0 written off"
  expect not bench.play(first.lines()).has(line)
  expect bench.play([last]).count(shown => shown == line) == 1
  expect not (bench.play(["newlot", "status"]) + bench.crash()).has(line)
}

test "lots that finish while the disk hangs are each shown when it answers" {
  var bench = running()
  _ = bench.play(["estop"])
  _ = bench.confirm_stop(0)
  for carton in 1..=3 {
    bench.put("conveyor > waiting carton {carton}")
    _ = bench.advance()
    for line in ["newlot", "writeoff carton {carton}"] { bench.put(line) }
  }

  expect bench.lines == []
  bench.handle(:saved)
  expect bench.play([]).filter_map(line => line.strip_prefix("lot ")?.first_bytes(12))
    == ["1 (finished)", "2 (finished)", "3 (finished)"]
}
