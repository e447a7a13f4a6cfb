// The bench that the coordinator's tests share. They lie beside its parts, in coordinator/.
pub const layout = Layout { pick_size: 2, bays: 2, load_size: 2 }
pub const patience = Patience { timeout: 10s, retries: 2, grace: 15s }

// A coordinator with a quick disk. `lines` has what it has sent and shown since the last look.
pub data Bench {
  cell: Coordinator,
  now: MonotonicTime,
  log: List<Entry> = [],
  lines: List<Text> = [],
}

fn Bench.new(sizes: Layout = layout) -> Bench {
  now = Clock.monotonic()
  Bench { cell: Coordinator.new(Ledger.new(sizes), sizes, patience, now), now }
}

fn Bench.handle(edit self, event: Event) { @cell.handle(event, @now) }

// Advances once, and returns whether that began a save.
fn Bench.advance(edit self) -> Bool {
  actions = @cell.advance(@now)
  for machine in actions.hang_ups { @lines.push("hang up on {machine}") }
  for (machine, control) in actions.controls { @lines.push("{machine} < {control.line().trim()}") }
  for move in actions.moves {
    @lines.push("{move.job.machine()} < {messages.move_line(move).trim()}")
  }

  @lines += actions.notices
  @log += actions.batch
  not actions.batch.is_empty()
}

// Takes a line such as "robot > done 3", "robot connects" or an operator's order.
pub fn Bench.put(edit self, line: Str) {
  (name, rest) = line.cut(' ')
  machine = Machine.from_name(name)
    else return @handle(:order(messages.parse_order(line) else panic("not an order: {line}")))

  @handle(match rest else "" {
    "connects" => :connected(machine)
    "disconnects" => :disconnected(machine)
    text => :report(machine, messages.parse_report(text[2..]) else panic("not a report: {line}"))
  })
}

// Takes the lines all at once, and returns everything that follows from them.
pub fn Bench.play(edit self, lines: [Str]) -> List<Text> {
  for line in lines { @put(line) }
  while @advance() { @handle(:saved) }
  replace(edit @lines, [])
}

// Lets time pass, in which the idle machines answer their pings. Returns all else that happens.
fn Bench.wait(edit self, time: Duration) -> List<Text> {
  @now += time
  lines = @play([])
  for line in lines {
    if line.strip_suffix(" < ping") is some(machine) { @put("{machine} > pong") }
  }

  lines.filter(line => not line.ends_with(" < ping"))
}

pub fn Bench.confirm_stop(edit self, number: Int) -> List<Text> {
  for machine in Machine.all { @put("{machine} > stopped {number}") }
  @play([])
}

// Kills the worker and runs it again, and has every machine connect and confirm the stop.
pub fn Bench.crash(edit self, sizes: Layout? = none) -> List<Text> {
  var ledger = Ledger.new(layout)
  for entry in @log { ledger.apply(entry, :replayed) }
  @cell = Coordinator.new(ledger, sizes else @cell.ledger.layout, patience, @now)
  @play(["conveyor connects", "robot connects", "wrapper connects"])
    + @confirm_stop(@cell.ledger.last_move)
}

pub fn running(sizes: Layout = layout) -> Bench {
  var bench = Bench.new(sizes)
  _ = bench.play(["conveyor connects", "robot connects", "wrapper connects"])
  _ = bench.confirm_stop(0)
  expect bench.play(["start"]) == ["running"]
  bench
}

// Returns a cell in which move 1 has just gone out.
fn delivering() -> Bench {
  var bench = running()
  expect bench.play(["conveyor > waiting carton 1"]) == ["conveyor < move 1 deliver carton 1"]
  bench
}

// Returns a cell in which move 6 is stacking carton 3, move 7 is wrapping cartons 1 and 2, and
// move 8 is delivering carton 4.
fn all_moving() -> Bench {
  var bench = running()
  _ = bench.play(["conveyor > waiting carton 1"])
  _ = bench.play(["conveyor > done 1", "conveyor > waiting carton 2"])
  _ = bench.play(["conveyor > done 2", "robot > done 3", "conveyor > waiting carton 3"])
  expect bench.play(["conveyor > done 4", "robot > done 5"])
    == ["robot < move 6 stack carton 3 in bay 2", "wrapper < move 7 wrap bay 1"]
  expect bench.play(["conveyor > waiting carton 4"]) == ["conveyor < move 8 deliver carton 4"]
  bench
}

fn all_uncertain() -> Bench {
  var bench = all_moving()
  _ = bench.play(["estop"])
  expect bench.confirm_stop(8) == ["stopped (emergency stop); uncertain cartons: 1 2 3 4"]
  bench
}
