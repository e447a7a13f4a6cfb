// Runs the coordinator against the physical model through shifts in which everything goes wrong.
import random
import ../cell { Layout, Machine }
import ../coordinator { Coordinator, Event, Patience }
import ../ledger { Entry, Ledger }
import ../messages
import ./plant { Plant, Run }

const layout = Layout { pick_size: plant.pick_size, bays: plant.bays, load_size: plant.load_size }
const patience = Patience { timeout: 10s, retries: 2, grace: 1m }
const total_cartons = 30

data Wire {
  is_up: Bool = false,
  to_machine: List<Text> = [],
  to_worker: List<Text> = [],
  stragglers: List<Text> = [],  // sent on an earlier connection, and still on their way
}

type Shift {
  cell: Coordinator,
  now: MonotonicTime,
  plant: Plant = Plant {},
  wires: [Wire; 3] = [Wire {}, Wire {}, Wire {}],
  log: List<Entry> = [],
  saving: List<Entry> = [],
  announced: Int = 0,  // the highest carton that the worker has heard of, or its log has
  is_frozen: Bool = true,  // from an emergency stop until the operator next types start
  heard_down: Set<Machine> = Set(),  // the buttons that the worker knows to be down
}

fn replay(log: [Entry]) -> Ledger {
  var ledger = Ledger.new(layout)
  for entry in log { ledger.apply(entry, :replayed) }
  ledger
}

fn Shift.new() -> Shift {
  now = Clock.monotonic()
  Shift { cell: Coordinator.new(replay([]), layout, patience, now), now }
}

fn Shift.handle(edit self, event: Event) {
  if event is :report(:conveyor, :waiting(carton)) { @announced = max(@announced, carton) }
  if event is :report(machine, :estop) { @heard_down.add(machine) }
  if event is :report(machine, :released) { @heard_down.swap_remove(machine) }
  if not @heard_down.is_empty() { @is_frozen = true }
  @cell.handle(event, @now)
}

fn Shift.order(edit self, line: Str) {
  @handle(:order(messages.parse_order(line) else panic("not an order: {line}")))
}

fn Shift.advance(edit self) {
  actions = @cell.advance(@now)

  // A carton that has been announced is in the account, unless another may still be at the gate.
  ledger = @cell.ledger
  expect @announced <= ledger.last_carton or ledger.cartons.any(carton => carton.place is :gate)

  for (machine, control) in actions.controls { @send(machine, control.line()) }
  for move in actions.moves {
    expect not @is_frozen and @log.has(:sent(move))
    @send(move.job.machine(), messages.move_line(move))
  }

  for machine in actions.hang_ups { @cut(machine) }
  @saving += actions.batch
}

fn Shift.send(edit self, machine: Machine, line: Str) {
  if @wires[Int(machine)].is_up { @wires[Int(machine)].to_machine.push(line) }
}

fn Shift.reply(edit self, machine: Machine, lines: [Text]) {
  if @wires[Int(machine)].is_up { @wires[Int(machine)].to_worker += lines }
}

fn Shift.cut(edit self, machine: Machine) {
  wire = replace(edit @wires[Int(machine)], Wire {})
  @wires[Int(machine)].stragglers = wire.stragglers + wire.to_machine
  if wire.is_up { @handle(:disconnected(machine)) }
}

fn first_of(edit lines: List<Text>) -> Text? {
  if lines.is_empty() { none } else { lines.remove(0) }
}

// What happens on a good day, and what goes wrong on a bad one.
type Progress = connect | machine_reads | worker_reads | finish | feed | save | operate | release

type Mishap =
  | estop
  | press
  | jam
  | lose_command
  | lose_report
  | repeat_report
  | cut
  | straggle
  | reboot
  | crash
  | delay

fn Shift.progress(edit self, step: Progress, machine: Machine, luck: Int) {
  edit wire = @wires[Int(machine)]
  match step {
    :connect => if not replace(edit wire.is_up, true) {
      @handle(:connected(machine))
      @reply(machine, [@plant.button_report(machine)])
    }
    :machine_reads => if first_of(edit wire.to_machine) is some(line) {
      @reply(machine, @plant.receive(machine, line, luck))
    }
    :worker_reads => if first_of(edit wire.to_worker) is some(line) {
      @handle(:report(machine, messages.parse_report(line) else panic("not a report: {line}")))
    }
    :finish => if luck == 0 { @reply(machine, @plant.finish(machine)) }  // Moves outlast messages.
    :feed => if wire.to_worker.is_empty() and machine is :conveyor {
      @reply(machine, @plant.feed(@feed_limit()))
    }
    :save => if not @saving.is_empty() {
      @log += replace(edit @saving, [])
      @handle(:saved)
    }
    :operate => @operate(luck)
    :release => if wire.to_worker.is_empty() { @set_button(machine, false) }
  }
}

// The line holds the next product back until the end of this one's lot has been logged.
fn Shift.feed_limit(self) -> Int {
  for run in @plant.runs {
    if not @log.any(entry => entry is :new_lot(change) and change.after_carton == run.last_carton) {
      return run.last_carton
    }
  }

  total_cartons
}

// Orders the end of the open lot, if that's needed, whether or not the cell is running.
fn Shift.order_next_lot(edit self) {
  lots = @cell.ledger.lots
  product = lots.open_number() - 1
  if lots.pending_change is none and @plant.runs.get(product) is some(run) {
    @order("newlot after carton {run.last_carton} load {@plant.full_load(product + 1)}")
  }
}

fn Shift.set_button(edit self, machine: Machine, is_down: Bool) {
  @plant.is_button_down[Int(machine)] = is_down
  @reply(machine, [@plant.button_report(machine)])
}

// An honest but impatient operator, who doesn't wait for the machines to halt.
fn Shift.operate(edit self, luck: Int) {
  if luck == 0 { @order_next_lot() }
  if @cell.ledger.is_running() { return }
  uncertain = @cell.ledger.uncertain()
  if luck % 2 == 0 and uncertain.first() is some(carton) {
    return @order(@plant.finding(carton.number))
  }

  @order("start")
  if @cell.ledger.is_running() {
    expect @heard_down.is_empty()
    @is_frozen = false
    @expect_true_account()
  }
}

fn Shift.expect_true_account(self) {
  ledger = @cell.ledger
  expect not Machine.all.any(machine => @plant.is_moving(machine))
  for carton in ledger.cartons { expect @plant.places[carton.number] == "{carton.place}" }
  expect ledger.wrapped == @plant.cartons_at("out").size
  expect ledger.written_off == @plant.cartons_at("floor").size
  for product, lot in ledger.lots.all {
    expect (lot.wrapped, lot.written_off)
      == (@count_of(product, "out"), @count_of(product, "floor"))
  }
}

fn Shift.count_of(self, product: Int, place: Str) -> Int {
  @plant.cartons_at(place).count(carton => @plant.product(carton) == product)
}

fn Shift.suffer(edit self, mishap: Mishap, machine: Machine, luck: Int) {
  edit wire = @wires[Int(machine)]
  match mishap {
    :estop => {
      @order("estop")
      @is_frozen = true
    }
    :press => @set_button(machine, true)
    :jam => @reply(machine, @plant.jam(machine, luck))
    :lose_command => _ = first_of(edit wire.to_machine)
    :lose_report => _ = first_of(edit wire.to_worker)
    :repeat_report => if wire.to_worker.first() is some(line) { wire.to_worker.push(line) }
    :cut => @cut(machine)
    :straggle => if first_of(edit wire.stragglers) is some(line) {
      _ = @plant.receive(machine, line, luck)
    }
    :reboot => {
      @cut(machine)
      @wires[Int(machine)].stragglers.clear()
      @plant.reboot(machine, luck)
    }
    :crash => {
      for each in Machine.all { @cut(each) }
      batch = replace(edit @saving, [])
      if luck % 2 == 0 { @log += batch }

      // The next run can only know of the announcements, presses and releases that reached the log.
      @announced = 0
      @heard_down = Set()
      for entry in @log {
        if entry is :announced(carton) { @announced = carton }
        if entry is :pressed(each) { @heard_down.add(each) }
        if entry is :released(each) { @heard_down.swap_remove(each) }
      }

      @cell = Coordinator.new(replay(@log), layout, patience, @now)
      @is_frozen = true
    }
    :delay => @now += patience.timeout
  }
}

// Takes a random step, which is a mishap `bad_percent` of the time.
fn Shift.step(edit self, edit rng: random.Rng, bad_percent: Int) {
  machine = Machine.all[rng.below(3)]
  luck = rng.below(6)
  if rng.below(100) < bad_percent {
    @suffer(Mishap.all[rng.below(Mishap.all.size)], machine, luck)
  } else {
    @progress(Progress.all[rng.below(Progress.all.size)], machine, luck)
  }

  @now += 50ms
  if rng.below(3) > 0 { @advance() }  // Otherwise the next event comes in the same round.
}

fn Shift.is_over(self) -> Bool {
  ledger = @cell.ledger
  ledger.is_running()
    and ledger.arrived == total_cartons
    and ["bay 1", "bay 2"].all(bay => @plant.cartons_at(bay).size < plant.load_size)
    and ledger.cartons.all(carton => carton.place is :bay(_) and not carton.is_uncertain())
    and ledger.cartons.all(carton => @plant.product(carton.number) == @plant.runs.size)
}

type Percent = Int where 0 <= it <= 30

test "whatever goes wrong, no harm is done and every carton is accounted for" (
  seed: u64,
  bad_percent: Percent,
) {
  play_shift([], seed, bad_percent)
}

test "whatever goes wrong, products are never mixed and each one's last pallet is wrapped" (
  seed: u64,
  bad_percent: Percent,
) {
  var runs: List<Run> = [], rng = random.new(seed)
  for carton in 1..total_cartons {
    load = if runs.is_empty() { plant.load_size } else { 1 + rng.below(plant.load_size) }
    if rng.below(3) == 0 { runs.push(Run { last_carton: carton, load }) }
  }

  play_shift(runs, seed, bad_percent)
}

fn play_shift(runs: [Run], seed: u64, bad_percent: Percent) {
  var shift = Shift.new(), rng = random.new(seed)
  shift.plant.runs = copy runs
  for _ in 0..3000 { shift.step(edit rng, bad_percent) }
  for _ in 0..30_000 {
    if shift.is_over() { break }
    shift.step(edit rng, 0)
  }

  expect shift.is_over()
  shift.expect_true_account()

  for _ in 0..2 {
    shift.progress(:save, :robot, 0)
    shift.advance()
  }

  expect replay(shift.log).cartons == shift.cell.ledger.cartons
  expect replay(shift.log).lots.all == shift.cell.ledger.lots.all
}

test "on a good day, all three machines work at once" {
  var shift = Shift.new(), rng = random.new(1)
  while not shift.is_over() { shift.step(edit rng, 0) }
  expect shift.plant.most_at_once == 3 and shift.cell.ledger.wrapped == total_cartons
}
