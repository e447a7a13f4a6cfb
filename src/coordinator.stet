// Decides what the worker does about each event. It uses no ports: the worker passes it every event
// that has arrived, and then calls `advance` and carries out the result.
part coordinator/rules, coordinator/lemmas
part coordinator/log_queue, coordinator/moves, coordinator/notices, coordinator/silences
part coordinator/shutdown

import ./cell { Layout, Machine, Move, Place, Positive }
import ./ledger {
  Carton, Entry, Ledger, Objection, Refusal, Witness, has_counted_miss, is_doubted, keeps_doubts,
}
import ./lots { LotChange, LotWatch }
import ./messages { Control, Order, Report, Subject }
import ./planner
import ./status

pub type Event =
  | connected(Machine)
  | disconnected(Machine)
  | unreachable(Machine)  // A try at connecting to it has failed.
  | report(Machine, Report)
  | order(Order)
  | notice(Text)  // something for the operator to know
  | saved         // The latest batch is on the disk.
  | log_failed
  | interrupted  // by a signal

pub data Patience {
  timeout: Duration,  // how long a machine or the disk may be silent
  retries: Size,      // how often a move is followed up before the cell stops
  grace: Duration,    // how long a shutdown waits for the moves under way
}

pub data Actions {
  hang_ups: List<Machine> = [],
  controls: List<(Machine, Control)> = [],
  moves: List<Move> = [],
  batch: List<Entry> = [],  // to be added to the log, and answered by `:saved`
  notices: List<Text> = [],
}

pub type Coordinator {
  pub readonly ledger: Ledger,
  pub readonly patience: Patience,
  now: MonotonicTime,
  phase: Phase = :working,
  pub readonly has_lost_log: Bool = false,
  links: [Link; 3],
  used_number: Positive? = none,  // the conveyor's latest announcement, if it was of one

  // A stop names this move, and not the ledger's last, whose number a crash could still free.
  last_released: Int,

  // Moves and notices are held back until the log has everything that led to them.
  unsaved: List<Entry> = [],
  is_saving: Bool = false,
  held_moves: List<Move> = [],
  held_notices: List<Text> = [],

  controls: List<(Machine, Control)> = [],  // These don't wait for the log.
  log_warning: LogWarning = :not_needed,
  shown_headline: Text = "",
  lot_watch: LotWatch,

  logged: ProofOnly<List<Entry>>,  // the log that was replayed, and then each batch so far
}
  // Every entry that the ledger has accepted is in a batch or waiting for one, once and in order.
  claim @ledger.history == @logged + @unsaved

  // No move survives a stop, to go out after the restart.
  claim @ledger.stop is none or @held_moves.is_empty()

  // Nor does one survive the start of a shutdown, or its machine's disconnection.
  claim @phase is :working or @held_moves.is_empty()
  claim every move in @held_moves { @links[Int(move.job.machine())].is_connected }

  // The held moves are open in the ledger and haven't gone out. Each machine has at most one.
  claim are_fit_to_send(@held_moves, @ledger, @last_released)

// Carries on from a replayed log, with the cell stopped. Fails if its cartons don't fit the layout.
pub fn Coordinator.new(
  take ledger: Ledger,
  layout: Layout,
  patience: Patience,
  now: MonotonicTime,
) -> Coordinator {
  claim if succeeds { result.ledger.stop is not none }
  claim if succeeds {
    result.logged == old ledger.history and result.ledger.layout == layout
  }

  // No carton is forgotten, and each move in the log counts as having gone out.
  claim if succeeds { identical(result.ledger.cartons, old ledger.cartons) }
  claim if succeeds { result.last_released == old ledger.last_move }

  logged = copy ledger.history
  ledger.apply(:opened(layout))
  Coordinator {
    last_released: ledger.last_move,
    lot_watch: LotWatch.new(ledger.lots),
    ledger,
    patience,
    now,
    links: [Link { quiet_since: now }; 3],
    unsaved: [:opened(layout)],
    logged,
  }
}

pub fn Coordinator.handle(edit self, event: Event, now: MonotonicTime) {
  claim stops_when_told(event, self) and tracks_buttons(event, old self, self)
  claim halts_machines(event, old self, self) and restarts_by_order(event, old self, self)
  claim heeds_report(event, old self, self) and logs_report(event, old self, self)
  claim is_gate_tended(@ledger)

  // The ledger is told nothing but what this event, or an announcement, gives grounds for.
  claim before Ledger.apply(ledger, entry) {
    has_grounds(entry, event, old self) or follows_at_gate(entry, ledger)
  }

  // It holds each entry to today's rules, so no change of lot passes on an uncertain carton.
  claim before Ledger.apply(_, _, origin) { origin is :fresh }

  claim @last_released == old @last_released

  // No event drops an entry from the queue, and only `:saved` ends the wait for the disk.
  claim @logged == old @logged and (old @unsaved).is_prefix_of(@unsaved)
  claim @is_saving == (old @is_saving and event is not :saved)

  @now = now
  @respond(event)
  spec responded = self

  // This can't wait for `advance`, since the next event may be about the carton that joins.
  @tend_gate()
  proof response_stands(event, old self, responded, self)
}

fn Coordinator.respond(edit self, event: Event) {
  claim stops_when_told(event, self)
  claim tracks_buttons(event, old self, self)
  claim halts_machines(event, old self, self)
  claim restarts_by_order(event, old self, self)
  claim heeds_report(event, old self, self)
  claim logs_report(event, old self, self)
  claim before Ledger.apply(_, entry) { has_grounds(entry, event, old self) }
  claim @last_released == old @last_released and (old @unsaved).is_prefix_of(@unsaved)

  match event {
    :connected(machine) => {
      @link(machine).is_connected = true
      @link(machine).is_unreachable = false
      @link(machine).matches_log = false
      @tell("{machine} is connected")
      @note_life(machine)
      @prompt(machine)
    }
    :disconnected(machine) => {
      @withdraw(machine)
      @link(machine).is_connected = false
      @tell("{machine} is disconnected")
    }
    :unreachable(machine) => @link(machine).is_unreachable = true
    :report(machine, report) => {
      @hear(machine, report)
      @note_life(machine)
    }
    :order(order) => @obey(order)
    :notice(text) => @tell(text)
    :saved => {
      @is_saving = false
      @log_warning = :not_needed
    }
    :log_failed => {
      @has_lost_log = true
      @log_warning = :not_needed
      @record_own(:stopped(:log_failure))
      @shut_down()
    }
    :interrupted => if @phase is :working { @shut_down() } else { @obey(:estop) }
  }
}

pub fn Coordinator.advance(edit self, now: MonotonicTime) -> Actions {
  // A stopped cell stays stopped and sends no move, and no move goes out ahead of the log.
  claim if old @ledger.stop is not none { @ledger.stop is not none }
  claim if @ledger.stop is not none { result.moves.is_empty() }
  claim if old @is_saving or not (old @unsaved).is_empty() { result.moves.is_empty() }

  // Each move that's given out is open in the ledger, and was in a batch that has been saved.
  claim every move in result.moves { is_open(@ledger, move) and (old @logged).has(:sent(move)) }

  // Its number is above every one that went out before, so no move is given out twice.
  claim @last_released >= old @last_released
  claim every move in result.moves { old @last_released < move.number <= @last_released }
  claim every j in 0..result.moves.size {
    every i in 0..j { result.moves[i].number < result.moves[j].number }
  }

  // It's for a machine that's connected, in a worker that isn't shutting down.
  claim every move in result.moves {
    old @phase is :working and (old self).link(move.job.machine()).is_connected
  }

  // Time alone settles nothing: it may stop the cell, but only cancels a move that never went out.
  claim before Ledger.apply(_, entry) {
    match entry {
      :skipped(number) => number > old @last_released
      :sent(_) | :stopped(_) => true
      else => false
    }
  }

  // An order to halt is given out at once, whatever the disk is doing.
  claim (old @controls).is_prefix_of(result.controls)

  // A batch takes the whole queue, as soon as the one before it has been saved.
  claim @logged == old @logged + result.batch
  claim (old @ledger.history).is_prefix_of(@ledger.history)
  claim if old @is_saving { result.batch.is_empty() } else { @unsaved.is_empty() }
  claim @is_saving == (old @is_saving or not result.batch.is_empty())

  @now = now
  var actions = Actions { hang_ups: @follow_up_silences() }
  @continue_shutdown()
  if @is_all_saved() {
    actions.moves = @release_moves()
    actions.notices = @release_notices()
  } else if @log_warning is :due(at) and now >= at {
    actions.notices = [@warn_of_log()]
  }

  prove every move in actions.moves { is_open(@ledger, move) }
  @take_on_work()

  if not @is_saving {
    actions.batch = replace(edit @unsaved, [])
    @logged = proof_only(@logged + actions.batch)
    @is_saving = not actions.batch.is_empty()
    if @is_saving { @log_warning = :due(now + @patience.timeout) }
  }

  actions.controls = replace(edit @controls, [])
  actions
}

// Returns when `advance` has to be called again, if no event comes first.
pub fn Coordinator.next_deadline(self) -> MonotonicTime {
  var deadlines = Machine.all.filter_map(machine => @deadline_of(machine))
  if @phase is :draining(until) | :halting(until) { deadlines.push(until) }
  if @log_warning is :due(at) { deadlines.push(at) }
  deadlines.min() else MonotonicTime.distant_future()
}

// Does all that a stop sets off. These moves were being held, and these machines had still to
// confirm an earlier stop.
fn Coordinator.freeze(edit self, held_moves: [Move], already_told: [Machine]) {
  @cancel_all(held_moves)
  for machine in Machine.all {
    // Its connection may be dead, and a further stop mustn't put off making a new one.
    if not already_told.has(machine) { @reset_silence(machine) }
    @link(machine).skips = 0
    @prompt(machine)
  }

  if @log_warning is :shown { @log_warning = :due(@now) }
}

// Even a stopped cell counts the carton, so that the operator can see it and write it off.
fn Coordinator.tend_gate(edit self) {
  claim is_gate_tended(@ledger)
  claim leaves_the_rest(old self, self)
  claim before Ledger.apply(ledger, entry) {
    match entry {
      :skipped(number) => number > old @last_released
      :stopped(_) => true
      else => follows_at_gate(entry, ledger)
    }
  }

  if @ledger.waiting_cartons.first() is some(next) and @ledger.is_gate_clear() {
    @record_own(:arrived(next))
  }

  prove leaves_the_rest(old self, self)
  prove @ledger.waiting_cartons.is_empty()
    or any carton in @ledger.cartons { may_be_at_gate(carton) }

  if @ledger.contested_carton() is some(carton) {
    @doubt(carton, :later_carton(:conveyor))
    prove any now in @ledger.cartons { now.number == carton and now.place is :gate }
    prove any now in @ledger.cartons { now.place is :gate and now.objections.size > 0 }
  }
}

fn Coordinator.hear(edit self, machine: Machine, report: Report) {
  claim upholds_stop(old self, self)
  claim every each: Machine {
    keeps_follow_up(old self, self, each) or (each == machine and report is :stopped(_) | :busy(_))
  }

  claim is_heeded(machine, report, old self, @ledger)
  claim if report is :estop { @ledger.stop is not none }
  claim if report is :done(move) and (old self).awaits(machine, move) {
    @unsaved.has(:done(move)) and disputes_findings(old @ledger, @ledger, move)
  }

  claim if machine is :conveyor and report is :waiting(carton) {
    carton <= (old @ledger).last_announced() or @unsaved.has(:announced(carton))
  }

  claim if report is :busy(move) | :failed(move) and (old self).awaits(machine, move) {
    @ledger.begun.has(move)
  }

  claim every each: Machine {
    @ledger.buttons_down.has(each)
      == if each == machine and report is :estop | :released {
        report is :estop
      } else {
        (old @ledger.buttons_down).has(each)
      }
  }

  match report {
    :waiting(carton) => if machine is :conveyor { @hear_of_carton(carton) }
    :done(number) => if @awaits(machine, number) { @hear_done(machine, number) }
    :busy(number) => if @awaits(machine, number) { @hear_busy(machine, number) }
    :skipped(number) => if @awaits(machine, number) { @hear_skipped(machine, number) }
    :failed(number) => if @awaits(machine, number) { @hear_failed(machine, number) }
    :stopped(number) => @hear_stopped(machine, number)
    :estop => @hear_estop(machine)
    :released => if @ledger.buttons_down.has(machine) { @record_own(:released(machine)) }
    :found(carton, place) => @hear_sensor(machine, carton, place)
    :pong => {}
  }
}

// A machine may repeat this for as long as its button is down, which is all one press.
fn Coordinator.hear_estop(edit self, machine: Machine) {
  is_down = @ledger.buttons_down.has(machine)
  is_recent = @link(machine).last_estop is some(last) and @now < last + @patience.timeout
  @link(machine).last_estop = @now
  if @ledger.stop == :emergency {
    if is_down and is_recent { return }
    @tell("{machine} reports another emergency stop")
  }

  @record_own(:stopped(:emergency))
  if not is_down { @record_own(:pressed(machine)) }
}

fn Coordinator.hear_of_carton(edit self, carton: Positive) {
  claim if carton > (old @ledger).last_announced() { @unsaved.has(:announced(carton)) }
  claim upholds_stop(old self, self) and identical(@ledger.buttons_down, old @ledger.buttons_down)

  @used_number = none
  if carton > @ledger.last_announced() {
    @withdraw(:conveyor)  // A move that hasn't gone out can't be what has cleared the gate.
    @record_own(:announced(carton))

    // Each such announcement is shown, though `tend_gate` raises the doubt only once.
    if @ledger.contested_carton() is some(other) { @tell(status.gate_taken(carton, other)) }
  } else if not @ledger.is_awaiting_delivery(carton) {
    @used_number = carton
    @tell(status.number_used(carton))
  }
}

fn Coordinator.hear_done(edit self, machine: Machine, number: Positive) {
  proved require number <= @last_released
  claim @unsaved.has(:done(number))
  claim disputes_findings(old @ledger, @ledger, number)
  claim upholds_stop(old self, self) and identical(@ledger.buttons_down, old @ledger.buttons_down)

  @point_out_if_overtaken(machine, number, "done")
  @link(machine).skips = 0

  // Any miss puts its carton in doubt, but a `done` by itself has to replay as in older logs.
  if @ledger.cartons.any(carton => carton.seems_unmoved_by(number)) { @record_own(:missed(number)) }
  prove every carton in old @ledger.cartons {
    if carton.seems_unmoved_by(number) {
      any now in @ledger.cartons {
        now.number == carton.number and now.move == carton.move and has_counted_miss(now, number)
      }
    }
  }

  @record_own(:done(number))
}

// The ledger can't doubt a carton that has left the cell, so the operator has to judge.
fn Coordinator.point_out_if_overtaken(edit self, machine: Machine, number: Positive, outcome: Str) {
  if @awaited_move(machine) == number { return }
  job = @ledger.unanswered[number]
  @tell("{machine} reports move {number} ({job}) as {outcome}, after it was accounted for")
}

fn Coordinator.hear_busy(edit self, machine: Machine, number: Positive) {
  @note_begun(number)
  if @awaited_move(machine) == number and @phase is not :halting(_) { @reset_silence(machine) }
}

fn Coordinator.hear_failed(edit self, machine: Machine, number: Positive) {
  @note_begun(number)
  @stop_at_fault(machine, number)
}

fn Coordinator.stop_at_fault(edit self, machine: Machine, number: Positive) {
  if @awaited_move(machine) == number and @ledger.is_running() {
    @record_own(:stopped(:fault(machine)))
  }
}

fn Coordinator.note_begun(edit self, number: Positive) {
  claim @ledger.begun.has(number)

  if not @ledger.begun.has(number) { @record_own(:begun(number)) }
}

fn Coordinator.hear_skipped(edit self, machine: Machine, number: Positive) {
  proved require number <= @last_released
  claim is_heeded(machine, :skipped(number), old self, @ledger)
  claim upholds_stop(old self, self) and identical(@ledger.buttons_down, old @ledger.buttons_down)

  was_begun = @ledger.begun.has(number)
  @point_out_if_overtaken(machine, number, "skipped")
  @doubt_if_found_moved(machine, number)
  if was_begun {
    @tell("{machine} reports move {number} as skipped after busy or failed, so it counts as failed")
    return @stop_at_fault(machine, number)
  }

  // The cartons haven't moved and never will by that move, so the planner is free to retry the job.
  was_current = @ledger.is_running() and @awaited_move(machine) == number
  @record_own(:skipped(number))
  if not was_current { return }

  @tell("{machine} never began move {number}")
  @link(machine).skips += 1
  if @link(machine).skips > @patience.retries { @record_own(:stopped(:skipping(machine))) }
}

// A carton that was found at a wrap's target has left the cell.
fn Coordinator.doubt_if_found_moved(edit self, machine: Machine, number: Positive) {
  claim is_heeded(machine, :skipped(number), old self, @ledger)

  job = @ledger.unanswered[number]
  if job is :deliver(carton) | :stack(carton, _)
      and @ledger.cartons.any(each => each.number == carton and each.seems_moved_by(number)) {
    @doubt(carton, :has_it_at(machine, job.source()))
  }
}

// A machine may repeat its objection until the operator settles it, and it's logged only once.
fn Coordinator.doubt(edit self, carton: Positive, objection: Objection) {
  claim has_objection(@ledger, carton, objection)
  claim leaves_the_rest(old self, self)

  if @ledger.cartons.any(each => each.number == carton and each.objections.has(objection)) {
    return
  }

  if @ledger.is_running() { @record_own(:stopped(:contradiction(objection.machine()))) }
  @record_own(:contradicted(carton, objection))
  @tell("carton {carton} is in doubt: {status.describe_objection(objection)}")
}

fn Coordinator.hear_stopped(edit self, machine: Machine, number: Int) {
  if number > @last_released {
    // It would ignore the next moves, and the log may have lost cartons too.
    @tell("{machine} has heard of move {number}, which this log never sent")
    @link(machine).matches_log = false
  } else if number == @last_released and not @ledger.is_running() {
    @link(machine).matches_log = true
    if not @ledger.halted.has(machine) { @record_own(:halted(machine)) }
  }
}

fn Coordinator.hear_sensor(edit self, machine: Machine, number: Positive, place: Place) {
  claim is_heeded(machine, :found(number, place), old self, @ledger)

  match @ledger.cartons.first_where(carton => carton.number == number) {
    some(carton)
      if @ledger.layout.is_in_reach(machine, place) and not carton.is_expected_at(place) =>
        return @doubt(number, :has_it_at(machine, place))
    some(carton) => if carton.place == place and not carton.is_uncertain() { return }
    none => if place is :out { return }
  }

  @locate(number, place, :sensor(machine))
}

fn Coordinator.obey(edit self, order: Order) {
  claim if order is :estop { @ledger.stop is not none }
  claim identical(@ledger.buttons_down, old @ledger.buttons_down)
  claim if order is not :start or old @ledger.stop is none { upholds_stop(old self, self) }
  claim (old @controls).is_prefix_of(@controls)
  claim restarts_by_order(:order(order), old self, self)
  claim every machine: Machine { keeps_follow_up(old self, self, machine) }

  match order {
    :estop => @record_own(:stopped(:emergency))
    :start => @start()
    :status => @tell_status()
    :lots => @tell(status.lots_report(@ledger.lots))
    :locate(subject, place) => @locate_subject(subject, place)
    :new_lot(change) => @change_lot(change)
    :quit => @shut_down()
  }
}

fn Coordinator.start(edit self) {
  claim restarts_by_order(:order(:start), old self, self)

  if @phase is not :working { return @tell("can't start: the worker is shutting down") }
  if status.buttons_down(@ledger) is some(buttons) { return @tell("can't start: {buttons}") }
  if Machine.all.first_where(machine => not @link(machine).is_connected) is some(machine) {
    return @tell("can't start: {machine} isn't connected")
  }

  if not @ledger.is_running() and Machine.all.any(machine => @must_confirm_again(machine)) {
    return @tell("can't start: {Refusal.not_halted.message}")
  }

  @record(:restarted) catch refusal { @tell("can't start: {refusal.message}") }
}

fn Coordinator.change_lot(edit self, change: LotChange) {
  if @phase is not :working { return @tell("refused: newlot: the worker is shutting down") }
  was_open = @ledger.lots.open_number()
  @record(:new_lot(change)) catch refusal { return @tell("refused: newlot: {refusal.message}") }
  @tell(status.lot_change(@ledger, was_open, change))
}

fn Coordinator.locate_subject(edit self, subject: Subject, place: Place) {
  match subject {
    :carton(number) => @locate(number, place, :operator)
    :load(bay) => {
      load = @ledger.uncertain().filter(carton => carton.place == :bay(bay))
      if load.is_empty() { @tell("bay {bay} has no uncertain cartons") }
      for carton in load { @locate(carton.number, place, :operator) }
    }
  }
}

fn Coordinator.locate(edit self, carton: Positive, place: Place, witness: Witness) {
  finding = status.finding(carton, place, witness)
  @record(:located(carton, place, witness)) catch refusal {
    return @tell("refused: {finding}: {refusal.message}")
  }

  @tell(finding)
}
