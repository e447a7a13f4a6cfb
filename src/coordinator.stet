// Decides what the worker does about each event. It uses no ports: the worker passes it every event
// that has arrived, and then calls `advance` and carries out the result.
part coordinator/rules, coordinator/lemmas
part coordinator/log_queue, coordinator/moves, coordinator/notices, coordinator/silences
part coordinator/reports, coordinator/orders, coordinator/gate, coordinator/findings
part coordinator/stops, coordinator/shutdown

import ./cell { Layout, Machine, Move, Place, Positive }
import ./ledger {
  Carton, Entry, Ledger, Objection, Refusal, Witness, has_counted_miss, is_doubted, keeps_doubts,
}
import ./lots { LotChange, LotWatch }
import ./messages { Control, Order, Report, Subject }
import ./planner
import ./status

pub type Event =
  | connected(Machine)
  | disconnected(Machine)
  | unreachable(Machine)  // A try at connecting to it has failed.
  | report(Machine, Report)
  | order(Order)
  | notice(Text)  // something for the operator to know
  | saved         // The latest batch is on the disk.
  | log_failed
  | interrupted  // by a signal

pub data Patience {
  timeout: Duration,  // how long a machine or the disk may be silent
  retries: Size,      // how often a move is followed up before the cell stops
  grace: Duration,    // how long a shutdown waits for the moves under way
}

pub data Actions {
  hang_ups: List<Machine> = [],
  controls: List<(Machine, Control)> = [],
  moves: List<Move> = [],
  batch: List<Entry> = [],  // to be added to the log, and answered by `:saved`
  notices: List<Text> = [],
}

pub type Coordinator {
  pub readonly ledger: Ledger,
  pub readonly patience: Patience,
  now: MonotonicTime,
  phase: Phase = :working,
  pub readonly has_lost_log: Bool = false,
  links: [Link; 3],
  used_number: Positive? = none,  // the conveyor's latest announcement, if it was of one

  // A stop names this move, and not the ledger's last, whose number a crash could still free.
  last_released: Int,

  // Moves and notices are held back until the log has everything that led to them.
  unsaved: List<Entry> = [],
  is_saving: Bool = false,
  held_moves: List<Move> = [],
  held_notices: List<Text> = [],

  controls: List<(Machine, Control)> = [],  // These don't wait for the log.
  log_warning: LogWarning = :not_needed,
  shown_headline: Text = "",
  lot_watch: LotWatch,

  logged: ProofOnly<List<Entry>>,  // the log that was replayed, and then each batch so far
}
  // Every entry that the ledger has accepted is in a batch or waiting for one, once and in order.
  claim @ledger.history == @logged + @unsaved

  // No move survives a stop, to go out after the restart.
  claim @ledger.stop is none or @held_moves.is_empty()

  // Nor does one survive the start of a shutdown, or its machine's disconnection.
  claim @phase is :working or @held_moves.is_empty()
  claim every move in @held_moves { @links[Int(move.job.machine())].is_connected }

  // The held moves are open in the ledger and haven't gone out. Each machine has at most one.
  claim are_fit_to_send(@held_moves, @ledger, @last_released)

// Carries on from a replayed log, with the cell stopped. Fails if its cartons don't fit the layout.
pub fn Coordinator.new(
  take ledger: Ledger,
  layout: Layout,
  patience: Patience,
  now: MonotonicTime,
) -> Coordinator {
  claim if succeeds { result.ledger.stop is not none }
  claim if succeeds {
    result.logged == old ledger.history and result.ledger.layout == layout
  }

  // No carton is forgotten, and each move in the log counts as having gone out.
  claim if succeeds { identical(result.ledger.cartons, old ledger.cartons) }
  claim if succeeds { result.last_released == old ledger.last_move }

  logged = copy ledger.history
  ledger.apply(:opened(layout))
  Coordinator {
    last_released: ledger.last_move,
    lot_watch: LotWatch.new(ledger.lots),
    ledger,
    patience,
    now,
    links: [Link { quiet_since: now }; 3],
    unsaved: [:opened(layout)],
    logged,
  }
}

pub fn Coordinator.handle(edit self, event: Event, now: MonotonicTime) {
  claim stops_when_told(event, self) and tracks_buttons(event, old self, self)
  claim halts_machines(event, old self, self) and restarts_by_order(event, old self, self)
  claim heeds_report(event, old self, self) and logs_report(event, old self, self)
  claim is_gate_tended(@ledger)

  // The ledger is told nothing but what this event, or an announcement, gives grounds for. Each
  // entry is held to today's rules, so no change of lot passes on an uncertain carton.
  claim before Ledger.apply(ledger, entry, origin) {
    origin is :fresh and (has_grounds(entry, event, old self) or follows_at_gate(entry, ledger))
  }

  claim @last_released == old @last_released

  // No event drops an entry from the queue, and only `:saved` ends the wait for the disk.
  claim @logged == old @logged and (old @unsaved).is_prefix_of(@unsaved)
  claim @is_saving == (old @is_saving and event is not :saved)

  @now = now
  @respond(event)
  spec responded = self

  // This can't wait for `advance`, since the next event may be about the carton that joins.
  @tend_gate()
  proof response_stands(event, old self, responded, self)
}

fn Coordinator.respond(edit self, event: Event) {
  claim stops_when_told(event, self)
  claim tracks_buttons(event, old self, self)
  claim halts_machines(event, old self, self)
  claim restarts_by_order(event, old self, self)
  claim heeds_report(event, old self, self)
  claim logs_report(event, old self, self)
  claim before Ledger.apply(_, entry, origin) {
    origin is :fresh and has_grounds(entry, event, old self)
  }

  claim @last_released == old @last_released and (old @unsaved).is_prefix_of(@unsaved)

  match event {
    :connected(machine) => {
      @link(machine).is_connected = true
      @link(machine).is_unreachable = false
      @link(machine).matches_log = false
      @tell("{machine} is connected")
      @note_life(machine)
      @prompt(machine)
    }
    :disconnected(machine) => {
      @withdraw(machine)
      @link(machine).is_connected = false
      @tell("{machine} is disconnected")
    }
    :unreachable(machine) => @link(machine).is_unreachable = true
    :report(machine, report) => {
      @hear(machine, report)
      @note_life(machine)
    }
    :order(order) => @obey(order)
    :notice(text) => @tell(text)
    :saved => {
      @is_saving = false
      @log_warning = :not_needed
    }
    :log_failed => {
      @has_lost_log = true
      @log_warning = :not_needed
      @record_own(:stopped(:log_failure))
      @shut_down()
    }
    :interrupted => if @phase is :working { @shut_down() } else { @obey(:estop) }
  }
}

pub fn Coordinator.advance(edit self, now: MonotonicTime) -> Actions {
  // A stopped cell stays stopped and sends no move, and no move goes out ahead of the log.
  claim if old @ledger.stop is not none { @ledger.stop is not none }
  claim if @ledger.stop is not none { result.moves.is_empty() }
  claim if old @is_saving or not (old @unsaved).is_empty() { result.moves.is_empty() }

  // Each move that's given out is open in the ledger, and was in a batch that has been saved.
  claim every move in result.moves { is_open(@ledger, move) and (old @logged).has(:sent(move)) }

  // Its number is above every one that went out before, so no move is given out twice.
  claim @last_released >= old @last_released
  claim every move in result.moves { old @last_released < move.number <= @last_released }
  claim every j in 0..result.moves.size {
    every i in 0..j { result.moves[i].number < result.moves[j].number }
  }

  // It's for a machine that's connected, in a worker that isn't shutting down.
  claim every move in result.moves {
    old @phase is :working and (old self).link(move.job.machine()).is_connected
  }

  // Time alone settles nothing: it may stop the cell, but only cancels a move that never went out.
  claim before Ledger.apply(_, entry) {
    match entry {
      :skipped(number) => number > old @last_released
      :sent(_) | :stopped(_) => true
      else => false
    }
  }

  // An order to halt is given out at once, whatever the disk is doing.
  claim (old @controls).is_prefix_of(result.controls)

  // A batch takes the whole queue, as soon as the one before it has been saved.
  claim @logged == old @logged + result.batch
  claim (old @ledger.history).is_prefix_of(@ledger.history)
  claim if old @is_saving { result.batch.is_empty() } else { @unsaved.is_empty() }
  claim @is_saving == (old @is_saving or not result.batch.is_empty())

  @now = now
  var actions = Actions { hang_ups: @follow_up_silences() }
  @continue_shutdown()
  if @is_all_saved() {
    actions.moves = @release_moves()
    actions.notices = @release_notices()
  } else if @log_warning is :due(at) and now >= at {
    actions.notices = [@warn_of_log()]
  }

  prove every move in actions.moves { is_open(@ledger, move) }
  @take_on_work()

  if not @is_saving {
    actions.batch = replace(edit @unsaved, [])
    @logged = proof_only(@logged + actions.batch)
    @is_saving = not actions.batch.is_empty()
    if @is_saving { @log_warning = :due(now + @patience.timeout) }
  }

  actions.controls = replace(edit @controls, [])
  actions
}

// Returns when `advance` has to be called again, if no event comes first.
pub fn Coordinator.next_deadline(self) -> MonotonicTime {
  var deadlines = Machine.all.filter_map(machine => @deadline_of(machine))
  if @phase is :draining(until) | :halting(until) { deadlines.push(until) }
  if @log_warning is :due(at) { deadlines.push(at) }
  deadlines.min() else MonotonicTime.distant_future()
}
