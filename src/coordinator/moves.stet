// A move is planned, held until the log has it, and then released to its machine or canceled.
part of coordinator

fn Coordinator.take_on_work(edit self) {
  claim (@ledger.stop is none) == (old @ledger.stop is none)
  claim every move: Move {
    if is_open(old @ledger, move) { is_open(@ledger, move) }
  }

  claim are_fit_to_send(@held_moves, @ledger, @last_released)
  claim before Ledger.apply(_, entry) { entry is :sent(_) }

  if @ledger.is_running() and @phase is :working { @plan() }
}

fn Coordinator.plan(edit self) {
  proved require @phase is :working
  claim if old @ledger.stop is none { @ledger.stop is none }
  claim every move: Move {
    if is_open(old @ledger, move) { is_open(@ledger, move) }
  }

  claim are_fit_to_send(@held_moves, @ledger, @last_released)
  claim before Ledger.apply(_, entry) { entry is :sent(_) }

  for machine in Machine.all {
    if not @link(machine).is_connected { continue }
    job = planner.next_job(@ledger, machine) else continue
    @hold(Move { number: @ledger.last_move + 1, job })
  }
}

// Records the move, which goes out once the log has it.
fn Coordinator.hold(edit self, move: Move) {
  proved require @phase is :working and @link(move.job.machine()).is_connected
  claim @ledger.stop is none
  claim before Ledger.apply(_, entry) { entry is :sent(_) }
  claim every other: Move {
    if is_open(old @ledger, other) { is_open(@ledger, other) }
  }

  @record_own(:sent(move))
  prove is_open(@ledger, move) and move.number > @last_released
  prove every held in @held_moves {
    held.number < move.number and held.job.machine() != move.job.machine()
  }

  @held_moves.push(move)
}

fn Coordinator.release_moves(edit self) -> List<Move> {
  moves = replace(edit @held_moves, [])
  if moves.last() is some(move) { @last_released = move.number }
  for move in moves { @reset_silence(move.job.machine()) }
  moves
}

// Cancels this machine's move if it hasn't gone out yet.
fn Coordinator.withdraw(edit self, machine: Machine) {
  at = @held_moves.find_where(move => move.job.machine() == machine) else return
  move = @held_moves.remove(at)
  @cancel(move)
}

fn Coordinator.cancel_all(edit self, moves: [Move]) {
  proved require @held_moves.is_empty()
  claim only_cancels(old @ledger, @ledger, moves)

  for move in moves {
    invariant only_cancels(old @ledger, @ledger, moves)

    @cancel(move)
  }
}

// Logs a move that never went out as skipped. This doesn't go through `record`, which takes answers
// only to moves that have gone out, and itself comes here at a stop. A skip can't stop the cell, so
// there's nothing else for it to set off.
fn Coordinator.cancel(edit self, move: Move) {
  proved require every held in @held_moves { held.number != move.number }
  claim keeps_doubts(old @ledger.cartons, @ledger.cartons)

  entry = Entry.skipped(move.number)
  @ledger.apply(entry) catch _ { panic("nothing answers a move before it has gone out") }
  @unsaved.push(entry)
}

// Whether this move has gone out to this machine, which hasn't yet said what came of it.
fn Coordinator.awaits(self, machine: Machine, number: Int) -> Bool {
  number <= @last_released
    and @ledger.unanswered.get(number) is some(job)
    and job.machine() == machine
}

fn Coordinator.awaited_move(self, machine: Machine) -> Positive? {
  move = try @ledger.open_move(machine)
  if @awaits(machine, move.number) { move.number } else { none }
}
