// The orderly shutdown.
part of coordinator

// A shutdown lets the moves under way finish, and then has the machines halt. Each has a deadline.
type Phase = working | draining(until: MonotonicTime) | halting(until: MonotonicTime) | finished

// The wait for the halt allows for a silence, a new connection and the answer on that.
const timeouts_to_halt = 3

fn Coordinator.shut_down(edit self) {
  claim @phase is not :working and (@ledger.stop is none) == (old @ledger.stop is none)
  claim identical(@ledger.buttons_down, old @ledger.buttons_down)

  if @phase is not :working { return }
  held_moves = replace(edit @held_moves, [])
  @cancel_all(held_moves)
  @phase = :draining(@now + @patience.grace)
  @tell("shutting down")
}

fn Coordinator.continue_shutdown(edit self) {
  if @phase is :draining(until) {
    if @ledger.is_running() {
      if @now < until and not @ledger.uncertain().is_empty() { return }
      @record_own(:stopped(:shutdown))
    }

    @phase = :halting(@now + @patience.timeout * timeouts_to_halt)
    for machine in Machine.all { @link(machine).is_unreachable = false }
  }

  if @phase is :halting(until)
      and (@now >= until or Machine.all.all(machine => @is_at_rest(machine))) {
    @phase = :finished
  }
}

// One try at connecting is enough for an idle machine, but not for one that may be moving.
fn Coordinator.is_at_rest(self, machine: Machine) -> Bool {
  @ledger.halted.has(machine)
    or (@link(machine).is_unreachable and @ledger.open_move(machine) is none)
}

pub fn Coordinator.is_finished(self) -> Bool {
  // The worker doesn't leave with an entry unsaved, unless the log has failed.
  claim if result and not @has_lost_log { @logged == @ledger.history and not @is_saving }

  @phase is :finished and (@is_all_saved() or @has_lost_log)
}
