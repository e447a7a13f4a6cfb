// What a stop sets off, the machines' buttons and halts, and the restart.
part of coordinator

// Does all that a stop sets off. These moves were being held, and these machines had still to
// confirm an earlier stop.
fn Coordinator.freeze(edit self, held_moves: [Move], already_told: [Machine]) {
  proved require @ledger.stop is not none
  claim only_cancels(old @ledger, @ledger, held_moves) and upholds_stop(old self, self)
  claim (old @unsaved).is_prefix_of(@unsaved)
  claim every machine: Machine {
    if @link(machine).is_connected { @controls.has((machine, :stop(@last_released))) }
  }

  claim every machine in already_told {
    @link(machine).quiet_since == (old self).link(machine).quiet_since
      and @link(machine).silences == (old self).link(machine).silences
  }

  @cancel_all(held_moves)
  for machine in Machine.all {
    // Its connection may be dead, and a further stop mustn't put off making a new one.
    if not already_told.has(machine) { @reset_silence(machine) }
    @link(machine).skips = 0
    @prompt(machine)
  }

  if @log_warning is :shown { @log_warning = :due(@now) }
}

// A machine may repeat this for as long as its button is down, which is all one press.
fn Coordinator.hear_estop(edit self, machine: Machine) {
  is_down = @ledger.buttons_down.has(machine)
  is_recent = @link(machine).last_estop is some(last) and @now < last + @patience.timeout
  @link(machine).last_estop = @now
  if @ledger.stop == :emergency {
    if is_down and is_recent { return }
    @tell("{machine} reports another emergency stop")
  }

  @record_own(:stopped(:emergency))
  if not is_down { @record_own(:pressed(machine)) }
}

fn Coordinator.hear_stopped(edit self, machine: Machine, number: Int) {
  if number > @last_released {
    // It would ignore the next moves, and the log may have lost cartons too.
    @tell("{machine} has heard of move {number}, which this log never sent")
    @link(machine).matches_log = false
  } else if number == @last_released and not @ledger.is_running() {
    @link(machine).matches_log = true
    if not @ledger.halted.has(machine) { @record_own(:halted(machine)) }
  }
}

fn Coordinator.start(edit self) {
  claim restarts_by_order(:order(:start), old self, self)

  if @phase is not :working { return @tell("can't start: the worker is shutting down") }
  if status.buttons_down(@ledger) is some(buttons) { return @tell("can't start: {buttons}") }
  if Machine.all.first_where(machine => not @link(machine).is_connected) is some(machine) {
    return @tell("can't start: {machine} isn't connected")
  }

  if not @ledger.is_running() and Machine.all.any(machine => @must_confirm_again(machine)) {
    return @tell("can't start: {Refusal.not_halted.message}")
  }

  @record(:restarted) catch refusal { @tell("can't start: {refusal.message}") }
}
