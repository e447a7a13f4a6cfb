// What each machine owes the worker, and how its silence is followed up.
part of coordinator

type Link {
  is_connected: Bool = false,
  is_unreachable: Bool = false,  // since it last connected, or a shutdown began to halt it
  quiet_since: MonotonicTime,
  silences: Int = 0,  // timeouts since the machine last answered
  skips: Int = 0,     // moves in a row that it never began
  last_estop: MonotonicTime? = none,

  // Whether it has confirmed a stop on this connection, with the log's move number. While it was
  // away, it may have been swapped or driven by hand.
  matches_log: Bool = false,
}

fn Coordinator.link(self, machine: Machine) -> edit Link { @links[Int(machine)] }

fn Coordinator.deadline_of(self, machine: Machine) -> MonotonicTime? {
  link = @link(machine)
  if link.is_connected or @owes_answer(machine) {
    link.quiet_since + @patience.timeout
  } else {
    none
  }
}

fn Coordinator.owes_answer(self, machine: Machine) -> Bool {
  if @ledger.is_running() { @awaited_move(machine) is not none } else { @owes_halt(machine) }
}

// Whether a stop is on its way to this machine, or its confirmation is on its way back.
fn Coordinator.owes_halt(self, machine: Machine) -> Bool {
  not @ledger.is_running() and (not @ledger.halted.has(machine) or @must_confirm_again(machine))
}

fn Coordinator.must_confirm_again(self, machine: Machine) -> Bool {
  link = @link(machine)
  @ledger.halted.has(machine) and link.is_connected and not link.matches_log
}

// Any sign of life will do from an idle machine, but one that owes an answer has to give it.
fn Coordinator.note_life(edit self, machine: Machine) {
  if not @owes_answer(machine) { @reset_silence(machine) }
}

fn Coordinator.reset_silence(edit self, machine: Machine) {
  @link(machine).quiet_since = @now
  @link(machine).silences = 0
}

// A silent machine may have made its move, so it's only ever asked. If it ignores that too, its
// connection may be dead. A worker that's about to exit has no time to ask first. Returns the
// machines to hang up on, which are asked again on reconnecting.
fn Coordinator.follow_up_silences(edit self) -> List<Machine> {
  var hang_ups = List<Machine>()
  for machine in Machine.all {
    deadline = @deadline_of(machine) else continue
    if @now < deadline { continue }

    @link(machine).quiet_since = @now
    @link(machine).silences += 1
    silences = @link(machine).silences
    if @ledger.is_running() and @owes_answer(machine) and silences > @patience.retries {
      @record_own(:stopped(:silence(machine)))
    } else if silences == 1 and not (@phase is :halting(_) and @owes_halt(machine)) {
      if @owes_answer(machine) { @prompt(machine) } else { @controls.push((machine, :ping)) }
    } else {
      hang_ups.push(machine)
    }
  }

  hang_ups
}

// Asks the machine for everything that the worker is waiting to hear from it.
fn Coordinator.prompt(edit self, machine: Machine) {
  if not @link(machine).is_connected { return }
  if @awaited_move(machine) is some(number) { @controls.push((machine, :ask(number))) }
  if not @ledger.is_running() { @controls.push((machine, :stop(@last_released))) }
}
