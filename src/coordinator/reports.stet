// Passes on each report from a machine, and deals with those that answer a move.
part of coordinator

fn Coordinator.hear(edit self, machine: Machine, report: Report) {
  claim upholds_stop(old self, self)
  claim every each: Machine {
    keeps_follow_up(old self, self, each) or (each == machine and report is :stopped(_) | :busy(_))
  }

  claim is_heeded(machine, report, old self, @ledger)
  claim if report is :estop { @ledger.stop is not none }
  claim if report is :done(move) and (old self).awaits(machine, move) {
    @unsaved.has(:done(move)) and disputes_findings(old @ledger, @ledger, move)
  }

  claim if machine is :conveyor and report is :waiting(carton) {
    carton <= (old @ledger).last_announced() or @unsaved.has(:announced(carton))
  }

  claim if report is :busy(move) | :failed(move) and (old self).awaits(machine, move) {
    @ledger.begun.has(move)
  }

  claim every each: Machine {
    @ledger.buttons_down.has(each)
      == if each == machine and report is :estop | :released {
        report is :estop
      } else {
        (old @ledger.buttons_down).has(each)
      }
  }

  match report {
    :waiting(carton) => if machine is :conveyor { @hear_of_carton(carton) }
    :done(number) => if @awaits(machine, number) { @hear_done(machine, number) }
    :busy(number) => if @awaits(machine, number) { @hear_busy(machine, number) }
    :skipped(number) => if @awaits(machine, number) { @hear_skipped(machine, number) }
    :failed(number) => if @awaits(machine, number) { @hear_failed(machine, number) }
    :stopped(number) => @hear_stopped(machine, number)
    :estop => @hear_estop(machine)
    :released => if @ledger.buttons_down.has(machine) { @record_own(:released(machine)) }
    :found(carton, place) => @hear_sensor(machine, carton, place)
    :pong => {}
  }
}

fn Coordinator.hear_done(edit self, machine: Machine, number: Positive) {
  proved require number <= @last_released
  claim @unsaved.has(:done(number))
  claim disputes_findings(old @ledger, @ledger, number)
  claim upholds_stop(old self, self) and identical(@ledger.buttons_down, old @ledger.buttons_down)

  @point_out_if_overtaken(machine, number, "done")
  @link(machine).skips = 0

  // Any miss puts its carton in doubt, but a `done` by itself has to replay as in older logs.
  if @ledger.cartons.any(carton => carton.seems_unmoved_by(number)) { @record_own(:missed(number)) }
  prove every carton in old @ledger.cartons {
    if carton.seems_unmoved_by(number) {
      any now in @ledger.cartons {
        now.number == carton.number and now.move == carton.move and has_counted_miss(now, number)
      }
    }
  }

  @record_own(:done(number))
}

fn Coordinator.hear_busy(edit self, machine: Machine, number: Positive) {
  @note_begun(number)
  if @awaited_move(machine) == number and @phase is not :halting(_) { @reset_silence(machine) }
}

fn Coordinator.hear_failed(edit self, machine: Machine, number: Positive) {
  @note_begun(number)
  @stop_at_fault(machine, number)
}

fn Coordinator.hear_skipped(edit self, machine: Machine, number: Positive) {
  proved require number <= @last_released
  claim is_heeded(machine, :skipped(number), old self, @ledger)
  claim upholds_stop(old self, self) and identical(@ledger.buttons_down, old @ledger.buttons_down)

  was_begun = @ledger.begun.has(number)
  @point_out_if_overtaken(machine, number, "skipped")
  @doubt_if_found_moved(machine, number)
  if was_begun {
    @tell("{machine} reports move {number} as skipped after busy or failed, so it counts as failed")
    return @stop_at_fault(machine, number)
  }

  // The cartons haven't moved and never will by that move, so the planner is free to retry the job.
  was_current = @ledger.is_running() and @awaited_move(machine) == number
  @record_own(:skipped(number))
  if not was_current { return }

  @tell("{machine} never began move {number}")
  @link(machine).skips += 1
  if @link(machine).skips > @patience.retries { @record_own(:stopped(:skipping(machine))) }
}

// The ledger can't doubt a carton that has left the cell, so the operator has to judge.
fn Coordinator.point_out_if_overtaken(edit self, machine: Machine, number: Positive, outcome: Str) {
  if @awaited_move(machine) == number { return }
  job = @ledger.unanswered[number]
  @tell("{machine} reports move {number} ({job}) as {outcome}, after it was accounted for")
}

fn Coordinator.note_begun(edit self, number: Positive) {
  claim @ledger.begun.has(number)

  if not @ledger.begun.has(number) { @record_own(:begun(number)) }
}

fn Coordinator.stop_at_fault(edit self, machine: Machine, number: Positive) {
  if @awaited_move(machine) == number and @ledger.is_running() {
    @record_own(:stopped(:fault(machine)))
  }
}
