// The terms in which the coordinator's claims are written.
part of coordinator

// --- Moves that are held for the log ---

spec fn are_fit_to_send(moves: [Move], ledger: Ledger, last_released: Int) -> Bool {
  last_released <= ledger.last_move
    and (every move in moves { is_open(ledger, move) and move.number > last_released })
    and every j in 0..moves.size {
      every i in 0..j {
        moves[i].number < moves[j].number and moves[i].job.machine() != moves[j].job.machine()
      }
    }
}

// Whether the ledger accepted this move, has had no answer to it, and still has cartons in it.
spec fn is_open(ledger: Ledger, move: Move) -> Bool {
  ledger.history.has(:sent(move))
    and ledger.unanswered.get(move.number) == move.job
    and any carton in ledger.cartons { carton.move == move }
}

spec fn answers_no_held_move(entry: Entry, last_released: Int) -> Bool {
  if entry is :done(number) | :skipped(number) { number <= last_released } else { true }
}

// Whether the stop, the buttons and the doubts are as they were, and so is what's known of any
// other move having been begun.
spec fn only_cancels(before: Ledger, after: Ledger, moves: [Move]) -> Bool {
  after.stop == before.stop
    and after.halted == before.halted
    and identical(after.buttons_down, before.buttons_down)
    and keeps_doubts(before.cartons, after.cartons)
    and every number in before.begun {
      after.begun.has(number) or any move in moves { move.number == number }
    }
}

// --- Stops ---

// An emergency stop always stops the cell, whoever hits it. So does a failed log, which also shuts
// the worker down.
spec fn stops_when_told(event: Event, after: Coordinator) -> Bool {
  match event {
    :order(:estop) | :report(_, :estop) => after.ledger.stop is not none
    :log_failed => after.ledger.stop is not none and after.phase is not :working
    else => true
  }
}

// A machine's button is down from its `estop` until its own `released`.
spec fn tracks_buttons(event: Event, before: Coordinator, after: Coordinator) -> Bool {
  every machine: Machine {
    after.ledger.buttons_down.has(machine)
      == (event == :report(machine, :estop)
        or (before.ledger.buttons_down.has(machine) and event != :report(machine, :released)))
  }
}

// The event that stops a running cell has every connected machine told to halt, and no later event
// takes that back. Nothing but its own answer puts off following up one that hasn't confirmed.
spec fn halts_machines(event: Event, before: Coordinator, after: Coordinator) -> Bool {
  before.controls.is_prefix_of(after.controls) and every machine: Machine {
    has_stopped = before.ledger.stop is none and after.ledger.stop is not none
    (if has_stopped and after.link(machine).is_connected {
      after.controls.has((machine, :stop(after.last_released)))
    })
      and (keeps_follow_up(before, after, machine)
        or (event is :report(from, :stopped(_) | :busy(_)) and from == machine))
  }
}

// Whether a machine that hadn't confirmed the stop is still to be followed up at the same times.
spec fn keeps_follow_up(before: Coordinator, after: Coordinator, machine: Machine) -> Bool {
  if before.ledger.stop is not none and not before.ledger.halted.has(machine) {
    after.ledger.stop is not none
      and not after.ledger.halted.has(machine)
      and after.link(machine).quiet_since == before.link(machine).quiet_since
      and after.link(machine).silences == before.link(machine).silences
  }
}

// Only the operator restarts the cell, and never while a carton is uncertain.
spec fn restarts_by_order(event: Event, before: Coordinator, after: Coordinator) -> Bool {
  if before.ledger.stop is not none and after.ledger.stop is none {
    event is :order(:start)
      and every carton in before.ledger.cartons { carton.move is none and not is_doubted(carton) }
  }
}

// Whether a stopped cell has stayed so, or one that has just stopped has told its machines to halt.
// This holds of several steps together if it holds of each.
spec fn upholds_stop(before: Coordinator, after: Coordinator) -> Bool {
  after.last_released == before.last_released
    and before.controls.is_prefix_of(after.controls)
    and (before.ledger.stop is none or after.ledger.stop is not none)
    and every machine: Machine {
      is_connected = after.link(machine).is_connected
      is_connected == before.link(machine).is_connected
        and if is_connected and before.ledger.stop is none and after.ledger.stop is not none {
          after.controls.has((machine, :stop(after.last_released)))
        }
    }
}

// --- What goes into the log ---

// Even a stopped cell logs the confirmation of a move that went out, and a carton that's announced
// under a new number. If a machine says that it has begun or failed its move, that's remembered.
spec fn logs_report(event: Event, before: Coordinator, after: Coordinator) -> Bool {
  match event {
    :report(_, :done(move)) if says_done(event, move, before) => after.unsaved.has(:done(move))
    :report(:conveyor, :waiting(carton)) if carton > before.ledger.last_announced() =>
      after.unsaved.has(:announced(carton))
    :report(_, :busy(move) | :failed(move)) if says_begun(event, move, before) =>
      after.ledger.begun.has(move)
    else => true
  }
}

// Whether this event is reason enough for this entry. A retry's safety rests on the case of
// `skipped`: either the move never went out, or its own machine says so and hasn't said otherwise.
spec fn has_grounds(entry: Entry, event: Event, cell: Coordinator) -> Bool {
  match entry {
    :skipped(number) => number > cell.last_released
      or (is_own_report(event, :skipped(number), number, cell.ledger)
        and not cell.ledger.begun.has(number))
    :begun(number) => says_begun(event, number, cell)
    :done(number) | :missed(number) => says_done(event, number, cell)
    :halted(machine) => event == :report(machine, :stopped(cell.last_released))
    :located(carton, place, :sensor(machine)) => event == :report(machine, :found(carton, place))
    :located(carton, place, :operator) =>
      event is :order(:locate(subject, at)) and at == place and names(subject, carton, cell.ledger)
    :restarted => event is :order(:start)
    :new_lot(change) => event == :order(:new_lot(change)) and cell.phase is :working
    :pressed(machine) => event == :report(machine, :estop)
    :released(machine) => event == :report(machine, :released)
    :contradicted(number, :has_it_at(machine, place)) => any carton in cell.ledger.cartons {
      carton.number == number
        and event is :report(from, report)
        and from == machine
        and contradiction(machine, report, carton, cell) == place
    }
    :announced(carton) => event == :report(:conveyor, :waiting(carton))
    :stopped(_) => true
    :opened(_) | :arrived(_) | :sent(_) | :contradicted(_, :later_carton(_)) => false
  }
}

// Whether the event is this report, from the machine that the move was for.
spec fn is_own_report(event: Event, report: Report, move: Int, ledger: Ledger) -> Bool {
  ledger.unanswered.get(move) is some(job) and event == :report(job.machine(), report)
}

spec fn says_done(event: Event, move: Positive, cell: Coordinator) -> Bool {
  move <= cell.last_released and is_own_report(event, :done(move), move, cell.ledger)
}

spec fn says_begun(event: Event, move: Positive, cell: Coordinator) -> Bool {
  move <= cell.last_released
    and (is_own_report(event, :busy(move), move, cell.ledger)
      or is_own_report(event, :failed(move), move, cell.ledger))
}

spec fn names(subject: Subject, number: Int, ledger: Ledger) -> Bool {
  match subject {
    :carton(named) => named == number
    :load(bay) => any carton in ledger.cartons {
      carton.number == number
        and carton.place == :bay(bay)
        and (carton.move is not none or is_doubted(carton))
    }
  }
}

// --- Contradictions ---

// A report that contradicts the account puts its carton in doubt, so the cell is stopped. So does
// the confirmation of a move that a carton was last found not to have made.
spec fn heeds_report(event: Event, before: Coordinator, after: Coordinator) -> Bool {
  if event is :report(machine, report) {
    is_heeded(machine, report, before, after.ledger)
      and if report is :done(move) and says_done(event, move, before) {
        disputes_findings(before.ledger, after.ledger, move)
      }
  }
}

// Whether this ledger has each objection that the report raises to the cell's account.
spec fn is_heeded(machine: Machine, report: Report, cell: Coordinator, ledger: Ledger) -> Bool {
  every carton in cell.ledger.cartons {
    if contradiction(machine, report, carton, cell) is some(place) {
      has_objection(ledger, carton.number, :has_it_at(machine, place))
    }
  }
}

// Returns where the report has this carton, if that contradicts the account in README.md's words.
spec fn contradiction(
  machine: Machine,
  report: Report,
  carton: Carton,
  cell: Coordinator,
) -> Place? {
  match report {
    :found(number, place)
      if number == carton.number
        and reaches(machine, place, cell.ledger.layout.bays)
        and place != carton.place
        and not (carton.move is some(move) and move.job.target() == place) => place
    :skipped(number)
      if number <= cell.last_released
        and cell.ledger.unanswered.get(number) is some(job)
        and job.machine() == machine
        and job is :deliver(moved) | :stack(moved, _)
        and moved == carton.number
        and carton.seems_moved_by(number) => job.source()
    else => none
  }
}

spec fn reaches(machine: Machine, place: Place, bays: Int) -> Bool {
  is_bay = place is :bay(bay) and bay <= bays
  match machine {
    :conveyor => place is :gate | :pick
    :robot => place is :pick or is_bay
    :wrapper => is_bay or place is :out
  }
}

spec fn has_objection(ledger: Ledger, number: Int, objection: Objection) -> Bool {
  any carton in ledger.cartons { carton.number == number and carton.objections.has(objection) }
}

spec fn disputes_findings(before: Ledger, after: Ledger, move: Int) -> Bool {
  every carton in before.cartons {
    if carton.seems_unmoved_by(move) and carton.move?.number != move {
      any now in after.cartons { now.number == carton.number and now.is_disputed }
    }
  }
}

// --- The gate ---

// Whether this entry follows from the announcements that the ledger has, whatever the event.
spec fn follows_at_gate(entry: Entry, ledger: Ledger) -> Bool {
  match entry {
    :arrived(carton) => ledger.waiting_cartons.first() == carton
    :contradicted(_, :later_carton(:conveyor)) => true
    else => false
  }
}

// Whether a carton waits to join only while another may be at the gate, and one that rests there
// against a later announcement is contradicted.
spec fn is_gate_tended(ledger: Ledger) -> Bool {
  opaque
  (ledger.waiting_cartons.is_empty() or any carton in ledger.cartons { may_be_at_gate(carton) })
    and if ledger.is_gate_contested and any carton in ledger.cartons { carton.rests_at(:gate) } {
      any carton in ledger.cartons { carton.place is :gate and carton.objections.size > 0 }
    }
}

spec fn may_be_at_gate(carton: Carton) -> Bool {
  carton.place is :gate or any objection in carton.objections { objection is :has_it_at(_, :gate) }
}
