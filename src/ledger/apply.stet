// The one way that a ledger changes, with all that's promised of it. The terms of the claims are
// in rules.stet.
part of ledger

pub fn Ledger.apply(edit self, entry: Entry, origin: Origin = :fresh) {
  // --- Any entry ---

  // An entry is either refused, with no effect, or accepted and remembered.
  claim if fails { identical(self, old self) } else { @history == old @history + [entry] }

  // An entry that isn't about a carton leaves it just as it was.
  claim every carton in old @cartons {
    if not concerns(entry, carton) {
      any now in @cartons { identical(now, carton) }
    }
  }

  // A carton leaves the cell only if its wrap is confirmed or it's located outside, and changes its
  // place only if its move is confirmed or it's located. So one that's at rest stays where it is.
  claim every carton in old @cartons {
    if fails or not (wraps(entry, carton) or locates(entry, carton)) {
      any now in @cartons {
        now.number == carton.number and (now.place == carton.place or confirms(entry, carton))
      }
    }
  }

  // The sizes are those that the worker was last started with.
  claim @layout == if succeeds and entry is :opened(layout) { layout } else { old @layout }

  // --- The gate ---

  // Any new number can be announced. Its carton then waits until it's first in line, and arrives.
  claim if entry is :announced(number) {
    succeeds == (number > old @last_carton and every each in old @waiting_cartons { each < number })
  }

  claim match entry {
    :announced(number) if succeeds => @waiting_cartons == old @waiting_cartons + [number]
    :arrived(number) if succeeds and not (old @waiting_cartons).is_empty() =>
      old @waiting_cartons == [number] + @waiting_cartons
    else => @waiting_cartons == old @waiting_cartons
  }

  // A carton enters the cell only by arriving at the gate, under a number that's never been used.
  claim if succeeds and entry is :arrived(number) {
    number > old @last_carton
      and @arrived == old @arrived + 1
      and @cartons.last() is some(last)
      and last.number == number
      and last.rests_at(:gate)
  } else {
    @arrived == old @arrived
  }

  claim @last_carton >= old @last_carton

  // Each later announcement counts against the carton at the gate, until that one is found there.
  claim @is_gate_contested == match entry {
    :announced(_) | :arrived(_) if succeeds => not @waiting_cartons.is_empty()
    :located(_, :gate, _) if succeeds => false
    else => old @is_gate_contested
  }

  // --- Moves ---

  // Nothing is sent while the cell is stopped, and no move number is used twice.
  claim if succeeds and entry is :sent(move) {
    old @stop is none
      and @stop is none
      and move.number > old @last_move
      and @last_move == move.number
  }

  claim @last_move >= old @last_move

  // A carton is only ever sent from where it's known to be, and then counts as on the move.
  claim if succeeds and entry is :sent(move) {
    @cartons.size == old @cartons.size and every at, carton in old @cartons {
      if carries(move.job, carton) {
        carton.move is none and carton.place == move.job.source() and @cartons[at].move == move
      }
    }
  }

  claim if succeeds and entry is :sent(move) {
    (old @cartons).any(carton => carries(move.job, carton))
      and any now in @cartons { now.move == move }
  }

  // A machine has one move at a time.
  claim if succeeds and entry is :sent(move) {
    every carton in old @cartons {
      if carton.move is some(other) { other.job.machine() != move.job.machine() }
    }
  }

  // A load is wrapped only if it's full, its lot has no more for it, or the robot has no bay.
  claim if succeeds and entry is :sent(move) and move.job is :wrap(bay) {
    is_ready(old self, bay) or lacks_a_bay(old self)
  }

  // A carton stays on the move until that move is answered, or the carton is located.
  claim every carton in old @cartons {
    if carton.move is some(move) and not settles(entry, carton.number, move.number) {
      any now in @cartons { now.number == carton.number and now.move == move }
    }
  }

  // A move waits for its answer for as long as it takes, whatever else happens.
  claim if succeeds and entry is :sent(move) { @unanswered.get(move.number) == move.job }
  claim every number, job in old @unanswered {
    @unanswered.get(number) == job
      or (entry is :done(answered) | :skipped(answered) and answered == number)
  }

  // A move that was begun is remembered as such until it's answered.
  claim if succeeds and entry is :begun(number) { @begun.has(number) }
  claim every number in old @begun {
    @begun.has(number) or (entry is :done(answered) | :skipped(answered) and answered == number)
  }

  // The confirmation of a move that has had no answer is always accepted.
  claim if entry is :done(number) and (old @unanswered).has(number) { succeeds }

  // Once a move is confirmed, its cartons are at its target, which for a wrapped load is outside.
  // But one that a machine has contradicted doesn't leave with its load.
  claim if succeeds and entry is :done(number) {
    every carton in old @cartons {
      if carton.move is some(move) and move.number == number {
        every now in @cartons {
          if now.number == carton.number {
            now.move is none
              and now.place
                == if move.job is :wrap(_) and not wraps(entry, carton) {
                  carton.place
                } else {
                  move.job.target()
                }
          }
        }
      }
    }
  }

  // --- Stops ---

  // A stop always takes effect.
  claim if entry is :stopped(_) { succeeds and @stop is not none }

  // A machine counts as halted only once it has confirmed the latest stop.
  claim every machine in @halted {
    (old @halted).has(machine) or (entry == :halted(machine) and old @stop is not none)
  }

  claim if succeeds
      and (entry is :stopped(_) | :opened(_) or (old @stop is none and @stop is not none)) {
    @halted.is_empty()
  }

  // A button is down from its press until its own release, whatever comes between.
  claim if entry is not :pressed(_) | :released(_) { identical(@buttons_down, old @buttons_down) }
  claim every machine: Machine {
    @buttons_down.has(machine)
      == ((succeeds and entry == :pressed(machine))
        or ((old @buttons_down).has(machine) and entry != :released(machine)))
  }

  // Only a restart ends a stop, and only once the machines have halted and nothing is uncertain.
  claim if old @stop is not none and @stop is none {
    entry is :restarted
      and (every machine: Machine { (old @halted).has(machine) })
      and every carton in old @cartons { carton.move is none and not is_doubted(carton) }
  }

  // --- Findings ---

  // A finding needs a stopped cell. It's accepted from the operator once every machine has halted,
  // and from a halted machine's sensor at either end of that machine's unconfirmed move, unless the
  // carton has been contradicted.
  claim if succeeds and entry is :located(number, place, witness) {
    old @stop is not none and any carton in old @cartons {
      carton.number == number and may_witness(witness, carton, place, old @halted)
    }
  }

  // Such a finding is refused only for lack of room, or to keep two lots off one pallet.
  claim if entry is :located(number, place, witness) and old @stop is not none {
    every carton in old @cartons {
      if carton.number == number and may_witness(witness, carton, place, old @halted) {
        succeeds
          or (fails Refusal.no_room and is_full_of_others(old self, place, carton))
          or (fails Refusal.other_lot and may_have_other_lot(old self, place, carton.lot))
      }
    }
  }

  // It puts the carton there beyond doubt, or takes it out of the cell.
  claim if succeeds and entry is :located(number, place, _) {
    if place is :out | :written_off {
      every now in @cartons { now.number != number }
    } else {
      any now in @cartons {
        now.number == number and now.place == place and now.move is none and not is_doubted(now)
      }
    }
  }

  // A carton that's found unmoved remembers the move that it missed, until it's found elsewhere.
  claim if succeeds and entry is :located(number, place, _) {
    every carton in old @cartons {
      if carton.number == number and carton.place == place and carton.move is some(move) {
        any now in @cartons { now.number == number and has_counted_miss(now, move.number) }
      }
    }
  }

  claim every carton in old @cartons {
    every now in @cartons {
      if now.number == carton.number and not is_found_elsewhere(entry, carton) {
        every each in carton.overtaken {
          if each.miss == :counted { has_counted_miss(now, each.move.number) }
        }
      }
    }
  } by {
    cases entry
  }

  // So does one that's found back at the source of a move, wherever it was found before.
  claim if succeeds and entry is :located(number, place, _) {
    every carton in old @cartons {
      every each in carton.overtaken {
        if carton.number == number and each.move.job.source() == place {
          any now in @cartons {
            now.number == number and now.seems_unmoved_by(each.move.number)
          }
        }
      }
    }
  }

  // A carton keeps each move that a finding has overtaken. Only a finding changes their record,
  // except that `missed` counts the misses of its move.
  claim every carton in old @cartons {
    every now in @cartons {
      if now.number == carton.number {
        if succeeds and locates(entry, carton) {
          keeps_overtaken(carton, now)
        } else {
          entry is :missed(_) or identical(now.overtaken, carton.overtaken)
        }
      }
    }
  } by {
    cases entry
  }

  claim if entry is :missed(number) {
    @cartons.size == old @cartons.size and every at, carton in old @cartons {
      counts_misses(carton, @cartons[at], number)
        and if carton.seems_unmoved_by(number) { has_counted_miss(@cartons[at], number) }
    }
  }

  // --- Doubts ---

  // If a move that it missed is confirmed, a carton is in doubt and the cell is stopped.
  claim if succeeds and entry is :done(number) {
    every carton in old @cartons {
      if has_counted_miss(carton, number) and carton.move?.number != number {
        @stop is not none
          and any now in @cartons { now.number == carton.number and now.is_disputed }
      }
    }
  }

  // It stays in doubt until it's located or its load is wrapped.
  claim every carton in old @cartons {
    if carton.is_disputed and not locates(entry, carton) and not wraps(entry, carton) {
      any now in @cartons { now.number == carton.number and now.is_disputed }
    }
  }

  // A contradiction is kept with its carton, until the operator locates that or writes it off.
  claim if succeeds and entry is :contradicted(number, objection) {
    any now in @cartons { now.number == number and now.objections.has(objection) }
  }

  claim every carton in old @cartons {
    if not carton.objections.is_empty()
        and not (succeeds and locates(entry, carton) and entry is :located(_, _, :operator)) {
      any now in @cartons {
        now.number == carton.number and carton.objections.is_prefix_of(now.objections)
      }
    }
  }

  // These entries move no carton, and settle no doubt.
  claim if entry is :arrived(_) | :skipped(_) | :stopped(_) | :contradicted(_, _) {
    keeps_doubts(old @cartons, @cartons)
  }

  // --- Lots and counts ---

  // A carton stays in its lot, unless that's ended after an earlier carton. It's then in the next.
  claim every carton in old @cartons {
    every now in @cartons {
      if now.number == carton.number {
        now.lot == carton.lot + if succeeds and passes_on(entry, carton) { 1 } else { 0 }
      }
    }
  }

  // A change of lot moves no carton, settles no doubt, and neither stops nor starts the cell.
  claim if entry is :new_lot(_) {
    @stop == old @stop and @cartons.size == old @cartons.size and every at, carton in old @cartons {
      identical(@cartons[at], Carton { ..carton, lot: @cartons[at].lot })
    }
  }

  // A fresh one passes on no uncertain carton.
  claim if succeeds and origin is :fresh and entry is :new_lot(change) {
    not would_pass_on_uncertain(old self, change)
  }

  // A late one happens at once, and only if no later carton has left.
  claim if succeeds and entry is :new_lot(change) and change.after_carton is some(last) {
    if last < old @last_carton {
      old @highest_gone <= last and is_split(old @lots, @lots, @cartons, last, change.load_size)
    }
  }

  claim @highest_gone >= old @highest_gone
  claim every carton in old @cartons {
    if succeeds
        and (wraps(entry, carton)
          or (locates(entry, carton) and entry is :located(_, :out | :written_off, _))) {
      carton.number <= @highest_gone
    }
  }

  // Each carton that leaves is counted as what it is.
  claim if succeeds {
    @wrapped
      == old @wrapped
        + (old @cartons).count(carton => wraps(entry, carton))
        + if entry is :located(_, :out, _) { 1 } else { 0 }
  }

  claim if succeeds {
    @written_off == old @written_off + if entry is :located(_, :written_off, _) { 1 } else { 0 }
  }

  // There's too much code below for the prover to look inside it all unasked.
  proof {
    unfold Ledger.skip
    unfold Ledger.contradict
    unfold Carton.after_missed
    unfold Ledger.finish
    unfold confirm_move
    unfold Carton.after_done
    unfold Ledger.send
    unfold Ledger.locate
    unfold Carton.found_at
    unfold Ledger.change_lot
    unfold Ledger.change_lot_late
    unfold Ledger.check_later_cartons
    unfold Ledger.open
    unfold Ledger.admit
  }

  match entry {
    :opened(layout) => @open(layout)
    :arrived(carton) => @admit(carton)
    :sent(move) => @send(move)
    :done(number) => @finish(number)
    :skipped(number) => @skip(number)
    :stopped(cause) => {
      // An older log has no other record that the move failed.
      if cause is :fault(machine) and @open_move(machine) is some(move) { @begun.add(move.number) }
      @halt(cause)
    }
    :halted(machine) => {
      if @is_running() { fail Refusal.cell_running }
      @halted.push_unique(machine)
    }
    :located(carton, place, witness) => @locate(carton, place, witness)
    :restarted => @restart()
    :pressed(machine) => {
      if @is_running() { fail Refusal.cell_running }
      @buttons_down.add(machine)
    }
    :released(machine) => @buttons_down.swap_remove(machine)
    :contradicted(carton, objection) => @contradict(carton, objection)
    :begun(number) => {
      if not @unanswered.has(number) { fail Refusal.no_such_move }
      @begun.add(number)
    }
    :new_lot(change) => @change_lot(change, origin)
    :announced(carton) => @announce(carton)
    :missed(number) => @cartons = @cartons.map(carton => carton.after_missed(number))
  }

  @history = proof_only(@history + [entry])
}
