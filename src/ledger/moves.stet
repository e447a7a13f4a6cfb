// A move, from when it's sent until it's confirmed or skipped.
part of ledger

// Returns the move that this machine has cartons in, if there is one.
pub fn Ledger.open_move(self, machine: Machine) -> Move? {
  claim every carton in @cartons {
    if result is none and carton.move is some(move) { move.job.machine() != machine }
  }

  for carton in @cartons {
    if carton.move is some(move) and move.job.machine() == machine { return move }
  }

  none
}

fn Ledger.send(edit self, move: Move) {
  job = move.job
  if not @is_running() { fail Refusal.cell_stopped }
  if move.number - 1 != @last_move { fail Refusal.wrong_number }
  if @open_move(job.machine()) is not none { fail Refusal.machine_busy }

  match job {
    :deliver(number) | :stack(number, _) => {
      at = @cartons.find_where(carton => carton.number == number and carton.rests_at(job.source()))
        else fail Refusal.not_ready
      if @obstacle(@cartons[at].lot, job.target()) is some(refusal) { fail refusal }
      @cartons[at].move = move
    }
    :wrap(bay) => {
      if not @can_wrap(bay) { fail Refusal.not_ready }
      @cartons = @cartons.map(carton => {
        if carton.rests_at(:bay(bay)) { Carton { ..carton, move } } else { carton }
      })
    }
  }

  @last_move = move.number
  @unanswered[move.number] = job
}

fn Ledger.finish(edit self, number: Positive) {
  if not @unanswered.has(number) { fail Refusal.no_such_move }

  // Going on could move a carton twice, if the machine is right and the witness was wrong.
  if @is_running() and @cartons.any(carton => carton.is_disputed_by(number)) { @halt(:dispute) }

  spec before = @cartons
  prove every was in before { not was.place.is_outside() }
  prove every was in before {
    was.leaves_by(number) == was.after_done(number).place.is_outside()
  }

  prove every was in before {
    if @stop is none { not is_doubted(was) and not was.is_disputed_by(number) }
  }

  for carton in @cartons {
    if carton.leaves_by(number) { @highest_gone = max(@highest_gone, carton.number) }
  }

  count_wrapped(edit @lots, @cartons, number)
  @wrapped += confirm_move(edit @cartons, number)
  prove every now in @cartons {
    any was in before { identical(now, was.after_done(number)) }
  }

  prove every now in @cartons {
    if @stop is none { not is_doubted(now) }
  }

  proof still_counts_every_carton(old @lots, @lots, before, @cartons, number)
  proof still_keeps_to_loads(old @lots, @lots, before, @cartons, number)
  @unanswered.swap_remove(number)
  @begun.swap_remove(number)
}

// Returns how many of the cartons have left the cell by this move.
fn confirm_move(edit cartons: List<Carton>, number: Int) -> Int {
  proved require every carton in cartons { not carton.place.is_outside() }
  claim result == (old cartons).count(carton => carton.leaves_by(number))
  claim every place: Place {
    cartons.count(carton => carton.occupies(place))
      <= (old cartons).count(carton => carton.occupies(place))
  }

  claim every lot: Int { loses_only_wrapped(old cartons, cartons, lot, number) }
  claim every now in cartons {
    any was in old cartons { identical(now, was.after_done(number)) }
  }

  claim every was in old cartons {
    was.leaves_by(number) or any now in cartons { identical(now, was.after_done(number)) }
  }

  // A `map` would copy every carton, which slows the replay of a long log.
  spec confirmed = cartons.map(carton => carton.after_done(number))
  for at, edit carton in cartons {
    invariant every done in 0..at { identical(cartons[done], confirmed[done]) }

    if carton.is_in_move(number) or carton.is_disputed_by(number) {
      carton = carton.after_done(number)
    }
  }

  prove identical(cartons, confirmed)
  size_before = cartons.size
  cartons.retain(carton => not carton.place.is_outside())
  size_before - cartons.size
}

// Counts the cartons that this move takes out of the cell, each in its own lot.
fn count_wrapped(edit lots: Lots, cartons: [Carton], number: Int) {
  claim has_counted_wrapped(old lots, lots, cartons, number)

  for at, carton in cartons {
    invariant has_counted_wrapped(old lots, lots, cartons[..at], number)

    if carton.leaves_by(number) { lots.count_leaving(carton.lot, :out) }
  }
}

fn Ledger.skip(edit self, number: Positive) {
  if not @unanswered.has(number) { fail Refusal.no_such_move }

  @cartons = @cartons.map(carton => {
    if carton.is_in_move(number) { Carton { ..carton, move: none } } else { carton }
  })

  @unanswered.swap_remove(number)
  @begun.swap_remove(number)
}
