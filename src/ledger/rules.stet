// The terms in which the ledger's claims are written, in the order of those on `apply`.
part of ledger

// --- Any entry ---

spec fn concerns(entry: Entry, carton: Carton) -> Bool {
  match entry {
    :sent(move) => carries(move.job, carton)
    :done(number) => confirms(entry, carton) or has_counted_miss(carton, number)
    :skipped(number) => carton.move is some(move) and move.number == number
    :missed(number) => carton.seems_unmoved_by(number)
    :located(number, _, _) | :contradicted(number, _) => number == carton.number
    :opened(_) | :arrived(_) | :stopped(_) | :halted(_) | :restarted => false
    :pressed(_) | :released(_) | :begun(_) | :announced(_) => false
    :new_lot(_) => passes_on(entry, carton)
  }
}

spec fn confirms(entry: Entry, carton: Carton) -> Bool {
  entry is :done(number) and carton.move is some(move) and move.number == number
}

// Whether the entry confirms that this carton's load was wrapped, and no machine has it elsewhere.
spec fn wraps(entry: Entry, carton: Carton) -> Bool {
  entry is :done(number)
    and carton.move is some(move)
    and move.number == number
    and move.job is :wrap(_)
    and carton.objections.is_empty()
}

spec fn locates(entry: Entry, carton: Carton) -> Bool {
  entry is :located(number, _, _) and number == carton.number
}

// --- Moves ---

// Whether the job would pick up this carton.
spec fn carries(job: Job, carton: Carton) -> Bool {
  match job {
    :deliver(number) | :stack(number, _) => carton.number == number
    :wrap(bay) => carton.place == :bay(bay)
  }
}

spec fn settles(entry: Entry, carton: Int, move: Int) -> Bool {
  match entry {
    :done(number) | :skipped(number) => number == move
    :located(number, _, _) => number == carton
    else => false
  }
}

spec fn full_load(ledger: Ledger, lot: Int) -> Int {
  size = ledger.layout.load_size
  min(ledger.lots.all.get(lot - 1)?.load_size else size, size)
}

spec fn is_ready(ledger: Ledger, bay: Positive) -> Bool {
  any carton in ledger.cartons {
    carton.place == :bay(bay)
      and (ledger.cartons.count(each => each.place == :bay(bay) and each.move is none)
          == full_load(ledger, carton.lot)
        or (carton.lot < ledger.lots.all.size and every each in ledger.cartons {
          if each.lot == carton.lot { each.place is not :gate | :pick }
        }))
  }
}

spec fn is_wrapper_idle(ledger: Ledger) -> Bool {
  every carton in ledger.cartons { carton.move?.job is not some(:wrap(_)) }
}

// Whether the robot is idle, and a carton at the pick spot has no bay to go to.
spec fn lacks_a_bay(ledger: Ledger) -> Bool {
  (every carton in ledger.cartons { carton.move?.job is not some(:stack(_, _)) })
    and any next in ledger.cartons {
      next.place is :pick and every bay: Positive {
        bay > ledger.layout.bays or is_taken(ledger, next.lot, :bay(bay))
      }
    }
}

// Whether this bay may have another lot's carton, or has a full load of this lot's.
spec fn is_taken(ledger: Ledger, lot: Int, place: Place) -> Bool {
  may_have_other_lot(ledger, place, lot)
    or ledger.cartons.count(other => other.occupies(place)) >= full_load(ledger, lot)
}

// --- Findings ---

// Who may say that this carton is at this place, in the words of NOTES.md.
spec fn may_witness(witness: Witness, carton: Carton, place: Place, halted: [Machine]) -> Bool {
  if witness is not :operator and not carton.objections.is_empty() { return false }
  match witness {
    :operator => halted.has(:conveyor) and halted.has(:robot) and halted.has(:wrapper)
    :sensor(machine) => halted.has(machine) and carton.move is some(move) and match move.job {
      :deliver(_) => machine is :conveyor and place is :gate | :pick
      :stack(_, bay) => machine is :robot and (place is :pick or place == :bay(bay))
      :wrap(bay) => machine is :wrapper and (place == :bay(bay) or place is :out)
    }
  }
}

spec fn is_full_of_others(ledger: Ledger, place: Place, carton: Carton) -> Bool {
  others = ledger.cartons.count(other => other.number != carton.number and other.occupies(place))
  place is not :out | :written_off
    and (others >= ledger.layout.capacity(place)
      or (place is :bay(_) and others >= full_load(ledger, carton.lot)))
}

spec fn may_have_other_lot(ledger: Ledger, place: Place, lot: Int) -> Bool {
  place is :bay(_) and any other in ledger.cartons { other.lot != lot and other.may_be_at(place) }
}

spec fn is_found_elsewhere(entry: Entry, carton: Carton) -> Bool {
  entry is :located(number, place, _) and number == carton.number and place != carton.place
}

pub spec fn has_counted_miss(carton: Carton, move: Int) -> Bool {
  any each in carton.overtaken { each.move.number == move and each.miss == :counted }
}

// Whether each miss of this move is now counted, and nothing else has changed.
spec fn counts_misses(was: Carton, now: Carton, move: Int) -> Bool {
  identical(now, Carton { ..was, overtaken: now.overtaken })
    and now.overtaken.size == was.overtaken.size
    and every at, each in was.overtaken {
      is_missed = each.move.number == move and each.miss is not none
      now.overtaken[at] == if is_missed { Overtaken { ..each, miss: :counted } } else { each }
    }
}

spec fn keeps_overtaken(was: Carton, now: Carton) -> Bool {
  now.overtaken.size >= was.overtaken.size
    and (every at, each in was.overtaken { now.overtaken[at].move == each.move })
    and (was.move is none or now.overtaken.last()?.move == was.move)
}

// --- Doubts ---

pub spec fn is_doubted(carton: Carton) -> Bool { carton.is_disputed or carton.objections.size > 0 }

// Whether each carton is still in its place, with the doubts that it had.
pub spec fn keeps_doubts(before: [Carton], after: [Carton]) -> Bool {
  before.size <= after.size and every at, was in before {
    after[at].number == was.number
      and after[at].place == was.place
      and after[at].is_disputed == was.is_disputed
      and was.objections.is_prefix_of(after[at].objections)
  }
}

// --- Lots ---

spec fn passes_on(entry: Entry, carton: Carton) -> Bool {
  entry is :new_lot(change) and change.after_carton is some(last) and last < carton.number
}

// Whether the change is for an uncertain carton too. A move makes one so only in a stopped cell.
spec fn would_pass_on_uncertain(ledger: Ledger, change: LotChange) -> Bool {
  any carton in ledger.cartons {
    passes_on(:new_lot(change), carton)
      and (is_doubted(carton) or (ledger.stop is not none and carton.move is not none))
  }
}

// Whether the open lot has ended with a carton to its name, and the next has just those after
// `last`. No lot has gained or lost a carton that was wrapped or written off.
spec fn is_split(before: Lots, after: Lots, cartons: [Carton], last: Int, load_size: Int?) -> Bool {
  open = before.all.size
  after.all.size == open + 1
    and after.pending_change is none
    and after.all[open - 1].arrived > 0
    and after.all[open] == Lot { load_size, arrived: cartons.count(carton => carton.number > last) }
    and (every carton in cartons { (carton.lot == open + 1) == (carton.number > last) })
    and every at, was in before.all {
      after.all[at].wrapped == was.wrapped and after.all[at].written_off == was.written_off
    }
}

// Whether the cartons after `last` that may end up here have the place to themselves, and fit.
spec fn can_split(cartons: [Carton], place: Place, last: Int, open: Int, load_size: Int?) -> Bool {
  every later in cartons {
    if later.number > last and later.occupies(place) {
      (every other in cartons {
        if other.lot == open and other.occupies(place) { other.number > last }
      })
        and if load_size is some(size) {
          cartons.count(carton => carton.number > last and carton.occupies(place)) <= size
        }
    }
  }
}
