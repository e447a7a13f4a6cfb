// What the log says about the cell. A Ledger changes only by applying a log entry, and refuses one
// that would break a rule. So the running worker and a replay of its log always agree.
part ledger/carton, ledger/room, ledger/moves, ledger/gate, ledger/stops, ledger/lot_changes
part ledger/lemmas

import json { Json }
import ./cell { Job, Layout, Machine, Move, Place, Positive }
import ./lots { Lot, LotChange, Lots }

// Older logs have to replay as they did, so a new rule takes a new kind of entry.
pub type Entry =
  | opened(Layout)  // The worker has started, with these sizes.
  | arrived(carton: Positive)
  | sent(Move)
  | done(move: Positive)
  | skipped(move: Positive)  // It was never begun, and never will be.
  | stopped(Cause)
  | halted(Machine)  // It has confirmed the stop, and no earlier move will change anything now.
  | located(carton: Positive, place: Place, witness: Witness)
  | restarted
  | pressed(Machine)  // Its emergency stop button is down.
  | released(Machine)
  | contradicted(carton: Positive, objection: Objection)
  | begun(move: Positive)  // Its machine has said that it's busy with it, or has failed it.
  | new_lot(LotChange)
  | announced(carton: Positive)  // It waits to join the account. Older logs have only `arrived`.
  | missed(move: Positive)  // The latest findings, even corrected ones, count against its `done`.

pub Entry is Json

// Why the cell stopped.
pub type Cause =
  | startup
  | shutdown
  | log_failure
  | emergency
  | silence(Machine)
  | skipping(Machine)
  | fault(Machine)
  | dispute  // A machine confirmed a move whose carton had been found unmoved.
  | contradiction(Machine)

pub type Witness = operator | sensor(Machine)

pub table Refusal | message: Str {
  too_small       | "the cartons that are in the cell don't fit those sizes"
  old_carton      | "that carton number has been used"
  out_of_turn     | "another carton is next to join the account"
  wrong_number    | "the move's number isn't the next one"
  machine_busy    | "the machine has a move under way"
  not_ready       | "there's nothing ready for that move"
  no_room         | "there's no room there"
  no_such_move    | "no such move is waiting for an answer"
  cell_stopped    | "the cell is stopped"
  cell_running    | "the cell is running"
  not_halted      | "not every machine has confirmed the stop"
  no_such_carton  | "that carton isn't in the cell"
  out_of_sight    | "a sensor only counts for the two ends of its own machine's unconfirmed move"
  uncertain       | "some cartons have an uncertain location"
  button_down     | "a machine's button is down"
  needs_operator  | "only the operator can settle a contradiction"
  carton_gone     | "a later carton has already arrived, and has left the cell"
  before_lot      | "a later carton has already arrived, and the open lot has had none that low"
  locate_first    | "a later carton is uncertain, and must be located first"
  splits_pallet   | "a later carton shares, or may share, a pallet with the lot that would end"
  overfills       | "a pallet has, or may have, more of the later cartons than that load"
  wrong_load      | "the load has to be from 1 to --load-size"
  other_lot       | "that bay has, or may have, a carton of another lot"
  being_wrapped   | "that bay's load may be being wrapped"
}

pub type Ledger {
  pub readonly layout: Layout,
  pub readonly stop: Cause? = :startup,     // none while the cell is running
  pub readonly halted: List<Machine> = [],  // those that have confirmed this stop
  pub readonly cartons: List<Carton> = [],  // those in the cell, oldest first
  pub readonly buttons_down: Set<Machine> = Set(),
  pub readonly last_carton: Int = 0,          // the latest to join the account
  pub readonly waiting: List<Positive> = [],  // announced and still to join it, oldest first

  // Whether a later carton has been announced than the one at the gate, which hasn't been found
  // there since.
  pub readonly is_gate_contested: Bool = false,
  pub readonly last_move: Int = 0,
  pub readonly unanswered: Map<Int, Job> = Map(),  // by move number
  pub readonly begun: Set<Int> = Set(),  // those of them that may have moved their cartons
  pub readonly arrived: Int = 0,
  pub readonly wrapped: Int = 0,
  pub readonly written_off: Int = 0,
  pub readonly lots: Lots = Lots.new(),
  highest_gone: Int = 0,  // of the cartons that have left the cell

  // Every entry that it has accepted, in order.
  pub readonly history: ProofOnly<List<Entry>> = proof_only([]),
}
  // No place holds more than it can, however the moves under way end.
  claim every place: Place {
    @cartons.count(carton => carton.occupies(place)) <= @layout.capacity(place)
  }

  // The cell never runs while a button is down, or a carton is in doubt.
  claim if @stop is none { @buttons_down.is_empty() }
  claim every carton in @cartons {
    if is_doubted(carton) { @stop is not none }
  }

  // A new move's number can't be that of one that's waiting for its answer.
  claim every number, _ in @unanswered { number <= @last_move }

  // Every carton that arrived is counted, and none is in the cell twice.
  claim @arrived == @cartons.size + @wrapped + @written_off
  claim every carton in @cartons { carton.number <= @last_carton }
  claim every i in 0..@cartons.size {
    every j in 0..i { @cartons[j].number < @cartons[i].number }
  }

  // The cartons that are waiting have new numbers, so each can join in its turn, and only once.
  claim are_in_line(@waiting, @last_carton)

  // Each lot's cartons are all counted, and the lots add up to the cell's totals.
  claim counts_every_carton(@lots, @cartons)
  claim adds_up(@lots, @arrived, @wrapped, @written_off)

  // No pallet holds two lots, or more than its lot's load, however the moves under way end.
  claim keeps_lots_apart(@cartons)
  claim keeps_to_loads(@lots, @cartons)

  // The robot and the wrapper never work on the same pallet.
  claim keeps_machines_apart(@cartons)

// These are opaque so that they don't slow down the coordinator's proofs, which need none of them.
spec fn are_in_line(waiting: [Positive], last_carton: Int) -> Bool {
  opaque
  every i in 0..waiting.size {
    last_carton < waiting[i] and every j in 0..i { waiting[j] < waiting[i] }
  }
}

spec fn counts_every_carton(lots: Lots, cartons: [Carton]) -> Bool {
  opaque
  (every carton in cartons { carton.lot <= lots.all.size }) and every at, lot in lots.all {
    lot.arrived == cartons.count(carton => carton.lot == at + 1) + lot.wrapped + lot.written_off
  }
}

spec fn adds_up(lots: Lots, arrived: Int, wrapped: Int, written_off: Int) -> Bool {
  opaque
  arrived == lots.all.sum(lot => lot.arrived)
    and wrapped == lots.all.sum(lot => lot.wrapped)
    and written_off == lots.all.sum(lot => lot.written_off)
}

spec fn keeps_lots_apart(cartons: [Carton]) -> Bool {
  opaque
  every bay: Positive {
    every one in cartons {
      every other in cartons {
        if one.occupies(:bay(bay)) and other.occupies(:bay(bay)) { one.lot == other.lot }
      }
    }
  }
}

spec fn keeps_to_loads(lots: Lots, cartons: [Carton]) -> Bool {
  opaque
  every bay: Positive {
    every carton in cartons {
      if carton.occupies(:bay(bay)) and lots.all.get(carton.lot - 1)?.load_size is some(size) {
        cartons.count(each => each.occupies(:bay(bay))) <= size
      }
    }
  }
}

spec fn keeps_machines_apart(cartons: [Carton]) -> Bool {
  opaque
  every one in cartons {
    every other in cartons {
      if one.move?.job is some(:wrap(wrapped)) and other.move?.job is some(:stack(_, filled)) {
        wrapped != filled
      }
    }
  }
}

// The rule about room, in the spec's words and without the code's helpers.
pub proof fn no_spot_overflows(ledger: Ledger, bay: Positive) {
  claim ledger.cartons.count(carton => {
    carton.place is :pick or (carton.move is some(move) and move.job is :deliver(_))
  }) <= ledger.layout.pick_size

  claim ledger.cartons.count(carton => {
    carton.place == :bay(bay)
      or (carton.move is some(move) and move.job is :stack(_, to) and to == bay)
  }) <= if bay <= ledger.layout.bays { ledger.layout.load_size } else { 0 }

  prove ledger.cartons.count(carton => carton.occupies(:pick)) <= ledger.layout.capacity(:pick)
  prove ledger.cartons.count(carton => carton.occupies(:bay(bay)))
    <= ledger.layout.capacity(:bay(bay))
}

// The rules about a pallet's lot, in the same way.
pub proof fn no_pallet_is_mixed(ledger: Ledger, bay: Positive, one: Carton, other: Carton) {
  require ledger.cartons.has(one), may_end_up_in(one, bay)
  require ledger.cartons.has(other), may_end_up_in(other, bay)
  claim one.lot == other.lot
  claim ledger.cartons.count(carton => may_end_up_in(carton, bay)) <= full_load(ledger, one.lot)

  prove one.occupies(:bay(bay)) and other.occupies(:bay(bay))
  prove ledger.cartons.count(carton => carton.occupies(:bay(bay))) <= full_load(ledger, one.lot)
}

spec fn may_end_up_in(carton: Carton, bay: Positive) -> Bool {
  carton.place == :bay(bay) or (carton.move?.job is some(:stack(_, to)) and to == bay)
}

pub spec fn is_doubted(carton: Carton) -> Bool { carton.is_disputed or carton.objections.size > 0 }

// Whether each carton is still in its place, with the doubts that it had.
pub spec fn keeps_doubts(before: [Carton], after: [Carton]) -> Bool {
  before.size <= after.size and every at, was in before {
    after[at].number == was.number
      and after[at].place == was.place
      and after[at].is_disputed == was.is_disputed
      and was.objections.is_prefix_of(after[at].objections)
  }
}

// Whether the change is for an uncertain carton too. A move makes one so only in a stopped cell.
pub spec fn would_pass_on_uncertain(ledger: Ledger, change: LotChange) -> Bool {
  any carton in ledger.cartons {
    passes_on(:new_lot(change), carton)
      and (is_doubted(carton) or (ledger.stop is not none and carton.move is not none))
  }
}

// Whether the job would pick up this carton.
spec fn carries(job: Job, carton: Carton) -> Bool {
  match job {
    :deliver(number) | :stack(number, _) => carton.number == number
    :wrap(bay) => carton.place == :bay(bay)
  }
}

spec fn settles(entry: Entry, carton: Int, move: Int) -> Bool {
  match entry {
    :done(number) | :skipped(number) => number == move
    :located(number, _, _) => number == carton
    else => false
  }
}

spec fn locates(entry: Entry, carton: Carton) -> Bool {
  entry is :located(number, _, _) and number == carton.number
}

spec fn is_found_elsewhere(entry: Entry, carton: Carton) -> Bool {
  entry is :located(number, place, _) and number == carton.number and place != carton.place
}

spec fn keeps_overtaken(was: Carton, now: Carton) -> Bool {
  now.overtaken.size >= was.overtaken.size
    and (every at, each in was.overtaken { now.overtaken[at].move == each.move })
    and (was.move is none or now.overtaken.last()?.move == was.move)
}

spec fn confirms(entry: Entry, carton: Carton) -> Bool {
  entry is :done(number) and carton.move is some(move) and move.number == number
}

spec fn passes_on(entry: Entry, carton: Carton) -> Bool {
  entry is :new_lot(change) and change.after_carton is some(last) and last < carton.number
}

// Whether the open lot has ended with a carton to its name, and the next has just those after
// `last`. No lot has gained or lost a carton that was wrapped or written off.
spec fn is_split(before: Lots, after: Lots, cartons: [Carton], last: Int, load_size: Int?) -> Bool {
  open = before.all.size
  after.all.size == open + 1
    and after.waiting is none
    and after.all[open - 1].arrived > 0
    and after.all[open] == Lot { load_size, arrived: cartons.count(carton => carton.number > last) }
    and (every carton in cartons { (carton.lot == open + 1) == (carton.number > last) })
    and every at, was in before.all {
      after.all[at].wrapped == was.wrapped and after.all[at].written_off == was.written_off
    }
}

// Whether the cartons after `last` that may end up here have the place to themselves, and fit.
spec fn can_split(cartons: [Carton], place: Place, last: Int, open: Int, load_size: Int?) -> Bool {
  every later in cartons {
    if later.number > last and later.occupies(place) {
      (every other in cartons {
        if other.lot == open and other.occupies(place) { other.number > last }
      })
        and if load_size is some(size) {
          cartons.count(carton => carton.number > last and carton.occupies(place)) <= size
        }
    }
  }
}

spec fn concerns(entry: Entry, carton: Carton) -> Bool {
  match entry {
    :sent(move) => carries(move.job, carton)
    :done(number) => confirms(entry, carton) or carton.missed_moves.has(number)
    :skipped(number) => carton.move is some(move) and move.number == number
    :missed(number) => carton.seems_unmoved_by(number)
    :located(number, _, _) | :contradicted(number, _) => number == carton.number
    :opened(_) | :arrived(_) | :stopped(_) | :halted(_) | :restarted => false
    :pressed(_) | :released(_) | :begun(_) | :announced(_) => false
    :new_lot(_) => passes_on(entry, carton)
  }
}

// Whether the entry confirms that this carton's load was wrapped, and no machine has it elsewhere.
spec fn wraps(entry: Entry, carton: Carton) -> Bool {
  entry is :done(number)
    and carton.move is some(move)
    and move.number == number
    and move.job is :wrap(_)
    and carton.objections.is_empty()
}

// Who may say that this carton is at this place, in the words of NOTES.md.
spec fn may_witness(witness: Witness, carton: Carton, place: Place, halted: [Machine]) -> Bool {
  if witness is not :operator and not carton.objections.is_empty() { return false }
  match witness {
    :operator => halted.has(:conveyor) and halted.has(:robot) and halted.has(:wrapper)
    :sensor(machine) => halted.has(machine) and carton.move is some(move) and match move.job {
      :deliver(_) => machine is :conveyor and place is :gate | :pick
      :stack(_, bay) => machine is :robot and (place is :pick or place == :bay(bay))
      :wrap(bay) => machine is :wrapper and (place == :bay(bay) or place is :out)
    }
  }
}

spec fn is_full_of_others(ledger: Ledger, place: Place, carton: Carton) -> Bool {
  others = ledger.cartons.count(other => other.number != carton.number and other.occupies(place))
  place is not :out | :written_off
    and (others >= ledger.layout.capacity(place)
      or (place is :bay(_) and others >= full_load(ledger, carton.lot)))
}

spec fn may_have_other_lot(ledger: Ledger, place: Place, lot: Int) -> Bool {
  place is :bay(_) and any other in ledger.cartons { other.lot != lot and other.may_be_at(place) }
}

spec fn full_load(ledger: Ledger, lot: Int) -> Int {
  size = ledger.layout.load_size
  min(ledger.lots.all.get(lot - 1)?.load_size else size, size)
}

spec fn is_ready(ledger: Ledger, bay: Positive) -> Bool {
  any carton in ledger.cartons {
    carton.place == :bay(bay)
      and (ledger.cartons.count(each => each.place == :bay(bay) and each.move is none)
          == full_load(ledger, carton.lot)
        or (carton.lot < ledger.lots.all.size and every each in ledger.cartons {
          if each.lot == carton.lot { each.place is not :gate | :pick }
        }))
  }
}

spec fn is_wrapper_idle(ledger: Ledger) -> Bool {
  every carton in ledger.cartons { carton.move?.job is not some(:wrap(_)) }
}

// Whether the robot is idle, and a carton at the pick spot has no bay to go to.
spec fn lacks_a_bay(ledger: Ledger) -> Bool {
  (every carton in ledger.cartons { carton.move?.job is not some(:stack(_, _)) })
    and any next in ledger.cartons {
      next.place is :pick and every bay: Positive {
        bay > ledger.layout.bays or is_taken(ledger, next.lot, :bay(bay))
      }
    }
}

// Whether this bay may have another lot's carton, or has a full load of this lot's.
spec fn is_taken(ledger: Ledger, lot: Int, place: Place) -> Bool {
  may_have_other_lot(ledger, place, lot)
    or ledger.cartons.count(other => other.occupies(place)) >= full_load(ledger, lot)
}

pub fn Ledger.new(layout: Layout) -> Ledger { Ledger { layout } }

pub fn Ledger.is_running(self) -> Bool { @stop is none }

// Returns the cartons that would be uncertain if the cell stopped now, or are because it has.
pub fn Ledger.uncertain(self) -> List<Carton> { @cartons.filter(carton => carton.is_uncertain()) }

pub fn Ledger.apply(edit self, entry: Entry) {
  // An entry is either refused, with no effect, or accepted and remembered.
  claim if fails { identical(self, old self) } else { @history == old @history + [entry] }

  // Nothing is sent while the cell is stopped, and no move number is used twice.
  claim if succeeds and entry is :sent(move) {
    old @stop is none
      and @stop is none
      and move.number > old @last_move
      and @last_move == move.number
  }

  claim @last_move >= old @last_move

  // A carton is only ever sent from where it's known to be, and then counts as on the move.
  claim if succeeds and entry is :sent(move) {
    @cartons.size == old @cartons.size and every at, carton in old @cartons {
      if carries(move.job, carton) {
        carton.move is none and carton.place == move.job.source() and @cartons[at].move == move
      }
    }
  }

  claim if succeeds and entry is :sent(move) {
    (old @cartons).any(carton => carries(move.job, carton))
      and any now in @cartons { now.move == move }
  }

  // A machine has one move at a time.
  claim if succeeds and entry is :sent(move) {
    every carton in old @cartons {
      if carton.move is some(other) { other.job.machine() != move.job.machine() }
    }
  }

  // Once a move is confirmed, its cartons are at its target, which for a wrapped load is outside.
  // But one that a machine has contradicted doesn't leave with its load.
  claim if succeeds and entry is :done(number) {
    every carton in old @cartons {
      if carton.move is some(move) and move.number == number {
        every now in @cartons {
          if now.number == carton.number {
            now.move is none
              and now.place
                == if move.job is :wrap(_) and not wraps(entry, carton) {
                  carton.place
                } else {
                  move.job.target()
                }
          }
        }
      }
    }
  }

  // A move waits for its answer for as long as it takes, whatever else happens.
  claim if succeeds and entry is :sent(move) { @unanswered.get(move.number) == move.job }
  claim every number, job in old @unanswered {
    @unanswered.get(number) == job
      or (entry is :done(answered) | :skipped(answered) and answered == number)
  }

  // A move that was begun is remembered as such until it's answered.
  claim if succeeds and entry is :begun(number) { @begun.has(number) }
  claim every number in old @begun {
    @begun.has(number) or (entry is :done(answered) | :skipped(answered) and answered == number)
  }

  // A stop always takes effect, and so does the confirmation of a move that has had no answer.
  claim if entry is :stopped(_) { succeeds and @stop is not none }
  claim if entry is :done(number) and (old @unanswered).has(number) { succeeds }

  // Only a restart ends a stop, and only once the machines have halted and nothing is uncertain.
  claim if old @stop is not none and @stop is none {
    entry is :restarted
      and (every machine: Machine { (old @halted).has(machine) })
      and every carton in old @cartons { carton.move is none and not is_doubted(carton) }
  }

  // A carton stays on the move until that move is answered, or the carton is located.
  claim every carton in old @cartons {
    if carton.move is some(move) and not settles(entry, carton.number, move.number) {
      any now in @cartons { now.number == carton.number and now.move == move }
    }
  }

  // An entry that isn't about a carton leaves it just as it was.
  claim every carton in old @cartons {
    if not concerns(entry, carton) {
      any now in @cartons { identical(now, carton) }
    }
  }

  // A carton leaves the cell only if its wrap is confirmed or it's located outside, and changes its
  // place only if its move is confirmed or it's located. So one that's at rest stays where it is.
  claim every carton in old @cartons {
    if fails or not (wraps(entry, carton) or locates(entry, carton)) {
      any now in @cartons {
        now.number == carton.number and (now.place == carton.place or confirms(entry, carton))
      }
    }
  }

  // A carton enters the cell only by arriving at the gate, under a number that's never been used.
  claim if succeeds and entry is :arrived(number) {
    number > old @last_carton
      and @arrived == old @arrived + 1
      and @cartons.last() is some(last)
      and last.number == number
      and last.rests_at(:gate)
  } else {
    @arrived == old @arrived
  }

  claim @last_carton >= old @last_carton

  // Any new number can be announced. Its carton then waits until it's first in line, and arrives.
  claim if entry is :announced(number) {
    succeeds == (number > old @last_carton and every each in old @waiting { each < number })
  }

  claim match entry {
    :announced(number) if succeeds => @waiting == old @waiting + [number]
    :arrived(number) if succeeds and not (old @waiting).is_empty() =>
      old @waiting == [number] + @waiting
    else => @waiting == old @waiting
  }

  // Each later announcement counts against the carton at the gate, until that one is found there.
  claim @is_gate_contested == match entry {
    :announced(_) | :arrived(_) if succeeds => not @waiting.is_empty()
    :located(_, :gate, _) if succeeds => false
    else => old @is_gate_contested
  }

  // A carton stays in its lot, unless that's ended after an earlier carton. It's then in the next.
  claim every carton in old @cartons {
    every now in @cartons {
      if now.number == carton.number {
        now.lot == carton.lot + if succeeds and passes_on(entry, carton) { 1 } else { 0 }
      }
    }
  }

  // A change of lot moves no carton, settles no doubt, and neither stops nor starts the cell.
  claim if entry is :new_lot(_) {
    @stop == old @stop and @cartons.size == old @cartons.size and every at, carton in old @cartons {
      identical(@cartons[at], Carton { ..carton, lot: @cartons[at].lot })
    }
  }

  // A late one happens at once, and only if no later carton has left.
  claim if succeeds and entry is :new_lot(change) and change.after_carton is some(last) {
    if last < old @last_carton {
      old @highest_gone <= last and is_split(old @lots, @lots, @cartons, last, change.load_size)
    }
  }

  claim @highest_gone >= old @highest_gone
  claim every carton in old @cartons {
    if succeeds
        and (wraps(entry, carton)
          or (locates(entry, carton) and entry is :located(_, :out | :written_off, _))) {
      carton.number <= @highest_gone
    }
  }

  // Each carton that leaves is counted as what it is.
  claim if succeeds {
    @wrapped
      == old @wrapped
        + (old @cartons).count(carton => wraps(entry, carton))
        + if entry is :located(_, :out, _) { 1 } else { 0 }
  }

  claim if succeeds {
    @written_off == old @written_off + if entry is :located(_, :written_off, _) { 1 } else { 0 }
  }

  // A load is wrapped only if it's full, its lot has no more for it, or the robot has no bay.
  claim if succeeds and entry is :sent(move) and move.job is :wrap(bay) {
    is_ready(old self, bay) or lacks_a_bay(old self)
  }

  // The sizes are those that the worker was last started with.
  claim @layout == if succeeds and entry is :opened(layout) { layout } else { old @layout }

  // A finding needs a stopped cell. It's accepted from the operator once every machine has halted,
  // and from a halted machine's sensor at either end of that machine's unconfirmed move, unless the
  // carton has been contradicted.
  claim if succeeds and entry is :located(number, place, witness) {
    old @stop is not none and any carton in old @cartons {
      carton.number == number and may_witness(witness, carton, place, old @halted)
    }
  }

  // Such a finding is refused only for lack of room, or to keep two lots off one pallet.
  claim if entry is :located(number, place, witness) and old @stop is not none {
    every carton in old @cartons {
      if carton.number == number and may_witness(witness, carton, place, old @halted) {
        succeeds
          or (fails Refusal.no_room and is_full_of_others(old self, place, carton))
          or (fails Refusal.other_lot and may_have_other_lot(old self, place, carton.lot))
      }
    }
  }

  // It puts the carton there beyond doubt, or takes it out of the cell.
  claim if succeeds and entry is :located(number, place, _) {
    if place is :out | :written_off {
      every now in @cartons { now.number != number }
    } else {
      any now in @cartons {
        now.number == number and now.place == place and now.move is none and not is_doubted(now)
      }
    }
  }

  // A machine counts as halted only once it has confirmed the latest stop.
  claim every machine in @halted {
    (old @halted).has(machine) or (entry == :halted(machine) and old @stop is not none)
  }

  claim if succeeds
      and (entry is :stopped(_) | :opened(_) or (old @stop is none and @stop is not none)) {
    @halted.is_empty()
  }

  // A carton that's found unmoved remembers the move that it missed, until it's found elsewhere.
  claim if succeeds and entry is :located(number, place, _) {
    every carton in old @cartons {
      if carton.number == number and carton.place == place and carton.move is some(move) {
        any now in @cartons { now.number == number and now.missed_moves.has(move.number) }
      }
    }
  }

  claim every carton in old @cartons {
    every now in @cartons {
      if now.number == carton.number and not is_found_elsewhere(entry, carton) {
        every missed in carton.missed_moves { now.missed_moves.has(missed) }
      }
    }
  } by {
    cases entry
  }

  // So does one that's found back at the source of a move, wherever it was found before.
  claim if succeeds and entry is :located(number, place, _) {
    every carton in old @cartons {
      every each in carton.overtaken {
        if carton.number == number and each.move.job.source() == place {
          any now in @cartons {
            now.number == number and now.seems_unmoved_by(each.move.number)
          }
        }
      }
    }
  }

  // A carton keeps each move that a finding has overtaken, and only a finding changes their record.
  claim every carton in old @cartons {
    every now in @cartons {
      if now.number == carton.number {
        if succeeds and locates(entry, carton) {
          keeps_overtaken(carton, now)
        } else {
          identical(now.overtaken, carton.overtaken)
        }
      }
    }
  } by {
    cases entry
  }

  claim if succeeds and entry is :missed(number) {
    @cartons.size == old @cartons.size and every at, carton in old @cartons {
      identical(@cartons[at], Carton { ..carton, missed_moves: @cartons[at].missed_moves })
        and if carton.seems_unmoved_by(number) { @cartons[at].missed_moves.has(number) }
    }
  }

  // If that move is then confirmed, the carton is in doubt and the cell is stopped.
  claim if succeeds and entry is :done(number) {
    every carton in old @cartons {
      if carton.missed_moves.has(number) and carton.move?.number != number {
        @stop is not none
          and any now in @cartons { now.number == carton.number and now.is_disputed }
      }
    }
  }

  // It stays in doubt until it's located or its load is wrapped.
  claim every carton in old @cartons {
    if carton.is_disputed and not locates(entry, carton) and not wraps(entry, carton) {
      any now in @cartons { now.number == carton.number and now.is_disputed }
    }
  }

  // A contradiction is kept with its carton, until the operator locates that or writes it off.
  claim if succeeds and entry is :contradicted(number, objection) {
    any now in @cartons { now.number == number and now.objections.has(objection) }
  }

  claim every carton in old @cartons {
    if not carton.objections.is_empty()
        and not (succeeds and locates(entry, carton) and entry is :located(_, _, :operator)) {
      any now in @cartons {
        now.number == carton.number and carton.objections.is_prefix_of(now.objections)
      }
    }
  }

  claim if entry is :arrived(_) | :skipped(_) | :stopped(_) | :contradicted(_, _) {
    keeps_doubts(old @cartons, @cartons)
  }

  // A button is down from its press until its own release, whatever comes between.
  claim if entry is not :pressed(_) | :released(_) { identical(@buttons_down, old @buttons_down) }
  claim every machine: Machine {
    @buttons_down.has(machine)
      == ((succeeds and entry == :pressed(machine))
        or ((old @buttons_down).has(machine) and entry != :released(machine)))
  }

  // There's too much code below for the prover to look inside it all unasked.
  proof {
    unfold Ledger.skip
    unfold Ledger.contradict
    unfold Carton.after_missed
    unfold Ledger.finish
    unfold confirm_move
    unfold Carton.after_done
    unfold Ledger.send
    unfold Ledger.locate
    unfold Carton.found_at
    unfold Ledger.change_lot
    unfold Ledger.change_lot_late
    unfold Ledger.check_late_change
    unfold Ledger.open
    unfold Ledger.admit
  }

  match entry {
    :opened(layout) => @open(layout)
    :arrived(carton) => @admit(carton)
    :sent(move) => @send(move)
    :done(number) => @finish(number)
    :skipped(number) => @skip(number)
    :stopped(cause) => {
      // An older log has no other record that the move failed.
      if cause is :fault(machine) and @open_move(machine) is some(move) { @begun.add(move.number) }
      @halt(cause)
    }
    :halted(machine) => {
      if @is_running() { fail Refusal.cell_running }
      @halted.push_unique(machine)
    }
    :located(carton, place, witness) => @locate(carton, place, witness)
    :restarted => @restart()
    :pressed(machine) => {
      if @is_running() { fail Refusal.cell_running }
      @buttons_down.add(machine)
    }
    :released(machine) => @buttons_down.swap_remove(machine)
    :contradicted(carton, objection) => @contradict(carton, objection)
    :begun(number) => {
      if not @unanswered.has(number) { fail Refusal.no_such_move }
      @begun.add(number)
    }
    :new_lot(change) => @change_lot(change)
    :announced(carton) => @announce(carton)
    :missed(number) => @cartons = @cartons.map(carton => carton.after_missed(number))
  }

  @history = proof_only(@history + [entry])
}
