// What the log says about the cell. A Ledger changes only by applying a log entry, and refuses one
// that would break a rule. So the running worker and a replay of its log always agree. A replay
// accepts a little more, for the sake of older logs, as `Origin` says.
part ledger/apply, ledger/rules, ledger/lemmas
part ledger/carton, ledger/gate, ledger/room, ledger/moves, ledger/stops, ledger/lot_changes

import json { Json }
import ./cell { Job, Layout, Machine, Move, Place, Positive }
import ./lots { Lot, LotChange, Lots }

// Older logs have to replay as they did, so a new rule takes a new kind of entry, or is only
// for fresh ones.
pub type Entry =
  | opened(Layout)  // The worker has started, with these sizes.
  | arrived(carton: Positive)
  | sent(Move)
  | done(move: Positive)
  | skipped(move: Positive)  // It was never begun, and never will be.
  | stopped(Cause)
  | halted(Machine)  // It has confirmed the stop, and no earlier move will change anything now.
  | located(carton: Positive, place: Place, witness: Witness)
  | restarted
  | pressed(Machine)  // Its emergency stop button is down.
  | released(Machine)
  | contradicted(carton: Positive, objection: Objection)
  | begun(move: Positive)  // Its machine has said that it's busy with it, or has failed it.
  | new_lot(LotChange)
  | announced(carton: Positive)  // It waits to join the account. Older logs have only `arrived`.
  | missed(move: Positive)  // This comes before a `done` that a finding goes against. See `Miss`.

pub Entry is Json

// Whether an entry is being made now, or was read from the log. The only difference is that a fresh
// change of lot can't pass on an uncertain carton. Older logs have such changes, written just as
// today's are.
pub type Origin = fresh | replayed

// Why the cell stopped.
pub type Cause =
  | startup
  | shutdown
  | log_failure
  | emergency
  | silence(Machine)
  | skipping(Machine)
  | fault(Machine)
  | dispute  // A machine confirmed a move whose carton had been found unmoved.
  | contradiction(Machine)

pub type Witness = operator | sensor(Machine)

pub table Refusal | message: Str {
  too_small       | "the cartons that are in the cell don't fit those sizes"
  old_carton      | "that carton number has been used"
  out_of_turn     | "another carton is next to join the account"
  wrong_number    | "the move's number isn't the next one"
  machine_busy    | "the machine has a move under way"
  not_ready       | "there's nothing ready for that move"
  no_room         | "there's no room there"
  no_such_move    | "no such move is waiting for an answer"
  cell_stopped    | "the cell is stopped"
  cell_running    | "the cell is running"
  not_halted      | "not every machine has confirmed the stop"
  no_such_carton  | "that carton isn't in the cell"
  out_of_sight    | "a sensor only counts for the two ends of its own machine's unconfirmed move"
  uncertain       | "some cartons have an uncertain location"
  button_down     | "a machine's button is down"
  needs_operator  | "only the operator can settle a contradiction"
  carton_gone     | "a later carton has already arrived, and has left the cell"
  before_lot      | "a later carton has already arrived, and the open lot has had none that low"
  locate_first    | "a later carton is uncertain, and must be located first"
  splits_pallet   | "a later carton shares, or may share, a pallet with the lot that would end"
  overfills       | "a pallet has, or may have, more of the later cartons than that load"
  wrong_load      | "the load has to be from 1 to --load-size"
  other_lot       | "that bay has, or may have, a carton of another lot"
  being_wrapped   | "that bay's load may be being wrapped"
}

pub type Ledger {
  pub readonly layout: Layout,
  pub readonly stop: Cause? = :startup,     // none while the cell is running
  pub readonly halted: List<Machine> = [],  // those that have confirmed this stop
  pub readonly cartons: List<Carton> = [],  // those in the cell, oldest first
  pub readonly buttons_down: Set<Machine> = Set(),
  pub readonly last_carton: Int = 0,  // the latest to join the account

  // Those that have been announced and are still to join it, oldest first.
  pub readonly waiting_cartons: List<Positive> = [],

  // Whether a later carton has been announced than the one at the gate, which hasn't been found
  // there since.
  pub readonly is_gate_contested: Bool = false,
  pub readonly last_move: Int = 0,
  pub readonly unanswered: Map<Int, Job> = Map(),  // by move number
  pub readonly begun: Set<Int> = Set(),  // those of them that may have moved their cartons
  pub readonly arrived: Int = 0,
  pub readonly wrapped: Int = 0,
  pub readonly written_off: Int = 0,
  pub readonly lots: Lots = Lots.new(),
  highest_gone: Int = 0,  // of the cartons that have left the cell

  // Every entry that it has accepted, in order.
  pub readonly history: ProofOnly<List<Entry>> = proof_only([]),
}
  // No place holds more than it can, however the moves under way end.
  claim every place: Place {
    @cartons.count(carton => carton.occupies(place)) <= @layout.capacity(place)
  }

  // The cell never runs while a button is down, or a carton is in doubt.
  claim if @stop is none { @buttons_down.is_empty() }
  claim every carton in @cartons {
    if is_doubted(carton) { @stop is not none }
  }

  // A new move's number can't be that of one that's waiting for its answer.
  claim every number, _ in @unanswered { number <= @last_move }

  // Every carton that arrived is counted, and none is in the cell twice.
  claim @arrived == @cartons.size + @wrapped + @written_off
  claim every carton in @cartons { carton.number <= @last_carton }
  claim every i in 0..@cartons.size {
    every j in 0..i { @cartons[j].number < @cartons[i].number }
  }

  // The cartons that are waiting have new numbers, so each can join in its turn, and only once.
  claim are_in_line(@waiting_cartons, @last_carton)

  // Each lot's cartons are all counted, and the lots add up to the cell's totals.
  claim counts_every_carton(@lots, @cartons)
  claim adds_up(@lots, @arrived, @wrapped, @written_off)

  // No pallet holds two lots, or more than its lot's load, however the moves under way end.
  claim keeps_lots_apart(@cartons)
  claim keeps_to_loads(@lots, @cartons)

  // The robot and the wrapper never work on the same pallet.
  claim keeps_machines_apart(@cartons)

// These are opaque so that they don't slow down the coordinator's proofs, which need none of them.
spec fn are_in_line(waiting: [Positive], last_carton: Int) -> Bool {
  opaque
  every i in 0..waiting.size {
    last_carton < waiting[i] and every j in 0..i { waiting[j] < waiting[i] }
  }
}

spec fn counts_every_carton(lots: Lots, cartons: [Carton]) -> Bool {
  opaque
  (every carton in cartons { carton.lot <= lots.all.size }) and every at, lot in lots.all {
    lot.arrived == cartons.count(carton => carton.lot == at + 1) + lot.wrapped + lot.written_off
  }
}

spec fn adds_up(lots: Lots, arrived: Int, wrapped: Int, written_off: Int) -> Bool {
  opaque
  arrived == lots.all.sum(lot => lot.arrived)
    and wrapped == lots.all.sum(lot => lot.wrapped)
    and written_off == lots.all.sum(lot => lot.written_off)
}

spec fn keeps_lots_apart(cartons: [Carton]) -> Bool {
  opaque
  every bay: Positive {
    every one in cartons {
      every other in cartons {
        if one.occupies(:bay(bay)) and other.occupies(:bay(bay)) { one.lot == other.lot }
      }
    }
  }
}

spec fn keeps_to_loads(lots: Lots, cartons: [Carton]) -> Bool {
  opaque
  every bay: Positive {
    every carton in cartons {
      if carton.occupies(:bay(bay)) and lots.all.get(carton.lot - 1)?.load_size is some(size) {
        cartons.count(each => each.occupies(:bay(bay))) <= size
      }
    }
  }
}

spec fn keeps_machines_apart(cartons: [Carton]) -> Bool {
  opaque
  every one in cartons {
    every other in cartons {
      if one.move?.job is some(:wrap(wrapped)) and other.move?.job is some(:stack(_, filled)) {
        wrapped != filled
      }
    }
  }
}

// The rule about room, in the spec's words and without the code's helpers.
pub proof fn no_spot_overflows(ledger: Ledger, bay: Positive) {
  claim ledger.cartons.count(carton => {
    carton.place is :pick or (carton.move is some(move) and move.job is :deliver(_))
  }) <= ledger.layout.pick_size

  claim ledger.cartons.count(carton => {
    carton.place == :bay(bay)
      or (carton.move is some(move) and move.job is :stack(_, to) and to == bay)
  }) <= if bay <= ledger.layout.bays { ledger.layout.load_size } else { 0 }

  prove ledger.cartons.count(carton => carton.occupies(:pick)) <= ledger.layout.capacity(:pick)
  prove ledger.cartons.count(carton => carton.occupies(:bay(bay)))
    <= ledger.layout.capacity(:bay(bay))
}

// The rules about a pallet's lot, in the same way.
pub proof fn no_pallet_is_mixed(ledger: Ledger, bay: Positive, one: Carton, other: Carton) {
  require ledger.cartons.has(one), may_end_up_in(one, bay)
  require ledger.cartons.has(other), may_end_up_in(other, bay)
  claim one.lot == other.lot
  claim ledger.cartons.count(carton => may_end_up_in(carton, bay)) <= full_load(ledger, one.lot)

  prove one.occupies(:bay(bay)) and other.occupies(:bay(bay))
  prove ledger.cartons.count(carton => carton.occupies(:bay(bay))) <= full_load(ledger, one.lot)
}

spec fn may_end_up_in(carton: Carton, bay: Positive) -> Bool {
  carton.place == :bay(bay) or (carton.move?.job is some(:stack(_, to)) and to == bay)
}

pub fn Ledger.new(layout: Layout) -> Ledger { Ledger { layout } }

pub fn Ledger.is_running(self) -> Bool { @stop is none }

// Returns the cartons that would be uncertain if the cell stopped now, or are because it has.
pub fn Ledger.uncertain(self) -> List<Carton> { @cartons.filter(carton => carton.is_uncertain()) }
