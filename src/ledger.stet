// What the log says about the cell. A Ledger changes only by applying a log entry, and refuses one
// that would break a rule. So the running worker and a replay of its log always agree.
import ./cell { Job, Layout, Machine, Move, Place, Positive }

pub type Entry =
  | arrived(carton: Positive)
  | sent(Move)
  | done(move: Positive)
  | skipped(move: Positive)  // It was never begun, and never will be.

pub table Refusal | message: Str {
  old_carton      | "that carton number has been used"
  wrong_number    | "the move's number isn't the next one"
  machine_busy    | "the machine has a move under way"
  not_ready       | "there's nothing ready for that move"
  no_room         | "there's no room there"
  no_such_move    | "no such move is waiting for an answer"
}

// While a carton has a `move`, `place` is where that move began.
pub data Carton { number: Positive, place: Place, move: Move? = none }

// A carton on the move takes up room at both ends, since it may turn out to be at either.
pub fn Carton.occupies(self, place: Place) -> Bool {
  @place == place or (@move is some(move) and move.job.target() == place and not place.is_outside())
}

pub fn Carton.rests_at(self, place: Place) -> Bool { @place == place and @move is none }

fn Carton.is_in_move(self, number: Int) -> Bool { @move is some(move) and move.number == number }

pub type Ledger {
  pub readonly layout: Layout,
  pub readonly cartons: List<Carton> = [],  // those in the cell, oldest first
  pub readonly last_carton: Int = 0,
  pub readonly last_move: Int = 0,
  pub readonly unanswered: Map<Int, Job> = Map(),  // by move number
  pub readonly arrived: Int = 0,
  pub readonly wrapped: Int = 0,
}

pub fn Ledger.new(layout: Layout) -> Ledger { Ledger { layout } }

pub fn Ledger.has_room(self, place: Place) -> Bool {
  @cartons.count(carton => carton.occupies(place)) < @layout.capacity(place)
}

pub fn Ledger.has_full_load(self, bay: Positive) -> Bool {
  @cartons.count(carton => carton.rests_at(:bay(bay))) == @layout.load_size
}

// Returns the move that this machine has cartons in, if there is one.
pub fn Ledger.open_move(self, machine: Machine) -> Move? {
  for carton in @cartons {
    if carton.move is some(move) and move.job.machine() == machine { return move }
  }

  none
}

pub fn Ledger.apply(edit self, entry: Entry) {
  match entry {
    :arrived(carton) => @admit(carton)
    :sent(move) => @send(move)
    :done(number) => @finish(number)
    :skipped(number) => @skip(number)
  }
}

fn Ledger.admit(edit self, number: Positive) {
  if number <= @last_carton { fail Refusal.old_carton }
  if not @has_room(:gate) { fail Refusal.no_room }

  @cartons.push(Carton { number, place: :gate })
  @last_carton = number
  @arrived += 1
}

fn Ledger.send(edit self, move: Move) {
  job = move.job
  if move.number - 1 != @last_move { fail Refusal.wrong_number }
  if @open_move(job.machine()) is not none { fail Refusal.machine_busy }

  match job {
    :deliver(number) | :stack(number, _) => {
      at = @cartons.find_where(carton => carton.number == number and carton.rests_at(job.source()))
        else fail Refusal.not_ready
      if not @has_room(job.target()) { fail Refusal.no_room }
      @cartons[at].move = move
    }
    :wrap(bay) => {
      if not @has_full_load(bay) { fail Refusal.not_ready }
      @cartons = @cartons.map(carton => {
        if carton.rests_at(:bay(bay)) { Carton { ..carton, move } } else { carton }
      })
    }
  }

  @last_move = move.number
  @unanswered[move.number] = job
}

fn Ledger.finish(edit self, number: Positive) {
  if not @unanswered.has(number) { fail Refusal.no_such_move }

  staying = @cartons
    .map(carton => carton.after_done(number))
    .filter(carton => not carton.place.is_outside())
  @wrapped += @cartons.size - staying.size
  @cartons = staying
  @unanswered.swap_remove(number)
}

fn Carton.after_done(self, number: Int) -> Carton {
  if @move is some(move) and move.number == number {
    Carton { number: @number, place: move.job.target() }
  } else {
    self
  }
}

fn Ledger.skip(edit self, number: Positive) {
  if not @unanswered.has(number) { fail Refusal.no_such_move }

  @cartons = @cartons.map(carton => {
    if carton.is_in_move(number) { Carton { ..carton, move: none } } else { carton }
  })

  @unanswered.swap_remove(number)
}
