// What the account has on one carton, and how a finding or a confirmation changes that.
part of ledger

pub data Carton {
  number: Positive,
  lot: Positive,
  place: Place,        // where it was last known to be
  move: Move? = none,  // the unconfirmed move that may have taken it from there
  overtaken: List<Overtaken> = [],
  is_disputed: Bool = false,         // whether a move that it missed has been confirmed after all
  objections: List<Objection> = [],  // since the operator last located it
}

// A move that had no answer when its carton was located, and what the findings say of it.
pub data Overtaken {
  move: Move,
  // whether the carton was found at its target, and not at its source since
  seems_made: Bool = false,
  // whether it was found at its source, and no finding has put it in another place since
  miss: Miss? = none,
}

// A `done` raises a doubt only over a miss that's counted. Older logs are the only reason for the
// difference: their workers overlooked a miss that came from a later finding than the first, and
// ran on. Today's worker counts such a miss by logging `missed` before the `done`.
pub type Miss = counted | uncounted

// A machine's word that a carton isn't where the account has it.
pub type Objection =
  | has_it_at(Machine, Place)
  | later_carton(Machine)  // It has announced one, which only shows that this one left the gate.

pub fn Objection.machine(self) -> Machine {
  match self {
    :has_it_at(machine, _) | :later_carton(machine) => machine
  }
}

pub fn Objection.place(self) -> Place? {
  if self is :has_it_at(_, place) { place } else { none }
}

// The log has both kinds in this one shape.
pub data LoggedObjection { machine: Machine, place: Place? }

pub Objection is StandIn {
  is_lossless = true

  fn stand_in(self) -> LoggedObjection { LoggedObjection { machine: @machine(), place: @place() } }

  fn from_stand_in(take logged: LoggedObjection) -> Objection? {
    place = logged.place else return :later_carton(logged.machine)
    :has_it_at(logged.machine, place)
  }
}

pub fn Carton.rests_at(self, place: Place) -> Bool { @place == place and @move is none }

// A carton on the move takes up room at both ends, since it may turn out to be at either.
pub fn Carton.occupies(self, place: Place) -> Bool { place == @place or place == @destination() }

// Returns the place in the cell that the carton is going to, or else the one that it's at.
fn Carton.destination(self) -> Place {
  if @move is some(move) and not move.job.target().is_outside() {
    move.job.target()
  } else {
    @place
  }
}

pub fn Carton.is_expected_at(self, place: Place) -> Bool {
  place == @place or (@move is some(move) and place == move.job.target())
}

// This goes beyond the account, to wherever a machine's word puts a carton that's in doubt. A
// disputed carton may be at the target of any of its counted misses.
fn Carton.may_be_at(self, place: Place) -> Bool {
  @occupies(place)
    or @objections.any(each => each.place() == place)
    or (@is_disputed
      and @overtaken.any(each => each.miss == :counted and each.move.job.target() == place))
}

// Returns every place that it may be at, among others that its earlier moves were for.
fn Carton.places_named(self) -> List<Place> {
  var places: List<Place> = [@place, @destination()]
  places += @objections.filter_map(each => each.place())
  places + @overtaken.map(each => each.move.job.target())
}

fn Carton.can_be_sensed(self, machine: Machine, place: Place) -> Bool {
  @move is some(move)
    and move.job.machine() == machine
    and (place == move.job.source() or place == move.job.target())
}

pub fn Carton.is_uncertain(self) -> Bool { @move is not none or @is_in_doubt() }

fn Carton.is_in_doubt(self) -> Bool { @is_disputed or @is_contradicted() }

pub fn Carton.is_contradicted(self) -> Bool { not @objections.is_empty() }

fn Carton.is_in_move(self, number: Int) -> Bool { @move is some(move) and move.number == number }

fn Carton.leaves_by(self, number: Int) -> Bool {
  @move is some(move) and move.number == number and move.job is :wrap(_) and not @is_contradicted()
}

pub fn Carton.seems_moved_by(self, number: Int) -> Bool {
  @overtaken.any(each => each.move.number == number and each.seems_made)
}

pub fn Carton.seems_unmoved_by(self, number: Int) -> Bool {
  @overtaken.any(each => each.move.number == number and each.miss is not none)
}

// Whether a `done` for this move would put the carton in doubt.
fn Carton.is_disputed_by(self, number: Int) -> Bool {
  @overtaken.any(each => each.move.number == number and each.miss == :counted)
    and not @is_in_move(number)
}

// Confirming a retry settles no doubt about an earlier move, since the machine may have made both.
fn Carton.after_done(take self, number: Int) -> Carton {
  claim every place: Place {
    if result.occupies(place) and not result.place.is_outside() { @occupies(place) }
  }

  if @move is some(move) and move.number == number {
    stays_behind = @is_contradicted() and move.job.target().is_outside()
    Carton { ..self, place: if stays_behind { @place } else { move.job.target() }, move: none }
  } else if @is_disputed_by(number) {
    Carton { ..self, is_disputed: true }
  } else {
    self
  }
}

fn Carton.after_missed(self, number: Int) -> Carton {
  Carton { ..self, overtaken: @overtaken.map(each => each.after_missed(number)) }
}

fn Carton.after_split(self, last: Int, lot: Positive) -> Carton {
  if @number > last { Carton { ..self, lot } } else { self }
}

fn Carton.found_at(self, place: Place) -> Carton {
  var overtaken = @overtaken.map(each => each.after_finding(place, @place))
  if @move is some(move) {
    // This is the first finding since that move, so a miss counts at once.
    overtaken.push(Overtaken { move, miss: :counted }.after_finding(place, @place))
  }

  Carton { number: @number, lot: @lot, place, overtaken }
}

fn Overtaken.after_finding(self, place: Place, last_known: Place) -> Overtaken {
  is_at_source = place == @move.job.source()
  seems_made = place == @move.job.target() or (@seems_made and not is_at_source)
  miss: Miss? = match @miss {
    some(earlier) if place == last_known => earlier
    _ if is_at_source => :uncounted
    else => none
  }

  Overtaken { move: @move, seems_made, miss }
}

fn Overtaken.after_missed(self, number: Int) -> Overtaken {
  if @move.number == number and @miss is not none {
    Overtaken { ..self, miss: :counted }
  } else {
    self
  }
}
