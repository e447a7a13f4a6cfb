// The lots, and what has become of their cartons. They are numbered from 1, and the last is open.
import json { Json }
import ./cell { Place, Positive }

// What the operator asks for with `newlot`.
pub data LotChange { after_carton: Positive? = none, load_size: Int? = none }

pub LotChange is Json

pub data Lot {
  load_size: Int? = none,  // as the operator gave it
  arrived: Int = 0,
  wrapped: Int = 0,
  written_off: Int = 0,
}

pub fn Lot.in_cell(self) -> Int { @arrived - @wrapped - @written_off }

pub type Lots {
  pub readonly all: List<Lot> = [Lot {}],
  pub readonly pending_change: LotChange? = none,  // until its carton joins the account
}
  claim not @all.is_empty()
  claim every lot in @all { lot.wrapped >= 0 and lot.written_off >= 0 }

  // No lot is dropped, and one that has had a carton keeps the load size that it was given.
  claim every method {
    @all.size >= old @all.size and every at, lot in old @all {
      if lot.arrived > 0 { @all[at].load_size == lot.load_size }
    }
  }

pub fn Lots.new() -> Lots { Lots {} }

pub fn Lots.open_number(self) -> Positive { @all.size }

pub fn Lots.get(self, number: Positive) -> Lot { @all[number - 1] }

pub fn Lots.has_ended(self, number: Positive) -> Bool { number < @open_number() }

pub fn Lots.is_finished(self, number: Positive) -> Bool {
  @has_ended(number) and @get(number).in_cell() == 0
}

// Makes the change now, unless its carton is still to come.
pub fn Lots.change(edit self, change: LotChange, last_carton: Int) {
  if change.after_carton is some(carton) and carton > last_carton {
    @pending_change = change
  } else {
    @open_next(change)
  }
}

// Ends the open lot, and counts this many of its cartons as having arrived in the next instead.
pub fn Lots.split(edit self, cartons: Int, load_size: Int?) {
  @all[@open_number() - 1].arrived -= cartons
  @all.push(Lot { load_size, arrived: cartons })
  @pending_change = none
}

// Counts a carton that's joining the account, and returns the number of its lot.
pub fn Lots.admit(edit self, carton: Positive) -> Positive {
  if @pending_change is some(change) and change.after_carton is some(last) and last < carton {
    @open_next(change)
  }

  number = @open_number()
  @all[number - 1].arrived += 1
  if @pending_change is some(change) and change.after_carton == carton { @open_next(change) }
  number
}

fn Lots.open_next(edit self, change: LotChange) {
  open = @open_number()
  if @get(open).arrived == 0 {
    @all[open - 1].load_size = change.load_size
  } else {
    @all.push(Lot { load_size: change.load_size })
  }

  @pending_change = none
}

// Counts a carton of this lot that has left the cell for this place.
pub fn Lots.count_leaving(edit self, number: Positive, place: Place) {
  if place is :out { @all[number - 1].wrapped += 1 } else { @all[number - 1].written_off += 1 }
}

// Notices each lot as it finishes, without going through all those that finished before.
pub type LotWatch { seen: Size = 0, unfinished: List<Positive> = [] }

// Leaves out the lots that have already finished.
pub fn LotWatch.new(lots: Lots) -> LotWatch {
  var watch = LotWatch {}
  _ = watch.newly_finished(lots)
  watch
}

pub fn LotWatch.newly_finished(edit self, lots: Lots) -> List<Positive> {
  for at in @seen..lots.all.size { @unfinished.push(at + 1) }
  @seen = lots.all.size

  finished = @unfinished.filter(number => lots.is_finished(number))
  @unfinished.retain(number => not lots.is_finished(number))
  finished
}
