// The lots, and what has become of their cartons. They are numbered from 1, and the last is open.
import ./cell { Place, Positive }

pub data Lot { arrived: Int = 0, wrapped: Int = 0, written_off: Int = 0 }

pub fn Lot.in_cell(self) -> Int { @arrived - @wrapped - @written_off }

pub type Lots { pub readonly all: List<Lot> = [Lot {}] }
  claim not @all.is_empty()

pub fn Lots.new() -> Lots { Lots {} }

pub fn Lots.open_number(self) -> Positive { @all.size }

pub fn Lots.get(self, number: Positive) -> Lot { @all[number - 1] }

// Counts a carton that's joining the account, and returns the number of its lot.
pub fn Lots.admit(edit self) -> Positive {
  number = @open_number()
  @all[number - 1].arrived += 1
  number
}

// Counts a carton of this lot that has left the cell for this place.
pub fn Lots.count_leaving(edit self, number: Positive, place: Place) {
  if place is :out { @all[number - 1].wrapped += 1 } else { @all[number - 1].written_off += 1 }
}
