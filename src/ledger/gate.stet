// The cartons that the conveyor announces, and how they join the account.
part of ledger

pub fn Ledger.last_announced(self) -> Int { @waiting_cartons.last() else @last_carton }

// If a machine has a carton at the gate, the operator may need the room to locate it there.
pub fn Ledger.is_gate_clear(self) -> Bool {
  @has_room(:gate)
    and not @cartons.any(carton => carton.objections.any(each => each.place() == :gate))
}

// Returns the carton that's resting at the gate, if a later announcement counts against it. The
// gate holds one carton, so the conveyor's word on a later one is its word against this one.
pub fn Ledger.contested_carton(self) -> Positive? {
  if not @is_gate_contested { return none }
  @cartons.first_where(carton => carton.rests_at(:gate))?.number
}

// Whether announcing this carton would only repeat that it's waiting to join, or is at the gate.
pub fn Ledger.is_awaiting_delivery(self, number: Positive) -> Bool {
  @is_waiting(number) or @cartons.any(carton => carton.number == number and carton.place is :gate)
}

// This is a binary search, since a faulty conveyor can make the line as long as it likes.
fn Ledger.is_waiting(self, carton: Positive) -> Bool {
  @waiting_cartons.get(@waiting_cartons.partition_point(each => each < carton)) == carton
}

fn Ledger.announce(edit self, number: Positive) {
  if number <= @last_announced() { fail Refusal.old_carton }
  @waiting_cartons.push(number)
  @is_gate_contested = true
}

fn Ledger.admit(edit self, number: Positive) {
  if number <= @last_carton { fail Refusal.old_carton }
  if @waiting_cartons.first() is some(next) and next != number { fail Refusal.out_of_turn }
  if not @has_room(:gate) { fail Refusal.no_room }

  if not @waiting_cartons.is_empty() { @waiting_cartons.remove(0) }
  @is_gate_contested = not @waiting_cartons.is_empty()

  lot = @lots.admit(number)
  @cartons.push(Carton { number, lot, place: :gate })
  @last_carton = number
  @arrived += 1
}
