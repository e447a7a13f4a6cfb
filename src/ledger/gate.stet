// The cartons that the conveyor announces, and how they join the account.
part of ledger

pub fn Ledger.last_announced(self) -> Int { @waiting.last() else @last_carton }

// This is a binary search, since a faulty conveyor can make the line as long as it likes.
pub fn Ledger.is_waiting(self, carton: Positive) -> Bool {
  @waiting.get(@waiting.partition_point(each => each < carton)) == carton
}

fn Ledger.announce(edit self, number: Positive) {
  if number <= @last_announced() { fail Refusal.old_carton }
  @waiting.push(number)
  @is_gate_contested = true
}

fn Ledger.admit(edit self, number: Positive) {
  if number <= @last_carton { fail Refusal.old_carton }
  if @waiting.first() is some(next) and next != number { fail Refusal.out_of_turn }
  if not @has_room(:gate) { fail Refusal.no_room }

  if not @waiting.is_empty() { @waiting.remove(0) }
  @is_gate_contested = not @waiting.is_empty()

  lot = @lots.admit(number)
  @cartons.push(Carton { number, lot, place: :gate })
  @last_carton = number
  @arrived += 1
}
