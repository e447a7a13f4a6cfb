// How the cell stops, the findings and contradictions in a stop, and the restart.
part of ledger

fn Ledger.open(edit self, layout: Layout) {
  for carton in @cartons {
    for place in [carton.place, carton.destination()] {
      if @cartons.count(each => each.occupies(place)) > layout.capacity(place) {
        fail Refusal.too_small
      }
    }
  }

  @layout = layout
  @halt(:startup)
}

fn Ledger.halt(edit self, cause: Cause) {
  @stop = cause
  @halted = []
}

pub fn Ledger.has_all_halted(self) -> Bool {
  @halted.has(:conveyor) and @halted.has(:robot) and @halted.has(:wrapper)
}

fn Ledger.locate(edit self, number: Positive, place: Place, witness: Witness) {
  if @is_running() { fail Refusal.cell_running }
  at = @cartons.find_where(carton => carton.number == number) else fail Refusal.no_such_carton

  // What is seen while a machine may still be moving is out of date at once.
  match witness {
    :operator => if not @has_all_halted() { fail Refusal.not_halted }
    :sensor(machine) => {
      if not @cartons[at].can_be_sensed(machine, place) { fail Refusal.out_of_sight }
      if not @halted.has(machine) { fail Refusal.not_halted }
      if @cartons[at].is_contradicted() { fail Refusal.needs_operator }
    }
  }

  if place.is_outside() {
    carton = @cartons.remove(at)
    @lots.count_leaving(carton.lot, place)
    @highest_gone = max(@highest_gone, number)
    if place is :out { @wrapped += 1 } else { @written_off += 1 }
  } else {
    carton = @cartons[at]
    is_expected = carton.occupies(place)

    // Without the exception, two doubts could each block the finding that settles the other.
    if @would_mix_lots(carton.lot, place) and not (is_expected and carton.is_in_doubt()) {
      fail Refusal.other_lot
    }

    if not is_expected and not @has_room_for(carton.lot, place) { fail Refusal.no_room }
    @cartons[at] = carton.found_at(place)
    if place is :gate { @is_gate_contested = false }
  }
}

fn Ledger.contradict(edit self, number: Positive, objection: Objection) {
  if @is_running() { fail Refusal.cell_running }
  at = @cartons.find_where(carton => carton.number == number) else fail Refusal.no_such_carton
  @cartons[at].objections.push(objection)
}

fn Ledger.restart(edit self) {
  if @is_running() { fail Refusal.cell_running }
  if not @buttons_down.is_empty() { fail Refusal.button_down }
  if @cartons.any(carton => carton.is_uncertain()) { fail Refusal.uncertain }
  if not @has_all_halted() { fail Refusal.not_halted }
  @stop = none
}
