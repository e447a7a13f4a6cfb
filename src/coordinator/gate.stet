// The conveyor's announcements, and the carton that's at the gate.
part of coordinator

fn Coordinator.hear_of_carton(edit self, carton: Positive) {
  claim if carton > (old @ledger).last_announced() { @unsaved.has(:announced(carton)) }
  claim upholds_stop(old self, self) and identical(@ledger.buttons_down, old @ledger.buttons_down)

  @used_number = none
  if carton > @ledger.last_announced() {
    @withdraw(:conveyor)  // A move that hasn't gone out can't be what has cleared the gate.
    @record_own(:announced(carton))

    // Each such announcement is shown, though `tend_gate` raises the doubt only once.
    if @ledger.contested_carton() is some(other) { @tell(status.gate_taken(carton, other)) }
  } else if not @ledger.is_awaiting_delivery(carton) {
    @used_number = carton
    @tell(status.number_used(carton))
  }
}

// Even a stopped cell counts the carton, so that the operator can see it and write it off.
fn Coordinator.tend_gate(edit self) {
  claim is_gate_tended(@ledger)
  claim leaves_the_rest(old self, self)
  claim before Ledger.apply(ledger, entry, origin) {
    origin is :fresh and match entry {
      :skipped(number) => number > old @last_released
      :stopped(_) => true
      else => follows_at_gate(entry, ledger)
    }
  }

  if @ledger.waiting_cartons.first() is some(next) and @ledger.is_gate_clear() {
    @record_own(:arrived(next))
  }

  prove leaves_the_rest(old self, self)
  prove @ledger.waiting_cartons.is_empty()
    or any carton in @ledger.cartons { may_be_at_gate(carton) }

  if @ledger.contested_carton() is some(carton) {
    @doubt(carton, :later_carton(:conveyor))
    prove any now in @ledger.cartons { now.number == carton and now.place is :gate }
    prove any now in @ledger.cartons { now.place is :gate and now.objections.size > 0 }
  }
}
