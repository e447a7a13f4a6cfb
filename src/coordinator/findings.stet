// What sensors and the operator say of where a carton is, and the doubts that come of it.
part of coordinator

fn Coordinator.hear_sensor(edit self, machine: Machine, number: Positive, place: Place) {
  claim is_heeded(machine, :found(number, place), old self, @ledger)

  match @ledger.cartons.first_where(carton => carton.number == number) {
    some(carton)
      if @ledger.layout.is_in_reach(machine, place) and not carton.is_expected_at(place) =>
        return @doubt(number, :has_it_at(machine, place))
    some(carton) => if carton.place == place and not carton.is_uncertain() { return }
    none => if place is :out { return }
  }

  @locate(number, place, :sensor(machine))
}

fn Coordinator.locate_subject(edit self, subject: Subject, place: Place) {
  match subject {
    :carton(number) => @locate(number, place, :operator)
    :load(bay) => {
      load = @ledger.uncertain().filter(carton => carton.place == :bay(bay))
      if load.is_empty() { @tell("bay {bay} has no uncertain cartons") }
      for carton in load { @locate(carton.number, place, :operator) }
    }
  }
}

fn Coordinator.locate(edit self, carton: Positive, place: Place, witness: Witness) {
  finding = status.finding(carton, place, witness)
  @record(:located(carton, place, witness)) catch refusal {
    return @tell("refused: {finding}: {refusal.message}")
  }

  @tell(finding)
}

// A carton that was found at a wrap's target has left the cell.
fn Coordinator.doubt_if_found_moved(edit self, machine: Machine, number: Positive) {
  claim is_heeded(machine, :skipped(number), old self, @ledger)

  job = @ledger.unanswered[number]
  if job is :deliver(carton) | :stack(carton, _)
      and @ledger.cartons.any(each => each.number == carton and each.seems_moved_by(number)) {
    @doubt(carton, :has_it_at(machine, job.source()))
  }
}

// A machine may repeat its objection until the operator settles it, and it's logged only once.
fn Coordinator.doubt(edit self, carton: Positive, objection: Objection) {
  claim has_objection(@ledger, carton, objection)
  claim leaves_the_rest(old self, self)

  if @ledger.cartons.any(each => each.number == carton and each.objections.has(objection)) {
    return
  }

  if @ledger.is_running() { @record_own(:stopped(:contradiction(objection.machine()))) }
  @record_own(:contradicted(carton, objection))
  @tell("carton {carton} is in doubt: {status.describe_objection(objection)}")
}
