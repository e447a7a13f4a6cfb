// Passes on each order from the operator, and deals with a change of lot.
part of coordinator

fn Coordinator.obey(edit self, order: Order) {
  claim if order is :estop { @ledger.stop is not none }
  claim identical(@ledger.buttons_down, old @ledger.buttons_down)
  claim if order is not :start or old @ledger.stop is none { upholds_stop(old self, self) }
  claim (old @controls).is_prefix_of(@controls)
  claim restarts_by_order(:order(order), old self, self)
  claim every machine: Machine { keeps_follow_up(old self, self, machine) }

  match order {
    :estop => @record_own(:stopped(:emergency))
    :start => @start()
    :status => @tell_status()
    :lots => @tell(status.lots_report(@ledger.lots))
    :locate(subject, place) => @locate_subject(subject, place)
    :new_lot(change) => @change_lot(change)
    :quit => @shut_down()
  }
}

fn Coordinator.change_lot(edit self, change: LotChange) {
  if @phase is not :working { return @tell("refused: newlot: the worker is shutting down") }
  was_open = @ledger.lots.open_number()
  @record(:new_lot(change)) catch refusal { return @tell("refused: newlot: {refusal.message}") }
  @tell(status.lot_change(@ledger, was_open, change))
}
