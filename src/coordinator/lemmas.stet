// Why the rules about an event still hold once the gate has been tended after it.
part of coordinator

// Whether a step has undone nothing that an event had led to.
spec fn leaves_the_rest(before: Coordinator, after: Coordinator) -> Bool {
  upholds_stop(before, after)
    and (every machine: Machine { keeps_follow_up(before, after, machine) })
    and before.unsaved.is_prefix_of(after.unsaved)
    and after.phase == before.phase
    and identical(after.ledger.buttons_down, before.ledger.buttons_down)
    and (every number in before.ledger.begun {
      if number <= before.last_released { after.ledger.begun.has(number) }
    })
    and keeps_doubts(before.ledger.cartons, after.ledger.cartons)
}

// What an event has led to still holds after a step that leaves the rest as it is.
proof fn response_stands(event: Event, before: Coordinator, then: Coordinator, after: Coordinator) {
  require stops_when_told(event, then), tracks_buttons(event, before, then)
  require halts_machines(event, before, then), restarts_by_order(event, before, then)
  require heeds_report(event, before, then), logs_report(event, before, then)
  require then.last_released == before.last_released, leaves_the_rest(then, after)
  claim stops_when_told(event, after)
  claim tracks_buttons(event, before, after)
  claim halts_machines(event, before, after)
  claim restarts_by_order(event, before, after)
  claim heeds_report(event, before, after)
  claim logs_report(event, before, after)
}
