import ./cell { Layout, Move }

test "the status follows a stop through to the restart" {
  var ledger = Ledger.new(Layout { pick_size: 2, bays: 1, load_size: 2 })
  ledger.apply(:halted(:robot))
  expect headline(ledger) == "stopped (just started); waiting for conveyor, wrapper to halt"

  for machine in Machine.all { ledger.apply(:halted(machine)) }
  expect headline(ledger) == "stopped (just started); ready to start"

  ledger.apply(:restarted)
  for carton in 1..=2 {
    ledger.apply(:arrived(carton))
    ledger.apply(:sent(Move { number: carton, job: :deliver(carton) }))
    if carton == 1 { ledger.apply(:done(1)) }
  }

  expect headline(ledger) == "running"

  ledger.apply(:stopped(:emergency))
  for machine in Machine.all { ledger.apply(:halted(machine)) }
  expect report(ledger) == [
    "stopped (emergency stop); uncertain cartons: 2",
    "  2 arrived: 2 in the cell, 0 wrapped, 0 written off",
    "  at pick: 1",
    "  between gate and pick (move 2): 2",
  ]
}
