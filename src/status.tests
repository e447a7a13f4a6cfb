import ./cell { Layout, Move }
import ./lots { LotChange }

test "the status follows a stop through to the restart" {
  var ledger = Ledger.new(Layout { pick_size: 2, bays: 1, load_size: 2 })
  ledger.apply(:halted(:robot))
  expect headline(ledger) == "stopped (just started); waiting for conveyor, wrapper to halt"

  for machine in Machine.all { ledger.apply(:halted(machine)) }
  expect headline(ledger) == "stopped (just started); ready to start"

  ledger.apply(:restarted)
  for carton in 1..=2 {
    ledger.apply(:arrived(carton))
    ledger.apply(:sent(Move { number: carton, job: :deliver(carton) }))
    if carton == 1 { ledger.apply(:done(1)) }
  }

  expect headline(ledger) == "running"

  ledger.apply(:stopped(:emergency))
  for machine in Machine.all { ledger.apply(:halted(machine)) }
  expect report(ledger, none) == [
    "stopped (emergency stop); uncertain cartons: 2",
    "  2 arrived: 2 in the cell, 0 wrapped, 0 written off",
    "  at pick: 1",
    "  between gate and pick (move 2): 2",
  ]
  expect report(ledger, used_number: 1)
    == report(ledger, none) + ["  conveyor announces carton 1, but that number has been used"]
}

test "each lot has a line with its state, its counts and any load size that was given" {
  var lots = Lots.new()
  _ = lots.admit(1)
  lots.count_leaving(1, :written_off)
  lots.change(LotChange { load_size: 48 }, 1)
  for carton in 2..=3 { _ = lots.admit(carton) }
  lots.count_leaving(2, :out)
  lots.change(LotChange {}, 3)
  lots.change(LotChange { after_carton: 9, load_size: 5 }, 3)
  expect lots_report(lots).lines() == [
    "lot 1 (finished): 1 arrived: 0 in the cell, 0 wrapped, 1 written off",
    "lot 2 (ended, loads of 48): 2 arrived: 1 in the cell, 1 wrapped, 0 written off",
    "lot 3 (ends after carton 9): 0 arrived: 0 in the cell, 0 wrapped, 0 written off",
  ]
}
