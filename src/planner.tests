import ./cell { Layout }
import ./ledger { begin, bring_to_bay, bring_to_pick, new_lot, perform, rearrange, running, small }

// Returns a running cell with two bays for loads of two. Cartons 1, 2 and so on are in these bays.
fn stacked_in(bays: [Positive], pick_size: Positive = 1) -> Ledger {
  var ledger = running(Layout { ..small, pick_size })
  for at, bay in bays { bring_to_bay(edit ledger, at + 1, bay) }
  ledger
}

test "an empty cell has no work" { expect next_job(running(), each(Machine.all)) is none }

test "the conveyor waits for room at the pick spot" {
  var ledger = running(Layout { ..small, pick_size: 1 })
  bring_to_pick(edit ledger, 1)
  ledger.apply(:arrived(2))
  expect next_job(ledger, :conveyor) is none
  expect next_job(ledger, :robot) == :stack(1, 1)
}

test "the robot goes on to the next bay while a full load waits for the wrapper" {
  var ledger = stacked_in([1, 1])
  bring_to_pick(edit ledger, 3)
  expect next_job(ledger, :robot) == :stack(3, 2)
  expect next_job(ledger, :wrapper) == :wrap(1)
}

test "the robot finishes its load, even if an earlier bay is free" {
  var ledger = stacked_in([1, 1, 2])
  perform(edit ledger, :wrap(1))
  bring_to_pick(edit ledger, 4)
  expect next_job(ledger, :robot) == :stack(4, 2)
  expect next_job(ledger, :wrapper) is none
}

test "the robot waits when every bay is full, and the oldest load is wrapped first" {
  var ledger = stacked_in([2, 2, 1, 1])
  bring_to_pick(edit ledger, 5)
  expect next_job(ledger, :robot) is none
  expect next_job(ledger, :wrapper) == :wrap(2)
}

test "a new lot takes the lowest empty bay, or waits if there's none" {
  (bays, expected): (List<Positive>, Job?) =
    each(([1], :stack(9, 2)), ([2], :stack(9, 1)), ([1, 2], none))
  var ledger = stacked_in(bays)
  new_lot(edit ledger)
  bring_to_pick(edit ledger, 9)
  expect next_job(ledger, :robot) == expected
}

test "of the ready loads, full or part, the one with the oldest carton goes first" {
  var ledger = stacked_in([2])
  new_lot(edit ledger)
  for carton in 2..=3 { bring_to_bay(edit ledger, carton, 1) }
  expect next_job(ledger, :wrapper) == :wrap(2)
}

// Cartons 1 and 2 are of lot 1, and 3 and 4 are of lot 2, which is open. Findings have left 1 at
// the gate, 2 in bay 2, 3 at the pick spot and 4 in bay 1.
fn jumbled() -> Ledger {
  var ledger = stacked_in([2, 2])
  new_lot(edit ledger)
  for carton in 3..=4 { bring_to_bay(edit ledger, carton, 1) }
  rearrange(edit ledger, [(1, :gate), (3, :pick)])
  ledger
}

test "no load is wrapped early while the robot has a bay or a move" {
  var ledger = jumbled()
  expect next_job(ledger, :robot) == :stack(3, 1) and next_job(ledger, :wrapper) is none

  _ = begin(edit ledger, :stack(3, 1))
  expect next_job(ledger, :wrapper) is none
}

test "if the idle robot has no bay and no load is ready, the oldest is wrapped early" {
  var ledger = jumbled()
  rearrange(edit ledger, [(2, :written_off), (3, :bay(2)), (1, :pick)])
  expect next_job(ledger, :robot) is none and next_job(ledger, :wrapper) == :wrap(2)
}

test "a ready load goes before an older one that isn't, even if the robot has no bay" {
  var ledger = stacked_in([2, 2])
  new_lot(edit ledger)
  bring_to_bay(edit ledger, 3, 1)
  new_lot(edit ledger)
  bring_to_pick(edit ledger, 4)
  rearrange(edit ledger, [(1, :gate)])
  expect ledger.is_robot_stuck() and next_job(ledger, :wrapper) == :wrap(1)
}

test "a load that's being wrapped early isn't topped up" {
  var ledger = stacked_in([1, 2, 2], pick_size: 2)
  new_lot(edit ledger)
  bring_to_pick(edit ledger, 4)
  rearrange(edit ledger, [(1, :gate), (2, :bay(1))])
  expect next_job(ledger, :wrapper) == :wrap(1)

  _ = begin(edit ledger, :wrap(1))
  perform(edit ledger, :deliver(1))
  expect next_job(ledger, :robot) == :stack(1, 2)
  expect begin(edit ledger, :stack(1, 1)) fails :being_wrapped
}
