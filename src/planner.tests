import ./cell { Layout, Move, Place }
import ./lots { LotChange }

// Returns a running cell that has two bays for loads of two, after these jobs.
fn after(jobs: [Job], pick_size: Positive = 1) -> Ledger {
  var ledger = Ledger.new(Layout { pick_size, bays: 2, load_size: 2 })
  for machine in Machine.all { ledger.apply(:halted(machine)) }
  ledger.apply(:restarted)
  perform(edit ledger, jobs)
  ledger
}

fn begin(edit ledger: Ledger, job: Job) {
  if job is :deliver(carton) { ledger.apply(:arrived(carton)) }
  ledger.apply(:sent(Move { number: ledger.last_move + 1, job }))
}

fn perform(edit ledger: Ledger, jobs: [Job]) {
  for job in jobs {
    begin(edit ledger, job)
    ledger.apply(:done(ledger.last_move))
  }
}

fn stacked_in(bays: [Positive]) -> List<Job> {
  var jobs = List<Job>()
  for at, bay in bays { jobs += [:deliver(at + 1), :stack(at + 1, bay)] }
  jobs
}

test "an empty cell has no work" { expect next_job(after([]), each(Machine.all)) is none }

test "the conveyor waits for room at the pick spot" {
  var ledger = after([:deliver(1)])
  ledger.apply(:arrived(2))
  expect next_job(ledger, :conveyor) is none
  expect next_job(ledger, :robot) == :stack(1, 1)
}

test "the robot goes on to the next bay while a full load waits for the wrapper" {
  ledger = after(stacked_in([1, 1]) + [:deliver(3)])
  expect next_job(ledger, :robot) == :stack(3, 2)
  expect next_job(ledger, :wrapper) == :wrap(1)
}

test "the robot finishes its load, even if an earlier bay is free" {
  ledger = after(stacked_in([1, 1, 2]) + [:wrap(1), :deliver(4)])
  expect next_job(ledger, :robot) == :stack(4, 2)
  expect next_job(ledger, :wrapper) is none
}

test "the robot waits when every bay is full, and the oldest load is wrapped first" {
  ledger = after(stacked_in([2, 2, 1, 1]) + [:deliver(5)])
  expect next_job(ledger, :robot) is none
  expect next_job(ledger, :wrapper) == :wrap(2)
}

test "a new lot takes the lowest empty bay, or waits if there's none" {
  (bays, expected): (List<Positive>, Job?) =
    each(([1], :stack(9, 2)), ([2], :stack(9, 1)), ([1, 2], none))
  var ledger = after(stacked_in(bays))
  ledger.apply(:new_lot(LotChange {}))
  perform(edit ledger, [:deliver(9)])
  expect next_job(ledger, :robot) == expected
}

test "of the ready loads, full or part, the one with the oldest carton goes first" {
  var ledger = after(stacked_in([2]))
  ledger.apply(:new_lot(LotChange {}))
  perform(edit ledger, [:deliver(2), :stack(2, 1), :deliver(3), :stack(3, 1)])
  expect next_job(ledger, :wrapper) == :wrap(2)
}

fn find(edit ledger: Ledger, findings: [(Positive, Place)]) {
  ledger.apply(:stopped(:emergency))
  for machine in Machine.all { ledger.apply(:halted(machine)) }
  for (carton, place) in findings { ledger.apply(:located(carton, place, :operator)) }
  ledger.apply(:restarted)
}

// Cartons 1 and 2 are of lot 1, and 3 and 4 are of lot 2, which is open. Findings have left 1 at
// the gate, 2 in bay 2, 3 at the pick spot and 4 in bay 1.
fn jumbled() -> Ledger {
  var ledger = after(stacked_in([2, 2]))
  ledger.apply(:new_lot(LotChange {}))
  perform(edit ledger, [:deliver(3), :stack(3, 1), :deliver(4), :stack(4, 1)])
  find(edit ledger, [(1, :gate), (3, :pick)])
  ledger
}

test "no load is wrapped early while the robot has a bay or a move" {
  var ledger = jumbled()
  expect next_job(ledger, :robot) == :stack(3, 1) and next_job(ledger, :wrapper) is none

  begin(edit ledger, :stack(3, 1))
  expect next_job(ledger, :wrapper) is none
}

test "if the idle robot has no bay and no load is ready, the oldest is wrapped early" {
  var ledger = jumbled()
  find(edit ledger, [(2, :written_off), (3, :bay(2)), (1, :pick)])
  expect next_job(ledger, :robot) is none and next_job(ledger, :wrapper) == :wrap(2)
}

test "a ready load goes before an older one that isn't, even if the robot has no bay" {
  var ledger = after(stacked_in([2, 2]))
  for jobs in [[Job.deliver(3), :stack(3, 1)][..], [Job.deliver(4)]] {
    ledger.apply(:new_lot(LotChange {}))
    perform(edit ledger, jobs)
  }

  find(edit ledger, [(1, :gate)])
  expect ledger.is_robot_stuck() and next_job(ledger, :wrapper) == :wrap(1)
}

test "a load that's being wrapped early isn't topped up" {
  var ledger = after(stacked_in([1, 2, 2]), pick_size: 2)
  ledger.apply(:new_lot(LotChange {}))
  perform(edit ledger, [:deliver(4)])
  find(edit ledger, [(1, :gate), (2, :bay(1))])
  expect next_job(ledger, :wrapper) == :wrap(1)

  for job in [Job.wrap(1), :deliver(1)] {
    ledger.apply(:sent(Move { number: ledger.last_move + 1, job }))
  }

  ledger.apply(:done(ledger.last_move))
  expect next_job(ledger, :robot) == :stack(1, 2)
  expect begin(edit ledger, :stack(1, 1)) fails :being_wrapped
}
