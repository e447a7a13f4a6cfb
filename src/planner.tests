import ./cell { Layout, Move }
import ./lots { LotChange }

// Returns a running cell that has two bays for loads of two, after these jobs.
fn after(jobs: [Job]) -> Ledger {
  var ledger = Ledger.new(Layout { pick_size: 1, bays: 2, load_size: 2 })
  for machine in Machine.all { ledger.apply(:halted(machine)) }
  ledger.apply(:restarted)
  perform(edit ledger, jobs)
  ledger
}

fn begin(edit ledger: Ledger, job: Job) {
  if job is :deliver(carton) { ledger.apply(:arrived(carton)) }
  ledger.apply(:sent(Move { number: ledger.last_move + 1, job }))
}

fn perform(edit ledger: Ledger, jobs: [Job]) {
  for job in jobs {
    begin(edit ledger, job)
    ledger.apply(:done(ledger.last_move))
  }
}

fn stacked_in(bays: [Positive]) -> List<Job> {
  var jobs = List<Job>()
  for at, bay in bays { jobs += [:deliver(at + 1), :stack(at + 1, bay)] }
  jobs
}

test "an empty cell has no work" { expect next_job(after([]), each(Machine.all)) is none }

test "the conveyor waits for room at the pick spot" {
  var ledger = after([:deliver(1)])
  ledger.apply(:arrived(2))
  expect next_job(ledger, :conveyor) is none
  expect next_job(ledger, :robot) == :stack(1, 1)
}

test "the robot goes on to the next bay while a full load waits for the wrapper" {
  ledger = after(stacked_in([1, 1]) + [:deliver(3)])
  expect next_job(ledger, :robot) == :stack(3, 2)
  expect next_job(ledger, :wrapper) == :wrap(1)
}

test "the robot finishes its load, even if an earlier bay is free" {
  ledger = after(stacked_in([1, 1, 2]) + [:wrap(1), :deliver(4)])
  expect next_job(ledger, :robot) == :stack(4, 2)
  expect next_job(ledger, :wrapper) is none
}

test "the robot waits when every bay is full, and the oldest load is wrapped first" {
  ledger = after(stacked_in([2, 2, 1, 1]) + [:deliver(5)])
  expect next_job(ledger, :robot) is none
  expect next_job(ledger, :wrapper) == :wrap(2)
}

test "a new lot takes the lowest empty bay, or waits if there's none" {
  (bays, expected): (List<Positive>, Job?) =
    each(([1], :stack(9, 2)), ([2], :stack(9, 1)), ([1, 2], none))
  var ledger = after(stacked_in(bays))
  ledger.apply(:new_lot(LotChange {}))
  perform(edit ledger, [:deliver(9)])
  expect next_job(ledger, :robot) == expected
}
