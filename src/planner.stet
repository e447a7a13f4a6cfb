// Proposes each machine's next job. The ledger checks every proposal again before it's sent.
import ./cell { Job, Machine, Positive }
import ./ledger { Ledger }

pub fn next_job(ledger: Ledger, machine: Machine) -> Job? {
  claim if result is some(job) { job.machine() == machine }

  if ledger.open_move(machine) is not none { return none }

  match machine {
    :conveyor => {
      carton = try ledger.cartons.first_where(each => each.rests_at(:gate))
      if ledger.has_room(:pick) { :deliver(carton.number) } else { none }
    }
    :robot => {
      carton = try ledger.cartons.first_where(each => each.rests_at(:pick))
      :stack(carton.number, try bay_to_fill(ledger, carton.lot))
    }
    :wrapper => :wrap(try bay_to_wrap(ledger))
  }
}

// A load that isn't ready is wrapped only when nothing else would ever free a bay for the robot.
fn bay_to_wrap(ledger: Ledger) -> Positive? {
  bays = bays_in_use(ledger)
  if bays.first_where(bay => ledger.has_ready_load(bay)) is some(bay) { return bay }
  if ledger.is_robot_stuck() { bays.first() } else { none }
}

// Returns the bays that have cartons, starting with the one that has the oldest.
fn bays_in_use(ledger: Ledger) -> List<Positive> {
  var bays = List<Positive>()
  for carton in ledger.cartons {
    if carton.place is :bay(bay) { bays.push_unique(bay) }
  }

  bays
}

// The robot finishes a load before it begins another.
fn bay_to_fill(ledger: Ledger, lot: Positive) -> Positive? {
  for bay in bays_in_use(ledger) {
    if ledger.obstacle(lot, :bay(bay)) is none { return bay }
  }

  for bay in 1..=ledger.layout.bays {
    if ledger.obstacle(lot, :bay(bay)) is none { return bay }
  }

  none
}
