// The parts of a palletizing cell, and the jobs that move cartons through it:
//
//     gate --conveyor--> pick --robot--> bay 1, bay 2, ... --wrapper--> out
import json { Json }

pub type Positive = Int where it >= 1

pub type Machine = conveyor | robot | wrapper

// Where a carton can be. Each bay holds one pallet. The last two are outside the cell.
pub type Place = gate | pick | bay(Positive) | out | written_off

pub Place is Json

Place is Shown {
  fn text(self) -> Text {
    match self {
      :gate => "gate"
      :pick => "pick"
      :bay(bay) => "bay {bay}"
      :out => "out"
      :written_off => "written off"
    }
  }
}

pub fn Place.is_outside(self) -> Bool { self is :out | :written_off }

// The sizes of the handoff spots.
pub data Layout { pick_size: Positive, bays: Positive, load_size: Positive }

// Returns how many cartons the cell can hold at this place.
pub fn Layout.capacity(self, place: Place) -> Int {
  match place {
    :gate => 1
    :pick => @pick_size
    :bay(bay) => if bay <= @bays { @load_size } else { 0 }
    :out | :written_off => 0
  }
}

// Whether this machine's sensors can see this place.
pub fn Layout.is_in_reach(self, machine: Machine, place: Place) -> Bool {
  match place {
    :gate => machine is :conveyor
    :pick => machine is :conveyor | :robot
    :bay(bay) => bay <= @bays and machine is :robot | :wrapper
    :out => machine is :wrapper
    :written_off => false
  }
}

pub type Job =
  | deliver(carton: Positive)
  | stack(carton: Positive, bay: Positive)
  | wrap(bay: Positive)

pub Job is Json

Job is Shown {
  fn text(self) -> Text {
    match self {
      :deliver(carton) => "deliver carton {carton}"
      :stack(carton, bay) => "stack carton {carton} in bay {bay}"
      :wrap(bay) => "wrap bay {bay}"
    }
  }
}

pub fn Job.machine(self) -> Machine {
  match self {
    :deliver(_) => :conveyor
    :stack(_, _) => :robot
    :wrap(_) => :wrapper
  }
}

pub fn Job.source(self) -> Place {
  match self {
    :deliver(_) => :gate
    :stack(_, _) => :pick
    :wrap(bay) => :bay(bay)
  }
}

pub fn Job.target(self) -> Place {
  match self {
    :deliver(_) => :pick
    :stack(_, bay) => :bay(bay)
    :wrap(_) => :out
  }
}

// One attempt at a job. A retry is a new move, so a number is only ever sent once.
pub data Move { number: Positive, job: Job }
