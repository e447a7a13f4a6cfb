// A model of the physical cell, written from README.md's account of the messages. It shares no code
// with the worker, and fails the test at any move that would do harm.
import ../cell { Machine }

pub const pick_size = 2
pub const bays = 2
pub const load_size = 2

data Task { number: Int, cartons: List<Int>, from: Text, to: Text }

data Device {
  highest: Int = 0,  // the highest move number that it has heard of
  // It has forgotten earlier moves, and after a reboot doesn't know how many.
  knows_from: Int? = 0,
  task: Task? = none,
  outcomes: Map<Int, Text> = Map(),
  unreported: List<Int> = [],  // cartons for its sensors to look for at the next stop
}

// A run of one product. The cartons that follow the last run are of one more, which never ends.
pub data Run { last_carton: Int, load: Int }

pub data Plant {
  runs: List<Run> = [],
  places: Map<Int, Text> = Map(),  // gate, pick, bay N, out or floor, by carton
  devices: [Device; 3] = [Device {}, Device {}, Device {}],
  is_button_down: [Bool; 3] = [false; 3],
  moves_heard: Set<Int> = Set(),
  stops_heard: Int = 0,
  most_at_once: Int = 0,
}

pub fn Plant.cartons_at(self, place: Str) -> List<Int> {
  @places.filter_map((carton, at) => if at == place { carton } else { none })
}

// Returns the position of this carton's run.
pub fn Plant.product(self, carton: Int) -> Int { @runs.count(run => run.last_carton < carton) }

pub fn Plant.full_load(self, product: Int) -> Int { @runs.get(product)?.load else load_size }

// Whether every carton of this product has come, and has got past the pick spot.
fn Plant.has_run_out(self, product: Int) -> Bool {
  @runs.get(product) is some(run)
    and @places.size >= run.last_carton
    and (@cartons_at("gate") + @cartons_at("pick")).all(carton => @product(carton) != product)
}

// Brings the next carton to the gate if that's free, and returns the conveyor's announcement.
pub fn Plant.feed(edit self, total: Int) -> List<Text> {
  if @cartons_at("gate").is_empty() and @places.size < total {
    carton = @places.size + 1
    @places[carton] = "gate"
  }

  if @is_moving(:conveyor) { return [] }
  @cartons_at("gate").map(carton => "waiting carton {carton}")
}

pub fn Plant.moves_count(self) -> Int { @moves_heard.size }

pub fn Plant.stops_count(self) -> Int { @stops_heard }

pub fn Plant.is_moving(self, machine: Machine) -> Bool { @devices[Int(machine)].task is not none }

// Takes a line from the worker, and returns the replies. A stop leaves the cartons that were being
// moved at the source, at the target or on the floor, as `luck` decides.
pub fn Plant.receive(edit self, machine: Machine, line: Str, luck: Int) -> List<Text> {
  words = line.words().list()
  if words is ["ping"] { return ["pong"] }
  number = words[1].to_int() else panic("no number: {line}")
  edit device = @devices[Int(machine)]
  is_new = number > device.highest
  device.highest = max(device.highest, number)
  knows_from = device.knows_from else (if words[0] == "move" { number } else { number + 1 })
  device.knows_from = knows_from

  match words[0] {
    "move" => {
      expect @moves_heard.add(number)
      if is_new { @begin(machine, number, words[2..]) }
      []
    }
    "ask" => {
      if device.task?.number == number { return ["busy {number}"] }
      unheard: Text = if number >= knows_from { "skipped" } else { "failed" }
      ["{device.outcomes.get(number) else unheard} {number}"]
    }
    "stop" => {
      @stops_heard += 1
      var replies = @jam(machine, luck)
      replies.push("stopped {@devices[Int(machine)].highest}")
      for carton in replace(edit @devices[Int(machine)].unreported, []) {
        place = @places[carton]
        if place != "floor" { replies.push("found carton {carton} at {place}") }
      }

      replies
    }
    else => panic("not a command: {line}")
  }
}

fn Plant.begin(edit self, machine: Machine, number: Int, job: [Str]) {
  (cartons, from, to): (List<Int>, Text, Text) = match (machine, job) {
    (:conveyor, ["deliver", "carton", carton]) => ([carton.to_int() else 0], "gate", "pick")
    (:robot, ["stack", "carton", carton, "in", "bay", bay]) =>
      ([carton.to_int() else 0], "pick", "bay {bay}")
    (:wrapper, ["wrap", "bay", bay]) => (@cartons_at("bay {bay}"), "bay {bay}", "out")
    else => panic("{machine} can't {job}")
  }

  expect not @is_moving(machine)
  expect cartons.all(carton => @places.get(carton) == from)  // No carton is moved twice.
  product = @product(cartons[0])
  match machine {  // Nothing goes to a full spot, and only a full load or a run's last is wrapped.
    :conveyor => expect @cartons_at(to).size < pick_size
    :robot => {
      expect @cartons_at(to).size < @full_load(product) and 1 <= (job[5].to_int() else 0) <= bays
      expect @cartons_at(to).all(carton => @product(carton) == product)
      expect @devices[Int(Machine.wrapper)].task?.from != to
    }
    :wrapper => {
      expect cartons.size == @full_load(product) or @has_run_out(product)
      expect @devices[Int(Machine.robot)].task?.to != from
    }
  }

  @devices[Int(machine)].task = Task { number, cartons, from, to }
  @most_at_once = max(@most_at_once, Machine.all.count(each => @is_moving(each)))
}

// Completes the machine's move, if it has one, and returns its report.
pub fn Plant.finish(edit self, machine: Machine) -> List<Text> {
  task = @devices[Int(machine)].task.take() else return []
  for carton in task.cartons { @places[carton] = task.to }
  @devices[Int(machine)].outcomes[task.number] = "done"
  ["done {task.number}"]
}

pub fn Plant.jam(edit self, machine: Machine, luck: Int) -> List<Text> {
  task = @devices[Int(machine)].task.take() else return []
  for carton in task.cartons {
    @places[carton] = match (luck + carton) % 3 {
      0 => task.from
      1 => task.to
      else => "floor"
    }
  }

  @devices[Int(machine)].outcomes[task.number] = "failed"
  if luck % 2 == 0 { @devices[Int(machine)].unreported = task.cartons }
  ["failed {task.number}"]
}

pub fn Plant.button_report(self, machine: Machine) -> Text {
  if @is_button_down[Int(machine)] { "estop" } else { "released" }
}

pub fn Plant.reboot(edit self, machine: Machine, luck: Int) {
  _ = @jam(machine, luck)
  @devices[Int(machine)] = Device { knows_from: none }
}

// Returns what an operator who has looked for this carton would type.
pub fn Plant.finding(self, carton: Int) -> Text {
  place = @places[carton]
  if place == "floor" { "writeoff carton {carton}" } else { "found carton {carton} at {place}" }
}
