// A plain model of what's known of a single carton, in a cell with two bays and loads of one. It's
// written from the rules in README.md and NOTES.md, and shares no code with the worker. Anyone may
// say anything here, but every stop is confirmed at once.
import ../cell { Machine }

pub const places: List<Text> = ["gate", "pick", "bay 1", "bay 2", "bay 3", "out"]

const reach: List<List<Text>> = [
  ["gate", "pick"],
  ["pick", "bay 1", "bay 2"],
  ["bay 1", "bay 2", "out"],
]

pub data Attempt {
  machine: Machine,
  from: Text,
  to: Text,
  is_answered: Bool = false,
  was_begun: Bool = false,
  was_found_unmoved: Bool = false,
  was_found_moved: Bool = false,
}

pub data CartonModel {
  retries: Int,
  place: Text = "gate",
  attempts: List<Attempt> = [],  // Move 1 is the first.
  under_way: Int? = none,
  is_running: Bool = true,
  skips: Int = 0,
  has_late_done: Bool = false,
  is_contradicted: Bool = false,
}

pub fn CartonModel.has_left(self) -> Bool { @place == "out" }

pub fn CartonModel.is_uncertain(self) -> Bool {
  not @has_left() and (@under_way is not none or @has_late_done or @is_contradicted)
}

pub fn CartonModel.start(edit self) {
  if @is_running or @is_uncertain() { return }
  @is_running = true
  @skips = 0
}

pub fn CartonModel.send_next_move(edit self) {
  if not @is_running or @has_left() or @under_way is not none { return }
  (machine, to): (Machine, Text) = match @place {
    "gate" => (:conveyor, "pick")
    "pick" => (:robot, "bay 1")
    else => (:wrapper, "out")
  }

  @attempts.push(Attempt { machine, from: @place, to })
  @under_way = @attempts.size
}

pub fn CartonModel.find(edit self, place: Str) {
  if @is_running or @has_left() or place == "bay 3" { return }
  for edit attempt in @attempts {
    attempt.was_found_unmoved =
      place == attempt.from or (attempt.was_found_unmoved and place == @place)
    if place == attempt.to { attempt.was_found_moved = true }
    if place == attempt.from { attempt.was_found_moved = false }
  }

  @place = place
  @under_way = none
  @has_late_done = false
  @is_contradicted = false
}

pub fn CartonModel.sense(edit self, machine: Machine, place: Str) {
  attempt = @under_way.map(number => copy @attempts[number - 1])
  if not reach[Int(machine)].has(place) { return }
  if place != @place and attempt?.to != place {
    @contradict()
  } else if attempt?.machine == machine and not @is_contradicted {
    @find(place)
  }
}

fn CartonModel.contradict(edit self) {
  if @has_left() { return }
  @is_contradicted = true
  @is_running = false
}

pub fn CartonModel.hear_done(edit self, number: Int) {
  if replace(edit @attempts[number - 1].is_answered, true) { return }
  attempt = @attempts[number - 1]
  if @under_way is some(current) and @attempts[current - 1].machine == attempt.machine {
    @skips = 0
  }

  if @under_way == number {
    @under_way = none
    if attempt.to != "out" or not @is_contradicted { @place = attempt.to }
  } else if attempt.was_found_unmoved and not @has_left() {
    @has_late_done = true
    @is_running = false
  }
}

pub fn CartonModel.hear_busy(edit self, number: Int) { @attempts[number - 1].was_begun = true }

pub fn CartonModel.hear_failed(edit self, number: Int) {
  @attempts[number - 1].was_begun = true
  if @under_way == number { @is_running = false }
}

pub fn CartonModel.hear_skipped(edit self, number: Int) {
  if @attempts[number - 1].is_answered { return }
  if @attempts[number - 1].was_found_moved { @contradict() }
  if @attempts[number - 1].was_begun { return @hear_failed(number) }

  @attempts[number - 1].is_answered = true
  if @under_way == number {
    @under_way = none
    @skips += 1
    if @skips > @retries { @is_running = false }
  }
}
