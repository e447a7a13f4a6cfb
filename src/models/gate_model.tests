// A plain model of the gate: which cartons have joined the account, and when one is in doubt there.
// It's written from the rules in README.md and NOTES.md, and shares no code with the worker. The
// pick spot always has room, the robot takes nothing from it, and every stop is confirmed at once.

pub data GateModel {
  retries: Int,
  announced: List<Int> = [],  // each number that was new
  joined: Int = 0,            // how many of those are in the account
  used: Int? = none,          // this run's latest announcement, if it was of a used number
  at_pick: List<Int> = [],
  at_gate: Int? = none,
  excused: List<Int> = [],  // the announcements before that carton was found there
  is_in_doubt: Bool = false,
  is_moving: Bool = false,
  has_failed: Bool = false,
  is_running: Bool = true,
  last_move: Int = 0,
  skips: Int = 0,
}

pub fn GateModel.highest(self) -> Int { @announced.max() else 0 }

pub fn GateModel.in_cell(self) -> List<Int> {
  (if @at_gate is some(carton) { @at_pick + [carton] } else { @at_pick }).sorted()
}

pub fn GateModel.announce(edit self, carton: Int) {
  if carton > @highest() { @announced.push(carton) }
  @used = if @at_gate == carton or @announced[@joined..].has(carton) { none } else { carton }
}

pub fn GateModel.hear_done(edit self) {
  @at_pick.push(@at_gate.take() else panic("nothing is being delivered"))
  @is_moving = false
  @skips = 0
}

pub fn GateModel.hear_skipped(edit self) {
  if @has_failed { return }
  @is_moving = false
  @skips += 1
  if @skips > @retries { @is_running = false }
}

pub fn GateModel.hear_failed(edit self) {
  @has_failed = true
  @is_running = false
}

// The place is "gate", "pick" or "out".
pub fn GateModel.find(edit self, carton: Int, place: Str) {
  if @is_running or not @in_cell().has(carton) { return }
  if place == "gate" and @at_gate is some(other) and other != carton { return }

  @at_pick.retain(each => each != carton)
  if @at_gate == carton {
    @at_gate = none
    @is_moving = false
    @is_in_doubt = false
  }

  if place == "pick" { @at_pick.push(carton) }
  if place == "gate" {
    @at_gate = carton
    @excused = copy @announced
  }
}

pub fn GateModel.start(edit self) {
  if @is_running or @is_moving or @is_in_doubt { return }
  @is_running = true
  @skips = 0
}

// This follows each report and order.
pub fn GateModel.look_at_gate(edit self) {
  if @at_gate is none and @announced.get(@joined) is some(next) {
    @at_gate = next
    @joined += 1
    @excused = []
  }

  if @at_gate is some(carton)
      and not @is_moving
      and @announced.any(later => later > carton and not @excused.has(later)) {
    @is_in_doubt = true
    @is_running = false
  }
}

pub fn GateModel.send_moves(edit self) -> List<Text> {
  carton = @at_gate else return []
  if not @is_running or @is_moving { return [] }
  @is_moving = true
  @has_failed = false
  @last_move += 1
  ["conveyor < move {@last_move} deliver carton {carton}"]
}
