// The lines that go between the worker, the machines and the operator. README.md explains them.
import ./cell { Move, Place, Positive }
import ./lots { LotChange }

// From the worker to a machine. Only a move sets anything in motion, so it has a type of its own.
pub fn move_line(move: Move) -> Text { "move {move.number} {move.job}\n" }

pub type Control = ask(move: Positive) | stop(last_move: Int) | ping

pub fn Control.line(self) -> Text {
  match self {
    :ask(number) => "ask {number}\n"
    :stop(number) => "stop {number}\n"
    :ping => "ping\n"
  }
}

// From a machine to the worker.
pub type Report =
  | waiting(carton: Positive)
  | done(move: Positive)
  | busy(move: Positive)
  | skipped(move: Positive)
  | failed(move: Positive)
  | stopped(last_move: Int)
  | found(carton: Positive, place: Place)
  | estop
  | released  // Its emergency stop button is up.
  | pong

pub fn parse_report(line: Str) -> Report? {
  words = line.words().list()
  match words {
    ["waiting", "carton", carton] => :waiting(try parse_positive(carton))
    ["done", move] => :done(try parse_positive(move))
    ["busy", move] => :busy(try parse_positive(move))
    ["skipped", move] => :skipped(try parse_positive(move))
    ["failed", move] => :failed(try parse_positive(move))
    ["stopped", move] => :stopped(try move.parse_digits(10))
    ["found", "carton", carton, "at", ..] =>
      :found(try parse_positive(carton), try parse_place(words[4..]))
    ["estop"] => :estop
    ["released"] => :released
    ["pong"] => :pong
    else => none
  }
}

// From the operator to the worker. Writing off is locating at `:written_off`.
pub type Order = start | estop | status | lots | quit | locate(Subject, Place) | new_lot(LotChange)

// A load is the uncertain cartons that were last known to be in that bay.
pub type Subject = carton(Positive) | load(bay: Positive)

pub const orders_help = "the orders are start, estop, status, lots, quit, found WHAT at PLACE, writeoff WHAT and newlot [after carton N] [load L]. WHAT is carton N or load BAY, and PLACE is gate, pick, bay N or out. N is 1 or more, and L is from 1 to --load-size"

pub fn parse_order(line: Str) -> Order? {
  lowered = line.lower_ascii()
  words = lowered.words().list()
  match words {
    ["estop", ..] => :estop  // Nothing that's typed after it should keep the cell running.
    ["start"] => :start
    ["status"] => :status
    ["lots"] => :lots
    ["quit"] => :quit
    ["found", kind, number, "at", ..] =>
      :locate(try parse_subject(kind, number), try parse_place(words[4..]))
    ["writeoff", kind, number] => :locate(try parse_subject(kind, number), :written_off)
    ["newlot", "after", "carton", carton, ..] =>
      parse_new_lot(try parse_positive(carton), words[4..])
    ["newlot", ..] => parse_new_lot(none, words[1..])
    else => none
  }
}

fn parse_new_lot(after_carton: Positive?, rest: [Str]) -> Order? {
  match rest {
    [] => :new_lot(LotChange { after_carton })
    ["load", size] => :new_lot(LotChange { after_carton, load_size: try size.parse_digits(10) })
    else => none
  }
}

fn parse_subject(kind: Str, number: Str) -> Subject? {
  match kind {
    "carton" => :carton(try parse_positive(number))
    "load" => :load(try parse_positive(number))
    else => none
  }
}

fn parse_place(words: [Str]) -> Place? {
  match words {
    ["gate"] => :gate
    ["pick"] => :pick
    ["bay", bay] => :bay(try parse_positive(bay))
    ["out"] => :out
    else => none
  }
}

fn parse_positive(word: Str) -> Positive? { Positive.of(try word.parse_digits(10)) }
