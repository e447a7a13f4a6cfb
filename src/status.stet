// Describes the cell to its operator.
import ./cell { Machine, Place, Positive }
import ./ledger { Carton, Cause, Ledger, Objection, Witness }
import ./lots { LotChange, Lots }

// Says whether the cell is running, and if it isn't, what the restart is waiting for.
pub fn headline(ledger: Ledger) -> Text {
  cause = ledger.stop else return "running"
  moving = Machine.all.filter(machine => not ledger.halted.has(machine))
  uncertain = ledger.uncertain()
  var needs = List<Text>()
  if buttons_down(ledger) is some(buttons) { needs.push(buttons) }
  if not moving.is_empty() {
    needs.push("waiting for {names(moving)} to halt")
  } else if not uncertain.is_empty() {
    needs.push("uncertain cartons: {numbers(uncertain)}")
  } else if cause is :shutdown {
    needs.push("nothing is uncertain")
  }

  if needs.is_empty() { needs.push("ready to start") }
  "stopped ({describe_cause(cause)}); {needs.join("; ")}"
}

// Names the machines whose buttons are down, if there are any.
pub fn buttons_down(ledger: Ledger) -> Text? {
  machines = Machine.all.filter(machine => ledger.buttons_down.has(machine))
  if machines.is_empty() { none } else { "buttons down: {names(machines)}" }
}

fn names(machines: [Machine]) -> Text { machines.map(machine => machine.name).join(", ") }

// Returns the headline, the totals and a line for each group of cartons that have the same story.
// If the conveyor's latest announcement was of a used number, a last line says so.
pub fn report(ledger: Ledger, used_number: Positive?) -> List<Text> {
  var lines: List<Text> = [headline(ledger), "  {totals(ledger)}"]
  for story, cartons in ledger.cartons.group_by(carton => whereabouts(carton)) {
    lines.push("  {story}: {numbers(cartons)}")
  }

  if used_number is some(carton) { lines.push("  {number_used(carton)}") }
  lines
}

pub fn gate_taken(announced: Positive, resting: Positive) -> Text {
  "conveyor announces carton {announced}, but carton {resting} should be at the gate"
}

pub fn number_used(carton: Positive) -> Text {
  "conveyor announces carton {carton}, but that number has been used"
}

pub fn totals(ledger: Ledger) -> Text {
  counts(ledger.arrived, ledger.cartons.size, ledger.wrapped, ledger.written_off)
}

fn counts(arrived: Int, in_cell: Int, wrapped: Int, written_off: Int) -> Text {
  "{arrived} arrived: {in_cell} in the cell, {wrapped} wrapped, {written_off} written off"
}

// This is a single notice, since a long log may have more lots than the screen's backlog holds.
pub fn lots_report(lots: Lots) -> Text {
  List.filled_by(lots.all.size, at => lot_line(lots, at + 1)).join("\n")
}

pub fn lot_line(lots: Lots, number: Positive) -> Text {
  lot = lots.get(number)
  load: Text = if lot.load_size is some(size) { ", loads of {size}" } else { "" }
  cartons = counts(lot.arrived, lot.in_cell(), lot.wrapped, lot.written_off)
  "lot {number} ({lot_state(lots, number)}{load}): {cartons}"
}

fn lot_state(lots: Lots, number: Positive) -> Text {
  if lots.is_finished(number) { return "finished" }
  if lots.has_ended(number) { return "ended" }
  if lots.pending_change?.after_carton is some(carton) {
    "ends after carton {carton}"
  } else {
    "open"
  }
}

// Says what came of a change that has just been accepted.
pub fn lot_change(ledger: Ledger, was_open: Positive, change: LotChange) -> Text {
  lots = ledger.lots
  load: Text = if change.load_size is some(size) { " with loads of {size}" } else { "" }
  if lots.pending_change?.after_carton is some(carton) {
    "accepted: lot {was_open} ends after carton {carton}, and the next opens{load}"
  } else if lots.has_ended(was_open) {
    passed = ledger.cartons.filter(carton => carton.lot == lots.open_number())
    cartons: Text = if passed.is_empty() { "" } else { "; its cartons: {numbers(passed)}" }
    "accepted: lot {was_open} has ended, and lot {lots.open_number()} is open{load}{cartons}"
  } else {
    "accepted: lot {was_open} has had no carton, and stays open{load}"
  }
}

pub fn finding(carton: Int, place: Place, witness: Witness) -> Text {
  who = match witness {
    :operator => "operator"
    :sensor(machine) => "{machine}'s sensor"
  }

  if place is :written_off {
    "{who} wrote off carton {carton}"
  } else {
    "{who} found carton {carton} at {place}"
  }
}

fn whereabouts(carton: Carton) -> Text {
  account: Text = if carton.move is some(move) {
    "between {carton.place} and {move.job.target()} (move {move.number})"
  } else if carton.is_disputed {
    "found at {carton.place}, but confirmed as moved"
  } else {
    "at {carton.place}"
  }

  if not carton.is_contradicted() { return account }
  "{account}, but {carton.objections.map(describe_objection).join(" and ")}"
}

pub fn describe_objection(objection: Objection) -> Text {
  match objection {
    :has_it_at(machine, place) => "{machine} has it at {place}"
    :later_carton(machine) => "{machine} has announced a later carton"
  }
}

pub fn numbers(cartons: [Carton]) -> Text { cartons.map(carton => "{carton.number}").join(" ") }

fn describe_cause(cause: Cause) -> Text {
  match cause {
    :startup => "just started"
    :shutdown => "shut down"
    :log_failure => "the log can't be written"
    :emergency => "emergency stop"
    :silence(machine) => "{machine} doesn't answer"
    :skipping(machine) => "{machine} keeps skipping its move"
    :fault(machine) => "{machine} failed a move"
    :dispute => "a late confirmation contradicts a finding"
    :contradiction(machine) => "{machine} contradicts the account"
  }
}
