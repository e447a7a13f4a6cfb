// A plain model of lots: which one each carton is in, what each machine is told to do, and what
// `lots` shows. It's written from the rules in README.md and NOTES.md, and shares no code with the
// worker. The operator may find any carton anywhere, but the machines never contradict that.

pub const pick_size = 2

// A carton, which is remembered after it has left. While it's on the move, `to` is its target.
pub data Parcel { number: Int, lot: Int, place: Text, to: Text? = none }

pub data LotsModel {
  bays: Int,
  load_size: Int,
  parcels: List<Parcel> = [],
  loads: List<Int?> = [none],  // as they were given, starting with lot 1's
  pending_change: (Int, Int?)? = none,
  is_running: Bool = true,
  last_move: Int = 0,
  latest_moves: Map<Text, Int> = Map(),  // by machine
}

pub fn Parcel.is_in_cell(self) -> Bool { @place != "out" and @place != "written off" }

pub fn LotsModel.last_carton(self) -> Int { @parcels.last()?.number else 0 }

// Returns the cartons that are at this place, or may be.
pub fn LotsModel.at(self, place: Str) -> List<Parcel> {
  @parcels.filter(parcel => parcel.place == place or parcel.to == place)
}

fn LotsModel.full_load(self, lot: Int) -> Int { min(@loads[lot - 1] else @load_size, @load_size) }

fn LotsModel.end_lot(edit self, load: Int?) {
  if not @parcels.any(parcel => parcel.lot == @loads.size) { _ = @loads.pop() }
  @loads.push(load)
  @pending_change = none
}

pub fn LotsModel.new_lot(edit self, after: Int?, load: Int?) {
  carton = after else @last_carton()
  if not (1 <= (load else 1) <= @load_size) { return }
  if carton < @last_carton() { return @end_lot_late(carton, load) }
  if carton == @last_carton() { @end_lot(load) } else { @pending_change = (carton, load) }
}

// Tries the change on a copy, and keeps that if its pallets are all as they should be.
fn LotsModel.end_lot_late(edit self, after: Int, load: Int?) {
  if not @parcels.any(parcel => parcel.lot == @loads.size and parcel.number <= after) { return }
  if @parcels.any(parcel => parcel.number > after and not parcel.is_in_cell()) { return }
  if not @is_running and @parcels.any(parcel => parcel.number > after and parcel.to is not none) {
    return
  }

  var changed = copy self
  changed.end_lot(load)
  for edit parcel in changed.parcels {
    if parcel.number > after { parcel.lot = @loads.size + 1 }
  }

  if changed.bay_names().all(bay => changed.is_sound(changed.at(bay))) { self = changed }
}

fn LotsModel.is_sound(self, pallet: [Parcel]) -> Bool {
  pallet.all(parcel => parcel.lot == pallet[0].lot and pallet.size <= @full_load(parcel.lot))
}

pub fn LotsModel.arrive(edit self, number: Int) {
  if @pending_change is some((after, load)) and number > after { @end_lot(load) }
  @parcels.push(Parcel { number, lot: @loads.size, place: "gate" })
  if @pending_change is some((after, load)) and number == after { @end_lot(load) }
}

pub fn LotsModel.find(edit self, at: Int, place: Str) {
  parcel = @parcels[at]
  if @is_running or not parcel.is_in_cell() { return }
  others = @at(place).filter(other => other.number != parcel.number)
  fits = match place {
    "gate" => others.is_empty()
    "pick" => others.size < pick_size
    "out" | "written off" => true
    else => others.size < @full_load(parcel.lot) and others.all(other => other.lot == parcel.lot)
  }

  if fits { @parcels[at] = Parcel { ..parcel, place, to: none } }
}

pub fn LotsModel.start(edit self) {
  if @parcels.any(parcel => parcel.to is not none) { return }
  @is_running = true
}

fn mover(parcel: Parcel) -> Text? {
  match try parcel.to {
    "pick" => "conveyor"
    "out" => "wrapper"
    else => "robot"
  }
}

pub fn LotsModel.is_busy(self, machine: Str) -> Bool {
  @parcels.any(each => mover(each) == machine)
}

pub fn LotsModel.confirm(edit self, machine: Str) {
  for edit parcel in @parcels {
    if mover(parcel) == machine and parcel.to.take() is some(to) { parcel.place = to }
  }
}

pub fn LotsModel.bay_names(self) -> List<Text> { List.filled_by(@bays, at => "bay {at + 1}") }

// Returns the bays that have a load, starting with the one that has the oldest carton.
fn LotsModel.loaded_bays(self) -> List<Text> {
  @bay_names().filter(bay => not @at(bay).is_empty()).sorted_by(bay => @at(bay)[0].number)
}

fn LotsModel.bay_for(self, lot: Int) -> Text? {
  for bay in @loaded_bays() {
    load = @at(bay)
    if load[0].lot == lot and load.size < @full_load(lot) and load[0].to is none { return bay }
  }

  @bay_names().filter(bay => @at(bay).is_empty()).first()
}

fn LotsModel.is_ready(self, bay: Str) -> Bool {
  load = @at(bay)
  lot = load[0].lot
  is_last = lot < @loads.size and (@at("gate") + @at("pick")).all(other => other.lot != lot)
  load.all(parcel => parcel.to is none) and (load.size == @full_load(lot) or is_last)
}

fn LotsModel.send(edit self, machine: Str, job: Str, parcels: [Parcel], to: Str) -> Text {
  for edit parcel in @parcels {
    if parcels.any(each => each.number == parcel.number) { parcel.to = "{to}" }
  }

  @last_move += 1
  @latest_moves[machine] = @last_move
  "{machine} < move {@last_move} {job}"
}

pub fn LotsModel.send_moves(edit self) -> List<Text> {
  var moves = List<Text>(), has_no_bay = false
  if not @is_running { return moves }

  if not @is_busy("conveyor") and @at("gate") is [parcel] and @at("pick").size < pick_size {
    moves.push(@send("conveyor", "deliver carton {parcel.number}", [parcel], "pick"))
  }

  if not @is_busy("robot") and @at("pick").filter(each => each.to is none) is [parcel, ..] {
    if @bay_for(parcel.lot) is some(bay) {
      moves.push(@send("robot", "stack carton {parcel.number} in {bay}", [parcel], bay))
    } else {
      has_no_bay = true
    }
  }

  if not @is_busy("wrapper") {
    ready = @loaded_bays().filter(bay => @is_ready(bay))
    candidates = if ready.is_empty() and has_no_bay { @loaded_bays() } else { ready }
    if candidates is [bay, ..] { moves.push(@send("wrapper", "wrap {bay}", @at(bay), "out")) }
  }

  moves
}

pub fn LotsModel.lines(self) -> List<Text> { List.filled_by(@loads.size, at => @line(at + 1)) }

fn LotsModel.line(self, lot: Int) -> Text {
  all = @parcels.filter(parcel => parcel.lot == lot)
  inside = all.count(parcel => parcel.is_in_cell())
  wrapped = all.count(parcel => parcel.place == "out")
  lost = all.count(parcel => parcel.place == "written off")
  var state: Text = if lot == @loads.size {
    "open"
  } else if inside > 0 {
    "ended"
  } else {
    "finished"
  }

  if lot == @loads.size and @pending_change is some((after, _)) {
    state = "ends after carton {after}"
  }

  if @loads[lot - 1] is some(load) { state += ", loads of {load}" }
  "lot {lot} ({state}): {all.size} arrived: {inside} in the cell, {wrapped} wrapped, {lost} written off"
}
