// Compares the coordinator with the model of lots.
import random
import ../cell { Layout, Machine }
import ../coordinator { Bench, running }
import ./lots_model { LotsModel }

fn Bench.confirm_move(edit self, edit model: LotsModel, machine: Machine) {
  if not model.is_running or not model.is_busy(machine.name) { return }
  @put("{machine} > done {model.latest_moves[machine.name]}")
  model.confirm(machine.name)
}

fn Bench.find_parcel(edit self, edit model: LotsModel, at: Int, place: Str) {
  carton = model.parcels[at].number
  @put(
    if place == "written off" {
      "writeoff carton {carton}"
    } else {
      "found carton {carton} at {place}"
    }
  )
  model.find(at, place)
}

// Has something happen to both the coordinator and the model.
fn Bench.do_anything(edit self, edit model: LotsModel, edit rng: random.Rng) {
  inside = List.filled_by(model.parcels.size, at => at).filter(at => model.parcels[at].is_in_cell())
  match rng.below(20) {
    0..=3 => if model.at("gate").is_empty() {
      carton = model.last_carton() + 1 + rng.below(4) / 3
      @put("conveyor > waiting carton {carton}")
      model.arrive(carton)
    }
    4 | 5 => {
      after: Int? = if rng.below(2) == 0 {
        max(model.last_carton() + rng.below(8) - 4, 1)
      } else {
        none
      }

      load: Int? = if rng.below(2) == 0 { rng.below(5) } else { none }
      when = after.map(carton => " after carton {carton}") else ""
      @put("newlot{when}{load.map(size => " load {size}") else ""}")
      model.new_lot(after, load)
    }
    6 => {
      load_size = 1 + rng.below(4)
      if rng.below(2) == 0 and model.bay_names().all(bay => model.at(bay).size <= load_size) {
        @lines = @crash(Layout { ..@cell.ledger.layout, load_size })
        model.load_size = load_size
      } else {
        @put("estop")
      }

      model.is_running = false
    }
    _ if model.is_running => @confirm_move(edit model, Machine.all[rng.below(3)])
    7..=15 => if rng.choice(inside) is some(at) {
      var places = model.bay_names() + ["gate", "pick", "gate", "pick"]
      if rng.below(4) == 0 { places += ["out", "written off"] }
      @find_parcel(edit model, at, places[rng.below(places.size)])
    }
    else => @settle_and_start(edit model)
  }
}

// Finds each carton that was on the move where that move began.
fn Bench.settle_and_start(edit self, edit model: LotsModel) {
  if model.is_running { return }
  for at, parcel in copy model.parcels {
    if parcel.to is not none { @find_parcel(edit model, at, parcel.place) }
  }

  @put("start")
  model.start()
}

// Compares what has just been sent and shown with the model, and has any stop confirmed.
fn Bench.expect_as(edit self, edit model: LotsModel, edit finished: List<Text>) {
  shown = @play([])
  expect shown.filter(line => line.contains("< move")) == model.send_moves()
  _ = @confirm_stop(model.last_move)

  lines = model.lines()
  expect @play(["lots"]) == [lines.join("\n")]
  finished += shown.filter(line => line.starts_with("lot "))
  expect finished.sorted() == lines.filter(line => line.contains("finished")).sorted()
}

test "whatever is ordered or found, lots go as the rules say, and all can be finished" (seed: u64) {
  var rng = random.new(seed), finished = List<Text>()
  sizes = Layout { pick_size: lots_model.pick_size, bays: 1 + rng.below(3), load_size: 3 }
  var bench = running(sizes), model = LotsModel { bays: sizes.bays, load_size: sizes.load_size }
  for _ in 0..300 {
    bench.do_anything(edit model, edit rng)
    bench.expect_as(edit model, edit finished)
  }

  bench.put("newlot")
  model.new_lot(none, none)
  bench.settle_and_start(edit model)
  for step in 0..60 {
    bench.expect_as(edit model, edit finished)
    bench.confirm_move(edit model, Machine.all[step % 3])
  }

  expect bench.cell.ledger.cartons.is_empty() and finished.size == model.loads.size - 1
}
