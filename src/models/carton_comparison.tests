// Compares the coordinator with the model of one carton.
import random
import ../cell { Layout, Machine }
import ../coordinator { Bench, layout, patience, running }
import ./carton_model { CartonModel }

// Has someone say something of carton 1, true or not, to both the coordinator and the model.
fn Bench.say_anything(edit self, edit model: CartonModel, edit rng: random.Rng) {
  place = carton_model.places[rng.below(carton_model.places.size)]
  number = max(model.attempts.size - rng.below(2) * rng.below(4), 1)  // Most are about the latest.
  mover = model.attempts[number - 1].machine
  match rng.below(14) {
    0 => {
      machine = Machine.all[rng.below(3)]
      @put("{machine} > found carton 1 at {place}")
      model.sense(machine, place)
    }
    1..=3 => {
      @put("found carton 1 at {place}")
      model.find(place)
    }
    4..=7 => {
      @put("start")
      model.start()
    }
    8 | 9 => {
      if rng.below(2) == 0 { @put("estop") } else { _ = @crash() }
      model.is_running = false
    }
    10 => {
      @put("{mover} > done {number}")
      model.hear_done(number)
    }
    11 => if rng.below(2) == 0 {
      @put("{mover} > busy {number}")
      model.hear_busy(number)
    } else {
      @put("{mover} > failed {number}")
      model.hear_failed(number)
    }
    else => {
      @put("{mover} > skipped {number}")
      model.hear_skipped(number)
    }
  }
}

test "whoever says what of a carton, it's doubted and moved just as the rules say" (seed: u64) {
  var rng = random.new(seed)
  for _ in 0..20 {
    var bench = running(Layout { ..layout, load_size: 1 })
    var model = CartonModel { retries: patience.retries }
    bench.put("conveyor > waiting carton 1")
    for _ in 0..40 {
      model.send_next_move()
      _ = bench.play([])
      _ = bench.confirm_stop(model.attempts.size)

      ledger = bench.cell.ledger
      expect ledger.is_running() == model.is_running
      expect ledger.last_move == model.attempts.size
      expect ledger.uncertain().is_empty() != model.is_uncertain()
      expect "{ledger.cartons.first()?.place else :out}" == model.place
      bench.say_anything(edit model, edit rng)
    }
  }
}
