// Compares the coordinator with the model of the gate.
import random
import ../cell { Layout, Machine }
import ../coordinator { Bench, layout, patience, running }
import ./gate_model { GateModel }

// Has something happen at the gate, to both the coordinator and the model.
fn Bench.disturb_gate(edit self, edit model: GateModel, edit rng: random.Rng) {
  match rng.below(16) {
    0..=3 => {
      carton = max(model.highest() + rng.below(6) - 3, 1)
      @put("conveyor > waiting carton {carton}")
      model.announce(carton)
    }
    4..=7 => if model.is_moving {
      answer = ["done", "done", "skipped", "failed"][rng.below(4)]
      @put("conveyor > {answer} {model.last_move}")
      match answer {
        "done" => model.hear_done()
        "skipped" => model.hear_skipped()
        else => model.hear_failed()
      }
    }
    8..=11 => if rng.choice(model.announced.last_items(4)) is some(any_carton) {
      carton = if rng.below(2) == 0 { model.at_gate else any_carton } else { any_carton }
      place = ["gate", "pick", "out"][rng.below(3)]
      @put("found carton {carton} at {place}")
      model.find(carton, place)
    }
    12 => match rng.below(3) {
      0 => for line in ["conveyor disconnects", "conveyor connects"] { @put(line) }
      which => {
        @put("estop")
        model.is_running = false
        if which == 1 {
          _ = @play([])
          _ = @crash()
          model.used = none
        }
      }
    }
    else => {
      @put("robot connects")
      @put("robot > stopped {model.last_move}")
      @put("start")
      model.start()
    }
  }

  model.look_at_gate()
  @put("robot disconnects")
  for machine in Machine.all { @put("{machine} > stopped {model.last_move}") }
}

test "whatever is announced, each new carton joins in its turn, and is doubted as the rules say" (
  seed: u64,
) {
  var rng = random.new(seed), model = GateModel { retries: patience.retries }
  var bench = running(Layout { ..layout, pick_size: 1000 })
  for _ in 0..200 {
    for _ in 0..=rng.below(3) { bench.disturb_gate(edit model, edit rng) }
    expect bench.play([]).filter(line => line.contains("< move")) == model.send_moves()

    ledger = bench.cell.ledger
    expect ledger.is_running() == model.is_running and ledger.arrived == model.joined
    expect ledger.cartons.map(carton => Int(carton.number)) == model.in_cell()
    expect ledger.cartons.first_where(carton => carton.place is :gate)?.number == model.at_gate
    expect ledger.uncertain().size == if model.is_moving or model.is_in_doubt { 1 } else { 0 }

    last_line = bench.play(["status"]).last() else panic("no status")
    expect last_line.strip_prefix("  conveyor announces carton ").map(rest => "{rest}")
      == model.used.map(carton => "{carton}, but that number has been used")
  }
}
