// How an entry gets into the ledger, and into the queue for the log.
part of coordinator

// Applies the entry and has it logged, or fails with the ledger's refusal. Every stop comes through
// here, even one that the ledger makes by itself at a late `done`.
fn Coordinator.record(edit self, entry: Entry) {
  proved require answers_no_held_move(entry, @last_released)
  claim if succeeds { @unsaved.has(entry) }
  claim if entry is not :restarted or fails { upholds_stop(old self, self) }
  claim if entry is :stopped(_) { @ledger.stop is not none }
  claim every machine: Machine {
    keeps_follow_up(old self, self, machine) or entry == :halted(machine)
  }

  claim if succeeds and entry is :sent(_) { @ledger.stop is none }
  claim if entry is not :pressed(_) | :released(_) {
    identical(@ledger.buttons_down, old @ledger.buttons_down)
  }

  claim if entry is :arrived(_) | :stopped(_) | :contradicted(_, _) {
    keeps_doubts(old @ledger.cartons, @ledger.cartons)
  }

  claim if succeeds and entry is :done(number) {
    every carton in old @ledger.cartons {
      if has_counted_miss(carton, number) and carton.move?.number != number {
        any now in @ledger.cartons { now.number == carton.number and now.is_disputed }
      }
    }
  }

  claim every number in old @ledger.begun {
    if entry is not :done(_) | :skipped(_) and number <= @last_released {
      @ledger.begun.has(number)
    }
  }

  was_running = @ledger.is_running()
  already_told = Machine.all.filter(machine => @owes_halt(machine))
  @ledger.apply(entry)
  @unsaved.push(entry)

  if entry is :stopped(_) or (was_running and not @ledger.is_running()) {
    // A stopped cell holds no moves, so they're taken out before anything else can see it.
    held_moves = replace(edit @held_moves, [])
    @freeze(held_moves, already_told)
  }
}

// This is for an entry that only a bug could have the ledger refuse.
fn Coordinator.record_own(edit self, entry: Entry) {
  proved require answers_no_held_move(entry, @last_released)
  claim if entry is :sent(_) { @ledger.stop is none }
  claim if entry is :stopped(_) { @ledger.stop is not none }

  @record(entry) catch refusal { panic("the ledger refused {entry}: {refusal.message}") }
}

fn Coordinator.is_all_saved(self) -> Bool { @unsaved.is_empty() and not @is_saving }
