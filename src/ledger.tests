const small = Layout { pick_size: 2, bays: 2, load_size: 2 }

fn running() -> Ledger { Ledger.new(small) }

// Sends the job as the next move, and returns that move's number.
fn Ledger.begin(edit self, job: Job) -> Positive {
  @apply(:sent(Move { number: @last_move + 1, job }))
  @last_move
}

fn Ledger.perform(edit self, job: Job) {
  number = @begin(job)
  @apply(:done(number))
}

fn Ledger.bring_to_pick(edit self, carton: Positive) {
  @apply(:arrived(carton))
  @perform(:deliver(carton))
}

fn Ledger.bring_to_bay(edit self, carton: Positive, bay: Positive) {
  @bring_to_pick(carton)
  @perform(:stack(carton, bay))
}

test "cartons go from the gate to a wrapped load" {
  var ledger = running()
  for carton in 1..=2 { ledger.bring_to_bay(carton, 1) }
  ledger.bring_to_bay(3, 2)
  ledger.perform(:wrap(1))
  expect ledger.cartons == [Carton { number: 3, place: :bay(2) }]
  expect ledger.arrived == 3 and ledger.wrapped == 2
}

test "the pick spot stays full until the robot confirms that it took a carton" {
  var ledger = running()
  for carton in 1..=2 { ledger.bring_to_pick(carton) }
  ledger.apply(:arrived(3))
  stacking = ledger.begin(:stack(1, 1))
  expect ledger.begin(:deliver(3)) fails :no_room

  ledger.apply(:done(stacking))
  ledger.perform(:deliver(3))
}

test "nothing is stacked on a full load, or in a bay that isn't there" {
  var ledger = running()
  for carton in 1..=2 { ledger.bring_to_bay(carton, 1) }
  ledger.bring_to_pick(3)
  expect ledger.begin(:stack(3, each(1, 3))) fails :no_room

  _ = ledger.begin(:wrap(1))
  expect ledger.begin(:stack(3, 1)) fails :no_room
}

test "a load isn't wrapped until its last carton is confirmed" {
  var ledger = running()
  ledger.bring_to_bay(1, 1)
  ledger.bring_to_pick(2)
  _ = ledger.begin(:stack(2, 1))
  expect ledger.begin(:wrap(1)) fails :not_ready
}

test "a job is sent again only after its move was skipped" {
  var ledger = running()
  ledger.bring_to_pick(1)
  first = ledger.begin(:stack(1, 1))
  expect ledger.begin(:stack(1, 1)) fails :machine_busy

  ledger.apply(:skipped(first))
  ledger.perform(:stack(1, 1))
  expect ledger.begin(:stack(1, 2)) fails :not_ready
}

test "a move is answered once, and its number isn't used again" {
  var ledger = running()
  ledger.bring_to_pick(1)
  expect ledger.apply(each(Entry.done(1), :skipped(1), :done(2))) fails :no_such_move
  expect ledger.apply(:sent(Move { number: 1, job: :stack(1, 1) })) fails :wrong_number
}

test "the gate holds one carton, and carton numbers only rise" {
  var ledger = running()
  ledger.apply(:arrived(7))
  expect ledger.apply(:arrived(8)) fails :no_room

  ledger.perform(:deliver(7))
  expect ledger.apply(:arrived(each(6, 7))) fails :old_carton
}
