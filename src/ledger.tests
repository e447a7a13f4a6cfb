// These helpers bring a ledger to the state that a test needs, here and in other modules' tests.
pub const small = Layout { pick_size: 2, bays: 2, load_size: 2 }

pub fn running(layout: Layout = small) -> Ledger {
  var ledger = Ledger.new(layout)
  halt_all(edit ledger)
  ledger.apply(:restarted)
  ledger
}

pub fn halt_all(edit ledger: Ledger) {
  for machine in Machine.all { ledger.apply(:halted(machine)) }
}

pub fn stop_all(edit ledger: Ledger) {
  ledger.apply(:stopped(:emergency))
  halt_all(edit ledger)
}

// Sends the job as the next move, and returns that move's number.
pub fn begin(edit ledger: Ledger, job: Job) -> Positive {
  ledger.apply(:sent(Move { number: ledger.last_move + 1, job }))
  ledger.last_move
}

pub fn perform(edit ledger: Ledger, job: Job) {
  number = begin(edit ledger, job)
  ledger.apply(:done(number))
}

pub fn bring_to_pick(edit ledger: Ledger, carton: Positive) {
  ledger.apply(:arrived(carton))
  perform(edit ledger, :deliver(carton))
}

pub fn bring_to_bay(edit ledger: Ledger, carton: Positive, bay: Positive) {
  bring_to_pick(edit ledger, carton)
  perform(edit ledger, :stack(carton, bay))
}

pub fn find(edit ledger: Ledger, carton: Positive, place: Place) {
  ledger.apply(:located(carton, place, :operator))
}

// Stops the cell, finds each carton at its place, and restarts.
pub fn rearrange(edit ledger: Ledger, findings: [(Positive, Place)]) {
  stop_all(edit ledger)
  for (carton, place) in findings { find(edit ledger, carton, place) }
  ledger.apply(:restarted)
}

pub fn new_lot(edit ledger: Ledger, after_carton: Positive? = none, load_size: Int? = none) {
  ledger.apply(:new_lot(LotChange { after_carton, load_size }))
}

test "cartons go from the gate to a wrapped load" {
  var ledger = running()
  for carton in 1..=2 { bring_to_bay(edit ledger, carton, 1) }
  bring_to_bay(edit ledger, 3, 2)
  perform(edit ledger, :wrap(1))
  expect ledger.cartons == [Carton { number: 3, lot: 1, place: :bay(2) }]
  expect ledger.arrived == 3 and ledger.wrapped == 2
}

test "the pick spot stays full until the robot confirms that it took a carton" {
  var ledger = running()
  for carton in 1..=2 { bring_to_pick(edit ledger, carton) }
  ledger.apply(:arrived(3))
  stacking = begin(edit ledger, :stack(1, 1))
  expect begin(edit ledger, :deliver(3)) fails :no_room

  ledger.apply(:done(stacking))
  perform(edit ledger, :deliver(3))
}

test "nothing is stacked on a full load, or in a bay that isn't there" {
  var ledger = running()
  for carton in 1..=2 { bring_to_bay(edit ledger, carton, 1) }
  bring_to_pick(edit ledger, 3)
  expect begin(edit ledger, :stack(3, each(1, 3))) fails :no_room

  _ = begin(edit ledger, :wrap(1))
  expect begin(edit ledger, :stack(3, 1)) fails :no_room
}

test "a load isn't wrapped until its last carton is confirmed" {
  var ledger = running()
  bring_to_bay(edit ledger, 1, 1)
  bring_to_pick(edit ledger, 2)
  _ = begin(edit ledger, :stack(2, 1))
  expect begin(edit ledger, :wrap(1)) fails :not_ready
}

test "a job is sent again only after its move was skipped" {
  var ledger = running()
  bring_to_pick(edit ledger, 1)
  first = begin(edit ledger, :stack(1, 1))
  expect begin(edit ledger, :stack(1, 1)) fails :machine_busy

  ledger.apply(:skipped(first))
  perform(edit ledger, :stack(1, 1))
  expect begin(edit ledger, :stack(1, 2)) fails :not_ready
}

test "a move is answered once, and its number isn't used again" {
  var ledger = running()
  bring_to_pick(edit ledger, 1)
  expect ledger.apply(each(Entry.done(1), :skipped(1), :done(2))) fails :no_such_move
  expect ledger.apply(:sent(Move { number: 1, job: :stack(1, 1) })) fails :wrong_number
}

test "the gate holds one carton, and carton numbers only rise" {
  var ledger = running()
  ledger.apply(:arrived(7))
  expect ledger.apply(:arrived(8)) fails :no_room

  perform(edit ledger, :deliver(7))
  expect ledger.apply(:arrived(each(6, 7))) fails :old_carton
}

test "announced cartons join in order, and a number below one of them is used" {
  var ledger = running()
  for carton in [3, 5] { ledger.apply(:announced(carton)) }
  expect ledger.apply(:announced(each(2, 3, 4, 5))) fails :old_carton
  expect ledger.apply(:arrived(each(2, 5, 6))) fails :out_of_turn

  ledger.apply(:arrived(3))
  expect ledger.waiting_cartons == [5] and ledger.arrived == 1
}

// Cartons 1 and 2 are being wrapped by move 6, carton 3 stacked by move 7, and carton 4 delivered
// by move 8, when the emergency stop is hit.
fn stopped_with_three_moves() -> Ledger {
  var ledger = running()
  for carton in 1..=2 { bring_to_bay(edit ledger, carton, 1) }
  bring_to_pick(edit ledger, 3)
  ledger.apply(:arrived(4))
  for job in [Job.wrap(1), :stack(3, 2), :deliver(4)] { _ = begin(edit ledger, job) }
  ledger.apply(:stopped(:emergency))
  ledger
}

fn Ledger.uncertain_numbers(self) -> List<Int> { @uncertain().map(carton => Int(carton.number)) }

test "after a stop no move is sent, and late confirmations still count" {
  var ledger = stopped_with_three_moves()
  expect ledger.uncertain_numbers() == [1, 2, 3, 4]

  ledger.apply(:done(8))
  ledger.apply(:skipped(7))
  expect ledger.uncertain_numbers() == [1, 2]
  expect begin(edit ledger, :stack(4, 2)) fails :cell_stopped
}

test "the cell restarts only once every carton is located or written off" {
  var ledger = stopped_with_three_moves()
  halt_all(edit ledger)
  findings: List<Entry> = [
    :located(1, :out, :sensor(:wrapper)),
    :located(2, :written_off, :operator),
    :located(3, :bay(2), :sensor(:robot)),
    :located(4, :gate, :operator),
  ]
  for finding in findings {
    expect ledger.apply(:restarted) fails :uncertain
    ledger.apply(finding)
  }

  ledger.apply(:restarted)
  expect ledger.wrapped == 1 and ledger.written_off == 1 and ledger.cartons.size == 2
  perform(edit ledger, :deliver(4))
}

test "nothing is located, and nothing restarts, while a machine may still be moving" {
  var ledger = stopped_with_three_moves()
  ledger.apply(:halted(:conveyor))
  expect ledger.apply(:located(3, :pick, each(Witness.operator, :sensor(:robot)))) fails :not_halted
  ledger.apply(:located(4, :pick, :sensor(:conveyor)))

  for number in 6..=7 { ledger.apply(:done(number)) }
  expect ledger.apply(:restarted) fails :not_halted
}

test "a sensor only speaks for its own machine's move" {
  var ledger = stopped_with_three_moves()
  halt_all(edit ledger)
  expect ledger.apply(:located(3, :pick, :sensor(:conveyor))) fails :out_of_sight
  expect ledger.apply(
    :located(3, each(Place.bay(1), :written_off), :sensor(:robot))
  ) fails :out_of_sight
}

test "the operator may put a carton anywhere that has room" {
  var ledger = stopped_with_three_moves()
  halt_all(edit ledger)
  expect ledger.apply(:located(4, each(Place.bay(1), :bay(3)), :operator)) fails :no_room
  expect ledger.apply(:located(5, :pick, :operator)) fails :no_such_carton
  ledger.apply(:located(4, :bay(2), :operator))
}

// The same cell, once every carton has been found where its move began, except carton 4.
fn all_located() -> Ledger {
  var ledger = stopped_with_three_moves()
  halt_all(edit ledger)
  for (carton, place) in [(1, Place.bay(1)), (2, :bay(1)), (3, :pick), (4, :pick)] {
    ledger.apply(:located(carton, place, :operator))
  }

  ledger
}

test "a late confirmation that agrees with the operator moves nothing again" {
  var ledger = all_located()
  ledger.apply(:restarted)
  before = copy ledger.cartons
  ledger.apply(:done(8))
  expect ledger.cartons == before and ledger.is_running()
}

test "a late confirmation that contradicts the operator makes its cartons uncertain again" {
  var ledger = all_located()
  ledger.apply(:done(6))
  expect ledger.uncertain_numbers() == [1, 2]
  expect ledger.apply(:restarted) fails :uncertain

  for carton in 1..=2 { ledger.apply(:located(carton, :out, :operator)) }
  ledger.apply(:restarted)
}

test "a contradiction stops a cell that has already restarted" {
  var ledger = all_located()
  ledger.apply(:restarted)
  ledger.apply(:done(7))
  expect ledger.stop == :dispute and ledger.uncertain_numbers() == [3]
}

test "a carton that's found unmoved a second time is still doubted at a late confirmation" {
  var ledger = all_located()
  ledger.apply(:located(3, :pick, :operator))
  ledger.apply(:done(7))
  expect ledger.uncertain_numbers() == [3]
}

// The same cell once it has restarted, and move 9 is trying again to stack carton 3.
fn retrying() -> Ledger {
  var ledger = all_located()
  ledger.apply(:restarted)
  _ = begin(edit ledger, :stack(3, 2))
  ledger
}

test "a carton that has missed two moves is doubted if either is confirmed" {
  var ledger = retrying()
  ledger.apply(:stopped(:emergency))
  halt_all(edit ledger)
  ledger.apply(:located(3, :pick, :operator))
  ledger.apply(:done(each(7, 9)))
  expect ledger.uncertain_numbers() == [3]
}

test "if a move and its retry are both confirmed, in either order, the carton is doubted" {
  var ledger = retrying()
  for number in each([7, 9], [9, 7]) { ledger.apply(:done(number)) }
  expect ledger.stop == :dispute and ledger.uncertain_numbers() == [3]

  halt_all(edit ledger)
  expect ledger.apply(:restarted) fails :uncertain
  ledger.apply(:located(3, :bay(2), :operator))
  ledger.apply(:restarted)
}

test "the sizes can change between runs, if every carton still fits" {
  var ledger = stopped_with_three_moves()
  too_small = each(
    Layout { ..small, pick_size: 1 },
    Layout { ..small, bays: 1 },
    Layout { ..small, load_size: 1 },
  )
  expect ledger.apply(:opened(too_small)) fails :too_small

  ledger.apply(:opened(Layout { ..small, load_size: 3 }))
  expect ledger.layout.load_size == 3 and ledger.stop == :startup
}

fn Ledger.lot_numbers(self) -> List<Int> { @cartons.map(carton => Int(carton.lot)) }

test "a carton belongs to the lot that was open when it arrived" {
  var ledger = running()
  ledger.apply(:arrived(1))
  new_lot(edit ledger, each(none, Positive.of(1)))
  perform(edit ledger, :deliver(1))
  ledger.apply(:arrived(2))
  expect ledger.lot_numbers() == [1, 2]
}

test "a lot that has had no carton keeps its number, and takes the latest load size" {
  var ledger = running()
  new_lot(edit ledger, load_size: 1)
  expect ledger.lots.all.map(lot => lot.load_size) == [1]

  new_lot(edit ledger)
  expect ledger.lots.all.map(lot => lot.load_size) == [none]
}

test "a waiting change is made just after its carton, or just before a higher one" {
  (second, lots, open) = each((2, [1, 1], 1), (3, [1, 1], 2), (4, [1, 2], 2))
  var ledger = running()
  new_lot(edit ledger, after_carton: 3)
  for carton in [1, second] { bring_to_pick(edit ledger, carton) }
  expect ledger.lot_numbers() == lots and ledger.lots.open_number() == open
}

test "a waiting change leaves no empty lot behind if the first carton is a higher one" {
  var ledger = running()
  new_lot(edit ledger, after_carton: 3, load_size: 1)
  ledger.apply(:arrived(4))
  expect ledger.lot_numbers() == [1] and ledger.lots.get(1).load_size == 1
  expect ledger.lots.pending_change is none
}

test "only an accepted change replaces one that's waiting" {
  var ledger = running()
  bring_to_pick(edit ledger, 5)
  new_lot(edit ledger, after_carton: 6)
  expect new_lot(edit ledger, after_carton: 4) fails :before_lot
  expect new_lot(edit ledger, load_size: each(0, 3)) fails :wrong_load
  expect ledger.lots.pending_change == LotChange { after_carton: 6 }

  new_lot(edit ledger)
  bring_to_pick(edit ledger, 6)
  expect ledger.lot_numbers() == [1, 2] and ledger.lots.open_number() == 2
}

// Carton 1, of lot 1, is in bay 1. Carton 2, of lot 2, is at the pick spot.
fn two_lots() -> Ledger {
  var ledger = running()
  bring_to_bay(edit ledger, 1, 1)
  new_lot(edit ledger)
  bring_to_pick(edit ledger, 2)
  ledger
}

test "a carton is neither stacked nor found in a bay that has another lot's" {
  var ledger = two_lots()
  expect begin(edit ledger, :stack(2, 1)) fails :other_lot

  stop_all(edit ledger)
  expect find(edit ledger, 2, :bay(1)) fails :other_lot
  find(edit ledger, 1, :pick)
  find(edit ledger, 2, :bay(1))
}

type Rumor = under_way | seen_by_sensor | confirmed_late

// Leaves a stopped cell in which this carton, from the pick spot, may be in this bay.
fn spread(edit ledger: Ledger, rumor: Rumor, carton: Positive, bay: Positive) {
  if rumor is not :seen_by_sensor { _ = begin(edit ledger, :stack(carton, bay)) }
  stop_all(edit ledger)
  match rumor {
    :under_way => {}
    :seen_by_sensor => ledger.apply(:contradicted(carton, :has_it_at(:robot, :bay(bay))))
    :confirmed_late => {
      find(edit ledger, carton, :pick)
      ledger.apply(:done(ledger.last_move))
    }
  }
}

test "a carton isn't found in a bay that may have another lot's, until that one is located" {
  var ledger = two_lots()
  spread(edit ledger, each(Rumor.all), 2, 2)
  expect find(edit ledger, 1, :bay(2)) fails :other_lot
  find(edit ledger, 2, :pick)
  find(edit ledger, 1, :bay(2))
}

test "a carton in doubt may be at the target of a corrected miss only once that's counted" {
  var ledger = two_lots()
  first = begin(edit ledger, :stack(2, 2))
  rearrange(edit ledger, [(2, :gate), (2, :pick), (1, :gate)])
  spread(edit ledger, :confirmed_late, 2, 1)
  if each(false, true) {
    ledger.apply(:missed(first))
    expect find(edit ledger, 1, :bay(2)) fails :other_lot
  } else {
    find(edit ledger, 1, :bay(2))
  }
}

test "two cartons that a sensor has in each other's bays can still be found where they were" {
  var ledger = two_lots()
  perform(edit ledger, :stack(2, 2))
  stop_all(edit ledger)
  for carton in 1..=2 {
    ledger.apply(:contradicted(carton, :has_it_at(:robot, :bay(3 - carton))))
  }

  for carton in each([1, 2], [2, 1]) { find(edit ledger, carton, :bay(carton)) }
  expect ledger.uncertain_numbers() == []
}

test "a bay holds no more of a lot than its load, or than a later run's load size" {
  (given, load_size) = each((1, 2), (2, 1))
  var ledger = running()
  new_lot(edit ledger, load_size: given)
  bring_to_bay(edit ledger, 1, 1)
  bring_to_pick(edit ledger, 2)
  ledger.apply(:opened(Layout { ..small, load_size }))
  halt_all(edit ledger)
  expect find(edit ledger, 2, :bay(1)) fails :no_room

  ledger.apply(:restarted)
  expect begin(edit ledger, :stack(2, 1)) fails :no_room
  perform(edit ledger, :wrap(1))
}

test "a part load is wrapped once its lot has ended, and has no carton still to stack" {
  var ledger = running()
  new_lot(edit ledger, after_carton: 2)
  bring_to_bay(edit ledger, 1, 1)
  expect begin(edit ledger, :wrap(1)) fails :not_ready

  ledger.apply(:arrived(2))
  for job in [Job.deliver(2), :stack(2, 2)] {
    expect begin(edit ledger, :wrap(1)) fails :not_ready
    number = begin(edit ledger, job)
    expect begin(edit ledger, :wrap(1)) fails :not_ready
    ledger.apply(:done(number))
  }

  for bay in 1..=2 { perform(edit ledger, :wrap(bay)) }
  expect ledger.lots.is_finished(1) and ledger.lots.get(1).wrapped == 2
  expect begin(edit ledger, :wrap(1)) fails :not_ready
}

test "a late change passes on the later cartons, and replaces one that's waiting" {
  var ledger = running()
  bring_to_bay(edit ledger, 10, 1)
  for carton in [20, 30] { bring_to_pick(edit ledger, carton) }
  new_lot(edit ledger, after_carton: 40)
  new_lot(edit ledger, after_carton: each(10, 19), load_size: 1)
  expect ledger.lot_numbers() == [1, 2, 2] and ledger.lots.pending_change is none
  expect ledger.lots.all.map(lot => (lot.arrived, lot.load_size)) == [(1, none), (2, 1)]
}

test "a late change takes nothing from a lot that has ended, and leaves no lot without a carton" {
  var ledger = running()
  for carton in 1..=2 { bring_to_pick(edit ledger, carton) }
  new_lot(edit ledger)
  if each(false, true) { ledger.apply(:arrived(3)) }
  expect new_lot(edit ledger, after_carton: 1) fails :before_lot
}

test "a late change is refused once any later carton has left, in whatever order" {
  var ledger = running()
  for carton in 1..=2 { bring_to_pick(edit ledger, carton) }
  ledger.apply(:arrived(3))
  stop_all(edit ledger)
  place = each(Place.out, :written_off)
  for carton in each([1, 2], [2, 1]) { find(edit ledger, carton, place) }
  expect new_lot(edit ledger, after_carton: 1) fails :carton_gone

  new_lot(edit ledger, after_carton: 2)
  expect ledger.lots.is_finished(1) and ledger.lot_numbers() == [2]
}

test "a late change doesn't split a pallet, from the stack that's sent until the wrap is done" {
  var ledger = running()
  bring_to_bay(edit ledger, 1, 1)
  bring_to_pick(edit ledger, 2)
  stacking = begin(edit ledger, :stack(2, 1))
  expect new_lot(edit ledger, after_carton: 1) fails :splits_pallet

  ledger.apply(:done(stacking))
  expect new_lot(edit ledger, after_carton: 1) fails :splits_pallet

  wrapping = begin(edit ledger, :wrap(1))
  expect new_lot(edit ledger, after_carton: 1) fails :splits_pallet

  ledger.apply(:done(wrapping))
  expect new_lot(edit ledger, after_carton: 1) fails :carton_gone
}

test "a late change passes on a whole pallet, even during its wrap, if it fits the new load" {
  var ledger = running()
  bring_to_bay(edit ledger, 1, 1)
  bring_to_bay(edit ledger, 2, 2)
  bring_to_pick(edit ledger, 3)
  stacking = begin(edit ledger, :stack(3, 2))
  expect new_lot(edit ledger, after_carton: 1, load_size: 1) fails :overfills

  ledger.apply(:done(stacking))
  wrapping = begin(edit ledger, :wrap(2))
  expect new_lot(edit ledger, after_carton: 1, load_size: 1) fails :overfills

  new_lot(edit ledger, after_carton: 1, load_size: 2)
  ledger.apply(:done(wrapping))
  expect ledger.lots.all.map(lot => (lot.arrived, lot.wrapped)) == [(1, 0), (2, 2)]
}

fn refusal_after(edit ledger: Ledger, carton: Positive) -> Refusal? {
  new_lot(edit ledger, after_carton: carton) catch refusal { return refusal }
  none
}

test "a late change waits until a carton that may be on the other lot's pallet is located" {
  (stacked, doubted, reason) = each((1, 2, Refusal.locate_first), (2, 1, :splits_pallet))
  var ledger = running()
  for carton in 1..=2 { bring_to_pick(edit ledger, carton) }
  perform(edit ledger, :stack(stacked, 1))
  spread(edit ledger, each(Rumor.all), doubted, 1)
  expect refusal_after(edit ledger, 1) == reason

  find(edit ledger, doubted, :pick)
  new_lot(edit ledger, after_carton: 1)
}

test "only an older log can have an uncertain carton change lots, within the load it may be in" {
  var ledger = running()
  for carton in 1..=2 { bring_to_bay(edit ledger, carton, carton) }
  bring_to_pick(edit ledger, 3)
  spread(edit ledger, each(Rumor.all), 3, 2)
  expect new_lot(edit ledger, after_carton: 1, load_size: each(1, 2)) fails :locate_first
  expect ledger.apply(
    :new_lot(LotChange { after_carton: 1, load_size: 1 }),
    :replayed,
  ) fails :overfills

  ledger.apply(:new_lot(LotChange { after_carton: 1, load_size: 2 }), :replayed)
  expect ledger.lot_numbers() == [1, 2, 2] and ledger.uncertain_numbers() == [3]
}

test "of two pallets that a late change would harm, the first that a carton names gives the reason" {
  var ledger = running(Layout { ..small, pick_size: 5 })
  for carton in 1..=5 { bring_to_pick(edit ledger, carton) }
  was_bound_for_bay_1 = each(false, true)
  if was_bound_for_bay_1 { _ = begin(edit ledger, :stack(1, 1)) }
  rearrange(edit ledger, [(1, :pick), (2, :bay(2)), (3, :bay(2)), (4, :bay(1)), (5, :bay(1))])
  if was_bound_for_bay_1 {
    expect new_lot(edit ledger, after_carton: 2, load_size: 1) fails :overfills
  } else {
    expect new_lot(edit ledger, after_carton: 2, load_size: 1) fails :splits_pallet
  }
}

test "the operator isn't sent to locate a carton for a change that would still be refused" {
  var ledger = running()
  for carton in 2..=3 { bring_to_bay(edit ledger, carton, 1) }
  bring_to_pick(edit ledger, 4)
  spread(edit ledger, each(Rumor.all), 4, 2)
  expect new_lot(edit ledger, after_carton: 1) fails :before_lot
  expect new_lot(edit ledger, after_carton: 3, load_size: 3) fails :wrong_load

  find(edit ledger, 3, :written_off)
  expect new_lot(edit ledger, after_carton: 2) fails :carton_gone
}

// Cartons 1 and 2 are being wrapped by move 5 when the cell stops.
fn stopped_in_wrap() -> Ledger {
  var ledger = running()
  for carton in 1..=2 { bring_to_bay(edit ledger, carton, 1) }
  _ = begin(edit ledger, :wrap(1))
  stop_all(edit ledger)
  ledger
}

test "a late change waits for a carton that may have left on the old lot's pallet" {
  var ledger = stopped_in_wrap()
  if each(false, true) {
    ledger.apply(:located(1, :out, :sensor(:wrapper)))
  } else {
    ledger.apply(:contradicted(2, :has_it_at(:robot, :pick)))
    ledger.apply(:done(5))
  }

  expect new_lot(edit ledger, after_carton: 1) fails :locate_first
  find(edit ledger, 2, :bay(1))
  new_lot(edit ledger, after_carton: 1)
}

test "a late change may pass on the rest of a pallet whose earlier carton was written off" {
  var ledger = stopped_in_wrap()
  find(edit ledger, 1, :written_off)
  expect new_lot(edit ledger, after_carton: 1) fails :locate_first

  find(edit ledger, 2, :bay(1))
  new_lot(edit ledger, after_carton: 1)
  expect ledger.lot_numbers() == [2]
}

test "a late change waits until the last of a pallet's later cartons is located" {
  var ledger = stopped_in_wrap()
  is_done_in_stop = each(false, true)
  ledger.apply(if is_done_in_stop { :done(5) } else { :skipped(5) })
  ledger.apply(:restarted)
  if not is_done_in_stop { perform(edit ledger, :wrap(1)) }

  for carton in 3..=4 { bring_to_bay(edit ledger, carton, 1) }
  _ = begin(edit ledger, :wrap(1))
  stop_all(edit ledger)
  for carton in 3..=4 {
    expect new_lot(edit ledger, after_carton: 2) fails :locate_first
    find(edit ledger, carton, :bay(1))
  }

  new_lot(edit ledger, after_carton: 2)
  expect ledger.lot_numbers() == [2, 2]
}
