// Where a carton has room, and which loads may be wrapped.
part of ledger

pub fn Ledger.has_room(self, place: Place) -> Bool {
  @cartons.count(carton => carton.occupies(place)) < @layout.capacity(place)
}

// Returns how many of this lot's cartons make a full load.
fn Ledger.load_size(self, lot: Positive) -> Int {
  if @lots.get(lot).load_size is some(size) {
    min(size, @layout.load_size)
  } else {
    @layout.load_size
  }
}

fn Ledger.has_room_for(self, lot: Positive, place: Place) -> Bool {
  capacity = @layout.capacity(place)
  limit = if place is :bay(_) { min(capacity, @load_size(lot)) } else { capacity }
  @cartons.count(carton => carton.occupies(place)) < limit
}

// Lots may mix anywhere but on a pallet.
fn Ledger.would_mix_lots(self, lot: Positive, place: Place) -> Bool {
  place is :bay(_) and @cartons.any(carton => carton.lot != lot and carton.may_be_at(place))
}

// Returns why a carton of this lot can't be sent to this place, or none if it can.
pub fn Ledger.obstacle(self, lot: Positive, place: Place) -> Refusal? {
  if @would_mix_lots(lot, place) { return :other_lot }
  if not @has_room_for(lot, place) { return :no_room }
  if place is :bay(bay) and @cartons.any(carton => carton.move?.job == :wrap(bay)) {
    return :being_wrapped
  }

  none
}

// Whether this bay has a full load, or a part load that its lot has nothing left to add to.
pub fn Ledger.has_ready_load(self, bay: Positive) -> Bool {
  first = @cartons.first_where(carton => carton.rests_at(:bay(bay))) else return false
  lot = first.lot
  @cartons.count(carton => carton.rests_at(:bay(bay))) == @load_size(lot)
    or (@lots.has_ended(lot)
      and not @cartons.any(carton => carton.lot == lot and carton.place is :gate | :pick))
}

// Whether the robot is idle, and no bay can take the oldest carton at the pick spot.
pub fn Ledger.is_robot_stuck(self) -> Bool {
  claim if result and is_wrapper_idle(self) { lacks_a_bay(self) }

  if @open_move(:robot) is not none { return false }
  next = @cartons.first_where(carton => carton.rests_at(:pick)) else return false
  not @has_bay_for(next.lot)
}

fn Ledger.has_bay_for(self, lot: Positive) -> Bool {
  claim every bay: Positive {
    if not result and bay <= @layout.bays and is_wrapper_idle(self) {
      is_taken(self, lot, :bay(bay))
    }
  }

  for at in 0..@layout.bays {
    // With no wrap under way, each bay that was passed over is full or may have another lot's.
    invariant every bay: Positive {
      if bay <= at and is_wrapper_idle(self) { is_taken(self, lot, :bay(bay)) }
    }

    if @obstacle(lot, :bay(at + 1)) is none { return true }
  }

  false
}

fn Ledger.can_wrap(self, bay: Positive) -> Bool {
  place = Place.bay(bay)
  @cartons.any(carton => carton.rests_at(place))
    and @cartons.all(carton => carton.rests_at(place) or not carton.occupies(place))
    and (@has_ready_load(bay) or @is_robot_stuck())
}
