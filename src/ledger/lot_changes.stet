// The operator's `newlot`, which is late if it names a carton before the latest.
part of ledger

fn Ledger.change_lot(edit self, change: LotChange, origin: Origin) {
  // An uncertain carton holds up a fresh change, and no other is refused for that reason.
  claim if origin is :fresh and would_pass_on_uncertain(old self, change) {
    fails
  } else {
    never (fails Refusal.locate_first)
  }

  if change.after_carton is some(last) and last < @last_carton {
    return @change_lot_late(last, change.load_size, origin)
  }

  @check_load_size(change.load_size)
  @lots.change(change, @last_carton)
}

// Ends the open lot after carton `last`, and passes the later cartons to the next.
fn Ledger.change_lot_late(edit self, last: Positive, load_size: Int?, origin: Origin) {
  // The order matters: the operator isn't sent to locate a carton if one of the first two fails.
  @check_later_cartons(last)
  @check_load_size(load_size)
  if origin is :fresh and @has_uncertain_after(last) { fail Refusal.locate_first }
  @check_pallets(last, load_size)

  open = @lots.open_number()
  @lots.split(@cartons.count(carton => carton.number > last), load_size)
  @cartons = @cartons.map(carton => carton.after_split(last, open + 1))
  proof counts_passed_cartons(old @cartons, @cartons, last, open)
  proof passed_cartons_fit(old @lots, @lots, old @cartons, @cartons, last, load_size)
}

// Fails if a carton after `last` has left, or the open lot has had none up to `last`.
fn Ledger.check_later_cartons(self, last: Positive) {
  claim every carton in @cartons {
    if succeeds {
      carton.lot <= @lots.all.size and (carton.number <= last or carton.lot == @lots.all.size)
    }
  }

  if @highest_gone > last { fail Refusal.carton_gone }

  // All the later cartons are here. So this is whether the open lot began after that one.
  open = @lots.open_number()
  later = @cartons.count(carton => carton.number > last)
  if later == @lots.get(open).arrived
      or @cartons.any(carton => carton.number > last and carton.lot != open) {
    fail Refusal.before_lot
  }
}

fn Ledger.check_load_size(self, load_size: Int?) {
  if load_size is some(size) and not (1 <= size <= @layout.load_size) { fail Refusal.wrong_load }
}

// An uncertain carton may be on any pallet, even one that has left.
fn Ledger.has_uncertain_after(self, last: Positive) -> Bool {
  not @is_running() and @cartons.any(carton => carton.number > last and carton.is_uncertain())
}

// Fails if passing on the cartons after `last` could leave a pallet mixed, or over its load.
fn Ledger.check_pallets(self, last: Positive, load_size: Int?) {
  claim every bay: Positive {
    if succeeds {
      can_split(@cartons, :bay(bay), last, @lots.all.size, load_size)
    }
  }

  // A fresh change can harm only a pallet that a later carton occupies. But the first to fail gives
  // the reason, and the other places that the cartons name decide which that is.
  places = Set.of(@cartons.flat_map(carton => carton.places_named()))
  prove every carton in @cartons {
    places.has(carton.place) and places.has(carton.destination())
  }

  for place in places {
    if place is :bay(_) { @check_pallet(place, last, load_size) }
  }
}

fn Ledger.check_pallet(self, place: Place, last: Positive, load_size: Int?) {
  claim if succeeds { can_split(@cartons, place, last, @lots.all.size, load_size) }

  later = @cartons.count(carton => carton.number > last and carton.may_be_at(place))
  has_earlier = @cartons.any(carton => {
    carton.number <= last and carton.lot == @lots.open_number() and carton.may_be_at(place)
  })

  if later > 0 and has_earlier { fail Refusal.splits_pallet }
  if load_size is some(size) and later > size { fail Refusal.overfills }
}
