// Why the ledger's rules about lots still hold once a move has been confirmed, or a lot is split.
part of ledger

spec fn loses_only_wrapped(before: [Carton], after: [Carton], lot: Int, number: Int) -> Bool {
  before.count(carton => carton.lot == lot)
    == after.count(carton => carton.lot == lot)
      + before.count(carton => carton.lot == lot and carton.leaves_by(number))
}

spec fn has_counted_wrapped(before: Lots, after: Lots, cartons: [Carton], number: Int) -> Bool {
  after.all.size == before.all.size
    and after.all.sum(lot => lot.arrived) == before.all.sum(lot => lot.arrived)
    and after.all.sum(lot => lot.written_off) == before.all.sum(lot => lot.written_off)
    and after.all.sum(lot => lot.wrapped)
      == before.all.sum(lot => lot.wrapped) + cartons.count(carton => carton.leaves_by(number))
    and every at, was in before.all {
      now = after.all[at]
      now.load_size == was.load_size
        and now.arrived == was.arrived
        and now.written_off == was.written_off
        and now.wrapped
          == was.wrapped
            + cartons.count(carton => carton.lot == at + 1 and carton.leaves_by(number))
    }
}

proof fn still_counts_every_carton(
  old_lots: Lots,
  lots: Lots,
  before: [Carton],
  after: [Carton],
  number: Int,
) {
  require counts_every_carton(old_lots, before), has_counted_wrapped(old_lots, lots, before, number)
  require every now in after {
    any was in before { identical(now, was.after_done(number)) }
  }

  require every lot: Int { loses_only_wrapped(before, after, lot, number) }
  claim counts_every_carton(lots, after)

  prove every at, _ in old_lots.all { loses_only_wrapped(before, after, at + 1, number) }
}

proof fn still_keeps_to_loads(
  old_lots: Lots,
  lots: Lots,
  before: [Carton],
  after: [Carton],
  number: Int,
) {
  require keeps_to_loads(old_lots, before), has_counted_wrapped(old_lots, lots, before, number)
  require every now in after {
    not now.place.is_outside() and any was in before { identical(now, was.after_done(number)) }
  }

  require every place: Place {
    after.count(carton => carton.occupies(place)) <= before.count(carton => carton.occupies(place))
  }

  claim keeps_to_loads(lots, after)
}

proof fn counts_passed_cartons(before: [Carton], after: [Carton], last: Int, open: Positive) {
  require open < Int.max_value()
  require identical(after, before.map(carton => carton.after_split(last, open + 1)))
  require every was in before { was.lot <= open and (was.number <= last or was.lot == open) }

  spec passed = before.count(carton => carton.number > last)
  claim after.count(carton => carton.lot == open + 1) == passed
  claim after.count(carton => carton.lot == open) + passed
    == before.count(carton => carton.lot == open)
  claim every lot: Int {
    if lot < open {
      after.count(carton => carton.lot == lot) == before.count(carton => carton.lot == lot)
    }
  }
}

proof fn passed_cartons_fit(
  old_lots: Lots,
  lots: Lots,
  before: [Carton],
  after: [Carton],
  last: Int,
  load_size: Int?,
) {
  spec open = old_lots.all.size

  require keeps_to_loads(old_lots, before), keeps_lots_apart(before)
  require lots.all.size == open + 1 and lots.all[open].load_size == load_size
  require every at, was in old_lots.all { lots.all[at].load_size == was.load_size }
  require identical(after, before.map(carton => carton.after_split(last, open + 1)))
  require every was in before { was.lot <= open and (was.number <= last or was.lot == open) }
  require every bay: Positive { can_split(before, :bay(bay), last, open, load_size) }

  claim keeps_to_loads(lots, after)
}
