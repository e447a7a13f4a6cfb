// Why the ledger's rules about lots still hold once a move has been confirmed.
part of ledger

proof fn still_counts_every_carton(
  old_lots: Lots,
  lots: Lots,
  before: [Carton],
  after: [Carton],
  number: Int,
) {
  require counts_every_carton(old_lots, before), has_counted_wrapped(old_lots, lots, before, number)
  require every now in after {
    any was in before { identical(now, was.after_done(number)) }
  }

  require every lot: Int { loses_only_wrapped(before, after, lot, number) }
  claim counts_every_carton(lots, after)

  prove every at, _ in old_lots.all { loses_only_wrapped(before, after, at + 1, number) }
}

proof fn still_keeps_to_loads(
  old_lots: Lots,
  lots: Lots,
  before: [Carton],
  after: [Carton],
  number: Int,
) {
  require keeps_to_loads(old_lots, before), has_counted_wrapped(old_lots, lots, before, number)
  require every now in after {
    not now.place.is_outside() and any was in before { identical(now, was.after_done(number)) }
  }

  require every place: Place {
    after.count(carton => carton.occupies(place)) <= before.count(carton => carton.occupies(place))
  }

  claim keeps_to_loads(lots, after)
}
