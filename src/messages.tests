test "each command is one line" {
  expect move_line(Move { number: 7, job: :deliver(5) }) == "move 7 deliver carton 5\n"
  expect move_line(Move { number: 8, job: :stack(5, 2) }) == "move 8 stack carton 5 in bay 2\n"
  expect move_line(Move { number: 9, job: :wrap(2) }) == "move 9 wrap bay 2\n"
  expect Control.ask(9).line() == "ask 9\n"
  expect Control.stop(0).line() == "stop 0\n"
  expect Control.ping.line() == "ping\n"
}

test "the machines' reports" {
  expect parse_report("waiting carton 5") == :waiting(5)
  expect parse_report("done 7") == :done(7)
  expect parse_report("busy 7") == :busy(7)
  expect parse_report("skipped 7") == :skipped(7)
  expect parse_report("failed 7") == :failed(7)
  expect parse_report("stopped 0") == :stopped(0)
  expect parse_report("found carton 5 at bay 2") == :found(5, :bay(2))
  expect parse_report("pong") == :pong
  expect parse_report("estop") == :estop
  expect parse_report("released") == :released
}

test "a report with a wrong number or word is refused" {
  expect parse_report(each("", "done", "done 0", "done -1", "done 7 8", "done 9223372036854775808"))
    is none
  expect parse_report(each("found carton 5 at", "found carton 5 at bay 0", "start")) is none
}

test "the operator's orders" {
  expect parse_order(each("estop", " ESTOP ", "estop now")) == :estop
  expect parse_order("start") == :start
  expect parse_order("status") == :status
  expect parse_order("lots") == :lots
  expect parse_order("quit") == :quit
  expect parse_order("found carton 5 at gate") == :locate(:carton(5), :gate)
  expect parse_order("found load 2 at out") == :locate(:load(2), :out)
  expect parse_order("writeoff carton 5") == :locate(:carton(5), :written_off)
  expect parse_order(each("start now", "writeoff 5", "found pallet 2 at out")) is none
}

test "a change of lot may have a carton, a load or both, in that order" {
  expect parse_order("newlot") == :new_lot(LotChange {})
  expect parse_order("newlot after carton 9") == :new_lot(LotChange { after_carton: 9 })
  expect parse_order("newlot load 0") == :new_lot(LotChange { load_size: 0 })
  expect parse_order("NewLot after carton 9 load 2")
    == :new_lot(LotChange { after_carton: 9, load_size: 2 })

  wrong = each("2", "after 9", "after carton 0", "load", "load -1", "load 2 after carton 9")
  expect parse_order("newlot {wrong}") is none
}

test "a place reads back as it's shown" (place: Place) {
  expected: Order? = if place is :written_off { none } else { :locate(:carton(1), place) }
  expect parse_order("found carton 1 at {place}") == expected
}
