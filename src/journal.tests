import system { FakeDisk }
import ./cell { Move }
import ./ledger { Objection }
import ./lots { LotChange }

with Fs, Disk, FileInfo, FileControl = FakeDisk.new()

const layout = Layout { pick_size: 2, bays: 2, load_size: 2 }

const start: List<Entry> = [
  :opened(layout),
  :halted(:conveyor),
  :halted(:robot),
  :halted(:wrapper),
  :restarted,
]

const delivery: List<Entry> = [:arrived(7), :sent(Move { number: 1, job: :deliver(7) })]

fn append(batches: [List<Entry>]) {
  var opened = open("log", layout)
  for batch in batches { opened.0.append(Moment.epoch(), batch) }
}

fn reopened() -> Ledger { open("log", layout).1 }

test "a move that was logged is still uncertain after a power cut" {
  append([start, delivery])
  Disk.restart(each(0..9))
  expect reopened().uncertain().map(carton => carton.number) == [7]
}

test "a line that a killed worker never synced survives a power cut once it has been replayed" {
  append([start])
  body = json.encode(Batch { at: Moment.epoch(), entries: delivery })
  file = io.open_to_write("log")
  file.add("{checksum(body)} {body}\n")
  expect reopened().last_move == 1  // The next stop will name this move to the machines.

  Disk.restart(each(0..9))
  expect reopened().last_move == 1
}

test "a line is a checksum and JSON" {
  append([start, delivery])
  expect io.read_text("log").lines()[2]
    == `ec578ff6 {"at":"1970-01-01T00:00:00.000Z","entries":[{"arrived":7},{"sent":{"number":1,"job":{"deliver":7}}}]}`
}

test "each kind of objection is written as it always was, and reads back" {
  (objection, saved): (Objection, Str) = each(
    (:has_it_at(:robot, :bay(2)), `{"machine":"robot","place":{"bay":2}}`),
    (:later_carton(:conveyor), `{"machine":"conveyor"}`),
  )
  append([start, [:arrived(7), :stopped(:emergency), :contradicted(7, objection)]])
  expect io.read_text("log").contains("\{\"contradicted\":[7,{saved}]}")
  expect reopened().cartons[0].objections == [objection]
}

test "a last line that's cut off anywhere is dropped, and the log goes on" {
  append([start])
  whole_size = Fs.files["log"].size
  append([delivery])
  full_size = Fs.files["log"].size
  torn_size = each(whole_size..full_size)
  Fs.files["log"].truncate(torn_size)
  expect reopened().cartons.is_empty()

  append([delivery])
  expect reopened().last_move == 1
}

test "damage before the last line is reported, and the log is left alone" (position: u8, flip: u8) {
  append([start, delivery, [:done(1)]])
  damaged_at = header.size + Int(position) % 100
  Fs.files["log"][damaged_at] ^= max(flip, 1)
  before = copy Fs.files["log"]
  expect reopened() fails Unusable.damaged(2)
  expect Fs.files["log"] == before
}

test "a whole line that isn't a batch is never taken for a torn one" {
  append([start])
  body = `{"at":"1970-01-01T00:00:00.000Z","entries":["from_a_later_version"]}`
  io.append_lines("log", "{checksum(body)} {body}\n")
  expect reopened() fails Unusable.damaged(3)
}

test "a log that breaks the rules is refused" {
  append([start, [:done(1)]])
  expect reopened() fails Unusable.impossible(3, :no_such_move)
}

test "a log in which an uncertain carton changed lots still opens" {
  second: List<Entry> = [:done(1), :arrived(8), :sent(Move { number: 2, job: :deliver(8) })]
  append([start, delivery, second, [:stopped(:emergency), :new_lot(LotChange { after_carton: 7 })]])
  expect reopened().uncertain().map(carton => (carton.number, carton.lot)) == [(8, 2)]
}

test "some other file is never taken for a torn log" {
  text = each("", "palletizer log 1", "shopping list\nmilk\n")
  io.save("log", text)
  expect reopened() fails Unusable.not_a_log
  expect io.read_text("log") == text
}

test "two workers can't share a log" {
  _first = open("log", layout)
  expect reopened() fails Unusable.in_use
}

test "a log whose lines have all been altered is refused, and isn't emptied" {
  append([start, delivery, [:done(1)]])
  altered = io.read_text("log").replace("1970-", "1971-")
  io.save("log", altered)
  expect reopened() fails Unusable.damaged(2)
  expect io.read_text("log") == altered
}

// A crash can tear only the last line. Any other was synced, and the cell may have acted on it.
test "whichever lines are damaged, opening the log loses none but the last" (positions: [u8?; 4]) {
  append([start, delivery, [:done(1)], [:stopped(:emergency)]])
  sizes = io.read_text("log").lines().map(line => line.size)
  var end = header.size, last_start = 0
  for at, position in positions {
    size = sizes[at + 1]
    if position is some(offset) { Fs.files["log"][end + Int(offset) % size] = 0 }
    last_start = end
    end += size + 1
  }

  before = copy Fs.files["log"]
  if positions[..3].find_where(position => position is not none) is some(first) {
    expect reopened() fails Unusable.damaged(first + 2)
    expect Fs.files["log"] == before
  } else {
    expect reopened().cartons[0].rests_at(:pick)
    expect Fs.files["log"] == before[..if positions[3] is none { end } else { last_start }]
  }
}
