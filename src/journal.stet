// The log of moves on disk. After a header, each line is a batch of entries: a CRC-32 in hex, a
// space and JSON. A line is synced before the next is begun, so a crash can tear only the last.
import crc
import io
import json { Json }
import streams
import system
import ./cell { Layout }
import ./ledger { Entry, Ledger, Refusal }

const header = "palletizer log 1\n"

data Batch { at: Moment, entries: List<Entry> }

Batch is Json { is_saved = true }

pub type Unusable = in_use | not_a_log | damaged(line: Int) | impossible(line: Int, Refusal)

Unusable is Shown {
  fn text(self) -> Text {
    match self {
      :in_use => "another worker is using it"
      :not_a_log => "it isn't a palletizer's log"
      :damaged(line) => "line {line} is damaged"
      :impossible(line, refusal) => "line {line} can't have happened: {refusal.message}"
    }
  }
}

// An open log, which keeps other workers out until it's dropped.
pub unique type Journal {
  file: io.Appender,
  pub readonly dropped_bytes: Int,  // the size of the damaged last line that was cut off, if any
}

// Opens the log, or creates it, and returns it with the ledger that its entries add up to. `layout`
// is only for a log that has none yet.
pub fn open(path: Path, layout: Layout) -> (Journal, Ledger) {
  // All that was replayed is synced before the worker can act on it.
  claim if succeeds { io.Appender.sync returned _ }
  claim before io.Appender.sync(_) { replay returned _ and io.Appender.cut_to returned _ }

  // Both calls follow a link, and `update` keeps a log that another worker has just created.
  if io.stat(path) is none { io.update(path, had => copy (had else header.bytes)) }

  var file = io.open_appender(path, wait: 0s) catch io.Error { reason: :busy, .. } {
    fail Unusable.in_use
  }

  var ledger = Ledger.new(layout)
  end = replay(file.file, edit ledger)
  dropped_bytes = file.size - end
  file.cut_to(end)
  file.sync()  // The last run may have been killed before it synced its last line.
  (Journal { file, dropped_bytes }, ledger)
}

// Applies each whole batch, and returns where the last of them ends.
fn replay(file: io.File, edit ledger: Ledger) -> Size {
  var lines = streams.LineReader.new(system.no_limit), bad_line: Int? = none
  if not file.next_line(edit lines) or lines.line_with_ending() != header.bytes {
    fail Unusable.not_a_log
  }

  var end = lines.at
  while file.next_line(edit lines) {
    // Any line shows that the one before it had been synced, and so wasn't torn by a crash.
    if bad_line is some(line) { fail Unusable.damaged(line) }
    body = checked_body(lines.line_with_ending()) else {
      bad_line = lines.number
      continue
    }

    batch = json.decode<Batch>(body) catch _ { fail Unusable.damaged(lines.number) }
    for entry in batch.entries {
      ledger.apply(entry, :replayed) catch refusal {
        fail Unusable.impossible(lines.number, refusal)
      }
    }

    end = lines.at
  }

  end
}

fn checksum(body: [u8]) -> Text { Int(crc.crc32(0, body)).hex(8) }

// Returns the JSON of a line that's whole and matches its checksum.
fn checked_body(line: [u8]) -> [u8]? {
  (sum, rest) = (try line.strip_suffix("\n")).cut(' ')
  body = try rest
  if sum == checksum(body).bytes { body } else { none }
}

// Adds the entries, all or none. Once this returns, they survive a power cut.
pub fn Journal.append(edit self, at: Moment, take entries: List<Entry>) {
  claim if succeeds {
    @file.size > old @file.size and @file.synced_size == @file.size
  }

  body = json.encode(Batch { at, entries })
  @file.add("{checksum(body)} {body}\n")
  @file.sync()
}
