// The operator's console: orders on standard input, and notices on standard output. Nobody can
// order an emergency stop without it, so the worker shuts down if either end is closed.
import io
import queue
import streams
import system
import tasks
import ./inbox
import ./messages

pub shared port Screen = queue.Queue<Text> { handle }

pub const backlog = 50_000  // notices

const lines_per_write = 1000
const byte_order_mark = "\u{feff}"

fn screen(take request: queue.Request<Text>) -> queue.Response<Text> { Screen.handle(request) }

pub fn read_orders() {
  post_orders() catch e { inbox.post_event(:notice("the console can't be read: {e}")) }
  inbox.post_event(:order(:quit))
}

fn post_orders() {
  var lines = streams.LineReader.new(system.no_limit)
  while lines.next(next_chunk) {
    text = lines.line().utf8_lossy().trim_prefix(byte_order_mark)
    if messages.parse_order(text) is some(order) {
      inbox.post_event(:order(order))
    } else if not text.is_blank() {
      inbox.post_event(:notice(messages.orders_help))
    }
  }
}

fn next_chunk() -> List<u8>? {
  inbox.give_way()
  io.read_stdin_chunk()
}

// Hands notices to `print_notices` without ever waiting, since a screen that nobody is reading
// mustn't hold up an emergency stop. Those that don't fit are counted.
pub type Notifier { dropped: Int = 0 }

pub fn Notifier.new() -> Notifier { Notifier {} }

pub fn Notifier.show(edit self, notices: [Text]) {
  for notice in notices {
    gap = if @dropped > 0 { "({@dropped} lines weren't shown)\n" } else { "" }
    is_queued = queue.try_put(screen, "{gap}{notice}\n")
    @dropped = if is_queued { 0 } else { @dropped + notice.count("\n") + 1 }
  }
}

// Gives `print_notices` a moment to finish, which cancels this wait.
pub fn finish() {
  queue.close(screen)
  _ = tasks.sleep(2s)
}

pub fn print_notices() {
  while queue.pop_many(screen, lines_per_write) is :ok(lines) {
    io.write_stdout(lines.join("")) catch _ { inbox.post_event(:order(:quit)) }
  }
}
