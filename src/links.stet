// The TCP connection to each machine.
import json
import net
import settings
import streams
import tasks
import ./cell { Machine }
import ./inbox
import ./messages

const reconnect_delay = 250ms
const max_line_bytes = 1024

// Keeps connecting to the machine and passing on its reports, until the task is canceled.
pub fn follow(machine: Machine, address: settings.Peer, timeout: Duration) {
  // A connection only speaks for its own machine: never for another, the operator or the disk.
  claim before inbox.post_event(event) {
    match event {
      :report(from, _) | :disconnected(from) | :unreachable(from) => from == machine
      :notice(_) => true
      else => false
    }
  }

  var last_problem = ""
  loop {
    read_reports(machine, address) catch e {
      problem = "{machine}: {e}"
      if problem != last_problem { inbox.post_event(:notice(problem)) }
      last_problem = problem
      inbox.post_event(:unreachable(machine))
    }

    // However short the timeout, a shutdown has to have time for a new connection.
    if tasks.sleep(min(reconnect_delay, timeout)) is not :woke { return }
  }
}

// Reads until the connection ends, and fails only if it can't be made.
fn read_reports(machine: Machine, address: settings.Peer) {
  connection = net.connect(address.host, address.port)
  inbox.post(:link_up(machine, connection.id()))

  var lines = streams.LineReader.new_fail_fast(max_line_bytes)
  while (lines.next(() => next_chunk(connection)) catch _ { false }) {
    line = lines.line().utf8_lossy()
    if messages.parse_report(line) is some(report) {
      inbox.post_event(:report(machine, report))
    } else if not line.is_blank() {
      inbox.post_event(:notice("{machine} sent a line that isn't a report: {json.quote(line)}"))
    }
  }

  inbox.post_event(:disconnected(machine))
}

type Closed {}

// Fails at the connection's end, so that a line without its newline is never taken for a whole one.
fn next_chunk(connection: net.Conn) -> List<u8> {
  inbox.give_way()
  connection.next() else fail Closed {}
}

// The sending ends of the connections.
pub type Links { connections: Map<Machine, net.ConnId> = Map() }

pub fn Links.new() -> Links { Links {} }

pub fn Links.attach(edit self, machine: Machine, connection: net.ConnId) {
  @connections[machine] = connection
}

// Sends the line now or never, so no move can wait in a queue here and go out after a stop. A
// machine that doesn't take it is hung up on, and so is asked what it heard when it reconnects.
pub fn Links.send(edit self, machine: Machine, line: Str) {
  // The line is written once, if the machine is attached.
  claim Net.write_some.calls.size == if (old @connections).has(machine) { 1 } else { 0 }
  claim before Net.write_some(_, bytes) { bytes == line.bytes }

  // Nothing can follow a part of a line, and so turn it into some other message.
  claim every Net.write_some(_, _) returned outcome {
    outcome == :sent(line.size) or not @connections.has(machine)
  }

  connection = @connections.get(machine) else return
  if Net.write_some(connection, line) != :sent(line.size) { @hang_up(machine) }
}

pub fn Links.hang_up(edit self, machine: Machine) {
  if @connections.swap_remove(machine) is some(connection) { net.reset(connection) }
}
