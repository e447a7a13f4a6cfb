// The worker's tasks. One owns the coordinator and never waits for anything but its inbox. The
// others wait for the machines, the operator, the disk and signals, so none of those can delay a
// stop.
import cores
import io
import queue
import settings
import sockets
import tasks
import ./console { Notifier, Screen }
import ./coordinator { Actions, Coordinator }
import ./inbox { Inbox }
import ./journal { Journal }
import ./ledger { Entry, Ledger }
import ./links { Links }
import ./messages

pub data Addresses { conveyor: settings.Peer, robot: settings.Peer, wrapper: settings.Peer }

// The coordinator has only one batch on its way to the disk at a time.
shared port Batches = queue.Queue<List<Entry>> { handle }

fn batches(take request: queue.Request<List<Entry>>) -> queue.Response<List<Entry>> {
  Batches.handle(request)
}

// Holds the log between writes, since the closure that makes one can't change what it captures.
locked type LogShelf { log: Journal? }

locked port Shelf = LogShelf { take_out, put_back }

fn LogShelf.take_out(edit self) -> Journal { @log.take() else panic("one write is made at a time") }

fn LogShelf.put_back(edit self, take log: Journal) { @log = log }

// Runs the cell until it has shut down, and returns its ledger. Fails if the log couldn't be
// written, once the machines have been told to halt.
pub fn run(
  take log: Journal,
  cell: Coordinator,
  addresses: Addresses,
  signals: sockets.SignalQueue,
) -> Ledger {
  with Inbox = inbox.new(),
      Batches = queue.Queue<List<Entry>>.new(1),
      Shelf = LogShelf { log },
      Screen = queue.Queue<Text>.new(console.backlog) {
    (failure, ledger) = tasks.all(
      write_batches,
      () => tasks.cancel_when(
        () => coordinate_and_finish(cell, addresses, signals),
        console.print_notices,
      ),
    )
    if failure is some(e) { fail e }
    ledger
  }
}

fn coordinate_and_finish(
  cell: Coordinator,
  addresses: Addresses,
  signals: sockets.SignalQueue,
) -> Ledger {
  timeout = cell.patience.timeout
  ledger = tasks.cancel_when(() => coordinate(cell), () => listen(addresses, timeout, signals))
  inbox.close()
  queue.close(batches)
  console.finish()
  ledger
}

fn listen(addresses: Addresses, timeout: Duration, signals: sockets.SignalQueue) {
  _ = tasks.all(
    () => links.follow(:conveyor, addresses.conveyor, timeout),
    () => links.follow(:robot, addresses.robot, timeout),
    () => links.follow(:wrapper, addresses.wrapper, timeout),
    console.read_orders,
    () => while signals.next() is not none { inbox.post_event(:interrupted) },
  )
}

fn write_batches() -> io.Error? {
  // A batch is reported as saved only once it has been appended, and nothing follows a failure.
  claim before inbox.post_event(event) {
    if event is :saved {
      last Journal.append returned _ and inbox.post_event.calls.size < Journal.append.calls.size
    }
  }

  claim before Journal.append(_, _, _) { Journal.append never failed }

  while queue.pop(batches) is :ok(batch) {
    append_without_blocking(Clock.now(), batch) catch e {
      inbox.post_event(:log_failed)
      return e
    }

    inbox.post_event(:saved)
  }

  none
}

// A plain write that hung would hold up every task, and so an emergency stop.
fn append_without_blocking(at: Moment, batch: List<Entry>) {
  cores.without_blocking(() => {
    var log = Shelf.take_out()
    log.append(at, batch) catch e {
      Shelf.put_back(log)  // It keeps other workers out while this one halts the machines.
      fail e
    }

    Shelf.put_back(log)
  }) catch cores.Interrupted(_) {
    panic("nothing cancels the task that writes the log")
  }
}

fn coordinate(take cell: Coordinator) -> Ledger {
  // Only what the coordinator has just decided is sent, with no event handled in between.
  claim before send(_, actions) {
    last Coordinator.advance returned latest
      and identical(latest, actions)
      and send.calls.size < Coordinator.advance.calls.size
  }

  claim before Coordinator.handle(_, _, _) { send.calls.size == Coordinator.advance.calls.size }
  claim never uses Links.send except [send]

  var machines = Links.new(), notifier = Notifier.new()
  loop {
    // Nothing waits between the last event and the sending, so no stop can arrive in between.
    actions = cell.advance(Clock.monotonic())
    send(edit machines, actions)
    notifier.show(actions.notices)
    if not actions.batch.is_empty() and not queue.try_put(batches, actions.batch) {
      panic("the last batch was saved, so there's room for this one")
    }

    if cell.is_finished() { return cell.ledger }

    for news in inbox.receive(cell.next_deadline()) {
      match news {
        :event(event) => cell.handle(event, Clock.monotonic())
        :link_up(machine, connection) => {
          machines.attach(machine, connection)
          cell.handle(:connected(machine), Clock.monotonic())
        }
      }
    }
  }
}

fn send(edit machines: Links, actions: Actions) {
  // Each line is a control or a move from these actions, and goes to its own machine.
  claim Links.send.calls.size == actions.controls.size + actions.moves.size
  claim before Links.send(_, machine, line) {
    (any pair in actions.controls { pair.0 == machine and line == pair.1.line() })
      or any move in actions.moves {
        move.job.machine() == machine and line == messages.move_line(move)
      }
  }

  for (machine, control) in actions.controls { machines.send(machine, control.line()) }
  for move in actions.moves { machines.send(move.job.machine(), messages.move_line(move)) }
  for machine in actions.hang_ups { machines.hang_up(machine) }
}
