// The palletizer command: reads the options, replays the log and runs the worker.
import cli
import io
import settings
import sockets
import system
import ./cell { Layout, Positive }
import ./coordinator { Coordinator, Patience }
import ./journal
import ./status
import ./worker { Addresses }

// Coordinates a conveyor, a stacking robot and a pallet wrapper. The operator's orders are read
// from standard input: start, estop, status, found, writeoff, newlot, lots and quit.
data Options {
  log: cli.File,            // the log of moves, which is created if it's missing
  conveyor: settings.Peer,  // where the conveyor listens
  robot: settings.Peer,     // where the robot listens
  wrapper: settings.Peer,   // where the wrapper listens
  pick_size: Positive,      // how many cartons the pick spot holds
  bays: Positive,           // how many pallets stand between the robot and the wrapper
  load_size: Positive,      // how many cartons make a full load
  timeout: Timeout = 10s,   // how long a machine or the disk may be silent
  retries: Size = 3,        // how often to follow a move up before stopping the cell
  grace: Timeout = 2m,      // how long a shutdown waits for the moves under way
}

Options is cli.Cli

type Timeout = Duration where it > 0s, "must be more than 0s"

const log_failed = 1
const wrong_options = 2
const cartons_uncertain = 3

fn report(exit_code: u8, message: Str) -> u8 {
  io.report(exit_code, "palletizer: {system.unquoted_line(message)}")
}

fn run(options: Options, signals: sockets.SignalQueue) -> u8 {
  layout = Layout { pick_size: options.pick_size, bays: options.bays, load_size: options.load_size }
  patience = Patience { timeout: options.timeout, retries: options.retries, grace: options.grace }
  addresses = Addresses {
    conveyor: options.conveyor,
    robot: options.robot,
    wrapper: options.wrapper,
  }

  opened = journal.open(options.log.path(), layout) catch e {
    return report(log_failed, "can't use the log: {e}")
  }

  dropped = opened.0.dropped_bytes
  if dropped > 0 {
    io.print_error("palletizer: dropped the log's last line, which was damaged ({dropped} bytes)")
  }

  cell = Coordinator.new(opened.1, layout, patience, Clock.monotonic()) catch refusal {
    return report(wrong_options, refusal.message)
  }

  ledger = worker.run(take opened.0, cell, addresses, signals) catch e {
    return report(log_failed, "stopped the cell, as the log can't be written: {e}")
  }

  if ledger.uncertain().is_empty() { return 0 }
  report(cartons_uncertain, "left uncertain cartons: {status.numbers(ledger.uncertain())}")
}

fn main() -> u8 {
  options = cli.read<Options>("palletizer") catch e { return cli.report(e) }
  sockets.receive_signals([:int, :term, :hup], signals => run(options, signals))
}
