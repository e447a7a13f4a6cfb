// What the operator is shown. Notices wait for the log, like moves.
part of coordinator

// Notices wait for the log. So once a write is overdue, the operator is told whether the cell has
// stopped, and is told again at each later stop.
type LogWarning = not_needed | due(at: MonotonicTime) | shown

fn Coordinator.tell(edit self, take notice: Text) { @held_notices.push(notice) }

fn Coordinator.tell_status(edit self) {
  // The report may be out of date once the log answers, and mustn't be the screen's last word then.
  if status.headline(@ledger) != @shown_headline { @shown_headline = "" }
  @held_notices += status.report(@ledger, @used_number)
}

fn Coordinator.release_notices(edit self) -> List<Text> {
  finished = @lot_watch.newly_finished(@ledger.lots)
  @held_notices += finished.map(number => status.lot_line(@ledger.lots, number))

  headline = status.headline(@ledger)
  if headline != @shown_headline { @tell(headline) }
  @shown_headline = headline
  replace(edit @held_notices, [])
}

// This leaves out the reason for a stop, which a crash could still erase.
fn Coordinator.warn_of_log(edit self) -> Text {
  @log_warning = :shown
  @shown_headline = ""  // It's shown again when the log answers, even if it hasn't changed.
  "the log isn't answering; the cell is {if @ledger.is_running() { "running" } else { "stopped" }}"
}
