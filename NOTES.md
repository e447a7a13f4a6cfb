# Notes

## Open questions
- **Does a `skipped` that counts as `failed` still contradict a finding at the move's target?** Here, yes,
  each time that it's said, since a needless stop is the lesser harm.
- **Which findings does a `skipped` contradict?** Here, one at the move's target that was accepted,
  unless the carton has since been found at the move's source. A report that was refused doesn't count.
- **What if `busy` or `failed` comes after that move's `skipped`?** Here it's ignored, as a `done` is. The
  `skipped` has closed the move, and its retry has usually gone out.

## Rules that must always hold
1. Nothing is sent to a handoff spot that is full, or that a move under way may fill.
2. No carton is moved twice, whatever is lost, late or repeated.
3. After an emergency stop, no new move goes out until the operator restarts the cell.
4. A confirmation is recorded however late it comes.
5. The cell doesn't restart while any carton's location is uncertain.
6. No carton is forgotten: each is in the cell, wrapped or written off, even after a power cut.
7. No move goes out while a machine's button is known to be down.
8. The cell never runs while a carton is in doubt, and no crash or restart clears a doubt that was shown.
9. A move that its machine said it had begun or failed is never retried until its cartons are located.

## Other rules
- A move is retried only once its machine has said that it never began it, or its cartons are located.
  Silence alone never leads to a retry.
- A stop takes effect when the worker reads it. A move that was already on the wire is followed by the stop.
- An emergency stop during another is logged, and every machine has to confirm it anew. But a machine's
  `estop` that comes within `--timeout` of its last is then taken for the same press, unless it said
  `released` in between.
- While buttons are down, `status` and a refused `start` name their machines, nothing says "ready to
  start", and findings are allowed. `released` starts nothing, and is ignored if the button wasn't down.
- Silence, a failed move or a failed log stops the whole cell, as an emergency stop does. A machine
  that's disconnected while idle doesn't: its work waits.
- A machine that keeps answering `busy` is waited for without limit, except in a shutdown.
- A machine that skips more than `--retries` moves in a row stops the cell.
- A sensor can locate only the cartons of its own machine's unconfirmed move, at either end of that
  move. The operator may locate or write off any carton in the cell, once all three machines have halted.
- An announced carton joins the account, even in a stopped cell, as soon as no other may be at the gate.
  If one should still be resting there, the operator is told.
- A contradiction in a stopped cell needs no new halt, and one that's repeated before it's settled isn't
  shown again. One that puts a carton at the gate keeps the next out of the account until it's settled.
- A carton can't be located at a spot that has no room for it, and a write-off can't be undone.
- If a move is confirmed after its carton was found unmoved, that carton is uncertain again and the cell
  stops, even if the move has been retried since. It stays uncertain until it's located, written off or
  confirmed as wrapped. If by then the carton was found elsewhere or has left the cell, the account
  stands and the operator is told.
- A log is replayed under today's rules. So one in which an earlier version ran on past such a
  confirmation is refused, and a new log has to be begun.
- A log that ran on past a pressed button, a contradiction or a begun move's `skipped` opens with the
  account that it had.
- A machine that reconnects during a stop has to confirm it again before the cell can start.
- A `start` that's refused isn't remembered.
- The robot finishes one load before it begins another. A part load is never wrapped, and is topped up,
  even in a later run.
- The sizes may change between runs, if the cartons in the cell still fit.
- A machine that has heard of a later move than the log has keeps the cell from starting. So to begin a
  new log, empty the cell and reset the machines.
- Notices are shown only once the log has what they report, except the one that it isn't answering. If
  nobody reads them, the cell goes on, and those beyond a long backlog are dropped and counted.
- While the disk hangs, a stop still reaches the machines, and the worker doesn't exit. A `start` that's
  accepted meanwhile takes effect when the disk answers, and the headline is then shown again.
