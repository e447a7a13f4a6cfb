# Notes

## Rules that must always hold
1. Nothing is sent to a handoff spot that is full, or that a move under way may fill.
2. No carton is moved twice, whatever is lost, late or repeated. So a move is retried only once its cartons
   are located, or its machine has said that it never began it, with no `busy` or `failed` before that.
3. After an emergency stop, no new move goes out until the operator restarts the cell, and no further stop
   delays one that's on its way to a machine.
4. A confirmation is recorded however late it comes.
5. The cell doesn't restart while any carton's location is uncertain. It never runs while a carton is in doubt
   or a button is known to be down, and no crash clears a doubt that was shown.
6. No carton is forgotten, even after a power cut. Each one that's announced under a new number is waiting to
   join the account, or is counted once, in one lot, as in the cell, wrapped or written off. The lots add up to
   the cell's totals.
7. No pallet ever holds cartons of two lots, or more than its lot's load, however the moves under way end.
8. Nothing is stacked on a pallet that may be being wrapped, and none is wrapped while a carton may be
   arriving on it.
9. A late `newlot` passes on no uncertain carton, and changes none of the cell's totals. One that's shown as
   accepted survives a crash, and one that's refused changes nothing.

## Other rules
Stops and restarts:
- A stop takes effect when the worker reads it. A move that was already on the wire is followed by the stop.
- An emergency stop during another is logged, and every machine has to confirm it anew. But a machine's
  `estop` that comes within `--timeout` of its last is then taken for the same press, unless it said
  `released` in between.
- While buttons are down, `status` and a refused `start` name their machines, nothing says "ready to
  start", and findings are allowed. `released` starts nothing, and is ignored if the button wasn't down.
- A failed log stops the whole cell, and so does a machine that skips more than `--retries` moves in a row.
- A machine that keeps answering `busy` is waited for without limit, except in a shutdown.
- A machine that reconnects during a stop has to confirm it again before the cell can start.
- A `start` that's refused isn't remembered.
- A shutdown gives up on an idle machine that's offline once one more try at connecting has failed. It keeps
  trying one that may be moving. A further stop doesn't put off the exit, so a machine that had already
  confirmed may get that stop only on its old connection.

The gate:
- Announced cartons join the account even in a stopped cell.
- A repeated announcement changes nothing and isn't shown while its carton is waiting to join or is at the
  gate, even if a higher number has been announced since. Any other number up to the highest counts as used.
- A delivery that's still waiting for the log leaves its carton resting at the gate. So a later announcement
  cancels it, and puts that carton in doubt.

Findings and doubts:
- A sensor can locate only the cartons of its own machine's unconfirmed move, at either end of that move. The
  operator may locate or write off any carton in the cell. A write-off can't be undone.
- A carton can't be located at a spot that has no room for it, or at a bay that has or may have another
  lot's carton. A bay has room for no more than the carton's lot's load.
- A bay may have a carton when the account has it there or on its way there, a machine has contradicted
  the account and put it there, or a move there was confirmed after it was found unmoved. But a carton
  that's itself in doubt can always be found where the account has it or is taking it.
- A contradiction in a stopped cell needs no new halt, and one that's repeated before it's settled isn't
  shown again. One that puts a carton at the gate keeps the next out of the account until it's settled.
- If a move is confirmed after its carton was found at its source, the carton is in doubt and the cell stops,
  whatever was found before. That holds even if a retry has been confirmed since and the carton was found
  where the retry put it, since the machine says that it made both. If a later finding has changed the carton's
  place to another, or it has left the cell, the account stands. The operator is then told, unless another
  carton of that load is still in the move.
- A `skipped` contradicts an accepted finding at the move's target, unless the carton has since been found
  at the move's source. One that counts as `failed` contradicts it too, each time that it's said.

Lots and loads:
- Only `newlot` ends a lot. One that's waiting takes effect even if its carton joins during a shutdown.
- A `newlot` is late if its N is below that of the latest carton to join the account. If the open lot has had
  no carton that low, or a carton above N has left, the refusal begins "a later carton has already arrived".
  That, or a wrong L, is the reason given even if a carton above N is also uncertain.
- `lots` shows a lot's L as it was given, even while `--load-size` is below it.
- A finished lot's line is shown unasked only by the run in which it finished. So a crash just then can
  lose it, and `lots` still has it.
- The robot tops up the oldest load of its carton's lot that has room and isn't being wrapped, even in a
  later run. Otherwise it uses the lowest empty bay, or waits.
- A part load is wrapped once its lot has ended and has no carton that may be at the gate or the pick spot.

The log:
- The sizes may change between runs, if the cartons in the cell still fit.
- An older log that ran on past a pressed button, a contradiction, a begun move's `skipped`, a `done` after a
  corrected finding or a late `newlot` of uncertain cartons opens with the account that it had. One from
  before there were lots opens with all its cartons in lot 1. But one that ran on past the `done` of any other
  move that was found unmade is refused, and a new log has to be begun.
- While the disk hangs, a stop still reaches the machines, and the worker doesn't exit. A `start` that's
  accepted meanwhile takes effect when the disk answers, and the headline is then shown again.
