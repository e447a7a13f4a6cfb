# Notes

## Open questions
- **Is a repeat of an announcement "used" if a higher number has been announced since?** Here, not while its
  carton is waiting to join or is at the gate: it changes nothing, and isn't shown. Once the carton has left
  the gate, it's used.
- **Does a finding that only agrees with a confirmed retry count as "the latest finding"?** Here, no, as before.
  Say that a carton is found at `pick`, the retry is confirmed, and it's found at that bay. The first move's
  late `done` still puts it in doubt, since the robot says that it made both.

## Rules that must always hold
1. Nothing is sent to a handoff spot that is full, or that a move under way may fill.
2. No carton is moved twice, whatever is lost, late or repeated.
3. After an emergency stop, no new move goes out until the operator restarts the cell.
4. A confirmation is recorded however late it comes.
5. The cell doesn't restart while any carton's location is uncertain.
6. No carton is forgotten: each is in the cell, wrapped or written off, even after a power cut.
7. No move goes out while a machine's button is known to be down.
8. The cell never runs while a carton is in doubt, and no crash or restart clears a doubt that was shown.
9. A move that its machine said it had begun or failed is never retried until its cartons are located.
10. No pallet ever holds cartons of two lots, or more than its lot's load, however the moves under way end.
11. Nothing is stacked on a pallet that may be being wrapped, and none is wrapped while a carton may be
    arriving on it.
12. Each lot's cartons are all counted, and the lots add up to the cell's totals, even after a power cut.
13. Each carton is counted in exactly one lot, and a late `newlot` changes none of the cell's totals.
14. A late `newlot` that's shown as accepted survives a crash, and one that's refused changes nothing.
15. No further stop delays a stop that's on its way to a machine.
16. Every carton announced under a new number is counted once, or is still waiting to join.
17. No late `newlot` passes on an uncertain carton.

## Other rules
- A move is retried only once its machine has said that it never began it, or its cartons are located.
  Silence alone never leads to a retry.
- A stop takes effect when the worker reads it. A move that was already on the wire is followed by the stop.
- An emergency stop during another is logged, and every machine has to confirm it anew. But a machine's
  `estop` that comes within `--timeout` of its last is then taken for the same press, unless it said
  `released` in between.
- While buttons are down, `status` and a refused `start` name their machines, nothing says "ready to
  start", and findings are allowed. `released` starts nothing, and is ignored if the button wasn't down.
- Silence, a failed move or a failed log stops the whole cell, as an emergency stop does. A machine
  that's disconnected while idle doesn't: its work waits.
- A machine that keeps answering `busy` is waited for without limit, except in a shutdown.
- A shutdown gives up on an idle machine that's offline once one more try at connecting has failed. It keeps
  trying one that may be moving. A further stop doesn't put off the exit, so a machine that had already
  confirmed may get that stop only on its old connection.
- A machine that skips more than `--retries` moves in a row stops the cell.
- A sensor can locate only the cartons of its own machine's unconfirmed move, at either end of that
  move. The operator may locate or write off any carton in the cell, once all three machines have halted.
- Announced cartons are remembered across reconnections, shutdowns and crashes. They join the account in
  order, even in a stopped cell, each as soon as no other may be at the gate. Until then a carton isn't in
  `status`, and can't be located.
- Repeating an announcement changes nothing, and a number below one already announced counts as used.
- A delivery that's still waiting for the log leaves its carton resting at the gate. So a later announcement
  cancels it, and puts that carton in doubt.
- A contradiction in a stopped cell needs no new halt, and one that's repeated before it's settled isn't
  shown again. One that puts a carton at the gate keeps the next out of the account until it's settled.
- A carton can't be located at a spot that has no room for it, or at a bay that has or may have another
  lot's carton. A bay has room for no more than the carton's lot's load. A write-off can't be undone.
- A bay may have a carton when the account has it there or on its way there, a machine has contradicted
  the account and put it there, or a move there was confirmed after it was found unmoved. But a carton
  that's itself in doubt can always be found where the account has it or is taking it.
- If a move is confirmed after its carton was found at its source, that carton is uncertain again and the
  cell stops, whatever was found before, and even if the move has been retried since. It stays uncertain
  until it's located, written off or confirmed as wrapped. If a later finding has changed the carton's place
  to another, or it has left the cell, the account stands and the operator is told.
- A `skipped` contradicts an accepted finding at the move's target, unless the carton has since been found
  at the move's source. A report that was refused doesn't count. One that counts as `failed` contradicts
  it too, each time that it's said.
- A `busy`, `failed` or `done` that comes after that move's `skipped` is ignored.
- A log is replayed under today's rules. So one in which an earlier version ran on past such a
  confirmation is refused, and a new log has to be begun.
- A log that ran on past a pressed button, a contradiction, a begun move's `skipped`, a `done` after a
  corrected finding or a late `newlot` of uncertain cartons opens with the account that it had. One from
  before there were lots opens with all its cartons in lot 1.
- A machine that reconnects during a stop has to confirm it again before the cell can start.
- A `start` that's refused isn't remembered.
- A carton belongs to the lot that's open when it joins the account. One that's announced but still kept
  out of the account hasn't joined. Only `newlot` ends a lot, and never one that's had no carton.
- A `newlot` is late if its N is below the latest carton's. It needs the open lot to have had a carton
  numbered N or lower, and every carton above N that has joined to be still in the cell.
  Those pass to the new lot at once, and count as having arrived in it. No carton changes lots otherwise.
- One that misses either condition is refused with "a later carton has already arrived", and then which it
  missed. That, or a wrong L, is the reason given even if a carton above N is also uncertain.
- A late `newlot` is also refused while any carton above N is uncertain, which a move under way in a running
  cell doesn't make it. And it's refused if it would break rule 10: if a carton above N shares or may share a
  pallet with one that stays in the old lot, or a pallet has or may have more than L of them.
- A waiting `newlot` takes effect even if its carton joins during a shutdown.
- `lots` shows a lot's L as it was given, even while `--load-size` is below it.
- The robot tops up the oldest load of its carton's lot that has room and isn't being wrapped, even in a
  later run. Otherwise it uses the lowest empty bay, or waits.
- A part load is wrapped once its lot has ended and has no carton that may be at the gate or the pick spot.
  It's wrapped earlier only if the idle robot has no bay, and no load is ready or being wrapped.
- A finished lot's line is shown unasked only by the run in which it finished. So a crash just then can
  lose it, and `lots` still has it.
- The sizes may change between runs, if the cartons in the cell still fit.
- A machine that has heard of a later move than the log has keeps the cell from starting. So to begin a
  new log, empty the cell and reset the machines.
- Notices are shown only once the log has what they report, except the one that it isn't answering. If
  nobody reads them, the cell goes on, and those beyond a long backlog are dropped and counted.
- While the disk hangs, a stop still reaches the machines, and the worker doesn't exit. A `start` that's
  accepted meanwhile takes effect when the disk answers, and the headline is then shown again.
