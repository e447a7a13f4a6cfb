# Palletizer cell coordinator
A worker that keeps a conveyor, a stacking robot and a pallet wrapper running at once. It logs each
move before it sends it, freezes at an emergency stop, and won't restart until every carton is
accounted for. It's no substitute for a wired safety circuit.

    gate --conveyor--> pick --robot--> bay 1, bay 2, ... --wrapper--> out

The gate holds one carton, the pick spot holds `--pick-size`, and each of the `--bays` holds a pallet
for `--load-size`. The wrapper takes away a full load, or a lot's last, and leaves an empty pallet.

## Running it
Build it with `stet build`. Then play the machines in one terminal, and run the worker in another:

    python3 demo/machines.py

    tmp/main --log moves.log --pick-size 3 --bays 2 --load-size 4 \
      --conveyor 127.0.0.1:7001 --robot 127.0.0.1:7002 --wrapper 127.0.0.1:7003

`--help` has the options for timeouts and retries. The cell always begins stopped, and takes the
operator's orders on standard input. Try `start`, and a few seconds later `estop` and `status`.

| Order | What it does |
|-|-|
| `start` | Runs the cell, if every machine is connected and has halted, no button is down and no carton is uncertain |
| `estop` | The emergency stop |
| `status` | Shows where each carton is |
| `found carton 6 at pick` | Locates a carton in a stopped cell, at `gate`, `pick`, `bay N` or `out` |
| `writeoff carton 6` | Says that a carton is no longer in the cell, and wasn't wrapped |
| `found load 1 at out`, `writeoff load 1` | The same, for all the uncertain cartons that were last in bay 1 |
| `newlot [after carton N] [load L]` | Ends the open lot and opens the next, now or after carton N, which may be a few cartons ago. L is the new lot's full load |
| `lots` | Shows each lot's state and counts, oldest first |
| `quit` | Shuts down, as SIGINT, SIGTERM, SIGHUP and a closed console do |

A shutdown begins no new move, gives those under way `--grace` to finish, and halts the machines. It waits
up to three `--timeout`s for that, and tries a new connection to any that hasn't confirmed after one. A
signal during a shutdown is an emergency stop, so closing the terminal's window usually is one too.
The exit code is 0 if no carton is uncertain, 3 if some are, 1 if the log can't be used or written,
and 2 for wrong options.

## Changing lots
A carton belongs to the lot that's open when it joins the account, and a pallet holds only one lot. Say
that `--load-size` is 60, an order ends with carton 100, and the next product goes 48 to a pallet. Type
this before carton 101 reaches the gate, and the cell needn't stop:

    > newlot after carton 100 load 48
    accepted: lot 1 ends after carton 100, and the next opens with loads of 48

The last 40 cartons are wrapped as soon as they're stacked, and carton 101 goes to an empty bay. Lot 1's
line is shown unasked when it finishes:

    lot 1 (finished): 100 arrived: 0 in the cell, 100 wrapped, 0 written off
    > lots
    lot 1 (finished): 100 arrived: 0 in the cell, 100 wrapped, 0 written off
    lot 2 (open, loads of 48): 7 arrived: 7 in the cell, 0 wrapped, 0 written off

- A lot is `open`, `ends after carton N`, `ended`, or `finished` once it has ended and left the cell. One
  that has had no carton isn't ended, and just takes the new load size.
- If carton N never comes, the lot ends before the first higher one.
- An accepted `newlot` replaces one that's waiting, and survives a crash once it's been shown.
- L is from 1 to `--load-size`, which is the default. If a later run's `--load-size` is lower, that holds.
- `newlot` works in a stopped cell too, and starts nothing. It's refused in a shutdown.
- If findings leave the idle robot with no bay for its carton, and no load is ready or being wrapped, the
  load with the oldest carton is wrapped early.

### A late change
Say that you notice the new product only once cartons 101 and 102 have arrived. Type the same order. It
takes effect at once, and those cartons count as having arrived in the new lot:

    > newlot after carton 100 load 48
    accepted: lot 1 has ended, and lot 2 is open with loads of 48; its cartons: 101 102
    > lots
    lot 1 (ended): 100 arrived: 40 in the cell, 60 wrapped, 0 written off
    lot 2 (open, loads of 48): 2 arrived: 2 in the cell, 0 wrapped, 0 written off

The moves under way carry on. A late change is refused, and changes nothing, in these cases:

| Why it's refused | What the operator can do |
|-|-|
| The open lot has had no carton numbered N or lower | Check N, and look at `lots` |
| A carton above N has been wrapped or written off | Name that carton or a later one |
| A carton above N is uncertain. A move under way in a running cell doesn't count | Locate it, and type the order again |
| A carton above N shares or may share a pallet with the lot that would end, even if it's only on its way there | Type `estop`, take it off, and locate it at `pick` or an empty bay. Locate any other that's uncertain, and type the order again |
| A pallet has or may have more than L of the cartons above N | Give a larger L, or take some off in the same way |

## The machines' messages
Each machine listens on TCP, and the worker connects and reconnects. A message is a line of up to
1,024 bytes with its newline, and one without the newline must be ignored. Move numbers only rise. A
machine remembers the highest that it has heard **in any message**, and ignores a `move` that isn't
above that. So once it has been asked about a move or told to stop, a delayed copy can't set it going.

| The worker sends | The machine answers |
|-|-|
| `move 7 deliver carton 5`, `move 8 stack carton 5 in bay 2`, `move 9 wrap bay 2` | `done 7` once it has finished, or `failed 7` |
| `ask 7` | `done 7`, `busy 7`, `skipped 7` if it's sure that it never began, or `failed 7` if it broke off or can't remember |
| `stop 9` | It halts, reports how its move ended, and says `stopped 9`, with the highest number that it has heard. Then its sensors may say `found carton 5 at pick` |
| `ping` | `pong` |

The conveyor says `waiting carton 5` when a carton reaches the gate, and numbers them in rising order.
A machine says `estop` when its button goes down, and `released` when it comes up. Each of the three is
said again on a new connection if it still holds. After a machine's `estop`, `start` is refused until
that machine says `released`, even across a reconnection or a crash. A typed `estop` needs no release.

An announced carton is logged, and joins the account in its turn, as soon as no other may be at the gate. A
used number is ignored, and doesn't stop the cell. But that carton isn't delivered, so the line stalls. Until
the conveyor's next announcement or the next run, `status` ends with the reason:

    > status
    running
      2 arrived: 2 in the cell, 0 wrapped, 0 written off
      at bay 1: 1 2
      conveyor announces carton 1, but that number has been used

If the conveyor's counter has begun again, set it above the highest number that it has ever announced, and have
it announce the carton at the gate anew. That's the number of the log's last `announced` entry, or in an older
log its last `arrived`. Or empty the cell, reset the machines and begin a new log.

After `--timeout` of silence the worker asks about the move. If that's ignored it reconnects and asks
again, and after `--retries` tries it stops the cell. Only `skipped` leads to a retry, under a new
number. `failed` stops the cell. While it's stopped, the cartons of each unconfirmed move are uncertain.
A `skipped` that follows that move's `busy` or `failed` counts as `failed`, even in a later run.

A machine contradicts the account of a carton in the cell in any of three ways:
- Its sensor, halted or not, reports the carton at a place within its reach that's neither where the
  account has it nor the target of its move under way. The conveyor reaches the gate and the pick spot,
  the robot the pick spot and the cell's bays, and the wrapper those bays and `out`.
- It answers `skipped` after the carton was found at that move's target.
- The conveyor has announced a later carton, and the account would have this one resting at the gate. A
  finding at `gate` stands against the announcements made before it.

That stops a running cell, and the carton is uncertain until the operator locates it or writes it off,
even if the rest of its load is wrapped meanwhile. `status` shows `at bay 1, but robot has it at pick`.
A report beyond a sensor's reach, or about a carton that has left, is only shown.

## The log
After a header, each line is a CRC-32 and a batch of entries in JSON (`Entry`, in src/ledger.stet). The
worker replays it at startup. It drops a damaged last line, as a crash can leave, and says so. It refuses
a log with any other damage, and leaves it as it is. The log is never trimmed: two million cartons took
840 MB, and 4 s to replay.

Once a write has waited for `--timeout`, the worker says `the log isn't answering`, and whether the cell
is stopped. It says so again at once at each later stop. The wait alone doesn't stop the cell, but moves
and all other notices wait for the log.

## Limits
| Limit | What the operator can do |
|-|-|
| A message over TCP is no safety circuit | Have the emergency stop wired to the machines' power too, and use that before reaching in |
| A finding waits for the halt: a sensor's for its own machine, and the operator's for all three. So while a machine is offline and hasn't halted, the operator can't locate any carton | Get that machine connected, wait until it has confirmed the stop, and type the finding again |
| Only the operator starts the cell, even after a release or an orderly shutdown | Type `start` once the screen says "ready to start" |
| No order stands in for a machine's `released` | Release the button, and if that isn't heard, have the machine reconnect |
| Closing the terminal may be an emergency stop, and leave cartons uncertain | Type `quit`, and wait for the worker to exit. Otherwise locate them in the next run |
| A confirmed wrap settles the doubt from a late `done`, and the carton counts as wrapped | When a move is reported "after it was accounted for", look for its carton before `start`, and take it out if it was left behind |
| A `busy` or `failed` that comes after that move's `skipped` is ignored, and so is a `done`. The retry goes ahead, so a machine that did begin the move could make it twice | If a machine moves after the screen says that it "never began" that move, type `estop`, compare `status` with the floor and locate what's out of place. Have that machine repaired |
| The cell runs on while an idle machine is offline, and can't hear that machine's button | On seeing that a machine "is disconnected", type `estop` if anyone may need that button |
| A damaged last line of the log is dropped even if it was once whole, and so are the last two if the newline between them is lost. That can undo a finding, a write-off, a press or a doubt | When the worker says that it dropped a line, compare `status` with the floor before `start`, and type what's missing |
| Two cartons that have changed places between full spots can't both be located | Swap them back by hand, or first locate one at a third place that has room |
| A carton that's still waiting to join isn't in `status`, and a finding about it is refused, even a sensor's | Locate the carton that may be at the gate first. Once the next has joined, check that it's at the gate, and locate it if it isn't |
| After one wrongly high carton number, all lower ones are refused | Write that carton off, and have the conveyor number on from above it. Or empty the cell, reset the machines and begin a new log |

## What's proved
These rules hold of the worker's account of the cell and of what it decides, whatever it's told and in any
order. That the account matches the real cartons is only tested, and needs machines that keep to the messages
above and an operator who reports truly.

A carton has *arrived* once it joins the account. It's *in doubt* after a contradiction, or a late `done` for a
move that it was found not to have made. In a stopped cell it's *uncertain* if it's in doubt or its move is
unconfirmed. A *finding* is the operator's or a sensor's word on where it is.

Room and moves:
- No spot is over its size, counting the cartons that may be arriving and those that may not have left.
- A move is only for cartons at rest at its source, and for a machine with no other cartons on the move.
- Cartons stay in their move until it's answered or they're located. Once it's confirmed they're at its
  target, except that a contradicted carton doesn't leave with its load.
- A carton at rest stays where it is until it's moved or located.
- A move is given out only once, after the log has it, and only while it's still unanswered. Its number is
  above all earlier ones, in this run or in the log.
- Silence never leads to a retry. A move counts as skipped only if it never went out, or if its own machine
  says so and hasn't said `busy` or `failed` of it.
- If a move's first answer is `done`, that's recorded, however late it comes.

Stops:
- An emergency stop or a failed log always stops the cell. No move is given out while it's stopped or
  shutting down, or to a machine that's disconnected, and none is kept for later.
- When an order or a report stops a running cell, a `stop` is given out for every connected machine, without
  waiting for the disk.
- Until a machine has confirmed a stop, no order or report but its own `busy` or `stopped` puts off the time at
  which the worker follows it up. So no further stop does.
- Only the operator's `start` ends a stop, once every machine has halted and no carton is uncertain.
- A button counts as down from its machine's `estop` until its `released`, and at no other time. The cell
  never runs while one is down, or while a carton is in doubt.

Announced cartons:
- Each carton that the conveyor announces under a new number goes into the log, and no other is recorded as
  announced. It then waits until it joins the account, once and in its turn.
- After each report or order, a carton is left waiting only if another may be at the gate.
- If a carton is then resting at the gate, and a later one was announced and it hasn't been found there since,
  it's contradicted.

Findings and doubts:
- A finding needs a stopped cell. The operator's needs every machine halted. A sensor's needs its own machine
  halted, and a carton that isn't contradicted, at either end of that machine's unconfirmed move.
- The account refuses such a finding only for lack of room, or at a bay that may have another lot's carton.
  Otherwise it puts that carton there, and changes no other.
- A sensor contradicts the account just as described above. A `skipped` does so just when the account has its
  carton as found moved by that move. The carton then stays in the cell and in doubt until the operator
  locates it or writes it off. Neither applies to a carton that has left.
- If a carton is found unmoved and that move is then confirmed, the cell stops. The carton is in doubt until
  it's located, written off or confirmed as wrapped. That holds if its latest finding was at the move's source,
  whatever was found before. It leaves out a carton that has left the cell, or was last found somewhere else.
- A confirmation, a halt or a finding is recorded only on the word of the machine or the operator that it's
  credited to.

Counts and lots:
- The cartons that arrived equal those in the cell, wrapped and written off. That holds for each lot too, and
  the lots add up to the totals. None is listed twice, and each that leaves is counted as what it is.
- No pallet in a bay has cartons of two lots, or more than its lot's load, however the moves under way end.
  A stack and a wrap are never under way at the same bay.
- A load is wrapped only if it's full, if its lot has ended and has nothing at the gate or the pick spot,
  or if the idle robot has no bay for a carton at the pick spot. An empty pallet is never wrapped.
- A carton changes lots only by a late `newlot`. That's accepted only if no carton above N has left or is
  uncertain, and the open lot keeps at least one. It opens a lot with the given load and just the cartons above
  N, and replaces a `newlot` that's waiting.
- A `newlot` is recorded only as the operator gave it, and never in a shutdown. It changes no total of the
  cell's and no carton's place, move or doubt, and neither stops nor starts the cell.
- Whatever the account refuses leaves it unchanged.

The log and the connections:
- Each change to the account goes into a batch for the log, once and in order, as long as the disk answers. The
  worker doesn't finish a shutdown with one unsaved, unless the log has failed.
- The log is synced after it's replayed. A batch counts as saved only after a write and a sync, and nothing
  is written after a failure.
- Each line that's sent comes from the worker's latest decision, and is addressed to the machine that it's
  for. Nothing follows a line that was only partly written.
- The reports on one connection are all credited to one machine. Passing on a report or an order never waits.

Checked as it runs: the account has to accept each move that's planned, and each entry that's replayed.

Only tested (the bugs are open, and are in REVIEWS.md under 2027-01-07):
- That the work gets done, and that an allowed `start`, finding or late `newlot` is accepted. A worker that
  gave out no move would meet the rules above.
- That an announcement puts a carton in doubt in no other case, and which numbers are shown as used. A sensor's
  report about a carton that's still waiting to join is refused (part of bug 7).
- Where else a carton in doubt may be, and so whether a finding or a late `newlot` is refused because of it.
- When a `newlot` that isn't late is refused or takes effect, and so which lot a carton joins and what that
  lot's load is.
- Which findings make a carton count as found moved.
- Which bay the robot uses, which load is wrapped first, and that none is wrapped early while one is ready.
- That a stop which has been read takes effect before the next move goes out, even with a hung disk, and that
  each machine's `stop` gets onto the wire.
- That the cell stops after silence, too many retries, a failed move or a begun move's `skipped`. That the
  machines are told to halt after silence, in a shutdown, and again at a second emergency stop.
- That following up a silent machine leads to a new connection, and that the stop is sent there.
- That `quit` or a signal begins a shutdown, and how it ends, with a new connection to each machine that hasn't
  confirmed.
- That each connection leads to the right machine, and that the worker knows which are connected.
- That a machine which has heard of later moves than the log keeps the cell from starting.
- That each batch gets to the file and reads back the same, even after a power cut. So the next run has the
  buttons, doubts, begun moves, announced cartons and lots, and older logs open with the same account. What a
  crash catches before it's logged is lost, and hasn't been shown.
- How messages and orders are read and worded, and all that the screen shows. It misses some answers that go
  against a finding (bug 2), and can say "ready to start" too soon (bug 4).

src/shift.tests plays whole shifts against a model of the physical cell, with lost and late messages,
jams, reboots and crashes. src/floor.tests runs the real `main` against that model with disk faults and
power cuts. src/story.tests is a model of the rules for one carton, of which anyone may say anything,
src/tally.tests is one of the rules for lots, and src/lineup.tests one of those for the gate. The coordinator is
compared with all three. test/ runs the built program, with a machine that floods it or goes silent too.
