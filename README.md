# Palletizer cell coordinator
This program runs the end of a packing line, where a conveyor delivers cartons, a robot stacks them on
pallets, and a wrapper winds film around each full load. It keeps all three machines working at once, and
logs each move before it sends it. At an emergency stop it freezes the cell, and it won't restart until every
carton is accounted for. It's no substitute for a wired safety circuit.

    gate --conveyor--> pick --robot--> bay 1, bay 2, ... --wrapper--> out

The gate holds one carton, the pick spot holds `--pick-size`, and each of the `--bays` holds a pallet
for `--load-size`. The wrapper takes away a full load, or a lot's last, and leaves an empty pallet.

The program is called the *worker* here, and its record of where each carton is, the *account*. When the cell
stops, a carton is *uncertain* if its move hasn't been confirmed, or if a machine has put it *in doubt* by going
against the account. A *finding* is the operator's or a sensor's word on where a carton is.

## From an emergency stop to a running cell
Build the worker with `stet build`. Then play the machines in one terminal, and run the worker in another:

    python3 demo/machines.py

    tmp/main --log moves.log --pick-size 3 --bays 2 --load-size 4 \
      --conveyor 127.0.0.1:7001 --robot 127.0.0.1:7002 --wrapper 127.0.0.1:7003

The cell always begins stopped, and takes the operator's orders on standard input. They're marked here
with a `>`, which you don't type. Type `start`, and `estop` between two and three seconds later:

    conveyor is connected
    robot is connected
    wrapper is connected
    stopped (just started); ready to start
    > start
    running
    > estop
    robot's sensor found carton 2 at bay 1
    stopped (emergency stop); uncertain cartons: 3

The stop caught the robot with carton 2, and the conveyor with carton 3. The robot's sensor has located its own
carton, but the conveyor has no sensor. So the cell won't start yet, and `status` shows where to look:

    > start
    can't start: some cartons have an uncertain location
    > status
    stopped (emergency stop); uncertain cartons: 3
      3 arrived: 3 in the cell, 0 wrapped, 0 written off
      at bay 1: 1 2
      between gate and pick (move 4): 3

On a real line you would now go and look. In the demo, a carton always ends up where it was going:

    > found carton 3 at pick
    operator found carton 3 at pick
    stopped (emergency stop); ready to start
    > start
    running

Type `quit` when you've seen enough. Some things may differ between runs:
- The machines connect in any order, and a line may say that the worker is waiting for them to halt.
- Each of the demo's moves takes a second, so a later `estop` catches other cartons, under other move numbers.
  Find each one at the second of the places that `status` has it between. For the cartons of a wrap, that's
  `found load 1 at out`, with the number of their bay.
- The worker carries on from its log. To begin again, delete moves.log and restart demo/machines.py, which
  also exits by itself after ten minutes.

## The operator's orders
`--help` has the options for timeouts and retries.

| Order | What it does |
|-|-|
| `start` | Runs the cell, if every machine is connected and has halted, no button is down and no carton is uncertain |
| `estop` | The emergency stop |
| `status` | Shows where each carton is |
| `found carton 6 at pick` | Locates a carton in a stopped cell, at `gate`, `pick`, `bay N` or `out` |
| `writeoff carton 6` | Says that a carton is no longer in the cell, and wasn't wrapped |
| `found load 1 at out`, `writeoff load 1` | The same, for all the uncertain cartons that were last in bay 1 |
| `newlot [after carton N] [load L]` | Ends the open lot and opens the next, now or after carton N, which may be a few cartons ago. L is the new lot's full load |
| `lots` | Shows each lot's state and counts, oldest first |
| `quit` | Shuts down, as SIGINT, SIGTERM, SIGHUP and a closed console do |

A shutdown begins no new move, gives those under way `--grace` to finish, and halts the machines. It waits
up to three `--timeout`s for that, and tries a new connection to any that hasn't confirmed after one. A
signal during a shutdown is an emergency stop, so closing the terminal's window usually is one too.
The exit code is 0 if no carton is uncertain, 3 if some are, 1 if the log can't be used or written,
and 2 for wrong options.

## Changing lots
A carton belongs to the lot that's open when it joins the account, and a pallet holds only one lot. Say
that `--load-size` is 60, an order ends with carton 100, and the next product goes 48 to a pallet. Type
this before carton 101 reaches the gate, and the cell needn't stop:

    > newlot after carton 100 load 48
    accepted: lot 1 ends after carton 100, and the next opens with loads of 48

The last 40 cartons are wrapped as soon as they're stacked, and carton 101 goes to an empty bay. Lot 1's
line is shown unasked when it finishes:

    lot 1 (finished): 100 arrived: 0 in the cell, 100 wrapped, 0 written off
    > lots
    lot 1 (finished): 100 arrived: 0 in the cell, 100 wrapped, 0 written off
    lot 2 (open, loads of 48): 7 arrived: 7 in the cell, 0 wrapped, 0 written off

- A lot is `open`, `ends after carton N`, `ended`, or `finished` once it has ended and left the cell. One
  that has had no carton isn't ended, and just takes the new load size.
- If carton N never comes, the lot ends before the first higher one.
- An accepted `newlot` replaces one that's waiting, and survives a crash once it's been shown.
- L is from 1 to `--load-size`, which is the default. If a later run's `--load-size` is lower, that holds.
- `newlot` works in a stopped cell too, and starts nothing. It's refused in a shutdown.
- If findings leave the idle robot with no bay for its carton, and no load is ready or being wrapped, the
  load with the oldest carton is wrapped early.

### A late change
Say that you notice the new product only once cartons 101 and 102 have arrived. Type the same order. It
takes effect at once, and those cartons count as having arrived in the new lot:

    > newlot after carton 100 load 48
    accepted: lot 1 has ended, and lot 2 is open with loads of 48; its cartons: 101 102
    > lots
    lot 1 (ended): 100 arrived: 40 in the cell, 60 wrapped, 0 written off
    lot 2 (open, loads of 48): 2 arrived: 2 in the cell, 0 wrapped, 0 written off

The moves under way carry on. A late change is refused, and changes nothing, in these cases:

| Why it's refused | What the operator can do |
|-|-|
| The open lot has had no carton numbered N or lower | Check N, and look at `lots` |
| A carton above N has been wrapped or written off | Name that carton or a later one |
| A carton above N is uncertain. A move under way in a running cell doesn't count | Locate it, and type the order again |
| A carton above N shares or may share a pallet with the lot that would end, even if it's only on its way there | Type `estop`, take it off, and locate it at `pick` or an empty bay. Locate any other that's uncertain, and type the order again |
| A pallet has or may have more than L of the cartons above N | Give a larger L, or take some off in the same way |

## The machines' messages
Each machine listens on TCP, and the worker connects and reconnects. A message is a line of up to
1,024 bytes with its newline, and one without the newline must be ignored. Move numbers only rise. A
machine remembers the highest that it has heard **in any message**, and ignores a `move` that isn't
above that. So once it has been asked about a move or told to stop, a delayed copy can't set it going.

| The worker sends | The machine answers |
|-|-|
| `move 7 deliver carton 5`, `move 8 stack carton 5 in bay 2`, `move 9 wrap bay 2` | `done 7` once it has finished, or `failed 7` |
| `ask 7` | `done 7`, `busy 7`, `skipped 7` if it's sure that it never began, or `failed 7` if it broke off or can't remember |
| `stop 9` | It halts, reports how its move ended, and says `stopped 9`, with the highest number that it has heard. Then its sensors may say `found carton 5 at pick` |
| `ping` | `pong` |

The conveyor says `waiting carton 5` when a carton reaches the gate, and numbers them in rising order.
A machine says `estop` when its button goes down, and `released` when it comes up. Each of the three is
said again on a new connection if it still holds. After a machine's `estop`, `start` is refused until
that machine says `released`, even across a reconnection or a crash. A typed `estop` needs no release.

An announced carton is logged, and joins the account in its turn, as soon as no other may be at the gate. A
used number is ignored, and doesn't stop the cell. But that carton isn't delivered, so the line stalls. Until
the conveyor's next announcement or the next run, `status` ends with the reason:

    > status
    running
      2 arrived: 2 in the cell, 0 wrapped, 0 written off
      at bay 1: 1 2
      conveyor announces carton 1, but that number has been used

If the conveyor's counter has begun again, set it above the highest number that it has ever announced, and have
it announce the carton at the gate anew. That's the number of the log's last `announced` entry, or in an older
log its last `arrived`. Or begin a new log.

After `--timeout` of silence the worker asks about the move. If that's ignored it reconnects and asks
again, and after `--retries` tries it stops the cell. Only `skipped` leads to a retry, under a new
number. `failed` stops the cell. While it's stopped, the cartons of each unconfirmed move are uncertain.
A `skipped` that follows that move's `busy` or `failed` counts as `failed`, even in a later run.

A machine contradicts the account of a carton in the cell in any of three ways:
- Its sensor, halted or not, reports the carton at a place within its reach that's neither where the
  account has it nor the target of its move, even one that's still waiting for the log. The conveyor reaches
  the gate and the pick spot, the robot the pick spot and the cell's bays, and the wrapper those bays and `out`.
- It answers `skipped` after the carton was found at that move's target.
- The conveyor has announced a later carton, and the account would have this one resting at the gate. A
  finding at `gate` stands against the announcements made before it.

That stops a running cell, and the carton is uncertain until the operator locates it or writes it off,
even if the rest of its load is wrapped meanwhile. `status` shows `at bay 1, but robot has it at pick`.
A report beyond a sensor's reach, or about a carton that has left, changes nothing. It's shown as refused,
unless it agrees with the account or puts a carton that isn't in the cell at `out`.

## The log
After a header, each line is a CRC-32 and a batch of entries in JSON (`Entry`, in src/ledger.stet). The
worker replays it at startup. It drops a damaged last line, as a crash can leave, and says so. It refuses
a log with a damaged line before that, and leaves it as it is. The log is never trimmed: two million cartons
took 984 MB, and 4 s to replay.

A machine that has heard of a later move than the log has keeps the cell from starting. So to begin a new log,
empty the cell and reset the machines.

Once a write has waited for `--timeout`, the worker says `the log isn't answering`, and whether the cell
is stopped. It says so again at once at each later stop. The wait alone doesn't stop the cell, but moves
and all other notices wait until the log has caught up. If nobody reads the screen, the cell goes on, and notices
beyond a long backlog are dropped and counted.

## Limits
### Stopping and restarting
| Limit | What the operator can do |
|-|-|
| A message over TCP is no safety circuit | Have the emergency stop wired to the machines' power too, and use that before reaching in |
| Only the word `estop` stops the cell. A typed `stop`, `e-stop` or `estop!` gets the list of orders, and a machine's `ESTOP` is shown as no report | Type `estop` and see that the screen says `stopped`. Have each machine send it in lower case |
| The cell runs on while an idle machine is offline, and can't hear that machine's button | On seeing that a machine "is disconnected", type `estop` if anyone may need that button |
| No order stands in for a machine's `released` | Release the button, and if that isn't heard, have the machine reconnect |
| Only the operator starts the cell, even after a release or an orderly shutdown. The screen can say "ready to start" while a machine that had halted is offline, or has come back and not confirmed the stop | Type `start`. If it's refused, see to that machine and type it again |
| Closing the terminal may be an emergency stop, and leave cartons uncertain | Type `quit`, and wait for the worker to exit. Otherwise locate them in the next run |
| A shutdown doesn't wait for what the sensors say after `stopped`, so it can miss a contradiction | Compare `status` with the floor before the next run's `start` |

### Locating cartons
| Limit | What the operator can do |
|-|-|
| A finding waits for the halt: a sensor's for its own machine, and the operator's for all three. So while a machine is offline and hasn't halted, the operator can't locate any carton | Get that machine connected, wait until it has confirmed the stop, and type the finding again |
| Two cartons that have changed places between full spots can't both be located | Swap them back by hand, or first locate one at a third place that has room |
| A carton that's still waiting to join isn't in `status`, and a finding about it is refused, even a sensor's | Locate the carton that may be at the gate first. Once the next has joined, check that it's at the gate, and locate it if it isn't |
| After one wrongly high carton number, all lower ones are refused | Write that carton off, and have the conveyor number on from above it. Or begin a new log |
| For a carton that's "found at" a place "but confirmed as moved", `status` names the account's place, where nobody may have found it | Look at both ends of its move, and locate it |

### What a machine says that doesn't stop the cell
| Limit | What the operator can do |
|-|-|
| In a running cell, a sensor's report at the target of a carton's move is refused and forgotten, even if that move is still waiting for the log. The move still goes out, or is retried after a `skipped` | On seeing a sensor's finding refused, check that carton. If it's out of place, type `estop` and locate it |
| If a carton was wrongly found past the gate and the conveyor announces it again, that's only shown as a used number | Type `estop`, and locate it at `gate` |
| A `busy` or `failed` that comes after that move's `skipped` is ignored, and so is a `done`. The retry goes ahead, so a machine that did begin the move could make it twice | If a machine moves after the screen says that it "never began" that move, type `estop`, compare `status` with the floor and locate what's out of place. Have that machine repaired |
| A `busy` or `failed` for a move whose cartons have been located isn't shown | See that the machines are at rest before typing `start` |
| If only part of a load has been located, nothing is shown when the wrapper's `done` or `skipped` goes against that finding | Locate the whole load at once, or compare its bay with `status` before `start` |
| A sensor's report at `out` isn't shown for a carton that was written off, or that never arrived | Take a carton out of the cell when you write it off |
| A confirmed wrap settles the doubt from a late `done`, and the carton counts as wrapped | When a move is reported "after it was accounted for", look for its carton before `start`, and take it out if it was left behind |

### The screen and the log
| Limit | What the operator can do |
|-|-|
| While a button bounces on a slow disk, the machines are halted but nothing is shown, so the screen's last word stays `running` | Go by the machines until the screen catches up, and have the button repaired |
| If the screen isn't read for long enough, even the notice of an emergency stop is dropped. The count of dropped lines comes only with the next notice | Type `status` once the screen has caught up |
| While the disk hangs, notices take memory without limit, so a machine that floods the worker can use it up | Disconnect that machine, and see to the disk |
| A damaged end of the log is dropped as its last line, even if it was once several whole ones. A line that was deleted whole may not be noticed. Either can undo a finding, a write-off, a press, a doubt or a `newlot` | Never edit the log. When the worker says that it dropped a line, compare `status` and `lots` with the floor before `start`, and type what's missing |
| If a dropped line sent a move, a machine that has heard of it never counts as halted, so the operator's findings are refused | Reset each machine that the screen says "has heard of" a later move. Then locate that move's cartons |

## What's proved, and what's only tested
The spec's four promises are proved of the worker's account and its decisions, whatever it's told and in any order:
- **Nothing is sent to a full spot.** That counts cartons that may be arriving, or may not have left.
- **A retry doesn't move a carton twice.** Each move is given out only once. Its cartons can't be sent again until
  it's confirmed, they're located, or its machine says that it never began it. Silence is never enough.
- **After an emergency stop, no new move is given out** until the operator types `start`. A move's `done` is
  still recorded however late it comes, unless that move was already reported as skipped.
- **The cell doesn't restart while any carton is uncertain.**

That the account matches the real cartons is only tested, and needs machines that keep to the messages above and an
operator who reports truly. It's also only tested that the work gets done, that a stop reaches the machines, that
silence is timed out, that a shutdown is orderly, and that the log survives a power cut.

### Also proved
`stet prove --list-claims` has the exact words of these rules.
- A move is given out only once the log has it, to a machine that's connected and has no other cartons on the move,
  and never in a shutdown. A move that's still waiting for the log at a stop is dropped.
- A carton changes its place in the account only when its move is confirmed or it's located. A confirmation, a halt
  or a finding is recorded only on the word of the machine or the operator that it's credited to.
- A failed log stops the cell too. When an order or a report stops it, a `stop` is given out for every connected
  machine without waiting for the disk. No further stop puts off following up a machine that hasn't confirmed.
- The cell restarts only once every machine has halted. It never runs while a button is down, or while a carton
  is in doubt.
- Each carton that's announced under a new number is recorded, and joins the account once and in its turn. It's
  left waiting only while another may be at the gate.
- A finding needs a stopped cell. The operator's needs every machine halted, and a sensor's needs its own. It puts
  that carton there, and changes no other.
- Each of the three contradictions above puts a carton that's in the cell in doubt, and only the operator can settle
  that. If such a carton's latest finding was at the source of a move that's then confirmed, it's in doubt until
  it's located, written off or confirmed as wrapped.
- The cartons that arrived equal those in the cell, wrapped and written off, for the cell and for each lot.
- No pallet in a bay has cartons of two lots, or more than its lot's load, however the moves under way end. The
  robot and the wrapper never have moves at the same bay.
- A load is wrapped only if it's full, if its lot has ended and has nothing at the gate or the pick spot, or if the
  idle robot has no bay for a carton.
- A carton changes lots only by a late `newlot`, which is refused if a carton above N has left or is uncertain. No
  `newlot` moves a carton, settles a doubt, or stops or starts the cell.
- Each change to the account is queued for the log, once and in order, and counts as saved only after a write and a
  sync. Whatever the account refuses leaves it unchanged.
- Each line that's sent comes from the worker's latest decision, and nothing follows a partly written one.

The account also checks each move that's planned, and each entry that's replayed, as the worker runs.

### Also only tested
- An allowed `start` or late `newlot` is accepted. A worker that gave out no move would meet the rules above.
- A stop that has been read takes effect before the next move goes out, even with a hung disk. A silent machine gets
  a new connection, and is sent the stop there.
- The cell stops after silence, too many retries or a failed move. A machine that has heard of later moves than the
  log keeps it from starting.
- Each connection leads to the right machine, and messages and orders are read and worded as shown here.
- The worker picks the right bay and the right load, and a `newlot` that isn't late takes effect at the right
  carton.
- It works out where else a carton in doubt may be, and which findings show a move as made. An announcement puts a
  carton in doubt only as described above.
- The next run has the same account, with its buttons, doubts and lots, and older logs open as they did. What a
  crash catches before it's logged is lost, and hasn't been shown.

The tests in src/scenes/ run the real `main`, with disk faults and power cuts too. Those in src/models/ play whole
shifts against a model of the physical cell, with lost and late messages, jams, reboots and crashes. They also
compare the worker's decisions with plain models of one carton, of lots and of the gate. The scripts in test/ run
the built program. To check it all, run `stet prove --thorough` and `stet test --thorough --scripts`.
