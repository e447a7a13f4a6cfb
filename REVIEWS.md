# Reviews

## 2027-01-06: an independent review
Read the spec, the code and the claims, and went through the guards, none of which input can reach.
Ran the built program against scripted machines: floods, a terminal that's paused, unread or closed, a
hung disk, contradictory reports, very large numbers and sizes, two workers at once, and a log that's
altered, moved, emptied or reached through a link.

### Bugs, worst first
All are fixed, and the commits have their causes.

| Input | The right answer | What it did |
|-|-|-|
| One machine floods its connection, and the operator types `status` and `estop` | Stop at once | Sent no stop until the flood ended |
| A log in which the last several lines, or all, are damaged | Refuse it, as no crash does that | Cut them off the file without a word, and forgot their cartons |
| A machine's button is pressed during an emergency stop | Log it, show it and halt anew | Nothing |
| A machine halts, reconnects and says `stopped 40`, beyond the log | Refuse `start`, as NOTES.md says | Started |
| A carton reaches the gate of a stopped cell | Show it, and let it be written off | Refused, and later ordered it delivered |
| A machine sends nonsense while nobody reads the screen | Drop the notices | Grew to 2 GB in 4 s |
| `--log` is a link to a file that doesn't exist yet | Create the log | Made an empty file, and refused it from then on |

### For the owner to decide
Each of these was tried. The owner has since had 1, 2, 4 and 7 mended, though a report about a carton
that has left is still only shown. The others stay, as README.md's limits.
1. **`start` runs the cell while a machine's button is down,** if that machine said `estop` only once.
   The alternative is a new message for the release, which every machine would have to send.
2. **A contradiction doesn't always hold up the restart.** The robot said `done`, and then its sensor
   saw the carton still at the pick spot. That was shown as refused, `start` was accepted, and the next
   carton was sent to the full spot. It's the same after a wrong finding and a late `skipped`, and a
   `done` for a written-off carton is only shown too. The alternative is to stop and doubt the carton,
   at the cost of more stops.
3. **The cell runs on while an idle machine is offline,** and so can't hear that machine's button. The
   alternative is to stop at any disconnection. One that reconnects to a running cell isn't checked
   against the log until the next stop.
4. **`busy 7` or `failed 7`, and then `skipped 7`, allows a retry.** Only a faulty machine says that, but
   the carton could be moved twice. The alternative is to treat it as a failed move.
5. **A confirmed wrap settles a doubt.** The robot confirmed both a move and its retry, the load was
   wrapped, and `start` was accepted with no finding. The alternative is to ask for one.
6. **Closing the terminal under bash is an emergency stop,** and can leave cartons uncertain. The
   alternative lets the moves finish, with no console to stop them from.
7. **With a hung disk, the screen still says `running` after `estop`,** though the machines are told to
   halt. The alternative is to treat a long wait as a failed log.
8. **A damaged last line is dropped even if it was once whole.** So are the last two, if the newline
   between them is lost. A write-off was undone that way. The worker now says that it dropped a line.
9. **Some states have no good way out.** While a machine is offline, the operator can't locate any
   carton. Two cartons that have changed places between full spots can't both be located. And after one
   wrongly high carton number, all lower ones are refused until a new log is begun.

## 2027-01-07: a review after lots and late changes
Read the spec, the code and the claims, and ran the built program against scripted machines: the gaps that
README.md and NOTES.md name, the largest numbers and lines, new sizes between runs, a shutdown while busy,
a log of 300,000 cartons, and one that's full, replaced, removed or cut at each byte. Some 300 runs of random
orders and reports, with 600 kills, gave no panic, no stall, and no other account after a restart. A hung
disk and a real power cut weren't tried.

Each case has a new log, a pick spot of 2, two bays, loads of 4 and a running cell. Every stop is confirmed.

### Bugs, worst first
Bugs 1 and 3 have since been fixed, and the owner has had matters 1 and 5 mended. The rest are open.

1. **An announced carton is forgotten if the next is announced before it has joined the account.**
   - Input: the conveyor says `waiting carton 1`, `failed 1` and `waiting carton 2`. Carton 2 is put on the
     pick spot by hand, and the conveyor says `waiting carton 3`. The operator types `found carton 1 at pick`,
     `found carton 2 at pick` and `start`.
   - Right: carton 2 is counted, and can be located or written off (rule 6, and "an announced carton joins
     the account" in NOTES.md). Nothing is sent to the full pick spot (rule 1).
   - It did: showed nothing at either announcement, and refused to locate or write off carton 2, as "that
     carton isn't in the cell". `status` said `2 arrived`, and `start` sent `move 2 deliver carton 3`.
   - It happens with a clear gate too. If `waiting carton 1` and `waiting carton 2` reach a stopped cell in
     one packet, carton 1 is lost without a word. Sent apart, both are counted and the operator is told.
2. **A wrapper's answer that contradicts a finding isn't shown, if only part of its load was located.**
   - Input: cartons 1 to 4 are stacked, and `move 9 wrap bay 1` goes out. The operator types `estop` and
     `found carton 1 at out`, or the wrapper's sensor says that. The wrapper then says `skipped 9`.
   - Right: at least tell the operator. A `skipped` contradicts a finding at the move's target (NOTES.md),
     and README.md has a report about a carton that has left shown. It is shown after `found load 1 at out`.
   - It did: said only `ready to start`, with carton 1 wrapped and the others at bay 1. After `start`, carton
     5 was sent to bay 1. If the wrapper is right, that pallet already has its four.
   - Likewise after `found carton 1 at bay 1` and then `writeoff carton 1` or `found carton 1 at pick`, nothing
     is said of `done 9`. NOTES.md says that "the operator is told".
3. **A late `newlot` passes on a carton that a machine has put on the old lot's pallet, once that's wrapped.**
   - Input: cartons 1 to 4 are stacked, `move 9 wrap bay 1` goes out, and carton 5 is delivered. The robot says
     `found carton 5 at bay 1`, and `newlot after carton 4` is rightly refused. The wrapper says `done 9`, and
     the operator types the order again, in the same stop.
   - Right: refused until carton 5 is located, since it still "may share a pallet with the lot that would
     end" (README.md, and rule 10).
   - It did: accepted it, and showed lot 1 as finished with 4 wrapped. After `found carton 5 at out`, lot 2
     had 1 wrapped, though its only way out was on lot 1's pallet.
   - Likewise for a carton on its way there: stack 1 to 3, type `estop` during `move 8 stack carton 4 in
     bay 1`, and find 1, 2 and 3 at `out`. `newlot after carton 3` is then accepted, with 4 still uncertain.
4. **The screen says "ready to start" when the cell can't start.**
   - Input: before the first `start`, the robot halts, reconnects and says `stopped 40`. Type `status`.
   - Right: say what the start is waiting for. README.md has the operator go by those words.
   - It did: warned of move 40, but `status` said `ready to start`. `start` was rightly refused.

### For the owner to decide
Each of these was tried, and is as README.md or NOTES.md has it.
1. **A corrected finding turns off the stop at a late `done`.** During `move 2 stack carton 1 in bay 1`, the
   operator typed `estop`, `found carton 1 at bay 1` and then `found carton 1 at pick`. `done 2` was only
   shown, and `start` had the carton stacked again. Without the first finding it would be in doubt. The
   alternative is to go by the latest finding.
2. **`waiting carton 1` is no contradiction.** Carton 1 was wrongly found at `pick`, and the conveyor announced
   it at the gate again. The screen said "that number has been used", and `start` sent the robot for it. The
   alternative is to doubt it, as for `found carton 1 at gate`.
3. **A `busy` or `failed` for a move whose carton was located isn't shown.** A halted robot said `busy 2`, and
   `start` sent it move 3 for the same carton. The alternative is to tell the operator, or to halt anew.
4. **A sensor's word is dropped if the cell is running.** The robot said `found carton 1 at bay 1` and then
   `skipped 2`, and the move was retried. The alternative is to count that `skipped` as `failed`.
5. **A late `newlot` can split a pallet that has left, in two more ways.** Cartons 1 and 2 of a load were found
   at `out` and 3 and 4 at bay 1, and the cell was started. The wrap's late `done` put 3 and 4 in doubt, and
   `newlot after carton 2` was accepted. It's accepted too for a carton that the wrapper has at `out`. The
   alternative, which would cover bug 3, is to refuse it while any carton above N is in doubt or, in a stopped
   cell, uncertain.

## 2027-01-07: another review, of links, a slow disk and announced cartons
Looked where the review above didn't. Ran the built program against scripted machines, with syncs that are
slow, hang or fail, connections that go dead, a bouncing button, and reports sent together and apart. Also
tried a suspended worker, closed standard streams, extreme timeouts, a log that's a device or has several
lines damaged, and replays with loads of up to 2,000. Nothing panicked. A real power cut wasn't tried.

The cases begin as above, and the bugs are numbered on from that review's four.

### Bugs, worst first
Bugs 5, 6 and 8 have since been fixed, and so has 7 unless carton 2's line is first. The rest are open.

5. **Repeating an emergency stop keeps it from a machine whose connection has gone dead.**
   - Input: `--timeout 1s`. During `move 2 stack carton 1 in bay 1`, the robot's connection goes silent without
     closing, though it would take a new one. The operator types `estop` every 1.5 s, eight times.
   - Right: the robot gets `stop 2` no later than after a single `estop`, which takes 2.3 s. Someone who sees
     a machine still moving will hit the stop again.
   - It did: kept to the dead connection until 2 s after the last `estop`, so the stop took 12.8 s. It's the
     same if the wrapper repeats its own `estop` at that pace.
   - After one `estop` and then `quit`, the worker exited without reconnecting, so the robot was never told.
6. **An announced carton is forgotten if the conveyor disconnects, or the worker exits, before it has joined.**
   Unlike bug 1, this needs no later announcement.
   - Input: the conveyor says `waiting carton 1`, `failed 1` and `waiting carton 2`, and is switched off to clear
     the jam. Both cartons are put on the pick spot. The operator types `found carton 1 at pick` and `found
     carton 2 at pick`. The conveyor comes back and says `waiting carton 3`, and the operator types `start`.
   - Right: carton 2 is counted and located (rule 6), and nothing is sent to the full pick spot (rule 1).
     That's what happens if the conveyor stays connected.
   - It did: refused to locate or write off carton 2, said `2 arrived`, and sent `move 2 deliver carton 3`.
     After `quit` and a new run, carton 2 is unknown too.
7. **A sensor's report about an announced carton is dropped if it comes in the same packet as the one before.**
   - Input: the conveyor says `waiting carton 1`, `waiting carton 2` and `failed 1`, and halts. It then sends
     `found carton 1 at pick` and `found carton 2 at pick` in one packet. The operator types `start`.
   - Right: carton 2 is in doubt and `start` is refused, as when the two lines are sent apart. It joins "as soon
     as no other may be at the gate" (NOTES.md), and the second line then contradicts the account.
   - It did: refused that line with "that carton isn't in the cell", put carton 2 at the gate, and said `ready
     to start`. `move 2 deliver carton 2` went out, for a carton that was already on the full pick spot (rules 1
     and 2). It's the same if the lines come apart but carton 2's is first.
8. **The operator isn't told of two cartons at the gate, if the second was announced during the first's move.**
   - Input: `move 1 deliver carton 1` is lost, carton 1 is taken from the gate, and the conveyor says `waiting
     carton 2`. It answers `ask 1` with `skipped 1`, and says `waiting carton 2` again.
   - Right: "If one should still be resting there, the operator is told" (NOTES.md). In a stopped cell, with
     `skipped 1` first, the screen does say `conveyor announces carton 2, but carton 1 should be at the gate`.
   - It did: sent `move 2 deliver carton 1`, and never mentioned carton 2, even in `status`. It's as silent if
     the cell is stopped between the announcement and `skipped 1`.
9. **A sensor doesn't contradict the account at the target of a move that hasn't gone out.**
   - Input: each sync takes 1 s. The conveyor says `done 1`, and 0.1 s later the robot says `found carton 1 at
     bay 1`. It has been sent no move.
   - Right: the cell stops and carton 1 is in doubt, as the account has it at the pick spot and no move is under
     way (README.md).
   - It did: refused the report with "the cell is running", and then sent `move 2 stack carton 1 in bay 1`.
10. **The screen's last word stays `running` for as long as a button bounces on a slow disk.**
    - Input: `--timeout 1s`, and each sync takes 50 ms. The wrapper says `estop` and `released` in turn, 20 ms
      apart, for 6 s. The operator types `status` meanwhile.
    - Right: show the stop, which the log had after the first sync, or at least that the log is behind.
    - It did: halted the machines, but showed nothing at all until the bouncing ended.
11. **`found carton N at out` isn't shown for a carton that was written off.**
    - Input: during `move 9 wrap bay 1`, the operator types `estop` and `writeoff load 1`. The wrapper then says
      `found carton 1 at out`.
    - Right: show it, as README.md says of a report about a carton that has left. A load that's counted as not
      wrapped is on its way out. `found carton 1 at bay 1` is shown.
    - It did: showed nothing. Nor did it for `found carton 77 at out`, a carton that never arrived.
12. **Notices take memory without limit while the disk hangs.**
    - Input: a sync hangs, and the wrapper sends 600,000 lines of nonsense, of 1,000 bytes each.
    - Right: drop and count those beyond the backlog, as for a screen that nobody reads (NOTES.md).
    - It did: grew from 3 MB to about 790 MB in under 3 s.
13. **`status` can name a finding that nobody made.**
    - Input: during `move 2 stack carton 1 in bay 1`, the operator types `estop`, `found carton 1 at pick` and
      `start`. The robot says `done 2` and then `done 3`. The operator types `status`.
    - Right: say that it was found at the pick spot, or just that it's in doubt.
    - It did: said `found at bay 1, but confirmed as moved: 1`. The carton was rightly uncertain.

### For the owner to decide
6. **A shutdown doesn't wait for the sensors, which speak after `stopped`.** The robot said `done 2`, and after
   `quit`, `stopped 2` and 50 ms later `found carton 1 at pick`. The worker exited with 0, and the next run
   started with the carton at bay 1. The alternative is a short wait, or a message that ends the sensors' reports.
7. **Damage to the log can cost more than README.md's two lines.** With its last 256 bytes zeroed, a write-off,
   a `newlot` and a doubt were all undone. The worker said that it dropped "the log's last line", and `start` was
   accepted. With a `newlot`'s whole line deleted, it opened without a word, and the lot was open again. The
   alternative is to number the lines, and to keep a dropped end in a file and have the operator confirm it.
8. **README.md's remedy for a dropped line fails if that line sent a move.** The robot had heard of move 2, so it
   never counted as halted, and each finding was refused. Going by NOTES.md, the machine has to be reset. The
   alternative is an order that accepts the machine's number, with its cartons uncertain.
9. **The notice of an emergency stop is dropped like any other.** The screen wasn't read during 60,000 lines of
   nonsense and the robot's `estop`. Once it had caught up, its last headline was `running`, and the count of
   dropped lines came only with the next notice. The alternative is to show both as soon as there's room.
10. **Only the exact word stops the cell.** The operator's `stop`, `e-stop` and `estop!` got the list of orders,
    and a machine's `ESTOP` was shown as no report. The cell ran on. The alternative is to stop at a near miss.
