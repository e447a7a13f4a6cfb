# Reviews

## 2027-01-06: an independent review
Read the spec, the code and the claims, and went through the guards, none of which input can reach.
Ran the built program against scripted machines: floods, a terminal that's paused, unread or closed, a
hung disk, contradictory reports, very large numbers and sizes, two workers at once, and a log that's
altered, moved, emptied or reached through a link.

### Bugs, worst first
All are fixed, and the commits have their causes.

| Input | The right answer | What it did |
|-|-|-|
| One machine floods its connection, and the operator types `status` and `estop` | Stop at once | Sent no stop until the flood ended |
| A log in which the last several lines, or all, are damaged | Refuse it, as no crash does that | Cut them off the file without a word, and forgot their cartons |
| A machine's button is pressed during an emergency stop | Log it, show it and halt anew | Nothing |
| A machine halts, reconnects and says `stopped 40`, beyond the log | Refuse `start`, as NOTES.md says | Started |
| A carton reaches the gate of a stopped cell | Show it, and let it be written off | Refused, and later ordered it delivered |
| A machine sends nonsense while nobody reads the screen | Drop the notices | Grew to 2 GB in 4 s |
| `--log` is a link to a file that doesn't exist yet | Create the log | Made an empty file, and refused it from then on |

### For the owner to decide
Each of these was tried. The owner has since had 1, 2, 4 and 7 mended, though a report about a carton
that has left is still only shown. The others stay, as README.md's limits.
1. **`start` runs the cell while a machine's button is down,** if that machine said `estop` only once.
   The alternative is a new message for the release, which every machine would have to send.
2. **A contradiction doesn't always hold up the restart.** The robot said `done`, and then its sensor
   saw the carton still at the pick spot. That was shown as refused, `start` was accepted, and the next
   carton was sent to the full spot. It's the same after a wrong finding and a late `skipped`, and a
   `done` for a written-off carton is only shown too. The alternative is to stop and doubt the carton,
   at the cost of more stops.
3. **The cell runs on while an idle machine is offline,** and so can't hear that machine's button. The
   alternative is to stop at any disconnection. One that reconnects to a running cell isn't checked
   against the log until the next stop.
4. **`busy 7` or `failed 7`, and then `skipped 7`, allows a retry.** Only a faulty machine says that, but
   the carton could be moved twice. The alternative is to treat it as a failed move.
5. **A confirmed wrap settles a doubt.** The robot confirmed both a move and its retry, the load was
   wrapped, and `start` was accepted with no finding. The alternative is to ask for one.
6. **Closing the terminal under bash is an emergency stop,** and can leave cartons uncertain. The
   alternative lets the moves finish, with no console to stop them from.
7. **With a hung disk, the screen still says `running` after `estop`,** though the machines are told to
   halt. The alternative is to treat a long wait as a failed log.
8. **A damaged last line is dropped even if it was once whole.** So are the last two, if the newline
   between them is lost. A write-off was undone that way. The worker now says that it dropped a line.
9. **Some states have no good way out.** While a machine is offline, the operator can't locate any
   carton. Two cartons that have changed places between full spots can't both be located. And after one
   wrongly high carton number, all lower ones are refused until a new log is begun.
