# Notes

## Open questions
SPEC.md is a brief. These are the readings that the owner should confirm.
- **Is the emergency stop also wired to the machines' power?** This program assumes so. It stops
  giving orders and tells each machine to halt, but a message over TCP is no safety circuit.
- **When is a retry safe?** Here, only once the machine has said that it never began the move and
  never will. Silence alone never leads to a retry.
- **May a carton be located while its machine could still be moving?** Here, no: a report counts only
  after the machine has confirmed the stop. So a machine that stays offline holds up the restart.
- **Who restarts the cell?** Here, only the operator, even after an orderly shutdown.

## Rules that must always hold
1. Nothing is sent to a handoff spot that is full, or that a move under way may fill.
2. No carton is moved twice, whatever is lost, late or repeated.
3. After an emergency stop, no new move goes out until the operator restarts the cell.
4. A confirmation is recorded however late it comes.
5. The cell doesn't restart while any carton's location is uncertain.
6. No carton is forgotten: each is in the cell, wrapped or written off, even after a power cut.
