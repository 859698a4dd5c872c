# Notes

## Open questions
- **When does a holder hand over?** SPEC.md doesn't say. Here the controllers take turns: each opens
  its gate, leaves it open for a while, and hands over. Boats and water levels aren't modeled.
- **When has a handover finished?** Here, when the grant has been accepted and acknowledged, and the
  new holder's gate is fully open.
- **Should a holder that restarts get its turn again?** Here it doesn't: it closes its gate and
  hands over. So a handover whose new holder crashes may never open that holder's gate fully, and
  it's the next one that finishes. `run --scenario crashes --seed 1 --ticks 3` shows that. The
  holder could instead open its gate again, but one that kept crashing would then hold up the other.
- **Can hardware lie?** Here it can't. A save is whole or absent and is never lost, a sensor reads
  true, and the network never alters or invents a message.

## Rules that must always hold
1. The two gates are never open together, not even by a crack.
2. At most one controller holds authority, and only that one moves its gate.
3. A grant is only sent once the sender's gate is shut and will stay shut.
4. An old copy of a grant never brings back authority that was given away, even after a restart.
5. A grant is repeated until it's acknowledged, even after a restart.
6. Once the faults stop, the handover of the next grant to be accepted finishes.
7. The same scenario, seed and number of ticks always give the same run.

## Other rules
- The upper controller starts with authority, under number 0, and both gates start shut.
- A holder that restarts can't know what its gate was doing, so it ends its turn: it closes the gate
  and hands over. That includes the upper controller's first start.
- A gate's motor keeps following its last order while its controller is down.
- Every grant is acknowledged, even an old copy, since the first acknowledgment may have been lost.
- A newer grant coming back counts as an acknowledgment of the one that was sent.
- A message that reaches a controller that's down is lost.
- A delayed message or a copy is held back until the tick that the trace names, even once the faults
  have stopped, and the run may end first. If it comes due during the faults, it can be lost,
  delayed or copied again.
- The summary counts a handover once its grant is accepted. It counts every delay and every copy,
  so those can outnumber the messages sent. A jam has no line in the trace, and no count.
