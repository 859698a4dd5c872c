# Notes

## Rules that must always hold
They hold for every seed and every script.

1. The two gates are never open together, not even by a crack.
2. At most one controller holds authority, and only that one moves its gate.
3. A grant is only sent once the sender's gate is shut and will stay shut.
4. An old copy of a grant never brings back authority that was given away, even after a restart.
5. A grant is repeated until it's acknowledged, even after a restart.
6. Once the faults stop, the handover of the next grant to be accepted finishes within 13 ticks.
7. Once a press is carried out, the gate isn't ordered closed until it has stood fully open for 4
   more ticks, unless its controller crashes.
8. No message arrives unless it was sent, and those that are due in one tick come in the order in
   which they were sent or copied.
9. The same scenario, seed and number of ticks always give the same run.
10. Playing a recording prints exactly what its run printed, with no line unmet.
11. Every fault and press in a played run comes from a line, and every line acts in its tick or is
    reported unmet, barring an idle `jam` or `cut`.
12. A script's time grows about in step with its ticks, lines and arrivals, however many messages are
    held back.
13. A script gives the same output, line numbers and exit code with any of the three line endings.

## Other rules
- Boats and water levels aren't modeled.
- A message that reaches a controller that's down is lost.
- A delayed message or a copy is held back until the tick that the trace names, even once the faults
  have stopped, and the run may end first. If it comes due during the faults, it can be lost,
  delayed or copied again.
- A jam has no line in the trace, and no count in the summary.
- A script's numbers are plain digits that fit in a signed 64-bit integer, its words are in lower
  case, and its white space is Unicode's. A comment may hold any bytes, and needs no space before it.
- A script with nothing but comments and blank lines is empty. A second `ticks` line is malformed.
- The error for an unknown fault lists the known ones.
- A range such as `5-5` is still a range, so it's only for `jam` and `cut`.
- The order of a script's lines never reorders a tick's events. It only decides among lines that
  wait for the same event. So a `start` below a `crash` for the same tick still comes first.
- A crash never interrupts a press, whatever its POINT.
- A message line without a crash is met even if its controller is down. One that names a message
  that can't exist, such as `grant 0`, is unmet, and not malformed.
- `record` leaves out a jam of a gate that had nowhere to go, a crash of a controller that was down,
  and the starts at tick 1 and after the faults stop. It keeps a `lose`, `delay` or `copy` at a
  controller that's down, since the trace shows those.
