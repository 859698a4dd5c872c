# Reviews

The owner has settled all six questions in the two reviews below. The slow pile of messages and the
comment that ran past a carriage return are fixed, and the other four stay as the program has them.

## 2027-01-06, at 2aa04ec
No bug found.

### What was tried
- 20,000 drawn scripts of up to 150 ticks, against a separate model that isn't committed. They mixed
  every kind of line in shuffled order, with about 78,000 presses that were carried out and 112,000
  that were unmet. Every trace, summary, list of unmet lines and exit code agreed.
- `record` piped into `play`, against `run`, for 103 seeds in each scenario, including the smallest
  and the largest. The 16 given cases pass too. A million storm ticks record and play in a second.
- Odd text: a byte order mark, CRLF, Unicode spaces and digits, NUL, bytes that aren't UTF-8, lines
  cut short, signs, leading zeros, bad ranges, and numbers on each side of 2^63.
- A script reached through a link or a pipe, a broken link, a folder, odd file names, a trace given
  as a script, wrong options, closed input and a full disk.

### For the owner to decide
README.md or NOTES.md names the first three, so they look deliberate, but each could hurt a user.

1. **A crash can close a gate on the boat that the keeper pressed for.** With `ticks 12`,
   `10 lower open`, `10 lower crash` and `11 lower start`, the gate is ordered closed at tick 11, one
   tick after the press. With `ticks 12`, `9 lower crash` and `10 lower open`, the press is unmet and
   the motor goes on to shut the gate. The ticket allows both. Should a restarted holder wait 4
   ticks, or a motor stop while its controller is down?
2. **A script that piles up held-back messages can take minutes.** Take the output of
   `record --scenario blackout --ticks 1000000`, and replace each `lose` with `delay 1000001`.
   `play -q` took 257 seconds over those 250,000 messages. With 400,000 ticks it took about 30,
   where README.md said about 10. No scenario makes such a pile, but one replacement in a recording
   does. Should that play in seconds too?
3. **A press that's one tick too late does nothing.** Once a controller has saved its offer, a press
   there is unmet, even if both gates are shut and the grant is lost for a long time. That's safe,
   and it's the first open question in NOTES.md.
4. **Only a line feed ends a comment.** In a file whose lines end in a bare carriage return,
   `ticks 5 # c\r1 upper crash\r` plays with no crash and exits with 0. Without the comment, it's
   refused as malformed. Such files are rare, and nothing promises to read them.

## 2027-01-06, at 54aa7b4
No bug found. This review looked where the one above didn't.

### What was tried
- The build from before the press (54e3fbe) against this one: `run` and `record` for 1,400 plans, 56
  sweeps, and about 4,200 scripts without a press, made by trimming, doubling, shuffling and damaging
  recordings. The only difference was item 1 below.
- Each of those runs' summaries against a count of its own trace and against `-q`, and each sweep
  against the totals of its 25 runs.
- Every choice of up to three lines that has a press, from 113 lines that span a holder's turn. In all
  183,520 scripts, every press acted or was unmet, and its gate was ordered closed in exactly the
  right tick unless its controller crashed. Recovery reached 13 ticks and never took more.
- A recording cut short at every byte, joined to itself, with its lines twice, and replaced while it
  played. One of 240,000 lines, shuffled but for the order within each tick, still repeated its run.
- 30 million ticks of `echoes`, `slow` and `storm`, a million seeds, and a pressed gate jammed for 100
  million ticks. None took over 17 seconds or about 21 MB.
- 100,000 held-back messages that all come due in one tick. That took 24 seconds, or 39 with a line
  for each arrival, so it belongs with item 2 above.

### For the owner to decide
1. **One error's words changed for scripts without a press.** With `ticks 1` and `1 upper opne`, the
   list of faults on standard error now has `open`. The ticket says that such a script prints what it
   did before. The line number and exit code are the same, and the new list is the true one. It's the
   second open question in NOTES.md.
2. **A recording that's cut short can play as another run, with no warning.** The first 5 lines of
   `record --seed 3 --ticks 60` give 3 handovers in place of 5, and exit with 0. A cut inside a line
   can pass too, as when `17 lower crash before-send` becomes `17 lower crash`. Scripts are meant to
   be trimmed and have no end mark, so `play` can't tell.
