// The order of the messages that are due in one tick.
import server/scenarios { CommandResult, run_command }
import ../main { play_file, with_tool }
import ./output { Summary, accepts, finishes_opening, hands_over, opening, printout }

test "a message that's due twice takes its lines in order" with scenarios {
  text = """
    ticks 7
    3 lower grant 1 delay 7
    7 lower grant 1 pass
    7 lower grant 1 lose
    """
  events: List<Text> = [
    opening,
    "    3  lower  (incoming grant 1 is delayed until tick 7)",
    "    6  upper  sends grant 1",
    "    7  lower  receives grant 1",
    "    7  lower  saves its record: holding 1",
    "    7  lower  sends ack 1",
    "    7  lower  orders its gate to open",
    "    7  lower  (incoming grant 1 is lost)",  // The second arrival takes the second line.
    "    7  lower  gate is 1/3 open",
    "    8  --- the faults stop ---",
    finishes_opening(8, :lower, 1),
    "   13  lower  orders its gate to close",
    hands_over(14, :lower, 2),
  ]
  summary = Summary { handovers: 2, sent: 5, lost: 1, delayed: 1, recovery: 12 }
  stdout = printout(events, summary)
  with_tool(() => expect play_file(text) == CommandResult { stdout })
}

test "a second delay doesn't change a message's place" with scenarios {
  text = """
    # Four messages are due at tick 20. A second delay doesn't change a message's place.
    ticks 20
    3 lower grant 1 delay 18
    7 lower grant 1 copy 20
    8 upper ack 1 delay 20
    11 lower grant 1 delay 20
    18 lower grant 1 delay 20
    20 lower grant 1 lose
    20 lower grant 1 pass
    20 lower grant 1 delay 22
    """
  events: List<Text> = [
    opening,
    "    3  lower  (incoming grant 1 is delayed until tick 18)",
    "    6  upper  sends grant 1",
    "    7  lower  (incoming grant 1 will come again at tick 20)",
    accepts(7, :lower, 1),
    "    8  upper  (incoming ack 1 is delayed until tick 20)",
    "    8  lower  gate is 2/3 open",
    "    9  lower  gate is fully open",
    "   10  upper  sends grant 1",
    "   11  lower  (incoming grant 1 is delayed until tick 20)",
    "   13  lower  orders its gate to close",
    "   14  upper  sends grant 1",
    "   14  lower  gate is 2/3 open",
    // It acknowledges the old grant, and goes on offering its own.
    "   15  lower  receives grant 1, an old copy",
    "   15  lower  sends ack 1",
    "   15  lower  gate is 1/3 open",
    "   16  upper  receives ack 1",
    "   16  upper  saves its record: waiting 1",
    "   16  lower  gate is shut",
    "   16  lower  saves its record: offering 2",
    "   16  lower  sends grant 2",
    accepts(17, :upper, 2),
    "   18  lower  (incoming grant 1 is delayed until tick 20)",
    finishes_opening(18, :upper, 2),
    // These were sent or copied in ticks 2, 7, 7 and 10.
    "   20  lower  (incoming grant 1 is lost)",
    "   20  lower  receives grant 1, an old copy",
    "   20  lower  sends ack 1",
    "   20  upper  receives ack 1",
    "   20  lower  (incoming grant 1 is delayed until tick 22)",
    "   21  --- the faults stop ---",
    "   21  upper  receives ack 1",
    "   22  lower  receives grant 1, an old copy",
    "   22  lower  sends ack 1",
    "   23  upper  receives ack 1",
    "   23  upper  orders its gate to close",
    hands_over(24, :upper, 3),
  ]
  summary = Summary {
    handovers: 3,
    sent: 12,
    lost: 1,
    delayed: 5,
    repeated: 1,
    old_grants: 3,
    recovery: 9,
  }

  stdout = printout(events, summary)
  with_tool(() => expect play_file(text) == CommandResult { stdout })
}

test "a copy comes after its original, and before the reply" with scenarios {
  text = """
    # The grant is older than its copy, and the copy is older than the reply.
    ticks 14
    3 lower grant 1 copy 12
    4 upper ack 1 delay 14
    7 lower grant 1 delay 14
    12 lower grant 1 copy 14
    13 upper ack 1 delay 14
    13 upper grant 2 delay 14
    """
  events: List<Text> = [
    opening,
    "    3  lower  (incoming grant 1 will come again at tick 12)",
    accepts(3, :lower, 1),
    "    4  upper  (incoming ack 1 is delayed until tick 14)",
    "    4  lower  gate is 2/3 open",
    "    5  lower  gate is fully open",
    "    6  upper  sends grant 1",
    "    7  lower  (incoming grant 1 is delayed until tick 14)",
    "    9  lower  orders its gate to close",
    "   10  upper  sends grant 1",
    "   10  lower  gate is 2/3 open",
    "   11  lower  receives grant 1, an old copy",
    "   11  lower  sends ack 1",
    "   11  lower  gate is 1/3 open",
    "   12  lower  (incoming grant 1 will come again at tick 14)",
    "   12  lower  receives grant 1, an old copy",
    "   12  lower  sends ack 1",
    "   12  upper  receives ack 1",
    "   12  upper  saves its record: waiting 1",
    "   12  lower  gate is shut",
    "   12  lower  saves its record: offering 2",
    "   12  lower  sends grant 2",
    "   13  upper  (incoming ack 1 is delayed until tick 14)",
    "   13  upper  (incoming grant 2 is delayed until tick 14)",
    // The first two were sent in ticks 3 and 6. Then come tick 12's copy, its reply and grant 2.
    "   14  upper  receives ack 1",
    "   14  lower  receives grant 1, an old copy",
    "   14  lower  sends ack 1",
    "   14  lower  receives grant 1, an old copy",
    "   14  lower  sends ack 1",
    "   14  upper  receives ack 1",
    accepts(14, :upper, 2),
    "   15  --- the faults stop ---",
    "   15  upper  receives ack 1",
    "   15  upper  receives ack 1",
    finishes_opening(15, :upper, 2),
    "   20  upper  orders its gate to close",
    hands_over(21, :upper, 3),
  ]
  summary = Summary { handovers: 3, sent: 12, delayed: 4, repeated: 2, old_grants: 4, recovery: 12 }
  stdout = printout(events, summary)
  with_tool(() => expect run_command("play -", input: text) == CommandResult { stdout })
}
