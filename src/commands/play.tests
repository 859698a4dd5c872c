// How `play` carries out a script's faults, and reports those that it can't.
import server/scenarios { CommandResult, run_command }
import ../main { play_file, with_tool }
import ./output { Summary, accepts, finishes_opening, hands_over, opening, printout, takes_over }

test "a script with no faults plays as calm runs" with scenarios {
  ticks = each(0, 1, 30)
  with_tool(() => {
    expect play_file("ticks {ticks}") == run_command("run --scenario calm --ticks {ticks}")
  })
}

test "a script brings an old grant to a controller that gave it away" with scenarios {
  text = """
    # An old grant reaches a controller that gave authority away and then restarted.
    ticks 16
    3 lower grant 1 copy 15
    12 lower crash before-send   # it has saved, and grant 2 hasn't left
    15 lower start
    """
  events: List<Text> = [
    opening,
    "    3  lower  (incoming grant 1 will come again at tick 15)",
    takes_over(3, :lower, 1),
    "    9  lower  orders its gate to close",
    "   10  lower  gate is 2/3 open",
    "   11  lower  gate is 1/3 open",
    "   12  lower  gate is shut",
    "   12  lower  saves its record: offering 2",
    "   12  lower  CRASHES",
    "   15  lower  starts from its record: offering 2",
    // It acknowledges the old grant, and goes on offering its own.
    "   15  lower  receives grant 1, an old copy",
    "   15  lower  sends ack 1",
    "   15  lower  sends grant 2",
    "   16  upper  receives ack 1",
    accepts(16, :upper, 2),
    "   17  --- the faults stop ---",
    finishes_opening(17, :upper, 2),
    "   22  upper  orders its gate to close",
    hands_over(23, :upper, 3),
  ]
  summary = Summary { handovers: 3, sent: 7, repeated: 1, crashes: 1, old_grants: 1, recovery: 12 }
  stdout = printout(events, summary)
  with_tool(() => expect play_file(text) == CommandResult { stdout })
}

test "a script comes from standard input, with its lines in any order" with scenarios {
  text = """
    ticks 9
    7 lower grant 1 crash
    3 lower grant 1 crash before-save
    5 lower start
    8-9 upper cut
    8-9 lower jam
    9 lower jam
    """
  events: List<Text> = [
    opening,
    "    3  lower  receives grant 1",
    "    3  lower  CRASHES",
    "    5  lower  starts from its record: waiting 0",
    "    6  upper  sends grant 1",
    "    7  lower  receives grant 1",
    "    7  lower  saves its record: holding 1",
    "    7  lower  sends ack 1",
    "    7  lower  orders its gate to open",
    "    7  lower  CRASHES",
    "    7  lower  gate is 1/3 open",
    "    8  upper  (incoming ack 1 is lost)",
    "   10  --- the faults stop ---",
    "   10  lower  starts from its record: holding 1",
    "   10  upper  sends grant 1",
    "   10  lower  gate is 2/3 open",
    "   10  lower  orders its gate to close",
    "   11  lower  receives grant 1, an old copy",
    "   11  lower  sends ack 1",
    "   11  lower  gate is 1/3 open",
    "   12  upper  receives ack 1",
    "   12  upper  saves its record: waiting 1",
    "   12  lower  gate is shut",
    "   12  lower  saves its record: offering 2",
    "   12  lower  sends grant 2",
    takes_over(13, :upper, 2),
  ]
  summary = Summary { handovers: 2, sent: 7, lost: 1, crashes: 2, old_grants: 1, recovery: 6 }
  stdout = printout(events, summary)
  with_tool(() => expect run_command("play -", input: text) == CommandResult { stdout })
}

test "a message line takes its message from a cut" with scenarios {
  text = """
    ticks 8
    3 lower grant 1 delay 7
    7-8 lower cut
    7 lower grant 1 copy 500 crash before-drive
    8 lower start
    8 upper ack 1 delay 12
    """
  events: List<Text> = [
    opening,
    "    3  lower  (incoming grant 1 is delayed until tick 7)",
    "    6  upper  sends grant 1",
    "    7  lower  (incoming grant 1 will come again at tick 500)",
    "    7  lower  receives grant 1",
    "    7  lower  saves its record: holding 1",
    "    7  lower  sends ack 1",
    "    7  lower  CRASHES",
    "    7  lower  (incoming grant 1 is lost)",  // No line takes the repeat, so the cut does.
    "    8  lower  starts from its record: holding 1",
    "    8  upper  (incoming ack 1 is delayed until tick 12)",
    "    8  lower  orders its gate to close",
    "    9  --- the faults stop ---",
    "    9  lower  saves its record: offering 2",
    "    9  lower  sends grant 2",
    accepts(10, :upper, 2),
    "   11  lower  receives ack 2",
    "   11  lower  saves its record: waiting 2",
    "   11  upper  gate is 2/3 open",
    "   12  upper  receives ack 1",
    "   12  upper  gate is fully open",
  ]
  summary = Summary {
    handovers: 2,
    sent: 5,
    lost: 1,
    delayed: 2,
    repeated: 1,
    crashes: 1,
    recovery: 4,
  }

  stdout = printout(events, summary)
  with_tool(() => expect play_file(text) == CommandResult { stdout })
}

test "unmet lines are listed even with -q, and exit with 3" with scenarios {
  text = """
    ticks 6

    4 upper ack 2 lose
    1 upper start
    2 lower crash
    3 lower grant 1 copy 6 crash
    2 lower crash before-save
    1-6 upper jam
    6 lower start
    """
  summary = Summary {
    handovers: 2,
    sent: 6,
    lost: 1,
    repeated: 1,
    crashes: 1,
    old_grants: 1,
    recovery: 12,
  }

  stdout = summary.text() + "line 3 is unmet\nline 4 is unmet\nline 6 is unmet\nline 7 is unmet\n"
  with_tool(() => expect play_file(text, "-q") == CommandResult { exit_code: 3, stdout })
}
