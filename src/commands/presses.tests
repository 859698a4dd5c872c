// The keeper's presses.
import server/scenarios { CommandResult, run_command }
import ../main { play_file, with_tool }
import ./output { Summary, accepts, finishes_opening, hands_over, opening, printout, takes_over }

test "a press turns back a gate that was one tick from shut" with scenarios {
  text = """
    # The gate was one tick from shut, and turns back at once.
    ticks 12
    12 lower open
    """
  events: List<Text> = [
    opening,
    takes_over(3, :lower, 1),
    "    9  lower  orders its gate to close",
    "   10  lower  gate is 2/3 open",
    "   11  lower  gate is 1/3 open",
    "   12  lower  the keeper presses open",
    "   12  lower  orders its gate to open",
    "   12  lower  gate is 2/3 open",
    "   13  --- the faults stop ---",
    "   13  lower  gate is fully open",
    "   17  lower  orders its gate to close",
    hands_over(18, :lower, 2),
  ]
  summary = Summary { handovers: 2, sent: 4, recovery: 11 }
  stdout = printout(events, summary)
  with_tool(() => expect play_file(text) == CommandResult { stdout })
}

test "a jammed gate obeys a press once it's free" with scenarios {
  text = """
    # A boat is caught in the closing gate.
    ticks 11
    11 lower open
    11 lower jam
    """
  events: List<Text> = [
    opening,
    takes_over(3, :lower, 1),
    "    9  lower  orders its gate to close",
    "   10  lower  gate is 2/3 open",
    "   11  lower  the keeper presses open",
    "   11  lower  orders its gate to open",
    "   12  --- the faults stop ---",
    "   12  lower  gate is fully open",
    "   16  lower  orders its gate to close",
    hands_over(17, :lower, 2),
  ]
  summary = Summary { handovers: 2, sent: 4, recovery: 11 }
  stdout = printout(events, summary)
  with_tool(() => expect play_file(text) == CommandResult { stdout })
}

test "each press is shown, even at a gate that's already open" with scenarios {
  text = """
    ticks 9
    9 lower open
    9 lower open   # the gate is still fully open
    3 lower open
    """
  events: List<Text> = [
    opening,
    "    3  lower  receives grant 1",
    "    3  lower  saves its record: holding 1",
    "    3  lower  sends ack 1",
    "    3  lower  orders its gate to open",
    "    3  lower  the keeper presses open",
    "    3  lower  orders its gate to open",
    "    3  lower  gate is 1/3 open",
    finishes_opening(4, :lower, 1),
    "    9  lower  the keeper presses open",
    "    9  lower  orders its gate to open",
    "    9  lower  the keeper presses open",
    "    9  lower  orders its gate to open",
    "   10  --- the faults stop ---",
    "   13  lower  orders its gate to close",
    hands_over(14, :lower, 2),
  ]
  summary = Summary { handovers: 2, sent: 4, recovery: 10 }
  stdout = printout(events, summary)
  with_tool(() => expect run_command("play -", input: text) == CommandResult { stdout })
}

test "a crash forgets a press, and a controller that's down takes none" with scenarios {
  text = """
    # A crash forgets the press, and a controller that's down takes none.
    ticks 13
    10 lower crash
    10 lower open
    11 lower open
    13 lower start
    """
  events: List<Text> = [
    opening,
    takes_over(3, :lower, 1),
    "    9  lower  orders its gate to close",
    "   10  lower  the keeper presses open",
    "   10  lower  orders its gate to open",
    "   10  lower  CRASHES",
    "   13  lower  starts from its record: holding 1",
    "   13  lower  orders its gate to close",
    "   14  --- the faults stop ---",
    hands_over(14, :lower, 2),
  ]
  summary = Summary { handovers: 2, sent: 4, crashes: 1, recovery: 6 }
  stdout = printout(events, summary) + "line 5 is unmet\n"
  with_tool(() => expect play_file(text) == CommandResult { exit_code: 3, stdout })
}

test "a holder that has just restarted takes a press" with scenarios {
  text = """
    ticks 8
    8 lower open
    8 lower start
    6 lower crash
    """
  events: List<Text> = [
    opening,
    takes_over(3, :lower, 1),
    "    6  lower  CRASHES",
    "    8  lower  starts from its record: holding 1",
    "    8  lower  the keeper presses open",
    "    8  lower  orders its gate to open",
    "    9  --- the faults stop ---",
    "   12  lower  orders its gate to close",
    hands_over(13, :lower, 2),
  ]
  summary = Summary { handovers: 2, sent: 4, crashes: 1, recovery: 10 }
  stdout = printout(events, summary)
  with_tool(() => expect play_file(text) == CommandResult { stdout })
}

test "a press at a shut, jammed gate leaves the longest recovery" with scenarios {
  text = """
    ticks 1
    1 upper open
    1 upper jam
    """
  summary = Summary { handovers: 1, sent: 2, recovery: 13 }
  stdout = summary.text()
  with_tool(() => expect run_command("play - -q", input: text) == CommandResult { stdout })
}

test "a press at the shut gate while the other is open shows nothing, and is unmet" with scenarios {
  with_tool(() => {
    stdout = play_file("ticks 20").stdout + "line 2 is unmet\n"
    expect play_file("ticks 20\n6 upper open") == CommandResult { exit_code: 3, stdout }
  })
}

test "a press is unmet while a grant is on its way, or the other side holds" with scenarios {
  text = """
    # Neither side has authority at tick 4, and the lower side has it at tick 8.
    ticks 8
    3 lower cut
    4 upper open
    4 lower open
    8 upper open
    """
  events: List<Text> = [
    opening,
    "    3  lower  (incoming grant 1 is lost)",
    "    6  upper  sends grant 1",
    accepts(7, :lower, 1),
    "    8  upper  receives ack 1",
    "    8  upper  saves its record: waiting 1",
    "    8  lower  gate is 2/3 open",
    "    9  --- the faults stop ---",
    "    9  lower  gate is fully open",
    "   13  lower  orders its gate to close",
    hands_over(14, :lower, 2),
  ]
  summary = Summary { handovers: 2, sent: 5, lost: 1, recovery: 11 }
  stdout = printout(events, summary) + "line 4 is unmet\nline 5 is unmet\nline 6 is unmet\n"
  with_tool(() => expect play_file(text) == CommandResult { exit_code: 3, stdout })
}

test "a press doesn't stop a gate that's closing while its controller is down" with scenarios {
  text = """
    # The motor shuts the gate while its controller is down.
    ticks 13
    3 lower grant 1 copy 11
    9 lower crash
    10 lower open
    11 lower grant 1 pass
    """
  events: List<Text> = [
    opening,
    "    3  lower  (incoming grant 1 will come again at tick 11)",
    takes_over(3, :lower, 1),
    "    9  lower  orders its gate to close",
    "    9  lower  CRASHES",
    "   10  lower  gate is 2/3 open",
    "   11  lower  is down, and misses grant 1",
    "   11  lower  gate is 1/3 open",
    "   12  lower  gate is shut",
    "   14  --- the faults stop ---",
    "   14  lower  starts from its record: holding 1",
    "   14  lower  orders its gate to close",
    "   15  lower  saves its record: offering 2",
    "   15  lower  sends grant 2",
    takes_over(16, :upper, 2),
  ]
  summary = Summary { handovers: 2, sent: 4, lost: 1, repeated: 1, crashes: 1, recovery: 5 }
  stdout = printout(events, summary) + "line 5 is unmet\n"
  with_tool(() => expect play_file(text) == CommandResult { exit_code: 3, stdout })
}
