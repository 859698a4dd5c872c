// These tests run the real main on a simulated machine.
import server/scenarios { CommandResult, run_command, write_file }
import ./commands/output {
  Summary, accepts, finishes_opening, hands_over, opening, printout, takes_over,
}

fn with_tool(scene: fn()) { scenarios.run(main, autostart: false, scene) }

test "a run prints each event, and then a summary" with scenarios {
  stdout = """
        1  upper  starts from its record: holding 0
        1  lower  starts from its record: waiting 0
        1  upper  orders its gate to close
        2  upper  saves its record: offering 1
        2  upper  sends grant 1
        3  lower  (incoming grant 1 is lost)
        4  --- the faults stop ---
        6  upper  sends grant 1
        7  lower  receives grant 1
        7  lower  saves its record: holding 1
        7  lower  sends ack 1
        7  lower  orders its gate to open
        7  lower  gate is 1/3 open
        8  upper  receives ack 1
        8  upper  saves its record: waiting 1
        8  lower  gate is 2/3 open
        9  lower  gate is fully open

    handovers   1
    messages    3 sent, 1 lost, 0 delayed, 0 repeated
    crashes     0
    old grants  0 refused
    recovery    within 6 ticks of the faults stopping
    The two gates were never open together.

    """
  with_tool(() => {
    expect run_command("run --scenario blackout --ticks 3") == CommandResult { stdout }
  })
}

test "a storm's trace shows each fault, and --quiet leaves just its summary" with scenarios {
  with_tool(() => {
    trace = run_command("run --seed 3 --ticks 60").stdout
    for line in [
      "    4  upper  (incoming ack 1 is delayed until tick 41)",
      "    7  lower  (incoming grant 1 will come again at tick 32)",
      "   12  lower  gate is shut",
      "   17  lower  CRASHES",
      "   24  lower  is down, and misses grant 3",
      "   32  lower  receives grant 1, an old copy",
    ] {
      expect trace.contains("\n{line}\n")
    }

    summary = """
      handovers   5
      messages    20 sent, 6 lost, 6 delayed, 4 repeated
      crashes     2
      old grants  3 refused
      recovery    within 4 ticks of the faults stopping
      The two gates were never open together.

      """
    expect trace.ends_with(summary)
    expect run_command("run --seed 3 --ticks 60 --quiet") == CommandResult { stdout: summary }
  })
}

test "messages that are delayed past the end of the faults don't come early" with scenarios {
  with_tool(() => {
    expect run_command("run --scenario slow --seed 1 --ticks 7").stdout.contains("""
          4  upper  (incoming ack 1 is delayed until tick 21)
          4  lower  gate is 2/3 open
          5  lower  gate is fully open
          6  upper  sends grant 1
          7  lower  (incoming grant 1 is delayed until tick 25)
          8  --- the faults stop ---
          9  lower  orders its gate to close
      """)
  })
}

test "a sweep adds up its runs" with scenarios {
  stdout = """
    runs        3
    handovers   3
    messages    9 sent, 3 lost, 0 delayed, 0 repeated
    crashes     0
    old grants  0 refused
    recovery    within 6 ticks of the faults stopping
    The two gates were never open together.

    """
  with_tool(() => {
    expect run_command("sweep --scenario blackout --ticks 3 --seeds 3") == CommandResult { stdout }
    expect run_command("sweep --seeds 1").stdout
      == "runs        1\n" + run_command("run --seed 1 --quiet").stdout
  })
}

// The numbers in a summary, in the order that it prints them. The recovery time is the last.
fn numbers_in(summary: Str) -> List<Int> { summary.words().filter_map(word => word.to_int()) }

test "a sweep sums the runs of seeds 1 to N, and reports their longest recovery" with scenarios {
  with_tool(() => {
    var sums = List.filled(7, 0), recoveries = List<Int>()
    for seed in 1..=12 {
      alone = numbers_in(run_command("run --seed {seed} --ticks 30 --quiet").stdout)
      for at in 0..7 { sums[at] += alone[at] }
      recoveries.push(alone[7])
      expect numbers_in(run_command("sweep --seeds {seed} --ticks 30").stdout)
        == [seed] + sums + [recoveries.max() else 0]
    }

    // Otherwise the first or the last recovery could pass for the longest.
    expect recoveries.max() != recoveries.first() and recoveries.max() != recoveries.last()
  })
}

test "the options that are left out have their defaults" with scenarios {
  with_tool(() => {
    expect run_command("run") == run_command("run --scenario storm --seed 1 --ticks 100")
    expect run_command("sweep --seeds 2")
      == run_command("sweep --scenario storm --seeds 2 --ticks 100")
    expect run_command("sweep --ticks 0").stdout.starts_with("runs        1000\n")
  })
}

test "a wrong command line is refused" with scenarios {
  with_tool(() => {
    expect run_command("run --ticks -1") == CommandResult {
      exit_code: 2,
      stderr: "chamber: --ticks: can't be negative (see --help)\n",
    }

    for arguments in [
      "",
      "sweep --seeds 0",
      "run --scenario flood",
      "run --seed 9223372036854775808",
    ] {
      expect run_command(arguments).exit_code == 2
    }
  })
}

fn main_with_breach() -> u8 {
  exit_code_of(() => fail RuleBroken { seed: 7, tick: 20, breach: :both_open })
}

test "a breach is reported as a plain sentence, and exits with 1" with scenarios {
  scenarios.run(main_with_breach, autostart: false, () => {
    expect run_command("")
      == CommandResult { exit_code: 1, stderr: "chamber: seed 7, tick 20: both gates are open\n" }
  })
}

fn play_file(text: Str, flags: Str = "") -> CommandResult { play_exactly("{text}\n", flags) }

// Adds no line ending.
fn play_exactly(text: Str, flags: Str = "") -> CommandResult {
  write_file("faults.txt", text)
  run_command("play faults.txt {flags}")
}

test "a script brings an old grant to a controller that gave it away" with scenarios {
  text = """
    # An old grant reaches a controller that gave authority away and then restarted.
    ticks 16
    3 lower grant 1 copy 15
    12 lower crash before-send   # it has saved, and grant 2 hasn't left
    15 lower start
    """
  events: List<Text> = [
    opening,
    "    3  lower  (incoming grant 1 will come again at tick 15)",
    takes_over(3, :lower, 1),
    "    9  lower  orders its gate to close",
    "   10  lower  gate is 2/3 open",
    "   11  lower  gate is 1/3 open",
    "   12  lower  gate is shut",
    "   12  lower  saves its record: offering 2",
    "   12  lower  CRASHES",
    "   15  lower  starts from its record: offering 2",
    "   15  lower  receives grant 1, an old copy",
    "   15  lower  sends ack 1",
    "   15  lower  sends grant 2",
    "   16  upper  receives ack 1",
    accepts(16, :upper, 2),
    "   17  --- the faults stop ---",
    finishes_opening(17, :upper, 2),
    "   22  upper  orders its gate to close",
    hands_over(23, :upper, 3),
  ]
  summary = Summary { handovers: 3, sent: 7, repeated: 1, crashes: 1, old_grants: 1, recovery: 12 }
  stdout = printout(events, summary)
  with_tool(() => expect play_file(text) == CommandResult { stdout })
}

test "a script comes from standard input, with its lines in any order" with scenarios {
  text = """
    ticks 9
    7 lower grant 1 crash
    3 lower grant 1 crash before-save
    5 lower start
    8-9 upper cut
    8-9 lower jam
    9 lower jam
    """
  events: List<Text> = [
    opening,
    "    3  lower  receives grant 1",
    "    3  lower  CRASHES",
    "    5  lower  starts from its record: waiting 0",
    "    6  upper  sends grant 1",
    "    7  lower  receives grant 1",
    "    7  lower  saves its record: holding 1",
    "    7  lower  sends ack 1",
    "    7  lower  orders its gate to open",
    "    7  lower  CRASHES",
    "    7  lower  gate is 1/3 open",
    "    8  upper  (incoming ack 1 is lost)",
    "   10  --- the faults stop ---",
    "   10  lower  starts from its record: holding 1",
    "   10  upper  sends grant 1",
    "   10  lower  gate is 2/3 open",
    "   10  lower  orders its gate to close",
    "   11  lower  receives grant 1, an old copy",
    "   11  lower  sends ack 1",
    "   11  lower  gate is 1/3 open",
    "   12  upper  receives ack 1",
    "   12  upper  saves its record: waiting 1",
    "   12  lower  gate is shut",
    "   12  lower  saves its record: offering 2",
    "   12  lower  sends grant 2",
    takes_over(13, :upper, 2),
  ]
  summary = Summary { handovers: 2, sent: 7, lost: 1, crashes: 2, old_grants: 1, recovery: 6 }
  stdout = printout(events, summary)
  with_tool(() => expect run_command("play -", input: text) == CommandResult { stdout })
}

test "a message line takes its message from a cut" with scenarios {
  text = """
    ticks 8
    3 lower grant 1 delay 7
    7-8 lower cut
    7 lower grant 1 copy 500 crash before-drive
    8 lower start
    8 upper ack 1 delay 12
    """
  events: List<Text> = [
    opening,
    "    3  lower  (incoming grant 1 is delayed until tick 7)",
    "    6  upper  sends grant 1",
    "    7  lower  (incoming grant 1 will come again at tick 500)",
    "    7  lower  receives grant 1",
    "    7  lower  saves its record: holding 1",
    "    7  lower  sends ack 1",
    "    7  lower  CRASHES",
    "    7  lower  (incoming grant 1 is lost)",
    "    8  lower  starts from its record: holding 1",
    "    8  upper  (incoming ack 1 is delayed until tick 12)",
    "    8  lower  orders its gate to close",
    "    9  --- the faults stop ---",
    "    9  lower  saves its record: offering 2",
    "    9  lower  sends grant 2",
    accepts(10, :upper, 2),
    "   11  lower  receives ack 2",
    "   11  lower  saves its record: waiting 2",
    "   11  upper  gate is 2/3 open",
    "   12  upper  receives ack 1",
    "   12  upper  gate is fully open",
  ]
  summary = Summary {
    handovers: 2,
    sent: 5,
    lost: 1,
    delayed: 2,
    repeated: 1,
    crashes: 1,
    recovery: 4,
  }

  stdout = printout(events, summary)
  with_tool(() => expect play_file(text) == CommandResult { stdout })
}

test "a message that's due twice takes its lines in order" with scenarios {
  text = """
    ticks 7
    3 lower grant 1 delay 7
    7 lower grant 1 pass
    7 lower grant 1 lose
    """
  events: List<Text> = [
    opening,
    "    3  lower  (incoming grant 1 is delayed until tick 7)",
    "    6  upper  sends grant 1",
    "    7  lower  receives grant 1",
    "    7  lower  saves its record: holding 1",
    "    7  lower  sends ack 1",
    "    7  lower  orders its gate to open",
    "    7  lower  (incoming grant 1 is lost)",
    "    7  lower  gate is 1/3 open",
    "    8  --- the faults stop ---",
    finishes_opening(8, :lower, 1),
    "   13  lower  orders its gate to close",
    hands_over(14, :lower, 2),
  ]
  summary = Summary { handovers: 2, sent: 5, lost: 1, delayed: 1, recovery: 12 }
  stdout = printout(events, summary)
  with_tool(() => expect play_file(text) == CommandResult { stdout })
}

test "unmet lines are listed even with -q, and exit with 3" with scenarios {
  text = """
    ticks 6

    4 upper ack 2 lose
    1 upper start
    2 lower crash
    3 lower grant 1 copy 6 crash
    2 lower crash before-save
    1-6 upper jam
    6 lower start
    """
  summary = Summary {
    handovers: 2,
    sent: 6,
    lost: 1,
    repeated: 1,
    crashes: 1,
    old_grants: 1,
    recovery: 12,
  }

  stdout = summary.text() + "line 3 is unmet\nline 4 is unmet\nline 6 is unmet\nline 7 is unmet\n"
  with_tool(() => expect play_file(text, "-q") == CommandResult { exit_code: 3, stdout })
}

test "a script that's malformed, empty or unreadable exits with 2" with scenarios {
  with_tool(() => {
    text = """
      # The delay has to end in a later tick.
      ticks 10
      3 lower jam
      3 lower grant 1 delay 3
      11 upper cut
      """
    expect play_file(text) == refusal("line 4: expected a later tick after delay or copy")
    expect run_command("play -", input: "ticks 10\n2-4 upper crash\n")
      == refusal("line 2: only jam and cut take a range of ticks")
    expect run_command("play -") == refusal("the script is empty")
    expect run_command("play gone.txt") == refusal(`"gone.txt": no such file or folder`)
  })
}

fn refusal(message: Str) -> CommandResult {
  CommandResult { exit_code: 2, stderr: "chamber: {message}\n" }
}

test "a script with no faults plays as calm runs" with scenarios {
  ticks = each(0, 1, 30)
  with_tool(() => {
    expect play_file("ticks {ticks}") == run_command("run --scenario calm --ticks {ticks}")
  })
}

fn main_with_staged_breach() -> u8 {
  exit_code_of(() => fail RuleBroken { seed: none, tick: 20, breach: :both_open })
}

test "a breach under a script is reported with no seed" with scenarios {
  scenarios.run(main_with_staged_breach, autostart: false, () => {
    expect run_command("")
      == CommandResult { exit_code: 1, stderr: "chamber: tick 20: both gates are open\n" }
  })
}

test "a recording lists its run's faults" with scenarios {
  stdout = "ticks 11\n3 lower grant 1 lose\n7 lower grant 1 lose\n11 lower grant 1 lose\n"
  with_tool(() => {
    expect run_command("record --scenario blackout --ticks 11") == CommandResult { stdout }
    expect run_command("record --scenario calm").stdout == "ticks 100\n"
    expect run_command("record --ticks 0").stdout == "ticks 0\n"
    expect run_command("record") == run_command("record --scenario storm --seed 1 --ticks 100")
    expect run_command("record --ticks -1").exit_code == 2
  })
}

test "playing a recording prints just what its run printed" with scenarios {
  with_tool(() => {
    for scenario in Scenario.all {
      options = "--scenario {scenario.name} --seed 3 --ticks 300"
      recording = run_command("record {options}").stdout
      expect run_command("play -", input: recording) == run_command("run {options}")
    }
  })
}

test "a press turns back a gate that was one tick from shut" with scenarios {
  text = """
    # The gate was one tick from shut, and turns back at once.
    ticks 12
    12 lower open
    """
  events: List<Text> = [
    opening,
    takes_over(3, :lower, 1),
    "    9  lower  orders its gate to close",
    "   10  lower  gate is 2/3 open",
    "   11  lower  gate is 1/3 open",
    "   12  lower  the keeper presses open",
    "   12  lower  orders its gate to open",
    "   12  lower  gate is 2/3 open",
    "   13  --- the faults stop ---",
    "   13  lower  gate is fully open",
    "   17  lower  orders its gate to close",
    hands_over(18, :lower, 2),
  ]
  summary = Summary { handovers: 2, sent: 4, recovery: 11 }
  stdout = printout(events, summary)
  with_tool(() => expect play_file(text) == CommandResult { stdout })
}

test "a jammed gate obeys a press once it's free" with scenarios {
  text = """
    # A boat is caught in the closing gate.
    ticks 11
    11 lower open
    11 lower jam
    """
  events: List<Text> = [
    opening,
    takes_over(3, :lower, 1),
    "    9  lower  orders its gate to close",
    "   10  lower  gate is 2/3 open",
    "   11  lower  the keeper presses open",
    "   11  lower  orders its gate to open",
    "   12  --- the faults stop ---",
    "   12  lower  gate is fully open",
    "   16  lower  orders its gate to close",
    hands_over(17, :lower, 2),
  ]
  summary = Summary { handovers: 2, sent: 4, recovery: 11 }
  stdout = printout(events, summary)
  with_tool(() => expect play_file(text) == CommandResult { stdout })
}

test "each press is shown, even at a gate that's already open" with scenarios {
  text = """
    ticks 9
    9 lower open
    9 lower open   # the gate is still fully open
    3 lower open
    """
  events: List<Text> = [
    opening,
    "    3  lower  receives grant 1",
    "    3  lower  saves its record: holding 1",
    "    3  lower  sends ack 1",
    "    3  lower  orders its gate to open",
    "    3  lower  the keeper presses open",
    "    3  lower  orders its gate to open",
    "    3  lower  gate is 1/3 open",
    finishes_opening(4, :lower, 1),
    "    9  lower  the keeper presses open",
    "    9  lower  orders its gate to open",
    "    9  lower  the keeper presses open",
    "    9  lower  orders its gate to open",
    "   10  --- the faults stop ---",
    "   13  lower  orders its gate to close",
    hands_over(14, :lower, 2),
  ]
  summary = Summary { handovers: 2, sent: 4, recovery: 10 }
  stdout = printout(events, summary)
  with_tool(() => expect run_command("play -", input: text) == CommandResult { stdout })
}

test "a crash forgets a press, and a controller that's down takes none" with scenarios {
  text = """
    # A crash forgets the press, and a controller that's down takes none.
    ticks 13
    10 lower crash
    10 lower open
    11 lower open
    13 lower start
    """
  events: List<Text> = [
    opening,
    takes_over(3, :lower, 1),
    "    9  lower  orders its gate to close",
    "   10  lower  the keeper presses open",
    "   10  lower  orders its gate to open",
    "   10  lower  CRASHES",
    "   13  lower  starts from its record: holding 1",
    "   13  lower  orders its gate to close",
    "   14  --- the faults stop ---",
    hands_over(14, :lower, 2),
  ]
  summary = Summary { handovers: 2, sent: 4, crashes: 1, recovery: 6 }
  stdout = printout(events, summary) + "line 5 is unmet\n"
  with_tool(() => expect play_file(text) == CommandResult { exit_code: 3, stdout })
}

test "a holder that has just restarted takes a press" with scenarios {
  text = """
    ticks 8
    8 lower open
    8 lower start
    6 lower crash
    """
  events: List<Text> = [
    opening,
    takes_over(3, :lower, 1),
    "    6  lower  CRASHES",
    "    8  lower  starts from its record: holding 1",
    "    8  lower  the keeper presses open",
    "    8  lower  orders its gate to open",
    "    9  --- the faults stop ---",
    "   12  lower  orders its gate to close",
    hands_over(13, :lower, 2),
  ]
  summary = Summary { handovers: 2, sent: 4, crashes: 1, recovery: 10 }
  stdout = printout(events, summary)
  with_tool(() => expect play_file(text) == CommandResult { stdout })
}

test "a press at a shut, jammed gate leaves the longest recovery" with scenarios {
  text = """
    ticks 1
    1 upper open
    1 upper jam
    """
  summary = Summary { handovers: 1, sent: 2, recovery: 13 }
  stdout = summary.text()
  with_tool(() => expect run_command("play - -q", input: text) == CommandResult { stdout })
}

test "a press with a range or a further word is malformed" with scenarios {
  with_tool(() => {
    expect run_command("play -", input: "ticks 10\n6 lower open\n7-8 lower open\n")
      == refusal("line 3: only jam and cut take a range of ticks")
    expect play_file("ticks 10\n\n6 lower open 9") == refusal(
      "line 3: expected jam, cut, crash [POINT], start, open, or grant or ack with a number"
    )
  })
}

test "a press at the shut gate while the other is open shows nothing, and is unmet" with scenarios {
  with_tool(() => {
    stdout = play_file("ticks 20").stdout + "line 2 is unmet\n"
    expect play_file("ticks 20\n6 upper open") == CommandResult { exit_code: 3, stdout }
  })
}

test "a carriage return ends a comment, and the fault after it is played" with scenarios {
  text = "ticks 5 # c\r1 upper crash\r"
  summary = Summary { handovers: 1, sent: 2, crashes: 1, recovery: 5 }
  stdout = summary.text()
  with_tool(() => expect play_exactly(text, "-q") == CommandResult { stdout })
}

test "a script with carriage returns may begin with a comment" with scenarios {
  text = "# Every line ends in a carriage return.\rticks 8\r\r"
    + "3 lower grant 1 lose # the first try\r4 upper start\r"
  summary = Summary { handovers: 2, sent: 5, lost: 1, recovery: 11 }
  stdout = summary.text() + "line 5 is unmet\n"
  with_tool(
    () => expect run_command("play - -q", input: text) == CommandResult { exit_code: 3, stdout }
  )
}

test "an error's line number counts every kind of line ending" with scenarios {
  text = "ticks 10\r\n\r3 lower jam\n\r4 lower\rjam\n"
  with_tool(
    () => expect play_exactly(text) == refusal(
      "line 5: expected jam, cut, crash [POINT], start, open, or grant or ack with a number"
    )
  )
}

test "a form feed or a line separator ends no comment" with scenarios {
  text =
    "ticks 6\r\n# still a comment:\u{c}1 upper crash\u{2028}2 lower crash\r\n\r\n4 upper start\r\n"
  summary = Summary { handovers: 2, sent: 4, recovery: 9 }
  stdout = summary.text() + "line 4 is unmet\n"
  with_tool(() => expect play_exactly(text, "-q") == CommandResult { exit_code: 3, stdout })
}

test "a second delay doesn't change a message's place" with scenarios {
  text = """
    # Four messages are due at tick 20. A second delay doesn't change a message's place.
    ticks 20
    3 lower grant 1 delay 18
    7 lower grant 1 copy 20
    8 upper ack 1 delay 20
    11 lower grant 1 delay 20
    18 lower grant 1 delay 20
    20 lower grant 1 lose
    20 lower grant 1 pass
    20 lower grant 1 delay 22
    """
  events: List<Text> = [
    opening,
    "    3  lower  (incoming grant 1 is delayed until tick 18)",
    "    6  upper  sends grant 1",
    "    7  lower  (incoming grant 1 will come again at tick 20)",
    accepts(7, :lower, 1),
    "    8  upper  (incoming ack 1 is delayed until tick 20)",
    "    8  lower  gate is 2/3 open",
    "    9  lower  gate is fully open",
    "   10  upper  sends grant 1",
    "   11  lower  (incoming grant 1 is delayed until tick 20)",
    "   13  lower  orders its gate to close",
    "   14  upper  sends grant 1",
    "   14  lower  gate is 2/3 open",
    "   15  lower  receives grant 1, an old copy",
    "   15  lower  sends ack 1",
    "   15  lower  gate is 1/3 open",
    "   16  upper  receives ack 1",
    "   16  upper  saves its record: waiting 1",
    "   16  lower  gate is shut",
    "   16  lower  saves its record: offering 2",
    "   16  lower  sends grant 2",
    accepts(17, :upper, 2),
    "   18  lower  (incoming grant 1 is delayed until tick 20)",
    finishes_opening(18, :upper, 2),
    "   20  lower  (incoming grant 1 is lost)",
    "   20  lower  receives grant 1, an old copy",
    "   20  lower  sends ack 1",
    "   20  upper  receives ack 1",
    "   20  lower  (incoming grant 1 is delayed until tick 22)",
    "   21  --- the faults stop ---",
    "   21  upper  receives ack 1",
    "   22  lower  receives grant 1, an old copy",
    "   22  lower  sends ack 1",
    "   23  upper  receives ack 1",
    "   23  upper  orders its gate to close",
    hands_over(24, :upper, 3),
  ]
  summary = Summary {
    handovers: 3,
    sent: 12,
    lost: 1,
    delayed: 5,
    repeated: 1,
    old_grants: 3,
    recovery: 9,
  }

  stdout = printout(events, summary)
  with_tool(() => expect play_file(text) == CommandResult { stdout })
}

test "a copy comes after its original, and before the reply" with scenarios {
  text = """
    # The grant is older than its copy, and the copy is older than the reply.
    ticks 14
    3 lower grant 1 copy 12
    4 upper ack 1 delay 14
    7 lower grant 1 delay 14
    12 lower grant 1 copy 14
    13 upper ack 1 delay 14
    13 upper grant 2 delay 14
    """
  events: List<Text> = [
    opening,
    "    3  lower  (incoming grant 1 will come again at tick 12)",
    accepts(3, :lower, 1),
    "    4  upper  (incoming ack 1 is delayed until tick 14)",
    "    4  lower  gate is 2/3 open",
    "    5  lower  gate is fully open",
    "    6  upper  sends grant 1",
    "    7  lower  (incoming grant 1 is delayed until tick 14)",
    "    9  lower  orders its gate to close",
    "   10  upper  sends grant 1",
    "   10  lower  gate is 2/3 open",
    "   11  lower  receives grant 1, an old copy",
    "   11  lower  sends ack 1",
    "   11  lower  gate is 1/3 open",
    "   12  lower  (incoming grant 1 will come again at tick 14)",
    "   12  lower  receives grant 1, an old copy",
    "   12  lower  sends ack 1",
    "   12  upper  receives ack 1",
    "   12  upper  saves its record: waiting 1",
    "   12  lower  gate is shut",
    "   12  lower  saves its record: offering 2",
    "   12  lower  sends grant 2",
    "   13  upper  (incoming ack 1 is delayed until tick 14)",
    "   13  upper  (incoming grant 2 is delayed until tick 14)",
    "   14  upper  receives ack 1",
    "   14  lower  receives grant 1, an old copy",
    "   14  lower  sends ack 1",
    "   14  lower  receives grant 1, an old copy",
    "   14  lower  sends ack 1",
    "   14  upper  receives ack 1",
    accepts(14, :upper, 2),
    "   15  --- the faults stop ---",
    "   15  upper  receives ack 1",
    "   15  upper  receives ack 1",
    finishes_opening(15, :upper, 2),
    "   20  upper  orders its gate to close",
    hands_over(21, :upper, 3),
  ]
  summary = Summary { handovers: 3, sent: 12, delayed: 4, repeated: 2, old_grants: 4, recovery: 12 }
  stdout = printout(events, summary)
  with_tool(() => expect run_command("play -", input: text) == CommandResult { stdout })
}
