// What `run` and `sweep` print.
import server/scenarios { CommandResult, run_command }
import ../main { with_tool }
import ./output { Summary, opening, printout, takes_over }

// The numbers in a summary, in the order that it prints them. The recovery time is the last.
fn numbers_in(summary: Str) -> List<Int> { summary.words().filter_map(word => word.to_int()) }

test "a run prints each event, and then a summary" with scenarios {
  stdout = """
        1  upper  starts from its record: holding 0
        1  lower  starts from its record: waiting 0
        1  upper  orders its gate to close
        2  upper  saves its record: offering 1
        2  upper  sends grant 1
        3  lower  (incoming grant 1 is lost)
        4  --- the faults stop ---
        6  upper  sends grant 1
        7  lower  receives grant 1
        7  lower  saves its record: holding 1
        7  lower  sends ack 1
        7  lower  orders its gate to open
        7  lower  gate is 1/3 open
        8  upper  receives ack 1
        8  upper  saves its record: waiting 1
        8  lower  gate is 2/3 open
        9  lower  gate is fully open

    handovers   1
    messages    3 sent, 1 lost, 0 delayed, 0 repeated
    crashes     0
    old grants  0 refused
    recovery    within 6 ticks of the faults stopping
    The two gates were never open together.

    """
  with_tool(() => {
    expect run_command("run --scenario blackout --ticks 3") == CommandResult { stdout }
  })
}

test "a storm's trace shows each fault, and --quiet leaves just its summary" with scenarios {
  with_tool(() => {
    trace = run_command("run --seed 3 --ticks 60").stdout
    for line in [
      "    4  upper  (incoming ack 1 is delayed until tick 41)",
      "    7  lower  (incoming grant 1 will come again at tick 32)",
      "   12  lower  gate is shut",
      "   17  lower  CRASHES",
      "   24  lower  is down, and misses grant 3",
      "   32  lower  receives grant 1, an old copy",
    ] {
      expect trace.contains("\n{line}\n")
    }

    summary = """
      handovers   5
      messages    20 sent, 6 lost, 6 delayed, 4 repeated
      crashes     2
      old grants  3 refused
      recovery    within 4 ticks of the faults stopping
      The two gates were never open together.

      """
    expect trace.ends_with(summary)
    expect run_command("run --seed 3 --ticks 60 --quiet") == CommandResult { stdout: summary }
  })
}

test "a run with no faulty ticks is one handover" with scenarios {
  events: List<Text> = ["    1  --- the faults stop ---", opening, takes_over(3, :lower, 1)]
  stdout = printout(events, Summary { handovers: 1, sent: 2, recovery: 5 })
  with_tool(() => expect run_command("run --scenario calm --ticks 0") == CommandResult { stdout })
}

test "a longer storm's summary counts every kind of fault" with scenarios {
  summary = Summary {
    handovers: 14,
    sent: 66,
    lost: 30,
    delayed: 26,
    repeated: 41,
    crashes: 15,
    old_grants: 20,
    recovery: 8,
  }

  stdout = summary.text()
  with_tool(() => expect run_command("run --seed 8 --ticks 200 -q") == CommandResult { stdout })
}

test "messages that are delayed past the end of the faults don't come early" with scenarios {
  with_tool(() => {
    expect run_command("run --scenario slow --seed 1 --ticks 7").stdout.contains("""
          4  upper  (incoming ack 1 is delayed until tick 21)
          4  lower  gate is 2/3 open
          5  lower  gate is fully open
          6  upper  sends grant 1
          7  lower  (incoming grant 1 is delayed until tick 25)
          8  --- the faults stop ---
          9  lower  orders its gate to close
      """)
  })
}

test "a sweep adds up its runs" with scenarios {
  stdout = """
    runs        3
    handovers   3
    messages    9 sent, 3 lost, 0 delayed, 0 repeated
    crashes     0
    old grants  0 refused
    recovery    within 6 ticks of the faults stopping
    The two gates were never open together.

    """
  with_tool(() => {
    expect run_command("sweep --scenario blackout --ticks 3 --seeds 3") == CommandResult { stdout }
    expect run_command("sweep --seeds 1").stdout
      == "runs        1\n" + run_command("run --seed 1 --quiet").stdout
  })
}

test "a sweep counts each lost repeat of a grant" with scenarios {
  stdout = "runs        4\n" + Summary { handovers: 4, sent: 16, lost: 8, recovery: 6 }.text()
  with_tool(() => {
    expect run_command("sweep --scenario blackout --seeds 4 --ticks 7") == CommandResult { stdout }
  })
}

test "a sweep sums the runs of seeds 1 to N, and reports their longest recovery" with scenarios {
  with_tool(() => {
    var sums = List.filled(7, 0), recoveries = List<Int>()
    for seed in 1..=12 {
      alone = numbers_in(run_command("run --seed {seed} --ticks 30 --quiet").stdout)
      for at in 0..7 { sums[at] += alone[at] }
      recoveries.push(alone[7])
      expect numbers_in(run_command("sweep --seeds {seed} --ticks 30").stdout)
        == [seed] + sums + [recoveries.max() else 0]
    }

    // Otherwise the first or the last recovery could pass for the longest.
    expect recoveries.max() != recoveries.first() and recoveries.max() != recoveries.last()
  })
}

test "the options that are left out have their defaults" with scenarios {
  with_tool(() => {
    expect run_command("run") == run_command("run --scenario storm --seed 1 --ticks 100")
    expect run_command("sweep --seeds 2")
      == run_command("sweep --scenario storm --seeds 2 --ticks 100")
    expect run_command("sweep --ticks 0").stdout.starts_with("runs        1000\n")
  })
}
