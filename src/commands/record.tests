// What `record` prints.
import server/scenarios { CommandResult, run_command }
import ../faults { Scenario }
import ../main { with_tool }

test "a recording lists its run's faults" with scenarios {
  stdout = "ticks 11\n3 lower grant 1 lose\n7 lower grant 1 lose\n11 lower grant 1 lose\n"
  with_tool(() => {
    expect run_command("record --scenario blackout --ticks 11") == CommandResult { stdout }
    expect run_command("record --scenario calm").stdout == "ticks 100\n"
    expect run_command("record --ticks 0").stdout == "ticks 0\n"
    expect run_command("record") == run_command("record --scenario storm --seed 1 --ticks 100")
  })
}

test "playing a recording prints just what its run printed" with scenarios {
  with_tool(() => {
    for scenario in Scenario.all {
      options = "--scenario {scenario.name} --seed 3 --ticks 300"
      recording = run_command("record {options}").stdout
      expect run_command("play -", input: recording) == run_command("run {options}")
    }
  })
}
