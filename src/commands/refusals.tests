// The command lines and scripts that are refused, with exit code 2.
import server/scenarios { CommandResult, run_command }
import ../main { play_exactly, play_file, with_tool }

const unknown_fault = "expected jam, cut, crash [POINT], start, open, or grant or ack with a number"

fn refusal(message: Str) -> CommandResult {
  CommandResult { exit_code: 2, stderr: "chamber: {message}\n" }
}

test "a wrong command line is refused" with scenarios {
  with_tool(() => {
    expect run_command("run --ticks -1") == refusal("--ticks: can't be negative (see --help)")
    expect run_command("sweep --seeds 0") == refusal("--seeds: has to be at least 1 (see --help)")
    for arguments in [
      "",
      "record --ticks -1",
      "run --scenario flood",
      "run --seed 9223372036854775808",
    ] {
      expect run_command(arguments).exit_code == 2
    }
  })
}

test "a script that's malformed, empty or unreadable exits with 2" with scenarios {
  with_tool(() => {
    text = """
      # The delay has to end in a later tick.
      ticks 10
      3 lower jam
      3 lower grant 1 delay 3
      11 upper cut
      """
    expect play_file(text) == refusal("line 4: expected a later tick after delay or copy")
    expect run_command("play -", input: "ticks 10\n2-4 upper crash\n")
      == refusal("line 2: only jam and cut take a range of ticks")
    expect run_command("play -") == refusal("the script is empty")
    expect run_command("play -", input: "# ticks 3\n\n") == refusal("the script is empty")
    expect run_command("play gone.txt") == refusal(`"gone.txt": no such file or folder`)
  })
}

test "a press with a range or a further word is malformed" with scenarios {
  with_tool(() => {
    expect run_command("play -", input: "ticks 10\n6 lower open\n7-8 lower open\n")
      == refusal("line 3: only jam and cut take a range of ticks")
    expect play_file("ticks 10\n\n6 lower open 9") == refusal("line 3: {unknown_fault}")
  })
}

test "an error's line number counts every kind of line ending" with scenarios {
  text = "ticks 10\r\n\r3 lower jam\n\r4 lower\rjam\n"
  with_tool(() => expect play_exactly(text) == refusal("line 5: {unknown_fault}"))
}
