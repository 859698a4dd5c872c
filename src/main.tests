// Runs the real main on a simulated machine. The tests that do so are in commands/, by subject.
import server/scenarios { CommandResult, run_command, write_file }

pub fn with_tool(scene: fn()) { scenarios.run(main, autostart: false, scene) }

pub fn play_file(text: Str, flags: Str = "") -> CommandResult { play_exactly("{text}\n", flags) }

// Adds no line ending.
pub fn play_exactly(text: Str, flags: Str = "") -> CommandResult {
  write_file("faults.txt", text)
  run_command("play faults.txt {flags}")
}

// Stands in for main, since no real run breaks a rule. Its argument is the seed, if there is one.
fn main_with_breach() -> u8 {
  seed = Env.args().first()?.to_int()
  exit_code_of(() => fail RuleBroken { seed, tick: 20, breach: :both_open })
}

test "a breach is reported in a sentence, with any seed, and exits with 1" with scenarios {
  scenarios.run(main_with_breach, autostart: false, () => {
    expect run_command("7")
      == CommandResult { exit_code: 1, stderr: "chamber: seed 7, tick 20: both gates are open\n" }
    expect run_command("")
      == CommandResult { exit_code: 1, stderr: "chamber: tick 20: both gates are open\n" }
  })
}
