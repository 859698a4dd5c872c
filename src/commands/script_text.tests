// The line endings and other odd text that `play` accepts.
import server/scenarios { CommandResult, run_command }
import ../main { play_exactly, with_tool }
import ./output { Summary }

test "a carriage return ends a comment, and the fault after it is played" with scenarios {
  text = "ticks 5 # c\r1 upper crash\r"
  summary = Summary { handovers: 1, sent: 2, crashes: 1, recovery: 5 }
  stdout = summary.text()
  with_tool(() => expect play_exactly(text, "-q") == CommandResult { stdout })
}

test "a script with carriage returns may begin with a comment" with scenarios {
  text = "# Every line ends in a carriage return.\rticks 8\r\r"
    + "3 lower grant 1 lose # the first try\r4 upper start\r"
  summary = Summary { handovers: 2, sent: 5, lost: 1, recovery: 11 }
  stdout = summary.text() + "line 5 is unmet\n"
  with_tool(
    () => expect run_command("play - -q", input: text) == CommandResult { exit_code: 3, stdout }
  )
}

test "a form feed or a line separator ends no comment" with scenarios {
  text =
    "ticks 6\r\n# still a comment:\u{c}1 upper crash\u{2028}2 lower crash\r\n\r\n4 upper start\r\n"
  summary = Summary { handovers: 2, sent: 4, recovery: 9 }
  stdout = summary.text() + "line 4 is unmet\n"
  with_tool(() => expect play_exactly(text, "-q") == CommandResult { exit_code: 3, stdout })
}

test "a script may have a byte order mark, odd spaces and odd numbers" with scenarios {
  text = "\u{feff}ticks\u{a0}6\n3-3 lower jam#one tick\n3 lower grant 0 lose\n"
    + "004\tupper ack 1 delay 9223372036854775807"
  summary = Summary { handovers: 2, sent: 6, delayed: 1, old_grants: 1, recovery: 10 }
  stdout = summary.text() + "line 3 is unmet\n"
  with_tool(() => expect play_exactly(text, "-q") == CommandResult { exit_code: 3, stdout })
}
