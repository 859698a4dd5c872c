// Reads one line, in a script of 20 ticks.
fn cue_of(line: Str) -> Cue { parse("ticks 20\n{line}").lines[0].cue }

fn fault_of(words: Str) -> Fault { cue_of("5 upper {words}").fault }

test fault_of {
  "jam"                              => :blockage(:jam, 5)
  "cut"                              => :blockage(:cut, 5)
  "start"                            => :start
  "open"                             => :press
  "crash"                            => :crash(:after_all)
  "crash before-save"                => :crash(:before_save)
  "crash before-send"                => :crash(:before_send)
  "crash before-drive"               => :crash(:before_drive)
  "grant 2 pass"                     => :message(:grant(2), :arrive(none, none))
  "ack 0 lose"                       => :message(:ack(0), :lose)
  "ack 3 delay 6"                    => :message(:ack(3), :delay(6))
  "ack 3 delay 9223372036854775807"  => :message(:ack(3), :delay(Int.max_value()))
  "grant 2 copy 500"                 => :message(:grant(2), :arrive(500, none))
  "grant 2 crash"                    => :message(:grant(2), :arrive(none, :after_all))
  "grant 2 crash before-send"        => :message(:grant(2), :arrive(none, :before_send))
  "grant 2 copy 6 crash"             => :message(:grant(2), :arrive(6, :after_all))
  "grant 2 copy 6 crash before-save" => :message(:grant(2), :arrive(6, :before_save))
}

test cue_of {
  "1-20 lower jam" => Cue { tick: 1, side: :lower, fault: :blockage(:jam, 20) }
  "7-7 upper cut"  => Cue { tick: 7, side: :upper, fault: :blockage(:cut, 7) }
  "20 lower start" => Cue { tick: 20, side: :lower, fault: :start }
}

test "comments, blank lines and extra white space are skipped, and still counted" {
  text = "# first\r\n\n \tticks  9 # nine\n9\tlower start#now\r\n   \n # 1 upper jam\n2 upper cut"
  expect parse(text) == Script {
    ticks: 9,
    lines: [
      Line { number: 4, cue: Cue { tick: 9, side: :lower, fault: :start } },
      Line { number: 7, cue: Cue { tick: 2, side: :upper, fault: :blockage(:cut, 2) } },
    ],
  }
}

type Ending = line_feed | carriage_return | both
type Content = blank | comment | fault | fault_and_comment

fn end_line(edit text: Text, ending: Ending) {
  text.add(match ending {
    :carriage_return => "\r"
    :line_feed if not text.ends_with("\r") => "\n"
    :line_feed | :both => "\r\n"  // A lone line feed would join the ending before it.
  })
}

test "each line is read under its own number, however the lines end" (
  first_ending: Ending,
  rows: List<(Content, Ending)>,
) {
  var text = "ticks 1 # first", lines = List<Line>()
  end_line(edit text, first_ending)
  for at, (content, ending) in rows {
    if content is :fault | :fault_and_comment {
      text.add("1 upper start")
      lines.push(Line { number: at + 2, cue: Cue { tick: 1, side: :upper, fault: :start } })
    }

    if content is :comment | :fault_and_comment { text.add("# 1 lower jam") }
    end_line(edit text, ending)
  }

  expect parse(text) == Script { ticks: 1, lines }
  expect parse("{text}bad") fails :bad_line(rows.size + 2, :bad_tick)
}

test "no other byte ends a comment" {
  for byte in 0..=255 {
    lines = parse(concat(["ticks 1 #", [u8(byte)], "1 upper jam"])).lines
    expect lines.size == if byte == 10 or byte == 13 { 1 } else { 0 }
  }
}

test "Unicode's other line breaks only separate words" {
  space = each("\u{b}", "\u{c}", "\u{85}", "\u{2028}", "\u{2029}")
  expect parse("ticks{space}1 #{space}1 upper jam") == Script { ticks: 1, lines: [] }
}

test "Unicode's spaces separate words too, and a byte order mark is skipped" {
  expect parse("\u{feff}ticks\u{a0}3\u{b}") == Script { ticks: 3, lines: [] }
}

test "only a comment may hold bytes that aren't UTF-8" {
  expect parse(concat(["ticks 0 # caf", [0xe9]])) == Script { ticks: 0, lines: [] }
  expect parse(concat(["ticks 1\n1 upper jam", [0xe9]])) fails :bad_line(2, :bad_fault)
}

test "a script with no words is empty" {
  expect parse(each("", "\n \n", "# ticks 3\n")) fails :empty
}

test "a script has to begin with its ticks" {
  first = each("1 upper jam", "ticks", "ticks -1", "ticks +1", "ticks 3 4", "ticks x", "Ticks 3")
  expect parse("\n{first}\nticks 3") fails :bad_line(2, :no_ticks)
  expect parse("ticks 9223372036854775808") fails :bad_line(1, :no_ticks)
}

// The line after it is bad too, and mustn't be the one that's named.
fn problem_with(line: Str) -> Problem? {
  _ = parse("ticks 20\n{line}\nbad") catch :bad_line(2, problem) { return problem }
  none
}

test problem_with {
  "ticks 20"                              => :bad_tick
  "0 upper jam"                           => :bad_tick
  "21 upper start"                        => :bad_tick
  "5-21 upper jam"                        => :bad_tick
  "0-5 upper cut"                         => :bad_tick
  "-5 upper jam"                          => :bad_tick
  "5- upper jam"                          => :bad_tick
  "5-6-7 upper jam"                       => :bad_tick
  "6-5 upper jam"                         => :backward_range
  "5-6 upper start"                       => :stray_range
  "5-5 upper crash"                       => :stray_range
  "5-6 upper open"                        => :stray_range
  "5-5 upper open"                        => :stray_range
  "5-6 upper ack 1 lose"                  => :stray_range
  "5"                                     => :bad_side
  "5 middle jam"                          => :bad_side
  "5 upper"                               => :bad_fault
  "5 upper jam 6"                         => :bad_fault
  "5 upper start now"                     => :bad_fault
  "5 upper open 9"                        => :bad_fault
  "5 upper open crash"                    => :bad_fault
  "5 upper grant lose"                    => :bad_fault
  "5 upper grant -1 lose"                 => :bad_fault
  "5 upper grant 1"                       => :bad_fate
  "5 upper grant 1 lose crash"            => :bad_fate
  "5 upper grant 1 delay"                 => :bad_fate
  "5 upper grant 1 delay 6 crash"         => :bad_fate
  "5 upper grant 1 copy 6 copy 7"         => :bad_fate
  "5 upper crash before_save"             => :bad_point
  "5 upper crash after-all"               => :bad_point
  "5 upper crash before-save before-send" => :bad_point
  "5 upper grant 1 crash copy 6"          => :bad_point
  "5 upper grant 1 delay 5"               => :not_later
  "5 upper grant 1 copy 5"                => :not_later
  "5 upper grant 1 copy 4 crash"          => :not_later
}

test "a line is written just as it was read" {
  fates = ["pass", "lose", "delay 6", "copy 99", "crash", "copy 6 crash before-drive"]
  for line in [
    "5-9 lower jam", "5 upper jam", "1-20 upper cut", "5 lower cut", "5 lower start",
    "5 upper open",
  ] {
    expect cue_of(line).line() == line
  }

  for point in ["", " before-save", " before-send", " before-drive"] {
    expect cue_of("5 upper crash{point}").line() == "5 upper crash{point}"
  }

  for fate in fates {
    for message in ["grant 12", "ack 3"] {
      expect cue_of("5 upper {message} {fate}").line() == "5 upper {message} {fate}"
    }
  }
}
