// The command line, the files and the exit codes, with the real main on a simulated machine.
import random
import server/scenarios { CommandResult, read_file, run_command, write_file }

pub fn with_files(book: Str, log: Str, scene: fn()) {
  scenarios.run(main, autostart: false, files: [("book", book), ("log", log)], scene)
}

test "records that agree need no ruling" with scenarios {
  with_files(
    "team A\n4 5\nteam B\n4 2",
    "Q1\nA starts 4\nB starts 4\nA 4 +2\nA 4 +3\nB 4 +2",
    () => {
      expect run_command("book log") == CommandResult {
        stdout: """
          Official result, as the scorebook has it: A 5, B 2
          Nothing below changes it. That's for the commissioner to decide.

          DISPUTES
          None over the winner or the foul limit.
          The records support A ahead by 3.

          STATISTICS
          A single number is agreed. A range is still in question.

          A      Q1  Points  Fouls
          #4      5       5      0
          Total   5       5

          B      Q1  Points  Fouls
          #4      2       2      0
          Total   2       2

          QUARTERS

          Q1: the records agree on A 5, B 2.

          """,
      }
    },
  )
}

test "names the file and the line that it can't read" with scenarios {
  with_files("team A\nteam A", "", () => {
    expect run_command("book log") == CommandResult {
      exit_code: 2,
      stderr: "reconcile: book, line 2: both teams have the same name\n",
    }

    expect run_command("x log")
      == CommandResult { exit_code: 2, stderr: "reconcile: x: no such file or folder\n" }
  })
}

test "names just the file if no one line is at fault" with scenarios {
  with_files("team A\n4 2", "", () => {
    expect run_command("book log") == CommandResult {
      exit_code: 2,
      stderr: "reconcile: book: expected two teams, each with its players\n",
    }
  })
}

test "three slips are tried unless another number is asked for" with scenarios {
  with_files("team A\n4 0/4\nteam B\n4 -", "Q1\nA starts 4\nB starts 4", () => {
    expect run_command("book log").stdout.contains("it takes more than 3 slips to explain.")
    expect run_command("book log --max-slips 4").stdout.contains("4 slips can explain it")
  })
}

const sample_book: Str = embed "../sample/scorebook.txt"
const sample_log: Str = embed "../sample/log.txt"
const sample_rulings: Str = embed "../sample/rulings.txt"
const sample_report: Str = embed "../sample/report.txt"

test "the sample game has disputes, and its files are left alone" with scenarios {
  with_files(sample_book, sample_log, () => {
    expect run_command("book log") == CommandResult { exit_code: 1, stdout: sample_report }
    expect read_file("book") == sample_book and read_file("log") == sample_log
  })
}

test "the options set the foul limit and the number of slips" with scenarios {
  with_files(sample_book, sample_log, () => {
    expect not run_command("book log --foul-limit 6").stdout.contains("Foul limit")
    expect run_command("book log --max-slips 1").stdout.contains("- Q4 is unexplained")
    expect run_command("book log {each("--max-slips 5", "--foul-limit 0")}").exit_code == 2
  })
}

test "the sample's rulings settle the winner, and leave one version and its foul-out"
    with scenarios {
  with_files(sample_book, sample_log, () => {
    write_file("rulings", sample_rulings)
    outcome = run_command("book log --rulings rulings")
    dispute = "Purok 3 #6 Dodong Cruz has 4 fouls in the scorebook, and 5 after corrections."
    expect outcome.stdout.contains("DISPUTES\n- Foul limit of 5: {dispute}\n\n")
    expect outcome.exit_code == 1 and not outcome.stdout.contains("Version 2")
  })
}

test "with no rulings in the file, the report is as it is without one" with scenarios {
  with_files(sample_book, sample_log, () => {
    write_file("rulings", "# Nothing yet\nQ2\n")
    expect run_command("book log --rulings rulings")
      == CommandResult { exit_code: 1, stdout: sample_report }
  })
}

test "names the rulings file and its first bad line, and prints no report" with scenarios {
  with_files(sample_book, sample_log, () => {
    expect run_command("book log --rulings rulings")
      == CommandResult { exit_code: 2, stderr: "reconcile: rulings: no such file or folder\n" }
    write_file("rulings", "Q1\nTamaraws total 7\nline 59 stands\nQ9")
    expect run_command("book log --rulings rulings") == CommandResult {
      exit_code: 2,
      stderr: "reconcile: rulings, line 3: in Q1, log line 59 isn't a play or starters\n",
    }
  })
}

test "an option that's given twice is refused, even with the same value" with scenarios {
  (option, first, second) = each(
    ("--rulings", "a", "b"),
    ("--rulings", "a", "a"),
    ("--max-slips", "1", "2"),
    ("--foul-limit", "5", "5"),
  )

  with_files(sample_book, sample_log, () => {
    write_file("a", sample_rulings)
    write_file("b", "Q1\nTamaraws total 10\n")
    outcome = run_command("{option} {first} book log {option}{each(" ", "=")}{second}")
    expect outcome.exit_code == 2 and outcome.stdout == ""
    expect outcome.stderr.contains("{option} was given twice")
  })
}

test "rulings that begin with a comment are read, though their lines end in a lone CR"
    with scenarios {
  with_files("team A\n4 2\nteam B\n1 3", "Q1\nA starts 4\nB starts 1\nA 4 +3\nB 1 +3", () => {
    write_file("rulings", "# From the referee\rQ1\rA 4 has 2 points\r")
    outcome = run_command("book log --rulings rulings")
    expect outcome.exit_code == 0 and outcome.stdout.contains("Ruled: A #4 has 2 points.")

    write_file(
      "rulings",
      "# From the referee\rQ1\r\n\rA 4 has 2 points  # a two\rA 4 has 3 points\r",
    )
    expect run_command("book log --rulings rulings") == CommandResult {
      exit_code: 2,
      stderr: "reconcile: rulings, line 5: in Q1, that figure is already ruled to be 2\n",
    }
  })
}

// Ends each line in any of the three ways. A blank line's LF can't follow a CR, or it would join
// it.
fn with_any_line_ends(edit rng: random.Rng, text: Str) -> Text {
  var mixed = ""
  for line in text.lines() {
    mixed.add(line)
    mixed.add(["\r", "\r\n", "\n"][rng.below(if mixed.ends_with("\r") { 2 } else { 3 })])
  }

  mixed
}

test "however the three files end their lines, the report or the refusal is the same"
    with scenarios {
  last_ruling = each("", "\n\n# and later\nQ9\n")
  files = [("book", sample_book), ("log", sample_log), ("rulings", sample_rulings + last_ruling)]
  var rng = random.new(1)
  with_files("", "", () => {
    for (name, text) in files { write_file(name, text) }
    expected = run_command("book log --rulings rulings")
    expect expected.exit_code == if last_ruling == "" { 1 } else { 2 }
    for _ in 0..20 {
      for (name, text) in files { write_file(name, with_any_line_ends(edit rng, text)) }
      expect run_command("book log --rulings rulings") == expected
    }
  })
}

test "a name can't control the terminal" with scenarios {
  with_files("team A\u{1b}\n4 J\u{1b}n 2\nteam B\n4 -", "Q1\nA\u{1b} starts 4\nB starts 4", () => {
    printed = run_command("book log").stdout
    expect printed.contains("A\u{fffd} #4 J\u{fffd}n has 2") and not printed.contains("\u{1b}")
  })
}

test "a damaged file gets a report or a message, and never a panic" (
  is_in_log: Bool,
  position: u16,
  new_byte: u8?,
) {
  var files: List<List<u8>> = [copy sample_book.bytes, copy sample_log.bytes]
  edit damaged = files[if is_in_log { 1 } else { 0 }]
  at = Int(position) % damaged.size
  if new_byte is some(byte) { damaged[at] = byte } else { damaged.truncate(at) }
  records = play_log.parse(files[1].utf8_lossy(), scorebook.parse(files[0].utf8_lossy())) catch e {
    expect not e.message.is_empty()
    return
  }

  expect report.write(records, 3, 5).lines[0].starts_with("Official result")
}
