// These tests run the real main on a simulated machine.
import server/scenarios { CommandResult, run_command }

fn with_files(book: Str, log: Str, scene: fn()) {
  scenarios.run(main, autostart: false, files: [("book", book), ("log", log)], scene)
}

test "prints the official result" with scenarios {
  with_files(
    "team A\n4 5\nteam B\n4 2",
    "Q1\nA starts 4\nB starts 4\nA 4 +2\nA 4 +3\nB 4 +2",
    () => {
      expect run_command("book log") == CommandResult {
        stdout: """
          Official result, as the scorebook has it: A 5, B 2

          STATISTICS
          A single number is agreed. A range is still in question.

          A      Q1  Points  Fouls
          #4      5       5      0
          Total   5       5

          B      Q1  Points  Fouls
          #4      2       2      0
          Total   2       2

          QUARTERS

          Q1: the records agree on A 5, B 2.

          """,
      }
    },
  )
}

test "names the file and the line that it can't read" with scenarios {
  with_files("team A\nteam A", "", () => {
    expect run_command("book log") == CommandResult {
      exit_code: 2,
      stderr: "reconcile: book, line 2: both teams have the same name\n",
    }

    expect run_command("x log")
      == CommandResult { exit_code: 2, stderr: "reconcile: x: no such file or folder\n" }
  })
}
