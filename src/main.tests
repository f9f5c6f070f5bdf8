// These tests run the real main on a simulated machine.
import server/scenarios { CommandResult, run_command }

fn with_files(book: Str, scene: fn()) {
  scenarios.run(main, autostart: false, files: [("book", book)], scene)
}

test "prints the official result" with scenarios {
  with_files("team A\n4 2 3\nteam B\n4 2 -", () => {
    expect run_command("book") == CommandResult { stdout: "Official result: A 5, B 2\n" }
  })
}

test "names the file and the line that it can't read" with scenarios {
  with_files("team A\nteam A", () => {
    expect run_command("book") == CommandResult {
      exit_code: 2,
      stderr: "reconcile: book, line 2: both teams have the same name\n",
    }

    expect run_command("x")
      == CommandResult { exit_code: 2, stderr: "reconcile: x: no such file or folder\n" }
  })
}
