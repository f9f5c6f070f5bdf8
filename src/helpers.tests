// Short ways to write a test's records, and to see what the program makes of them.
import ./game { Credit, Play, Player, Records, Stat }
import ./play_log
import ./report
import ./rulings
import ./scorebook
import ./slips { Move, Slip }

pub fn read_records(book: Str, log: Str, ruled: Str = "") -> Records {
  rulings.parse(ruled, play_log.parse(log, scorebook.parse(book)))
}

// The line and the message with which one of the files is refused. Line 0 means no line.
pub fn problem(book: Str, log: Str = "", ruled: Str = "") -> Text {
  _ = read_records(book, log, ruled) catch e { return "{e.line else 0}: {e.message}" }
  "accepted"
}

pub fn report_on(
  book: Str,
  log: Str,
  ruled: Str = "",
  max_slips: Int = 3,
  foul_limit: Int = 5,
) -> Text {
  report.write(read_records(book, log, ruled), max_slips, foul_limit).lines.join("\n")
}

// The report on Agila against Purok 3, without the lines that most such games share.
// - Each team's rows are separated by commas, and a starter who has none gets a blank one.
// - The plays begin at log line 4. A heading among them begins its quarter, with the same starters.
// - The rulings begin under Q1, at line 2.
pub fn game_report(
  agila: Str,
  purok: Str,
  plays: [Str],
  ruled: [Str] = [],
  starters: Str = "4 5 6 7 8",
  max_slips: Int = 3,
  foul_limit: Int = 5,
) -> Text {
  lineups = "Agila starts {starters}\nPurok 3 starts {purok_starters}"
  var log = "Q1\n{lineups}\n", blank_figures = " -"
  for play in plays {
    log.add("{play}\n")
    if play is "Q2" | "Q3" | "Q4" {
      log.add("{lineups}\n")
      blank_figures.add(" -")
    }
  }

  var book = ""
  for (team, listed, jerseys) in [("Agila", agila, starters), ("Purok 3", purok, purok_starters)] {
    rows = listed.split_text(", ")
    book.add("team {team}\n{rows.join("\n")}\n")
    for jersey in jerseys.words() {
      if not rows.any(row => row.starts_with("{jersey} ")) { book.add("{jersey}{blank_figures}\n") }
    }
  }

  report_on(book, log, "Q1\n{ruled.join("\n")}", max_slips, foul_limit)
}

const purok_starters = "1 2 3 20 21"

pub fn credit(player: Player, stat: Stat) -> Play { :credit(Credit { player, stat }) }

pub fn misplaced(at: Size, past: Size) -> Slip { :misplaced(Move { at, past }) }
