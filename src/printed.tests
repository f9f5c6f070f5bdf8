// Reads a printed report as the commissioner would, using none of the code that wrote it.
import ./game { Credit, Play, Player, Quarter, Records, Roster, Score, Sheet, Stat, Team }
import ./helpers { misplaced }
import ./slips { BookSlip, Slip }

pub data PrintedVersion { sheet: Sheet, explanations: List<List<Slip>> }

// A quarter on which the records agree has one version, and an unexplained one has none. The
// remarks are the lines between its summary and its versions.
pub data PrintedQuarter { summary: Text, remarks: List<Text>, versions: List<PrintedVersion> }

pub data Printed {
  official: Score,
  disputes: List<Text>,
  box_score: List<List<Text>>,  // the cells of each row that isn't blank
  quarters: List<PrintedQuarter>,
}

pub fn read_report(records: Records, stdout: Str) -> Printed {
  report = stdout.replace(" (not in the scorebook)", "")
  var versions = List<List<Text>>(), openings = List<Text>(), quarters = List<PrintedQuarter>()
  for block in after(report, "\nQUARTERS\n\nQ1").split_text("\n\n") {
    if block.starts_with("  Version ") {
      versions[versions.size - 1].push(block)
    } else {
      openings.push(block)
      versions.push([])
    }
  }

  expect openings.size == records.quarters.size
  for index, opening in openings {
    summary = after(opening.lines()[0], ": ")
    remarks = opening.lines()[1..].map(line => "{line.trim()}")
    reader = Reader { roster: records.roster, quarter: records.quarters[index] }
    quarters.push(PrintedQuarter {
      summary,
      remarks,
      versions: reader.versions(summary, versions[index]),
    })
  }

  Printed {
    official: score(after(report.lines()[0], "Official result, as the scorebook has it: ")),
    disputes: between(report, "\nDISPUTES\n", "\n\nSTATISTICS\n"),
    box_score: between(report, "still in question.\n", "\nQUARTERS\n").map(row => cells(row)),
    quarters,
  }
}

// The lines that aren't blank.
fn between(text: Str, start: Str, end: Str) -> List<Text> {
  after(text, start).cut_text(end).0.lines().filter(line => line != "").map(line => "{line}")
}

fn cells(row: Str) -> List<Text> {
  row.split_text("  ").filter(cell => cell != "").map(cell => "{cell.trim()}")
}

fn after(text: Str, marker: Str) -> Text {
  text.cut_text(marker).1 else panic("expected {marker} in {text}")
}

fn number(word: Str) -> Int {
  word.trim_chars(ascii_set(",.")).to_int() else panic("{word}?")
}

// The drawn teams are always A and B.
fn team_named(name: Str) -> Team {
  expect name is "A" | "B"
  if name == "A" { :home } else { :away }
}

fn score(text: Str) -> Score {
  ["A", home, "B", away] = text.words().list() else panic("{text} isn't a score")
  Score { home: number(home), away: number(away) }
}

type Reader { roster: Roster, quarter: Quarter }

fn Reader.versions(self, summary: Str, blocks: [Text]) -> List<PrintedVersion> {
  if summary.strip_prefix("the records agree on ") is some(totals) {
    expect blocks.is_empty()
    sheet = Sheet { rows: @quarter.sheet.rows, totals: score(totals) }
    return [PrintedVersion { sheet, explanations: [[]] }]
  }

  blocks.map(block => @version(block.lines().map(line => line.trim())))
}

// A version's figures are the scorebook's, with the changes that are listed under its heading.
fn Reader.version(self, lines: [Str]) -> PrintedVersion {
  var sheet = @quarter.sheet, families: List<List<List<Slip>>> = [[]]
  for line in lines[1..] {
    edit choices = families[families.size - 1]
    match line.words().list() {
      ["The", "scorebook's", "figures", "stand."] => {}
      ["The", "total", "for", team, "is", total, "not", written] =>
        sheet.totals.add(team_named(team), number(total) - number(written))
      [team, jersey, "has", count, noun, "not", written] => {
        edit row = sheet.rows[@player(team, jersey)]
        edit figure = if noun.starts_with("point") { row.points } else { row.fouls }
        expect figure == number(written)
        figure = number(count)
      }
      ["Or", "instead:"] => families.push([])
      ["Slip", ..] => choices.push([@slip(after(line, ": "))])
      ["or:", ..] => choices[choices.size - 1].push(@slip(after(line, ": ")))
      else => panic("can't read {line}")
    }
  }

  expect sheet.totals == score(after(lines[0], ": "))
  expect lines.has("The scorebook's figures stand.") == (sheet == @quarter.sheet)
  PrintedVersion { sheet, explanations: families.flat_map(choices => combinations(choices)) }
}

// Every way to take one item from each of the lists.
pub fn combinations<T: Copy>(choices: [List<T>]) -> List<List<T>> {
  var found: List<List<T>> = [[]]
  for choice in choices {
    found = found.flat_map(start => choice.map(item => start + [item].list()))
  }

  found
}

fn Reader.slip(self, text: Str) -> Slip {
  if text.starts_with("scorebook, ") { return @book_slip(after(text, ": ")) }
  parts = text.split_text("\"")
  (words, play) = (text.words().list(), @play(parts[1]))
  match (words[0], parts[2].words().list()) {
    ("log", ["should", "be"]) => :misread(@position(words[2], play), @play(parts[3]))
    ("log", ["didn't", "happen"]) => :extra_play(@position(words[2], play))
    ("log", ["came", side, "line", other]) => {
      (at, past) = (@position(words[2], play), @position(other, none))
      expect side == if past < at { "before" } else { "after" }
      misplaced(at, past)
    }
    ("log,", ["came", "before", "line", next]) => :missed_lineup_change(@position(next, none), play)
    ("log,", ["came", "at", "the", "end"]) => :missed_lineup_change(@quarter.plays.size, play)
    ("log,", []) if play is :credit(credit) => :missed_credit(credit)
    else => panic("can't read {text}")
  }
}

fn Reader.book_slip(self, text: Str) -> Slip {
  if text.strip_suffix(" was added up wrongly") is some(team) {
    return :wrong_total(team_named(team))
  }

  deed = text.trim_suffix(" (the total wasn't affected)")
  words = deed.replace("free throw", "free-throw").words().map(word => "{word}")
  credit = Credit { player: @player(words[3], words[4]), stat: stat_named(words[1]) }
  (actual, written): (Credit?, Credit?) = match words[5..].map(word => word[..]) {
    ["wasn't", "entered"] => (credit, none)
    ["was", "entered", "but", "didn't", "happen"] => (none, credit)
    ["was", "entered", "as", "a", noun] => (credit, Credit { ..credit, stat: stat_named(noun) })
    ["was", "entered", "for", team, jersey] =>
      (credit, Credit { ..credit, player: @player(team, jersey) })
    else => panic("can't read {text}")
  }

  :book(BookSlip { actual, written, is_in_total: deed == text })
}

fn stat_named(word: Str) -> Stat {
  match word {
    "+1" | "free-throw" => :free_throw
    "+2" | "two-pointer" => :two
    "+3" | "three-pointer" => :three
    "foul" => :foul
    else => panic("{word} isn't a basket or a foul")
  }
}

fn Reader.play(self, text: Str) -> Play {
  match text.words().list() {
    [team, "starts", jersey] => :starts(@player(team, jersey))
    [team, jersey, "out"] => :leaves(@player(team, jersey))
    [team, jersey, "in"] => :enters(@player(team, jersey))
    [team, jersey, "in", "for", other] => :substitution(@player(team, jersey), @player(team, other))
    [team, jersey, stat] =>
      :credit(Credit { player: @player(team, jersey), stat: stat_named(stat) })
    else => panic("{text} isn't a play")
  }
}

fn Reader.player(self, team: Str, jersey: Str) -> Player {
  @roster.find(team_named(team), jersey.trim_prefix("#")) else panic("there's no {team} {jersey}")
}

// Starters share a line, so they're told apart by the play that the report quotes.
fn Reader.position(self, line: Str, quoted: Play?) -> Size {
  for at, play in @quarter.plays {
    if @quarter.line_numbers[at] == number(line) and (quoted else play) == play { return at }
  }

  panic("line {line} of the log doesn't have that play")
}
