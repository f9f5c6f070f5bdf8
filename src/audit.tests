// Holds a printed report against the two records, the rulings and the rules in NOTES.md.
import ./drawn
import ./game { Play, Player, Quarter, Records, Row, Ruling, Score, Sheet, Team }
import ./model { Model }
import ./printed { Printed, PrintedQuarter, PrintedVersion, combinations }
import ./replay
import ./search
import ./version

pub data Audit { records: Records, max_slips: Int, foul_limit: Int, shown: Printed }

pub fn Audit.check(self) {
  for index, quarter in @records.quarters {
    if quarter.rulings.has(:go_by_log) {
      @check_log_decides(quarter, @shown.quarters[index])
    } else {
      @check_explanations(quarter, @shown.quarters[index])
    }

    @check_rulings(quarter, @shown.quarters[index])
  }

  var official = Score {}
  for quarter in @records.quarters {
    official.home += quarter.sheet.totals.home
    official.away += quarter.sheet.totals.away
  }

  expect @shown.official == official
  expect @shown.box_score == @box_score()
  expect @shown.disputes == @disputes(official)
}

// Every smallest explanation is printed once, under the figures that it leads to, and no other is.
fn Audit.check_explanations(self, quarter: Quarter, section: PrintedQuarter) {
  ways = section.versions.flat_map(proposed => proposed.explanations)
  Model { members: @records.roster.members, quarter }.check(ways, @max_slips)
  expect Set.of(section.versions.map(proposed => proposed.sheet)).size == section.versions.size
  for proposed in section.versions {
    expect not proposed.explanations.is_empty()
    for way in proposed.explanations {
      expect version.correct(@records.roster, quarter, way)?.sheet == proposed.sheet
    }
  }

  counts = section.summary.words().filter_map(word => word.to_int())
  match ways.first()?.size {
    none => expect section.summary.contains("takes more than") and counts == [@max_slips]
    some(0) => {}
    some(size) => expect counts == [size, ways.size, section.versions.size]
  }
}

// There's one version, with the log's figures and no slips.
fn Audit.check_log_decides(self, quarter: Quarter, section: PrintedQuarter) {
  sheet = Model { members: @records.roster.members, quarter }.logged_sheet()
  expect section.versions == [PrintedVersion { sheet, explanations: [[]] }]
  if version.correct(@records.roster, Quarter { ..quarter, rulings: [] }, []) is none {
    expect section.summary == "the records differ, and the log decides."
  } else {
    expect section.summary.starts_with("the records agree on ")
  }
}

// The rulings come first, and it's said if they exclude all that would be shown without them.
fn Audit.check_rulings(self, quarter: Quarter, section: PrintedQuarter) {
  roster = @records.roster
  unruled = search.smallest_explanations(roster, Quarter { ..quarter, rulings: [] }, @max_slips)
  is_overruled = not quarter.rulings.has(:go_by_log)
    and unruled.all(way => version.correct(roster, quarter, way) is none)
  var expected = quarter.rulings.map(ruling => "Ruled: {@ruling(ruling)}.")
  if is_overruled and unruled.first()?.size is some(size) and size > 0 {
    expected.push("Without the rulings, {size.with_noun("slip", "slips")} would do.")
  }

  expect section.remarks.first_items(expected.size) == expected
  expect not section.remarks[expected.size..].any(line => line.lower_ascii().contains("rul"))
  expect section.summary.contains("differ from the rulings") == (is_overruled and unruled == [[]])
}

// A line that stands is quoted just as the drawn log has it.
fn Audit.ruling(self, ruling: Ruling) -> Text {
  roster = @records.roster
  names = roster.members.map(member => "{roster.team_name(member.team)} #{member.jersey}")
  match ruling {
    :figure(:points(who), count) => "{names[who]} has {count.with_noun("point", "points")}"
    :figure(:fouls(who), count) => "{names[who]} has {count.with_noun("foul", "fouls")}"
    :figure(:total(team), count) => "the total for {roster.team_name(team)} is {count}"
    :figure(:margin, _) => panic("a margin can't be ruled")
    :stands(line) => "log line {line} stands: \"{drawn.log(@records).lines()[line - 1]}\""
    :go_by_log => "go by the log"
  }
}

// The printed versions. With none, either record may be right about each figure that isn't ruled.
fn Audit.sheets(self, index: Size) -> List<Sheet> {
  versions = @shown.quarters[index].versions
  if not versions.is_empty() { return versions.map(proposed => proposed.sheet) }
  quarter = @records.quarters[index]
  logged = replay.tally(quarter.plays, quarter.sheet.rows.size)
  var choices = List.filled_by(logged.size, at => [quarter.sheet.rows[at], logged[at]].list())
  for ruling in quarter.rulings {
    match ruling {
      :figure(:points(who), value) => for edit row in choices[who] { row.points = value }
      :figure(:fouls(who), value) => for edit row in choices[who] { row.fouls = value }
      else => {}
    }
  }

  combinations(choices).flat_map(rows => {
    @totals(quarter, rows, :home).flat_map(home => {
      @totals(quarter, rows, :away).map(away => Sheet { rows, totals: Score { home, away } })
    })
  })
}

// What a team's total may be in an unexplained quarter, if its players have these rows.
fn Audit.totals(self, quarter: Quarter, rows: [Row], team: Team) -> List<Int> {
  for ruling in quarter.rulings {
    if ruling is :figure(:total(ruled), value) and ruled == team { return [value] }
  }

  (sum, written) =
    (replay.add_up(@records.roster, rows).of_team(team), quarter.sheet.totals.of_team(team))
  adds_up = written == replay.add_up(@records.roster, quarter.sheet.rows).of_team(team)
  if adds_up { [sum] } else { [sum, written] }
}

// Every way that a figure can go, quarter by quarter, in a version of the game.
fn Audit.histories(self, figure: fn(Sheet) -> Int) -> List<List<Int>> {
  combinations(List.filled_by(@records.quarters.size, at => Set.of(@sheets(at).map(figure)).keys()))
}

fn span(values: [Int]) -> Text {
  sorted = Set.of(values).keys().sorted()
  if sorted.size == 1 { "{sorted[0]}" } else { "{sorted[0]} to {sorted[sorted.size - 1]}" }
}

fn sums(histories: [List<Int>]) -> List<Int> { histories.map(history => history.sum()) }

fn Audit.box_score(self) -> List<List<Text>> {
  names = List.filled_by(@records.quarters.size, at => game.quarter_name(at))
  var rows = List<List<Text>>()
  for team in Team.all {
    rows.push([@records.roster.team_names[Int(team)]].list() + names + ["Points", "Fouls"])
    for player, member in @records.roster.members {
      if member.team != team { continue }
      points = points_row("#{member.jersey}", @histories(sheet => sheet.rows[player].points))
      rows.push(points + [span(sums(@histories(sheet => sheet.rows[player].fouls)))])
    }

    rows.push(
      points_row("Total", @histories(sheet => [sheet.totals.home, sheet.totals.away][Int(team)]))
    )
  }

  rows
}

fn points_row(label: Text, histories: [List<Int>]) -> List<Text> {
  by_quarter = List.filled_by(histories[0].size, at => span(histories.map(history => history[at])))
  [label].list() + by_quarter + [span(sums(histories))]
}

fn Audit.disputes(self, official: Score) -> List<Text> {
  histories = @histories(sheet => sheet.totals.home - sheet.totals.away)
  margins = sums(histories)
  var lines = List<Text>()
  if margins.any(margin => margin.sign() != (official.home - official.away).sign()) {
    lines.push("- Winner: the records support {outcomes(margins)}.")
  }

  for at in 4..@records.quarters.size {
    before = histories.map(history => history[..at].sum())
    if before.any(margin => margin != 0) {
      support = "the records support {outcomes(before)}"
      lines.push("- Winner: OT{at - 3} was played, but before it {support}.")
    }
  }

  for player in 0..@records.roster.members.size { lines.append(@foul_disputes(player)) }
  for at, quarter in @shown.quarters {
    if quarter.versions.is_empty() {
      warning = "so even the figures given for it may be wrong"
      lines.push("- {game.quarter_name(at)} is unexplained, {warning}.")
    }
  }

  if not lines.is_empty() { return lines }
  ["None over the winner or the foul limit.", "The records support {outcomes(margins)}."]
}

fn outcomes(margins: [Int]) -> Text {
  results = Set.of(margins).keys().sorted().map(margin => match margin.sign() {
    1 => "A ahead by {margin}"
    0 => "a tie"
    else => "B ahead by {-margin}"
  })

  if results.size == 1 { return results[0] }
  "anything from {results[results.size - 1]} to {results[0]}"
}

fn Audit.foul_disputes(self, player: Player) -> List<Text> {
  member = @records.roster.members[player]
  start = "- Foul limit of {@foul_limit}: {@records.roster.team_name(member.team)} #{member.jersey}"
  written = @records.quarters.map(quarter => quarter.sheet.rows[player].fouls)
  histories = @histories(sheet => sheet.rows[player].fouls)
  var lines = List<Text>()
  if histories.any(fouls => fouls != written and max(fouls.sum(), written.sum()) >= @foul_limit) {
    count = written.sum().with_noun("foul", "fouls")
    counts = "{count} in the scorebook, and {span(sums(histories))} after corrections"
    lines.push("{start} has {counts}{moved_fouls(written, histories)}.")
  }

  for at in 0..written.size {
    earlier = Set.of(histories.map(fouls => fouls[..at].sum()))
    if @logs(at).any(plays => earlier.any(fouls => @has_played_on(plays, player, fouls))) {
      lines.push("{start} may have played in {game.quarter_name(at)} after reaching it.")
      break
    }
  }

  lines
}

// If the counts don't show what's disputed, the quarters have to.
fn moved_fouls(written: [Int], histories: [List<Int>]) -> Text {
  if histories.any(fouls => fouls.sum() != written.sum()) { return "" }
  var names = List<Text>()
  for at, count in written {
    if histories.any(fouls => fouls[at] != count) { names.push(game.quarter_name(at)) }
  }

  ", but not in the same quarters: see {names.join(", ")}"
}

// The log as each printed explanation has it, or as it was written if there are none.
fn Audit.logs(self, index: Size) -> List<List<Play>> {
  quarter = @records.quarters[index]
  ways = @shown.quarters[index].versions.flat_map(proposed => proposed.explanations)
  if ways.is_empty() or quarter.rulings.has(:go_by_log) { return [quarter.plays] }
  ways.filter_map(way => version.correct(@records.roster, quarter, way)?.plays)
}

fn Audit.has_played_on(self, plays: [Play], player: Player, earlier_fouls: Int) -> Bool {
  members = @records.roster.members
  for at, play in plays {
    if earlier_fouls + replay.tally(plays[..at], members.size)[player].fouls < @foul_limit {
      continue
    }

    last_move =
      plays[..at].last_where(move => move is not :credit(_) and move.players().has(player))
    is_on_court =
      last_move is some(:starts(who) | :substitution(who, _) | :enters(who)) and who == player
    has_taken_part = match play {
      :starts(entering) | :substitution(entering, _) | :enters(entering) => entering == player
      :leaves(_) => false
      :credit(credit) if credit.player == player => true
      :credit(credit) => is_on_court
        and (credit.stat != :free_throw or members[credit.player].team == members[player].team)
    }

    if has_taken_part { return true }
  }

  false
}
