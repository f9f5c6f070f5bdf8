// Has the volunteers record a quarter and slip as they go. The search and the model both work back
// from the records, so they could overlook the same thing. This works forward from what happened.
import random
import ./drawn { Turnout }
import ./game { Credit, Play, Quarter, Records, Roster, Score, Sheet, Team }
import ./helpers { misplaced, read_records }
import ./model { Model, outcome }
import ./replay
import ./search
import ./slips { BookSlip, Slip }

type Volunteers {
  rng: random.Rng,
  roster: Roster,
  truth: Quarter,
  logged: List<Play> = [],
  made: List<Slip> = [],
}

// What a play could be written as, with one slip. Nobody lists a starter twice.
fn Volunteers.mistake_for(edit self, play: Play) -> Play? {
  options = Model { members: @roster.members, quarter: @truth }.one_slip_from(play)
    .filter(other => {
      other is not :starts(_) or not (@truth.plays.has(other) or @logged.has(other))
    })

  @rng.choice(options)
}

fn Volunteers.log_play(edit self, play: Play, slip_chance: F64) {
  if @rng.chance(slip_chance) and @mistake_for(play) is some(written) {
    @made.push(:misread(@logged.size, play))
    @logged.push(written)
  } else {
    @logged.push(play)
  }
}

fn is_easily_misplaced(play: Play, neighbor: Play) -> Bool {
  play is :substitution(_, _) | :leaves(_) | :enters(_)
    and play.players().any(player => neighbor.players().has(player))
}

fn Volunteers.is_replacement(self, first: Play, second: Play) -> Bool {
  first is :leaves(leaving)
    and second is :enters(entering)
    and @roster.teammates(leaving).has(entering)
}

fn Volunteers.keep_log(edit self) {
  plays = copy @truth.plays
  var at = 0
  while at < plays.size {
    stretch = plays[at..].first_items(2 + @rng.below(5))
    if plays[at] is not :starts(_) and stretch.size > 1 and @log_out_of_order(stretch) {
      at += stretch.size
      continue
    }

    if @made_room(plays[..at], stretch) and @rng.chance(0.5) {
      @made.push(:missed_lineup_change(@logged.size, plays[at]))
    } else {
      @log_in_order(plays[at])
    }

    at += 1
  }
}

// May log the first of these plays last, or the last one first. Returns whether it did.
fn Volunteers.log_out_of_order(edit self, plays: [Play]) -> Bool {
  (top, distance) = (@logged.size, plays.size - 1)
  (previous, last) = (plays[distance - 1], plays[distance])
  if is_easily_misplaced(plays[0], plays[1]) and @rng.chance(0.3) {
    @made.push(if distance == 1 { misplaced(top, top + 1) } else { misplaced(top + distance, top) })
    for play in plays[1..] { @log_play(play, 0.5 / F64(distance)) }
    @logged.push(plays[0])
  } else if (is_easily_misplaced(last, previous) or @is_replacement(previous, last))
      and @rng.chance(0.3) {
    @made.push(misplaced(top, top + distance))
    @logged.push(last)
    for play in plays[..distance] { @log_play(play, 0.5 / F64(distance)) }
  }

  @logged.size > top
}

// Whether the next play is an "out" that a teammate's "in" follows, and the team is full.
fn Volunteers.made_room(self, earlier: [Play], next: [Play]) -> Bool {
  [first, second, ..] = next else return false
  @is_replacement(first, second) and not replay.conflicts(@roster, earlier + [second]).is_empty()
}

fn Volunteers.log_in_order(edit self, play: Play) {
  match (play, @rng.below(20)) {
    (:credit(credit), 0) => @made.push(:missed_credit(credit))
    (:substitution(_, _) | :enters(_), 0 | 1) =>
      @made.push(:missed_lineup_change(@logged.size, play))
    (_, 2) if play is not :starts(_) => {
      @made.push(:extra_play(@logged.size))
      @logged.append([play, play])
    }
    else => @log_play(play, 0.05)
  }
}

fn Volunteers.keep_scorebook(edit self, summed_teams: [Team]) -> Sheet {
  teams_with_totals = Team.all.filter(team => not summed_teams.has(team))
  var in_rows = List<Play>(), in_totals = List<Play>()

  // Two slips in the totals could cancel out, and then there'd be no sign of either.
  var may_spoil_totals = true
  for play in copy @truth.plays {
    :credit(credit) = play else continue
    slip = @book_slip(credit) else {
      in_rows.push(play)
      in_totals.push(play)
      continue
    }

    marks = [if slip.actual is none { credit } else { none }, slip.written].filter_map(
      mark => Play.credit(try mark)
    )
    changes_total = teams_with_totals.any(team => @points(marks, team) != @points([play], team))
    is_in_total = not (may_spoil_totals and changes_total and @rng.chance(0.5))
    if not is_in_total { may_spoil_totals = false }
    in_rows.extend(marks)
    in_totals.append(if is_in_total { marks } else { [play].list() })
    @made.push(:book(BookSlip { ..slip, is_in_total }))
  }

  var totals = Score {}
  for team in Team.all {
    totals.add(team, @points(if teams_with_totals.has(team) { in_totals } else { in_rows }, team))
  }

  if may_spoil_totals and @rng.chance(0.1) and @rng.choice(teams_with_totals) is some(team) {
    totals.add(team, 1 + @rng.below(3))
    @made.push(:wrong_total(team))
  }

  Sheet { rows: replay.tally(in_rows, @roster.members.size), totals }
}

fn Volunteers.book_slip(edit self, credit: Credit) -> BookSlip? {
  match @rng.below(25) {
    0 => BookSlip { actual: credit, written: none }
    1 => BookSlip { actual: none, written: credit }
    2..=4 => {
      :credit(written) = try @mistake_for(:credit(credit)) else panic("a credit stays a credit")
      BookSlip { actual: credit, written }
    }
    else => none
  }
}

fn Volunteers.points(self, plays: [Play], team: Team) -> Int {
  replay.add_up(@roster, replay.tally(plays, @roster.members.size)).of_team(team)
}

// The two records, as the program reads them from the volunteers' files.
fn Volunteers.hand_in(edit self) -> Records {
  @keep_log()
  summed_teams = Team.all.filter(_ => @rng.chance(0.4))
  sheet = @keep_scorebook(summed_teams)
  quarter = Quarter { plays: @logged, line_numbers: [], sheet, summed_teams }
  written = Records { roster: @roster, quarters: [quarter] }
  read_records(drawn.scorebook(written), drawn.log(written))
}

test "the slips that were really made are shown, unless fewer would do" {
  set_time_limit(120s)
  turnout: Turnout = each(:players(3), :players(5), :players(8), :crowded)
  var rng = random.new(turnout.player_count()), shown = List.filled(5, 0), distances = Set<Int>()
  for _ in 0..1000 {
    teams = drawn.teams(edit rng, turnout)
    (roster, truth) = (teams.roster, teams.quarter(edit rng, max_plays: 20, mistakes: 0))
    var volunteers = Volunteers { rng: random.new(rng.below(1 << 32)), roster, truth }
    records = volunteers.hand_in()
    made = volunteers.made
    if made.size > 4 { continue }

    found = search.smallest_explanations(records.roster, records.quarters[0], made.size)
    expect not found.is_empty()
    if found[0].size == made.size {
      count = records.quarters[0].plays.size
      expect found
        .map(way => outcome(slips.true_order(count, way), way))
        .has(outcome(slips.true_order(count, made), made))
      shown[made.size] += 1
      for slip in made {
        if slip is :misplaced(move) { distances.add(move.past - move.at) }
      }
    }
  }

  // Fewer slips mustn't do so often that the test means nothing.
  expect shown.all(count => count >= 10)
  expect Set.of(distances.map(distance => distance.abs())) == Set.of([1, 2, 3, 4, 5])
  expect distances.any(distance => distance < 0)
}

test "two lines that really crossed are shown, unless fewer slips would do" {
  var rng = random.new(1), distances = Set<(Int, Int)>()
  for _ in 0..3000 {
    teams = drawn.teams(edit rng, :players(8))
    var quarter = teams.quarter(edit rng, max_plays: 60, mistakes: 0)
    made = drawn.cross_two_lines(edit rng, edit quarter.plays) else continue
    found = search.smallest_explanations(teams.roster, quarter, 2)
    expect not found.is_empty()
    if found[0].size < 2 { continue }
    count = quarter.plays.size
    expect found
      .map(way => outcome(slips.true_order(count, way), way))
      .has(outcome(slips.true_order(count, made), made))
    if made is [:misplaced(early), :misplaced(late)] {
      distances.add((early.past - early.at, late.at - early.past - 1))
    }
  }

  expect distances.size == 5 * 5
}
