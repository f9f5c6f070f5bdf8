import random
import ./drawn { Teams, Turnout }
import ./game { Credit }
import ./model { Model }
import ./version
import ./helpers { credit, misplaced, read_records }
import ./slips { BookSlip }

// The players are 0 (A #4), 1 (A #5), 2 (A #6, on the bench), 3 (B #4) and 4 (B #6).
// Plays 0 to 2 are the starters.
fn explanations(
  figures: [Str],
  plays: Str,
  max_slips: Int = 3,
  ruled: Str = "",
) -> List<List<Slip>> {
  book = "team A\n4 {figures[0]}\n5 {figures[1]}\n6 {figures[2]}\nteam B\n4 -\n6 -"
  records = read_records(book, "Q1\nA starts 4 5\nB starts 4\n{plays}", "Q1\n{ruled}")
  smallest_explanations(records.roster, records.quarters[0], max_slips)
}

test "records that agree need no slips" { expect explanations(["2", "-", "-"], "A 4 +2") == [[]] }

test "either basket may have the wrong jersey, or the scorebook may" {
  moved = BookSlip {
    actual: Credit { player: 0, stat: :two },
    written: Credit { player: 1, stat: :two },
  }

  expect explanations(["2", "2", "-"], "A 4 +2\nA 4 +2")
    == [[:misread(3, credit(1, :two))], [:misread(4, credit(1, :two))], [:book(moved)]]
}

test "a basket isn't moved to the bench, even though the scorebook has it there" {
  expect explanations(["-", "-", "2"], "A 4 +2") is [[:book(_)]]
}

test "a basket from the bench is moved off it, and the scorebook isn't blamed" {
  expect explanations(["2", "-", "-"], "A 6 +2") == [[:misread(3, credit(0, :two))]]
}

test "if both records credit the bench, the lineup is wrong" {
  expect explanations(["2", "-", "2"], "A 4 +2\nA 6 +2") == [
    [:misread(1, :starts(2))],
    [:missed_lineup_change(4, :substitution(2, 0))],
    [:missed_lineup_change(4, :substitution(2, 1))],
    [:missed_lineup_change(4, :enters(2))],
  ]
}

test "a substitution can be late, backwards, twice or for the wrong team" {
  figures = ["2", "2", "2"]
  expect explanations(figures, "A 4 +2\nA 5 +2\nA 6 +2\nA 6 in for 4") == [[misplaced(5, 6)]]
  expect explanations(figures, "A 4 +2\nA 5 +2\nA 4 in for 6\nA 6 +2")
    == [[:misread(5, :substitution(2, 0))]]
  expect explanations(["2", "-", "-"], "A 4 +2\nB 6 in for 4\nB 6 in for 4").has([:extra_play(5)])
  expect explanations(figures, "A 4 +2\nA 5 +2\nB 6 in for 4\nA 6 +2\nB 6 in for 4")
    .has([:misread(5, :substitution(2, 0))])
}

test "the basket beside a late or early substitution can have a slip of its own" {
  figures = ["2", "2", "2"]
  expect explanations(figures, "A 4 +2\nA 5 +2\nA 6 +3\nA 6 in for 4")
    .has([misplaced(5, 6), :misread(5, credit(2, :two))])
  expect explanations(figures, "A 5 +2\nA 6 in for 4\nA 4 +3\nA 6 +2\nA 5 out")
    .has([misplaced(4, 5), :misread(5, credit(0, :two))])
}

test "gives up beyond the limit" {
  expect explanations(["0/3", "-", "-"], "", max_slips: 2) == []
  expect explanations(["0/3", "-", "-"], "", max_slips: 3).map(way => way.size) == [3, 3, 3, 3]
}

test "a ruled figure chooses between the records" {
  figure = each("A 4 has N points", "A total N")
  expect explanations(["2", "-", "-"], "A 4 +3", ruled: figure.replace("N", "2"))
    == [[:misread(3, credit(0, :two))]]
  expect explanations(["2", "-", "-"], "A 4 +3", ruled: figure.replace("N", "3")) is [[:book(_)]]
}

test "a ruling against both records takes a slip in each, within the limit" {
  foul = Credit { player: 1, stat: :foul }
  (figures, ruled) = (["-", "-", "-"], "A 5 has 1 foul")
  expect explanations(figures, "", 2, ruled)
    == [[:missed_credit(foul), :book(BookSlip { actual: foul, written: none })]]
  expect explanations(figures, "", 1, ruled) == []
  expect explanations(figures, "", 0, "A 5 has 0 fouls") == [[]]
}

test "a line that stands isn't misread or extra, but may be out of order" {
  expect explanations([each("-", "2"), "-", "-"], "A 4 +3", ruled: "line 4 stands") is [[:book(_)]]
  expect explanations(["2", "-", "2"], "A 4 +2\nA 6 +2", ruled: "line 2 stands")
    == explanations(["2", "-", "2"], "A 4 +2\nA 6 +2").filter(way => way is not [:misread(1, _)])
  late = "A 4 +2\nA 5 +2\nA 6 +2\nA 6 in for 4"
  expect explanations(["2", "2", "2"], late, ruled: "line 6 stands\nline 7 stands")
    == [[misplaced(5, 6)]]
}

test "a missed basket by someone who never came on takes a substitution or an in at the end" {
  missed: Slip = :missed_credit(Credit { player: 2, stat: :two })
  expect explanations(["1", "-", "2"], "A 4 +1", ruled: "A 6 has 2 points\nline 2 stands") == [
    [missed, :missed_lineup_change(4, :substitution(2, 0))],
    [missed, :missed_lineup_change(4, :substitution(2, 1))],
    [missed, :missed_lineup_change(4, :enters(2))],
  ]
}

test "one entrance does for all of a player's missed plays, and replaces someone who's still on" {
  ruled = "A 6 has 2 points\nA 6 has 1 foul\nline 2 stands\nline 4 stands"
  expect explanations(["-", "-", "2/1"], "A 5 out", ruled: ruled).map(way => way[2..].list())
    == [[:missed_lineup_change(4, :substitution(2, 0))], [:missed_lineup_change(4, :enters(2))]]
}

test "two who come on at the end may replace each other, and either order is one explanation" {
  records = read_records(
    "team A\n1 -\n2 -\n3 -\n4 -\n5 -\n6 1\n7 1\nteam B\n1 -",
    "Q1\nA starts 1 2 3 4 5\nB starts 1",
    "Q1\nline 2 stands\nA 6 has 1 point\nA 7 has 1 point",
  )

  // They replace two of the five starters, or one replaces a starter and the other replaces him.
  found = smallest_explanations(records.roster, records.quarters[0], 4)
  expect found.size == 5 * 4 + 2 * 5

  // Where either order would do, #6 comes on first.
  expect found.count(way => way[2] is :missed_lineup_change(_, :substitution(5, _))) == 5 * 4 + 5
  expect found.all(way => version.correct(records.roster, records.quarters[0], way) is not none)
}

// Returns how many slips the smallest explanations have, or -1 if there are none.
fn compare_with_model(roster: Roster, quarter: Quarter, max_slips: Int) -> Int {
  found = smallest_explanations(roster, quarter, max_slips)
  Model { members: roster.members, quarter }.check(found, max_slips)
  expect found.all(way => version.correct(roster, quarter, way) is not none)
  found.first()?.size else -1
}

test "finds just what trying every set of slips finds, and finds nothing twice" {
  set_time_limit(120s)
  var rng = random.new(each(0..8)), sizes = Set<Int>()
  for _ in 0..200 {
    records = drawn.arbitrary_quarter(edit rng)
    sizes.add(compare_with_model(records.roster, records.quarters[0], 3))
  }

  // The quarters have to be varied enough for the comparison to mean something.
  expect sizes == Set.of([-1, 0, 1, 2, 3])
}

test "matches the model for rosters of two to eight, with any jerseys and starters" {
  set_time_limit(120s)
  player_count = each(2..=8)
  var rng = random.new(player_count), sizes = Set<Int>()
  for _ in 0..60 {
    teams = drawn.teams(edit rng, :players(player_count))
    quarter = teams.quarter(edit rng, max_plays: 8, mistakes: 1 + rng.below(3))
    sizes.add(compare_with_model(teams.roster, quarter, 3))
  }

  expect sizes.has_all(Set.of([0, 1, 2, 3]))
}

test "matches the model at four slips" {
  set_time_limit(120s)
  (player_count, seed) = (each(2..=5), each(0..2))
  var rng = random.stream(seed, player_count), sizes = List<Int>()
  while sizes.size < 25 {
    teams = drawn.teams(edit rng, :players(player_count))
    quarter = teams.quarter(edit rng, max_plays: 4, mistakes: 4 + rng.below(3))

    // The model is slow, so it only gets quarters that need more than three.
    if smallest_explanations(teams.roster, quarter, 3).is_empty() {
      sizes.push(compare_with_model(teams.roster, quarter, 4))
    }
  }

  expect sizes.count(size => size == 4) >= 3
}

test "matches the model when a team has four or five on the court" {
  set_time_limit(120s)
  var rng = random.new(each(0..4)), missed = List<Play>()
  teams = drawn.teams(edit rng, :crowded)
  for _ in 0..50 {
    quarter = teams.quarter(edit rng, max_plays: 8, mistakes: 1 + rng.below(3))
    _ = compare_with_model(teams.roster, quarter, 3)
    for way in smallest_explanations(teams.roster, quarter, 3) {
      for slip in way {
        if slip is :missed_lineup_change(_, change) { missed.push(change) }
      }
    }
  }

  expect missed.any(play => play is :enters(_)) and missed.any(play => play is :leaves(_))
}

test "matches the model when several lines are out of order" {
  set_time_limit(120s)
  var rng = random.new(each(0..4)), move_counts = List<Int>(), compared = 0
  while compared < 150 {
    teams = drawn.teams(edit rng, if rng.chance(0.5) { :crowded } else { :players(4) })
    var quarter = teams.quarter(edit rng, max_plays: 30, mistakes: 0)
    starters = quarter.plays.count(play => play is :starts(_))
    if not (6 <= quarter.plays.size - starters <= 9) { continue }
    compared += 1
    rng.shuffle(edit quarter.plays[starters..])
    _ = compare_with_model(teams.roster, quarter, 3)
    for way in smallest_explanations(teams.roster, quarter, 3) {
      move_counts.push(way.count(slip => slip is :misplaced(_)))
    }
  }

  expect move_counts.has(2) and move_counts.has(3)
}

// Two lines cross, and a third may be out of order, extra or misread. Returns none if the log isn't
// long enough for that, or is too long for the model.
fn crossed_quarter(edit rng: random.Rng, teams: Teams) -> Quarter? {
  var quarter = teams.quarter(edit rng, max_plays: 30, mistakes: 0)
  starters = quarter.plays.count(play => play is :starts(_))
  if quarter.plays.size - starters > 9 { return none }
  _ = try drawn.cross_two_lines(edit rng, edit quarter.plays)
  (from, to) =
    (rng.between(starters, quarter.plays.size - 1), rng.between(starters, quarter.plays.size - 1))
  play = copy quarter.plays[from]
  match rng.below(6) {
    0 => quarter.plays.insert(to, play)
    1 => quarter.plays[from] = try rng.choice(slips.misreadings(teams.roster, play))
    2..=4 => quarter.plays.insert(to, quarter.plays.remove(from))
    else => {}
  }

  quarter
}

test "matches the model when an early and a late line cross" {
  set_time_limit(120s)
  var rng = random.new(each(0..4)), sizes = List<Int>()
  while sizes.size < 100 {
    teams = drawn.teams(edit rng, :players(5))
    quarter = crossed_quarter(edit rng, teams) else continue

    // The model is slow, so it only gets quarters that need more than one.
    if smallest_explanations(teams.roster, quarter, 1).is_empty() {
      sizes.push(compare_with_model(teams.roster, quarter, 3))
    }
  }

  expect sizes.has(2) and sizes.has(3)
}

test "matches the model when there are rulings" {
  set_time_limit(120s)
  (turnout, max_slips): (Turnout, Int) = each(
    (:players(3), 3),
    (:players(4), 3),
    (:players(5), 3),
    (:players(6), 3),
    (:crowded, 3),
    (:players(3), 4),
    (:players(4), 4),
  )

  var rng = random.stream(max_slips, turnout.player_count()), sizes = Set<Int>(), at_the_end = 0
  for _ in 0..if max_slips == 3 { 300 } else { 150 } {
    teams = drawn.teams(edit rng, turnout)
    var quarter =
      drawn.numbered(teams.roster, teams.quarter(edit rng, max_plays: 8, mistakes: rng.below(4)))
    quarter.rulings = drawn.rulings(edit rng, teams.roster, quarter)
    sizes.add(compare_with_model(teams.roster, quarter, max_slips))
    at_the_end += smallest_explanations(teams.roster, quarter, max_slips)
      .count(way => way.any(slip => slip.is_at_end_of(quarter)))
  }

  expect sizes.size == max_slips + 2 and at_the_end > 0
}
