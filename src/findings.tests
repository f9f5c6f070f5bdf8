// Plays full-size quarters, has the volunteers slip, and checks what the commissioner would get.
import random
import ./game { Credit, Member, Player, Row, Score, Stat, Team }

const squad = 12

fn two_squads() -> Roster {
  members = List.filled_by(2 * squad, player => {
    Member { team: team_of(player), jersey: "{player % squad}", name: "" }
  })

  Roster { team_names: ["A", "B"], members }
}

fn team_of(player: Player) -> Team {
  if player < squad { :home } else { :away }
}

fn any_teammate(edit rng: random.Rng, player: Player) -> Player {
  player / squad * squad + (player + 1 + rng.below(squad - 1)) % squad
}

fn real_quarter(edit rng: random.Rng) -> List<Play> {
  var playing: List<Player> = [0, 1, 2, 3, 4, 12, 13, 14, 15, 16]
  var plays = playing.map(player => Play.starts(player))
  for _ in 0..45 {
    at = rng.below(10)
    entering = any_teammate(edit rng, playing[at])
    if rng.chance(0.25) and not playing.has(entering) {
      plays.push(:substitution(entering, playing[at]))
      playing[at] = entering
    } else {
      plays.push(:credit(Credit { player: playing[at], stat: Stat.all[rng.below(4)] }))
    }
  }

  plays
}

// What a volunteer who slips writes down for this play.
fn slipped(edit rng: random.Rng, play: Play) -> List<Play> {
  match (play, rng.below(5)) {
    (_, 0) => []
    (_, 1) => [play, play]
    (:credit(credit), 2) => [:credit(Credit { ..credit, player: (credit.player + squad) % 24 })]
    (:credit(credit), 3) if credit.stat is :three => [:credit(Credit { ..credit, stat: :two })]
    (:credit(credit), _) => [
      :credit(Credit { ..credit, player: any_teammate(edit rng, credit.player) }),
    ]
    (:substitution(entering, leaving), 2) => [:substitution(leaving, entering)]
    (:substitution(entering, leaving), _) => [
      :substitution(any_teammate(edit rng, entering), leaving),
    ]
    else => panic("only credits and substitutions are given slips")
  }
}

fn sheet_of(plays: [Play]) -> Sheet {
  var sheet = Sheet { rows: List.filled(2 * squad, Row {}), totals: Score {} }
  for play in plays {
    if play is :credit(credit) {
      sheet.rows[credit.player].points += credit.stat.points
      sheet.rows[credit.player].fouls += credit.stat.fouls
      sheet.totals.add(team_of(credit.player), credit.stat.points)
    }
  }

  sheet
}

test "what really happened is always offered, unless something smaller explains the records" {
  set_time_limit(120s)
  slip_count = each(1..=3)
  var rng = random.new(slip_count), offered = 0
  for _ in 0..100 {
    truth = real_quarter(edit rng)
    unlucky = rng.sample(List.filled_by(45, at => at + 10), slip_count)
    var logged = List<Play>(), entered = List<Play>()
    for at, play in truth {
      is_in_book = play is :credit(_) and rng.chance(0.5)
      written = if unlucky.has(at) { slipped(edit rng, play) } else { [play].list() }
      entered.append(if is_in_book { written } else { [play].list() })
      logged.append(if is_in_book { [play].list() } else { written })
    }

    finding = examine(
      two_squads(),
      Quarter { plays: logged, line_numbers: [], sheet: sheet_of(entered) },
      3,
    )
    expect finding.outcome is :explained(count, _) and count <= slip_count
    if finding.outcome is :explained(count, _) and count == slip_count {
      expect finding.possible_sheets.has(sheet_of(truth))
      offered += 1
    }
  }

  expect offered >= 70
}

test "true rulings keep what really happened, even if both volunteers slipped on one play" {
  set_time_limit(120s)
  var rng = random.new(0), offered = 0
  for _ in 0..100 {
    truth = real_quarter(edit rng)
    at = 10 + rng.below(45)
    (logged, entered) = (with_slip(edit rng, truth, at), with_slip(edit rng, truth, at))
    var quarter = Quarter { plays: logged, line_numbers: [], sheet: sheet_of(entered) }
    for player, row in sheet_of(truth).rows {
      if truth[at].players().has(player) or rng.chance(0.2) {
        quarter.rulings.push(:figure(:points(player), row.points))
        quarter.rulings.push(:figure(:fouls(player), row.fouls))
      }
    }

    finding = examine(two_squads(), quarter, 3)
    expect finding.outcome is :explained(count, _) and count <= 2
    if finding.outcome is :explained(2, _) {
      expect finding.possible_sheets.has(sheet_of(truth))
      offered += 1
    }
  }

  expect offered >= 70
}

fn with_slip(edit rng: random.Rng, plays: [Play], at: Size) -> List<Play> {
  plays[..at] + slipped(edit rng, plays[at]) + plays[at + 1..]
}

test "the log decides a quarter whatever the scorebook has, and however few slips may be tried" {
  max_slips = each(0..=4)
  var rng = random.new(max_slips)
  for _ in 0..20 {
    (plays, entered) = (real_quarter(edit rng), real_quarter(edit rng))
    quarter = Quarter { plays, line_numbers: [], sheet: sheet_of(entered), rulings: [:go_by_log] }
    finding = examine(two_squads(), quarter, max_slips)
    expect finding.possible_sheets == [sheet_of(plays)] and finding.possible_logs == [plays]
    expect finding.outcome is :decided_by_log(_)
  }
}
