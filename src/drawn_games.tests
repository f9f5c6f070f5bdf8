// Puts drawn games through the whole command, and has each report read back and audited.
import random
import server/scenarios { CommandResult, run_command, write_file }
import ./audit { Audit }
import ./drawn
import ./game { Quarter, Records }
import ./main { with_files }
import ./model { Model }
import ./printed { Printed }

type Trial { records: Records, max_slips: Int, foul_limit: Int, has_rulings_file: Bool = true }

fn Trial.run(self) -> CommandResult {
  write_file("book", drawn.scorebook(@records))
  write_file("log", drawn.log(@records))
  var command = "book log --max-slips {@max_slips} --foul-limit {@foul_limit}"
  if @has_rulings_file {
    write_file("rulings", drawn.rulings_file(@records))
    command.add(" --rulings rulings")
  }

  run_command(command)
}

// The run has to have printed a report that passes the audit. Returns that report.
fn Trial.check_report(self, outcome: CommandResult) -> Printed {
  expect outcome.stderr == ""
  shown = printed.read_report(@records, outcome.stdout)
  Audit { records: @records, max_slips: @max_slips, foul_limit: @foul_limit, shown }.check()
  expect outcome.exit_code == if shown.disputes[0].starts_with("None") { 0 } else { 1 }
  shown
}

const kinds_of_dispute: List<Text> = [
  "None over",
  "Winner: the records",
  "was played",
  "after corrections",
  "may have played",
  "is unexplained",
]

test "a drawn game's report has the model's explanations, and just what follows from them"
    with scenarios {
  set_time_limit(120s)
  (player_count, max_slips) = each((3, 0), (6, 1), (4, 2), (7, 2), (3, 3), (5, 3), (2, 4), (3, 4))
  has_rulings = each(false, true)
  var rng = random.stream(max_slips, player_count), sizes = Set<Int>(), kinds = Set<Text>()
  with_files("", "", () => {
    for _ in 0..40 {
      var records = drawn.records(edit rng, player_count, max_mistakes: max(2 * max_slips, 1))
      foul_limit = 1 + rng.below(4)
      for edit quarter in records.quarters {
        if has_rulings and rng.chance(0.7) {
          quarter.rulings = drawn.rulings(edit rng, records.roster, quarter)
        }
      }

      trial = Trial { records, max_slips, foul_limit, has_rulings_file: has_rulings }
      outcome = trial.run()
      shown = trial.check_report(outcome)
      kinds.extend(kinds_of_dispute.filter(kind => outcome.stdout.contains(kind)))
      sizes.extend(
        shown.quarters.filter_map(quarter => quarter.versions.first()?.explanations[0].size)
      )
    }
  })

  // The games have to be varied enough for the comparison to mean something.
  expect sizes.size == max_slips + 1
  expect kinds == Set.of(kinds_of_dispute)
}

// Some quarters are ruled to go by the log, whether or not that can be followed.
fn game_by_the_log(edit rng: random.Rng, is_crowded: Bool) -> Records {
  var records = if is_crowded {
    drawn.crowded_records(edit rng, mistakes: 3)
  } else {
    drawn.records(edit rng, 5, max_mistakes: 6)
  }

  for edit quarter in records.quarters {
    if rng.chance(0.4) {
      quarter.rulings = drawn.rulings(edit rng, records.roster, quarter)
    }

    if is_crowded or rng.chance(0.5) {
      quarter.rulings.insert(rng.below(quarter.rulings.size + 1), :go_by_log)
    }
  }

  records
}

// The first line of the drawn rulings file after which the model can't go by the log as it's told.
fn first_bad_line(records: Records) -> Int? {
  var heading = 1
  for quarter in reverse records.quarters {
    for count in 1..=quarter.rulings.size {
      so_far = Quarter { ..quarter, rulings: quarter.rulings[..count] }
      can_follow = Model { members: records.roster.members, quarter: so_far }.can_go_by_log()
      if so_far.rulings.has(:go_by_log) and not can_follow { return heading + count }
    }

    heading += 1 + quarter.rulings.size
  }

  none
}

const outcomes_by_the_log: List<Text> = [
  "and the log decides",
  "but going by the log gives",
  "is on the bench\n",
  "five on the court\n",
]

test "a drawn game goes by the log wherever the model can, and is otherwise refused at that line"
    with scenarios {
  set_time_limit(120s)
  max_slips = each(0..=2)
  var rng = random.new(max_slips), outcomes = Set<Text>()
  with_files("", "", () => {
    for round in 0..200 {
      records = game_by_the_log(edit rng, is_crowded: round % 2 == 0)
      trial = Trial { records, max_slips, foul_limit: 1 + rng.below(4) }
      outcome = trial.run()
      if first_bad_line(records) is some(line) {
        expect outcome.exit_code == 2 and outcome.stdout == ""
        expect outcome.stderr.starts_with("reconcile: rulings, line {line}: ")
      } else {
        _ = trial.check_report(outcome)
      }

      said = outcome.stdout + outcome.stderr
      outcomes.extend(outcomes_by_the_log.filter(words => said.contains(words)))
    }
  })

  expect outcomes == Set.of(outcomes_by_the_log)
}

// Both records have the same fouls, but the scorebook may have any of them in any quarter.
fn game_with_moved_fouls(edit rng: random.Rng) -> Records {
  teams = drawn.teams(edit rng, :players(2))
  var quarters = List<Quarter>(), line = 0
  for _ in 0..2 + rng.below(5) {
    quarter = drawn.numbered(teams.roster, teams.quarter(edit rng, 12, 0), heading: line + 1)
    line = quarter.line_numbers[quarter.plays.size - 1]
    quarters.push(Quarter { ..quarter, rulings: if rng.chance(0.8) { [:go_by_log] } else { [] } })
  }

  for player in 0..2 {
    var fouls = quarters.map(quarter => quarter.sheet.rows[player].fouls)
    rng.shuffle(edit fouls)
    for at, count in fouls { quarters[at].sheet.rows[player].fouls = count }
  }

  Records { roster: teams.roster, quarters }
}

test "a drawn game's foul disputes name the quarters wherever the counts agree" with scenarios {
  var rng = random.new(1), disputes = List<Text>()
  with_files("", "", () => {
    for _ in 0..100 {
      trial = Trial { records: game_with_moved_fouls(edit rng), max_slips: 1, foul_limit: 2 }
      disputes.append(trial.check_report(trial.run()).disputes)
    }
  })

  expect disputes.any(line => line.ends_with("after corrections."))
  expect disputes.any(line => line.contains("the same quarters") and line.contains(", OT1"))
}
