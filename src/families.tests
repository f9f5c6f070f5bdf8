import ./helpers { read_records }
import ./printed { combinations }

fn in_order(explanations: [List<Slip>]) -> List<List<Text>> {
  explanations.map(explanation => explanation.map(slip => "{slip}").sorted()).sorted()
}

fn four_plays() -> Quarter {
  log = "Q1\nA starts 4\nB starts 4\nB 4 +2\nA 4 foul"
  read_records("team A\n4 -\nteam B\n4 -", log).quarters[0]
}

type Position = Int where 0 <= it < 4

test "folding neither adds nor loses an explanation" (picks: List<[Position; 3]>) {
  explanations = picks.map(pick => pick.map(at => Slip.extra_play(at)))
  unfolded = fold(four_plays(), explanations).flat_map(family => combinations(family.choices))
  expect in_order(unfolded) == in_order(explanations)
}

test "independent alternatives become one family, whatever order they were found in" {
  quarter = four_plays()
  :credit(basket) = quarter.plays[2] else panic("it's a basket")
  :credit(foul) = quarter.plays[3] else panic("it's a foul")
  points: List<Slip> = [:extra_play(2), :missed_credit(basket)]
  fouls: List<Slip> = [:extra_play(3), :missed_credit(foul)]
  explanations: List<List<Slip>> = [
    [points[0], fouls[0]],
    [fouls[1], points[0]],
    [fouls[0], points[1]],
    [points[1], fouls[1]],
  ]

  expect fold(quarter, explanations) == [Family { choices: [points, fouls] }]
}
