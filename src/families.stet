// Three slips with five alternatives each make 125 explanations, but only 15 lines to read. This
// module folds explanations together in that way, without adding or losing any.
import ./game { Play, Quarter }
import ./slips { Slip }

// Taking any one slip from each of the choices gives an explanation.
pub data Family { choices: List<List<Slip>> }

// The explanations have to be the same size.
pub fn fold(quarter: Quarter, explanations: [List<Slip>]) -> List<Family> {
  var families = explanations.map(explanation => {
    Family {
      choices: explanation.sorted_by(slip => subject(quarter, slip)).map(slip => [slip].list()),
    }
  })

  for _ in 0..(explanations.first()?.size else 0) { families = merge_first_choices(families) }
  families
}

// Joins the families that differ only in their first choice, and moves that choice to the end.
fn merge_first_choices(families: [Family]) -> List<Family> {
  var by_rest = Map<List<List<Slip>>, List<Slip>>()
  for family in families {
    by_rest.get_or_insert(family.choices[1..].list(), []).extend(family.choices[0])
  }

  by_rest.map((rest, first) => Family { choices: rest + [first].list() })
}

// Alternatives are only merged if they're at the same place in their explanations, so slips are
// sorted by what they're about. A poor order would just make the report longer.
fn subject(quarter: Quarter, slip: Slip) -> (Int, Int) {
  match slip {
    :misread(at, actual) => subject_of([quarter.plays[at], actual])
    :extra_play(at) => subject_of([quarter.plays[at]])
    :missed_credit(credit) => subject_of([:credit(credit)])
    :book(mistake) =>
      subject_of([mistake.actual, mistake.written].filter_map(side => Play.credit(try side)))
    :misplaced(_) | :missed_lineup_change(_, _) => lineups
    :wrong_total(team) => (3, Int(team))
  }
}

const lineups = (0, 0)

// Points come before fouls, and each is in the order of the first player that it concerns.
fn subject_of(plays: [Play]) -> (Int, Int) {
  credits = plays.filter_map(play => if play is :credit(credit) { credit } else { none })
  first = credits.min_by(credit => credit.player) else return lineups
  (if first.stat is :foul { 2 } else { 1 }, first.player)
}
