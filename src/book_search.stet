// Finds the slips in the scorebook that would bring it into line with a given reading of the log.
import ./balance { Balance }
import ./game { Credit, Figure, Roster, Score, Team }
import ./slips { BookSlip, Slip }

// A slip, and what correcting it adds to each team's total, beyond what it adds to the rows.
type Candidate { slip: Slip, total_change: Score }

pub type BookSearch {
  candidates: List<Candidate> = [],
  by_figure: Map<Figure, List<Size>> = Map(),  // the candidates that change each figure
}

pub fn BookSearch.new(roster: Roster, as_written: Balance, summed_teams: [Team]) -> BookSearch {
  var search = BookSearch {}
  miscounted = Team.all.filter(team => as_written.total_gap(team) != 0)
  for mistake in every_book_slip(roster) {
    var figures = List<Figure>(), total_change = Score {}
    for (side, sign) in [(mistake.actual, -1), (mistake.written, 1)] {
      credit = side else continue
      figures.push_unique(figure_of(credit))
      team = roster.members[credit.player].team
      if not summed_teams.has(team) { total_change.add(team, sign * credit.stat.points) }
    }

    search.add(Candidate { slip: :book(mistake), total_change: Score {} }, figures)

    // Only a column that doesn't add up is a sign that a slip was kept out of the total.
    if not miscounted.is_empty() and total_change != Score {} {
      slip: Slip = :book(BookSlip { ..mistake, is_in_total: false })
      search.add(Candidate { slip, total_change }, figures)
    }
  }

  for team in miscounted {
    var total_change = Score {}
    total_change.add(team, -as_written.total_gap(team))
    search.add(Candidate { slip: :wrong_total(team), total_change }, [])
  }

  search
}

fn BookSearch.add(edit self, candidate: Candidate, row_figures: [Figure]) {
  teams = Team.all.filter(team => candidate.total_change.of_team(team) != 0)
  for figure in row_figures.list() + teams.map(team => Figure.total(team)) {
    @by_figure.get_or_insert(figure, []).push(@candidates.size)
  }

  @candidates.push(candidate)
}

fn every_book_slip(roster: Roster) -> List<BookSlip> {
  slips.every_credit(roster).flat_map(credit => {
    slips.mix_ups(roster, credit).map(written => BookSlip { actual: credit, written })
      + [BookSlip { actual: credit, written: none }, BookSlip { actual: none, written: credit }]
  })
}

fn figure_of(credit: Credit) -> Figure {
  if credit.stat is :foul { :fouls(credit.player) } else { :points(credit.player) }
}

// Adds to `found` the ways to settle the balance in up to `budget` slips, each following the slips
// in `chosen`. It leaves `balance` and `chosen` as they were.
//
// Whatever settles the balance has to change its first wrong figure, so only such slips are tried.
// Once one has been tried, it's ruled out of the later branches, so that no set is found twice.
pub fn BookSearch.settle(
  self,
  edit balance: Balance,
  edit chosen: List<Slip>,
  budget: Int,
  edit found: List<List<Slip>>,
  ruled_out: [Size] = [],
) {
  figure = balance.first_wrong_figure() else {
    found.push(chosen)
    return
  }

  if budget == 0 { return }
  options = @by_figure.get(figure) else panic("a figure that's wrong has a slip that changes it")
  for tried, index in options {
    candidate = @candidates[index]
    if not is_available(candidate.slip, balance, chosen) { continue }
    apply(edit balance, candidate, 1)
    if balance.fewest_slips() < budget and not ruled_out.has(index) {
      chosen.push(candidate.slip)
      @settle(edit balance, edit chosen, budget - 1, edit found, ruled_out + options[..tried])
      _ = chosen.pop()
    }

    apply(edit balance, candidate, -1)
  }
}

fn is_available(slip: Slip, balance: Balance, chosen: [Slip]) -> Bool {
  if slip is :book(mistake) {
    actual = mistake.actual else return true
    balance.has_unmatched(actual)
  } else {
    not chosen.has(slip)
  }
}

// A sign of 1 makes the correction, and -1 undoes it.
fn apply(edit balance: Balance, candidate: Candidate, sign: Int) {
  if candidate.slip is :book(mistake) {
    // The scorebook now has this play too, so it drops out of the comparison.
    if mistake.actual is some(credit) { balance.add_logged(credit, -sign) }
    if mistake.written is some(credit) { balance.add_written(credit, -sign) }
  }

  for team in Team.all {
    balance.add_to_total(team, sign * candidate.total_change.of_team(team))
  }
}
