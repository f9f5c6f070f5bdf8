// Finds the slips that are left to try once the whole log has been replayed: the baskets and fouls
// that it missed, entrances after its last play, and then the scorebook's slips.
import ./balance { Balance, Shortfall }
import ./book_search { BookSearch }
import ./game { Credit, Player, Quarter, Roster }
import ./replay { Court }
import ./slips { Slip }

pub type EndSearch {
  roster: Roster,
  credits: List<Credit>,
  book: BookSearch,
  end: Size,                     // the position just past the last play
  allows_newcomers: Bool,        // only in a quarter with rulings
  newcomers: List<Player> = [],  // those with a missed play who have yet to come on
  chosen: List<Slip> = [],
  found: List<List<Slip>> = [],
}

pub fn EndSearch.new(roster: Roster, quarter: Quarter, as_written: Balance) -> EndSearch {
  EndSearch {
    roster,
    credits: slips.every_credit(roster),
    book: BookSearch(roster, as_written, quarter.summed_teams),
    end: quarter.plays.size,
    allows_newcomers: not quarter.rulings.is_empty(),
  }
}

// Returns the ways to make up the shortfall in up to `budget` slips, with this court after the last
// play. It leaves the shortfall as it was.
pub fn EndSearch.endings(
  edit self,
  edit shortfall: Shortfall,
  court: Court,
  budget: Int,
) -> List<List<Slip>> {
  @try_missed_credits(edit shortfall, court, 0, budget)
  replace(edit @found, [])
}

// Missed baskets and fouls are tried in the order of `credits`, so that no set is found twice. If
// one belongs to a player who hasn't played, a slip is kept back for the entrance.
fn EndSearch.try_missed_credits(
  edit self,
  edit shortfall: Shortfall,
  court: Court,
  first_credit: Size,
  budget: Int,
) {
  if shortfall.log_has_ruled_figures() { @settle(edit shortfall.balance, court, budget) }
  if budget == 0 { return }
  for index in first_credit..@credits.size {
    credit = @credits[index]
    is_new = not court.has_played[credit.player] and not @newcomers.has(credit.player)
    if is_new and not (@allows_newcomers and budget >= 2) { continue }
    budget_after = budget - if is_new { 2 } else { 1 }
    shortfall.add_logged(credit, 1)
    if shortfall.fewest_slips() <= budget_after {
      if is_new { @newcomers.push(credit.player) }
      @chosen.push(:missed_credit(credit))
      @try_missed_credits(edit shortfall, court, index, budget_after)
      _ = @chosen.pop()
      if is_new { _ = @newcomers.pop() }
    }

    shortfall.add_logged(credit, -1)
  }
}

// Brings the newcomers on after the last play, and then tries the scorebook's slips. They come on
// in every order, since one may replace another.
fn EndSearch.settle(edit self, edit balance: Balance, court: Court, budget: Int) {
  if @newcomers.is_empty() {
    @book.settle(edit balance, edit @chosen, budget, edit @found)
  }

  for index in 0..@newcomers.size {
    player = @newcomers.remove(index)
    for change in slips.remedies(@roster, court, :on_bench(player)) {
      @chosen.push(:missed_lineup_change(@end, change))
      @settle(edit balance, court.after(change), budget)
      _ = @chosen.pop()
    }

    @newcomers.insert(index, player)
  }
}
