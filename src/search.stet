// Finds all the smallest sets of slips that explain a quarter.
//
// It replays the log from the top, and at each play it branches on the slips that could be in it.
// A branch ends at a play that can't have happened, or when the records are too far apart for the
// slips that are left. At the end of the log, it tries missed plays and then the scorebook's slips.
import ./balance { Balance }
import ./book_search { BookSearch }
import ./game { Credit, Play, Quarter, Roster }
import ./replay { Conflict, Court }
import ./slips { Move, Slip, may_be_misplaced }

// Returns no explanations if it would take more than `max_slips`, and one empty explanation if the
// records already agree.
pub fn smallest_explanations(roster: Roster, quarter: Quarter, max_slips: Int) -> List<List<Slip>> {
  var search = Search(roster, quarter)
  for budget in 0..=max_slips {
    search.replay_from(Court(roster.members.size), 0, 0, budget)
    if not search.found.is_empty() { break }
  }

  search.found
}

// A play as the search now reads it, and its position in the log as written.
type Entry { at: Size, play: Play }

// Each method that tries a slip undoes it afterward, so only `found` ever changes for good.
type Search {
  roster: Roster,
  credits: List<Credit>,
  misreadings: List<List<Play>>,  // for each logged play
  book: BookSearch,
  entries: List<Entry>,
  balance: Balance,
  chosen: List<Slip> = [],
  found: List<List<Slip>> = [],
}

fn Search.new(roster: Roster, quarter: Quarter) -> Search {
  balance = Balance(roster, quarter)
  Search {
    roster,
    credits: slips.every_credit(roster),
    misreadings: quarter.plays.map(play => slips.misreadings(roster, play)),
    book: BookSearch(roster, balance, quarter.summed_teams),
    entries: List.filled_by(quarter.plays.size, at => Entry { at, play: quarter.plays[at] }),
    balance,
  }
}

// A play has at most one slip in it, so those before `first_open` aren't corrected any further.
fn Search.replay_from(edit self, lineup: Court, start: Size, first_open: Size, budget: Int) {
  if @balance.fewest_slips() > budget { return }
  var court = copy lineup
  for position in start..@entries.size {
    if budget > 0 and position >= first_open { @try_corrections(court, position, budget - 1) }
    play = @entries[position].play
    if court.conflict(@roster, play) is some(conflict) {
      if budget > 0 and play is not :starts(_) {
        next_open = max(first_open, position + 1)
        @try_missed_substitutions(court, conflict, position, next_open, budget - 1)
      }

      return
    }

    court.apply(play)
  }

  @finish(court, 0, budget)
}

fn Search.try_corrections(edit self, court: Court, position: Size, budget_after: Int) {
  logged = @entries[position].play
  for index in 0..@misreadings[position].size {
    actual = @misreadings[position][index]
    @read_as(position, actual)
    @follow(:misread(position, actual), court, position, position + 1, budget_after)
  }

  @read_as(position, logged)
  if logged is :starts(_) { return }

  @count(logged, -1)
  @follow(:extra_play(position), court, position + 1, position + 1, budget_after)
  @count(logged, 1)

  next = @entries.get(position + 1)?.play else return
  if logged is not :credit(_) or next is not :credit(_) { @try_swap(court, position, budget_after) }
}

// The wrong order is the substitution's slip, so the other play may still have one of its own.
fn Search.try_swap(edit self, court: Court, position: Size, budget_after: Int) {
  (first, second) = (@entries[position], @entries[position + 1])
  @entries.swap(position, position + 1)
  @chosen.push(:misplaced(Move { at: position, past: position + 1 }))
  if may_be_misplaced(first.play, second.play) or may_be_misplaced(second.play, first.play) {
    @replay_from(court, position, position + 2, budget_after)
  }

  if budget_after > 0 {
    for (misplaced, neighbor, place) in [(first, second, position), (second, first, position + 1)] {
      readings = @misreadings[neighbor.at].filter(play => may_be_misplaced(misplaced.play, play))
      for actual in readings {
        @read_as(place, actual)
        @follow(:misread(neighbor.at, actual), court, position, position + 2, budget_after - 1)
      }

      @read_as(place, neighbor.play)
    }
  }

  _ = @chosen.pop()
  @entries.swap(position, position + 1)
}

// A missed substitution is only tried just before the play that needs it. Any earlier moment would
// give the same explanation.
fn Search.try_missed_substitutions(
  edit self,
  court: Court,
  conflict: Conflict,
  position: Size,
  first_open: Size,
  budget_after: Int,
) {
  for change in remedies(@roster, conflict) {
    if court.conflict(@roster, change) is not none { continue }
    var changed = copy court
    changed.apply(change)
    slip: Slip = :missed_substitution(@entries[position].at, change)
    @follow(slip, changed, position, first_open, budget_after)
  }
}

// The changes of lineup that would get rid of the conflict, if they could have happened.
fn remedies(roster: Roster, conflict: Conflict) -> List<Play> {
  match conflict {
    :on_bench(player) => roster.teammates(player).map(other => Play.substitution(player, other))
      + [Play.enters(player)]
    :already_playing(player) =>
      roster.teammates(player).map(other => Play.substitution(other, player))
    :no_room_for(player) => roster.teammates(player).map(other => Play.leaves(other))
  }
}

fn Search.follow(edit self, slip: Slip, court: Court, start: Size, first_open: Size, budget: Int) {
  @chosen.push(slip)
  @replay_from(court, start, first_open, budget)
  _ = @chosen.pop()
}

// Missed baskets and fouls are tried in the order of `credits`, so that no set is found twice.
fn Search.finish(edit self, court: Court, first_credit: Size, budget: Int) {
  @book.settle(edit @balance, edit @chosen, budget, edit @found)
  if budget == 0 { return }
  for index in first_credit..@credits.size {
    credit = @credits[index]
    if not court.has_played[credit.player] { continue }
    @balance.add_logged(credit, 1)
    if @balance.fewest_slips() < budget {
      @chosen.push(:missed_credit(credit))
      @finish(court, index, budget - 1)
      _ = @chosen.pop()
    }

    @balance.add_logged(credit, -1)
  }
}

fn Search.read_as(edit self, position: Size, play: Play) {
  @count(@entries[position].play, -1)
  @entries[position].play = play
  @count(play, 1)
}

fn Search.count(edit self, play: Play, times: Int) {
  if play is :credit(credit) { @balance.add_logged(credit, times) }
}
