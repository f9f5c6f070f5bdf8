// Finds all the smallest sets of slips that explain a quarter and fit its rulings.
//
// It replays the log from the top, and at each play it branches on the slips that could be in it.
// A branch ends at a play that can't have happened, or when the records are too far from each other
// or from the rulings for the slips that are left. At the end of the log, end_search takes over.
import ./balance { Shortfall }
import ./draft { Draft, Spot }
import ./end_search { EndSearch }
import ./game { Play, Quarter, Roster }
import ./replay { Conflict, Court }
import ./slips { Slip }

// Returns no explanations if it would take more than `max_slips`, and one empty explanation if the
// records already agree.
pub fn smallest_explanations(roster: Roster, quarter: Quarter, max_slips: Int) -> List<List<Slip>> {
  var search = Search(roster, quarter)
  for budget in 0..=max_slips {
    search.replay_from(Court(roster.members.size), 0, 0, budget)
    if not search.found.is_empty() { break }
  }

  without_repeats(quarter, search.found)
}

// Two explanations are one if the plays that happened end up in the same order, and their other
// slips are the same. That's so when either of two lines could have moved past the other, or two
// players could have come on at the end in either order. The first is kept, so `found` has to be in
// the order of preference that `try_slips_at` describes.
fn without_repeats(quarter: Quarter, take found: List<List<Slip>>) -> List<List<Slip>> {
  var seen = Set<(List<Size>, List<Size>)>(), numbers = Map<Slip, Size>()
  found.retain(explanation => {
    if not explanation.any(slip => slip is :misplaced(_) or slip.is_at_end_of(quarter)) {
      return true
    }

    order = slips.true_order(quarter.plays.size, explanation)
      .filter(at => not explanation.has(:extra_play(at)))

    // The slips may be listed in any order, and can't be sorted until they're given numbers.
    others = explanation
      .filter(slip => slip is not :misplaced(_))
      .map(slip => Size(numbers.get_or_insert(slip, numbers.size)))
    seen.add((order, others.sorted()))
  })

  found
}

// Each method that tries a slip undoes it afterward, so only `found` ever changes for good.
type Search {
  roster: Roster,
  misreadings: List<List<Play>>,  // for each logged play
  stands: List<Bool>,             // for each logged play
  draft: Draft,
  shortfall: Shortfall,
  end_search: EndSearch,
  found: List<List<Slip>> = [],
}

fn Search.new(roster: Roster, quarter: Quarter) -> Search {
  shortfall = Shortfall(roster, quarter)
  Search {
    roster,
    misreadings: quarter.plays.map(play => slips.misreadings(roster, play)),
    stands: List.filled_by(quarter.plays.size, at => quarter.stands(at)),
    draft: Draft(quarter.plays),
    end_search: EndSearch(roster, quarter, shortfall.balance),
    shortfall,
  }
}

// A play has at most one slip in it, so those before `first_open` aren't corrected any further.
fn Search.replay_from(edit self, lineup: Court, start: Size, first_open: Size, budget: Int) {
  if @shortfall.fewest_slips() > budget { return }
  var court = copy lineup
  for position in start..@draft.entries.size {
    if position >= first_open and (budget > 0 or not @draft.waiting.is_empty()) {
      if not @draft.can_wait_until(position) { return }
      @try_slips_at(court, position, budget)
    }

    play = @draft.entries[position].play
    if court.conflict(@roster, play) is some(conflict) {
      if budget > 0 and play is not :starts(_) {
        next_open = max(first_open, position + 1)
        @try_missed_lineup_changes(court, conflict, position, next_open, budget - 1)
      }

      return
    }

    court.apply(play)
  }

  if not @draft.is_complete() { return }
  for ending in @end_search.endings(edit @shortfall, court, budget) {
    @found.push(@draft.slips() + ending)
  }
}

// Tries all that may be wrong at this play, in order of preference. The report lists versions and
// slips in that order, and where two wordings give one explanation, it has the earlier:
// - A line that's waiting goes here rather than later, even if a late line then has to cross it.
//   But if this play has a slip, or other lines have moved here, `replay_spot` lets it wait first.
// - This line is early rather than a later one late, so the first of two is said to move.
fn Search.try_slips_at(edit self, court: Court, position: Size, budget: Int) {
  (logged, spot) = (@draft.entries[position].play, @draft.spot_at(position))
  if not @draft.waiting.is_empty() { @try_early_lines(court, spot, budget) }
  if budget == 0 { return }

  // The last slip can't change a figure on which the records agree.
  if budget == 1 and logged is :credit(credit) and @shortfall.balance.agrees_on(credit) {
    return @try_late_lines(court, spot, position, budget)
  }

  @with_each_misreading(position, (edit search) => search.replay_spot(court, spot, budget - 1))
  if logged is :starts(_) { return }

  at = @draft.entries[position].at
  if not @stands[at] {
    @count(logged, -1)
    @follow(:extra_play(at), court, position + 1, position + 1, budget - 1)
    @count(logged, 1)
  }

  if logged.is_lineup_change() {
    @draft.set_aside(position)
    @replay_from(court, position, position, budget - 1)
    @draft.undo_set_aside(position)
  }

  // The wrong order is the late line's slip, so this play may still have one of its own.
  @try_late_lines(court, spot, position, budget)
  if budget > 1 {
    @with_each_misreading(
      position,
      (edit search) => search.try_late_lines(court, spot, position, budget - 1),
    )
  }
}

// Goes on from this spot as it is, and then with early lines added to it.
fn Search.replay_spot(edit self, court: Court, spot: Spot, budget: Int) {
  if @shortfall.fewest_slips() > budget { return }
  @replay_from(court, spot.start, spot.end, budget)
  @try_early_lines(court, spot, budget)
}

fn Search.with_each_misreading(edit self, position: Size, attempt: fn(edit Search)) {
  (at, logged) = (@draft.entries[position].at, @draft.entries[position].play)
  if @stands[at] { return }
  for index in 0..@misreadings[at].size {
    actual = @misreadings[at][index]
    @read_as(position, actual)
    @draft.push_slip(:misread(at, actual))
    attempt(edit self)
    @draft.pop_slip()
  }

  @read_as(position, logged)
}

// Puts one or more late lines at this place: the start of the spot, or ahead of the early line that
// ends it, which they then cross.
fn Search.try_late_lines(edit self, court: Court, spot: Spot, place: Size, budget: Int) {
  if budget <= @shortfall.fewest_slips() { return }
  (first, end) = @draft.late_positions(spot, place, budget - 1)
  for position in first..end {
    move = @draft.late_move(position, spot, place) else continue
    wider = @draft.fetch(position, spot, place, move)
    @replay_spot(court, wider, budget - 1)
    @try_late_lines(court, wider, place, budget - 1)
    @draft.undo_fetch(position, spot, place)
  }
}

// Puts one or more of the waiting lines at the end of the spot. One that doesn't belong there yet
// will if a late line crosses it, since the two have to name the same player.
fn Search.try_early_lines(edit self, court: Court, spot: Spot, budget: Int) {
  for index in 0..@draft.waiting.size {
    belongs = @draft.belongs_after(@roster, index, spot)
    if not belongs and budget == 0 { continue }
    early = @draft.waiting[index]
    wider = @draft.place_early(index, spot)
    if belongs { @replay_spot(court, wider, budget) }
    @try_late_lines(court, wider, spot.end, budget)
    @draft.undo_place_early(index, spot, early)
  }
}

// A missed change of lineup is only tried just before the play that needs it. Any earlier moment
// would give the same explanation.
fn Search.try_missed_lineup_changes(
  edit self,
  court: Court,
  conflict: Conflict,
  position: Size,
  first_open: Size,
  budget_after: Int,
) {
  for change in slips.remedies(@roster, court, conflict) {
    slip: Slip = :missed_lineup_change(@draft.entries[position].at, change)
    @follow(slip, court.after(change), position, first_open, budget_after)
  }
}

fn Search.follow(edit self, slip: Slip, court: Court, start: Size, first_open: Size, budget: Int) {
  @draft.push_slip(slip)
  @replay_from(court, start, first_open, budget)
  @draft.pop_slip()
}

fn Search.read_as(edit self, position: Size, play: Play) {
  @count(@draft.entries[position].play, -1)
  @draft.read_as(position, play)
  @count(play, 1)
}

fn Search.count(edit self, play: Play, times: Int) {
  if play is :credit(credit) { @shortfall.add_logged(credit, times) }
}
