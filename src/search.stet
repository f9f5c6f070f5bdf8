// Finds all the smallest sets of slips that explain a quarter and fit its rulings.
//
// It replays the log from the top, and at each play it branches on the slips that could be in it.
// A branch ends at a play that can't have happened, or when the records are too far from each other
// or from the rulings for the slips that are left. At the end of the log, end_search takes over.
//
// A misplaced line is tried from the play that it moves next to. A late one is fetched from further
// down the log, and an early one has been set aside to wait for that play. Where the two cross, the
// late one is fetched once the early one is in its place.
import ./balance { Shortfall }
import ./end_search { EndSearch }
import ./game { Play, Quarter, Roster }
import ./replay { Conflict, Court }
import ./slips { Move, Slip, longest_move }

// Returns no explanations if it would take more than `max_slips`, and one empty explanation if the
// records already agree.
pub fn smallest_explanations(roster: Roster, quarter: Quarter, max_slips: Int) -> List<List<Slip>> {
  var search = Search(roster, quarter)
  for budget in 0..=max_slips {
    search.replay_from(Court(roster.members.size), 0, 0, budget)
    if not search.found.is_empty() { break }
  }

  without_repeats(quarter, search.found)
}

// Different moves can put the lines in the same order, as when two substitutions change places.
// And two players can come on at the end in either order. The wording that was found first is kept.
fn without_repeats(quarter: Quarter, take found: List<List<Slip>>) -> List<List<Slip>> {
  var seen = Set<(List<Size>, List<Text>)>()
  found.retain(explanation => {
    if not explanation.any(slip => slip is :misplaced(_) or slip.is_at_end_of(quarter)) {
      return true
    }

    others = explanation.filter(slip => slip is not :misplaced(_))
    order = slips.true_order(quarter.plays.size, explanation)
      .filter(at => not explanation.has(:extra_play(at)))
    seen.add((order, others.map(slip => "{slip}").sorted()))
  })

  found
}

// A play as the search now reads it, and its position in the log as written.
type Entry { at: Size, play: Play, has_moved: Bool = false }

// An early line that's been set aside, and the place that's kept for its slip in `chosen`.
type Waiting { line: Entry, slip_index: Size }

// The entries `start..end`: a play that stays where it was logged, at `middle`, with the late lines
// that have been put before it and the early ones after it. Any late lines that cross those early
// ones are among them. The late lines' slips begin at `first_slip`.
type Spot { start: Size, middle: Size, end: Size, first_slip: Size }

// Each method that tries a slip undoes it afterward, so only `found` ever changes for good.
type Search {
  roster: Roster,
  misreadings: List<List<Play>>,  // for each logged play
  stands: List<Bool>,             // for each logged play
  entries: List<Entry>,
  shortfall: Shortfall,
  end_search: EndSearch,
  waiting: List<Waiting> = [],  // in the order of the log
  crossing: List<Size> = [],    // the late lines that have been put before an early one
  chosen: List<Slip> = [],
  found: List<List<Slip>> = [],
}

fn Search.new(roster: Roster, quarter: Quarter) -> Search {
  shortfall = Shortfall(roster, quarter)
  Search {
    roster,
    misreadings: quarter.plays.map(play => slips.misreadings(roster, play)),
    stands: List.filled_by(quarter.plays.size, at => quarter.stands(at)),
    entries: List.filled_by(quarter.plays.size, at => Entry { at, play: quarter.plays[at] }),
    end_search: EndSearch(roster, quarter, shortfall.balance),
    shortfall,
  }
}

// A play has at most one slip in it, so those before `first_open` aren't corrected any further.
fn Search.replay_from(edit self, lineup: Court, start: Size, first_open: Size, budget: Int) {
  if @shortfall.fewest_slips() > budget { return }
  var court = copy lineup
  for position in start..@entries.size {
    if position >= first_open {
      if @waiting.first() is some(early) {
        if @entries[position].at - early.line.at > longest_move { return }
        @try_early_lines(court, @spot_at(position), budget)
      }

      if budget > 0 { @try_corrections(court, position, budget - 1) }
    }

    play = @entries[position].play
    if court.conflict(@roster, play) is some(conflict) {
      if budget > 0 and play is not :starts(_) {
        next_open = max(first_open, position + 1)
        @try_missed_substitutions(court, conflict, position, next_open, budget - 1)
      }

      return
    }

    court.apply(play)
  }

  if @waiting.is_empty() and @crossing.all(at => @is_within_reach(at)) { @finish(court, budget) }
}

// A line that crosses is as late as any other that goes before the next play to stay in its place.
// Which play that is isn't known yet when the line is fetched.
fn Search.is_within_reach(self, at: Size) -> Bool {
  place = @entries.find_where(entry => entry.at == at) else panic("a late line is never set aside")
  next = @entries[place..].first_where(
    entry => not entry.has_moved and not @chosen.has(:extra_play(entry.at))
  ) else return false
  0 < at - next.at <= longest_move
}

fn Search.spot_at(self, position: Size) -> Spot {
  Spot { start: position, middle: position, end: position + 1, first_slip: @chosen.size }
}

fn Search.try_corrections(edit self, court: Court, position: Size, budget_after: Int) {
  (logged, spot) = (@entries[position].play, @spot_at(position))

  // The last slip can't change a figure on which the records agree.
  if budget_after == 0 and logged is :credit(credit) and @shortfall.balance.agrees_on(credit) {
    return @try_late_lines(court, spot, 1)
  }

  @with_each_misreading(position, (edit search) => search.replay_spot(court, spot, budget_after))
  if logged is :starts(_) { return }

  at = @entries[position].at
  if not @stands[at] {
    @count(logged, -1)
    @follow(:extra_play(at), court, position + 1, position + 1, budget_after)
    @count(logged, 1)
  }

  // This comes before the late lines, so that if two change places, the first is said to move.
  if logged.is_lineup_change() { @set_aside(court, position, budget_after) }

  // The wrong order is the late line's slip, so this play may still have one of its own.
  @try_late_lines(court, spot, budget_after + 1)
  if budget_after > 0 {
    @with_each_misreading(
      position,
      (edit search) => search.try_late_lines(court, spot, budget_after),
    )
  }
}

fn Search.with_each_misreading(edit self, position: Size, attempt: fn(edit Search)) {
  (at, logged) = (@entries[position].at, @entries[position].play)
  if @stands[at] { return }
  for index in 0..@misreadings[at].size {
    actual = @misreadings[at][index]
    @read_as(position, actual)
    @chosen.push(:misread(at, actual))
    attempt(edit self)
    _ = @chosen.pop()
  }

  @read_as(position, logged)
}

// The slip counts from here, though it isn't known yet how far the line goes.
fn Search.set_aside(edit self, court: Court, position: Size, budget_after: Int) {
  line = @entries.remove(position)
  @waiting.push(Waiting { line, slip_index: @chosen.size })
  @follow(:misplaced(Move { at: line.at, past: line.at }), court, position, position, budget_after)
  _ = @waiting.pop()
  @entries.insert(position, line)
}

// Goes on from this spot as it is, and then with early lines added to it.
fn Search.replay_spot(edit self, court: Court, spot: Spot, budget: Int) {
  if @shortfall.fewest_slips() > budget { return }
  @replay_from(court, spot.start, spot.end, budget)
  @try_early_lines(court, spot, budget)
}

// Puts one or more late lines at the start of the spot.
fn Search.try_late_lines(edit self, court: Court, spot: Spot, budget: Int) {
  if budget <= @shortfall.fewest_slips() { return }
  home = @entries[spot.middle].at
  for position in spot.end..@entries.size {
    line = @entries[position]
    if line.at - home > longest_move { break }
    late = @late_move(line, spot.start) else continue
    move = if line.at == home + 1 { Move { at: home, past: line.at } } else { late }
    @chosen.insert(spot.first_slip, :misplaced(move))
    @entries.insert(spot.start, Entry { ..@entries.remove(position), has_moved: true })
    wider = Spot { ..spot, middle: spot.middle + 1, end: spot.end + 1 }
    @replay_spot(court, wider, budget - 1)
    @try_late_lines(court, wider, budget - 1)
    @entries.insert(position, Entry { ..@entries.remove(spot.start), has_moved: false })
    _ = @chosen.remove(spot.first_slip)
  }
}

// A late line has to belong before the play that's at this place, or the last one that it passes.
fn Search.late_move(self, line: Entry, place: Size) -> Move? {
  if not line.play.is_lineup_change() { return none }
  passed = @entries[place..].first_where(other => other.at < line.at)
    else panic("it passes a play in the spot")
  neighbors = [@entries[place].play, passed.play]
  if not neighbors.any(play => slips.may_move_before(line.play, play)) { return none }
  Move { at: line.at, past: passed.at }
}

// Puts one or more of the waiting lines at the end of the spot. Each has to belong after the
// previous play there, after the last one that it passes, or after a late line that crosses it.
fn Search.try_early_lines(edit self, court: Court, spot: Spot, budget: Int) {
  (home, wider) = (@entries[spot.middle].at, Spot { ..spot, end: spot.end + 1 })
  for index in 0..@waiting.size {
    early = @waiting[index]
    line = early.line
    passed = @entries[..spot.end].last_where(other => other.at > line.at)
      else panic("it passes the play in the middle")
    neighbors = [@entries[spot.end - 1].play, passed.play]
    belongs = neighbors.any(play => slips.may_move_after(@roster, line.play, play))
    if not belongs and budget == 0 { continue }

    // Its slip never names a late line, since that wouldn't say where either of them goes.
    named = @entries[..spot.end].last_where(other => line.at < other.at <= home)
      else panic("it passes the play in the middle")
    @chosen[early.slip_index] = :misplaced(Move { at: line.at, past: named.at })
    _ = @waiting.remove(index)
    @entries.insert(spot.end, Entry { ..line, has_moved: true })
    if belongs { @replay_spot(court, wider, budget) }
    @try_crossing_lines(court, wider, spot.end, budget)
    _ = @entries.remove(spot.end)
    @waiting.insert(index, early)
  }
}

// Puts one or more late lines at `place`, ahead of the early line that ends the spot. The first has
// to name one of that line's players, so the early line belongs after it as well.
fn Search.try_crossing_lines(edit self, court: Court, spot: Spot, place: Size, budget: Int) {
  if budget <= @shortfall.fewest_slips() { return }

  // Each further slip may take away a play after the spot, and bring one more line within reach.
  for position in spot.end + 1..min(spot.end + longest_move + budget, @entries.size) {
    move = @late_move(@entries[position], place) else continue
    @chosen.insert(spot.first_slip, :misplaced(move))
    @crossing.push(move.at)
    @entries.insert(place, Entry { ..@entries.remove(position), has_moved: true })
    wider = Spot { ..spot, end: spot.end + 1 }
    @replay_spot(court, wider, budget - 1)
    @try_crossing_lines(court, wider, place, budget - 1)
    @entries.insert(position, Entry { ..@entries.remove(place), has_moved: false })
    _ = @crossing.pop()
    _ = @chosen.remove(spot.first_slip)
  }
}

// A missed substitution is only tried just before the play that needs it. Any earlier moment would
// give the same explanation.
fn Search.try_missed_substitutions(
  edit self,
  court: Court,
  conflict: Conflict,
  position: Size,
  first_open: Size,
  budget_after: Int,
) {
  for change in slips.remedies(@roster, court, conflict) {
    slip: Slip = :missed_substitution(@entries[position].at, change)
    @follow(slip, court.after(change), position, first_open, budget_after)
  }
}

fn Search.follow(edit self, slip: Slip, court: Court, start: Size, first_open: Size, budget: Int) {
  @chosen.push(slip)
  @replay_from(court, start, first_open, budget)
  _ = @chosen.pop()
}

fn Search.finish(edit self, court: Court, budget: Int) {
  for ending in @end_search.endings(edit @shortfall, court, budget) {
    @found.push(@chosen + ending)
  }
}

fn Search.read_as(edit self, position: Size, play: Play) {
  @count(@entries[position].play, -1)
  @entries[position].play = play
  @count(play, 1)
}

fn Search.count(edit self, play: Play, times: Int) {
  if play is :credit(credit) { @shortfall.add_logged(credit, times) }
}
