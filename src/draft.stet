// A quarter's log as the search now reads it, and the slips that it takes to read it so. This is
// where misplaced lines are moved, and where it's decided how far they may go.
//
// A misplaced line is tried from the play that it moves next to. A late one is fetched from further
// down the log, and an early one has been set aside to wait for that play. Where the two cross, the
// late one is fetched once the early one is in its place.
//
// An `at` counts the plays as they were logged, and a `position` or a `place` as they now stand.
// Each change has a method that undoes it, once all later changes have been undone.
import ./game { Play, Roster }
import ./slips { Move, Slip }

pub type Draft {
  pub readonly entries: List<Entry>,
  pub readonly waiting: List<Waiting> = [],  // in the order of the log
  crossing: List<Size> = [],                 // the late lines that are ahead of an early one
  chosen: List<Slip?> = [],                  // none for a line that's waiting
}

pub data Entry { at: Size, play: Play, has_moved: Bool = false }

// An early line that's been set aside, and the place that's kept for its slip in `chosen`.
pub type Waiting { line: Entry, slip_index: Size }

// The entries `start..end`: a play that stays where it was logged, at `middle`, with the late lines
// that have been put before it and the early ones after it. Any late lines that cross those early
// ones are among them. The late lines' slips begin at `first_slip`.
pub type Spot { pub readonly start: Size, middle: Size, pub readonly end: Size, first_slip: Size }

pub fn Draft.new(plays: [Play]) -> Draft {
  Draft { entries: List.filled_by(plays.size, at => Entry { at, play: plays[at] }) }
}

pub fn Draft.spot_at(self, position: Size) -> Spot {
  Spot { start: position, middle: position, end: position + 1, first_slip: @chosen.size }
}

pub fn Draft.read_as(edit self, position: Size, play: Play) { @entries[position].play = play }

// These two are for a slip that moves no line.
pub fn Draft.push_slip(edit self, slip: Slip) { @chosen.push(slip) }
pub fn Draft.pop_slip(edit self) { _ = @chosen.pop() }

// The slips in the order in which they're listed. The draft has to be complete.
pub fn Draft.slips(self) -> List<Slip> {
  @chosen.map(slip => slip else panic("no line is still waiting"))
}

// How early or late a substitution, an "in" or an "out" may have been logged, and be one slip.
const max_plays_out_of_place = 5

// That's counted as logged, between the line and the play that stays in its place. The next three
// methods apply it to early lines, to late ones and to those that cross.
fn is_within_reach(earlier_at: Size, later_at: Size) -> Bool {
  later_at - earlier_at <= max_plays_out_of_place
}

// Whether every waiting line could still go after the play at this position.
pub fn Draft.can_wait_until(self, position: Size) -> Bool {
  early = @waiting.first() else return true
  is_within_reach(early.line.at, @entries[position].at)
}

// The positions `first..end` from which a late line could come to this place in the spot.
//
// A line that crosses has to pass a play after the spot, and is counted from the first of those
// that stays. Which that is isn't known yet, since each further slip may take one away.
pub fn Draft.late_positions(self, spot: Spot, place: Size, further_slips: Int) -> (Size, Size) {
  (first, last_to_stay): (Size, Size) = if spot.is_crossed_at(place) {
    (spot.end + 1, spot.end + further_slips)
  } else {
    (spot.end, spot.middle)
  }

  from = @entries[min(last_to_stay, @entries.size - 1)].at
  var end = first
  while end < @entries.size and is_within_reach(from, @entries[end].at) { end += 1 }
  (first, end)
}

// Whether every early line has found its place, and no line that crosses has come too far.
pub fn Draft.is_complete(self) -> Bool {
  @waiting.is_empty() and @crossing.all(at => {
    place = @entries.find_where(entry => entry.at == at) else panic("a late line isn't set aside")
    next = @entries[place..].first_where(
      entry => not entry.has_moved and not @chosen.has(Slip.extra_play(entry.at))
    ) else return false
    next.at < at and is_within_reach(next.at, at)
  })
}

// A late line goes at the start of the spot, or else it crosses the early line that ends the spot.
fn Spot.is_crossed_at(self, place: Size) -> Bool { place > @middle }

// How the line at `position` is said to move if it was late, or none if it can't go at this place.
// It has to belong before the play that's there, or before the last one that it passes.
pub fn Draft.late_move(self, position: Size, spot: Spot, place: Size) -> Move? {
  line = @entries[position]
  if not line.play.is_lineup_change() { return none }
  passed = @entries[place..].first_where(other => other.at < line.at)
    else panic("it passes a play in the spot")
  neighbors = [@entries[place].play, passed.play]
  if not neighbors.any(play => slips.may_move_before(line.play, play)) { return none }

  // Of two neighbors that change places, the first is said to move.
  home = @entries[spot.middle].at
  if line.at == home + 1 { return Move { at: home, past: line.at } }
  Move { at: line.at, past: passed.at }
}

// Puts the late line at this place, and returns the spot with it in.
pub fn Draft.fetch(edit self, position: Size, spot: Spot, place: Size, move: Move) -> Spot {
  line = @entries.remove(position)
  @entries.insert(place, Entry { ..line, has_moved: true })
  @chosen.insert(spot.first_slip, Slip.misplaced(move))
  if spot.is_crossed_at(place) {
    @crossing.push(line.at)
    Spot { ..spot, end: spot.end + 1 }
  } else {
    Spot { ..spot, middle: spot.middle + 1, end: spot.end + 1 }
  }
}

pub fn Draft.undo_fetch(edit self, position: Size, spot: Spot, place: Size) {
  if spot.is_crossed_at(place) { _ = @crossing.pop() }
  _ = @chosen.remove(spot.first_slip)
  @entries.insert(position, Entry { ..@entries.remove(place), has_moved: false })
}

// Takes an early line out to wait. Its slip is listed from here, though it isn't known yet how far
// the line goes.
pub fn Draft.set_aside(edit self, position: Size) {
  @waiting.push(Waiting { line: @entries.remove(position), slip_index: @chosen.size })
  @chosen.push(none)
}

pub fn Draft.undo_set_aside(edit self, position: Size) {
  early = @waiting.pop() else panic("a line was set aside")
  @entries.insert(position, early.line)
  _ = @chosen.pop()
}

// Whether this waiting line belongs after the spot's last play, or the last one that it passes.
pub fn Draft.belongs_after(self, roster: Roster, index: Size, spot: Spot) -> Bool {
  line = @waiting[index].line
  passed = @entries[..spot.end].last_where(other => other.at > line.at)
    else panic("it passes the play in the middle")
  neighbors = [@entries[spot.end - 1].play, passed.play]
  neighbors.any(play => slips.may_move_after(roster, line.play, play))
}

// Puts the waiting line at the end of the spot, and returns the spot with it in. Its slip never
// names a late line, since that wouldn't say where either of them goes.
pub fn Draft.place_early(edit self, index: Size, spot: Spot) -> Spot {
  early = @waiting.remove(index)
  (at, home) = (early.line.at, @entries[spot.middle].at)
  named = @entries[..spot.end].last_where(other => at < other.at <= home)
    else panic("it passes the play in the middle")
  @chosen[early.slip_index] = Slip.misplaced(Move { at, past: named.at })
  @entries.insert(spot.end, Entry { ..early.line, has_moved: true })
  Spot { ..spot, end: spot.end + 1 }
}

pub fn Draft.undo_place_early(edit self, index: Size, spot: Spot, early: Waiting) {
  _ = @entries.remove(spot.end)
  @chosen[early.slip_index] = none
  @waiting.insert(index, early)
}
