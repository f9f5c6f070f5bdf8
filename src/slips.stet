// The mistakes that a volunteer can make. Each counts as one slip.
import ./game { Credit, Play, Player, Quarter, Roster, Stat, Team }
import ./replay { Conflict, Court }
import ./slip_effects

// A position is an index in the quarter's plays, as they were logged.
pub type Slip =
  | misread(at: Size, actual: Play)
  | extra_play(at: Size)
  | misplaced(Move)
  | missed_lineup_change(before: Size, change: Play)  // a substitution, an "in" or an "out"
  | missed_credit(Credit)
  | book(BookSlip)
  | wrong_total(Team)  // The team's column in the scorebook was added up wrongly.

// A missed change of lineup that came after the last play is "before" the position just past it.
pub fn Slip.is_at_end_of(self, quarter: Quarter) -> Bool {
  self is :missed_lineup_change(before, _) and before == quarter.plays.size
}

// The play at `at` really came on the other side of the one at `past`, which is the last play that
// it passes. If two neighbors change places, it's always the first that's said to move.
pub data Move { at: Size, past: Size } where at != past

// The scorebook has `written` where it should have `actual`. If it missed a play, `written` is
// none, and if it has one too many, `actual` is none.
pub data BookSlip {
  actual: Credit?,
  written: Credit?,
  is_in_total: Bool = true,  // false if the slip is in no total that the volunteer wrote
}

pub fn every_credit(roster: Roster) -> List<Credit> {
  var credits = List<Credit>()
  for player in 0..roster.members.size {
    for stat in Stat.all { credits.push(Credit { player, stat }) }
  }

  credits
}

// What this could be mixed up with, in either record and in either direction: the same thing by a
// teammate or by the other team's player with that jersey, or a two-pointer with a three.
pub fn mix_ups(roster: Roster, credit: Credit) -> List<Credit> {
  var others = lookalikes(roster, credit.player).map(player => Credit { ..credit, player })
  match credit.stat {
    :two => others.push(Credit { ..credit, stat: :three })
    :three => others.push(Credit { ..credit, stat: :two })
    :free_throw | :foul => {}
  }

  others
}

fn lookalikes(roster: Roster, player: Player) -> List<Player> {
  var others = roster.teammates(player)
  if roster.opposite_number(player) is some(opponent) { others.push(opponent) }
  others
}

// What a logged play could really have been, if it has one slip in it.
pub fn misreadings(roster: Roster, play: Play) -> List<Play> {
  match play {
    :starts(player) => roster.teammates(player).map(other => Play.starts(other))
    :credit(credit) => mix_ups(roster, credit).map(other => Play.credit(other))
    :leaves(player) => lookalikes(roster, player).map(other => Play.leaves(other))
    :enters(player) => lookalikes(roster, player).map(other => Play.enters(other))
    :substitution(entering, leaving) => {
      var others = roster.teammates(entering).map(other => Play.substitution(other, leaving))
      for other in roster.teammates(leaving) { others.push(:substitution(entering, other)) }
      if entering != leaving { others.push(:substitution(leaving, entering)) }
      if roster.opposite_number(entering) is some(other_entering)
          and roster.opposite_number(leaving) is some(other_leaving) {
        others.push(:substitution(other_entering, other_leaving))
      }

      others
    }
  }
}

// The changes of lineup that the log may have missed, and that would get rid of the conflict.
pub fn remedies(roster: Roster, court: Court, conflict: Conflict) -> List<Play> {
  :on_bench(player) | :already_playing(player) | :no_room_for(player) = conflict
  var changes = List<Play>()
  for other, member in roster.members {
    if other == player or member.team != roster.team_of(player) { continue }
    change: Play = match conflict {
      :on_bench(_) => :substitution(player, other)
      :already_playing(_) => :substitution(other, player)
      :no_room_for(_) => :leaves(other)
    }

    if court.conflict(roster, change) is none { changes.push(change) }
  }

  if conflict is :on_bench(_) and court.conflict(roster, :enters(player)) is none {
    changes.push(:enters(player))
  }

  changes
}

// Whether a line that was logged late can move to just before this play.
pub fn may_move_before(line: Play, play: Play) -> Bool {
  line.is_lineup_change() and line.players().any(player => play.players().has(player))
}

// Whether a line that was logged early can move to just after this play.
pub fn may_move_after(roster: Roster, line: Play, play: Play) -> Bool {
  if line is :enters(entering) and play is :leaves(leaving) {
    return roster.team_of(entering) == roster.team_of(leaving)
  }

  may_move_before(line, play)
}

// The positions of a log's `count` plays, in the order in which they happened.
pub fn true_order(count: Size, explanation: [Slip]) -> List<Size> {
  claim result == slip_effects.true_order(count, explanation)

  // No play is lost or repeated.
  claim is_permutation(result, range_list(0, count))

  // A play is moved before any that goes next to it, and those that go next to the same one keep
  // their order. So it doesn't matter how the slips are listed.
  var order = List.filled_by(count, at => Size(at))
  for at in reverse 0..count {
    invariant order == slip_effects.with_early_moves(count, explanation, at)

    if last_passed(explanation, at) is some(past) and past > at { move_past(edit order, at, past) }
  }

  for at in 0..count {
    invariant order == slip_effects.with_late_moves(count, explanation, at)

    if last_passed(explanation, at) is some(past) and past < at { move_past(edit order, at, past) }
  }

  order
}

fn last_passed(explanation: [Slip], at: Size) -> Size? {
  claim result == slip_effects.destination(explanation, at)

  for slip in reverse explanation {
    if slip is :misplaced(move) and move.at == at { return move.past }
  }

  none
}

fn move_past(edit order: List<Size>, at: Size, past: Size) {
  claim order == slip_effects.moved(old order, at, past)
  claim is_permutation(order, old order)

  _ = order.remove(order.find(at) else panic("a misplaced play is in the log"))
  place = order.find(past) else panic("a misplaced play passes another in the log")
  order.insert(if past < at { place } else { place + 1 }, at)
}
