// The mistakes that a volunteer can make. Each counts as one slip.
import ./game { Credit, Play, Player, Team }

// A position is an index in the quarter's plays, as they were logged.
pub type Slip =
  | misread(at: Size, actual: Play)
  | extra_play(at: Size)
  | swapped_plays(at: Size)  // This play really came after the next one.
  | missed_substitution(before: Size, entering: Player, leaving: Player)
  | missed_credit(Credit)
  | book(BookSlip)
  | wrong_total(Team)  // The team's column in the scorebook was added up wrongly.

// The scorebook has `written` where it should have `actual`. If it missed a play, `written` is
// none, and if it has one too many, `actual` is none.
pub data BookSlip {
  actual: Credit?,
  written: Credit?,
  is_in_total: Bool = true,  // false if the slip is only in the players' rows
}
