import ./game { Credit, Play, Player, Records, Stat }
import ./play_log
import ./rulings
import ./scorebook
import ./slips { Move, Slip }

pub fn read_records(book: Str, log: Str, ruled: Str = "") -> Records {
  rulings.parse(ruled, play_log.parse(log, scorebook.parse(book)))
}

pub fn credit(player: Player, stat: Stat) -> Play { :credit(Credit { player, stat }) }

pub fn misplaced(at: Size, past: Size) -> Slip { :misplaced(Move { at, past }) }
