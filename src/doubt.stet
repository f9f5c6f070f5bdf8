// What follows from a figure that has several possible values in each quarter. The quarters are
// corrected separately, so a version of the game is any choice of one value from each.

pub data Range { low: Int, high: Int }

pub fn Range.is_agreed(self) -> Bool { @low == @high }

// The least and the most that the quarters can add up to.
pub fn range_of_sum(by_quarter: [List<Int>]) -> Range {
  claim result.low == by_quarter.sum(values => values.min() else 0)
  claim result.high == by_quarter.sum(values => values.max() else 0)

  var range = Range { low: 0, high: 0 }
  for values in by_quarter {
    range.low += values.min() else panic("each quarter has a value")
    range.high += values.max() else panic("each quarter has a value")
  }

  range
}

// A margin is the home team's points less the away team's.
pub fn is_winner_in_doubt(official_margin: Int, margins: [List<Int>]) -> Bool {
  range = range_of_sum(margins)
  range.low.sign() != official_margin.sign() or range.high.sign() != official_margin.sign()
}

// `written` has the player's fouls for each quarter in the scorebook. Even if the player reaches
// the limit either way, a doubtful foul changes when that happened.
pub fn is_foul_limit_in_doubt(written: [Int], fouls: [List<Int>], limit: Int) -> Bool {
  max(written.sum(), range_of_sum(fouls).high) >= limit
    and not changed_quarters(written, fouls).is_empty()
}

// The quarters in which some version hasn't the written value, in the game's order.
pub fn changed_quarters(written: [Int], by_quarter: [List<Int>]) -> List<Size> {
  require written.size == by_quarter.size
  claim result.is_sorted()
  claim every quarter in result {
    quarter < by_quarter.size and by_quarter[quarter].any(value => value != written[quarter])
  }

  claim every quarter in 0..by_quarter.size {
    if by_quarter[quarter].any(value => value != written[quarter]) { result.has(quarter) }
  }

  var changed = List<Size>()
  for quarter, values in by_quarter {
    if values.any(value => value != written[quarter]) { changed.push(quarter) }
  }

  changed
}
