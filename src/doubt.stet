// What follows from a figure that has several possible values in each quarter. The quarters are
// corrected separately, so a version of the game is any choice of one value from each.

pub data Range { low: Int, high: Int }

pub fn Range.is_agreed(self) -> Bool { @low == @high }

// The least and the most that the quarters can add up to.
pub fn range_of_sum(by_quarter: [List<Int>]) -> Range {
  var range = Range { low: 0, high: 0 }
  for values in by_quarter {
    range.low += values.min() else panic("each quarter has a value")
    range.high += values.max() else panic("each quarter has a value")
  }

  range
}
