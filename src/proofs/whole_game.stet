part of whole_game

// The version in which the figure is lowest, and the one in which it's highest.
pub spec fn lowest(quarters: [Finding], figure: Figure) -> [Sheet] {
  quarters.map(finding => {
    finding.possible_sheets.min_by(sheet => value_in(sheet, figure)) else finding.quarter.sheet
  })
}

pub spec fn highest(quarters: [Finding], figure: Figure) -> [Sheet] {
  quarters.map(finding => {
    finding.possible_sheets.max_by(sheet => value_in(sheet, figure)) else finding.quarter.sheet
  })
}

pub proof fn extremes_are_versions(values: [List<Int>], quarters: [Finding], figure: Figure) {
  require are_values_of(values, quarters, figure)
  claim is_version(lowest(quarters, figure), quarters)
  claim is_version(highest(quarters, figure), quarters)
  claim every at in 0..quarters.size {
    value_in(lowest(quarters, figure)[at], figure) == (values[at].min() else 0)
  }

  claim every at in 0..quarters.size {
    value_in(highest(quarters, figure)[at], figure) == (values[at].max() else 0)
  }
}

proof fn is_between_extremes(
  values: [List<Int>],
  quarters: [Finding],
  figure: Figure,
  chosen: [Sheet],
) {
  require are_values_of(values, quarters, figure), is_version(chosen, quarters)
  claim values.sum(options => options.min() else 0) <= total(chosen, figure)
  claim total(chosen, figure) <= values.sum(options => options.max() else 0)

  if chosen.size > 0 {
    last = chosen.size - 1
    is_between_extremes(values[..last], quarters[..last], figure, chosen[..last])
  }
}

pub proof fn extremes_give_the_range(
  range: Range,
  values: [List<Int>],
  quarters: [Finding],
  figure: Figure,
) {
  require are_values_of(values, quarters, figure), quarters.size <= 1 << 48
  require range.low == values.sum(options => options.min() else 0)
  require range.high == values.sum(options => options.max() else 0)
  claim is_range_of(range, quarters, figure)

  extremes_are_versions(values, quarters, figure)
  prove every chosen: List<Sheet> {
    if is_version(chosen, quarters) { range.low <= total(chosen, figure) <= range.high }
  } by {
    is_between_extremes(values, quarters, figure, chosen)
  }
}
