part of whole_game

// The version in which the figure is lowest, and the one in which it's highest.
pub spec fn lowest(findings: [Finding], figure: Figure) -> [Sheet] {
  findings.map(finding => {
    finding.possible_sheets.min_by(sheet => value_in(sheet, figure)) else finding.quarter.sheet
  })
}

pub spec fn highest(findings: [Finding], figure: Figure) -> [Sheet] {
  findings.map(finding => {
    finding.possible_sheets.max_by(sheet => value_in(sheet, figure)) else finding.quarter.sheet
  })
}

pub proof fn extremes_are_versions(values: [List<Int>], findings: [Finding], figure: Figure) {
  require are_values_of(values, findings, figure)
  claim is_version(lowest(findings, figure), findings)
  claim is_version(highest(findings, figure), findings)
  claim every at in 0..findings.size {
    value_in(lowest(findings, figure)[at], figure) == (values[at].min() else 0)
  }

  claim every at in 0..findings.size {
    value_in(highest(findings, figure)[at], figure) == (values[at].max() else 0)
  }
}

proof fn is_between_extremes(
  values: [List<Int>],
  findings: [Finding],
  figure: Figure,
  chosen: [Sheet],
) {
  require are_values_of(values, findings, figure), is_version(chosen, findings)
  claim values.sum(options => options.min() else 0) <= total(chosen, figure)
  claim total(chosen, figure) <= values.sum(options => options.max() else 0)

  if chosen.size > 0 {
    last = chosen.size - 1
    is_between_extremes(values[..last], findings[..last], figure, chosen[..last])
  }
}

pub proof fn extremes_give_the_range(
  range: Range,
  values: [List<Int>],
  findings: [Finding],
  figure: Figure,
) {
  require are_values_of(values, findings, figure), findings.size <= 1 << 48
  require range.low == values.sum(options => options.min() else 0)
  require range.high == values.sum(options => options.max() else 0)
  claim is_range_of(range, findings, figure)

  extremes_are_versions(values, findings, figure)
  prove every chosen: List<Sheet> {
    if is_version(chosen, findings) { range.low <= total(chosen, figure) <= range.high }
  } by {
    is_between_extremes(values, findings, figure, chosen)
  }
}
