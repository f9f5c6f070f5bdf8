part of disputes

// If any value differs from the scorebook's, then so does the lowest or the highest.
proof fn an_extreme_changes_foul_out(
  records: Records,
  findings: [Finding],
  player: Player,
  limit: Int,
  fouls: [List<Int>],
  possible: Range,
) {
  spec figure = Figure.fouls(player)
  spec written = rules.scorebook(records)

  require findings.size == records.quarters.size, findings.size <= 1 << 48
  require whole_game.are_values_of(fouls, findings, figure)
  require possible.high == fouls.sum(options => options.max() else 0)
  require max(whole_game.total(written, figure), possible.high) >= limit
  require any at in 0..fouls.size {
    fouls[at].any(value => value != whole_game.value_in(written[at], figure))
  }

  claim rules.may_change_foul_out(records, findings, player, limit)

  spec lowest = whole_game.lowest(findings, figure)
  spec highest = whole_game.highest(findings, figure)
  whole_game.extremes_are_versions(fouls, findings, figure)

  // The highest version will do, unless it's just what the scorebook has. Then the lowest will.
  prove whole_game.total(highest, figure) == possible.high
  if every at in 0..fouls.size {
    whole_game.value_in(highest[at], figure) == whole_game.value_in(written[at], figure)
  } {
    // The scorebook is at the limit.
    prove whole_game.total(written, figure) == possible.high

    // So the value that differs is below the scorebook's.
    prove rules.changes_foul_out(lowest, written, player, limit)
  } else {
    // The highest version differs from the scorebook, and one of them is at the limit.
    prove rules.changes_foul_out(highest, written, player, limit)
  }
}
