test "a range runs from the lowest choices to the highest" {
  expect range_of_sum([[4, 2, 3], [5], [-1, 1]]) == Range { low: 6, high: 10 }
  expect range_of_sum([[2, 2], [3]]).is_agreed()
  expect not range_of_sum([[2, 4], [4, 2]]).is_agreed()
}

test "the winner is in doubt if the other team could win, or the game could be tied" {
  expect not is_winner_in_doubt(3, [[1, 5], [0, 2]])
  expect is_winner_in_doubt(3, [[1, 5], [-1, 2]])
  expect is_winner_in_doubt(-1, [[-1, 3]])
  expect is_winner_in_doubt(1, [[-2]])
  expect is_winner_in_doubt(0, [[0, 1]])
  expect not is_winner_in_doubt(0, [[2], [-2]])
}

test "a doubtful foul matters only if someone has the player at the limit" {
  expect not is_foul_limit_in_doubt([2, 1], [[2], [1, 2]], 5)
  expect is_foul_limit_in_doubt([2, 2], [[2], [2, 3]], 5)
  expect is_foul_limit_in_doubt([2, 3], [[2], [2]], 5)
  expect is_foul_limit_in_doubt([2, 3], [[2, 3], [3]], 5)
  expect not is_foul_limit_in_doubt([2, 3], [[2], [3]], 5)
}
