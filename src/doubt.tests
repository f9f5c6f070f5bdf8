test "a range runs from the lowest choices to the highest" {
  expect range_of_sum([[4, 2, 3], [5], [-1, 1]]) == Range { low: 6, high: 10 }
  expect range_of_sum([[2, 2], [3]]).is_agreed()
  expect not range_of_sum([[2, 4], [4, 2]]).is_agreed()
}
