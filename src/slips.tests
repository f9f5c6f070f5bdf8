import ./helpers { misplaced }

test "moves give the same order however they're listed" {
  (first, second, order): (Slip, Slip, [Size; 4]) = each(
    (misplaced(2, 0), misplaced(3, 1), [2, 0, 3, 1]),
    (misplaced(0, 1), misplaced(1, 2), [2, 1, 0, 3]),
    // Both go next to the same play.
    (misplaced(2, 0), misplaced(3, 0), [2, 3, 0, 1]),
    (misplaced(0, 3), misplaced(1, 3), [2, 3, 0, 1]),
    // One goes next to the other.
    (misplaced(2, 0), misplaced(3, 2), [3, 2, 0, 1]),
    (misplaced(0, 1), misplaced(1, 3), [2, 3, 1, 0]),
  )

  expect true_order(4, [first, second]) == order and true_order(4, [second, first]) == order
}
