part of version

proof fn swap_moves_two_plays(logged: [Play], explanation: [Slip], done: Int, at: Int) {
  require slip_effects.has_no_clash(logged, explanation)
  require 0 <= done < explanation.size, 0 <= at, at + 1 < logged.size
  require explanation[done] is :swapped_plays(first) and first == at

  spec before = explanation[..done]
  spec after = explanation[..done + 1]
  claim slip_effects.logged_position(before, at) == at
  claim slip_effects.logged_position(before, at + 1) == at + 1
  claim every place in 0..logged.size {
    slip_effects.logged_position(after, place)
      == if place == at {
        at + 1
      } else if place == at + 1 {
        at
      } else {
        slip_effects.logged_position(before, place)
      }
  }

  is_only_move(explanation, done, at)
  is_only_move(explanation, done, at + 1)
}

proof fn is_only_move(explanation: [Slip], done: Int, position: Int) {
  require 0 <= done < explanation.size, slip_effects.changes_place(explanation[done], position)
  require explanation.count(slip => slip_effects.changes_place(slip, position)) <= 1
  claim every slip in explanation[..done] { not slip_effects.changes_place(slip, position) }
}

proof fn log_is_left_alone(logged: [Play], explanation: [Slip]) {
  require explanation.all(slip => slip is :book(_) | :wrong_total(_))
  claim slip_effects.corrected_log(logged, explanation) == logged

  prove every count in 0..=logged.size {
    slip_effects.first_places(logged, explanation, count) == logged[..count]
  }
}
