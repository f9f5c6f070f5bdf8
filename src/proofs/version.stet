part of version

proof fn log_is_left_alone(logged: [Play], explanation: [Slip]) {
  require explanation.all(slip => slip is :book(_) | :wrong_total(_))
  claim slip_effects.corrected_log(logged, explanation) == logged

  prove every count in 0..=logged.size {
    slip_effects.first_places(logged, explanation, count) == logged[..count]
  }
}
