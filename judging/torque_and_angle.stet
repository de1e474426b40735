// Judges the torque and the angle of a curve that ends at shut-off. `start` is the threshold
// sample.
part of jointwindow

// Holds the torque to its limits, and then fails it if it was lost. `start` is none if the
// threshold was never reached.
fn judge_torque(curve: [Sample], start: Size?, windows: Spec) -> Verdict {
  require not curve.is_empty() and windows.gradient.span.max >= 0
  require if start is some(at) { at < curve.size }

  claim if start is some(at) {
    is_torque_verdict(result, curve, at, windows)
  } else {
    is_limits_verdict(result, torques_of(curve), 0, windows.final_torque)
  }

  verdict = judge_limits(curve, 0, windows.final_torque, sample => sample.torque)
  if verdict is :passed and find_lost_torque(curve, start, windows) is some(at) {
    return failed_at(at, :torque_lost)
  }

  verdict
}

// Finds the first sample that's below the threshold once the bolt has been past the span.
fn find_lost_torque(curve: [Sample], start: Size?, windows: Spec) -> Size? {
  require if start is some(at) { at < curve.size }

  past = try find_past_span(curve, try start, windows.gradient.span)
  for at in past..curve.size {
    if curve[at].torque < windows.threshold_torque { return at }
  }

  none
}

fn judge_angle(curve: [Sample], start: Size, limits: Limits) -> Verdict {
  require start < curve.size

  claim is_limits_verdict(result, counted_angles(curve, start), start, limits)

  judge_limits(curve, start, limits, sample => turn(curve[start], sample))
}

// Holds every reading to the upper limit, and the last one to the lower limit too. Only the samples
// from `first` on have a reading.
fn judge_limits(
  curve: [Sample],
  first: Size,
  limits: Limits,
  reading: pure fn(Sample) -> i128,
) -> Verdict {
  require first < curve.size

  for at in first..curve.size {
    if reading(curve[at]) > limits.max { return failed_at(at, :too_high) }
  }

  last = curve.size - 1
  if reading(curve[last]) >= limits.min { return :passed }

  var left_at = last
  while left_at > first and reading(curve[left_at - 1]) < limits.min { left_at -= 1 }

  // A curve that never got up to the window didn't leave it, so it's named where it stopped.
  failed_at(if left_at == first { last } else { left_at }, :too_low)
}

fn failed_at(sample: Size, reason: Reason) -> Verdict { :failed(Failure { reason, sample }) }
