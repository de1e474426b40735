// What a report has to say: its threshold sample, its shut-off, and the torque's and the angle's
// verdicts.
part of jointwindow

internal spec fn is_report_of(report: Report, curve: [Sample], windows: Spec) -> Bool {
  if curve.size == 0 {
    return report.threshold_sample is none
      and report.shut_off_sample is none
      and is_failure(report.torque, :empty_curve, none)
      and is_failure(report.angle, :empty_curve, none)
      and is_failure(report.gradient, :empty_curve, none)
  }

  shut_off = report.shut_off_sample else return false
  if shut_off >= curve.size { return false }
  cut = curve[..shut_off + 1]
  if report.threshold_sample is some(start) {
    is_threshold_sample(curve, start, windows.threshold_torque)
      and is_shut_off(curve, start, windows, shut_off)
      and is_torque_verdict(report.torque, cut, start, windows)
      and is_limits_verdict(report.angle, counted_angles(cut, start), start, windows.final_angle)
      and is_gradient_verdict(report.gradient, cut, start, windows.gradient)
  } else {
    (every sample in curve { sample.torque < windows.threshold_torque })
      and shut_off == curve.size - 1
      and is_limits_verdict(report.torque, torques_of(curve), 0, windows.final_torque)
      and is_failure(report.angle, :threshold_not_reached, curve.size - 1)
      and is_failure(report.gradient, :threshold_not_reached, curve.size - 1)
  }
}

spec fn is_failure(verdict: Verdict, reason: Reason, sample: Int?) -> Bool {
  verdict is :failed(failure)
    and failure.reason == reason
    and failure.sample == sample
    and failure.measured_from is none
}

spec fn is_threshold_sample(curve: [Sample], at: Int, threshold: Int) -> Bool {
  0 <= at < curve.size
    and curve[at].torque >= threshold
    and every i in 0..at { curve[i].torque < threshold }
}

spec fn is_shut_off(curve: [Sample], start: Int, windows: Spec, at: Int) -> Bool {
  last = curve.size - 1
  release = windows.release else return at == last
  if not is_in_tail(curve, start, release, last) { return at == last }
  is_in_tail(curve, start, release, at) and every i in 0..curve.size {
    if is_in_tail(curve, start, release, i) { outranks(curve, at, i) }
  }
}

// Whether no sample from `at` on is more than the release behind one from `start` on.
spec fn is_in_tail(curve: [Sample], start: Int, release: Int, at: Int) -> Bool {
  0 <= start and 0 <= at < curve.size and every i in at..curve.size {
    every j in start..curve.size { curve[j].angle <= curve[i].angle + release }
  }
}

// Whether sample `at` has more torque than the other, or as much and isn't earlier.
spec fn outranks(curve: [Sample], at: Int, other: Int) -> Bool {
  0 <= at < curve.size
    and 0 <= other < curve.size
    and (curve[at].torque > curve[other].torque
      or (curve[at].torque == curve[other].torque and at >= other))
}

spec fn torques_of(curve: [Sample]) -> [Int] { curve.map(sample => sample.torque) }

spec fn counted_angles(curve: [Sample], start: Int) -> [Int] {
  origin = curve.get(start) else return []
  curve.map(sample => sample.angle - origin.angle)
}

// What the torque's or the angle's limits have to say, when the readings count from `start` on.
spec fn is_limits_verdict(verdict: Verdict, readings: [Int], start: Int, limits: Limits) -> Bool {
  if not (0 <= start < readings.size) { return false }
  last = readings.size - 1
  is_never_above = every i in start..readings.size { readings[i] <= limits.max }
  :failed(failure) = verdict else return is_never_above and readings[last] >= limits.min
  at = failure.sample else return false
  start <= at <= last and failure.measured_from is none and match failure.reason {
    :too_high => readings[at] > limits.max and every i in start..at { readings[i] <= limits.max }
    :too_low => is_never_above
      and (every i in at..readings.size { readings[i] < limits.min })
      and ((at > start and readings[at - 1] >= limits.min)
        or (at == last and every i in start..last { readings[i] < limits.min }))
    else => false
  }
}

// What the torque window has to say, when the sample at `start` reached the threshold.
spec fn is_torque_verdict(verdict: Verdict, curve: [Sample], start: Int, windows: Spec) -> Bool {
  if verdict is :failed(failure) and failure.reason is :torque_lost {
    is_limits_verdict(:passed, torques_of(curve), 0, windows.final_torque)
      and failure.measured_from is none
      and failure.sample is some(at)
      and is_torque_lost(curve, start, windows, at)
      and every i in 0..at { not is_torque_lost(curve, start, windows, i) }
  } else {
    is_limits_verdict(verdict, torques_of(curve), 0, windows.final_torque)
      and if verdict is :passed {
        every i in 0..curve.size { not is_torque_lost(curve, start, windows, i) }
      }
  }
}

// Whether sample `at` is below the threshold, and the bolt has been past the span by then.
spec fn is_torque_lost(curve: [Sample], start: Int, windows: Spec, at: Int) -> Bool {
  0 <= start < at < curve.size
    and curve[at].torque < windows.threshold_torque
    and any i in start + 1..=at {
      curve[i].angle - curve[start].angle > windows.gradient.span.max
    }
}
