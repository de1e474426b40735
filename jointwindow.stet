// Judges a tightened bolt by its torque-angle curve.
//
// Torque is in hundredths of a newton-metre and angle is in tenths of a degree. Both grow in the
// direction of tightening. A sample is named by its index in the curve, from 0.

pub module

must be proved
must not panic
must terminate

pub data Sample { torque: Int, angle: Int }

// Both ends are allowed.
pub data Limits { min: Int, max: Int }

pub type Reason = too_low | too_high | threshold_not_reached | empty_curve

// `sample` is where the window was left. It's none only if the curve has no samples to name.
pub data Failure { reason: Reason, sample: Size? }

pub type Verdict = passed | failed(Failure)

pub data Spec {
  final_torque: Limits,
  threshold_torque: Int,
  // Counted from the first sample at or above the threshold torque.
  final_angle: Limits,
}

pub data Report {
  torque: Verdict,
  angle: Verdict,
  // The sample that angle is counted from, or none if the torque never reached the threshold.
  threshold_sample: Size?,
}

// Whether the whole joint passed.
pub fn Report.passed(self) -> Bool {
  claim result == (@torque is :passed and @angle is :passed)

  @torque is :passed and @angle is :passed
}

fn judge(curve: [Sample], windows: Spec) -> Report {
  claim is_report_of(result, curve, windows)

  if curve.is_empty() {
    empty: Verdict = :failed(Failure { reason: :empty_curve, sample: none })
    return Report { torque: empty, angle: empty, threshold_sample: none }
  }

  torque = judge_torque(curve, windows.final_torque)
  start = curve.find_where(sample => sample.torque >= windows.threshold_torque) else {
    unreached = failed_at(curve.size - 1, :threshold_not_reached)
    return Report { torque, angle: unreached, threshold_sample: none }
  }

  Report { torque, angle: judge_angle(curve, start, windows.final_angle), threshold_sample: start }
}

fn failed_at(sample: Size, reason: Reason) -> Verdict { :failed(Failure { reason, sample }) }

fn judge_torque(curve: [Sample], limits: Limits) -> Verdict {
  require not curve.is_empty()

  claim is_final_verdict(result, curve.map(sample => sample.torque), 0, limits)

  judge_final(curve, 0, limits, sample => sample.torque)
}

fn judge_angle(curve: [Sample], start: Size, limits: Limits) -> Verdict {
  require start < curve.size

  claim is_final_verdict(result, counted_angles(curve, start), start, limits)

  judge_final(curve, start, limits, sample => turn(curve[start], sample))
}

// An i128 holds the difference of any two Ints.
fn turn(from: Sample, to: Sample) -> i128 { i128(to.angle) - from.angle }

// Judges the last sample's reading. Only the samples from `start` on have a reading.
fn judge_final(
  curve: [Sample],
  start: Size,
  limits: Limits,
  reading: pure fn(Sample) -> i128,
) -> Verdict {
  require start < curve.size

  last = curve.size - 1
  final = reading(curve[last])
  var left_at = last
  if final > limits.max {
    while left_at > start and reading(curve[left_at - 1]) > limits.max { left_at -= 1 }
    failed_at(left_at, :too_high)
  } else if final < limits.min {
    while left_at > start and reading(curve[left_at - 1]) < limits.min { left_at -= 1 }

    // A curve that never got up to the window didn't leave it, so it's named where it stopped.
    failed_at(if left_at == start { last } else { left_at }, :too_low)
  } else {
    :passed
  }
}

// The claims above are written in these terms. They share no code with what they check.

spec fn is_report_of(report: Report, curve: [Sample], windows: Spec) -> Bool {
  if curve.size == 0 {
    return report.threshold_sample is none
      and is_failure(report.torque, :empty_curve, none)
      and is_failure(report.angle, :empty_curve, none)
  }

  is_final_verdict(report.torque, curve.map(sample => sample.torque), 0, windows.final_torque)
    and if report.threshold_sample is some(start) {
      is_threshold_sample(curve, start, windows.threshold_torque)
        and is_final_verdict(report.angle, counted_angles(curve, start), start, windows.final_angle)
    } else {
      (every sample in curve { sample.torque < windows.threshold_torque })
        and is_failure(report.angle, :threshold_not_reached, curve.size - 1)
    }
}

spec fn is_failure(verdict: Verdict, reason: Reason, sample: Int?) -> Bool {
  verdict is :failed(failure) and failure.reason == reason and failure.sample == sample
}

spec fn is_threshold_sample(curve: [Sample], at: Int, threshold: Int) -> Bool {
  0 <= at < curve.size
    and curve[at].torque >= threshold
    and every i in 0..at { curve[i].torque < threshold }
}

spec fn counted_angles(curve: [Sample], start: Int) -> [Int] {
  origin = curve.get(start) else return []
  curve.map(sample => sample.angle - origin.angle)
}

// What a window on the last reading has to say, when the readings count from `start` on.
spec fn is_final_verdict(verdict: Verdict, readings: [Int], start: Int, limits: Limits) -> Bool {
  if not (0 <= start < readings.size) { return false }
  last = readings.size - 1
  :failed(failure) = verdict else return limits.min <= readings[last] <= limits.max
  at = failure.sample else return false
  start <= at <= last and match failure.reason {
    :too_high => (every i in at..readings.size { readings[i] > limits.max })
      and (at == start or readings[at - 1] <= limits.max)
    :too_low => (every i in at..readings.size { readings[i] < limits.min })
      and ((at > start and readings[at - 1] >= limits.min)
        or (at == last and every i in start..last { readings[i] < limits.min }))
    else => false
  }
}
