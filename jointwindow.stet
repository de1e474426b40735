// Judges a tightened bolt by its torque-angle curve.
//
// Torque is in hundredths of a newton-metre and angle is in tenths of a degree. Both grow in the
// direction of tightening. A sample is named by its index in the curve, from 0.

pub module

must be proved
must not panic
must terminate

pub data Sample { torque: Int, angle: Int }

// Both ends are allowed.
pub data Limits { min: Int, max: Int }

pub type Reason = too_low | too_high | empty_curve

// `sample` is where the window was left. It's none only if the curve has no samples to name.
pub data Failure { reason: Reason, sample: Size? }

pub type Verdict = passed | failed(Failure)

fn failed_at(sample: Size, reason: Reason) -> Verdict { :failed(Failure { reason, sample }) }

fn judge_torque(curve: [Sample], limits: Limits) -> Verdict {
  require not curve.is_empty()

  claim is_final_verdict(result, curve.map(sample => sample.torque), 0, limits)

  judge_final(curve, 0, limits, sample => sample.torque)
}

// Judges the last sample's reading. Only the samples from `start` on have a reading.
fn judge_final(
  curve: [Sample],
  start: Size,
  limits: Limits,
  reading: pure fn(Sample) -> i128,
) -> Verdict {
  require start < curve.size

  last = curve.size - 1
  final = reading(curve[last])
  var left_at = last
  if final > limits.max {
    while left_at > start and reading(curve[left_at - 1]) > limits.max { left_at -= 1 }
    failed_at(left_at, :too_high)
  } else if final < limits.min {
    while left_at > start and reading(curve[left_at - 1]) < limits.min { left_at -= 1 }

    // A curve that never got up to the window didn't leave it, so it's named where it stopped.
    failed_at(if left_at == start { last } else { left_at }, :too_low)
  } else {
    :passed
  }
}

// What a window on the last reading has to say, when the readings count from `start` on.
spec fn is_final_verdict(verdict: Verdict, readings: [Int], start: Int, limits: Limits) -> Bool {
  if not (0 <= start < readings.size) { return false }
  last = readings.size - 1
  :failed(failure) = verdict else return limits.min <= readings[last] <= limits.max
  at = failure.sample else return false
  start <= at <= last and match failure.reason {
    :too_high => (every i in at..readings.size { readings[i] > limits.max })
      and (at == start or readings[at - 1] <= limits.max)
    :too_low => (every i in at..readings.size { readings[i] < limits.min })
      and ((at > start and readings[at - 1] >= limits.min)
        or (at == last and every i in start..last { readings[i] < limits.min }))
    else => false
  }
}
