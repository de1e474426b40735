// The text that a verdict or a refusal prints as.
import jointwindow { Reason, SpecError, Verdict }
import ./helpers { failure }

test "a verdict prints with its sample and its reason" {
  expect "{Verdict.passed}" == "pass"
  expect "{failure(:too_high, 7)}" == "fail at sample 7: too high"
  expect "{failure(:empty_curve, none)}" == "fail: the curve has no samples"
  expect "{failure(:too_low, 7, 0)}" == "fail at sample 7: too low, measured from sample 0"
  expect "{failure(:too_high, 4, 2)}" == "fail at sample 4: too high, measured from sample 2"
}

// These two have no `else`, so a new case doesn't compile until its words are here.

test "every reason prints in its own words" (sample: Size) {
  for reason in Reason.all {
    words = match reason {
      :too_low => "too low"
      :too_high => "too high"
      :turned_back => "turned back"
      :no_gradient => "no gradient in the span"
      :threshold_not_reached => "threshold torque not reached"
      :empty_curve => "the curve has no samples"
      :gap => "gap in the span"
      :torque_lost => "torque lost"
    }

    expect "{failure(reason, sample)}" == "fail at sample {sample}: {words}"
    expect "{failure(reason, 0)}" == "fail at sample 0: {words}"
    expect "{failure(reason, none)}" == "fail: {words}"
  }
}

test "every spec error prints what's wrong" {
  problem = each(SpecError.all)
  expect "{problem}" == match problem {
    :unknown_joint => "there's no spec for this joint"
    :torque_limits => "the final torque's min is above its max"
    :angle_limits => "the final angle's min is above its max"
    :gradient_span => "the gradient's span has to start at 0 or later, and end after it starts"
    :gradient_rise => "the gradient's min rise is above its max"
    :gradient_per_angle => "the gradient's per_angle has to be at least 1"
    :span_past_angle => "the gradient's span starts at or past the largest final angle"
    :threshold_above_torque => "the threshold torque is above the largest final torque"
    :chord_too_short => "the gradient's chord has to be at least 1"
    :chord_too_long => "the gradient's chord is too long for its span"
    :negative_release => "the release has to be at least 0"
    :release_too_long => "the release is too long for the final angle"
  }
}
