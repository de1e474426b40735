// Judges a tightened bolt by its torque-angle curve.
//
// Torque is in hundredths of a newton-metre and angle is in tenths of a degree. Both grow in the
// direction of tightening. A sample is named by its index in the curve, from 0.

pub module

must be proved
must not panic
must terminate

// This file has all that's public. These parts do the judging.
part judging/shut_off, judging/torque_and_angle, judging/gradient, judging/span, judging/anchors

// The claims are written in these terms. They share no code with what they check.
part rules/refusals, rules/report, rules/gradient, proofs/gradient

import json { Json }

// What you hand over

pub data Sample { torque: Int, angle: Int }

// The windows of one joint.
pub data Spec {
  final_torque: Limits,
  threshold_torque: Int,
  // Counted from the first sample at or above the threshold torque.
  final_angle: Limits,
  gradient: GradientBand,
  // How far the angle may move as the tool lets go. With none, the curve has to end at shut-off.
  release: Int? = none,
}

// Both ends are allowed.
pub data Limits { min: Int, max: Int }

// Within `span`, the torque has to rise by an amount within `rise` for each `per_angle` that the
// bolt turns. So 8 to 12 Nm a degree is a rise of 800 to 1200 per 10.
pub data GradientBand {
  // Counted from the threshold, as the final angle is.
  span: Limits,
  rise: Limits,
  per_angle: Int,
  // The shortest angle that a gradient is taken over. With none, it's taken over each step.
  chord: Int? = none,
}

// What you call

// Asks `lookup` once for the joint's windows, and judges the curve by them. The lookup returns none
// for a joint that it doesn't know, and a failure of its own is passed on. That may be a SpecError,
// as from `Spec.check`, which has to be listed for a caller's `catch e` to compile.
pub fn evaluate<E>(
  curve: [Sample],
  joint_id: Str,
  lookup: readonly fn(Str) -> Spec? fails SpecError | E,
) -> Report fails SpecError | E {
  windows = lookup(joint_id) else fail SpecError.unknown_joint
  judge(curve, windows)
}

// Judges the curve by windows that the caller already has.
pub fn judge(curve: [Sample], windows: Spec) -> Report fails SpecError {
  claim succeeds == is_sound(windows)
  claim if fails problem { is_first_fault(windows, problem) }
  claim if succeeds { is_report_of(result, curve, windows) }

  windows.check()
  if curve.is_empty() {
    empty: Verdict = :failed(Failure { reason: :empty_curve, sample: none })
    return Report {
      torque: empty,
      angle: empty,
      gradient: empty,
      threshold_sample: none,
      shut_off_sample: none,
    }
  }

  start = curve.find_where(sample => sample.torque >= windows.threshold_torque) else {
    unreached = failed_at(curve.size - 1, :threshold_not_reached)
    return Report {
      torque: judge_torque(curve, none, windows),
      angle: unreached,
      gradient: unreached,
      threshold_sample: none,
      shut_off_sample: curve.size - 1,
    }
  }

  shut_off = find_shut_off(curve, start, windows)
  cut = curve[..shut_off + 1]
  Report {
    torque: judge_torque(cut, start, windows),
    angle: judge_angle(cut, start, windows.final_angle),
    gradient: judge_gradient(cut, start, windows.gradient),
    threshold_sample: start,
    shut_off_sample: shut_off,
  }
}

// Refuses a spec that makes no sense. `evaluate` does this too, but a caller can do it sooner, when
// it loads its specs.
pub fn Spec.check(self) fails SpecError {
  claim succeeds == is_sound(self)
  claim if fails problem { is_first_fault(self, problem) }

  if @final_torque.min > @final_torque.max { fail :torque_limits }
  if @final_angle.min > @final_angle.max { fail :angle_limits }

  // A span that began before the threshold would seem to watch samples that aren't judged.
  if @gradient.span.min < 0 or @gradient.span.min >= @gradient.span.max { fail :gradient_span }
  if @gradient.rise.min > @gradient.rise.max { fail :gradient_rise }
  if @gradient.per_angle < 1 { fail :gradient_per_angle }

  // A bolt could only meet these by going past an upper limit, which fails it.
  if @gradient.span.min >= @final_angle.max { fail :span_past_angle }
  if @threshold_torque > @final_torque.max { fail :threshold_above_torque }

  if @gradient.chord is some(chord) {
    if chord < 1 { fail :chord_too_short }

    // A good bolt may go unsampled for a chord at each end, and still has to be measured over two.
    reach = min(@gradient.span.max, @final_angle.max) - @gradient.span.min
    if 4 * i128(chord) > reach { fail :chord_too_long }
  }

  if @release is some(release) {
    if release < 0 { fail :negative_release }

    // A longer one could take a stripped thread's spinning for the tool letting go.
    if 4 * i128(release) > @final_angle.max { fail :release_too_long }
  }
}

// What you get back

pub data Report {
  torque: Verdict,
  angle: Verdict,
  gradient: Verdict,
  // The sample that angle is counted from, or none if the torque never reached the threshold.
  threshold_sample: Size?,
  // The sample that the final torque and angle are read at, or none if the curve is empty.
  shut_off_sample: Size?,
}

pub Report is Json

// Whether the whole joint passed.
pub fn Report.passed(self) -> Bool {
  claim result == every verdict in [@torque, @angle, @gradient] { verdict is not :failed(_) }

  @torque is :passed and @angle is :passed and @gradient is :passed
}

pub type Verdict = passed | failed(Failure)

// It's saved by its parts, and not as its text.
pub Verdict is Json

Verdict is Shown {
  fn text(self) -> Text {
    :failed(failure) = self else return "pass"
    sample = failure.sample else return "fail: {failure.reason.description}"
    named = "fail at sample {sample}: {failure.reason.description}"
    from = failure.measured_from else return named
    "{named}, measured from sample {from}"
  }
}

// `sample` is where the window was left. It's none only if the curve has no samples to name.
pub data Failure {
  reason: Reason,
  sample: Size?,
  // Where the gradient started, if one that was taken over a chord is too low or too high.
  measured_from: Size? = none,
}

pub table Reason        | description: Str {
  too_low               | "too low"
  too_high              | "too high"
  turned_back           | "turned back"
  no_gradient           | "no gradient in the span"
  threshold_not_reached | "threshold torque not reached"
  empty_curve           | "the curve has no samples"
  gap                   | "gap in the span"
  torque_lost           | "torque lost"
}

// Why a joint couldn't be judged. It's the spec that's at fault, and not the bolt, so this is kept
// apart from a failed verdict. A spec with several faults gets the one that comes first here.
pub type SpecError =
  | unknown_joint
  | torque_limits
  | angle_limits
  | gradient_span
  | gradient_rise
  | gradient_per_angle
  | span_past_angle
  | threshold_above_torque
  | chord_too_short
  | chord_too_long
  | negative_release
  | release_too_long

pub SpecError is Json

SpecError is Shown {
  fn text(self) -> Text {
    match self {
      :unknown_joint => "there's no spec for this joint"
      :torque_limits => "the final torque's min is above its max"
      :angle_limits => "the final angle's min is above its max"
      :gradient_span => "the gradient's span has to start at 0 or later, and end after it starts"
      :gradient_rise => "the gradient's min rise is above its max"
      :gradient_per_angle => "the gradient's per_angle has to be at least 1"
      :span_past_angle => "the gradient's span starts at or past the largest final angle"
      :threshold_above_torque => "the threshold torque is above the largest final torque"
      :chord_too_short => "the gradient's chord has to be at least 1"
      :chord_too_long => "the gradient's chord is too long for its span"
      :negative_release => "the release has to be at least 0"
      :release_too_long => "the release is too long for the final angle"
    }
  }
}
