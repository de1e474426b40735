// Judges a tightened bolt by its torque-angle curve.
//
// Torque is in hundredths of a newton-metre and angle is in tenths of a degree. Both grow in the
// direction of tightening. A sample is named by its index in the curve, from 0.

pub module

must be proved
must not panic
must terminate

// The claims are written in these terms. They share no code with what they check.
part rules/refusals, rules/report, rules/gradient, proofs/gradient

import json { Json }

pub data Sample { torque: Int, angle: Int }

// Both ends are allowed.
pub data Limits { min: Int, max: Int }

// Within `span`, the torque has to rise by an amount within `rise` for each `per_angle` that the
// bolt turns. So 8 to 12 Nm a degree is a rise of 800 to 1200 per 10.
pub data GradientBand {
  // Counted from the threshold, as the final angle is.
  span: Limits,
  rise: Limits,
  per_angle: Int,
  // The shortest angle that a gradient is taken over. With none, it's taken over each step.
  chord: Int? = none,
}

pub table Reason        | description: Str {
  too_low               | "too low"
  too_high              | "too high"
  turned_back           | "turned back"
  no_gradient           | "no gradient in the span"
  threshold_not_reached | "threshold torque not reached"
  empty_curve           | "the curve has no samples"
  gap                   | "gap in the span"
  torque_lost           | "torque lost"
}

// `sample` is where the window was left. It's none only if the curve has no samples to name.
pub data Failure {
  reason: Reason,
  sample: Size?,
  // Where the gradient started, if one that was taken over a chord is too low or too high.
  measured_from: Size? = none,
}

pub type Verdict = passed | failed(Failure)

// It's saved by its parts, and not as its text.
pub Verdict is Json

Verdict is Shown {
  fn text(self) -> Text {
    :failed(failure) = self else return "pass"
    sample = failure.sample else return "fail: {failure.reason.description}"
    named = "fail at sample {sample}: {failure.reason.description}"
    from = failure.measured_from else return named
    "{named}, measured from sample {from}"
  }
}

pub data Spec {
  final_torque: Limits,
  threshold_torque: Int,
  // Counted from the first sample at or above the threshold torque.
  final_angle: Limits,
  gradient: GradientBand,
  // How far the angle may move as the tool lets go. With none, the curve has to end at shut-off.
  release: Int? = none,
}

pub data Report {
  torque: Verdict,
  angle: Verdict,
  gradient: Verdict,
  // The sample that angle is counted from, or none if the torque never reached the threshold.
  threshold_sample: Size?,
  // The sample that the final torque and angle are read at, or none if the curve is empty.
  shut_off_sample: Size?,
}

pub Report is Json

// Whether the whole joint passed.
pub fn Report.passed(self) -> Bool {
  claim result == every verdict in [@torque, @angle, @gradient] { verdict is not :failed(_) }

  @torque is :passed and @angle is :passed and @gradient is :passed
}

// Why a joint couldn't be judged. It's the spec that's at fault, and not the bolt, so this is kept
// apart from a failed verdict. A spec with several faults gets the one that comes first here.
pub type SpecError =
  | unknown_joint
  | torque_limits
  | angle_limits
  | gradient_span
  | gradient_rise
  | gradient_per_angle
  | span_past_angle
  | threshold_above_torque
  | chord_too_short
  | chord_too_long
  | negative_release
  | release_too_long

pub SpecError is Json

SpecError is Shown {
  fn text(self) -> Text {
    match self {
      :unknown_joint => "there's no spec for this joint"
      :torque_limits => "the final torque's min is above its max"
      :angle_limits => "the final angle's min is above its max"
      :gradient_span => "the gradient's span has to start at 0 or later, and end after it starts"
      :gradient_rise => "the gradient's min rise is above its max"
      :gradient_per_angle => "the gradient's per_angle has to be at least 1"
      :span_past_angle => "the gradient's span starts at or past the largest final angle"
      :threshold_above_torque => "the threshold torque is above the largest final torque"
      :chord_too_short => "the gradient's chord has to be at least 1"
      :chord_too_long => "the gradient's chord is too long for its span"
      :negative_release => "the release has to be at least 0"
      :release_too_long => "the release is too long for the final angle"
    }
  }
}

// Asks `lookup` once for the joint's windows, and judges the curve by them. The lookup returns none
// for a joint that it doesn't know, and a failure of its own is passed on. That may be a SpecError,
// as from `Spec.check`, which has to be listed for a caller's `catch e` to compile.
pub fn evaluate<E>(
  curve: [Sample],
  joint_id: Str,
  lookup: readonly fn(Str) -> Spec? fails SpecError | E,
) -> Report fails SpecError | E {
  windows = lookup(joint_id) else fail SpecError.unknown_joint
  judge(curve, windows)
}

// Refuses a spec that makes no sense. `evaluate` does this too, but a caller can do it sooner, when
// it loads its specs.
pub fn Spec.check(self) fails SpecError {
  claim succeeds == is_sound(self)
  claim if fails problem { is_first_fault(self, problem) }

  if @final_torque.min > @final_torque.max { fail :torque_limits }
  if @final_angle.min > @final_angle.max { fail :angle_limits }

  // A span that began before the threshold would seem to watch samples that aren't judged.
  if @gradient.span.min < 0 or @gradient.span.min >= @gradient.span.max { fail :gradient_span }
  if @gradient.rise.min > @gradient.rise.max { fail :gradient_rise }
  if @gradient.per_angle < 1 { fail :gradient_per_angle }

  // A bolt could only meet these by going past an upper limit, which fails it.
  if @gradient.span.min >= @final_angle.max { fail :span_past_angle }
  if @threshold_torque > @final_torque.max { fail :threshold_above_torque }

  if @gradient.chord is some(chord) {
    if chord < 1 { fail :chord_too_short }

    // A good bolt may go unsampled for a chord at each end, and still has to be measured over two.
    reach = min(@gradient.span.max, @final_angle.max) - @gradient.span.min
    if 4 * i128(chord) > reach { fail :chord_too_long }
  }

  if @release is some(release) {
    if release < 0 { fail :negative_release }

    // A longer one could take a stripped thread's spinning for the tool letting go.
    if 4 * i128(release) > @final_angle.max { fail :release_too_long }
  }
}

// Judges the curve by windows that the caller already has.
pub fn judge(curve: [Sample], windows: Spec) -> Report fails SpecError {
  claim succeeds == is_sound(windows)
  claim if fails problem { is_first_fault(windows, problem) }
  claim if succeeds { is_report_of(result, curve, windows) }

  windows.check()
  if curve.is_empty() {
    empty: Verdict = :failed(Failure { reason: :empty_curve, sample: none })
    return Report {
      torque: empty,
      angle: empty,
      gradient: empty,
      threshold_sample: none,
      shut_off_sample: none,
    }
  }

  start = curve.find_where(sample => sample.torque >= windows.threshold_torque) else {
    unreached = failed_at(curve.size - 1, :threshold_not_reached)
    return Report {
      torque: judge_torque(curve, none, windows),
      angle: unreached,
      gradient: unreached,
      threshold_sample: none,
      shut_off_sample: curve.size - 1,
    }
  }

  shut_off = find_shut_off(curve, start, windows)
  cut = curve[..shut_off + 1]
  Report {
    torque: judge_torque(cut, start, windows),
    angle: judge_angle(cut, start, windows.final_angle),
    gradient: judge_gradient(cut, start, windows.gradient),
    threshold_sample: start,
    shut_off_sample: shut_off,
  }
}

// Finds the last sample with the most torque in the tail, which is the run at the curve's end
// that's within the release of the largest angle. With no tail, it's the last sample.
fn find_shut_off(curve: [Sample], start: Size, windows: Spec) -> Size {
  require start < curve.size
  proved require every i in 0..start { curve[i].torque < curve[start].torque }

  claim start <= result < curve.size and is_shut_off(curve, start, windows, result)

  var shut_off = curve.size - 1
  release = windows.release else return shut_off

  var furthest = start
  for at in start..curve.size {
    invariant start <= furthest < curve.size
    invariant every i in start..at { curve[i].angle <= curve[furthest].angle }

    if curve[at].angle > curve[furthest].angle { furthest = at }
  }

  // The tail may begin before the threshold sample, but those samples have less torque than it has.
  for at in reverse start..curve.size {
    invariant min(at, curve.size - 1) <= shut_off < curve.size
    invariant every i in at..curve.size {
      curve[furthest].angle - curve[i].angle <= release and outranks(curve, shut_off, i)
    }

    if turn(curve[at], curve[furthest]) > release { break }
    if curve[at].torque > curve[shut_off].torque { shut_off = at }
  }

  shut_off
}

fn failed_at(sample: Size, reason: Reason) -> Verdict { :failed(Failure { reason, sample }) }

// Holds the torque to its limits, and then fails it if it was lost. `start` is none if the
// threshold was never reached.
fn judge_torque(curve: [Sample], start: Size?, windows: Spec) -> Verdict {
  require not curve.is_empty() and windows.gradient.span.max >= 0
  require if start is some(at) { at < curve.size }

  claim if start is some(at) {
    is_torque_verdict(result, curve, at, windows)
  } else {
    is_limits_verdict(result, torques_of(curve), 0, windows.final_torque)
  }

  verdict = judge_limits(curve, 0, windows.final_torque, sample => sample.torque)
  if verdict is :passed and find_lost_torque(curve, start, windows) is some(at) {
    return failed_at(at, :torque_lost)
  }

  verdict
}

// Finds the first sample that's below the threshold once the bolt has been past the span.
fn find_lost_torque(curve: [Sample], start: Size?, windows: Spec) -> Size? {
  require if start is some(at) { at < curve.size }

  past = try find_past_span(curve, try start, windows.gradient.span)
  for at in past..curve.size {
    if curve[at].torque < windows.threshold_torque { return at }
  }

  none
}

fn judge_angle(curve: [Sample], start: Size, limits: Limits) -> Verdict {
  require start < curve.size

  claim is_limits_verdict(result, counted_angles(curve, start), start, limits)

  judge_limits(curve, start, limits, sample => turn(curve[start], sample))
}

// An i128 holds the difference of any two Ints.
fn turn(from: Sample, to: Sample) -> i128 { i128(to.angle) - from.angle }

// Finds the first sample whose counted angle is past the span.
fn find_past_span(curve: [Sample], start: Size, span: Limits) -> Size? {
  require start < curve.size

  for at in start..curve.size {
    if turn(curve[start], curve[at]) > span.max { return at }
  }

  none
}

// Holds every reading to the upper limit, and the last one to the lower limit too. Only the samples
// from `start` on have a reading.
fn judge_limits(
  curve: [Sample],
  start: Size,
  limits: Limits,
  reading: pure fn(Sample) -> i128,
) -> Verdict {
  require start < curve.size

  for at in start..curve.size {
    if reading(curve[at]) > limits.max { return failed_at(at, :too_high) }
  }

  last = curve.size - 1
  if reading(curve[last]) >= limits.min { return :passed }

  var left_at = last
  while left_at > start and reading(curve[left_at - 1]) < limits.min { left_at -= 1 }

  // A curve that never got up to the window didn't leave it, so it's named where it stopped.
  failed_at(if left_at == start { last } else { left_at }, :too_low)
}

// Judges the gradients between samples in the span: over each step, or else over a chord or more.
fn judge_gradient(curve: [Sample], start: Size, band: GradientBand) -> Verdict {
  require start < curve.size
  require band.span.min <= band.span.max and band.rise.min <= band.rise.max
  require if band.chord is some(chord) { chord >= 1 }

  claim is_gradient_verdict(result, curve, start, band)

  span = place_span(curve, start, band.span)
  verdict = if band.chord is some(chord) {
    judge_chords(curve, start, span, band, chord)
  } else {
    judge_steps(curve, start, span, band)
  }

  if verdict is not :passed or is_enough_measured(curve, span, band) { return verdict }

  // Too little was measured, and that mustn't count as a pass.
  failed_at(find_past_span(curve, start, band.span) else curve.size - 1, :no_gradient)
}

// With no chord, fails the first step that turns back, or that's in the span and outside the band.
// A step is named by the sample that it ends at. The one into the threshold sample doesn't count.
fn judge_steps(curve: [Sample], start: Size, span: PlacedSpan, band: GradientBand) -> Verdict {
  proved require is_placed(span, curve, start, band.span) and band.chord is none

  claim is_verdict_on_steps(result, curve, start, span, band)

  for at in start + 1..curve.size {
    // The steps so far are good, so a fault that's found is the first.
    invariant is_good_before(curve, start, span, band, at)

    if span.is_turned_back(curve, at) { return failed_at(at, :turned_back) }

    if span.surrounds_step(at) and span.has(curve[at]) {
      // The step started in the span too, or an earlier one would have turned back.
      if gradient_fault(curve[at - 1], curve[at], band) is some(reason) {
        return failed_at(at, reason)
      }
    }

    // This sample broke no rule.
    prove not turns_back(curve, start, band.span, at) and are_in_band(curve, start, band, 0, at)
  }

  :passed
}

// With a chord, fails the first sample that turns back, ends a gradient outside the band, or ends a
// gap. If it does several, that's the order of the reasons.
fn judge_chords(
  curve: [Sample],
  start: Size,
  span: PlacedSpan,
  band: GradientBand,
  chord: Int,
) -> Verdict {
  proved require is_placed(span, curve, start, band.span) and band.chord == chord
  proved require chord >= 1 and band.rise.min <= band.rise.max

  claim is_verdict_on_steps(result, curve, start, span, band)

  var anchors = Anchors {
    first: span.first,
    end: span.first,
    floor: span.first,
    ceiling: span.first,
  }

  for at in start + 1..curve.size {
    // The steps so far are good, so a fault that's found is the first.
    invariant is_good_before(curve, start, span, band, at)

    // The anchors only grow, since a sample that's a chord behind one is as far behind the next.
    invariant anchors.first == span.first and has_tightest(anchors, curve, band)
    invariant if anchors.end > span.first {
      anchors.end < min(at, span.end)
        and curve[anchors.end - 1].angle + chord <= curve[min(at, span.end) - 1].angle
    }

    if span.is_turned_back(curve, at) { return failed_at(at, :turned_back) }

    if span.has(curve[at]) {
      anchors.advance(curve, at, chord, band)
      if anchors.find_fault(curve, at, band) is some(failure) { return :failed(failure) }
    }

    if span.turned_through(curve[at - 1], curve[at]) > chord { return failed_at(at, :gap) }

    // This sample broke none of the three rules.
    prove not turns_back(curve, start, band.span, at) and not is_gap(curve, start, band, at)
    prove are_in_band(curve, start, band, 0, at)
  }

  :passed
}

// Whether the bolt turned forward in the span at all, or with a chord, by two chords. Over two
// chords, each sample is a chord or more from the first or the last, and so was judged.
fn is_enough_measured(curve: [Sample], span: PlacedSpan, band: GradientBand) -> Bool {
  require span.end <= curve.size

  enough = if band.chord is some(chord) { 2 * i128(chord) } else { 1 }

  // No step in the span went back, so its two ends alone tell how far the bolt turned there.
  span.first < span.end and turn(curve[span.first], curve[span.end - 1]) >= enough
}

// It holds the sum of any two Ints.
type WideAngle = i128 where -(1 << 64) <= it <= 1 << 64

// Where the span lies on one curve.
data PlacedSpan {
  // Its ends, as the curve's own angles and not as counted ones.
  min_angle: WideAngle,
  max_angle: WideAngle,
  // The samples `first..end` run from the first that's in the span to the last, and are empty if
  // there's none. One between those two may have strayed out of it.
  first: Size,
  end: Size,
}

fn place_span(curve: [Sample], start: Size, limits: Limits) -> PlacedSpan {
  require start < curve.size and limits.min <= limits.max

  claim is_placed(result, curve, start, limits)

  origin = i128(curve[start].angle)
  var span = PlacedSpan {
    min_angle: origin + limits.min,
    max_angle: origin + limits.max,
    first: start,
    end: curve.size,
  }

  while span.first < span.end and not span.has(curve[span.first]) { span.first += 1 }
  while span.first < span.end and not span.has(curve[span.end - 1]) { span.end -= 1 }
  span
}

fn PlacedSpan.has(self, sample: Sample) -> Bool { @min_angle <= sample.angle <= @max_angle }

// Whether the step that ends at sample `at` lies between two samples in the span, or joins two.
fn PlacedSpan.surrounds_step(self, at: Size) -> Bool { @first < at < @end }

// Whether the step that ends at sample `at` goes back where it mustn't.
fn PlacedSpan.is_turned_back(self, curve: [Sample], at: Size) -> Bool {
  require 0 < at < curve.size

  from = curve[at - 1]
  to = curve[at]
  if to.angle >= from.angle { return false }

  touches_span = from.angle >= @min_angle and to.angle <= @max_angle

  // Between two samples in the span, any step back counts, or straying out could hide a fault.
  touches_span or @surrounds_step(at)
}

// How much of the span a step turns forward through. It's 0 or less for any other step.
fn PlacedSpan.turned_through(self, from: Sample, to: Sample) -> i128 {
  min(i128(to.angle), @max_angle) - max(i128(from.angle), @min_angle)
}

// The samples `first..end` that gradients are taken from, which are those in the span that are a
// chord or more behind the one being judged. Each sets a least and a most torque for later samples,
// along lines with the band's two slopes. Lines of one slope never cross, so only the tightest of
// each has to be tried: `floor` sets the highest least, and `ceiling` the lowest most. That keeps
// the time from growing with the chord.
data Anchors { first: Size, end: Size, floor: Size, ceiling: Size }

// Takes in the samples that are now a chord or more behind sample `at`.
fn Anchors.advance(edit self, curve: [Sample], at: Size, chord: Int, band: GradientBand) {
  proved require chord >= 1 and band.rise.min <= band.rise.max
  proved require @end <= at and goes_forward(curve, @first, at + 1)
  proved require has_tightest(self, curve, band)
  proved require if @end > @first { curve[@end - 1].angle + chord <= curve[at].angle }

  claim @first == old @first and @end <= at and has_tightest(self, curve, band)
  claim every i in @first..at { (i < @end) == (curve[i].angle + chord <= curve[at].angle) }

  while turn(curve[@end], curve[at]) >= chord {
    // The floor and the ceiling stay the tightest of the samples that have been taken in.
    invariant @first == old @first and @end <= at and has_tightest(self, curve, band)
    invariant if @end > @first { curve[@end - 1].angle + chord <= curve[at].angle }
    decreases at - @end

    next = curve[@end]
    if gradient_fault(curve[@floor], next, band) != :too_low { @floor = @end }
    if gradient_fault(curve[@ceiling], next, band) != :too_high { @ceiling = @end }
    @end += 1
  }
}

// Finds the latest anchor whose gradient to sample `at` is outside the band.
fn Anchors.find_fault(self, curve: [Sample], at: Size, band: GradientBand) -> Failure? {
  proved require @end <= at and goes_forward(curve, @first, at + 1)
  proved require has_tightest(self, curve, band)

  claim if result is some(failure) {
    failure.sample == at
      and failure.measured_from is some(from)
      and @first <= from < @end
      and is_gradient_fault(failure.reason, curve[from], curve[at], band)
      and every i in from + 1..@end { is_in_band(curve[i], curve[at], band) }
  } else {
    every i in @first..@end { is_in_band(curve[i], curve[at], band) }
  }

  if @first == @end { return none }
  if gradient_fault(curve[@floor], curve[at], band) is none
      and gradient_fault(curve[@ceiling], curve[at], band) is none {
    return none
  }

  // There's a fault, which ends the judging, so this search runs once for a curve.
  for from in reverse @first..@end {
    if gradient_fault(curve[from], curve[at], band) is some(reason) {
      return Failure { reason, sample: at, measured_from: from }
    }
  }

  none
}

// Compares rise / run with the band by cross-multiplying, so nothing is rounded. At a standing
// angle that allows no change of torque at all.
fn gradient_fault(from: Sample, to: Sample, band: GradientBand) -> Reason? {
  require from.angle <= to.angle

  run = turn(from, to)
  scaled_rise = (i128(to.torque) - from.torque) * band.per_angle
  if scaled_rise < run * band.rise.min { return :too_low }
  if scaled_rise > run * band.rise.max { return :too_high }
  none
}
