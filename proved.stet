// The package's promises, in a quality engineer's terms and by the public calls alone. Each
// function is named for one promise, and makes the call that it's about. This file is only here for
// its proofs, and the package's users can't import it.
//
// As in the package, `start` is the threshold sample, and `shut_off` is where the tool shut off.
part proofs/lemmas

import json
import ./jointwindow {
  Failure, GradientBand, Limits, Report, Sample, Spec, SpecError, evaluate, judge,
}

// Where a curve is read

// The threshold sample is the first at or above the threshold torque. A joint with none fails.
pub fn counts_angle_from_threshold(curve: [Sample], windows: Spec) -> Report {
  claim if succeeds {
    if result.threshold_sample is some(start) {
      first_reaches_threshold(curve, windows, start)
    } else {
      not result.passed() and every sample in curve { sample.torque < windows.threshold_torque }
    }
  }

  judge(curve, windows)
}

// Any curve with a sample has a shut-off, and no later sample has more torque.
pub fn no_more_torque_after_shut_off(curve: [Sample], windows: Spec) -> Report {
  claim if succeeds { (result.shut_off_sample is none) == (curve.size == 0) }
  claim if succeeds and result.shut_off_sample is some(shut_off) {
    shut_off < curve.size
      and every at in shut_off..curve.size { curve[at].torque <= curve[shut_off].torque }
  }

  judge(curve, windows)
}

// Nothing is cut off without a release, and nothing that's further than it from shut-off.
pub fn cuts_off_only_the_release(curve: [Sample], windows: Spec) -> Report {
  claim if succeeds and result.shut_off_sample is some(shut_off) {
    every at in shut_off + 1..curve.size {
      windows.release is some(release)
        and -release <= curve[at].angle - curve[shut_off].angle <= release
    }
  }

  judge(curve, windows)
}

// Nothing after shut-off is judged. A station gets the same report if it cuts the curve there by
// hand, and states no release.
pub fn judges_as_if_cut_at_shut_off(curve: [Sample], windows: Spec) -> Bool {
  claim if jointwindow.is_sound(windows) { succeeds and result }

  report = judge(curve, windows)
  shut_off = report.shut_off_sample else return curve.is_empty()
  report == judge(curve[..shut_off + 1], Spec { ..windows, release: none })
}

// When the torque and the angle pass

// The torque passes exactly when the bolt is tight enough at shut-off, was never overloaded, and
// didn't come loose once it had been past the span, however it was tightened again.
pub fn torque_passes_when_tight_and_unharmed(curve: [Sample], windows: Spec) -> Report {
  claim if succeeds and result.shut_off_sample is some(shut_off) {
    (result.torque is :passed)
      == (curve[shut_off].torque >= windows.final_torque.min
        and is_never_overloaded(curve, windows)
        and if result.threshold_sample is some(start) {
          keeps_torque(curve, windows, start, shut_off)
        })
  }

  judge(curve, windows)
}

// The angle passes exactly when it's within its limits at shut-off, and was never past the largest
// before then.
pub fn angle_passes_when_turned_within_limits(curve: [Sample], windows: Spec) -> Report {
  claim if succeeds and result.shut_off_sample is some(shut_off) {
    (result.angle is :passed)
      == (result.threshold_sample is some(start)
        and is_turned_within(curve, start, shut_off, windows.final_angle)
        and every at in start..shut_off {
          curve[at].angle <= curve[start].angle + windows.final_angle.max
        })
  }

  judge(curve, windows)
}

// What else never passes

// No release hides a bolt that spun on or was backed right off. One that's let through never turned
// more than a quarter past its largest final angle, or went back that far from shut-off.
pub fn never_passes_spinning(curve: [Sample], windows: Spec) -> Report {
  spec largest = windows.final_angle.max

  claim if succeeds and result.passed() {
    result.threshold_sample is some(start)
      and result.shut_off_sample is some(shut_off)
      and (every at in start..curve.size {
        4 * (curve[at].angle - curve[start].angle) <= 5 * largest
      })
      and every at in shut_off..curve.size {
        4 * (curve[shut_off].angle - curve[at].angle) <= largest
      }
  }

  judge(curve, windows)
}

// No joint passes unless its bolt turned forward between two samples in the span, by shut-off.
pub fn never_passes_without_a_gradient(curve: [Sample], windows: Spec) -> Report {
  claim if succeeds and result.passed() {
    result.threshold_sample is some(start)
      and result.shut_off_sample is some(shut_off)
      and turns_in_span(curve[..shut_off + 1], windows, start)
  }

  judge(curve, windows)
}

// In a joint that passed, the gradient between any two samples in the span is in the band, however
// far apart they are, up to shut-off, unless they're closer than a chord.
// This says nothing of a step into the first of them, or out of the last.
pub fn never_passes_a_bad_gradient(curve: [Sample], windows: Spec, from: Size, to: Size) -> Report {
  require from < to < curve.size

  spec band = windows.gradient

  claim if succeeds
      and result.passed()
      and result.threshold_sample is some(start)
      and result.shut_off_sample is some(shut_off)
      and start <= from
      and to <= shut_off {
    if band.span.min <= curve[from].angle - curve[start].angle <= band.span.max
        and band.span.min <= curve[to].angle - curve[start].angle <= band.span.max {
      (band.chord is some(chord) and 0 <= curve[to].angle - curve[from].angle < chord)
        or rises_in_band(curve[from], curve[to], band)
    }
  }

  report = judge(curve, windows)
  proof angles_stay_in_order(curve, from, to)
  proof steps_add_up(curve, band, from, to)
  report
}

// No joint passes whose bolt was turned back through any angle in the span before shut-off,
// whatever was sampled.
pub fn never_passes_turning_back(curve: [Sample], windows: Spec) -> Report {
  claim if succeeds and result.passed() {
    result.threshold_sample is some(start)
      and result.shut_off_sample is some(shut_off)
      and every at in start + 1..=shut_off {
        if curve[at].angle < curve[at - 1].angle {
          curve[at - 1].angle < curve[start].angle + windows.gradient.span.min
            or curve[at].angle > curve[start].angle + windows.gradient.span.max
        }
      }
  }

  judge(curve, windows)
}

// With a chord, no joint passes whose bolt turned through more than a chord of the span unseen,
// before shut-off.
pub fn never_passes_a_gap(curve: [Sample], windows: Spec) -> Report {
  claim if succeeds and result.passed() and windows.gradient.chord is some(chord) {
    result.threshold_sample is some(start)
      and result.shut_off_sample is some(shut_off)
      and every at in start + 1..=shut_off {
        if curve[at - 1].angle <= curve[at].angle {
          is_short_step(curve, windows.gradient.span, start, chord, at)
        }
      }
  }

  judge(curve, windows)
}

// In a joint that passes with a chord, no sample in the span goes unjudged, up to shut-off: it's
// one end of a gradient over a chord or more, which is in the band.
pub fn never_passes_an_unjudged_sample(curve: [Sample], windows: Spec, at: Size) -> Report {
  claim if succeeds
      and result.passed()
      and windows.gradient.chord is some(chord)
      and result.threshold_sample is some(start)
      and result.shut_off_sample is some(shut_off)
      and at <= shut_off
      and is_turned_within(curve, start, at, windows.gradient.span) {
    ends_good_gradient(curve[..shut_off + 1], windows, start, chord, at)
  }

  report = judge(curve, windows)
  proof if report.threshold_sample is some(start) and report.shut_off_sample is some(shut_off) {
    is_far_from_an_end(curve[..shut_off + 1], windows, start, windows.gradient.chord else 0, at)
  }

  report
}

// A good bolt isn't blamed

// A good bolt isn't scrapped, whatever it did before the threshold, and however its torque rose or
// fell outside the span, so long as it was never overloaded and never came loose.
pub fn passes_good_bolt(curve: [Sample], windows: Spec, start: Size) -> Report {
  spec is_good = is_good_bolt(curve, windows, start)

  claim if is_good
      and is_never_overloaded(curve, windows)
      and keeps_torque(curve, windows, start, curve.size - 1)
      and windows.gradient.chord is none
      and windows.release is none
      and jointwindow.is_sound(windows) {
    succeeds and result.passed()
  }

  // It never turns back, so it's never past the angle that it ends at.
  proof if is_good { angles_stay_in_order(curve, start, curve.size - 1) }
  judge(curve, windows)
}

// A good bolt isn't scrapped for being recorded as the tool lets go, at sample `shut_off`, so long
// as that's within the release. It may be in the span.
pub fn passes_good_bolt_as_tool_lets_go(
  curve: [Sample],
  windows: Spec,
  start: Size,
  shut_off: Size,
) -> Report {
  require start <= shut_off < curve.size

  spec release = windows.release else -1
  spec is_let_go = (every at in start..shut_off { curve[at].torque <= curve[shut_off].torque })
    and (every at in shut_off + 1..curve.size { curve[at].torque < curve[shut_off].torque })
    and every at in shut_off..curve.size {
      every other in start..curve.size { curve[other].angle - curve[at].angle <= release }
    }

  claim if jointwindow.is_sound(windows)
      and first_reaches_threshold(curve, windows, start)
      and is_let_go {
    succeeds
      and result.shut_off_sample == shut_off
      and if windows.gradient.chord is none {
        if is_good_bolt(curve[..shut_off + 1], windows, start)
            and keeps_torque(curve, windows, start, shut_off) {
          result.passed()
        }
      }
  }

  proof angles_stay_in_order(curve, start, shut_off)
  judge(curve, windows)
}

// With a chord, a bolt that never turns back, leaves no gap, keeps to the band and turns through
// the whole span, all up to shut-off, never fails the gradient. Nor does one
// that stops at the largest final angle instead.
pub fn passes_noisy_gradient_with_chord(
  curve: [Sample],
  windows: Spec,
  start: Size,
  shut_off: Size,
) -> Report {
  require shut_off < curve.size

  spec cut = curve[..shut_off + 1]
  spec span = windows.gradient.span
  spec chord = windows.gradient.chord else 0
  spec is_good = windows.gradient.chord is not none
    and jointwindow.is_sound(windows)
    and first_reaches_threshold(cut, windows, start)
    and cut[shut_off].angle - cut[start].angle >= min(span.max, windows.final_angle.max)
    and (every at in start + 1..cut.size { is_short_step(cut, span, start, chord, at) })
    and rises_over_chords(cut, windows, start, chord)

  claim if is_good {
    succeeds and if result.shut_off_sample == shut_off { result.gradient is :passed }
  }

  prove if is_good { jointwindow.has_gradient(cut, start, windows.gradient) } by {
    covers_two_chords(cut, windows.gradient, start, chord)
  }

  judge(curve, windows)
}

// Nobody is sent looking for a fault that isn't there. A gradient that's called too low or too high
// is outside the band, and between two samples in the span: the two that it names, a chord or more
// apart, or with no chord, the one that it names and the one before.
pub fn blames_only_a_bad_gradient(curve: [Sample], windows: Spec) -> Report {
  claim if succeeds
      and result.gradient is :failed(failure)
      and failure.reason is :too_low | :too_high {
    result.threshold_sample is some(start)
      and failure.sample is some(at)
      and if windows.gradient.chord is some(chord) {
        failure.measured_from is some(from)
          and leaves_band(curve, windows, start, from, at)
          and curve[from].angle + chord <= curve[at].angle
      } else {
        leaves_band(curve, windows, start, at - 1, at)
      }
  }

  judge(curve, windows)
}

// What a spec asks for is within reach

// A spec that a good bolt meets isn't refused as out of reach, unless that bolt's threshold sample
// overshot the final torque.
pub fn met_spec_is_not_out_of_reach(curve: [Sample], windows: Spec, start: Size) -> Report {
  spec is_good = is_good_bolt(curve, windows, start)

  claim if is_good { never (fails SpecError.span_past_angle) }
  claim if is_good and fails SpecError.threshold_above_torque {
    curve[start].torque > windows.final_torque.max
  }

  judge(curve, windows)
}

// In a spec that's accepted, a bolt that gets up to the largest final torque has reached the
// threshold.
pub fn threshold_is_within_reach(curve: [Sample], windows: Spec) -> Report {
  claim if succeeds and any sample in curve { sample.torque >= windows.final_torque.max } {
    result.threshold_sample is not none
  }

  judge(curve, windows)
}

// In a spec that's accepted, a bolt that's sampled at every angle, and shuts off at the largest
// final angle or later, has a gradient in the span.
pub fn span_is_within_reach(curve: [Sample], windows: Spec) -> Report {
  claim if succeeds
      and result.threshold_sample is some(start)
      and result.shut_off_sample is some(shut_off)
      and curve[shut_off].angle - curve[start].angle >= windows.final_angle.max
      and every at in start..curve.size { curve[at].angle == curve[start].angle + (at - start) } {
    turns_in_span(curve, windows, start)
      and result.gradient is not :failed(Failure { reason: :no_gradient, .. })
  }

  judge(curve, windows)
}

// Looking up a spec, and saving a result

// A joint is never judged by another joint's spec, or without one.
pub fn uses_the_joints_own_spec(specs: Map<Text, Spec>, curve: [Sample], joint_id: Str) -> Report {
  claim if specs.get(joint_id) is some(windows) {
    succeeds == jointwindow.is_sound(windows)
      and if succeeds { jointwindow.is_report_of(result, curve, windows) }
  } else {
    fails
  }

  evaluate(curve, joint_id, id => specs.get(id))
}

// A claim can't name the calls of a function parameter. So this port stands for a caller's lookup,
// and the proof has to allow for every answer that it could give.
pub port Lookup {
  find(id: Str) readonly -> Spec? fails LookupFailure
}

pub data LookupFailure { code: Int }

// Whatever the lookup answers, it's asked once, for this joint, and that answer alone decides.
pub fn asks_lookup_once_and_obeys_it(curve: [Sample], joint_id: Str) -> Report {
  claim Lookup.find.calls.size == 1
  claim before Lookup.find(id) { id == joint_id }
  claim every Lookup.find(_) returned answer {
    if answer is some(windows) {
      succeeds == jointwindow.is_sound(windows)
        and (if succeeds { jointwindow.is_report_of(result, curve, windows) })
        and if fails {
          fails SpecError(problem) and jointwindow.is_first_fault(windows, problem)
        }
    } else {
      fails SpecError.unknown_joint
    }
  }

  claim every Lookup.find(_) failed problem {
    fails LookupFailure(passed_on) and passed_on == problem
  }

  evaluate(curve, joint_id, id => Lookup.find(id))
}

// Nothing is lost when a result is saved.
pub proof fn saved_results_read_back(report: Report, problem: SpecError) {
  claim json.try_decode<Report>(json.encode(report)) == report
  claim json.try_decode<SpecError>(json.encode(problem)) == problem
}

// The terms that the promises are written in. They're kept apart from the package's own, so that
// one slip can't change both.

spec fn first_reaches_threshold(curve: [Sample], windows: Spec, start: Int) -> Bool {
  0 <= start < curve.size and every at in 0..=start {
    (curve[at].torque >= windows.threshold_torque) == (at == start)
  }
}

spec fn is_turned_within(curve: [Sample], start: Int, at: Int, limits: Limits) -> Bool {
  0 <= start <= at < curve.size
    and curve[start].angle + limits.min <= curve[at].angle <= curve[start].angle + limits.max
}

spec fn ends_within_angle(curve: [Sample], windows: Spec, start: Int) -> Bool {
  is_turned_within(curve, start, curve.size - 1, windows.final_angle)
}

spec fn is_never_overloaded(curve: [Sample], windows: Spec) -> Bool {
  every sample in curve { sample.torque <= windows.final_torque.max }
}

// Whether the torque keeps to the threshold or above, from any sample past the span up to
// `shut_off`.
spec fn keeps_torque(curve: [Sample], windows: Spec, start: Int, shut_off: Int) -> Bool {
  0 <= start <= shut_off < curve.size and every past in start..=shut_off {
    if curve[past].angle > curve[start].angle + windows.gradient.span.max {
      every at in past..=shut_off { curve[at].torque >= windows.threshold_torque }
    }
  }
}

spec fn turns_in_span(curve: [Sample], windows: Spec, start: Int) -> Bool {
  any to in 0..curve.size {
    any from in 0..to {
      is_turned_within(curve, start, from, windows.gradient.span)
        and is_turned_within(curve, start, to, windows.gradient.span)
        and curve[from].angle < curve[to].angle
    }
  }
}

spec fn rises_in_band(from: Sample, to: Sample, band: GradientBand) -> Bool {
  run = to.angle - from.angle
  run >= 0
    and run * band.rise.min <= (to.torque - from.torque) * band.per_angle <= run * band.rise.max
}

spec fn leaves_band(curve: [Sample], windows: Spec, start: Int, from: Int, to: Int) -> Bool {
  from < to
    and is_turned_within(curve, start, from, windows.gradient.span)
    and is_turned_within(curve, start, to, windows.gradient.span)
    and not rises_in_band(curve[from], curve[to], windows.gradient)
}

spec fn is_smooth_step(curve: [Sample], windows: Spec, start: Int, at: Int) -> Bool {
  span = windows.gradient.span
  0 < at < curve.size
    and curve[at].angle >= curve[at - 1].angle
    and if is_turned_within(curve, start, at - 1, span)
        and is_turned_within(curve, start, at, span) {
          rises_in_band(curve[at - 1], curve[at], windows.gradient)
        }
}

spec fn is_good_bolt(curve: [Sample], windows: Spec, start: Int) -> Bool {
  first_reaches_threshold(curve, windows, start)
    and windows.final_torque.min <= curve[curve.size - 1].torque <= windows.final_torque.max
    and ends_within_angle(curve, windows, start)
    and turns_in_span(curve, windows, start)
    and every at in start + 1..curve.size { is_smooth_step(curve, windows, start, at) }
}

// Whether the step that ends at sample `at` doesn't go back, and is no longer than a chord once
// it's cut to the span.
spec fn is_short_step(curve: [Sample], span: Limits, start: Int, chord: Int, at: Int) -> Bool {
  if not (0 <= start < at < curve.size) { return false }
  from = curve[at - 1].angle - curve[start].angle
  to = curve[at].angle - curve[start].angle
  from <= to and min(to, span.max) <= max(from, span.min) + chord
}

spec fn is_chord_apart(
  curve: [Sample],
  windows: Spec,
  start: Int,
  chord: Int,
  from: Int,
  to: Int,
) -> Bool {
  from < to
    and is_turned_within(curve, start, from, windows.gradient.span)
    and is_turned_within(curve, start, to, windows.gradient.span)
    and curve[to].angle - curve[from].angle >= chord
}

spec fn rises_over_chords(curve: [Sample], windows: Spec, start: Int, chord: Int) -> Bool {
  every to in 0..curve.size {
    every from in 0..to {
      if is_chord_apart(curve, windows, start, chord, from, to) {
        rises_in_band(curve[from], curve[to], windows.gradient)
      }
    }
  }
}

spec fn ends_good_gradient(
  curve: [Sample],
  windows: Spec,
  start: Int,
  chord: Int,
  at: Int,
) -> Bool {
  any other in 0..curve.size {
    (is_chord_apart(curve, windows, start, chord, other, at)
        and rises_in_band(curve[other], curve[at], windows.gradient))
      or (is_chord_apart(curve, windows, start, chord, at, other)
        and rises_in_band(curve[at], curve[other], windows.gradient))
  }
}
