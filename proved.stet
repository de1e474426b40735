// What must never happen on the line, in a quality engineer's terms and by the public calls alone.
// This file is only here for its proofs, and the package's users can't import it.
import json
import ./jointwindow {
  Failure, GradientBand, Limits, Report, Sample, Spec, SpecError, evaluate, judge,
}

// A bolt that's loose, overtightened or never snug isn't let through. With a release, what's said
// here of a spec with none holds up to shut-off, which `judge_at_shut_off` claims.
pub fn is_let_through(curve: [Sample], windows: Spec) -> Bool {
  claim if succeeds and result and windows.release is none {
    curve.last() is some(last)
      and windows.final_torque.min <= last.torque <= windows.final_torque.max
  }

  claim if succeeds and result {
    any sample in curve { sample.torque >= windows.threshold_torque }
  }

  // Nor is one that turned too little or too far after it was snug, or whose gradient wasn't seen.
  claim if succeeds and result {
    every snug in 0..curve.size {
      if is_first_snug(curve, windows, snug) {
        turns_in_span(curve, windows, snug)
          and if windows.release is none { ends_within_angle(curve, windows, snug) }
      }
    }
  }

  // Nor is one that was turned back through any angle in the span, whatever was sampled.
  claim if succeeds and result and windows.release is none {
    every snug in 0..curve.size {
      every at in snug + 1..curve.size {
        if is_first_snug(curve, windows, snug) and curve[at].angle < curve[at - 1].angle {
          curve[at - 1].angle < curve[snug].angle + windows.gradient.span.min
            or curve[at].angle > curve[snug].angle + windows.gradient.span.max
        }
      }
    }
  }

  // Nor, with a chord, is one that turned through more than a chord of the span unseen.
  claim if succeeds
      and result
      and windows.release is none
      and windows.gradient.chord is some(chord) {
    every snug in 0..curve.size {
      every at in snug + 1..curve.size {
        if is_first_snug(curve, windows, snug) and curve[at - 1].angle <= curve[at].angle {
          is_short_step(curve, windows.gradient.span, snug, chord, at)
        }
      }
    }
  }

  judge(curve, windows).passed()
}

// A bolt that was ever overloaded, or was turned too far before shut-off, isn't let through,
// however it ended.
pub fn judge_overload(curve: [Sample], windows: Spec) -> Report {
  claim if succeeds and result.passed() { is_never_overloaded(curve, windows) }
  claim if succeeds and result.passed() {
    result.threshold_sample is some(snug)
      and result.shut_off_sample is some(stop)
      and every at in snug..=stop {
        curve[at].angle <= curve[snug].angle + windows.final_angle.max
      }
  }

  judge(curve, windows)
}

spec fn is_never_overloaded(curve: [Sample], windows: Spec) -> Bool {
  every sample in curve { sample.torque <= windows.final_torque.max }
}

// No release hides a bolt that spun on or was backed right off. One that's let through never turned
// more than a quarter past its largest final angle, or went back that far from shut-off.
pub fn judge_spinning(curve: [Sample], windows: Spec) -> Report {
  spec largest = windows.final_angle.max

  claim if succeeds and result.passed() {
    result.threshold_sample is some(snug)
      and result.shut_off_sample is some(stop)
      and (every at in snug..curve.size {
        4 * (curve[at].angle - curve[snug].angle) <= 5 * largest
      })
      and every at in stop..curve.size { 4 * (curve[stop].angle - curve[at].angle) <= largest }
  }

  judge(curve, windows)
}

// A bolt that came loose once it had been past the span isn't let through, however it was tightened
// again before shut-off.
pub fn judge_loosening(curve: [Sample], windows: Spec) -> Report {
  claim if succeeds and result.passed() {
    result.threshold_sample is some(snug)
      and result.shut_off_sample is some(stop)
      and stays_snug(curve, windows, snug, stop)
  }

  judge(curve, windows)
}

// Whether the torque keeps to the threshold or above, from any sample past the span up to `stop`.
spec fn stays_snug(curve: [Sample], windows: Spec, snug: Int, stop: Int) -> Bool {
  0 <= snug <= stop < curve.size and every past in snug..=stop {
    if curve[past].angle > curve[snug].angle + windows.gradient.span.max {
      every at in past..=stop { curve[at].torque >= windows.threshold_torque }
    }
  }
}

// Final torque and final angle are read at the same sample, and no later sample has more torque.
pub fn judge_at_shut_off(curve: [Sample], windows: Spec) -> Report {
  claim if succeeds { (result.shut_off_sample is none) == (curve.size == 0) }
  claim if succeeds and result.shut_off_sample is some(stop) {
    stop < curve.size
      and (result.torque is :passed)
        == (curve[stop].torque >= windows.final_torque.min
          and is_never_overloaded(curve, windows)
          and if result.threshold_sample is some(snug) { stays_snug(curve, windows, snug, stop) })
      and (result.angle is :passed)
        == (result.threshold_sample is some(snug)
          and is_turned_within(curve, snug, stop, windows.final_angle)
          and every at in snug..stop {
            curve[at].angle <= curve[snug].angle + windows.final_angle.max
          })
      and every at in stop..curve.size { curve[at].torque <= curve[stop].torque }
  }

  // Nothing is cut off without a release, and nothing that's further than it from shut-off.
  claim if succeeds and result.shut_off_sample is some(stop) {
    every at in stop + 1..curve.size {
      windows.release is some(release)
        and -release <= curve[at].angle - curve[stop].angle <= release
    }
  }

  // No bolt passes that was turned back through any angle in the span before shut-off.
  claim if succeeds
      and result.passed()
      and result.threshold_sample is some(snug)
      and result.shut_off_sample is some(stop) {
    every at in snug + 1..=stop {
      if curve[at].angle < curve[at - 1].angle {
        curve[at - 1].angle < curve[snug].angle + windows.gradient.span.min
          or curve[at].angle > curve[snug].angle + windows.gradient.span.max
      }
    }
  }

  // With a chord, no bolt passes that turned through more than one of the span unseen.
  claim if succeeds
      and result.passed()
      and windows.gradient.chord is some(chord)
      and result.threshold_sample is some(snug)
      and result.shut_off_sample is some(stop) {
    every at in snug + 1..=stop {
      if curve[at - 1].angle <= curve[at].angle {
        is_short_step(curve, windows.gradient.span, snug, chord, at)
      }
    }
  }

  judge(curve, windows)
}

// Nothing after shut-off is judged. A station gets the same report if it cuts the curve there by
// hand, and states no release.
pub fn judge_as_if_cut(curve: [Sample], windows: Spec) -> Bool {
  claim if jointwindow.is_sound(windows) { succeeds and result }

  report = judge(curve, windows)
  stop = report.shut_off_sample else return curve.is_empty()
  report == judge(curve[..stop + 1], Spec { ..windows, release: none })
}

// A good bolt isn't scrapped for being recorded as the tool lets go, at sample `stop`, so long as
// that's within the release. It may be in the span.
pub fn judge_released_bolt(curve: [Sample], windows: Spec, snug: Size, stop: Size) -> Report {
  require snug <= stop < curve.size

  spec release = windows.release else -1
  spec is_let_go = (every at in snug..stop { curve[at].torque <= curve[stop].torque })
    and (every at in stop + 1..curve.size { curve[at].torque < curve[stop].torque })
    and every at in stop..curve.size {
      every other in snug..curve.size { curve[other].angle - curve[at].angle <= release }
    }

  claim if jointwindow.is_sound(windows) and is_first_snug(curve, windows, snug) and is_let_go {
    succeeds
      and result.shut_off_sample == stop
      and if windows.gradient.chord is none {
        if is_good_bolt(curve[..stop + 1], windows, snug)
            and stays_snug(curve, windows, snug, stop) {
          result.passed()
        }
      }
  }

  proof stays_between(curve, snug, stop)
  judge(curve, windows)
}

// A good bolt isn't scrapped, whatever it did before it was snug, and however its torque rose or
// fell outside the span, so long as it was never overloaded and never came loose.
pub fn judge_good_bolt(curve: [Sample], windows: Spec, snug: Size) -> Report {
  spec is_good = is_good_bolt(curve, windows, snug)

  claim if is_good
      and is_never_overloaded(curve, windows)
      and stays_snug(curve, windows, snug, curve.size - 1)
      and windows.gradient.chord is none
      and windows.release is none
      and jointwindow.is_sound(windows) {
    succeeds and result.passed()
  }

  // Nor is its spec called out of reach, unless the snug sample overshot the final torque.
  claim if is_good { never (fails SpecError.span_past_angle) }
  claim if is_good and fails SpecError.threshold_above_torque {
    curve[snug].torque > windows.final_torque.max
  }

  // It never turns back, so it's never past the angle that it ends at.
  proof if is_good { stays_between(curve, snug, curve.size - 1) }
  judge(curve, windows)
}

spec fn is_good_bolt(curve: [Sample], windows: Spec, snug: Int) -> Bool {
  is_first_snug(curve, windows, snug)
    and windows.final_torque.min <= curve[curve.size - 1].torque <= windows.final_torque.max
    and ends_within_angle(curve, windows, snug)
    and turns_in_span(curve, windows, snug)
    and every at in snug + 1..curve.size { is_smooth_step(curve, windows, snug, at) }
}

// With a chord, a bolt that never turns back, leaves no gap, keeps to the band and turns through
// the whole span, all up to shut-off at sample `stop`, never fails the gradient. Nor does one that
// stops at the largest final angle instead.
pub fn judge_noisy_bolt(curve: [Sample], windows: Spec, snug: Size, stop: Size) -> Report {
  require stop < curve.size

  spec cut = curve[..stop + 1]
  spec span = windows.gradient.span
  spec chord = windows.gradient.chord else 0
  spec is_good = windows.gradient.chord is not none
    and jointwindow.is_sound(windows)
    and is_first_snug(cut, windows, snug)
    and cut[stop].angle - cut[snug].angle >= min(span.max, windows.final_angle.max)
    and (every at in snug + 1..cut.size { is_short_step(cut, span, snug, chord, at) })
    and rises_over_chords(cut, windows, snug, chord)

  claim if is_good {
    succeeds and if result.shut_off_sample == stop { result.gradient is :passed }
  }

  prove if is_good { jointwindow.has_gradient(cut, snug, windows.gradient) } by {
    covers_two_chords(cut, windows.gradient, snug, chord)
  }

  judge(curve, windows)
}

// There's a sample in the span's first chord and one in its fourth.
proof fn covers_two_chords(curve: [Sample], band: GradientBand, snug: Int, chord: Int) {
  require 0 <= snug < curve.size and band.chord == chord and chord >= 1
  require 0 <= band.span.min and band.span.min + 4 * chord <= band.span.max
  require curve[curve.size - 1].angle - curve[snug].angle >= band.span.min + 4 * chord
  require every at in snug + 1..curve.size { is_short_step(curve, band.span, snug, chord, at) }

  claim jointwindow.has_gradient(curve, snug, band)

  early = first_at_angle(curve, snug, curve[snug].angle + band.span.min)
  late = first_at_angle(curve, snug, curve[snug].angle + band.span.min + 3 * chord)
  prove early == snug or is_short_step(curve, band.span, snug, chord, early)
  prove is_short_step(curve, band.span, snug, chord, late)
  prove early < late and curve[early].angle + 2 * chord <= curve[late].angle
  prove jointwindow.is_in_span(curve, snug, band.span, early)
  prove jointwindow.is_in_span(curve, snug, band.span, late)
}

// The first sample from `from` on that has got to the angle, or else the curve's size.
spec fn first_at_angle(curve: [Sample], from: Int, angle: Int) -> Int {
  require 0 <= from <= curve.size
  decreases curve.size - from

  claim from <= result <= curve.size and every at in from..result { curve[at].angle < angle }
  claim result == curve.size or curve[result].angle >= angle

  if from == curve.size or curve[from].angle >= angle { return from }
  first_at_angle(curve, from + 1, angle)
}

// It doesn't go back, and it's no longer than a chord once it's cut to the span.
spec fn is_short_step(curve: [Sample], span: Limits, snug: Int, chord: Int, at: Int) -> Bool {
  if not (0 <= snug < at < curve.size) { return false }
  from = curve[at - 1].angle - curve[snug].angle
  to = curve[at].angle - curve[snug].angle
  from <= to and min(to, span.max) <= max(from, span.min) + chord
}

spec fn rises_over_chords(curve: [Sample], windows: Spec, snug: Int, chord: Int) -> Bool {
  every to in 0..curve.size {
    every from in 0..to {
      if is_chord_apart(curve, windows, snug, chord, from, to) {
        rises_in_band(curve[from], curve[to], windows.gradient)
      }
    }
  }
}

spec fn is_chord_apart(
  curve: [Sample],
  windows: Spec,
  snug: Int,
  chord: Int,
  from: Int,
  to: Int,
) -> Bool {
  from < to
    and is_turned_within(curve, snug, from, windows.gradient.span)
    and is_turned_within(curve, snug, to, windows.gradient.span)
    and curve[to].angle - curve[from].angle >= chord
}

// In a joint that passes with a chord, no sample in the span goes unjudged, up to shut-off: it's
// one end of a gradient over a chord or more, which is in the band.
pub fn judge_sample(curve: [Sample], windows: Spec, at: Size) -> Report {
  claim if succeeds
      and result.passed()
      and windows.gradient.chord is some(chord)
      and result.threshold_sample is some(snug)
      and result.shut_off_sample is some(stop)
      and at <= stop
      and is_turned_within(curve, snug, at, windows.gradient.span) {
    ends_good_gradient(curve[..stop + 1], windows, snug, chord, at)
  }

  report = judge(curve, windows)
  spec start = report.threshold_sample else 0
  spec length = windows.gradient.chord else 0
  spec count = if report.shut_off_sample is some(stop) { stop + 1 } else { 0 }
  proof is_far_from_an_end(curve[..count], windows, start, length, at)
  report
}

spec fn ends_good_gradient(curve: [Sample], windows: Spec, snug: Int, chord: Int, at: Int) -> Bool {
  any other in 0..curve.size {
    (is_chord_apart(curve, windows, snug, chord, other, at)
        and rises_in_band(curve[other], curve[at], windows.gradient))
      or (is_chord_apart(curve, windows, snug, chord, at, other)
        and rises_in_band(curve[at], curve[other], windows.gradient))
  }
}

// Any sample in the span is a chord or more from one of the two that are two chords apart.
proof fn is_far_from_an_end(curve: [Sample], windows: Spec, snug: Int, chord: Int, at: Int) {
  spec is_passed = windows.gradient.chord == chord
    and chord >= 1
    and is_turned_within(curve, snug, at, windows.gradient.span)
    and jointwindow.keeps_to_band(curve, snug, windows.gradient, curve.size)
    and jointwindow.has_gradient(curve, snug, windows.gradient)

  claim if is_passed { ends_good_gradient(curve, windows, snug, chord, at) }

  if not is_passed { return }
  prove every to in 0..curve.size {
    every from in 0..to {
      if is_chord_apart(curve, windows, snug, 2 * chord, from, to) {
        ends_good_gradient(curve, windows, snug, chord, at)
      }
    }
  } by {
    // The angle never goes back between this sample and either end.
    stays_between(curve, min(from, at), max(from, at))
    stays_between(curve, min(to, at), max(to, at))
    prove is_chord_apart(curve, windows, snug, chord, from, at)
      or is_chord_apart(curve, windows, snug, chord, at, to)
  }
}

// A bolt isn't blamed for missing what its spec puts out of reach.
pub fn judge_fully_tightened(curve: [Sample], windows: Spec) -> Report {
  // One that gets up to the largest final torque has reached the threshold.
  claim if succeeds and any sample in curve { sample.torque >= windows.final_torque.max } {
    result.threshold_sample is not none
  }

  // One that's sampled at every angle, and shuts off at the largest final angle or later, has a
  // gradient in the span.
  claim if succeeds
      and result.threshold_sample is some(snug)
      and result.shut_off_sample is some(stop)
      and curve[stop].angle - curve[snug].angle >= windows.final_angle.max
      and every at in snug..curve.size { curve[at].angle == curve[snug].angle + (at - snug) } {
    turns_in_span(curve, windows, snug)
      and result.gradient is not :failed(Failure { reason: :no_gradient, .. })
  }

  judge(curve, windows)
}

spec fn is_first_snug(curve: [Sample], windows: Spec, snug: Int) -> Bool {
  0 <= snug < curve.size and every at in 0..=snug {
    (curve[at].torque >= windows.threshold_torque) == (at == snug)
  }
}

spec fn ends_within_angle(curve: [Sample], windows: Spec, snug: Int) -> Bool {
  is_turned_within(curve, snug, curve.size - 1, windows.final_angle)
}

spec fn turns_in_span(curve: [Sample], windows: Spec, snug: Int) -> Bool {
  any to in 0..curve.size {
    any from in 0..to {
      is_turned_within(curve, snug, from, windows.gradient.span)
        and is_turned_within(curve, snug, to, windows.gradient.span)
        and curve[from].angle < curve[to].angle
    }
  }
}

spec fn is_smooth_step(curve: [Sample], windows: Spec, snug: Int, at: Int) -> Bool {
  span = windows.gradient.span
  0 < at < curve.size
    and curve[at].angle >= curve[at - 1].angle
    and if is_turned_within(curve, snug, at - 1, span) and is_turned_within(curve, snug, at, span) {
      rises_in_band(curve[at - 1], curve[at], windows.gradient)
    }
}

spec fn is_turned_within(curve: [Sample], snug: Int, at: Int, limits: Limits) -> Bool {
  0 <= snug <= at < curve.size
    and curve[snug].angle + limits.min <= curve[at].angle <= curve[snug].angle + limits.max
}

// In a joint that passed, the gradient between any two samples in the span is in the band, however
// far apart they are, up to shut-off, unless they're closer than a chord.
// This says nothing of a step into the first of them, or out of the last.
pub fn judge_stretch(curve: [Sample], windows: Spec, from: Size, to: Size) -> Report {
  require from < to < curve.size

  spec band = windows.gradient

  claim if succeeds
      and result.passed()
      and result.threshold_sample is some(start)
      and result.shut_off_sample is some(stop)
      and start <= from
      and to <= stop {
    if band.span.min <= curve[from].angle - curve[start].angle <= band.span.max
        and band.span.min <= curve[to].angle - curve[start].angle <= band.span.max {
      (band.chord is some(chord) and 0 <= curve[to].angle - curve[from].angle < chord)
        or rises_in_band(curve[from], curve[to], band)
    }
  }

  report = judge(curve, windows)
  proof stays_between(curve, from, to)
  proof steps_add_up(curve, band, from, to)
  report
}

spec fn rises_in_band(from: Sample, to: Sample, band: GradientBand) -> Bool {
  run = to.angle - from.angle
  run >= 0
    and run * band.rise.min <= (to.torque - from.torque) * band.per_angle <= run * band.rise.max
}

// A bolt that doesn't turn back between two samples in the span can't have left it.
proof fn stays_between(curve: [Sample], from: Int, to: Int) {
  require 0 <= from <= to < curve.size

  claim if every at in from + 1..to + 1 { curve[at - 1].angle <= curve[at].angle } {
    every at in from..to + 1 { curve[from].angle <= curve[at].angle <= curve[to].angle }
  }

  if from < to { stays_between(curve, from, to - 1) }
}

proof fn steps_add_up(curve: [Sample], band: GradientBand, from: Int, to: Int) {
  require 0 <= from <= to < curve.size

  claim if every at in from + 1..to + 1 { rises_in_band(curve[at - 1], curve[at], band) } {
    rises_in_band(curve[from], curve[to], band)
  }

  if from < to { steps_add_up(curve, band, from, to - 1) }
}

// Nobody is sent looking for a fault that isn't there. A gradient that's called too low or too high
// is outside the band, and between two samples in the span: the two that it names, a chord or more
// apart, or with no chord, the one that it names and the one before.
pub fn blame_gradient(curve: [Sample], windows: Spec) -> Report {
  claim if succeeds
      and result.gradient is :failed(failure)
      and failure.reason is :too_low | :too_high {
    result.threshold_sample is some(snug)
      and failure.sample is some(at)
      and if windows.gradient.chord is some(chord) {
        failure.measured_from is some(from)
          and leaves_band(curve, windows, snug, from, at)
          and curve[from].angle + chord <= curve[at].angle
      } else {
        leaves_band(curve, windows, snug, at - 1, at)
      }
  }

  judge(curve, windows)
}

spec fn leaves_band(curve: [Sample], windows: Spec, snug: Int, from: Int, to: Int) -> Bool {
  from < to
    and is_turned_within(curve, snug, from, windows.gradient.span)
    and is_turned_within(curve, snug, to, windows.gradient.span)
    and not rises_in_band(curve[from], curve[to], windows.gradient)
}

// A joint is never judged by another joint's spec, or without one.
pub fn evaluate_in(specs: Map<Text, Spec>, curve: [Sample], joint_id: Str) -> Report {
  claim if specs.get(joint_id) is some(windows) {
    succeeds == jointwindow.is_sound(windows)
      and if succeeds { jointwindow.is_report_of(result, curve, windows) }
  } else {
    fails
  }

  evaluate(curve, joint_id, id => specs.get(id))
}

// A claim can't name the calls of a function parameter. So this port stands for a caller's lookup,
// and the proof has to allow for every answer that it could give.
pub port Lookup {
  find(id: Str) readonly -> Spec? fails LookupFailure
}

pub data LookupFailure { code: Int }

// Whatever the lookup answers, it's asked once, for this joint, and that answer alone decides.
pub fn evaluate_by_port(curve: [Sample], joint_id: Str) -> Report {
  claim Lookup.find.calls.size == 1
  claim before Lookup.find(id) { id == joint_id }
  claim every Lookup.find(_) returned answer {
    if answer is some(windows) {
      succeeds == jointwindow.is_sound(windows)
        and (if succeeds { jointwindow.is_report_of(result, curve, windows) })
        and if fails {
          fails SpecError(problem) and jointwindow.is_first_fault(windows, problem)
        }
    } else {
      fails SpecError.unknown_joint
    }
  }

  claim every Lookup.find(_) failed problem {
    fails LookupFailure(passed_on) and passed_on == problem
  }

  evaluate(curve, joint_id, id => Lookup.find(id))
}

// Nothing is lost when a result is saved.
pub proof fn reads_back(report: Report, problem: SpecError) {
  claim json.try_decode<Report>(json.encode(report)) == report
  claim json.try_decode<SpecError>(json.encode(problem)) == problem
}
