// Which specs are refused, and for which of their faults.
import ./helpers {
  curve_of, head_bolt, judge_points, to_shut_off, with_chord, with_largest_angle, with_release,
  with_span,
}
import jointwindow { GradientBand, Limits, Spec, SpecError }

// Why the spec is refused, or none. `check`, `judge` and `evaluate` all have to agree, with a good
// curve and with an empty one.
fn refusal(windows: Spec) -> SpecError? {
  var checked: SpecError? = none
  windows.check() catch e { checked = e }
  for curve in [curve_of(to_shut_off), curve_of([])] {
    var judged: SpecError? = none, evaluated: SpecError? = none
    _ = jointwindow.judge(curve, windows) catch e { judged = e }
    _ = jointwindow.evaluate(curve, "head-1", _ => windows) catch e { evaluated = e }
    expect judged == checked and evaluated == checked
  }

  checked
}

const crossed = Limits { min: 11, max: 10 }

test "a caller can check a spec before any bolt is tightened" {
  expect head_bolt.check() succeeds
  expect Spec {
    ..head_bolt,
    final_angle: Limits { min: 700, max: 500 },
  }.check() fails SpecError.angle_limits
}

test "a window that makes no sense is refused, and not blamed on the bolt" {
  band = head_bolt.gradient
  expect refusal(Spec { ..head_bolt, final_torque: crossed }) == :torque_limits
  expect refusal(Spec { ..head_bolt, final_angle: crossed }) == :angle_limits
  expect refusal(with_span(each(11, 10, -1), 10)) == :gradient_span
  expect refusal(Spec { ..head_bolt, gradient: GradientBand { ..band, rise: crossed } })
    == :gradient_rise

  per_angle = each(0, -10)
  expect refusal(Spec { ..head_bolt, gradient: GradientBand { ..band, per_angle } })
    == :gradient_per_angle
}

test "the narrowest windows are accepted" {
  point = Limits { min: 7, max: 7 }
  gradient = GradientBand { span: Limits { min: 0, max: 1 }, rise: point, per_angle: 1 }
  expect refusal(Spec { final_torque: point, threshold_torque: 7, final_angle: point, gradient })
    is none
}

test "a span that starts at or past the largest final angle is refused" {
  expect refusal(each(with_span(700, 800), with_span(1000, 4000))) == :span_past_angle
}

test "a span that starts just short of the largest final angle can be met" {
  expect refusal(with_span(699, 800)) is none
  expect judge_points([(0, 1000), (699, 4594), (700, 4600)], with_span(699, 800)).passed()
}

test "a threshold above the largest final torque is refused" {
  expect refusal(Spec { ..head_bolt, threshold_torque: 5000 }) is none
  expect refusal(Spec { ..head_bolt, threshold_torque: each(5001, 10000) })
    == :threshold_above_torque
}

test "a chord below 1 is refused" {
  expect refusal(with_chord(1)) is none
  expect refusal(with_chord(each(0, -1, Int.min_value()))) == :chord_too_short
}

test "four chords have to fit in the span, up to the largest final angle" {
  windows = each(head_bolt, with_span(400, 900))
  expect refusal(with_chord(75, windows)) is none
  expect refusal(with_chord(each(76, Int.max_value()), windows)) == :chord_too_long
}

test "a release below 0 is refused" {
  expect refusal(with_release(each(0, 30))) is none
  expect refusal(with_release(each(-1, Int.min_value()))) == :negative_release
}

test "four releases have to fit in the largest final angle" {
  windows = with_largest_angle(each(700, 702))
  expect refusal(with_release(175, windows)) is none
  expect refusal(with_release(each(176, 3600, Int.max_value()), windows)) == :release_too_long

  longest = Int.max_value() / 4
  expect refusal(with_release(longest, with_largest_angle(4 * longest))) is none
}

test "a release that would hide a thread that stripped and spun a whole turn is refused" {
  expect judge_points(
    to_shut_off + [(1000, 300), (4200, 0)],
    with_release(3600),
  ) fails SpecError.release_too_long
}

test "a spec with several faults is refused for the first, until each is mended in turn" {
  var windows = Spec {
    final_torque: crossed,
    threshold_torque: 5001,
    final_angle: crossed,
    gradient: GradientBand { span: crossed, rise: crossed, per_angle: 0, chord: 0 },
    release: -1,
  }

  expect refusal(windows) == :torque_limits
  windows.final_torque = head_bolt.final_torque
  expect refusal(windows) == :angle_limits
  windows.final_angle = head_bolt.final_angle
  expect refusal(windows) == :gradient_span
  windows.gradient.span = Limits { min: 700, max: 800 }
  expect refusal(windows) == :gradient_rise
  windows.gradient.rise = head_bolt.gradient.rise
  expect refusal(windows) == :gradient_per_angle
  windows.gradient.per_angle = head_bolt.gradient.per_angle
  expect refusal(windows) == :span_past_angle
  windows.gradient.span = head_bolt.gradient.span
  expect refusal(windows) == :threshold_above_torque
  windows.threshold_torque = head_bolt.threshold_torque
  expect refusal(windows) == :chord_too_short
  windows.gradient.chord = 76
  expect refusal(windows) == :chord_too_long
  windows.gradient.chord = 75
  expect refusal(windows) == :negative_release
  windows.release = 176
  expect refusal(windows) == :release_too_long
  windows.release = each(0, 175)
  expect refusal(windows) is none
}

test "a late span is named before a high threshold, and after a bad per_angle" {
  var windows = Spec { ..with_span(700, 800), threshold_torque: 5001 }
  expect refusal(windows) == :span_past_angle
  windows.gradient.per_angle = 0
  expect refusal(windows) == :gradient_per_angle
}

test "a short chord is named after a high threshold, and before a bad release" {
  expect refusal(with_chord(0, Spec { ..head_bolt, threshold_torque: 5001 }))
    == :threshold_above_torque

  expect refusal(with_release(each(-1, 176), with_chord(0))) == :chord_too_short
}
