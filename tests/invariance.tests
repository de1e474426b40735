// Changes to a generated curve that mustn't change its verdicts.
import jointwindow { GradientBand, Limits, Spec }
import ./helpers { Point, judge_points }

// Small numbers, so that generated samples often land on a limit or on each other.
type Small = Int where 0 <= it <= 6

const small = Spec {
  final_torque: Limits { min: 3, max: 5 },
  threshold_torque: 2,
  final_angle: Limits { min: 2, max: 4 },
  gradient: GradientBand {
    span: Limits { min: 1, max: 4 },
    rise: Limits { min: 1, max: 4 },
    per_angle: 2,
  },
}

test "neither the encoder's zero nor the run-down before the threshold changes a pass" (
  points: List<(Small, Small)>,
  zero: i32,
  run_down_angle: Int,
) {
  var curve = List<Point>(), moved: List<Point> = [(run_down_angle, 1)]
  for (angle, torque) in points {
    curve.push((angle, torque))
    moved.push((angle + zero, torque))
  }

  plain = judge_points(curve, small)
  report = judge_points(moved, small)
  expect report.threshold_sample == plain.threshold_sample.map(at => at + 1)
  expect (report.torque is :passed) == (plain.torque is :passed)
  expect (report.angle is :passed) == (plain.angle is :passed)
  expect (report.gradient is :passed) == (plain.gradient is :passed)
}

test "torque outside the span never changes the gradient's verdict" (
  points: List<(Small, Small)>,
  other_torque: Int,
) {
  // The threshold is at sample 0 in both curves, so each angle is already counted from it.
  var curve: List<Point> = [(0, small.threshold_torque)], changed = copy curve
  for (angle, torque) in points {
    is_inside = small.gradient.span.min <= angle <= small.gradient.span.max
    curve.push((angle, torque))
    changed.push((angle, if is_inside { torque } else { other_torque }))
  }

  expect judge_points(changed, small).gradient == judge_points(curve, small).gradient
}
