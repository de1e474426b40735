// The gradient window with no chord. Turning back and chords have files of their own.
import jointwindow { GradientBand, Limits, Sample, Spec }
import ./helpers { failure, gradient_after_threshold, head_bolt, judge_points }

test "a gradient on a limit passes, and one beyond it by any amount fails" {
  expect gradient_after_threshold([(100, 1600), (400, each(2800, 4000))]) == :passed
  expect gradient_after_threshold([(100, 1600), (400, 2799)]) == failure(:too_low, 2)
  expect gradient_after_threshold([(100, 1600), (400, 4001)]) == failure(:too_high, 2)
}

test "a gradient that no decimal can hold is compared exactly" {
  band = GradientBand { ..head_bolt.gradient, rise: Limits { min: 1, max: 1 }, per_angle: 3 }
  third = Spec { ..head_bolt, gradient: band }
  expect gradient_after_threshold([(100, 2000), (106, 2002)], third) == :passed
  expect gradient_after_threshold([(100, 2000), (107, 2002)], third) == failure(:too_low, 2)
  expect gradient_after_threshold([(100, 2000), (105, 2002)], third) == failure(:too_high, 2)
}

test "a gradient is exact at the ends of an Int" {
  top = Int.max_value()
  band = GradientBand {
    span: Limits { min: 1, max: top },
    rise: Limits { min: top, max: top },
    per_angle: top,
  }

  windows = Spec { ..head_bolt, gradient: band }
  expect gradient_after_threshold([(1, 1), (top, top)], windows) == :passed
  expect gradient_after_threshold([(1, 0), (top, top)], windows) == failure(:too_high, 2)
  expect gradient_after_threshold([(1, top), (top, Int.min_value())], windows)
    == failure(:too_low, 2)
}

test "a slip fails at its first bad step, even if the span's average is in the band" {
  expect gradient_after_threshold([(100, 1600), (150, 1900), (200, 1800), (400, 3400)])
    == failure(:too_low, 3)
}

test "at a standing angle, only a repeated sample passes" {
  expect gradient_after_threshold([(100, 1600), (100, 1600), (200, 2200)]) == :passed
  expect gradient_after_threshold([(100, 1600), (100, 1601), (200, 2200)]) == failure(:too_high, 2)
  expect gradient_after_threshold([(100, 1600), (100, 1599), (200, 2200)]) == failure(:too_low, 2)
}

test "a fault deep in a curve of a million samples is named exactly" {
  size = 1_000_000
  var curve = List.filled_by(size, i => Sample { torque: 3 * i, angle: i })
  long = Spec {
    final_torque: Limits { min: 0, max: 3 * size },
    threshold_torque: 1000,
    final_angle: Limits { min: 0, max: size },
    gradient: GradientBand {
      span: Limits { min: 0, max: size },
      rise: Limits { min: 3, max: 3 },
      per_angle: 1,
    },
  }

  expect jointwindow.judge(curve, long).passed()
  curve[987_654].torque += 1
  expect jointwindow.judge(curve, long).gradient == failure(:too_high, 987_654)
}

// The span

test "a step across an end of the span isn't judged or interpolated" {
  expect gradient_after_threshold([(99, 9000), (101, 1606), (399, 3394), (401, 0)]) == :passed
}

test "the span is counted from the threshold, and takes no sample from before it" {
  points = [(5200, 0), (5000, 1000), (5100, 1600), (5400, 3400), (5500, 3401)]
  expect judge_points(points).gradient == :passed
}

test "a curve that ends inside the span is judged as far as it goes" {
  expect gradient_after_threshold([(100, 1600), (200, 2200)]) == :passed
}

test "two samples in the span are enough, however little of it they cover" {
  expect gradient_after_threshold([(100, 1600), (101, 1606), (401, 0)]) == :passed
}

test "a span with no gradient in it fails where the curve passed it or stopped" {
  expect gradient_after_threshold([each((99, 1594), (200, 2200)), (401, 3406), (500, 4000)])
    == failure(:no_gradient, 2)

  expect gradient_after_threshold([(200, 2200), (200, 2200)]) == failure(:no_gradient, 2)
  expect gradient_after_threshold([(50, 1300)]) == failure(:no_gradient, 1)
}

test "a sample on the span's end, or one before the threshold, isn't named as past the span" {
  expect judge_points([(900, 0), (0, 1000), (400, 3400), (401, 3406), (500, 4000)]).gradient
    == failure(:no_gradient, 3)
}
