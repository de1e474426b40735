// The gradient window with a chord: noise, the gradients that are taken, and gaps.
import ./helpers {
  Point, failure, gradient_after_threshold, head_bolt, judge_points, steady, steady_with,
  with_chord, with_span,
}
import jointwindow { GradientBand, Limits, Spec, Verdict }
import random

// The gradient's verdict, with a chord of 50.
fn gradient_over_chord(points: [Point], windows: Spec = head_bolt) -> Verdict {
  judge_points(points, with_chord(50, windows)).gradient
}

test "a gradient over a chord passes on a limit, and fails beyond it with both of its samples" {
  expect judge_points(steady_with(3, [(200, 2300)]), with_chord(50)).passed()

  report = judge_points(steady_with(3, [(200, 2301)]), with_chord(50))
  expect report.gradient == failure(:too_high, 4, measured_from: 2)
  expect not report.passed()
}

test "a gradient over a chord is exact at the ends of an Int" {
  top = Int.max_value()
  step = top / 4
  band = GradientBand {
    span: Limits { min: 1, max: top },
    rise: Limits { min: top, max: top },
    per_angle: top,
    chord: step,
  }

  windows = Spec { ..head_bolt, final_angle: Limits { min: 0, max: top }, gradient: band }
  begun = [(1, 1), (1 + step, 1 + step)]
  end = 1 + 2 * step
  expect gradient_after_threshold(begun + [(end, end)], windows) == :passed
  expect gradient_after_threshold(begun + [(end, end + 1)], windows)
    == failure(:too_high, 3, measured_from: 2)

  expect gradient_after_threshold(begun + [(end, Int.min_value())], windows)
    == failure(:too_low, 3, measured_from: 2)
}

test "a gradient is taken from every sample a chord or more back, and not just the nearest" {
  expect gradient_over_chord(steady_with(3, [(240, 2260)]))
    == failure(:too_high, 6, measured_from: 4)
}

test "of several bad gradients that end at a sample, the latest to start is named" {
  expect gradient_over_chord(steady_with(1, [(100, 1490), (100, 1710)]))
    == failure(:too_low, 4, measured_from: 3)

  expect gradient_over_chord(steady_with(1, [(100, 1710), (100, 1490)]))
    == failure(:too_high, 4, measured_from: 3)
}

test "the span has to be measured over two chords" {
  begun = [(0, 1000), (410, 3460), (460, 3760)]
  expect judge_points(begun + [(510, 4060)], with_chord(50, with_span(400, 900))).passed()
  expect gradient_over_chord(begun + [(509, 4054)], with_span(400, 900)) == failure(:no_gradient, 3)
}

// Gaps

test "a step through more than a chord of the span is a gap, but only with a chord" {
  sparse = [(0, 1000), (100, 1600), (101, 1606), (600, 4600)]
  expect gradient_over_chord(sparse) == failure(:gap, 3)
  expect judge_points(sparse).passed()
}

test "only the part of a step that's within the span counts toward a gap" {
  expect gradient_over_chord([(0, 1000), (151, 1906), (200, 2200), (600, 4600)]) == failure(:gap, 1)

  inner = steady.filter(((angle, _)) => angle != 100 and angle != 400)
  expect judge_points(inner, with_chord(50)).passed()
}

test "a step over the whole span is a gap, unless it ends at the threshold sample" {
  expect gradient_over_chord([(0, 1000), (600, 4600)]) == failure(:gap, 1)
  expect gradient_over_chord([(-600, 0), (0, 1000)], with_span(0, 400)) == failure(:no_gradient, 1)
}

test "a bad gradient is named before a gap at the same sample, and after an earlier one" {
  expect gradient_over_chord([(0, 1000), (100, 1600), (200, 1900), (600, 4600)])
    == failure(:too_low, 2, measured_from: 1)

  expect gradient_over_chord([(0, 1000), (100, 1600), (200, 2200), (250, 0), (240, 0)])
    == failure(:gap, 2)
}

// Noise

test "noise between samples that are closer than a chord doesn't fail a bolt" {
  noisy = steady_with(3, [(200, 2210), (201, 2195)])
  expect judge_points(steady, with_chord(50)).passed()
  expect judge_points(noisy, with_chord(50)).passed()
  expect judge_points(noisy).gradient == failure(:too_high, 4)
}

test "a chord clears the noise on a finely sampled curve, and still finds a dip in it" {
  var points = List.filled_by(121, i => (5 * i, 1000 + 30 * i + i % 2 * 20))
  expect judge_points(points).gradient == failure(:too_high, 21)
  expect gradient_over_chord(points) == :passed

  points[60].1 -= 150
  expect gradient_over_chord(points) == failure(:too_low, 60, measured_from: 50)
}

test "200 good bolts with 0.1 Nm of noise all pass with a chord of a degree or more" (seed: Int) {
  var rng = random.new(seed)
  for _ in 0..200 {
    points = List.filled_by(121, i => (5 * i, 1000 + 30 * i + rng.below(21) - 10))
    expect not judge_points(points).passed()
    for chord in [10, 50, 75] { expect judge_points(points, with_chord(chord)).passed() }
  }
}

// Whether the gradient passes with a chord of 50, given the torque gained at each tenth of a
// degree.
fn is_hidden(gained: pure fn(Int) -> Int) -> Bool {
  gradient_over_chord(List.filled_by(601, angle => (angle, 1000 + gained(angle)))) is :passed
}

test "a chord hides just the faults that the README says" {
  (more, hides) = each((0, true), (1, false))
  jump = each(-1, 1) * (100 + more)
  expect is_hidden(angle => 6 * angle + if angle == 250 { jump } else { 0 }) == hides
  expect is_hidden(angle => 6 * angle + if angle >= 250 { jump } else { 0 }) == hides
  expect is_hidden(angle => 6 * (angle - (angle - 250).clamp(0, 16 + more))) == hides
  expect is_hidden(angle => 8 * angle - if angle >= 250 { 200 + more } else { 0 }) == hides
}
