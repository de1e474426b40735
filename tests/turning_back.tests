// Which steps back fail the gradient, up to shut-off. Those after it are in release.tests.
import ./helpers {
  failure, gradient_after_threshold, judge_points, steady_with, to_span_end, with_chord,
  with_release, with_span,
}

test "turning back in the span fails, even along a good gradient" {
  expect gradient_after_threshold([(100, 1600), (200, 2200), (150, 1900)])
    == failure(:turned_back, 3)
}

test "a step back out of the span fails, whether or not the curve comes into the span again" {
  backed_out = [(0, 1000), (100, 1600), (200, 2200), (50, 0)]
  expect judge_points(backed_out + [each((400, 3400), (401, 3406))]).gradient
    == failure(:turned_back, 3)

  report = judge_points(backed_out + [(600, 4600)])
  expect report.torque == :passed and report.angle == :passed
  expect report.gradient == failure(:turned_back, 3) and not report.passed()
}

test "a step back into the span fails, even at the span's first sample" {
  expect gradient_after_threshold([(450, 3700), (200, 2200), (300, 2800), (600, 4600)])
    == failure(:turned_back, 2)
}

test "a bolt that yields past the span and springs back into it is blamed for turning back" {
  yielded = to_span_end + [(401, 3401), (402, 3402)]
  expect judge_points(yielded).gradient == :passed
  expect judge_points(yielded + [(400, 3400)]).gradient == failure(:turned_back, 5)
}

test "a sample that strays out of the span can't hide a drop in torque" {
  expect gradient_after_threshold([(100, 1600), (150, 1900), (450, 3700), (200, 100), (400, 1300)])
    == failure(:turned_back, 4)
}

test "a step back over the whole span fails, wherever the samples in the span are" {
  past = each((401, 3406), (450, 3700))
  again = each((400, 3400), (401, 3406), (600, 4600))
  expect gradient_after_threshold([(100, 1600), (200, 2200), past, (50, 0), again])
    == failure(:turned_back, 4)

  expect gradient_after_threshold([(401, 3406), (99, 100), (100, 1600), (200, 2200)])
    == failure(:turned_back, 2)

  expect gradient_after_threshold([(401, 3406), (99, 100), (401, 3406)]) == failure(:turned_back, 2)
}

test "a bolt may turn back before the span, and after it" {
  before = [(0, 1000), (60, 1360), (50, 1300)]
  after = [(500, 4000), (490, 3950), (600, 4600)]
  expect judge_points(before + [(100, 1600), (400, 3400)] + after).passed()
}

test "the step into the threshold sample may go back over the whole span" {
  expect judge_points([(500, 0)] + to_span_end + [(500, 4000)]).passed()
}

test "the step into the threshold sample may go back, even if the span starts there" {
  points = [(30, 500), (20, 1000), (220, 2200), (420, 3400), (620, 4600)]
  report = judge_points(points, with_span(0, 400))
  expect report.passed() and report.threshold_sample == 1
}

test "the step out of the threshold sample mustn't go back if the span starts there" {
  report = judge_points([(20, 1000), (19, 1000), (620, 4600)], with_span(0, 400))
  expect report.gradient == failure(:turned_back, 1)
}

test "turning back is named before a span with no gradient" {
  expect gradient_after_threshold([(200, 2200), (50, 0), (600, 4600)]) == failure(:turned_back, 2)
}

test "a bad gradient is named before a later turn back" {
  expect gradient_after_threshold([(100, 1600), (200, 2100), (300, 2100), (50, 0), (600, 4600)])
    == failure(:too_low, 3)
}

test "turning back fails however much less than a chord it is, and before a bad gradient" {
  points = steady_with(3, [(199, each(2194, 9000))])
  expect judge_points(points, with_chord(50)).gradient == failure(:turned_back, 4)
}

test "a release doesn't excuse turning back in the span before shut-off" {
  points = to_span_end + [(399, 3394), (600, 4600), (595, 0)]
  expect judge_points(points, with_release(30, with_span(100, 700))).gradient
    == failure(:turned_back, 3)
}
