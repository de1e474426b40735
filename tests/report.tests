// The report as a whole: its parts, and the joint's own result.
import jointwindow { Failure, Reason, Report, Verdict }
import ./helpers { failure, head_bolt, judge_points, ten_degrees_apart, with_chord, with_release }

test "a caller can read each part of the report" {
  expect judge_points([(0, 1000), (200, 2200), (400, 2100), (600, 4600)]) == Report {
    torque: Verdict.passed,
    angle: Verdict.passed,
    gradient: Verdict.failed(Failure { reason: Reason.too_low, sample: 2 }),
    threshold_sample: 0,
    shut_off_sample: 3,
  }
}

test "a joint passes only when every window passes" {
  expect judge_points(ten_degrees_apart([1000, 1600, 2200, 2800, 3400, 4000])).passed()
  expect not judge_points(ten_degrees_apart([1000, 1600, 2200, 2800, 3400, 3999])).passed()
  expect not judge_points(ten_degrees_apart([1600, 2200, 2800, 3400, 4000])).passed()
  expect not judge_points(ten_degrees_apart([1000, 1600, 2200, 2100, 3400, 4000])).passed()
}

test "each window fails at a sample of its own" {
  points = [(0, 1000), (100, 1600), (200, 2200), (450, 999), (701, 4600), (690, 0)]
  report = judge_points(points, with_chord(50, with_release(30)))
  expect report.shut_off_sample == 4
  expect "{report.torque}" == "fail at sample 3: torque lost"
  expect "{report.angle}" == "fail at sample 4: too high"
  expect "{report.gradient}" == "fail at sample 2: gap in the span"
}

test "a curve's only sample can be both the threshold sample and shut-off" {
  report = judge_points([(0, 4500)], each(head_bolt, with_chord(50, with_release(30))))
  expect report.threshold_sample == 0 and report.shut_off_sample == 0
  expect report.torque == :passed
  expect "{report.angle}" == "fail at sample 0: too low"
  expect "{report.gradient}" == "fail at sample 0: no gradient in the span"
}

test "an empty curve fails every window" {
  report = judge_points([])
  expect each(report.torque, report.angle, report.gradient) == failure(:empty_curve, none)
  expect not report.passed()
}
