// The report as a whole: its parts, and the joint's own result.
import jointwindow { Failure, Reason, Report, Verdict }
import ./helpers { failure, judge_points, ten_degrees_apart }

test "a caller can read each part of the report" {
  expect judge_points([(0, 1000), (200, 2200), (400, 2100), (600, 4600)]) == Report {
    torque: Verdict.passed,
    angle: Verdict.passed,
    gradient: Verdict.failed(Failure { reason: Reason.too_low, sample: 2 }),
    threshold_sample: 0,
    shut_off_sample: 3,
  }
}

test "a joint passes only when every window passes" {
  expect judge_points(ten_degrees_apart([1000, 1600, 2200, 2800, 3400, 4000])).passed()
  expect not judge_points(ten_degrees_apart([1000, 1600, 2200, 2800, 3400, 3999])).passed()
  expect not judge_points(ten_degrees_apart([1600, 2200, 2800, 3400, 4000])).passed()
  expect not judge_points(ten_degrees_apart([1000, 1600, 2200, 2100, 3400, 4000])).passed()
}

test "an empty curve fails every window" {
  report = judge_points([])
  expect each(report.torque, report.angle, report.gradient) == failure(:empty_curve, none)
  expect not report.passed()
}
