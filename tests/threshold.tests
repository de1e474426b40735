// Which sample angle is counted from, and what happens if there's none.
import jointwindow { Spec }
import ./helpers { failure, head_bolt, judge_points, ten_degrees_apart }

test "angle is counted from the first sample at or above the threshold" {
  expect judge_points(ten_degrees_apart([0, 999, each(1000, 1001), 4500])).threshold_sample == 2
  expect judge_points(ten_degrees_apart([1000, 4500])).threshold_sample == 0
}

test "a dip below the threshold doesn't start the count again" {
  report = judge_points(ten_degrees_apart([0, 1000, 900, 1000, 2000, 3000, 4500]))
  expect report.threshold_sample == 1 and report.angle == :passed
}

test "a joint that never reaches the threshold fails, even if its torque passes" {
  windows = Spec { ..head_bolt, threshold_torque: 4501 }
  report = judge_points(ten_degrees_apart([0, 1500, 3000, 4500]), windows)
  expect report.torque == :passed
  expect report.angle == failure(:threshold_not_reached, 3)
  expect report.gradient == failure(:threshold_not_reached, 3)
  expect report.threshold_sample is none and not report.passed()
}
