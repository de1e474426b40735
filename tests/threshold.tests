// Which sample angle is counted from, and what happens if there's none.
import jointwindow { Spec }
import ./helpers { failure, head_bolt, judge_points, ten_degrees_apart }

test "angle is counted from the first sample at or above the threshold" {
  expect judge_points(ten_degrees_apart([0, 999, each(1000, 1001), 4500])).threshold_sample == 2
  expect judge_points(ten_degrees_apart([1000, 4500])).threshold_sample == 0
}

test "a dip below the threshold doesn't start the count again" {
  report = judge_points(ten_degrees_apart([0, 1000, 900, 1000, 2000, 3000, 4500]))
  expect report.threshold_sample == 1 and report.angle == :passed
}

test "a joint that never reaches the threshold fails, even if its torque passes" {
  windows = Spec { ..head_bolt, threshold_torque: 4501 }
  report = judge_points(ten_degrees_apart([0, 1500, 3000, 4500]), windows)
  expect report.torque == :passed
  expect report.angle == failure(:threshold_not_reached, 3)
  expect report.gradient == failure(:threshold_not_reached, 3)
  expect report.threshold_sample is none and not report.passed()
}

test "one spike up to the threshold can pass a bolt that turned too little" {
  rest = [(1, 260), (100, 1000), (400, 3250), (500, 4000)]
  spiked = judge_points([(0, 1000)] + rest)
  expect spiked.passed() and spiked.threshold_sample == 0

  clean = judge_points([(0, 250)] + rest)
  expect clean.threshold_sample == 2 and "{clean.angle}" == "fail at sample 4: too low"
  expect clean.torque == :passed and clean.gradient == :passed
}

test "a left-hand thread that's handed over as negative numbers never reaches the threshold" {
  report = judge_points([(0, -1000), (-100, -1600), (-400, -3400), (-600, -4600)])
  expect report.threshold_sample is none and "{report.torque}" == "fail at sample 3: too low"
  expect "{each(report.angle, report.gradient)}" == "fail at sample 3: threshold torque not reached"
}
