// The angle window: its limits at shut-off, and turning too far before then.
import jointwindow { Limits, Spec, Verdict }
import ./helpers { failure, head_bolt, judge_points, to_shut_off, to_span_end, with_release }

// The verdict on a curve that reaches the threshold at sample 1 and 720 degrees, and then has these
// counted angles.
fn angle_verdict(counted: [Int]) -> Verdict {
  judge_points([(0, 0), (7200, 1000)] + counted.map(angle => (7200 + angle, 4500))).angle
}

test "a final angle on a limit passes, and one a tenth beyond it fails" {
  expect angle_verdict([each(500, 600, 700)]) == :passed
  expect angle_verdict([499]) == failure(:too_low, 2)
  expect angle_verdict([701]) == failure(:too_high, 2)
}

test "a wrong angle names the sample where the window was left" {
  expect angle_verdict([700, 701, 900]) == failure(:too_high, 3)
  expect angle_verdict([701, 600, each(400, 600, 800)]) == failure(:too_high, 2)
  expect angle_verdict([500, 499, 400]) == failure(:too_low, 3)
  expect angle_verdict([100, 200, 450]) == failure(:too_low, 4)
}

test "a bolt that turned past the largest final angle fails, though it came back" {
  expect judge_points(to_span_end + [(700, 4900), (600, 4600)]).passed()

  report = judge_points(to_span_end + [(each(701, 900), 4900), (600, 4600)])
  expect report.angle == failure(:too_high, 3)
  expect report.torque == :passed and report.gradient == :passed
}

test "an angle before the threshold sample or after shut-off isn't held to the largest" {
  expect judge_points([(900, 0)] + to_shut_off).passed()
  expect judge_points(to_span_end + [(700, 4600), (730, 0)], with_release(30)).passed()
}

test "an angle from before the threshold isn't mistaken for one in the window" {
  expect judge_points([(1600, 0), (1000, 1000), (1100, 4500)]).angle == failure(:too_low, 2)
}

test "an angle too large for an Int is still counted exactly" {
  points = [(Int.min_value(), 1000), (Int.max_value(), 4500)]
  wide = Limits { min: Int.min_value(), max: Int.max_value() }
  expect judge_points(points, Spec { ..head_bolt, final_angle: wide }).angle
    == failure(:too_high, 1)
}
