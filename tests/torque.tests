// The torque window: its limits at shut-off, overshoots before then, and torque that's lost.
import ./helpers {
  every_five_degrees, failure, head_bolt, judge_points, ten_degrees_apart, to_shut_off, to_span_end,
  with_chord, with_release, with_span,
}
import jointwindow { Limits, Spec, Verdict }

fn torque_verdict(torques: [Int]) -> Verdict { judge_points(ten_degrees_apart(torques)).torque }

test "a final torque on a limit passes, and one a hundredth beyond it fails" {
  expect torque_verdict([0, each(4000, 4500, 5000)]) == :passed
  expect torque_verdict([0, 3999]) == failure(:too_low, 1)
  expect torque_verdict([0, 5001]) == failure(:too_high, 1)
}

test "a stripped thread names the sample where the torque fell out of the window" {
  expect torque_verdict([0, 4000, 3999, 2000, 900]) == failure(:too_low, 2)
}

test "a torque that never gets up to the window names the last sample" {
  expect torque_verdict([0, 3999, 3000]) == failure(:too_low, 2)
}

// Overshoots

test "too much torque names the first sample that went over" {
  expect torque_verdict([0, 5000, 5001, 5200, 5100]) == failure(:too_high, 2)
  expect torque_verdict([0, 5100, 4900, 5100, 5200]) == failure(:too_high, 1)
  expect torque_verdict([5100, 5200]) == failure(:too_high, 0)
  expect judge_points(to_span_end + [(500, 5100), (550, 4900), (600, 5200)]).torque
    == failure(:too_high, 3)
}

test "a peak on the largest final torque passes, and one above it fails wherever the torque ends" {
  expect judge_points(to_span_end + [(500, 5000), (600, 4500)]).passed()
  expect judge_points(to_span_end + [(500, 5001), (600, 4500)]).torque == failure(:too_high, 3)
  expect torque_verdict([0, 6000, each(4500, 3999)]) == failure(:too_high, 1)
}

test "a chord doesn't soften one sample above the largest final torque" {
  var points = copy every_five_degrees
  points[11] = (550, 5001)
  report = judge_points(points, with_chord(50))
  expect "{report.torque}" == "fail at sample 11: too high"
  expect report.angle == :passed and report.gradient == :passed
}

test "a release doesn't hide an overshoot before shut-off" {
  points = to_shut_off + [(650, 5100), (660, 4800), (690, 0)]
  expect judge_points(points, with_release(each(30, 40, none))).torque == failure(:too_high, 4)
  expect judge_points(points, with_release(30)).shut_off_sample == 5
}

test "too much torque at shut-off fails, though the curve ends within the limits" {
  points = to_shut_off + [(690, 5100), (695, 5140), (693, 4500)]
  report = judge_points(points, with_release(30))
  expect report.shut_off_sample == 5 and report.torque == failure(:too_high, 4)
  expect judge_points(points).torque == report.torque
}

// Torque lost

test "a bolt that was undone past the span and tightened again fails as torque lost" {
  windows = with_release(each(none, 30))
  report = judge_points(to_shut_off + [(420, each(999, 0)), (600, 4000)], windows)
  expect report.torque == failure(:torque_lost, 4)
  expect report.angle == :passed and report.gradient == :passed
  expect judge_points(to_shut_off + [(420, 1000), (600, 4000)], windows).passed()
}

test "a pause past the span fails if it lets the torque fall below the threshold" {
  (fallen, passes) = each((1000, true), (999, false))
  paused = to_span_end + [(500, 4000), (500, fallen), (500, 4000), (600, 4600)]
  expect judge_points(paused).passed() == passes
}

test "torque can be lost at the first sample past the span, but not at the span's end" {
  report = judge_points([(0, 1000), (100, 1600), (101, 1606), (401, 0), (600, 4600)])
  expect report.torque == failure(:torque_lost, 3)
  expect judge_points([(0, 1000), (100, 1600), (400, 0), (600, 4600)]).torque == :passed
}

test "a drop past the span is lost torque, and the same drop in the span is a bad gradient" {
  dropped = to_span_end + [(450, 0), (600, 4600)]
  past = judge_points(dropped)
  expect "{past.torque}" == "fail at sample 3: torque lost" and past.gradient == :passed

  within = judge_points(dropped, with_span(100, 700))
  expect within.torque == :passed and "{within.gradient}" == "fail at sample 3: too low"
}

test "lost torque is named at its first sample, even if that's back before the span's end" {
  points = to_shut_off + [(each(420, 50), 0), (420, 0), (600, 4000)]
  expect judge_points(points, with_release(30)).torque == failure(:torque_lost, 4)
}

test "torque can be lost at shut-off, if the smallest final torque is below the threshold" {
  windows = Spec { ..head_bolt, final_torque: Limits { min: 0, max: 5000 } }
  expect judge_points(to_shut_off + [(610, 999)], windows).torque == failure(:torque_lost, 4)
}

test "too much or too little torque is named before lost torque" {
  undone = to_shut_off + [(420, 0)]
  expect judge_points(undone + [(600, 5001)], with_release(30)).torque == failure(:too_high, 5)
  expect judge_points(undone + [(600, 3999)], with_release(30)).torque == failure(:too_low, 4)
}

test "a dip before the span isn't lost torque, even after a run-down from past the span" {
  dipped = [(0, 1000), (5, 990), (100, 1600), (400, 3400), (600, 4600)]
  expect judge_points(dipped).passed()
  expect judge_points([(900, 0)] + dipped).passed()
}
