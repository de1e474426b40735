// A curve that turns one degree from each sample to the next.
fn by_degrees(torques: [Int]) -> List<Sample> {
  List.filled_by(torques.size, i => Sample { torque: torques[i], angle: 10 * i })
}

fn failure(reason: Reason, sample: Size?) -> Verdict { :failed(Failure { reason, sample }) }

fn torque_verdict(torques: [Int]) -> Verdict {
  judge_torque(by_degrees(torques), Limits { min: 4000, max: 5000 })
}

test "a final torque on a limit passes, and one a hundredth beyond it fails" {
  expect torque_verdict([0, each(4000, 4500, 5000)]) == :passed
  expect torque_verdict([0, 3999]) == failure(:too_low, 1)
  expect torque_verdict([0, 5001]) == failure(:too_high, 1)
}

test "too much torque names the sample that went over for good" {
  expect torque_verdict([0, 5000, 5001, 5200, 5100]) == failure(:too_high, 2)
  expect torque_verdict([0, 5100, 4900, 5100, 5200]) == failure(:too_high, 3)
  expect torque_verdict([5100, 5200]) == failure(:too_high, 0)
}

test "a stripped thread names the sample where the torque fell out of the window" {
  expect torque_verdict([0, 4000, 3999, 2000, 900]) == failure(:too_low, 2)
}

test "a torque that never gets up to the window names the last sample" {
  expect torque_verdict([0, 3999, 3000]) == failure(:too_low, 2)
}

test "an overshoot that comes back passes, since the limits are on the final torque" {
  expect torque_verdict([0, 6000, 4500]) == :passed
}
