// 40 to 50 Nm, at 3 to 5 degrees past 10 Nm, rising by 8 to 12 Nm a degree from 1 to 3 degrees.
const bolt = Spec {
  final_torque: Limits { min: 4000, max: 5000 },
  threshold_torque: 1000,
  final_angle: Limits { min: 30, max: 50 },
  gradient: GradientBand {
    span: Limits { min: 10, max: 30 },
    rise: Limits { min: 800, max: 1200 },
    per_angle: 10,
  },
}

// Each point is an angle and a torque.
fn curve_of(points: [(Int, Int)]) -> List<Sample> {
  points.map(((angle, torque)) => Sample { torque, angle })
}

// A curve that turns one degree from each sample to the next.
fn by_degrees(torques: [Int]) -> List<Sample> {
  List.filled_by(torques.size, i => Sample { torque: torques[i], angle: 10 * i })
}

fn failure(reason: Reason, sample: Size?) -> Verdict { :failed(Failure { reason, sample }) }

fn measured(reason: Reason, sample: Size, measured_from: Size) -> Verdict {
  :failed(Failure { reason, sample, measured_from })
}

test "an empty curve fails every window" {
  report = judge([], bolt)
  expect [report.torque, report.angle, report.gradient].all(
    verdict => verdict == failure(:empty_curve, none)
  )
  expect not report.passed()
}

test "a joint passes only when every window passes" {
  expect judge(by_degrees([1000, 2000, 3000, 4000]), bolt).passed()
  expect not judge(by_degrees([1000, 2000, 3000, 3999]), bolt).passed()
  expect not judge(by_degrees([2000, 3000, 4000]), bolt).passed()
  expect not judge(by_degrees([1000, 2000, 2100, 4000]), bolt).passed()
}

const good_curve = by_degrees([0, 1000, 2000, 3000, 4000])

test "a curve is judged by the spec of its own joint" {
  stiffer = Spec { ..bolt, final_torque: Limits { min: 4500, max: 5000 } }
  specs = Map<Text, Spec>.of_pairs([("head", bolt), ("sump", stiffer)])
  expect evaluate(good_curve, "head", id => specs.get(id)).passed()
  expect evaluate(good_curve, "sump", id => specs.get(id)).torque == failure(:too_low, 4)
  expect evaluate(good_curve, "hub", id => specs.get(id)) fails SpecError.unknown_joint
}

port Joints {
  find(id: Str) readonly -> Spec?
}

type FakeJoints {}

FakeJoints is Joints {
  fn find(self, _id: Str) -> Spec? { bolt }
}

test "a lookup can read joint data through a port, and is asked once" with Joints = FakeJoints {} {
  expect evaluate(good_curve, "head", id => Joints.find(id)).passed()
  expect Joints.find.calls.map(call => call.args.id) == ["head"]
}

test "a lookup isn't asked again when it has no spec, or a bad one" with Joints = FakeJoints {} {
  Joints.find.answer_next(each(none, Spec { ..bolt, final_angle: Limits { min: 1, max: 0 } }))
  expect evaluate(good_curve, "head", id => Joints.find(id)) fails
  expect Joints.find.calls.size == 1
}

data Offline {}

fn offline_lookup(_id: Str) -> Spec? { fail Offline {} }

test "a lookup's own failure reaches the caller" {
  expect evaluate(good_curve, "head", offline_lookup) fails Offline {}
}

test "a verdict prints with its sample and its reason" {
  expect "{Verdict.passed}" == "pass"
  expect "{failure(:too_high, 7)}" == "fail at sample 7: too high"
  expect "{failure(:empty_curve, none)}" == "fail: the curve has no samples"
  expect "{measured(:too_low, 7, 0)}" == "fail at sample 7: too low, measured from sample 0"
}

// These two have no `else`, so a new case doesn't compile until its words are here.

test "every reason prints in its own words" (sample: Size) {
  for reason in Reason.all {
    words = match reason {
      :too_low => "too low"
      :too_high => "too high"
      :turned_back => "turned back"
      :no_gradient => "no gradient in the span"
      :threshold_not_reached => "threshold torque not reached"
      :empty_curve => "the curve has no samples"
      :gap => "gap in the span"
      :torque_lost => "torque lost"
    }

    expect "{failure(reason, sample)}" == "fail at sample {sample}: {words}"
    expect "{failure(reason, 0)}" == "fail at sample 0: {words}"
    expect "{failure(reason, none)}" == "fail: {words}"
  }
}

test "every spec error prints what's wrong" {
  problem = each(SpecError.all)
  expect "{problem}" == match problem {
    :unknown_joint => "there's no spec for this joint"
    :torque_limits => "the final torque's min is above its max"
    :angle_limits => "the final angle's min is above its max"
    :gradient_span => "the gradient's span has to start at 0 or later, and end after it starts"
    :gradient_rise => "the gradient's min rise is above its max"
    :gradient_per_angle => "the gradient's per_angle has to be at least 1"
    :span_past_angle => "the gradient's span starts at or past the largest final angle"
    :threshold_above_torque => "the threshold torque is above the largest final torque"
    :chord_too_short => "the gradient's chord has to be at least 1"
    :chord_too_long => "the gradient's chord is too long for its span"
    :negative_release => "the release has to be at least 0"
    :release_too_long => "the release is too long for the final angle"
  }
}
