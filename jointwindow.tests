// 40 to 50 Nm, at 3 to 5 degrees past 10 Nm, rising by 8 to 12 Nm a degree from 1 to 3 degrees.
const bolt = Spec {
  final_torque: Limits { min: 4000, max: 5000 },
  threshold_torque: 1000,
  final_angle: Limits { min: 30, max: 50 },
  gradient: GradientBand {
    span: Limits { min: 10, max: 30 },
    rise: Limits { min: 800, max: 1200 },
    per_angle: 10,
  },
}

// Each point is an angle and a torque.
fn curve_of(points: [(Int, Int)]) -> List<Sample> {
  points.map(((angle, torque)) => Sample { torque, angle })
}

// A curve that turns one degree from each sample to the next.
fn by_degrees(torques: [Int]) -> List<Sample> {
  List.filled_by(torques.size, i => Sample { torque: torques[i], angle: 10 * i })
}

fn failure(reason: Reason, sample: Size?) -> Verdict { :failed(Failure { reason, sample }) }

fn measured(reason: Reason, sample: Size, measured_from: Size) -> Verdict {
  :failed(Failure { reason, sample, measured_from })
}

test "an empty curve fails every window" {
  report = judge([], bolt)
  expect [report.torque, report.angle, report.gradient].all(
    verdict => verdict == failure(:empty_curve, none)
  )
  expect not report.passed()
}

test "a joint passes only when every window passes" {
  expect judge(by_degrees([1000, 2000, 3000, 4000]), bolt).passed()
  expect not judge(by_degrees([1000, 2000, 3000, 3999]), bolt).passed()
  expect not judge(by_degrees([2000, 3000, 4000]), bolt).passed()
  expect not judge(by_degrees([1000, 2000, 2100, 4000]), bolt).passed()
}

// The verdict on a curve that reaches the threshold at sample 0, and goes on through these points.
fn gradient_verdict(points: [(Int, Int)], band: GradientBand = bolt.gradient) -> Verdict {
  judge(curve_of([(0, 1000)]) + curve_of(points), Spec { ..bolt, gradient: band }).gradient
}

test "a gradient on a limit passes, and one beyond it by any amount fails" {
  expect gradient_verdict([(10, 2000), (30, each(3600, 4400))]) == :passed
  expect gradient_verdict([(10, 2000), (30, 3599)]) == failure(:too_low, 2)
  expect gradient_verdict([(10, 2000), (30, 4401)]) == failure(:too_high, 2)
}

test "a gradient that no decimal can hold is compared exactly" {
  third = GradientBand { ..bolt.gradient, rise: Limits { min: 1, max: 1 }, per_angle: 3 }
  expect gradient_verdict([(10, 2000), (16, 2002)], third) == :passed
  expect gradient_verdict([(10, 2000), (17, 2002)], third) == failure(:too_low, 2)
  expect gradient_verdict([(10, 2000), (15, 2002)], third) == failure(:too_high, 2)
}

test "a gradient is exact at the ends of an Int" {
  top = Int.max_value()
  band = GradientBand {
    span: Limits { min: 1, max: top },
    rise: Limits { min: top, max: top },
    per_angle: top,
  }

  expect gradient_verdict([(1, 1), (top, top)], band) == :passed
  expect gradient_verdict([(1, 0), (top, top)], band) == failure(:too_high, 2)
  expect gradient_verdict([(1, top), (top, Int.min_value())], band) == failure(:too_low, 2)
}

test "a slip fails at its first bad step, even if the span's average is in the band" {
  expect gradient_verdict([(10, 2000), (15, 2500), (20, 2400), (30, 4000)]) == failure(:too_low, 3)
}

test "a step across an end of the span isn't judged or interpolated" {
  expect gradient_verdict([(9, 9000), (11, 2000), (29, 3800), (31, 0)]) == :passed
}

test "a step back out of the span fails, whether or not the curve comes into the span again" {
  expect gradient_verdict([(10, 2000), (20, 3000), (5, 100), each((31, 4100), (30, 4000))])
    == failure(:turned_back, 3)
}

test "a step back over the whole span fails, wherever the samples in the span are" {
  expect gradient_verdict([(10, 2000), (20, 3000), (31, 4100), (5, 100), (31, 4100)])
    == failure(:turned_back, 4)

  expect gradient_verdict([(10, 2000), (20, 3000), (31, 4100), (5, 100), (30, 4000)])
    == failure(:turned_back, 4)

  expect gradient_verdict([(31, 4100), (9, 100), (10, 2000), (20, 3000)])
    == failure(:turned_back, 2)

  expect gradient_verdict([(31, 4100), (9, 100), (31, 4100)]) == failure(:turned_back, 2)
}

test "the step into the threshold sample may go back over the whole span" {
  expect judge(curve_of([(40, 0), (0, 1000), (10, 2000), (30, 4000)]), bolt).passed()
}

test "the span is counted from the threshold, and takes no sample from before it" {
  curve = curve_of([(520, 0), (500, 1000), (510, 2000), (530, 4000), (540, 4001)])
  expect judge(curve, bolt).gradient == :passed
}

test "a curve that ends inside the span is judged as far as it goes" {
  expect gradient_verdict([(10, 2000), (20, 3000)]) == :passed
}

test "two samples in the span are enough, however little of it they cover" {
  expect gradient_verdict([(10, 2000), (11, 2100), (31, 0)]) == :passed
}

test "a span with no gradient in it fails where the curve passed it or stopped" {
  expect gradient_verdict([(9, 1900), (31, 4100), (40, 5000)]) == failure(:no_gradient, 2)
  expect gradient_verdict([(20, 3000), (31, 4100), (40, 5000)]) == failure(:no_gradient, 2)
  expect gradient_verdict([(20, 3000), (20, 3000)]) == failure(:no_gradient, 2)
  expect gradient_verdict([(5, 1500)]) == failure(:no_gradient, 1)
}

test "at a standing angle, only a repeated sample passes" {
  expect gradient_verdict([(10, 2000), (10, 2000), (20, 3000)]) == :passed
  expect gradient_verdict([(10, 2000), (10, 2001), (20, 3000)]) == failure(:too_high, 2)
  expect gradient_verdict([(10, 2000), (10, 1999), (20, 3000)]) == failure(:too_low, 2)
}

test "turning back in the span fails, even along a good gradient" {
  expect gradient_verdict([(10, 2000), (20, 3000), (15, 2500)]) == failure(:turned_back, 3)
}

test "a sample that strays out of the span can't hide a drop in torque" {
  stray = gradient_verdict([(10, 2000), (15, 2500), (35, 4500), (20, 100), (30, 1100)])
  expect stray == failure(:turned_back, 4)
}

test "a bolt that yields past the span and springs back into it is blamed for turning back" {
  expect gradient_verdict([(10, 2000), (30, 4000), (31, 4010), (32, 4020)]) == :passed
  expect gradient_verdict([(10, 2000), (30, 4000), (31, 4010), (32, 4020), (30, 4000)])
    == failure(:turned_back, 5)
}

test "a gradient over a chord is exact at the ends of an Int" {
  top = Int.max_value()
  band = GradientBand {
    span: Limits { min: 1, max: top },
    rise: Limits { min: top, max: top },
    per_angle: top,
    chord: top / 4,
  }

  windows = Spec { ..bolt, final_angle: Limits { min: 0, max: top }, gradient: band }
  step = top / 4
  var curve = curve_of([(0, 1000), (1, 1), (1 + step, 1 + step), (1 + 2 * step, 1 + 2 * step)])
  expect judge(curve, windows).gradient == :passed
  curve[3].torque += 1
  expect judge(curve, windows).gradient == measured(:too_high, 3, 2)
  curve[3].torque = Int.min_value()
  expect judge(curve, windows).gradient == measured(:too_low, 3, 2)
}

const good_curve = by_degrees([0, 1000, 2000, 3000, 4000])

test "a curve is judged by the spec of its own joint" {
  stiffer = Spec { ..bolt, final_torque: Limits { min: 4500, max: 5000 } }
  specs = Map<Text, Spec>.of_pairs([("head", bolt), ("sump", stiffer)])
  expect evaluate(good_curve, "head", id => specs.get(id)).passed()
  expect evaluate(good_curve, "sump", id => specs.get(id)).torque == failure(:too_low, 4)
  expect evaluate(good_curve, "hub", id => specs.get(id)) fails SpecError.unknown_joint
}

port Joints {
  find(id: Str) readonly -> Spec?
}

type FakeJoints {}

FakeJoints is Joints {
  fn find(self, _id: Str) -> Spec? { bolt }
}

test "a lookup can read joint data through a port, and is asked once" with Joints = FakeJoints {} {
  expect evaluate(good_curve, "head", id => Joints.find(id)).passed()
  expect Joints.find.calls.map(call => call.args.id) == ["head"]
}

test "a lookup isn't asked again when it has no spec, or a bad one" with Joints = FakeJoints {} {
  Joints.find.answer_next(each(none, Spec { ..bolt, final_angle: Limits { min: 1, max: 0 } }))
  expect evaluate(good_curve, "head", id => Joints.find(id)) fails
  expect Joints.find.calls.size == 1
}

data Offline {}

fn offline_lookup(_id: Str) -> Spec? { fail Offline {} }

test "a lookup's own failure reaches the caller" {
  expect evaluate(good_curve, "head", offline_lookup) fails Offline {}
}

test "a verdict prints with its sample and its reason" {
  expect "{Verdict.passed}" == "pass"
  expect "{failure(:too_high, 7)}" == "fail at sample 7: too high"
  expect "{failure(:empty_curve, none)}" == "fail: the curve has no samples"
  expect "{measured(:too_low, 7, 0)}" == "fail at sample 7: too low, measured from sample 0"
}

// These two have no `else`, so a new case doesn't compile until its words are here.

test "every reason prints in its own words" (sample: Size) {
  for reason in Reason.all {
    words = match reason {
      :too_low => "too low"
      :too_high => "too high"
      :turned_back => "turned back"
      :no_gradient => "no gradient in the span"
      :threshold_not_reached => "threshold torque not reached"
      :empty_curve => "the curve has no samples"
      :gap => "gap in the span"
      :torque_lost => "torque lost"
    }

    expect "{failure(reason, sample)}" == "fail at sample {sample}: {words}"
    expect "{failure(reason, 0)}" == "fail at sample 0: {words}"
    expect "{failure(reason, none)}" == "fail: {words}"
  }
}

test "every spec error prints what's wrong" {
  problem = each(SpecError.all)
  expect "{problem}" == match problem {
    :unknown_joint => "there's no spec for this joint"
    :torque_limits => "the final torque's min is above its max"
    :angle_limits => "the final angle's min is above its max"
    :gradient_span => "the gradient's span has to start at 0 or later, and end after it starts"
    :gradient_rise => "the gradient's min rise is above its max"
    :gradient_per_angle => "the gradient's per_angle has to be at least 1"
    :span_past_angle => "the gradient's span starts at or past the largest final angle"
    :threshold_above_torque => "the threshold torque is above the largest final torque"
    :chord_too_short => "the gradient's chord has to be at least 1"
    :chord_too_long => "the gradient's chord is too long for its span"
    :negative_release => "the release has to be at least 0"
    :release_too_long => "the release is too long for the final angle"
  }
}

test "a fault deep in a curve of a million samples is named exactly" {
  size = 1_000_000
  var curve = List.filled_by(size, i => Sample { torque: 3 * i, angle: i })
  long = Spec {
    final_torque: Limits { min: 0, max: 3 * size },
    threshold_torque: 1000,
    final_angle: Limits { min: 0, max: size },
    gradient: GradientBand {
      span: Limits { min: 0, max: size },
      rise: Limits { min: 3, max: 3 },
      per_angle: 1,
    },
  }

  expect judge(curve, long).passed()
  curve[987_654].torque += 1
  expect judge(curve, long).gradient == failure(:too_high, 987_654)
}

// Small numbers, so that generated samples often land on a limit or on each other.
type Small = Int where 0 <= it <= 6

const small = Spec {
  final_torque: Limits { min: 3, max: 5 },
  threshold_torque: 2,
  final_angle: Limits { min: 2, max: 4 },
  gradient: GradientBand {
    span: Limits { min: 1, max: 4 },
    rise: Limits { min: 1, max: 4 },
    per_angle: 2,
  },
}

test "neither the encoder's zero nor the run-down before the threshold changes a pass" (
  points: List<(Small, Small)>,
  zero: i32,
  run_down_angle: Int,
) {
  curve = points.map(((angle, torque)) => Sample { torque, angle })
  var moved: List<Sample> = [Sample { torque: 1, angle: run_down_angle }]
  for sample in curve { moved.push(Sample { ..sample, angle: sample.angle + zero }) }

  plain = judge(curve, small)
  report = judge(moved, small)
  expect report.threshold_sample == plain.threshold_sample.map(at => at + 1)
  expect (report.torque is :passed) == (plain.torque is :passed)
  expect (report.angle is :passed) == (plain.angle is :passed)
  expect (report.gradient is :passed) == (plain.gradient is :passed)
}

test "torque outside the span never changes the gradient's verdict" (
  points: List<(Small, Small)>,
  other_torque: Int,
) {
  // The threshold is at sample 0 in both curves, so each angle is already counted from it.
  var curve = curve_of([(0, small.threshold_torque)]), changed = copy curve
  for (angle, torque) in points {
    is_inside = small.gradient.span.min <= angle <= small.gradient.span.max
    curve.push(Sample { angle, torque })
    changed.push(Sample { angle, torque: if is_inside { torque } else { other_torque } })
  }

  expect judge(changed, small).gradient == judge(curve, small).gradient
}
