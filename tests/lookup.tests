// How `evaluate` asks the caller's lookup for a spec. test/lookup-only-reads.sh checks that a
// lookup can't change anything.
import jointwindow { Limits, Spec, SpecError, evaluate }
import ./helpers { curve_of, failure, head_bolt, to_shut_off }

const good_curve = curve_of(to_shut_off)
const slipping_curve = curve_of([(0, 1000), (200, 2200), (400, 2100), (600, 4600)])
const crossed_bolt = Spec { ..head_bolt, final_angle: Limits { min: 700, max: 500 } }

test "a curve is judged by the spec of its own joint" {
  stiffer = Spec { ..head_bolt, final_torque: Limits { min: 4700, max: 5000 } }
  specs = Map<Text, Spec>.of_pairs([("head", head_bolt), ("sump", stiffer)])
  expect evaluate(good_curve, "head", id => specs.get(id)).passed()
  expect evaluate(good_curve, "sump", id => specs.get(id)).torque == failure(:too_low, 3)
  expect evaluate(good_curve, "hub", id => specs.get(id)) fails SpecError.unknown_joint

  report = evaluate(slipping_curve, "head", id => specs.get(id))
  expect not report.passed()
  expect report.torque == :passed and report.gradient == failure(:too_low, 2)
}

port Joints {
  find(id: Str) readonly -> Spec?
}

type FakeJoints {}

FakeJoints is Joints {
  fn find(self, _id: Str) -> Spec? { head_bolt }
}

test "a lookup can read joint data through a port, and is asked once" with Joints = FakeJoints {} {
  expect evaluate(good_curve, "head", id => Joints.find(id)).passed()
  expect Joints.find.calls.map(call => call.args.id) == ["head"]
}

test "a lookup isn't asked again when it has no spec, or a bad one" with Joints = FakeJoints {} {
  Joints.find.answer_next(each(none, crossed_bolt))
  expect evaluate(good_curve, "head", id => Joints.find(id)) fails
  expect Joints.find.calls.size == 1
}

// A lookup that fails

data Offline {}

fn offline_lookup(_id: Str) -> Spec? { fail Offline {} }

test "a lookup's own failure reaches the caller" {
  expect evaluate(good_curve, "head", offline_lookup) fails Offline {}
}

test "any SpecError that a lookup fails with reaches the caller's catch" {
  problem = each(SpecError.all)
  var caught: SpecError? = none
  _ = evaluate(slipping_curve, "head", _ => fail problem) catch e { caught = e }
  expect caught == problem
}

test "a caller can say what's wrong when its lookup checks the spec that it loads" {
  var message = ""
  _ = evaluate(slipping_curve, "head", _ => {
    crossed_bolt.check()
    crossed_bolt
  }) catch e {
    message = "{e}"
  }

  expect message == "the final angle's min is above its max"
}

// It can fail with a type of its own, with a SpecError, or by having no spec.
fn load_spec(id: Str) -> Spec? {
  if id == "offline" { fail Offline {} }
  specs = Map<Text, Spec>.of_pairs([("head", head_bolt), ("crossed", crossed_bolt)])
  loaded = try specs.get(id)
  loaded.check()
  loaded
}

fn outcome(id: Str) -> Text {
  report = evaluate(slipping_curve, id, load_spec) catch e {
    return match e {
      Offline(_) => "offline"
      SpecError(problem) => "spec: {problem.name}"
    }
  }

  "judged: {report.angle}"
}

test "a caller can tell apart every way that a lookup can end" {
  expect outcome("head") == "judged: pass"
  expect outcome("crossed") == "spec: angle_limits"
  expect outcome("unlisted") == "spec: unknown_joint"
  expect outcome("offline") == "offline"
}
