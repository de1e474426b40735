// What README.md offers, used as another program would. Unlike jointwindow.tests, this file sees
// only the names that are public.
import jointwindow {
  Failure, GradientBand, Limits, Reason, Report, Sample, Spec, SpecError, Verdict,
}
import json { Json }

const head_bolt = Spec {
  final_torque: Limits { min: 4000, max: 5000 },
  threshold_torque: 1000,
  final_angle: Limits { min: 500, max: 700 },
  gradient: GradientBand {
    span: Limits { min: 100, max: 400 },
    rise: Limits { min: 40, max: 80 },
    per_angle: 10,
  },
}

const crossed_bolt = Spec { ..head_bolt, final_angle: Limits { min: 700, max: 500 } }

const slipping = [
  Sample { torque: 1000, angle: 0 },
  Sample { torque: 2200, angle: 200 },
  Sample { torque: 2100, angle: 400 },
  Sample { torque: 4600, angle: 600 },
]

test "the README's example gives the verdicts that it says" {
  specs = Map<Text, Spec>.of_pairs([("head-1", head_bolt)])
  report = jointwindow.evaluate(slipping, "head-1", id => specs.get(id))
  expect not report.passed()
  expect "{report.torque}" == "pass"
  expect "{report.gradient}" == "fail at sample 2: too low"
}

test "a caller can judge by a spec that it has, and read each part of the report" {
  expect jointwindow.judge(slipping, head_bolt) == Report {
    torque: Verdict.passed,
    angle: Verdict.passed,
    gradient: Verdict.failed(Failure { reason: Reason.too_low, sample: 2 }),
    threshold_sample: 0,
    shut_off_sample: 3,
  }
}

test "a caller can say what's wrong when its lookup checks the spec that it loads" {
  var message = ""
  _ = jointwindow.evaluate(slipping, "head-1", _ => {
    crossed_bolt.check()
    crossed_bolt
  }) catch e {
    message = "{e}"
  }

  expect message == "the final angle's min is above its max"
}

data Offline {}

// It can fail with a type of its own, with a SpecError, or by having no spec.
fn load_spec(id: Str) -> Spec? {
  if id == "offline" { fail Offline {} }
  specs = Map<Text, Spec>.of_pairs([("head-1", head_bolt), ("crossed", crossed_bolt)])
  loaded = try specs.get(id)
  loaded.check()
  loaded
}

fn outcome(id: Str) -> Text {
  report = jointwindow.evaluate(slipping, id, load_spec) catch e {
    return match e {
      Offline(_) => "offline"
      SpecError(problem) => "spec: {problem.name}"
    }
  }

  "judged: {report.angle}"
}

test "a caller can tell apart every way that a lookup can end" {
  expect outcome("head-1") == "judged: pass"
  expect outcome("crossed") == "spec: angle_limits"
  expect outcome("unlisted") == "spec: unknown_joint"
  expect outcome("offline") == "offline"
}

test "any SpecError that a lookup fails with reaches the caller's catch" {
  problem = each(SpecError.all)
  var caught: SpecError? = none
  _ = jointwindow.evaluate(slipping, "head-1", _ => fail problem) catch e { caught = e }
  expect caught == problem
}

// Each point is an angle and a torque.
fn judge_points(points: [(Int, Int)], windows: Spec = head_bolt) -> Report {
  jointwindow.judge(points.map(((angle, torque)) => Sample { torque, angle }), windows)
}

fn with_chord(chord: Int, windows: Spec = head_bolt) -> Spec {
  Spec { ..windows, gradient: GradientBand { ..windows.gradient, chord } }
}

const tightening: List<(Int, Int)> = [(0, 1000), (100, 1600), (400, 3400), (600, 4600)]

const every_five_degrees = List.filled_by(13, i => (50 * i, 1000 + 300 * i))

// What a station keeps of each tightening.
data Saved is Json { joint_id: Text, windows: Spec, report: Report }

fn overshot_chord() -> Report {
  var points = copy every_five_degrees[..9]
  points[4] = (200, 2301)
  judge_points(points, with_chord(50))
}

test "a caller's record that holds a report is written as JSON, and read back equal" {
  expect judge_points(tightening).passed()
  expect "{overshot_chord().gradient}" == "fail at sample 4: too high, measured from sample 3"

  report = each(judge_points(tightening), judge_points([]), overshot_chord())
  saved = Saved { joint_id: "head-1", windows: head_bolt, report }
  expect json.decode<Saved>(json.encode(saved)) == saved
}

test "a saved failure has its reason and its samples as separate values, as in the README" {
  var points = copy every_five_degrees
  points[4] = (200, 2301)
  expect json.encode(judge_points(points, with_chord(50)))
    == `{"torque":"passed","angle":"passed",`
      + `"gradient":{"failed":{"reason":"too_high","sample":4,"measured_from":3}},`
      + `"threshold_sample":0,"shut_off_sample":12}`

  expect json.encode(judge_points([]).torque) == `{"failed":{"reason":"empty_curve"}}`
  expect json.encode(SpecError.unknown_joint) == `"unknown_joint"`
}

// What it keeps of one that got no verdict.
data Unjudged is Json { joint_id: Text, problem: SpecError }

test "a caller's record that holds a SpecError is written as JSON, and read back equal" {
  saved = Unjudged { joint_id: "head-1", problem: each(SpecError.all) }
  expect json.decode<Unjudged>(json.encode(saved)) == saved
}
