// What README.md offers, used as another program would. Unlike jointwindow.tests, this file sees
// only the names that are public.
import jointwindow {
  Failure, GradientBand, Limits, Reason, Report, Sample, Spec, SpecError, Verdict,
}
import json { Json }
import random

const head_bolt = Spec {
  final_torque: Limits { min: 4000, max: 5000 },
  threshold_torque: 1000,
  final_angle: Limits { min: 500, max: 700 },
  gradient: GradientBand {
    span: Limits { min: 100, max: 400 },
    rise: Limits { min: 40, max: 80 },
    per_angle: 10,
  },
}

const crossed_bolt = Spec { ..head_bolt, final_angle: Limits { min: 700, max: 500 } }

const slipping = [
  Sample { torque: 1000, angle: 0 },
  Sample { torque: 2200, angle: 200 },
  Sample { torque: 2100, angle: 400 },
  Sample { torque: 4600, angle: 600 },
]

test "the README's example gives the verdicts that it says" {
  specs = Map<Text, Spec>.of_pairs([("head-1", head_bolt)])
  report = jointwindow.evaluate(slipping, "head-1", id => specs.get(id))
  expect not report.passed()
  expect "{report.torque}" == "pass"
  expect "{report.gradient}" == "fail at sample 2: too low"
}

test "a caller can judge by a spec that it has, and read each part of the report" {
  expect jointwindow.judge(slipping, head_bolt) == Report {
    torque: Verdict.passed,
    angle: Verdict.passed,
    gradient: Verdict.failed(Failure { reason: Reason.too_low, sample: 2 }),
    threshold_sample: 0,
    shut_off_sample: 3,
  }
}

test "a caller can say what's wrong when its lookup checks the spec that it loads" {
  var message = ""
  _ = jointwindow.evaluate(slipping, "head-1", _ => {
    crossed_bolt.check()
    crossed_bolt
  }) catch e {
    message = "{e}"
  }

  expect message == "the final angle's min is above its max"
}

data Offline {}

// It can fail with a type of its own, with a SpecError, or by having no spec.
fn load_spec(id: Str) -> Spec? {
  if id == "offline" { fail Offline {} }
  specs = Map<Text, Spec>.of_pairs([("head-1", head_bolt), ("crossed", crossed_bolt)])
  loaded = try specs.get(id)
  loaded.check()
  loaded
}

fn outcome(id: Str) -> Text {
  report = jointwindow.evaluate(slipping, id, load_spec) catch e {
    return match e {
      Offline(_) => "offline"
      SpecError(problem) => "spec: {problem.name}"
    }
  }

  "judged: {report.angle}"
}

test "a caller can tell apart every way that a lookup can end" {
  expect outcome("head-1") == "judged: pass"
  expect outcome("crossed") == "spec: angle_limits"
  expect outcome("unlisted") == "spec: unknown_joint"
  expect outcome("offline") == "offline"
}

test "any SpecError that a lookup fails with reaches the caller's catch" {
  problem = each(SpecError.all)
  var caught: SpecError? = none
  _ = jointwindow.evaluate(slipping, "head-1", _ => fail problem) catch e { caught = e }
  expect caught == problem
}

// Each point is an angle and a torque.
fn judge_points(points: [(Int, Int)], windows: Spec = head_bolt) -> Report {
  jointwindow.judge(points.map(((angle, torque)) => Sample { torque, angle }), windows)
}

fn with_span(min: Int, max: Int) -> Spec {
  Spec { ..head_bolt, gradient: GradientBand { ..head_bolt.gradient, span: Limits { min, max } } }
}

fn with_chord(chord: Int, windows: Spec = head_bolt) -> Spec {
  Spec { ..windows, gradient: GradientBand { ..windows.gradient, chord } }
}

const steady: List<(Int, Int)> = [
  (0, 1000),
  (100, 1600),
  (150, 1900),
  (200, 2200),
  (250, 2500),
  (300, 2800),
  (350, 3100),
  (400, 3400),
  (600, 4600),
]

// The steady curve, with these points put in after one of its samples.
fn steady_with(after: Size, points: List<(Int, Int)>) -> List<(Int, Int)> {
  var curve = copy steady
  for i, point in points { curve.insert(after + 1 + i, point) }
  curve
}

fn with_release(release: Int, windows: Spec = head_bolt) -> Spec { Spec { ..windows, release } }

// Raises the largest final angle just enough for the release to be accepted.
fn with_long_release(release: Int, windows: Spec = head_bolt) -> Spec {
  Spec { ..windows, release, final_angle: Limits { ..windows.final_angle, max: 4 * release } }
}

const tightening: List<(Int, Int)> = [(0, 1000), (100, 1600), (400, 3400), (600, 4600)]

// The head bolt's report on the tightening and then these points.
fn let_go(points: List<(Int, Int)>, release: Int? = 30) -> Report {
  judge_points(tightening + points, Spec { ..head_bolt, release })
}

test "a curve with the tool's release on it passes, but only if the spec has a release" {
  report = let_go([(598, 2300), (595, 0)])
  expect report.passed() and report.shut_off_sample == 3

  plain = let_go([(598, 2300), (595, 0)], none)
  expect plain.shut_off_sample == 5 and "{plain.torque}" == "fail at sample 4: too low"
}

test "the angle may spring back or coast on by the release, and no further" {
  within = let_go([each((570, 0), (630, 100))])
  expect within.passed() and within.shut_off_sample == 3

  beyond = let_go([each((569, 0), (631, 100))])
  expect beyond.shut_off_sample == 4 and "{beyond.torque}" == "fail at sample 4: too low"
}

test "the final angle is read at shut-off, wherever it springs back to" {
  begun = [(0, 1000), (100, 1600), (400, 3400)]
  report = judge_points(begun + [(701, 4600), (690, 0)], with_release(30))
  expect report.torque == :passed and "{report.angle}" == "fail at sample 3: too high"
  expect judge_points(begun + [(500, 4000), (490, 0)], with_release(30)).passed()
}

test "of two samples with the most torque, the later is shut-off" {
  report = let_go([(605, 4600), (603, 0)])
  expect report.passed() and report.shut_off_sample == 4
}

test "a release of 0 lets the torque fall away at a standing angle" {
  report = let_go([(600, 0)], 0)
  expect report.passed() and report.shut_off_sample == 3
}

test "an angle from before the threshold doesn't move the tail" {
  rising = [(0, 1000), (150, 1900), (225, 2350), (300, 2800), (375, 3250), (600, 4600)]
  report = judge_points([(900, 0)] + rising + [(595, 0)], with_release(30, with_chord(75)))
  expect report.passed() and report.shut_off_sample == 6
}

test "the tail ends at a sample that's too far behind, whatever came before it" {
  report = let_go([(569, 0), (590, 3000), (588, 0)])
  expect report.shut_off_sample == 5 and "{report.torque}" == "fail at sample 4: too low"
}

test "shut-off is the last sample if the threshold is never reached" {
  report = judge_points([(0, 200), (100, 900), (99, 0)], with_release(30))
  expect report.shut_off_sample == 2
  expect "{each(report.angle, report.gradient)}" == "fail at sample 2: threshold torque not reached"
}

test "an empty curve has no shut-off sample" {
  report = judge_points([], with_release(30))
  expect report == judge_points([]) and report.shut_off_sample is none
}

test "the tail is exact at the ends of an Int" {
  top = Int.max_value()
  windows = with_long_release(top / 4)
  tail_end = top - top / 4
  expect judge_points([(top, 4600), (tail_end, 0)], windows).shut_off_sample == 0

  behind = each(tail_end - 1, -1, Int.min_value())
  expect judge_points([(top, 4600), (behind, 0)], windows).shut_off_sample == 1
}

test "a bolt that stops short in the span isn't blamed for the gradient of its release" {
  stalled = [(0, 1000), (100, 1600), (150, 1900), (200, 2200), (202, 900), (195, 0)]
  report = judge_points(stalled, with_release(30, each(head_bolt, with_chord(50))))
  expect report.gradient == :passed and "{report.torque}" == "fail at sample 3: too low"
}

test "the samples after shut-off don't count toward a gradient in the span" {
  report = judge_points([(0, 1000), (100, 1600), (110, 1500)], with_release(30))
  expect "{report.gradient}" == "fail at sample 1: no gradient in the span"
}

const long_span = with_release(30, with_span(400, 900))

test "with no chord, the torque may fall away in the span" {
  expect judge_points(tightening + [(600, 2300), (605, 0)], long_span).passed()
}

test "a bolt may spring back from, to or over the span after shut-off" {
  expect judge_points(tightening + [(595, 0)], long_span).passed()

  report = judge_points(tightening + [each((401, 0), (400, 0), (50, 0))], with_long_release(600))
  expect report.passed() and report.shut_off_sample == 3
}

test "with a chord, a sample in the span after shut-off isn't judged" {
  begun = [(0, 1000), (450, 3700), (500, 4000), (550, 4300), (600, 4600)]
  expect judge_points(begun + [(601, each(4590, 0))], with_chord(50, long_span)).passed()
}

test "an early shut-off fails the gradient, however good the samples after it are" {
  spiked = steady_with(0, [(50, 4700)])
  windows = with_long_release(600, each(head_bolt, with_chord(50)))
  report = judge_points(each(spiked, copy spiked[..8], spiked + [(595, 0)]), windows)
  expect report.shut_off_sample == 1
  expect "{report.gradient}" == "fail at sample 1: no gradient in the span"
}

test "200 good bolts that are recorded as the tool lets go all pass with a release" (seed: Int) {
  windows = with_chord(50, each(head_bolt, with_span(100, 550), with_span(100, 700)))
  var rng = random.new(seed)
  for _ in 0..200 {
    var points = List.filled_by(121, i => (5 * i, 1000 + 30 * i + rng.below(21) - 10))
    moved = rng.below(61) - 30
    for i in 1..=10 { points.push((600 + moved * i / 10, 4600 - 460 * i)) }
    expect not judge_points(points, windows).passed()

    report = judge_points(points, with_release(30, windows))
    expect report.passed() and report.shut_off_sample == 120
  }
}

test "a release has to cover the angle from its largest to its smallest" {
  expect let_go([(620, 2300), (590, 0)], 30).passed()
  expect not let_go([(620, 2300), (590, 0)], 29).passed()
}

test "a release hides just the faults that the README says" {
  (more, hides) = each((0, true), (1, false))
  expect let_go([(610, 2000), (630 + more, 500)]).passed() == hides
  expect let_go([(570 - more, 0)]).passed() == hides
  expect judge_points(tightening + [(570 - more, 0), (590, 3000)], long_span).passed() == hides
  expect let_go([(570 - more, 0), (590, 3000), (588, 0)]).passed() == hides
  expect let_go([(700, 4900), (730 + more, 4800)]).passed() == hides
  expect let_go([(700, 4900), (875 + more, 0)], 175).passed() == hides
}

test "a bolt that yields is read at its peak, if that's in the tail" {
  yielding = [(0, 1000), (100, 1600), (400, 3400), (490, 4100), (510, 4050)]
  expect judge_points(yielding).passed()
  expect "{judge_points(yielding, with_release(30)).angle}" == "fail at sample 3: too low"
}

// The tool lets go in this span.
const whole_span = with_release(30, with_span(100, 700))

test "the tool may spring back in the span by the release, and no further" {
  within = judge_points(tightening + [(570, 0)], whole_span)
  expect within.passed() and within.shut_off_sample == 3

  beyond = judge_points(tightening + [(569, 0)], whole_span)
  expect "{beyond.torque}" == "fail at sample 4: too low"
  expect "{beyond.gradient}" == "fail at sample 4: turned back"
}

const every_five_degrees = List.filled_by(13, i => (50 * i, 1000 + 300 * i))

test "with a chord, the torque may fall away in the span" {
  report = judge_points(every_five_degrees + [(605, 0)], with_chord(50, whole_span))
  expect report.passed() and report.shut_off_sample == 12
}

// What a station keeps of each tightening.
data Saved is Json { joint_id: Text, windows: Spec, report: Report }

fn overshot_chord() -> Report {
  var points = copy every_five_degrees[..9]
  points[4] = (200, 2301)
  judge_points(points, with_chord(50))
}

test "a caller's record that holds a report is written as JSON, and read back equal" {
  expect judge_points(tightening).passed()
  expect "{overshot_chord().gradient}" == "fail at sample 4: too high, measured from sample 3"

  report = each(judge_points(tightening), judge_points([]), overshot_chord())
  saved = Saved { joint_id: "head-1", windows: head_bolt, report }
  expect json.decode<Saved>(json.encode(saved)) == saved
}

test "a saved failure has its reason and its samples as separate values, as in the README" {
  var points = copy every_five_degrees
  points[4] = (200, 2301)
  expect json.encode(judge_points(points, with_chord(50)))
    == `{"torque":"passed","angle":"passed",`
      + `"gradient":{"failed":{"reason":"too_high","sample":4,"measured_from":3}},`
      + `"threshold_sample":0,"shut_off_sample":12}`

  expect json.encode(judge_points([]).torque) == `{"failed":{"reason":"empty_curve"}}`
  expect json.encode(SpecError.unknown_joint) == `"unknown_joint"`
}

// What it keeps of one that got no verdict.
data Unjudged is Json { joint_id: Text, problem: SpecError }

test "a caller's record that holds a SpecError is written as JSON, and read back equal" {
  saved = Unjudged { joint_id: "head-1", problem: each(SpecError.all) }
  expect json.decode<Unjudged>(json.encode(saved)) == saved
}
