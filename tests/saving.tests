// Reports and refusals as JSON.
import jointwindow { Report, Spec, SpecError }
import json { Json }
import ./helpers {
  every_five_degrees, failure, head_bolt, judge_points, to_shut_off, to_span_end, with_chord,
}

// What a station keeps of each tightening.
data Saved is Json { joint_id: Text, windows: Spec, report: Report }

// What it keeps of one that got no verdict.
data Unjudged is Json { joint_id: Text, problem: SpecError }

// Its gradient over a chord of 50 is too high at sample 4.
const too_steep = every_five_degrees[..4] + [(200, 2301)] + every_five_degrees[5..]

test "a caller's record that holds a report is written as JSON, and read back equal" {
  passed = judge_points(to_shut_off)
  failed = judge_points(too_steep[..9], with_chord(50))
  expect passed.passed() and failed.gradient == failure(:too_high, 4, measured_from: 3)

  report = each(passed, judge_points([]), failed)
  saved = Saved { joint_id: "head-1", windows: head_bolt, report }
  expect json.decode<Saved>(json.encode(saved)) == saved
}

test "a caller's record that holds a SpecError is written as JSON, and read back equal" {
  saved = Unjudged { joint_id: "head-1", problem: each(SpecError.all) }
  expect json.decode<Unjudged>(json.encode(saved)) == saved
}

test "a saved failure has its reason and its samples as separate values" {
  expect json.encode(judge_points(too_steep, with_chord(50)))
    == `{"torque":"passed","angle":"passed",`
      + `"gradient":{"failed":{"reason":"too_high","sample":4,"measured_from":3}},`
      + `"threshold_sample":0,"shut_off_sample":12}`

  expect json.encode(judge_points([]).torque) == `{"failed":{"reason":"empty_curve"}}`
  expect json.encode(SpecError.unknown_joint) == `"unknown_joint"`
}

test "a saved failure leaves out where it was measured from, if it wasn't over a chord" {
  expect json.encode(judge_points(to_span_end + [(450, 0), (600, 4600)]))
    == `{"torque":{"failed":{"reason":"torque_lost","sample":3}},"angle":"passed",`
      + `"gradient":"passed","threshold_sample":0,"shut_off_sample":4}`
}

test "JSON that lacks a window, or has an unknown reason, isn't read as a report" {
  expect json.decode<Report>(`{"torque":"passed","angle":"passed"}`) fails

  bent = `{"torque":"passed","angle":"passed","gradient":{"failed":{"reason":"bent"}}}`
  expect json.decode<Report>(bent) fails
  expect json.decode<Report>(bent.replace("bent", "gap")) succeeds
}
