// A station that judges three tightenings of one joint, and then meets a joint that it doesn't
// know.
import jointwindow { GradientBand, Limits, Sample, Spec }

const head_bolt = Spec {
  final_torque: Limits { min: 4000, max: 5000 },  // 40 to 50 Nm
  threshold_torque: 1000,                         // 10 Nm
  final_angle: Limits { min: 500, max: 700 },     // 50 to 70 degrees
  gradient: GradientBand {
    span: Limits { min: 100, max: 400 },  // From 10 to 40 degrees,
    rise: Limits { min: 40, max: 80 },    // 0.4 to 0.8 Nm
    per_angle: 10,                        // for each degree.
  },
}

// This station takes a sample every 10 degrees.
fn sampled(torques: [Int]) -> List<Sample> {
  List.filled_by(torques.size, i => Sample { torque: torques[i], angle: 100 * i })
}

fn show(title: Str, curve: [Sample], joint_id: Str, specs: Map<Text, Spec>) {
  report = jointwindow.evaluate(curve, joint_id, id => specs.get(id)) catch e {
    Console.print("{title}: not judged, {e}")
    return
  }

  Console.print("{title}: {if report.passed() { "PASS" } else { "FAIL" }}")
  Console.print("  torque    {report.torque}")
  Console.print("  angle     {report.angle}")
  Console.print("  gradient  {report.gradient}")
}

fn main() {
  specs = Map<Text, Spec>.of_pairs([("head-1", head_bolt)])
  good = sampled([200, 1000, 1600, 2200, 2800, 3400, 4000, 4600])
  show("good bolt", good, "head-1", specs)
  show("slipping bolt", sampled([200, 1000, 1600, 2200, 2100, 3400, 4000, 4600]), "head-1", specs)
  show("spinning bolt", sampled([200, 300, 250, 300]), "head-1", specs)
  show("unlisted bolt", good, "sump-4", specs)
}
