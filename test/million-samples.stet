// A million samples in the span are judged in under a second, however many there are to a chord or
// in the tail.
import jointwindow { GradientBand, Limits, Sample, Spec }

const size = 1_000_000

data WrongVerdict { title: Text, verdict: Text }
data TooSlow { title: Text, took: Duration }

fn time_verdict(curve: [Sample], chord: Int, expected: Str, release: Int? = none) {
  span = Limits { min: 0, max: size }
  windows = Spec {
    final_torque: Limits { min: 0, max: 10 * size },
    threshold_torque: 0,
    final_angle: Limits { min: 0, max: 4 * size },
    gradient: GradientBand { span, rise: Limits { min: 4, max: 8 }, per_angle: 1, chord },
    release,
  }

  title = "chord {chord}" + if release is some(angle) { ", release {angle}" } else { "" }
  began = Clock.monotonic()
  verdict = "{jointwindow.judge(curve, windows).gradient}"
  took = Clock.monotonic() - began
  Console.print("{title}: {verdict}, in {took}")
  if verdict != expected { fail WrongVerdict { title, verdict } }
  if took >= 1s { fail TooSlow { title, took } }
}

fn main() {
  last = size - 1
  for chord in [1, 100_000, size / 4] {
    // Along each limit of the band, and between them.
    for slope in [4, 6, 8] {
      time_verdict(List.filled_by(size, i => Sample { torque: slope * i, angle: i }), chord, "pass")
    }

    var dropped = List.filled_by(size, i => Sample { torque: 4 * i, angle: i })
    dropped[last].torque -= 1
    blame = "fail at sample {last}: too low, measured from sample {last - chord}"
    time_verdict(dropped, chord, blame)

    // The tool lets go in the span, which isn't judged.
    dropped[last].torque = 0
    for release in [1, size] { time_verdict(dropped, chord, "pass", release) }
  }
}
