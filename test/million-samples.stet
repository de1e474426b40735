// A million samples in the span are judged in under a second, however many there are to a chord.
import jointwindow { GradientBand, Limits, Sample, Spec }

const size = 1_000_000

data WrongVerdict { chord: Int, verdict: Text }
data TooSlow { chord: Int, took: Duration }

fn time_verdict(curve: [Sample], chord: Int, expected: Str) {
  span = Limits { min: 0, max: size }
  windows = Spec {
    final_torque: Limits { min: 0, max: 10 * size },
    threshold_torque: 0,
    final_angle: span,
    gradient: GradientBand { span, rise: Limits { min: 4, max: 8 }, per_angle: 1, chord },
  }

  began = Clock.monotonic()
  verdict = "{jointwindow.judge(curve, windows).gradient}"
  took = Clock.monotonic() - began
  Console.print("chord {chord}: {verdict}, in {took}")
  if verdict != expected { fail WrongVerdict { chord, verdict } }
  if took >= 1s { fail TooSlow { chord, took } }
}

fn main() {
  last = size - 1
  for chord in [1, 100_000, size / 4] {
    // Along each limit of the band, and between them.
    for slope in [4, 6, 8] {
      time_verdict(List.filled_by(size, i => Sample { torque: slope * i, angle: i }), chord, "pass")
    }

    var dropped = List.filled_by(size, i => Sample { torque: 4 * i, angle: i })
    dropped[last].torque -= 1
    blame = "fail at sample {last}: too low, measured from sample {last - chord}"
    time_verdict(dropped, chord, blame)
  }
}
