// What the tests share. Each file beside this one has the tests of one subject, and like a caller,
// sees only the package's public names.
import jointwindow { Failure, GradientBand, Limits, Reason, Report, Sample, Spec, Verdict }

// README.md's head bolt, without its chord and its release. It ends at 40 to 50 Nm, 50 to 70
// degrees past 10 Nm, and rises by 0.4 to 0.8 Nm a degree from 10 to 40 degrees.
pub const head_bolt = Spec {
  final_torque: Limits { min: 4000, max: 5000 },
  threshold_torque: 1000,
  final_angle: Limits { min: 500, max: 700 },
  gradient: GradientBand {
    span: Limits { min: 100, max: 400 },
    rise: Limits { min: 40, max: 80 },
    per_angle: 10,
  },
}

pub fn with_span(min: Int, max: Int) -> Spec {
  Spec { ..head_bolt, gradient: GradientBand { ..head_bolt.gradient, span: Limits { min, max } } }
}

pub fn with_chord(chord: Int, windows: Spec = head_bolt) -> Spec {
  Spec { ..windows, gradient: GradientBand { ..windows.gradient, chord } }
}

pub fn with_release(release: Int?, windows: Spec = head_bolt) -> Spec {
  Spec { ..windows, release }
}

pub fn with_largest_angle(max: Int, windows: Spec = head_bolt) -> Spec {
  Spec { ..windows, final_angle: Limits { ..windows.final_angle, max } }
}

// A sample, written as its angle and its torque.
pub type Point = (Int, Int)

// A good head bolt, from the threshold to the end of the span.
pub const to_span_end: List<Point> = [(0, 1000), (100, 1600), (400, 3400)]

// The same bolt, up to shut-off.
pub const to_shut_off: List<Point> = to_span_end + [(600, 4600)]

// The same again, with a sample every 5 degrees in the span, as a chord of 50 needs.
pub const steady: List<Point> = [
  (0, 1000),
  (100, 1600),
  (150, 1900),
  (200, 2200),
  (250, 2500),
  (300, 2800),
  (350, 3100),
  (400, 3400),
  (600, 4600),
]

// The steady curve, with these points put in after one of its samples.
pub fn steady_with(after: Size, points: List<Point>) -> List<Point> {
  steady[..after + 1] + points + steady[after + 1..]
}

// The same bolt, with a sample every 5 degrees throughout.
pub const every_five_degrees: List<Point> = List.filled_by(13, i => (50 * i, 1000 + 300 * i))

pub fn ten_degrees_apart(torques: [Int]) -> List<Point> {
  List.filled_by(torques.size, i => (100 * i, torques[i]))
}

pub fn curve_of(points: [Point]) -> List<Sample> {
  points.map(((angle, torque)) => Sample { torque, angle })
}

pub fn judge_points(points: [Point], windows: Spec = head_bolt) -> Report {
  jointwindow.judge(curve_of(points), windows)
}

pub fn failure(reason: Reason, sample: Size?, measured_from: Size? = none) -> Verdict {
  :failed(Failure { reason, sample, measured_from })
}

// The gradient's verdict on a curve that reaches the threshold at sample 0 and angle 0, and then
// has these points.
pub fn gradient_after_threshold(points: List<Point>, windows: Spec = head_bolt) -> Verdict {
  judge_points([(0, 1000)] + points, windows).gradient
}
