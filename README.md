# jointwindow
A Stet package that judges a tightened bolt by its torque-angle curve. It checks three stacked
windows: the final torque, the final angle counted from a threshold torque, and a gradient band over
a span of angle. You get pass or fail for each window and for the whole joint, and a failure names
the sample where the window was left.

Torque is in hundredths of a newton-metre, and angle is in tenths of a degree. Both are Ints that
grow in the direction of tightening. Limits include their ends, and samples are numbered from 0.

## Using it
Add the package to your program with `stet add PATH/TO/THIS/FOLDER plant/jointwindow`.

```stet
import plant/jointwindow { GradientBand, Limits, Sample, Spec }

const head_bolt = Spec {
  final_torque: Limits { min: 4000, max: 5000 },  // 40 to 50 Nm
  threshold_torque: 1000,  // 10 Nm
  final_angle: Limits { min: 500, max: 700 },  // 50 to 70 degrees
  gradient: GradientBand {
    span: Limits { min: 100, max: 400 },  // From 10 to 40 degrees,
    rise: Limits { min: 40, max: 80 },  // 0.4 to 0.8 Nm
    per_angle: 10,  // for each degree.
  },
}

fn main() {
  specs = Map<Text, Spec>.of_pairs([("head-1", head_bolt)])
  curve = [
    Sample { torque: 1000, angle: 0 },
    Sample { torque: 2200, angle: 200 },
    Sample { torque: 2100, angle: 400 },
    Sample { torque: 4600, angle: 600 },
  ]

  report = jointwindow.evaluate(curve, "head-1", id => specs.get(id))
  Console.print("{report.passed()}")  // false
  Console.print("{report.torque}")  // pass
  Console.print("{report.gradient}")  // fail at sample 2: too low
}
```

demo/main.stet is a longer example.

| Call | What it does |
|-|-|
| `evaluate(curve, joint_id, lookup)` | Asks your lookup once for the joint's `Spec`, and returns a `Report`. |
| `judge(curve, spec)` | Does the same with a `Spec` that you already have. |
| `report.passed()` | Says whether the whole joint passed. |
| `spec.check()` | Refuses a spec that makes no sense, so that you can find it before a bolt does. |

A `Report` has the verdicts `torque`, `angle` and `gradient`, and the `threshold_sample` that angle
was counted from. A verdict is `:passed`, or `:failed(Failure { reason, sample })`.

The lookup is a `readonly fn`. It may read a Map, a file or a `readonly` operation of your own port,
but a lookup that changes any of them, or the curve, doesn't compile (except in a web page, below).
Its own failures are passed on, including a `SpecError` from `spec.check()`. If it returns none, or a
spec that makes no sense, the call fails with a `SpecError`, and the bolt gets no verdict.

A spec makes no sense if one of its windows doesn't (NOTES.md lists the cases), if its span starts at
or past the largest final angle, or if its threshold is above the largest final torque. A chord has to
be at least 1, and four of them have to fit in the span, up to the largest final angle. The gradient's
band isn't compared with the final torque, so a spec that's accepted may still fail every bolt.

## How the windows are judged
**Torque and angle** are read at the last sample, so end the curve at shut-off, before the tool lets
go. A peak isn't held to the limits: a bolt that peaks at 900 Nm and ends at 45 passes a limit of 50.
Angle is counted from the first sample at or above the threshold torque.

**The span** is a stretch of that counted angle. It may end past the final angle, and a curve may end
inside it. Two samples in it at different angles are enough, however little of it they cover.

**The gradient** is taken from each sample to the next, where both are in the span. Nothing is
interpolated or rounded. Torque that changes at a standing angle is outside any band, so hand over
one sample for each angle, far enough apart for noise not to matter.

**Turning back** fails the gradient if either sample of the step is in the span, if the step jumps
from past the span to before it, or if it lies between two samples in the span. So a bolt that backs
out of the span fails, and so does one that springs back into it. Only steps after the threshold
sample count. Any other step may go back.

| Reason | Window | The sample that it names |
|-|-|-|
| `:too_high` | torque, angle | The first of those that stay above the window to the end |
| `:too_low` | torque, angle | The first of those that stay below the window to the end, or the last sample if the curve never got up to it |
| `:too_low`, `:too_high`, `:turned_back` | gradient | The end of the first step that breaks one of the gradient's rules above |
| `:no_gradient` | gradient | No step breaks a rule, but the span has no two samples at different angles. It names the first sample past the span, or else the last |
| `:threshold_not_reached` | angle, gradient | The last sample |
| `:empty_curve` | all | None |

## What's proved
For every curve and every spec, over the whole range of an Int:
- A joint passes exactly when all three windows pass.
- Angle is counted from the first sample at or above the threshold, and a joint that never reaches
  the threshold fails.
- Each window passes or fails exactly as described above, with the reason and the sample in the table.
- In a joint that passed, the final torque and angle are within their limits, and the bolt turned
  between two samples in the span. The gradient between any two samples in the span is in the band,
  however far apart they are.
- A joint never passes if, after the threshold sample, its bolt turned back from or to a sample in the
  span, or over the whole span.
- A gradient that's called too low or too high is outside the band, and between two samples in the
  span.
- A good bolt passes: one that ends within both limits, never turns back after the threshold, turns
  between two samples in the span, and keeps to the band there. Its spec has to make sense. Such a
  bolt's spec is never refused for a span past the final angle, nor for its threshold unless the
  threshold sample was above the largest final torque.
- `judge` refuses a spec exactly when it makes no sense, and for its first fault in the order of
  `SpecError`.
- An accepted spec's threshold and span are within reach. A bolt that gets up to the largest final
  torque has reached the threshold. One that's then sampled once at each tenth of a degree, up to the
  largest final angle, never fails for having no gradient in the span.
- `evaluate` asks the lookup exactly once, for the joint that you named, and judges the curve by that
  answer. It fails with `:unknown_joint` if there's no spec, and passes on the lookup's own failure.
- The package's own code never panics or overflows, and always finishes.

The proofs stop at the samples and the spec that you hand over. They don't say that the units are
right, that the curve ends at shut-off, or that your lookup finds the right spec, finishes or doesn't
panic. Nor do they say that the samples cover the span: a drop in torque before its first sample or
after its last isn't seen. `evaluate` is proved with a port in the lookup's place, which may give any
answer, or fail with one type that stands for yours.

## What's only tested
- That a lookup can't change the curve or the specs. The compiler enforces it, and
  test/lookup-only-reads.sh checks that a lookup which changes the curve, a Map, a file or a provider
  is refused, and that one which reads them isn't. In a web page, Stet's `readonly` doesn't stop a
  plain request or the edit of a page's var (`stet doc 16.3`), so a lookup there can change specs or
  a curve that the page keeps in a var. In a page, find the spec yourself and call `judge`.
- That you can catch a `SpecError` that your lookup fails with, and tell it from your own failures.
- The printed text of each verdict and each `SpecError`.
- That the example and the calls above work from outside the package.

No rule is left to a guard at run time.
