# jointwindow
A Stet package that judges a tightened bolt by its torque-angle curve. It checks three stacked
windows: the final torque, the final angle counted from a threshold torque, and a gradient band over
a span of angle. You get pass or fail for each window and for the whole joint, and a failure names
the sample where the window was left.

Torque is in hundredths of a newton-metre, and angle is in tenths of a degree. Both are Ints that
grow in the direction of tightening. Limits include their ends, and samples are numbered from 0.

## Using it
Add the package to your program with `stet add PATH/TO/THIS/FOLDER plant/jointwindow`.

```stet
import plant/jointwindow { GradientBand, Limits, Sample, Spec }

const head_bolt = Spec {
  final_torque: Limits { min: 4000, max: 5000 },  // 40 to 50 Nm
  threshold_torque: 1000,  // 10 Nm
  final_angle: Limits { min: 500, max: 700 },  // 50 to 70 degrees
  gradient: GradientBand {
    span: Limits { min: 100, max: 400 },  // From 10 to 40 degrees,
    rise: Limits { min: 40, max: 80 },  // 0.4 to 0.8 Nm
    per_angle: 10,  // for each degree.
  },
}

fn main() {
  specs = Map<Text, Spec>.of_pairs([("head-1", head_bolt)])
  curve = [
    Sample { torque: 1000, angle: 0 },
    Sample { torque: 2200, angle: 200 },
    Sample { torque: 2100, angle: 400 },
    Sample { torque: 4600, angle: 600 },
  ]

  report = jointwindow.evaluate(curve, "head-1", id => specs.get(id))
  Console.print("{report.passed()}")  // false
  Console.print("{report.torque}")  // pass
  Console.print("{report.gradient}")  // fail at sample 2: too low
}
```

demo/main.stet is a longer example.

| Call | What it does |
|-|-|
| `evaluate(curve, joint_id, lookup)` | Asks your lookup once for the joint's `Spec`, and returns a `Report`. |
| `judge(curve, spec)` | Does the same with a `Spec` that you already have. |
| `report.passed()` | Says whether the whole joint passed. |
| `spec.check()` | Refuses a spec that makes no sense, so that you can find it before a bolt does. |

A `Report` has the verdicts `torque`, `angle` and `gradient`, the `threshold_sample` that angle was
counted from, and the `shut_off_sample` that the final torque and angle were read at, which is none
for an empty curve. A verdict is `:passed`, or `:failed(Failure { reason, sample, measured_from })`.
`measured_from` is none unless a gradient over a [chord](#a-chord) was too low or too high.

The lookup is a `readonly fn`. It may read a Map, a file, a web page's vars or a `readonly` operation
of your own port, but a lookup that changes any of them, or the curve, doesn't compile (except in a web page, below).
Its own failures are passed on, including a `SpecError` from `spec.check()`. If it returns none, or a
spec that makes no sense, the call fails with a `SpecError`, and the bolt gets no verdict.

## Refusals
A refusal is a `SpecError`. It blames the spec and not the bolt, so the bolt gets no verdict. If
several apply, you get the first in this list.

1. `:unknown_joint`: Your lookup has no spec for the joint.
2. `:torque_limits`: The final torque's `min` is above its `max`.
3. `:angle_limits`: The final angle's `min` is above its `max`.
4. `:gradient_span`: The span starts below 0, or doesn't end after it starts.
5. `:gradient_rise`: The rise's `min` is above its `max`.
6. `:gradient_per_angle`: `per_angle` is below 1.
7. `:span_past_angle`: The span starts at or past the largest final angle.
8. `:threshold_above_torque`: The threshold is above the largest final torque.
9. `:chord_too_short`: The chord is below 1.
10. `:chord_too_long`: Four chords are longer than the span, up to the largest final angle.
11. `:negative_release`: The release is below 0.
12. `:release_too_long`: Four releases are more than the largest final angle.

The gradient's band isn't compared with the final torque, so a spec that's accepted may still fail
every bolt.

## How the windows are judged
**Shut-off** is the last sample, so end the curve before the tool lets go, or else state a
[release](#a-release). With one, the rest of this section is about the curve up to shut-off.

**Torque and angle** have to be within their limits at shut-off, and never above them before it. So a
bolt that peaks at 51 Nm and shuts off at 45 fails a limit of 50, and so does one that reads 51 for a
single sample. Angle is counted from the first sample at or above the threshold torque, and earlier
angles aren't judged.

**The span** is a stretch of that counted angle. It may end past the final angle, and a curve may end
inside it. With no chord, two samples in it at different angles are enough, however little of it they
cover.

**Torque is lost** if a sample is below the threshold torque once the bolt has been past the span. That
counts from the first sample after the threshold sample that's past the span, up to shut-off, and it
fails a torque window that would otherwise pass. It catches a bolt that was undone and tightened
again, but it has limits:
- A smaller drop isn't caught by this. A head bolt can fall from 46 Nm to 10, be tightened again and
  pass.
- A pause past the span, as between two stages of a tightening, fails if it lets the torque fall below
  the threshold.
- It says nothing until the bolt has been past the span, so nothing at all of one that stops inside it.

**The gradient** is never interpolated or rounded. With no chord, it's taken from each sample to the
next, where both are in the span. Torque that changes at a standing angle is then outside any band,
and noise decides the gradient of a finely sampled curve, so give such a curve a chord.

**With a chord,** the gradient is taken between every two samples in the span that are a chord or more
apart. Closer samples aren't compared. The span needs two samples that are at least two chords apart.
A step after the threshold sample is a **gap** if it turns forward through more than a chord of the
span. Only the part of the step within the span counts, whether or not its samples are in it.

**Turning back** fails the gradient if either sample of the step is in the span, if the step jumps
from past the span to before it, or if it lies between two samples in the span. So a bolt that backs
out of the span fails, and so does one that springs back into it. Only steps after the threshold
sample count. Any other step may go back. A chord changes none of this, however small the step.

| Reason | Window | The sample that it names |
|-|-|-|
| `:too_high` | torque, angle | The first that's above the window, whatever the reading at shut-off |
| `:too_low` | torque, angle | No sample is too high, and shut-off is below the window. It names the first of those that stay below it to the end, or the last sample if the curve never got up to it |
| `:torque_lost` | torque | The torque is neither too high nor too low, but was lost. It names the first such sample |
| `:turned_back`, `:too_low`, `:too_high`, `:gap` | gradient | The first that ends a step or a gradient which breaks a rule above. If it breaks several, the reasons come in this order. With a chord, the bad gradient that starts latest decides between too low and too high, and its start is `measured_from` |
| `:no_gradient` | gradient | No rule is broken, but the span has no two samples at different angles, or with a chord, two chords apart. It names the first sample past the span, or else the last |
| `:threshold_not_reached` | angle, gradient | The last sample |
| `:empty_curve` | all | None |

## A chord
A chord is the shortest angle that a gradient is taken over. It lets you hand over a noisy curve as it
was sampled. Here the head bolt gets one of 5 degrees, and a curve with a sample every half degree:

```stet
const chorded = Spec { ..head_bolt, gradient: GradientBand { ..head_bolt.gradient, chord: 50 } }

fn main() {
  // It rises by 0.6 Nm a degree, and every other sample reads 0.2 Nm high.
  var curve = List.filled_by(121, i => Sample { torque: 1000 + 30 * i + i % 2 * 20, angle: 5 * i })
  Console.print("{jointwindow.judge(curve, head_bolt).gradient}")  // fail at sample 21: too high
  Console.print("{jointwindow.judge(curve, chorded).gradient}")  // pass

  curve[60].torque -= 150
  Console.print("{jointwindow.judge(curve, chorded).gradient}")
  // fail at sample 60: too low, measured from sample 50
}
```

A million samples take about 30 ms, whatever the chord.

**Choose the shortest chord that clears the noise.**
- Divide the noise, from its lowest to its highest, by the margin between a good bolt's gradient and
  the nearer limit of the band. Noise of ±0.1 Nm is 0.2 Nm. A head bolt that rises by 0.6 Nm a degree
  has a margin of 0.2 Nm a degree, so its chord has to be at least 1 degree, or 10. One that rises by
  0.75 needs 4 degrees. Work from the worst noise and the good bolt that's nearest a limit, since one
  bad pair fails the joint.
- It has to be at least the longest step between two samples, at the tool's top speed, or that step is
  a gap.
- It can be at most a quarter of the span, up to the largest final angle. If good bolts stop inside the
  span, leave them room for two samples in it that are two chords apart.

**A chord hides whatever it can't tell from noise.** A slip, a spike or a stall passes so long as every
gradient across it, over a chord or more, stays in the band. So a longer chord or a wider band hides
more. With the chord above and a sample at each tenth of a degree:
- A head bolt that rises by 0.6 Nm a degree can suddenly lose or gain 1 Nm, for one sample or for good,
  or stop rising for 1.6 degrees, and still pass.
- One that rises by 0.8 Nm a degree can suddenly lose 2 Nm.

Sparser samples can hide more. Up to a chord at each end of the span may have no sample at all, and
nothing is seen there.

## A release
A release is how far the angle may move as the tool lets go. It lets you hand over a curve that goes on
after shut-off, while the torque falls away. Here the head bolt gets one of 3 degrees:

```stet
const released = Spec { ..head_bolt, release: 30 }

fn main() {
  points = [(0, 1000), (100, 1600), (400, 3400), (600, 4600), (598, 2300), (595, 0)]
  curve = points.map(((angle, torque)) => Sample { torque, angle })
  Console.print("{jointwindow.judge(curve, head_bolt).torque}")  // fail at sample 4: too low

  report = jointwindow.judge(curve, released)
  Console.print("{report.passed()}")  // true
  if report.shut_off_sample is some(at) {
    Console.print("sample {at}, torque {curve[at].torque}")  // sample 3, torque 4600
  }
}
```

Take the largest angle from the threshold sample on. The **tail** is the longest run of samples at the
curve's end that are each no more than the release behind that angle. **Shut-off** is the sample in the
tail with the most torque, or the last of them in a tie. It's the last sample if the tail is empty or
the threshold is never reached. The joint is judged as if the curve had been cut just after shut-off.
Nothing after it is judged, so the tool may let go in the span.

A million samples take at most about 35 ms, whatever the release.

**Choose the shortest release that covers the tool letting go.**
- On recordings of good bolts, measure from the largest angle to the smallest, from shut-off to the
  end. Take the worst, and add the encoder's noise. A bolt that coasts on by 2 degrees and then springs
  back by 3 needs 30.
- If it's too short, a sample on the way down is taken for shut-off. That usually fails a good bolt as
  too low.
- It can be at most a quarter of the largest final angle, which is 175 for the head bolt. That refuses a
  wild mistake, but not every one: with 175, a bolt can strip at 70 degrees, spin to 87.5 and pass.

**A release hides whatever it can't tell from the tool letting go.** With the release above:
- A head bolt whose thread strips or whose shank breaks passes, if it was within its windows at its
  peak and the tool stops within 3 degrees of there.
- So does one that's backed off by up to 3 degrees, in the span or outside it, even if it's left loose
  or tightened again to less.
- One that shuts off at 70 degrees can turn on to 73, past its largest final angle, and pass.

It can also fail a bolt that passes without it, since the angle is read at the most torque in the
tail. A bolt that yields is read at its peak if that's in the tail.

## Saving a report
A `Report` can be written as JSON and read back, by itself or in a record of your own. So can a
`SpecError`, which is written as its name, such as `"unknown_joint"`.

```stet
import json { Json }

data Saved is Json { joint_id: Text, report: jointwindow.Report }

fn main() {
  var curve = List.filled_by(13, i => Sample { torque: 1000 + 300 * i, angle: 50 * i })
  curve[4].torque = 2301

  saved = Saved { joint_id: "head-1", report: jointwindow.judge(curve, chorded) }
  text = json.encode(saved)
  Console.print(text)
  Console.print("{json.decode<Saved>(text) == saved}")  // true
}
```

It writes this, on one line:

```json
{
  "joint_id": "head-1",
  "report": {
    "torque": "passed",
    "angle": "passed",
    "gradient": {"failed": {"reason": "too_high", "sample": 4, "measured_from": 3}},
    "threshold_sample": 0,
    "shut_off_sample": 12
  }
}
```

A reason has its name from the table above, and a sample that's none is left out. The joint's own
result isn't saved: call `passed()` on the report that you read back.

## What's proved
These hold for every curve and every spec, over the whole range of an Int.

**The verdicts are exact.**
- A joint passes exactly when all three windows pass.
- Each window passes or fails just as described above, with a chord and a release too. A failure has
  the reason and the samples that the table gives.
- Angle is counted from the first sample at or above the threshold. A joint that never reaches the
  threshold fails.
- Shut-off is the sample described above, and final torque and final angle are both read there. No
  later sample has more torque, or an angle that differs from shut-off's by more than the release.
- With no release, shut-off is the last sample, and the whole curve is judged. With one, the report is
  that of the curve cut just after shut-off, with no release.
- A gradient that's called too low or too high really is outside the band, between two samples in the
  span. With a chord, the failure names both, and they're a chord or more apart.

**In a joint that passed:**
- The torque and the angle were within their limits at shut-off.
- No sample is above the largest final torque. Up to shut-off, the counted angle was never past the
  largest final angle.
- Once the bolt had been past the span, its torque was never below the threshold, up to shut-off.
- Even after shut-off, the counted angle was never more than a quarter past the largest final angle.
  Nor did the bolt go back from shut-off by more than a quarter of that limit.
- The bolt turned forward between two samples in the span.
- Up to shut-off, the gradient between any two samples in the span is in the band, unless they're
  closer than a chord.
- From the threshold sample to shut-off, the bolt never turned back in the span, into it, out of it or
  over it.
- With a chord, there's no gap up to shut-off. Every sample in the span until then is one end of a
  gradient over a chord or more that's in the band.

**A good bolt passes,** if its spec makes sense. Here a good bolt never turns back after the threshold,
until the tool lets go, and each gradient that's taken in the span is in the band.
- With no chord and no release, it passes if it ends within both final limits, was never above the
  largest final torque, never lost its torque, and turned between two samples in the span.
- With a release and no chord, that bolt still passes when the tool's letting go is recorded, given two
  things. It shuts off at its most torque, and has less afterwards. And from shut-off on, its angle
  stays within the release of its largest angle.
- With a chord, it passes the gradient if by shut-off it has left no gap, and has turned through the
  whole span or as far as the largest final angle.

**A spec is refused exactly when it makes no sense,** and for its first fault in the order of
`SpecError`.
- If a good bolt meets the spec's windows with no chord and no release, the span isn't refused as past
  the final angle. Nor is the threshold refused, unless that bolt's threshold sample was above the
  largest final torque.
- In an accepted spec, a bolt that gets up to the largest final torque has reached the threshold.
- In an accepted spec, the span can be reached. A bolt never fails for having no gradient if it's sampled
  once at each tenth of a degree, and shuts off at the largest final angle or later.

**`evaluate` asks the lookup exactly once,** for the joint that you named, and judges the curve by that
answer. It fails with `:unknown_joint` if there's no spec, and passes on the lookup's own failure. This
is proved with a stand-in for your lookup, which may give any answer, or fail with one type of error.

**A `Report` or a `SpecError` that's written as JSON reads back equal.**

**The package's own code never panics or overflows, and always finishes.**

**What the proofs don't say.** They stop at the samples and the spec that you hand over.
- A pass doesn't say that the bolt was left tight. With a release, a bolt that strips or is backed off
  can be taken for the tool letting go.
- A pass doesn't say that the samples cover the span. A drop in torque before the span's first sample
  isn't seen. Nor is one after its last, if it stays at the threshold or above and recovers in time for
  shut-off.
- Nothing says that the units are right, or that your lookup finds the right spec, finishes or doesn't
  panic.

## What's only tested
- That a lookup can't change the curve or the specs. The compiler enforces it, and
  test/lookup-only-reads.sh checks that a lookup which changes the curve, a Map, a file or a provider
  is refused, and that one which reads them isn't. In a web page, Stet's `readonly` doesn't stop a
  plain request or the edit of a page's var (`stet doc 16.3`), so a lookup there can change specs or
  a curve that the page keeps in a var. In a page, find the spec yourself and call `judge`.
- That you can catch a `SpecError` that your lookup fails with, and tell it from your own failures.
- That the time grows in step with the samples. test/million-samples.stet checks that a million take
  under a second, with chords of 1, 100,000 and 250,000 samples, and with the whole curve in the tail.
- That a noisy head bolt passes with a chord, with a release or without, and the examples of what a
  chord and a release hide, and of the limits of torque lost.
- The printed text of each verdict and each `SpecError`.
- What the JSON looks like, and that a record of your own which holds a report reads back equal.
- That the examples and the calls above work from outside the package.

No rule is left to a guard at run time.
