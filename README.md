# jointwindow
This Stet package tells an assembly station whether a bolt was tightened correctly. You give it the
bolt's torque-angle curve and the joint's spec, and it checks three windows:

- The **torque** has to end within its limits.
- The **angle** has to end within its limits. It's counted from the first sample at or above a
  threshold torque.
- The **gradient**, which is how fast the torque rises, has to stay in a band over a span of that angle.

The joint passes only if all three pass. A failure names the sample where the window was left.

Torque is in hundredths of a newton-metre, and angle is in tenths of a degree. Both are Ints that grow
in the direction of tightening. Limits include their ends, and samples are numbered from 0.

## Judging a bolt
Make a program, and add this package to it:

```sh
stet new station tool empty
cd station
stet add PATH/TO/THIS/FOLDER plant/jointwindow
```

Put this in its src/main.stet:

```stet
import plant/jointwindow { GradientBand, Limits, Sample, Spec }

const head_bolt = Spec {
  final_torque: Limits { min: 4000, max: 5000 },  // 40 to 50 Nm
  threshold_torque: 1000,                         // 10 Nm
  final_angle: Limits { min: 500, max: 700 },     // 50 to 70 degrees
  gradient: GradientBand {
    span: Limits { min: 100, max: 400 },  // From 10 to 40 degrees,
    rise: Limits { min: 40, max: 80 },    // 0.4 to 0.8 Nm
    per_angle: 10,                        // for each degree,
    chord: 50,                            // measured over 5 degrees or more.
  },
  release: 30,  // The angle may move by 3 degrees as the tool lets go.
}

// Each pair is the encoder's angle and the torque.
const recording = [
  // The bolt runs down.
  (0, 35), (3600, 60), (7100, 420),
  // It reaches the threshold and tightens, with some noise.
  (7200, 1004), (7248, 1281), (7297, 1590), (7341, 1839), (7388, 2135), (7390, 2131), (7436, 2420),
  (7484, 2697), (7530, 2988), (7577, 3255), (7625, 3556), (7672, 3827), (7738, 4233), (7800, 4603),
  // The tool lets go.
  (7803, 3120), (7798, 1260), (7794, 15),
]

fn main() {
  specs = Map<Text, Spec>.of_pairs([("head-1", head_bolt)])
  curve = recording.map(((angle, torque)) => Sample { torque, angle })

  report = jointwindow.evaluate(curve, "head-1", id => specs.get(id))
  Console.print("passed: {report.passed()}")

  // Here's the same bolt, with a dip of 2 Nm at one sample.
  var dipped = copy curve
  dipped[11].torque -= 200
  dipped_report = jointwindow.evaluate(dipped, "head-1", id => specs.get(id))
  Console.print("gradient: {dipped_report.gradient}")
}
```

Then `stet run` prints:

```text
passed: true
gradient: fail at sample 11: too low, measured from sample 9
```

A real recording needs both of the spec's optional settings:

- The **chord** is the shortest angle that a gradient is taken over. Without one, the gradient is taken
  from each sample to the next, and noise decides it.
- The **release** is how far the angle may move as the tool lets go. It lets the package find
  **shut-off**, the sample where the tightening ended. Without one, you have to end the curve there.

Before you use it on a line, read [its limits](#limits) and
[how to choose those two](#choosing-a-chord-and-a-release). demo/main.stet is a longer example.

## The calls
- `evaluate(curve, joint_id, lookup)` asks your lookup once for the joint's `Spec`, and returns a
  `Report`. The lookup may read a Map, a file or a `readonly` operation of your own port, and its own
  failures are passed on to you.
- `judge(curve, spec)` does the same with a `Spec` that you already have.
- `spec.check()` lets you find a spec that makes no sense before a bolt does. All three calls
  [refuse](#refusals) such a spec.
- `report.passed()` says whether the whole joint passed.

A `Report` has the verdicts `torque`, `angle` and `gradient`. Each is `:passed`, or
`:failed(Failure { reason, sample, measured_from })`. The report also has the `threshold_sample`, which
is none if the threshold was never reached, and the `shut_off_sample`, which is none for an empty curve.

### Saving a report
A `Report` or a `SpecError` can be written as JSON and read back, by itself or in a record of your own.
To run this, add its import to the top of the first example, and use its `main` in place of that one's.

```stet
import json

fn main() {
  var curve = recording.map(((angle, torque)) => Sample { torque, angle })
  curve[11].torque -= 200
  text = json.encode(jointwindow.judge(curve, head_bolt))
  Console.print(text)
  Console.print("passed: {json.decode<jointwindow.Report>(text).passed()}")
}
```

```text
{"torque":"passed","angle":"passed","gradient":{"failed":{"reason":"too_low","sample":11,"measured_from":9}},"threshold_sample":3,"shut_off_sample":16}
passed: false
```

A reason or a `SpecError` is written as its name, and a sample that's none is left out. The joint's own
result isn't saved, so call `passed()` on the report that you read back.

## What's proved
The compiler proves these for every curve and every spec, over the whole range of an Int. proved.stet
has the exact words, and a few more promises.

- **Every answer follows [the rules below](#the-rules-in-full).** That covers the threshold sample,
  shut-off, each verdict with its reason and its samples, and which fault a spec is refused for. A
  joint passes exactly when all three windows pass.
- **A bad bolt doesn't pass.** One that passed was within both final limits at shut-off. Until then it
  was never above either, never lost its torque past the span, and never turned back in the span.
- **A bad gradient doesn't pass.** Up to shut-off, the gradient between any two samples in the span is
  in the band, unless they're closer than a chord. With a chord, each of those samples was judged.
- **A release only cuts the curve.** The report is that of the curve cut just after shut-off. No later
  sample has more torque, or an angle that's further from shut-off's than the release.
- **A good bolt passes,** if its spec makes sense. A good bolt keeps to the limits and the band, has
  samples at two angles in the span, and never loses its torque or turns back after the threshold.
  - With a release, the tool's letting go may be recorded too. The bolt has to shut off at its most
    torque, have less afterwards, and from shut-off on, stay within the release of its largest angle.
  - With a chord, the promise is only that the gradient passes. The bolt has to leave no gap, and turn
    through the whole span or as far as the largest final angle.
- **An accepted spec's threshold and span can be reached** without going past its final limits.
- **`evaluate` asks the lookup exactly once,** for the joint that you named, and goes by that answer or
  passes on its failure. The proof uses a stand-in for your lookup, which may give any answer, or fail
  with one type of error.
- **A `Report` or a `SpecError` that's written as JSON reads back equal.**
- **The package's own code never panics or overflows, and always finishes.**

The proofs stop at the samples and the spec that you hand over. They don't say that the units are
right, or that your lookup finds the right spec, finishes or doesn't panic.

## What's only tested
- A lookup that changes the curve, a Map, a file or a provider doesn't compile, except in a web page,
  and one that reads them does. The compiler enforces this, and test/lookup-only-reads.sh checks it.
- You can catch a `SpecError` that your lookup fails with, and tell it from your own failures.
- A million samples are judged in under a second, with short and long chords and releases. They take at
  most about 35 ms.
- A noisy head bolt passes with a chord, with a release or without.
- Verdicts and refusals print the right text, the JSON looks as it does above, and a record of your own
  that holds a report reads back equal.
- The two examples above run as shown. Tests also show the limits below on a spike at the threshold, on
  a chord, on a release and on lost torque.

## Limits
A pass doesn't say that the bolt was left tight, or that the samples cover the span. The figures here
are for the head bolt above.

**The threshold goes by one sample.** One spike up to the threshold starts the count of angle early, and
can pass a bolt that turned too little. A chord doesn't help.

**One noisy sample can fail a good bolt.** A single reading above an upper limit fails it. So does a
step back in the span, however small. A chord softens neither.

**Much of the span can go unseen.** With no chord, two samples at different angles are enough, however
little of the span they cover. With one, up to a chord at each end may have no sample at all. A drop in
torque before the span's first sample isn't seen. Nor is one after its last, if it stays at the
threshold or above and recovers in time for shut-off.

**A chord hides whatever it can't tell from noise.** A slip, a spike or a stall passes so long as every
gradient across it stays in the band. A longer chord, a wider band or sparser samples can hide more.
With a sample at each tenth of a degree:
- A bolt that rises by 0.6 Nm a degree can suddenly lose or gain 1 Nm, for one sample or for good, or
  stop rising for 1.6 degrees, and still pass.
- One that rises by 0.8 Nm a degree can suddenly lose 2 Nm.

**A release hides whatever it can't tell from the tool letting go.**
- A bolt whose thread strips or whose shank breaks passes, if it was within its windows at its peak and
  the tool stops within 3 degrees of there.
- So does one that's backed off by up to 3 degrees, in the span or outside it, even if it's left loose
  or tightened again to less.
- One that shuts off at 70 degrees can turn on to 73, past its largest final angle, and pass.

**A release can fail a bolt that passes without it,** since the angle is read at the most torque near
the curve's end. A bolt that yields there is read at its peak. Noise too can move shut-off earlier, and
fail a good bolt that ends near the smallest final angle.

**Torque is only lost if it falls below the threshold, once the bolt has been past the span.**
- A bolt can fall from 46 Nm to 10, be tightened again and pass.
- The rule says nothing of a bolt that stops inside the span.
- A pause past the span, as between two stages of a tightening, fails if it lets the torque fall below
  the threshold.

**A spec that's accepted may still fail every bolt,** since the gradient's band isn't compared with the
final torque.

**A lookup can't query a database or send a GET.** A station that needs to should fetch the spec first,
and call `judge`.

**In a web page, a lookup can change things.** There Stet's `readonly` doesn't stop a plain request or
the edit of a page's var (`stet doc 16.3`). So a lookup can read specs or a curve that the page keeps
in a var, but can change them too. A page should find the spec itself, and call `judge`.

## Choosing a chord and a release
**Choose the shortest chord that clears the noise.**
- Divide the noise, from its lowest to its highest, by the margin between a good bolt's gradient and
  the nearer limit of the band. Noise of ±0.1 Nm is 0.2 Nm. A head bolt that rises by 0.6 Nm a degree
  has a margin of 0.2 Nm a degree, so its chord has to be at least 1 degree, or 10. One that rises by
  0.75 needs 4 degrees.
- Work from the worst noise and the good bolt that's nearest a limit, since one bad pair of samples
  fails the joint.
- Make it at least the longest step between two samples at the tool's top speed, or that step is a gap.
- If good bolts stop inside the span, leave them room for two samples in it that are two chords apart.

**Choose the shortest release that covers the tool letting go.**
- On recordings of good bolts, measure from the largest angle to the smallest, from shut-off to the
  end. Take the worst, and add the encoder's noise. A bolt that coasts on by 2 degrees and then springs
  back by 3 needs 30.
- If it's too short, a sample on the way down is taken for shut-off. That usually fails a good bolt as
  too low.
- Only a wild mistake is refused as too long. The head bolt accepts up to 175, and with that it can
  strip at 70 degrees, spin to 87.5 and pass.

## The rules in full
### Shut-off
With no release, shut-off is the last sample.

With one, take the largest angle from the threshold sample on. The **tail** is the longest run of
samples at the curve's end that are each no more than the release behind that angle. Shut-off is the
sample in the tail with the most torque, or the last of them in a tie. It's the last sample if the tail
is empty or the threshold is never reached.

Nothing after shut-off is judged, so the tool may let go in the span. The rest of these rules are about
the curve up to shut-off.

### Torque and angle
Both have to be within their limits at shut-off, and never above them before it. So a bolt that peaks
at 51 Nm and shuts off at 45 fails a limit of 50. Angles before the threshold sample aren't judged.

**Torque is lost** if a sample is below the threshold, at or after the first sample whose counted angle
is past the span. This catches a bolt that was undone and tightened again.

### The gradient
The span is a stretch of counted angle. It may end past the final angle, and a curve may end inside it.
A gradient is only taken between two samples in the span, and is never interpolated or rounded.

**With no chord,** it's taken from each sample to the next, so torque that changes at a standing angle
is outside any band. The span needs two samples at different angles.

**With a chord,** it's taken between every two samples that are a chord or more apart, and closer ones
aren't compared. The span needs two samples that are at least two chords apart. A step after the
threshold sample is a **gap** if it turns forward through more than a chord of the span, whether or not
its own samples are in the span.

**Turning back** fails the gradient if either sample of the step is in the span, if the step jumps from
past the span to before it, or if it lies between two samples in the span. So a bolt that backs out of
the span fails, and so does one that springs back into it. Only steps after the threshold sample count,
and any other step may go back.

### The sample that a failure names
| Reason | Window | Sample |
|-|-|-|
| `:too_high` | torque, angle | It names the first sample above the window, whatever the reading at shut-off. |
| `:too_low` | torque, angle | No sample is too high, and shut-off is below the window. It names the first of those that stay below it to the end, or the last sample if the curve never got up to it. |
| `:torque_lost` | torque | The torque is neither too high nor too low. It names the first sample where it was lost. |
| `:turned_back`, `:too_low`, `:too_high`, `:gap` | gradient | It names the first sample that ends a bad step or gradient. If that breaks several rules, the reasons come in this order. |
| `:no_gradient` | gradient | No other rule is broken, but the span lacks the two samples that it needs. It names the first sample past the span, or else the last. |
| `:threshold_not_reached` | angle, gradient | It names the last sample. |
| `:empty_curve` | all | It names no sample. |

With a chord, several bad gradients can end at one sample. The one that starts latest decides between
too low and too high, and `measured_from` is where it starts. For any other failure, that's none.

### Refusals
A refusal is a `SpecError`. It blames the spec and not the bolt, so the bolt gets no verdict. If
several apply, you get the first in this list.

1. `:unknown_joint`: Your lookup has no spec for the joint.
2. `:torque_limits`: The final torque's `min` is above its `max`.
3. `:angle_limits`: The final angle's `min` is above its `max`.
4. `:gradient_span`: The span starts below 0, or doesn't end after it starts.
5. `:gradient_rise`: The rise's `min` is above its `max`.
6. `:gradient_per_angle`: `per_angle` is below 1.
7. `:span_past_angle`: The span starts at or past the largest final angle.
8. `:threshold_above_torque`: The threshold is above the largest final torque.
9. `:chord_too_short`: The chord is below 1.
10. `:chord_too_long`: Four chords are longer than the span, up to the largest final angle.
11. `:negative_release`: The release is below 0.
12. `:release_too_long`: Four releases are more than the largest final angle.
