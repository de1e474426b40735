# Notes

## Open questions about the spec
1. **Is the "stated angle span" a stretch of the curve, or the length of a sliding chord?** It's
   taken as a stretch, in angle counted from the threshold, with both ends included. A gradient is
   the step from one sample in it to the next.
2. **What is the gradient where the angle doesn't advance?** Between the span's first sample and its
   last, torque that changes at a standing angle is an infinite gradient and fails, and so does an
   angle that goes back. That's the safer choice, but a controller that samples faster than its
   encoder ticks has to hand over one sample for each angle. It also fails a bolt that passes the
   span and springs back into it. The alternative is to judge only steps that turn forward.
3. **Must the curve reach the end of the span?** No. The samples that are in the span are judged,
   and the angle window says how far the bolt has to turn. A span with no gradient in it fails. So a
   spec whose span starts past its largest final angle is accepted, and fails every bolt. It could
   be refused instead.
4. **Does an overshoot that comes back fail?** No. The torque and angle limits are "final", so they
   judge the last sample. The curve has to end at shut-off, before the tool lets go. So a bolt that
   peaks at 900 Nm and ends at 45 passes a limit of 50. The alternative is to hold the peak to `max`.
5. **How much of the span has to be sampled?** Two samples at different angles are enough. A step
   into the span's first sample or out of its last isn't judged, since the spec takes gradients over
   whole samples in the span. So a slip in such a step passes, even if the angle goes back. With a
   span of 10 to 30, the angles 10, 20, 5, 31 pass whatever the torque at 5, and 10, 11, 31 pass on a
   twentieth of the span. The alternatives are to fail any turning back after the threshold, and to
   give a spec a widest gap between samples.
6. **Does rule 6 have to hold in a web page?** It doesn't today. Stet's `readonly` lets a lookup in a
   page edit the page's vars, so it can remove a spec or clear the curve, though the verdict is still
   on the curve as it was handed over. A `pure fn` would stop that, but would also stop every lookup
   from reading a file, a `readonly` port or a page's var, so it's left as `readonly`.

## Rules that must always hold
1. A joint passes only when every window passes.
2. A joint whose torque never reaches the threshold fails.
3. Angle is counted from the first sample at or above the threshold torque.
4. A window is judged exactly. A reading on a limit passes, and one beyond it by any amount fails,
   with no rounding of a gradient.
5. A failure names the sample where the window was left.
6. The spec lookup can't change the curve or the specs (but see question 6).
7. A gradient is only taken between two samples in the span.

## Other rules
- A spec is refused if a `min` is above its `max`, if `per_angle` is below 1, or if the span starts
  below 0 or doesn't end after it starts. The first fault is reported, in the order of `SpecError`.
- A sample that only repeats the one before it doesn't fail the gradient.
- The torque window is still judged when the threshold is never reached.
- A dip below the threshold doesn't start the count of angle again.
