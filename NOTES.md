# Notes

## Open questions about the spec
None.

## Rules that must always hold
1. A joint passes only when every window passes.
2. A joint whose torque never reaches the threshold fails.
3. Angle is counted from the first sample at or above the threshold torque.
4. A window is judged exactly. A reading on a limit passes, and one beyond it by any amount fails,
   with no rounding of a gradient.
5. A failure names the sample where the window was left.
6. The spec lookup can't change the curve or the specs. A web page is the one exception.
7. A gradient is only taken between two samples in the span.
8. A joint never passes if, after the threshold sample, its bolt turned back from or to a sample in
   the span, or from past the span to before it, up to shut-off.
9. In a joint that passes with a chord, no sample in the span goes unjudged, up to shut-off: each is
   one end of a gradient that was taken and is in the band.
10. With a chord, a bolt that never turns back, leaves no gap, keeps to the band and turns through
    the whole span, all up to shut-off, never fails the gradient.
11. A spec with no release gets the verdicts that it got before there were releases: its whole curve
    is judged, and shut-off is the last sample. Rules 13 and 14 outrank this.
12. Final torque and final angle are read at the same sample, and no later sample has more torque.
13. A joint never passes if any sample is above the largest final torque, or if its counted angle was
    past the largest final angle, up to shut-off.
14. A joint never passes if its torque was below the threshold once it had been past the span, up to
    shut-off.
15. With a release, the verdicts are those of the curve cut just after shut-off, with no release.

## Other rules
- The span is a stretch of counted angle, with both ends included.
- Up to shut-off, springing back into the span fails the joint. With no chord, so does torque that
  changes at a standing angle in it.
- The span may end past the final angle, and a curve may end inside the span.
- With no chord, two samples in the span at different angles are enough. With one, the span needs two
  samples that are at least two chords apart.
- The lookup may read files, ports and a page's vars. A web page should call `judge` instead.
- A spec is refused if a `min` is above its `max`, if `per_angle` is below 1, or if the span starts
  below 0 or doesn't end after it starts. After those, it's refused if the span starts at or past the
  final angle's `max`, and then if the threshold is above the final torque's `max`. Next, it's
  refused if its chord is below 1, and then if four chords are longer than the span up to the final
  angle's `max`. Last, it's refused if its release is below 0, and then if four releases are more than
  the final angle's `max`. The first fault is reported, in the order of `SpecError`.
- A sample that only repeats the one before it doesn't fail the gradient.
- The torque window is still judged when the threshold is never reached.
- A dip below the threshold doesn't start the count of angle again.
