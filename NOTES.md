# Notes

## Open questions about the spec
None.

## Rules that must always hold
1. A joint passes only when every window passes.
2. A window is judged exactly. A reading on a limit passes, and one beyond it by any amount fails,
   with no rounding of a gradient.
3. A failure names the sample where the window was left.
4. The spec lookup can't change the curve or the specs. A web page is the one exception.
5. Angle is counted from the first sample at or above the threshold torque. A joint with no such
   sample fails.
6. Final torque and final angle are both read at shut-off, and no later sample has more torque. With
   no release, shut-off is the last sample, and the whole curve is judged. With one, the verdicts are
   those of the curve cut just after shut-off, with no release.
7. A joint never passes if, up to shut-off:
   - any sample is above the largest final torque;
   - its counted angle was past the largest final angle;
   - its torque was below the threshold once it had been past the span; or
   - after the threshold sample, its bolt turned back from or to a sample in the span, or from past
     the span to before it.
8. A gradient is only taken between two samples in the span. In a joint that passes with a chord,
   each sample in the span, up to shut-off, is one end of a gradient that was taken and is in the
   band.
9. With a chord, a bolt that never turns back, leaves no gap, keeps to the band and turns through
   the whole span, all up to shut-off, never fails the gradient.

## Other rules
- A sample that only repeats the one before it doesn't fail the gradient.
- The torque window is still judged when the threshold is never reached.
- A dip below the threshold doesn't start the count of angle again.
