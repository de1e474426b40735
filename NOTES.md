# Notes

## Open questions about the spec
1. **Should a step back over the whole span fail?** It's allowed, unless it lies between two samples
   in the span, since neither of its own samples is in it. So a missing sample can still turn that
   failure into a pass. With a span of 100 to 400, the angles 0, 100, 200, 450, 50, 600 pass whatever
   the torque at 50, and fail if 300 is recorded after 450 or 50. The alternative is to fail any step
   back that crosses the span.
2. **Should a gradient band that can't lead to the final torque be refused?** It's accepted. With a
   span of 0 to 700 and a rise of 400 to 800, README.md's head bolt would have to end above 200 Nm, so
   every bolt fails. The alternative is a third check across windows.

## Rules that must always hold
1. A joint passes only when every window passes.
2. A joint whose torque never reaches the threshold fails.
3. Angle is counted from the first sample at or above the threshold torque.
4. A window is judged exactly. A reading on a limit passes, and one beyond it by any amount fails,
   with no rounding of a gradient.
5. A failure names the sample where the window was left.
6. The spec lookup can't change the curve or the specs. A web page is the one exception.
7. A gradient is only taken between two samples in the span.
8. A joint never passes if, after the threshold sample, its bolt turned back from or to a sample in
   the span.

## Other rules
- The span is a stretch of counted angle, with both ends included.
- Torque that changes at a standing angle in the span fails, and so does springing back into it.
- The span may end past the final angle, and a curve may end inside the span.
- Final torque and angle are read at the last sample. A peak isn't held to the final limits.
- Two samples in the span at different angles are enough.
- The lookup may read files, ports and a page's vars. A web page should call `judge` instead.
- A spec is refused if a `min` is above its `max`, if `per_angle` is below 1, or if the span starts
  below 0 or doesn't end after it starts. After those, it's refused if the span starts at or past the
  final angle's `max`, and then if the threshold is above the final torque's `max`. The first fault
  is reported, in the order of `SpecError`.
- A sample that only repeats the one before it doesn't fail the gradient.
- The torque window is still judged when the threshold is never reached.
- A dip below the threshold doesn't start the count of angle again.
