# Reviews

## 2027-01-07, at 1a76348
**No bug found.** Samples are written (angle, torque), and the spec is README.md's head bolt with any
change that's named.

### What was tried
All of it went through callers outside the package, which aren't committed.
- The ticket's eight cases, and README.md's examples of what a chord and a release hide. All were right.
- 300,000 random specs and curves, against a separate model written from README.md. They had many ties,
  steps back, senseless specs and the ends of an Int. Every verdict, sample and refusal agreed.
- 200 noisy bolts built to be good, with the tool letting go. All pass with a chord of 50 and a release
  of 30.
- A million samples that were straight, noisy, tied or dropped at the end, with four chords and three
  releases. They took 7 to 84 ms, and ten million took 0.7 s.
- Lookups that rename or append to a file, run a program, or change a provider through a helper. None
  compiles.

### For the owner to decide
README.md or NOTES.md names each of these gaps, so none is counted as a bug. Each was seen, and could
hurt a user. The worst come first.
1. **A release doesn't help if the tool lets go in the span** (NOTES.md's open question). With a span
   of 100 to 700, a chord of 50 and a release of 30, all 200 good bolts fail the gradient as too low,
   and all pass when cut by hand. With a span to 550, 15 fail as turned back. The ticket says to judge
   them as if cut, but earlier tickets' rules (8 and 9 in NOTES.md) forbid a pass. The spec is accepted
   without a warning.
2. **A release passes a bolt that's left loose.** With a release of 30, (0, 1000) (100, 1600)
   (400, 3400) (600, 4600) passes when it goes on to strip, (605, 2000) (630, 0), or is backed off and
   tightened to 20 Nm, (570, 500) (590, 2000). No release is too large to be accepted: with 3600, it
   passes after spinning a whole turn, (1000, 300) (4200, 0).
3. **A bolt that went past a limit can pass.** After the same four samples, (650, 5100) (660, 4800)
   (690, 0) passes with a release of 30, and is too high with 40. With (500, 90000) (600, 4500) as the
   samples after the third, a peak of 900 Nm passes, with a release or without. With (700, 4600)
   (730, 4599) there, a bolt that ends at 73 degrees passes with a release of 30.
4. **With no chord, almost none of the span has to be seen.** (0, 1000) (100, 1600) (101, 1606) (401, 0)
   (600, 4600) passes, though only a tenth of a degree was judged and the torque then fell to nothing.
5. **A chord hides small faults, and the ends of the span.** With a chord of 50, a slip of 1 Nm passes,
   or 2 Nm on a steep bolt, and so does a stall of 1.6 degrees. So does a bolt that has no sample after
   350 until (401, 0), and then recovers.
6. **Good bolts can fail.** With a chord of 50, one step back of a tenth of a degree in the span, as
   from an encoder's jitter, fails as turned back. A bolt that yields, (0, 1000) (100, 1600) (400, 3400)
   (490, 4600) (515, 4590), passes with no release, and its angle is too low with a release of 30.
7. **In a web page, a lookup can change the specs,** which SPEC.md rules out. One that raised the page's
   largest final torque from 4500 to 5000 compiled, and passed a bolt at 4600.

## 2027-01-07, a second review, at 2b1393d
**No bug found.** The code is the same as above, and so is the notation. This review looked at how a
station would use the package.

### What was tried
The callers were in projects of their own, which took the package by `stet add` and aren't committed.
- README.md's three examples, as printed. Each gives the output that it says. `stet release` passes.
- Lookups that read JSON, CSV, an open file, a folder or shared state, or that call `evaluate` again.
  All work, and the failure from a missing or cut-short file reaches the caller. Lookups that write
  through an open file, a task, an `atomic` block or a cleanup don't compile.
- 200 tasks with slow lookups, while the spec was being replaced. Each got the report for the spec that
  its lookup read.
- 60,000 specs and curves, with values past 2^53 and near the ends of an Int, in builds for Python,
  JavaScript and WebAssembly. All three agreed, and so did four Python threads at once.
- Every curve of up to five samples from (0, 1), on a grid of seven angles and four torques, with 48
  small specs: 30 million in all. Moving the zero of angle and torque, or scaling the band's fraction,
  changed no report. Sending each sample twice, or adding a run-down, changed no joint's result. Wider
  windows never failed a joint that had passed, and a release never passed one that a cut by hand failed.
- 20,000 noisy good bolts, with the chord and the release chosen as README.md advises. All but 16
  passed, and those are in 11 below.

### For the owner to decide
These go on from the seven above. Each was seen, and none breaks SPEC.md, README.md or NOTES.md. The
worst come first.

8. **Past the span, a bolt can overshoot or be backed off and still pass, with no release.** After
   (0, 1000) (100, 1600) (400, 3400), one that turns to 90 degrees and comes back, (900, 4900)
   (600, 4600), passes a limit of 70. So does one that's undone to no torque and tightened again,
   (600, 4600) (420, 0) (600, 4000). A chord and a release of 30 catch neither.
9. **One spike at the threshold can pass a bolt that turned too little.** (0, 1000) (1, 260) (100, 1000)
   (400, 3250) (500, 4000) passes, though the bolt turned only 40 degrees after it was really snug. With
   (0, 250) as its first sample, its angle is too low. SPEC.md asks for the first sample, and a chord
   doesn't help.
10. **A lookup can't read a database or a web service.** One that only calls `db.one` with a `select`,
    or sends a GET, doesn't compile (`effect-not-allowed`). Nor does a GET behind a `readonly` operation
    of the caller's own port. Such a station has to fetch the spec first, and call `judge`. SPEC.md says
    that a lookup "may read joint data", and README.md names what it can read, but not this limit.
11. **With a release, noise can scrap a good bolt that ends near the smallest final angle.** The bolt
    needn't yield, since noise alone can make an earlier sample the peak. After the three samples in 8,
    (499, 4005) (500, 4000) passes with no release, and its angle is too low with one of 30. In the
    simulation, with noise of up to 0.25 Nm, 16 of the 3,274 bolts that ended within a degree of that
    limit failed, though they pass when cut by hand. README.md's advice leaves no margin for this.
12. **A `Report` can't be saved as JSON as it is,** though a `Spec` can. A caller's record that holds one
    is refused, because `Verdict` has a text but no line for JSON. A station that records its results has
    to copy them into a type of its own.
