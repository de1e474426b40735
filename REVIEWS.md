# Reviews

## 2027-01-07, at 1a76348
**No bug found.** Samples are written (angle, torque), and the spec is README.md's head bolt with any
change that's named.

### What was tried
All of it went through callers outside the package, which aren't committed.
- The ticket's eight cases, and README.md's examples of what a chord and a release hide. All were right.
- 300,000 random specs and curves, against a separate model written from README.md. They had many ties,
  steps back, senseless specs and the ends of an Int. Every verdict, sample and refusal agreed.
- 200 noisy bolts built to be good, with the tool letting go. All pass with a chord of 50 and a release
  of 30.
- A million samples that were straight, noisy, tied or dropped at the end, with four chords and three
  releases. They took 7 to 84 ms, and ten million took 0.7 s.
- Lookups that rename or append to a file, run a program, or change a provider through a helper. None
  compiles.

### For the owner to decide
README.md or NOTES.md names each of these gaps, so none is counted as a bug. Each was seen, and could
hurt a user. The worst come first.
1. **A release doesn't help if the tool lets go in the span** (NOTES.md's open question). With a span
   of 100 to 700, a chord of 50 and a release of 30, all 200 good bolts fail the gradient as too low,
   and all pass when cut by hand. With a span to 550, 15 fail as turned back. The ticket says to judge
   them as if cut, but earlier tickets' rules (8 and 9 in NOTES.md) forbid a pass. The spec is accepted
   without a warning.
2. **A release passes a bolt that's left loose.** With a release of 30, (0, 1000) (100, 1600)
   (400, 3400) (600, 4600) passes when it goes on to strip, (605, 2000) (630, 0), or is backed off and
   tightened to 20 Nm, (570, 500) (590, 2000). No release is too large to be accepted: with 3600, it
   passes after spinning a whole turn, (1000, 300) (4200, 0).
3. **A bolt that went past a limit can pass.** After the same four samples, (650, 5100) (660, 4800)
   (690, 0) passes with a release of 30, and is too high with 40. With (500, 90000) (600, 4500) as the
   samples after the third, a peak of 900 Nm passes, with a release or without. With (700, 4600)
   (730, 4599) there, a bolt that ends at 73 degrees passes with a release of 30.
4. **With no chord, almost none of the span has to be seen.** (0, 1000) (100, 1600) (101, 1606) (401, 0)
   (600, 4600) passes, though only a tenth of a degree was judged and the torque then fell to nothing.
5. **A chord hides small faults, and the ends of the span.** With a chord of 50, a slip of 1 Nm passes,
   or 2 Nm on a steep bolt, and so does a stall of 1.6 degrees. So does a bolt that has no sample after
   350 until (401, 0), and then recovers.
6. **Good bolts can fail.** With a chord of 50, one step back of a tenth of a degree in the span, as
   from an encoder's jitter, fails as turned back. A bolt that yields, (0, 1000) (100, 1600) (400, 3400)
   (490, 4600) (515, 4590), passes with no release, and its angle is too low with a release of 30.
7. **In a web page, a lookup can change the specs,** which SPEC.md rules out. One that raised the page's
   largest final torque from 4500 to 5000 compiled, and passed a bolt at 4600.
