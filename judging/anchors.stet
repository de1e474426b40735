// Checks all of the gradients over a chord that end at a sample, without trying each one.
part of jointwindow

// The samples `first..end` that gradients are taken from, which are those in the span that are a
// chord or more behind the one being judged. Each sets a least and a most torque for later samples,
// along lines with the band's two slopes. Lines of one slope never cross, so only the tightest of
// each has to be tried: `floor` sets the highest least, and `ceiling` the lowest most. That keeps
// the time from growing with the chord.
data Anchors { first: Size, end: Size, floor: Size, ceiling: Size }

// Takes in the samples that are now a chord or more behind sample `at`.
fn Anchors.advance(edit self, curve: [Sample], at: Size, chord: Int, band: GradientBand) {
  proved require chord >= 1 and band.rise.min <= band.rise.max
  proved require @end <= at and goes_forward(curve, @first, at + 1)
  proved require has_tightest(self, curve, band)
  proved require if @end > @first { curve[@end - 1].angle + chord <= curve[at].angle }

  claim @first == old @first and @end <= at and has_tightest(self, curve, band)
  claim every i in @first..at { (i < @end) == (curve[i].angle + chord <= curve[at].angle) }

  while turn(curve[@end], curve[at]) >= chord {
    // The floor and the ceiling stay the tightest of the samples that have been taken in.
    invariant @first == old @first and @end <= at and has_tightest(self, curve, band)
    invariant if @end > @first { curve[@end - 1].angle + chord <= curve[at].angle }
    decreases at - @end

    next = curve[@end]
    if gradient_fault(curve[@floor], next, band) != :too_low { @floor = @end }
    if gradient_fault(curve[@ceiling], next, band) != :too_high { @ceiling = @end }
    @end += 1
  }
}

// Finds the latest anchor whose gradient to sample `at` is outside the band.
fn Anchors.find_fault(self, curve: [Sample], at: Size, band: GradientBand) -> Failure? {
  proved require @end <= at and goes_forward(curve, @first, at + 1)
  proved require has_tightest(self, curve, band)

  claim if result is some(failure) {
    failure.sample == at
      and failure.measured_from is some(from)
      and @first <= from < @end
      and is_gradient_fault(failure.reason, curve[from], curve[at], band)
      and every i in from + 1..@end { is_in_band(curve[i], curve[at], band) }
  } else {
    every i in @first..@end { is_in_band(curve[i], curve[at], band) }
  }

  if @first == @end { return none }
  if gradient_fault(curve[@floor], curve[at], band) is none
      and gradient_fault(curve[@ceiling], curve[at], band) is none {
    return none
  }

  // There's a fault, which ends the judging, so this search runs once for a curve.
  for from in reverse @first..@end {
    if gradient_fault(curve[from], curve[at], band) is some(reason) {
      return Failure { reason, sample: at, measured_from: from }
    }
  }

  none
}
