// Judges the gradient of a curve that ends at shut-off. `start` is the threshold sample.
part of jointwindow

// Judges the gradients between samples in the span: over each step, or else over a chord or more.
fn judge_gradient(curve: [Sample], start: Size, band: GradientBand) -> Verdict {
  require start < curve.size
  require band.span.min <= band.span.max and band.rise.min <= band.rise.max
  require if band.chord is some(chord) { chord >= 1 }

  claim is_gradient_verdict(result, curve, start, band)

  span = place_span(curve, start, band.span)
  verdict = if band.chord is some(chord) {
    judge_chords(curve, start, span, band, chord)
  } else {
    judge_steps(curve, start, span, band)
  }

  if verdict is not :passed or is_enough_measured(curve, span, band) { return verdict }

  // Too little was measured, and that mustn't count as a pass.
  failed_at(find_past_span(curve, start, band.span) else curve.size - 1, :no_gradient)
}

// With no chord, fails the first step that turns back, or that's in the span and outside the band.
// A step is named by the sample that it ends at. The one into the threshold sample doesn't count.
fn judge_steps(curve: [Sample], start: Size, span: PlacedSpan, band: GradientBand) -> Verdict {
  proved require is_placed(span, curve, start, band.span) and band.chord is none

  claim is_verdict_on_steps(result, curve, start, span, band)

  for at in start + 1..curve.size {
    // The steps so far are good, so a fault that's found is the first.
    invariant is_good_before(curve, start, span, band, at)

    if span.is_turned_back(curve, at) { return failed_at(at, :turned_back) }

    if span.surrounds_step(at) and span.has(curve[at]) {
      // The step started in the span too, or an earlier one would have turned back.
      if gradient_fault(curve[at - 1], curve[at], band) is some(reason) {
        return failed_at(at, reason)
      }
    }

    // This sample broke no rule.
    prove not turns_back(curve, start, band.span, at) and are_in_band(curve, start, band, 0, at)
  }

  :passed
}

// With a chord, fails the first sample that turns back, ends a gradient outside the band, or ends a
// gap. If it does several, that's the order of the reasons.
fn judge_chords(
  curve: [Sample],
  start: Size,
  span: PlacedSpan,
  band: GradientBand,
  chord: Int,
) -> Verdict {
  proved require is_placed(span, curve, start, band.span) and band.chord == chord
  proved require chord >= 1 and band.rise.min <= band.rise.max

  claim is_verdict_on_steps(result, curve, start, span, band)

  var anchors = Anchors {
    first: span.first,
    end: span.first,
    floor: span.first,
    ceiling: span.first,
  }

  for at in start + 1..curve.size {
    // The steps so far are good, so a fault that's found is the first.
    invariant is_good_before(curve, start, span, band, at)

    // The anchors only grow, since a sample that's a chord behind one is as far behind the next.
    invariant anchors.first == span.first and has_tightest(anchors, curve, band)
    invariant if anchors.end > span.first {
      anchors.end < min(at, span.end)
        and curve[anchors.end - 1].angle + chord <= curve[min(at, span.end) - 1].angle
    }

    if span.is_turned_back(curve, at) { return failed_at(at, :turned_back) }

    if span.has(curve[at]) {
      anchors.advance(curve, at, chord, band)
      if anchors.find_fault(curve, at, band) is some(failure) { return :failed(failure) }
    }

    if span.turned_through(curve[at - 1], curve[at]) > chord { return failed_at(at, :gap) }

    // This sample broke none of the three rules.
    prove not turns_back(curve, start, band.span, at)
      and are_in_band(curve, start, band, 0, at)
      and not is_gap(curve, start, band, at)
  }

  :passed
}

// Whether the bolt turned forward in the span at all, or with a chord, by two chords. Over two
// chords, each sample is a chord or more from the first or the last, and so was judged.
fn is_enough_measured(curve: [Sample], span: PlacedSpan, band: GradientBand) -> Bool {
  require span.end <= curve.size

  enough = if band.chord is some(chord) { 2 * i128(chord) } else { 1 }

  // No step in the span went back, so its two ends alone tell how far the bolt turned there.
  span.first < span.end and turn(curve[span.first], curve[span.end - 1]) >= enough
}

// Compares rise / run with the band by cross-multiplying, so nothing is rounded. At a standing
// angle that allows no change of torque at all.
fn gradient_fault(from: Sample, to: Sample, band: GradientBand) -> Reason? {
  require from.angle <= to.angle

  run = turn(from, to)
  scaled_rise = (i128(to.torque) - from.torque) * band.per_angle
  if scaled_rise < run * band.rise.min { return :too_low }
  if scaled_rise > run * band.rise.max { return :too_high }
  none
}
