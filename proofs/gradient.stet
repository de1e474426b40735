// Terms that only help to prove that the gradient's code gives the verdict in rules/gradient.stet.
part of jointwindow

// Whether the span's angles and samples are those of these counted limits, on this curve.
spec fn is_placed(span: PlacedSpan, curve: [Sample], start: Int, limits: Limits) -> Bool {
  0 <= start < curve.size
    and start <= span.first <= span.end <= curve.size
    and span.min_angle == curve[start].angle + limits.min
    and span.max_angle == curve[start].angle + limits.max
    and limits.min <= limits.max
    and (every i in start..curve.size {
      if is_in_span(curve, start, limits, i) { span.first <= i < span.end }
    })
    and if span.first < span.end {
      is_in_span(curve, start, limits, span.first)
        and is_in_span(curve, start, limits, span.end - 1)
    }
}

// Whether no sample before `at` breaks a rule, so that the angle hasn't gone back in the span.
spec fn is_good_before(
  curve: [Sample],
  start: Int,
  span: PlacedSpan,
  band: GradientBand,
  at: Int,
) -> Bool {
  keeps_to_band(curve, start, band, at) and goes_forward(curve, span.first, min(at, span.end))
}

// The gradient's verdict, but for whether enough was measured.
spec fn is_verdict_on_steps(
  verdict: Verdict,
  curve: [Sample],
  start: Int,
  span: PlacedSpan,
  band: GradientBand,
) -> Bool {
  if verdict is :passed {
    is_good_before(curve, start, span, band, curve.size)
  } else {
    is_gradient_verdict(verdict, curve, start, band)
  }
}

// Whether the angle never goes back among the samples `first..end`.
spec fn goes_forward(curve: [Sample], first: Int, end: Int) -> Bool {
  0 <= first and end <= curve.size and every j in first..end {
    every i in first..j { curve[i].angle <= curve[j].angle }
  }
}

// Whether the floor and the ceiling can stand for all of the anchors.
spec fn has_tightest(anchors: Anchors, curve: [Sample], band: GradientBand) -> Bool {
  anchors.first <= anchors.end <= curve.size
    and anchors.first <= anchors.floor <= max(anchors.first, anchors.end - 1)
    and anchors.first <= anchors.ceiling <= max(anchors.first, anchors.end - 1)
    and every i in anchors.first..anchors.end {
      intercept(curve[i], band.rise.min, band)
          <= intercept(curve[anchors.floor], band.rise.min, band)
        and intercept(curve[i], band.rise.max, band)
          >= intercept(curve[anchors.ceiling], band.rise.max, band)
    }
}

// Where a line through the sample, with this rise, meets angle 0. It's scaled by `per_angle`.
spec fn intercept(sample: Sample, rise: Int, band: GradientBand) -> Int {
  sample.torque * band.per_angle - sample.angle * rise
}
