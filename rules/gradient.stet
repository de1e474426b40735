// What the gradient's verdict has to be.
part of jointwindow

// What the gradient window has to say, when angle is counted from the sample at `start`.
spec fn is_gradient_verdict(
  verdict: Verdict,
  curve: [Sample],
  start: Int,
  band: GradientBand,
) -> Bool {
  :failed(failure) = verdict
    else return keeps_to_band(curve, start, band, curve.size) and has_gradient(curve, start, band)

  at = failure.sample else return false
  0 <= start <= at < curve.size
    and (failure.measured_from is not none)
      == (band.chord is not none and failure.reason is :too_low | :too_high)
    and if failure.reason is :no_gradient {
      keeps_to_band(curve, start, band, curve.size)
        and not has_gradient(curve, start, band)
        and (every i in start..at { curve[i].angle - curve[start].angle <= band.span.max })
        and (at == curve.size - 1 or curve[at].angle - curve[start].angle > band.span.max)
    } else {
      keeps_to_band(curve, start, band, at) and is_first_reason(failure, curve, start, band, at)
    }
}

// Whether sample `at` breaks the rule that the failure gives, and none that comes before that one.
spec fn is_first_reason(
  failure: Failure,
  curve: [Sample],
  start: Int,
  band: GradientBand,
  at: Int,
) -> Bool {
  if turns_back(curve, start, band.span, at) { return failure.reason is :turned_back }
  if failure.reason is :gap {
    return are_in_band(curve, start, band, 0, at) and is_gap(curve, start, band, at)
  }

  from: Int = failure.measured_from else at - 1
  is_taken(curve, start, band, from, at)
    and is_gradient_fault(failure.reason, curve[from], curve[at], band)
    and are_in_band(curve, start, band, from + 1, at)
}

internal spec fn is_in_span(curve: [Sample], start: Int, span: Limits, at: Int) -> Bool {
  0 <= start <= at < curve.size and span.min <= curve[at].angle - curve[start].angle <= span.max
}

// Whether the step that ends at sample `at` comes after the threshold sample, and either has a
// sample in the span, goes from past the span to before it, or lies between two samples in it.
spec fn is_judged_step(curve: [Sample], start: Int, span: Limits, at: Int) -> Bool {
  0 <= start < at < curve.size
    and (is_in_span(curve, start, span, at - 1)
      or is_in_span(curve, start, span, at)
      or (curve[at - 1].angle - curve[start].angle > span.max
        and curve[at].angle - curve[start].angle < span.min)
      or ((any i in 0..at { is_in_span(curve, start, span, i) })
        and any i in at..curve.size { is_in_span(curve, start, span, i) }))
}

spec fn turns_back(curve: [Sample], start: Int, span: Limits, at: Int) -> Bool {
  is_judged_step(curve, start, span, at) and curve[at].angle < curve[at - 1].angle
}

// Whether the step that ends at sample `at` turns forward through more than a chord of the span.
spec fn is_gap(curve: [Sample], start: Int, band: GradientBand, at: Int) -> Bool {
  chord = band.chord else return false
  if not (0 <= start < at < curve.size) { return false }
  entered = max(curve[at - 1].angle, curve[start].angle + band.span.min)
  left = min(curve[at].angle, curve[start].angle + band.span.max)
  entered + chord < left
}

// Whether a gradient is taken between these two samples.
spec fn is_taken(curve: [Sample], start: Int, band: GradientBand, from: Int, to: Int) -> Bool {
  from < to
    and is_in_span(curve, start, band.span, from)
    and is_in_span(curve, start, band.span, to)
    and if band.chord is some(chord) {
      curve[from].angle + chord <= curve[to].angle
    } else {
      from + 1 == to
    }
}

// Whether each gradient that's taken to sample `to`, from `earliest` or later, is in the band.
spec fn are_in_band(
  curve: [Sample],
  start: Int,
  band: GradientBand,
  earliest: Int,
  to: Int,
) -> Bool {
  every from in earliest..to {
    if is_taken(curve, start, band, from, to) { is_in_band(curve[from], curve[to], band) }
  }
}

// Whether the bolt turned forward between two samples in the span, by two chords if it has one.
internal spec fn has_gradient(curve: [Sample], start: Int, band: GradientBand) -> Bool {
  any j in 0..curve.size {
    any i in 0..j {
      is_in_span(curve, start, band.span, i)
        and is_in_span(curve, start, band.span, j)
        and curve[i].angle < curve[j].angle
        and if band.chord is some(chord) { curve[i].angle + 2 * chord <= curve[j].angle }
    }
  }
}

// Whether none of the first `count` samples breaks a rule.
internal spec fn keeps_to_band(
  curve: [Sample],
  start: Int,
  band: GradientBand,
  count: Int,
) -> Bool {
  every at in 1..min(count, curve.size) {
    not turns_back(curve, start, band.span, at)
      and are_in_band(curve, start, band, 0, at)
      and not is_gap(curve, start, band, at)
  }
}

// rise.min / per_angle <= rise / run <= rise.max / per_angle, in unlimited integers.
spec fn is_in_band(from: Sample, to: Sample, band: GradientBand) -> Bool {
  run = to.angle - from.angle
  rise = to.torque - from.torque
  run >= 0 and run * band.rise.min <= rise * band.per_angle <= run * band.rise.max
}

spec fn is_gradient_fault(reason: Reason, from: Sample, to: Sample, band: GradientBand) -> Bool {
  run = to.angle - from.angle
  rise = to.torque - from.torque
  match reason {
    :too_low => run >= 0 and rise * band.per_angle < run * band.rise.min
    :too_high => run >= 0 and rise * band.per_angle > run * band.rise.max
    else => false
  }
}
