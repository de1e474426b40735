// Where the samples and the steps of a curve lie against the span. `start` is the threshold sample.
part of jointwindow

// An i128 holds the difference of any two Ints.
fn turn(from: Sample, to: Sample) -> i128 { i128(to.angle) - from.angle }

// Finds the first sample whose counted angle is past the span.
fn find_past_span(curve: [Sample], start: Size, span: Limits) -> Size? {
  require start < curve.size

  for at in start..curve.size {
    if turn(curve[start], curve[at]) > span.max { return at }
  }

  none
}

// It holds the sum of any two Ints.
type WideAngle = i128 where -(1 << 64) <= it <= 1 << 64

// Where the span lies on one curve.
data PlacedSpan {
  // Its ends, as the curve's own angles and not as counted ones.
  min_angle: WideAngle,
  max_angle: WideAngle,
  // The samples `first..end` run from the first that's in the span to the last, and are empty if
  // there's none. One between those two may have strayed out of it.
  first: Size,
  end: Size,
}

fn place_span(curve: [Sample], start: Size, limits: Limits) -> PlacedSpan {
  require start < curve.size and limits.min <= limits.max

  claim is_placed(result, curve, start, limits)

  origin = i128(curve[start].angle)
  var span = PlacedSpan {
    min_angle: origin + limits.min,
    max_angle: origin + limits.max,
    first: start,
    end: curve.size,
  }

  while span.first < span.end and not span.has(curve[span.first]) { span.first += 1 }
  while span.first < span.end and not span.has(curve[span.end - 1]) { span.end -= 1 }
  span
}

fn PlacedSpan.has(self, sample: Sample) -> Bool { @min_angle <= sample.angle <= @max_angle }

// Whether the step that ends at sample `at` lies between two samples in the span, or joins two.
fn PlacedSpan.surrounds_step(self, at: Size) -> Bool { @first < at < @end }

// Whether the step that ends at sample `at` goes back where it mustn't.
fn PlacedSpan.is_turned_back(self, curve: [Sample], at: Size) -> Bool {
  require 0 < at < curve.size

  from = curve[at - 1]
  to = curve[at]
  if to.angle >= from.angle { return false }

  touches_span = from.angle >= @min_angle and to.angle <= @max_angle

  // Between two samples in the span, any step back counts, or straying out could hide a fault.
  touches_span or @surrounds_step(at)
}

// How much of the span a step turns forward through. It's 0 or less for any other step.
fn PlacedSpan.turned_through(self, from: Sample, to: Sample) -> i128 {
  min(i128(to.angle), @max_angle) - max(i128(from.angle), @min_angle)
}
