// Steps that only help to prove the promises in proved.stet. They promise nothing themselves.
part of proved

// If no step between two samples goes back, each angle on the way lies between theirs.
proof fn angles_stay_in_order(curve: [Sample], from: Int, to: Int) {
  require 0 <= from <= to < curve.size

  claim if every at in from + 1..to + 1 { curve[at - 1].angle <= curve[at].angle } {
    every at in from..to + 1 { curve[from].angle <= curve[at].angle <= curve[to].angle }
  }

  if from < to { angles_stay_in_order(curve, from, to - 1) }
}

// If each step between two samples is in the band, so is the gradient from one to the other.
proof fn steps_add_up(curve: [Sample], band: GradientBand, from: Int, to: Int) {
  require 0 <= from <= to < curve.size

  claim if every at in from + 1..to + 1 { rises_in_band(curve[at - 1], curve[at], band) } {
    rises_in_band(curve[from], curve[to], band)
  }

  if from < to { steps_add_up(curve, band, from, to - 1) }
}

// There's a sample in the span's first chord and one in its fourth.
proof fn covers_two_chords(curve: [Sample], band: GradientBand, start: Int, chord: Int) {
  require 0 <= start < curve.size and band.chord == chord and chord >= 1
  require 0 <= band.span.min and band.span.min + 4 * chord <= band.span.max
  require curve[curve.size - 1].angle - curve[start].angle >= band.span.min + 4 * chord
  require every at in start + 1..curve.size { is_short_step(curve, band.span, start, chord, at) }

  claim jointwindow.has_gradient(curve, start, band)

  early = first_at_angle(curve, start, curve[start].angle + band.span.min)
  late = first_at_angle(curve, start, curve[start].angle + band.span.min + 3 * chord)
  prove early == start or is_short_step(curve, band.span, start, chord, early)
  prove is_short_step(curve, band.span, start, chord, late)
  prove early < late and curve[early].angle + 2 * chord <= curve[late].angle
  prove jointwindow.is_in_span(curve, start, band.span, early)
  prove jointwindow.is_in_span(curve, start, band.span, late)
}

// The first sample from `from` on that has got to the angle, or else the curve's size.
spec fn first_at_angle(curve: [Sample], from: Int, angle: Int) -> Int {
  require 0 <= from <= curve.size
  decreases curve.size - from

  claim from <= result <= curve.size and every at in from..result { curve[at].angle < angle }
  claim result == curve.size or curve[result].angle >= angle

  if from == curve.size or curve[from].angle >= angle { return from }
  first_at_angle(curve, from + 1, angle)
}

// Any sample in the span is a chord or more from one of the two that are two chords apart.
proof fn is_far_from_an_end(curve: [Sample], windows: Spec, start: Int, chord: Int, at: Int) {
  spec is_passed = windows.gradient.chord == chord
    and chord >= 1
    and is_turned_within(curve, start, at, windows.gradient.span)
    and jointwindow.keeps_to_band(curve, start, windows.gradient, curve.size)
    and jointwindow.has_gradient(curve, start, windows.gradient)

  claim if is_passed { ends_good_gradient(curve, windows, start, chord, at) }

  if not is_passed { return }
  prove every to in 0..curve.size {
    every from in 0..to {
      if is_chord_apart(curve, windows, start, 2 * chord, from, to) {
        ends_good_gradient(curve, windows, start, chord, at)
      }
    }
  } by {
    // The angle never goes back between this sample and either end.
    angles_stay_in_order(curve, min(from, at), max(from, at))
    angles_stay_in_order(curve, min(to, at), max(to, at))
    prove is_chord_apart(curve, windows, start, chord, from, at)
      or is_chord_apart(curve, windows, start, chord, at, to)
  }
}
