// Which specs make sense, and which fault a refusal names.
part of jointwindow

internal spec fn is_sound(windows: Spec) -> Bool {
  band = windows.gradient
  0 <= band.span.min < band.span.max
    and band.per_angle > 0
    and band.span.min < windows.final_angle.max
    and windows.threshold_torque <= windows.final_torque.max
    and every limits in [windows.final_torque, windows.final_angle, band.rise] {
      limits.min <= limits.max
    }
    and (if windows.release is some(release) { 0 <= 4 * release <= windows.final_angle.max })
    and if band.chord is some(chord) { chord > 0 and has_room_for(windows, 4 * chord) }
}

// Whether this much angle fits in the span, before the largest final angle.
spec fn has_room_for(windows: Spec, angle: Int) -> Bool {
  span = windows.gradient.span
  span.min + angle <= span.max and span.min + angle <= windows.final_angle.max
}

// Whether the spec has this fault, and none that comes before it in SpecError.
internal spec fn is_first_fault(windows: Spec, problem: SpecError) -> Bool {
  has_fault(windows, problem) and every other: SpecError {
    if has_fault(windows, other) { Int(problem) <= Int(other) }
  }
}

spec fn has_fault(windows: Spec, problem: SpecError) -> Bool {
  band = windows.gradient
  match problem {
    :unknown_joint => false
    :torque_limits => not (windows.final_torque.min <= windows.final_torque.max)
    :angle_limits => not (windows.final_angle.min <= windows.final_angle.max)
    :gradient_span => not (0 <= band.span.min < band.span.max)
    :gradient_rise => not (band.rise.min <= band.rise.max)
    :gradient_per_angle => not (band.per_angle > 0)
    :span_past_angle => not (band.span.min < windows.final_angle.max)
    :threshold_above_torque => not (windows.threshold_torque <= windows.final_torque.max)
    :chord_too_short => band.chord is some(chord) and not (chord > 0)
    :chord_too_long => band.chord is some(chord) and not has_room_for(windows, 4 * chord)
    :negative_release => windows.release is some(release) and not (release >= 0)
    :release_too_long =>
      windows.release is some(release) and not (4 * release <= windows.final_angle.max)
  }
}
