// Which sample is shut-off, and that nothing after it is judged.
import ./helpers {
  every_five_degrees, failure, head_bolt, judge_points, steady_with, to_shut_off, to_span_end,
  with_chord, with_largest_angle, with_release, with_span,
}
import random

const released = with_release(30)

test "a curve with the tool's release on it passes, but only if the spec has a release" {
  points = to_shut_off + [(598, 2300), (595, 0)]
  report = judge_points(points, released)
  expect report.passed() and report.shut_off_sample == 3

  plain = judge_points(points)
  expect plain.shut_off_sample == 5 and plain.torque == failure(:too_low, 4)
}

test "200 good bolts that are recorded as the tool lets go all pass with a release" (seed: Int) {
  windows = with_chord(50, each(head_bolt, with_span(100, 550), with_span(100, 700)))
  var rng = random.new(seed)
  for _ in 0..200 {
    var points = List.filled_by(121, i => (5 * i, 1000 + 30 * i + rng.below(21) - 10))
    moved = rng.below(61) - 30
    for i in 1..=10 { points.push((600 + moved * i / 10, 4600 - 460 * i)) }
    expect not judge_points(points, windows).passed()

    report = judge_points(points, with_release(30, windows))
    expect report.passed() and report.shut_off_sample == 120
  }
}

// Finding shut-off

test "the angle may spring back or coast on by the release, and no further" {
  within = judge_points(to_shut_off + [each((570, 0), (630, 100))], released)
  expect within.passed() and within.shut_off_sample == 3

  beyond = judge_points(to_shut_off + [each((569, 0), (631, 100))], released)
  expect beyond.shut_off_sample == 4 and beyond.torque == failure(:too_low, 4)
}

test "a release has to cover the angle from its largest to its smallest" {
  points = to_shut_off + [(620, 2300), (590, 0)]
  expect judge_points(points, with_release(30)).passed()
  expect not judge_points(points, with_release(29)).passed()
}

test "of two samples with the most torque, the later is shut-off" {
  report = judge_points(to_shut_off + [(605, 4600), (603, 0)], released)
  expect report.passed() and report.shut_off_sample == 4
}

test "a release of 0 lets the torque fall away at a standing angle" {
  report = judge_points(to_shut_off + [(600, 0)], with_release(0))
  expect report.passed() and report.shut_off_sample == 3
}

test "an angle from before the threshold doesn't move the tail" {
  rising = [(0, 1000), (150, 1900), (225, 2350), (300, 2800), (375, 3250), (600, 4600)]
  report = judge_points([(900, 0)] + rising + [(595, 0)], with_chord(75, released))
  expect report.passed() and report.shut_off_sample == 6
}

test "the tail ends at a sample that's too far behind, whatever came before it" {
  report = judge_points(to_shut_off + [(569, 0), (590, 3000), (588, 0)], released)
  expect report.shut_off_sample == 5 and report.torque == failure(:too_low, 4)
}

test "the tail is exact at the ends of an Int" {
  top = Int.max_value()
  release = top / 4
  windows = with_release(release, with_largest_angle(4 * release))
  tail_end = top - release
  expect judge_points([(top, 4600), (tail_end, 0)], windows).shut_off_sample == 0

  behind = each(tail_end - 1, -1, Int.min_value())
  expect judge_points([(top, 4600), (behind, 0)], windows).shut_off_sample == 1
}

test "shut-off is the last sample if the threshold is never reached" {
  report = judge_points([(0, 200), (100, 900), (99, 0)], released)
  expect report.shut_off_sample == 2
  expect each(report.angle, report.gradient) == failure(:threshold_not_reached, 2)
}

test "an empty curve has no shut-off sample" {
  report = judge_points([], released)
  expect report == judge_points([]) and report.shut_off_sample is none
}

// Judging up to shut-off

test "the final angle is read at shut-off, wherever it springs back to" {
  report = judge_points(to_span_end + [(701, 4600), (690, 0)], released)
  expect report.torque == :passed and report.angle == failure(:too_high, 3)
  expect judge_points(to_span_end + [(500, 4000), (490, 0)], released).passed()
}

test "a bolt that yields is read at its peak, if that's in the tail" {
  yielding = to_span_end + [(490, 4100), (510, 4050)]
  expect judge_points(yielding).passed()
  expect judge_points(yielding, released).angle == failure(:too_low, 3)
}

test "noise can move shut-off earlier, and fail a good bolt near the smallest final angle" {
  noisy = to_span_end + [(499, 4005), (500, 4000)]
  plain = judge_points(noisy)
  expect plain.passed() and plain.shut_off_sample == 4

  report = judge_points(noisy, released)
  expect report.shut_off_sample == 3 and "{report.angle}" == "fail at sample 3: too low"
  expect report.torque == :passed and report.gradient == :passed
}

test "a bolt that stops short in the span isn't blamed for the gradient of its release" {
  stalled = [(0, 1000), (100, 1600), (150, 1900), (200, 2200), (202, 900), (195, 0)]
  report = judge_points(stalled, each(released, with_chord(50, released)))
  expect report.gradient == :passed and report.torque == failure(:too_low, 3)
}

test "the samples after shut-off don't count toward a gradient in the span" {
  report = judge_points([(0, 1000), (100, 1600), (110, 1500)], released)
  expect report.gradient == failure(:no_gradient, 1)
}

test "an early shut-off fails the gradient, however good the samples after it are" {
  spiked = steady_with(0, [(50, 4700)])
  windows = with_release(600, with_largest_angle(2400, each(head_bolt, with_chord(50))))
  report = judge_points(each(spiked, copy spiked[..8], spiked + [(595, 0)]), windows)
  expect report.shut_off_sample == 1 and report.gradient == failure(:no_gradient, 1)
}

// Letting go in the span

// The head bolt with a release, and a span that goes on past shut-off.
const lets_go_in_span = with_release(30, with_span(400, 900))

test "with no chord, the torque may fall away in the span" {
  expect judge_points(to_shut_off + [(600, 2300), (605, 0)], lets_go_in_span).passed()
}

test "with a chord, the torque may fall away in the span" {
  windows = with_chord(50, with_release(30, with_span(100, 700)))
  report = judge_points(every_five_degrees + [(605, 0)], windows)
  expect report.passed() and report.shut_off_sample == 12

  begun = [(0, 1000), (450, 3700), (500, 4000), (550, 4300), (600, 4600)]
  expect judge_points(begun + [(601, each(4590, 0))], with_chord(50, lets_go_in_span)).passed()
}

test "a bolt may spring back from, to or over the span after shut-off" {
  expect judge_points(to_shut_off + [(595, 0)], lets_go_in_span).passed()

  windows = with_release(600, with_largest_angle(2400))
  report = judge_points(to_shut_off + [(each(401, 400, 50), 0)], windows)
  expect report.passed() and report.shut_off_sample == 3
}

test "the tool may spring back in the span by the release, and no further" {
  windows = with_release(30, with_span(100, 700))
  within = judge_points(to_shut_off + [(570, 0)], windows)
  expect within.passed() and within.shut_off_sample == 3

  beyond = judge_points(to_shut_off + [(569, 0)], windows)
  expect beyond.torque == failure(:too_low, 4)
  expect beyond.gradient == failure(:turned_back, 4)
}

test "a release hides just the faults that the README says" {
  (more, hides) = each((0, true), (1, false))
  (fault, windows) = each(
    (to_shut_off + [(610, 2000), (630 + more, 500)], released),
    (to_shut_off + [(570 - more, 0)], released),
    (to_shut_off + [(570 - more, 0), (590, 3000)], lets_go_in_span),
    (to_shut_off + [(570 - more, 0), (590, 3000), (588, 0)], released),
    (to_shut_off + [(700, 4900), (730 + more, 4800)], released),
    (to_shut_off + [(700, 4900), (875 + more, 0)], with_release(175)),
  )

  expect judge_points(fault, windows).passed() == hides
}
