// The gradient window and the release against slow models, which do just as README.md says.
import jointwindow { GradientBand, Limits, Report, Sample, Spec, Verdict }
import random
import ./helpers { failure }

// Every curve here reaches the threshold at sample 0 and angle 0, so its angles are already
// counted.
fn model(curve: [Sample], band: GradientBand) -> Verdict {
  span = band.span
  inside = List.filled_by(curve.size, i => i).filter(i => span.min <= curve[i].angle <= span.max)
  for at in 1..curve.size {
    before = curve[at - 1].angle
    angle = curve[at].angle
    if angle < before {
      if inside.has(at - 1) or inside.has(at) { return failure(:turned_back, at) }
      if before > span.max and angle < span.min { return failure(:turned_back, at) }
      if inside.any(i => i < at) and inside.any(i => i > at) { return failure(:turned_back, at) }
    }

    for from in reverse 0..at {
      run = angle - curve[from].angle
      rise = (curve[at].torque - curve[from].torque) * band.per_angle
      is_taken = if band.chord is some(chord) { run >= chord } else { from == at - 1 }
      if not (is_taken and inside.has(from) and inside.has(at)) { continue }
      named: Size? = if band.chord is none { none } else { from }
      if rise < run * band.rise.min { return failure(:too_low, at, named) }
      if rise > run * band.rise.max { return failure(:too_high, at, named) }
    }

    var skipped = 0
    for tenth in span.min..span.max {
      if before <= tenth < angle { skipped += 1 }
    }

    if band.chord is some(chord) and skipped > chord { return failure(:gap, at) }
  }

  enough = if band.chord is some(chord) { 2 * chord } else { 1 }
  if inside.any(i => inside.any(j => curve[j].angle - curve[i].angle >= enough)) { return :passed }
  failure(:no_gradient, curve.find_where(sample => sample.angle > span.max) else curve.size - 1)
}

// Mostly short steps along the band, so that a fault is often deep in the span.
fn random_curve(edit rng: random.Rng) -> List<Sample> {
  var curve: List<Sample> = [Sample { torque: 0, angle: 0 }], angle = 0
  noise = 1 + rng.below(4)
  for _ in 0..rng.below(24) {
    angle += if rng.below(16) == 0 { rng.below(41) - 20 } else { rng.below(3) }
    curve.push(Sample { torque: angle + rng.below(noise), angle })
  }

  curve
}

fn random_spec(edit rng: random.Rng) -> Spec {
  chord = rng.below(4)
  span_start = rng.below(4)
  gradient = GradientBand {
    span: Limits { min: span_start, max: span_start + 12 + rng.below(4) },
    rise: Limits { min: 2 - rng.below(4), max: 2 + rng.below(4) },
    per_angle: 2,
    chord: if chord == 0 { none } else { chord },
  }

  wide = Limits { min: 0, max: 100 }
  Spec { final_torque: wide, threshold_torque: 0, final_angle: wide, gradient }
}

test "the gradient's verdict is the model's, with a chord and without" (seed: Int) {
  var rng = random.new(seed)
  for _ in 0..200 {
    curve = random_curve(edit rng)
    windows = random_spec(edit rng)
    expect jointwindow.judge(curve, windows).gradient == model(curve, windows.gradient)
  }
}

test "the random curves end in every way that a gradient with a chord can" {
  var rng = random.new(1), seen = Set<Text>()
  for _ in 0..2000 {
    curve = random_curve(edit rng)
    band = random_spec(edit rng).gradient
    if band.chord is none { continue }
    seen.add(if model(curve, band) is :failed(found) { found.reason.name } else { "passed" })
  }

  expect seen
    == Set<Text>.of(["passed", "too_low", "too_high", "turned_back", "gap", "no_gradient"])
}

fn model_shut_off(curve: [Sample], windows: Spec) -> Int {
  last = curve.size - 1
  release = windows.release else return last
  start = curve.find_where(sample => sample.torque >= windows.threshold_torque) else return last
  tail = List.filled_by(curve.size, i => i).filter(i => {
    curve[i..].all(sample => curve[start..].all(other => other.angle - sample.angle <= release))
  })

  tail.max_by(i => (curve[i].torque, i)) else last
}

// What a station gets if it cuts the curve by hand.
fn cut_by_hand(curve: [Sample], windows: Spec) -> Report {
  jointwindow.judge(curve[..model_shut_off(curve, windows) + 1], Spec { ..windows, release: none })
}

// A run-down, a tightening that may have a spike in it or be missing, and the tool letting go.
fn random_recording(edit rng: random.Rng) -> List<Sample> {
  var curve = List<Sample>()
  for _ in 0..1 + rng.below(2) { curve.push(Sample { torque: -1, angle: rng.below(41) - 10 }) }
  if rng.below(20) == 0 { return curve }

  curve.append(random_curve(edit rng))
  if rng.below(4) == 0 { curve[rng.below(min(curve.size, 4))].torque += 50 }
  for _ in 0..rng.below(4) {
    last = curve[curve.size - 1]
    curve.push(Sample { torque: last.torque - rng.below(4), angle: last.angle + rng.below(5) - 2 })
  }

  curve
}

fn random_released_spec(edit rng: random.Rng) -> Spec {
  windows = random_spec(edit rng)
  release = if rng.below(2) == 0 { rng.below(4) } else { rng.below(40) }
  Spec { ..windows, release, final_angle: Limits { min: 0, max: 4 * 40 } }
}

test "a release gives what cutting by hand does" (seed: Int) {
  var rng = random.new(seed)
  for _ in 0..100 {
    curve = random_recording(edit rng)
    windows = random_released_spec(edit rng)
    expect jointwindow.judge(curve, windows) == cut_by_hand(curve, windows)
  }
}

test "the random recordings pass and fail by a cut, which can change the gradient either way" {
  var rng = random.new(1), seen = Set<Text>()
  for _ in 0..5000 {
    curve = random_recording(edit rng)
    windows = random_released_spec(edit rng)
    cut = cut_by_hand(curve, windows)
    whole = jointwindow.judge(curve, Spec { ..windows, release: none })
    if cut.shut_off_sample == whole.shut_off_sample {
      seen.add("uncut")
    } else if cut.passed() {
      seen.add(if whole.gradient is :passed { "passed" } else { "passed, and let go in the span" })
    } else if whole.gradient is :passed and cut.gradient is not :passed {
      seen.add("failed, and cut short of a gradient")
    } else {
      seen.add("failed")
    }
  }

  expect seen == Set<Text>.of([
    "uncut",
    "passed",
    "passed, and let go in the span",
    "failed",
    "failed, and cut short of a gradient",
  ])
}
