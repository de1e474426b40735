// What must never happen on the line, in a quality engineer's terms and by the public calls alone.
// This file is only here for its proofs, and the package's users can't import it.
import ./jointwindow { GradientBand, Report, Sample, Spec, SpecError, evaluate, judge }

// A bolt that's loose, overtightened or never snug isn't let through.
pub fn is_let_through(curve: [Sample], windows: Spec) -> Bool {
  claim if succeeds and result {
    curve.last() is some(last)
      and windows.final_torque.min <= last.torque <= windows.final_torque.max
  }

  claim if succeeds and result {
    any sample in curve { sample.torque >= windows.threshold_torque }
  }

  judge(curve, windows).passed()
}

// No slip or seizure hides in the span of a joint that passed. The gradient between any two of its
// samples is in the band, however far apart they are.
pub fn judge_stretch(curve: [Sample], windows: Spec, from: Size, to: Size) -> Report {
  require from < to < curve.size

  spec band = windows.gradient

  claim if succeeds
      and result.passed()
      and result.threshold_sample is some(start)
      and start <= from {
    if band.span.min <= curve[from].angle - curve[start].angle <= band.span.max
        and band.span.min <= curve[to].angle - curve[start].angle <= band.span.max {
      rises_in_band(curve[from], curve[to], band)
    }
  }

  report = judge(curve, windows)
  proof steps_add_up(curve, band, from, to)
  report
}

spec fn rises_in_band(from: Sample, to: Sample, band: GradientBand) -> Bool {
  run = to.angle - from.angle
  run >= 0
    and run * band.rise.min <= (to.torque - from.torque) * band.per_angle <= run * band.rise.max
}

proof fn steps_add_up(curve: [Sample], band: GradientBand, from: Int, to: Int) {
  require 0 <= from <= to < curve.size

  claim if every at in from + 1..to + 1 { rises_in_band(curve[at - 1], curve[at], band) } {
    rises_in_band(curve[from], curve[to], band)
  }

  if from < to { steps_add_up(curve, band, from, to - 1) }
}

// A joint is never judged by another joint's spec, or without one.
pub fn evaluate_in(specs: Map<Text, Spec>, curve: [Sample], joint_id: Str) -> Report {
  claim if specs.get(joint_id) is some(windows) {
    succeeds == jointwindow.is_sound(windows)
      and if succeeds { jointwindow.is_report_of(result, curve, windows) }
  } else {
    fails
  }

  evaluate(curve, joint_id, id => specs.get(id))
}

// A claim can't name the calls of a function parameter. So this port stands for a caller's lookup,
// and the proof has to allow for every answer that it could give.
pub port Lookup {
  find(id: Str) readonly -> Spec? fails LookupFailure
}

pub data LookupFailure { code: Int }

// Whatever the lookup answers, it's asked once, for this joint, and that answer alone decides.
pub fn evaluate_by_port(curve: [Sample], joint_id: Str) -> Report {
  claim Lookup.find.calls.size == 1
  claim before Lookup.find(id) { id == joint_id }
  claim every Lookup.find(_) returned answer {
    if answer is some(windows) {
      succeeds == jointwindow.is_sound(windows)
        and (if succeeds { jointwindow.is_report_of(result, curve, windows) })
        and if fails {
          fails SpecError(problem) and jointwindow.is_first_fault(windows, problem)
        }
    } else {
      fails SpecError.unknown_joint
    }
  }

  claim every Lookup.find(_) failed problem {
    fails LookupFailure(passed_on) and passed_on == problem
  }

  evaluate(curve, joint_id, id => Lookup.find(id))
}
