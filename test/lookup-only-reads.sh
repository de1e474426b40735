#!/bin/sh
# The lookup can't change the curve or the specs. It's the compiler that refuses one that tries, so
# no Stet test can show it. This writes a caller's program for each lookup, and checks it.
set -eu

mkdir -p tmp
dir=$(mktemp -d tmp/lookups.XXXXXX)
trap 'rm -rf "$dir"' EXIT
status=0

# Prints a station whose lookup has the body $1. Its specs are in a Map, a file and a provider.
station() {
  cat <<STET
import io
import jointwindow { GradientBand, Limits, Sample, Spec }
import web

const wide = Limits { min: 0, max: 100 }
const bolt = Spec {
  final_torque: wide,
  threshold_torque: 1,
  final_angle: wide,
  gradient: GradientBand { span: wide, rise: wide, per_angle: 1 },
}

port Joints {
  find(id: Str) readonly -> Spec?
  remove(id: Str) -> Spec?
}

shared type Shelf { specs: Map<Text, Spec> }

Shelf is Joints {
  fn find(self, id: Str) -> Spec? { @specs.get(id) }
  fn remove(edit self, id: Str) -> Spec? { @specs.swap_remove(id) }
}

fn main() {
  var curve = List<Sample>(), specs = Map<Text, Spec>()
  curve.push(Sample { torque: 1, angle: 0 })
  specs["head"] = bolt
  io.save("joints.txt", "head")
  with Joints = Shelf { specs } {
    _ = jointwindow.evaluate(curve, "head", id => {
      $1
    })
  }
}
STET
}

# Expects the lookup $2 to compile if $1 is "accepted", and else to get the error $1 and no other.
# A program that's refused for some other mistake would show nothing.
expect() {
  station "$2" > "$dir/station.stet"
  if stet check "$dir/station.stet" > "$dir/log" 2>&1; then
    outcome=accepted
  else
    outcome=$(sed -n 's/^[^ ]*: error: \([a-z-]*\):.*/\1/p' "$dir/log" | sort -u)
  fi

  if [ "$outcome" != "$1" ]; then
    echo "expected $1, but got ${outcome:-no verdict}, for the lookup: $2"
    cat "$dir/log"
    status=1
  fi
}

expect accepted 'specs.get(id)'
expect capture-edited 'specs.swap_remove(id)'
expect capture-edited 'specs[id] = Spec { ..bolt, threshold_torque: 0 }; bolt'

expect accepted 'if curve.is_empty() { none } else { specs.get(id) }'
expect edit-overlap 'curve.clear(); specs.get(id)'

expect accepted 'if io.read("joints.txt").contains(id) { bolt } else { none }'
expect effect-not-allowed 'io.save("joints.txt", id); bolt'
expect effect-not-allowed 'io.remove("joints.txt"); specs.get(id)'

expect accepted 'Joints.find(id)'
expect effect-not-allowed 'Joints.remove(id)'

# README.md gives this as a limit, though a GET only reads.
expect effect-not-allowed '_ = web.Client { site: web.site("https://example.com") }.get("/"); bolt'

exit $status
