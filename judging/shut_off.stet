// Finds the sample that the tool shut off at. `start` is the threshold sample.
part of jointwindow

// Finds the last sample with the most torque in the tail, which is the run at the curve's end
// that's within the release of the largest angle. With no tail, it's the last sample.
fn find_shut_off(curve: [Sample], start: Size, windows: Spec) -> Size {
  require start < curve.size
  proved require every i in 0..start { curve[i].torque < curve[start].torque }

  claim start <= result < curve.size and is_shut_off(curve, start, windows, result)

  var shut_off = curve.size - 1
  release = windows.release else return shut_off

  var furthest = start
  for at in start..curve.size {
    invariant start <= furthest < curve.size
    invariant every i in start..at { curve[i].angle <= curve[furthest].angle }

    if curve[at].angle > curve[furthest].angle { furthest = at }
  }

  // The tail may begin before the threshold sample, but those samples have less torque than it has.
  for at in reverse start..curve.size {
    invariant min(at, curve.size - 1) <= shut_off < curve.size
    invariant every i in at..curve.size {
      curve[furthest].angle - curve[i].angle <= release and outranks(curve, shut_off, i)
    }

    if turn(curve[at], curve[furthest]) > release { break }
    if curve[at].torque > curve[shut_off].torque { shut_off = at }
  }

  shut_off
}
