// De Casteljau's construction, which shares nothing with the weights that the code uses.
fn true_coordinate(controls: [Int], t: F64) -> F64 {
  var points = controls.map(control => F64(control))
  while points.size > 1 {
    points = List.filled_by(points.size - 1, i => points[i] + (points[i + 1] - points[i]) * t)
  }

  points[0]
}

test "each flattened point is within half a unit of the curve" (curve: Curve, steps: Steps) {
  controls = [curve.start, curve.first_control, curve.second_control, curve.end]
  for step in 0..=steps {
    (point, t) = (curve.point_at(step, steps), F64(step) / F64(steps))
    expect (F64(point.x) - true_coordinate(controls.map(it => Int(it.x)), t)).abs() < 0.500001
    expect (F64(point.y) - true_coordinate(controls.map(it => Int(it.y)), t)).abs() < 0.500001
  }
}
