import vectors { vec3 }

test "rounding is one part in a billion, of the position and of each axis" {
  wanted = Transform { position: vec3(1.0, 0.0, 0.0) }.matrix()
  (error, is_allowed) = each((0.9e-9, true), (-0.9e-9, true), (1.1e-9, false), (-1.1e-9, false))
  off = each(vec3(error, 0.0, 0.0), vec3(0.0, error, 0.0), vec3(0.0, 0.0, error))
  var found = copy wanted
  match each(0..4) {
    0 => found.linear.x += off
    1 => found.linear.y += off
    2 => found.linear.z += off
    else => found.at += off
  }

  expect is_within_rounding(found, wanted, Vec3.zero(), Vec3.zero()) == is_allowed
}

test "an axis that's no longer than its error limit may become zero, but not anything else" {
  wanted = Transform { scale: vec3(1e-15, 1.0, 1.0) }.matrix()
  (x, limit, is_allowed) = each((0.0, 1e-15, true), (0.0, 0.9e-15, false), (1e-16, 1e-15, false))
  found = Transform { scale: vec3(x, 1.0, 1.0) }.matrix()
  expect is_within_rounding(found, wanted, Vec3.zero(), vec3(limit, 0.0, 0.0)) == is_allowed
}
