test "a transform scales, then rotates, then moves" {
  // This rotation takes x to y, y to z and z to x.
  rotation = Rotation { x: 0.5, y: 0.5, z: 0.5, w: 0.5 }
  transform = Transform { position: vec3(10.0, 20.0, 30.0), rotation, scale: vec3(2.0, 3.0, -4.0) }
  expect transform.matrix().transform_point(vec3(1.0, 1.0, 1.0)) == vec3(6.0, 22.0, 33.0)
}

test "a shear leans the later axes along the earlier ones" {
  linear = Transform { shear: Shear { xy: 2.0, xz: 3.0, yz: 4.0 } }.matrix().linear
  expect linear == Mat3 { x: vec3(1.0, 0.0, 0.0), y: vec3(2.0, 1.0, 0.0), z: vec3(3.0, 4.0, 1.0) }
}

test "a rotation's length doesn't matter" {
  length = each(5e-324, 1e-200, 1e-160, 0.5, 7.0, 1e200, F64.max_value())
  transform = Transform { rotation: Rotation { z: length, w: length } }
  expect transform.is_valid()
  expect (transform.matrix().linear.x - vec3(0.0, 1.0, 0.0)).length() < 1e-15
}

test "a transform needs finite numbers and a rotation" {
  bad = each(F64.nan(), F64.infinity(), -F64.infinity())
  expect not Transform { position: vec3(0.0, bad, 0.0) }.is_valid()
  expect not Transform { rotation: Rotation { x: bad } }.is_valid()
  expect not Transform { scale: vec3(1.0, 1.0, bad) }.is_valid()
  expect not Transform { shear: Shear { yz: bad } }.is_valid()
  expect not Transform { rotation: Rotation { w: 0.0 } }.is_valid()
  expect Transform { scale: Vec3.zero() }.is_valid()
}

test "each of a transform's numbers is checked" {
  var n = [1.0; 13]
  n[each(0..13)] = each(F64.nan(), F64.infinity(), -F64.infinity())
  transform = Transform {
    position: vec3(n[0], n[1], n[2]),
    rotation: Rotation { x: n[3], y: n[4], z: n[5], w: n[6] },
    scale: vec3(n[7], n[8], n[9]),
    shear: Shear { xy: n[10], xz: n[11], yz: n[12] },
  }

  expect not transform.is_valid()
}

test "an axis's span is its scale and its shears, without their signs" {
  local = Transform { scale: vec3(-1.0, 2.0, -4.0), shear: Shear { xy: -8.0, xz: 16.0, yz: -32.0 } }
  expect local.spans() == vec3(1.0, 10.0, 52.0)
}
