// What it means for a node to stay still, which NOTES.md calls "within rounding". None of this is
// in a build. It shares nothing with check.stet, so that a slip there can't change it too.

import vectors { Vec3 }
import extra/space { Affine }

// True if the position and each axis have moved by no more than a billionth. An axis that's no
// longer than its part of `noise` may become zero instead.
pub spec fn stays_still(
  before: Affine<F64>,
  after: Affine<F64>,
  parent: Affine<F64>,
  noise: Vec3<F64>,
) -> Bool {
  opaque
  distance = max(before.at.max_abs_component(), parent.at.max_abs_component())
  (from, to) = (before.linear, after.linear)
  moves_a_billionth(before.at, after.at, distance)
    and axis_stays(from.x, to.x, noise.x)
    and axis_stays(from.y, to.y, noise.y)
    and axis_stays(from.z, to.z, noise.z)
}

spec fn axis_stays(from: Vec3<F64>, to: Vec3<F64>, noise: F64) -> Bool {
  length = from.max_abs_component()
  moves_a_billionth(from, to, length) or (length <= noise and to == Vec3.zero())
}

spec fn moves_a_billionth(from: Vec3<F64>, to: Vec3<F64>, length: F64) -> Bool {
  most = 1e-9 * length + F64.smallest_normal()
  (to.x - from.x).abs() <= most and (to.y - from.y).abs() <= most and (to.z - from.z).abs() <= most
}
