// Tells which of a node's axes its ancestors have flattened.
//
// Such an axis is seldom exactly zero, since a quarter turn leaves about 1e-16 of each axis where
// it was. Nor does its length give it away, since a real one can be as short.

import vectors { Vec3, vec3 }
import extra/space { Mat3 }
import ./matrices { lengths_of }

// How far rounding may have turned an axis, in radians.
const turn_error = 1e-13

const any_length = vec3(F64.infinity(), F64.infinity(), F64.infinity())

// True for each of a node's axes in the world that's nothing but rounding error.
pub data FlatAxes { x: Bool = false, y: Bool = false, z: Bool = false }

// Given a parent's flat axes and its matrix in the world, finds those of a child.
pub fn FlatAxes.of_child(self, parent: Mat3<F64>, local: Mat3<F64>) -> FlatAxes {
  real = @cleared(parent)
  FlatAxes { x: flattens(real, local.x), y: flattens(real, local.y), z: flattens(real, local.z) }
}

// Makes each flat axis exactly zero, unless it's longer than its limit.
pub fn FlatAxes.cleared(self, axes: Mat3<F64>, limits: Vec3<F64> = any_length) -> Mat3<F64> {
  Mat3 {
    x: if @x and axes.x.max_abs_component() <= limits.x { Vec3.zero() } else { axes.x },
    y: if @y and axes.y.max_abs_component() <= limits.y { Vec3.zero() } else { axes.y },
    z: if @z and axes.z.max_abs_component() <= limits.z { Vec3.zero() } else { axes.z },
  }
}

// True if some flat axis isn't exactly zero.
pub fn FlatAxes.has_error(self, axes: Mat3<F64>) -> Bool { @cleared(axes) != axes }

// True if errors in the axis's parts could account for all that the parent leaves of it. A part
// that's tiny may be all error, but one that's zero brings in none, however long the parent's axis.
fn flattens(parent: Mat3<F64>, axis: Vec3<F64>) -> Bool {
  most = turn_error * axis.max_abs_component()
  errors = axis.map(part => min(2.0 * part.abs(), most))
  parent.apply(axis).max_abs_component() <= errors.dot(lengths_of(parent))
}
