// The check that each move in place has to pass. It's proved to be as strict as `stays_still`, so
// the code that proposes a transform needs no proof.

import vectors { Vec3 }
import extra/space { Affine }
import ./stillness { stays_still }
import /src/transform { Transform }

// How far rounding may move a node, as a fraction of the lengths that are involved.
pub const tolerance = 1e-9

// Returns `local` if it puts a node at `world`. It may have overflowed, or lost its digits to a
// parent that's nearly flat.
pub fn if_still(
  local: Transform,
  parent: Affine<F64>,
  world: Affine<F64>,
  error_limits: Vec3<F64>,
) -> Transform? {
  claim if result is some(kept) {
    kept.is_valid() and stays_still(world, parent.times(kept.matrix()), parent, error_limits)
  }

  if not local.is_valid() { return none }
  found = parent.times(local.matrix())
  proof check_is_strict_enough(found, world, parent, error_limits)
  if is_within_rounding(found, world, parent.at, error_limits) { local } else { none }
}

fn is_within_rounding(
  found: Affine<F64>,
  wanted: Affine<F64>,
  parent_at: Vec3<F64>,
  error_limits: Vec3<F64>,
) -> Bool {
  distance = max(wanted.at.max_abs_component(), parent_at.max_abs_component())
  is_near(found.at, wanted.at, distance)
    and is_same_axis(found.linear.x, wanted.linear.x, error_limits.x)
    and is_same_axis(found.linear.y, wanted.linear.y, error_limits.y)
    and is_same_axis(found.linear.z, wanted.linear.z, error_limits.z)
}

fn is_same_axis(found: Vec3<F64>, wanted: Vec3<F64>, error_limit: F64) -> Bool {
  length = wanted.max_abs_component()
  is_near(found, wanted, length) or (found == Vec3.zero() and length <= error_limit)
}

// This is false for a NaN. Subnormal numbers have too few digits for a relative tolerance alone.
fn is_near(found: Vec3<F64>, wanted: Vec3<F64>, length: F64) -> Bool {
  limit = tolerance * length + F64.smallest_normal()
  error = (found - wanted).abs()
  error.x <= limit and error.y <= limit and error.z <= limit
}

proof fn check_is_strict_enough(
  found: Affine<F64>,
  wanted: Affine<F64>,
  parent: Affine<F64>,
  error_limits: Vec3<F64>,
) {
  claim if is_within_rounding(found, wanted, parent.at, error_limits) {
    stays_still(wanted, found, parent, error_limits)
  }
}
