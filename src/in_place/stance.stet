// How a node lies in the world before it's moved in place.

import vectors { Vec3 }
import extra/space { Mat3 }
import /src/flat_axes { FlatAxes }
import /src/transform { Transform }

// What a node's matrix in the world doesn't say about how it lies there.
pub data Stance {
  // Its old transform. A mirror image can be written in several ways, so the x and y scales keep
  // their signs.
  local: Transform,
  // Its axes in the world with 1 for each zero in its own scale, which its rotation goes by. One
  // that an ancestor has flattened is exactly zero, and goes by `solid` instead.
  directions: Mat3<F64>,
  // The same if its ancestors weren't flat either.
  solid: Mat3<F64> = Mat3.identity(),
  // The axes that become zero, if they're no longer than `noise`.
  flat: FlatAxes = FlatAxes {},
  noise: Vec3<F64> = Vec3.zero(),
}
