// A node's place relative to its parent, in the parts that an editor shows.

import vectors { Vec3, vec3 }
import extra/space { Affine, Mat3, Quat }

// A quaternion, whose real part is w. It needn't have a length of 1, but it can't be zero.
pub data Rotation { x: F64 = 0.0, y: F64 = 0.0, z: F64 = 0.0, w: F64 = 1.0 }

// How far the y axis leans along x (xy), and the z axis along x and y (xz and yz). These are in the
// same units as the scale, so multiply both to resize a sheared node.
pub data Shear { xy: F64 = 0.0, xz: F64 = 0.0, yz: F64 = 0.0 }

// Scales and shears, then rotates, and then moves the origin to the position.
pub data Transform {
  position: Vec3<F64> = Vec3.zero(),
  rotation: Rotation = Rotation {},
  // A factor may be negative, which mirrors, or zero, which flattens.
  scale: Vec3<F64> = vec3(1.0, 1.0, 1.0),
  // Leave this zero. Reparenting in place sets it when the other parts can't keep a node still.
  shear: Shear = Shear {},
}

pub fn Rotation.normalized(self) -> Quat<F64>? {
  // Quat.normalize squares the parts, which would overflow or lose digits for an extreme length.
  largest = max(max(@x.abs(), @y.abs()), max(@z.abs(), @w.abs()))
  Quat { parts: [@x / largest, @y / largest, @z / largest, @w / largest] }.normalize()
}

// True if every number is finite, and the rotation isn't zero.
pub fn Transform.is_valid(self) -> Bool {
  @position.is_finite()
    and @rotation.normalized() is not none
    and @scale.is_finite()
    and vec3(@shear.xy, @shear.xz, @shear.yz).is_finite()
}

// Only a NaN differs from itself. A proof needs this to get from `identical` to `==`.
pub spec fn Transform.has_no_nan(self) -> Bool { self == self }

// True if it leaves no volume. A shear can't give any back, since it only leans on earlier axes.
pub fn Transform.is_flat(self) -> Bool { @scale.x == 0.0 or @scale.y == 0.0 or @scale.z == 0.0 }

// The same transform, with `thickness` for each scale that's zero.
pub fn Transform.unflattened(self, thickness: F64 = 1.0) -> Transform {
  Transform { ..self, scale: @scale.map(factor => if factor == 0.0 { thickness } else { factor }) }
}

// Each axis's scale plus its shears, without their signs. The axis is no longer than that.
pub fn Transform.spans(self) -> Vec3<F64> {
  @scale.abs() + vec3(0.0, @shear.xy.abs(), @shear.xz.abs() + @shear.yz.abs())
}

pub fn Transform.matrix(self) -> Affine<F64> {
  turn = Mat3.from_quat(@rotation.normalized() else panic("a transform is checked as it comes in"))
  linear = Mat3 {
    x: turn.x * @scale.x,
    y: turn.x * @shear.xy + turn.y * @scale.y,
    z: turn.x * @shear.xz + turn.y * @shear.yz + turn.z * @scale.z,
  }

  Affine { linear, at: @position }
}
