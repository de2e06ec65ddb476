// Random values and comparisons that several modules' tests share.

import random { Rng }
import vectors { Vec3, vec3 }
import extra/space { Affine }
import ./transform { Rotation, Transform }

pub fn random_vector(edit rng: Rng) -> Vec3<F64> { vec3(rng.normal(), rng.normal(), rng.normal()) }

pub fn random_rotation(edit rng: Rng) -> Rotation {
  Rotation { x: rng.normal(), y: rng.normal(), z: rng.normal(), w: rng.normal() }
}

// Its scale is uneven, from a half to two, and may mirror.
pub fn random_transform(edit rng: Rng) -> Transform {
  Transform {
    position: random_vector(edit rng) * 10.0,
    rotation: random_rotation(edit rng),
    scale: vec3(random_factor(edit rng), random_factor(edit rng), random_factor(edit rng)),
  }
}

fn random_factor(edit rng: Rng) -> F64 {
  (0.5 + 1.5 * rng.float()) * if rng.chance(0.2) { -1.0 } else { 1.0 }
}

// The eight scales that are made of zeros and ones. Only the last has no zero.
pub fn zeros_and_ones(index: Int) -> Vec3<F64> {
  vec3(F64(index % 2), F64(index / 2 % 2), F64(index / 4))
}

// Adds up how far apart two matrices put the origin and each axis.
pub fn gap(a: Affine<F64>, b: Affine<F64>) -> F64 {
  axes = a.linear - b.linear
  (a.at - b.at).length() + axes.x.length() + axes.y.length() + axes.z.length()
}

// Unlike the transforms themselves, these differ if just the sign of a zero does.
pub fn bits(local: Transform) -> List<u64> {
  Transform { position, rotation, scale, shear } = local
  triples = [position, scale, vec3(shear.xy, shear.xz, shear.yz)]
  numbers =
    triples.flat_map(v => [v.x, v.y, v.z]) + [rotation.x, rotation.y, rotation.z, rotation.w]
  numbers.map(number => number.bits())
}
