// How things look to someone who stands behind the children.
import vectors { vec2, vec3 }
import ./cathedral { Vector }
import ./window { Point }

const eye: Vector = vec3(0.0, 1.5, 30.0)

// The part of the wall that's on the screen, whatever the terminal's shape.
pub const center: Point = vec2(0.0, 4.42)
pub const width = 20.0
pub const height = 11.8

// Returns the point on the wall that a place is seen in front of.
pub fn project(place: Vector) -> Point {
  eye.xy() + (place - eye).xy() * (eye.z / (eye.z - place.z))
}

// Returns what's in front of a point on the wall, at this distance from it.
pub fn in_front(point: Point, z: F64) -> Vector { Vector.of(point, 0.0).mix(eye, z / eye.z) }

pub fn can_see(place: Vector) -> Bool {
  offset = (project(place) - center).abs()
  offset.x < width / 2.0 and offset.y < height / 2.0
}
