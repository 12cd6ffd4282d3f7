// The shape of the west front, which the balls bounce off and the scenery is drawn from.
//
// x and y are as on the wall, and z runs out from the wall into the schoolyard.
import vectors

pub type Vector = vectors.Vec3<F64>

// A buttress stands on each side of the window. They're taller than any ball flies.
pub const buttress_inner_x = 4.9
pub const buttress_outer_x = 6.0
pub const buttress_depth = 4.0

pub fn is_in_buttress(point: Vector) -> Bool {
  buttress_inner_x < point.x.abs() < buttress_outer_x and point.z < buttress_depth
}

// The height of the wall, which beyond the buttresses slopes down with the aisles' roofs.
pub fn roof_height(x: F64) -> F64 {
  past_buttress = x.abs() - buttress_outer_x
  if past_buttress <= 0.0 { 20.0 } else { max(7.6 - 0.6 * past_buttress, 3.4) }
}
