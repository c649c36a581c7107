// Where the form is seen from. There's no perspective, so the view from the side is the profile.
import vectors { vec3 }
import ./pose { Place }

// Both are in degrees. `around` goes round the upright axis, and `above` is over the horizon.
pub data Camera { around: F64 = 60.0, above: F64 = 20.0 }

pub fn Camera.turned(self, around: F64, above: F64) -> Camera {
  Camera { around: (@around + around).floor_mod(360.0), above: (@above + above).clamp(-90.0, 90.0) }
}

// The camera's own axes, as directions in the form's space.
pub data Lens { right: Place, up: Place, near: Place }

pub fn Camera.lens(self) -> Lens {
  (around, above) = (@around.to_radians(), @above.to_radians())
  right = vec3(around.cos(), 0.0, -around.sin())
  near = vec3(around.sin() * above.cos(), above.sin(), around.cos() * above.cos())
  Lens { right, up: near.cross(right), near }
}

// Gives x to the right and y downward, as SVG has them, and z toward the viewer.
pub fn Lens.see(self, place: Place) -> Place {
  vec3(place.dot(@right), -place.dot(@up), place.dot(@near))
}
