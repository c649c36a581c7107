// Works out the color of a facet.
import vectors { Vec3, vec3 }
import ./camera { Lens }
import ./model { Facet }
import ./pose { Place }

// Red, green and blue, each from 0 to 255.
pub type Color = Vec3<F64>

// The colors of one face of the paper, in full light and in deep shade.
data Tint { lit: Color, shaded: Color }

const printed_face = Tint { lit: vec3(255.0, 158.0, 112.0), shaded: vec3(122.0, 36.0, 30.0) }
const plain_face = Tint { lit: vec3(255.0, 252.0, 242.0), shaded: vec3(140.0, 118.0, 104.0) }

// The sun is over the viewer's left shoulder, and goes round with the camera.
pub fn toward_sun(lens: Lens) -> Place {
  behind_viewer = vec3(-lens.right.z, 0.0, lens.right.x)
  (lens.right * -0.8 + vec3(0.0, 1.0, 0.0) + behind_viewer * 0.55).normalize_or_zero()
}

pub fn in_daylight(facet: Facet, lens: Lens, radius: F64) -> Color {
  shows_print = facet.normal.dot(lens.near) >= 0.0
  normal = if shows_print { facet.normal } else { -facet.normal }
  tint = if shows_print { printed_face } else { plain_face }

  // Light wraps round paper, so facets that look away from the sun still differ. Far ones are
  // dimmer.
  sun = (normal.dot(toward_sun(lens)) + 1.0) / 2.0
  nearness = facet.middle().dot(lens.near) / radius
  tint.shaded.mix(tint.lit, (0.1 + 0.5 * sun + 0.4 * sun * sun + 0.1 * nearness).clamp(0.0, 1.0))
}
