// Works out the color of a facet.
import colors { Color }
import vectors { Vec3, vec3 }
import ./camera { Lens }
import ./display { Display, PaperColor }
import ./model { Facet }
import ./pose { Place }

// Red, green and blue, each from 0 to 255, and not yet rounded so that they can be mixed.
pub type Rgb = Vec3<F64>

// The nearest color that the page can show.
pub fn rounded(rgb: Rgb) -> Color { colors.rgb(byte_of(rgb.x), byte_of(rgb.y), byte_of(rgb.z)) }

fn byte_of(channel: F64) -> u8 { u8(channel.round().to_int() else panic("a shade is finite")) }

pub fn swatch(color: PaperColor) -> Color { rounded(sunlit(color)) }

table sunlit(color: PaperColor) -> Rgb {
  :coral  => vec3(255.0, 158.0, 112.0)
  :moss   => vec3(176.0, 208.0, 104.0)
  :indigo => vec3(140.0, 180.0, 232.0)
  :gold   => vec3(255.0, 214.0, 102.0)
  :ivory  => vec3(255.0, 252.0, 242.0)
}

table shaded(color: PaperColor) -> Rgb {
  :coral  => vec3(122.0, 36.0, 30.0)
  :moss   => vec3(20.0, 66.0, 46.0)
  :indigo => vec3(22.0, 32.0, 88.0)
  :gold   => vec3(140.0, 72.0, 16.0)
  :ivory  => vec3(140.0, 116.0, 98.0)
}

const bulb = vec3(1.0, 0.9, 0.62)
const night = vec3(0.95, 0.36, 0.08)

// The sun is over the viewer's left shoulder, and goes round with the camera.
pub fn toward_sun(lens: Lens) -> Place {
  behind_viewer = vec3(-lens.right.z, 0.0, lens.right.x)
  (lens.right * -0.8 + vec3(0.0, 1.0, 0.0) + behind_viewer * 0.55).normalize_or_zero()
}

// `radius` is the size of the model, whose middle is at the origin.
pub fn color_of(facet: Facet, lens: Lens, radius: F64, display: Display) -> Rgb {
  shows_print = facet.normal.dot(lens.near) >= 0.0
  normal = if shows_print { facet.normal } else { -facet.normal }
  color = if shows_print { display.color } else { PaperColor.ivory }
  place = facet.middle() / radius
  if display.is_lit {
    (shaded(color) * night).mix(sunlit(color) * bulb, lamplight(place, normal, lens))
  } else {
    shaded(color).mix(sunlit(color), daylight(place, normal, lens))
  }
}

// Light wraps round paper, so facets that look away from the sun still differ. Far ones are dimmer.
fn daylight(place: Place, normal: Place, lens: Lens) -> F64 {
  sun = (normal.dot(toward_sun(lens)) + 1.0) / 2.0
  (0.1 + 0.5 * sun + 0.4 * sun * sun + 0.1 * place.dot(lens.near)).clamp(0.0, 1.0)
}

// The bulb is at the origin. The paper glows most where it's near the bulb and square to its rays.
fn lamplight(place: Place, normal: Place, lens: Lens) -> F64 {
  squareness = normal.dot(place.normalize_or_zero()).abs()
  glow = (0.45 + 0.55 * squareness) / (0.55 + 0.8 * place.length_squared())

  // The far wall is seen from inside, where the light hasn't had to pass through the paper.
  inside = (-place.dot(lens.near)).clamp(0.0, 0.4)
  (glow * (0.55 + 0.45 * normal.dot(lens.near)) + inside * 1.2).clamp(0.0, 1.0)
}
