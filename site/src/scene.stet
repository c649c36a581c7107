// The picture of a model: flat shapes to paint in order, with the model's middle at the origin.
import colors { Color }
import vectors { vec3 }
import ./camera { Camera, Lens }
import ./display { Display }
import ./layers
import ./model { Facet, Model }
import ./paths
import ./polygon { Corner }
import ./shading { Rgb }

// The model is scaled to fit a circle of this radius, whichever way it's turned.
pub const picture_radius = 200.0

// The edge is drawn to hide the seams between facets, and it's a little darker to show the creases.
pub data Shape { path: Text, fill: Color, edge: Color }

fn Shape.new(corners: [Corner], rgb: Rgb) -> Shape {
  edge = rgb * vec3(0.9, 0.87, 0.85)
  Shape { path: paths.closed(corners), fill: shading.rounded(rgb), edge: shading.rounded(edge) }
}

pub data Scene { shadow: Text, shapes: List<Shape> }

pub fn Scene.new(model: Model, camera: Camera, display: Display) -> Scene {
  lens = camera.lens()
  scale = picture_radius / model.radius
  facets = layers.back_to_front(model, lens)
  shapes = facets.map(
    facet => Shape(
      layers.outline(facet, lens).map(corner => corner * scale),
      shading.color_of(facet, lens, model.radius, display),
    )
  )

  // From below there's no floor, and with the lamp on there's no sun.
  if camera.above <= 0.0 or display.is_lit { return Scene { shadow: "", shapes } }
  Scene { shadow: facets.map(facet => shadow_of(facet, lens, model.floor, scale)).join(""), shapes }
}

fn shadow_of(facet: Facet, lens: Lens, floor: F64, scale: F64) -> Text {
  sun = shading.toward_sun(lens)

  // The shadow is kept short, so that it stays in the picture.
  slant = vec3(sun.x * 0.35, 1.0, sun.z * 0.35)
  corners = facet.corners.map(corner => lens.see(corner - slant * (corner.y - floor)).xy() * scale)

  // Shapes that wind the same way join up, where opposite ones would cancel.
  paths.closed(polygon.wound(corners))
}
