// The pattern as a file at its true size, for a drawing program or a cutting machine.
import markup
import ./inks
import ./paths
import ./pattern { Pattern }

pub fn svg_of(pattern: Pattern) -> Html {
  (width, length) = (paths.number(pattern.width), paths.number(pattern.length))
  """
    <svg xmlns="http://www.w3.org/2000/svg" width="{width}mm" height="{length}mm" viewBox="0 0 {width} {length}" fill="none" stroke-width="{inks.line_width}">
      <path id="cut" stroke="{inks.cut}" d="{paths.closed(pattern.edge)}"/>
      <path id="ridges" stroke="{inks.ridge}" d="{pattern.path(:ridge)}"/>
      <path id="valleys" stroke="{inks.valley}" stroke-dasharray="{inks.valley_dashes}" d="{pattern.path(:valley)}"/>
    </svg>
    """
}
