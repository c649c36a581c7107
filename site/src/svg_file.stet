// The pattern as a file at its true size, for a drawing program or a cutting machine.
import markup
import ./paths
import ./pattern { Pattern }

pub fn svg_of(pattern: Pattern) -> Html {
  (width, length) = (paths.number(pattern.width), paths.number(pattern.length))
  """
    <svg xmlns="http://www.w3.org/2000/svg" width="{width}mm" height="{length}mm" viewBox="0 0 {width} {length}" fill="none" stroke-width="0.3">
      <path id="cut" stroke="black" d="{paths.closed(pattern.edge)}"/>
      <path id="ridges" stroke="#c23b22" d="{pattern.path(:ridge)}"/>
      <path id="valleys" stroke="#1f63ad" stroke-dasharray="1.6 1.1" d="{pattern.path(:valley)}"/>
    </svg>
    """
}
