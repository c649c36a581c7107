// The board on which the profile is drawn and dragged.
import icons { Icon }
import vectors { Vec2, vec2 }
import ./board { Handle, margin_mm, picture_height, picture_width }
import ./derived
import ./form { Form }
import ./paths
import ./polygon
import ./profile { Profile, board_height, board_width, max_points }
import ./size { Length, SizePercent }
import ./studio

pub view ProfilePanel() {
  live profile = studio.current.profile

  <section class="panel profile-panel" aria-labelledby="profile-title">
    <header>
      <h2 id="profile-title">"Profile"</h2>
      <button
        class="small ghost"
        disabled={studio.selected is none}
        on.click={if studio.selected is some(index) { board.remove(index) }}
      >
        <Icon name={icons.trash}/>"Remove point"
      </button>
    </header>
    <Board profile={@profile}/>
    <p id="board-hint" class="muted">
      if studio.selected is some(index) {
        "{name_of(@profile, index)} {position_of(@profile, index, studio.current.size)}"
      } else if @profile.points.size == max_points {
        "Drag a point. The line has all the {max_points} that it can take."
      } else {
        "Drag a point, or pull a + to add a bend."
      }
    </p>
  </section>
}

view Board(profile: Profile) {
  live places = List.filled_by(profile.points.size, i => drawn(profile, :point(i)))

  <svg
    id="board"
    role="group"
    tabindex="-1"
    aria-label="The profile. The arrow keys move a point, and Delete removes it."
    class.dragging={board.is_dragging}
    viewBox="{-margin_mm} {-margin_mm} {picture_width} {picture_height}"
    on.pointerdown={board.press(event)}
    on.pointermove={board.move(event)}
    on.pointerup={board.lift(event)}
    on.pointercancel={board.abandon()}
    on.keydown.escape={board.abandon()}
    // A press gives the focus to the nearest point, and the browser would take it away again.
    on.mousedown={event.prevent_default()}
  >
    <path class="grid" d={grid()}/>
    <path class="pleats" d={pleats_from_the_side(derived.finished_form)}/>
    for span in derived.tightest_spans {
      <path class="tight" d={paths.open(@places[span..span + 2])}/>
    }
    <path class="line" d={paths.open(@places)}/>
    if derived.clash is some(place) {
      <circle class="clash" cx={flipped(place).x} cy={flipped(place).y} r="10"/>
    }
    for span in board.open_spans { <Plus profile={profile} span={span}/> }
    for index in 0..profile.points.size { <Knob profile={profile} index={index}/> }
  </svg>
}

view Plus(profile: Profile, span: Int) {
  live place = drawn(profile, :middle(span))

  <g
    class="plus"
    role="button"
    tabindex="0"
    aria-label="Add a bend in span {span + 1}"
    transform="translate({@place.x} {@place.y})"
    on.keydown.enter.prevent={board.add_bend(span)}
    on.keydown.space.prevent={board.add_bend(span)}
  >
    <circle r="3.8"/>
    <path d="M-2,0H2M0,-2V2"/>
  </g>
}

view Knob(profile: Profile, index: Int) {
  live place = drawn(profile, :point(index))

  <g
    id="point-{index}"
    class="knob"
    class.selected={studio.selected == index}
    role="button"
    tabindex="0"
    aria-label={name_of(profile, index)}
    aria-describedby="board-hint"
    transform="translate({@place.x} {@place.y})"
    on.focus={studio.select(index)}
    on.keydown={board.press_key(index, event)}
  >
    <circle r={if profile.is_bend(index) { 5.8 } else { 4.5 }}/>
    if profile.is_bend(index) { <text>"{index}"</text> }
  </g>
}

fn name_of(profile: Profile, index: Int) -> Text {
  if profile.is_bend(index) { "Bend {index}" } else if index == 0 { "The start" } else { "The end" }
}

fn position_of(profile: Profile, index: Int, size: SizePercent) -> Text {
  point = profile.points[index]
  var position = "is at ({point.x}, {point.y}) mm"
  if size != 100 {
    (x, y) = (Length(F64(point.x)).mm_at(size), Length(F64(point.y)).mm_at(size))
    position += " on the board, or ({x}, {y}) mm at {size}%"
  }

  if not profile.is_bend(index) { return "{position}." }
  "{position}, and turns {profile.degrees_at(index).abs().to_fixed(0)}°."
}

fn drawn(profile: Profile, handle: Handle) -> Vec2<F64> { flipped(board.place_of(profile, handle)) }

// The board's y goes up, and SVG's goes down.
fn flipped(place: Vec2<F64>) -> Vec2<F64> { vec2(place.x, F64(board_height) - place.y) }

// One strip hides all the others.
fn pleats_from_the_side(form: Form) -> Text {
  (one, other) = (form.side_view(0).map(flipped), form.side_view(1).map(flipped))
  facets =
    List.filled_by(one.size - 1, i => polygon.wound([one[i], other[i], other[i + 1], one[i + 1]]))
  facets.map(corners => paths.closed(corners)).join("")
}

// The squares are a centimeter across at 100%.
fn grid() -> Text {
  var path = ""
  for x in 0..=board_width by 10 { path += "M{x},0V{board_height}" }
  for y in 0..=board_height by 10 { path += "M0,{y}H{board_width}" }
  path
}
