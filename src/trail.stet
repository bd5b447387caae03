// The line that a marble leaves in the picture, and the mark at its end. A trail follows the
// marble's track, but stops short of the legend. All lengths here are in pixels.
import markup
import vectors { vec2 }
import ./labels { Board }
import ./motion { Vector }
import ./svg { pair, rounded }
import ./view { Track, View, arrow_inset, legend_top }

const line_width = 2.0
const arrow_length = 10.0
const arrow_half_width = 6.0
const outline_width = 1.2
const outline_dashes = "3 2"

// An arrow where the marble rolls out of the picture, or an outline where it stops.
type End = arrow(Arrow) | outline(Outline)

pub type Trail { points: List<Vector>, end: End }

// Returns none for a marble that never moves. Only the last roll can get to the picture's edge or
// its legend, since the view keeps every start and knock further in.
pub fn trail_of(view: View, track: Track, radius: F64) -> Trail? {
  if not track.moves() { return none }
  roll = track.last_roll()
  at_edge = view.exit_time(roll, -arrow_inset)
  at_legend = view.time_down_to(roll, legend_top - arrow_inset)

  // At the picture's edge the line runs on past its arrow, but at the legend it ends there.
  corners = track.corners_until(min(track.end_time, at_legend else track.end_time))
  end: End = if [at_edge, at_legend].filter_map(time => time).min() is some(time) {
    :arrow(Arrow { tip: view.pixel(roll.position_at(time)), heading: roll.heading })
  } else {
    :outline(Outline { center: view.pixel(roll.resting_place()), radius })
  }

  Trail { points: corners.map(corner => view.pixel(corner)), end }
}

// `tracing` is the animation that keeps the solid line up with the marble.
pub fn Trail.draw(self, color: Str, tracing: Html) -> Html {
  points = @points.map(point => pair(point)).join(" ")
  end = match @end {
    :arrow(arrow) => arrow.draw()
    :outline(outline) => outline.draw()
  }

  """
    <g fill="none" stroke="{color}" stroke-width="{line_width}" stroke-linejoin="round">
    <polyline points="{points}" stroke-width="1.2" stroke-dasharray="2 5" opacity="0.55"/>
    <polyline points="{points}">{tracing}</polyline>
    {end}
    </g>

    """
}

// Keeps labels off the trail's arrow, if it has one.
pub fn Trail.reserve_arrow(self, edit board: Board) {
  :arrow(arrow) = @end else return

  // This square holds the arrow's ink whichever way it points.
  reach = (vec2(arrow_half_width, arrow_length / 2.0).length() + line_width / 2.0).ceil()
  board.reserve(arrow.middle(), vec2(reach, reach))
}

// `heading` is the marble's on the ground, where y is up.
type Arrow { tip: Vector, heading: Vector }

fn Arrow.middle(self) -> Vector { @tip - vec2(@heading.x, -@heading.y) * (arrow_length / 2.0) }

fn Arrow.draw(self) -> Html {
  (left, right) = (vec2(-arrow_half_width, arrow_length), vec2(arrow_half_width, arrow_length))
  angle = rounded(@heading.x.atan2(@heading.y).to_degrees())
  "<path d='M{pair(left)} 0,0 {pair(right)}' transform='translate({pair(@tip)}) rotate({angle})'/>"
}

// The center is above the legend, or the marble would have had an arrow.
type Outline { center: Vector, radius: F64 }

// A dashed circle, less any part that would be on the legend.
fn Outline.draw(self) -> Html {
  place = "translate({pair(@center)})"
  room = legend_top - 2.0 - @center.y
  if @radius <= room {
    return "<circle r='{@radius}' transform='{place}' stroke-width='{outline_width}' stroke-dasharray='{outline_dashes}'/>"
  }

  across = (@radius * @radius - room * room).sqrt()
  arc = "M{pair(vec2(-across, room))} A{@radius},{@radius} 0 1 1 {pair(vec2(across, room))}"
  "<path d='{arc}' transform='{place}' stroke-width='{outline_width}' stroke-dasharray='{outline_dashes}'/>"
}
