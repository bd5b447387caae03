// The picture: a chalk ring on pavement, with the marbles, their trails and the numbered knocks.
// A viewer that doesn't animate shows the marbles at the start, with everything else drawn in full.
import markup
import vectors { vec2 }
import ./attempt { Attempt }
import ./edge { exact_center }
import ./labels { Board }
import ./layout { Goal, Marble, Spot, shooter }
import ./motion { Vector }
import ./replay { Timeline }
import ./run { Knock }
import ./shot { heading }
import ./svg { color_of, pair, rounded, text_width }
import ./trail { Trail, trail_of }
import ./view { Track, View, legend_height, side }

const chalk = "#f2efe6"
const badge_radius = 9.0
const name_size = 13.0
const goal_mark_gap = 4.0

const definitions: Html = embed "definitions.svg"

pub type Scene {
  attempt: read Attempt,
  view: View,
  tracks: List<Track>,
  trails: List<Trail?>,
  pub readonly timeline: Timeline,
}

pub fn Scene.new(attempt: Attempt) -> Scene {
  view = View(attempt.layout, attempt.run)
  tracks = view.tracks(attempt.layout, attempt.run)
  trails = List.filled_by(tracks.size, marble => {
    trail_of(view, tracks[marble], drawn_radius(view, attempt.layout.marbles[marble]))
  })

  Scene { attempt, view, tracks, trails, timeline: Timeline(attempt.run, view, tracks) }
}

pub fn Scene.draw(self) -> Html {
  count = @tracks.size
  """
    <svg width="{side}" height="{side}">
    {definitions}{@ground()}{@allowed_stretches()}
    {List.filled_by(count, index => @trail(index))}
    {List.filled_by(count, index => @start_mark(index))}
    {@labels()}
    {List.filled_by(count, index => @marble(index))}
    {@attempt.run.knocks.map(knock => @flash(knock))}
    {@legend()}
    </svg>
    """
}

fn drawn_radius(view: View, marble: Marble) -> F64 { rounded(marble.radius * view.scale) }

fn Scene.radius(self, marble: Size) -> F64 { drawn_radius(@view, @attempt.layout.marbles[marble]) }

fn Scene.start(self, marble: Size) -> Vector { @view.pixel(@attempt.layout.marbles[marble].start) }

fn Scene.ground(self) -> Html {
  center = pair(@view.pixel(vec2(0.0, 0.0)))
  radius = rounded(@attempt.layout.ring_radius * @view.scale)
  """
    <rect width="{side}" height="{side}" fill="url(#pavement)"/>
    <rect width="{side}" height="{side}" fill="url(#grit)"/>
    <g transform="translate({center})">
    <circle r="{radius}" fill="{chalk}" fill-opacity="0.035"/>
    <circle r="{radius}" fill="none" stroke="url(#chalk)" stroke-width="4"/>
    </g>
    """
}

fn Scene.spot_point(self, spot: Spot) -> Text {
  pair(@view.pixel(exact_center(@attempt.layout, spot)))
}

// Joins each allowed spot to the one before it, if that's allowed too.
fn Scene.allowed_stretches(self) -> Html {
  allowed = @attempt.layout.allowed_spots else return ""
  var path = ""
  for spot in allowed {
    previous = (spot + 359) % 360
    (from, to) =
      (@spot_point(if allowed.has(previous) { previous } else { spot }), @spot_point(spot))
    path.add(if path.ends_with("L{from}") { "L{to}" } else { "M{from}L{to}" })
  }

  // It's wider than the shooter, so that a stretch of one spot shows from under it, and wider than
  // the chalk, which it covers on a large ring.
  stretch_mark(path, 2.0 * max(@radius(shooter), 6.0) + 10.0)
}

// A band, with a line where the shooter's center may go. Round ends make a lone spot a dot.
fn stretch_mark(path: Str, width: F64) -> Html {
  """
    <g fill="none" stroke="#a9c4ff" stroke-linecap="round" stroke-linejoin="round">
    <path d="{path}" stroke-width="{rounded(width)}" opacity="0.25"/><path d="{path}" stroke-width="3"/>
    </g>
    """
}

fn Scene.trail(self, marble: Size) -> Html {
  trail = @trails[marble] else return ""
  trail.draw(color_of(@attempt.layout, marble), @timeline.tracing(@view, @tracks[marble]))
}

// Returns the chalk mark that shows what's asked of a marble, around the origin.
fn goal_mark(goal: Goal, radius: F64) -> Html {
  reach = rounded(radius + goal_mark_gap)
  match goal {
    :leave => {
      ticks = List
        .filled_by(4, i => {
          direction = heading(45.0 + 90.0 * F64(i))
          "M{pair(direction * reach)} {pair(direction * (reach + 5.0))}"
        })
        .join(" ")
      "<g stroke='#ffb38a'><circle r='{reach}'/><path d='{ticks}'/></g>"
    }
    :stay => "<rect x='{-reach}' y='{-reach}' width='{2.0 * reach}' height='{2.0 * reach}' rx='3' stroke='#9be3d6'/>"
    :free => ""
  }
}

fn Scene.start_mark(self, marble: Size) -> Html {
  """
    <g transform="translate({pair(@start(marble))})" fill="none" stroke-width="1.5">
    <circle r="{@radius(marble)}" fill="{color_of(@attempt.layout, marble)}" fill-opacity="0.22"/>
    {goal_mark(@attempt.layout.marbles[marble].goal, @radius(marble))}
    </g>

    """
}

fn Scene.marble(self, marble: Size) -> Html {
  radius = @radius(marble)
  """
    <g transform="translate({pair(@start(marble))})">
    <circle r="{radius}" cx="{rounded(0.18 * radius)}" cy="{rounded(0.25 * radius)}" opacity="0.4"/>
    <circle r="{radius}" fill="{color_of(@attempt.layout, marble)}"/>
    <use href="#glass" transform="scale({radius})"/>
    {@timeline.movement(@view, @tracks[marble])}
    </g>

    """
}

// Returns a board that knows all that a label should keep off.
fn Scene.board(self) -> Board {
  var board = Board()
  reserve_legend(edit board)
  for marble in 0..@tracks.size { @reserve_marble(edit board, marble) }
  if @attempt.shot.spot is some(spot) { @add_edge_lines(edit board, spot) }
  board
}

fn reserve_legend(edit board: Board) {
  board.reserve(vec2(side / 2.0, side), vec2(side / 2.0, legend_height))
}

// This goes by the marble's whole track, and not its trail, since it rolls on behind the legend.
fn Scene.reserve_marble(self, edit board: Board, marble: Size) {
  corners = @tracks[marble].corners().map(corner => @view.pixel(corner))
  reach = vec2(@radius(marble), @radius(marble))
  board.reserve(corners[0], reach + goal_mark_gap)
  board.reserve(corners[corners.size - 1], reach)
  for i in 1..corners.size { board.add_line(corners[i - 1], corners[i]) }
  if @trails[marble] is some(trail) { trail.reserve_arrow(edit board) }
}

// An edge shooter sits on its stretch's line and beside the chalk, and either would hide its name.
fn Scene.add_edge_lines(self, edit board: Board, spot: Spot) {
  outward = heading(F64(spot))
  along = heading(F64(spot) + 90.0) * (@attempt.layout.ring_radius / 4.0)
  for place in [exact_center(@attempt.layout, spot), outward * @attempt.layout.ring_radius] {
    board.add_line(@view.pixel(place - along), @view.pixel(place + along))
  }
}

// In a crowd some labels don't fit, so the names of marbles with goals get the first choice.
fn Scene.labels(self) -> List<Html> {
  var board = @board(), labels = List<Html>()
  for index, marble in @attempt.layout.marbles {
    if marble.goal is not :free { labels.push(@name_label(edit board, index)) }
  }

  for index in 0..@attempt.run.knocks.size { labels.push(@knock_label(edit board, index)) }
  for index, marble in @attempt.layout.marbles {
    if marble.goal is :free { labels.push(@name_label(edit board, index)) }
  }

  labels
}

fn Scene.name_label(self, edit board: Board, marble: Size) -> Html {
  name = @attempt.layout.marbles[marble].name
  reach = vec2(text_width(name, name_size) / 2.0 + 1.0, 7.0)
  center = board.place(@start(marble), @radius(marble) + 6.0, reach) else return ""

  // A name that a crowd pushed away is tied to its marble by a line.
  nearest = @start(marble).max(center - reach).min(center + reach)
  is_far = (nearest - @start(marble)).length() > @radius(marble) + 17.0
  tie: Html = if is_far {
    "<path d='M{pair(@start(marble))} {pair(nearest)}' stroke='{chalk}' opacity='0.5'/>"
  } else {
    ""
  }

  """
    {tie}<text transform="translate({pair(center)})" y="4" font-size="{name_size}" text-anchor="middle" fill="{chalk}" opacity="0.85">{name}</text>

    """
}

fn Scene.knock_label(self, edit board: Board, index: Size) -> Html {
  knock = @attempt.run.knocks[index]
  point = @contact_point(knock)
  center = board.place(point, 14.0, vec2(badge_radius, badge_radius) + 1.0) else return ""
  """
    <g>{@timeline.reveal_at(knock.time)}<path d="M{pair(point)} {pair(center)}" stroke="#ffd866"/>
    <circle transform="translate({pair(point)})" r="2.2" fill="#ffd866"/>
    {badge(index + 1, center)}</g>

    """
}

fn Scene.contact_point(self, knock: Knock) -> Vector {
  (from, to) = (@view.pixel(knock.striker_roll.from), @view.pixel(knock.struck_roll.from))
  from + (to - from).normalize_or_zero() * @radius(knock.striker)
}

fn Scene.flash(self, knock: Knock) -> Html {
  place = pair(@contact_point(knock))
  "<use href='#spark' transform='translate({place})' opacity='0'>{@timeline.flash_at(knock.time)}</use>\n"
}

// A knock's number looks the same in the picture and in the account.
pub fn badge(number: Int, center: Vector) -> Html {
  size = svg.size_to_fit("{number}", 11.5, 1.7 * badge_radius)
  """
    <g transform="translate({pair(center)})"><circle r="{badge_radius}" fill="#ffd866"/>
    <text y="{rounded(0.35 * size)}" font-size="{size}" font-weight="bold" text-anchor="middle" fill="#2b2a26">{number}</text></g>
    """
}

fn Scene.legend(self) -> Html {
  stretch: Html = if @attempt.layout.is_fixed(shooter) {
    ""
  } else {
    "{stretch_mark("M230,0L246,0", 12.0)}<text x='259' y='4'>may shoot from</text>"
  }

  """
    <g transform="translate(0,{side - legend_height / 2.0})" font-size="12" fill="{chalk}" opacity="0.85">
    <g transform="translate(26,0)" fill="none" stroke-width="1.5">{goal_mark(:leave, 1.5)}</g>
    <text x="41" y="4">must leave</text>
    <g transform="translate(134,0)" fill="none" stroke-width="1.5">{goal_mark(:stay, 2.5)}</g>
    <text x="149" y="4">must stay</text>{stretch}
    <text x="{side - 18.0}" y="4" text-anchor="end">ring {2.0 * @attempt.layout.ring_radius} mm across · replay {@timeline.slowdown}× slower</text>
    </g>
    """
}
