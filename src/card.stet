// The trick-shot card: the picture on the left, and the shot and its account on the right.
import markup
import vectors { vec2 }
import ./account
import ./attempt { Attempt }
import ./replay { Timeline }
import ./scene { Scene, badge }
import ./steadiness { aim_steps, columns, speed_steps }
import ./svg { size_to_fit }
import ./view { side }

const panel_width = 360.0
const padding = 30.0
const row_height = 23.0
const account_top = 352.0
const spot_height = 56.0

const ink = "#2b2a26"
const faint = "#6f6a5d"
const good = "#2c7a4b"
const bad = "#b8402e"

// `origin` says how the shot was found, in a line or two.
pub fn draw(attempt: Attempt, origin: [Text]) -> Text {
  scene = Scene(attempt)
  var column = Column { y: account_top }
  column.add_knocks(attempt, scene.timeline)
  column.add_endings(attempt)

  width = side + panel_width + 2.0 * padding
  drop = if attempt.shot.spot is none { 0.0 } else { spot_height }
  height = max(side, drop + column.y + padding - row_height)
  details: Html = """
    {figure(0.0, 138.0, "AIM, CLOCKWISE FROM THE TOP", account.bearing(attempt))}
    {figure(230.0, 138.0, "STRENGTH", account.strength(attempt))}
    {fitted(190.0, "Aim {account.aim_hint(attempt)},")}
    {fitted(208.0, "hard {account.strength_hint(attempt)}.")}
    {steadiness_map(attempt)}
    {column.rows}
    """
  card: Html = """
    <svg xmlns="http://www.w3.org/2000/svg" viewBox="0 0 {width} {height}" width="{width}" height="{height}" font-family="Helvetica, Arial, sans-serif">
    <title>{attempt.layout.title}</title>
    <rect width="{width}" height="{height}" fill="#f7f2e4"/>
    {scene.draw()}
    <g transform="translate({side + padding},0)" fill="{ink}" font-size="13">
    {headline(attempt, origin)}
    {with_spot(attempt, details)}
    </g>
    </svg>

    """
  card.xml()
}

fn headline(attempt: Attempt, origin: [Text]) -> Html {
  title = attempt.layout.title
  origin_lines = List.filled_by(origin.size, i => fitted(102.0 + 15.0 * F64(i), origin[i]))
  color = if attempt.is_success { good } else { bad }
  """
    <text y="52" font-family="Georgia, serif" font-weight="bold" font-size="{size_to_fit(title, 28.0, 0.92 * panel_width)}">{title}</text>
    <text y="82" font-size="16" font-weight="bold" fill="{color}">{account.verdict(attempt)}</text>
    <g fill="{faint}">{origin_lines}</g>
    """
}

// Any spot comes first, and moves the details down.
fn with_spot(attempt: Attempt, details: Html) -> Html {
  spot = attempt.shot.spot else return details
  """
    {figure(0.0, 138.0, "SPOT", "{spot}°")}
    {figure(90.0, 138.0, "SET DOWN AT, IN MM FROM THE CENTER", account.starting_place(attempt))}
    <g transform="translate(0,{spot_height})">{details}</g>
    """
}

fn fitted(y: F64, text: Str) -> Html {
  "<text y='{y}' font-size='{size_to_fit(text, 13.0, panel_width)}'>{text}</text>"
}

fn caption(x: F64, y: F64, text: Str) -> Html {
  "<text x='{x}' y='{y}' font-size='10.5' letter-spacing='0.8' fill='{faint}'>{text}</text>"
}

fn figure(x: F64, y: F64, name: Str, value: Str) -> Html {
  "{caption(x, y, name)}<text x='{x}' y='{y + 28.0}' font-size='25' font-weight='bold'>{value}</text>"
}

// A dot for each misjudged shot, with the intended one ringed.
fn steadiness_map(attempt: Attempt) -> Html {
  pitch = 11
  var dots = List<Html>()
  for index, works in attempt.misjudged {
    (radius, color) = if works { (4.2, good) } else { (1.8, "#c2b9a1") }
    dots.push(
      "<circle cx='{index % columns * pitch}' cy='{index / columns * pitch}' r='{radius}' fill='{color}'/>"
    )
  }

  (wobble, indent) = (account.wobble(attempt), 118.0)
  wobble_size = size_to_fit(wobble, 11.5, panel_width + padding - indent)
  """
    <g transform="translate(5,244)">{dots}
    <circle cx="{aim_steps * pitch}" cy="{speed_steps * pitch}" r="5.8" fill="none" stroke="{ink}" stroke-width="1.4"/></g>
    <g transform="translate({indent},0)">{caption(0.0, 248.0, "IF IT'S MISJUDGED")}
    <text y="270" font-size="16" font-weight="bold">{account.survival(attempt)}</text>
    <g font-size="11.5" fill="{faint}"><text y="292" font-size="{wobble_size}">{wobble}</text>
    <text y="309">across: left to right; up: harder</text></g></g>
    """
}

// The part of the card that grows with the shot. `y` is the next row's baseline.
type Column { y: F64, rows: List<Html> = [] }

fn Column.add(edit self, row: Html) {
  @rows.push("<g transform='translate(0,{@y})'>{row}</g>\n")
  @y += row_height
}

fn Column.add_knocks(edit self, attempt: Attempt, timeline: Timeline) {
  @add(caption(0.0, 0.0, "WHAT HIT WHAT, WHEN, AND CLOSING HOW FAST"))
  if attempt.run.knocks.is_empty() { @add(fitted(0.0, "Nothing is hit.")) }
  for index, entry in account.entries(attempt) {
    time = attempt.run.knocks[index].time
    @add("""
      <rect x="-8" y="-16" width="{panel_width + 16.0}" height="{row_height}" rx="5" fill="#ffe7a0" opacity="0">{timeline.flash_at(time)}</rect>
      <g>{timeline.reveal_at(time)}{badge(index + 1, vec2(9.0, -4.5))}</g>
      <text x="27" font-size="{size_to_fit(entry.event, 14.0, 190.0)}">{entry.event}</text>
      <g fill="{faint}" text-anchor="end"><text x="280">{entry.time}</text><text x="{panel_width}">{entry.speed}</text></g>
      """)
  }
}

fn Column.add_endings(edit self, attempt: Attempt) {
  @y += 10.0
  @add(caption(0.0, 0.0, "WHERE THEY END"))
  for ending in account.endings(attempt) {
    mark: Html = match ending.is_as_asked {
      some(true) => "<path d='M3,-5 8,0 15,-10' fill='none' stroke='{good}' stroke-width='2.2'/>"
      some(false) => "<path d='M4,-10 14,0 M4,0 14,-10' stroke='{bad}' stroke-width='2.2'/>"
      none => "<circle cx='9' cy='-4.5' r='1.8' fill='{faint}'/>"
    }

    size = size_to_fit(ending.text, 14.0, panel_width - 27.0)
    @add("{mark}<text x='27' font-size='{size}'>{ending.text}</text>")
  }
}
