// Finds room for names and knock numbers in the picture. All lengths here are in pixels.
import vectors { vec2 }
import ./motion { Vector, distance_to_segment }
import ./shot { heading }
import ./view { side }

// `reach` is half of the width and half of the height.
type Area { center: Vector, reach: Vector }

fn Area.overlaps(self, other: Area) -> Bool {
  apart = (@center - other.center).abs() - @reach - other.reach
  apart.x < 0.0 and apart.y < 0.0
}

fn Area.is_in_picture(self) -> Bool {
  ((@center - side / 2.0).abs() + @reach).max_abs_component() < side / 2.0 - 4.0
}

// A label never covers what's taken, and keeps off the lines if it can.
pub type Board { taken: List<Area> = [], lines: List<(Vector, Vector)> = [] }

pub fn Board.new() -> Board { Board {} }

pub fn Board.reserve(edit self, center: Vector, reach: Vector) {
  @taken.push(Area { center, reach })
}

pub fn Board.add_line(edit self, from: Vector, to: Vector) { @lines.push((from, to)) }

// Returns the center of a free area that's at least `gap` from `anchor`, or none if there's no room
// nearby.
pub fn Board.place(edit self, anchor: Vector, gap: F64, reach: Vector) -> Vector? {
  var choices = List<(F64, Vector)>()
  for further in [0.0, 12.0, 26.0] {
    for step in 0..16 {
      direction = heading(90.0 + 22.5 * F64(step))
      center = anchor + direction * (gap + further + direction.abs().dot(reach))
      area = Area { center, reach }
      if area.is_in_picture() and not @taken.any(other => other.overlaps(area)) {
        choices.push((further + @clutter(area, anchor), center))
      }
    }
  }

  (_, center) = try choices.min_by(((cost, _)) => cost)
  @reserve(center, reach)
  center
}

// A label that's close to something else might be taken for that thing's.
fn Board.clutter(self, area: Area, anchor: Vector) -> F64 {
  surroundings = Area { ..area, reach: area.reach + 10.0 }
  neighbors = @taken.count(other => other.center != anchor and other.overlaps(surroundings))
  20.0 * F64(@lines_across(area)) + 5.0 * F64(neighbors)
}

// A label is wider than it's tall, so it's treated as three discs in a row.
fn Board.lines_across(self, area: Area) -> Int {
  sideways = vec2(area.reach.x - area.reach.y, 0.0)
  discs = [area.center - sideways, area.center, area.center + sideways]
  @lines.count(((from, to)) => {
    discs.any(disc => distance_to_segment(disc, from, to) < area.reach.y + 2.0)
  })
}

test "labels at one place never cover each other or leave the picture, and run out" {
  var board = Board(), areas = List<Area>()
  anchor = each(vec2(300.0, 300.0), vec2(10.0, 690.0))
  reach = vec2(20.0, 8.0)
  while board.place(anchor, 10.0, reach) is some(center) {
    area = Area { center, reach }
    expect 20.0 < center.x < 680.0 and 8.0 < center.y < 692.0
    expect not areas.any(other => other.overlaps(area))
    areas.push(area)
  }

  expect not areas.is_empty()
}

test "a label keeps off a trail" {
  var board = Board()
  board.add_line(vec2(300.0, 300.0), vec2(600.0, 300.0))
  expect board.place(vec2(300.0, 300.0), 10.0, vec2(8.0, 8.0)) is some(center)
    and (center.y - 300.0).abs() >= 10.0
}

test "a label isn't put between two marbles if it can go above or below" {
  var board = Board()
  for x in [255.0, 300.0, 345.0] { board.reserve(vec2(x, 300.0), vec2(10.0, 10.0)) }
  expect board.place(vec2(300.0, 300.0), 12.0, vec2(9.0, 7.0)) is some(center)
    and (center.x - 300.0).abs() < 17.0
}
