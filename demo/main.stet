// Prints a round maze and its solution as an SVG picture. The one argument is an optional seed.

import markup
import rings { Arc, Cell }
import ./maze { Maze, center }

const ring_count = 11
const thickness = 28  // This is in pixels, and is also the radius of the central cell.

fn radius_of(ring: Int) -> F64 { F64(ring * thickness) }

fn middle_of(span: Arc) -> F64 { span.start().radians() + span.length().radians() / 2.0 }

// An SVG's y axis points down, so forward is clockwise here.
fn point(radius: F64, angle: F64) -> Text {
  "{(radius * angle.cos()).to_fixed(1)} {(radius * angle.sin()).to_fixed(1)}"
}

// Continues a path along a circle, the shorter way around.
fn curve(radius: F64, from: F64, to: F64) -> Text {
  sweep = if (to - from).sin() > 0.0 { 1 } else { 0 }
  "A{radius} {radius} 0 0 {sweep} {point(radius, to)}"
}

fn curved_wall(radius: F64, span: Arc) -> Text {
  from = span.start().radians()
  "M{point(radius, from)}{curve(radius, from, span.end().radians())}"
}

fn walls(maze: Maze) -> Text {
  grid = maze.grid
  var path = ""
  for cell in grid.cells() {
    if cell == center { continue }
    inner = radius_of(cell.ring)
    outer = radius_of(cell.ring + 1)

    if not maze.has_door(cell, grid.previous(cell)) {
      angle = grid.arc(cell).start().radians()
      path.add("M{point(inner, angle)}L{point(outer, angle)}")
    }

    for neighbor in grid.inward(cell) {
      if not maze.has_door(cell, neighbor.cell) { path.add(curved_wall(inner, neighbor.shared)) }
    }

    if cell.ring == grid.ring_count() - 1 and cell != maze.entrance() {
      path.add(curved_wall(outer, grid.arc(cell)))
    }
  }

  path
}

// Runs along the middle of each ring, and crosses to the next at the middle of a shared arc.
fn solution(maze: Maze) -> Text {
  grid = maze.grid
  var cell = maze.entrance(), angle = middle_of(grid.arc(cell))
  var path = "M{point(lane(cell.ring + 1), angle)}L{point(lane(cell.ring), angle)}"
  for next in maze.route(cell)[1..] {
    door = (grid.inward(cell) + grid.outward(cell)).first_where(found => found.cell == next)?.shared
    to = if door is some(span) {
      middle_of(span)
    } else {
      grid.arc(if next == grid.next(cell) { next } else { cell }).start().radians()
    }

    path.add("{curve(lane(cell.ring), angle, to)}L{point(lane(next.ring), to)}")
    cell = next
    angle = to
  }

  path
}

fn lane(ring: Int) -> F64 {
  if ring == 0 { 0.0 } else { radius_of(ring) + F64(thickness) / 2.0 }
}

fn picture(maze: Maze) -> Html {
  edge = (maze.grid.ring_count() + 1) * thickness
  """
    <svg xmlns="http://www.w3.org/2000/svg" viewBox="{-edge} {-edge} {2 * edge} {2 * edge}">
      <g fill="none" stroke-linecap="round" stroke-linejoin="round">
        <circle r="{edge - thickness}" fill="#faf4e6"/>
        <path d="{solution(maze)}" stroke="#e4572e" stroke-width="4"/>
        <path d="{walls(maze)}" stroke="#29335c" stroke-width="3"/>
        <circle r="9" fill="#e4572e"/>
      </g>
    </svg>
    """
}

fn main() -> u8 {
  seed: u64? = match Env.args() {
    [] => 1
    [argument] => argument.to_u64()
    else => none
  }

  some(chosen) = seed else {
    Log.line("the only argument is a seed, which is a whole number of 0 or more")
    return 2
  }

  counts = [1] + rings.square_counts(ring_count - 1, hole_radius: thickness, thickness: thickness)
  Console.print(picture(Maze(counts, chosen)).xml())
  0
}
