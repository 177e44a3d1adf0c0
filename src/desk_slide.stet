// Slides the desk toward the seats.
import ./area { Area }
import ./layout { Layout }
import ./plan { Line, Point }
import ./spacing {
  desk_space, offset, rounding, shifted, shortest_move, stays_off, stays_off_walls, step_length,
}
import ./walls { Enclosure }

// The desk is a point on the plan, but space is measured between lines, such as a row or a step of
// a slide. So the space that the desk had is measured from a line of no length.
fn standing_at(start: Point) -> Line { Line { from: start, to: start } }

// An area's edges are like walls to the desk. One that starts on an edge, or within the rounding of
// it, needs no space from it, and could go in or out without crossing it.
fn keeps_to_area(area: Area, start: Point, slide: Line) -> Bool {
  area.contains(slide.to) == area.contains(start)
    and area.edges().all(edge => stays_off(edge, standing_at(start), slide))
}

// A row that's already near lets the desk slide past it or away from it.
fn is_stopped_by(row: Line, start: Point, slide: Line) -> Bool {
  had = row.distance_to(start)
  if had >= desk_space {
    row.distance_to(slide.to) < desk_space
  } else {
    row.clearance(slide) < had - rounding
  }
}

// The desk slides toward the goal until something is in its way, and ends at the last step that has
// its space from the rows.
fn slide_desk(enclosure: Enclosure, layout: Layout, goal: Point) -> Point? {
  claim if result is some(place) {
    layout.desk.at.distance_to(place) >= 500.0
      and every row in layout.rows { row.line.distance_to(place) >= 2000.0 }
  }

  start = layout.desk.at
  way = offset(start, goal)
  var reached = start, farthest = start
  for steps in 1..=(way.length().to_int() else panic("the plan is finite")) / step_length {
    place = shifted(start, way.normalize_or_zero() * F64(steps * step_length)) else break
    slide = Line { from: reached, to: place }
    is_clear = enclosure.contains(place)
      and not enclosure.separates(start, place)
      and stays_off_walls(enclosure, standing_at(start), slide)
      and layout.areas.all(area => keeps_to_area(area, start, slide))
      and not layout.rows.any(row => is_stopped_by(row.line, start, slide))
    if not is_clear { break }
    reached = place
    if layout.rows.all(row => row.line.distance_to(place) >= desk_space) { farthest = place }
  }

  if start.distance_to(farthest) >= F64(shortest_move) { farthest } else { none }
}

// The desk heads for the middle of the seats. If that would take it from an area's edge into the
// area, it follows the edge instead. At a corner there are two to try.
fn desk_goals(layout: Layout) -> List<Point> {
  way = Line { from: layout.desk.at, to: plan.middle(layout.seats()) }
  goals = layout.areas.flat_map(area => area.along_edges(way))
  if goals.is_empty() { [way.to] } else { goals }
}

// The end of the desk's longest slide.
pub fn nearer_desk_place(enclosure: Enclosure, layout: Layout) -> Point? {
  claim if result is some(place) {
    layout.desk.at.distance_to(place) >= 500.0
      and every row in layout.rows { row.line.distance_to(place) >= 2000.0 }
  }

  places = desk_goals(layout).filter_map(goal => slide_desk(enclosure, layout, goal))
  places.min_by(place => (-layout.desk.at.distance_to(place), place))
}
