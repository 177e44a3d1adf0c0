// Tests what's walled off against a flood fill, in random rooms that are made of square cells.
import random
import ./ideas { Idea }
import ./plan { Point }
import ./room { Room }
import ./room_file { Mistake }

const maze_width = 7  // In cells, each of which is 2 m wide.

type Cell = (Int, Int)

// There's a wall wherever a cell of floor is next to one that isn't.
data Maze { floor: Set<Cell>, desk: Cell, rows: List<Cell> }

fn all_cells() -> List<Cell> {
  List.filled_by(maze_width * maze_width, at => (at % maze_width, at / maze_width))
}

fn neighbours(cell: Cell) -> List<Cell> {
  (x, y) = cell
  [(x - 1, y), (x + 1, y), (x, y - 1), (x, y + 1)]
}

fn toggle(edit floor: Set<Cell>, cell: Cell) {
  if floor.has(cell) { _ = floor.swap_remove(cell) } else { floor.add(cell) }
}

// Four walls would meet where two cells of floor touch only at a corner, and that's refused.
fn has_crowded_corner(floor: Set<Cell>) -> Bool {
  floor.any(((x, y)) => [y - 1, y + 1].any(next => {
    floor.has((x + 1, next)) and not floor.has((x + 1, y)) and not floor.has((x, next))
  }))
}

// Starts with a hall around a pillar around a booth, or with two halls, and changes cells at
// random.
fn Maze.new(edit rng: random.Rng) -> Maze {
  is_nested = rng.chance(0.7)
  var floor = Set.of(all_cells().filter(((x, y)) => {
    if is_nested { max((x - 3).abs(), (y - 3).abs()) != 2 } else { x != 3 }
  }))

  for _ in 0..rng.below(20) {
    cell = (rng.below(maze_width), rng.below(maze_width))
    toggle(edit floor, cell)
    if has_crowded_corner(floor) { toggle(edit floor, cell) }
  }

  var free = floor.keys()
  rng.shuffle(edit free)
  Maze { floor, desk: free[0], rows: copy free[1..rng.between(2, 6)] }
}

// The cells that can be walked to from the desk.
fn Maze.reached(self) -> Set<Cell> {
  var reached = Set.of([@desk]), waiting: List<Cell> = [@desk]
  while waiting.pop() is some(cell) {
    for next in neighbours(cell) {
      if @floor.has(next) and not reached.has(next) {
        reached.add(next)
        waiting.push(next)
      }
    }
  }

  reached
}

// The walls come in any order, and run either way. The rows are named by their positions.
fn Maze.file(self, edit rng: random.Rng) -> Text {
  var lines = List<Text>()
  for (x, y) in @floor {
    for (next_x, next_y) in neighbours((x, y)).filter(next => not @floor.has(next)) {
      way = if rng.chance(0.5) { 1 } else { -1 }
      (mid_x, mid_y, run, rise) =
        (x + next_x + 1, y + next_y + 1, way * (next_y - y), way * (next_x - x))
      ends = "from {mid_x - run} {mid_y - rise} to {mid_x + run} {mid_y + rise}"
      lines.push("wall {lines.size} wood {ends}")
    }
  }

  rng.shuffle(edit lines)
  (desk_x, desk_y) = @desk
  lines.push("desk at {2 * desk_x + 1} {2 * desk_y + 1} facing 99 99 mouth 1.5")
  for at, (x, y) in @rows {
    lines.push("row {at} pew from {2 * x}.6 {2 * y + 1} to {2 * x + 1}.4 {2 * y + 1} seats 2")
  }

  "floor wood\nceiling wood at 3\n" + lines.join("\n")
}

test "a room is refused just when a row can't be walked to, and the first is named" (seed: u32) {
  var rng = random.new(seed)
  maze = Maze(edit rng)
  (file, reached) = (maze.file(edit rng), maze.reached())
  if maze.rows.find_where(row => not reached.has(row)) is some(first) {
    expect room_file.parse(file) fails Mistake { line: none, message }
      and message == "row \"{first}\" is walled off from the desk"
  } else {
    expect room_file.parse(file) succeeds
  }
}

fn cell_of(point: Point) -> Cell { (point.x / 2000, point.y / 2000) }

// Few of the rooms have a walled-off place in a row's way, so this takes many seeds.
test "whatever is moved can still be walked to, and the room is still accepted" {
  var moves = 0
  for seed in 0..400 {
    var rng = random.new(u32(seed)), maze = Maze(edit rng)
    reached = maze.reached()
    maze.rows.retain(row => reached.has(row))
    if maze.rows.is_empty() { continue }

    room = room_file.parse(maze.file(edit rng))
    var tried: List<Idea> = [:rows_nearer, :desk_nearer]
    rng.shuffle(edit tried)
    choice = ideas.choose(room, tried)
    places = choice.after.seats() + [choice.after.desk.at]
    expect places.all(place => reached.has(cell_of(place)))
    expect Room { ..room, layout: choice.after }.check_fit() succeeds
    moves += choice.changes.size
  }

  expect moves > 400
}
