// Rooms for the tests to share.
import ./area { Area }
import ./layout { Curtain, Desk, Layout, Row }
import ./materials { Absorption }
import ./plan { Coordinate, Line, Offset, Point }
import ./recording { Echogram, Slice }
import ./room { Room }
import ./walls { Wall }

pub fn point(x: Coordinate, y: Coordinate) -> Point { Point { x, y } }

// Walls named 0, 1, 2 and so on, that join the corners in turn and return to the first.
pub fn ring(corners: [(Coordinate, Coordinate)], absorbs: Absorption = 5) -> List<Wall> {
  List.filled_by(corners.size, at => {
    (from, to) = (corners[at], corners[(at + 1) % corners.size])
    line = Line { from: point(from.0, from.1), to: point(to.0, to.1) }
    Wall { name: "{at}", line, absorbs }
  })
}

// Four seats across the middle of `chapel`.
pub fn row_at(name: Str, y: Coordinate) -> Row {
  line = Line { from: point(1800, y), to: point(4200, y) }
  Row { name, line, seats: 4, absorbs: 0, is_fixed: false }
}

// A box 6 m wide, 9 m long and 4 m high, whose surfaces are all alike. It has 8 people in 12
// seats, and an open curtain at the back.
pub fn chapel(absorbs: Absorption = 20) -> Room {
  curtain = Curtain {
    name: "back",
    wall: 2,
    start: 0,
    end: 6000,
    top: 4000,
    absorbs: 65,
    is_closed: false,
    is_fixed: false,
  }

  Room {
    enclosure: walls.enclose(ring([(0, 0), (6000, 0), (6000, 9000), (0, 9000)], absorbs)),
    height: 4000,
    floor_absorbs: absorbs,
    ceiling_absorbs: absorbs,
    layout: Layout {
      desk: Desk {
        at: point(3000, 1000),
        facing: Offset { x: 0, y: 8000 },
        mouth_height: 1400,
        is_fixed: false,
      },
      rows: [row_at("A", 5000), row_at("B", 6500), row_at("C", 8000)],
      curtains: [curtain],
      seating: :spread,
    },
    people: 8,
  }
}

// The chapel, with its left wall in two pieces that meet here.
pub fn with_joint(x: Coordinate, y: Coordinate) -> Room {
  corners = ring([(0, 0), (6000, 0), (6000, 9000), (0, 9000), (x, y)])
  Room { ..chapel(), enclosure: walls.enclose(corners) }
}

// The x and y of one corner, and then of the opposite one.
pub type Corners = (Coordinate, Coordinate, Coordinate, Coordinate)

pub fn plain_area(corners: Corners) -> Area {
  (x1, y1, x2, y2) = corners
  Area("any", point(x1, y1), point(x2, y2), :plain)
}

// The chapel, with one area marked.
pub fn with_area(x1: Coordinate, y1: Coordinate, x2: Coordinate, y2: Coordinate) -> Room {
  var room = chapel()
  room.layout.areas.push(plain_area((x1, y1, x2, y2)))
  room
}

// What a well-sampled seat hears where the sound fades steadily, by 60 dB in this many seconds.
pub fn steady_decay(seconds: F64) -> Echogram {
  slices =
    List.filled_by(2000, at => Slice { energy: 1e-6.pow(F64(at) * 0.005 / seconds), new_rays: 50 })
  Echogram { direct_ms: 10.0, slices }
}
