import ./plan { Line }
import ./samples { chapel, point, ring, row_at }

fn with_row(row: Row) -> Room {
  var room = chapel()
  room.layout.rows.push(row)
  room
}

test "a row has to be inside, and clear of the desk and the other rows" {
  expect with_row(row_at("D", 3000)).check_fit() succeeds
  expect with_row(row_at("D", each(9000, 9500))).check_fit() fails :row_outside("D")
  expect with_row(row_at("D", 1500)).check_fit() fails :row_at_desk("D")
  expect with_row(row_at("D", 6700)).check_fit() fails :rows_overlap("B", "D")
  expect with_row(Row { ..row_at("D", 3000), seats: 9 }).check_fit() fails :narrow_seats("D")
}

test "each distance may be met exactly, but not missed by a millimetre" {
  expect with_row(row_at("D", 1600)).check_fit() succeeds
  expect with_row(row_at("D", 1599)).check_fit() fails :row_at_desk("D")
  expect with_row(row_at("D", 6800)).check_fit() succeeds
  expect with_row(row_at("D", 6799)).check_fit() fails :rows_overlap("B", "D")

  var row = Row { ..row_at("D", 3000), seats: 8 }
  expect with_row(row).check_fit() succeeds
  row.line.to.x -= 1
  expect with_row(row).check_fit() fails :narrow_seats("D")
}

test "the ceiling has to be above the ears, even if the reader's mouth is lower" {
  var room = Room { ..chapel(), height: 1201 }
  room.layout.desk.mouth_height = 1000
  room.layout.curtains.clear()
  expect room.check_fit() succeeds
  expect Room { ..room, height: 1200 }.check_fit() fails :low_ceiling
}

test "a pew may run from wall to wall, but not through a pillar" {
  line = Line { from: point(0, 3000), to: point(6000, 3000) }
  var room = with_row(Row { ..row_at("D", 0), line })
  expect room.check_fit() succeeds

  pillar = ring([(2900, 2900), (3100, 2900), (3000, 3100)])
  room.enclosure = walls.enclose(room.enclosure.walls + pillar)
  expect room.check_fit() fails :row_outside("D")
}

test "the reader and the congregation have to fit" {
  expect Room { ..chapel(), height: 1400 }.check_fit() fails :low_ceiling
  expect Room { ..chapel(), people: 12 }.check_fit() succeeds
  expect Room { ..chapel(), people: 13 }.check_fit() fails :too_many_people(12)

  var room = chapel()
  room.layout.rows.clear()
  expect room.check_fit() fails :no_seats
  room.layout.desk.at = point(3000, -1)
  expect room.check_fit() fails :desk_outside
}

test "a curtain has to be within its wall" {
  var room = chapel()
  curtain = room.layout.curtains[0]
  room.layout.curtains[0] = each(
    Curtain { ..curtain, end: 6100 },
    Curtain { ..curtain, start: 6000 },
    Curtain { ..curtain, top: 4001 },
    Curtain { ..curtain, wall: 4 },
  )

  expect room.check_fit() fails :curtain_off_wall("back")
}

test "a row that's walled off is named only if nothing else is wrong" {
  var room = chapel()
  annex = ring([(0, 10_000), (6000, 10_000), (6000, 14_000), (0, 14_000)])
  room.enclosure = walls.enclose(room.enclosure.walls + annex)
  room.layout.rows.insert(0, row_at("annex", 12_000))
  expect room.check_fit() fails :row_walled_off("annex")

  expect Room { ..room, people: 17 }.check_fit() fails :too_many_people(16)
  room.layout.curtains[0].top = 4001
  expect room.check_fit() fails :curtain_off_wall("back")
  room.layout.rows.push(row_at("D", 6700))
  expect room.check_fit() fails :rows_overlap("B", "D")
}
