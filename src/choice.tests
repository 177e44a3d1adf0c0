import ./samples { chapel, point, row_at }

fn one_of_each() -> List<Change> {
  [
    :close_curtain(0),
    :move_row(1, row_at("B", 3500).line),
    :move_desk(point(3000, 1500)),
    :seat_guests(:front),
  ]
}

fn choose(layout: Layout, changes: [Change]) -> Choice {
  var choice = Choice(layout)
  for change in changes { choice.propose(change) }
  choice
}

test "each change is made to just the thing that it names" {
  var expected = chapel().layout
  expected.curtains[0].is_closed = true
  expected.rows[1] = row_at("B", 3500)
  expected.desk.at = point(3000, 1500)
  expected.seating = :front
  expect choose(chapel().layout, one_of_each()).after == expected
  expect not choose(expected, [:open_curtain(0)]).after.curtains[0].is_closed
}

test "when all is fixed, only the guests can move" {
  var layout = chapel().layout
  layout.curtains[0].is_fixed = true
  layout.rows[1].is_fixed = true
  layout.desk.is_fixed = true
  choice = choose(layout, one_of_each() + [:open_curtain(0)])
  expect choice.changes == [:seat_guests(:front)]
  expect choice.after == Layout { ..layout, seating: :front }
}

test "nothing is taken into or out of an area, not even one seat" {
  var layout = chapel().layout
  (from, to) = each((point(0, 1200), point(6000, 4000)), (point(0, 0), point(6000, 1200)))
  layout.areas = [
    Area("desk's", from, to, :plain),
    Area("seat's", point(0, 3000), point(2200, 4000), :plain),
  ]
  expect choose(layout, one_of_each()).changes == [:close_curtain(0), :seat_guests(:front)]

  layout.areas = [Area("all", point(0, 0), point(6000, 9000), :plain)]
  expect choose(layout, one_of_each()).changes == one_of_each()
}
