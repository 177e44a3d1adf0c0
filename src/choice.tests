import ./samples { chapel, point, row_at }

fn one_of_each() -> List<Change> {
  [
    :close_curtain(0),
    :move_row(1, row_at("B", 3500).line),
    :move_desk(point(3000, 1500)),
    :seat_guests(:front),
  ]
}

fn choose(layout: Layout, changes: [Change]) -> Choice {
  var choice = Choice(layout)
  for change in changes { choice.propose(change) }
  choice
}

test "each change is made to just the thing that it names" {
  var expected = chapel().layout
  expected.curtains[0].is_closed = true
  expected.rows[1] = row_at("B", 3500)
  expected.desk.at = point(3000, 1500)
  expected.seating = :front
  expect choose(chapel().layout, one_of_each()).after == expected
  expect not choose(expected, [:open_curtain(0)]).after.curtains[0].is_closed
}

test "when all is fixed, only the guests can move" {
  var layout = chapel().layout
  layout.curtains[0].is_fixed = true
  layout.rows[1].is_fixed = true
  layout.desk.is_fixed = true
  choice = choose(layout, one_of_each() + [:open_curtain(0)])
  expect choice.changes == [:seat_guests(:front)]
  expect choice.after == Layout { ..layout, seating: :front }
}
