import ./samples { chapel }

test "guests are only asked to move if there are spare seats" {
  expect all(chapel())
    == [:draw_curtain(0), :reseat(:front), :reseat(:back), :rows_nearer, :desk_nearer]
  expect all(Room { ..chapel(), people: 12 }) == [:draw_curtain(0), :rows_nearer, :desk_nearer]
}
