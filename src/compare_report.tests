import ./samples { chapel, point, row_at }

const settings = Settings { rays: 3000, seed: 1, limit_micros: 5_000_000 }

fn told(change: Change) -> Text { instruction(change, chapel()) }

test told {
  :close_curtain(0)                    => "Close curtain back."
  :open_curtain(0)                     => "Open curtain back."
  :move_row(1, row_at("B", 3900).line) => "Move row B 2.6 m, to run from 1.8 3.9 to 4.2 3.9."
  :move_desk(point(3000, 2500))        => "Move the desk 1.5 m, to 3 2.5."
  :seat_guests(:front)                 => "Ask the guests to sit nearest the desk."
}

test "the suggestion names only what's free to move" {
  var room = chapel(absorbs: 25)
  room.people = 12
  room.layout.desk.is_fixed = true
  room.layout.rows[0].is_fixed = true
  room.layout.rows[1].is_fixed = true
  expect write(room, settings).ends_with("""

    Suggestion:
      Close curtain back.
      Move row C 5.0 m, to run from 1.8 3 to 4.2 3.

    Marked as fixed: the desk, row A, row B.

    """)
}

test "when there's no suggestion, the report says why" {
  var room = Room { ..chapel(absorbs: 40), people: 12 }
  expect write(room, Settings { ..settings, rays: 20 }).contains("No guest's seat is rated")

  room.layout.desk.is_fixed = true
  for edit row in room.layout.rows { row.is_fixed = true }
  room.layout.curtains[0].is_closed = true
  expect write(room, settings).contains("No choice is clearly better")

  room.layout.curtains[0].is_fixed = true
  expect write(room, settings).contains("Nothing is free to move")
}
