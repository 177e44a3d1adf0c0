// Worked examples come first, and then a slow model of giving up a turn, in random rooms.
import ./fitting { check_places }
import ./ideas { Idea, choose }
import ./layout { Seating }
import ./measuring { guest_spots, is_spacious }
import ./proposals { choice_with_idle_moves }
import ./random_halls { FewRows, random_case }
import ./room { Room }
import ./row_moves { Carry }
import ./samples { chapel }

fn moved_rows(room: Room, ideas: [Idea]) -> Text {
  layout = choose(room, ideas).after
  layout.rows.filter(row => not room.layout.rows.has(row)).map(row => row.name).join("")
}

fn rows_moved_for(people: Size, seating: Seating) -> Text {
  var room = Room { ..chapel(), people }
  room.layout.seating = seating
  moved_rows(room, [:rows_nearer])
}

// Guests who sit at the back only come forward if the empty rows do too.
test rows_moved_for {
  4, :front  => "A"
  5, :front  => "AB"
  12, :front => "ABC"
  4, :back   => "ABC"
}

// A slow model of giving up a turn. Marks as fixed each row whose move would be struck out, until
// none would be.
fn with_idle_rows_fixed(room: Room, ideas: [Idea], carry: Carry) -> Room {
  whole = choice_with_idle_moves(room, ideas, carry)
  var pruned = copy whole, settled = copy room
  strike_idle_moves(edit pruned, room.people)
  if pruned.changes == whole.changes { return settled }
  for at, row in whole.after.rows {
    if row != pruned.after.rows[at] { settled.layout.rows[at].is_fixed = true }
  }

  with_idle_rows_fixed(settled, ideas, carry)
}

// Checks the choice that some ideas come to in a random room. Returns what became of each row's
// move.
fn check_choice(seed: u32, has_areas: Bool = false, carry: Carry? = none) -> List<Text> {
  (room, ideas) = random_case(seed, has_areas)

  // Only rows' moves are left out, and the guests sit where they would with all of them made. With
  // a limit on carrying, none is left out, since no turn goes to an idle move.
  settled = if carry is some(most) { with_idle_rows_fixed(room, ideas, most) } else { room }
  (whole, chosen) = (choice_with_idle_moves(settled, ideas, carry), choose(room, ideas, carry))
  if carry is not none { expect chosen.changes == whole.changes }
  spots = guest_spots(whole.after, room.people)
  expect chosen.changes
    == whole.changes.filter(change => change is not :move_row(_, _) or chosen.changes.has(change))
  expect guest_spots(chosen.after, room.people) == spots
  desk_first = ideas[..ideas.find(:rows_nearer) else 0].has(:desk_nearer)
  _ = check_places(room, chosen.after, desk_first)

  whole.changes.filter_map(change => {
    :move_row(at, _) = change else return none
    if not chosen.changes.has(change) { return Text("struck out") }
    var put_back = copy chosen.after
    put_back.rows[at] = room.layout.rows[at]
    if guest_spots(put_back, room.people) != spots { return Text("moves guests") }
    Text(if is_spacious(room.layout, put_back) { "idle" } else { "makes space" })
  })
}

test "a row moves only if the guests' spots or something else's space depend on it" (
  seed: u32,
  has_areas: Bool,
  carry: FewRows,
) {
  expect not check_choice(seed, has_areas).has("idle")
  expect not check_choice(seed, has_areas, carry).has("idle")
}

test "the random rooms have moves that are struck out, and that are kept for each reason" {
  has_areas = each(false, true)
  fates = List.filled_by(400, seed => check_choice(u32(seed), has_areas)).flat_map(each => each)
  expect not fates.has("idle")
  for fate in ["struck out", "moves guests", "makes space"] {
    expect fates.count(each => each == fate) > 20
  }
}

test "in some random rooms a row that gives up its turn lets another move" {
  gains = List.filled_by(400, seed => {
    (room, ideas) = random_case(u32(seed), has_areas: seed % 2 == 0)
    var first_try = choice_with_idle_moves(room, ideas, 1)
    strike_idle_moves(edit first_try, room.people)
    _ = check_choice(u32(seed), seed % 2 == 0, 1)
    choose(room, ideas, 1).row_moves() - first_try.row_moves()
  })

  expect gains.min() == 0 and gains.sum() > 10
}
