// Strikes out of a choice the rows' moves that would make no difference to any guest's place.
import ./choice { Choice, rows_listed }
import ./spacing { desk_space, row_spacing }

// Whether this change is a row's move that could be struck out, with the guests at the same spots
// and all else that's moved still having its space.
fn is_idle(choice: Choice, at: Size, people: Size) -> Bool {
  :move_row(row, _) = choice.changes[at] else return false
  (home, rest) = (choice.before.rows[row].line, choice.without(at))
  leaves_space = rest.changes.all(change => match change {
    :move_row(_, line) => home.clearance(line) >= row_spacing
    :move_desk(place) => home.distance_to(place) >= desk_space
    :close_curtain(_) | :open_curtain(_) | :seat_guests(_) => true
  })

  leaves_space and Set.of(rest.after.guests(people)) == Set.of(choice.after.guests(people))
}

pub spec fn has_no_idle_move(choice: Choice, people: Size) -> Bool {
  every at in 0..choice.changes.size { not is_idle(choice, at, people) }
}

// The last move goes first, since it may have taken the place that an earlier one left. Striking
// one out can still leave a later one idle, so this goes round until it finds none.
pub fn strike_idle_moves(edit choice: Choice, people: Size) {
  claim identical(choice.before, old choice.before)
  claim choice.changes.size <= (old choice).changes.size
  claim rows_listed(choice.changes) <= rows_listed((old choice).changes)
  claim has_no_idle_move(choice, people)

  loop {
    count = choice.changes.size
    spec start = choice
    for at in reverse 0..count {
      // Until something is struck out, it's the same choice that's being judged.
      invariant choice.changes.size < count or identical(choice, start)
      invariant choice.changes.size < count
        or every later in at..count { not is_idle(start, later, people) }

      if is_idle(choice, at, people) { choice = choice.without(at) }
    }

    if choice.changes.size == count { return }
  }
}
