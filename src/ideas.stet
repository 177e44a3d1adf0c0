// The things worth trying in a room, and where furniture could go.
import ./choice { Choice, rows_listed }
import ./desk_slide { nearer_desk_place }
import ./layout { Seating }
import ./room { Room }
import ./row_moves { Carry, bring_rows_nearer, keeps_to_carry }
import ./spacing { desk_space, row_spacing }
import ./walls { Enclosure }

pub type Idea = draw_curtain(Size) | rows_nearer | desk_nearer | reseat(Seating)

// Some may come to nothing, because what they'd move is fixed or has nowhere to go.
pub fn all(room: Room) -> List<Idea> {
  var ideas = List.filled_by(room.layout.curtains.size, at => Idea.draw_curtain(at))
  if room.people < room.layout.seats().size {
    for seating in Seating.all {
      if seating != room.layout.seating { ideas.push(:reseat(seating)) }
    }
  }

  ideas + [:rows_nearer, :desk_nearer]
}

// Adds an idea to the changes so far. Furniture goes where those have left space for it. The rows
// at the positions in `staying` get no turn.
pub fn apply(
  idea: Idea,
  enclosure: Enclosure,
  edit choice: Choice,
  carry: Carry?,
  staying: Set<Int>,
) {
  claim identical(choice.before, old choice.before)
  claim if keeps_to_carry(old choice, carry) { keeps_to_carry(choice, carry) }

  match idea {
    :draw_curtain(at) => {
      choice.propose(
        if choice.after.curtains[at].is_closed { :open_curtain(at) } else { :close_curtain(at) }
      )
    }
    :rows_nearer => bring_rows_nearer(enclosure, edit choice, carry, staying)
    :desk_nearer => if nearer_desk_place(enclosure, choice.after) is some(place) {
      choice.propose(:move_desk(place))
    }
    :reseat(seating) => choice.propose(:seat_guests(seating))
  }
}

// Whether this change is a row's move that could be struck out, with the guests at the same spots
// and all else that's moved still having its space.
fn is_idle(choice: Choice, at: Size, people: Size) -> Bool {
  :move_row(row, _) = choice.changes[at] else return false
  (home, rest) = (choice.before.rows[row].line, choice.without(at))
  leaves_space = rest.changes.all(change => match change {
    :move_row(_, line) => home.clearance(line) >= row_spacing
    :move_desk(place) => home.distance_to(place) >= desk_space
    :close_curtain(_) | :open_curtain(_) | :seat_guests(_) => true
  })

  leaves_space and Set.of(rest.after.guests(people)) == Set.of(choice.after.guests(people))
}

pub spec fn has_no_idle_move(choice: Choice, people: Size) -> Bool {
  every at in 0..choice.changes.size { not is_idle(choice, at, people) }
}

// The last move goes first, since it may have taken the place that an earlier one left. Striking
// one out can still leave a later one idle, so this goes round until it finds none.
fn strike_idle_moves(edit choice: Choice, people: Size) {
  claim identical(choice.before, old choice.before)
  claim choice.changes.size <= (old choice).changes.size
  claim rows_listed(choice.changes) <= rows_listed((old choice).changes)
  claim has_no_idle_move(choice, people)

  loop {
    count = choice.changes.size
    spec start = choice
    for at in reverse 0..count {
      // Until something is struck out, it's the same choice that's being judged.
      invariant choice.changes.size < count or identical(choice, start)
      invariant choice.changes.size < count
        or every later in at..count { not is_idle(start, later, people) }

      if is_idle(choice, at, people) { choice = choice.without(at) }
    }

    if choice.changes.size == count { return }
  }
}

// The changes that these ideas come to, taken in turn. If only a few rows may move, one whose move
// is idle gives up its turn, and the choice is worked out afresh.
pub fn choose(room: Room, tried: [Idea], carry: Carry? = none) -> Choice {
  claim identical(result.before, room.layout)
  claim if tried.is_empty() { result.changes.is_empty() }
  claim has_no_idle_move(result, room.people)
  claim keeps_to_carry(result, carry)

  var staying = Set<Int>()
  loop {
    var choice = Choice(room.layout)
    for idea in tried { apply(idea, room.enclosure, edit choice, carry, staying) }
    proposed = choice.changes
    strike_idle_moves(edit choice, room.people)
    if carry is none or choice.changes.size == proposed.size { return choice }
    for change in proposed {
      if change is :move_row(at, _) and not choice.changes.has(change) { staying.add(at) }
    }
  }
}
