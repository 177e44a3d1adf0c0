// The things worth trying in a room, and the choice that some of them come to together.
import ./choice { Choice }
import ./desk_slide { nearer_desk_place }
import ./idle_moves { has_no_idle_move, strike_idle_moves }
import ./layout { Seating }
import ./room { Room }
import ./row_moves { Carry, bring_rows_nearer, keeps_to_carry }
import ./walls { Enclosure }

pub type Idea = draw_curtain(Size) | rows_nearer | desk_nearer | reseat(Seating)

// Some may come to nothing, because what they'd move is fixed or has nowhere to go.
pub fn all(room: Room) -> List<Idea> {
  var ideas = List.filled_by(room.layout.curtains.size, at => Idea.draw_curtain(at))
  if room.people < room.layout.seats().size {
    for seating in Seating.all {
      if seating != room.layout.seating { ideas.push(:reseat(seating)) }
    }
  }

  ideas + [:rows_nearer, :desk_nearer]
}

// Adds an idea to the changes so far. Furniture goes where those have left space for it. The rows
// at the positions in `staying` get no turn.
pub fn apply(
  idea: Idea,
  enclosure: Enclosure,
  edit choice: Choice,
  carry: Carry?,
  staying: Set<Int>,
) {
  claim identical(choice.before, old choice.before)
  claim if keeps_to_carry(old choice, carry) { keeps_to_carry(choice, carry) }

  match idea {
    :draw_curtain(at) => {
      choice.propose(
        if choice.after.curtains[at].is_closed { :open_curtain(at) } else { :close_curtain(at) }
      )
    }
    :rows_nearer => bring_rows_nearer(enclosure, edit choice, carry, staying)
    :desk_nearer => if nearer_desk_place(enclosure, choice.after) is some(place) {
      choice.propose(:move_desk(place))
    }
    :reseat(seating) => choice.propose(:seat_guests(seating))
  }
}

// The changes that these ideas come to, taken in turn. If only a few rows may move, one whose move
// is idle gives up its turn, and the choice is worked out afresh.
pub fn choose(room: Room, tried: [Idea], carry: Carry? = none) -> Choice {
  claim identical(result.before, room.layout)
  claim if tried.is_empty() { result.changes.is_empty() }
  claim has_no_idle_move(result, room.people)
  claim keeps_to_carry(result, carry)

  var staying = Set<Int>()
  loop {
    var choice = Choice(room.layout)
    for idea in tried { apply(idea, room.enclosure, edit choice, carry, staying) }
    proposed = choice.changes
    strike_idle_moves(edit choice, room.people)
    if carry is none or choice.changes.size == proposed.size { return choice }
    for change in proposed {
      if change is :move_row(at, _) and not choice.changes.has(change) { staying.add(at) }
    }
  }
}
