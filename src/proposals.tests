// What some ideas propose, for the tests to look at before any idle move is struck out.
import ./choice { Choice }
import ./ideas { Idea }
import ./layout { Layout }
import ./room { Room }
import ./row_moves { Carry }

pub fn choice_with_idle_moves(room: Room, tried: [Idea], carry: Carry? = none) -> Choice {
  var choice = Choice(room.layout)
  for idea in tried {
    ideas.apply(idea, room.enclosure, edit choice, carry, staying: Set())
  }

  choice
}

pub fn layout_with_idle_moves(room: Room, tried: [Idea]) -> Layout {
  choice_with_idle_moves(room, tried).after
}
