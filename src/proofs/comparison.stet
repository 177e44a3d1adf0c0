// The terms of the claims about the table and the suggestion. They state the rules in their own
// words and numbers, so that a slip in the code doesn't change them too.
part of comparison

// The trial's figures are the ones that the room gives once its changes, and no others, are made.
spec fn has_true_figures(trial: Trial, room: Room, settings: Settings) -> Bool {
  changed = Room { ..room, layout: choice.carried_out(room.layout, trial.choice.changes) }
  identical(trial.survey.value, Survey(changed, room.people, settings))
    and identical(trial.summary, rating.summarize(trial.survey.audience))
}

// What has to hold of any line of the table.
spec fn is_valid_line(trial: Trial, room: Room, settings: Settings, carry: Carry?) -> Bool {
  identical(trial.choice.before, room.layout)
    and has_true_figures(trial, room, settings)
    and identical(trial.summary, figures_with(trial.choice.after, room, settings))
    and (trial.summary is none or (trial.summary?.unrated == 0) == rates_every_guest(trial))
    and has_no_idle_move(trial.choice, room.people)
    and row_moves.keeps_to_carry(trial.choice, carry)
}

// At least two points clearer, with no more guests unrated and under two points lost at the worst
// seat.
spec fn is_worth_suggesting(now: Summary?, then: Summary?) -> Bool {
  now is some(before)
    and then is some(after)
    and after.clarity >= before.clarity + 20
    and after.worst_clarity > before.worst_clarity - 20
    and after.unrated <= before.unrated
}

spec fn clarity_of(outcome: Summary?) -> Int { outcome?.clarity else 0 }

// It's the clearest of the outcomes that are worth suggesting, and the earliest of any that tie.
spec fn is_best(now: Summary?, outcomes: [Summary?], at: Int) -> Bool {
  0 <= at < outcomes.size
    and is_worth_suggesting(now, outcomes[at])
    and every other, outcome in outcomes {
      not is_worth_suggesting(now, outcome)
        or clarity_of(outcome) < clarity_of(outcomes[at])
        or (clarity_of(outcome) == clarity_of(outcomes[at]) and at <= other)
    }
}

// It's worth suggesting, and a point or more clearer than the suggestion, if there is one.
spec fn beats(now: Summary?, then: Summary?, suggested: Summary?) -> Bool {
  is_worth_suggesting(now, then)
    and (suggested is none or clarity_of(then) >= clarity_of(suggested) + 10)
}

// The figures that the guests would get in this layout.
spec fn figures_with(layout: Layout, room: Room, settings: Settings) -> Summary? {
  rating.summarize(Survey(Room { ..room, layout }, room.people, settings).audience)
}

// Every mix that's tried, if every guest is rated as the room is.
spec fn all_mixes(room: Room, helpful: List<Idea>) -> [List<Idea>] {
  if helpful.size > 1 {
    [helpful] + further_mixes(room, helpful)
  } else {
    further_mixes(room, helpful)
  }
}

spec fn only_draws_curtains(choice: Choice) -> Bool {
  every change in choice.changes { change is :close_curtain(_) | :open_curtain(_) }
}

spec fn rates_every_guest(trial: Trial) -> Bool {
  every guest in trial.survey.audience { guest is not none }
}

// The figures of each line that may be suggested: all of them if every guest is rated as the room
// is, and otherwise those of the curtains.
spec fn candidates(trials: [Trial]) -> [Summary?] {
  trials.map(trial => {
    is_open = only_draws_curtains(trial.choice) or trials.first()?.summary?.unrated == 0
    if is_open { trial.summary } else { none }
  })
}
