// Tries each idea with the congregation present, and picks one choice to suggest.
part proofs/comparison

import ./choice { Choice, rows_displaced, rows_listed }
import ./ideas { Idea }
import ./idle_moves { has_no_idle_move }
import ./layout { Layout }
import ./rating { Summary }
import ./rays { Settings }
import ./room { Room }
import ./row_moves { Carry }
import ./survey { Survey }

// These are in tenths of a point of clarity. A gain of under two points isn't worth suggesting.
const least_gain = 20

// Nor is any gain, if the worst seat loses two points for it.
const worst_loss_limit = 20

// A mix has to be a point clearer than the suggestion so far, to take its place.
const least_lead = 10

pub data Trial { ideas: List<Idea>, choice: Choice, survey: Survey, summary: Summary? }

// The first trial is of the room as it is.
pub data Comparison { trials: List<Trial>, suggestion: Choice? }

// Sends the rays through the choice that these ideas came to.
fn try_out(room: Room, tried: [Idea], take choice: Choice, settings: Settings) -> Trial {
  claim identical(result.choice, choice)
  claim if identical(choice.before, room.layout) { has_true_figures(result, room, settings) }

  survey = Survey(Room { ..room, layout: choice.after }, room.people, settings)
  Trial { ideas: copy tried, choice, survey, summary: rating.summarize(survey.audience) }
}

// Tries the room as it is, and then each idea that comes to anything.
fn try_alone(room: Room, settings: Settings, carry: Carry?) -> List<Trial> {
  claim result.size > 0 and result[0].choice.changes.is_empty()
  claim every trial in result { is_valid_line(trial, room, settings, carry) }

  var trials: List<Trial> = [try_out(room, [], ideas.choose(room, [], carry), settings)]
  for idea in ideas.all(room) {
    choice = ideas.choose(room, [idea], carry)
    if not choice.changes.is_empty() { trials.push(try_out(room, [idea], choice, settings)) }
  }

  trials
}

// A higher average doesn't count if it comes from leaving guests unrated, or at the cost of the
// guest who already hears worst.
fn is_gain(now: Summary?, then: Summary?, least: Int) -> Bool {
  (some(before), some(after)) = (now, then) else return false
  after.clarity - before.clarity >= least
    and after.unrated <= before.unrated
    and before.worst_clarity - after.worst_clarity < worst_loss_limit
}

// A move can be far worse for a guest who's unrated, and no figure would show it.
pub fn is_withheld(now: Summary?, choice: Choice) -> Bool {
  now is some(before) and before.unrated > 0 and choice.has_move()
}

// The figures that a trial is judged by. One that's withheld has none.
fn Trial.outcome(self, now: Summary?) -> Summary? {
  if is_withheld(now, @choice) { none } else { @summary }
}

// Moving furniture changes the rays' paths, so a small gain from it may be chance.
table least_gain_in_company(idea: Idea) -> Int {
  :draw_curtain(_) or :reseat(_) => 1
  :rows_nearer or :desk_nearer   => 10
}

// The ideas that helped on their own, with the best first, and only one way to seat the guests.
fn helpful_ideas(trials: [Trial]) -> List<Idea> {
  var helped = List<(Idea, Int)>(), helpful = List<Idea>()
  for trial in trials[1..] {
    (idea, summary) = (trial.ideas[0], trial.outcome(trials[0].summary) else continue)
    if is_gain(trials[0].summary, summary, least_gain_in_company(idea)) {
      helped.push((idea, summary.clarity))
    }
  }

  for (idea, _) in helped.sorted_by(((_, clarity)) => -clarity) {
    if idea is :reseat(_) and helpful.any(other => other is :reseat(_)) { continue }
    helpful.push(idea)
  }

  helpful
}

// An idea that's no help alone may be a great one in company. So these are the helpful ideas with
// each way to seat the guests, and then the same with the rows brought nearer.
fn more_mixes(room: Room, helpful: [Idea]) -> List<List<Idea>> {
  kept = helpful.filter(idea => idea is not :reseat(_))
  var starts: List<List<Idea>> = [kept]
  if not kept.has(:rows_nearer) { starts.push(kept + [:rows_nearer]) }
  reseatings = ideas.all(room).filter(idea => idea is :reseat(_))
  starts.flat_map(start => [start] + reseatings.map(last => start + [last]))
}

// Returns the position of the outcome to suggest.
fn pick(now: Summary?, outcomes: [Summary?]) -> Size? {
  claim (result is none) == not outcomes.any(outcome => is_worth_suggesting(now, outcome))
  claim if result is some(at) { is_best(now, outcomes, at) }

  var best: Size? = none, best_clarity = -1
  for at, outcome in outcomes {
    invariant if best is some(so_far) {
      is_best(now, outcomes[..at], so_far) and best_clarity == clarity_of(outcomes[so_far])
    } else {
      best_clarity == -1 and not outcomes[..at].any(each => is_worth_suggesting(now, each))
    }

    if is_gain(now, outcome, least_gain)
        and outcome is some(summary)
        and summary.clarity > best_clarity {
      best = at
      best_clarity = summary.clarity
    }
  }

  best
}

// Whether an outcome is worth suggesting in place of the suggestion so far, if there is one.
fn outdoes(now: Summary?, then: Summary?, so_far: Summary?) -> Bool {
  claim result == beats(now, then, so_far)

  is_gain(now, then, least_gain) and match (then, so_far) {
    (some(mixed), some(best)) => mixed.clarity - best.clarity >= least_lead
    else => true
  }
}

// The figures of the clearest trial that's worth suggesting.
fn leader(trials: [Trial]) -> Summary? {
  spec now = trials[0].summary
  claim every trial in trials {
    not is_worth_suggesting(now, trial.summary)
      or (result is not none and clarity_of(trial.summary) <= clarity_of(result))
  }

  claim result is none
    or (is_worth_suggesting(now, result)
      and any trial in trials { identical(trial.summary, result) })

  outcomes = trials.map(trial => trial.summary)
  outcomes[try pick(trials[0].summary, outcomes)]
}

// Tries each mix in turn after these trials, and returns the last that outdoes what came before it.
fn winning_mix(
  room: Room,
  mixes: [List<Idea>],
  trials: [Trial],
  settings: Settings,
  carry: Carry?,
) -> Trial? {
  proved require every trial in trials { is_valid_line(trial, room, settings, carry) }

  claim if result is some(winner) {
    is_valid_line(winner, room, settings, carry)
      and beats(trials[0].summary, winner.summary, leader(trials))
  }

  claim every mix in mixes {
    figures = figures_with(ideas.choose(room, mix, carry).after, room, settings)
    not beats(
      trials[0].summary,
      figures,
      if result is some(winner) { winner.summary } else { leader(trials) },
    )
  }

  now = trials[0].summary
  var so_far = leader(trials), winner: Trial? = none
  var traced = trials.map(trial => trial.choice.after)
  for at, mix in mixes {
    invariant if winner is some(trial) {
      identical(so_far, trial.summary)
        and is_valid_line(trial, room, settings, carry)
        and beats(now, so_far, leader(trials))
    } else {
      identical(so_far, leader(trials))
    }

    invariant every layout in traced {
      not beats(now, figures_with(layout, room, settings), so_far)
    }

    invariant every done in mixes[..at] { traced.has(ideas.choose(room, done, carry).after) }

    // Many mixes come to a layout that the rays have already been sent through.
    choice = ideas.choose(room, mix, carry)
    if traced.has(choice.after) { continue }
    traced.push(choice.after)
    trial = try_out(room, mix, choice, settings)
    if outdoes(now, trial.summary, so_far) {
      so_far = trial.summary
      winner = trial
    }
  }

  winner
}

// The lines of the table: the ideas alone, and then at most one mix of them.
fn try_everything(room: Room, settings: Settings, carry: Carry?) -> List<Trial> {
  claim result.size > 0 and result[0].choice.changes.is_empty()
  claim every trial in result { is_valid_line(trial, room, settings, carry) }
  claim if result[0].summary?.unrated == 0 {
    every mix in all_mixes(room, helpful_ideas(try_alone(room, settings, carry))) {
      figures = figures_with(ideas.choose(room, mix, carry).after, room, settings)
      not beats(result[0].summary, figures, leader(result))
    }
  }

  var trials = try_alone(room, settings, carry)
  (alone, helpful) = (trials.size, helpful_ideas(trials))
  if helpful.size > 1 {
    trials.push(try_out(room, helpful, ideas.choose(room, helpful, carry), settings))
  }

  if trials[0].summary?.unrated != 0 { return trials }

  winner = winning_mix(room, more_mixes(room, helpful), trials, settings, carry) else return trials
  trials.truncate(alone)
  trials.push(winner)
  trials
}

pub fn compare(room: Room, settings: Settings, carry: Carry? = none) -> Comparison {
  // A Choice keeps the fixed things of the layout that it started from, so that has to be the
  // room's.
  claim every trial in result.trials { identical(trial.choice.before, room.layout) }
  claim if result.suggestion is some(choice) { identical(choice.before, room.layout) }

  // The first line of the table is the room untouched, and every line has its own choice's figures.
  claim result.trials.size > 0 and result.trials[0].choice.changes.is_empty()
  claim every trial in result.trials { has_true_figures(trial, room, settings) }

  // No line carries a row for nothing, and so nor does the suggestion.
  claim every trial in result.trials { has_no_idle_move(trial.choice, room.people) }

  // The family is never told to move more rows than it can carry, and no line's figures need more
  // than that to be out of their places.
  claim if carry is some(most) {
    every trial in result.trials {
      rows_listed(trial.choice.changes) <= most
        and rows_displaced(room.layout.rows, trial.choice.after.rows) <= most
    }
  }

  claim if carry is some(most) and result.suggestion is some(choice) {
    rows_listed(choice.changes) <= most
      and rows_displaced(room.layout.rows, choice.after.rows) <= most
  }

  // The suggestion is the best of the candidates, and there's one whenever any is worth it.
  claim if result.suggestion is some(choice) {
    any at, trial in result.trials {
      identical(trial.choice, choice)
        and is_best(result.trials[0].summary, candidates(result.trials), at)
    }
  } else {
    every outcome in candidates(result.trials) {
      not is_worth_suggesting(result.trials[0].summary, outcome)
    }
  }

  // Once every guest is rated, no mix beats the suggestion, even if it has no line.
  claim if rates_every_guest(result.trials[0]) {
    helped = helpful_ideas(try_alone(room, settings, carry))
    suggested = if result.suggestion is some(choice) {
      figures_with(choice.after, room, settings)
    } else {
      none
    }

    every mix in all_mixes(room, helped) {
      figures = figures_with(ideas.choose(room, mix, carry).after, room, settings)
      not beats(result.trials[0].summary, figures, suggested)
    }
  }

  // Nobody is told to move the desk, a row or the guests unless every guest is rated, both before
  // and after.
  claim if result.suggestion is some(choice) and not only_draws_curtains(choice) {
    rates_every_guest(result.trials[0]) and any trial in result.trials {
      identical(trial.choice, choice) and rates_every_guest(trial)
    }
  }

  trials = try_everything(room, settings, carry)
  now = trials[0].summary
  outcomes = trials.map(trial => trial.outcome(now))
  prove if now is not none { identical(outcomes, candidates(trials)) }
  best = pick(now, outcomes)
  suggestion = if best is some(at) { some(trials[at].choice) } else { none }
  Comparison { trials, suggestion }
}
