// Tries each idea with the congregation present, and picks one choice to suggest. `compare`, at the
// end, goes in three stages:
// 1. Each idea is tried alone, and then those that helped, together. Each gets a line of the table.
// 2. The clearest line that's worth suggesting is picked.
// 3. If every guest is rated, further mixes are tried against it. One that wins is suggested in its
//    place, and is shown as the table's one line of ideas together.
part proofs/comparison

import ./choice { Choice, rows_displaced, rows_listed }
import ./ideas { Idea }
import ./idle_moves { has_no_idle_move }
import ./layout { Layout }
import ./rating { Summary }
import ./rays { Settings }
import ./room { Room }
import ./row_moves { Carry }
import ./survey { Survey }

// These are in tenths of a point of clarity. A gain of under two points isn't worth suggesting.
const least_gain = 20

// Nor is any gain, if the worst seat loses two points for it.
const worst_loss_limit = 20

// A mix has to be a point clearer than the suggestion so far, to take its place.
const least_lead = 10

// A large hall's survey is tens of megabytes, so the copies of a trial share it.
pub data Trial { ideas: List<Idea>, choice: Choice, survey: Frozen<Survey>, summary: Summary? }

// The first trial is of the room as it is.
pub data Comparison { trials: List<Trial>, suggestion: Choice? }

// Sends the rays through the choice that these ideas came to.
fn try_out(room: Room, tried: [Idea], take choice: Choice, settings: Settings) -> Trial {
  claim identical(result.choice, choice)
  claim if identical(choice.before, room.layout) { has_true_figures(result, room, settings) }

  survey = Survey(Room { ..room, layout: choice.after }, room.people, settings)
  summary = rating.summarize(survey.audience)
  Trial { ideas: copy tried, choice, survey: Frozen.of(survey), summary }
}

// Tries the room as it is, and then each idea that comes to anything.
fn try_alone(room: Room, settings: Settings, carry: Carry?) -> List<Trial> {
  claim result.size > 0 and result[0].choice.changes.is_empty()
  claim every trial in result { is_valid_line(trial, room, settings, carry) }

  var trials: List<Trial> = [try_out(room, [], ideas.choose(room, [], carry), settings)]
  for idea in ideas.all(room) {
    choice = ideas.choose(room, [idea], carry)
    if not choice.changes.is_empty() { trials.push(try_out(room, [idea], choice, settings)) }
  }

  trials
}

// A higher average doesn't count if it comes from leaving guests unrated, or at the cost of the
// guest who already hears worst.
fn is_gain(now: Summary?, then: Summary?, least: Int) -> Bool {
  (some(before), some(after)) = (now, then) else return false
  after.clarity - before.clarity >= least
    and after.unrated <= before.unrated
    and before.worst_clarity - after.worst_clarity < worst_loss_limit
}

// A move can be far worse for a guest who's unrated, and no figure would show it.
pub fn is_withheld(now: Summary?, choice: Choice) -> Bool {
  now is some(before) and before.unrated > 0 and choice.has_move()
}

// The figures that a trial is judged by. One that's withheld has none.
fn Trial.outcome(self, now: Summary?) -> Summary? {
  if is_withheld(now, @choice) { none } else { @summary }
}

// Moving furniture changes the rays' paths, so a small gain from it may be chance.
table least_gain_in_company(idea: Idea) -> Int {
  :draw_curtain(_) or :reseat(_) => 1
  :rows_nearer or :desk_nearer   => 10
}

// The ideas that helped on their own, with the best first, and only one way to seat the guests.
fn helpful_ideas(trials: [Trial]) -> List<Idea> {
  var helped = List<(Idea, Int)>(), helpful = List<Idea>()
  for trial in trials[1..] {
    (idea, summary) = (trial.ideas[0], trial.outcome(trials[0].summary) else continue)
    if is_gain(trials[0].summary, summary, least_gain_in_company(idea)) {
      helped.push((idea, summary.clarity))
    }
  }

  for (idea, _) in helped.sorted_by(((_, clarity)) => -clarity) {
    if idea is :reseat(_) and helpful.any(other => other is :reseat(_)) { continue }
    helpful.push(idea)
  }

  helpful
}

// The line for the helpful ideas together. One alone has its line already.
fn try_together(room: Room, helpful: [Idea], settings: Settings, carry: Carry?) -> List<Trial> {
  claim every trial in result { is_valid_line(trial, room, settings, carry) }
  claim if helpful.size > 1 {
    result.size == 1 and identical(result[0].choice, ideas.choose(room, helpful, carry))
  }

  if helpful.size <= 1 { return [] }
  [try_out(room, helpful, ideas.choose(room, helpful, carry), settings)]
}

// An idea that's no help alone may be a great one in company. So these are the helpful ideas with
// each way to seat the guests, and then the same with the rows brought nearer.
fn further_mixes(room: Room, helpful: [Idea]) -> List<List<Idea>> {
  kept = helpful.filter(idea => idea is not :reseat(_))
  var starts: List<List<Idea>> = [kept]
  if not kept.has(:rows_nearer) { starts.push(kept + [:rows_nearer]) }
  reseatings = ideas.all(room).filter(idea => idea is :reseat(_))
  starts.flat_map(start => [start] + reseatings.map(last => start + [last]))
}

// Returns the position of the outcome to suggest.
fn pick(now: Summary?, outcomes: [Summary?]) -> Size? {
  claim (result is none) == not outcomes.any(outcome => is_worth_suggesting(now, outcome))
  claim if result is some(at) { is_best(now, outcomes, at) }

  var best: Size? = none, best_clarity = -1
  for at, outcome in outcomes {
    invariant if best is some(so_far) {
      is_best(now, outcomes[..at], so_far) and best_clarity == clarity_of(outcomes[so_far])
    } else {
      best_clarity == -1 and not outcomes[..at].any(each => is_worth_suggesting(now, each))
    }

    if is_gain(now, outcome, least_gain)
        and outcome is some(summary)
        and summary.clarity > best_clarity {
      best = at
      best_clarity = summary.clarity
    }
  }

  best
}

// The line that would be suggested out of these, of which the first is the room as it is.
fn best_line(lines: [Trial]) -> Trial? {
  claim if result is some(best) {
    any at, line in lines {
      identical(line, best) and is_best(lines[0].summary, candidates(lines), at)
    }
  } else {
    every outcome in candidates(lines) { not is_worth_suggesting(lines[0].summary, outcome) }
  }

  // With every guest rated no line is withheld, so a mix that beats this one beats them all.
  claim if lines[0].summary?.unrated == 0 {
    every line in lines {
      not is_worth_suggesting(lines[0].summary, line.summary)
        or (result is some(best) and clarity_of(line.summary) <= clarity_of(best.summary))
    }
  }

  now = lines[0].summary
  outcomes = lines.map(line => line.outcome(now))
  lines[try pick(now, outcomes)]
}

// Whether an outcome is worth suggesting in place of the suggestion so far, if there is one.
fn outdoes(now: Summary?, then: Summary?, so_far: Summary?) -> Bool {
  claim result == beats(now, then, so_far)

  is_gain(now, then, least_gain) and match (then, so_far) {
    (some(mixed), some(best)) => mixed.clarity - best.clarity >= least_lead
    else => true
  }
}

// Tries each mix in turn against the figures of the best of these lines, and returns the last that
// outdoes what came before it. It's only for a room whose guests are all rated.
fn winning_mix(
  room: Room,
  mixes: [List<Idea>],
  lines: [Trial],
  best: Summary?,
  settings: Settings,
  carry: Carry?,
) -> Trial? {
  proved require every line in lines {
    is_valid_line(line, room, settings, carry) and not beats(lines[0].summary, line.summary, best)
  }

  claim if result is some(winner) {
    is_valid_line(winner, room, settings, carry) and beats(lines[0].summary, winner.summary, best)
  }

  claim every mix in mixes {
    figures = figures_with(ideas.choose(room, mix, carry).after, room, settings)
    not beats(lines[0].summary, figures, if result is some(winner) { winner.summary } else { best })
  }

  now = lines[0].summary
  var so_far = best, winner: Trial? = none
  var traced = lines.map(line => line.choice.after)
  for at, mix in mixes {
    invariant if winner is some(trial) {
      identical(so_far, trial.summary)
        and is_valid_line(trial, room, settings, carry)
        and beats(now, so_far, best)
    } else {
      identical(so_far, best)
    }

    invariant every layout in traced {
      not beats(now, figures_with(layout, room, settings), so_far)
    }

    invariant every done in mixes[..at] { traced.has(ideas.choose(room, done, carry).after) }

    // Many mixes come to a layout that the rays have already been sent through.
    choice = ideas.choose(room, mix, carry)
    if traced.has(choice.after) { continue }
    traced.push(choice.after)
    trial = try_out(room, mix, choice, settings)
    if outdoes(now, trial.summary, so_far) {
      so_far = trial.summary
      winner = trial
    }
  }

  winner
}

pub fn compare(room: Room, settings: Settings, carry: Carry? = none) -> Comparison {
  // A Choice keeps the fixed things of the layout that it started from, so that has to be the
  // room's.
  claim every trial in result.trials { identical(trial.choice.before, room.layout) }
  claim if result.suggestion is some(choice) { identical(choice.before, room.layout) }

  // The first line of the table is the room untouched, and every line has its own choice's figures.
  claim result.trials.size > 0 and result.trials[0].choice.changes.is_empty()
  claim every trial in result.trials { has_true_figures(trial, room, settings) }

  // No line carries a row for nothing, and so nor does the suggestion.
  claim every trial in result.trials { has_no_idle_move(trial.choice, room.people) }

  // The family is never told to move more rows than it can carry, and no line's figures need more
  // than that to be out of their places.
  claim if carry is some(most) {
    every trial in result.trials {
      rows_listed(trial.choice.changes) <= most
        and rows_displaced(room.layout.rows, trial.choice.after.rows) <= most
    }
  }

  claim if carry is some(most) and result.suggestion is some(choice) {
    rows_listed(choice.changes) <= most
      and rows_displaced(room.layout.rows, choice.after.rows) <= most
  }

  // The suggestion is the best of the candidates, and there's one whenever any is worth it.
  claim if result.suggestion is some(choice) {
    any at, trial in result.trials {
      identical(trial.choice, choice)
        and is_best(result.trials[0].summary, candidates(result.trials), at)
    }
  } else {
    every outcome in candidates(result.trials) {
      not is_worth_suggesting(result.trials[0].summary, outcome)
    }
  }

  // Once every guest is rated, no mix beats the suggestion, even if it has no line.
  claim if rates_every_guest(result.trials[0]) {
    helped = helpful_ideas(try_alone(room, settings, carry))
    suggested = if result.suggestion is some(choice) {
      figures_with(choice.after, room, settings)
    } else {
      none
    }

    every mix in all_mixes(room, helped) {
      figures = figures_with(ideas.choose(room, mix, carry).after, room, settings)
      not beats(result.trials[0].summary, figures, suggested)
    }
  }

  // Nobody is told to move the desk, a row or the guests unless every guest is rated, both before
  // and after.
  claim if result.suggestion is some(choice) and not only_draws_curtains(choice) {
    rates_every_guest(result.trials[0]) and any trial in result.trials {
      identical(trial.choice, choice) and rates_every_guest(trial)
    }
  }

  alone = try_alone(room, settings, carry)
  helpful = helpful_ideas(alone)
  lines = alone + try_together(room, helpful, settings, carry)
  best = best_line(lines)
  if lines[0].summary?.unrated == 0 {
    mixes = further_mixes(room, helpful)
    if winning_mix(room, mixes, lines, best?.summary, settings, carry) is some(winner) {
      // It beat the best line, so it's the best of the table that's shown.
      trials = alone + [winner]
      prove is_best(trials[0].summary, candidates(trials), trials.size - 1)
      prove identical(trials[trials.size - 1], winner) and rates_every_guest(winner)
      return Comparison { trials, suggestion: winner.choice }
    }
  }

  Comparison { trials: lines, suggestion: best?.choice }
}
