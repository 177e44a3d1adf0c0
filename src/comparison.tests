import random
import ./layout { Row, Seating }
import ./rating { Permille }
import ./room_file
import ./samples { chapel, row_at }

const settings = Settings { rays: 3000, seed: 1, limit_micros: 5_000_000 }

fn outcome(clarity: Permille, worst_clarity: Permille = 300, unrated: Size = 1) -> Summary? {
  Summary { clarity, worst_clarity, decay_seconds: none, unrated }
}

test "the clearest outcome is picked, and the earlier of two that tie" {
  expect pick(outcome(400), [outcome(420), outcome(500), none, outcome(500), outcome(450)]) == 1
  expect pick(outcome(400), [outcome(419), outcome(420)]) == 1
}

test "nothing is picked for a small gain, or one at some guest's expense" {
  expect pick(outcome(400), []) is none
  expect pick(outcome(400), [outcome(419)]) is none
  expect pick(outcome(400), [outcome(900, unrated: 2)]) is none
  expect pick(outcome(400), [outcome(900, worst_clarity: 280)]) is none
  expect pick(none, [outcome(900)]) is none
}

test "the ideas that help are suggested together" {
  comparison = compare(chapel(absorbs: 25), settings)
  choice = comparison.suggestion else panic("no suggestion")
  expect choice.after.curtains[0].is_closed and choice.after.seating != :back
  expect choice.after.rows[0].line.distance_to(choice.after.desk.at) == 2000.0
  expect comparison.trials.size == 7 and comparison.trials[6].choice.changes == choice.changes
}

test "a fixed thing stays put, though moving it would help" {
  var room = chapel(absorbs: 40)
  fixed = each("desk", "row", "curtain")
  room.layout.desk.is_fixed = fixed == "desk"
  room.layout.rows[2].is_fixed = fixed == "row"
  room.layout.curtains[0].is_fixed = fixed == "curtain"
  layouts = compare(room, settings).trials.map(trial => trial.choice.after)
  expect layouts.all(each => each.desk == room.layout.desk) == (fixed == "desk")
  expect layouts.all(each => each.rows[2] == room.layout.rows[2]) == (fixed == "row")
  expect layouts.all(each => each.curtains == room.layout.curtains) == (fixed == "curtain")
}

fn try_ideas(room: Room, tried: [Idea], chosen: Settings, carry: Carry? = none) -> Trial {
  try_out(room, tried, ideas.choose(room, tried, carry), chosen)
}

fn trial_of(ideas: [Idea], summary: Summary?) -> Trial {
  Trial { ..try_ideas(chapel(), ideas, Settings { ..settings, rays: 1 }), summary }
}

test "the ideas that helped go together best first, with only the better way to seat the guests" {
  trials = [
    trial_of([], outcome(400, unrated: 0)),
    trial_of([:draw_curtain(0)], outcome(401, unrated: 0)),
    trial_of([:reseat(:front)], outcome(430, unrated: 0)),
    trial_of([:reseat(:back)], outcome(440, unrated: 0)),
    trial_of([:rows_nearer], outcome(410, unrated: 0)),
    trial_of([:desk_nearer], each(outcome(409, unrated: 0), outcome(900, unrated: 1), none)),
  ]
  expect helpful_ideas(trials) == [:reseat(:back), :rows_nearer, :draw_curtain(0)]
}

test "while a guest is unrated, only curtains go together, even if a move would rate them all" {
  move = each(Idea.reseat(:front), :rows_nearer, :desk_nearer)
  trials = [
    trial_of([], outcome(400, unrated: 1)),
    trial_of([:draw_curtain(0)], outcome(401, unrated: 1)),
    trial_of([move], outcome(900, unrated: each(0, 1))),
  ]
  expect helpful_ideas(trials) == [:draw_curtain(0)]
}

// The file of a small hall that's full of ties. Its pews are in mirrored pairs, with an aisle and a
// spacing that may be tight, and only their materials and marks tell them apart.
fn mirrored_hall(edit rng: random.Rng) -> List<Text> {
  var lines: List<Text> = [
    "floor carpet",
    "ceiling carpet at 2.5",
    "wall front carpet from -3 0 to 3 0",
    "wall right carpet from 3 0 to 3 6",
    "wall back carpet from 3 6 to -3 6",
    "wall left carpet from -3 6 to -3 0",
    "desk at 0 0.6 facing 0 6 mouth 1.5",
    "curtain drapes velvet on back from 0 to 6 top 2 open",
    "congregation {rng.between(1, 12)} {["spread", "front", "back"][rng.below(3)]}",
  ]

  (aisle, spacing) = (F64(rng.between(2, 6)) / 10.0, F64(rng.between(5, 10)) / 10.0)
  for side in [-1.0, 1.0] {
    for depth in 0..2 {
      y = 4.5 + spacing * F64(depth)
      material = ["pew", "cushioned", "upholstered"][rng.below(3)]
      mark = if rng.chance(0.3) { "fixed" } else { "" }
      lines.push(
        "row {lines.size} {material} from {side * aisle} {y} to {side * 2.4} {y} seats 3 {mark}"
      )
    }
  }

  lines
}

// Where everything stands in a trial, who sits where and what they hear, in an order of its own.
fn Trial.findings(self, people: Size) -> Set<Text> {
  layout = @choice.after
  is_taken = layout.taken_seats(people)
  var found = Set.of(layout.rows.map(row => "{row.name} {row.line}"))
  found.add("{@ideas} {layout.desk.at} {layout.seating}")
  for seat, place in layout.seats() {
    found.add("{place} {is_taken[seat]} {@survey.seats[seat]?.clarity else -1}")
  }

  found
}

test "the order of a file's lines changes no move, no guest's seat and no figure" (seed: u32) {
  var rng = random.new(seed), lines = mirrored_hall(edit rng)
  room = room_file.parse(lines.join("\n"))
  rng.shuffle(edit lines)
  shuffled = room_file.parse(lines.join("\n"))

  few = Settings { ..settings, rays: 800 }
  (trials, others) = (compare(room, few).trials, compare(shuffled, few).trials)
  expect trials[0].summary is not none and others.size == trials.size
  for at, trial in trials {
    expect others[at].findings(room.people) == trial.findings(room.people)
  }
}

// The rows that are carried, in turn, and where to.
fn carried_rows(file: [Text], carry: Carry) -> List<Text> {
  room = room_file.parse(file.join("\n"))
  ideas.choose(room, [:rows_nearer], carry).changes.filter_map(change => {
    :move_row(at, line) = change else return none
    "{room.layout.rows[at].name} {line}"
  })
}

test "the order of a file's lines doesn't change which rows are carried, or when" (seed: u32) {
  var rng = random.new(seed), lines = mirrored_hall(edit rng)
  carry = rng.between(1, 4)
  expected = carried_rows(lines, carry)
  rng.shuffle(edit lines)
  expect carried_rows(lines, carry) == expected
}

test "rows get no line in the table if none of their moves is needed" {
  var room = chapel()
  room.layout.rows[0] = Row { ..row_at("A", 3000), is_fixed: true }
  room.layout.seating = :front
  room.people = each(4, 5)
  trials = compare(room, Settings { ..settings, rays: 1 }).trials
  row_moves =
    trials.filter(trial => trial.ideas == [:rows_nearer]).map(trial => trial.choice.changes)
  if room.people == 4 {
    expect row_moves.is_empty()
  } else {
    expect row_moves == [[:move_row(1, row_at("B", 3900).line)]]
  }
}

// A slow model of the mixes that follow the table's own choices, in their order.
fn mixes_by_hand(room: Room, helped: [Idea]) -> List<List<Idea>> {
  var mixes = List<List<Idea>>()
  for adds_rows in [false, true] {
    if adds_rows and helped.has(:rows_nearer) { break }
    for seating in [room.layout.seating] + Seating.all.filter(way => way != room.layout.seating) {
      var mix = helped.filter(idea => idea is not :reseat(_))
      if adds_rows { mix.push(:rows_nearer) }
      if seating != room.layout.seating { mix.push(:reseat(seating)) }
      mixes.push(mix)
    }
  }

  mixes
}

// Tries every mix by hand in a random hall, and checks the table and the suggestion against them.
// Returns how many of the mixes became the suggestion in their turns.
fn check_mixes(seed: u32) -> Int {
  var rng = random.new(seed)
  room = room_file.parse(mirrored_hall(edit rng).join("\n"))
  carry: Carry? = if rng.chance(0.7) { rng.between(1, 2) } else { none }
  few = Settings { ..settings, rays: if rng.chance(0.8) { 1000 } else { 700 } }
  compared = compare(room, few, carry)

  alone = compared.trials.filter(trial => trial.ideas.size <= 1)
  (now, helped) = (alone[0].summary, helpful_ideas(alone))
  var table_lines = copy alone, taken = 0
  if helped.size > 1 { table_lines.push(try_ideas(room, helped, few, carry)) }
  var best = pick(now, table_lines.map(trial => trial.outcome(now))).map(at => table_lines[at])
  for mix in mixes_by_hand(room, helped) {
    if now?.unrated != 0 { break }
    trial = try_ideas(room, mix, few, carry)
    if not is_gain(now, trial.summary, 20) { continue }
    if best is none or (trial.summary?.clarity else 0) >= (best?.summary?.clarity else 0) + 10 {
      table_lines = alone + [trial]
      best = trial
      taken += 1
    }
  }

  expect compared.suggestion?.changes == best?.choice.changes
  expect compared.trials.map(trial => trial.ideas) == table_lines.map(trial => trial.ideas)
  taken
}

test "a mix is suggested just if it's a point clearer than all that was suggested before" (
  seed: u32,
) {
  _ = check_mixes(seed)
}

test "some random halls have a mix that's taken, and some have none" {
  counts = List.filled_by(15, seed => check_mixes(u32(seed)))
  expect counts.has(0) and counts.has(1)
}

test "the mixes keep the helpful ideas' order, and end with the rows and then the seating" {
  var room = chapel()
  room.layout.seating = :front
  expect further_mixes(room, [:desk_nearer, :reseat(:back), :draw_curtain(0)]) == [
    [:desk_nearer, :draw_curtain(0)],
    [:desk_nearer, :draw_curtain(0), :reseat(:spread)],
    [:desk_nearer, :draw_curtain(0), :reseat(:back)],
    [:desk_nearer, :draw_curtain(0), :rows_nearer],
    [:desk_nearer, :draw_curtain(0), :rows_nearer, :reseat(:spread)],
    [:desk_nearer, :draw_curtain(0), :rows_nearer, :reseat(:back)],
  ]
  expect further_mixes(Room { ..room, people: 12 }, [:rows_nearer, :desk_nearer])
    == [[:rows_nearer, :desk_nearer]]
}

test "a mix has to be worth suggesting, and a whole point clearer than any suggestion so far" {
  expect outdoes(outcome(400), outcome(420), so_far: none)
  expect not outdoes(outcome(400), outcome(419), so_far: none)
  expect outdoes(outcome(400), outcome(510), so_far: outcome(500))
  expect not outdoes(outcome(400), outcome(509), so_far: outcome(500))
  expect not outdoes(outcome(400), outcome(900, worst_clarity: 280), so_far: outcome(500))
}

test "a mix that's taken is the one for later mixes to beat" {
  room = chapel(absorbs: 25)
  var mixes: List<List<Idea>> = [[:rows_nearer], [:rows_nearer, :draw_curtain(0)]]
  if each(true, false) { mixes.reverse() }
  as_it_is = try_ideas(room, [], settings)
  expect winning_mix(room, mixes, [as_it_is], best: none, settings, carry: none)?.ideas
    == [:rows_nearer, :draw_curtain(0)]
}
