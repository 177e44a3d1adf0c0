// What the compare command prints.
import ./choice { Change }
import ./comparison { Trial }
import ./ideas { Idea }
import ./layout { Layout }
import ./pace
import ./rating { Summary }
import ./rays { Settings }
import ./room { Room }
import ./row_moves { Carry }
import ./room_report
import ./survey { Survey }
import ./wording { columns, paragraph, percent, seconds, unknown }

fn title(ideas: [Idea], layout: Layout) -> Text {
  match ideas {
    [] => "As it is"
    [:draw_curtain(at)] => {
      curtain = layout.curtains[at]
      "Curtain {curtain.name} {if curtain.is_closed { "open" } else { "closed" }}"
    }
    [:rows_nearer] => "Rows nearer the desk"
    [:desk_nearer] => "Desk nearer the seats"
    [:reseat(seating)] => "Guests {seating.description}"
    else => "Those that help, together"
  }
}

// The difference between the two percentages as they're shown.
fn gain(now: Summary?, then: Summary?) -> Text {
  (some(before), some(after)) = (now, then) else return unknown
  points = wording.whole_percent(after.clarity) - wording.whole_percent(before.clarity)
  if points > 0 { "+{points}" } else { "{points}" }
}

fn table_row(trial: Trial, now: Summary?) -> List<Text> {
  fastest = pace.fastest_comfortable(trial.survey.audience)
  [
    title(trial.ideas, trial.choice.before),
    percent(trial.summary?.clarity),
    gain(now, trial.summary),
    percent(trial.summary?.worst_clarity),
    seconds(trial.summary?.decay_seconds),
    if fastest is some(speed) { "{speed}" } else { unknown },
    trial.survey.unrated().with_commas(),
  ]
}

fn instruction(change: Change, room: Room) -> Text {
  (layout, units) = (room.layout, room.units)
  match change {
    :close_curtain(at) => "Close curtain {layout.curtains[at].name}."
    :open_curtain(at) => "Open curtain {layout.curtains[at].name}."
    :move_row(at, to) => {
      row = layout.rows[at]
      "Move row {row.name} {units.length(row.line.from.distance_to(to.from))}, "
        + "to run from {units.point(to.from)} to {units.point(to.to)}."
    }
    :move_desk(to) => {
      "Move the desk {units.length(layout.desk.at.distance_to(to))}, to {units.point(to)}, "
        + "facing {units.point_past(to, layout.desk.facing)}."
    }
    :seat_guests(seating) => {
      has_sections = layout.areas.any(area => area.has_guests())
      "Ask the guests to sit {seating.description}{if has_sections { ", keeping to their areas" } else { "" }}."
    }
  }
}

// A suggestion is judged by the guests who are rated, and those it harms may be the ones who
// aren't.
fn warning(now: Survey) -> Text {
  if now.unrated() == 0 { return "" }
  "\n" + paragraph(
    "It may be worse for the {now.unrated().with_commas()} of {now.title} in seats that are now "
      + "unrated. Try more --rays before you act on it."
  )
}

const moves_withheld =
  "Moves of the desk, rows or guests are only suggested once every guest is rated.\n"

fn advice(room: Room, compared: comparison.Comparison) -> Text {
  now = compared.trials[0]
  withholds = compared.trials.any(trial => comparison.is_withheld(now.summary, trial.choice))
  if compared.suggestion is some(choice) {
    return "Suggestion:\n"
      + choice.changes.map(change => "  {instruction(change, room)}\n").join("")
      + warning(now.survey.value)
      + if withholds { "\n{moves_withheld}" } else { "" }
  }

  if now.summary is none {
    return "No guest's seat is rated, so there's no suggestion.\n"
  }

  if withholds { return moves_withheld }

  reason = if compared.trials.size > 1 {
    "No choice is clearly better for the guests"
  } else if room.layout.desk.is_fixed and room.layout.rows.all(row => row.is_fixed) {
    "Nothing is free to move"  // A curtain that's free would have been tried.
  } else {
    "There's no space to bring the desk and the rows any nearer"
  }

  paragraph("{reason}, so there's no suggestion.")
}

pub fn write(room: Room, settings: Settings, carry: Carry? = none) -> Text uses nothing {
  compared = comparison.compare(room, settings, carry)
  now = compared.trials[0]
  heading: List<List<Text>> = [["Choice", "Clarity", "Gain", "Worst", "Echo", "Pace", "Unrated"]]
  parts: List<Text> = [
    paragraph(
      "Followed {wording.rays_sent(settings)} for each choice, with {now.survey.title}. "
        + "The figures are for the seats that guests are in. Pace is the most syllables a minute "
        + "that keeps the overlap within {percent(pace.comfortable_overlap)} at all that are rated."
        + if carry is some(most) {
          " No choice moves more than {most.with_noun("row")}."
        } else {
          ""
        }
    ),
    columns(heading + compared.trials.map(trial => table_row(trial, now.summary))),
    advice(room, compared),
    room_report.list_fixed(room),
  ]

  (parts + wording.unrated_notes(compared.trials.map(trial => trial.survey.value))).join("\n")
}
