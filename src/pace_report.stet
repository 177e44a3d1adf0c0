// What the pace command prints.
import ./pace { Pace, comfortable_overlap }
import ./rating { rated }
import ./rays { Settings }
import ./room { Room }
import ./survey { Survey }
import ./wording { columns, paragraph, percent, unknown }

// From a slow chant to hurried speech.
pub const usual_paces: List<Pace> = [90, 120, 150, 180, 240, 300]

// The overlap at the average seat, and at the worst.
fn overlaps(heard: Survey, speed: Pace) -> List<Text> {
  shares = rated(heard.audience).map(seat => pace.overlap(seat, speed))
  worst = shares.max() else return [unknown, unknown]
  [percent(rating.mean(shares)), percent(worst)]
}

fn advice(heard: Survey, setting: Str) -> Text {
  seats = rated(heard.audience)
  if seats.is_empty() {
    return "{setting}, no listener's seat is rated, so there's no advice."
  }

  listeners = if heard.unrated() == 0 {
    "every listener"
  } else {
    "every rated listener ({seats.size} of {heard.audience.size})"
  }

  within = "keeps the overlap within {percent(comfortable_overlap)} for {listeners}"
  fastest = pace.fastest_comfortable(seats) else return "{setting}, no pace {within}."
  "{setting}, reading at up to {fastest} syllables a minute {within}."
}

pub fn write(room: Room, settings: Settings, paces: [Pace]) -> Text {
  surveys = survey.empty_and_attended(room, settings)
  (empty, attended) = (surveys[0], surveys[1])
  var rows: List<List<Text>> = [
    ["Syllables a minute", "Each lasts", "Empty", "Worst seat", attended.title, "Worst seat"],
  ]
  for speed in paces {
    labels: List<Text> = ["{speed}", "{(60_000 + speed / 2) / speed} ms"]
    rows.push(labels + overlaps(empty, speed) + overlaps(attended, speed))
  }

  parts: List<Text> = [
    paragraph(
      "Followed {wording.rays_sent(settings)}. Overlap is the share of a syllable's sound that "
        + "arrives after the next one has begun."
    ),
    columns(rows, labels: 0),
    paragraph(advice(empty, "In the empty room")),
    paragraph(advice(attended, "With {attended.title}")),
  ]

  (parts + wording.unrated_notes(surveys)).join("\n")
}
