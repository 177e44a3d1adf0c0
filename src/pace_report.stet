// What the pace command prints.
import ./pace { Pace, comfortable_overlap }
import ./rating { Permille, rated }
import ./rays { Settings }
import ./room { Room }
import ./survey { Survey }
import ./wording { columns, paragraph, percent, unknown }

// From a slow chant to hurried speech.
pub const usual_paces: List<Pace> = [90, 120, 150, 180, 240, 300]

// The overlap at the average seat, and at the worst.
fn overlaps(survey: Survey, speed: Pace) -> List<Text> {
  claim if pace.overlaps(survey.audience, speed) is some(found) {
    rating.rated_count(survey.audience) > 0
      and result == [percent(found.average), percent(found.worst)]
  } else {
    rating.rated_count(survey.audience) == 0 and result == [unknown, unknown]
  }

  found = pace.overlaps(survey.audience, speed) else return [unknown, unknown]
  [percent(found.average), percent(found.worst)]
}

// Both cells are unknown, or they're percentages and the first is no larger.
spec fn is_no_more(cell: Str, other: Str) -> Bool {
  (cell == unknown and other == unknown) or any less: u8 {
    any more: u8 { less <= more and cell == "{less}%" and other == "{more}%" }
  }
}

pub proof fn slower_is_never_printed_as_worse(survey: Survey, slower: Pace, faster: Pace) {
  require slower <= faster

  claim if overlaps(survey, slower) returns slow and overlaps(survey, faster) returns fast {
    is_no_more(slow[0], fast[0]) and is_no_more(slow[1], fast[1])
  }

  pace.slower_is_never_worse(survey.audience, slower, faster)
}

fn advice(survey: Survey, setting: Str) -> Text {
  // The sentence gives the pace that was worked out for this survey's listeners.
  claim if pace.fastest_comfortable(survey.audience) is some(fastest) {
    result.starts_with("{setting}, reading at up to {fastest} syllables a minute ")
  }

  claim if rating.rated_count(survey.audience) == 0 { result.ends_with("so there's no advice.") }

  seats = rated(survey.audience)
  if seats.is_empty() {
    return "{setting}, no listener's seat is rated, so there's no advice."
  }

  listeners = if survey.unrated() == 0 {
    "every listener"
  } else {
    "every rated listener ({seats.size} of {survey.audience.size})"
  }

  within = "keeps the overlap within {percent(comfortable_overlap)} for {listeners}"
  fastest = pace.fastest_comfortable(survey.audience) else return "{setting}, no pace {within}."
  "{setting}, reading at up to {fastest} syllables a minute {within}."
}

pub fn write(room: Room, settings: Settings, paces: [Pace]) -> Text uses nothing {
  surveys = survey.empty_and_attended(room, settings)
  (empty, attended) = (surveys[0], surveys[1])
  var rows: List<List<Text>> = [
    ["Syllables a minute", "Each lasts", "Empty", "Worst seat", attended.title, "Worst seat"],
  ]
  for speed in paces {
    labels: List<Text> = ["{speed}", "{(60_000 + speed / 2) / speed} ms"]
    rows.push(labels + overlaps(empty, speed) + overlaps(attended, speed))
  }

  parts: List<Text> = [
    paragraph(
      "Followed {wording.rays_sent(settings)}. Overlap is the share of a syllable's sound that "
        + "arrives after the next one has begun."
    ),
    columns(rows, labels: 0),
    paragraph(advice(empty, "In the empty room")),
    paragraph(advice(attended, "With {attended.title}")),
  ]

  (parts + wording.unrated_notes(surveys)).join("\n")
}
