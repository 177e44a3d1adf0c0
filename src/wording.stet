// The phrases and formats that the reports share.
import unicode
import unicode/wrapping
import ./rating { Permille }
import ./rays { Settings }
import ./survey { Survey }

// Breaks a sentence or two into lines that fit a terminal.
pub fn paragraph(text: Str) -> Text {
  wrapping.at_spaces(text, 80.0, part => F64(unicode.display_width(part))).join("\n") + "\n"
}

// The first `labels` columns are aligned left, and the numbers after them right.
pub fn columns(rows: [List<Text>], labels: Size = 1) -> Text {
  count = rows.map(row => row.size).max() else 0
  unicode.format_table(rows, List.filled_by(count, at => if at < labels {
    unicode.Align.left
  } else {
    :right
  }))
}

// What stands in a table for a figure that isn't known.
pub const unknown = "-"

pub fn whole_percent(share: Permille) -> Int { (share + 5) / 10 }

pub fn percent(share: Permille?) -> Text {
  claim if share is some(known) { result == "{(known + 5) / 10}%" } else { result == "-" }

  if share is some(known) { "{whole_percent(known)}%" } else { unknown }
}

pub fn seconds(time: F64?) -> Text {
  if time is some(known) { "{known.to_fixed(2)} s" } else { unknown }
}

pub fn rays_sent(settings: Settings) -> Text {
  noun = if settings.rays == 1 { "ray" } else { "rays" }
  "{settings.rays.with_commas()} {noun} from seed {settings.seed}"
}

// Says why any of these surveys' seats are unrated, and what to do about it.
pub fn unrated_notes(surveys: [Survey]) -> List<Text> {
  var notes = List<Text>()
  if surveys.any(survey => survey.is_cut_short) {
    notes.push(
      paragraph(
        "Where the time ran out before the echo had faded, every seat is left unrated ({unknown}). "
          + "Try a longer --limit."
      )
    )
  }

  if surveys.any(survey => not survey.is_cut_short and survey.seats.any(seat => seat is none)) {
    notes.push(
      paragraph(
        "A seat that fewer than {rating.least_rays} rays reached in its first 50 ms is left unrated "
          + "({unknown}), and out of every figure. Try more --rays."
      )
    )
  }

  notes
}
