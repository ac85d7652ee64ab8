// What's printed about captions that are out of sync.

import ./frames { frames_text }
import ./sync { Sync }

// Returns the whole report on captions that won't be judged, without its last newline.
pub fn refusal(sync: Sync) -> Text {
  list(sync)
    + if sync.has_room() {
      "Run with --sync to move them, or with --as-timed to keep their times."
    } else {
      "Look for a cut scene near those with no room, or run with --as-timed."
    }
}

// Returns a row for each stretch and each run of captions with no room, and then a blank line.
pub fn list(sync: Sync) -> Text {
  cues = sync.episode.cues
  var text = "Out of sync with the speech:\n", at = 0
  for run in sync.shifts.chunks_by(shift => shift) {
    (first, last) = (cues[at].caption.number, cues[at + run.size - 1].caption.number)
    captions = if run.size == 1 { "Caption {first}" } else { "Captions {first} to {last}" }
    text.add("  {captions}: {how_far_off(run[0])}\n")
    at += run.size
  }

  text + "\n"
}

fn how_far_off(shift: Int?) -> Text {
  match shift {
    none => "no room"
    some(0) => "in place"
    some(count) if count < 0 => "{frames_text(-count)} late"
    some(count) => "{frames_text(count)} early"
  }
}
