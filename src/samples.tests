// What the tests of several modules share.

import ./cuts { Cuts }
import ./episode { Episode }
import ./frames { Rate, Span }
import ./limits { Layout, Limits }
import ./speech { Speech, Utterance }
import ./srt { Caption }

// At 25 frames a second, so a frame is 40 ms, and a character takes two frames to read.
pub fn studio() -> Limits {
  Limits {
    rate: Rate { nominal: 25 },
    speed: 12.5,
    min_duration: 20,
    max_duration: 150,
    max_lead_ms: 200,
    max_uncaptioned: 10,
    max_linger: 25,
    min_gap: 2,
    cut_margin: 6,
    layout: Layout {
      characters_per_line: 20,
      max_lines: 2,
      no_break_after: Set.of(["the", "a", "to", "mr.", "ní"]),
      no_break_before: Set.of(["ne"]),
    },
  }
}

pub fn span(start: Int, end: Int) -> Span { Span { start, end } }

// Makes captions from their starts, their ends and their numbers of characters.
pub fn captions(shapes: [(Int, Int, Int)]) -> List<Caption> {
  var made = List<Caption>()
  for (start, end, characters) in shapes {
    made.push(Caption {
      number: made.size + 1,
      span: span(start, end),
      lines: ["x".repeat(characters)],
    })
  }

  made
}

pub fn spoken(times: [(Int, Int)]) -> Speech {
  Speech(times.map(((start, end)) => Utterance { start_ms: start * 40, span: span(start, end) }))
}

pub fn scene(shapes: [(Int, Int, Int)], times: [(Int, Int)], cut_frames: [Int] = []) -> Episode {
  Episode(captions(shapes), spoken(times), Cuts(cut_frames), studio())
}
