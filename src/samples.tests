// What the tests of several modules share.

import ./frames { Rate, Span }
import ./limits { Layout, Limits }

// At 25 frames a second, so a frame is 40 ms, and a character takes two frames to read.
pub fn studio() -> Limits {
  Limits {
    rate: Rate { nominal: 25 },
    speed: 12.5,
    min_duration: 20,
    max_duration: 150,
    max_lead_ms: 200,
    max_uncaptioned: 10,
    max_linger: 25,
    min_gap: 2,
    cut_margin: 6,
    layout: Layout {
      characters_per_line: 20,
      max_lines: 2,
      no_break_after: Set.of(["the", "a", "to", "mr.", "ní"]),
      no_break_before: Set.of(["ne"]),
    },
  }
}

pub fn span(start: Int, end: Int) -> Span { Span { start, end } }
