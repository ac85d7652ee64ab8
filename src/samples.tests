// What the tests of several modules share.

import random
import ./cuts { Cuts }
import ./episode { Episode }
import ./frames { Rate, Span }
import ./limits { Layout, Limits }
import ./speech { Speech, Utterance }
import ./srt { Caption }

// At 25 frames a second, so a frame is 40 ms, and a character takes two frames to read.
pub fn studio() -> Limits {
  Limits {
    rate: Rate { nominal: 25 },
    speed: 12.5,
    min_duration: 20,
    max_duration: 150,
    max_lead_ms: 200,
    max_uncaptioned: 10,
    max_linger: 25,
    min_gap: 2,
    cut_margin: 6,
    layout: Layout {
      characters_per_line: 20,
      max_lines: 2,
      no_break_after: Set.of(["the", "a", "to", "mr.", "ní"]),
      no_break_before: Set.of(["ne"]),
    },
  }
}

pub fn span(start: Int, end: Int) -> Span { Span { start, end } }

// Makes captions from their starts, their ends and their numbers of characters.
pub fn captions(shapes: [(Int, Int, Int)]) -> List<Caption> {
  var made = List<Caption>()
  for (start, end, characters) in shapes {
    made.push(Caption {
      number: made.size + 1,
      span: span(start, end),
      lines: ["x".repeat(characters)],
    })
  }

  made
}

pub fn spoken(times: [(Int, Int)]) -> Speech {
  Speech(times.map(((start, end)) => Utterance { start_ms: start * 40, span: span(start, end) }))
}

pub fn scene(shapes: [(Int, Int, Int)], times: [(Int, Int)], cut_frames: [Int] = []) -> Episode {
  Episode(captions(shapes), spoken(times), Cuts(cut_frames), studio())
}

// Makes a cramped episode with limits of a few frames, so that every timing of it can be tried. It
// has shared, overlapping and uncaptioned speech, and captions that have no speech.
pub fn crowded(seed: Int, caption_count: Int) -> Episode {
  limits = Limits {
    ..studio(),
    rate: Rate { nominal: 5 },
    speed: 5,
    min_duration: 3,
    max_duration: 9,
    max_uncaptioned: 2,
    max_linger: 2,
    min_gap: 1,
    cut_margin: 3,
  }

  var rng = random.new(u64(seed))
  var shapes = List<(Int, Int, Int)>(), said = List<Utterance>(), cut_frames = List<Int>(), now = 4
  while shapes.size < caption_count {
    line = span(now, now + 1 + rng.below(9))
    now = line.end + rng.below(6) - 1
    if rng.below(3) == 0 { cut_frames.push(line.start + rng.below(7)) }
    kind = rng.below(10)
    if kind == 0 and edit said.last() is some(previous) {
      previous.span.end = max(previous.span.end, line.end)
    } else if kind != 1 {
      said.push(Utterance { start_ms: line.start * 200 + rng.below(50), span: line })
    }

    if kind == 2 { continue }
    start = line.start + if rng.below(2) == 0 { 0 } else { rng.below(8) - 4 }
    end = max(line.end + rng.below(7) - 3, start + 1)
    shapes.push((start, end, max(end - start + rng.below(7) - 3, 1)))
  }

  Episode(captions(shapes.sorted()), Speech(said), Cuts(cut_frames), limits)
}

// Returns the episode as the checker would see it afresh, once these timings had been applied.
pub fn retimed(episode: Episode, spans: [Span]) -> Episode {
  moved = List.filled_by(spans.size, at => Caption { ..episode.cues[at].caption, span: spans[at] })
  Episode(moved, episode.matching.speech, episode.cuts, episode.limits)
}
