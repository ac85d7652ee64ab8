// What the tests of several modules share.

import random
import ./cuts { Cuts }
import ./episode { Episode }
import ./frames { Nominal, Rate, Span }
import ./limits { Layout, Limits, Speed }
import ./speech { Speech, Utterance }
import ./srt { Caption }

// At 25 frames a second, so a frame is 40 ms, and a character takes two frames to read.
pub fn studio() -> Limits {
  Limits {
    rate: Rate { nominal: 25 },
    speed: 12.5,
    min_duration: 20,
    max_duration: 150,
    max_lead_ms: 200,
    max_uncaptioned: 10,
    max_linger: 25,
    min_gap: 2,
    cut_margin: 6,
    layout: Layout {
      characters_per_line: 20,
      max_lines: 2,
      no_break_after: Set.of(["the", "a", "to", "mr.", "ní"]),
      no_break_before: Set.of(["ne"]),
    },
  }
}

pub fn span(start: Int, end: Int) -> Span { Span { start, end } }

// Makes captions from their starts, their ends and their texts.
fn worded_captions(shown: [(Int, Int, Text)]) -> List<Caption> {
  var made = List<Caption>()
  for (start, end, text) in shown {
    made.push(Caption { number: made.size + 1, span: span(start, end), lines: lines_of(text) })
  }

  made
}

// Makes captions from their starts, their ends and their numbers of characters.
fn captions(shapes: [(Int, Int, Int)]) -> List<Caption> {
  worded_captions(shapes.map(((start, end, characters)) => (start, end, "x".repeat(characters))))
}

// A bar stands for each line break.
pub fn lines_of(text: Str) -> List<Text> { text.split('|').map(line => "{line}") }

// A scene has the studio's limits. `times` are the starts and ends of its speech.
pub fn scene(shapes: [(Int, Int, Int)], times: [(Int, Int)], cut_frames: [Int] = []) -> Episode {
  scene_inputs(shapes, times, cut_frames).episode()
}

pub fn scene_inputs(
  shapes: [(Int, Int, Int)],
  times: [(Int, Int)],
  cut_frames: [Int] = [],
) -> Inputs {
  Inputs { captions: captions(shapes), speech: spoken(times), cut_frames, limits: studio() }
}

// The same for captions whose texts matter.
pub fn worded_scene(shown: [(Int, Int, Text)], times: [(Int, Int)]) -> Episode {
  worded_inputs(shown, times).episode()
}

pub fn worded_inputs(shown: [(Int, Int, Text)], times: [(Int, Int)]) -> Inputs {
  Inputs { ..scene_inputs([], times), captions: worded_captions(shown) }
}

fn spoken(times: [(Int, Int)]) -> List<Utterance> {
  times.sorted().map(((start, end)) => Utterance { start_ms: start * 40, span: span(start, end) })
}

// What the checker is given. The captions and the speech are each in order of their starts.
pub data Inputs {
  captions: List<Caption>,
  speech: List<Utterance>,
  cut_frames: List<Int>,
  limits: Limits,
}

pub fn Inputs.episode(self) -> Episode {
  Episode(@captions, Speech(@speech), Cuts(@cut_frames), @limits)
}

pub fn Inputs.spans(self) -> List<Span> { @captions.map(caption => caption.span) }

pub fn Inputs.with_spans(self, spans: [Span]) -> Inputs {
  moved = List.filled_by(spans.size, at => Caption { ..@captions[at], span: spans[at] })
  Inputs { ..self, captions: moved }
}

pub fn Inputs.with_max_flicker(self, max_flicker: Int) -> Inputs {
  Inputs { ..self, limits: Limits { ..@limits, max_flicker } }
}

pub fn crowded(seed: Int, caption_count: Int) -> Episode {
  crowded_inputs(seed, caption_count).episode()
}

// Makes a cramped episode with limits of a few frames, so that every timing of it can be tried. It
// has shared, overlapping and uncaptioned speech, and captions that have no speech.
pub fn crowded_inputs(seed: Int, caption_count: Int) -> Inputs {
  limits = Limits {
    ..studio(),
    rate: Rate { nominal: 5 },
    speed: 5,
    min_duration: 3,
    max_duration: 9,
    max_uncaptioned: 2,
    max_linger: 2,
    min_gap: 1,
    cut_margin: 3,
  }

  var rng = random.new(u64(seed))
  var shapes = List<(Int, Int, Int)>(), said = List<Utterance>(), cut_frames = List<Int>(), now = 4
  while shapes.size < caption_count {
    line = span(now, now + 1 + rng.below(9))
    now = line.end + rng.below(6) - 1
    if rng.below(3) == 0 { cut_frames.push(line.start + rng.below(7)) }
    kind = rng.below(10)
    if kind == 0 and edit said.last() is some(previous) {
      previous.span.end = max(previous.span.end, line.end)
    } else if kind != 1 {
      said.push(Utterance { start_ms: line.start * 200 + rng.below(50), span: line })
    }

    if kind == 2 { continue }
    start = line.start + if rng.below(2) == 0 { 0 } else { rng.below(8) - 4 }
    end = max(line.end + rng.below(7) - 3, start + 1)
    shapes.push((start, end, max(end - start + rng.below(7) - 3, 1)))
  }

  Inputs {
    captions: captions(shapes.sorted()),
    speech: Speech(said).utterances,
    cut_frames,
    limits,
  }
}

// Makes an episode as small as a crowded one, but with limits of its own, which may be 0. Its
// captions have words and lines. Some describe a sound, hold two utterances or are far from theirs.
pub fn unruly_inputs(seed: Int, caption_count: Int) -> Inputs {
  var rng = random.new(u64(seed))
  limits = small_limits(edit rng)
  var made = List<Caption>(), said = List<Utterance>(), cut_frames = List<Int>(), now = rng.below(5)
  while made.size < caption_count {
    line = span(now, now + 1 + rng.below(10))
    now = max(line.end + rng.below(8) - 2, line.start + 1)
    if rng.below(3) == 0 { cut_frames.push(line.start + rng.below(7)) }
    kind = rng.below(12)
    if kind <= 1 and edit said.last() is some(previous) {
      previous.span.end = max(previous.span.end, line.end)
    } else if kind == 2 and line.length() > 2 {
      pause = line.start + 1 + rng.below(line.length() - 2)
      said.push(utterance(span(line.start, pause), limits.rate, edit rng))
      said.push(utterance(span(pause + 1, line.end), limits.rate, edit rng))
    } else if kind != 3 {
      said.push(utterance(line, limits.rate, edit rng))
    }

    if kind == 4 { continue }
    start = max(line.start + slip(edit rng), 0)
    shown = span(start, max(line.end + slip(edit rng), start + 1))
    text = words(shown.length() + rng.below(7) - 3, edit rng)
    lines = if rng.below(15) == 0 { lines_of("[{text}]") } else { lines_of(text) }
    made.push(Caption { number: made.size + 1, span: shown, lines })
  }

  made.sort_by(caption => (caption.span.start, caption.span.end))
  Inputs { captions: made, speech: Speech(said).utterances, cut_frames, limits }
}

// Makes an unruly episode of signs, sounds and brief words, whose captions have often missed them.
// So whether one caption keeps its speech often depends on where another goes.
pub fn astray_inputs(seed: Int, caption_count: Int) -> Inputs {
  var rng = random.new(u64(seed))
  limits = Limits { ..small_limits(edit rng), max_linger: 2 + rng.below(6) }
  var made = List<Caption>(), said = List<Utterance>(), cut_frames = List<Int>(), now = rng.below(5)
  while made.size < caption_count {
    shown = span(now, now + 1 + rng.below(5))
    now = shown.end + rng.below(9)
    if rng.below(6) == 0 { cut_frames.push(shown.start + rng.below(7)) }
    text = words(shown.length() + rng.below(7) - 2, edit rng)
    kind = rng.below(10)
    lines = if kind == 0 { lines_of("[{text}]") } else { lines_of(text) }
    made.push(Caption { number: made.size + 1, span: shown, lines })
    if kind <= 2 { continue }

    length = 1 + rng.below(if rng.below(3) == 0 { 9 } else { 3 })
    starts = [shown.start - length - rng.below(3), shown.end + rng.below(3), shown.start]
    start = max(starts[rng.below(3)], 0)
    said.push(utterance(span(start, start + length), limits.rate, edit rng))
  }

  Inputs { captions: made, speech: Speech(said).utterances, cut_frames, limits }
}

fn small_limits(edit rng: random.Rng) -> Limits {
  speeds: List<Speed> = [3.5, 5, 5, 7.25]
  Limits {
    rate: Rate { nominal: 5, is_pulled_down: rng.below(4) == 0 },
    speed: speeds[rng.below(4)],
    min_duration: 1 + rng.below(4),
    max_duration: 5 + rng.below(7),
    max_lead_ms: 150 * rng.below(4),
    max_uncaptioned: rng.below(4),
    max_linger: rng.below(4),
    min_gap: rng.below(3),
    cut_margin: rng.below(5),
    layout: Layout { ..studio().layout, characters_per_line: 4 + rng.below(3) },
  }
}

// The speech begins between two frames, on either side of the one that it's rounded to.
fn utterance(heard: Span, rate: Rate, edit rng: random.Rng) -> Utterance {
  Utterance { start_ms: max(rate.time_of(heard.start) + rng.below(181) - 90, 0), span: heard }
}

// How many frames a subtitler misses an edge by.
fn slip(edit rng: random.Rng) -> Int {
  match rng.below(8) {
    0 => rng.below(19) - 9
    1..=4 => rng.below(7) - 3
    else => 0
  }
}

// Makes a text of that many characters, or of one, with a bar for each line break.
fn words(characters: Int, edit rng: random.Rng) -> Text {
  var text = "x"
  for left in reverse 0..characters - 1 {
    may_part = left > 0 and not text.ends_with(" ") and not text.ends_with("|")
    text.add(match rng.below(8) {
      0 if may_part => "|"
      1 if may_part => " "
      2 => "o\u{323}\u{300}"
      else => "x"
    })
  }

  text
}

// An even seed gives a crowded episode, and an odd one an unruly one.
pub fn crowded_or_unruly(seed: Int, caption_count: Int) -> Inputs {
  if seed % 2 == 0 {
    crowded_inputs(seed / 2, caption_count)
  } else {
    unruly_inputs(seed / 2, caption_count)
  }
}

// Has the test try two episodes for each seed: a crowded or unruly one, and one that's astray.
pub fn crowded_unruly_or_astray(seed: Int, caption_count: Int) -> Inputs {
  if each(false, true) {
    astray_inputs(seed, caption_count)
  } else {
    crowded_or_unruly(seed, caption_count)
  }
}

// Makes an episode whose captions were timed to another edit, with scenes added and cut, so that
// they're up to about `reach` frames from their speech. Some overlap, touch or describe a sound.
// It's near the first or the last time that a file can hold.
pub fn recut_inputs(seed: Int, caption_count: Int, reach: Int) -> Inputs {
  var rng = random.new(u64(seed))
  nominals: List<Nominal> = [1, 2, 3, 4, 5, 8]
  limits = Limits {
    ..small_limits(edit rng),
    rate: Rate { nominal: nominals[rng.below(6)], is_pulled_down: rng.below(4) == 0 },
    max_uncaptioned: rng.below(3) / 2,
  }

  second = limits.rate.nominal
  var shown = List<Span>(), heard = List<Span>(), now = rng.below(4), offset = 0
  while shown.size < caption_count {
    if shown.is_empty() or rng.below(10) == 0 { offset = rng.below(2 * reach + 3) - reach - 1 }
    start = now + if rng.below(8) == 0 { rng.below(3) } else { 0 }
    shown.push(span(start, start + 1 + rng.below(2 * second + 4)))
    if now + offset >= 0 and rng.below(12) > 0 { heard.push(span(now + offset, now + offset + 2)) }
    now += rng.below(4 * second + 8)
  }

  latest = (shown + heard).map(time => time.end).max() else 0
  zero = if rng.below(4) == 0 { limits.rate.last_frame() - latest } else { 0 }
  var made = List<Caption>(), said = List<Utterance>()
  for time in shown.sorted_by(time => (time.start, time.end)) {
    lines = lines_of(if rng.below(15) == 0 { "[x]" } else { "x" })
    made.push(Caption {
      number: made.size + 1,
      span: span(zero + time.start, zero + time.end),
      lines,
    })
  }

  for time in heard {
    start_ms = max(limits.rate.time_of(zero + time.start) + rng.below(101) - 50, 0)
    said.push(Utterance { start_ms, span: span(zero + time.start, zero + time.end) })
  }

  Inputs { captions: made, speech: Speech(said).utterances, cut_frames: [], limits }
}
