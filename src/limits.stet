// The studio's limits for each language and age group.

import json { Json }
import unicode
import ./frames { Rate }
import ./word_lists

// The limits for one episode. Lengths of time are in frames, apart from the lead, which is kept
// exact because it's measured from a speech time that may fall between two frames.
pub data Limits {
  rate: Rate,
  speed: Speed,
  min_duration: Int,
  max_duration: Int,
  max_lead_ms: Int,
  max_uncaptioned: Int,
  max_linger: Int,
  min_gap: Int,
  max_flicker: Int = 0,  // No blank is a flicker unless this is above `min_gap`.
  cut_margin: Int,
  layout: Layout,
}

// The words are held as their `word_lists.word_key`.
pub data Layout {
  characters_per_line: Count,
  max_lines: Count,
  no_break_after: Set<Text>,
  no_break_before: Set<Text>,
}

pub type Hundredths = Decimal(2)
pub type Speed = Hundredths where 0 < it <= 1000  // in characters a second
pub type Count = Int where 1 <= it <= 1000

// Retiming tries every frame that these allow, so they're bounded, far above what a studio sets.
type DurationMs = Int where 0 <= it <= 60_000
type OffsetMs = Int where 0 <= it <= 10_000
type FrameCount = Int where 0 <= it <= 1000

// The file is an object with one of these for each language.
data Language is Json {
  no_break_after: List<Text> = [],
  no_break_before: List<Text> = [],
  ages: Map<Text, AgeGroup>,
}

data AgeGroup {
  characters_per_second: Speed,
  characters_per_line: Count,
  max_lines: Count,
  min_duration_ms: DurationMs,
  max_duration_ms: DurationMs,
  max_lead_ms: OffsetMs,
  max_uncaptioned_ms: OffsetMs,
  max_linger_ms: OffsetMs,
  min_gap_frames: FrameCount,
  cut_margin_frames: FrameCount,
  max_flicker_frames: FrameCount = 0,
}

pub data BadLimits { problem: Text }

pub fn read(file: Str, language_name: Str, age: Str, rate: Rate) -> Limits {
  languages = json.decode_strict<Map<Text, Language>>(file) catch e {
    fail BadLimits { problem: "{e}" }
  }

  language = languages.get(language_name) else fail BadLimits {
    problem: "there is no language \"{language_name}\", only: {languages.keys().join(", ")}",
  }

  group = language.ages.get(age) else fail BadLimits {
    problem: "{language_name} has no age group \"{age}\", only: {language.ages.keys().join(", ")}",
  }

  min_duration = max(rate.first_frame_from(group.min_duration_ms), 1)
  max_duration = rate.last_frame_by(group.max_duration_ms)
  if min_duration > max_duration {
    fail BadLimits {
      problem: "no whole number of frames is from min_duration_ms to max_duration_ms long",
    }
  }

  Limits {
    rate,
    speed: group.characters_per_second,
    min_duration,
    max_duration,
    max_lead_ms: group.max_lead_ms,
    max_uncaptioned: rate.last_frame_by(group.max_uncaptioned_ms),
    max_linger: rate.last_frame_by(group.max_linger_ms),
    min_gap: group.min_gap_frames,
    max_flicker: group.max_flicker_frames,
    cut_margin: group.cut_margin_frames,
    layout: Layout {
      characters_per_line: group.characters_per_line,
      max_lines: group.max_lines,
      no_break_after: read_list(language.no_break_after, "{language_name}'s no_break_after"),
      no_break_before: read_list(language.no_break_before, "{language_name}'s no_break_before"),
    },
  }
}

// Only the word on each side of a break is looked up, so an entry of several could never match.
fn read_list(entries: [Text], name: Str) -> Set<Text> {
  if entries.first_where(entry => unicode.words(entry).size > 1) is some(entry) {
    fail BadLimits { problem: "\"{entry}\" in {name} has a space in it, but an entry is one word" }
  }

  Set.of(entries.map(entry => word_lists.word_key(entry)))
}

// Characters divided by seconds is at most the reading speed, with the fractions multiplied out.
pub spec fn is_readable(limits: Limits, characters: Int, duration: Int) -> Bool {
  period_ms = if limits.rate.is_pulled_down { 1001 } else { 1000 }
  characters * 100 * 1000 * limits.rate.nominal <= limits.speed.units * duration * period_ms
}

// Returns the fewest characters that must go for the rest to be read in `duration` frames.
pub fn Limits.characters_to_cut(self, characters: Int, duration: Int) -> Int {
  claim result >= 0 and is_readable(self, characters - result, duration)
  claim result == 0 or not is_readable(self, characters - result + 1, duration)
  claim if duration >= 0 and characters >= 0 { result <= characters }

  readable = (@speed.units * duration * @rate.period_ms()).floor_div(100_000 * @rate.nominal)
  max(characters - readable, 0)
}

// Returns the fewest frames in which that many characters can be read.
pub fn Limits.frames_to_read(self, characters: Int) -> Int {
  claim is_readable(self, characters, result) and not is_readable(self, characters, result - 1)

  (characters * 100_000 * @rate.nominal).ceil_div(@speed.units * @rate.period_ms())
}
