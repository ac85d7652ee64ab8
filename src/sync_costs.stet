// What a sync costs, in frames. A second is the frame rate rounded, and its fractions round down.

import ./episode { Episode, first_frame_in_lead }
import ./frames { Rate }

// A field counts only if those above it are equal.
pub data Cost { frames: Int = 0, without_room: Int = 0, frames_shifted: Int = 0 }

pub Cost is Ordered

pub fn Cost.plus(self, other: Cost) -> Cost {
  Cost {
    frames: @frames + other.frames,
    without_room: @without_room + other.without_room,
    frames_shifted: @frames_shifted + other.frames_shifted,
  }
}

// Returns how many frames a caption may be shifted by, either way.
pub fn max_shift(rate: Rate) -> Int { 60 * rate.nominal }

pub fn of_stretch(rate: Rate) -> Cost { Cost { frames: 5 * rate.nominal } }

pub fn of_no_room(captions: Int, rate: Rate) -> Cost {
  Cost { frames: captions * (rate.nominal + rate.nominal / 4), without_room: captions }
}

// Passes `add` every shift up to `reach`, in order, with what it costs the caption at a position.
pub fn each_shift(episode: Episode, at: Int, reach: Int, add: fn(Int, Cost)) {
  rate = episode.limits.rate
  utterances = episode.matching.speech.utterances
  start = episode.cues[at].caption.span.start
  is_sound = episode.matching.is_sound[at]
  is_waived_in_place = is_sound or starts_with_any_speech(episode, start)

  // This is the first utterance that starts on or after the shifted start.
  var next = utterances.partition_point(utterance => utterance.span.start < start - reach)
  for shift in -reach..=reach {
    frame = start + shift
    while next < utterances.size and utterances[next].span.start < frame { next += 1 }
    var distance = rate.nominal
    if utterances.get(next) is some(after) { distance = min(distance, after.span.start - frame) }
    if utterances.get(next - 1) is some(before) {
      distance = min(distance, frame - before.span.start)
    }

    frames = if shift == 0 {
      if is_waived_in_place { 0 } else { distance }
    } else {
      rate.nominal / 8 + if is_sound { 0 } else { distance }
    }

    add(shift, Cost { frames, frames_shifted: shift.abs() })
  }
}

// Tells whether a caption that starts on this frame is neither early nor late for some utterance.
fn starts_with_any_speech(episode: Episode, start: Int) -> Bool {
  utterances = episode.matching.speech.utterances
  limits = episode.limits
  missed =
    utterances.partition_point(utterance => utterance.span.start + limits.max_uncaptioned < start)
  utterances.get(missed) is some(next) and first_frame_in_lead(next, limits) <= start
}
