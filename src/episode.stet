// All that's known about an episode, and when each caption's speech lets it come and go.

import ./cuts { Cuts }
import ./frames { Ms, Span }
import ./limits { Limits }
import ./matching { Matching }
import ./speech { Speech, Utterance }
import ./srt { Caption }
import ./wording

pub data Episode { cues: List<Cue>, matching: Matching, cuts: Cuts, limits: Limits }

// A caption, with what's been worked out about it.
pub data Cue {
  caption: Caption,
  characters: Int,
  speech_start_ms: Ms?,
  window: Window,
  follows_mid_speech: Bool,  // It carries on an utterance from the caption just before.
}

// The frames on which a caption may start and end. Each bound is itself allowed.
pub data Window { earliest_start: Int, latest_start: Int, earliest_end: Int, latest_end: Int }

// One of a caption's utterances, and whether it's the first and the last caption to have it. Some
// other caption, such as a sound's, may interrupt the ones that share it.
data Share {
  utterance: Utterance,
  opens: Bool,
  closes: Bool,
  resumes: Bool = false,    // This caption takes it up after an interruption.
  resumed_at: Int? = none,  // One follows this caption, and lasts until this frame.
}

// The captions have to be in the order that they appear.
pub fn Episode.new(captions: [Caption], speech: Speech, cuts: Cuts, limits: Limits) -> Episode {
  claim result.cues.size == captions.size and identical(result.limits, limits)
  claim every at, cue in result.cues {
    cue.caption == captions[at]
      and starts_with_speech(cue, result.matching.utterances_of[at], speech)
  }

  matching = Matching(captions, speech, limits)
  var cues = List<Cue>()
  for at, caption in captions {
    var shares = List<Share>()
    own = matching.utterances_of[at]
    for count, position in own {
      invariant if count > 0 {
        0 <= own[0] < speech.utterances.size
          and shares[0].utterance.start_ms == speech.utterances[own[0]].start_ms
      }

      owners = matching.captions_of[position]
      shares.push(Share(speech.utterances[position], owners, at, captions))
    }

    held_from = lead_on_talking_over(caption.span.start, own, speech, limits)
    cues.push(Cue {
      caption,
      characters: wording.characters_to_read(wording.visible_lines(caption.lines)),
      speech_start_ms: shares.first().map(share => share.utterance.start_ms),
      window: window(caption.span, shares, limits, held_from),
      follows_mid_speech: shares.any(share => not share.opens and not share.resumes),
    })
  }

  Episode { cues, matching, cuts, limits }
}

// `owners` has the positions of the utterance's captions, in order, and `at` is one of them.
fn Share.new(utterance: Utterance, owners: [Int], at: Int, captions: [Caption]) -> Share {
  turn = owners.partition_point(owner => owner < at)
  (previous, next) = (owners.get(turn - 1), owners.get(turn + 1))
  Share {
    utterance,
    opens: previous is none,
    closes: next is none,
    resumes: previous is some(owner) and owner < at - 1,
    resumed_at: if next is some(owner) and owner > at + 1 {
      captions[owner].span.start
    } else {
      none
    },
  }
}

// The lead is checked against this time, which is that of the caption's first utterance.
spec fn starts_with_speech(cue: Cue, own: [Int], speech: Speech) -> Bool {
  first = own.first() else return cue.speech_start_ms is none
  speech.utterances.get(first) is some(utterance) and cue.speech_start_ms == utterance.start_ms
}

pub fn Episode.spans(self) -> List<Span> { @cues.map(cue => cue.caption.span) }

// Where the speech times don't say when a caption's words begin or end, its present timing stands
// in for them. Such a caption is given no lead, since the subtitler may have used it already.
fn window(span: Span, shares: [Share], limits: Limits, held_from: Int = 0) -> Window {
  claim if shares.first() is some(first) {
    limits.rate.time_of(result.earliest_start) >= first.utterance.start_ms - limits.max_lead_ms
  }

  claim if shares.is_empty() or shares.any(share => not share.opens) {
    result.earliest_start >= span.start
  }

  first = shares.first() else return Window {
    earliest_start: span.start,
    latest_start: span.start + limits.max_uncaptioned,
    earliest_end: 0,
    latest_end: latest_end(span.start, span.end, limits),
  }

  lead_in = first_frame_in_lead(first.utterance, limits)
  opens_all = shares.all(share => share.opens)
  words_start = max(first.utterance.span.start, if opens_all { 0 } else { span.start })
  var must_show_from = words_start, must_show_until = 0, words_end = 0
  for share in shares {
    spoken = share.utterance.span
    if share.opens { must_show_from = min(must_show_from, spoken.start) }
    if share.closes { must_show_until = max(must_show_until, spoken.end) }
    if share.resumed_at is some(frame) { must_show_until = max(must_show_until, frame) }
    words_end = max(words_end, if share.closes { spoken.end } else { span.end })
  }

  // The caption before an interruption is held to this one's present start, so that can't be later.
  var due = must_show_from + limits.max_uncaptioned
  if shares.any(share => share.resumes) { due = min(due, span.start) }

  Window {
    earliest_start: max(lead_in, if opens_all { held_from } else { span.start }),
    latest_start: max(due, lead_in),
    earliest_end: must_show_until - limits.max_uncaptioned,
    latest_end: latest_end(words_start, words_end, limits),
  }
}

// Even the briefest word may stay for the minimum duration, if a file can hold that time.
fn latest_end(words_start: Int, words_end: Int, limits: Limits) -> Int {
  wanted = max(words_end + limits.max_linger, words_start + limits.min_duration)
  min(wanted, limits.rate.last_frame())
}

// Where another line talks over a caption's speech, the words may be that line's. So a caption that
// starts nearer to it can't be moved ahead of its lead, or further ahead. Returns that bound, or 0.
fn lead_on_talking_over(start: Int, own: [Int], speech: Speech, limits: Limits) -> Int {
  first_lead = first_frame_in_lead(speech.utterances[own.first() else return 0], limits)
  var held_from = 0
  for position in own {
    for other in speech.utterances[position + 1..] {
      lead = first_frame_in_lead(other, limits)
      is_nearer = lead - start <= start - first_lead
      if other.span.start >= speech.utterances[position].span.end or not is_nearer { break }
      held_from = max(held_from, min(lead, start))
    }
  }

  held_from
}

pub fn first_frame_in_lead(utterance: Utterance, limits: Limits) -> Int {
  max(limits.rate.first_frame_from(utterance.start_ms - limits.max_lead_ms), 0)
}
