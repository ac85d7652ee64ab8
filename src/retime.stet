// A plan's new timings. Each is proposed by a search, and a small proved check decides.

import ./episode { Cue, Episode }
import ./faults { Fault, Slot, excess }
import ./flickers
import ./frames { Span }
import ./limits { Limits }
import ./search

// Returns what retiming alone can do, with any flickers still open. That's a span for each caption,
// which is its present one unless it should move.
pub fn unclosed_timing(episode: Episode) -> List<Span> {
  claim moves_keep_the_rules(episode, result)
  claim makes_nothing_worse(episode, result)

  spans = search.best_timing(episode)
  if not is_safe(episode, spans) { panic("the search proposed a timing that breaks a rule") }
  spans
}

// Goes on from that timing to close its flickers. The result keeps the same rules, and leaves each
// fault needing what it did.
pub fn suggested_timing(episode: Episode, unclosed: [Span]) -> List<Span> {
  claim moves_keep_the_rules(episode, result)
  claim makes_nothing_worse(episode, result)
  claim leave_the_same_needs(episode, faults.slots(unclosed), faults.slots(result))
  claim flickers.only_closes(unclosed, result, episode.limits)
  claim flickers.takes_no_time_away(unclosed, result)

  spans = flickers.close(episode, unclosed)
  if not is_safe_closing(episode, unclosed, spans) { panic("closing the flickers broke a rule") }
  spans
}

// Returns the timing that the numbers of characters to cut are worked out from. It keeps the same
// rules as the unclosed one, except that it may leave a caption less time to be read in.
pub fn timing_with_fewer_words(episode: Episode, unclosed: [Span]) -> List<Span> {
  claim moves_keep_the_rules(episode, result)
  claim costs_only_words(episode, faults.slots(unclosed), faults.slots(result))

  spans = search.best_timing_with_fewer_words(episode, unclosed)
  if not is_safe_with_fewer_words(episode, unclosed, spans) {
    panic("the search proposed a timing for fewer words that breaks a rule")
  }

  spans
}

// Every new timing keeps these. The last says that each caption still has the same speech.
pub spec fn moves_keep_the_rules(episode: Episode, spans: [Span]) -> Bool {
  spans.size == episode.cues.size
    and moves_overlap_nothing(episode.cues, spans)
    and moves_keep_the_lead(episode.cues, spans, episode.limits)
    and episode.matching.is_same_at(spans, episode.limits)
}

// A retimed caption is shown for at least a frame, and never along with any other caption.
spec fn moves_overlap_nothing(cues: [Cue], spans: [Span]) -> Bool {
  every later in 0..spans.size {
    is_moved = spans[later] != cues[later].caption.span
    (not is_moved or spans[later].start < spans[later].end) and every earlier in 0..later {
      if is_moved or spans[earlier] != cues[earlier].caption.span {
        spans[earlier].end <= spans[later].start
      }
    }
  }
}

// This is about the time that's written for the start, and the speech's own time in milliseconds.
spec fn moves_keep_the_lead(cues: [Cue], spans: [Span], limits: Limits) -> Bool {
  every at in 0..spans.size {
    if spans[at] != cues[at].caption.span and cues[at].speech_start_ms is some(spoken_ms) {
      spoken_ms - limits.rate.time_of(spans[at].start) <= limits.max_lead_ms
    }
  }
}

fn is_safe(episode: Episode, spans: [Span]) -> Bool {
  are_moves_allowed(episode, spans) and makes_nothing_worse(episode, spans)
}

fn is_safe_closing(episode: Episode, unclosed: [Span], spans: [Span]) -> Bool {
  is_safe(episode, spans)
    and leave_the_same_needs(episode, faults.slots(unclosed), faults.slots(spans))
}

fn is_safe_with_fewer_words(episode: Episode, unclosed: [Span], spans: [Span]) -> Bool {
  are_moves_allowed(episode, spans)
    and costs_only_words(episode, faults.slots(unclosed), faults.slots(spans))
}

fn are_moves_allowed(episode: Episode, spans: [Span]) -> Bool {
  spans.size == episode.cues.size
    and are_moves_apart(episode.cues, spans)
    and are_moves_within_lead(episode.cues, spans, episode.limits)
    and episode.matching.is_same_at(spans, episode.limits)
}

fn are_moves_apart(cues: [Cue], spans: [Span]) -> Bool {
  require spans.size == cues.size
  claim if result { moves_overlap_nothing(cues, spans) }

  var latest_end = Int.min_value(), latest_moved_end = Int.min_value()
  for at, span in spans {
    invariant every earlier in 0..at {
      spans[earlier].end <= latest_end
        and (spans[earlier] == cues[earlier].caption.span or spans[earlier].end <= latest_moved_end)
    }

    if span.start < latest_moved_end { return false }
    if span != cues[at].caption.span {
      if span.start < latest_end or span.end <= span.start { return false }
      latest_moved_end = span.end
    }

    latest_end = max(latest_end, span.end)
  }

  true
}

fn are_moves_within_lead(cues: [Cue], spans: [Span], limits: Limits) -> Bool {
  require spans.size == cues.size
  claim if result { moves_keep_the_lead(cues, spans, limits) }

  for at, span in spans {
    if span != cues[at].caption.span and cues[at].speech_start_ms is some(spoken_ms) {
      if span.start < limits.rate.first_frame_from(spoken_ms - limits.max_lead_ms) { return false }
    }
  }

  true
}

pub fn makes_nothing_worse(episode: Episode, spans: [Span]) -> Bool {
  now = faults.slots(episode.spans())
  faults.slots(spans).all(slot => Fault.all.all(fault => {
    excess(episode, fault, slot) <= excess(episode, fault, now[slot.at])
  }))
}

pub fn leave_the_same_needs(episode: Episode, before: [Slot], after: [Slot]) -> Bool {
  after.all(slot => flickers.needs_the_same(episode, before[slot.at], slot))
}

// No fault gets worse, except that a caption may be more rushed if it keeps time for a character.
pub fn costs_only_words(episode: Episode, before: [Slot], after: [Slot]) -> Bool {
  after.all(slot => Fault.all.all(fault => {
    over = excess(episode, fault, slot)
    over <= excess(episode, fault, before[slot.at])
      or (fault is :rushed and over < episode.cues[slot.at].characters)
  }))
}
