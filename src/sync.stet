// Puts captions that were timed to another edit back on their speech. The search proposes the
// shifts, and a small proved check decides.

import ./episode { Cue, Episode }
import ./frames { Span }
import ./limits { Limits }
import ./sync_costs
import ./sync_search
import ./srt { Caption }

pub type Sync {
  pub readonly episode: read Episode,
  pub readonly shifts: List<Int?>,  // for each caption, in frames, or none if it has no room
}
  claim @shifts.size == @episode.cues.size

pub fn Sync.new(episode: Episode) -> Sync {
  claim identical(result.episode, episode)

  Sync { episode, shifts: sync_search.cheapest(episode, sync_costs.max_shift(episode.limits.rate)) }
}

pub fn Sync.is_in_place(self) -> Bool {
  claim result == every at in 0..@episode.cues.size { @shifts[at] is some(0) }

  @shifts.all(shift => shift == 0)
}

pub fn Sync.has_room(self) -> Bool {
  claim result == every at in 0..@episode.cues.size { @shifts[at] is not none }

  not @shifts.has(none)
}

// Returns the episode that a file with the shifted times would give.
pub fn Sync.shifted(self) -> Episode {
  require @has_room()
  claim identical(result.limits, @episode.limits)
  claim result.cues.size == @shifts.size
  claim every at, cue in result.cues {
    was = @episode.cues[at].caption
    cue.caption.number == was.number
      and cue.caption.lines == was.lines
      and cue.caption.position == was.position
      and @shifts[at] is some(shift)
      and cue.caption.span.start == was.span.start + shift
      and cue.caption.span.end == was.span.end + shift
      and cue.caption.span.start >= 0
      and @episode.limits.rate.time_of(cue.caption.span.end) < frames.time_limit_ms
  }

  claim every later, cue in result.cues {
    every earlier in 0..later {
      is_unharmed(
        (@episode.cues[earlier].caption.span, @episode.cues[later].caption.span),
        (result.cues[earlier].caption.span, cue.caption.span),
        @episode.limits.min_gap,
      )
    }
  }

  Episode { cues, matching, cuts, limits } = @episode
  shifts = @shifts.map(shift => shift else panic("every caption has room"))
  if not is_safe(cues, shifts, limits) { panic("the search proposed a sync that breaks a rule") }
  captions = List.filled_by(cues.size, at => {
    Caption { ..cues[at].caption, span: cues[at].caption.span.shifted(shifts[at]) }
  })

  Episode(captions, matching.speech, cuts, limits)
}

// Two captions keep their order, and any overlap or tight gap between them was there, and as bad.
// The conditions hold of whatever is read from the files.
spec fn is_unharmed(before: (Span, Span), after: (Span, Span), min_gap: Int) -> Bool {
  after.1.start - after.0.end >= min(before.1.start - before.0.end, min_gap)
    and if min_gap >= 0 and before.0.start < before.0.end and is_in_order(before.0, before.1) {
      is_in_order(after.0, after.1)
    }
}

spec fn is_in_order(first: Span, second: Span) -> Bool {
  first.start < second.start or (first.start == second.start and first.end <= second.end)
}

// Tells whether a file can hold the times, and each stretch starts clear of all the earlier ones.
fn is_safe(cues: [Cue], shifts: [Int], limits: Limits) -> Bool {
  require shifts.size == cues.size
  claim if result {
    every at in 0..cues.size { is_clear(cues, shifts, at, limits) }
  }

  var stretch_from = 0, free_from = 0
  for at, cue in cues {
    invariant 0 <= stretch_from <= free_from
    invariant every earlier in 0..at {
      clear_at = cues[earlier].caption.span.end + shifts[earlier] + limits.min_gap
      clear_at <= free_from and (shifts[earlier] == shifts[at - 1] or clear_at <= stretch_from)
    }

    span = cue.caption.span.shifted(shifts[at])
    if shifts.get(at - 1) != shifts[at] { stretch_from = free_from }
    if span.start < stretch_from or span.end > limits.rate.last_frame() { return false }
    free_from = max(free_from, span.end + limits.min_gap)
  }

  true
}

spec fn is_clear(cues: [Cue], shifts: [Int], at: Int, limits: Limits) -> Bool {
  start = cues[at].caption.span.start + shifts[at]
  start >= 0
    and cues[at].caption.span.end + shifts[at] <= limits.rate.last_frame()
    and every earlier in 0..at {
      shifts[earlier] == shifts[at]
        or cues[earlier].caption.span.end + shifts[earlier] + limits.min_gap <= start
    }
}
