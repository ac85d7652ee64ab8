// The faults that a caption's timing can have, and how bad each is.

import ./episode { Episode }
import ./frames { Span }
import ./limits { is_readable }

// A fault in the gap between two captions belongs to the later one. A retimed caption never has a
// fault that's forbidden, even if it had it before.
pub table Fault   | is_in_gap: Bool | is_forbidden: Bool {
  overlap         | true            | true
  tight_gap       | true            | false
  gap_in_speech   | true            | false
  early           | false           | true
  late            | false           | false
  leaves_early    | false           | false
  lingers         | false           | false
  starts_near_cut | false           | false
  ends_near_cut   | false           | false
  too_short       | false           | false
  too_long        | false           | false
  rushed          | false           | false
}

// A caption's place in a timing of the whole episode. `previous_end` is the latest end of any
// caption before it, and is none for the first.
pub data Slot { at: Int, span: Span, previous_end: Int? }

pub fn slots(spans: [Span]) -> List<Slot> {
  claim are_slots_of(result, spans)

  var placed = List<Slot>(), previous_end: Int? = none
  for at, span in spans {
    invariant are_slots_of(placed, spans[..at]) and is_latest_end(previous_end, spans, at)

    placed.push(Slot { at, span, previous_end })
    previous_end = max(previous_end else span.end, span.end)
  }

  placed
}

pub fn spans_of(timing: [Slot]) -> List<Span> { timing.map(slot => slot.span) }

pub spec fn are_slots_of(placed: [Slot], spans: [Span]) -> Bool {
  placed.size == spans.size and every at in 0..spans.size {
    placed[at].at == at
      and placed[at].span == spans[at]
      and is_latest_end(placed[at].previous_end, spans, at)
  }
}

pub spec fn is_latest_end(end: Int?, spans: [Span], count: Int) -> Bool {
  end == spans.first_items(count).map(span => span.end).max()
}

// Returns the frames since the screen was last cleared, which is negative in an overlap.
pub fn Slot.gap(self) -> Int? { @span.start - try @previous_end }

// Returns the position of the caption that a present gap is measured from. It may be several back.
pub fn last_to_leave(episode: Episode, slot: Slot) -> Int {
  episode.cues[..slot.at].find_last_where(cue => cue.caption.span.end == slot.previous_end)
    else panic("a caption with a gap follows another")
}

// Returns how far a caption is past the limit, or 0 if it doesn't have this fault. That's in
// characters for a rushed caption, 1 for one that's near a cut, and otherwise in frames.
pub fn excess(episode: Episode, fault: Fault, slot: Slot) -> Int {
  claim result >= 0
  claim if fault is :rushed {
    (result == 0) == is_readable(
      episode.limits,
      episode.cues[slot.at].characters,
      slot.span.end - slot.span.start,
    )
  }

  Episode { cues, cuts, limits, .. } = episode
  cue = cues[slot.at]
  span = slot.span
  over = match fault {
    :overlap => -(slot.gap() else return 0)
    :tight_gap => if slot.gap() is some(gap) and gap >= 0 { limits.min_gap - gap } else { 0 }
    :gap_in_speech if not cue.follows_mid_speech => 0
    :gap_in_speech => (slot.gap() else return 0) - max(limits.max_uncaptioned, limits.min_gap)
    :early => cue.window.earliest_start - span.start
    :late => span.start - cue.window.latest_start
    :leaves_early => cue.window.earliest_end - span.end
    :lingers => span.end - cue.window.latest_end
    :starts_near_cut => if cuts.too_near_start(span.start, limits) is none { 0 } else { 1 }
    :ends_near_cut => if cuts.too_near_end(span.end, limits) is none { 0 } else { 1 }
    :too_short => limits.min_duration - span.length()
    :too_long => span.length() - limits.max_duration
    :rushed => limits.characters_to_cut(cue.characters, span.length())
  }

  max(over, 0)
}
