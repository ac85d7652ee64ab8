// A very short blank between two captions flickers. It's closed by keeping the earlier caption on
// screen, unless that would break a rule of retiming or make a finding untrue.

import ./episode { Episode }
import ./faults { Fault, Slot, excess }
import ./frames { Span }
import ./limits { Limits }

// Returns the timing with as many of its flickers closed as can be.
pub fn close(episode: Episode, timing: [Span]) -> List<Span> {
  claim only_closes(timing, result, episode.limits)
  claim takes_no_time_away(timing, result)
  claim if episode.limits.max_flicker <= episode.limits.min_gap { result == timing }

  var spans = copy timing, waiting = closings(episode, timing)

  // A caption that stays longer may get a firm hold on its speech, and so free a neighbor to stay
  // longer too. That mustn't be left for a second round of --retimed.
  while not waiting.is_empty() {
    invariant every closed in waiting { is_closing(timing, closed.at, closed.span, episode.limits) }

    matching = episode.matching.afresh_at(spans, episode.limits)
    ready = waiting.filter(closed => matching.survives_move(closed.at, closed.span))
    if ready.is_empty() { break }
    for closed in ready { spans[closed.at] = closed.span }
    waiting.retain(closed => spans[closed.at] != closed.span)
  }

  spans
}

// Each caption is as it was, or else stays until the minimum gap before the next, after a flicker.
pub spec fn only_closes(before: [Span], after: [Span], limits: Limits) -> Bool {
  after.size == before.size and every at in 0..before.size {
    after[at] == before[at] or is_closing(before, at, after[at], limits)
  }
}

spec fn is_closing(before: [Span], at: Int, span: Span, limits: Limits) -> Bool {
  0 <= at < before.size - 1
    and limits.min_gap < before[at + 1].start - before[at].end <= limits.max_flicker
    and span.start == before[at].start
    and span.end == before[at + 1].start - limits.min_gap
}

// No start moves, and no caption is shortened.
pub spec fn takes_no_time_away(before: [Span], after: [Span]) -> Bool {
  after.size == before.size and every at in 0..before.size {
    after[at].start == before[at].start and after[at].end >= before[at].end
  }
}

// Returns the slot that each caption before a flicker would have, if the faults allow it.
fn closings(episode: Episode, timing: [Span]) -> List<Slot> {
  claim every closed in result { is_closing(timing, closed.at, closed.span, episode.limits) }

  limits = episode.limits
  (present, slots) = (faults.slots(episode.spans()), faults.slots(timing))
  var found = List<Slot>()
  for at in 1..slots.size {
    (slot, next) = (slots[at - 1], slots[at])
    if not (limits.min_gap < next.span.start - slot.span.end <= limits.max_flicker) { continue }
    end = next.span.start - limits.min_gap
    closed = Slot { ..slot, span: Span { ..slot.span, end } }
    is_allowed = may_move_to(episode, closed)
      and keeps_findings(episode, present[at - 1], slot, closed)
      and keeps_findings(episode, present[at], next, Slot { ..next, previous_end: end })
    if is_allowed { found.push(closed) }
  }

  found
}

// A caption whose end is moved can't have these faults, even if it had them before.
fn may_move_to(episode: Episode, closed: Slot) -> Bool {
  Fault.all.all(fault => {
    not (fault.is_forbidden or fault is :ends_near_cut) or excess(episode, fault, closed) == 0
  })
}

// No fault is worse than in the file, and each still needs what it did before the closing.
fn keeps_findings(episode: Episode, present: Slot, unclosed: Slot, closed: Slot) -> Bool {
  Fault.all.all(fault => excess(episode, fault, closed) <= excess(episode, fault, present))
    and needs_the_same(episode, unclosed, closed)
}

// Tells whether two slots leave a caption the same faults, and as many characters too many.
pub fn needs_the_same(episode: Episode, one: Slot, other: Slot) -> Bool {
  excess(episode, :rushed, one) == excess(episode, :rushed, other)
    and Fault.all.all(
      fault => (excess(episode, fault, one) == 0) == (excess(episode, fault, other) == 0)
    )
}
