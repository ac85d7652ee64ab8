// A very short blank between two captions flickers. It's closed by keeping the earlier caption on
// screen, unless that would break a rule of retiming or make a finding untrue.

import ./episode { Episode }
import ./faults { Fault, Slot, excess }
import ./frames { Span }

// Returns the timing with as many of its flickers closed as can be.
pub fn close(episode: Episode, timing: [Span]) -> List<Span> {
  var spans = copy timing, waiting = closings(episode, timing)

  // A caption that stays longer may get a firm hold on its speech, and so free a neighbor to stay
  // longer too. That mustn't be left for a second round of --retimed.
  while not waiting.is_empty() {
    matching = episode.matching.afresh_at(spans, episode.limits)
    ready = waiting.filter(closed => matching.survives_move(closed.at, closed.span))
    if ready.is_empty() { break }
    for closed in ready { spans[closed.at] = closed.span }
    waiting.retain(closed => spans[closed.at] != closed.span)
  }

  spans
}

// Returns the slot that each caption before a flicker would have, if the faults allow it.
fn closings(episode: Episode, timing: [Span]) -> List<Slot> {
  limits = episode.limits
  (present, slots) = (faults.slots(episode.spans()), faults.slots(timing))
  var found = List<Slot>()
  for at in 1..slots.size {
    (slot, next) = (slots[at - 1], slots[at])
    if not (limits.min_gap < next.span.start - slot.span.end <= limits.max_flicker) { continue }
    end = next.span.start - limits.min_gap
    closed = Slot { ..slot, span: Span { ..slot.span, end } }
    is_allowed = may_move_to(episode, closed)
      and keeps_findings(episode, present[at - 1], slot, closed)
      and keeps_findings(episode, present[at], next, Slot { ..next, previous_end: end })
    if is_allowed { found.push(closed) }
  }

  found
}

// A caption whose end is moved can't have these faults, even if it had them before.
fn may_move_to(episode: Episode, closed: Slot) -> Bool {
  Fault.all.all(fault => {
    not (fault.is_forbidden or fault is :ends_near_cut) or excess(episode, fault, closed) == 0
  })
}

// No fault is worse than in the file, and each still needs what it did before the closing.
fn keeps_findings(episode: Episode, present: Slot, unclosed: Slot, closed: Slot) -> Bool {
  Fault.all.all(fault => excess(episode, fault, closed) <= excess(episode, fault, present))
    and needs_the_same(episode, unclosed, closed)
}

// Tells whether two slots leave a caption the same faults, and as many characters too many.
pub fn needs_the_same(episode: Episode, one: Slot, other: Slot) -> Bool {
  excess(episode, :rushed, one) == excess(episode, :rushed, other)
    and Fault.all.all(
      fault => (excess(episode, fault, one) == 0) == (excess(episode, fault, other) == 0)
    )
}
