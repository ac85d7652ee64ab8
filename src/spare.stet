// How much time a caption's neighbors could give up to it, with no fault of theirs getting worse
// and no third caption moving. The suggested timings may find more, by moving a whole run.

import ./episode { Episode }
import ./faults { Fault, Slot, excess }
import ./search

// `frames` is none for a caption that's several back, since it has to clear those between first.
pub data Offer { neighbor: Int, frames: Int? }

// Leaves out a neighbor that's further off than the caption's speech would let it stretch.
pub fn offers(episode: Episode, slots: [Slot], at: Int) -> List<Offer> {
  window = episode.cues[at].window
  gap = episode.limits.min_gap
  var found = List<Offer>()
  if slots[at].previous_end is some(end) and end + gap > window.earliest_start {
    neighbor = faults.last_to_leave(episode, slots[at])
    frames = if neighbor == at - 1 {
      some(by_leaving_sooner(episode, slots[neighbor]))
    } else {
      none
    }

    found.push(Offer { neighbor, frames })
  }

  if slots.get(at + 1) is some(next) and next.span.start - gap < window.latest_end {
    found.push(Offer {
      neighbor: next.at,
      frames: by_coming_later(episode, next, slots.get(at + 2)),
    })
  }

  found
}

fn by_leaving_sooner(episode: Episode, slot: Slot) -> Int {
  var most = 0
  for span in search.moves(episode, slot) {
    if keeps_gap(episode, slot, Slot { ..slot, span }) {
      most = max(most, slot.span.end - span.end)
    }
  }

  most
}

fn by_coming_later(episode: Episode, slot: Slot, after: Slot?) -> Int {
  var most = 0
  for span in search.moves(episode, slot) {
    if after is some(next)
        and not keeps_gap(episode, next, Slot { ..next, previous_end: span.end }) {
      continue
    }

    most = max(most, span.start - slot.span.start)
  }

  most
}

fn keeps_gap(episode: Episode, now: Slot, moved: Slot) -> Bool {
  Fault.all.all(fault => {
    allowed = if fault.is_forbidden { 0 } else { excess(episode, fault, now) }
    not fault.is_in_gap or excess(episode, fault, moved) <= allowed
  })
}
