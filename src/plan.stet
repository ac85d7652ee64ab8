// Decides what each timing fault needs: only retiming, fewer words, or an editor.

import ./episode { Episode }
import ./faults { Fault, Slot, excess }
import ./retime
import ./srt { Caption }

pub type Plan {
  episode: read Episode,
  pub readonly present: List<Slot>,
  pub readonly suggested: List<Slot>,         // what retiming alone can do
  pub readonly with_fewer_words: List<Slot>,  // what it could do once characters had been cut
}

pub type Remedy = retime | shorten(List<Trim>) | edit_by_hand

// The number of characters that have to go from the caption at a position.
pub data Trim { at: Int, characters: Int }

pub fn Plan.new(episode: Episode) -> Plan {
  suggested = retime.suggest(episode)
  Plan {
    episode,
    present: faults.slots(episode.spans()),
    suggested: faults.slots(suggested),
    with_fewer_words: faults.slots(retime.suggest_with_fewer_words(episode, suggested)),
  }
}

// Returns the captions with the suggested timings, and their text as it was.
pub fn Plan.retimed_captions(self) -> List<Caption> {
  @suggested.map(slot => Caption { ..@episode.cues[slot.at].caption, span: slot.span })
}

pub fn Plan.remedy(self, fault: Fault, at: Int) -> Remedy {
  claim (result is :retime) == (excess(@episode, fault, @suggested[at]) == 0)

  if excess(@episode, fault, @suggested[at]) == 0 { return :retime }
  if fault is :rushed {
    trim = @trim(at)
    return if trim.characters < @episode.cues[at].characters {
      :shorten([trim])
    } else {
      :edit_by_hand
    }
  }

  if excess(@episode, fault, @with_fewer_words[at]) > 0 { return :edit_by_hand }
  :shorten(@trims_around(at))
}

// A caption has one number of characters to lose, whichever of the faults asks for it.
fn Plan.trim(self, at: Int) -> Trim {
  characters =
    max(excess(@episode, :rushed, @suggested[at]), excess(@episode, :rushed, @with_fewer_words[at]))
  Trim { at, characters }
}

// Returns what has to go before a caption, and the neighbors that move with it, can be moved.
fn Plan.trims_around(self, at: Int) -> List<Trim> {
  var first = at, last = at
  while @moves_with_previous(first) { first -= 1 }
  while last + 1 < @suggested.size and @moves_with_previous(last + 1) { last += 1 }

  var trims = List<Trim>()
  for member in first..=last {
    trim = @trim(member)
    if trim.characters > excess(@episode, :rushed, @suggested[member]) { trims.push(trim) }
  }

  trims
}

// Two captions are independent if their gap is sound whichever of the two timings each one takes.
fn Plan.moves_with_previous(self, at: Int) -> Bool {
  timings = [@suggested[at], @with_fewer_words[at]]
  timings.any(own => timings.any(other => {
    mixed = Slot { ..own, previous_end: other.previous_end }
    Fault.all.any(fault => fault.is_in_gap and excess(@episode, fault, mixed) > 0)
  }))
}
