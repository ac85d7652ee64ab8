// Decides what each timing fault needs: only retiming, fewer words, or an editor.

import ./episode { Episode }
import ./faults { Fault, Slot, excess, spans_of }
import ./flickers
import ./limits { is_readable }
import ./retime
import ./srt { Caption }

// Four timings of an episode, each with a slot for every caption. A flicker isn't a finding, so
// what each fault needs is decided by the unclosed timing.
pub type Plan {
  pub readonly episode: read Episode,
  pub readonly present: List<Slot>,           // the times in the file
  unclosed: List<Slot>,                       // what retiming alone can do, with its flickers open
  pub readonly suggested: List<Slot>,         // the same, with its flickers closed
  pub readonly with_fewer_words: List<Slot>,  // what retiming could do once characters had been cut
}
  // Whoever reads a plan gets the timings that were checked.
  claim @suggested.size == @episode.cues.size
  claim @unclosed.size == @suggested.size and @with_fewer_words.size == @suggested.size
  claim faults.are_slots_of(@present, @episode.cues.map(cue => cue.caption.span))
  claim faults.are_slots_of(@unclosed, spans_of(@unclosed))
  claim faults.are_slots_of(@suggested, spans_of(@suggested))
  claim every at, slot in @with_fewer_words { slot.at == at }
  claim retime.moves_keep_the_rules(@episode, spans_of(@suggested))
  claim retime.makes_nothing_worse(@episode, spans_of(@suggested))
  claim retime.makes_nothing_worse(@episode, spans_of(@unclosed))
  claim retime.leave_the_same_needs(@episode, @unclosed, @suggested)
  claim retime.costs_only_words(@episode, @unclosed, @with_fewer_words)

pub type Remedy = retime | shorten(List<Trim>) | edit_by_hand | free_it_first

// The number of characters that have to go from the caption at a position.
pub data Trim { at: Int, characters: Int }

pub fn Plan.new(episode: Episode) -> Plan {
  claim identical(result.episode, episode)
  claim spans_of(result.unclosed) == retime.unclosed_timing(episode)
  claim flickers.only_closes(spans_of(result.unclosed), spans_of(result.suggested), episode.limits)
  claim flickers.takes_no_time_away(spans_of(result.unclosed), spans_of(result.suggested))

  unclosed = retime.unclosed_timing(episode)
  Plan {
    episode,
    present: faults.slots(episode.spans()),
    unclosed: faults.slots(unclosed),
    suggested: faults.slots(retime.suggested_timing(episode, unclosed)),
    with_fewer_words: faults.slots(retime.timing_with_fewer_words(episode, unclosed)),
  }
}

// Returns the captions with the suggested timings, and their text as it was.
pub fn Plan.retimed_captions(self) -> List<Caption> {
  claim result.size == @suggested.size and every at, caption in result {
    original = @episode.cues[at].caption
    caption.span == @suggested[at].span
      and caption.number == original.number
      and caption.lines == original.lines
      and caption.position == original.position
  }

  @suggested.map(slot => Caption { ..@episode.cues[slot.at].caption, span: slot.span })
}

pub fn Plan.remedy(self, fault: Fault, at: Int) -> Remedy {
  claim (result is :retime) == (excess(@episode, fault, @suggested[at]) == 0)
  claim if result is :shorten(trims) {
    (every trim in trims { @is_just_enough(trim) })
      and if fault is :rushed {
        trims is [only] and only.at == at
      } else {
        excess(@episode, fault, @with_fewer_words[at]) == 0
      }
  }

  // An editor is asked only where cutting can't mend it, or the caption is stuck.
  claim if result is :edit_by_hand and fault is :rushed {
    shown = min(@suggested[at].span.length(), @with_fewer_words[at].span.length())
    not is_readable(@episode.limits, 1, shown)
  }

  claim if result is :edit_by_hand | :free_it_first and fault is not :rushed {
    excess(@episode, fault, @with_fewer_words[at]) > 0
  }

  claim if result is :free_it_first { @is_stuck(at) }

  if excess(@episode, fault, @unclosed[at]) == 0 { return :retime }
  is_left = excess(@episode, fault, @with_fewer_words[at]) > 0
  if is_left and not fault.is_forbidden and @is_stuck(at) { return :free_it_first }
  if fault is :rushed {
    trim = @trim(at)
    return if trim.characters < @episode.cues[at].characters {
      :shorten([trim])
    } else {
      :edit_by_hand
    }
  }

  if is_left { :edit_by_hand } else { :shorten(@trims_around(at)) }
}

// A caption that keeps an overlap or an early start is never moved, so the plan can't tell what
// retiming would do for its other faults.
fn Plan.is_stuck(self, at: Int) -> Bool {
  slot = @with_fewer_words[at]
  Fault.all.any(fault => fault.is_forbidden and excess(@episode, fault, slot) > 0)
    or (@with_fewer_words.get(at + 1) is some(next) and next.span.start < slot.span.end)
}

// Some of the caption is left, and can be read in both timings. With one more character it
// couldn't.
spec fn Plan.is_just_enough(self, trim: Trim) -> Bool {
  if not (0 <= trim.at < @suggested.size) { return false }
  left = @episode.cues[trim.at].characters - trim.characters
  (suggested, shortened) = (@suggested[trim.at].span, @with_fewer_words[trim.at].span)
  shown = min(suggested.end - suggested.start, shortened.end - shortened.start)
  trim.characters > 0
    and left > 0
    and is_readable(@episode.limits, left, shown)
    and not is_readable(@episode.limits, left + 1, shown)
}

// A caption has one number of characters to lose, whichever of the faults asks for it.
fn Plan.trim(self, at: Int) -> Trim {
  claim result.at == at
  claim if 0 < result.characters < @episode.cues[at].characters { @is_just_enough(result) }

  characters =
    max(excess(@episode, :rushed, @unclosed[at]), excess(@episode, :rushed, @with_fewer_words[at]))
  prove excess(@episode, :rushed, @unclosed[at]) == excess(@episode, :rushed, @suggested[at])
  Trim { at, characters }
}

// Returns what has to go before a caption, and the neighbors that move with it, can be moved.
fn Plan.trims_around(self, at: Int) -> List<Trim> {
  claim every trim in result { @is_just_enough(trim) }

  var trims = List<Trim>()
  for member in @moving_with(at) {
    trim = @trim(member)
    if trim.characters > excess(@episode, :rushed, @unclosed[member]) { trims.push(trim) }
  }

  trims
}

// Returns, in order, a caption and all that have to take the timing for fewer words along with it.
fn Plan.moving_with(self, at: Int) -> List<Int> {
  var members = Set<Int>(), waiting: List<Int> = [at]
  while waiting.pop() is some(member) {
    if not members.add(member) { continue }
    if @moves_with_previous(member) { waiting.push(member - 1) }
    if member + 1 < @suggested.size and @moves_with_previous(member + 1) {
      waiting.push(member + 1)
    }

    span = @with_fewer_words[member].span
    waiting.append(@episode.matching.clashes(member, span, other => @unclosed[other].span))
  }

  members.keys().sorted()
}

// Two captions are independent if their gap is sound whichever of the two timings each one takes.
fn Plan.moves_with_previous(self, at: Int) -> Bool {
  timings = [@unclosed[at], @with_fewer_words[at]]
  timings.any(own => timings.any(other => {
    mixed = Slot { ..own, previous_end: other.previous_end }
    Fault.all.any(fault => fault.is_in_gap and excess(@episode, fault, mixed) > 0)
  }))
}
