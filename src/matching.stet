// Works out, from the times alone, which speech each caption belongs to:
// 1. A caption takes the utterance that it overlaps most, unless it barely touches it. Several
//    captions may share a long utterance in this way.
// 2. An utterance that's left goes to a caption that covers most of it.
// 3. A caption that still has none takes the nearest one that's left, up to a second away.
// The first two are firm matches. A sound's caption takes no part, since it has no speech.

import ./frames { Span }
import ./limits { Limits }
import ./speech { Speech, Utterance }
import ./srt { Caption }
import ./wording

pub type Matching {
  pub readonly speech: Speech,
  pub readonly captions_of: List<List<Int>>,    // for each utterance, in order
  pub readonly utterances_of: List<List<Int>>,  // for each caption, in order
  pub readonly is_sound: List<Bool>,            // for each caption
  is_firm: List<Bool>,                          // for each utterance
  spans: List<Span>,                            // for each caption
  brief_overlap: Int,
  one_second: Int,
}

pub fn Matching.new(captions: [Caption], speech: Speech, limits: Limits) -> Matching {
  is_sound = captions.map(caption => wording.describes_sound(wording.visible_lines(caption.lines)))
  match_spans(captions.map(caption => caption.span), is_sound, speech, limits)
}

// Tells whether each caption would have the same speech if they were matched afresh at these times.
pub fn Matching.is_same_at(self, spans: [Span], limits: Limits) -> Bool {
  @afresh_at(spans, limits).utterances_of == @utterances_of
}

pub fn Matching.afresh_at(self, spans: [Span], limits: Limits) -> Matching {
  match_spans(spans, @is_sound, @speech, limits)
}

fn match_spans(spans: [Span], is_sound: [Bool], speech: Speech, limits: Limits) -> Matching {
  var matching = Matching {
    speech,
    captions_of: List.filled(speech.utterances.size, List<Int>()),
    utterances_of: List.filled(spans.size, List<Int>()),
    is_firm: [],
    is_sound,
    spans,
    brief_overlap: limits.max_uncaptioned,
    one_second: limits.rate.nominal,
  }

  for at in 0..spans.size { matching.take_main_utterance(at) }
  for at in 0..spans.size { matching.take_covered_utterances(at) }
  matching.is_firm = matching.captions_of.map(owners => not owners.is_empty())
  for at in 0..spans.size { matching.take_nearest_utterance(at) }
  matching
}

pub fn Matching.uncaptioned(self) -> List<Utterance> {
  var missed = List<Utterance>()
  for at, owners in @captions_of {
    if owners.is_empty() { missed.push(@speech.utterances[at]) }
  }

  missed
}

// Tells whether a caption could be moved to `span` with no help from the others. It has to be
// matched with the same speech, and take no more of the time of an utterance that has no caption.
pub fn Matching.survives_move(self, caption: Int, span: Span) -> Bool {
  @would_take(caption, span) is some([])
}

// The same for one caption after another, where they may help each other. An utterance is lost if
// its own caption is off it, and another comes near enough to take it. It's at risk from when the
// earlier of those two does its part. Returns those that are at risk once this caption is shown for
// `span`, or none if it can't be.
pub fn Matching.risks_after(self, caption: Int, span: Span, at_risk: [Int]) -> List<Int>? {
  var risks = copy at_risk
  for at in try @would_take(caption, span) {
    if @owner(at) > caption { risks.push_unique(at) } else if at_risk.has(at) { return none }
  }

  for at in @utterances_of[caption] {
    if @is_firm[at] { continue }
    if @overlaps_firmly(at, span) {
      risks.retain(other => other != at)
    } else if at_risk.has(at) {
      return none
    } else {
      risks.push(at)
    }
  }

  // Later captions have only the frames that follow this one, to reach speech or to take it.
  rest = Span { start: span.end, end: Int.max_value() }
  if risks.any(at => @owner(at) > caption and @overlap(at, rest) <= 0) { return none }
  risks.retain(at => @owner(at) > caption or @is_mostly_covered(at, rest))
  risks
}

// Returns the other captions that couldn't stay as `span_of` has them if this one were shown for
// `span`, since one of the two would take the other's speech. Both have to come from the search.
pub fn Matching.clashes(self, caption: Int, span: Span, span_of: fn(Int) -> Span) -> List<Int> {
  taken = @would_take(caption, span) else panic("the search allowed this span")
  var found =
    taken.filter(at => not @overlaps_firmly(at, span_of(@owner(at)))).map(at => @owner(at))
  for at in @utterances_of[caption] {
    is_left =
      not @is_firm[at] and @overlaps_firmly(at, span_of(caption)) and not @overlaps_firmly(at, span)
    if not is_left { continue }
    for other in 0..@spans.size {
      if @would_take(other, span_of(other)) is some(others) and others.has(at) { found.push(other) }
    }
  }

  found
}

// Returns the utterances that a caption at `span` would take from captions that have missed them,
// unless those were moved onto them. It's none if even that wouldn't make the move a fair one.
fn Matching.would_take(self, caption: Int, span: Span) -> List<Int>? {
  if @takes_uncaptioned_time(@spans[caption], span) { return none }
  if @is_sound[caption] { return [] }

  near = @speech.near(span, @one_second)
  taken = try match @main_utterance(near, span) {
    some(main) => @covered_besides_own(caption, main, near, span)
    none => @nearer_than_own(caption, near, span)
  }

  if taken.any(at => @captions_of[at].is_empty()) { none } else { taken }
}

// Returns what else step 2 would give a caption, or none if steps 1 and 2 wouldn't give it its own.
fn Matching.covered_besides_own(
  self,
  caption: Int,
  main: Int,
  near: [Int],
  span: Span,
) -> List<Int>? {
  own = @utterances_of[caption]
  keeps_own = own.has(main)
    and own.all(at => at == main or (@captions_of[at].size == 1 and @is_mostly_covered(at, span)))
  if not keeps_own { return none }
  near.filter(at => not own.has(at) and not @is_firm[at] and @is_mostly_covered(at, span))
}

// Returns what step 3 would give a caption sooner than its own speech, or none if it would never
// give it that. What an earlier caption took in that step is gone by its turn.
fn Matching.nearer_than_own(self, caption: Int, near: [Int], span: Span) -> List<Int>? {
  var left = near.filter(at => not @is_firm[at] and @captions_of[at].all(owner => owner >= caption))
  left.sort_by(at => -@overlap(at, span))
  if @utterances_of[caption].first() is some(own) { left.truncate(try left.find(own)) }
  left
}

// An utterance that was matched in step 3 has just one caption.
fn Matching.owner(self, utterance: Int) -> Int { @captions_of[utterance][0] }

// Only the frames that are gained are searched, since a caption may cover a great deal of speech.
fn Matching.takes_uncaptioned_time(self, before: Span, after: Span) -> Bool {
  gains = [
    Span { start: after.start, end: before.start },
    Span { start: before.end, end: after.end },
  ]
  gains.any(
    gain => gain.length() > 0 and @speech.near(gain, 0).any(at => {
      @captions_of[at].is_empty() and @overlap(at, after) > max(@overlap(at, before), 0)
    })
  )
}

fn Matching.take_main_utterance(edit self, caption: Int) {
  span = @spans[caption]
  if @main_utterance(@speech.near(span, 0), span) is some(at) { @link(caption, at) }
}

fn Matching.take_covered_utterances(edit self, caption: Int) {
  span = @spans[caption]
  for at in @speech.near(span, 0) {
    if @captions_of[at].is_empty() and @is_mostly_covered(at, span) { @link(caption, at) }
  }
}

fn Matching.take_nearest_utterance(edit self, caption: Int) {
  if not @utterances_of[caption].is_empty() { return }
  span = @spans[caption]
  left = @speech.near(span, @one_second).filter(at => @captions_of[at].is_empty())
  if left.min_by(at => -@overlap(at, span)) is some(at) { @link(caption, at) }
}

fn Matching.link(edit self, caption: Int, utterance: Int) {
  if @is_sound[caption] { return }
  @captions_of[utterance].push(caption)
  edit own = @utterances_of[caption]
  own.insert(own.partition_point(at => at < utterance), utterance)
}

fn Matching.main_utterance(self, near: [Int], span: Span) -> Int? {
  near.filter(at => @overlaps_firmly(at, span)).min_by(at => -@overlap(at, span))
}

fn Matching.overlaps_firmly(self, utterance: Int, span: Span) -> Bool {
  spoken = @speech.utterances[utterance].span
  overlap = spoken.overlap(span)
  overlap > @brief_overlap or 2 * overlap >= min(spoken.length(), span.length())
}

fn Matching.is_mostly_covered(self, utterance: Int, span: Span) -> Bool {
  2 * @overlap(utterance, span) > @speech.utterances[utterance].span.length()
}

fn Matching.overlap(self, utterance: Int, span: Span) -> Int {
  @speech.utterances[utterance].span.overlap(span)
}
