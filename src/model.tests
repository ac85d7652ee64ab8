// A slow, plain version of the rules in README.md and NOTES.md, for tests to judge the program by.
// It takes only types from the program. It mustn't call its code, or one slip would change both.
// It reads only the texts that samples.tests makes.

import ./faults { Fault }
import ./frames { Span }
import ./limits { Limits }
import ./samples { Inputs }
import ./srt { Caption }

// `speech_of` has the positions of each caption's utterances, in order.
pub data Model { inputs: Inputs, speech_of: List<List<Int>> }

pub fn Model.new(inputs: Inputs) -> Model { Model { inputs, speech_of: match_speech(inputs) } }

fn match_speech(inputs: Inputs) -> List<List<Int>> {
  heard = inputs.speech.map(utterance => utterance.span)
  positions = List.filled_by(heard.size, at => at)
  var speech_of = List.filled(inputs.captions.size, List<Int>())
  for step in [Step.main, :covered, :nearest] {
    for at, caption in inputs.captions {
      if is_sound(caption) { continue }
      shown = caption.span
      left = positions.filter(other => speech_of.all(own => not own.has(other)))
      found = match step {
        :main => closest(
          shown,
          heard,
          positions.filter(other => is_firm(shown, heard[other], inputs.limits)),
        )
        :covered => left.filter(other => 2 * in_common(shown, heard[other]) > length(heard[other]))
        :nearest => closest(shown, heard, left.filter(other => {
          speech_of[at].is_empty() and -in_common(shown, heard[other]) <= inputs.limits.rate.nominal
        }))
      }

      speech_of[at] = (speech_of[at] + found).sorted()
    }
  }

  speech_of
}

type Step = main | covered | nearest

fn is_sound(caption: Caption) -> Bool { caption.lines[0].starts_with("[") }

fn is_firm(shown: Span, heard: Span, limits: Limits) -> Bool {
  common = in_common(shown, heard)
  common > limits.max_uncaptioned or 2 * common >= length(shown) or 2 * common >= length(heard)
}

// Returns a list of the first of the closest candidates, or an empty one.
fn closest(shown: Span, heard: [Span], candidates: [Int]) -> List<Int> {
  copy candidates.sorted_by(at => -in_common(shown, heard[at])).first_items(1)
}

fn length(span: Span) -> Int { span.end - span.start }
fn in_common(a: Span, b: Span) -> Int { min(a.end, b.end) - max(a.start, b.start) }

// Tells whether a caption shown for `span` would be firmly on any speech.
pub fn Model.is_on_speech(self, at: Int, span: Span) -> Bool {
  not is_sound(@inputs.captions[at])
    and @inputs.speech.any(utterance => is_firm(span, utterance.span, @inputs.limits))
}

pub fn Model.captions_of(self, utterance: Int) -> List<Int> {
  List.filled_by(@speech_of.size, at => at).filter(at => @speech_of[at].has(utterance))
}

// Returns how far a caption would be past a limit if the episode had this timing.
pub fn Model.excess(self, timing: [Span], at: Int, fault: Fault) -> Int {
  limits = @inputs.limits
  Span { start, end } = timing[at]
  blank = timing[..at].map(earlier => start - earlier.end).min()
  over = match fault {
    :overlap => -(blank else 0)
    :tight_gap => if blank is some(frames) and frames >= 0 { limits.min_gap - frames } else { 0 }
    :gap_in_speech => if @is_mid_speech(at) {
      min((blank else 0) - limits.max_uncaptioned, (blank else 0) - limits.min_gap)
    } else {
      0
    }
    :early => @frames_early(at, start)
    :late => start - max(@start_is_due(at), @first_frame_in_lead(at))
    :leaves_early => {
      stretches = @speech_it_finishes(at) + @interruptions_after(at)
      (stretches.max() else 0) - end - limits.max_uncaptioned
    }
    :lingers => @frames_lingering(at, end)
    :starts_near_cut => @near_cut(start, 0)
    :ends_near_cut => @near_cut(end, limits.min_gap)
    :too_short => limits.min_duration - (end - start)
    :too_long => (end - start) - limits.max_duration
    :rushed => {
      var left = characters(@inputs.captions[at])
      while not can_read(left, end - start, limits) { left -= 1 }
      characters(@inputs.captions[at]) - left
    }
  }

  max(over, 0)
}

// Tells whether the captions on both sides of the blank before this one share an utterance.
fn Model.is_mid_speech(self, at: Int) -> Bool {
  at > 0 and @speech_of[at - 1].any(utterance => @speech_of[at].has(utterance))
}

// Returns when each of a caption's utterances is taken up again, if other captions come first.
fn Model.interruptions_after(self, at: Int) -> List<Int> {
  @speech_of[at].filter_map(utterance => {
    next = try @captions_of(utterance).first_where(owner => owner > at)
    if next == at + 1 { none } else { @inputs.captions[next].span.start }
  })
}

fn Model.start_is_due(self, at: Int) -> Int {
  due = @words_begin(at) + @inputs.limits.max_uncaptioned
  resumes = @speech_of[at].any(utterance => {
    @carries_on(at, utterance) and not @speech_of[at - 1].has(utterance)
  })

  if resumes { min(due, @inputs.captions[at].span.start) } else { due }
}

fn Model.carries_on(self, at: Int, utterance: Int) -> Bool {
  @speech_of[..at].any(earlier => earlier.has(utterance))
}

fn Model.is_carried_on(self, at: Int, utterance: Int) -> Bool {
  @speech_of[at + 1..].any(later => later.has(utterance))
}

// Tells whether the speech times leave it open when a caption's words begin.
fn Model.begins_unheard(self, at: Int) -> Bool {
  @speech_of[at].is_empty() or @speech_of[at].any(utterance => @carries_on(at, utterance))
}

fn Model.first_frame_in_lead(self, at: Int) -> Int {
  @lead_on(@speech_of[at].first() else return 0)
}

fn Model.lead_on(self, utterance: Int) -> Int {
  limits = @inputs.limits
  var frame = 0
  while @inputs.speech[utterance].start_ms - written_ms(frame, limits) > limits.max_lead_ms {
    frame += 1
  }

  frame
}

fn Model.frames_early(self, at: Int, start: Int) -> Int {
  present = @inputs.captions[at].span.start
  var bounds: List<Int> = [@first_frame_in_lead(at)]
  if @begins_unheard(at) { bounds.push(present) }
  for utterance in 0..@inputs.speech.size {
    if not @talks_over(at, utterance) { continue }
    if 2 * present >= @lead_on(utterance) + @first_frame_in_lead(at) {
      bounds.push(min(@lead_on(utterance), present))
    }
  }

  (bounds.max() else panic("it has one")) - start
}

// Tells whether an utterance begins while one of the caption's own is going on.
fn Model.talks_over(self, at: Int, utterance: Int) -> Bool {
  @speech_of[at].any(other => {
    other < utterance and @inputs.speech[other].span.end > @inputs.speech[utterance].span.start
  })
}

fn Model.words_begin(self, at: Int) -> Int {
  present = @inputs.captions[at].span.start
  beginnings = @speech_of[at].map(utterance => {
    spoken = @inputs.speech[utterance].span.start
    if @carries_on(at, utterance) { max(spoken, present) } else { spoken }
  })

  beginnings.min() else present
}

// Returns the end of each utterance that this is the last caption of.
fn Model.speech_it_finishes(self, at: Int) -> List<Int> {
  @speech_of[at]
    .filter(utterance => not @is_carried_on(at, utterance))
    .map(utterance => @inputs.speech[utterance].span.end)
}

fn Model.frames_lingering(self, at: Int, end: Int) -> Int {
  present = @inputs.captions[at].span
  own = @speech_of[at]
  var endings = @speech_it_finishes(at), beginnings = List<Int>()
  if own.is_empty() or endings.size < own.size { endings.push(present.end) }
  if @begins_unheard(at) { beginnings.push(present.start) }
  if own.first() is some(first) { beginnings.push(@inputs.speech[first].span.start) }
  min(
    end - (endings.max() else panic("it has one")) - @inputs.limits.max_linger,
    end - (beginnings.max() else panic("it has one")) - @inputs.limits.min_duration,
  )
}

fn Model.near_cut(self, edge: Int, may_precede_by: Int) -> Int {
  if @inputs.cut_frames.any(cut => edge <= cut <= edge + may_precede_by) { return 0 }
  if @inputs.cut_frames.any(cut => (cut - edge).abs() < @inputs.limits.cut_margin) { 1 } else { 0 }
}

fn frame_ms(limits: Limits) -> F64 {
  (if limits.rate.is_pulled_down { 1001.0 } else { 1000.0 }) / F64(limits.rate.nominal)
}

fn written_ms(frame: Int, limits: Limits) -> Int {
  (F64(frame) * frame_ms(limits)).round().to_int() else panic("a sample is short")
}

fn can_read(count: Int, duration: Int, limits: Limits) -> Bool {
  F64(count * 100_000) <= F64(limits.speed.units * duration) * frame_ms(limits)
}

// Counts each line break, and all but the combining marks.
pub fn characters(caption: Caption) -> Int { width(caption.lines.join(" ")) }
pub fn width(line: Str) -> Int { line.char_list().count(c => not (0x300 <= Int(c) <= 0x36f)) }
