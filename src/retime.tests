import ./model { Model }
import ./samples { Inputs, astray_inputs, crowded_or_unruly, crowded_unruly_or_astray, scene, span }

test "the check accepts a fair timing, and refuses each kind of wrong one" {
  episode = scene([(100, 140, 23), (150, 190, 20)], [(100, 140), (150, 190)])
  expect is_safe(episode, unclosed_timing(episode))
  expect is_safe(episode, [span(95, 148), span(150, 190)])
  expect not is_safe(episode, [span(100, 140)])
  expect not is_safe(episode, [span(94, 148), span(150, 190)])   // before the lead
  expect not is_safe(episode, [span(95, 149), span(150, 190)])   // a tight gap
  expect not is_safe(episode, [span(95, 148), span(151, 190)])   // the neighbor is now rushed
  expect not is_safe(episode, [span(101, 140), span(150, 190)])  // more rushed than it was
}

test "a caption that moves has to be rid of an overlap or an early start that it had" {
  overlapping = scene([(0, 100, 9), (10, 40, 9), (50, 80, 9)], [])
  expect is_safe(overlapping, overlapping.spans())
  expect not is_safe(overlapping, [span(0, 100), span(10, 40), span(51, 80)])
  expect not is_safe(overlapping, [span(0, 99), span(10, 40), span(50, 80)])
  expect not is_safe(scene([(80, 150, 9)], [(100, 150)]), [span(90, 150)])
}

test "the check refuses a timing in which a sign takes the speech of the caption after it" {
  episode = scene([(25, 55, 22), (91, 111, 3)], [(85, 90)])
  expect is_safe(episode, [span(25, 69), span(87, 111)])
  expect not is_safe(episode, [span(25, 69), span(91, 111)])
  expect not is_safe_with_fewer_words(episode, episode.spans(), [span(25, 69), span(91, 111)])
}

test "the timing for fewer words may rush a caption, and break no other rule" {
  episode = scene([(80, 175, 47), (180, 220, 9)], [(100, 150), (180, 220)])
  now = episode.spans()
  expect timing_with_fewer_words(episode, now) == [span(95, 175), now[1]]
  expect not is_safe(episode, [span(95, 175), now[1]])
  expect not is_safe_with_fewer_words(episode, now, [span(95, 175)])
  expect not is_safe_with_fewer_words(episode, now, [span(94, 175), now[1]])   // before the lead
  expect not is_safe_with_fewer_words(episode, now, [span(95, 139), now[1]])   // it leaves early
  expect not is_safe_with_fewer_words(episode, now, [now[0], span(176, 220)])  // a tight gap
}

test "the timing for fewer words leaves a caption time for at least one character" {
  episode = scene([(100, 103, 1)], [])
  brief = Episode { ..episode, limits: Limits { ..episode.limits, min_duration: 1 } }
  expect is_safe_with_fewer_words(brief, brief.spans(), [span(100, 102)])
  expect not is_safe_with_fewer_words(brief, brief.spans(), [span(100, 101)])
}

fn suggested_for(inputs: Inputs) -> List<Span> {
  episode = inputs.episode()
  suggested_timing(episode, unclosed_timing(episode))
}

fn expect_nothing_worse_afresh(inputs: Inputs) {
  (now, spans) = (inputs.spans(), suggested_for(inputs))
  (before, after) = (Model(inputs), Model(inputs.with_spans(spans)))
  expect after.speech_of == before.speech_of
  for at in 0..spans.size {
    for fault in Fault.all {
      expect after.excess(spans, at, fault) <= before.excess(spans, at, fault)
      expect before.excess(spans, at, fault) <= before.excess(now, at, fault)
    }
  }
}

test "checked afresh, a retimed episode has the same speech and no fault that's new or worse" {
  set_time_limit(120s)
  expect_nothing_worse_afresh(crowded_unruly_or_astray(each(0..3000), 8))
}

test "checked afresh, closed flickers leave the same speech and no fault that's new or worse" {
  set_time_limit(120s)
  expect_nothing_worse_afresh(crowded_unruly_or_astray(each(0..2000), 6).with_max_flicker(8))
}

// A span that a caption could have, and what it adds to the score apart from its gap.
data Choice { span: Span, score: List<Int> }

// Lists every span that a caption could have, if it had no neighbors, with no fault getting worse.
fn choices(model: Model, at: Int) -> List<Choice> {
  present = model.inputs.spans()
  now = present[at]
  own_faults = Fault.all.filter(fault => not is_in_gap(fault))
  allowed = own_faults.map(fault => model.excess(present, at, fault))
  var found = List<Choice>(), timing = copy present
  for start in 0..now.end + 25 {
    for end in start + 1..now.end + 25 {
      timing[at] = span(start, end)
      var mended: List<Fault> = if timing[at] == now { [] } else { [:early] }
      if start != now.start { mended.push(:starts_near_cut) }
      if end != now.end { mended.push(:ends_near_cut) }
      if mended.any(fault => model.excess(timing, at, fault) > 0) { continue }
      if any i in 0..own_faults.size { model.excess(timing, at, own_faults[i]) > allowed[i] } {
        continue
      }

      if takes_uncaptioned_time(model, now, timing[at]) { continue }
      if model.is_on_speech(at, now) and not model.is_on_speech(at, timing[at]) { continue }
      var score = List.filled(5, 0)
      for fault in own_faults {
        if model.excess(timing, at, fault) > 0 { score[rank(fault)] += 1 }
      }

      score[3] = model.excess(timing, at, :rushed)
      score[4] = (start - now.start).abs() + (end - now.end).abs()
      found.push(Choice { span: timing[at], score })
    }
  }

  found
}

fn is_in_gap(fault: Fault) -> Bool { fault is :overlap | :tight_gap | :gap_in_speech }

// README.md says what is kept as low as possible, most important first. After these come the
// characters to cut and the frames moved.
table rank(fault: Fault) -> Int {
  :overlap or :early => 0
  :rushed            => 2
  else               => 1
}

fn takes_uncaptioned_time(model: Model, before: Span, after: Span) -> Bool {
  for at, utterance in model.inputs.speech {
    if not model.captions_of(at).is_empty() { continue }
    if utterance.span.frames_under(after) > utterance.span.frames_under(before) { return true }
  }

  false
}

fn Span.frames_under(self, shown: Span) -> Int {
  max(min(@end, shown.end) - max(@start, shown.start), 0)
}

// Returns the score of the first few captions, or none if a gap between them isn't allowed.
fn score_of(model: Model, chosen: [Choice]) -> List<Int>? {
  (present, timing) = (model.inputs.spans(), chosen.map(choice => choice.span))
  var score = List.filled_by(5, field => chosen.sum(choice => choice.score[field]))
  for at in 1..timing.size {
    for earlier in 0..at {
      is_moved = timing[earlier] != present[earlier] or timing[at] != present[at]
      if is_moved and timing[earlier].end > timing[at].start { return none }
    }

    for fault in Fault.all.filter(fault => is_in_gap(fault)) {
      over = model.excess(timing, at, fault)
      if over > model.excess(present, at, fault) { return none }
      if over > 0 { score[rank(fault)] += 1 }
    }
  }

  score
}

fn keeps_speech(model: Model, timing: [Span]) -> Bool {
  Model(model.inputs.with_spans(timing)).speech_of == model.speech_of
}

// Returns a timing that begins with `chosen`, keeps all the rules and scores below `bar`.
fn better_timing(model: Model, all: [List<Choice>], chosen: [Choice], bar: [Int]) -> List<Span>? {
  if (try score_of(model, chosen))[..] >= bar { return none }
  if chosen.size == all.size {
    timing = chosen.map(choice => choice.span)
    return if keeps_speech(model, timing) { timing } else { none }
  }

  for choice in all[chosen.size] {
    if better_timing(model, all, chosen + [choice], bar) is some(found) { return found }
  }

  none
}

fn expect_the_best_timing(inputs: Inputs) {
  (model, unclosed) = (Model(inputs), unclosed_timing(inputs.episode()))
  expect keeps_speech(model, unclosed)
  all = List.filled_by(unclosed.size, at => choices(model, at))
  chosen = List.filled_by(unclosed.size, at => {
    all[at].first_where(choice => choice.span == unclosed[at]) else panic("it isn't allowed")
  })

  score = score_of(model, chosen) else panic("a gap isn't allowed")
  expect better_timing(model, all, [], score) is none
}

test "the model allows the suggested timing of three captions, and none that's better" {
  set_time_limit(120s)
  expect_the_best_timing(crowded_or_unruly(each(0..2000), 3))
}

test "nor is there a better timing where captions have missed their speech" {
  set_time_limit(120s)
  expect_the_best_timing(astray_inputs(each(0..3000), 3))
}

fn has_speech_of_its_own(model: Model, at: Int) -> Bool {
  own = model.speech_of[at]
  not own.is_empty() and own.all(utterance => model.captions_of(utterance) == [at])
}

fn expect_no_second_move(inputs: Inputs) {
  model = Model(inputs)
  if any at in 0..inputs.captions.size { not has_speech_of_its_own(model, at) } { return }
  suggested = suggested_for(inputs)
  expect suggested_for(inputs.with_spans(suggested)) == suggested
}

test "a second round changes nothing, where each caption has speech of its own" {
  set_time_limit(120s)

  // In each of the last four, moving a caption onto its speech frees a neighbor.
  expect_no_second_move(
    crowded_or_unruly(each(each(0..8000), 24_101, 129_895, 130_161, 184_173), 4)
  )
}

test "nor does a second round change anything once the flickers are closed" {
  set_time_limit(120s)
  expect_no_second_move(crowded_unruly_or_astray(each(0..8000), 4).with_max_flicker(8))
}

// The words could be those of either line, so this doesn't go by the one that was chosen.
test "where two speak at once, no move makes a caption early for a line that it was in time for" {
  set_time_limit(120s)
  inputs = crowded_or_unruly(each(0..6000), 4)
  (model, unclosed) = (Model(inputs), unclosed_timing(inputs.episode()))
  for at, caption in inputs.captions {
    for position, line in inputs.speech {
      earlier = model.speech_of[at].filter(own => own < position).map(own => inputs.speech[own])
      if earlier.all(own => own.span.end <= line.span.start) { continue }
      allowed_ms = line.start_ms - inputs.limits.max_lead_ms
      if inputs.limits.rate.time_of(caption.span.start) >= allowed_ms {
        expect inputs.limits.rate.time_of(unclosed[at].start) >= allowed_ms
      }
    }
  }
}

test "the check on closed flickers refuses a broken rule, and a change in what a fault needs" {
  episode = scene([(100, 140, 23), (160, 190, 9)], [(100, 140), (160, 190)])
  (rushed, mended) = (episode.spans(), [span(100, 146), span(160, 190)])
  expect is_safe_closing(episode, mended, [span(100, 158), mended[1]])
  expect is_safe_closing(episode, rushed, [span(100, 141), mended[1]])
  expect not is_safe_closing(episode, mended, [span(100, 159), mended[1]])  // a tight gap
  expect not is_safe_closing(episode, rushed, [span(100, 142), mended[1]])  // fewer to cut
  expect not is_safe_closing(episode, rushed, mended)
  expect not is_safe_closing(episode, mended, rushed)
}

// Closes one flicker at a time, judging the whole episode for each, until no more can be closed.
fn closed_by_the_model(model: Model, take timing: List<Span>) -> List<Span> {
  Limits { min_gap, max_flicker, .. } = model.inputs.limits
  for at, shown in timing {
    next_start =
      timing.map(other => other.start).filter(start => start >= shown.end).min() else continue
    blank = span(shown.end, next_start)
    if timing.any(other => blank.frames_under(other) > 0) { continue }
    if blank.length() <= min_gap or blank.length() > max_flicker { continue }
    var closed = copy timing
    closed[at].end = next_start - min_gap
    if may_close(model, timing, closed, at) { return closed_by_the_model(model, closed) }
  }

  timing
}

fn may_close(model: Model, before: [Span], after: [Span], moved: Int) -> Bool {
  present = model.inputs.spans()
  after.count(other => after[moved].frames_under(other) > 0) == 1
    and model.excess(after, moved, :early) == 0
    and model.excess(after, moved, :ends_near_cut) == 0
    and keeps_speech(model, after)
    and not takes_uncaptioned_time(model, before[moved], after[moved])
    and (model.is_on_speech(moved, after[moved]) or not model.is_on_speech(moved, before[moved]))
    and every at in 0..after.size {
      Fault.all.all(fault => {
        is_mended = model.excess(before, at, fault) == 0
        model.excess(after, at, fault)
          <= if is_mended { 0 } else { model.excess(present, at, fault) }
      })
    }
}

test "the flickers that are closed are just those that the model closes" {
  set_time_limit(120s)
  seed = each(0..3000)
  inputs = crowded_unruly_or_astray(seed, 6).with_max_flicker(seed % 11)
  expect suggested_for(inputs)
    == closed_by_the_model(Model(inputs), unclosed_timing(inputs.episode()))
}
