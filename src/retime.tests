import ./faults { Slot }
import ./samples { crowded, retimed, scene, span }

test "the check accepts a fair timing, and refuses each kind of wrong one" {
  episode = scene([(100, 140, 23), (150, 190, 20)], [(100, 140), (150, 190)])
  expect is_safe(episode, suggest(episode))
  expect is_safe(episode, [span(95, 148), span(150, 190)])
  expect not is_safe(episode, [span(100, 140)])
  expect not is_safe(episode, [span(94, 148), span(150, 190)])   // before the lead
  expect not is_safe(episode, [span(95, 149), span(150, 190)])   // a tight gap
  expect not is_safe(episode, [span(95, 148), span(151, 190)])   // the neighbor is now rushed
  expect not is_safe(episode, [span(101, 140), span(150, 190)])  // more rushed than it was
}

test "a caption that moves has to be rid of an overlap or an early start that it had" {
  overlapping = scene([(0, 100, 9), (10, 40, 9), (50, 80, 9)], [])
  expect is_safe(overlapping, overlapping.spans())
  expect not is_safe(overlapping, [span(0, 100), span(10, 40), span(51, 80)])
  expect not is_safe(overlapping, [span(0, 99), span(10, 40), span(50, 80)])
  expect not is_safe(scene([(80, 150, 9)], [(100, 150)]), [span(90, 150)])
}

test "checked afresh, a retimed episode has the same speech and no fault that's new or worse" {
  episode = crowded(each(0..1500), 8)
  spans = suggest(episode)
  after = retimed(episode, spans)
  expect after.matching.utterances_of == episode.matching.utterances_of

  now = faults.slots(episode.spans())
  for slot in faults.slots(spans) {
    for fault in Fault.all {
      expect excess(after, fault, slot) <= excess(episode, fault, slot)
      expect excess(after, fault, slot) <= excess(episode, fault, now[slot.at])
    }
  }
}

// Lists every span that a caption could have, if it had no neighbors, with no fault getting worse.
fn every_span(episode: Episode, at: Int) -> List<Span> {
  now = episode.cues[at].caption.span
  var spans: List<Span> = [now]
  for start in 0..now.end + 25 {
    for end in start + 1..now.end + 25 {
      slot = Slot { at, span: span(start, end), previous_end: none }
      var mended: List<Fault> = [:early]
      if start != now.start { mended.push(:starts_near_cut) }
      if end != now.end { mended.push(:ends_near_cut) }
      if slot.span == now or mended.any(fault => excess(episode, fault, slot) > 0) { continue }
      as_it_is = Slot { ..slot, span: now }
      if Fault.all.any(fault => excess(episode, fault, slot) > excess(episode, fault, as_it_is)) {
        continue
      }

      if episode.matching.survives_move(at, slot.span) { spans.push(slot.span) }
    }
  }

  spans
}

// Adds up what README.md says is kept as low as possible, most important first.
fn score(episode: Episode, spans: [Span]) -> List<Int> {
  var totals: List<Int> = [0, 0, 0, 0, 0]
  for slot in faults.slots(spans) {
    for fault in Fault.all {
      if excess(episode, fault, slot) == 0 { continue }
      totals[
        match fault {
          :overlap | :early => 0
          :rushed => 2
          else => 1
        }
      ] += 1
    }

    now = episode.cues[slot.at].caption.span
    totals[3] += excess(episode, :rushed, slot)
    totals[4] += (slot.span.start - now.start).abs() + (slot.span.end - now.end).abs()
  }

  totals
}

test "trying every timing of three captions finds none that's better" {
  set_time_limit(120s)
  episode = crowded(each(0..250), 3)
  suggested = score(episode, suggest(episode))
  (seconds, thirds) = (every_span(episode, 1), every_span(episode, 2))
  for first in every_span(episode, 0) {
    for second in seconds {
      for third in thirds {
        spans = [first, second, third]
        if is_safe(episode, spans) { expect score(episode, spans) >= suggested }
      }
    }
  }
}
