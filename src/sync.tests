import ./samples { scene, span, studio }

test "the check refuses a new overlap or tight gap, and a time that no file can hold" {
  cues = scene([(10, 100, 9), (20, 30, 9), (101, 150, 9), (200, 250, 9)], []).cues
  room = studio().rate.last_frame() - 250
  expect is_safe(cues, each([0, 0, 0, 0], [-10, -10, -9, -57], [0, 0, 1, room]), studio())
  expect not is_safe(
    cues,
    each([-11, -11, 0, 0], [0, 1, 1, 1], [0, 0, 1, -48], [0, 0, -1, 0], [0, 0, 0, room + 1]),
    studio(),
  )
}

test "shifted captions are matched with the speech afresh" {
  starts: List<Int> = [100, 205, 370, 495, 690, 805]
  heard = starts.map(start => (start, start + 50))
  late = scene(starts.map(start => (start + 50, start + 100, 9)), heard)
  expect Sync(late).shifted().cues
    == scene(heard.map(((start, end)) => (start, end, 9)), heard).cues
}

test "syncing moves captions whole, keeps their order, and crowds none" {
  inputs = samples.recut_inputs(each(0..300), 40, 30)
  episode = inputs.episode()
  sync = Sync(episode)
  if not sync.has_room() { return }

  (before, after) = (inputs.captions, sync.shifted().cues.map(cue => cue.caption))
  expect after.map(caption => (caption.number, caption.lines, caption.span.length()))
    == before.map(caption => (caption.number, caption.lines, caption.span.length()))
  expect after.map(caption => (caption.span.start, caption.span.end)).is_sorted()
  for later in 0..after.size {
    for earlier in 0..later {
      was = before[later].span.start - before[earlier].span.end
      gap = after[later].span.start - after[earlier].span.end
      expect gap == was or (was >= 0 and gap >= inputs.limits.min_gap)
    }
  }
}

test "shifted captions are in sync when checked again, unless the 60 seconds held them back" {
  seed = each(0..400)
  episode = samples.recut_inputs(seed, 40, if seed % 2 == 0 { 30 } else { 150 }).episode()
  first = Sync(episode)
  if not first.has_room() { return }

  shifted = first.shifted()
  second = Sync(shifted)
  in_all = List.filled_by(40, at => (first.shifts[at] else 0) + (second.shifts[at] else 0))
  expect second.is_in_place() or in_all.any(shift => shift.abs() > 60 * episode.limits.rate.nominal)
}
