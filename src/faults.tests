import random
import ./model { Model }
import ./samples { crowded_or_unruly, scene }

// Lists each fault as its caption's position, its kind and its excess.
fn found(episode: Episode) -> List<(Int, Fault, Int)> {
  var all = List<(Int, Fault, Int)>()
  for slot in slots(episode.spans()) {
    for fault in Fault.all {
      over = excess(episode, fault, slot)
      if over > 0 { all.push((slot.at, fault, over)) }
    }
  }

  all
}

test "a caption at its limits has no fault" {
  expect found(scene([(each(95, 110), each(190, 225), 40)], [(100, 200)])).is_empty()
  expect found(scene([(100, 120, 10), (122, 272, 10)], [(100, 120), (122, 272)])).is_empty()
}

test "a frame past each limit on speech" {
  expect found(scene([(94, 189, 9)], [(100, 200)])) == [(0, :early, 1), (0, :leaves_early, 1)]
  expect found(scene([(111, 226, 9)], [(100, 200)])) == [(0, :late, 1), (0, :lingers, 1)]
}

test "a frame past each limit on duration" {
  expect found(scene([(0, 19, 9)], [])) == [(0, :too_short, 1)]
  expect found(scene([(0, 151, 9)], [])) == [(0, :too_long, 1)]
  expect found(scene([(0, 39, 20)], [])) == [(0, :rushed, 1)]
}

test "gaps" {
  expect found(scene([(0, 50, 9), (49, 99, 9)], [])) == [(1, :overlap, 1)]
  expect found(scene([(0, 50, 9), (50, 99, 9)], [])) == [(1, :tight_gap, 2)]
  expect found(scene([(0, 50, 9), (60, 99, 9)], [(0, 99)])).is_empty()
  expect found(scene([(0, 50, 9), (61, 99, 9)], [(0, 99)])) == [(1, :gap_in_speech, 1)]
}

test "a long caption overlaps all that start under it" {
  expect found(scene([(0, 100, 9), (10, 40, 9), (50, 80, 9)], []))
    == [(1, :overlap, 90), (2, :overlap, 50)]
}

test "a caption may cross a cut, but not change near one" {
  expect found(scene([(0, 99, 9)], [], [3, 50, 96]))
    == [(0, :starts_near_cut, 1), (0, :ends_near_cut, 1)]
  expect found(scene([(0, 99, 9)], [], [50])).is_empty()
}

test "speech is matched and each fault is measured as the plain model does it" {
  seed = each(0..3000)
  inputs = crowded_or_unruly(seed, 6)
  (episode, model) = (inputs.episode(), Model(inputs))
  expect episode.matching.utterances_of == model.speech_of

  // A move is measured by the same limits, so a timing that's a few frames off is tried too.
  var rng = random.new(u64(seed))
  nudged = inputs.spans().map(now => {
    start = max(now.start + rng.below(9) - 4, 0)
    Span { start, end: max(now.end + rng.below(9) - 4, start + 1) }
  })

  for timing in [inputs.spans(), nudged] {
    for slot in slots(timing) {
      expect Fault.all.map(fault => (fault, excess(episode, fault, slot)))
        == Fault.all.map(fault => (fault, model.excess(timing, slot.at, fault)))
    }
  }
}
