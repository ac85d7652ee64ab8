import ./samples { scene }
import ./sync_model

// These are uneven, so that a wrong shift lines few captions up with speech.
const starts: List<Int> = [
  100, 205, 370, 495, 690, 805, 1030, 1165, 1340, 1450, 1655, 1810, 1930, 2115,
]

// Each caption and each line lasts for 50 frames.
fn cheapest_for(shown: [Int], heard: [Int]) -> List<Int?> {
  episode =
    scene(shown.map(start => (start, start + 50, 9)), heard.map(start => (start, start + 50)))
  cheapest(episode, sync_costs.max_shift(episode.limits.rate))
}

fn later(frames: [Int], by: Int) -> List<Int> { frames.map(frame => frame + by) }
fn run(count: Int, shift: Int?) -> List<Int?> { List.filled(count, shift) }

test "captions on their speech stay in place, as do those with none" {
  expect cheapest_for(starts, starts) == run(14, 0)
  expect cheapest_for(starts, []) == run(14, 0)
  expect cheapest_for([], starts).is_empty()
}

test "a stretch has to save more than five seconds" {
  expect cheapest_for(later(starts[..6], 24), starts[..6]) == run(6, -24)
  expect cheapest_for(later(starts[..6], 23), starts[..6]) == run(6, 0)
  expect cheapest_for(later(starts[..5], 50), starts[..5]) == run(5, 0)
}

test "a shift may be 60 seconds either way, and no more" {
  expect cheapest_for(later(starts, 1500), starts) == run(14, -1500)
  expect cheapest_for(later(starts, 1501), starts) == run(14, -1500)
  expect cheapest_for(starts, later(starts, 1500)) == run(14, 1500)
  expect cheapest_for(starts, later(starts, 1501)) == run(14, 1500)
}

test "a scene that was added starts a new stretch" {
  expect cheapest_for(starts, starts[..4] + later(starts[4..], 60)) == run(4, 0) + run(10, 60)
}

test "the captions of a scene that was cut have no room" {
  heard = starts[..4] + later(starts[6..], -440)
  expect cheapest_for(starts, heard) == run(4, 0) + run(2, none) + run(8, -440)
}

test "a stretch keeps the minimum gap after the one before" {
  heard = starts[..4] + later(starts[4..], each(-143, -144))
  expect cheapest_for(starts, heard) == run(4, 0) + run(10, -143)
}

test "captions that overlap share a shift, and those that touch needn't" {
  heard = [100] + later(starts[1..], 60)
  expect cheapest_for([155] + starts[1..], [155] + heard[1..]) == run(1, 0) + run(13, 60)
  expect cheapest_for([156] + starts[1..], [156] + heard[1..]) == run(2, 0) + run(12, 60)
}

test "no caption is shifted to before zero" {
  heard = [0] + starts
  expect cheapest_for([40] + later(starts, 40), heard) == run(15, -40)
  expect cheapest_for([39] + later(starts, 40), heard) == run(15, -39)
}

test "the sync is the one that a plain model takes, ties and all" {
  set_time_limit(120s)
  seed = each(0..600)
  reach = 2 + seed % 6
  inputs = samples.recut_inputs(seed, 28, reach)
  expect cheapest(inputs.episode(), reach) == sync_model.cheapest(inputs, reach)
}

test "those episodes have syncs of every kind" {
  syncs = List.filled_by(600, seed => {
    reach = 2 + seed % 6
    cheapest(samples.recut_inputs(seed, 28, reach).episode(), reach)
  })

  expect syncs.count(shifts => shifts.all(shift => shift == 0)) > 100
  expect syncs.count(shifts => shifts.chunks_by(shift => shift).size > 1) > 100
  expect syncs.count(shifts => shifts.has(none)) > 20
}
