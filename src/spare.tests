import ./samples { crowded_or_unruly, scene }

// Three captions in a row, of which the middle one is rushed, and then any others.
fn offered(first_size: Int, last_size: Int, others: List<(Int, Int, Int)> = []) -> List<Int?> {
  shapes: List<(Int, Int, Int)> = [(100, 150, first_size), (152, 192, 30), (194, 244, last_size)]
  episode = scene(shapes + others, [(100, 150), (152, 192), (194, 244)])
  offers(episode, faults.slots(episode.spans()), 1).map(offer => offer.frames)
}

test "neighbors with time to spare still have to cover their speech" {
  expect offered(5, 5) == [10, 10]
}

test "a neighbor that needs all its time can shift, as far as its lead or the next caption allows" {
  expect offered(25, 25) == [5, 10]
  expect offered(25, 25, [(249, 300, 5)]) == [5, 3]
  expect offered(25, 25, [(246, 300, 5)]) == [5, 0]
}

test "a distant neighbor isn't asked" {
  episode = scene([(0, 50, 5), (100, 150, 40), (177, 250, 5)], [(0, 50), (100, 150), (177, 250)])
  expect offers(episode, faults.slots(episode.spans()), 1).is_empty()
}

test "the neighbor in the way may be several captions back" {
  episode = scene([(25, 300, 5), (50, 85, 5), (200, 230, 24)], [])
  expect offers(episode, faults.slots(episode.spans()), 2).map(offer => offer.neighbor) == [0]
}

test "where no neighbor is in its way, a caption could fill its window and touch no other" {
  episode = crowded_or_unruly(each(0..1000), 5).episode()
  (spans, gap) = (episode.spans(), episode.limits.min_gap)
  for at, cue in episode.cues {
    if not offers(episode, faults.slots(spans), at).is_empty() { continue }
    expect spans[..at].all(earlier => earlier.end + gap <= cue.window.earliest_start)
    expect spans[at + 1..].all(later => cue.window.latest_end + gap <= later.start)
  }
}
