import ./samples { scene, span }

test "the check accepts a fair timing, and refuses each kind of wrong one" {
  episode = scene([(100, 140, 23), (150, 190, 20)], [(100, 140), (150, 190)])
  expect is_safe(episode, suggest(episode))
  expect is_safe(episode, [span(95, 148), span(150, 190)])
  expect not is_safe(episode, [span(100, 140)])
  expect not is_safe(episode, [span(94, 148), span(150, 190)])   // before the lead
  expect not is_safe(episode, [span(95, 149), span(150, 190)])   // a tight gap
  expect not is_safe(episode, [span(95, 148), span(151, 190)])   // the neighbor is now rushed
  expect not is_safe(episode, [span(101, 140), span(150, 190)])  // more rushed than it was
}

test "a caption that moves has to be rid of an overlap or an early start that it had" {
  overlapping = scene([(0, 100, 9), (10, 40, 9), (50, 80, 9)], [])
  expect is_safe(overlapping, overlapping.spans())
  expect not is_safe(overlapping, [span(0, 100), span(10, 40), span(51, 80)])
  expect not is_safe(overlapping, [span(0, 99), span(10, 40), span(50, 80)])
  expect not is_safe(scene([(80, 150, 9)], [(100, 150)]), [span(90, 150)])
}
