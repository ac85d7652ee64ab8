import ./samples { scene, span }

test "captions without faults stay where they are" {
  episode = scene([(100, 150, 20), (160, 200, 20)], [(100, 150), (160, 200)])
  expect best_timing(episode) == episode.spans()
  expect best_timing(scene([], [])).is_empty()
}

test "a rushed caption takes the lead and the linger that it needs, and no more" {
  expect best_timing(scene([(100, 150, 40)], [(100, 150)])) == [span(95, 175)]
  expect best_timing(scene([(100, 150, 26)], [(100, 150)]))[0].length() == 52
}

test "time is passed along a chain of neighbors that each have none to spare" {
  episode = scene([(0, 40, 23), (42, 82, 20), (84, 124, 20)], [(0, 40), (42, 82), (84, 124)])
  expect best_timing(episode) == [span(0, 46), span(48, 88), span(90, 130)]
}

test "two captions can't both have the same spare frames" {
  episode = scene([(0, 40, 23), (48, 88, 23)], [(0, 40), (48, 63)])
  expect best_timing(episode).count(span => span.length() >= 46) == 1
}

test "an edge goes onto a cut or clear of it" {
  expect best_timing(scene([(101, 147, 9)], [(100, 150)], [100, 150])) == [span(100, 148)]
  expect best_timing(scene([(100, 150, 9)], [(104, 150)], [98])) == [span(104, 150)]
}

test "an overlap is mended with a full gap" {
  spans = best_timing(scene([(0, 70, 9), (60, 100, 9)], [(0, 55), (60, 100)]))
  expect spans[1].start - spans[0].end == 2
}

test "an early caption stays if mending that would make it rushed" {
  episode = scene([(80, 175, 47)], [(100, 150)])
  expect best_timing(episode) == episode.spans()
}

test "a caption isn't stretched over speech that has no caption" {
  expect best_timing(scene([(0, 40, 30)], [(0, 40), (50, 150)])) == [span(0, 50)]
}

test "a caption that has to stay late still takes the time that it can get" {
  episode = scene([(0, 70, 35), (80, 145, 36)], [(0, 48), (50, 120)])
  expect best_timing(episode) == [span(0, 70), span(73, 145)]
}

test "a sign is extended, though the caption before it has missed its speech" {
  episode = scene([(122, 130, 4), (132, 155, 20)], [(100, 125)])
  expect episode.matching.utterances_of[1].is_empty()
  expect best_timing(episode)[1] == span(132, 172)
}

test "an edge is moved by more than a caption may last, if that mends an overlap" {
  episode = scene([(0, 700, 9), (400, 500, 9)], [(0, 500)])
  expect best_timing(episode) == [span(0, 398), span(400, 500)]
}

test "a sign is extended toward speech whose own caption is moved onto it" {
  episode = scene([(40, 70, 22), (135, 160, 9)], [(100, 130)])
  expect episode.matching.utterances_of[0].is_empty()
  expect best_timing(episode)[0] == span(40, 84)
}

test "a caption on a line that talks over another isn't moved ahead of that line" {
  episode = scene([(each(75, 60), 112, 12)], [(25, 120), (75, 112)])
  expect best_timing(episode) == episode.spans()
}

test "a caption that starts with the first of two speakers still takes the lead on that one" {
  expect best_timing(scene([(25, 112, 59)], [(25, 80), (75, 112)]))[0].start == 20
}

test "a caption is held by a line that talks over its own, even if it is not matched with it" {
  episode = scene([(75, 100, 4), (102, 133, 6)], [(25, 133), (75, 133)])
  expect episode.matching.utterances_of[0] == [0]
  expect best_timing(episode)[0].start == 75
}
