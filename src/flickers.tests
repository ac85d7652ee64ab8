import ./limits { Limits }
import ./retime
import ./samples { scene, span }

fn Episode.up_to(self, max_flicker: Int) -> Episode {
  Episode { ..self, limits: Limits { ..@limits, max_flicker } }
}

fn closed(episode: Episode) -> List<Span> {
  close(episode.up_to(11), retime.unclosed_timing(episode))
}

// The first caption is on its speech, and ends on frame 75.
fn pair(next_start: Int, speech_end: Int = 75, cut_frames: [Int] = []) -> Episode {
  scene([(25, 75, 9), (next_start, 150, 9)], [(25, speech_end), (next_start, 150)], cut_frames)
}

test "a flicker lasts more than the minimum gap, and no more than the limit" {
  (next_start, end) = each((77, 75), (78, 76), (81, 79), (86, 84), (87, 75))
  expect closed(pair(next_start)) == [span(25, end), span(next_start, 150)]
}

test "a limit that isn't above the minimum gap closes nothing" {
  episode = pair(each(75..80)).up_to(each(0..=2))
  expect close(episode, episode.spans()) == episode.spans()
}

test "an episode may have one caption, or none" {
  expect closed(scene([], [])) == []
  expect closed(scene([(25, 75, 9)], [(25, 75)])) == [span(25, 75)]
}

test "a flicker stays if the caption would linger, and isn't closed part of the way" {
  (speech_end, end) = each((59, 84), (58, 75))
  expect closed(pair(86, speech_end))[0].end == end
}

test "a flicker stays if the caption would be too long" {
  (start, end) = each((10, 160), (9, 155))
  expect closed(scene([(start, 155, 9), (162, 200, 9)], [(start, 155), (162, 200)]))[0].end == end
}

test "a flicker stays if the caption would end too near a cut" {
  (next_start, cut, end) = each((81, 75, 75), (83, 75, 81), (81, 81, 79))
  expect closed(pair(next_start, cut_frames: [cut])) == [span(25, end), span(next_start, 150)]
}

test "a caption that's stuck in an early start isn't moved" {
  episode = scene([(70, 175, 52), (181, 220, 9)], [(100, 175), (181, 220)])
  expect closed(episode) == episode.spans()
}

test "a caption that's stuck in an overlap isn't moved, but the one before the pair is" {
  episode = scene([(25, 75, 9), (81, 130, 9), (81, 140, 9), (146, 190, 9)], [])
  expect closed(episode) == [span(25, 79)] + episode.spans()[1..]
}

test "there's no blank under a caption that stays on" {
  episode = scene([(0, 140, 9), (10, 40, 9), (46, 80, 9)], [])
  expect closed(episode) == episode.spans()
}

test "a flicker stays if the caption would take speech that has none" {
  episode = scene([(25, 75, 9), (86, 150, 9)], [(25, 75), each((77, 83), (82, 88)), (90, 150)])
  expect closed(episode) == episode.spans()
}

test "a flicker stays if the caption would join the next one's speech" {
  (speech_start, end) = each((73, 75), (74, 84))
  episode = scene([(50, 75, 9), (86, 150, 9)], [(50, 60), (speech_start, 150)])
  expect close(episode.up_to(11), episode.spans()) == [span(50, end), span(86, 150)]
}

test "a fault that retiming mended isn't brought back" {
  episode = scene([(25, 80, 9), (81, 150, 9)], [(25, 50), (81, 150)])
  expect closed(episode) == [span(25, 75), span(81, 150)]
}

test "a fault that retiming only lessened may come back, up to what it was" {
  (next_start, end) = each((215, 213), (216, 210))
  episode = scene([(22, 210, 9), (next_start, 260, 9)], [(25, 210), (next_start, 260)], [25])
  expect closed(episode)[0] == span(25, end)
}

// Left longer, the sign would take the speech of the next caption, unless that's firmly on it.
test "closing one flicker can free another to be closed" {
  (cut, ends) = each((200, [76, 95]), (94, [52, 87]))
  episode = scene([(25, 52, 1), (78, 87, 1), (97, 150, 1)], [(83, 97), (97, 150)], [cut])
  expect close(episode.up_to(30), episode.spans()).map(shown => shown.end)[..2] == ends
}
